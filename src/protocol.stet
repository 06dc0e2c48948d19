// Parses a line into a request, and checks the range of each number in it.
import ./name { Name }
import ./refusal { Refusal }
import ./track { Laps, Metres, Track }

pub type Request = blank | create(race: Name, track: Track)

table Verb | arguments: Str {
  new      | "race [metres laps]"
}

pub fn parse(line: [u8]) -> Request {
  text = line.utf8_lossy().lower_ascii()
  words = text.words().list()
  first = words.first() else return :blank
  verb = Verb.from_name(first) else fail Refusal(:unknown, "there's no such command")
  match (verb, words[1..]) {
    (:new, [race]) => :create(parse_name(race), track.olympic)
    (:new, [race, metres, laps]) => :create(parse_name(race), parse_track(metres, laps))
    else => fail Refusal(:usage, "{verb.name.upper_ascii()} {verb.arguments}")
  }
}

fn parse_name(word: Str) -> Name {
  Name.of(word) else fail Refusal(:usage, "a name is up to {name.max_size} of a-z, 0-9, - and _")
}

fn parse_track(metres: Str, laps: Str) -> Track {
  read_track(metres, laps) else fail Refusal(:usage, "a race is 1 to 40 laps of 100 to 500 m")
}

fn read_track(metres_word: Str, laps_word: Str) -> Track? {
  metres = try Metres.of(try metres_word.parse_digits(10))
  laps = try Laps.of(try laps_word.parse_digits(10))
  fits = track.shortest_lap_metres * laps <= metres <= track.longest_lap_metres * laps
  if fits { Track { metres, laps } } else { none }
}
