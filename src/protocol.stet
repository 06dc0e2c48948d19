// Parses a line into a request, and checks the range of each number in it.
import ./name { Name }
import ./race { NamedTurn }
import ./refusal { Refusal }
import ./rider { Joules, Kilograms, Rider, SquareCentimetres, Watts }
import ./rotation { HalfLaps }
import ./track { KilometresPerHour, Laps, Metres, Speed, Track }

pub type Request =
  | blank
  | create(race: Name, track: Track)
  | query(race: Name, query: Query)
  | command(race: Name, command: Command)

pub type Query = show | chart | suggest

pub type Command =
  | enter_rider(Rider)
  | remove_rider(Name)
  | set_order([Name; 4])
  | set_pace(List<Speed>)
  | set_turns(List<NamedTurn>)
  | adopt
  | ease
  | approve
  | start
  | record_lap(number: Int, milliseconds: Int, turns: List<NamedTurn>)
  | drop_rider(Name)

table Verb | arguments: Str {
  new      | "race [metres laps]"
  rider    | "race name watts kJ [kg [m2]]"
  remove   | "race name"
  order    | "race name name name name"
  pace     | "race km/h..."
  turns    | "race [out] name:laps..."
  suggest  | "race"
  adopt    | "race"
  ease     | "race"
  approve  | "race"
  start    | "race"
  lap      | "race number seconds [[out] name:laps...]"
  drop     | "race name"
  chart    | "race"
  show     | "race"
}

type Tenths = Decimal(1)
type Thousandths = Decimal(3)
type TenThousandths = Decimal(4)

pub fn parse(line: [u8]) -> Request {
  text = line.utf8_lossy().lower_ascii()
  words = text.words().list()
  first = words.first() else return :blank
  verb = Verb.from_name(first) else fail Refusal(:unknown, "there's no such command")
  match (verb, words[1..]) {
    (:new, [race]) => :create(parse_name(race), track.olympic)
    (:new, [race, metres, laps]) => :create(parse_name(race), parse_track(metres, laps))
    (:show, [race]) => :query(parse_name(race), :show)
    (:chart, [race]) => :query(parse_name(race), :chart)
    (:suggest, [race]) => :query(parse_name(race), :suggest)
    (_, [race, ..]) => :command(parse_name(race), parse_command(verb, words[2..]))
    else => fail usage(verb)
  }
}

fn parse_command(verb: Verb, words: [Str]) -> Command {
  match (verb, words) {
    (:rider, [name, power, reserve, ..]) if words.size <= 5 =>
      :enter_rider(parse_rider(name, power, reserve, words.get(3), words.get(4)))
    (:remove, [name]) => :remove_rider(parse_name(name))
    (:order, [a, b, c, d]) =>
      :set_order([parse_name(a), parse_name(b), parse_name(c), parse_name(d)])
    (:pace, [_, ..]) => :set_pace(words.map(word => parse_speed(word)))
    (:turns, [_, ..]) => :set_turns(parse_turns(words))
    (:adopt, []) => :adopt
    (:ease, []) => :ease
    (:approve, []) => :approve
    (:start, []) => :start
    (:drop, [name]) => :drop_rider(parse_name(name))
    (:lap, [number, seconds, ..]) => :record_lap(
      number.parse_digits(10) else fail usage(verb),
      Thousandths.read(seconds)?.units
        else fail Refusal(:usage, "a time is in seconds, to three places"),
      parse_turns(words[2..]),
    )
    else => fail usage(verb)
  }
}

fn usage(verb: Verb) -> Refusal {
  Refusal(:usage, "{verb.name.upper_ascii()} {verb.arguments}")
}

fn parse_name(word: Str) -> Name {
  Name.of(word) else fail Refusal(:usage, "a name is up to {name.max_size} of a-z, 0-9, - and _")
}

fn parse_track(metres: Str, laps: Str) -> Track {
  read_track(metres, laps) else fail Refusal(:usage, "a race is 1 to 40 laps of 100 to 500 m")
}

fn read_track(metres_word: Str, laps_word: Str) -> Track? {
  metres = try Metres.of(try metres_word.parse_digits(10))
  laps = try Laps.of(try laps_word.parse_digits(10))
  fits = track.shortest_lap_metres * laps <= metres <= track.longest_lap_metres * laps
  if fits { Track { metres, laps } } else { none }
}

fn parse_rider(name: Str, power: Str, reserve: Str, mass: Str?, drag_area: Str?) -> Rider {
  var rider = Rider {
    name: parse_name(name),
    power: read_power(power) else fail Refusal(:usage, "power is 50 to 1000 whole watts"),
    reserve: read_reserve(reserve) else fail Refusal(:usage, "a reserve is 1 to 100 kJ"),
  }

  if mass is some(word) {
    rider.mass =
      read_mass(word) else fail Refusal(:usage, "mass is 30 to 200 whole kg, with the bike")
  }

  if drag_area is some(word) {
    rider.drag_area = read_drag_area(word) else fail Refusal(:usage, "a drag area is 0.1 to 0.5 m2")
  }

  rider
}

fn read_power(word: Str) -> Watts? { Watts.of(try word.parse_digits(10)) }
fn read_reserve(word: Str) -> Joules? { Joules.of((try Thousandths.read(word)).units) }
fn read_mass(word: Str) -> Kilograms? { Kilograms.of(try word.parse_digits(10)) }

fn read_drag_area(word: Str) -> SquareCentimetres? {
  SquareCentimetres.of((try TenThousandths.read(word)).units)
}

fn parse_speed(word: Str) -> Speed {
  read_speed(word) else fail Refusal(:usage, "a speed is 10 to 100 km/h, to two places")
}

fn read_speed(word: Str) -> Speed? { Speed.of(try KilometresPerHour.read(word)) }

// Reads words such as "ann:1.5 bo:2 out cy:1", where Bo leaves the race after leading.
fn parse_turns(words: [Str]) -> List<NamedTurn> {
  var turns = List<NamedTurn>(), after_pull_out = false
  for word in words {
    if word == "out" and not after_pull_out {
      after_pull_out = true
      continue
    }

    (name, laps) = word.cut(':')
    halves =
      read_halves(laps) else fail Refusal(:usage, "a turn is name:laps, in whole or half laps")
    turns.push(NamedTurn { rider: parse_name(name), halves, after_pull_out })
    after_pull_out = false
  }

  if after_pull_out { fail Refusal(:usage, "\"out\" needs a turn after it") }
  turns
}

fn read_halves(laps: Str?) -> HalfLaps? {
  tenths = (try Tenths.read(try laps)).units
  if tenths % 5 == 0 { HalfLaps.of(tenths / 5) } else { none }
}
