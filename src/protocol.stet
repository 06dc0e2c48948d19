// Parses a line into a request, and checks the range of each number in it.
import ./fastest { Spare }
import ./name { Name }
import ./race { NamedTurn }
import ./refusal { Refusal }
import ./rider { Entry, Joules, Kilograms, Limit, SquareCentimetres, Watts }
import ./rotation { HalfLaps }
import ./track { KilometresPerHour, Laps, Metres, Speed, Track }
import ./units { Hundredths, TenThousandths, Tenths, Thousandths }

pub type Request =
  | help
  | quit
  | list
  | create(race: Name, track: Track)
  | clone(race: Name, new_race: Name)
  | delete(race: Name)
  | query(race: Name, query: Query)
  | command(race: Name, command: Command)

pub type Query = show | chart | suggest

pub type Command =
  | enter_rider(Entry)
  | remove_rider(Name)
  | set_order([Name; 4])
  | set_limit(Name, Limit?)
  | set_pace(List<Speed>)
  | set_turns(List<NamedTurn>)
  | adopt
  | ease
  | fastest(Spare)
  | approve
  | start
  | record_lap(number: Int, milliseconds: Int, turns: List<NamedTurn>)
  | undo_lap(number: Int)
  | drop_rider(Name, may_abandon: Bool)

table Verb | arguments: Str                 | purpose: Str {
  new      | "race [metres laps]"           | "begin a draft, of 4000 m in 16 laps by default"
  rider    | "race name watts kJ [kg [m2]]" | "add a rider in the first empty place, or correct one"
  remove   | "race name"                    | "take a rider off the team, and leave their place empty"
  order    | "race name name name name"     | "set the starting order"
  limit    | "race name shortest longest"   | "limit a rider's turns, or lift that with none"
  pace     | "race km/h..."                 | "set the lap speeds, and repeat the last"
  turns    | "race [out] name:laps..."      | "set the turns, with out where the leader leaves"
  suggest  | "race"                         | "look for better turns"
  adopt    | "race"                         | "take the suggested turns (or ERR busy if the race keeps changing)"
  ease     | "race"                         | "slow the pace until the turns hold"
  fastest  | "race [kJ]"                    | "take the fastest pace and turns that leave that much (or ERR busy)"
  approve  | "race"                         | "approve a plan in which nobody runs out"
  start    | "race"                         | "begin a trial of the approved plan"
  lap      | "race number seconds [turns]"  | "fix a lap, and revise the turns after it"
  undo     | "race number"                  | "take back the last lap, to enter it again"
  drop     | "race name [abandon]"          | "report a lost rider, with abandon if that ends the trial"
  show     | "race"                         | "print the team, the laps ridden and the plan"
  chart    | "race"                         | "print the reserves after each half lap"
  clone    | "race new-race"                | "copy the team and the plan to a new draft"
  delete   | "race"                         | "forget a race"
  list     | ""                             | "name the races"
  help     | ""                             | "print this"
  quit     | ""                             | "close the connection"
}

pub fn help() -> Text {
  Verb.all.map(verb => "help {synopsis(verb).pad_end(36)}{verb.purpose}\n").join("")
}

fn synopsis(verb: Verb) -> Text { "{verb.name.upper_ascii()} {verb.arguments}".trim_end() }

// The line's first word isn't a command. What the caller is told depends on the connection.
pub data UnknownCommand {}

pub fn parse(line: [u8]) -> Request {
  text = line.utf8_lossy().lower_ascii()
  words = text.words().list()
  verb = Verb.from_name(words.first() else "") else fail UnknownCommand {}
  match (verb, words[1..]) {
    (:help, []) => :help
    (:quit, []) => :quit
    (:list, []) => :list
    (:new, [race]) => :create(parse_name(race), track.olympic)
    (:new, [race, metres, laps]) => :create(parse_name(race), parse_track(metres, laps))
    (:clone, [race, new_race]) => :clone(parse_name(race), parse_name(new_race))
    (:delete, [race]) => :delete(parse_name(race))
    (:show, [race]) => :query(parse_name(race), :show)
    (:chart, [race]) => :query(parse_name(race), :chart)
    (:suggest, [race]) => :query(parse_name(race), :suggest)
    (_, [race, ..]) => :command(parse_name(race), parse_command(verb, words[2..]))
    else => fail usage(verb)
  }
}

fn parse_command(verb: Verb, words: [Str]) -> Command {
  match (verb, words) {
    (:rider, [name, power, reserve, ..]) if words.size <= 5 =>
      :enter_rider(parse_entry(name, power, reserve, words.get(3), words.get(4)))
    (:remove, [name]) => :remove_rider(parse_name(name))
    (:order, [a, b, c, d]) =>
      :set_order([parse_name(a), parse_name(b), parse_name(c), parse_name(d)])
    (:limit, [name, "none"]) => :set_limit(parse_name(name), none)
    (:limit, [name, shortest, longest]) =>
      :set_limit(parse_name(name), parse_limit(shortest, longest))
    (:pace, [_, ..]) => :set_pace(words.map(word => parse_speed(word)))
    (:turns, [_, ..]) => :set_turns(parse_turns(words))
    (:adopt, []) => :adopt
    (:ease, []) => :ease
    (:fastest, []) => :fastest(0)
    (:fastest, [spare]) => :fastest(parse_spare(spare))
    (:approve, []) => :approve
    (:start, []) => :start
    (:drop, [name]) => :drop_rider(parse_name(name), may_abandon: false)
    (:drop, [name, "abandon"]) => :drop_rider(parse_name(name), may_abandon: true)
    (:undo, [number]) => :undo_lap(read_lap_to_undo(number) else fail usage(verb))
    (:lap, [number, seconds, ..]) => :record_lap(
      read_lap_to_record(number) else fail usage(verb),
      Thousandths.read(seconds)?.units
        else fail Refusal(:usage, "a time is in seconds, to three places"),
      parse_turns(words[2..]),
    )
    else => fail usage(verb)
  }
}

fn usage(verb: Verb) -> Refusal { Refusal(:usage, synopsis(verb)) }

fn parse_name(word: Str) -> Name {
  Name.of(word) else fail Refusal(:usage, "a name is up to {name.max_size} of a-z, 0-9, - and _")
}

fn parse_track(metres: Str, laps: Str) -> Track {
  read_track(metres, laps) else fail Refusal(:usage, "a race is 1 to 40 laps of 100 to 500 m")
}

fn read_track(metres_word: Str, laps_word: Str) -> Track? {
  metres = try Metres.of(try metres_word.parse_digits(10))
  laps = try Laps.of(try laps_word.parse_digits(10))
  fits = track.shortest_lap_metres * laps <= metres <= track.longest_lap_metres * laps
  if fits { Track { metres, laps } } else { none }
}

fn parse_entry(name: Str, power: Str, reserve: Str, mass: Str?, drag_area: Str?) -> Entry {
  var entry = Entry {
    name: parse_name(name),
    power: read_power(power) else fail Refusal(:usage, "power is 50 to 1000 whole watts"),
    reserve: read_reserve(reserve) else fail Refusal(:usage, "a reserve is 1 to 100 kJ"),
  }

  if mass is some(word) {
    entry.mass =
      read_mass(word) else fail Refusal(:usage, "mass is 30 to 200 whole kg, with the bike")
  }

  if drag_area is some(word) {
    entry.drag_area = read_drag_area(word) else fail Refusal(:usage, "a drag area is 0.1 to 0.5 m2")
  }

  entry
}

fn read_power(word: Str) -> Watts? { Watts.of(try word.parse_digits(10)) }
fn read_reserve(word: Str) -> Joules? { Joules.of((try Thousandths.read(word)).units) }
fn read_mass(word: Str) -> Kilograms? { Kilograms.of(try word.parse_digits(10)) }

fn read_drag_area(word: Str) -> SquareCentimetres? {
  SquareCentimetres.of((try TenThousandths.read(word)).units)
}

fn parse_limit(shortest: Str, longest: Str) -> Limit {
  read_limit(shortest, longest)
    else fail Refusal(:usage, "a limit is 0.5 to 40 whole or half laps, with the shortest first")
}

fn read_limit(shortest_word: Str, longest_word: Str) -> Limit? {
  shortest = try read_halves(shortest_word)
  longest = try read_halves(longest_word)
  if shortest <= longest { Limit { shortest, longest } } else { none }
}

fn parse_spare(word: Str) -> Spare {
  read_spare(word) else fail Refusal(:usage, "the reserve to leave is 0 to 100 kJ, to two places")
}

fn read_spare(word: Str) -> Spare? {
  Spare.of(try (try Hundredths.read(word)).units.checked_mul(units.millijoules_per_hundredth_kj))
}

// LAP and UNDO answer differently to a number that's negative or too long for an Int, and clients
// may rely on either. LAP doesn't read one, so it says `ERR usage`.
fn read_lap_to_record(word: Str) -> Int? { word.parse_digits(10) }

// UNDO reads any whole number, and says `ERR lap` unless it's the last lap's. One that's too long
// is refused as 0 is.
fn read_lap_to_undo(word: Str) -> Int? {
  digits = word.trim_prefix("-")
  if digits.is_empty() or not digits.bytes.all(byte => byte.is_digit()) { return none }
  word.to_int() else 0
}

fn parse_speed(word: Str) -> Speed {
  read_speed(word) else fail Refusal(:usage, "a speed is {track.speed_range}, to two places")
}

fn read_speed(word: Str) -> Speed? { Speed.of(try KilometresPerHour.read(word)) }

// Reads words such as "ann:1.5 bo:2 out cy:1", where Bo leaves the race after leading.
fn parse_turns(words: [Str]) -> List<NamedTurn> {
  var turns = List<NamedTurn>(), after_pull_out = false
  for word in words {
    if word == "out" and not after_pull_out {
      after_pull_out = true
      continue
    }

    (name, laps) = word.cut(':')
    halves =
      read_halves(laps) else fail Refusal(:usage, "a turn is name:laps, in whole or half laps")
    turns.push(NamedTurn { rider: parse_name(name), halves, after_pull_out })
    after_pull_out = false
  }

  if after_pull_out { fail Refusal(:usage, "\"out\" needs a turn after it") }
  turns
}

fn read_halves(laps: Str?) -> HalfLaps? {
  tenths = (try Tenths.read(try laps)).units
  if tenths % 5 == 0 { HalfLaps.of(tenths / 5) } else { none }
}
