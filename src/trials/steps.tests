// What can happen in a random trial, and the request that each step is typed as.
import ../race { Race }
import ../samples
import ../track { Track }
import ./console { send }
import ./model { Who, laps, rider }

pub type Centiseconds = Int where 1_250 <= it <= 2_200  // A lap's time.
pub type Kmh = Int where 50 <= it <= 75
pub type Halves = Int where 1 <= it <= 4
pub type Kilojoules = Int where 0 <= it <= 12

pub type Move = stay | swing | out

pub type Step =
  | planned_lap(Centiseconds)
  | led_lap(Centiseconds, first: Who, second: Who, pulls_out: Bool)
  | moved_lap(Centiseconds, [Move; 2])
  | turns([Move; 2 * laps])
  | undo
  | drop(Who, says_abandon: Bool)
  | pace(Kmh)
  | limit(Who, shortest: Halves, longest: Halves)
  | lift(Who)
  | ease
  | adopt
  | fastest(Kilojoules)

// A trial that has just started, with a plan that holds.
pub fn trial() -> Race {
  var race = Race(Track { metres: 250 * laps, laps })
  for who in Who.all { race.enter_rider(samples.entry(rider(who))) }
  for line in ["PACE r 43 60", "APPROVE r", "START r"] { expect send(edit race, line) is not none }
  race
}

// The turns that a step types, whether or not the rules allow them, for a team that's in this order
// after `ridden` laps.
pub fn typed_turns(step: Step, order: List<Text>, ridden: Int) -> List<Text> {
  match step {
    :led_lap(_, first, second, pulls_out) => {
      var words: List<Text> = ["{first.name}:0.5", "{second.name}:0.5"]
      if pulls_out { words.insert(1, "out") }
      words
    }
    :moved_lap(_, moves) => spell(order, moves)
    :turns(moves) => spell(order, moves[2 * ridden..])
    :planned_lap(_)
      | :undo
      | :drop(..)
      | :pace(_)
      | :limit(..)
      | :lift(_)
      | :ease
      | :adopt
      | :fastest(_) => []
  }
}

// These moves, one for each half lap, as the words of a request.
pub fn spell(take order: List<Text>, moves: [Move]) -> List<Text> {
  var words = List<Text>(), length = 0.0
  for move in moves {
    match move {
      :stay => if length > 0.0 { _ = words.pop() }
      :out if order.size > 2 => {
        _ = order.remove(0)
        words.push("out")
      }
      :swing | :out => order = order[1..] + order[..1]
    }

    length = if move is :stay { length + 0.5 } else { 0.5 }
    words.push("{order[0]}:{length}")
  }

  words
}

pub fn request_for(step: Step, lap: Int, turns: [Text]) -> Text {
  match step {
    :planned_lap(time) | :led_lap(time, ..) | :moved_lap(time, _) =>
      "LAP r {lap} {F64(time) / 100.0} {turns.join(" ")}"
    :turns(_) => "TURNS r {turns.join(" ")}"
    :undo => "UNDO r {lap - 1}"
    :drop(who, false) => "DROP r {who.name}"
    :drop(who, true) => "DROP r {who.name} abandon"
    :pace(speed) => "PACE r {speed}"
    :limit(who, shortest, longest) =>
      "LIMIT r {who.name} {F64(shortest) / 2.0} {F64(longest) / 2.0}"
    :lift(who) => "LIMIT r {who.name} none"
    :ease => "EASE r"
    :adopt => "ADOPT r"
    :fastest(spare) => "FASTEST r {spare}"
  }
}

// The step as a request, for a test that keeps no model of its own.
pub fn next_request(race: Race, step: Step) -> Text {
  order = race.plan.rotation.start.order.map(id => "{race.riders[id].name}")
  request_for(step, race.ridden.size + 1, typed_turns(step, order, race.ridden.size))
}
