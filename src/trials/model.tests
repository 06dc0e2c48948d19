// A second model of a trial, which shares nothing with the code. Its line is only a list of names,
// and its reserves are in floating point.
import ../rider { Rider }
import ./console { number }

// Each trial has this many laps of 250 m.
pub const laps = 5

pub type Who = ann | bo | cy | di

pub fn rider(who: Who) -> Rider {
  Rider {
    name: who.name,
    power: 380 + 10 * Int(who),
    reserve: 16_000 + 500 * Int(who),
    mass: 91 - 4 * Int(who),
    drag_area: 1_900 + 100 * Int(who),
  }
}

// ## The line

// A half lap, as it looks from the side of the track.
pub data Seen { order: List<Text>, gave_way: Text? }

fn Seen.follows_pull_out(self) -> Bool { @gave_way is some(name) and not @order.has(name) }

// The same half lap, without its pull-out if that rider is no longer among `riding`.
pub fn Seen.still_due(self, riding: [Text]) -> Seen {
  is_done = @follows_pull_out() and @gave_way is some(name) and not riding.has(name)
  if is_done { Seen { ..self, gave_way: none } } else { self }
}

// These half laps as the words of a TURNS request.
pub fn turns_for(halves: [Seen]) -> List<Text> {
  var words = List<Text>()
  for turn in halves.chunks_by(half => half.order[0][..]) {
    if turn[0].follows_pull_out() { words.push("out") }
    words.push("{turn[0].order[0]}:{F64(turn.size) / 2.0}")
  }

  words
}

// The team's order, and the half laps that it has ridden.
pub data Model {
  order: List<Text> = ["ann", "bo", "cy", "di"],
  has_led: Bool = false,
  halves: List<Seen> = [],
}

// The model after these turns, or none if one goes to the wrong rider or leaves too few.
pub fn Model.after(take self, turns: [Text]) -> Model? {
  var gave_way: Text? = none
  for index, word in turns {
    (name, length) = word.cut(':')
    is_out = word == "out"
    keeps_lead = name == @order[0] and (index == 0 or turns[index - 1] == "out")
    if not keeps_lead {
      if not @has_led { return none }
      leader = @order.remove(0)
      gave_way = leader
      if not is_out { @order.push(leader) }
    }

    if @order.size < 3 { return none }
    @has_led = not is_out
    if is_out { continue }
    if name != @order[0] { return none }
    for _ in 0..(2.0 * number(length else "")).to_int_clamped(0, 100) {
      @halves.push(Seen { order: @order, gave_way: gave_way.take() })
    }
  }

  self
}

// The turns that break a limit, as a reply lists them. The first `ridden` half laps have happened,
// and `front` is the rider whom they, and any drop since, have left in the lead.
pub fn Model.breaches(self, limits: Map<Text, (Int, Int)>, ridden: Int, front: Str) -> List<Text> {
  var words = List<Text>(), end = 0
  for turn in @halves.chunks_by(half => half.order[0][..]) {
    name = turn[0].order[0]
    end += turn.size
    (shortest, longest) = limits.get(name) else continue
    is_short = turn.size < shortest
      and end < 2 * laps
      and (end > ridden or (end == ridden and name == front))
    is_long = turn.size > longest and end > ridden
    if is_short or is_long { words.push("{name}:{F64(turn.size) / 2.0}") }
  }

  words
}

// The line that has to come before the status, if the laps after the first `ridden` have changed.
pub fn revised_line(was: [Seen], now: [Seen], ridden: Int) -> Text? {
  for at in 2 * ridden..now.size {
    if turns_for(was[at..at + 1]) != turns_for(now[at..at + 1]) {
      return "revised from lap {at / 2 + 1}"
    }
  }

  none
}

// ## The reserves

// README.md's model in floating point: a rider's reserve in joules after each half lap, given each
// lap's time in seconds. The first `ridden` laps have happened.
pub fn Model.reserves(self, who: Who, times: [F64], ridden: Int) -> List<F64> {
  figures = rider(who)
  full = F64(figures.reserve)
  mass = F64(figures.mass)
  var left = full, reserves = List<F64>()
  for at, half in @halves {
    lap = at / 2
    if at % 2 == 0 and lap <= ridden { left = max(left, 0.0) }
    if half.order.find(who.name) is some(place) {
      seconds = times[lap] / 2.0
      metres = if half.gave_way is none { 125.0 } else { 127.0 }
      share = if half.gave_way == who.name { 0.75 } else { [1.0, 0.64, 0.52, 0.52][place] }
      air = share * 0.5 * 1.2 * F64(figures.drag_area) / 10_000.0 * (metres / seconds).powi(2)
      speed_before = if lap == 0 { 0.0 } else { 250.0 / times[lap - 1] }
      kinetic = 0.5 * mass * ((250.0 / times[lap]).powi(2) - speed_before.powi(2))
      work = max((air + 0.025 * mass) * metres + kinetic / 2.0, 0.0)
      spare = F64(figures.power) * seconds - work
      left += if spare < 0.0 { spare } else { spare * min((full - left) / full, 1.0) }
    }

    reserves.push(left)
  }

  reserves
}
