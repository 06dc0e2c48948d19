// Works out each rider's reserve through the laps that are left, and who would run out.
import ./effort { Shelter, Stretch }
import ./line { RiderId, team_size }
import ./rider { Rider }
import ./rotation { Half, Rotation }
import ./track { LapTime, Track }

// Millijoules for each rider, by RiderId.
pub type Energies = [Int; team_size]

// The team as it begins a lap.
pub data Situation {
  track: Track,
  riders: [Rider; team_size],
  reserves: Energies,
  last_lap: LapTime?,  // None at the standing start.
  led: Size = 0,       // The half laps that the rider at the front has already led in this turn.
}

// A time for each lap that's left, and who leads each half of it.
pub data Plan { pace: List<LapTime>, rotation: Rotation }
  where pace.size <= track.max_laps and rotation.halves.size == 2 * pace.size

// None for a rider who has left the race.
fn shelter(half: Half, id: RiderId) -> Shelter? {
  place = try half.line.order.find(id)
  if place == 0 { return :front }
  if place == 1 { return :second }
  if half.change is :swing and place == half.line.order.size - 1 { :rejoining } else { :behind }
}

// What half lap number `at` of the pace asks of a rider, above their sustainable power.
pub fn Situation.excess(self, pace: [LapTime], at: Size, half: Half, id: RiderId) -> Int {
  require at < 2 * pace.size

  lap = at / 2
  previous = if lap == 0 { @last_lap } else { pace[lap - 1] }
  stretch = Stretch(@track, pace[lap], previous, half.change is not :stay)
  effort.excess(@riders[id], stretch, shelter(half, id) else return 0)
}

// The model of what half lap number `at` asks of a rider. It goes by who is riding where, and not
// by the change that the half lap is marked with.
pub spec fn excess_at(now: Situation, plan: Plan, at: Int, id: RiderId) -> Int {
  halves = plan.rotation.halves
  if not (0 <= at < halves.size and halves[at].line.order.has(id)) { return 0 }

  order = halves[at].line.order
  last_leader = if at == 0 { plan.rotation.start.order[0] } else { halves[at - 1].line.order[0] }
  effort.modeled_excess(
    now.riders[id],
    now.track,
    plan.pace[at / 2],
    previous: if at < 2 { now.last_lap } else { plan.pace[at / 2 - 1] },
    has_changeover: order[0] != last_leader,
    air_percent: modeled_air_percent(order, last_leader, id),
  )
}

spec fn modeled_air_percent(order: [RiderId], last_leader: RiderId, id: RiderId) -> Int {
  if order.get(0) == id { return 100 }
  if id == last_leader { return 75 }
  if order.get(1) == id { 64 } else { 52 }
}

proof fn excess_is_as_modeled(now: Situation, plan: Plan, at: Size, id: RiderId) {
  require at < plan.rotation.halves.size
  claim now.excess(plan.pace, at, plan.rotation.halves[at], id) == excess_at(now, plan, at, id)

  half = plan.rotation.halves[at]
  before = if at == 0 { plan.rotation.start } else { plan.rotation.halves[at - 1].line }
  if shelter(half, id) is some(place) {
    prove place.percent == modeled_air_percent(half.line.order, before.order[0], id)
    previous = if at < 2 { now.last_lap } else { plan.pace[at / 2 - 1] }
    effort.excess_is_as_modeled(
      now.riders[id],
      now.track,
      plan.pace[at / 2],
      previous,
      half.change is not :stay,
      place,
    )
  }
}

// The model: a rider's reserve after the first `halves` half laps of a plan.
pub spec fn modeled_reserve(now: Situation, plan: Plan, id: RiderId, halves: Int) -> Int {
  if halves <= 0 { return now.reserves[id] }
  left = modeled_reserve(now, plan, id, halves - 1)
  effort.modeled_reserve_after(
    1_000 * now.riders[id].reserve,
    left,
    excess_at(now, plan, halves - 1, id),
  )
}

// The reserves after each half lap. Power is steady within one, so a reserve is never lower
// between.
pub fn reserves(now: Situation, plan: Plan) -> List<Energies> {
  claim result.size == plan.rotation.halves.size
  claim every at in 0..result.size {
    every id in 0..team_size { result[at][id] == modeled_reserve(now, plan, id, at + 1) }
  }

  var rows = List<Energies>(), left = now.reserves
  for at, half in plan.rotation.halves {
    invariant every id in 0..team_size { left[id] == modeled_reserve(now, plan, id, at) }

    for id in 0..team_size {
      excess = now.excess(plan.pace, at, half, id)
      proof excess_is_as_modeled(now, plan, at, id)
      left[id] = effort.reserve_after(effort.full_reserve(now.riders[id]), left[id], excess)
    }

    rows.push(left)
  }

  rows
}

pub spec fn nobody_runs_out(now: Situation, plan: Plan) -> Bool {
  every halves in 1..=plan.rotation.halves.size {
    every id in 0..team_size { modeled_reserve(now, plan, id, halves) >= 0 }
  }
}

pub fn holds(now: Situation, plan: Plan) -> Bool {
  claim result == nobody_runs_out(now, plan)

  reserves(now, plan).all(row => row.all(left => left >= 0))
}

// How many half laps of the plan it takes to put a rider below zero, or none if they last.
pub fn runs_out_after(now: Situation, plan: Plan, id: RiderId) -> Size? {
  claim (result is none)
    == every halves in 1..=plan.rotation.halves.size { modeled_reserve(now, plan, id, halves) >= 0 }
  claim if result is some(first) {
    modeled_reserve(now, plan, id, first) < 0
      and every halves in 1..first { modeled_reserve(now, plan, id, halves) >= 0 }
  }

  (try reserves(now, plan).find_where(row => row[id] < 0)) + 1
}

// **The harm.** However recovery is modeled, a plan that holds never asks a rider for more work
// than their reserve and their sustainable power can supply by then.
pub proof fn nobody_is_overworked(now: Situation, plan: Plan, id: RiderId, halves: Int) {
  require nobody_runs_out(now, plan) and 1 <= halves <= plan.rotation.halves.size
  claim range_list(0, halves).sum(at => excess_at(now, plan, at, id)) <= now.reserves[id]

  no_free_energy(now, plan, id, halves)
}

proof fn no_free_energy(now: Situation, plan: Plan, id: RiderId, halves: Int) {
  require halves >= 0
  claim modeled_reserve(now, plan, id, halves)
      + range_list(0, halves).sum(at => excess_at(now, plan, at, id))
    <= now.reserves[id]

  if halves > 0 { no_free_energy(now, plan, id, halves - 1) }
}

// A rider who is out before a plan begins is left as they were, whatever the plan.
pub proof fn nothing_is_asked_of(now: Situation, plan: Plan, id: RiderId, halves: Int) {
  require not plan.rotation.start.order.has(id) and 0 <= halves <= plan.rotation.halves.size
  claim modeled_reserve(now, plan, id, halves) == now.reserves[id]

  if halves > 0 {
    nothing_is_asked_of(now, plan, id, halves - 1)
    if plan.rotation.halves[halves - 1].line.order.has(id) {
      rotation.nobody_returns(plan.rotation, halves - 1, id)
    }
  }
}

// Whether `rest` is what's left of a plan after its first lap, and `later` the team after that lap.
// It says nothing about the reserves.
pub spec fn is_a_lap_on(now: Situation, plan: Plan, later: Situation, rest: Plan) -> Bool {
  plan.pace.size >= 1
    and rest.pace == plan.pace[1..]
    and rest.rotation.start == plan.rotation.halves[1].line
    and rest.rotation.halves == plan.rotation.halves[2..]
    and later.track == now.track
    and later.riders == now.riders
    and later.last_lap == plan.pace[0]
}

// What's left of a plan that holds still holds, once its first lap has been ridden as planned.
pub proof fn holds_a_lap_on(now: Situation, plan: Plan, lap: Plan, later: Situation, rest: Plan) {
  require nobody_runs_out(now, plan) and is_a_lap_on(now, plan, later, rest)
  require lap.pace == plan.pace[..1] and lap.rotation.start == plan.rotation.start
  require lap.rotation.halves == plan.rotation.halves[..2]
  require every id in 0..team_size {
    later.reserves[id] == max(modeled_reserve(now, lap, id, 2), 0)
  }

  claim nobody_runs_out(later, rest)

  prove every id in 0..team_size {
    modeled_reserve(now, lap, id, 2) == modeled_reserve(now, plan, id, 2)
  }

  prove every halves in 1..=rest.rotation.halves.size {
    every id in 0..team_size {
      modeled_reserve(later, rest, id, halves) == modeled_reserve(now, plan, id, halves + 2)
    }
  }
}

// The least that any rider who begins the plan has left at any point of it.
pub fn margin(now: Situation, plan: Plan) -> Int {
  require not plan.pace.is_empty()
  claim every halves in 1..=plan.rotation.halves.size {
    every id in plan.rotation.start.order { result <= modeled_reserve(now, plan, id, halves) }
  }

  claim any halves in 1..=plan.rotation.halves.size {
    any id in plan.rotation.start.order { result == modeled_reserve(now, plan, id, halves) }
  }

  lows(now, plan).min() else panic("a line has riders")
}

// The lowest reserve of each rider who begins the plan, in the order that they begin it in.
pub fn lows(now: Situation, plan: Plan) -> List<Int> {
  require not plan.pace.is_empty()

  rows = reserves(now, plan)
  plan.rotation.start.order.map(id => rows.map(row => row[id]).min() else panic("there's a lap"))
}
