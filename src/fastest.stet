// Looks for the fastest pace, in the shape of the coach's, at which some turns can be ridden.
import ./forecast { Plan, Situation }
import ./limits
import ./search
import ./track { KilometresPerHour, LapTime, Speed }

// What each rider has to be left with, in millijoules.
pub type Spare = Int where 0 <= it <= 100_000_000

// A narrow search halves the range of paces. A wide one is slow, and seldom gets much further, so
// it goes on from there in steps that begin small and double.
type Pass { width: Size, first_step: Int } where first_step >= 1

// No step is longer than the whole range of speeds, so a pass that begins with this one only
// halves.
const longest_step = (track.max_speed - track.min_speed).units

// A long race gets less width, to stay well within the 10 s of work that a request is allowed.
fn passes(laps_left: Size) -> [Pass; 2] {
  wide = if laps_left <= 24 { 1_000 } else { 400 }
  [Pass { width: 100, first_step: longest_step }, Pass { width: wide, first_step: 1 }]
}

// Every rider who begins the plan has at least `spare`, now and after each half lap, and every turn
// is within the limits.
pub spec fn is_as_asked(now: Situation, plan: Plan, spare: Int) -> Bool {
  limits.are_kept(now, plan.rotation) and every halves in 0..=plan.rotation.halves.size {
    every id in plan.rotation.start.order {
      forecast.modeled_reserve(now, plan, id, halves) >= spare
    }
  }
}

fn will_do(now: Situation, plan: Plan, spare: Spare) -> Bool {
  require not plan.pace.is_empty()
  claim result == is_as_asked(now, plan, spare)

  plan.rotation.start.order.all(id => now.reserves[id] >= spare)
    and forecast.margin(now, plan) >= spare
    and limits.allow(now, plan.rotation)
}

// Whether `pace` has `added` hundredths of a km/h more than is shown for each lap of `was`, apart
// from a standing start, and every speed is one that PACE would take.
pub spec fn is_faster_by(now: Situation, pace: [LapTime], was: [LapTime], added: Int) -> Bool {
  pace.size == was.size and every lap in 0..was.size {
    speed = now.track.shown_speed(was[lap])
      + if lap == 0 and now.last_lap is none { 0 } else { added }
    track.is_speed(speed) and pace[lap] == now.track.lap_time(Speed(KilometresPerHour.units(speed)))
  }
}

// Whether typing back the speeds that are shown would give exactly this pace.
pub spec fn is_as_shown(now: Situation, pace: [LapTime]) -> Bool {
  is_faster_by(now, pace, pace, 0)
}

// None if it finds no such plan.
pub fn best_plan(now: Situation, plan: Plan, spare: Spare) -> Plan? {
  require not plan.pace.is_empty()
  claim if result is some(found) {
    found.rotation.start == plan.rotation.start
      and is_as_asked(now, found, spare)
      and is_as_shown(now, found.pace)
      and any added: Int { is_faster_by(now, found.pace, plan.pace, added) }
  }

  // **The harm.** A coach whose plan already does what they ask is never refused, or slowed down.
  spec already_does = is_as_asked(now, plan, spare) and is_as_shown(now, plan.pace)
  claim if already_does {
    result is some(found) and every lap in 0..plan.pace.size { found.pace[lap] <= plan.pace[lap] }
  }

  // Amounts are in hundredths of a km/h. `best` adds `reached`.
  (least, most) = range_to_add(now, plan.pace)
  var best: Plan? = none, reached = least - 1
  unchanged = Plan { ..plan, pace: faster_by(now, plan.pace, 0) }
  if will_do(now, unchanged, spare) {
    best = unchanged
    reached = 0
  }

  for pass in passes(plan.pace.size) {
    invariant if already_does { best is not none and reached >= 0 }

    var out_of_reach = most + 1, step = pass.first_step
    while out_of_reach - reached > 1 {
      invariant if best is some(found) {
        found.rotation.start == plan.rotation.start
          and is_as_asked(now, found, spare)
          and is_faster_by(now, found.pace, plan.pace, reached)
      }

      invariant step >= 1 and if already_does { best is not none and reached >= 0 }

      added = reached + min(step, (out_of_reach - reached) / 2)
      faster = Plan { ..plan, pace: faster_by(now, plan.pace, added) }
      if with_turns_that_do(now, faster, spare, pass.width) is some(found) {
        best = found
        reached = added
        step *= 2
      } else {
        out_of_reach = added
      }
    }
  }

  if best is some(found) {
    proof shifts_are_shown_exactly(now, found.pace, plan.pace, reached)
  }

  best
}

proof fn shifts_are_shown_exactly(now: Situation, pace: [LapTime], was: [LapTime], added: Int) {
  require is_faster_by(now, pace, was, added)
  claim is_as_shown(now, pace)
  claim if added >= 0 and is_as_shown(now, was) {
    every lap in 0..was.size { pace[lap] <= was[lap] }
  }

  prove every lap in 0..was.size {
    shown = now.track.shown_speed(pace[lap])
    track.is_speed(shown) and pace[lap] == now.track.lap_time(Speed(KilometresPerHour.units(shown)))
  } by {
    spec change = if lap == 0 and now.last_lap is none { 0 } else { added }
    track.shown_speed_gives_the_same_time(
      now.track,
      Speed(KilometresPerHour.units(now.track.shown_speed(was[lap]) + change)),
    )
  }
}

// The same pace, with the coach's turns if they'll do, or else with any that are found.
fn with_turns_that_do(now: Situation, plan: Plan, spare: Spare, width: Size) -> Plan? {
  require not plan.pace.is_empty()
  claim if result is some(found) {
    found.pace == plan.pace
      and found.rotation.start == plan.rotation.start
      and is_as_asked(now, found, spare)
  }

  if will_do(now, plan, spare) { return plan }
  rotation =
    try search.best_rotation(now, plan.pace, plan.rotation.start, spare, width, :above_floor)
  found = Plan { pace: copy plan.pace, rotation }
  if will_do(now, found, spare) { found } else { none }
}

// The race's first lap keeps its speed, so until it's ridden, changes begin with the lap after it.
fn first_to_change(now: Situation) -> Size {
  if now.last_lap is none { 1 } else { 0 }
}

// The least and the most that keep every lap within the range of speeds.
fn range_to_add(now: Situation, pace: [LapTime]) -> (Int, Int) {
  require not pace.is_empty()

  speeds = pace[first_to_change(now)..].map(time => now.track.speed(time).units)
  slowest = speeds.min() else return (0, 0)
  quickest = speeds.max() else return (0, 0)
  (track.min_speed.units - slowest, track.max_speed.units - quickest)
}

fn faster_by(now: Situation, pace: [LapTime], added: Int) -> List<LapTime> {
  claim is_faster_by(now, result, pace, added)

  List.filled_by(pace.size, lap => {
    change = if lap < first_to_change(now) { 0 } else { added }
    now.track.lap_time(Speed(now.track.speed(pace[lap]) + KilometresPerHour.units(change)))
  })
}
