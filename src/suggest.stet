// Improves on the plan that the coach has, by its turns or by its pace.
import ./forecast { Plan, Situation }
import ./limits
import ./line
import ./rotation { Half }
import ./search { Aim }
import ./track { LapTime }

// Each round searches only among plans that are at least as good as the best so far, which rules
// out most of them. So a few narrow rounds do better than one wide one, and take less time.
pub type Round =
  | as_good(width: Size)  // This kind also settles ties.
  | better(width: Size)   // Its lowest reserve has to be higher.

const narrow_rounds: List<Round> = [:as_good(30), :as_good(100), :as_good(200)]
const quick_rounds: List<Round> = narrow_rounds + [:as_good(400), :as_good(400), :better(200)]
const all_rounds: List<Round> = quick_rounds + [:better(400), :better(1_000)]

// The team is riding while it waits for a revision, which has to come within half a second. Over
// a long distance, that leaves no time for the wide rounds.
fn rounds_for_revision(laps_left: Size) -> List<Round> {
  if laps_left <= 30 {
    quick_rounds
  } else {
    narrow_rounds + [:better(100), :better(100), :better(200)]
  }
}

const easing_step = 10  // In milliseconds a lap.

// The same pace, with the turns that leave the most to the rider who is left with least. A tie is
// settled by the next rider, and so on. A plan that's within the limits is kept unless another is
// strictly better.
pub fn better_turns(now: Situation, plan: Plan, rounds: [Round] = all_rounds) -> Plan {
  claim result.pace == plan.pace and result.rotation.start == plan.rotation.start

  // **Limits.** The turns are within them, even if someone then runs out.
  claim limits.are_kept(now, result.rotation)

  // **Suggestions.** If the old turns were too, the tightest reserve is no tighter than it was.
  spec was_within_limits = limits.are_kept(now, plan.rotation)
  claim if was_within_limits and not plan.pace.is_empty() {
    forecast.margin(now, result) >= forecast.margin(now, plan)
  }

  // **The harm.** Taking a suggestion never makes someone run out in a plan fit to approve.
  claim if was_within_limits and forecast.nobody_runs_out(now, plan) {
    forecast.nobody_runs_out(now, result)
  }

  if plan.pace.is_empty() { return plan }
  var best = Plan { pace: copy plan.pace, rotation: limits.mended(now, plan.rotation) }
  for round in rounds {
    invariant best.pace == plan.pace and best.rotation.start == plan.rotation.start
    invariant if was_within_limits { forecast.margin(now, best) >= forecast.margin(now, plan) }

    margin = forecast.margin(now, best)
    (floor, width, aim) = match round {
      :as_good(width) => (margin, width, Aim.best_lows)
      :better(width) => (margin + 1, width, Aim.above_floor)
    }

    rotation =
      search.best_rotation(now, plan.pace, plan.rotation.start, floor, width, aim) else continue
    found = Plan { pace: copy plan.pace, rotation }
    if limits.allow(now, found.rotation) and score(now, found) > score(now, best) { best = found }
  }

  proof no_tighter_still_holds(now, plan, best)
  best
}

// The plan after a lap or a drop, where `carried` is as near to `planned` as the team can now ride.
// Riders can't learn new turns on every lap, so better ones are only sought when they're needed.
pub fn revised(now: Situation, carried: Plan, planned: [Half]) -> Plan {
  require planned.size == carried.rotation.halves.size

  is_same = carried.rotation.first_difference(planned) is none
  if is_same and forecast.holds(now, carried) and limits.allow(now, carried.rotation) {
    carried
  } else {
    better_turns(now, carried, rounds_for_revision(carried.pace.size))
  }
}

proof fn no_tighter_still_holds(now: Situation, plan: Plan, other: Plan) {
  require not plan.pace.is_empty() and other.pace == plan.pace
  require other.rotation.start == plan.rotation.start
  claim if forecast.nobody_runs_out(now, plan)
      and forecast.margin(now, other) >= forecast.margin(now, plan) {
    forecast.nobody_runs_out(now, other)
  }

  // The margin leaves out a rider who is already out, but neither plan touches their reserve.
  prove every halves in 1..=plan.rotation.halves.size {
    every id in 0..line.team_size {
      if not plan.rotation.start.order.has(id) {
        forecast.modeled_reserve(now, other, id, halves)
          == forecast.modeled_reserve(now, plan, id, halves)
      }
    }
  } by {
    forecast.nothing_is_asked_of(now, plan, id, halves)
  }
}

fn score(now: Situation, plan: Plan) -> (Int, List<Int>) {
  (forecast.margin(now, plan), forecast.lows(now, plan).sorted())
}

// The same turns, with as little time added to every lap as makes them hold. No lap is slowed past
// the lowest speed, which even an empty rider can sustain. Each pace is rounded before it's judged,
// so that it holds at the very speeds that the coach is shown.
pub fn eased(now: Situation, plan: Plan) -> Plan {
  claim forecast.nobody_runs_out(now, result)
  claim result.rotation == plan.rotation and result.pace.size == plan.pace.size
  claim if forecast.nobody_runs_out(now, plan) { result == plan }

  slowest = now.track.lap_time(track.min_speed)
  var slower = copy plan, added = 0
  while not forecast.holds(now, slower) {
    if slower.pace.all(time => time >= slowest) { panic("anyone can ride at the lowest speed") }
    added += easing_step
    slower.pace = plan.pace.map(time => now.track.as_shown(LapTime(min(time + added, slowest))))
  }

  slower
}
