// Improves on the plan that the coach has, by its turns or by its pace.
import ./forecast { Plan, Situation }
import ./search
import ./track { LapTime }

// Each round searches only among plans as good as the best so far, which rules out most of them.
// So a few narrow rounds do better than one wide one, and take less time.
const round_widths = [30, 100, 200, 400, 400]

const easing_step = 10  // In milliseconds a lap.

// The same pace, with the turns that leave the most to the rider who is left with least. A tie is
// settled by the next rider, and so on. The plan is kept unless another is strictly better.
pub fn better_turns(now: Situation, plan: Plan) -> Plan {
  claim result.pace == plan.pace and result.rotation.start == plan.rotation.start

  // **Suggestions.** The tightest reserve is never tighter than it was.
  claim if not plan.pace.is_empty() { forecast.margin(now, result) >= forecast.margin(now, plan) }

  if plan.pace.is_empty() { return plan }
  var best = copy plan
  for width in round_widths {
    invariant best.pace == plan.pace and best.rotation.start == plan.rotation.start

    floor = forecast.margin(now, best)
    rotation = search.best_rotation(now, plan.pace, plan.rotation.start, floor, width) else continue
    found = Plan { pace: copy plan.pace, rotation }
    if score(now, found) > score(now, best) { best = found }
  }

  best
}

fn score(now: Situation, plan: Plan) -> (Int, List<Int>) {
  (forecast.margin(now, plan), forecast.lows(now, plan).sorted())
}

// The same turns, with as little time added to every lap as makes them hold. No lap is slowed past
// 10 km/h, which even an empty rider can sustain.
pub fn eased(now: Situation, plan: Plan) -> Plan {
  claim forecast.nobody_runs_out(now, result)
  claim result.rotation == plan.rotation and result.pace.size == plan.pace.size

  slowest = now.track.lap_time(10)
  var slower = copy plan
  while not forecast.holds(now, slower) {
    if slower.pace.all(time => time >= slowest) { panic("anyone can ride at 10 km/h") }
    slower.pace = slower.pace.map(time => LapTime(min(time + easing_step, slowest)))
  }

  slower
}
