// Decides whether what the search finds is better than the plan that the coach has.
import ./forecast { Plan, Situation }
import ./search

// Each round searches only among plans as good as the best so far, which rules out most of them.
// So a few narrow rounds do better than one wide one, and take less time.
const round_widths = [30, 100, 200, 400, 400]

// The same pace, with the turns that leave the most to the rider who is left with least. A tie is
// settled by the next rider, and so on. The plan is kept unless another is strictly better.
pub fn better_turns(now: Situation, plan: Plan) -> Plan {
  claim result.pace == plan.pace and result.rotation.start == plan.rotation.start

  // **Suggestions.** The tightest reserve is never tighter than it was.
  claim if not plan.pace.is_empty() { forecast.margin(now, result) >= forecast.margin(now, plan) }

  if plan.pace.is_empty() { return plan }
  var best = copy plan
  for width in round_widths {
    invariant best.pace == plan.pace and best.rotation.start == plan.rotation.start
    invariant forecast.margin(now, best) >= forecast.margin(now, plan)

    floor = forecast.margin(now, best)
    rotation = search.best_rotation(now, plan.pace, plan.rotation.start, floor, width) else continue
    found = Plan { pace: copy plan.pace, rotation }
    if score(now, found) > score(now, best) { best = found }
  }

  best
}

fn score(now: Situation, plan: Plan) -> (Int, List<Int>) {
  (forecast.margin(now, plan), forecast.lows(now, plan).sorted())
}
