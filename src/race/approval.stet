// When a plan is approved.
part of race

pub fn Race.approve(edit self) {
  claim succeeds
    == (not old @has_started()
      and old @has_team()
      and forecast.nobody_runs_out(old @situation(), old @plan)
      and (old self).is_within_limits())
  claim if succeeds { @is_approved() and @plan == old @plan }

  @check_not_started()
  @check_team()
  if not forecast.holds(@situation(), @plan) { fail Refusal(:reserve, "a rider would run out") }
  if not limits.allow(@situation(), @plan.rotation) {
    fail Refusal(:limit, "a turn is outside its rider's limits")
  }

  @stage = :signed_off
}

fn Race.withdraw_approval(edit self) {
  if @stage is :signed_off { @stage = :drafting }
}

// In a trial there's no time to ask the coach, so the plan is approved whenever it holds and is
// within the limits. The forecast is made afresh, so a saved plan isn't taken on trust if the model
// has changed.
pub fn Race.is_approved(self) -> Bool {
  // **Reserves and limits.** An approved plan never takes a modeled reserve below zero, or has a
  // turn outside its rider's limits. A draft is never approved without the coach, and a trial's
  // plan always is if it meets both.
  claim if @stage is :signed_off | :riding {
    result == (forecast.nobody_runs_out(@situation(), @plan) and @is_within_limits())
  } else {
    not result
  }

  (@stage is :signed_off | :riding)
    and forecast.holds(@situation(), @plan)
    and limits.allow(@situation(), @plan.rotation)
}
