import ./rider
import ./samples { short_trial }
import ./track { Track }

// Returns whether the store's rules let `now` be saved over `was`.
fn is_allowed(was: Race, now: Race) -> Bool {
  var before = State {}, tx = saved_state.fake_tx("", Moment.epoch())
  before.add("final", was)
  var after = copy before
  expect after.replace("final", was, now)
  saved_state.run_rules(before, after, edit tx)
  tx.broken_rule is none
}

test "a trial's history can grow, but can't be saved over" {
  var fast = short_trial(), slow = short_trial(), short = short_trial()
  fast.record_lap(1, 20_000, [])
  slow.record_lap(1, 22_000, [])
  short.drop_rider("di")
  expect is_allowed(short_trial(), fast) and is_allowed(short_trial(), short)
  expect not is_allowed(fast, slow) and not is_allowed(short, short_trial())
}

test "a trial can go back by one lap, to the plan that it had then, but not past a drop" {
  var one_lap = short_trial(), repaced = short_trial()
  one_lap.record_lap(1, 20_000, [])
  repaced.set_pace([51])
  var two_laps = copy one_lap, short = copy one_lap
  two_laps.record_lap(2, 18_000, [])
  short.drop_rider("di")
  expect is_allowed(one_lap, short_trial()) and is_allowed(two_laps, one_lap)
  expect not is_allowed(two_laps, short_trial()) and not is_allowed(short, short_trial())
  expect not is_allowed(one_lap, repaced) and not is_allowed(one_lap, short_trial().fresh_copy())
}

test "going back by a lap can't alter an earlier one" {
  var fast = short_trial(), slow = short_trial()
  fast.record_lap(1, 20_000, [])
  fast.record_lap(2, 18_000, [])
  slow.record_lap(1, 22_000, [])
  expect not is_allowed(fast, slow)
}

test "the store takes 10,000 races, and has room again after a deletion" {
  race = Race(Track { metres: 250, laps: 1 })
  var state = State {}
  for number in 0..10_000 { state.add("r{number}", race) }
  expect state.add("late", race) fails Refusal { kind: :full, .. }
  state.remove("r0")
  expect state.add("late", race) succeeds
}

test "a trial can't be saved over by a draft, or by another team's trial" {
  var reordered = short_trial().fresh_copy()
  reordered.set_order(["bo", "ann", "cy", "di"])
  expect is_allowed(short_trial().fresh_copy(), reordered)
  reordered.approve()
  reordered.start()
  expect not is_allowed(short_trial(), short_trial().fresh_copy())
    and not is_allowed(short_trial(), reordered)
}

test "a trial's limits can change, but not its riders' figures" {
  var limited = short_trial(), stronger = short_trial().fresh_copy()
  limited.set_limit("bo", rider.Limit { shortest: 2, longest: 4 })
  stronger.enter_rider(rider.Entry { name: "bo", power: 401, reserve: 24_000 })
  stronger.approve()
  stronger.start()
  expect is_allowed(short_trial(), limited) and not is_allowed(short_trial(), stronger)
}
