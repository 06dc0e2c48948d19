import ./samples { short_trial }

test "a lap keeps the plan from just before it, however it was ridden" {
  var race = short_trial()
  race.record_lap(1, 21_000, [])
  race.set_pace([61, 62])
  before = copy race.plan
  race.record_lap(2, 12_500, [NamedTurn { rider: "bo", halves: 2, after_pull_out: true }])

  lap = race.ridden[1]
  expect lap.plan_before?.unpack(lap.rotation.start) == before
}

test "a lap that was saved without its plan can't be taken back, but later ones can" {
  var race = short_trial()
  race.record_lap(1, 21_000, [])
  race.ridden[0].plan_before = none
  before = copy race
  race.record_lap(2, 18_000, [])
  race.undo_lap(2)
  expect race.undo_lap(1) fails Refusal { kind: :lap, .. }
  expect race == before
}
