fn turn(rider: RiderId, halves: HalfLaps) -> Turn { Turn { rider, halves } }

fn after_out(rider: RiderId, halves: HalfLaps) -> Turn {
  Turn { rider, halves, after_pull_out: true }
}

fn from_start(turns: [Turn], halves: Int) -> Rotation { of_turns(line.starting(), turns, halves) }

test "the leader goes to the back, and the order closes up after a pull-out" {
  rotation =
    from_start([turn(0, 2), turn(1, 1), after_out(2, 1), turn(3, 1), turn(0, 1), turn(2, 1)], 7)
  expect rotation.halves.map(half => half.line.order.map(id => "{id}").join(""))
    == ["0123", "0123", "1230", "230", "302", "023", "230"]
}

test "turns that are half a lap short or long are refused" {
  expect from_start([turn(0, 2), turn(1, 1)], 4) fails :wrong_distance(3)
  expect from_start([turn(0, 2), turn(1, 3)], 4) fails :wrong_distance(5)
  expect from_start([], 4) fails :wrong_distance(0)
}

test "nobody skips a turn, takes two in a row or comes back" {
  expect from_start([turn(1, 2)], 2) fails :out_of_order(0, 0)
  expect from_start([after_out(1, 2)], 2) fails :out_of_order(0, 0)
  expect from_start([after_out(0, 2)], 2) fails :out_of_order(0, 0)
  expect from_start([turn(0, 1), turn(2, 1)], 2) fails :out_of_order(1, 1)
  expect from_start([turn(0, 1), turn(0, 1)], 2) fails :out_of_order(1, 1)
  expect from_start(
    [turn(0, 1), after_out(1, 1), turn(2, 1), turn(3, 1), turn(0, 1)],
    5,
  ) fails :out_of_order(4, 1)
}

test "only one rider may pull out" {
  expect from_start([turn(0, 1), after_out(1, 1), after_out(2, 1)], 3) fails :too_few_riders
}

test "in mid-race, the first turn is the leader's or the next rider's" {
  start = from_start([turn(0, 2)], 2).last_line()
  for (first, change) in [
    (turn(0, 2), Change.stay),
    (turn(1, 2), Change.swing),
    (after_out(1, 2), Change.pull_out),
  ] {
    expect of_turns(start, [first], 2).halves[0].change == change
  }

  expect of_turns(start, [turn(2, 2)], 2) fails :out_of_order(0, 1)
}

test "the turns that are shown lay out as the same rotation" (before: [Change], changes: [Change]) {
  var earlier = Rotation(line.starting())
  for change in before { _ = earlier.push(change) }
  var rotation = Rotation(earlier.last_line())
  for change in changes.first_items(2 * track.max_laps) { _ = rotation.push(change) }

  expect of_turns(rotation.start, rotation.turns(), rotation.halves.size) == rotation
}

test "a rotation's changes replay as the same rotation" (before: [Change], changes: [Change]) {
  var earlier = Rotation(line.starting())
  for change in before { _ = earlier.push(change) }
  var rotation = Rotation(earlier.last_line())
  for change in changes { _ = rotation.push(change) }

  expect replay(rotation.start, rotation.changes()) == rotation
}
