import ./samples

fn flying_start() -> Situation { Situation { ..samples.at_start(16), last_lap: 15_000 } }

fn joules(row: Energies) -> List<Int> { row.map(left => left / 1_000) }

test "the leader spends, and sheltered riders recover" {
  rows = reserves(flying_start(), samples.plan([15_000, 15_000], [2, 2]))

  // Ann leads at 590 W, which is 210 W over her sustainable power, for 7.5 s.
  expect joules(rows[0]) == [26_418, 24_000, 22_000, 20_000]
  expect joules(rows[1]) == [24_836, 24_000, 22_000, 20_000]

  // Bo leads the longer half lap at 618 W, and Ann rejoins at 473 W. Then she rests.
  expect joules(rows[2]) == [24_139, 22_360, 22_000, 20_000]
  expect joules(rows[3]) == [24_196, 20_928, 22_000, 20_000]
}

test "a rider runs out in the first half lap that they can't pay for" {
  // Ann has 16,227 J after two laps alone, and then spends 1,582 J in each half lap.
  now = samples.at_start(16)
  alone = samples.plan(samples.pace(16, 15_000), [32])
  expect runs_out_after(now, alone, 0) == 15 and runs_out_after(now, alone, 2) is none
  expect holds(now, samples.plan(samples.pace(16, 15_500), [4; 8]))
}

test "a reserve of exactly zero holds, and a millijoule less doesn't" {
  plan = samples.plan([15_000], [2])
  var now = flying_start()
  now.reserves[0] -= reserves(now, plan)[1][0]
  expect holds(now, plan)
  now.reserves[0] -= 1
  expect not holds(now, plan) and runs_out_after(now, plan, 0) == 2
}

test "running out counts even if the rider recovers by the finish" {
  var now = flying_start()
  now.reserves[0] = 3_000_000
  plan = samples.plan([15_000, 20_000, 20_000], [2, 4])
  expect reserves(now, plan)[5][0] > 0
  expect not holds(now, plan) and runs_out_after(now, plan, 0) == 2
}

test "a rider who has pulled out spends nothing more" {
  turns = [
    rotation.Turn { rider: 0, halves: 2 },
    rotation.Turn { rider: 1, halves: 2, after_pull_out: true },
  ]
  plan = Plan { pace: [15_000, 15_000], rotation: rotation.of_turns(line.starting(), turns, 4) }
  rows = reserves(flying_start(), plan)
  expect rows[3][0] == rows[1][0]
}
