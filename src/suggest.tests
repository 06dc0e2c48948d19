import random
import ./effort
import ./fastest
import ./forecast { Energies }
import ./line { Change, Line }
import ./rider { Joules, Limit, Rider, Watts }
import ./rotation { Rotation }
import ./samples
import ./track { LapTime }

// Tries every way to finish `rotation` within the limits, and returns the best score.
fn best_of_all(now: Situation, pace: List<LapTime>, rotation: Rotation) -> (Int, List<Int>) {
  if rotation.halves.size == 2 * pace.size { return score(now, Plan { pace, rotation }) }
  scores = Change.all.filter_map(change => {
    var longer = copy rotation
    if longer.push(change) and limits.allow(now, longer) {
      best_of_all(now, pace, longer)
    } else {
      none
    }
  })

  scores.max() else panic("the leader can always stay or swing off")
}

// The least and the most that each of a random rider's figures can be.
table Spread | power: (Int, Int) | reserve: (Int, Int) | mass: (Int, Int) | drag_area: (Int, Int) {
  same_build | (330, 459)        | (14_000, 31_999)    | (85, 85)         | (2_000, 2_000)
  uneven     | (290, 450)        | (15_000, 35_000)    | (75, 98)         | (1_800, 2_500)
}

fn draw(edit rng: random.Rng, range: (Int, Int)) -> Int {
  (least, most) = range
  if least == most { least } else { least + rng.below(most - least + 1) }
}

fn random_team(edit rng: random.Rng, spread: Spread, laps: track.Laps) -> Situation {
  var now = samples.at_start(laps)
  for id in 0..4 {
    now.riders[id].power = draw(edit rng, spread.power)
    now.riders[id].reserve = draw(edit rng, spread.reserve)
    now.riders[id].mass = draw(edit rng, spread.mass)
    now.riders[id].drag_area = draw(edit rng, spread.drag_area)
    now.reserves[id] = 1_000 * now.riders[id].reserve
  }

  now
}

test "even turns that would empty a rider are mended" {
  now = samples.at_start(16)
  draft = samples.plan(samples.pace(16, 14_900), [4; 8])
  expect not forecast.holds(now, draft)
  expect forecast.holds(now, better_turns(now, draft))
}

test "a rider who can't last pulls out" {
  var now = samples.at_start(16)
  now.riders[0].power = 200
  plan = better_turns(now, samples.plan(samples.pace(16, 15_700), [4; 8]))
  expect forecast.holds(now, plan)
  expect plan.rotation.last_line().order.sorted() == [1, 2, 3]
}

test "turns that can't be bettered are kept" {
  now = samples.at_start(16)
  easy = samples.plan(List.filled(16, 60_000), [4; 8])
  expect better_turns(now, easy) == easy
}

test "over three laps, no turns are better than the suggested ones" (
  riders: [Rider; 4],
  spent: [u8; 4],
  pace: [LapTime; 3],
  last_lap: LapTime?,
  before: [Change; 2],
  led: rotation.HalfLaps,
) {
  var now = Situation { ..samples.at_start(16), riders, last_lap }
  for id in 0..4 {
    now.reserves[id] = 1_000 * riders[id].reserve * (255 - spent[id]) / 255
  }

  var earlier = Rotation(line.starting())
  for change in before { _ = earlier.push(change) }
  start = earlier.last_line()
  now.led = if start.has_led { led } else { 0 }
  draft = Plan {
    pace: copy pace[..],
    rotation: rotation.of_turns(start, [rotation.Turn { rider: start.leader(), halves: 6 }], 6),
  }

  expect score(now, better_turns(now, draft)) == best_of_all(now, draft.pace, Rotation(start))
}

test "over six laps, the suggestion has the best margin of all turns" {
  var rng = random.new(each(0..4))
  now = random_team(edit rng, :same_build, 6)
  draft = samples.plan(samples.pace(6, 13_500), [12])
  best = best_of_all(now, draft.pace, Rotation(line.starting()))
  expect forecast.margin(now, better_turns(now, draft)) == best.0
}

// Most riders get a shortest of up to two laps, and a longest of up to three laps more.
fn set_limits(edit now: Situation, edit rng: random.Rng) {
  for edit rider in now.riders {
    shortest = 1 + rng.below(4)
    if rng.below(5) > 0 {
      rider.limit = Limit { shortest, longest: shortest + rng.below(7) }
    }
  }
}

test "over six laps, the suggestion has the best margin of all turns within the limits" {
  var rng = random.new(each(0..20))
  var now = random_team(edit rng, :same_build, 6)
  set_limits(edit now, edit rng)
  suggested = better_turns(now, samples.plan(samples.pace(6, 13_500), [12]))
  best = best_of_all(now, suggested.pace, Rotation(line.starting()))
  expect limits.allow(now, suggested.rotation) and forecast.margin(now, suggested) == best.0
}

test "over 4,000 m, a much wider search gains less than 250 J" {
  var rng = random.new(each(0..5))
  now = random_team(edit rng, :same_build, 16)
  suggested = better_turns(now, samples.plan(samples.pace(16, 15_000), [32]))
  floor = forecast.margin(now, suggested) + 250_000
  expect search.best_rotation(now, suggested.pace, line.starting(), floor, 4_000, :best_lows)
    is none
}

// Whether any turns within the limits leave everyone `spare`. It follows every way to ride each
// half lap, and only forgets one if another leaves the same order, the same time at the front for a
// leader who has a limit, and no rider in it with less.
fn can_hold(now: Situation, pace: [LapTime], spare: Int = 0) -> Bool {
  var ways = Map<(Line, Int), List<Energies>>.of_pairs([((line.starting(), 0), [now.reserves])])
  for at in 0..2 * pace.size {
    var next = Map<(Line, Int), List<Energies>>()
    for (before, led), teams in ways {
      for change in Change.all {
        half = Half { change, line: before.after(change) else continue }
        if change is not :stay and led < (now.riders[before.leader()].limit?.shortest else 0) {
          continue
        }

        var spell = 0
        if now.riders[half.line.leader()].limit is some(limit) {
          spell = if change is :stay { led + 1 } else { 1 }
          if spell > limit.longest { continue }
        }

        excesses = List.filled_by(4, id => now.excess(pace, at, half, id))
        for team in teams {
          var left = [0; 4]
          for id in half.line.order {
            left[id] = effort.reserve_after(1_000 * now.riders[id].reserve, team[id], excesses[id])
          }

          if half.line.order.all(id => left[id] >= spare) {
            next.get_or_insert((half.line, spell), []).push(left)
          }
        }
      }
    }

    ways = Map.of(next.entry_list(), entry => (entry.key, unbeaten(entry.value)))
  }

  not ways.is_empty()
}

fn unbeaten(teams: [Energies]) -> List<Energies> {
  var kept = List<Energies>()
  for a in teams.sorted_by(team => -team.sum()) {
    if not kept.any(b => b[0] >= a[0] and b[1] >= a[1] and b[2] >= a[2] and b[3] >= a[3]) {
      kept.push(a)
    }
  }

  kept
}

fn suggested_at(now: Situation, flying: LapTime) -> Plan {
  better_turns(now, Plan { pace: samples.pace(16, flying), rotation: rotation.lap_each(16) })
}

test "where the suggestion for an uneven team just falls short, no turns hold" {
  set_time_limit(120s)
  var rng = random.new(each(0..12))
  var now = random_team(edit rng, :uneven, 16)
  if each(false, true) { set_limits(edit now, edit rng) }
  var too_fast: LapTime = 13_000, held: LapTime = 18_000
  while held - too_fast > 5 {
    middle = (too_fast + held) / 2
    if forecast.holds(now, suggested_at(now, middle)) { held = middle } else { too_fast = middle }
  }

  expect can_hold(now, samples.pace(16, held))
  expect not can_hold(now, samples.pace(16, too_fast))
}

test "no turns at all can be ridden 0.01 km/h faster than an uneven team's fastest plan" {
  set_time_limit(120s)
  var rng = random.new(each(0..12))
  var now = random_team(edit rng, :uneven, 16)
  if each(false, true) { set_limits(edit now, edit rng) }
  spare = 1_000_000 * rng.below(3)
  draft = Plan { pace: samples.pace(16, 15_000), rotation: rotation.lap_each(16) }
  found = fastest.best_plan(now, draft, spare) else panic("any team can ride slowly")
  next = now.track.lap_time(now.track.speed(found.pace[1]) + 0.01)
  expect can_hold(now, found.pace, spare)
  expect not can_hold(now, [found.pace[0]] + List.filled(15, next), spare)
}

test "easing adds just enough to each lap" {
  now = samples.at_start(16)
  plan = eased(now, samples.plan(samples.pace(16, 14_000), [4; 8]))
  expect forecast.holds(now, plan)

  // Each lap has 990 ms more, to the nearest 0.01 km/h.
  expect plan.pace == [now.track.lap_time(40.93)] + List.filled(15, now.track.lap_time(60.04))
  expect not forecast.holds(now, Plan { ..plan, pace: plan.pace.map(time => LapTime(time - 10)) })
  expect eased(now, plan) == plan
}

test "the weakest, heaviest team can still be eased, from the start or from empty" {
  race = track.Track { metres: each(200, 1_000), laps: 2 }
  rider = Rider { name: "a", power: 50, reserve: 1_000, mass: 200, drag_area: 5_000 }
  now = if each(true, false) {
    Situation {
      track: race,
      riders: [rider, rider, rider, rider],
      reserves: [1_000_000; 4],
      last_lap: none,
    }
  } else {
    Situation {
      track: race,
      riders: [rider, rider, rider, rider],
      reserves: [0; 4],
      last_lap: race.lap_time(10),
    }
  }

  expect forecast.holds(
    now,
    eased(now, samples.plan([race.lap_time(10), race.lap_time(100)], [1; 4])),
  )
}
