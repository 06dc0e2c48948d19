// Looks for the changeovers that leave the most in reserve at a given pace, within the limits.
//
// It builds plans half a lap at a time. Partial plans that have the riders in the same order, with
// about the same reserves, have about the same future, so only the best of each such set is kept.
// Nothing here is trusted: suggest.stet forecasts what it finds, and then decides.
import ./effort
import ./forecast { Energies, Situation }
import ./line { Change, Line, team_size }
import ./rider { Rider }
import ./rotation { Half, Rotation }
import ./track { LapTime }

const finest_cell = 100_000  // In millijoules.

// In `thin`, half a lap more of leeway sets candidates as far apart as this many millijoules do.
const leeway_worth = 1_500_000

// The fewest and the most half laps that the leader can stay on for, before the finish.
type Leeway { fewest: u8, most: u8 }

fn Leeway.new(leader: Rider, led: Int, halves_left: Int) -> Leeway {
  limit = leader.limit else return Leeway { fewest: 0, most: u8(halves_left) }
  Leeway {
    fewest: u8((limit.shortest - led).clamp(0, halves_left)),
    most: u8((limit.longest - led).clamp(0, halves_left)),
  }
}

// The leeway half a lap later, or none if the limit rules the change out. A new leader has `fresh`.
fn Leeway.after(self, change: Change, fresh: Leeway) -> Leeway? {
  if change is not :stay {
    return if @fewest == 0 { fresh } else { none }
  }

  if @most == 0 {
    none
  } else {
    Leeway { fewest: @fewest.saturating_sub(1), most: @most - 1 }
  }
}

fn Leeway.covers(self, other: Leeway) -> Bool { @fewest <= other.fewest and @most >= other.most }

type Candidate {
  reserves: Energies,
  lows: Energies,  // The least that each rider has had so far.
  parent: Size,    // What it grew from, as a position among the last half lap's candidates.
  change: Change,
  leeway: Leeway,
}

// The candidates that have the riders in one order.
type Group { line: Line, candidates: List<Candidate> = [] }

pub type Aim =
  // Leave as much as possible to every rider, including one who pulls out.
  | best_lows

  // Just stay above the floor. Then it doesn't matter what a rider had when they left, and a
  // candidate is useless if another leaves everyone as much. That leaves few to thin out.
  | above_floor

type Search { now: Situation, pace: List<LapTime>, width: Size, floor: Int, aim: Aim }

// The best rotation that it finds in which nobody goes below `floor`. It keeps at most `width`
// candidates for each order of the riders, and is exact if it never has more.
pub fn best_rotation(
  now: Situation,
  pace: [LapTime],
  start: Line,
  floor: Int,
  width: Size,
  aim: Aim,
) -> Rotation? {
  search = Search { now, pace, width, floor, aim }
  root = Candidate {
    reserves: now.reserves,
    lows: [Int.max_value(); team_size],
    parent: 0,
    change: :stay,
    leeway: Leeway(now.riders[start.leader()], now.led, 2 * pace.size),
  }

  var groups: List<Group> = [Group { line: copy start, candidates: [root] }]
  var layers = List<List<Candidate>>()
  for at in 0..2 * pace.size {
    groups = search.extend(groups, at)
    layers.push(groups.flat_map(group => group.candidates))
  }

  finished = try layers.last()
  best = try finished.find_max_by(candidate => candidate.lows.sorted())
  trace_back(start, layers, best)
}

// Adds half lap number `at` to each candidate, in each way that's allowed.
fn Search.extend(self, groups: [Group], at: Size) -> List<Group> {
  fulls = @now.riders.map(rider => effort.full_reserve(rider))
  var next = List<Group>(), first_parent = 0
  for group in groups {
    leader = group.line.leader()
    for change in Change.all {
      half = Half { change, line: group.line.after(change) else continue }
      var excesses = [0; team_size]
      for id in 0..team_size { excesses[id] = @now.excess(@pace, at, half, id) }
      if not next.any(each => each.line == half.line) { next.push(Group { line: half.line }) }
      edit into = next.first_where(each => each.line == half.line) else panic("it was just added")
      fresh = Leeway(@now.riders[half.line.leader()], 1, 2 * @pace.size - at - 1)
      for index, parent in group.candidates {
        leeway = parent.leeway.after(change, fresh) else continue
        var child = Candidate { ..parent, parent: first_parent + index, change, leeway }
        for id in 0..team_size {
          child.reserves[id] = effort.reserve_after(fulls[id], parent.reserves[id], excesses[id])
          child.lows[id] = min(parent.lows[id], child.reserves[id])
        }

        // Counting a rider who leaves as full makes candidates alike that differ only in them.
        if @aim is :above_floor and change is :pull_out { child.reserves[leader] = fulls[leader] }
        if group.line.order.all(id => child.lows[id] >= @floor) { into.candidates.push(child) }
      }
    }

    first_parent += group.candidates.size
  }

  for edit group in next {
    if @aim is :above_floor and group.candidates.size > @width {
      drop_beaten(edit group.candidates)
    }

    thin(edit group.candidates, @width)
  }

  next
}

// Drops each candidate for which another leaves every rider at least as much, and as much leeway.
fn drop_beaten(edit candidates: List<Candidate>) {
  candidates.sort_by_int(candidate => -candidate.reserves.sum())
  var unbeaten = List<(Energies, Leeway)>()
  candidates.retain(candidate => {
    is_beaten = unbeaten.any(
      ((reserves, leeway)) => has_as_much(reserves, candidate.reserves)
        and leeway.covers(candidate.leeway)
    )
    if is_beaten { return false }
    unbeaten.push((candidate.reserves, candidate.leeway))
    true
  })
}

fn has_as_much(a: Energies, b: Energies) -> Bool {
  var least_spare = 0
  for id in 0..team_size { least_spare = min(least_spare, a[id] - b[id]) }
  least_spare == 0
}

// Keeps the freshest candidate in each cell of a grid of reserves and leeway, which is made coarser
// until few enough are left. Keeping just the freshest overall would lose the plans that pay off
// late.
fn thin(edit candidates: List<Candidate>, width: Size) {
  if candidates.size <= width { return }
  candidates.sort_by_int(candidate => -candidate.reserves.sum() - candidate.lows.sum())
  var cell_size = finest_cell, seen = Set<Int>()
  seen.reserve(candidates.size)
  while candidates.size > width {
    seen.clear()
    candidates.retain(candidate => seen.add(cell_of(candidate, cell_size)))
    cell_size += cell_size / 2
  }
}

// Most of a search's time goes on these, and one number is much quicker to look up than five. With
// the same leeway, two cells only get the same number if they're 6.5 MJ apart, which is more than
// any turns can save. The large factor scatters those of another leeway well away from them.
fn cell_of(candidate: Candidate, size: Int) -> Int {
  var cell = 0
  for left in candidate.reserves { cell = (cell <<% 16) +% left.floor_div(size) }
  leeway = Int(candidate.leeway.fewest) + candidate.leeway.most
  cell +% (leeway * leeway_worth / size) *% 0x1f3d_5b79_9e37_79b9
}

fn trace_back(start: Line, layers: [List<Candidate>], best: Size) -> Rotation {
  var changes = List<Change>(), at = best
  for layer in reverse layers {
    changes.push(layer[at].change)
    at = layer[at].parent
  }

  changes.reverse()
  rotation.replay(start, changes)
}
