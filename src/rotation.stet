// Who rides where in each half lap, and the same thing as a coach sees it: a list of turns.
import server/store
import ./line { Change, Line, RiderId }
import ./track

pub data Half { change: Change, line: Line }

pub type Rotation { pub readonly start: Line, pub readonly halves: List<Half> = [] }
  // **Rotation.** The lead only ever passes to the rider who is second in line.
  claim every i in 0..@halves.size {
    line.follows(
      if i == 0 { @start } else { @halves[i - 1].line },
      @halves[i].change,
      @halves[i].line,
    )
  }

pub Rotation is store.Row

pub type HalfLaps = Int where 1 <= it <= 2 * track.max_laps

pub data Turn {
  rider: RiderId,
  halves: HalfLaps,
  // Whether the rider before left the race instead of going to the back.
  after_pull_out: Bool = false,
}

pub type BadTurns =
  | wrong_distance(halves: Int)
  | out_of_order(turn: Size, expected: RiderId)
  | too_few_riders

pub fn Rotation.new(take start: Line) -> Rotation { Rotation { start } }

pub fn Rotation.last_line(self) -> Line { @halves.last()?.line else @start }

// Adds a half lap, or returns false if the change isn't allowed.
pub fn Rotation.push(edit self, change: Change) -> Bool {
  claim @start == old @start
  claim @halves.size == old @halves.size + if result { 1 } else { 0 }
  claim if change is :stay { result }

  next = @last_line().after(change) else return false
  @halves.push(Half { change, line: next })
  true
}

// Lays the turns out over `halves` half laps. The first may continue the present leader's turn.
pub fn of_turns(start: Line, turns: [Turn], halves: Int) -> Rotation {
  claim if succeeds { result.start == start and result.halves.size == halves }
  claim if succeeds { turns.sum(turn => turn.halves) == halves }

  total = turns.sum(turn => Int(turn.halves))
  if total != halves { fail BadTurns.wrong_distance(total) }

  var rotation = Rotation(start)
  for index, turn in turns {
    invariant rotation.halves.size == turns[..index].sum(each => each.halves)

    before = rotation.last_line()
    change = opening_change(before, turn, is_first: index == 0)
    expected = before.order[if change is :stay or not before.has_led { 0 } else { 1 }]
    if turn.rider != expected or (change is not :stay and not before.has_led) {
      fail BadTurns.out_of_order(index, expected)
    }

    if not rotation.push(change) { fail BadTurns.too_few_riders }
    for _ in 1..turn.halves { _ = rotation.push(:stay) }
  }

  rotation
}

fn opening_change(before: Line, turn: Turn, is_first: Bool) -> Change {
  if turn.after_pull_out { return :pull_out }
  if is_first and turn.rider == before.leader() { :stay } else { :swing }
}

// Turns of one lap each, as a first draft.
pub fn lap_each(laps: track.Laps) -> Rotation {
  claim result.halves.size == 2 * laps

  turns = List.filled_by(laps, lap => Turn { rider: lap % line.team_size, halves: 2 })
  of_turns(line.starting(), turns, 2 * laps) catch _ {
    panic("the four riders take a lap each, in order")
  }
}

// These changes at the same places, for a team that may be in another order than was planned. A
// pull-out that would leave too few riders becomes a swing, and a new leader stays.
pub fn of_changes(start: Line, halves: [Half]) -> Rotation {
  claim result.start == start and result.halves.size == halves.size

  var rotation = Rotation(start)
  for half in halves {
    _ = rotation.push(half.change) or rotation.push(:swing) or rotation.push(:stay)
  }

  rotation
}

pub fn Rotation.turns(self) -> List<Turn> {
  require @halves.size <= 2 * track.max_laps

  // **Distance.** The turns that a coach is shown leave no half lap out, and count none twice.
  claim result.sum(turn => turn.halves) == @halves.size

  var turns = List<Turn>()
  for half in @halves {
    if half.change is :stay and not turns.is_empty() {
      turns[turns.size - 1].halves += 1
    } else {
      turns.push(Turn {
        rider: half.line.leader(),
        halves: 1,
        after_pull_out: half.change is :pull_out,
      })
    }
  }

  turns
}

// **Dropped riders.** Whoever rides a half lap was at the start, and in every half lap before it.
pub proof fn nobody_returns(rotation: Rotation, at: Size, rider: RiderId) {
  require at < rotation.halves.size and rotation.halves[at].line.order.has(rider)
  claim rotation.start.order.has(rider)
  claim every earlier in 0..at { rotation.halves[earlier].line.order.has(rider) }

  if at > 0 { nobody_returns(rotation, at - 1, rider) }
}
