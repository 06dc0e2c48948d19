// Who rides where in each half lap, and the same thing as a coach sees it: a list of turns.
import server/store
import ./line { Change, Line, RiderId }
import ./track

pub data Half { change: Change, line: Line }

pub type Rotation { pub readonly start: Line, pub readonly halves: List<Half> = [] }
  // **Rotation.** The lead only ever passes to the rider who is second in line.
  claim every i in 0..@halves.size {
    line.follows(
      if i == 0 { @start } else { @halves[i - 1].line },
      @halves[i].change,
      @halves[i].line,
    )
  }

pub Rotation is store.Row

pub type HalfLaps = Int where 1 <= it <= 2 * track.max_laps

pub data Turn {
  rider: RiderId,
  halves: HalfLaps,
  // Whether the rider before left the race instead of going to the back.
  after_pull_out: Bool = false,
}

pub type BadTurns =
  | wrong_distance(halves: Int)
  | out_of_order(turn: Size, expected: RiderId)
  | too_few_riders

// What can be seen of one half lap from the side of the track.
pub data Lead { rider: RiderId, after_pull_out: Bool }

fn Half.lead(self) -> Lead {
  Lead { rider: @line.leader(), after_pull_out: @change is :pull_out }
}

// The same, for a team that's now in this line. A pull-out is done if its rider is already out.
fn Half.lead_due(self, now: Line) -> Lead {
  is_done = now.order.all(id => @line.order.has(id))
  Lead { rider: @line.leader(), after_pull_out: @change is :pull_out and not is_done }
}

pub spec fn leads(halves: [Half]) -> [Lead] {
  halves.map(half => Lead { rider: half.line.order[0], after_pull_out: half.change is :pull_out })
}

// What's still to be seen of part of a plan, now that the team is in this line. A pull-out is done
// once nobody is left who would be missing after it.
pub spec fn leads_due(now: Line, halves: [Half]) -> [Lead] {
  halves.map(half => Lead {
    rider: half.line.order[0],
    after_pull_out: half.change is :pull_out
      and not every id in now.order { half.line.order.has(id) },
  })
}

// **Pull-outs.** One counts as done exactly when the rider who was to pull out is already out.
pub proof fn done_means_already_out(planned: Rotation, at: Size, now: Line) {
  require at < planned.halves.size and planned.halves[at].change is :pull_out

  spec before = if at == 0 { planned.start } else { planned.halves[at - 1].line }
  claim leads_due(now, planned.halves)[at].after_pull_out == now.order.has(before.order[0])
}

// What these turns mean, half a lap at a time.
pub spec fn written_out(turns: [Turn]) -> [Lead] {
  last = turns.last() else return []
  written_out(turns[..turns.size - 1])
    + [Lead { rider: last.rider, after_pull_out: last.after_pull_out }]
    + staying(last.rider, last.halves - 1)
}

spec fn staying(rider: RiderId, halves: Int) -> [Lead] {
  if halves <= 0 {
    []
  } else {
    staying(rider, halves - 1) + [Lead { rider, after_pull_out: false }]
  }
}

// Whether each turn goes to the rider whose turn it is, with three or more left in the race.
pub spec fn are_in_order(start: Line, turns: [Turn]) -> Bool {
  last = turns.last() else return true
  order = order_during_last(start, turns)
  are_in_order(start, turns[..turns.size - 1])
    and order.size >= 3
    and order[0] == last.rider
    and (turns.size > 1 or start.has_led or last.rider == start.order[0])
}

spec fn order_during_last(start: Line, turns: [Turn]) -> [RiderId] {
  last = turns.last() else return start.order
  before = order_during_last(start, turns[..turns.size - 1])
  leader = before.first() else return []
  if last.after_pull_out { return before[1..] }
  if turns.size == 1 and last.rider == leader { before } else { before[1..] + [leader] }
}

pub fn Rotation.new(take start: Line) -> Rotation { Rotation { start } }

pub fn Rotation.last_line(self) -> Line { @halves.last()?.line else @start }

// Adds a half lap, or returns false if the change isn't allowed.
pub fn Rotation.push(edit self, change: Change) -> Bool {
  claim @start == old @start
  claim @halves.size == old @halves.size + if result { 1 } else { 0 }
  claim if change is :stay { result }

  next = @last_line().after(change) else return false
  @halves.push(Half { change, line: next })
  true
}

// Lays the turns out over `halves` half laps. The first may continue the present leader's turn.
pub fn of_turns(start: Line, turns: [Turn], halves: Int) -> Rotation {
  claim if succeeds { result.start == start and result.halves.size == halves }
  claim succeeds == (turns.sum(turn => turn.halves) == halves and are_in_order(start, turns))

  // **Turns.** Each half lap is led by the rider who was named, and nobody else leaves the race.
  claim if succeeds { leads(result.halves) == written_out(turns) }

  total = turns.sum(turn => Int(turn.halves))
  if total != halves { fail BadTurns.wrong_distance(total) }

  var rotation = Rotation(start)
  for index, turn in turns {
    invariant rotation.halves.size == turns[..index].sum(each => each.halves)
    invariant leads(rotation.halves) == written_out(turns[..index])
    invariant are_in_order(start, turns[..index])
    invariant rotation.last_line().order == order_during_last(start, turns[..index])
    invariant rotation.last_line().has_led == (index > 0 or start.has_led)

    proof one_bad_turn_spoils_all(start, turns, index + 1)
    before = rotation.last_line()
    lead = Lead { rider: turn.rider, after_pull_out: turn.after_pull_out }
    change = opening_change(before, lead, is_first: index == 0)
    expected = before.order[if change is :stay or not before.has_led { 0 } else { 1 }]
    if turn.rider != expected or (change is not :stay and not before.has_led) {
      fail BadTurns.out_of_order(index, expected)
    }

    if not rotation.push(change) { fail BadTurns.too_few_riders }
    spec begun = leads(rotation.halves)
    prove begun == written_out(turns[..index]) + [lead]
    for done in 1..turn.halves {
      invariant rotation.last_line().leader() == turn.rider
      invariant rotation.last_line().order == order_during_last(start, turns[..index + 1])
      invariant leads(rotation.halves) == begun + staying(turn.rider, done - 1)

      _ = rotation.push(:stay)
    }
  }

  rotation
}

proof fn one_bad_turn_spoils_all(start: Line, turns: [Turn], count: Int) {
  require 0 <= count <= turns.size
  claim if are_in_order(start, turns) { are_in_order(start, turns[..count]) }

  if count < turns.size {
    one_bad_turn_spoils_all(start, turns[..turns.size - 1], count)
  }
}

fn opening_change(before: Line, lead: Lead, is_first: Bool) -> Change {
  if lead.after_pull_out { return :pull_out }
  if is_first and lead.rider == before.leader() { :stay } else { :swing }
}

// Turns of one lap each, as a first draft.
pub fn lap_each(laps: track.Laps) -> Rotation {
  claim result.start == line.starting() and result.halves.size == 2 * laps

  turns = List.filled_by(laps, lap => Turn { rider: lap % line.team_size, halves: 2 })
  of_turns(line.starting(), turns, 2 * laps) catch _ {
    panic("the four riders take a lap each, in order")
  }
}

// Whether these half laps follow one another from `start`, with nothing to alter.
pub spec fn obeys_rotation(start: Line, halves: [Half]) -> Bool {
  every i in 0..halves.size {
    line.follows(if i == 0 { start } else { halves[i - 1].line }, halves[i].change, halves[i].line)
  }
}

// Whether this is a way to ride the leaders and pull-outs of part of a plan, from `start`.
spec fn Rotation.rides_what_is_due(self, start: Line, part: [Half]) -> Bool {
  @start == start
    and leads(@halves) == leads_due(start, part)
    and every i in 1..part.size { line.follows(part[i - 1].line, part[i].change, part[i].line) }
}

// The nearest that a team can ride to these half laps, from an order that may not be the planned
// one. As in TURNS, the first turn may continue the present leader's or follow it. A pull-out
// that's done isn't made again, one that would leave too few riders becomes a swing, and a new
// leader stays.
pub fn nearest_to(start: Line, halves: [Half]) -> Rotation {
  claim result.start == start and result.halves.size == halves.size

  // Nothing is altered if the team is in the order that was planned.
  claim if obeys_rotation(start, halves) { result.halves == halves }

  // If the same leaders and pull-outs can be ridden from this start, they are.
  claim every same: Rotation {
    if same.rides_what_is_due(start, halves) { result == same }
  }

  var rotation = Rotation(start)
  for at, half in halves {
    invariant every same: Rotation {
      if same.rides_what_is_due(start, halves) { rotation.halves == same.halves[..at] }
    }

    // A pull-out after the first half lap isn't done, since its rider has just led.
    prove every same: Rotation {
      if at > 0 and same.rides_what_is_due(start, halves) {
        start.order.has(halves[at - 1].line.order[0])
      }
    } by {
      if at > 0 and same.rides_what_is_due(start, halves) {
        nobody_returns(same, at - 1, same.halves[at - 1].line.order[0])
      }
    }

    change = if at == 0 {
      opening_change(start, half.lead_due(start), is_first: true)
    } else {
      half.change
    }

    _ = rotation.push(change) or rotation.push(:swing) or rotation.push(:stay)
  }

  rotation
}

pub fn Rotation.changes(self) -> List<Change> { @halves.map(half => half.change) }

// Makes exactly these changes, which have to be allowed from this start.
pub fn replay(start: Line, changes: [Change]) -> Rotation {
  claim result.start == start and result.changes() == changes

  var rotation = Rotation(copy start)
  for change in changes {
    if not rotation.push(change) { panic("the changes are allowed from this start") }
  }

  rotation
}

// The first half lap with another leader or pull-out than is still due of those that were planned.
pub fn Rotation.first_difference(self, planned: [Half]) -> Size? {
  require planned.size == @halves.size

  spec due = leads_due(@start, planned)
  claim (result is none) == (leads(@halves) == due)
  claim if result is some(at) {
    at < planned.size and leads(@halves)[at] != due[at] and leads(@halves)[..at] == due[..at]
  }

  for at, half in @halves {
    if half.lead() != planned[at].lead_due(@start) { return at }
  }

  none
}

pub fn Rotation.turns(self) -> List<Turn> {
  require @halves.size <= 2 * track.max_laps

  // **Distance.** The turns that a coach is shown leave no half lap out, and count none twice.
  claim result.sum(turn => turn.halves) == @halves.size

  // **Turns.** They say who leads each half lap, and who leaves the race.
  claim written_out(result) == leads(@halves)

  // TURNS would take them as they are.
  claim are_in_order(@start, result)

  var turns = List<Turn>()
  for at, half in @halves {
    invariant turns.is_empty() == (at == 0)
    invariant if at > 0 { turns[turns.size - 1].rider == @halves[at - 1].line.leader() }
    invariant written_out(turns) == leads(@halves[..at])
    invariant are_in_order(@start, turns)
    invariant order_during_last(@start, turns)
      == if at == 0 { @start.order } else { @halves[at - 1].line.order }

    if half.change is :stay and not turns.is_empty() {
      turns[turns.size - 1].halves += 1
    } else {
      turns.push(Turn {
        rider: half.line.leader(),
        halves: 1,
        after_pull_out: half.change is :pull_out,
      })
    }
  }

  turns
}

// The turns leave nothing out: two plans that are shown with the same turns are the same plan.
pub proof fn turns_fix_the_rotation(a: Rotation, b: Rotation) {
  require a.start == b.start and leads(a.halves) == leads(b.halves)
  claim a == b

  prove every at in 0..a.halves.size { a.halves[at] == b.halves[at] }
}

// Nor do the changes, so `replay` gives back the very rotation that they came from.
pub proof fn changes_fix_the_rotation(a: Rotation, b: Rotation) {
  require a.start == b.start and a.changes() == b.changes()
  claim a == b

  prove every at in 0..a.halves.size { a.halves[at] == b.halves[at] }
}

// **No skipped turn.** Whoever is second in line is the next to lead, and a rider who hasn't led
// yet can't give way.
pub proof fn nobody_skips_a_turn(rotation: Rotation, at: Size) {
  require at < rotation.halves.size

  spec before = if at == 0 { rotation.start } else { rotation.halves[at - 1].line }
  spec leader = rotation.halves[at].line.order[0]
  claim leader == before.order[0] or (leader == before.order[1] and before.has_led)
}

// **Dropped riders.** Whoever rides a half lap was at the start, and in every half lap before it.
pub proof fn nobody_returns(rotation: Rotation, at: Size, rider: RiderId) {
  require at < rotation.halves.size and rotation.halves[at].line.order.has(rider)
  claim rotation.start.order.has(rider)
  claim every earlier in 0..at { rotation.halves[earlier].line.order.has(rider) }

  if at > 0 { nobody_returns(rotation, at - 1, rider) }
}
