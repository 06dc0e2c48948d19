// The riders who are still in the race, from front to back.
import server/store

pub const team_size = 4
pub const finishers = 3  // The third rider across the line sets the time.

// A rider's position in a race's list of riders. That's their starting place only in a full team,
// which a race has to have before its plan is judged or shown.
pub type RiderId = Int where 0 <= it < team_size

// What the leader does at the start of a half lap.
pub type Change =
  | stay      // Keeps the lead.
  | swing     // Goes to the back.
  | pull_out  // Leaves the race.

pub type Line {
  pub readonly order: List<RiderId>,
  pub readonly has_led: Bool,  // Whether the first rider has led for half a lap, and so may change.
} where finishers <= order.size <= team_size
  // **Finishers.** Nobody is counted twice, so every line has at least three different riders.
  claim every i in 0..@order.size {
    every j in 0..i { @order[i] != @order[j] }
  }

pub Line is store.Row

pub fn starting() -> Line { Line { order: [0, 1, 2, 3], has_led: false } }

pub fn Line.leader(self) -> RiderId { @order[0] }

// The rider who is already out, if there is one.
pub fn Line.absentee(self) -> RiderId? {
  claim (result is none) == (@order.size == 4)
  claim if result is some(id) { not @order.has(id) }

  for id in 0..team_size {
    if not @order.has(id) { return id }
  }

  none
}

// The line during the next half lap, or none if the change isn't allowed.
pub fn Line.after(self, change: Change) -> Line? {
  claim (result is not none) == match change {
    :stay => true
    :swing => @has_led
    :pull_out => @has_led and @order.size == 4
  }

  claim if result is some(next) { follows(self, change, next) }

  if change is :stay { return Line { order: @order, has_led: true } }
  if not @has_led { return none }

  var order = copy @order
  leader = order.remove(0)
  if change is :swing { order.push(leader) }
  if order.size < finishers { return none }
  Line { order, has_led: true }
}

// The line once a rider has dropped out of it, or none if too few would be left.
pub fn Line.without(self, rider: RiderId) -> Line? {
  require @order.has(rider)
  claim (result is none) == (@order.size == 3)
  claim if result is some(rest) { rest.order == @order.filter(id => id != rider) }

  // A rider who is left at the front has a turn to take, and one who was there already keeps
  // theirs.
  claim if result is some(rest) { rest.has_led == (@has_led and rest.order[0] == @order[0]) }

  order = @order.filter(id => id != rider)
  if order.size < finishers { return none }
  Line { order, has_led: @has_led and rider != @leader() }
}

// The rule of rotation, which claims use.
pub fn follows(before: Line, change: Change, after: Line) -> Bool {
  after.has_led and match change {
    :stay => after.order == before.order
    :swing => before.has_led and after.order == before.order[1..] + [before.order[0]]
    :pull_out => before.has_led and after.order == before.order[1..]
  }
}
