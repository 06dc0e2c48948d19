// Taking back a lap.
part of race

fn pack(plan: Plan) -> PackedPlan {
  PackedPlan { pace: plan.pace, changes: plan.rotation.changes() }
}

fn PackedPlan.unpack(self, start: Line) -> Plan {
  Plan { pace: @pace, rotation: rotation.replay(start, @changes) }
}

// Takes back the last lap, and goes back to the plan from just before it.
pub fn Race.undo_lap(edit self, number: Int) {
  claim succeeds
    == (number == old @ridden.size
      and (old @ridden).last()?.plan_before is not none
      and every lost in old @drops { lost.laps < number })
  claim if fails { self == old self }

  // **Undo.** Just that lap goes. The plan is the one that it was saved with, whatever has been
  // done to the pace or the turns since.
  claim if succeeds {
    lap = (old @ridden)[number - 1]
    @stage is :riding
      and @ridden == (old @ridden)[..number - 1]
      and @plan.rotation.start == lap.rotation.start
      and lap.plan_before == pack(@plan)
  }

  // **The harm.** It never brings a dropped rider back, or revives an abandoned trial.
  claim if succeeds {
    old @stage is not :abandoned
      and every lost in old @drops { not @plan.rotation.start.order.has(lost.rider) }
  }

  @check_started()
  lap = @ridden.last() else fail Refusal(:lap, "no lap has been ridden")
  if number != @ridden.size { fail Refusal(:lap, "the last lap is {@ridden.size}") }
  if @drops.any(lost => lost.laps >= number) {
    fail Refusal(:lap, "a rider was dropped after lap {number}, and can't return")
  }

  before = lap.plan_before else fail Refusal(:lap, "lap {number} was saved before UNDO existed")
  @plan = before.unpack(lap.rotation.start)
  _ = @ridden.pop()
  @stage = :riding
}

// **Undo.** Straight after any lap, UNDO is accepted and leaves the whole race as it was. Sent
// again, it's refused. Only the proof uses this.
pub fn undo_reverses_a_lap(before: Race, milliseconds: Int, turns: [NamedTurn]) -> Bool {
  claim result

  number = before.ridden.size + 1
  var race = copy before
  race.record_lap(number, milliseconds, turns) catch _ { return true }
  race.undo_lap(number) catch _ { return false }
  proof rotation.changes_fix_the_rotation(race.plan.rotation, before.plan.rotation)
  race.undo_lap(number) catch _ { return race == before }
  false
}
