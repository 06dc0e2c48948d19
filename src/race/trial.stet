// Riding a trial: its start, laps and drops, and the revisions that they lead to.
part of race

pub fn Race.start(edit self) {
  claim succeeds == (not old @has_started() and old @is_approved())

  // The trial begins with the plan that was approved.
  claim if succeeds {
    @stage is :riding and @is_approved() and @plan == old @plan and @starting_plan == @plan
  }

  @check_not_started()
  if not @is_approved() { fail Refusal(:stage, "APPROVE a plan first") }
  @starting_plan = @plan
  @stage = :riding
}

// **The coach's turns.** If there's any way to ride these leaders and pull-outs from where the team
// is now, within the limits and with nobody running out, then that's the plan. A pull-out that's
// done needn't be ridden again.
spec fn Race.keeps_if_they_hold(self, planned: [Half]) -> Bool {
  every same: Plan {
    if same.pace == @plan.pace
        and same.rotation.start == @plan.rotation.start
        and rotation.leads(same.rotation.halves)
          == rotation.leads_due(@plan.rotation.start, planned)
        and limits.are_kept(@situation(), same.rotation)
        and forecast.nobody_runs_out(@situation(), same) {
      @plan == same
    }
  }
}

// Whether a lap has the turns that LAP named, or if it named none, the ones that were planned.
spec fn Lap.has_turns_entered(self, before: Race, turns: [NamedTurn]) -> Bool {
  if turns.is_empty() {
    @rotation.halves == before.plan.rotation.halves.first_items(2)
  } else {
    is_as_typed(@rotation, before.riders, turns)
  }
}

// Fixes the next lap, and revises the turns after it if they no longer hold. Without `turns`, it
// was led as planned.
pub fn Race.record_lap(edit self, number: Int, milliseconds: Int, turns: [NamedTurn]) {
  // A lap that could have been ridden is never refused, whatever it did to the reserves.
  claim succeeds
    == (old @stage is :riding
      and number == old @ridden.size + 1
      and @track.is_lap_time(milliseconds)
      and (turns.is_empty() or (old self).can_ride(turns, 1)))

  claim if succeeds {
    @ridden.size == number == old @ridden.size + 1
      and @ridden[number - 1].time == milliseconds
      and @ridden[number - 1].plan_before == pack(old @plan)
      and @plan.pace == (old @plan.pace)[1..]
  }

  // **Turns.** The lap is saved as it was led.
  claim if succeeds { @ridden[number - 1].has_turns_entered(old self, turns) }

  claim if succeeds {
    @keeps_if_they_hold((old @plan.rotation.halves)[2..]) and @is_within_limits()
  }

  // **The harm.** A team that rides a lap just as it was approved isn't then told that it can't
  // finish, by a slip in carrying the reserves over or by the revised turns.
  claim if succeeds and turns.is_empty() and milliseconds == (old @plan.pace)[0] {
    if forecast.nobody_runs_out(old @situation(), old @plan) and (old self).is_within_limits() {
      forecast.nobody_runs_out(@situation(), @plan)
    }
  }

  @check_riding()
  if number != @ridden.size + 1 { fail Refusal(:lap, "the next lap is {@ridden.size + 1}") }
  lap = @next_lap(milliseconds, turns)
  proof no_dropped_rider_ends(self, lap)

  planned = copy @plan.rotation.halves[2..]
  @plan = Plan {
    pace: copy @plan.pace[1..],
    rotation: rotation.nearest_to(lap.rotation.last_line(), planned),
  }

  @ridden.push(lap)
  if @plan.pace.is_empty() { @stage = :finished }

  proof a_planned_lap_spoils_nothing(old self, @ridden[number - 1], self)
  @plan = suggest.revised(@situation(), @plan, planned)
}

// The next lap as it's saved, with the reserves that it leaves and the plan that UNDO goes back to.
fn Race.next_lap(self, milliseconds: Int, turns: [NamedTurn]) -> Lap {
  require @stage is :riding
  claim if succeeds {
    result.rotation.start == @plan.rotation.start
      and result.has_turns_entered(self, turns)
      and result.is_modeled_from(@situation())
  }

  time = @track.checked_lap_time(milliseconds)
    else fail Refusal(:usage, "a lap is ridden at {track.speed_range}")
  led = if turns.is_empty() {
    rotation.nearest_to(@plan.rotation.start, @plan.rotation.halves[..2])
  } else {
    @lay_out(turns, 1)
  }

  reserves = forecast.reserves(@situation(), Plan { pace: [time], rotation: led })
  Lap { time, rotation: led, reserves: [reserves[0], reserves[1]], plan_before: pack(@plan) }
}

// Takes a rider out from the start of the next lap, and revises the turns if they no longer hold.
pub fn Race.drop_rider(edit self, name: Name, may_abandon: Bool = false) {
  claim succeeds
    == (old @stage is :riding
      and (old @plan.rotation.start.order).any(id => @riders[id].name == name)
      and (may_abandon or old @plan.rotation.start.order.size == 4))
  claim if fails { self == old self }
  claim if succeeds {
    @drops.last() is some(lost)
      and @riders[lost.rider].name == name
      and (@stage is :abandoned) == (old @plan.rotation.start.order.size == 3)
      and (@stage is :abandoned
        or @plan.rotation.start.order
          == (old @plan.rotation.start.order).filter(id => id != lost.rider))
  }

  claim if succeeds {
    @drops.size == old @drops.size + 1
      and @drops.last()?.laps == @ridden.size
      and @plan.pace == old @plan.pace
  }

  claim if succeeds and @stage is :riding {
    @keeps_if_they_hold(old @plan.rotation.halves) and @is_within_limits()
  }

  // **No skipped turn.** If the leader is lost, the rider behind leads the next half lap.
  claim if succeeds and @stage is :riding {
    was = old @plan.rotation.start.order
    if @riders[was[0]].name == name { @plan.rotation.halves[0].line.leader() == was[1] }
  }

  @check_riding()
  id = @rider_id(name)
  if not @plan.rotation.start.order.has(id) { fail Refusal(:missing, "{name} is already out") }
  if not may_abandon and @plan.rotation.start.absentee() is some(out) {
    fail Refusal(
      :abandon,
      "{@riders[out].name} is already out, so this would end the trial. "
        + "To go ahead, send it again with abandon after the name",
    )
  }

  @drops.push(Drop { rider: id, laps: @ridden.size })
  rest = @plan.rotation.start.without(id) else {
    @stage = :abandoned
    return
  }

  planned = @plan.rotation
  @plan.rotation = rotation.nearest_to(rest, planned.halves)
  @plan = suggest.revised(@situation(), @plan, planned.halves)
}

// The first of the laps left that has another leader or pull-out than it had in an earlier version
// of this race. A pull-out that's done is no change, and a trial that's over has none.
pub fn Race.first_revised_lap(self, earlier: Race) -> Int? {
  require earlier.track == @track and earlier.ridden.size <= @ridden.size

  spec was = rotation.leads_due(
    @plan.rotation.start,
    earlier.plan.rotation.halves[2 * (@ridden.size - earlier.ridden.size)..],
  )
  spec now = rotation.leads(@plan.rotation.halves)
  claim (result is none) == (@is_over() or now == was)
  claim if result is some(lap) {
    same = 2 * (lap - 1 - @ridden.size)
    0 <= same < now.size and now[..same] == was[..same] and now[..same + 2] != was[..same + 2]
  }

  if @is_over() { return none }
  planned = earlier.plan.rotation.halves.last_items(@plan.rotation.halves.size)
  @ridden.size + (try @plan.rotation.first_difference(planned)) / 2 + 1
}

// ## Lemmas for `record_lap`

// Nobody who was dropped is in the line after a lap, since none of them began it.
proof fn no_dropped_rider_ends(before: Race, lap: Lap) {
  require before.stage is :riding and lap.rotation.start == before.plan.rotation.start

  spec after = lap.rotation.halves[1].line
  claim every id in after.order { lap.rotation.start.order.has(id) }
  claim every id in after.order { not before.drops.any(lost => lost.rider == id) }
}

// After a lap with the planned turns, the rest of them are still within the limits. If it had the
// planned time too, they still hold. `after` is the race before any revision.
proof fn a_planned_lap_spoils_nothing(before: Race, lap: Lap, after: Race) {
  require before.stage is :riding and lap.is_modeled_from(before.situation())
  require lap.rotation.start == before.plan.rotation.start
  require after.track == before.track and after.riders == before.riders
  require after.ridden == before.ridden + [lap] and after.plan.pace == before.plan.pace[1..]
  require after.plan.rotation
    == rotation.nearest_to(lap.rotation.last_line(), before.plan.rotation.halves[2..])

  spec was = before.plan
  spec has_planned_turns = lap.rotation.halves == was.rotation.halves[..2]
  claim if has_planned_turns and before.is_within_limits() { after.is_within_limits() }
  claim if has_planned_turns
      and lap.time == was.pace[0]
      and forecast.nobody_runs_out(before.situation(), was) {
    forecast.nobody_runs_out(after.situation(), after.plan)
  }

  if has_planned_turns {
    prove rotation.obeys_rotation(lap.rotation.last_line(), was.rotation.halves[2..])
    if before.is_within_limits() {
      limits.are_kept_a_lap_on(
        before.situation(),
        was.rotation,
        after.situation(),
        after.plan.rotation,
      )
    }

    if lap.time == was.pace[0] and forecast.nobody_runs_out(before.situation(), was) {
      as_ridden = Plan { pace: [lap.time], rotation: lap.rotation }
      forecast.holds_a_lap_on(before.situation(), was, as_ridden, after.situation(), after.plan)
    }
  }
}
