// Setting the pace and the turns for the laps that are left, in a draft or a trial.
part of race

// Sets a speed for each lap that's left. The last one given holds to the finish.
pub fn Race.set_pace(edit self, speeds: [Speed]) {
  claim succeeds == (not old @is_over() and 1 <= speeds.size <= old @plan.pace.size)
  claim @plan.rotation == old @plan.rotation
  claim if succeeds {
    every lap, time in @plan.pace {
      time == @track.lap_time(speeds.get(lap) else speeds[speeds.size - 1])
    }
  }

  @check_not_over()
  laps = @plan.pace.size
  if not 1 <= speeds.size <= laps { fail Refusal(:distance, "give 1 to {laps} speeds") }
  @withdraw_approval()
  @plan.pace = List.filled_by(laps, lap => @track.lap_time(speeds[min(lap, speeds.size - 1)]))
}

pub fn Race.set_turns(edit self, turns: [NamedTurn]) {
  claim succeeds == ((old self).can_plan() and (old self).can_ride(turns, old @plan.pace.size))

  // **Turns.** The plan is the one that the coach typed.
  claim if succeeds {
    is_as_typed(@plan.rotation, @riders, turns) and @plan.pace == old @plan.pace
  }

  @check_can_plan()
  laid_out = @lay_out(turns, @plan.pace.size)
  @withdraw_approval()
  @plan.rotation = laid_out
}

pub fn Race.adopt_suggestion(edit self) {
  claim succeeds == (old self).can_plan()

  // **Suggestions.** At the same pace, the turns are within the limits. If the old ones were too,
  // the tightest reserve is no tighter.
  claim if succeeds {
    @plan.pace == old @plan.pace and @situation() == old @situation() and @is_within_limits()
  }

  claim if succeeds and (old self).is_within_limits() {
    forecast.margin(@situation(), @plan) >= forecast.margin(old @situation(), old @plan)
  }

  @check_can_plan()
  suggested = suggest.better_turns(@situation(), @plan)
  if suggested != @plan { @withdraw_approval() }
  @plan = suggested
}

pub fn Race.ease(edit self) {
  claim succeeds == (old self).can_plan()
  claim if succeeds {
    @plan.rotation == old @plan.rotation and forecast.nobody_runs_out(@situation(), @plan)
  }

  @check_can_plan()
  eased = suggest.eased(@situation(), @plan)
  if eased != @plan { @withdraw_approval() }
  @plan = eased
}

// Sets the fastest pace at which turns are found that leave each rider `spare`, and those turns.
pub fn Race.adopt_fastest(edit self, spare: Spare) {
  claim if fails { self == old self }

  // **Fastest.** The plan is within the limits and leaves everyone what was asked for, at a pace
  // with the shape of the old one.
  claim if succeeds {
    (old self).can_plan()
      and @situation() == old @situation()
      and fastest.is_as_asked(@situation(), @plan, spare)
      and fastest.is_as_shown(@situation(), @plan.pace)
      and any added: Int {
        fastest.is_faster_by(@situation(), @plan.pace, old @plan.pace, added)
      }
  }

  // A plan that already did that, at the speeds shown, is never refused or made slower in any lap.
  claim if (old self).can_plan()
      and fastest.is_as_asked(old @situation(), old @plan, spare)
      and fastest.is_as_shown(old @situation(), old @plan.pace) {
    succeeds and every lap, time in old @plan.pace { @plan.pace[lap] <= time }
  }

  @check_can_plan()
  found = fastest.best_plan(@situation(), @plan, spare)
    else fail Refusal(:reserve, "no plan was found that leaves every rider that much")
  if found != @plan { @withdraw_approval() }
  @plan = found
}
