// Carries out the requests about one race. Nothing here waits.
import ./name { Name }
import ./protocol { Command, Query }
import ./race { Race }
import ./report

const max_search_tries = 3

pub fn answer(name: Name, race: Race, query: Query) -> Text {
  match query {
    :show => report.show(name, race)
    :chart => {
      race.check_team()
      report.chart(race)
    }
    :suggest => report.suggestion(race, apply(race, :adopt))
  }
}

// Returns the changed race, so a command that's refused partway changes nothing.
pub fn apply(take race: Race, command: Command) -> Race {
  claim if succeeds {
    if command is :undo_lap(_) {
      result.is_a_lap_back_from(old race)
    } else {
      result.keeps_history_of(old race)
    }
  }

  // **The harm.** A trial is abandoned only when the coach says so.
  claim if succeeds and result.stage is :abandoned { command is :drop_rider(_, true) }

  match command {
    :enter_rider(entry) => race.enter_rider(entry)
    :remove_rider(name) => race.remove_rider(name)
    :set_order(names) => race.set_order(names)
    :set_limit(name, limit) => race.set_limit(name, limit)
    :set_pace(speeds) => race.set_pace(speeds)
    :set_turns(turns) => race.set_turns(turns)
    :adopt => race.adopt_suggestion()
    :ease => race.ease()
    :fastest(spare) => race.adopt_fastest(spare)
    :approve => race.approve()
    :start => race.start()
    :record_lap(number, milliseconds, turns) => race.record_lap(number, milliseconds, turns)
    :undo_lap(number) => race.undo_lap(number)
    :drop_rider(name, may_abandon) => race.drop_rider(name, may_abandon)
  }

  race
}

// Whether a command goes on, after this many tries that another coach's change has spoiled. FASTEST
// and ADOPT take so long that they might never get in, so they give up.
pub fn has_tries_left(command: Command, tries: Int) -> Bool {
  command is not :adopt | :fastest(_) or tries < max_search_tries
}

// The reply to a command that changed the race from `before` to `after`.
pub fn reply(command: Command, before: Race, after: Race) -> Text {
  may_revise_unasked = command is :record_lap(..) | :drop_rider(..)
  report.outlook(after, if may_revise_unasked { after.first_revised_lap(before) } else { none })
}
