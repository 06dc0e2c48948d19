// The stored races.
import server/saved_state
import server/store
import ./name { Name }
import ./race { Race }
import ./refusal { Refusal }

const max_races = 10_000

pub type State { races: store.Table<Name, Race> = store.Table(max_rows: max_races) }

pub State is store.Tables

pub const database = saved_state.Database<State>.new()

pub State is saved_state.Stored {
  // Race's claims cover its methods. This also stops a whole race from being saved over a later
  // one, except as UNDO leaves it.
  fn rules(before: State, after: State, edit tx: saved_state.Tx) {
    is_kept = after.races.all_changes(before.races, (_, was, now) => may_be_saved(was, now))
    tx.guard_rule("a trial keeps its team, laps and drops, apart from UNDO and LIMIT", is_kept)
  }
}

// A race may be added or deleted whole.
fn may_be_saved(before: Race?, after: Race?) -> Bool {
  was = before else return true
  now = after else return true
  now.keeps_history_of(was) or now.is_a_lap_back_from(was)
}

pub fn State.race(self, name: Name) -> Race {
  @races.get(name) else fail Refusal(:missing, "there's no race called {name}")
}

// Returns false, and changes nothing, if the race is no longer `expected`.
pub fn State.replace(edit self, name: Name, expected: Race, take race: Race) -> Bool {
  if @race(name) != expected { return false }
  @races.put(name, race)
  true
}

pub fn State.names(self) -> List<Name> { @races.all().keys() }

pub fn State.remove(edit self, name: Name) {
  _ = @race(name)
  @races.remove(name)
}

pub fn State.add(edit self, name: Name, take race: Race) {
  if @races.has(name) {
    fail Refusal(:exists, "there's already a race called {name}")
  }

  if @races.size() >= max_races { fail Refusal(:full, "the server holds {max_races} races") }
  @races.insert(name, race)
}
