// One race, and the rules for changing it. Other modules can't write its fields.
import arrays
import server/store
import ./effort
import ./forecast { Plan, Situation }
import ./line { RiderId, team_size }
import ./name { Name }
import ./refusal { Refusal }
import ./rider { Rider }
import ./rotation { HalfLaps, Rotation, Turn }
import ./suggest
import ./track { LapTime, Speed, Track }

const first_draft_speed: Speed = 50

// A turn as the coach writes it.
pub data NamedTurn { rider: Name, halves: HalfLaps, after_pull_out: Bool }

pub type Stage = drafting | signed_off

pub type Race {
  pub readonly track: Track,
  pub readonly riders: List<Rider> = [],  // In their starting order.
  pub readonly plan: Plan,
  pub readonly stage: Stage = :drafting,
} where riders.size <= team_size
  // **Distance.** The plan covers the race exactly.
  claim @plan.pace.size == @track.laps
  claim @stage is :drafting or @riders.size == team_size

  // An approval doesn't outlast a change to what was approved.
  claim every method {
    if old @stage is :signed_off and @stage is :signed_off {
      @plan == old @plan and @riders == old @riders
    }
  }

pub Race is store.Row

pub fn Race.new(track: Track) -> Race {
  pace = List.filled(track.laps, track.lap_time(first_draft_speed))
  Race { track, plan: Plan { pace, rotation: rotation.lap_each(track.laps) } }
}

pub fn Race.has_team(self) -> Bool { @riders.size == team_size }

pub fn Race.check_team(self) {
  if not @has_team() { fail Refusal(:incomplete, "enter four riders first") }
}

// The team as it begins the plan.
pub fn Race.situation(self) -> Situation {
  require @has_team()

  riders = [@riders[0], @riders[1], @riders[2], @riders[3]]
  reserves = arrays.map(riders, rider => effort.full_reserve(rider))
  Situation { track: @track, riders, reserves, last_lap: none }
}

pub fn Race.rider_id(self, name: Name) -> RiderId {
  @riders.find_where(rider => rider.name == name)
    else fail Refusal(:missing, "the team has no rider called {name}")
}

// ## The team

// Adds a rider at the back, or replaces the figures of the one who has that name.
pub fn Race.enter_rider(edit self, take rider: Rider) {
  if @riders.find_where(each => each.name == rider.name) is some(id) {
    @riders[id] = rider
  } else {
    if @riders.size == team_size {
      fail Refusal(:full, "the team has four riders, so REMOVE one first")
    }

    @riders.push(rider)
  }

  @withdraw_approval()
}

pub fn Race.remove_rider(edit self, name: Name) {
  id = @rider_id(name)
  @withdraw_approval()
  _ = @riders.remove(id)
}

pub fn Race.set_order(edit self, names: [Name; team_size]) {
  if Set.of(names).size != team_size { fail Refusal(:usage, "name each rider once") }
  var ordered = List<Rider>()
  for name in names { ordered.push(@riders[@rider_id(name)]) }
  @withdraw_approval()
  @riders = ordered
}

// ## The plan

// Sets a speed for each lap. The last one given holds to the finish.
pub fn Race.set_pace(edit self, speeds: [Speed]) {
  laps = @plan.pace.size
  if not 1 <= speeds.size <= laps { fail Refusal(:distance, "give 1 to {laps} speeds") }
  @withdraw_approval()
  @plan.pace = List.filled_by(laps, lap => @track.lap_time(speeds[min(lap, speeds.size - 1)]))
}

pub fn Race.set_turns(edit self, turns: [NamedTurn]) {
  @check_team()
  laid_out = @lay_out(turns, @plan.pace.size)
  @withdraw_approval()
  @plan.rotation = laid_out
}

pub fn Race.adopt_suggestion(edit self) {
  @check_team()
  suggested = suggest.better_turns(@situation(), @plan)
  if suggested == @plan { return }
  @withdraw_approval()
  @plan = suggested
}

// Lays the turns out over this many laps, from where the team is now.
fn Race.lay_out(self, named: [NamedTurn], laps: Size) -> Rotation {
  claim if succeeds {
    result.start == @plan.rotation.start and result.halves.size == 2 * laps
  }

  var turns = List<Turn>()
  for turn in named {
    turns.push(Turn {
      rider: @rider_id(turn.rider),
      halves: turn.halves,
      after_pull_out: turn.after_pull_out,
    })
  }

  rotation.of_turns(@plan.rotation.start, turns, 2 * laps) catch bad {
    fail match bad {
      :wrong_distance(halves) =>
        Refusal(:distance, "the turns add up to {track.laps_text(halves)} laps, not {laps}")
      :out_of_order(turn, expected) =>
        Refusal(:rotation, "turn {turn + 1} belongs to {@riders[expected].name}")
      :too_few_riders => Refusal(:rotation, "three riders have to finish")
    }
  }
}

// ## Approval

pub fn Race.approve(edit self) {
  claim succeeds == (old @has_team() and forecast.nobody_runs_out(old @situation(), old @plan))
  claim if succeeds { @is_approved() and @plan == old @plan }

  @check_team()
  if not forecast.holds(@situation(), @plan) { fail Refusal(:reserve, "a rider would run out") }
  @stage = :signed_off
}

fn Race.withdraw_approval(edit self) { @stage = :drafting }

// The forecast is made afresh, so a saved plan isn't taken on trust if the model has changed.
pub fn Race.is_approved(self) -> Bool {
  // **Reserves.** An approved plan never takes a modeled reserve below zero.
  claim if result {
    @has_team() and forecast.nobody_runs_out(@situation(), @plan)
  }

  @stage is :signed_off and forecast.holds(@situation(), @plan)
}
