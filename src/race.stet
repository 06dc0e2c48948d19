// One race, and the rules for changing it. Other modules can't write its fields.
import server/store
import ./effort
import ./fastest { Spare }
import ./forecast { Energies, Plan, Situation }
import ./limits
import ./line { Change, Line, RiderId, team_size }
import ./name { Name }
import ./refusal { Refusal }
import ./rider { Entry, Limit, Rider }
import ./rotation { Half, HalfLaps, Rotation, Turn }
import ./suggest
import ./track { LapTime, Speed, Track }

const first_draft_speed: Speed = 50

// A turn as the coach writes it.
pub data NamedTurn { rider: Name, halves: HalfLaps, after_pull_out: Bool }

pub type Stage =
  | drafting
  | signed_off
  | riding
  | finished
  | abandoned  // Fewer than three riders were left.

// A rider who was lost without the plan asking for it, after this many laps.
pub data Drop { rider: RiderId, laps: Size }

// A plan without its lines, which follow from the first. Every lap of a trial keeps one, and whole
// plans would take several times the memory.
pub data PackedPlan { pace: List<LapTime>, changes: List<Change> }
  where pace.size <= track.max_laps and changes.size == 2 * pace.size

fn pack(plan: Plan) -> PackedPlan {
  PackedPlan { pace: plan.pace, changes: plan.rotation.changes() }
}

fn PackedPlan.unpack(self, start: Line) -> Plan {
  Plan { pace: @pace, rotation: rotation.replay(start, @changes) }
}

// A lap of a trial, as it was ridden.
pub data Lap {
  time: LapTime,
  rotation: Rotation,
  reserves: [Energies; 2],  // After each half. One is negative if its rider did more than modeled.
  plan_before: PackedPlan? = none,  // None if the lap was saved before there was an UNDO.
} where rotation.halves.size == 2

// Whether a lap's reserves are the model's, for its own time and turns.
spec fn Lap.is_modeled_from(self, before: Situation) -> Bool {
  as_ridden = Plan { pace: [@time], rotation: @rotation }
  every half in 0..2 {
    every id in 0..team_size {
      @reserves[half][id] == forecast.modeled_reserve(before, as_ridden, id, half + 1)
    }
  }
}

pub type Race {
  pub readonly track: Track,
  pub readonly riders: List<Rider> = [],  // In their starting order.
  pub readonly ridden: List<Lap> = [],
  pub readonly drops: List<Drop> = [],
  pub readonly plan: Plan,      // For the laps that are left.
  starting_plan: Plan? = none,  // What the trial began with.
  pub readonly stage: Stage = :drafting,

  // The starting places that REMOVE has left empty. `riders` fill the others, from the front.
  is_vacated: [Bool; team_size] = [false; team_size],
} where riders.size <= team_size
  // Every rider has a starting place. So in a full team, that's their position in `riders`.
  claim @riders.size + @is_vacated.count(is_empty => is_empty) <= team_size

  // **Distance.** The laps that were ridden and the plan for the rest cover the race exactly.
  claim @ridden.size + @plan.pace.size == @track.laps
  claim if @starting_plan is some(whole) { whole.pace.size == @track.laps }
  claim if @stage is :drafting | :signed_off {
    @ridden.is_empty() and @drops.is_empty() and @starting_plan is none
  } else {
    @starting_plan is not none
  }
  claim (@stage is :finished) == @plan.pace.is_empty()
  claim @stage is :drafting or @riders.size == team_size

  // A name in a request or a reply means just one rider.
  // allow(slow-guard): a team has at most four riders.
  claim every i in 0..@riders.size {
    every j in 0..i { @riders[i].name != @riders[j].name }
  }

  // **Rotation.** The plan begins in the order that the team is really in, and so does each lap.
  claim @stage is :abandoned or is_actual_line(@plan.rotation.start, @ridden, @drops)
  claim if @starting_plan is some(whole) { is_actual_line(whole.rotation.start, [], []) }
  claim every method {
    if @ridden.size > old @ridden.size {
      @ridden[@ridden.size - 1].rotation.start == old @plan.rotation.start
    }
  }

  // A plan that UNDO can go back to covers the rest of the race, from the order of that time.
  // allow(slow-guard): a trial has at most 40 laps.
  claim every at, lap in @ridden {
    if lap.plan_before is some(before) {
      at + before.pace.size == @track.laps
        and (@drops.any(lost => lost.laps > at)
          or is_actual_line(lap.rotation.start, @ridden[..at], @drops))
    }
  }

  // Before a trial, an approval doesn't outlast a change to what was approved.
  claim every method {
    if old @stage is :signed_off and @stage is :signed_off {
      @plan == old @plan and @riders == old @riders
    }
  }

  // Only APPROVE gives one, and a trial can't begin without it.
  claim every method except [approve] {
    if old @stage is :drafting { @stage is :drafting }
  }

  // **History.** Nothing changes a lap that has been ridden, a drop, or who the riders of a trial
  // are. Only UNDO takes a lap back, and only LIMIT changes anything about the riders.
  claim every method except [undo_lap] {
    @ridden.size >= old @ridden.size and @ridden[..old @ridden.size] == old @ridden
  }
  claim every method { @track == old @track }
  claim every method {
    if old @has_started() { @starting_plan == old @starting_plan }
  }
  claim every method { (old @drops).is_prefix_of(@drops) }
  claim every method {
    if old @has_started() {
      @has_started() and rider.are_same_but_for_limits(@riders, old @riders)
    }
  }
  claim every method except [set_limit] {
    if old @has_started() { @riders == old @riders }
  }

  // **Reserves.** Laps are added one at a time, each with what the model says that it left a rider.
  claim every method {
    if @ridden.size > old @ridden.size {
      old @stage is :riding
        and @ridden.size == old @ridden.size + 1
        and @ridden[@ridden.size - 1].is_modeled_from(old @situation())
    }
  }

  // A drop comes after laps that are still there, and it's the last thing in an abandoned trial.
  // allow(slow-guard): a trial has at most two drops.
  claim every lost in @drops { lost.laps <= @ridden.size }
  claim if @stage is :abandoned { @drops.last()?.laps == @ridden.size }

  // **Dropped riders.** They have no place in the plan. Nobody ever joins the line, unless UNDO
  // takes back the lap in which they pulled out.
  // allow(slow-guard): a trial has at most two drops, and a line at most four riders.
  claim every lost in @drops {
    @stage is :abandoned or not @plan.rotation.start.order.has(lost.rider)
  }
  claim every method {
    if old @stage is :abandoned { self == old self }
  }
  claim every method except [undo_lap] {
    every id in @plan.rotation.start.order { (old @plan.rotation.start.order).has(id) }
  }

  // Only DROP loses a rider unasked, or ends a trial early.
  claim every method except [drop_rider] {
    @drops == old @drops and (@stage is :abandoned) == (old @stage is :abandoned)
  }

pub Race is store.Row

// The team is as the last lap left it, less whoever has been dropped. A rider whom a drop has
// brought to the front hasn't led yet, and nor has anyone at the start.
spec fn is_actual_line(now: Line, ridden: [Lap], drops: [Drop]) -> Bool {
  left = if ridden.last() is some(lap) {
    lap.rotation.halves[1].line.order[..]
  } else {
    [0, 1, 2, 3]
  }

  now.order == left.filter(id => not drops.any(lost => lost.rider == id))
    and now.has_led == (not ridden.is_empty() and now.order[0] == left[0])
}

pub fn Race.new(track: Track) -> Race {
  pace = List.filled(track.laps, track.lap_time(first_draft_speed))
  Race { track, plan: Plan { pace, rotation: rotation.lap_each(track.laps) } }
}

// A new draft with the same team, and the plan as it was before any trial.
pub fn Race.fresh_copy(self) -> Race {
  claim result.stage is :drafting and result.track == @track and result.riders == @riders
  claim result.plan == (@starting_plan else @plan) and result.is_vacated == @is_vacated

  Race { track: @track, riders: @riders, is_vacated: @is_vacated, plan: @starting_plan else @plan }
}

// Whether this race keeps all that had happened in an earlier version of it.
pub fn Race.carries_on_from(self, earlier: Race) -> Bool {
  @ridden.first_items(earlier.ridden.size) == earlier.ridden
    and @drops.first_items(earlier.drops.size) == earlier.drops
    and (not earlier.has_started()
      or (@has_started() and rider.are_same_but_for_limits(@riders, earlier.riders)))
}

// Whether this is the trial that `later` was just before its last lap, apart from the limits.
pub fn Race.is_a_lap_back_from(self, later: Race) -> Bool {
  @stage is :riding
    and later.carries_on_from(self)
    and later.ridden.size == @ridden.size + 1
    and later.drops == @drops
    and later.ridden.last()?.plan_before == pack(@plan)
}

// The first of the laps left that has another leader or pull-out than it had in an earlier version
// of this race. A pull-out that's done is no change, and a trial that's over has none.
pub fn Race.first_revised_lap(self, earlier: Race) -> Int? {
  require earlier.track == @track and earlier.ridden.size <= @ridden.size

  spec was = rotation.leads_due(
    @plan.rotation.start,
    earlier.plan.rotation.halves[2 * (@ridden.size - earlier.ridden.size)..],
  )
  spec now = rotation.leads(@plan.rotation.halves)
  claim (result is none) == (@is_over() or now == was)
  claim if result is some(lap) {
    same = 2 * (lap - 1 - @ridden.size)
    0 <= same < now.size and now[..same] == was[..same] and now[..same + 2] != was[..same + 2]
  }

  if @is_over() { return none }
  planned = earlier.plan.rotation.halves.last_items(@plan.rotation.halves.size)
  @ridden.size + (try @plan.rotation.first_difference(planned)) / 2 + 1
}

pub fn Race.has_team(self) -> Bool { @riders.size == team_size }

pub fn Race.check_team(self) {
  if not @has_team() { fail Refusal(:incomplete, "enter four riders first") }
}

pub fn Race.has_started(self) -> Bool { @stage is not :drafting | :signed_off }

pub fn Race.is_over(self) -> Bool { @stage is :finished | :abandoned }

fn Race.check_not_started(self) {
  if @has_started() { fail Refusal(:stage, "the trial has started") }
}

// Checks that there's a team, with laps to ride.
pub fn Race.check_can_plan(self) {
  @check_not_over()
  @check_team()
}

pub spec fn Race.can_plan(self) -> Bool {
  @riders.size == 4 and @stage is :drafting | :signed_off | :riding
}

fn Race.check_not_over(self) {
  if @is_over() { fail Refusal(:stage, "the trial is over") }
}

// The team as it begins the plan.
pub fn Race.situation(self) -> Situation {
  require @has_team()
  claim result.track == @track and result.riders[..] == @riders

  // The first lap is from a standing start, with full reserves. Each later one goes on from the
  // time and the reserves of the lap before it.
  claim if @ridden.is_empty() {
    result.last_lap is none
      and every id in 0..team_size { result.reserves[id] == 1_000 * @riders[id].reserve }
  } else {
    lap = @ridden[@ridden.size - 1]
    result.last_lap == lap.time
      and every id in 0..team_size { result.reserves[id] == max(lap.reserves[1][id], 0) }
  }

  claim result.led == led_at_end(@ridden, @plan.rotation.start.order[0])

  riders = [@riders[0], @riders[1], @riders[2], @riders[3]]
  var reserves = [0; team_size]
  for id, rider in riders {
    reserves[id] = match @ridden.last() {
      none => effort.full_reserve(rider)

      // A rider who did more than the model allows evidently had it in them, but has nothing left.
      some(lap) => max(lap.reserves[1][id], 0)
    }
  }

  Situation { track: @track, riders, reserves, last_lap: @ridden.last()?.time, led: @led_so_far() }
}

// How many of the last half laps this rider led, without a break.
spec fn led_at_end(ridden: [Lap], id: RiderId) -> Int {
  lap = ridden.last() else return 0
  if lap.rotation.halves[1].line.order[0] != id { return 0 }
  if lap.rotation.halves[0].line.order[0] != id { return 1 }
  led_at_end(ridden[..ridden.size - 1], id) + 2
}

fn Race.led_so_far(self) -> Size {
  leader = @plan.rotation.start.leader()
  var led = 0
  for lap in @ridden {
    for half in lap.rotation.halves {
      led = if half.line.leader() == leader { led + 1 } else { 0 }
    }
  }

  led
}

pub spec fn Race.is_within_limits(self) -> Bool {
  @riders.size == 4 and limits.are_kept(@situation(), @plan.rotation)
}

pub fn Race.rider_id(self, name: Name) -> RiderId {
  @riders.find_where(rider => rider.name == name)
    else fail Refusal(:missing, "the team has no rider called {name}")
}

// ## The team

// Who has this starting place, or none if it's empty.
spec fn Race.rider_at(self, place: RiderId) -> Rider? {
  if @is_vacated[place] { return none }
  @riders.get(@is_vacated[..place].count(is_empty => not is_empty))
}

// Adds a rider in the first empty place, or corrects the one who has that name.
pub fn Race.enter_rider(edit self, entry: Entry) {
  spec was = (old @riders).first_where(each => each.name == entry.name)
  claim succeeds == (not old @has_started() and (was is not none or old @riders.size < 4))

  // **Places.** Just one changes: the rider's own, or the first empty one if `was` is none.
  claim if succeeds {
    every place in 0..team_size {
      is_theirs = (old self).rider_at(place) == was
        and every earlier in 0..place { (old self).rider_at(earlier) != was }
      if is_theirs {
        @rider_at(place)?.name == entry.name
      } else {
        @rider_at(place) == (old self).rider_at(place)
      }
    }
  }

  // A figure that's left out stays as it was, and only a new rider gets the default.
  claim if succeeds {
    @riders.first_where(each => each.name == entry.name) == Rider {
      name: entry.name,
      power: entry.power,
      reserve: entry.reserve,
      mass: entry.mass else was?.mass else 85,
      drag_area: entry.drag_area else was?.drag_area else 2_000,
      limit: was?.limit,
    }
  }

  @check_not_started()
  if @riders.find_where(each => each.name == entry.name) is some(id) {
    @riders[id] = @riders[id].corrected_by(entry)
  } else {
    if @riders.size == team_size {
      fail Refusal(:full, "the team has four riders, so REMOVE one first")
    }

    // No place before the first empty one is vacated, so it's the position in `riders` too.
    place = min(@is_vacated.find(true) else team_size, @riders.size)
    @is_vacated[place] = false
    @riders.insert(place, entry.new_rider())
  }

  @withdraw_approval()
}

pub fn Race.remove_rider(edit self, name: Name) {
  claim succeeds == (not old @has_started() and (old @riders).any(rider => rider.name == name))
  claim if succeeds { @riders == (old @riders).filter(rider => rider.name != name) }

  // **Places.** Theirs is left empty, and everyone else keeps their own.
  claim if succeeds {
    every place in 0..team_size {
      was = (old self).rider_at(place)
      @rider_at(place) == if was?.name == name { none } else { was }
    }
  }

  @check_not_started()
  id = @rider_id(name)
  @withdraw_approval()
  places = [0, 1, 2, 3].filter(place => not @is_vacated[place])
  @is_vacated[places[id]] = true
  _ = @riders.remove(id)
}

pub fn Race.set_order(edit self, names: [Name; team_size]) {
  claim if succeeds {
    @riders.map(rider => rider.name) == names[..]
      and every rider in @riders { (old @riders).has(rider) }
  }

  @check_not_started()
  if Set.of(names).size != team_size { fail Refusal(:usage, "name each rider once") }
  var ordered = List<Rider>()
  for name in names { ordered.push(@riders[@rider_id(name)]) }
  @withdraw_approval()
  @riders = ordered
}

// Sets or lifts the limit on a rider's turns.
pub fn Race.set_limit(edit self, name: Name, limit: Limit?) {
  claim succeeds == (not old @is_over() and (old @riders).any(each => each.name == name))
  claim @plan == old @plan
  claim if succeeds {
    @stage is not :signed_off
      and @riders
        == (old @riders).map(each => if each.name == name { Rider { ..each, limit } } else { each })
  }

  @check_not_over()
  id = @rider_id(name)
  @withdraw_approval()
  @riders[id].limit = limit
}

// ## The plan

// Sets a speed for each lap that's left. The last one given holds to the finish.
pub fn Race.set_pace(edit self, speeds: [Speed]) {
  claim succeeds == (not old @is_over() and 1 <= speeds.size <= old @plan.pace.size)
  claim @plan.rotation == old @plan.rotation
  claim if succeeds {
    every lap, time in @plan.pace {
      time == @track.lap_time(speeds.get(lap) else speeds[speeds.size - 1])
    }
  }

  @check_not_over()
  laps = @plan.pace.size
  if not 1 <= speeds.size <= laps { fail Refusal(:distance, "give 1 to {laps} speeds") }
  @withdraw_approval()
  @plan.pace = List.filled_by(laps, lap => @track.lap_time(speeds[min(lap, speeds.size - 1)]))
}

pub fn Race.set_turns(edit self, turns: [NamedTurn]) {
  claim succeeds == ((old self).can_plan() and (old self).can_ride(turns, old @plan.pace.size))

  // **Turns.** The plan is the one that the coach typed.
  claim if succeeds {
    is_led_as(@plan.rotation, @riders, turns) and @plan.pace == old @plan.pace
  }

  @check_can_plan()
  laid_out = @lay_out(turns, @plan.pace.size)
  @withdraw_approval()
  @plan.rotation = laid_out
}

pub fn Race.adopt_suggestion(edit self) {
  claim succeeds == (old self).can_plan()

  // **Suggestions.** At the same pace, the turns are within the limits. If the old ones were too,
  // the tightest reserve is no tighter.
  claim if succeeds {
    @plan.pace == old @plan.pace and @situation() == old @situation() and @is_within_limits()
  }

  claim if succeeds and (old self).is_within_limits() {
    forecast.margin(@situation(), @plan) >= forecast.margin(old @situation(), old @plan)
  }

  @check_can_plan()
  suggested = suggest.better_turns(@situation(), @plan)
  if suggested != @plan { @withdraw_approval() }
  @plan = suggested
}

pub fn Race.ease(edit self) {
  claim succeeds == (old self).can_plan()
  claim if succeeds {
    @plan.rotation == old @plan.rotation and forecast.nobody_runs_out(@situation(), @plan)
  }

  @check_can_plan()
  eased = suggest.eased(@situation(), @plan)
  if eased != @plan { @withdraw_approval() }
  @plan = eased
}

// Sets the fastest pace at which turns are found that leave each rider `spare`, and those turns.
pub fn Race.adopt_fastest(edit self, spare: Spare) {
  claim if fails { self == old self }

  // **Fastest.** The plan is within the limits and leaves everyone what was asked for, at a pace
  // with the shape of the old one.
  claim if succeeds {
    (old self).can_plan()
      and @situation() == old @situation()
      and fastest.is_as_asked(@situation(), @plan, spare)
      and fastest.is_as_shown(@situation(), @plan.pace)
      and any added: Int {
        fastest.is_faster_by(@situation(), @plan.pace, old @plan.pace, added)
      }
  }

  // A plan that already did that, at the speeds shown, is never refused or made slower in any lap.
  claim if (old self).can_plan()
      and fastest.is_as_asked(old @situation(), old @plan, spare)
      and fastest.is_as_shown(old @situation(), old @plan.pace) {
    succeeds and every lap, time in old @plan.pace { @plan.pace[lap] <= time }
  }

  @check_can_plan()
  found = fastest.best_plan(@situation(), @plan, spare)
    else fail Refusal(:reserve, "no plan was found that leaves every rider that much")
  if found != @plan { @withdraw_approval() }
  @plan = found
}

// Lays the turns out over this many laps, from where the team is now.
fn Race.lay_out(self, named: [NamedTurn], laps: Size) -> Rotation {
  claim if succeeds {
    result.start == @plan.rotation.start and result.halves.size == 2 * laps
  }

  claim succeeds == @can_ride(named, laps)
  claim if succeeds { is_led_as(result, @riders, named) }

  var turns = List<Turn>()
  for at, turn in named {
    invariant turns == numbered(@riders, named[..at]) and are_on_team(@riders, named[..at])

    turns.push(Turn {
      rider: @rider_id(turn.rider),
      halves: turn.halves,
      after_pull_out: turn.after_pull_out,
    })
  }

  rotation.of_turns(@plan.rotation.start, turns, 2 * laps) catch bad {
    fail match bad {
      :wrong_distance(halves) =>
        Refusal(:distance, "the turns add up to {track.laps_text(halves)} laps, not {laps}")
      :out_of_order(turn, expected) =>
        Refusal(:rotation, "turn {turn + 1} belongs to {@riders[expected].name}")
      :too_few_riders => Refusal(:rotation, "three riders have to finish")
    }
  }
}

// Whether these turns cover that many laps, in order, from where the team is now.
pub spec fn Race.can_ride(self, named: [NamedTurn], laps: Int) -> Bool {
  turns = numbered(@riders, named)
  are_on_team(@riders, named)
    and turns.sum(turn => turn.halves) == 2 * laps
    and rotation.are_in_order(@plan.rotation.start, turns)
}

pub spec fn is_led_as(led: Rotation, riders: [Rider], named: [NamedTurn]) -> Bool {
  are_on_team(riders, named)
    and rotation.leads(led.halves) == rotation.written_out(numbered(riders, named))
}

spec fn are_on_team(riders: [Rider], named: [NamedTurn]) -> Bool {
  every turn in named { riders.any(rider => rider.name == turn.rider) }
}

// The same turns, with each rider's starting place for their name.
spec fn numbered(riders: [Rider], named: [NamedTurn]) -> [Turn] {
  named.map(turn => Turn {
    rider: min(riders.find_where(rider => rider.name == turn.rider) else 0, team_size - 1),
    halves: turn.halves,
    after_pull_out: turn.after_pull_out,
  })
}

// ## Approval

pub fn Race.approve(edit self) {
  claim succeeds
    == (not old @has_started()
      and old @has_team()
      and forecast.nobody_runs_out(old @situation(), old @plan)
      and (old self).is_within_limits())
  claim if succeeds { @is_approved() and @plan == old @plan }

  @check_not_started()
  @check_team()
  if not forecast.holds(@situation(), @plan) { fail Refusal(:reserve, "a rider would run out") }
  if not limits.allow(@situation(), @plan.rotation) {
    fail Refusal(:limit, "a turn is outside its rider's limits")
  }

  @stage = :signed_off
}

fn Race.withdraw_approval(edit self) {
  if @stage is :signed_off { @stage = :drafting }
}

// In a trial there's no time to ask the coach, so the plan is approved whenever it holds and is
// within the limits. The forecast is made afresh, so a saved plan isn't taken on trust if the model
// has changed.
pub fn Race.is_approved(self) -> Bool {
  // **Reserves.** An approved plan never takes a modeled reserve below zero.
  claim if result {
    @has_team() and forecast.nobody_runs_out(@situation(), @plan)
  }

  // **Limits.** Nor does it have a turn outside its rider's limits.
  claim if result { @is_within_limits() }

  // A draft is never approved without the coach, and a trial's plan always is if it meets both.
  claim if @stage is :signed_off | :riding {
    result == (forecast.nobody_runs_out(@situation(), @plan) and @is_within_limits())
  } else {
    not result
  }

  (@stage is :signed_off | :riding)
    and forecast.holds(@situation(), @plan)
    and limits.allow(@situation(), @plan.rotation)
}

// ## Trials

pub fn Race.start(edit self) {
  claim succeeds == (not old @has_started() and old @is_approved())

  // The trial begins with the plan that was approved.
  claim if succeeds {
    @stage is :riding and @is_approved() and @plan == old @plan and @starting_plan == @plan
  }

  @check_not_started()
  if not @is_approved() { fail Refusal(:stage, "APPROVE a plan first") }
  @starting_plan = @plan
  @stage = :riding
}

fn Race.check_riding(self) {
  @check_not_over()
  @check_started()
}

fn Race.check_started(self) {
  if not @has_started() { fail Refusal(:stage, "START the trial first") }
}

// **The coach's turns.** If there's any way to ride these leaders and pull-outs from where the team
// is now, within the limits and with nobody running out, then that's the plan. A pull-out that's
// done needn't be ridden again.
spec fn Race.keeps_if_they_hold(self, planned: [Half]) -> Bool {
  every same: Plan {
    if same.pace == @plan.pace
        and same.rotation.start == @plan.rotation.start
        and rotation.leads(same.rotation.halves)
          == rotation.leads_due(@plan.rotation.start, planned)
        and limits.are_kept(@situation(), same.rotation)
        and forecast.nobody_runs_out(@situation(), same) {
      @plan == same
    }
  }
}

// Fixes the next lap, and revises the turns after it if they no longer hold. Without `turns`, it
// was led as planned.
pub fn Race.record_lap(edit self, number: Int, milliseconds: Int, turns: [NamedTurn]) {
  // A lap that could have been ridden is never refused, whatever it did to the reserves.
  claim succeeds
    == (old @stage is :riding
      and number == old @ridden.size + 1
      and @track.lap_time(100) <= milliseconds <= @track.lap_time(10)
      and (turns.is_empty() or (old self).can_ride(turns, 1)))

  claim if succeeds {
    @ridden.size == number == old @ridden.size + 1
      and @ridden[number - 1].time == milliseconds
      and @ridden[number - 1].plan_before == pack(old @plan)
      and @plan.pace == (old @plan.pace)[1..]
  }

  // **Rotation.** The lap carries on from the order before it, and the plan from the order after
  // it.
  claim if succeeds {
    @ridden[number - 1].rotation.start == old @plan.rotation.start
      and @plan.rotation.start == @ridden[number - 1].rotation.last_line()
  }

  // **Turns.** The lap is saved as it was led.
  claim if succeeds {
    led = @ridden[number - 1].rotation
    if turns.is_empty() {
      led.halves == (old @plan.rotation.halves)[..2]
    } else {
      is_led_as(led, @riders, turns)
    }
  }

  claim if succeeds {
    @keeps_if_they_hold((old @plan.rotation.halves)[2..]) and @is_within_limits()
  }

  // **The harm.** A team that rides a lap just as it was approved isn't then told that it can't
  // finish, by a slip in carrying the reserves over or by the revised turns.
  claim if succeeds and turns.is_empty() and milliseconds == (old @plan.pace)[0] {
    if forecast.nobody_runs_out(old @situation(), old @plan) and (old self).is_within_limits() {
      forecast.nobody_runs_out(@situation(), @plan)
    }
  }

  @check_riding()
  if number != @ridden.size + 1 { fail Refusal(:lap, "the next lap is {@ridden.size + 1}") }
  time = @track.checked_lap_time(milliseconds)
    else fail Refusal(:usage, "a lap is ridden at 10 to 100 km/h")

  planned = @plan.rotation
  led = if turns.is_empty() {
    rotation.of_changes(planned.start, planned.halves[..2])
  } else {
    @lay_out(turns, 1)
  }

  // Nobody who was dropped is in the line after the lap, since none of them began it.
  spec after = led.halves[1].line
  prove every id in after.order { planned.start.order.has(id) } by {
    rotation.nobody_returns(led, 1, id)
  }

  prove every id in after.order { not @drops.any(lost => lost.rider == id) }

  spec was = @plan
  spec before = @situation()
  spec as_ridden = Plan { pace: [time], rotation: led }
  reserves = forecast.reserves(@situation(), Plan { pace: [time], rotation: led })
  rest = Plan {
    pace: copy @plan.pace[1..],
    rotation: rotation.of_changes(led.last_line(), planned.halves[2..]),
  }

  @ridden.push(Lap {
    time,
    rotation: led,
    reserves: [reserves[0], reserves[1]],
    plan_before: pack(@plan),
  })

  @plan = rest
  if @plan.pace.is_empty() { @stage = :finished }

  // The old turns still hold after a lap that went to plan, and revising them can't spoil that.
  spec later = @situation()
  prove if turns.is_empty() and limits.are_kept(before, was.rotation) {
    limits.are_kept(later, @plan.rotation)
  } by {
    prove rotation.carries_on(as_ridden.rotation.last_line(), was.rotation.halves[2..])
    limits.are_kept_a_lap_on(before, was.rotation, later, @plan.rotation)
  }

  prove if turns.is_empty() and time == was.pace[0] and forecast.nobody_runs_out(before, was) {
    forecast.nobody_runs_out(later, @plan)
  } by {
    prove rotation.carries_on(as_ridden.rotation.last_line(), was.rotation.halves[2..])
    forecast.holds_a_lap_on(before, was, as_ridden, later, @plan)
  }

  @plan = suggest.revised(@situation(), @plan, planned.halves[2..])
}

// Takes back the last lap, and goes back to the plan from just before it.
pub fn Race.undo_lap(edit self, number: Int) {
  claim succeeds
    == (number == old @ridden.size
      and (old @ridden).last()?.plan_before is not none
      and every lost in old @drops { lost.laps < number })
  claim if fails { self == old self }

  // **Undo.** Just that lap goes. The plan is the one that it was saved with, whatever has been
  // done to the pace or the turns since.
  claim if succeeds {
    lap = (old @ridden)[number - 1]
    @stage is :riding
      and @ridden == (old @ridden)[..number - 1]
      and @plan.rotation.start == lap.rotation.start
      and lap.plan_before == pack(@plan)
  }

  // **The harm.** It never brings a dropped rider back, or revives an abandoned trial.
  claim if succeeds {
    old @stage is not :abandoned
      and every lost in old @drops { not @plan.rotation.start.order.has(lost.rider) }
  }

  @check_started()
  lap = @ridden.last() else fail Refusal(:lap, "no lap has been ridden")
  if number != @ridden.size { fail Refusal(:lap, "the last lap is {@ridden.size}") }
  if @drops.any(lost => lost.laps >= number) {
    fail Refusal(:lap, "a rider was dropped after lap {number}, and can't return")
  }

  before = lap.plan_before else fail Refusal(:lap, "lap {number} was saved before UNDO existed")
  @plan = before.unpack(lap.rotation.start)
  _ = @ridden.pop()
  @stage = :riding
}

// **Undo.** Straight after any lap, UNDO is accepted and leaves the whole race as it was. Sent
// again, it's refused. Only the proof uses this.
pub fn undo_reverses_a_lap(before: Race, milliseconds: Int, turns: [NamedTurn]) -> Bool {
  claim result

  number = before.ridden.size + 1
  var race = copy before
  race.record_lap(number, milliseconds, turns) catch _ { return true }
  race.undo_lap(number) catch _ { return false }
  proof rotation.changes_fix_the_rotation(race.plan.rotation, before.plan.rotation)
  race.undo_lap(number) catch _ { return race == before }
  false
}

// Takes a rider out from the start of the next lap, and revises the turns if they no longer hold.
pub fn Race.drop_rider(edit self, name: Name, may_abandon: Bool = false) {
  claim succeeds
    == (old @stage is :riding
      and (old @plan.rotation.start.order).any(id => @riders[id].name == name)
      and (may_abandon or old @plan.rotation.start.order.size == 4))
  claim if fails { self == old self }
  claim if succeeds {
    @drops.last() is some(lost)
      and @riders[lost.rider].name == name
      and (@stage is :abandoned) == (old @plan.rotation.start.order.size == 3)
      and (@stage is :abandoned
        or @plan.rotation.start.order
          == (old @plan.rotation.start.order).filter(id => id != lost.rider))
  }

  claim if succeeds {
    @drops.size == old @drops.size + 1
      and @drops.last()?.laps == @ridden.size
      and @plan.pace == old @plan.pace
  }

  claim if succeeds and @stage is :riding {
    @keeps_if_they_hold(old @plan.rotation.halves) and @is_within_limits()
  }

  // **No skipped turn.** If the leader is lost, the rider behind leads the next half lap.
  claim if succeeds and @stage is :riding {
    was = old @plan.rotation.start.order
    if @riders[was[0]].name == name { @plan.rotation.halves[0].line.leader() == was[1] }
  }

  @check_riding()
  id = @rider_id(name)
  if not @plan.rotation.start.order.has(id) { fail Refusal(:missing, "{name} is already out") }
  if not may_abandon and @plan.rotation.start.absentee() is some(out) {
    fail Refusal(
      :abandon,
      "{@riders[out].name} is already out, so this would end the trial. "
        + "To go ahead, send it again with abandon after the name",
    )
  }

  @drops.push(Drop { rider: id, laps: @ridden.size })
  rest = @plan.rotation.start.without(id) else {
    @stage = :abandoned
    return
  }

  planned = @plan.rotation
  @plan.rotation = rotation.of_changes(rest, planned.halves)
  @plan = suggest.revised(@situation(), @plan, planned.halves)
}
