// One race as it's saved, and the rules that every change to it keeps. The parts in race/ make
// those changes, and other modules can't write its fields.
import server/store
import ./effort
import ./fastest { Spare }
import ./forecast { Energies, Plan, Situation }
import ./limits
import ./line { Change, Line, RiderId, team_size }
import ./name { Name }
import ./refusal { Refusal }
import ./rider { Entry, Limit, Rider }
import ./rotation { Half, HalfLaps, Rotation, Turn }
import ./suggest
import ./track { LapTime, Speed, Track }

part race/team, race/planning, race/named_turns, race/situation, race/approval
part race/trial, race/undo, race/history

const first_draft_speed: Speed = 50

pub type Stage =
  | drafting
  | signed_off
  | riding
  | finished
  | abandoned  // Fewer than three riders were left.

// A rider who was lost without the plan asking for it, after this many laps.
pub data Drop { rider: RiderId, laps: Size }

// A plan without its lines, which follow from the first. Every lap of a trial keeps one, and whole
// plans would take several times the memory.
pub data PackedPlan { pace: List<LapTime>, changes: List<Change> }
  where pace.size <= track.max_laps and changes.size == 2 * pace.size

// A lap of a trial, as it was ridden.
pub data Lap {
  time: LapTime,
  rotation: Rotation,
  reserves: [Energies; 2],  // After each half. One is negative if its rider did more than modeled.
  plan_before: PackedPlan? = none,  // None if the lap was saved before there was an UNDO.
} where rotation.halves.size == 2

// Whether a lap's reserves are the model's, for its own time and turns.
spec fn Lap.is_modeled_from(self, before: Situation) -> Bool {
  as_ridden = Plan { pace: [@time], rotation: @rotation }
  every half in 0..2 {
    every id in 0..team_size {
      @reserves[half][id] == forecast.modeled_reserve(before, as_ridden, id, half + 1)
    }
  }
}

pub type Race {
  pub readonly track: Track,
  // In their starting order, with no gap for an empty place.
  pub readonly riders: List<Rider> = [],
  pub readonly ridden: List<Lap> = [],
  pub readonly drops: List<Drop> = [],
  pub readonly plan: Plan,      // For the laps that are left.
  starting_plan: Plan? = none,  // What the trial began with.
  pub readonly stage: Stage = :drafting,

  // The starting places that `riders` skip, as they fill the others from the front. Any that are
  // left over at the back are empty too.
  is_vacated: [Bool; team_size] = [false; team_size],
} where riders.size <= team_size
  // Every rider has a starting place. So in a full team, that's their position in `riders`.
  claim @riders.size + @is_vacated.count(is_empty => is_empty) <= team_size

  // **Distance.** The laps that were ridden and the plan for the rest cover the race exactly.
  claim @ridden.size + @plan.pace.size == @track.laps
  claim if @starting_plan is some(whole) { whole.pace.size == @track.laps }
  claim if @stage is :drafting | :signed_off {
    @ridden.is_empty() and @drops.is_empty() and @starting_plan is none
  } else {
    @starting_plan is not none
  }
  claim (@stage is :finished) == @plan.pace.is_empty()
  claim @stage is :drafting or @riders.size == team_size

  // A name in a request or a reply means just one rider.
  // allow(slow-guard): a team has at most four riders.
  claim every i in 0..@riders.size {
    every j in 0..i { @riders[i].name != @riders[j].name }
  }

  // **Rotation.** The plan begins in the order that the team is really in, and so does each lap.
  claim @stage is :abandoned or is_actual_line(@plan.rotation.start, @ridden, @drops)
  claim if @starting_plan is some(whole) { is_actual_line(whole.rotation.start, [], []) }
  claim every method {
    if @ridden.size > old @ridden.size {
      @ridden[@ridden.size - 1].rotation.start == old @plan.rotation.start
    }
  }

  // A plan that UNDO can go back to covers the rest of the race, from the order of that time.
  // allow(slow-guard): a trial has at most 40 laps.
  claim every at, lap in @ridden {
    if lap.plan_before is some(before) {
      at + before.pace.size == @track.laps
        and (@drops.any(lost => lost.laps > at)
          or is_actual_line(lap.rotation.start, @ridden[..at], @drops))
    }
  }

  // Before a trial, an approval doesn't outlast a change to what was approved.
  claim every method {
    if old @stage is :signed_off and @stage is :signed_off {
      @plan == old @plan and @riders == old @riders
    }
  }

  // Only APPROVE gives one, and a trial can't begin without it.
  claim every method except [approve] {
    if old @stage is :drafting { @stage is :drafting }
  }

  // **History.** Nothing changes a lap that has been ridden, a drop, or who the riders of a trial
  // are. Only UNDO takes a lap back, and only LIMIT changes anything about the riders.
  claim every method except [undo_lap] {
    @ridden.size >= old @ridden.size and @ridden[..old @ridden.size] == old @ridden
  }
  claim every method { @track == old @track }
  claim every method {
    if old @has_started() { @starting_plan == old @starting_plan }
  }
  claim every method { (old @drops).is_prefix_of(@drops) }
  claim every method {
    if old @has_started() {
      @has_started() and rider.are_same_but_for_limits(@riders, old @riders)
    }
  }
  claim every method except [set_limit] {
    if old @has_started() { @riders == old @riders }
  }

  // **Reserves.** Laps are added one at a time, each with what the model says that it left a rider.
  claim every method {
    if @ridden.size > old @ridden.size {
      old @stage is :riding
        and @ridden.size == old @ridden.size + 1
        and @ridden[@ridden.size - 1].is_modeled_from(old @situation())
    }
  }

  // A drop comes after laps that are still there, and it's the last thing in an abandoned trial.
  // allow(slow-guard): a trial has at most two drops.
  claim every lost in @drops { lost.laps <= @ridden.size }
  claim if @stage is :abandoned { @drops.last()?.laps == @ridden.size }

  // **Dropped riders.** They have no place in the plan. Nobody ever joins the line, unless UNDO
  // takes back the lap in which they pulled out.
  // allow(slow-guard): a trial has at most two drops, and a line at most four riders.
  claim every lost in @drops {
    @stage is :abandoned or not @plan.rotation.start.order.has(lost.rider)
  }
  claim every method {
    if old @stage is :abandoned { self == old self }
  }
  claim every method except [undo_lap] {
    every id in @plan.rotation.start.order { (old @plan.rotation.start.order).has(id) }
  }

  // Only DROP loses a rider unasked, or ends a trial early.
  claim every method except [drop_rider] {
    @drops == old @drops and (@stage is :abandoned) == (old @stage is :abandoned)
  }

pub Race is store.Row

// The team is as the last lap left it, less whoever has been dropped. A rider whom a drop has
// brought to the front hasn't led yet, and nor has anyone at the start.
spec fn is_actual_line(now: Line, ridden: [Lap], drops: [Drop]) -> Bool {
  left = if ridden.last() is some(lap) {
    lap.rotation.halves[1].line.order[..]
  } else {
    [0, 1, 2, 3]
  }

  now.order == left.filter(id => not drops.any(lost => lost.rider == id))
    and now.has_led == (not ridden.is_empty() and now.order[0] == left[0])
}

pub fn Race.new(track: Track) -> Race {
  pace = List.filled(track.laps, track.lap_time(first_draft_speed))
  Race { track, plan: Plan { pace, rotation: rotation.lap_each(track.laps) } }
}

// A new draft with the same team, and the plan as it was before any trial.
pub fn Race.fresh_copy(self) -> Race {
  claim result.stage is :drafting and result.track == @track and result.riders == @riders
  claim result.plan == (@starting_plan else @plan) and result.is_vacated == @is_vacated

  Race { track: @track, riders: @riders, is_vacated: @is_vacated, plan: @starting_plan else @plan }
}

// ## Stages

pub fn Race.has_team(self) -> Bool { @riders.size == team_size }

fn Race.has_started(self) -> Bool { @stage is not :drafting | :signed_off }

pub fn Race.is_over(self) -> Bool { @stage is :finished | :abandoned }

spec fn Race.can_plan(self) -> Bool {
  @riders.size == 4 and @stage is :drafting | :signed_off | :riding
}

pub fn Race.check_team(self) {
  if not @has_team() { fail Refusal(:incomplete, "enter four riders first") }
}

fn Race.check_not_started(self) {
  if @has_started() { fail Refusal(:stage, "the trial has started") }
}

fn Race.check_started(self) {
  if not @has_started() { fail Refusal(:stage, "START the trial first") }
}

fn Race.check_not_over(self) {
  if @is_over() { fail Refusal(:stage, "the trial is over") }
}

fn Race.check_riding(self) {
  @check_not_over()
  @check_started()
}

// Checks that there's a team, with laps to ride.
fn Race.check_can_plan(self) {
  @check_not_over()
  @check_team()
}
