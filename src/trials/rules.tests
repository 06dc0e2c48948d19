// Plays random trials, and checks each rule on the text that a coach reads.
import ../race { Race }
import ../track
import ./console { chart_rows, is_as_asked, number, send, show, words_after, would_hold }
import ./model { Model, Seen, Who, laps, revised_line, turns_for }
import ./steps { Step, request_for, trial, typed_turns }

test "whatever happens in a trial, what the coach reads keeps the rules" (steps: List<Step>) {
  var race = trial(), log = Logbook {}
  var before = Snapshot(race, log)
  for step in steps {
    typed = typed_turns(step, log.ridden.order, log.lap_lines.size)
    response = send(edit race, request_for(step, log.lap_lines.size + 1, typed))
    expect_accepted_if_valid(step, typed, before, race, is_accepted: response is not none)
    told = response else continue

    log.record(step, show(race))
    event = Event { step, typed, told, before, after: Snapshot(race, log) }
    event.expect_earlier_laps_kept()
    event.expect_lap_saved_as_led()
    event.expect_trial_ends_when_due()
    event.expect_revision_announced()
    event.after.expect_chart_as_modeled()
    if race.is_over() { return }

    event.after.expect_turns_reach_the_finish()
    event.expect_turns_set_as_asked()
    event.expect_turns_kept_if_they_hold()
    event.expect_breaches_listed()
    event.expect_found_turns_within_limits()
    event.expect_fastest_as_asked()
    event.after.expect_approved_if_it_holds()
    before = event.after
  }
}

// ## What has happened

// The test's own record of a trial.
type Logbook {
  ridden: Model = Model {},
  before_laps: List<Model> = [],     // For each lap since the last drop.
  lap_lines: List<List<Text>> = [],  // As SHOW had each lap just after it was ridden.
  times: List<F64> = [],
  limits: Map<Text, (Int, Int)> = Map(),
}

// Adds a step that was accepted. `shown` is SHOW's reply after it, which says who led a new lap.
fn Logbook.record(edit self, step: Step, shown: Str) {
  match step {
    :planned_lap(time) | :led_lap(time, ..) | :moved_lap(time, _) => {
      line = words_after(shown, "lap")[@lap_lines.size]
      @before_laps.push(@ridden)
      @ridden = @ridden.after(line[2..]) else panic("the lap is out of order")
      @lap_lines.push(line)
      @times.push(F64(time) / 100.0)
    }
    :undo => {
      @ridden = @before_laps.pop() else panic("the step was valid")
      _ = @lap_lines.pop()
      _ = @times.pop()
    }
    :drop(who, _) => {
      @before_laps.clear()
      if @ridden.order[0] == who.name { @ridden.has_led = false }
      @ridden.order.retain(name => name != who.name)
    }
    :limit(who, shortest, longest) => @limits[who.name] = (shortest, longest)
    :lift(who) => _ = @limits.swap_remove(who.name)
    :turns(_) | :pace(_) | :ease | :adopt | :fastest(_) => {}
  }
}

// A trial between two steps.
type Snapshot { race: Race, log: Logbook, show_reply: Text, chart: List<List<Text>> }

fn Snapshot.new(race: Race, log: Logbook) -> Snapshot {
  Snapshot { race, log, show_reply: show(race), chart: chart_rows(race) }
}

// The words after `word`, in each line of SHOW that begins with it.
fn Snapshot.shown(self, word: Str) -> List<List<Text>> { words_after(@show_reply, word) }

fn Snapshot.status(self) -> Text { @shown("status")[0][0] }

// The model at the finish, if the team rides the turns that are planned.
fn Snapshot.at_finish(self) -> Model {
  @log.ridden.after(@shown("turns")[0]) else panic("the turns are out of order")
}

fn Snapshot.breaches(self) -> List<Text> {
  @at_finish().breaches(@log.limits, @log.ridden.halves.size, @log.ridden.order[0])
}

// Who leads each half lap, by the chart.
fn Snapshot.leaders(self) -> List<Text> { @chart.map(row => row[2]) }

// The speeds that are shown, in hundredths of a km/h.
fn Snapshot.pace(self) -> List<Int> {
  @shown("pace")[0]
    .map(word => track.KilometresPerHour.read(word)?.units else panic("{word} isn't a speed"))
}

// A step that was accepted, with any turns that it typed and the reply that the coach was told.
type Event { step: Step, typed: List<Text>, told: Text, before: Snapshot, after: Snapshot }

fn Event.is_lap(self) -> Bool { @step is :planned_lap(_) | :led_lap(..) | :moved_lap(..) }

fn Event.may_revise(self) -> Bool { @is_lap() or @step is :drop(..) }

// The whole race as it was planned before the step, less any pull-out that's now done.
fn Event.halves_due(self) -> List<Seen> {
  @before.at_finish().halves.map(half => half.still_due(@after.log.ridden.order))
}

// ## The rules

fn expect_accepted_if_valid(
  step: Step,
  typed: [Text],
  before: Snapshot,
  after: Race,
  is_accepted: Bool,
) {
  expect is_accepted or after == before.race
  order = before.log.ridden.order
  match step {
    :undo => expect is_accepted == not before.log.before_laps.is_empty()
    :drop(who, says_abandon) =>
      expect is_accepted == (order.has(who.name) and (says_abandon or order.size == 4))
    :limit(_, shortest, longest) => expect is_accepted == (shortest <= longest)
    :fastest(spare) => expect is_accepted or not is_as_asked(before.race, F64(spare))
    else => expect is_accepted == (before.log.ridden.after(typed) is not none)
  }
}

fn Event.expect_earlier_laps_kept(self) { expect @after.shown("lap") == @after.log.lap_lines }

fn Event.expect_lap_saved_as_led(self) {
  if not @is_lap() { return }
  lap = @after.log.lap_lines.size
  if @step is :planned_lap(_) {
    expect @after.leaders()[..2 * lap] == @before.leaders()[..2 * lap]
  } else {
    expect @after.log.lap_lines[lap - 1][2..] == @typed
  }
}

fn Event.expect_trial_ends_when_due(self) {
  status = @after.status()
  expect (status == "abandoned,") == (@after.log.ridden.order.size < 3)
  expect (status == "finished") == (@after.log.lap_lines.size == laps)
}

// The line comes just before the status, and only in the reply to the step that changed the turns.
fn Event.expect_revision_announced(self) {
  expect not @after.show_reply.contains("revised")
  if @may_revise()
      and not @after.race.is_over()
      and revised_line(@halves_due(), @after.at_finish().halves, @after.log.lap_lines.size)
        is some(line) {
    expect @told.lines().last_items(2)[0] == line
  } else {
    expect not @told.contains("revised")
  }
}

// The chart rounds down to 10 J, and the pace that it's checked by is shown to 0.01 km/h.
const chart_tolerance = 30.0

fn Snapshot.expect_chart_as_modeled(self) {
  var whole = copy @log.ridden, times = copy @log.times
  if not @race.is_over() {
    whole = @at_finish()
    times += @shown("pace")[0].map(speed => 900.0 / number(speed))
  }

  expect @leaders() == whole.halves.map(half => half.order[0])
  for who in Who.all {
    for at, joules in whole.reserves(who, times, @log.lap_lines.size) {
      cell = @chart[at][3 + Int(who)]
      expect (cell != "-") == whole.halves[at].order.has(who.name)
      if cell != "-" {
        expect (1_000.0 * number(cell) - joules).abs() <= chart_tolerance
      }
    }
  }
}

// They cover the distance exactly, and the time is the third rider's.
fn Snapshot.expect_turns_reach_the_finish(self) {
  finish = @at_finish()
  expect finish.halves.size == 2 * laps
  expect @shown("finish")[0].last() == finish.order[2]
}

// TURNS sets the ones that were typed, and LIMIT and EASE leave them alone.
fn Event.expect_turns_set_as_asked(self) {
  if @step is :turns(_) { expect @after.shown("turns") == [@typed] }
  if @step is :limit(..) | :lift(_) | :ease {
    expect @after.at_finish().halves == @before.at_finish().halves
  }
}

fn Event.expect_turns_kept_if_they_hold(self) {
  if not @may_revise() { return }
  left = turns_for(@halves_due()[@after.log.ridden.halves.size..])
  if would_hold(@after.race, left) { expect @after.shown("turns") == [left] }
}

fn Event.expect_breaches_listed(self) {
  breaches = @after.breaches()
  expect words_after(@told, "breaks-limit") == if breaches.is_empty() { [] } else { [breaches] }
}

fn Event.expect_found_turns_within_limits(self) {
  if @may_revise() or @step is :adopt { expect @after.breaches().is_empty() }
}

// It adds one amount to each lap but the race's first, and doesn't slow a plan that already did.
fn Event.expect_fastest_as_asked(self) {
  :fastest(spare) = @step else return
  expect is_as_asked(@after.race, F64(spare))
  was = @before.pace()
  now = @after.pace()
  added = now[now.size - 1] - was[was.size - 1]
  expect added >= 0 or not is_as_asked(@before.race, F64(spare))
  for lap, speed in was {
    expect now[lap]
      == if lap == 0 and @before.log.lap_lines.is_empty() { speed } else { speed + added }
  }
}

fn Snapshot.expect_approved_if_it_holds(self) {
  ahead = @chart[@log.ridden.halves.size..]
  goes_negative = ahead.any(row => row.any(cell => cell.starts_with("-") and cell != "-"))
  expect (@status() == "approved,") == (not goes_negative and @breaches().is_empty())
  expect @shown("runs-out").is_empty() == not goes_negative
}
