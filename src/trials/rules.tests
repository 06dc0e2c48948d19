// Plays random trials, and checks each rule on the text that a coach reads.
import ../race { Race }
import ../report
import ../track
import ./console { is_as_asked, number, send, words_after, would_hold }
import ./model { Model, Who, laps, revised_line, turns_for }
import ./steps { Step, request_for, trial, typed_turns }

test "whatever happens in a trial, what the coach reads keeps the rules" (steps: List<Step>) {
  var race = trial()
  var model = Model {}
  var before_laps = List<Model>()  // For each lap since the last drop.
  var history = List<List<Text>>(), times = List<F64>()
  var limits = Map<Text, (Int, Int)>()

  for step in steps {
    planned = leaders(edit race)
    planned_halves = to_finish(model, edit race).halves
    typed = typed_turns(step, model.order, history.size)
    is_valid = match step {
      :undo => not before_laps.is_empty()
      :drop(who, says_abandon) =>
        model.order.has(who.name) and (says_abandon or model.order.size == 4)
      :limit(_, shortest, longest) => shortest <= longest
      else => model.after(typed) is not none
    }

    before = copy race
    response = send(edit race, request_for(step, history.size + 1, typed))
    if step is :fastest(spare) {
      expect_fastest(before, race, F64(spare), is_accepted: response is not none)
    } else {
      expect (response is not none) == is_valid
    }

    told = response else continue

    shown = send(edit race, "SHOW r") else panic("SHOW is always answered")
    expect not shown.contains("revised")
    ridden = words_after(shown, "lap")
    if step is :undo { _ = history.pop() }
    expect ridden.first_items(history.size) == history
    match step {
      :planned_lap(time) | :led_lap(time, ..) | :moved_lap(time, _) => {
        led = ridden[history.size][2..]
        before_laps.push(model)
        model = model.after(led) else panic("the lap is out of order")
        expect typed.is_empty() or led == typed
        times.push(F64(time) / 100.0)
        history = ridden
        if step is :planned_lap(_) {
          expect leaders(edit race)[..2 * history.size] == planned[..2 * history.size]
        }
      }
      :undo => {
        expect ridden == history
        model = before_laps.pop() else panic("the step was valid")
        _ = times.pop()
      }
      :drop(who, _) => {
        before_laps.clear()
        if model.order[0] == who.name { model.has_led = false }
        model.order.retain(name => name != who.name)
      }
      :turns(_) => expect ridden == history and words_after(shown, "turns") == [typed]
      :limit(who, shortest, longest) => limits[who.name] = (shortest, longest)
      :lift(who) => _ = limits.swap_remove(who.name)
      :pace(_) | :ease | :adopt | :fastest(_) => expect ridden == history
    }

    status = words_after(shown, "status")[0][0]
    expect (status == "abandoned,") == (model.order.size < 3)
    expect (status == "finished") == (history.size == laps)
    if race.is_over() {
      expect not told.contains("revised")
      expect_chart(edit race, model, times, history.size)
      return
    }

    finish = to_finish(model, edit race)
    expect finish.halves.size == 2 * laps
    breaches = finish.breaches(limits, model.halves.size, model.order[0])
    expect words_after(told, "breaks-limit") == if breaches.is_empty() { [] } else { [breaches] }
    if step is :limit(..) | :lift(_) | :ease { expect finish.halves == planned_halves }
    if step is :adopt { expect breaches.is_empty() }

    var revised: Text? = none
    if step is :planned_lap(_) | :led_lap(..) | :moved_lap(..) | :drop(..) {
      expect breaches.is_empty()
      due = planned_halves.map(half => half.still_due(model.order))
      left = turns_for(due[model.halves.size..])
      if would_hold(race, left) { expect words_after(shown, "turns") == [left] }
      revised = revised_line(due, finish.halves, history.size)
    }

    if revised is some(line) {
      expect told.lines().last_items(2)[0] == line
    } else {
      expect not told.contains("revised")
    }

    pace = words_after(shown, "pace")[0].map(speed => 900.0 / number(speed))
    expect_chart(edit race, finish, times + pace, history.size)
    expect words_after(shown, "finish")[0].last() == finish.order[2]

    ahead = words_after(send(edit race, "CHART r") else "", "chart")[1 + 2 * history.size..]
    goes_negative = ahead.any(row => row.any(cell => cell.starts_with("-") and cell != "-"))
    expect (status == "approved,") == (not goes_negative and breaches.is_empty())
    expect words_after(shown, "runs-out").is_empty() == not goes_negative
  }
}

// The chart rounds down to 10 J, and the pace that it's checked by is shown to 0.01 km/h.
const chart_tolerance = 30.0

fn expect_chart(edit race: Race, model: Model, times: [F64], ridden: Int) {
  rows = words_after(send(edit race, "CHART r") else "", "chart")[1..]
  expect rows.map(row => row[2]) == model.halves.map(half => half.order[0])
  for who in Who.all {
    for at, joules in model.reserves(who, times, ridden) {
      cell = rows[at][3 + Int(who)]
      expect (cell != "-") == model.halves[at].order.has(who.name)
      if cell != "-" {
        expect (1_000.0 * number(cell) - joules).abs() <= chart_tolerance
      }
    }
  }
}

// Who leads each half lap, by the chart.
fn leaders(edit race: Race) -> List<Text> {
  words_after(send(edit race, "CHART r") else "", "chart")[1..].map(row => row[2])
}

// The model at the finish, if the team rides the turns that are planned.
fn to_finish(model: Model, edit race: Race) -> Model {
  turns = words_after(send(edit race, "SHOW r") else "", "turns")[0]
  model.after(turns) else panic("the turns are out of order")
}

// The speeds that are shown, in hundredths of a km/h.
fn shown_pace(race: Race) -> List<Int> {
  words_after(report.outlook(race), "pace")[0]
    .map(word => track.KilometresPerHour.read(word)?.units else panic("{word} isn't a speed"))
}

// Checks what FASTEST did, by the text that a coach reads before and after it.
fn expect_fastest(before: Race, after: Race, spare: F64, is_accepted: Bool) {
  if not is_accepted {
    expect after == before and not is_as_asked(before, spare)
    return
  }

  expect is_as_asked(after, spare)
  was = shown_pace(before)
  now = shown_pace(after)
  added = now[now.size - 1] - was[was.size - 1]
  expect added >= 0 or not is_as_asked(before, spare)
  for lap, speed in was {
    expect now[lap] == if lap == 0 and before.ridden.is_empty() { speed } else { speed + added }
  }
}
