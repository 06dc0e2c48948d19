// Plays random drafts and trials, with one rule to a test. trials/ has the helpers, and a test of
// every rule at once against a second model.
import ./rider { Rider }
import ./samples
import ./track { Track }
import ./trials/console { is_as_asked, send, show, words_after, would_hold }
import ./trials/model { Model, Who, laps, turns_for }
import ./trials/steps { Kilojoules, Kmh, Move, Step, next_request, spell, trial }

// ## The team

type Digit = Int where 1 <= it <= 9
type FigureCount = Int where 2 <= it <= 4

type TeamStep = enter(Who, given: FigureCount, digit: Digit) | remove(Who) | reverse_order

test "each figure of a rider is the last that was typed, or the default if none was" (
  steps: List<TeamStep>,
) {
  var race = Race(track.olympic)
  var team = Map<Text, List<Text>>()
  for step in steps {
    match step {
      :enter(who, given, digit) => {
        typed: List<Text> = ["40{digit}", "2{digit}", "7{digit}", "0.3{digit}"]
        expect send(edit race, "RIDER r {who.name} {typed[..given].join(" ")}") is not none
        edit figures = team.get_or_insert(who.name, ["", "", "85", "0.2"])
        for at in 0..given { figures[at] = typed[at] }
      }
      :remove(who) => {
        _ = send(edit race, "REMOVE r {who.name}")
        _ = team.swap_remove(who.name)
      }
      :reverse_order => _ = send(edit race, "ORDER r di cy bo ann")
    }

    shown = words_after(show(race), "rider")
    expect shown.size == team.size
    for words in shown {
      expect team[words[0]] == [words[1], words[3], words[5], words[7]]
    }
  }
}

type Squad = ann | bo | cy | di | eve | flo
type Selection = pick(Squad) | leave_out(Squad) | reverse_order | clone

test "a rider keeps their starting place, and a new one takes the first that's empty" (
  steps: List<Selection>,
) {
  var race = Race(track.olympic)
  var places: [Squad?; 4] = [none; 4]

  // Ending with a full team shows where the empty places were.
  for step in steps + Squad.all.map(who => Selection.pick(who)) {
    match step {
      :pick(who) => {
        place = places.find(who) else places.find(none)
        expect (send(edit race, "RIDER r {who.name} 400 20") is none) == (place is none)
        if place is some(at) { places[at] = who }
      }
      :leave_out(who) => {
        expect (send(edit race, "REMOVE r {who.name}") is not none) == places.has(who)
        if places.find(who) is some(at) { places[at] = none }
      }
      :reverse_order => {
        names = places.reversed().map(place => place?.name else "nobody")
        expect (send(edit race, "ORDER r {names.join(" ")}") is none) == places.has(none)
        if not places.has(none) { places.reverse() }
      }
      :clone => race = race.fresh_copy()
    }

    shown = words_after(show(race), "rider").map(words => words[0])
    expect shown == places.filter_map(place => place.map(who => "{who.name}"))
  }
}

// ## Plans that are typed back

test "the pace and turns that are shown, typed back, are the same plan" (
  course: Track,
  riders: [Rider; 4],
  speeds: [track.Speed; 3],
) {
  var race = Race(course)
  for who in Who.all {
    race.enter_rider(samples.entry(Rider { ..riders[Int(who)], name: who.name }))
  }

  typed = speeds.first_items(course.laps).map(speed => speed.text()).join(" ")
  for request in ["PACE r {typed}", "EASE r", "PACE r 100", "EASE r"] {
    before = copy race.plan.pace
    shown = send(edit race, request) else panic("a draft takes any pace")
    if request == "EASE r" {
      for lap, time in race.plan.pace { expect time >= before[lap] }
    }

    var again = copy race
    for word in ["pace", "turns"] {
      expect send(edit again, "{word} r {words_after(shown, word)[0].join(" ")}") is not none
    }

    expect again.plan == race.plan
  }
}

type FewLaps = Int where 1 <= it <= 4
type LapLength = Int where 100 <= it <= 500

test "for any team and track, FASTEST's plan is as asked when it's typed back" (
  lap_count: FewLaps,
  lap_length: LapLength,
  riders: [Rider; 4],
  speeds: [track.Speed; 3],
  spare: Kilojoules,
) {
  var race = Race(Track { metres: lap_count * lap_length, laps: lap_count })
  for who in Who.all {
    race.enter_rider(samples.entry(Rider { ..riders[Int(who)], name: who.name }))
    race.set_limit(who.name, riders[Int(who)].limit)
  }

  race.set_pace(speeds.first_items(lap_count))
  var again = copy race
  shown = send(edit race, "FASTEST r {spare}") else {
    expect not is_as_asked(again, F64(spare))
    return
  }

  expect race.plan.pace[0] == again.plan.pace[0]
  if is_as_asked(again, F64(spare)) { expect race.plan.pace.sum() <= again.plan.pace.sum() }
  for word in ["pace", "turns"] {
    expect send(edit again, "{word} r {words_after(shown, word)[0].join(" ")}") is not none
  }

  expect again.plan == race.plan and is_as_asked(again, F64(spare))
}

// ## Trials

test "no request abandons a trial unless it says abandon" (steps: List<Step>) {
  var race = trial()
  for step in steps {
    request = next_request(race, step)
    told = send(edit race, request) else continue
    if told.contains("status abandoned") { expect request.ends_with(" abandon") }
  }
}

type LapsBefore = Int where 1 <= it < laps
type Exit = dropped | half_a_lap_early | a_lap_early

test "however a rider leaves just before their pull-out, leaders who can ride on are kept" (
  laps_before: LapsBefore,
  changeovers: [Bool; 2 * laps],
  exit: Exit,
  speed: Kmh,
) {
  var moves = changeovers.map(changes => if changes { Move.swing } else { Move.stay })
  moves[0] = :stay
  moves[2 * laps_before] = :out
  halves_early = match exit {
    :dropped => 0
    :half_a_lap_early => 1
    :a_lap_early => 2
  }

  for at in 2 * laps_before - halves_early..2 * laps_before { moves[at] = :stay }

  var race = trial()
  planned = Model {}.after(spell(Model {}.order, moves)) else panic("the turns are in order")
  leaver = planned.halves[2 * laps_before].gave_way else panic("somebody pulls out")
  heir = planned.halves[2 * laps_before].order[0]
  expect send(edit race, "TURNS r {turns_for(planned.halves).join(" ")}") is not none
  expect send(edit race, "PACE r 43") is not none  // Any turns hold at this pace.
  for lap in 1..=(2 * laps_before - halves_early) / 2 {
    expect send(edit race, "LAP r {lap} 21") is some(shown) and not shown.contains("revised")
  }

  expect send(edit race, "PACE r {speed}") is not none
  told = send(edit race, match exit {
    :dropped => "DROP r {leaver}"
    :half_a_lap_early => "LAP r {laps_before} 21 {leaver}:0.5 out {heir}:0.5"
    :a_lap_early => "LAP r {laps_before} 21 out {heir}:1"
  }) else {
    expect exit is :a_lap_early and laps_before == 1  // Nobody leaves before they have led.
    return
  }

  left = turns_for(planned.halves[2 * laps_before..])[1..]
  if would_hold(race, left) { expect words_after(told, "turns") == [left] }
  expect told.contains("revised") == (words_after(told, "turns") != [left])
}

fn show_and_chart(race: Race) -> Text { report.show("r", race) + report.chart(race) }

test "UNDO gives what the coach would see if only limits had been sent since that lap" (
  steps: List<Step>,
) {
  var race = trial()
  var without_laps = List<Race>()  // For each lap since the last drop.

  // The finish is seldom reached by chance, so end by riding to it, and taking every lap back.
  for step in steps + List.filled(laps, Step.planned_lap(1_600)) + List.filled(laps, Step.undo) {
    before = copy race
    request = next_request(race, step)
    response = send(edit race, request)
    if step is :undo { expect (response is none) == without_laps.is_empty() }
    told = response else continue
    match step {
      :planned_lap(_) | :led_lap(..) | :moved_lap(..) => {
        var at_once = copy race
        expect send(edit at_once, "UNDO r {race.ridden.size}") is not none
        expect show_and_chart(at_once) == show_and_chart(before)
        without_laps.push(before)
      }
      :undo => {
        expected = without_laps.pop() else panic("it was accepted")
        expect show_and_chart(race) == show_and_chart(expected) and told == report.outlook(expected)
        expect send(edit race, request) is none
      }
      :drop(..) => without_laps.clear()
      :limit(..) | :lift(_) => for edit other in without_laps { _ = send(edit other, request) }
      :turns(_) | :pace(_) | :ease | :adopt | :fastest(_) => {}
    }
  }
}
