// Plays drafts and whole trials, and checks the rules on the text that a coach reads, with a model
// of the line that's only a list of names, and one of the reserves in floating point.
import ./rider { Rider }
import ./samples
import ./track { Track }

type Who = ann | bo | cy | di
type Hundredths = Int where 1_250 <= it <= 2_200
type Kmh = Int where 50 <= it <= 75

type Halves = Int where 1 <= it <= 4

type Kilojoules = Int where 0 <= it <= 12

type Move = stay | swing | out

type Step =
  | planned_lap(Hundredths)
  | led_lap(Hundredths, first: Who, second: Who, pulls_out: Bool)
  | moved_lap(Hundredths, [Move; 2])
  | turns([Move; 2 * laps])
  | undo
  | drop(Who, says_abandon: Bool)
  | pace(Kmh)
  | limit(Who, shortest: Halves, longest: Halves)
  | lift(Who)
  | ease
  | adopt
  | fastest(Kilojoules)

const laps = 5

// Returns the reply, or none if the request is refused.
fn send(edit race: Race, line: Str) -> Text? {
  {
    match protocol.parse(line) {
      :query(name, query) => answer(name, race, query)
      :command(_, command) => {
        before = copy race
        race = apply(copy race, command)
        reply(command, before, race)
      }
      else => panic("it isn't about one race")
    }
  } catch _ {
    none
  }
}

fn words_after(text: Str, word: Str) -> List<List<Text>> {
  text.lines().filter_map(
    line => line.strip_prefix("{word} ").map(rest => rest.words().map(each => "{each}"))
  )
}

// A half lap, as it looks from the side of the track.
type Seen { order: List<Text>, gave_way: Text? }

fn Seen.follows_pull_out(self) -> Bool { @gave_way is some(name) and not @order.has(name) }

// The same half lap, without its pull-out if that rider is no longer among `riding`.
fn Seen.still_due(self, riding: [Text]) -> Seen {
  is_done = @follows_pull_out() and @gave_way is some(name) and not riding.has(name)
  if is_done { Seen { ..self, gave_way: none } } else { self }
}

// These half laps as the words of a TURNS request.
fn turns_for(halves: [Seen]) -> List<Text> {
  var words = List<Text>()
  for turn in halves.chunks_by(half => half.order[0][..]) {
    if turn[0].follows_pull_out() { words.push("out") }
    words.push("{turn[0].order[0]}:{F64(turn.size) / 2.0}")
  }

  words
}

type Model {
  order: List<Text> = ["ann", "bo", "cy", "di"],
  has_led: Bool = false,
  halves: List<Seen> = [],
}

// The model after these turns, or none if one goes to the wrong rider or leaves too few.
fn Model.after(take self, turns: [Text]) -> Model? {
  var gave_way: Text? = none
  for index, word in turns {
    (name, length) = word.cut(':')
    is_out = word == "out"
    keeps_lead = name == @order[0] and (index == 0 or turns[index - 1] == "out")
    if not keeps_lead {
      if not @has_led { return none }
      leader = @order.remove(0)
      gave_way = leader
      if not is_out { @order.push(leader) }
    }

    if @order.size < 3 { return none }
    @has_led = not is_out
    if is_out { continue }
    if name != @order[0] { return none }
    for _ in 0..(2.0 * number(length else "")).to_int_clamped(0, 100) {
      @halves.push(Seen { order: @order, gave_way: gave_way.take() })
    }
  }

  self
}

// The turns that break a limit, as a reply lists them. The first `ridden` half laps have happened,
// and `front` is the rider whom they, and any drop since, have left in the lead.
fn Model.breaches(self, limits: Map<Text, (Int, Int)>, ridden: Int, front: Str) -> List<Text> {
  var words = List<Text>(), end = 0
  for turn in @halves.chunks_by(half => half.order[0][..]) {
    name = turn[0].order[0]
    end += turn.size
    (shortest, longest) = limits.get(name) else continue
    is_short = turn.size < shortest
      and end < 2 * laps
      and (end > ridden or (end == ridden and name == front))
    is_long = turn.size > longest and end > ridden
    if is_short or is_long { words.push("{name}:{F64(turn.size) / 2.0}") }
  }

  words
}

fn number(word: Str) -> F64 { word.to_float() else panic("{word} isn't a number") }

fn rider(who: Who) -> Rider {
  Rider {
    name: who.name,
    power: 380 + 10 * Int(who),
    reserve: 16_000 + 500 * Int(who),
    mass: 91 - 4 * Int(who),
    drag_area: 1_900 + 100 * Int(who),
  }
}

// README.md's model in floating point: a rider's reserve in joules after each half lap, given each
// lap's time in seconds. The first `ridden` laps have happened.
fn Model.reserves(self, who: Who, times: [F64], ridden: Int) -> List<F64> {
  figures = rider(who)
  full = F64(figures.reserve)
  mass = F64(figures.mass)
  var left = full, reserves = List<F64>()
  for at, half in @halves {
    lap = at / 2
    if at % 2 == 0 and lap <= ridden { left = max(left, 0.0) }
    if half.order.find(who.name) is some(place) {
      seconds = times[lap] / 2.0
      metres = if half.gave_way is none { 125.0 } else { 127.0 }
      share = if half.gave_way == who.name { 0.75 } else { [1.0, 0.64, 0.52, 0.52][place] }
      air = share * 0.5 * 1.2 * F64(figures.drag_area) / 10_000.0 * (metres / seconds).powi(2)
      speed_before = if lap == 0 { 0.0 } else { 250.0 / times[lap - 1] }
      kinetic = 0.5 * mass * ((250.0 / times[lap]).powi(2) - speed_before.powi(2))
      work = max((air + 0.025 * mass) * metres + kinetic / 2.0, 0.0)
      spare = F64(figures.power) * seconds - work
      left += if spare < 0.0 { spare } else { spare * min((full - left) / full, 1.0) }
    }

    reserves.push(left)
  }

  reserves
}

// The chart rounds down to 10 J, and the pace that it's checked by is shown to 0.01 km/h.
const chart_tolerance = 30.0

fn expect_chart(edit race: Race, model: Model, times: [F64], ridden: Int) {
  rows = words_after(send(edit race, "CHART r") else "", "chart")[1..]
  expect rows.map(row => row[2]) == model.halves.map(half => half.order[0])
  for who in Who.all {
    for at, joules in model.reserves(who, times, ridden) {
      cell = rows[at][3 + Int(who)]
      expect (cell != "-") == model.halves[at].order.has(who.name)
      if cell != "-" {
        expect (1_000.0 * number(cell) - joules).abs() <= chart_tolerance
      }
    }
  }
}

// The turns that a step types, whether or not the rules allow them.
fn typed_turns(step: Step, model: Model) -> List<Text> {
  match step {
    :led_lap(_, first, second, pulls_out) => {
      var words: List<Text> = ["{first.name}:0.5", "{second.name}:0.5"]
      if pulls_out { words.insert(1, "out") }
      words
    }
    :moved_lap(_, moves) => spell(model.order, moves)
    :turns(moves) => spell(model.order, moves[model.halves.size..])
    :planned_lap(_)
      | :undo
      | :drop(..)
      | :pace(_)
      | :limit(..)
      | :lift(_)
      | :ease
      | :adopt
      | :fastest(_) => []
  }
}

fn spell(take order: List<Text>, moves: [Move]) -> List<Text> {
  var words = List<Text>(), length = 0.0
  for move in moves {
    match move {
      :stay => if length > 0.0 { _ = words.pop() }
      :out if order.size > 2 => {
        _ = order.remove(0)
        words.push("out")
      }
      :swing | :out => order = order[1..] + order[..1]
    }

    length = if move is :stay { length + 0.5 } else { 0.5 }
    words.push("{order[0]}:{length}")
  }

  words
}

fn request_for(step: Step, lap: Int, turns: [Text]) -> Text {
  match step {
    :planned_lap(time) | :led_lap(time, ..) | :moved_lap(time, _) =>
      "LAP r {lap} {F64(time) / 100.0} {turns.join(" ")}"
    :turns(_) => "TURNS r {turns.join(" ")}"
    :undo => "UNDO r {lap - 1}"
    :drop(who, false) => "DROP r {who.name}"
    :drop(who, true) => "DROP r {who.name} abandon"
    :pace(speed) => "PACE r {speed}"
    :limit(who, shortest, longest) =>
      "LIMIT r {who.name} {F64(shortest) / 2.0} {F64(longest) / 2.0}"
    :lift(who) => "LIMIT r {who.name} none"
    :ease => "EASE r"
    :adopt => "ADOPT r"
    :fastest(spare) => "FASTEST r {spare}"
  }
}

// Who leads each half lap, by the chart.
fn leaders(edit race: Race) -> List<Text> {
  words_after(send(edit race, "CHART r") else "", "chart")[1..].map(row => row[2])
}

// Whether TURNS would take these turns, and they'd be within the limits with nobody running out.
fn would_hold(take race: Race, turns: [Text]) -> Bool {
  shown = send(edit race, "TURNS r {turns.join(" ")}") else return false
  words_after(shown, "runs-out").is_empty() and words_after(shown, "breaks-limit").is_empty()
}

// The line that has to come before the status, if the laps after the first `ridden` have changed.
fn revised_line(was: [Seen], now: [Seen], ridden: Int) -> Text? {
  for at in 2 * ridden..now.size {
    if turns_for(was[at..at + 1]) != turns_for(now[at..at + 1]) {
      return "revised from lap {at / 2 + 1}"
    }
  }

  none
}

// The model at the finish, if the team rides the turns that are planned.
fn Model.to_finish(self, edit race: Race) -> Model {
  turns = words_after(send(edit race, "SHOW r") else "", "turns")[0]
  @after(turns) else panic("the turns are out of order")
}

// Whether SHOW and CHART say that the plan is within the limits, and that each remaining rider has
// `spare` kJ now and later.
fn is_as_asked(race: Race, spare: F64) -> Bool {
  shown = answer("r", race, :show) catch _ { panic("SHOW is always answered") }
  lows = words_after(shown, "lowest")[0].filter(word => word != "kJ")
  ridden = words_after(shown, "lap").size
  rows = words_after(report.chart(race), "chart")
  words_after(shown, "breaks-limit").is_empty() and lows.all(word => {
    (name, low) = word.cut(':')
    column = rows[0].find_where(heading => heading == name) else panic("the chart has each rider")
    now = if ridden == 0 {
      words_after(shown, "rider")[column - 3][3]
    } else {
      rows[2 * ridden][column]
    }

    number(low else "") >= spare and max(number(now), 0.0) >= spare
  })
}

// The speeds that are shown, in hundredths of a km/h.
fn shown_pace(race: Race) -> List<Int> {
  words_after(report.outlook(race), "pace")[0]
    .map(word => track.KilometresPerHour.read(word)?.units else panic("{word} isn't a speed"))
}

// Checks what FASTEST did, by the text that a coach reads before and after it.
fn expect_fastest(before: Race, after: Race, spare: F64, is_accepted: Bool) {
  if not is_accepted {
    expect after == before and not is_as_asked(before, spare)
    return
  }

  expect is_as_asked(after, spare)
  was = shown_pace(before)
  now = shown_pace(after)
  added = now[now.size - 1] - was[was.size - 1]
  expect added >= 0 or not is_as_asked(before, spare)
  for lap, speed in was {
    expect now[lap] == if lap == 0 and before.ridden.is_empty() { speed } else { speed + added }
  }
}

fn trial() -> Race {
  var race = Race(Track { metres: 250 * laps, laps })
  for who in Who.all { race.enter_rider(samples.entry(rider(who))) }
  for line in ["PACE r 43 60", "APPROVE r", "START r"] { expect send(edit race, line) is not none }
  race
}

test "whatever happens in a trial, what the coach reads keeps the rules" (steps: List<Step>) {
  var race = trial()
  var model = Model {}
  var before_laps = List<Model>()  // For each lap since the last drop.
  var history = List<List<Text>>(), times = List<F64>()
  var limits = Map<Text, (Int, Int)>()

  for step in steps {
    planned = leaders(edit race)
    planned_halves = model.to_finish(edit race).halves
    typed = typed_turns(step, model)
    is_valid = match step {
      :undo => not before_laps.is_empty()
      :drop(who, says_abandon) =>
        model.order.has(who.name) and (says_abandon or model.order.size == 4)
      :limit(_, shortest, longest) => shortest <= longest
      else => model.after(typed) is not none
    }

    before = copy race
    response = send(edit race, request_for(step, history.size + 1, typed))
    if step is :fastest(spare) {
      expect_fastest(before, race, F64(spare), is_accepted: response is not none)
    } else {
      expect (response is not none) == is_valid
    }

    told = response else continue

    shown = send(edit race, "SHOW r") else panic("SHOW is always answered")
    expect not shown.contains("revised")
    ridden = words_after(shown, "lap")
    if step is :undo { _ = history.pop() }
    expect ridden.first_items(history.size) == history
    match step {
      :planned_lap(time) | :led_lap(time, ..) | :moved_lap(time, _) => {
        led = ridden[history.size][2..]
        before_laps.push(model)
        model = model.after(led) else panic("the lap is out of order")
        expect typed.is_empty() or led == typed
        times.push(F64(time) / 100.0)
        history = ridden
        if step is :planned_lap(_) {
          expect leaders(edit race)[..2 * history.size] == planned[..2 * history.size]
        }
      }
      :undo => {
        expect ridden == history
        model = before_laps.pop() else panic("the step was valid")
        _ = times.pop()
      }
      :drop(who, _) => {
        before_laps.clear()
        if model.order[0] == who.name { model.has_led = false }
        model.order.retain(name => name != who.name)
      }
      :turns(_) => expect ridden == history and words_after(shown, "turns") == [typed]
      :limit(who, shortest, longest) => limits[who.name] = (shortest, longest)
      :lift(who) => _ = limits.swap_remove(who.name)
      :pace(_) | :ease | :adopt | :fastest(_) => expect ridden == history
    }

    status = words_after(shown, "status")[0][0]
    expect (status == "abandoned,") == (model.order.size < 3)
    expect (status == "finished") == (history.size == laps)
    if race.is_over() {
      expect not told.contains("revised")
      expect_chart(edit race, model, times, history.size)
      return
    }

    to_finish = model.to_finish(edit race)
    expect to_finish.halves.size == 2 * laps
    breaches = to_finish.breaches(limits, model.halves.size, model.order[0])
    expect words_after(told, "breaks-limit") == if breaches.is_empty() { [] } else { [breaches] }
    if step is :limit(..) | :lift(_) | :ease { expect to_finish.halves == planned_halves }
    if step is :adopt { expect breaches.is_empty() }

    var revised: Text? = none
    if step is :planned_lap(_) | :led_lap(..) | :moved_lap(..) | :drop(..) {
      expect breaches.is_empty()
      due = planned_halves.map(half => half.still_due(model.order))
      left = turns_for(due[model.halves.size..])
      if would_hold(race, left) { expect words_after(shown, "turns") == [left] }
      revised = revised_line(due, to_finish.halves, history.size)
    }

    if revised is some(line) {
      expect told.lines().last_items(2)[0] == line
    } else {
      expect not told.contains("revised")
    }

    pace = words_after(shown, "pace")[0].map(speed => 900.0 / number(speed))
    expect_chart(edit race, to_finish, times + pace, history.size)
    expect words_after(shown, "finish")[0].last() == to_finish.order[2]

    ahead = words_after(send(edit race, "CHART r") else "", "chart")[1 + 2 * history.size..]
    goes_negative = ahead.any(row => row.any(cell => cell.starts_with("-") and cell != "-"))
    expect (status == "approved,") == (not goes_negative and breaches.is_empty())
    expect words_after(shown, "runs-out").is_empty() == not goes_negative
  }
}

// The step as a request, for a test that keeps no model of its own.
fn next_request(race: Race, step: Step) -> Text {
  line = Model {
    order: race.plan.rotation.start.order.map(id => "{race.riders[id].name}"),
    halves: List.filled(2 * race.ridden.size, Seen { order: [], gave_way: none }),
  }

  request_for(step, race.ridden.size + 1, typed_turns(step, line))
}

test "no request abandons a trial unless it says abandon" (steps: List<Step>) {
  var race = trial()
  for step in steps {
    request = next_request(race, step)
    told = send(edit race, request) else continue
    if told.contains("status abandoned") { expect request.ends_with(" abandon") }
  }
}

type LapsBefore = Int where 1 <= it < laps
type Exit = dropped | half_a_lap_early | a_lap_early

test "however a rider leaves just before their pull-out, leaders who can ride on are kept" (
  laps_before: LapsBefore,
  changeovers: [Bool; 2 * laps],
  exit: Exit,
  speed: Kmh,
) {
  var moves = changeovers.map(changes => if changes { Move.swing } else { Move.stay })
  moves[0] = :stay
  moves[2 * laps_before] = :out
  halves_early = match exit {
    :dropped => 0
    :half_a_lap_early => 1
    :a_lap_early => 2
  }

  for at in 2 * laps_before - halves_early..2 * laps_before { moves[at] = :stay }

  var race = trial()
  planned = Model {}.after(spell(Model {}.order, moves)) else panic("the turns are in order")
  leaver = planned.halves[2 * laps_before].gave_way else panic("somebody pulls out")
  heir = planned.halves[2 * laps_before].order[0]
  expect send(edit race, "TURNS r {turns_for(planned.halves).join(" ")}") is not none
  expect send(edit race, "PACE r 43") is not none  // Any turns hold at this pace.
  for lap in 1..=(2 * laps_before - halves_early) / 2 {
    expect send(edit race, "LAP r {lap} 21") is some(shown) and not shown.contains("revised")
  }

  expect send(edit race, "PACE r {speed}") is not none
  told = send(edit race, match exit {
    :dropped => "DROP r {leaver}"
    :half_a_lap_early => "LAP r {laps_before} 21 {leaver}:0.5 out {heir}:0.5"
    :a_lap_early => "LAP r {laps_before} 21 out {heir}:1"
  }) else {
    expect exit is :a_lap_early and laps_before == 1  // Nobody leaves before they have led.
    return
  }

  left = turns_for(planned.halves[2 * laps_before..])[1..]
  if would_hold(race, left) { expect words_after(told, "turns") == [left] }
  expect told.contains("revised") == (words_after(told, "turns") != [left])
}

fn show_and_chart(race: Race) -> Text { report.show("r", race) + report.chart(race) }

test "UNDO gives what the coach would see if only limits had been sent since that lap" (
  steps: List<Step>,
) {
  var race = trial()
  var without_laps = List<Race>()  // For each lap since the last drop.

  // The finish is seldom reached by chance, so end by riding to it, and taking every lap back.
  for step in steps + List.filled(laps, Step.planned_lap(1_600)) + List.filled(laps, Step.undo) {
    before = copy race
    request = next_request(race, step)
    response = send(edit race, request)
    if step is :undo { expect (response is none) == without_laps.is_empty() }
    told = response else continue
    match step {
      :planned_lap(_) | :led_lap(..) | :moved_lap(..) => {
        var at_once = copy race
        expect send(edit at_once, "UNDO r {race.ridden.size}") is not none
        expect show_and_chart(at_once) == show_and_chart(before)
        without_laps.push(before)
      }
      :undo => {
        expected = without_laps.pop() else panic("it was accepted")
        expect show_and_chart(race) == show_and_chart(expected) and told == report.outlook(expected)
        expect send(edit race, request) is none
      }
      :drop(..) => without_laps.clear()
      :limit(..) | :lift(_) => for edit other in without_laps { _ = send(edit other, request) }
      :turns(_) | :pace(_) | :ease | :adopt | :fastest(_) => {}
    }
  }
}

type Digit = Int where 1 <= it <= 9
type FigureCount = Int where 2 <= it <= 4

type TeamStep = enter(Who, given: FigureCount, digit: Digit) | remove(Who) | reverse_order

test "each figure of a rider is the last that was typed, or the default if none was" (
  steps: List<TeamStep>,
) {
  var race = Race(track.olympic)
  var team = Map<Text, List<Text>>()
  for step in steps {
    match step {
      :enter(who, given, digit) => {
        typed: List<Text> = ["40{digit}", "2{digit}", "7{digit}", "0.3{digit}"]
        expect send(edit race, "RIDER r {who.name} {typed[..given].join(" ")}") is not none
        edit figures = team.get_or_insert(who.name, ["", "", "85", "0.2"])
        for at in 0..given { figures[at] = typed[at] }
      }
      :remove(who) => {
        _ = send(edit race, "REMOVE r {who.name}")
        _ = team.swap_remove(who.name)
      }
      :reverse_order => _ = send(edit race, "ORDER r di cy bo ann")
    }

    shown = words_after(send(edit race, "SHOW r") else "", "rider")
    expect shown.size == team.size
    for words in shown {
      expect team[words[0]] == [words[1], words[3], words[5], words[7]]
    }
  }
}

type Squad = ann | bo | cy | di | eve | flo
type Selection = pick(Squad) | leave_out(Squad) | reverse_order | clone

test "a rider keeps their starting place, and a new one takes the first that's empty" (
  steps: List<Selection>,
) {
  var race = Race(track.olympic)
  var places: [Squad?; 4] = [none; 4]

  // Ending with a full team shows where the empty places were.
  for step in steps + Squad.all.map(who => Selection.pick(who)) {
    match step {
      :pick(who) => {
        place = places.find(who) else places.find(none)
        expect (send(edit race, "RIDER r {who.name} 400 20") is none) == (place is none)
        if place is some(at) { places[at] = who }
      }
      :leave_out(who) => {
        expect (send(edit race, "REMOVE r {who.name}") is not none) == places.has(who)
        if places.find(who) is some(at) { places[at] = none }
      }
      :reverse_order => {
        names = places.reversed().map(place => place?.name else "nobody")
        expect (send(edit race, "ORDER r {names.join(" ")}") is none) == places.has(none)
        if not places.has(none) { places.reverse() }
      }
      :clone => race = race.fresh_copy()
    }

    shown = words_after(send(edit race, "SHOW r") else "", "rider").map(words => words[0])
    expect shown == places.filter_map(place => place.map(who => "{who.name}"))
  }
}

test "the pace and turns that are shown, typed back, are the same plan" (
  course: Track,
  riders: [Rider; 4],
  speeds: [track.Speed; 3],
) {
  var race = Race(course)
  for who in Who.all {
    race.enter_rider(samples.entry(Rider { ..riders[Int(who)], name: who.name }))
  }

  typed = speeds.first_items(course.laps).map(speed => speed.text()).join(" ")
  for request in ["PACE r {typed}", "EASE r", "PACE r 100", "EASE r"] {
    before = copy race.plan.pace
    shown = send(edit race, request) else panic("a draft takes any pace")
    if request == "EASE r" {
      for lap, time in race.plan.pace { expect time >= before[lap] }
    }

    var again = copy race
    for word in ["pace", "turns"] {
      expect send(edit again, "{word} r {words_after(shown, word)[0].join(" ")}") is not none
    }

    expect again.plan == race.plan
  }
}

type FewLaps = Int where 1 <= it <= 4
type LapLength = Int where 100 <= it <= 500

test "for any team and track, FASTEST's plan is as asked when it's typed back" (
  lap_count: FewLaps,
  lap_length: LapLength,
  riders: [Rider; 4],
  speeds: [track.Speed; 3],
  spare: Kilojoules,
) {
  var race = Race(Track { metres: lap_count * lap_length, laps: lap_count })
  for who in Who.all {
    race.enter_rider(samples.entry(Rider { ..riders[Int(who)], name: who.name }))
    race.set_limit(who.name, riders[Int(who)].limit)
  }

  race.set_pace(speeds.first_items(lap_count))
  var again = copy race
  shown = send(edit race, "FASTEST r {spare}") else {
    expect not is_as_asked(again, F64(spare))
    return
  }

  expect race.plan.pace[0] == again.plan.pace[0]
  if is_as_asked(again, F64(spare)) { expect race.plan.pace.sum() <= again.plan.pace.sum() }
  for word in ["pace", "turns"] {
    expect send(edit again, "{word} r {words_after(shown, word)[0].join(" ")}") is not none
  }

  expect again.plan == race.plan and is_as_asked(again, F64(spare))
}
