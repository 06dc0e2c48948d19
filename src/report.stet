// The lines that a coach reads. Each begins with a word in lower case that says what it holds.
import unicode
import ./forecast { Energies }
import ./limits
import ./line { Line }
import ./name { Name }
import ./race { Lap, Race }
import ./rider { Rider }
import ./rotation { Rotation }
import ./track { LapTime }
import ./units { Hundredths, TenThousandths, Thousandths }

pub fn show(name: Name, race: Race) -> Text {
  var out = "race {name} {race.track.metres} m {race.track.laps} laps\n"
  for rider in race.riders { out.add(rider_line(rider)) }
  for rider in race.riders { out.add(limit_line(rider)) }
  for index, lap in race.ridden { out.add(lap_line(race, index + 1, lap)) }
  for lost in race.drops {
    out.add(
      "dropped {race.riders[lost.rider].name} at {race.track.metres_after(2 * lost.laps)} m\n"
    )
  }

  if not race.has_team() { out.add(pace_line(race)) }
  out + outlook(race)
}

// What the plan leads to. This is also the reply to each change.
pub fn outlook(race: Race, revised_from: Int? = none) -> Text {
  if not race.has_team() {
    return "status incomplete, with {race.riders.size} of 4 riders\n"
  }

  ahead = match race.stage {
    :drafting | :signed_off | :riding => pace_line(race) + forecast_lines(race)
    :finished => finish_line(race)
    :abandoned => ""
  }

  revised = if revised_from is some(lap) { "revised from lap {lap}\n" } else { "" }
  overdrawn_lines(race) + ahead + revised + "status {status(race)}\n"
}

// The riders who have already done more than the model allows, and by how much in all.
fn overdrawn_lines(race: Race) -> Text {
  var out = ""
  for id, rider in race.riders {
    beyond = race.ridden.sum(lap => max(-min(lap.reserves[0][id], lap.reserves[1][id]), 0))
    if beyond > 0 { out.add("overdrawn {rider.name} {kilojoules(-beyond)} kJ\n") }
  }

  out
}

fn lap_line(race: Race, number: Int, lap: Lap) -> Text {
  "lap {number} {Thousandths.units(lap.time)} {turns_text(race, lap.rotation)}\n"
}

// What the race would look like with the suggested turns.
pub fn suggestion(race: Race, suggested: Race) -> Text {
  if suggested.plan == race.plan {
    return forecast_lines(race) + "gain none, so keep these turns\n"
  }

  now = race.situation()
  gain = forecast.margin(now, suggested.plan) - forecast.margin(now, race.plan)
  forecast_lines(suggested) + "gain {kilojoules(gain)} kJ in the lowest reserve\n"
}

fn status(race: Race) -> Text {
  verdict = if race.is_approved() { "approved" } else { "unapproved" }
  match race.stage {
    :drafting | :signed_off => if race.is_approved() { "approved" } else { "draft" }
    :riding => "{verdict}, riding lap {race.ridden.size + 1}"
    :finished => "finished"
    :abandoned => "abandoned, with fewer than three riders"
  }
}

fn forecast_lines(race: Race) -> Text {
  now = race.situation()
  riding = race.plan.rotation.start.order
  var out = "turns {turns_text(race, race.plan.rotation)}\nlowest"
  for place, low in forecast.lows(now, race.plan) {
    out.add(" {race.riders[riding[place]].name}:{kilojoules(low)}")
  }

  out.add(" kJ\n")
  for id in riding {
    halves = forecast.runs_out_after(now, race.plan, id) else continue
    out.add(
      "runs-out {race.riders[id].name} by {race.track.metres_after(2 * race.ridden.size + halves)} m\n"
    )
  }

  out + breaks_limit_line(race) + finish_line(race)
}

fn breaks_limit_line(race: Race) -> Text {
  breaches = limits.breaches(race.situation(), race.plan.rotation)
  if breaches.is_empty() { return "" }
  words = breaches.map(turn => "{race.riders[turn.rider].name}:{track.laps_text(turn.halves)}")
  "breaks-limit {words.join(" ")}\n"
}

fn finish_line(race: Race) -> Text {
  order = race.plan.rotation.last_line().order
  time = race.ridden.sum(lap => lap.time) + race.plan.pace.sum()
  third = race.riders[order[line.finishers - 1]].name
  "finish {clock(time)} with {order.size} riders, timed on {third}\n"
}

// A row for each half lap, with its leader and what each rider has left after it.
pub fn chart(race: Race) -> Text {
  var heading: List<Text> = ["metres", "km/h", "leader"]
  for rider in race.riders { heading.push(rider.name) }
  var rows: List<List<Text>> = [heading]
  for lap in race.ridden {
    for at, half in lap.rotation.halves {
      rows.push(chart_row(race, rows.size, lap.time, half.line, lap.reserves[at]))
    }
  }

  if not race.is_over() {
    for at, reserves in forecast.reserves(race.situation(), race.plan) {
      rows.push(
        chart_row(
          race,
          rows.size,
          race.plan.pace[at / 2],
          race.plan.rotation.halves[at].line,
          reserves,
        )
      )
    }
  }

  columns = unicode.format_table(rows, [:right, :right, :left, :right, :right, :right, :right])
  columns.lines().map(row => "chart {row}\n").join("")
}

fn chart_row(
  race: Race,
  halves: Int,
  lap_time: LapTime,
  riding: Line,
  reserves: Energies,
) -> List<Text> {
  var row: List<Text> = [
    "{race.track.metres_after(halves)}",
    race.track.speed(lap_time).text(),
    race.riders[riding.leader()].name,
  ]
  for id in 0..line.team_size {
    row.push(if riding.order.has(id) { kilojoules(reserves[id]) } else { "-" })
  }

  row
}

// This rounds down, so that a reserve below zero never looks like zero.
fn kilojoules(millijoules: Int) -> Text {
  Hundredths.units(millijoules.floor_div(units.millijoules_per_hundredth_kj)).text()
}

fn clock(milliseconds: Int) -> Text {
  seconds = milliseconds / 1_000
  "{seconds / 60}:{(seconds % 60).zero_pad(2)}.{(milliseconds % 1_000).zero_pad(3)}"
}

fn rider_line(rider: Rider) -> Text {
  reserve = Thousandths.units(rider.reserve).text().without_trailing_zeros()
  drag_area = TenThousandths.units(rider.drag_area).text().without_trailing_zeros()
  "rider {rider.name} {rider.power} W {reserve} kJ {rider.mass} kg {drag_area} m2\n"
}

fn limit_line(rider: Rider) -> Text {
  limit = rider.limit else return ""
  "limit {rider.name} {track.laps_text(limit.shortest)} {track.laps_text(limit.longest)}\n"
}

fn pace_line(race: Race) -> Text {
  speeds = race.plan.pace.map(time => track.speed_text(race.track.speed(time)))
  "pace {speeds.join(" ")}\n"
}

// The turns are written as TURNS reads them.
fn turns_text(race: Race, rotation: Rotation) -> Text {
  var words = List<Text>()
  for turn in rotation.turns() {
    if turn.after_pull_out { words.push("out") }
    words.push("{race.riders[turn.rider].name}:{track.laps_text(turn.halves)}")
  }

  words.join(" ")
}
