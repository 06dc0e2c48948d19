// The lines that a coach reads. Each begins with a word in lower case that says what it holds.
import ./name { Name }
import ./race { Race }
import ./rider { Rider }
import ./rotation { Rotation }
import ./track

type Thousandths = Decimal(3)
type TenThousandths = Decimal(4)

pub fn show(name: Name, race: Race) -> Text {
  var out = "race {name} {race.track.metres} m {race.track.laps} laps\n"
  for rider in race.riders { out.add(rider_line(rider)) }
  out.add(pace_line(race))
  if race.has_team() { out.add(turns_line(race, "turns", race.plan.rotation)) }
  out
}

fn rider_line(rider: Rider) -> Text {
  reserve = Thousandths.units(rider.reserve).text().without_trailing_zeros()
  drag_area = TenThousandths.units(rider.drag_area).text().without_trailing_zeros()
  "rider {rider.name} {rider.power} W {reserve} kJ {rider.mass} kg {drag_area} m2\n"
}

fn pace_line(race: Race) -> Text {
  speeds = race.plan.pace.map(time => race.track.speed(time).text().without_trailing_zeros())
  "pace {speeds.join(" ")}\n"
}

// The turns are written as TURNS reads them.
fn turns_line(race: Race, label: Str, rotation: Rotation) -> Text {
  var out = "{label}"
  for turn in rotation.turns() {
    if turn.after_pull_out { out.add(" out") }
    out.add(" {race.riders[turn.rider].name}:{track.laps_text(turn.halves)}")
  }

  out + "\n"
}
