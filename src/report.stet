// The lines that a coach reads. Each begins with a word in lower case that says what it holds.
import ./name { Name }
import ./race { Race }
import ./rider { Rider }

type Thousandths = Decimal(3)
type TenThousandths = Decimal(4)

pub fn show(name: Name, race: Race) -> Text {
  var out = "race {name} {race.track.metres} m {race.track.laps} laps\n"
  for rider in race.riders { out.add(rider_line(rider)) }
  out
}

fn rider_line(rider: Rider) -> Text {
  reserve = Thousandths.units(rider.reserve).text().without_trailing_zeros()
  drag_area = TenThousandths.units(rider.drag_area).text().without_trailing_zeros()
  "rider {rider.name} {rider.power} W {reserve} kJ {rider.mass} kg {drag_area} m2\n"
}
