const ann = Rider { name: "ann", power: 400, reserve: 20_000 }

fn watts_at_60(shelter: Shelter, has_changeover: Bool) -> Int {
  work(ann, Stretch(track.olympic, 15_000, 15_000, has_changeover), shelter) / 7_500
}

test "the power at 60 km/h is what a hand calculation gives" {
  expect Shelter.all.map(shelter => watts_at_60(shelter, false)) == [590, 390, 324, 452]
  expect watts_at_60(:front, true) == 618
}

test "a standing start costs the rider's kinetic energy, over the first lap" {
  standing = work(ann, Stretch(track.olympic, 25_000, none, false), :front)
  flying = work(ann, Stretch(track.olympic, 25_000, 25_000, false), :front)
  expect 2 * (standing - flying) == 4_250_000  // 85 kg at 10 m/s.
}

test "braking hard costs nothing, and gives nothing back" {
  expect work(ann, Stretch(track.olympic, 60_000, 12_000, false), :front) == 0
}

test "the work agrees with the textbook formula in floating point" (
  rider: Rider,
  race: Track,
  lap_time: LapTime,
  previous: LapTime?,
  shelter: Shelter,
  has_changeover: Bool,
) {
  lap = F64(race.metres) / F64(race.laps)
  seconds = F64(lap_time) / 1000.0
  metres = lap / 2.0 + if has_changeover { 2.0 } else { 0.0 }
  drag = 0.5 * 1.2 * F64(rider.drag_area) / 10_000.0 * (metres / (seconds / 2.0)).powi(2)
  against_forces = (drag * F64(shelter.percent) / 100.0 + 0.025 * F64(rider.mass)) * metres
  kinetic_after = 0.5 * F64(rider.mass) * (lap / seconds).powi(2)
  speed_before = if previous is some(time) { lap / (F64(time) / 1000.0) } else { 0.0 }
  kinetic_before = 0.5 * F64(rider.mass) * speed_before.powi(2)
  expected = max(against_forces + (kinetic_after - kinetic_before) / 2.0, 0.0)

  // Speeds are rounded to a millimetre a second, and forces to a millinewton.
  tolerance = 1.0 + (against_forces + kinetic_after + kinetic_before) / 2_000.0
  joules = F64(work(rider, Stretch(race, lap_time, previous, has_changeover), shelter)) / 1000.0
  expect (joules - expected).abs() <= tolerance
}

test "spare power refills a reserve in proportion to what's spent" {
  expect reserve_after(20_000, 20_000, -1_000) == 20_000
  expect reserve_after(20_000, 15_000, -1_000) == 15_250
  expect reserve_after(20_000, 0, -1_000) == 1_000
  expect reserve_after(20_000, -5_000, -1_000) == -4_000
  expect reserve_after(20_000, 15_000, -900_000) == 20_000
  expect reserve_after(20_000, 500, 501) == -1
}
