// What half a lap costs one rider. All energy is in whole millijoules (watts times milliseconds),
// so a forecast is the same on every machine.
import ./rider { Rider }
import ./track { LapTime, Track }

const air_grams_per_cubic_metre = 1_200
const rolling_millinewtons_per_kilogram = 25

// The team loses a bike length when the leader leaves, and has to make it up to keep the lap time.
const changeover_millimetres = 2_000

// How much of the full air resistance a rider meets.
pub table Shelter | percent: Int {
  front           | 100
  second          | 64
  behind          | 52
  rejoining       | 75  // Up the banking and onto the back, in the half lap after their turn.
}

type Millimetres = Int where 0 <= it <= 260_000
type MillimetresPerSecond = Int where 0 <= it <= 150_000

// Half a lap, as the whole team rides it.
pub type Stretch {
  lap_time: LapTime,
  length: Millimetres,
  lap_speed: MillimetresPerSecond,
  previous_speed: MillimetresPerSecond,
}

// `previous` is the time of the lap before, or none from a standing start.
pub fn Stretch.new(
  track: Track,
  lap_time: LapTime,
  previous: LapTime?,
  has_changeover: Bool,
) -> Stretch {
  half_lap = track.metres * 500 / track.laps
  Stretch {
    lap_time,
    length: half_lap + if has_changeover { changeover_millimetres } else { 0 },
    lap_speed: half_lap * 2_000 / lap_time,
    previous_speed: if previous is some(time) { half_lap * 2_000 / time } else { 0 },
  }
}

// The work to push through the air, to roll, and to make half of the lap's change of speed. Slowing
// down makes that less, but nobody gains energy from it.
pub fn work(rider: Rider, stretch: Stretch, shelter: Shelter) -> Int {
  speed = stretch.length * 2_000 / stretch.lap_time
  full_drag = rider.drag_area * speed * speed * air_grams_per_cubic_metre / 20_000_000_000
  millinewtons = full_drag * shelter.percent / 100 + rider.mass * rolling_millinewtons_per_kilogram
  speeding_up = rider.mass
    * (stretch.lap_speed * stretch.lap_speed - stretch.previous_speed * stretch.previous_speed)
    / 4_000
  max(millinewtons * stretch.length / 1_000 + speeding_up, 0)
}

pub proof fn the_leader_works_hardest(rider: Rider, stretch: Stretch, shelter: Shelter) {
  claim work(rider, stretch, shelter) <= work(rider, stretch, :front)
}

// **The harm.** If either of these were ever false, a search would find the energy that it invents.
pub proof fn nothing_comes_free(
  rider: Rider,
  track: Track,
  lap_time: LapTime,
  previous: LapTime?,
  shelter: Shelter,
) {
  claim work(rider, Stretch(track, lap_time, previous, true), shelter)
    >= work(rider, Stretch(track, lap_time, previous, false), shelter)
  claim work(rider, Stretch(track, lap_time, none, false), shelter)
    >= work(rider, Stretch(track, lap_time, previous, false), shelter)

  further_is_harder(
    rider,
    Stretch(track, lap_time, previous, false),
    Stretch(track, lap_time, previous, true),
    shelter,
  )
}

proof fn further_is_harder(rider: Rider, short: Stretch, long: Stretch, shelter: Shelter) {
  require short.length <= long.length and short == Stretch { ..long, length: short.length }
  claim work(rider, short, shelter) <= work(rider, long, shelter)

  slow = short.length * 2_000 / short.lap_time
  fast = long.length * 2_000 / long.lap_time
  less = rider.drag_area * slow * slow * air_grams_per_cubic_metre / 20_000_000_000
  more = rider.drag_area * fast * fast * air_grams_per_cubic_metre / 20_000_000_000
  prove 0 <= less * shelter.percent / 100 <= more * shelter.percent / 100
  rolling = rider.mass * rolling_millinewtons_per_kilogram
  prove (less * shelter.percent / 100 + rolling) * short.length
    <= (more * shelter.percent / 100 + rolling) * long.length
}

// The work above the rider's sustainable power. It's negative if they have power to spare.
pub fn excess(rider: Rider, stretch: Stretch, shelter: Shelter) -> Int {
  work(rider, stretch, shelter) - rider.power * stretch.lap_time / 2
}

// README.md's model, with its own figures, for a rider who meets `air_percent` of the air. It
// shares nothing with the code above, so that a slip in either one fails the proof that they agree.
pub spec fn modeled_excess(
  rider: Rider,
  track: Track,
  lap_time: LapTime,
  previous: LapTime?,
  has_changeover: Bool,
  air_percent: Int,
) -> Int {
  opaque

  half_lap = track.metres * 500 / track.laps  // Lengths are in millimetres.
  length = if has_changeover { half_lap + 2_000 } else { half_lap }
  speed = length * 2_000 / lap_time
  air = (rider.drag_area * speed * speed * 1_200 / 20_000_000_000) * air_percent / 100
  rolling = rider.mass * 25

  lap_speed = half_lap * 2_000 / lap_time
  speed_before = if previous is some(time) { half_lap * 2_000 / time } else { 0 }
  speeding_up = rider.mass * (lap_speed * lap_speed - speed_before * speed_before) / 4_000
  max((air + rolling) * length / 1_000 + speeding_up, 0) - rider.power * lap_time / 2
}

pub proof fn excess_is_as_modeled(
  rider: Rider,
  track: Track,
  lap_time: LapTime,
  previous: LapTime?,
  has_changeover: Bool,
  shelter: Shelter,
) {
  claim excess(rider, Stretch(track, lap_time, previous, has_changeover), shelter)
    == modeled_excess(rider, track, lap_time, previous, has_changeover, shelter.percent)
}

pub fn full_reserve(rider: Rider) -> Int { rider.reserve * 1_000 }

// Excess work comes out of the reserve. Spare power refills it, and more slowly the fuller it is.
// The result is negative if the rider runs out.
pub spec fn modeled_reserve_after(full: Int, left: Int, excess: Int) -> Int {
  if excess >= 0 { return left - excess }
  if left >= full or full <= 0 { return left }
  spent = min(full - left, full)
  left + min(-excess * spent / full, spent)
}

pub fn reserve_after(full: Int, left: Int, excess: Int) -> Int {
  require full > 0
  claim result == modeled_reserve_after(full, left, excess)
  claim if excess >= 0 { result == left - excess } else { result >= left }

  // A rider never gets back more than they saved, or more than they had at the start.
  claim result <= left - excess
  claim result <= max(left, full)

  if excess >= 0 { return left - excess }
  spent = (full - left).clamp(0, full)
  left + min(-excess * spent / full, spent)
}
