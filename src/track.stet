// The distance of a race, and how it's cut into laps.

pub const max_laps = 40
pub const shortest_lap_metres = 100
pub const longest_lap_metres = 500

pub type Laps = Int where 1 <= it <= max_laps
pub type Metres = Int where shortest_lap_metres <= it <= max_laps * longest_lap_metres

// The length of a lap isn't stored, so that twelve laps of a 333⅓ m track are exactly 4,000 m.
pub data Track { metres: Metres, laps: Laps }
  where shortest_lap_metres * laps <= metres <= longest_lap_metres * laps

pub const olympic = Track { metres: 4_000, laps: 16 }

// In milliseconds, from the shortest lap at `max_speed` to the longest at `min_speed`.
pub type LapTime = Int where 3_600 <= it <= 180_000

// Riders change in the bankings, so a turn is a whole number of half laps.
pub fn laps_text(halves: Int) -> Text {
  if halves % 2 == 0 { "{halves / 2}" } else { "{halves / 2}.5" }
}

pub type KilometresPerHour = Decimal(2)

pub const min_speed: KilometresPerHour = 10
pub const max_speed: KilometresPerHour = 100
pub type Speed = KilometresPerHour where min_speed <= it <= max_speed

// That range, as a refusal words it.
pub const speed_range = "{speed_text(min_speed)} to {speed_text(max_speed)} km/h"

pub fn speed_text(speed: Speed) -> Text { speed.text().without_trailing_zeros() }

// The same range for claims. They have their own figures, so that a slip above fails a proof.
const stated_min_speed: KilometresPerHour = 10
const stated_max_speed: KilometresPerHour = 100

pub spec fn is_speed(hundredths: Int) -> Bool {
  stated_min_speed.units <= hundredths <= stated_max_speed.units
}

pub spec fn Track.is_lap_time(self, milliseconds: Int) -> Bool {
  @lap_time(stated_max_speed) <= milliseconds <= @lap_time(stated_min_speed)
}

// The time of a lap at this speed, to the nearest millisecond.
pub fn Track.lap_time(self, speed: Speed) -> LapTime {
  // At v hundredths of a km/h, a metre takes 360,000 / v ms.
  claim 2 * (result * @laps * speed.units - @metres * 360_000).abs() <= @laps * speed.units

  (@metres * 720_000 / (@laps * speed.units) + 1) / 2
}

// None unless the lap was ridden within the range of speeds.
pub fn Track.checked_lap_time(self, milliseconds: Int) -> LapTime? {
  if @lap_time(max_speed) <= milliseconds <= @lap_time(min_speed) {
    LapTime.of(milliseconds)
  } else {
    none
  }
}

// The speed of a lap that's ridden within the range, to the nearest hundredth. The fastest lap can
// come to a hundredth more than `max_speed`, because its time was rounded.
pub fn Track.speed(self, lap_time: LapTime) -> Speed {
  claim result.units == @shown_speed(lap_time)

  nearest = KilometresPerHour.units((@metres * 720_000 / (@laps * lap_time) + 1) / 2)
  Speed(min(nearest, max_speed))
}

// The same in hundredths of a km/h, for claims, where the lap may be of any time.
pub spec fn Track.shown_speed(self, lap_time: LapTime) -> Int {
  min((@metres * 720_000 / (@laps * lap_time) + 1) / 2, stated_max_speed.units)
}

// The speed that's shown for a lap may not be the one that was set, but it gives the same time.
pub proof fn shown_speed_gives_the_same_time(course: Track, speed: Speed) {
  spec time = course.lap_time(speed)
  spec shown = course.shown_speed(time)
  claim is_speed(shown) and course.lap_time(Speed(KilometresPerHour.units(shown))) == time

  spec twice = course.metres * 720_000
  spec nearest = (twice / (course.laps * time) + 1) / 2
  rounds_to(twice, course.laps, speed.units, time)
  rounds_to(twice, course.laps, time, nearest)
  rounding_back_and_forth(twice / course.laps, speed.units, time, nearest)

  // That holds for the shown speed too, which is `nearest` unless it was capped.
  prove (2 * time - 1) * shown <= twice / course.laps < (2 * time + 1) * shown
  rounds_to(twice, course.laps, shown, time)
}

proof fn rounds_to(twice: Int, laps: Int, divisor: Int, rounded: Int) {
  require twice >= 0 and laps >= 1 and divisor >= 1
  claim (rounded == (twice / (laps * divisor) + 1) / 2)
    == ((2 * rounded - 1) * divisor <= twice / laps < (2 * rounded + 1) * divisor)
}

// If a speed rounds to a time, and that time to a speed, the second speed rounds to the same time.
proof fn rounding_back_and_forth(twice: Int, speed: Int, time: Int, back: Int) {
  require speed >= 1 and time >= 1
  require (2 * time - 1) * speed <= twice < (2 * time + 1) * speed
  require (2 * back - 1) * time <= twice < (2 * back + 1) * time
  claim (2 * time - 1) * back <= twice < (2 * time + 1) * back
}

pub proof fn faster_is_never_longer(course: Track, slow: Speed, fast: Speed) {
  require slow <= fast
  claim course.lap_time(fast) <= course.lap_time(slow)
}

// The time of a lap at the speed that a coach would be shown for this one.
pub fn Track.as_shown(self, lap_time: LapTime) -> LapTime { @lap_time(@speed(lap_time)) }

// How far the team has gone after this many half laps, in whole metres.
pub fn Track.metres_after(self, halves: Int) -> Int { @metres * halves / (2 * @laps) }
