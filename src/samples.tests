// A team and plans that several modules' tests share.
import ./forecast { Plan, Situation }
import ./line
import ./race { Race }
import ./rider { Entry, Rider }
import ./rotation { Turn }
import ./track { LapTime, Track }

pub const riders: [Rider; 4] = [
  Rider { name: "ann", power: 380, reserve: 28_000 },
  Rider { name: "bo", power: 400, reserve: 24_000 },
  Rider { name: "cy", power: 430, reserve: 22_000 },
  Rider { name: "di", power: 370, reserve: 20_000 },
]

pub fn entry(of: Rider) -> Entry {
  Entry {
    name: of.name,
    power: of.power,
    reserve: of.reserve,
    mass: of.mass,
    drag_area: of.drag_area,
  }
}

// A trial of three laps that has just started, with a new race's pace and turns.
pub fn short_trial() -> Race {
  var race = Race(Track { metres: 750, laps: 3 })
  for rider in riders { race.enter_rider(entry(rider)) }
  race.approve()
  race.start()
  race
}

pub fn at_start(laps: track.Laps) -> Situation {
  Situation {
    track: Track { metres: 250 * laps, laps },
    riders,
    reserves: [28_000_000, 24_000_000, 22_000_000, 20_000_000],
    last_lap: none,
  }
}

// A standing lap of 21 s, and then steady laps.
pub fn pace(laps: track.Laps, flying: LapTime) -> List<LapTime> {
  List.filled_by(laps, lap => if lap == 0 { 21_000 } else { flying })
}

// The four riders take turns of these many half laps.
pub fn plan(take times: List<LapTime>, lengths: [rotation.HalfLaps]) -> Plan {
  turns = List.filled_by(lengths.size, i => Turn { rider: i % 4, halves: lengths[i] })
  laid_out = rotation.of_turns(line.starting(), turns, 2 * times.size) catch _ {
    panic("the sample's turns don't fit")
  }

  Plan { pace: times, rotation: laid_out }
}
