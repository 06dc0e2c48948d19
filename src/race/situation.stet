// Where the laps that were ridden have left the team, which is what a plan is judged from.
part of race

// The team as it begins the plan.
pub fn Race.situation(self) -> Situation {
  require @has_team()
  claim result.track == @track and result.riders[..] == @riders

  // The first lap is from a standing start, with full reserves. Each later one goes on from the
  // time and the reserves of the lap before it.
  claim if @ridden.is_empty() {
    result.last_lap is none
      and every id in 0..team_size { result.reserves[id] == 1_000 * @riders[id].reserve }
  } else {
    lap = @ridden[@ridden.size - 1]
    result.last_lap == lap.time
      and every id in 0..team_size { result.reserves[id] == max(lap.reserves[1][id], 0) }
  }

  claim result.led == led_at_end(@ridden, @plan.rotation.start.order[0])

  riders = [@riders[0], @riders[1], @riders[2], @riders[3]]
  var reserves = [0; team_size]
  for id, rider in riders {
    reserves[id] = match @ridden.last() {
      none => effort.full_reserve(rider)

      // A rider who did more than the model allows evidently had it in them, but has nothing left.
      some(lap) => max(lap.reserves[1][id], 0)
    }
  }

  Situation { track: @track, riders, reserves, last_lap: @ridden.last()?.time, led: @led_so_far() }
}

// How many of the last half laps this rider led, without a break.
spec fn led_at_end(ridden: [Lap], id: RiderId) -> Int {
  lap = ridden.last() else return 0
  if lap.rotation.halves[1].line.order[0] != id { return 0 }
  if lap.rotation.halves[0].line.order[0] != id { return 1 }
  led_at_end(ridden[..ridden.size - 1], id) + 2
}

fn Race.led_so_far(self) -> Size {
  leader = @plan.rotation.start.leader()
  var led = 0
  for lap in @ridden {
    for half in lap.rotation.halves {
      led = if half.line.leader() == leader { led + 1 } else { 0 }
    }
  }

  led
}

spec fn Race.is_within_limits(self) -> Bool {
  @riders.size == 4 and limits.are_kept(@situation(), @plan.rotation)
}
