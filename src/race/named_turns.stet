// Turns the names that a coach types into a rotation.
part of race

// A turn as the coach writes it.
pub data NamedTurn { rider: Name, halves: HalfLaps, after_pull_out: Bool }

// Lays the turns out over this many laps, from where the team is now.
fn Race.lay_out(self, named: [NamedTurn], laps: Size) -> Rotation {
  claim if succeeds {
    result.start == @plan.rotation.start and result.halves.size == 2 * laps
  }

  claim succeeds == @can_ride(named, laps)
  claim if succeeds { is_as_typed(result, @riders, named) }

  var turns = List<Turn>()
  for at, turn in named {
    invariant turns == numbered(@riders, named[..at]) and are_on_team(@riders, named[..at])

    turns.push(Turn {
      rider: @rider_id(turn.rider),
      halves: turn.halves,
      after_pull_out: turn.after_pull_out,
    })
  }

  rotation.of_turns(@plan.rotation.start, turns, 2 * laps) catch bad {
    fail match bad {
      :wrong_distance(halves) =>
        Refusal(:distance, "the turns add up to {track.laps_text(halves)} laps, not {laps}")
      :out_of_order(turn, expected) =>
        Refusal(:rotation, "turn {turn + 1} belongs to {@riders[expected].name}")
      :too_few_riders => Refusal(:rotation, "three riders have to finish")
    }
  }
}

// Whether these turns cover that many laps, in order, from where the team is now.
spec fn Race.can_ride(self, named: [NamedTurn], laps: Int) -> Bool {
  turns = numbered(@riders, named)
  are_on_team(@riders, named)
    and turns.sum(turn => turn.halves) == 2 * laps
    and rotation.are_in_order(@plan.rotation.start, turns)
}

// Whether a rotation has just the leaders and pull-outs that the coach named.
spec fn is_as_typed(led: Rotation, riders: [Rider], named: [NamedTurn]) -> Bool {
  are_on_team(riders, named)
    and rotation.leads(led.halves) == rotation.written_out(numbered(riders, named))
}

spec fn are_on_team(riders: [Rider], named: [NamedTurn]) -> Bool {
  every turn in named { riders.any(rider => rider.name == turn.rider) }
}

// The same turns, with each rider's position in `riders` for their name.
spec fn numbered(riders: [Rider], named: [NamedTurn]) -> [Turn] {
  named.map(turn => Turn {
    rider: min(riders.find_where(rider => rider.name == turn.rider) else 0, team_size - 1),
    halves: turn.halves,
    after_pull_out: turn.after_pull_out,
  })
}
