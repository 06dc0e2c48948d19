// Judges a plan's turns by the limits that the coach has set for each rider.
import ./forecast { Situation }
import ./line { RiderId }
import ./rotation { Rotation }

// A turn that's too short or too long, at its whole length.
pub data Breach { rider: RiderId, halves: Int }

// Who is at the front once this many half laps of a plan have been ridden.
spec fn leader_after(turns: Rotation, halves: Int) -> RiderId {
  if 1 <= halves <= turns.halves.size {
    turns.halves[halves - 1].line.order[0]
  } else {
    turns.start.order[0]
  }
}

// For how many half laps they've then been there without a break.
spec fn spell_after(now: Situation, turns: Rotation, halves: Int) -> Int {
  if halves <= 0 { return now.led }
  if leader_after(turns, halves) != leader_after(turns, halves - 1) { return 1 }
  spell_after(now, turns, halves - 1) + 1
}

// In half lap number `at`, nobody gives way before their shortest, or leads beyond their longest.
spec fn are_kept_at(now: Situation, turns: Rotation, at: Int) -> Bool {
  was = leader_after(turns, at)
  leader = leader_after(turns, at + 1)
  (leader == was or spell_after(now, turns, at) >= (now.riders[was].limit?.shortest else 0))
    and (if now.riders[leader].limit is some(limit) {
      spell_after(now, turns, at + 1) <= limit.longest
    } else {
      true
    })
}

// **Limits.** This goes half a lap at a time, by who is at the front, and shares nothing with the
// code below.
pub spec fn are_kept(now: Situation, turns: Rotation) -> Bool {
  every at in 0..turns.halves.size { are_kept_at(now, turns, at) }
}

pub fn breaches(now: Situation, turns: Rotation) -> List<Breach> {
  claim result.is_empty() == are_kept(now, turns)

  var found = List<Breach>(), leader = turns.start.leader(), led: Int = now.led
  for at, half in turns.halves {
    invariant leader == leader_after(turns, at) and led == spell_after(now, turns, at)
    invariant (every done in 0..at { are_kept_at(now, turns, done) })
      == (found.is_empty() and (at == 0 or now.riders[leader].may_lead_for(led)))

    if half.change is not :stay {
      // What has been ridden is a fact, so a leader who changes at once can't have led too long.
      is_too_long = at > 0 and not now.riders[leader].may_lead_for(led)
      if is_too_long or not now.riders[leader].may_give_way_after(led) {
        found.push(Breach { rider: leader, halves: led })
      }

      leader = half.line.leader()
      led = 0
    }

    led += 1
  }

  // The finish may cut the last turn short.
  if not turns.halves.is_empty() and not now.riders[leader].may_lead_for(led) {
    found.push(Breach { rider: leader, halves: led })
  }

  found
}

pub fn allow(now: Situation, turns: Rotation) -> Bool {
  claim result == are_kept(now, turns)

  breaches(now, turns).is_empty()
}

// The same changeovers where the limits allow them. Otherwise the leader stays on until their
// shortest, or swings off at their longest. So there are always turns within the limits.
pub fn mended(now: Situation, turns: Rotation) -> Rotation {
  require turns.start.has_led or now.led == 0
  claim result.start == turns.start and result.halves.size == turns.halves.size
  claim are_kept(now, result)
  claim if are_kept(now, turns) { result == turns }

  if allow(now, turns) { return turns }
  var kept = Rotation(copy turns.start), led: Int = now.led
  for at, half in turns.halves {
    invariant kept.start == turns.start and kept.halves.size == at
    invariant led == spell_after(now, kept, at) and (kept.last_line().has_led or led == 0)
    invariant are_kept(now, kept)  // A leader can always either stay on or swing off.

    spec before = kept
    leader = now.riders[kept.last_line().leader()]
    prove leader.may_give_way_after(led) or leader.may_lead_for(led + 1)
    has_changed = if leader.may_give_way_after(led) and half.change is not :stay {
      kept.push(half.change) or kept.push(:swing)
    } else {
      not leader.may_lead_for(led + 1) and kept.push(:swing)
    }

    if not has_changed { _ = kept.push(:stay) }
    led = if has_changed { 1 } else { led + 1 }
    prove every done in 0..=at {
      spell_after(now, kept, done) == spell_after(now, before, done)
    }

    prove leader_after(kept, at) == before.last_line().leader()
    prove has_changed == (leader_after(kept, at + 1) != leader_after(kept, at))
    prove if has_changed {
      spell_after(now, kept, at) >= (leader.limit?.shortest else 0)
    }
  }

  kept
}

// What's left of turns within the limits is still within them, once their first lap has been
// ridden.
pub proof fn are_kept_a_lap_on(now: Situation, turns: Rotation, later: Situation, rest: Rotation) {
  require are_kept(now, turns) and turns.halves.size >= 2
  require rest.start == turns.halves[1].line and rest.halves == turns.halves[2..]
  require later.riders == now.riders and later.led == spell_after(now, turns, 2)
  claim are_kept(later, rest)

  prove every halves in 0..=rest.halves.size {
    spell_after(later, rest, halves) == spell_after(now, turns, halves + 2)
  }
}
