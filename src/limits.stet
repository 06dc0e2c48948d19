// Judges a plan's turns by the limits that the coach has set for each rider.
import ./forecast { Situation }
import ./line { RiderId }
import ./rotation { Rotation }

// A turn that's too short or too long, at its whole length.
pub data Breach { rider: RiderId, halves: Int }

// Who is at the front once this many half laps of a plan have been ridden.
spec fn leader_after(turns: Rotation, halves: Int) -> RiderId {
  if 1 <= halves <= turns.halves.size {
    turns.halves[halves - 1].line.order[0]
  } else {
    turns.start.order[0]
  }
}

// For how many half laps they've then been there without a break.
spec fn spell_after(now: Situation, turns: Rotation, halves: Int) -> Int {
  if halves <= 0 { return now.led }
  if leader_after(turns, halves) != leader_after(turns, halves - 1) { return 1 }
  spell_after(now, turns, halves - 1) + 1
}

// In half lap number `at`, nobody gives way before their shortest, or leads beyond their longest.
spec fn are_kept_at(now: Situation, turns: Rotation, at: Int) -> Bool {
  was = leader_after(turns, at)
  leader = leader_after(turns, at + 1)
  (leader == was or spell_after(now, turns, at) >= (now.riders[was].limit?.shortest else 0))
    and (if now.riders[leader].limit is some(limit) {
      spell_after(now, turns, at + 1) <= limit.longest
    } else {
      true
    })
}

// **Limits.** This goes half a lap at a time, by who is at the front, and shares nothing with the
// code below.
pub spec fn are_kept(now: Situation, turns: Rotation) -> Bool {
  every at in 0..turns.halves.size { are_kept_at(now, turns, at) }
}

pub fn breaches(now: Situation, turns: Rotation) -> List<Breach> {
  claim result.is_empty() == are_kept(now, turns)

  var found = List<Breach>(), leader = turns.start.leader(), led: Int = now.led
  for at, half in turns.halves {
    if half.change is not :stay {
      // What has been ridden is a fact, so a leader who changes at once can't have led too long.
      is_too_long = at > 0 and not now.riders[leader].may_lead_for(led)
      if is_too_long or not now.riders[leader].may_give_way_after(led) {
        found.push(Breach { rider: leader, halves: led })
      }

      leader = half.line.leader()
      led = 0
    }

    led += 1
  }

  // The finish may cut the last turn short.
  if not turns.halves.is_empty() and not now.riders[leader].may_lead_for(led) {
    found.push(Breach { rider: leader, halves: led })
  }

  found
}

pub fn allow(now: Situation, turns: Rotation) -> Bool {
  claim result == are_kept(now, turns)

  breaches(now, turns).is_empty()
}

// The same changeovers where the limits allow them. Otherwise the leader stays on until their
// shortest, or swings off at their longest. So there are always turns within the limits.
pub fn mended(now: Situation, turns: Rotation) -> Rotation {
  require turns.start.has_led or now.led == 0
  claim result.start == turns.start and result.halves.size == turns.halves.size
  claim are_kept(now, result)

  if allow(now, turns) { return turns }
  var kept = Rotation(copy turns.start), led: Int = now.led
  for half in turns.halves {
    leader = now.riders[kept.last_line().leader()]
    has_changed = if leader.may_give_way_after(led) and half.change is not :stay {
      kept.push(half.change) or kept.push(:swing)
    } else {
      not leader.may_lead_for(led + 1) and kept.push(:swing)
    }

    if not has_changed { _ = kept.push(:stay) }
    led = if has_changed { 1 } else { led + 1 }
  }

  kept
}
