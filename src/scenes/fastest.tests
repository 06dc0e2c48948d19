// FASTEST.
import server/scenarios
import ../main { with_server }
import ./coach { ask, lines_of, run, send_at_once }
import ./setups {
  enter_team, even_turns, with_limited_draft, with_limited_trial_after_lap_1, with_short_trial,
  with_team,
}

with scenarios

// Checks the pace and the time in a reply to FASTEST, and that everyone is left `spare` kJ.
fn expect_fastest(reply: Str, pace: Str, time: Str, spare: F64 = 0.0) {
  expect lines_of(reply, "pace") == [pace] and lines_of(reply, "finish")[0].starts_with("{time} ")
  for word in ["runs-out", "breaks-limit", "revised"] { expect lines_of(reply, word).is_empty() }
  for low in lines_of(reply, "lowest")[0].trim_suffix(" kJ").words() {
    expect low.cut(':').1?.to_float() is some(left) and left >= spare
  }
}

test "FASTEST finds the same pace from a slower draft and from a faster one" {
  with_team(() => {
    run(["PACE final 43 {each(59, 66)}", "TURNS final {even_turns}"])
    expect_fastest(ask("FASTEST final"), "43{" 62.28".repeat(15)}", "3:57.695")
    run(["APPROVE final"])
  })
}

test "FASTEST stays within the limits, and leaves what that request asks for" {
  with_limited_draft(() => {
    expect_fastest(ask("FASTEST final"), "43{" 62.07".repeat(15)}", "3:58.430")
    expect_fastest(ask("FASTEST final 2"), "43{" 61.46".repeat(15)}", "4:00.590", spare: 2.0)
    run(["APPROVE final"])
    before = ask("SHOW final")
    for spare in ["19.5", "20.01", "100"] {
      expect ask("FASTEST final {spare}").starts_with("ERR reserve ")
    }

    for spare in ["101", "100.01", "-0.01", "1.001", "1 2"] {
      expect ask("FASTEST final {spare}").starts_with("ERR usage ")
    }

    expect ask("SHOW final") == before
    expect_fastest(ask("FASTEST final"), "43{" 62.07".repeat(15)}", "3:58.430")
  })
}

test "FASTEST keeps the shape of the schedule" {
  with_limited_draft(() => {
    run(["PACE final 43 66 66 64"])
    expect_fastest(ask("FASTEST final"), "43 63.72 63.72{" 61.72".repeat(13)}", "3:58.744")
  })
}

test "FASTEST withdraws the approval only if it changes the plan" {
  with_limited_draft(() => {
    run(["APPROVE final"])
    expect lines_of(ask("FASTEST final"), "status") == ["draft"]
    approved = ask("APPROVE final")
    expect ask("FASTEST final") == approved
    run(["REMOVE final di"])
    expect ask("FASTEST final") == "ERR incomplete enter four riders first"
  })
}

test "in a trial, FASTEST changes every lap that's left, and counts the leader's turn so far" {
  with_limited_trial_after_lap_1(() => {
    run(["LAP final 2 15.254", "DROP final bo"])
    reply = ask("FASTEST final")
    expect_fastest(reply, "60.48{" 60.48".repeat(13)}", "4:04.518")
    expect lines_of(reply, "status") == ["approved, riding lap 3"]
    first = lines_of(reply, "turns")[0].words().list()[0]
    expect first == "ann:0.5" or first.starts_with("cy:")
  })
}

test "FASTEST is refused if a remaining rider has too little now, though they could recover" {
  with_short_trial(() => {
    run(["LAP final 1 14 ann:1"])
    expect lines_of(ask("CHART final"), "chart")[2].words().list()[3..]
      == ["9.67", "9.39", "8.96", "6.12"]
    expect ask("FASTEST final 6.13").starts_with("ERR reserve ")
    run(["FASTEST final 6.12", "DROP final di", "FASTEST final 8.96"])
  })
}

test "FASTEST stops at 10 or 100 km/h, and never changes the race's first lap" {
  with_server(() => {
    run(["NEW final 750 3", "NEW one 250 1"])
    for name in ["ann", "bo", "cy", "di"] {
      run(["RIDER final {name} 1000 100 30 0.1", "RIDER one {name} 400 20"])
    }

    run(["PACE final 20 60 50", "APPROVE final", "START final"])
    expect lines_of(ask("FASTEST final"), "pace") == ["20 100 90"]
    expect lines_of(ask("FASTEST one"), "pace") == ["50"]
    run(["PACE one 100"])
    expect ask("FASTEST one").starts_with("ERR reserve ")

    run(["CLONE final weak", "PACE weak 10 100 10.5"])
    for name in ["ann", "bo", "cy", "di"] { run(["RIDER weak {name} 400 20 85 0.2"]) }
    expect ask("FASTEST weak").starts_with("ERR reserve ")
  })
}

test "FASTEST doesn't undo a limit that another coach sets meanwhile" {
  with_server(() => {
    run(["NEW final 500 2"])
    enter_team()
    _ = send_at_once(["FASTEST final", "LIMIT final ann 2 2"])
    shown = ask("SHOW final")
    expect lines_of(shown, "limit") == ["ann 2 2"] and lines_of(shown, "pace") != ["50 50"]
  })
}
