// When LAP and DROP keep the coach's turns, and when they revise them.
import server/scenarios
import ./coach { ask, lines_of, run }
import ./setups {
  ride_on_schedule, turns_without_ann, with_full_trial_after_lap_1, with_full_trial_after_lap_2,
  with_limited_trial_after_lap_1, with_short_trial, with_stretched_team,
}

with scenarios

// ## After a lap

test "a fast lap with an early changeover keeps the turns, though better ones are on offer" {
  with_full_trial_after_lap_1(_ => {
    reply = ask("LAP final 2 14.5 bo:1")
    expect lines_of(reply, "turns") == ["bo:2 cy:2 di:2 ann:2 bo:2 cy:2 di:2"]
    expect lines_of(reply, "status") == ["approved, riding lap 3"]
    expect lines_of(reply, "revised").is_empty()
    suggestion = ask("SUGGEST final")
    expect lines_of(suggestion, "turns") != lines_of(reply, "turns")
    expect lines_of(suggestion, "gain")[0].ends_with(" kJ in the lowest reserve")
    expect lines_of(ask("ADOPT final"), "turns") == lines_of(suggestion, "turns")
  })
}

test "a lap revises turns that no longer hold, and says from which lap" {
  with_full_trial_after_lap_1(_ => {
    expect lines_of(ask("PACE final 60.5"), "runs-out")[0].starts_with("di ")
    reply = ask("LAP final 2 14.876")
    expect lines_of(reply, "turns") == ["bo:3 cy:3.5 di:1.5 ann:3 out bo:1 cy:2"]
    expect reply.ends_with("\nrevised from lap 5\nstatus approved, riding lap 3\nOK")
    expect lines_of(ask("SHOW final"), "revised").is_empty()
  })
}

test "an uneven team that's taken to its limit in a trial gets a revision that holds" {
  with_stretched_team((pace, first_lap) => {
    run(["APPROVE final", "START final", "PACE final {pace}"])
    expect lines_of(ask("LAP final 1 20.93 {first_lap}"), "status") == ["approved, riding lap 2"]
  })
}

test "a lap revises turns that would now keep the leader on for too long" {
  with_limited_trial_after_lap_1(() => {
    reply = ask("LAP final 2 14.5 bo:1")
    first = lines_of(reply, "turns")[0].words().list()[0]
    expect first is "bo:0.5" | "bo:1" or not first.starts_with("bo:")
    expect lines_of(reply, "breaks-limit").is_empty() and lines_of(reply, "revised").size == 1
    expect lines_of(reply, "status") == ["approved, riding lap 3"]
  })
}

test "a tighter limit leaves a trial's turns alone, until a lap revises them" {
  with_limited_trial_after_lap_1(() => {
    ride_on_schedule(2)
    limited = ask("LIMIT final cy 1 1.5")
    expect lines_of(limited, "turns") == ["bo:2 cy:2 di:2 ann:2 bo:2 cy:2 di:2"]
    expect lines_of(limited, "breaks-limit") == ["cy:2 cy:2"]
    expect lines_of(limited, "status") == ["unapproved, riding lap 3"]

    reply = ask("LAP final 3 15.254")
    expect lines_of(reply, "breaks-limit").is_empty() and lines_of(reply, "revised").size == 1
    expect lines_of(reply, "status") == ["approved, riding lap 4"]
  })
}

// ## After a drop

test "losing a rider who has no turn left keeps the turns, and the trial" {
  with_full_trial_after_lap_1(_ => {
    ride_on_schedule(12)
    reply = ask("DROP final ann")
    expect lines_of(reply, "status") == ["approved, riding lap 13"]
    expect lines_of(reply, "turns") == ["cy:2 di:2"]
    expect lines_of(reply, "finish") == ["4:09.740 with 3 riders, timed on cy"]
    expect lines_of(reply, "revised").is_empty()
  })
}

test "losing the rider whose turn is next revises the turns, and says so" {
  with_full_trial_after_lap_1(_ => {
    ride_on_schedule(2)
    reply = ask("DROP final bo")
    expect not lines_of(reply, "turns")[0].contains("bo")
    expect reply.ends_with("\nrevised from lap 3\nstatus approved, riding lap 3\nOK")
  })
}

// ## With a planned pull-out

test "a planned pull-out is called off when someone else drops first" {
  with_short_trial(() => {
    reply = ask("TURNS final ann:1 out bo:3")
    expect lines_of(reply, "finish")[0].contains("with 3 riders")
    expect not lines_of(ask("DROP final di"), "turns")[0].contains("out")
  })
}

test "calling off a pull-out is a revision, even if the leaders stay the same" {
  with_short_trial(() => {
    run(["TURNS final ann:3.5 out bo:0.5", "LAP final 1 21", "LAP final 2 16", "LAP final 3 16"])
    run(["PACE final 30"])
    reply = ask("DROP final di")
    expect lines_of(reply, "turns") == ["ann:0.5 bo:0.5"]
    expect lines_of(reply, "revised") == ["from lap 4"]
  })
}

test "reporting a planned exit by DROP keeps the turns" {
  with_full_trial_after_lap_2(() => {
    run(["TURNS final out {turns_without_ann}"])
    reply = ask("DROP final ann")
    expect lines_of(reply, "turns") == [turns_without_ann]
    expect lines_of(reply, "lowest") == ["bo:4.20 cy:7.37 di:8.75 kJ"]
    expect lines_of(reply, "status") == ["approved, riding lap 3"]
    expect lines_of(reply, "revised").is_empty()
  })
}

test "after a planned exit, turns that break a limit are revised from where a leader changes" {
  with_full_trial_after_lap_2(() => {
    run(["TURNS final out {turns_without_ann}", "LIMIT final bo 0.5 2.5"])
    reply = ask("DROP final ann")
    expect lines_of(reply, "turns") == ["bo:2.5 cy:5.5 di:2 bo:2.5 cy:1 di:0.5"]
    expect lines_of(reply, "breaks-limit").is_empty()
    expect lines_of(reply, "revised") == ["from lap 5"]
  })
}

test "a rider who pulls out half a lap early leaves the turns as they were" {
  with_full_trial_after_lap_2(() => {
    later_turns = "bo:2.5 cy:3.5 di:1.5 bo:2.5 cy:3"
    run(["TURNS final ann:1 out {later_turns}"])
    reply = ask("LAP final 3 15.254 ann:0.5 out bo:0.5")
    expect lines_of(reply, "turns") == [later_turns]
    expect lines_of(reply, "lowest") == ["bo:5.76 cy:6.95 di:9.78 kJ"]
    expect lines_of(reply, "revised").is_empty()
    expect lines_of(ask("UNDO final 3"), "turns") == ["ann:1 out {later_turns}"]
  })
}
