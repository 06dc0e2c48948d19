// These tests run the real main on a simulated network, disk and clock.
import server/scenarios { power_loss, start, write_bytes }
import ./scenes/coach {
  ask, chart_after, lines_of, run, send, send_at_once, show_and_chart, status,
}
import ./scenes/setups {
  even_turns, lap_2_reply, ride_on_schedule, turns_without_ann, with_full_trial_after_lap_1,
  with_full_trial_after_lap_2, with_limited_trial_after_lap_1, with_short_trial,
  with_stretched_team, with_team,
}

with scenarios

pub fn with_server(scenario: fn()) { scenarios.run(main, settings: ["--port", "8090"], scenario) }

test "bad arguments are explained, and the connection stays open" {
  with_server(() => {
    expect ask("NEW") == "ERR usage NEW race [metres laps]"
    expect ask("NEW é") == "ERR usage a name is up to 24 of a-z, 0-9, - and _"
    for track in ["4000 0", "4100 41", "1599 16", "8001 16", "-4000 16", "x y"] {
      expect ask("NEW a {track}") == "ERR usage a race is 1 to 40 laps of 100 to 500 m"
    }

    expect ask("\n  \r\nNEW a 1600 16\r") == "OK"
  })
}

test "a first line that isn't a command closes the connection, and the lines after it aren't run" {
  with_server(() => {
    reply = write_bytes("stranger", "HELLO\nNEW final\n", 1s)
    expect reply.bytes().starts_with("ERR unknown ") and reply.is_closed()
    expect ask("NEW final") == "OK"
  })
}

table Typed  | line: Str     | reply_start: Str {
  accepted   | "LIST"        | "OK"
  blank      | " "           | ""
  misused    | "LAP final"   | "ERR usage "
  misnamed   | "SHOW nobody" | "ERR missing "
  misspelled | "LSIT"        | "ERR unknown "
  foreign    | "*1 é"        | "ERR unknown "
}

test "once a connection has had an OK, no slip closes it" (session: [Typed; 5]) {
  with_server(() => {
    expect send("other", "LIST") == "OK"
    var has_had_ok = false
    for typed in session {
      reply = write_bytes("coach", "{typed.line}\n", 1s)
      expect reply.bytes().starts_with(typed.reply_start)
      expect reply.is_closed() == (typed is :misspelled | :foreign and not has_had_ok)
      expect reply.bytes().contains("connect again") == reply.is_closed()
      if reply.is_closed() { return }
      if typed is :accepted { has_had_ok = true }
    }
  })
}

test "a line that's too long closes the connection" {
  with_server(() => {
    reply = write_bytes("coach", "NEW {"a".repeat(5_000)}\n", 1s)
    expect reply.bytes() == "ERR usage a line is at most 4096 bytes\n" and reply.is_closed()
  })
}

test "a connection is closed after four hours of silence, and not before" {
  with_server(() => {
    expect ask("LIST") == "OK"
    expect not write_bytes("coach", "", 239m).is_closed()
    expect write_bytes("coach", "", 2m).is_closed()
  })
}

test "an uneven team that's taken to its limit in a trial gets a revision that holds" {
  with_stretched_team((pace, first_lap) => {
    run(["APPROVE final", "START final", "PACE final {pace}"])
    expect lines_of(ask("LAP final 1 20.93 {first_lap}"), "status") == ["approved, riding lap 2"]
  })
}

test "a trial fixes each lap, and ends with the third rider's time" {
  with_short_trial(() => {
    expect lines_of(ask("LAP final 1 21.5"), "status") == ["approved, riding lap 2"]
    expect lines_of(ask("LAP final 2 15.25 ann:0.5 bo:0.5"), "finish")[0].starts_with("1:06.750 ")
    run(["LAP final 3 15 cy:0.5 di:0.5"])
    expect ask("LAP final 4 14.901 out ann:1")
      == "finish 1:06.651 with 3 riders, timed on cy\nstatus finished\nOK"
    expect lines_of(ask("SHOW final"), "lap") == [
      "1 21.500 ann:1",
      "2 15.250 ann:0.5 bo:0.5",
      "3 15.000 cy:0.5 di:0.5",
      "4 14.901 out ann:1",
    ]
    expect lines_of(ask("CHART final"), "chart")[8].words().list()[..3] == ["1000", "60.40", "ann"]
    for request in [
      "LAP final 5 15", "PACE final 60", "TURNS final ann:1", "ADOPT final", "SUGGEST final",
      "FASTEST final",
    ] {
      expect ask(request) == "ERR stage the trial is over"
    }
  })
}

test "a lap is refused if it's repeated, skipped, impossible or out of order" {
  with_short_trial(() => {
    run(["LAP final 1 21"])
    before = ask("SHOW final")
    for (lap, reply) in [
      ("1 21", "lap the next lap is 2"),
      ("3 15", "lap the next lap is 2"),
      ("2 8.999", "usage a lap is ridden at 10 to 100 km/h"),
      ("2 90.001", "usage a lap is ridden at 10 to 100 km/h"),
      ("2 -15", "usage a lap is ridden at 10 to 100 km/h"),
      ("2 15.0001", "usage a time is in seconds, to three places"),
      ("2 15 cy:1", "rotation turn 1 belongs to bo"),
      ("2 15 ann:0.5", "distance the turns add up to 0.5 laps, not 1"),
    ] {
      expect ask("LAP final {lap}") == "ERR {reply}"
    }

    for request in [
      "RIDER final ann 900 90",
      "REMOVE final di",
      "ORDER final bo ann cy di",
      "APPROVE final",
      "START final",
    ] {
      expect ask(request) == "ERR stage the trial has started"
    }

    expect ask("SHOW final") == before
  })
}

test "a trial needs an approved plan" {
  with_team(() => {
    expect ask("START final") == "ERR stage APPROVE a plan first"
    run(["APPROVE final"])
    expect ask("LAP final 1 21") == "ERR stage START the trial first"
  })
}

test "a lap that empties a rider is accepted, and only a plan that spares them is approved" {
  with_short_trial(() => {
    run(["PACE final 90"])
    reply = ask("LAP final 1 10")
    expect lines_of(reply, "overdrawn").map(line => line.cut(' ').0) == ["ann", "bo", "cy", "di"]
    expect lines_of(reply, "status") == ["unapproved, riding lap 2"]
    expect lines_of(reply, "runs-out")[0].ends_with(" m")
    expect lines_of(ask("PACE final 45"), "status") == ["approved, riding lap 2"]
  })
}

test "when two timekeepers send the same lap, it's counted once" {
  with_short_trial(() => {
    replies = send_at_once(["LAP final 1 21", "LAP final 1 21"])
    expect replies.count(reply => reply == "ERR lap the next lap is 2") == 1
    expect lines_of(ask("SHOW final"), "lap") == ["1 21.000 ann:1"]
  })
}

test "whatever fails, a lap is saved with its revised plan or not at all, and a confirmed one is kept" {
  with_short_trial(() => {
    before = ask("SHOW final")
    reply = simulate(() => send("keeper", "LAP final 1 21 ann:0.5 bo:0.5"))
    after = send("reader", "SHOW final")
    if reply.ends_with("\nOK") {
      expect lines_of(reply, "revised") == ["from lap 2"]
      expect after.ends_with(reply.replace("revised from lap 2\n", ""))
    }

    expect after == before
      or (lines_of(after, "lap").size == 1 and lines_of(after, "pace") == ["60 60 60"])
  })
}

test "a dropped rider leaves the rotation for good" {
  with_short_trial(() => {
    run(["LAP final 1 21"])
    reply = ask("DROP final bo")
    expect not reply.contains("bo") and lines_of(reply, "status") == ["approved, riding lap 2"]
    expect ask("DROP final bo") == "ERR missing bo is already out"
    expect ask("TURNS final ann:1 bo:2") == "ERR rotation turn 2 belongs to cy"
    expect ask("LAP final 2 15 bo:1") == "ERR rotation turn 1 belongs to cy"
    expect ask("TURNS final ann:1 out cy:2") == "ERR rotation three riders have to finish"
    run(["TURNS final cy:1 di:1 ann:0.5 cy:0.5"])
    expect lines_of(ask("SHOW final"), "dropped") == ["bo at 250 m"]
  })
}

test "when the leader drops, the next rider has to take a turn" {
  with_short_trial(() => {
    run(["LAP final 1 21", "DROP final ann"])
    expect ask("TURNS final cy:3") == "ERR rotation turn 1 belongs to bo"
  })
}

test "a lap and a drop that are sent at once both count, in one order or the other" {
  with_short_trial(() => {
    lap_first = chart_after("a", ["LAP # 1 21", "DROP # ann"])
    drop_first = chart_after("b", ["DROP # ann", "LAP # 1 21"])
    replies = send_at_once(["LAP final 1 21", "DROP final ann"])
    expect replies.all(reply => reply.ends_with("\nOK"))
    expect [lap_first, drop_first].has(ask("CHART final"))
  })
}

test "after a power failure, a trial goes on from the same reserves, speed and order" {
  with_short_trial(() => {
    unbroken = chart_after("a", ["LAP # 1 19.5", "DROP # ann", "LAP # 2 14"])
    run(["LAP final 1 19.5", "DROP final ann"])
    power_loss()
    start([])
    expect send("later", "LAP final 2 14 cy:1") == "ERR rotation turn 1 belongs to bo"
    expect send("later", "LAP final 2 14").ends_with("\nOK")
    expect send("later", "CHART final") == unbroken
  })
}

test "a planned pull-out is called off when someone else drops first" {
  with_short_trial(() => {
    reply = ask("TURNS final ann:1 out bo:3")
    expect lines_of(reply, "finish")[0].contains("with 3 riders")
    expect not lines_of(ask("DROP final di"), "turns")[0].contains("out")
  })
}

test "losing a second rider ends the trial with no time" {
  with_short_trial(() => {
    run(["LAP final 1 21 ann:0.5 out bo:0.5"])
    expect ask("DROP final ann") == "ERR missing ann is already out"
    expect ask("DROP final cy abandon") == "status abandoned, with fewer than three riders\nOK"
    for request in ["LAP final 2 15", "DROP final di", "PACE final 50", "SUGGEST final"] {
      expect ask(request) == "ERR stage the trial is over"
    }

    expect lines_of(ask("CHART final"), "chart").size == 3
    expect lines_of(ask("SHOW final"), "finish").is_empty()
  })
}

test "a team that rides its approved turns is saved with them" {
  with_full_trial_after_lap_1(reply => {
    expect lines_of(reply, "turns") == ["ann:1 bo:2 cy:2 di:2 ann:2 bo:2 cy:2 di:2"]
    expect lines_of(reply, "lowest") == ["ann:11.48 bo:9.31 cy:12.26 di:3.47 kJ"]
    expect lines_of(reply, "revised").is_empty()
    ride_on_schedule(16)
    shown = ask("SHOW final")
    expect lines_of(shown, "lap").map(lap => lap.words().list()[2..].join(" "))
      == List.filled_by(16, lap => "{["ann", "bo", "cy", "di"][lap / 2 % 4]}:1")
    expect lines_of(shown, "finish") == ["4:09.740 with 4 riders, timed on bo"]
  })
}

test "losing a rider who has no turn left keeps the turns, and the trial" {
  with_full_trial_after_lap_1(_ => {
    ride_on_schedule(12)
    reply = ask("DROP final ann")
    expect lines_of(reply, "status") == ["approved, riding lap 13"]
    expect lines_of(reply, "turns") == ["cy:2 di:2"]
    expect lines_of(reply, "finish") == ["4:09.740 with 3 riders, timed on cy"]
    expect lines_of(reply, "revised").is_empty()
  })
}

test "a fast lap with an early changeover keeps the turns, though better ones are on offer" {
  with_full_trial_after_lap_1(_ => {
    reply = ask("LAP final 2 14.5 bo:1")
    expect lines_of(reply, "turns") == ["bo:2 cy:2 di:2 ann:2 bo:2 cy:2 di:2"]
    expect lines_of(reply, "status") == ["approved, riding lap 3"]
    expect lines_of(reply, "revised").is_empty()
    suggestion = ask("SUGGEST final")
    expect lines_of(suggestion, "turns") != lines_of(reply, "turns")
    expect lines_of(suggestion, "gain")[0].ends_with(" kJ in the lowest reserve")
    expect lines_of(ask("ADOPT final"), "turns") == lines_of(suggestion, "turns")
  })
}

test "a lap revises turns that no longer hold, and says from which lap" {
  with_full_trial_after_lap_1(_ => {
    expect lines_of(ask("PACE final 60.5"), "runs-out")[0].starts_with("di ")
    reply = ask("LAP final 2 14.876")
    expect lines_of(reply, "turns") == ["bo:3 cy:3.5 di:1.5 ann:3 out bo:1 cy:2"]
    expect reply.ends_with("\nrevised from lap 5\nstatus approved, riding lap 3\nOK")
    expect lines_of(ask("SHOW final"), "revised").is_empty()
  })
}

test "losing the rider whose turn is next revises the turns, and says so" {
  with_full_trial_after_lap_1(_ => {
    ride_on_schedule(2)
    reply = ask("DROP final bo")
    expect not lines_of(reply, "turns")[0].contains("bo")
    expect reply.ends_with("\nrevised from lap 3\nstatus approved, riding lap 3\nOK")
  })
}

test "calling off a pull-out is a revision, even if the leaders stay the same" {
  with_short_trial(() => {
    run(["TURNS final ann:3.5 out bo:0.5", "LAP final 1 21", "LAP final 2 16", "LAP final 3 16"])
    run(["PACE final 30"])
    reply = ask("DROP final di")
    expect lines_of(reply, "turns") == ["ann:0.5 bo:0.5"]
    expect lines_of(reply, "revised") == ["from lap 4"]
  })
}

test "a lap revises turns that would now keep the leader on for too long" {
  with_limited_trial_after_lap_1(() => {
    reply = ask("LAP final 2 14.5 bo:1")
    first = lines_of(reply, "turns")[0].words().list()[0]
    expect first is "bo:0.5" | "bo:1" or not first.starts_with("bo:")
    expect lines_of(reply, "breaks-limit").is_empty() and lines_of(reply, "revised").size == 1
    expect lines_of(reply, "status") == ["approved, riding lap 3"]
  })
}

test "a tighter limit leaves a trial's turns alone, until a lap revises them" {
  with_limited_trial_after_lap_1(() => {
    ride_on_schedule(2)
    limited = ask("LIMIT final cy 1 1.5")
    expect lines_of(limited, "turns") == ["bo:2 cy:2 di:2 ann:2 bo:2 cy:2 di:2"]
    expect lines_of(limited, "breaks-limit") == ["cy:2 cy:2"]
    expect lines_of(limited, "status") == ["unapproved, riding lap 3"]

    reply = ask("LAP final 3 15.254")
    expect lines_of(reply, "breaks-limit").is_empty() and lines_of(reply, "revised").size == 1
    expect lines_of(reply, "status") == ["approved, riding lap 4"]
  })
}

test "a leader who is dropped under their shortest breaks nothing" {
  with_limited_trial_after_lap_1(() => {
    reply = ask("DROP final ann")
    expect lines_of(reply, "turns")[0].starts_with("bo:")
    expect lines_of(reply, "breaks-limit").is_empty()
  })
}

test "a mistyped lap is taken back with its revision, and entered again" {
  with_full_trial_after_lap_2(() => {
    before = show_and_chart()
    expect lines_of(ask("LAP final 3 12.5"), "revised").size == 1
    expect ask("UNDO final 3") == lap_2_reply
    expect lines_of(ask("SHOW final"), "lap") == ["1 20.930 ann:1", "2 15.254 ann:1"]
    expect show_and_chart() == before

    reply = ask("LAP final 3 15.2")
    expect lines_of(reply, "turns") == ["bo:1 cy:2 di:2 ann:2 bo:2 cy:2 di:2"]
    expect lines_of(reply, "lowest") == ["bo:9.25 cy:12.25 di:3.46 ann:11.42 kJ"]
    expect lines_of(reply, "finish")[0].starts_with("4:09.686 ")
    expect lines_of(reply, "revised").is_empty()
  })
}

test "a lap that's taken back can be entered with other turns" {
  with_full_trial_after_lap_2(() => {
    run(["LAP final 3 15.254 {each("", "out bo:1")}"])
    expect ask("UNDO final 3") == lap_2_reply
    expect lines_of(ask("LAP final 3 15.254 ann:0.5 bo:0.5"), "lowest")
      == ["bo:10.34 cy:12.31 di:3.47 ann:10.04 kJ"]
  })
}

test "laps are taken back after a power failure, each just once" {
  with_full_trial_after_lap_2(() => {
    run(["LAP final 3 51.2"])
    after_lap_3 = ask("SHOW final")
    run(["LAP final 4 15.254"])
    power_loss()
    start([])
    expect send("later", "UNDO final 4").ends_with("\nOK")
    expect send("later", "SHOW final") == after_lap_3
    expect send("later", "UNDO final 4") == "ERR lap the last lap is 3"
    expect send("later", "UNDO final 3") == lap_2_reply
  })
}

test "laps are taken back to the start, and the trial stays started" {
  with_full_trial_after_lap_2(() => {
    run(["UNDO final 2"])
    reply = ask("UNDO final 1")
    expect lines_of(reply, "pace") == ["43{" 59".repeat(15)}"]
    expect lines_of(reply, "turns") == [even_turns]
    expect lines_of(reply, "status") == ["approved, riding lap 1"]
    for number in [1, 0] {
      expect ask("UNDO final {number}") == "ERR lap no lap has been ridden"
    }

    expect ask("RIDER final ann 385 28") == "ERR stage the trial has started"
  })
}

test "UNDO takes back a later pace and turns, and judges the plan by today's limits" {
  with_full_trial_after_lap_2(() => {
    run(["LAP final 3 15.254", "LIMIT final cy 1 1.5", "FASTEST final"])
    expect ask("UNDO final 3")
      == lap_2_reply
        .replace("finish", "breaks-limit cy:2 cy:2\nfinish")
        .replace("approved", "unapproved")
    expect lines_of(ask("SHOW final"), "limit") == ["cy 1 1.5"]
  })
}

test "taking back the last lap of a finished trial has it ridden again" {
  with_full_trial_after_lap_1(_ => {
    ride_on_schedule(15)
    expect ask("LAP final 16 16.254")
      == "finish 4:10.740 with 4 riders, timed on bo\nstatus finished\nOK"
    reply = ask("UNDO final 16")
    expect lines_of(reply, "pace") == ["59"] and lines_of(reply, "turns") == ["di:1"]
    expect lines_of(reply, "status") == ["approved, riding lap 16"]
    expect ask("LAP final 16 15.1")
      == "finish 4:09.586 with 4 riders, timed on bo\nstatus finished\nOK"
  })
}

test "UNDO needs a trial, and its last lap's number" {
  with_full_trial_after_lap_2(() => {
    before = ask("SHOW final")
    for number in ["1", "3", "0", "-2", "99999999999999999999"] {
      expect ask("UNDO final {number}") == "ERR lap the last lap is 2"
    }

    for words in ["", "two", "2.0", "-", "2 2"] {
      expect ask("UNDO final {words}") == "ERR usage UNDO race number"
    }

    run(["CLONE final s"])
    expect ask("UNDO s 1") == "ERR stage START the trial first"
    run(["APPROVE s"])
    expect ask("UNDO s 0") == "ERR stage START the trial first"
    expect ask("SHOW final") == before
  })
}

test "UNDO never brings a dropped rider back" {
  with_full_trial_after_lap_2(() => {
    run(["DROP final cy"])
    before = show_and_chart()
    run(["LAP final 3 12.5", "UNDO final 3"])
    expect ask("UNDO final 2") == "ERR lap a rider was dropped after lap 2, and can't return"
    expect show_and_chart() == before

    run(["LAP final 3 15.2", "DROP final di abandon"])
    expect ask("UNDO final 3") == "ERR lap a rider was dropped after lap 3, and can't return"
    expect status() == "abandoned, with fewer than three riders"
  })
}

test "when two timekeepers take back the same lap, only that lap is lost" {
  with_short_trial(() => {
    run(["LAP final 1 21", "LAP final 2 12.5"])
    replies = send_at_once(["UNDO final 2", "UNDO final 2"])
    expect replies.count(reply => reply == "ERR lap the last lap is 1") == 1
    expect lines_of(ask("SHOW final"), "lap") == ["1 21.000 ann:1"]
  })
}

test "an UNDO that races with the next lap or a drop comes wholly before it, or is refused" {
  with_short_trial(() => {
    other = each("LAP # 2 15", "DROP # cy")
    undo_first = chart_after("a", if other.starts_with("DROP") { [other] } else { [] })
    undo_last = chart_after("b", ["LAP # 1 21", other])
    run(["LAP final 1 21"])
    replies = send_at_once(["UNDO final 1", other.replace("#", "final")])
    expect ask("CHART final") == if replies[0].ends_with("\nOK") { undo_first } else { undo_last }
  })
}

test "whatever fails, a lap is taken back whole or not at all, and a confirmed UNDO is kept" {
  with_short_trial(() => {
    without_lap = ask("SHOW final")
    run(["LAP final 1 21 ann:0.5 bo:0.5"])
    with_lap = ask("SHOW final")
    reply = simulate(() => send("keeper", "UNDO final 1"))
    after = send("reader", "SHOW final")
    expect after == without_lap or (after == with_lap and not reply.ends_with("\nOK"))
  })
}

fn abandon_refusal(already_out: Str) -> Text {
  "ERR abandon {already_out} is already out, so this would end the trial. "
    + "To go ahead, send it again with abandon after the name"
}

test "a pull-out that never happened can be mended, when a real drop would end the trial" {
  with_full_trial_after_lap_2(() => {
    run(["TURNS final out {turns_without_ann}", "LAP final 3 15.254"])
    before = show_and_chart()
    expect ask("DROP final di") == abandon_refusal("ann")
    expect show_and_chart() == before
    run(["UNDO final 3", "LAP final 3 15.254 bo:1"])
    expect lines_of(ask("DROP final di"), "status") == ["approved, riding lap 4"]
  })
}

test "a drop ends the trial only with the word abandon, and other refusals come first" {
  with_full_trial_after_lap_2(() => {
    expect lines_of(ask("DROP final di abandon"), "status") == ["approved, riding lap 3"]
    expect ask("DROP final di") == "ERR missing di is already out"
    expect ask("DROP final eve") == "ERR missing the team has no rider called eve"
    for words in ["now", "abandon now", "abandon abandon"] {
      expect ask("DROP final cy {words}") == "ERR usage DROP race name [abandon]"
    }

    expect ask("DROP final cy") == abandon_refusal("di")
    expect ask("DROP final cy abandon") == "status abandoned, with fewer than three riders\nOK"
    expect ask("UNDO final 2").starts_with("ERR lap ")
    expect ask("DROP final bo") == "ERR stage the trial is over"
  })
}

test "dropping a rider who is called abandon doesn't end a trial unasked" {
  with_team(() => {
    run(["REMOVE final di", "RIDER final abandon 370 20", "APPROVE final", "START final"])
    run(["DROP final bo"])
    expect ask("DROP final abandon") == abandon_refusal("bo")
    run(["DROP final abandon ABANDON"])
    expect status() == "abandoned, with fewer than three riders"
  })
}

test "when two coaches each drop a rider at once, the trial goes on" {
  with_short_trial(() => {
    replies = send_at_once(["DROP final cy", "DROP final di"])
    expect replies.count(reply => reply.starts_with("ERR abandon ")) == 1
    expect status() == "approved, riding lap 1"
  })
}

test "reporting a planned exit by DROP keeps the turns" {
  with_full_trial_after_lap_2(() => {
    run(["TURNS final out {turns_without_ann}"])
    reply = ask("DROP final ann")
    expect lines_of(reply, "turns") == [turns_without_ann]
    expect lines_of(reply, "lowest") == ["bo:4.20 cy:7.37 di:8.75 kJ"]
    expect lines_of(reply, "status") == ["approved, riding lap 3"]
    expect lines_of(reply, "revised").is_empty()
  })
}

test "after a planned exit, turns that break a limit are revised from where a leader changes" {
  with_full_trial_after_lap_2(() => {
    run(["TURNS final out {turns_without_ann}", "LIMIT final bo 0.5 2.5"])
    reply = ask("DROP final ann")
    expect lines_of(reply, "turns") == ["bo:2.5 cy:5.5 di:2 bo:2.5 cy:1 di:0.5"]
    expect lines_of(reply, "breaks-limit").is_empty()
    expect lines_of(reply, "revised") == ["from lap 5"]
  })
}

test "a rider who pulls out half a lap early leaves the turns as they were" {
  with_full_trial_after_lap_2(() => {
    later_turns = "bo:2.5 cy:3.5 di:1.5 bo:2.5 cy:3"
    run(["TURNS final ann:1 out {later_turns}"])
    reply = ask("LAP final 3 15.254 ann:0.5 out bo:0.5")
    expect lines_of(reply, "turns") == [later_turns]
    expect lines_of(reply, "lowest") == ["bo:5.76 cy:6.95 di:9.78 kJ"]
    expect lines_of(reply, "revised").is_empty()
    expect lines_of(ask("UNDO final 3"), "turns") == ["ann:1 out {later_turns}"]
  })
}

test "a mistyped command word closes a connection only before its first OK" {
  with_full_trial_after_lap_2(() => {
    expect ask("UDNO final 2") == "ERR unknown there's no such command, so send HELP"
    expect lines_of(ask("UNDO final 2"), "status") == ["approved, riding lap 2"]

    expect send("refused", "SHOW nobody").starts_with("ERR missing ")
    for connection in ["new", "refused"] {
      reply = write_bytes(connection, "UDNO final 1\n", 1s)
      expect reply.bytes()
        == "ERR unknown there's no such command, so connect again and send HELP\n"
      expect reply.is_closed()
    }
  })
}

test "HELP lists the commands, and QUIT closes the connection" {
  with_server(() => {
    expect lines_of(ask("help"), "help").size == 23
    reply = write_bytes("coach", "QUIT\nNEW a\n", 1s)
    expect reply.bytes() == "OK\n" and reply.is_closed()
  })
}
