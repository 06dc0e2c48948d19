// These tests run the real main on a simulated network, disk and clock.
import server/scenarios { power_loss, set_disk_fault, start, write_bytes }
import ./scenes/coach {
  ask, at_once, chart_after, lines_of, run, send, send_at_once, show_and_chart, status,
}
import ./scenes/setups {
  enter_team, even_turns, lap_2_reply, ride_on_schedule, turns_without_ann,
  with_full_trial_after_lap_1, with_full_trial_after_lap_2, with_limited_draft,
  with_limited_trial_after_lap_1, with_pull_out_draft, with_short_trial, with_stretched_team,
  with_team,
}

with scenarios

pub fn with_server(scenario: fn()) { scenarios.run(main, settings: ["--port", "8090"], scenario) }

test "a race survives a power failure" {
  with_server(() => {
    expect ask("NEW final") == "OK"
    power_loss()
    start([])
    expect send("later", "new FINAL 4000 12") == "ERR exists there's already a race called final"
  })
}

test "when two coaches take a name at once, only one gets it" {
  with_server(() => {
    replies = send_at_once(["NEW final", "NEW final"])
    expect replies.sorted() == ["ERR exists there's already a race called final", "OK"]
  })
}

test "bad arguments are explained, and the connection stays open" {
  with_server(() => {
    expect ask("NEW") == "ERR usage NEW race [metres laps]"
    expect ask("NEW é") == "ERR usage a name is up to 24 of a-z, 0-9, - and _"
    for track in ["4000 0", "4100 41", "1599 16", "8001 16", "-4000 16", "x y"] {
      expect ask("NEW a {track}") == "ERR usage a race is 1 to 40 laps of 100 to 500 m"
    }

    expect ask("\n  \r\nNEW a 1600 16\r") == "OK"
  })
}

test "a first line that isn't a command closes the connection, and the lines after it aren't run" {
  with_server(() => {
    reply = write_bytes("stranger", "HELLO\nNEW final\n", 1s)
    expect reply.bytes().starts_with("ERR unknown ") and reply.is_closed()
    expect ask("NEW final") == "OK"
  })
}

table Typed  | line: Str     | reply_start: Str {
  accepted   | "LIST"        | "OK"
  blank      | " "           | ""
  misused    | "LAP final"   | "ERR usage "
  misnamed   | "SHOW nobody" | "ERR missing "
  misspelled | "LSIT"        | "ERR unknown "
  foreign    | "*1 é"        | "ERR unknown "
}

test "once a connection has had an OK, no slip closes it" (session: [Typed; 5]) {
  with_server(() => {
    expect send("other", "LIST") == "OK"
    var has_had_ok = false
    for typed in session {
      reply = write_bytes("coach", "{typed.line}\n", 1s)
      expect reply.bytes().starts_with(typed.reply_start)
      expect reply.is_closed() == (typed is :misspelled | :foreign and not has_had_ok)
      expect reply.bytes().contains("connect again") == reply.is_closed()
      if reply.is_closed() { return }
      if typed is :accepted { has_had_ok = true }
    }
  })
}

test "a line that's too long closes the connection" {
  with_server(() => {
    reply = write_bytes("coach", "NEW {"a".repeat(5_000)}\n", 1s)
    expect reply.bytes() == "ERR usage a line is at most 4096 bytes\n" and reply.is_closed()
  })
}

test "a connection is closed after four hours of silence, and not before" {
  with_server(() => {
    expect ask("LIST") == "OK"
    expect not write_bytes("coach", "", 239m).is_closed()
    expect write_bytes("coach", "", 2m).is_closed()
  })
}

test "riders are entered, corrected, replaced and put in order" {
  with_server(() => {
    run(["NEW final"])
    enter_team()
    expect ask("RIDER final eve 350 20") == "ERR full the team has four riders, so REMOVE one first"
    expect ask("ORDER final ann bo cy eve") == "ERR missing the team has no rider called eve"
    expect ask("ORDER final ann bo cy ann") == "ERR usage name each rider once"
    run([
      "RIDER final Bo 405 23.55 79 0.185",
      "REMOVE final ann",
      "RIDER final eve 350 20 70",
      "ORDER final eve di bo cy",
    ])
    expect lines_of(ask("SHOW final"), "rider") == [
      "eve 350 W 20 kJ 70 kg 0.2 m2",
      "di 370 W 20 kJ 85 kg 0.2 m2",
      "bo 405 W 23.55 kJ 79 kg 0.185 m2",
      "cy 430 W 22 kJ 85 kg 0.2 m2",
    ]
    expect ask("SHOW heat") == "ERR missing there's no race called heat"
  })
}

test "a rider's figures have to be in range" {
  with_server(() => {
    run(["NEW final", "RIDER final ann 50 1 30 0.1", "RIDER final ann 1000 100 200 0.5"])
    for figures in [
      "49 20", "1001 20", "400 0.999", "400 20000", "400 -5", "400 20 29", "400 20 80 0.51", "400",
      "400 20 80 0.2 1",
    ] {
      expect ask("RIDER final bo {figures}").starts_with("ERR usage ")
    }
  })
}

test "when five riders are entered at once, four get a place" {
  with_server(() => {
    run(["NEW final"])
    replies = at_once(5, (number, connection) => send(connection, "RIDER final r{number} 400 20"))
    expect replies.count(reply => reply.starts_with("ERR full ")) == 1
    expect lines_of(ask("SHOW final"), "rider").size == 4
  })
}

test "the last speed of a pace holds to the finish" {
  with_server(() => {
    run(["NEW short 1000 4"])
    expect lines_of(ask("SHOW short"), "pace") == ["50 50 50 50"]
    run(["PACE short 43 60.25"])
    expect ask("PACE short 50 50 50 50 50") == "ERR distance give 1 to 4 speeds"
    for speed in ["9.99", "100.01", "60.001", "fast", ""] {
      expect ask("PACE short {speed}").starts_with("ERR usage ")
    }

    expect lines_of(ask("SHOW short"), "pace") == ["43 60.25 60.25 60.25"]
    expect ask("TURNS short ann:4") == "ERR incomplete enter four riders first"
  })
}

test "turns are taken only if they fit the distance and the rotation" {
  with_team(() => {
    turns = "ann:1.5 bo:2 cy:2.5 di:2 out ann:3 bo:2 cy:2.5 ann:0.5"
    run(["TURNS final {turns}"])
    for (bad, reply) in [
      ("ann:8 bo:7.5", "distance the turns add up to 15.5 laps, not 16"),
      ("ann:8 bo:8.5", "distance the turns add up to 16.5 laps, not 16"),
      ("bo:16", "rotation turn 1 belongs to ann"),
      ("ann:8 cy:8", "rotation turn 2 belongs to bo"),
      ("ann:4 out bo:3 cy:3 di:3 ann:3", "rotation turn 5 belongs to bo"),
      ("ann:4 out bo:4 out cy:8", "rotation three riders have to finish"),
      ("eve:16", "missing the team has no rider called eve"),
      ("ann:16 out", `usage "out" needs a turn after it`),
      ("ann:8 out out bo:8", "usage a turn is name:laps, in whole or half laps"),
      ("ann:16 bo:0", "usage a turn is name:laps, in whole or half laps"),
      ("ann:8.2 bo:7.8", "usage a turn is name:laps, in whole or half laps"),
    ] {
      expect ask("TURNS final {bad}") == "ERR {reply}"
    }

    expect lines_of(ask("SHOW final"), "turns") == [turns]
  })
}

test "each change is answered with who would run out" {
  with_team(() => {
    run(["PACE final 43 60.5"])
    expect ask("TURNS final {even_turns}").lines() == [
      "pace 43{" 60.5".repeat(15)}",
      "turns {even_turns}",
      "lowest ann:7.66 bo:4.93 cy:8.38 di:-2.10 kJ",
      "runs-out di by 3875 m",
      "finish 4:04.070 with 4 riders, timed on bo",
      "status draft",
      "OK",
    ]
    expect lines_of(ask("PACE final 43 58"), "runs-out").is_empty()
    expect ask("REMOVE final di") == "status incomplete, with 3 of 4 riders\nOK"
    expect ask("CHART final") == "ERR incomplete enter four riders first"
  })
}

test "the chart has a row for each half lap" {
  with_server(() => {
    run(["NEW final 667 2"])
    enter_team()
    run(["PACE final 45 60", "TURNS final ann:1 bo:0.5 out cy:0.5"])
    expect lines_of(ask("CHART final"), "chart") == [
      "metres   km/h  leader    ann     bo     cy     di",
      "   166  45.00  ann     26.26  23.66  22.00  19.63",
      "   333  45.00  ann     24.53  23.32  22.00  19.27",
      "   500  60.00  bo      21.07  18.62  19.67  17.03",
      "   667  60.00  cy      18.94      -  15.27  14.11",
    ]
  })
}

test "a plan is approved only if nobody runs out" {
  with_team(() => {
    run(["PACE final 43 60.5", "TURNS final {even_turns}"])
    expect ask("APPROVE final") == "ERR reserve a rider would run out"
    expect status() == "draft"
    run(["PACE final 43 58", "APPROVE final"])
    expect status() == "approved"

    run(["NEW empty"])
    expect ask("APPROVE empty") == "ERR incomplete enter four riders first"
  })
}

test "correcting a rider's power keeps their mass and drag area" {
  with_team(() => {
    run(["RIDER final ann 380 28 100 0.26", "PACE final 43 59", "TURNS final {even_turns}"])
    expect lines_of(ask("RIDER final ann 379 28"), "runs-out") == ["ann by 2250 m"]
    expect ask("APPROVE final") == "ERR reserve a rider would run out"
    expect lines_of(ask("SHOW final"), "rider")[0] == "ann 379 W 28 kJ 100 kg 0.26 m2"
  })
}

test "a change withdraws the approval, and a refused one doesn't" {
  with_team(() => {
    for change in [
      "PACE final 51",
      "TURNS final {even_turns}",
      "RIDER final di 371 20",
      "ORDER final bo ann cy di",
      "LIMIT final di 1 3",
    ] {
      run(["APPROVE final"])
      expect ask("TURNS final ann:1").starts_with("ERR ") and status() == "approved"
      run([change])
      expect status() == "draft"
    }
  })
}

test "an approval that races with a faster pace never covers it" {
  with_team(() => {
    _ = send_at_once(["APPROVE final", "PACE final 70"])
    expect status() == "draft"
  })
}

test "a suggestion changes nothing until it's adopted" {
  with_team(() => {
    run(["PACE final 43 60.5", "TURNS final {even_turns}"])
    before = ask("SHOW final")
    suggestion = ask("SUGGEST final")
    expect lines_of(suggestion, "runs-out").is_empty()
    expect lines_of(suggestion, "gain")[0].ends_with(" kJ in the lowest reserve")
    expect ask("SHOW final") == before

    expect lines_of(ask("ADOPT final"), "turns") == lines_of(suggestion, "turns")
    run(["APPROVE final"])
    expect lines_of(ask("SUGGEST final"), "gain") == ["none, so keep these turns"]
    expect lines_of(ask("ADOPT final"), "status") == ["approved"]
  })
}

test "an uneven team at its limit is given turns that hold" {
  with_stretched_team((pace, _) => {
    run(["PACE final {pace}"])
    expect lines_of(ask("SUGGEST final"), "runs-out") == []
    expect lines_of(ask("ADOPT final"), "runs-out") == []
    run(["APPROVE final"])
  })
}

test "an uneven team that's taken to its limit in a trial gets a revision that holds" {
  with_stretched_team((pace, first_lap) => {
    run(["APPROVE final", "START final", "PACE final {pace}"])
    expect lines_of(ask("LAP final 1 20.93 {first_lap}"), "status") == ["approved, riding lap 2"]
  })
}

test "when no turns can hold the pace, the best ones still say who runs out" {
  with_team(() => {
    run(["PACE final 43 66"])
    expect not lines_of(ask("ADOPT final"), "runs-out").is_empty()
    expect ask("APPROVE final") == "ERR reserve a rider would run out"
  })
}

test "adopting turns doesn't undo what another coach changes meanwhile" {
  with_server(() => {
    run(["NEW final 500 2"])
    enter_team()
    _ = send_at_once(["ADOPT final", "PACE final 45 62", "RIDER final di 300 10"])
    shown = ask("SHOW final")
    expect lines_of(shown, "pace") == ["45 62"]
    expect lines_of(shown, "rider")[3].starts_with("di 300 W")
  })
}

test "a trial fixes each lap, and ends with the third rider's time" {
  with_short_trial(() => {
    expect lines_of(ask("LAP final 1 21.5"), "status") == ["approved, riding lap 2"]
    expect lines_of(ask("LAP final 2 15.25 ann:0.5 bo:0.5"), "finish")[0].starts_with("1:06.750 ")
    run(["LAP final 3 15 cy:0.5 di:0.5"])
    expect ask("LAP final 4 14.901 out ann:1")
      == "finish 1:06.651 with 3 riders, timed on cy\nstatus finished\nOK"
    expect lines_of(ask("SHOW final"), "lap") == [
      "1 21.500 ann:1",
      "2 15.250 ann:0.5 bo:0.5",
      "3 15.000 cy:0.5 di:0.5",
      "4 14.901 out ann:1",
    ]
    expect lines_of(ask("CHART final"), "chart")[8].words().list()[..3] == ["1000", "60.40", "ann"]
    for request in [
      "LAP final 5 15", "PACE final 60", "TURNS final ann:1", "ADOPT final", "SUGGEST final",
      "FASTEST final",
    ] {
      expect ask(request) == "ERR stage the trial is over"
    }
  })
}

test "a lap is refused if it's repeated, skipped, impossible or out of order" {
  with_short_trial(() => {
    run(["LAP final 1 21"])
    before = ask("SHOW final")
    for (lap, reply) in [
      ("1 21", "lap the next lap is 2"),
      ("3 15", "lap the next lap is 2"),
      ("2 8.999", "usage a lap is ridden at 10 to 100 km/h"),
      ("2 90.001", "usage a lap is ridden at 10 to 100 km/h"),
      ("2 -15", "usage a lap is ridden at 10 to 100 km/h"),
      ("2 15.0001", "usage a time is in seconds, to three places"),
      ("2 15 cy:1", "rotation turn 1 belongs to bo"),
      ("2 15 ann:0.5", "distance the turns add up to 0.5 laps, not 1"),
    ] {
      expect ask("LAP final {lap}") == "ERR {reply}"
    }

    for request in [
      "RIDER final ann 900 90",
      "REMOVE final di",
      "ORDER final bo ann cy di",
      "APPROVE final",
      "START final",
    ] {
      expect ask(request) == "ERR stage the trial has started"
    }

    expect ask("SHOW final") == before
  })
}

test "a trial needs an approved plan" {
  with_team(() => {
    expect ask("START final") == "ERR stage APPROVE a plan first"
    run(["APPROVE final"])
    expect ask("LAP final 1 21") == "ERR stage START the trial first"
  })
}

test "a lap that empties a rider is accepted, and only a plan that spares them is approved" {
  with_short_trial(() => {
    run(["PACE final 90"])
    reply = ask("LAP final 1 10")
    expect lines_of(reply, "overdrawn").map(line => line.cut(' ').0) == ["ann", "bo", "cy", "di"]
    expect lines_of(reply, "status") == ["unapproved, riding lap 2"]
    expect lines_of(reply, "runs-out")[0].ends_with(" m")
    expect lines_of(ask("PACE final 45"), "status") == ["approved, riding lap 2"]
  })
}

test "when two timekeepers send the same lap, it's counted once" {
  with_short_trial(() => {
    replies = send_at_once(["LAP final 1 21", "LAP final 1 21"])
    expect replies.count(reply => reply == "ERR lap the next lap is 2") == 1
    expect lines_of(ask("SHOW final"), "lap") == ["1 21.000 ann:1"]
  })
}

test "whatever fails, a lap is saved with its revised plan or not at all, and a confirmed one is kept" {
  with_short_trial(() => {
    before = ask("SHOW final")
    reply = simulate(() => send("keeper", "LAP final 1 21 ann:0.5 bo:0.5"))
    after = send("reader", "SHOW final")
    if reply.ends_with("\nOK") {
      expect lines_of(reply, "revised") == ["from lap 2"]
      expect after.ends_with(reply.replace("revised from lap 2\n", ""))
    }

    expect after == before
      or (lines_of(after, "lap").size == 1 and lines_of(after, "pace") == ["60 60 60"])
  })
}

test "a dropped rider leaves the rotation for good" {
  with_short_trial(() => {
    run(["LAP final 1 21"])
    reply = ask("DROP final bo")
    expect not reply.contains("bo") and lines_of(reply, "status") == ["approved, riding lap 2"]
    expect ask("DROP final bo") == "ERR missing bo is already out"
    expect ask("TURNS final ann:1 bo:2") == "ERR rotation turn 2 belongs to cy"
    expect ask("LAP final 2 15 bo:1") == "ERR rotation turn 1 belongs to cy"
    expect ask("TURNS final ann:1 out cy:2") == "ERR rotation three riders have to finish"
    run(["TURNS final cy:1 di:1 ann:0.5 cy:0.5"])
    expect lines_of(ask("SHOW final"), "dropped") == ["bo at 250 m"]
  })
}

test "when the leader drops, the next rider has to take a turn" {
  with_short_trial(() => {
    run(["LAP final 1 21", "DROP final ann"])
    expect ask("TURNS final cy:3") == "ERR rotation turn 1 belongs to bo"
  })
}

test "a lap and a drop that are sent at once both count, in one order or the other" {
  with_short_trial(() => {
    lap_first = chart_after("a", ["LAP # 1 21", "DROP # ann"])
    drop_first = chart_after("b", ["DROP # ann", "LAP # 1 21"])
    replies = send_at_once(["LAP final 1 21", "DROP final ann"])
    expect replies.all(reply => reply.ends_with("\nOK"))
    expect [lap_first, drop_first].has(ask("CHART final"))
  })
}

test "after a power failure, a trial goes on from the same reserves, speed and order" {
  with_short_trial(() => {
    unbroken = chart_after("a", ["LAP # 1 19.5", "DROP # ann", "LAP # 2 14"])
    run(["LAP final 1 19.5", "DROP final ann"])
    power_loss()
    start([])
    expect send("later", "LAP final 2 14 cy:1") == "ERR rotation turn 1 belongs to bo"
    expect send("later", "LAP final 2 14").ends_with("\nOK")
    expect send("later", "CHART final") == unbroken
  })
}

test "a planned pull-out is called off when someone else drops first" {
  with_short_trial(() => {
    reply = ask("TURNS final ann:1 out bo:3")
    expect lines_of(reply, "finish")[0].contains("with 3 riders")
    expect not lines_of(ask("DROP final di"), "turns")[0].contains("out")
  })
}

test "losing a second rider ends the trial with no time" {
  with_short_trial(() => {
    run(["LAP final 1 21 ann:0.5 out bo:0.5"])
    expect ask("DROP final ann") == "ERR missing ann is already out"
    expect ask("DROP final cy abandon") == "status abandoned, with fewer than three riders\nOK"
    for request in ["LAP final 2 15", "DROP final di", "PACE final 50", "SUGGEST final"] {
      expect ask(request) == "ERR stage the trial is over"
    }

    expect lines_of(ask("CHART final"), "chart").size == 3
    expect lines_of(ask("SHOW final"), "finish").is_empty()
  })
}

test "a team that rides its approved turns is saved with them" {
  with_full_trial_after_lap_1(reply => {
    expect lines_of(reply, "turns") == ["ann:1 bo:2 cy:2 di:2 ann:2 bo:2 cy:2 di:2"]
    expect lines_of(reply, "lowest") == ["ann:11.48 bo:9.31 cy:12.26 di:3.47 kJ"]
    expect lines_of(reply, "revised").is_empty()
    ride_on_schedule(16)
    shown = ask("SHOW final")
    expect lines_of(shown, "lap").map(lap => lap.words().list()[2..].join(" "))
      == List.filled_by(16, lap => "{["ann", "bo", "cy", "di"][lap / 2 % 4]}:1")
    expect lines_of(shown, "finish") == ["4:09.740 with 4 riders, timed on bo"]
  })
}

test "losing a rider who has no turn left keeps the turns, and the trial" {
  with_full_trial_after_lap_1(_ => {
    ride_on_schedule(12)
    reply = ask("DROP final ann")
    expect lines_of(reply, "status") == ["approved, riding lap 13"]
    expect lines_of(reply, "turns") == ["cy:2 di:2"]
    expect lines_of(reply, "finish") == ["4:09.740 with 3 riders, timed on cy"]
    expect lines_of(reply, "revised").is_empty()
  })
}

test "a fast lap with an early changeover keeps the turns, though better ones are on offer" {
  with_full_trial_after_lap_1(_ => {
    reply = ask("LAP final 2 14.5 bo:1")
    expect lines_of(reply, "turns") == ["bo:2 cy:2 di:2 ann:2 bo:2 cy:2 di:2"]
    expect lines_of(reply, "status") == ["approved, riding lap 3"]
    expect lines_of(reply, "revised").is_empty()
    suggestion = ask("SUGGEST final")
    expect lines_of(suggestion, "turns") != lines_of(reply, "turns")
    expect lines_of(suggestion, "gain")[0].ends_with(" kJ in the lowest reserve")
    expect lines_of(ask("ADOPT final"), "turns") == lines_of(suggestion, "turns")
  })
}

test "a lap revises turns that no longer hold, and says from which lap" {
  with_full_trial_after_lap_1(_ => {
    expect lines_of(ask("PACE final 60.5"), "runs-out")[0].starts_with("di ")
    reply = ask("LAP final 2 14.876")
    expect lines_of(reply, "turns") == ["bo:3 cy:3.5 di:1.5 ann:3 out bo:1 cy:2"]
    expect reply.ends_with("\nrevised from lap 5\nstatus approved, riding lap 3\nOK")
    expect lines_of(ask("SHOW final"), "revised").is_empty()
  })
}

test "losing the rider whose turn is next revises the turns, and says so" {
  with_full_trial_after_lap_1(_ => {
    ride_on_schedule(2)
    reply = ask("DROP final bo")
    expect not lines_of(reply, "turns")[0].contains("bo")
    expect reply.ends_with("\nrevised from lap 3\nstatus approved, riding lap 3\nOK")
  })
}

test "calling off a pull-out is a revision, even if the leaders stay the same" {
  with_short_trial(() => {
    run(["TURNS final ann:3.5 out bo:0.5", "LAP final 1 21", "LAP final 2 16", "LAP final 3 16"])
    run(["PACE final 30"])
    reply = ask("DROP final di")
    expect lines_of(reply, "turns") == ["ann:0.5 bo:0.5"]
    expect lines_of(reply, "revised") == ["from lap 4"]
  })
}

test "a trial that no turns can save is eased until it holds" {
  with_short_trial(() => {
    run(["PACE final 80"])
    expect lines_of(ask("LAP final 1 20"), "status") == ["unapproved, riding lap 2"]
    reply = ask("EASE final")
    expect lines_of(reply, "status") == ["approved, riding lap 2"]
    expect lines_of(reply, "pace")[0].starts_with("7")
  })
}

test "the pace that's shown for an approved plan holds when it's typed back" {
  with_team(() => {
    run(["PACE final 43 62.13", "TURNS final {even_turns}", "EASE final"])
    pace = lines_of(ask("APPROVE final"), "pace")[0]
    expect lines_of(ask("PACE final {pace}"), "runs-out") == []
  })
}

test "the fastest pace isn't shown as one that PACE refuses" {
  with_server(() => {
    run(["NEW final 4000 26", "PACE final 100"])
    expect lines_of(ask("SHOW final"), "pace") == ["100{" 100".repeat(25)}"]
  })
}

test "a clone of a trial is a draft of the plan that it began with" {
  with_short_trial(() => {
    run(["LAP final 1 22", "DROP final cy"])
    trial = ask("SHOW final")
    run(["CLONE final again"])
    again = ask("SHOW again")
    expect lines_of(again, "turns") == ["ann:1.5 bo:1 cy:1 di:0.5"]
    expect lines_of(again, "pace") == ["43 60 60 60"] and lines_of(again, "status") == ["draft"]
    expect ask("CLONE again final") == "ERR exists there's already a race called final"
    expect ask("SHOW final") == trial
  })
}

test "a limit is two lengths in whole or half laps, for a rider on the team" {
  with_limited_draft(() => {
    before = ask("SHOW final")
    for figures in ["3 2", "0 2", "1.25 2", "1 2.2", "1 40.5", "-1 2", "2", "", "1 2 3", "none 2"] {
      expect ask("LIMIT final ann {figures}").starts_with("ERR usage ")
    }

    expect ask("LIMIT final zoe 1 2") == "ERR missing the team has no rider called zoe"
    expect ask("SHOW final") == before
    run(["LIMIT final ann 0.5 40", "LIMIT final bo 2 2"])
    expect ask("SHOW final").lines()[4..7]
      == ["rider di 370 W 20 kJ 85 kg 0.2 m2", "limit ann 0.5 40", "limit bo 2 2"]
  })
}

test "a limit stays with its rider, and goes with them" {
  with_limited_draft(() => {
    run([
      "ORDER final di cy bo ann",
      "RIDER final ann 385 28",
      "LIMIT final bo none",
      "CLONE final s",
    ])
    power_loss()
    start([])
    expect lines_of(send("later", "SHOW s"), "limit") == ["di 1 2", "cy 1 3", "ann 1.5 2.5"]
    _ = send("later", "REMOVE s di")
    expect send("later", "LIMIT s bo 1 1") == "status incomplete, with 3 of 4 riders\nOK"
    expect send("later", "RIDER s di 370 20").ends_with("\nOK")
    expect lines_of(send("later", "SHOW s"), "limit") == ["cy 1 3", "bo 1 1", "ann 1.5 2.5"]
  })
}

test "a limit can be set until the trial is over" {
  with_short_trial(() => {
    before = ask("LAP final 1 21")
    expect ask("LIMIT final bo 1 2") == before
    expect ask("SHOW final").contains("\nlimit bo 1 2\nlap 1 ")
    run(["DROP final cy", "DROP final di abandon"])
    expect ask("LIMIT final bo none") == "ERR stage the trial is over"
  })
}

const unlimited_turns = "ann:0.5 bo:3 cy:4 di:1.5 ann:4.5 out bo:1 cy:1.5"

test "turns that break a limit are accepted and listed, but never approved" {
  with_limited_draft(() => {
    run(["PACE final 43 62.2"])
    reply = ask("TURNS final {unlimited_turns}")
    expect lines_of(reply, "runs-out").is_empty()
    expect reply.contains("\nbreaks-limit ann:0.5 bo:3 cy:4 ann:4.5\nfinish ")
    expect ask("SHOW final").ends_with(reply)
    expect ask("APPROVE final") == "ERR limit a turn is outside its rider's limits"
    expect ask("PACE final 43 66").contains(" m\nbreaks-limit ")
    expect ask("APPROVE final") == "ERR reserve a rider would run out"

    eased = ask("EASE final")
    expect lines_of(eased, "turns") == [unlimited_turns] and lines_of(eased, "runs-out").is_empty()
    expect ask("APPROVE final").starts_with("ERR limit ")
  })
}

test "the last turn may be under the shortest, but not over the longest" {
  with_limited_draft(() => {
    reply = ask("TURNS final ann:2 bo:2 cy:3 di:2 ann:2.5 bo:2 cy:2 di:0.5")
    expect lines_of(reply, "breaks-limit").is_empty()
    run(["APPROVE final"])
    too_long = ask("TURNS final ann:2 bo:2 cy:2 di:2 ann:2 bo:2 cy:1.5 di:2.5")
    expect lines_of(too_long, "breaks-limit") == ["di:2.5"]
  })
}

test "a leader who is past their longest may change at once, but not stay on" {
  with_limited_trial_after_lap_1(() => {
    ride_on_schedule(2)
    reply = ask("LAP final 3 15.254 ann:1")
    expect lines_of(reply, "turns") == ["bo:1 cy:2 di:2 ann:2 bo:2 cy:2 di:2"]
    expect lines_of(reply, "breaks-limit").is_empty() and lines_of(reply, "revised").is_empty()
    expect lines_of(reply, "status") == ["approved, riding lap 4"]

    longer = ask("TURNS final ann:0.5 bo:1 cy:1.5 di:2 ann:2 bo:2 cy:2 di:2")
    expect lines_of(longer, "breaks-limit") == ["ann:3.5"]
    expect lines_of(longer, "status") == ["unapproved, riding lap 4"]
  })
}

test "a leader who is under their shortest has to stay on" {
  with_limited_trial_after_lap_1(() => {
    turns = each("bo:2 cy:2 di:2 ann:2 bo:2 cy:3 di:2", "out bo:2 cy:3 di:2 bo:2 cy:3 di:1 bo:2")
    expect lines_of(ask("TURNS final {turns}"), "breaks-limit") == ["ann:1"]
  })
}

test "turns within the limits are suggested, even if someone then runs out" {
  with_limited_draft(() => {
    run(["PACE final 43 62.2", "TURNS final {unlimited_turns}"])
    suggestion = ask("SUGGEST final")
    expect lines_of(suggestion, "gain")[0].starts_with("-")
    adopted = ask("ADOPT final")
    expect lines_of(adopted, "turns") == lines_of(suggestion, "turns")
    expect lines_of(adopted, "breaks-limit").is_empty()
    expect not lines_of(adopted, "runs-out").is_empty()
  })
}

test "a lap revises turns that would now keep the leader on for too long" {
  with_limited_trial_after_lap_1(() => {
    reply = ask("LAP final 2 14.5 bo:1")
    first = lines_of(reply, "turns")[0].words().list()[0]
    expect first is "bo:0.5" | "bo:1" or not first.starts_with("bo:")
    expect lines_of(reply, "breaks-limit").is_empty() and lines_of(reply, "revised").size == 1
    expect lines_of(reply, "status") == ["approved, riding lap 3"]
  })
}

test "a tighter limit leaves a trial's turns alone, until a lap revises them" {
  with_limited_trial_after_lap_1(() => {
    ride_on_schedule(2)
    limited = ask("LIMIT final cy 1 1.5")
    expect lines_of(limited, "turns") == ["bo:2 cy:2 di:2 ann:2 bo:2 cy:2 di:2"]
    expect lines_of(limited, "breaks-limit") == ["cy:2 cy:2"]
    expect lines_of(limited, "status") == ["unapproved, riding lap 3"]

    reply = ask("LAP final 3 15.254")
    expect lines_of(reply, "breaks-limit").is_empty() and lines_of(reply, "revised").size == 1
    expect lines_of(reply, "status") == ["approved, riding lap 4"]
  })
}

test "a leader who is dropped under their shortest breaks nothing" {
  with_limited_trial_after_lap_1(() => {
    reply = ask("DROP final ann")
    expect lines_of(reply, "turns")[0].starts_with("bo:")
    expect lines_of(reply, "breaks-limit").is_empty()
  })
}

test "an approval that races with a tighter limit never covers it" {
  with_limited_draft(() => {
    _ = send_at_once(["APPROVE final", "LIMIT final cy 1 1.5"])
    expect status() == "draft"
  })
}

// Checks the pace and the time in a reply to FASTEST, and that everyone is left `spare` kJ.
fn expect_fastest(reply: Str, pace: Str, time: Str, spare: F64 = 0.0) {
  expect lines_of(reply, "pace") == [pace] and lines_of(reply, "finish")[0].starts_with("{time} ")
  for word in ["runs-out", "breaks-limit", "revised"] { expect lines_of(reply, word).is_empty() }
  for low in lines_of(reply, "lowest")[0].trim_suffix(" kJ").words() {
    expect low.cut(':').1?.to_float() is some(left) and left >= spare
  }
}

test "FASTEST finds the same pace from a slower draft and from a faster one" {
  with_team(() => {
    run(["PACE final 43 {each(59, 66)}", "TURNS final {even_turns}"])
    expect_fastest(ask("FASTEST final"), "43{" 62.28".repeat(15)}", "3:57.695")
    run(["APPROVE final"])
  })
}

test "FASTEST stays within the limits, and leaves what that request asks for" {
  with_limited_draft(() => {
    expect_fastest(ask("FASTEST final"), "43{" 62.07".repeat(15)}", "3:58.430")
    expect_fastest(ask("FASTEST final 2"), "43{" 61.46".repeat(15)}", "4:00.590", spare: 2.0)
    run(["APPROVE final"])
    before = ask("SHOW final")
    for spare in ["19.5", "20.01", "100"] {
      expect ask("FASTEST final {spare}").starts_with("ERR reserve ")
    }

    for spare in ["101", "100.01", "-0.01", "1.001", "1 2"] {
      expect ask("FASTEST final {spare}").starts_with("ERR usage ")
    }

    expect ask("SHOW final") == before
    expect_fastest(ask("FASTEST final"), "43{" 62.07".repeat(15)}", "3:58.430")
  })
}

test "FASTEST keeps the shape of the schedule" {
  with_limited_draft(() => {
    run(["PACE final 43 66 66 64"])
    expect_fastest(ask("FASTEST final"), "43 63.72 63.72{" 61.72".repeat(13)}", "3:58.744")
  })
}

test "FASTEST withdraws the approval only if it changes the plan" {
  with_limited_draft(() => {
    run(["APPROVE final"])
    expect lines_of(ask("FASTEST final"), "status") == ["draft"]
    approved = ask("APPROVE final")
    expect ask("FASTEST final") == approved
    run(["REMOVE final di"])
    expect ask("FASTEST final") == "ERR incomplete enter four riders first"
  })
}

test "in a trial, FASTEST changes every lap that's left, and counts the leader's turn so far" {
  with_limited_trial_after_lap_1(() => {
    run(["LAP final 2 15.254", "DROP final bo"])
    reply = ask("FASTEST final")
    expect_fastest(reply, "60.48{" 60.48".repeat(13)}", "4:04.518")
    expect lines_of(reply, "status") == ["approved, riding lap 3"]
    first = lines_of(reply, "turns")[0].words().list()[0]
    expect first == "ann:0.5" or first.starts_with("cy:")
  })
}

test "FASTEST is refused if a remaining rider has too little now, though they could recover" {
  with_short_trial(() => {
    run(["LAP final 1 14 ann:1"])
    expect lines_of(ask("CHART final"), "chart")[2].words().list()[3..]
      == ["9.67", "9.39", "8.96", "6.12"]
    expect ask("FASTEST final 6.13").starts_with("ERR reserve ")
    run(["FASTEST final 6.12", "DROP final di", "FASTEST final 8.96"])
  })
}

test "FASTEST stops at 10 or 100 km/h, and never changes the race's first lap" {
  with_server(() => {
    run(["NEW final 750 3", "NEW one 250 1"])
    for name in ["ann", "bo", "cy", "di"] {
      run(["RIDER final {name} 1000 100 30 0.1", "RIDER one {name} 400 20"])
    }

    run(["PACE final 20 60 50", "APPROVE final", "START final"])
    expect lines_of(ask("FASTEST final"), "pace") == ["20 100 90"]
    expect lines_of(ask("FASTEST one"), "pace") == ["50"]
    run(["PACE one 100"])
    expect ask("FASTEST one").starts_with("ERR reserve ")

    run(["CLONE final weak", "PACE weak 10 100 10.5"])
    for name in ["ann", "bo", "cy", "di"] { run(["RIDER weak {name} 400 20 85 0.2"]) }
    expect ask("FASTEST weak").starts_with("ERR reserve ")
  })
}

test "FASTEST doesn't undo a limit that another coach sets meanwhile" {
  with_server(() => {
    run(["NEW final 500 2"])
    enter_team()
    _ = send_at_once(["FASTEST final", "LIMIT final ann 2 2"])
    shown = ask("SHOW final")
    expect lines_of(shown, "limit") == ["ann 2 2"] and lines_of(shown, "pace") != ["50 50"]
  })
}

test "a mistyped lap is taken back with its revision, and entered again" {
  with_full_trial_after_lap_2(() => {
    before = show_and_chart()
    expect lines_of(ask("LAP final 3 12.5"), "revised").size == 1
    expect ask("UNDO final 3") == lap_2_reply
    expect lines_of(ask("SHOW final"), "lap") == ["1 20.930 ann:1", "2 15.254 ann:1"]
    expect show_and_chart() == before

    reply = ask("LAP final 3 15.2")
    expect lines_of(reply, "turns") == ["bo:1 cy:2 di:2 ann:2 bo:2 cy:2 di:2"]
    expect lines_of(reply, "lowest") == ["bo:9.25 cy:12.25 di:3.46 ann:11.42 kJ"]
    expect lines_of(reply, "finish")[0].starts_with("4:09.686 ")
    expect lines_of(reply, "revised").is_empty()
  })
}

test "a lap that's taken back can be entered with other turns" {
  with_full_trial_after_lap_2(() => {
    run(["LAP final 3 15.254 {each("", "out bo:1")}"])
    expect ask("UNDO final 3") == lap_2_reply
    expect lines_of(ask("LAP final 3 15.254 ann:0.5 bo:0.5"), "lowest")
      == ["bo:10.34 cy:12.31 di:3.47 ann:10.04 kJ"]
  })
}

test "laps are taken back after a power failure, each just once" {
  with_full_trial_after_lap_2(() => {
    run(["LAP final 3 51.2"])
    after_lap_3 = ask("SHOW final")
    run(["LAP final 4 15.254"])
    power_loss()
    start([])
    expect send("later", "UNDO final 4").ends_with("\nOK")
    expect send("later", "SHOW final") == after_lap_3
    expect send("later", "UNDO final 4") == "ERR lap the last lap is 3"
    expect send("later", "UNDO final 3") == lap_2_reply
  })
}

test "laps are taken back to the start, and the trial stays started" {
  with_full_trial_after_lap_2(() => {
    run(["UNDO final 2"])
    reply = ask("UNDO final 1")
    expect lines_of(reply, "pace") == ["43{" 59".repeat(15)}"]
    expect lines_of(reply, "turns") == [even_turns]
    expect lines_of(reply, "status") == ["approved, riding lap 1"]
    for number in [1, 0] {
      expect ask("UNDO final {number}") == "ERR lap no lap has been ridden"
    }

    expect ask("RIDER final ann 385 28") == "ERR stage the trial has started"
  })
}

test "UNDO takes back a later pace and turns, and judges the plan by today's limits" {
  with_full_trial_after_lap_2(() => {
    run(["LAP final 3 15.254", "LIMIT final cy 1 1.5", "FASTEST final"])
    expect ask("UNDO final 3")
      == lap_2_reply
        .replace("finish", "breaks-limit cy:2 cy:2\nfinish")
        .replace("approved", "unapproved")
    expect lines_of(ask("SHOW final"), "limit") == ["cy 1 1.5"]
  })
}

test "taking back the last lap of a finished trial has it ridden again" {
  with_full_trial_after_lap_1(_ => {
    ride_on_schedule(15)
    expect ask("LAP final 16 16.254")
      == "finish 4:10.740 with 4 riders, timed on bo\nstatus finished\nOK"
    reply = ask("UNDO final 16")
    expect lines_of(reply, "pace") == ["59"] and lines_of(reply, "turns") == ["di:1"]
    expect lines_of(reply, "status") == ["approved, riding lap 16"]
    expect ask("LAP final 16 15.1")
      == "finish 4:09.586 with 4 riders, timed on bo\nstatus finished\nOK"
  })
}

test "UNDO needs a trial, and its last lap's number" {
  with_full_trial_after_lap_2(() => {
    before = ask("SHOW final")
    for number in ["1", "3", "0", "-2", "99999999999999999999"] {
      expect ask("UNDO final {number}") == "ERR lap the last lap is 2"
    }

    for words in ["", "two", "2.0", "-", "2 2"] {
      expect ask("UNDO final {words}") == "ERR usage UNDO race number"
    }

    run(["CLONE final s"])
    expect ask("UNDO s 1") == "ERR stage START the trial first"
    run(["APPROVE s"])
    expect ask("UNDO s 0") == "ERR stage START the trial first"
    expect ask("SHOW final") == before
  })
}

test "UNDO never brings a dropped rider back" {
  with_full_trial_after_lap_2(() => {
    run(["DROP final cy"])
    before = show_and_chart()
    run(["LAP final 3 12.5", "UNDO final 3"])
    expect ask("UNDO final 2") == "ERR lap a rider was dropped after lap 2, and can't return"
    expect show_and_chart() == before

    run(["LAP final 3 15.2", "DROP final di abandon"])
    expect ask("UNDO final 3") == "ERR lap a rider was dropped after lap 3, and can't return"
    expect status() == "abandoned, with fewer than three riders"
  })
}

test "when two timekeepers take back the same lap, only that lap is lost" {
  with_short_trial(() => {
    run(["LAP final 1 21", "LAP final 2 12.5"])
    replies = send_at_once(["UNDO final 2", "UNDO final 2"])
    expect replies.count(reply => reply == "ERR lap the last lap is 1") == 1
    expect lines_of(ask("SHOW final"), "lap") == ["1 21.000 ann:1"]
  })
}

test "an UNDO that races with the next lap or a drop comes wholly before it, or is refused" {
  with_short_trial(() => {
    other = each("LAP # 2 15", "DROP # cy")
    undo_first = chart_after("a", if other.starts_with("DROP") { [other] } else { [] })
    undo_last = chart_after("b", ["LAP # 1 21", other])
    run(["LAP final 1 21"])
    replies = send_at_once(["UNDO final 1", other.replace("#", "final")])
    expect ask("CHART final") == if replies[0].ends_with("\nOK") { undo_first } else { undo_last }
  })
}

test "whatever fails, a lap is taken back whole or not at all, and a confirmed UNDO is kept" {
  with_short_trial(() => {
    without_lap = ask("SHOW final")
    run(["LAP final 1 21 ann:0.5 bo:0.5"])
    with_lap = ask("SHOW final")
    reply = simulate(() => send("keeper", "UNDO final 1"))
    after = send("reader", "SHOW final")
    expect after == without_lap or (after == with_lap and not reply.ends_with("\nOK"))
  })
}

fn abandon_refusal(already_out: Str) -> Text {
  "ERR abandon {already_out} is already out, so this would end the trial. "
    + "To go ahead, send it again with abandon after the name"
}

test "a pull-out that never happened can be mended, when a real drop would end the trial" {
  with_full_trial_after_lap_2(() => {
    run(["TURNS final out {turns_without_ann}", "LAP final 3 15.254"])
    before = show_and_chart()
    expect ask("DROP final di") == abandon_refusal("ann")
    expect show_and_chart() == before
    run(["UNDO final 3", "LAP final 3 15.254 bo:1"])
    expect lines_of(ask("DROP final di"), "status") == ["approved, riding lap 4"]
  })
}

test "a drop ends the trial only with the word abandon, and other refusals come first" {
  with_full_trial_after_lap_2(() => {
    expect lines_of(ask("DROP final di abandon"), "status") == ["approved, riding lap 3"]
    expect ask("DROP final di") == "ERR missing di is already out"
    expect ask("DROP final eve") == "ERR missing the team has no rider called eve"
    for words in ["now", "abandon now", "abandon abandon"] {
      expect ask("DROP final cy {words}") == "ERR usage DROP race name [abandon]"
    }

    expect ask("DROP final cy") == abandon_refusal("di")
    expect ask("DROP final cy abandon") == "status abandoned, with fewer than three riders\nOK"
    expect ask("UNDO final 2").starts_with("ERR lap ")
    expect ask("DROP final bo") == "ERR stage the trial is over"
  })
}

test "dropping a rider who is called abandon doesn't end a trial unasked" {
  with_team(() => {
    run(["REMOVE final di", "RIDER final abandon 370 20", "APPROVE final", "START final"])
    run(["DROP final bo"])
    expect ask("DROP final abandon") == abandon_refusal("bo")
    run(["DROP final abandon ABANDON"])
    expect status() == "abandoned, with fewer than three riders"
  })
}

test "when two coaches each drop a rider at once, the trial goes on" {
  with_short_trial(() => {
    replies = send_at_once(["DROP final cy", "DROP final di"])
    expect replies.count(reply => reply.starts_with("ERR abandon ")) == 1
    expect status() == "approved, riding lap 1"
  })
}

test "reporting a planned exit by DROP keeps the turns" {
  with_full_trial_after_lap_2(() => {
    run(["TURNS final out {turns_without_ann}"])
    reply = ask("DROP final ann")
    expect lines_of(reply, "turns") == [turns_without_ann]
    expect lines_of(reply, "lowest") == ["bo:4.20 cy:7.37 di:8.75 kJ"]
    expect lines_of(reply, "status") == ["approved, riding lap 3"]
    expect lines_of(reply, "revised").is_empty()
  })
}

test "after a planned exit, turns that break a limit are revised from where a leader changes" {
  with_full_trial_after_lap_2(() => {
    run(["TURNS final out {turns_without_ann}", "LIMIT final bo 0.5 2.5"])
    reply = ask("DROP final ann")
    expect lines_of(reply, "turns") == ["bo:2.5 cy:5.5 di:2 bo:2.5 cy:1 di:0.5"]
    expect lines_of(reply, "breaks-limit").is_empty()
    expect lines_of(reply, "revised") == ["from lap 5"]
  })
}

test "a rider who pulls out half a lap early leaves the turns as they were" {
  with_full_trial_after_lap_2(() => {
    later_turns = "bo:2.5 cy:3.5 di:1.5 bo:2.5 cy:3"
    run(["TURNS final ann:1 out {later_turns}"])
    reply = ask("LAP final 3 15.254 ann:0.5 out bo:0.5")
    expect lines_of(reply, "turns") == [later_turns]
    expect lines_of(reply, "lowest") == ["bo:5.76 cy:6.95 di:9.78 kJ"]
    expect lines_of(reply, "revised").is_empty()
    expect lines_of(ask("UNDO final 3"), "turns") == ["ann:1 out {later_turns}"]
  })
}

test "a mistyped command word closes a connection only before its first OK" {
  with_full_trial_after_lap_2(() => {
    expect ask("UDNO final 2") == "ERR unknown there's no such command, so send HELP"
    expect lines_of(ask("UNDO final 2"), "status") == ["approved, riding lap 2"]

    expect send("refused", "SHOW nobody").starts_with("ERR missing ")
    for connection in ["new", "refused"] {
      reply = write_bytes(connection, "UDNO final 1\n", 1s)
      expect reply.bytes()
        == "ERR unknown there's no such command, so connect again and send HELP\n"
      expect reply.is_closed()
    }
  })
}

fn rider_names(shown: Str) -> List<Text> {
  lines_of(shown, "rider").map(line => "{line.cut(' ').0}")
}

test "a new rider takes the place and turns of the one who was removed, but not their limit" {
  with_pull_out_draft(() => {
    run(["LIMIT final ann 1 2", "REMOVE final ann"])
    reply = ask("RIDER final eve 380 28")
    expect lines_of(reply, "turns") == ["eve:4 bo:4 cy:4 di:1 out eve:3"]
    expect lines_of(reply, "lowest") == ["eve:6.46 bo:7.76 cy:10.98 di:12.36 kJ"]
    expect lines_of(reply, "breaks-limit").is_empty() and lines_of(reply, "status") == ["draft"]
    expect rider_names(ask("SHOW final")) == ["eve", "bo", "cy", "di"]
  })
}

test "empty places survive CLONE and a power failure, and are filled from the front" {
  with_pull_out_draft(() => {
    run(["REMOVE final cy", "REMOVE final ann", "CLONE final s"])
    power_loss()
    start([])
    for race in ["s", "final"] {
      expect send("later", "RIDER {race} eve 380 28") == "status incomplete, with 3 of 4 riders\nOK"
      reply = send("later", "RIDER {race} flo 430 22")
      expect lines_of(reply, "turns") == ["eve:4 bo:4 flo:4 di:1 out eve:3"]
      expect lines_of(reply, "lowest") == ["eve:6.46 bo:7.76 flo:10.98 di:12.36 kJ"]
    }
  })
}

test "when two coaches each replace a rider at once, the others keep their places" {
  with_pull_out_draft(() => {
    swaps = [("ann", "eve"), ("cy", "flo")]
    _ = at_once(2, (number, connection) => {
      (leaving, joining) = swaps[number]
      send(connection, "REMOVE final {leaving}") + send(connection, "RIDER final {joining} 400 25")
    })

    expect rider_names(ask("SHOW final")).join(" ") is "eve bo flo di" | "flo bo eve di"
  })
}

test "only FASTEST and ADOPT give up on a race that keeps changing, at the third change" {
  request = each("FASTEST final", "ADOPT final", "EASE final", "LAP final 1 21", "DROP final di")
  changes = each(2, 3, 8)
  with_short_trial(() => {
    turns = lines_of(ask("SHOW final"), "turns")

    // Work takes no time here, so a slow disk keeps these paces in line. One gets in under each
    // try.
    set_disk_fault(:slow(200ms))
    for i in 0..changes { _ = write_bytes("other-{i}", "PACE final 5{i}\n", 1ms) }
    reply = ask(request)
    set_disk_fault(:ok)

    shown = ask("SHOW final")
    if changes >= 3 and request is "FASTEST final" | "ADOPT final" {
      expect reply == "ERR busy the race kept changing during the search, so try again"
      expect lines_of(shown, "turns") == turns
    } else {
      expect reply.ends_with("\nOK")
    }
  })
}

test "races are listed and deleted" {
  with_server(() => {
    run(["NEW b", "NEW a", "CLONE a c", "DELETE b"])
    expect ask("LIST") == "race a\nrace c\nOK"
    expect ask("DELETE b") == "ERR missing there's no race called b"
  })
}

test "a change that races with a deletion doesn't bring the race back" {
  with_team(() => {
    _ = send_at_once(["PACE final 55", "DELETE final"])
    expect ask("LIST") == "OK"
  })
}

test "HELP lists the commands, and QUIT closes the connection" {
  with_server(() => {
    expect lines_of(ask("help"), "help").size == 23
    reply = write_bytes("coach", "QUIT\nNEW a\n", 1s)
    expect reply.bytes() == "OK\n" and reply.is_closed()
  })
}
