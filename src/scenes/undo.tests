// UNDO.
import server/scenarios { power_loss, start }
import ./coach { ask, chart_after, lines_of, run, send, send_at_once, show_and_chart, status }
import ./setups {
  even_turns, lap_2_reply, ride_on_schedule, with_full_trial_after_lap_1,
  with_full_trial_after_lap_2, with_short_trial,
}

with scenarios

test "a mistyped lap is taken back with its revision, and entered again" {
  with_full_trial_after_lap_2(() => {
    before = show_and_chart()
    expect lines_of(ask("LAP final 3 12.5"), "revised").size == 1
    expect ask("UNDO final 3") == lap_2_reply
    expect lines_of(ask("SHOW final"), "lap") == ["1 20.930 ann:1", "2 15.254 ann:1"]
    expect show_and_chart() == before

    reply = ask("LAP final 3 15.2")
    expect lines_of(reply, "turns") == ["bo:1 cy:2 di:2 ann:2 bo:2 cy:2 di:2"]
    expect lines_of(reply, "lowest") == ["bo:9.25 cy:12.25 di:3.46 ann:11.42 kJ"]
    expect lines_of(reply, "finish")[0].starts_with("4:09.686 ")
    expect lines_of(reply, "revised").is_empty()
  })
}

test "a lap that's taken back can be entered with other turns" {
  with_full_trial_after_lap_2(() => {
    run(["LAP final 3 15.254 {each("", "out bo:1")}"])
    expect ask("UNDO final 3") == lap_2_reply
    expect lines_of(ask("LAP final 3 15.254 ann:0.5 bo:0.5"), "lowest")
      == ["bo:10.34 cy:12.31 di:3.47 ann:10.04 kJ"]
  })
}

test "laps are taken back after a power failure, each just once" {
  with_full_trial_after_lap_2(() => {
    run(["LAP final 3 51.2"])
    after_lap_3 = ask("SHOW final")
    run(["LAP final 4 15.254"])
    power_loss()
    start([])
    expect send("later", "UNDO final 4").ends_with("\nOK")
    expect send("later", "SHOW final") == after_lap_3
    expect send("later", "UNDO final 4") == "ERR lap the last lap is 3"
    expect send("later", "UNDO final 3") == lap_2_reply
  })
}

test "laps are taken back to the start, and the trial stays started" {
  with_full_trial_after_lap_2(() => {
    run(["UNDO final 2"])
    reply = ask("UNDO final 1")
    expect lines_of(reply, "pace") == ["43{" 59".repeat(15)}"]
    expect lines_of(reply, "turns") == [even_turns]
    expect lines_of(reply, "status") == ["approved, riding lap 1"]
    for number in [1, 0] {
      expect ask("UNDO final {number}") == "ERR lap no lap has been ridden"
    }

    expect ask("RIDER final ann 385 28") == "ERR stage the trial has started"
  })
}

test "UNDO takes back a later pace and turns, and judges the plan by today's limits" {
  with_full_trial_after_lap_2(() => {
    run(["LAP final 3 15.254", "LIMIT final cy 1 1.5", "FASTEST final"])
    expect ask("UNDO final 3")
      == lap_2_reply
        .replace("finish", "breaks-limit cy:2 cy:2\nfinish")
        .replace("approved", "unapproved")
    expect lines_of(ask("SHOW final"), "limit") == ["cy 1 1.5"]
  })
}

test "taking back the last lap of a finished trial has it ridden again" {
  with_full_trial_after_lap_1(_ => {
    ride_on_schedule(15)
    expect ask("LAP final 16 16.254")
      == "finish 4:10.740 with 4 riders, timed on bo\nstatus finished\nOK"
    reply = ask("UNDO final 16")
    expect lines_of(reply, "pace") == ["59"] and lines_of(reply, "turns") == ["di:1"]
    expect lines_of(reply, "status") == ["approved, riding lap 16"]
    expect ask("LAP final 16 15.1")
      == "finish 4:09.586 with 4 riders, timed on bo\nstatus finished\nOK"
  })
}

test "UNDO needs a trial, and its last lap's number" {
  with_full_trial_after_lap_2(() => {
    before = ask("SHOW final")
    for number in ["1", "3", "0", "-2", "99999999999999999999"] {
      expect ask("UNDO final {number}") == "ERR lap the last lap is 2"
    }

    for words in ["", "two", "2.0", "-", "2 2"] {
      expect ask("UNDO final {words}") == "ERR usage UNDO race number"
    }

    run(["CLONE final s"])
    expect ask("UNDO s 1") == "ERR stage START the trial first"
    run(["APPROVE s"])
    expect ask("UNDO s 0") == "ERR stage START the trial first"
    expect ask("SHOW final") == before
  })
}

test "UNDO never brings a dropped rider back" {
  with_full_trial_after_lap_2(() => {
    run(["DROP final cy"])
    before = show_and_chart()
    run(["LAP final 3 12.5", "UNDO final 3"])
    expect ask("UNDO final 2") == "ERR lap a rider was dropped after lap 2, and can't return"
    expect show_and_chart() == before

    run(["LAP final 3 15.2", "DROP final di abandon"])
    expect ask("UNDO final 3") == "ERR lap a rider was dropped after lap 3, and can't return"
    expect status() == "abandoned, with fewer than three riders"
  })
}

test "when two timekeepers take back the same lap, only that lap is lost" {
  with_short_trial(() => {
    run(["LAP final 1 21", "LAP final 2 12.5"])
    replies = send_at_once(["UNDO final 2", "UNDO final 2"])
    expect replies.count(reply => reply == "ERR lap the last lap is 1") == 1
    expect lines_of(ask("SHOW final"), "lap") == ["1 21.000 ann:1"]
  })
}

test "an UNDO that races with the next lap or a drop comes wholly before it, or is refused" {
  with_short_trial(() => {
    other = each("LAP # 2 15", "DROP # cy")
    undo_first = chart_after("a", if other.starts_with("DROP") { [other] } else { [] })
    undo_last = chart_after("b", ["LAP # 1 21", other])
    run(["LAP final 1 21"])
    replies = send_at_once(["UNDO final 1", other.replace("#", "final")])
    expect ask("CHART final") == if replies[0].ends_with("\nOK") { undo_first } else { undo_last }
  })
}

test "whatever fails, a lap is taken back whole or not at all, and a confirmed UNDO is kept" {
  with_short_trial(() => {
    without_lap = ask("SHOW final")
    run(["LAP final 1 21 ann:0.5 bo:0.5"])
    with_lap = ask("SHOW final")
    reply = simulate(() => send("keeper", "UNDO final 1"))
    after = send("reader", "SHOW final")
    expect after == without_lap or (after == with_lap and not reply.ends_with("\nOK"))
  })
}
