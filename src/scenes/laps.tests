// START and LAP.
import server/scenarios { power_loss, start }
import ./coach { ask, chart_after, lines_of, run, send, send_at_once }
import ./setups {
  ride_on_schedule, with_full_trial_after_lap_1, with_full_trial_after_lap_2, with_short_trial,
  with_team,
}

with scenarios

test "a trial needs an approved plan" {
  with_team(() => {
    expect ask("START final") == "ERR stage APPROVE a plan first"
    run(["APPROVE final"])
    expect ask("LAP final 1 21") == "ERR stage START the trial first"
  })
}

test "a trial fixes each lap, and ends with the third rider's time" {
  with_short_trial(() => {
    expect lines_of(ask("LAP final 1 21.5"), "status") == ["approved, riding lap 2"]
    expect lines_of(ask("LAP final 2 15.25 ann:0.5 bo:0.5"), "finish")[0].starts_with("1:06.750 ")
    run(["LAP final 3 15 cy:0.5 di:0.5"])
    expect ask("LAP final 4 14.901 out ann:1")
      == "finish 1:06.651 with 3 riders, timed on cy\nstatus finished\nOK"
    expect lines_of(ask("SHOW final"), "lap") == [
      "1 21.500 ann:1",
      "2 15.250 ann:0.5 bo:0.5",
      "3 15.000 cy:0.5 di:0.5",
      "4 14.901 out ann:1",
    ]
    expect lines_of(ask("CHART final"), "chart")[8].words().list()[..3] == ["1000", "60.40", "ann"]
    for request in [
      "LAP final 5 15", "PACE final 60", "TURNS final ann:1", "ADOPT final", "SUGGEST final",
      "FASTEST final",
    ] {
      expect ask(request) == "ERR stage the trial is over"
    }
  })
}

test "a team that rides its approved turns is saved with them" {
  with_full_trial_after_lap_1(reply => {
    expect lines_of(reply, "turns") == ["ann:1 bo:2 cy:2 di:2 ann:2 bo:2 cy:2 di:2"]
    expect lines_of(reply, "lowest") == ["ann:11.48 bo:9.31 cy:12.26 di:3.47 kJ"]
    expect lines_of(reply, "revised").is_empty()
    ride_on_schedule(16)
    shown = ask("SHOW final")
    expect lines_of(shown, "lap").map(lap => lap.words().list()[2..].join(" "))
      == List.filled_by(16, lap => "{["ann", "bo", "cy", "di"][lap / 2 % 4]}:1")
    expect lines_of(shown, "finish") == ["4:09.740 with 4 riders, timed on bo"]
  })
}

test "a lap is refused if it's repeated, skipped, impossible or out of order" {
  with_short_trial(() => {
    run(["LAP final 1 21"])
    before = ask("SHOW final")
    for (lap, reply) in [
      ("1 21", "lap the next lap is 2"),
      ("3 15", "lap the next lap is 2"),
      ("2 8.999", "usage a lap is ridden at 10 to 100 km/h"),
      ("2 90.001", "usage a lap is ridden at 10 to 100 km/h"),
      ("2 -15", "usage a lap is ridden at 10 to 100 km/h"),
      ("2 15.0001", "usage a time is in seconds, to three places"),
      ("2 15 cy:1", "rotation turn 1 belongs to bo"),
      ("2 15 ann:0.5", "distance the turns add up to 0.5 laps, not 1"),
    ] {
      expect ask("LAP final {lap}") == "ERR {reply}"
    }

    for request in [
      "RIDER final ann 900 90",
      "REMOVE final di",
      "ORDER final bo ann cy di",
      "APPROVE final",
      "START final",
    ] {
      expect ask(request) == "ERR stage the trial has started"
    }

    expect ask("SHOW final") == before
  })
}

test "LAP and UNDO refuse an impossible number in different words, and both take a leading zero" {
  with_full_trial_after_lap_2(() => {
    for number in ["-3", "99999999999999999999"] {
      expect ask("LAP final {number} 15") == "ERR usage LAP race number seconds [turns]"
      expect ask("UNDO final {number}") == "ERR lap the last lap is 2"
    }

    expect ask("LAP final 0 15") == "ERR lap the next lap is 3"
    run(["LAP final 03 15.254", "UNDO final 03"])
  })
}

test "of two faults, the stage or the lap's number is named first, then its time, then a rider" {
  with_full_trial_after_lap_2(() => {
    expect ask("LAP final 4 1") == "ERR lap the next lap is 3"
    expect ask("LAP final 3 1 zoe:1") == "ERR usage a lap is ridden at 10 to 100 km/h"
    expect ask("LAP final 3 15 zoe:1") == "ERR missing the team has no rider called zoe"
    expect ask("REMOVE final zoe") == "ERR stage the trial has started"
  })
}

test "a lap that empties a rider is accepted, and only a plan that spares them is approved" {
  with_short_trial(() => {
    run(["PACE final 90"])
    reply = ask("LAP final 1 10")
    expect lines_of(reply, "overdrawn").map(line => line.cut(' ').0) == ["ann", "bo", "cy", "di"]
    expect lines_of(reply, "status") == ["unapproved, riding lap 2"]
    expect lines_of(reply, "runs-out")[0].ends_with(" m")
    expect lines_of(ask("PACE final 45"), "status") == ["approved, riding lap 2"]
  })
}

test "what a rider is overdrawn by adds up over the laps" {
  with_full_trial_after_lap_2(() => {
    overdrawn = """
      overdrawn ann -7.20 kJ
      overdrawn bo -12.79 kJ
      overdrawn cy -5.19 kJ
      overdrawn di -7.48 kJ
      """
    expect ask("LAP final 3 10 bo:1").starts_with(overdrawn)
    expect ask("LAP final 4 12 bo:1").starts_with(overdrawn.replace("-12.79", "-13.43"))
  })
}

test "when two timekeepers send the same lap, it's counted once" {
  with_short_trial(() => {
    replies = send_at_once(["LAP final 1 21", "LAP final 1 21"])
    expect replies.count(reply => reply == "ERR lap the next lap is 2") == 1
    expect lines_of(ask("SHOW final"), "lap") == ["1 21.000 ann:1"]
  })
}

test "whatever fails, a lap is saved with its revised plan or not at all, and a confirmed one is kept" {
  with_short_trial(() => {
    before = ask("SHOW final")
    reply = simulate(() => send("keeper", "LAP final 1 21 ann:0.5 bo:0.5"))
    after = send("reader", "SHOW final")
    if reply.ends_with("\nOK") {
      expect lines_of(reply, "revised") == ["from lap 2"]
      expect after.ends_with(reply.replace("revised from lap 2\n", ""))
    }

    expect after == before
      or (lines_of(after, "lap").size == 1 and lines_of(after, "pace") == ["60 60 60"])
  })
}

test "after a power failure, a trial goes on from the same reserves, speed and order" {
  with_short_trial(() => {
    unbroken = chart_after("a", ["LAP # 1 19.5", "DROP # ann", "LAP # 2 14"])
    run(["LAP final 1 19.5", "DROP final ann"])
    power_loss()
    start([])
    expect send("later", "LAP final 2 14 cy:1") == "ERR rotation turn 1 belongs to bo"
    expect send("later", "LAP final 2 14").ends_with("\nOK")
    expect send("later", "CHART final") == unbroken
  })
}
