// PACE, TURNS, CHART and APPROVE.
import server/scenarios
import ../main { with_server }
import ./coach { ask, lines_of, run, send_at_once, status }
import ./setups { enter_team, even_turns, with_team }

with scenarios

test "the last speed of a pace holds to the finish" {
  with_server(() => {
    run(["NEW short 1000 4"])
    expect lines_of(ask("SHOW short"), "pace") == ["50 50 50 50"]
    run(["PACE short 43 60.25"])
    expect ask("PACE short 50 50 50 50 50") == "ERR distance give 1 to 4 speeds"
    for speed in ["9.99", "100.01", "60.001", "fast", ""] {
      expect ask("PACE short {speed}").starts_with("ERR usage ")
    }

    expect lines_of(ask("SHOW short"), "pace") == ["43 60.25 60.25 60.25"]
    expect ask("TURNS short ann:4") == "ERR incomplete enter four riders first"
  })
}

test "the fastest pace isn't shown as one that PACE refuses" {
  with_server(() => {
    run(["NEW final 4000 26", "PACE final 100"])
    expect lines_of(ask("SHOW final"), "pace") == ["100{" 100".repeat(25)}"]
  })
}

test "turns are taken only if they fit the distance and the rotation" {
  with_team(() => {
    turns = "ann:1.5 bo:2 cy:2.5 di:2 out ann:3 bo:2 cy:2.5 ann:0.5"
    run(["TURNS final {turns}"])
    for (bad, reply) in [
      ("ann:8 bo:7.5", "distance the turns add up to 15.5 laps, not 16"),
      ("ann:8 bo:8.5", "distance the turns add up to 16.5 laps, not 16"),
      ("bo:16", "rotation turn 1 belongs to ann"),
      ("ann:8 cy:8", "rotation turn 2 belongs to bo"),
      ("ann:4 out bo:3 cy:3 di:3 ann:3", "rotation turn 5 belongs to bo"),
      ("ann:4 out bo:4 out cy:8", "rotation three riders have to finish"),
      ("eve:16", "missing the team has no rider called eve"),
      ("ann:16 out", `usage "out" needs a turn after it`),
      ("ann:8 out out bo:8", "usage a turn is name:laps, in whole or half laps"),
      ("ann:16 bo:0", "usage a turn is name:laps, in whole or half laps"),
      ("ann:8.2 bo:7.8", "usage a turn is name:laps, in whole or half laps"),
    ] {
      expect ask("TURNS final {bad}") == "ERR {reply}"
    }

    expect lines_of(ask("SHOW final"), "turns") == [turns]
  })
}

test "each change is answered with who would run out" {
  with_team(() => {
    run(["PACE final 43 60.5"])
    expect ask("TURNS final {even_turns}").lines() == [
      "pace 43{" 60.5".repeat(15)}",
      "turns {even_turns}",
      "lowest ann:7.66 bo:4.93 cy:8.38 di:-2.10 kJ",
      "runs-out di by 3875 m",
      "finish 4:04.070 with 4 riders, timed on bo",
      "status draft",
      "OK",
    ]
    expect lines_of(ask("PACE final 43 58"), "runs-out").is_empty()
    expect ask("REMOVE final di") == "status incomplete, with 3 of 4 riders\nOK"
    expect ask("CHART final") == "ERR incomplete enter four riders first"
  })
}

test "the chart has a row for each half lap" {
  with_server(() => {
    run(["NEW final 667 2"])
    enter_team()
    run(["PACE final 45 60", "TURNS final ann:1 bo:0.5 out cy:0.5"])
    expect lines_of(ask("CHART final"), "chart") == [
      "metres   km/h  leader    ann     bo     cy     di",
      "   166  45.00  ann     26.26  23.66  22.00  19.63",
      "   333  45.00  ann     24.53  23.32  22.00  19.27",
      "   500  60.00  bo      21.07  18.62  19.67  17.03",
      "   667  60.00  cy      18.94      -  15.27  14.11",
    ]
  })
}

test "twelve laps of a 333⅓ m track are exactly 4,000 m" {
  with_server(() => {
    run(["NEW final 4000 12"])
    enter_team()
    run(["PACE final 45 59"])
    reply = ask("TURNS final ann:1.5 bo:1.5 cy:1.5 di:1.5 ann:1.5 bo:1.5 cy:1.5 di:1.5")
    expect lines_of(reply, "lowest") == ["ann:12.04 bo:9.68 cy:12.42 di:4.07 kJ"]
    expect lines_of(reply, "finish") == ["4:10.396 with 4 riders, timed on bo"]

    metres = lines_of(ask("CHART final"), "chart").map(row => "{row.words().list()[0]}")
    expect metres[1..4] == ["166", "333", "500"] and metres.last() == "4000"
  })
}

test "a plan is approved only if nobody runs out" {
  with_team(() => {
    run(["PACE final 43 60.5", "TURNS final {even_turns}"])
    expect ask("APPROVE final") == "ERR reserve a rider would run out"
    expect status() == "draft"
    run(["PACE final 43 58", "APPROVE final"])
    expect status() == "approved"

    run(["NEW empty"])
    expect ask("APPROVE empty") == "ERR incomplete enter four riders first"
  })
}

test "a change withdraws the approval, and a refused one doesn't" {
  with_team(() => {
    for change in [
      "PACE final 51",
      "TURNS final {even_turns}",
      "RIDER final di 371 20",
      "ORDER final bo ann cy di",
      "LIMIT final di 1 3",
    ] {
      run(["APPROVE final"])
      expect ask("TURNS final ann:1").starts_with("ERR ") and status() == "approved"
      run([change])
      expect status() == "draft"
    }
  })
}

test "an approval that races with a faster pace never covers it" {
  with_team(() => {
    _ = send_at_once(["APPROVE final", "PACE final 70"])
    expect status() == "draft"
  })
}
