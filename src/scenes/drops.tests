// DROP, and abandoning a trial. revisions.tests has what a drop does to the turns.
import server/scenarios
import ./coach { ask, chart_after, lines_of, run, send_at_once, show_and_chart, status }
import ./setups {
  even_turns, turns_without_ann, with_full_trial_after_lap_2, with_limited_trial_after_lap_1,
  with_short_trial, with_team,
}

with scenarios

test "a dropped rider leaves the rotation for good" {
  with_short_trial(() => {
    run(["LAP final 1 21"])
    reply = ask("DROP final bo")
    expect not reply.contains("bo") and lines_of(reply, "status") == ["approved, riding lap 2"]
    expect ask("DROP final bo") == "ERR missing bo is already out"
    expect ask("TURNS final ann:1 bo:2") == "ERR rotation turn 2 belongs to cy"
    expect ask("LAP final 2 15 bo:1") == "ERR rotation turn 1 belongs to cy"
    expect ask("TURNS final ann:1 out cy:2") == "ERR rotation three riders have to finish"
    run(["TURNS final cy:1 di:1 ann:0.5 cy:0.5"])
    expect lines_of(ask("SHOW final"), "dropped") == ["bo at 250 m"]
  })
}

test "when the leader drops, the next rider has to take a turn" {
  with_short_trial(() => {
    run(["LAP final 1 21", "DROP final ann"])
    expect ask("TURNS final cy:3") == "ERR rotation turn 1 belongs to bo"
  })
}

test "a leader who is dropped under their shortest breaks nothing" {
  with_limited_trial_after_lap_1(() => {
    reply = ask("DROP final ann")
    expect lines_of(reply, "turns")[0].starts_with("bo:")
    expect lines_of(reply, "breaks-limit").is_empty()
  })
}

test "a lap and a drop that are sent at once both count, in one order or the other" {
  with_short_trial(() => {
    lap_first = chart_after("a", ["LAP # 1 21", "DROP # ann"])
    drop_first = chart_after("b", ["DROP # ann", "LAP # 1 21"])
    replies = send_at_once(["LAP final 1 21", "DROP final ann"])
    expect replies.all(reply => reply.ends_with("\nOK"))
    expect [lap_first, drop_first].has(ask("CHART final"))
  })
}

// ## Losing a second rider

fn abandon_refusal(already_out: Str) -> Text {
  "ERR abandon {already_out} is already out, so this would end the trial. "
    + "To go ahead, send it again with abandon after the name"
}

test "losing a second rider ends the trial with no time" {
  with_short_trial(() => {
    run(["LAP final 1 21 ann:0.5 out bo:0.5"])
    expect ask("DROP final ann") == "ERR missing ann is already out"
    expect ask("DROP final cy abandon") == "status abandoned, with fewer than three riders\nOK"
    for request in ["LAP final 2 15", "DROP final di", "PACE final 50", "SUGGEST final"] {
      expect ask(request) == "ERR stage the trial is over"
    }

    expect lines_of(ask("CHART final"), "chart").size == 3
    expect lines_of(ask("SHOW final"), "finish").is_empty()
  })
}

test "an abandoned trial shows both drops, and its clone has the whole team" {
  with_full_trial_after_lap_2(() => {
    run(["DROP final di", "LAP final 3 15.254 bo:1", "DROP final ann abandon", "CLONE final s"])
    expect ask("SHOW final").lines().last_items(5) == [
      "lap 3 15.254 bo:1",
      "dropped di at 500 m",
      "dropped ann at 750 m",
      "status abandoned, with fewer than three riders",
      "OK",
    ]

    clone = ask("SHOW s")
    expect lines_of(clone, "rider").size == 4 and lines_of(clone, "turns") == [even_turns]
    expect lines_of(clone, "lowest") == ["ann:11.48 bo:9.31 cy:12.26 di:3.47 kJ"]
    expect lines_of(clone, "status") == ["draft"]
  })
}

test "a drop ends the trial only with the word abandon, and other refusals come first" {
  with_full_trial_after_lap_2(() => {
    expect lines_of(ask("DROP final di abandon"), "status") == ["approved, riding lap 3"]
    expect ask("DROP final di") == "ERR missing di is already out"
    expect ask("DROP final eve") == "ERR missing the team has no rider called eve"
    for words in ["now", "abandon now", "abandon abandon"] {
      expect ask("DROP final cy {words}") == "ERR usage DROP race name [abandon]"
    }

    expect ask("DROP final cy") == abandon_refusal("di")
    expect ask("DROP final cy abandon") == "status abandoned, with fewer than three riders\nOK"
    expect ask("UNDO final 2").starts_with("ERR lap ")
    expect ask("DROP final bo") == "ERR stage the trial is over"
  })
}

test "a pull-out that never happened can be mended, when a real drop would end the trial" {
  with_full_trial_after_lap_2(() => {
    run(["TURNS final out {turns_without_ann}", "LAP final 3 15.254"])
    before = show_and_chart()
    expect ask("DROP final di") == abandon_refusal("ann")
    expect show_and_chart() == before
    run(["UNDO final 3", "LAP final 3 15.254 bo:1"])
    expect lines_of(ask("DROP final di"), "status") == ["approved, riding lap 4"]
  })
}

test "dropping a rider who is called abandon doesn't end a trial unasked" {
  with_team(() => {
    run(["REMOVE final di", "RIDER final abandon 370 20", "APPROVE final", "START final"])
    run(["DROP final bo"])
    expect ask("DROP final abandon") == abandon_refusal("bo")
    run(["DROP final abandon ABANDON"])
    expect status() == "abandoned, with fewer than three riders"
  })
}

test "when two coaches each drop a rider at once, the trial goes on" {
  with_short_trial(() => {
    replies = send_at_once(["DROP final cy", "DROP final di"])
    expect replies.count(reply => reply.starts_with("ERR abandon ")) == 1
    expect status() == "approved, riding lap 1"
  })
}
