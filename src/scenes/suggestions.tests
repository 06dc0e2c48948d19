// SUGGEST, ADOPT and EASE.
import server/scenarios
import ../main { with_server }
import ./coach { ask, lines_of, run, send_at_once }
import ./setups { enter_team, even_turns, with_short_trial, with_stretched_team, with_team }

with scenarios

test "a suggestion changes nothing until it's adopted" {
  with_team(() => {
    run(["PACE final 43 60.5", "TURNS final {even_turns}"])
    before = ask("SHOW final")
    suggestion = ask("SUGGEST final")
    expect lines_of(suggestion, "runs-out").is_empty()
    expect lines_of(suggestion, "gain")[0].ends_with(" kJ in the lowest reserve")
    expect ask("SHOW final") == before

    expect lines_of(ask("ADOPT final"), "turns") == lines_of(suggestion, "turns")
    run(["APPROVE final"])
    expect lines_of(ask("SUGGEST final"), "gain") == ["none, so keep these turns"]
    expect lines_of(ask("ADOPT final"), "status") == ["approved"]
  })
}

test "an uneven team at its limit is given turns that hold" {
  with_stretched_team((pace, _) => {
    run(["PACE final {pace}"])
    expect lines_of(ask("SUGGEST final"), "runs-out") == []
    expect lines_of(ask("ADOPT final"), "runs-out") == []
    run(["APPROVE final"])
  })
}

test "when no turns can hold the pace, the best ones still say who runs out" {
  with_team(() => {
    run(["PACE final 43 66"])
    expect not lines_of(ask("ADOPT final"), "runs-out").is_empty()
    expect ask("APPROVE final") == "ERR reserve a rider would run out"
  })
}

test "adopting turns doesn't undo what another coach changes meanwhile" {
  with_server(() => {
    run(["NEW final 500 2"])
    enter_team()
    _ = send_at_once(["ADOPT final", "PACE final 45 62", "RIDER final di 300 10"])
    shown = ask("SHOW final")
    expect lines_of(shown, "pace") == ["45 62"]
    expect lines_of(shown, "rider")[3].starts_with("di 300 W")
  })
}

test "EASE slows a draft's every lap and keeps its turns, though better ones are on offer" {
  with_team(() => {
    run(["TURNS final {even_turns}", "PACE final 43 60.5"])
    expect ask("SUGGEST final").ends_with("\ngain 8.04 kJ in the lowest reserve\nOK")
    reply = ask("EASE final")
    expect lines_of(reply, "pace") == ["42.71{" 59.94".repeat(15)}"]
    expect lines_of(reply, "turns") == [even_turns]
    expect lines_of(reply, "lowest") == ["ann:9.24 bo:6.71 cy:9.83 di:0.10 kJ"]
    expect lines_of(reply, "finish") == ["4:06.297 with 4 riders, timed on bo"]
  })
}

test "a trial that no turns can save is eased until it holds" {
  with_short_trial(() => {
    run(["PACE final 80"])
    expect lines_of(ask("LAP final 1 20"), "status") == ["unapproved, riding lap 2"]
    reply = ask("EASE final")
    expect lines_of(reply, "status") == ["approved, riding lap 2"]
    expect lines_of(reply, "pace")[0].starts_with("7")
  })
}

test "the pace that's shown for an approved plan holds when it's typed back" {
  with_team(() => {
    run(["PACE final 43 62.13", "TURNS final {even_turns}", "EASE final"])
    pace = lines_of(ask("APPROVE final"), "pace")[0]
    expect lines_of(ask("PACE final {pace}"), "runs-out") == []
  })
}
