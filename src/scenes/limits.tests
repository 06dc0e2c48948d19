// LIMIT, and how turns are judged by the limits.
import server/scenarios { power_loss, start }
import ./coach { ask, lines_of, run, send, send_at_once, status }
import ./setups {
  even_turns, ride_on_schedule, with_full_trial_after_lap_2, with_limited_draft,
  with_limited_trial_after_lap_1, with_short_trial, with_team,
}

with scenarios

const unlimited_turns = "ann:0.5 bo:3 cy:4 di:1.5 ann:4.5 out bo:1 cy:1.5"

test "a limit is two lengths in whole or half laps, for a rider on the team" {
  with_limited_draft(() => {
    before = ask("SHOW final")
    for figures in ["3 2", "0 2", "1.25 2", "1 2.2", "1 40.5", "-1 2", "2", "", "1 2 3", "none 2"] {
      expect ask("LIMIT final ann {figures}").starts_with("ERR usage ")
    }

    expect ask("LIMIT final zoe 1 2") == "ERR missing the team has no rider called zoe"
    expect ask("SHOW final") == before
    run(["LIMIT final ann 0.5 40", "LIMIT final bo 2 2"])
    expect ask("SHOW final").lines()[4..7]
      == ["rider di 370 W 20 kJ 85 kg 0.2 m2", "limit ann 0.5 40", "limit bo 2 2"]
  })
}

test "a limit stays with its rider, and goes with them" {
  with_limited_draft(() => {
    run([
      "ORDER final di cy bo ann",
      "RIDER final ann 385 28",
      "LIMIT final bo none",
      "CLONE final s",
    ])
    power_loss()
    start([])
    expect lines_of(send("later", "SHOW s"), "limit") == ["di 1 2", "cy 1 3", "ann 1.5 2.5"]
    _ = send("later", "REMOVE s di")
    expect send("later", "LIMIT s bo 1 1") == "status incomplete, with 3 of 4 riders\nOK"
    expect send("later", "RIDER s di 370 20").ends_with("\nOK")
    expect lines_of(send("later", "SHOW s"), "limit") == ["cy 1 3", "bo 1 1", "ann 1.5 2.5"]
  })
}

test "a limit stays with a rider who is corrected while an earlier place is empty" {
  with_team(() => {
    run(["PACE final 43 59", "TURNS final {even_turns}", "LIMIT final cy 1 1.5", "REMOVE final bo"])
    expect ask("RIDER final cy 440 22") == "status incomplete, with 3 of 4 riders\nOK"
    reply = ask("RIDER final bo 400 24")
    expect lines_of(reply, "turns") == [even_turns]
    expect lines_of(reply, "lowest") == ["ann:11.48 bo:9.31 cy:13.22 di:3.47 kJ"]
    expect lines_of(reply, "breaks-limit") == ["cy:2 cy:2"]
  })
}

test "a clone is judged by a limit that was set during the trial" {
  with_full_trial_after_lap_2(() => {
    run(["LIMIT final cy 1 1.5", "CLONE final s"])
    clone = ask("SHOW s")
    expect lines_of(clone, "limit") == ["cy 1 1.5"]
    expect lines_of(clone, "breaks-limit") == ["cy:2 cy:2"]
    expect lines_of(clone, "status") == ["draft"]
    expect ask("APPROVE s") == "ERR limit a turn is outside its rider's limits"
  })
}

test "a limit can be set until the trial is over" {
  with_short_trial(() => {
    before = ask("LAP final 1 21")
    expect ask("LIMIT final bo 1 2") == before
    expect ask("SHOW final").contains("\nlimit bo 1 2\nlap 1 ")
    run(["DROP final cy", "DROP final di abandon"])
    expect ask("LIMIT final bo none") == "ERR stage the trial is over"
  })
}

test "turns that break a limit are accepted and listed, but never approved" {
  with_limited_draft(() => {
    run(["PACE final 43 62.2"])
    reply = ask("TURNS final {unlimited_turns}")
    expect lines_of(reply, "runs-out").is_empty()
    expect reply.contains("\nbreaks-limit ann:0.5 bo:3 cy:4 ann:4.5\nfinish ")
    expect ask("SHOW final").ends_with(reply)
    expect ask("APPROVE final") == "ERR limit a turn is outside its rider's limits"
    expect ask("PACE final 43 66").contains(" m\nbreaks-limit ")
    expect ask("APPROVE final") == "ERR reserve a rider would run out"

    eased = ask("EASE final")
    expect lines_of(eased, "turns") == [unlimited_turns] and lines_of(eased, "runs-out").is_empty()
    expect ask("APPROVE final").starts_with("ERR limit ")
  })
}

test "the last turn may be under the shortest, but not over the longest" {
  with_limited_draft(() => {
    reply = ask("TURNS final ann:2 bo:2 cy:3 di:2 ann:2.5 bo:2 cy:2 di:0.5")
    expect lines_of(reply, "breaks-limit").is_empty()
    run(["APPROVE final"])
    too_long = ask("TURNS final ann:2 bo:2 cy:2 di:2 ann:2 bo:2 cy:1.5 di:2.5")
    expect lines_of(too_long, "breaks-limit") == ["di:2.5"]
  })
}

test "a leader who is past their longest may change at once, but not stay on" {
  with_limited_trial_after_lap_1(() => {
    ride_on_schedule(2)
    reply = ask("LAP final 3 15.254 ann:1")
    expect lines_of(reply, "turns") == ["bo:1 cy:2 di:2 ann:2 bo:2 cy:2 di:2"]
    expect lines_of(reply, "breaks-limit").is_empty() and lines_of(reply, "revised").is_empty()
    expect lines_of(reply, "status") == ["approved, riding lap 4"]

    longer = ask("TURNS final ann:0.5 bo:1 cy:1.5 di:2 ann:2 bo:2 cy:2 di:2")
    expect lines_of(longer, "breaks-limit") == ["ann:3.5"]
    expect lines_of(longer, "status") == ["unapproved, riding lap 4"]
  })
}

test "a leader who is under their shortest has to stay on" {
  with_limited_trial_after_lap_1(() => {
    turns = each("bo:2 cy:2 di:2 ann:2 bo:2 cy:3 di:2", "out bo:2 cy:3 di:2 bo:2 cy:3 di:1 bo:2")
    expect lines_of(ask("TURNS final {turns}"), "breaks-limit") == ["ann:1"]
  })
}

test "turns within the limits are suggested, even if someone then runs out" {
  with_limited_draft(() => {
    run(["PACE final 43 62.2", "TURNS final {unlimited_turns}"])
    suggestion = ask("SUGGEST final")
    expect lines_of(suggestion, "gain")[0].starts_with("-")
    adopted = ask("ADOPT final")
    expect lines_of(adopted, "turns") == lines_of(suggestion, "turns")
    expect lines_of(adopted, "breaks-limit").is_empty()
    expect not lines_of(adopted, "runs-out").is_empty()
  })
}

test "an approval that races with a tighter limit never covers it" {
  with_limited_draft(() => {
    _ = send_at_once(["APPROVE final", "LIMIT final cy 1 1.5"])
    expect status() == "draft"
  })
}
