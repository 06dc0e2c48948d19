// RIDER, REMOVE and ORDER.
import server/scenarios { power_loss, start }
import ../main { with_server }
import ./coach { ask, at_once, lines_of, run, send }
import ./setups { enter_team, even_turns, with_pull_out_draft, with_team }

with scenarios

fn rider_names(shown: Str) -> List<Text> {
  lines_of(shown, "rider").map(line => "{line.cut(' ').0}")
}

test "riders are entered, corrected, replaced and put in order" {
  with_server(() => {
    run(["NEW final"])
    enter_team()
    expect ask("RIDER final eve 350 20") == "ERR full the team has four riders, so REMOVE one first"
    expect ask("ORDER final ann bo cy eve") == "ERR missing the team has no rider called eve"
    expect ask("ORDER final ann bo cy ann") == "ERR usage name each rider once"
    run([
      "RIDER final Bo 405 23.55 79 0.185",
      "REMOVE final ann",
      "RIDER final eve 350 20 70",
      "ORDER final eve di bo cy",
    ])
    expect lines_of(ask("SHOW final"), "rider") == [
      "eve 350 W 20 kJ 70 kg 0.2 m2",
      "di 370 W 20 kJ 85 kg 0.2 m2",
      "bo 405 W 23.55 kJ 79 kg 0.185 m2",
      "cy 430 W 22 kJ 85 kg 0.2 m2",
    ]
    expect ask("SHOW heat") == "ERR missing there's no race called heat"
  })
}

test "a rider's figures have to be in range" {
  with_server(() => {
    run(["NEW final", "RIDER final ann 50 1 30 0.1", "RIDER final ann 1000 100 200 0.5"])
    for figures in [
      "49 20", "1001 20", "400 0.999", "400 20000", "400 -5", "400 20 29", "400 20 80 0.51", "400",
      "400 20 80 0.2 1",
    ] {
      expect ask("RIDER final bo {figures}").starts_with("ERR usage ")
    }
  })
}

test "correcting a rider's power keeps their mass and drag area" {
  with_team(() => {
    run(["RIDER final ann 380 28 100 0.26", "PACE final 43 59", "TURNS final {even_turns}"])
    expect lines_of(ask("RIDER final ann 379 28"), "runs-out") == ["ann by 2250 m"]
    expect ask("APPROVE final") == "ERR reserve a rider would run out"
    expect lines_of(ask("SHOW final"), "rider")[0] == "ann 379 W 28 kJ 100 kg 0.26 m2"
  })
}

test "a new rider takes the place and turns of the one who was removed, but not their limit" {
  with_pull_out_draft(() => {
    run(["LIMIT final ann 1 2", "REMOVE final ann"])
    reply = ask("RIDER final eve 380 28")
    expect lines_of(reply, "turns") == ["eve:4 bo:4 cy:4 di:1 out eve:3"]
    expect lines_of(reply, "lowest") == ["eve:6.46 bo:7.76 cy:10.98 di:12.36 kJ"]
    expect lines_of(reply, "breaks-limit").is_empty() and lines_of(reply, "status") == ["draft"]
    expect rider_names(ask("SHOW final")) == ["eve", "bo", "cy", "di"]
  })
}

test "empty places survive CLONE and a power failure, and are filled from the front" {
  with_pull_out_draft(() => {
    run(["REMOVE final cy", "REMOVE final ann", "CLONE final s"])
    power_loss()
    start([])
    for race in ["s", "final"] {
      expect send("later", "RIDER {race} eve 380 28") == "status incomplete, with 3 of 4 riders\nOK"
      reply = send("later", "RIDER {race} flo 430 22")
      expect lines_of(reply, "turns") == ["eve:4 bo:4 flo:4 di:1 out eve:3"]
      expect lines_of(reply, "lowest") == ["eve:6.46 bo:7.76 flo:10.98 di:12.36 kJ"]
    }
  })
}

test "when five riders are entered at once, four get a place" {
  with_server(() => {
    run(["NEW final"])
    replies = at_once(5, (number, connection) => send(connection, "RIDER final r{number} 400 20"))
    expect replies.count(reply => reply.starts_with("ERR full ")) == 1
    expect lines_of(ask("SHOW final"), "rider").size == 4
  })
}

test "when two coaches each replace a rider at once, the others keep their places" {
  with_pull_out_draft(() => {
    swaps = [("ann", "eve"), ("cy", "flo")]
    _ = at_once(2, (number, connection) => {
      (leaving, joining) = swaps[number]
      send(connection, "REMOVE final {leaving}") + send(connection, "RIDER final {joining} 400 25")
    })

    expect rider_names(ask("SHOW final")).join(" ") is "eve bo flo di" | "flo bo eve di"
  })
}
