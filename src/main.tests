// A scene runs the real main on a simulated network, disk and clock. These are about the connection
// itself, and scenes/ has those about the commands.
import server/scenarios { set_disk_fault, write_bytes }
import ./scenes/coach { ask, lines_of, run, send }
import ./scenes/setups { with_full_trial_after_lap_2 }

with scenarios

pub fn with_server(scenario: fn()) { scenarios.run(main, settings: ["--port", "8090"], scenario) }

test "HELP lists the commands, and QUIT closes the connection" {
  with_server(() => {
    expect lines_of(ask("help"), "help").size == 23
    reply = write_bytes("coach", "QUIT\nNEW a\n", 1s)
    expect reply.bytes() == "OK\n" and reply.is_closed()
  })
}

test "bad arguments are explained, and the connection stays open" {
  with_server(() => {
    expect ask("NEW") == "ERR usage NEW race [metres laps]"
    expect ask("NEW é") == "ERR usage a name is up to 24 of a-z, 0-9, - and _"
    for track in ["4000 0", "4100 41", "1599 16", "8001 16", "-4000 16", "x y"] {
      expect ask("NEW a {track}") == "ERR usage a race is 1 to 40 laps of 100 to 500 m"
    }

    expect ask("\n  \r\nNEW a 1600 16\r") == "OK"
  })
}

test "a line that's too long closes the connection" {
  with_server(() => {
    reply = write_bytes("coach", "NEW {"a".repeat(5_000)}\n", 1s)
    expect reply.bytes() == "ERR usage a line is at most 4096 bytes\n" and reply.is_closed()
  })
}

test "a connection is closed after four hours of silence, and not before" {
  with_server(() => {
    expect ask("LIST") == "OK"
    expect not write_bytes("coach", "", 239m).is_closed()
    expect write_bytes("coach", "", 2m).is_closed()
  })
}

test "a change that can't be saved gets ERR down, and closes the connection" {
  with_server(() => {
    run(["NEW final"])
    set_disk_fault(:error)
    reply = write_bytes("coach", "PACE final 55\n", 1m)
    expect reply.bytes() == "ERR down the change may not have been saved\n" and reply.is_closed()
  })
}

// ## Words that aren't commands

test "a first line that isn't a command closes the connection, and the lines after it aren't run" {
  with_server(() => {
    reply = write_bytes("stranger", "HELLO\nNEW final\n", 1s)
    expect reply.bytes().starts_with("ERR unknown ") and reply.is_closed()
    expect ask("NEW final") == "OK"
  })
}

test "a mistyped command word closes a connection only before its first OK" {
  with_full_trial_after_lap_2(() => {
    expect ask("UDNO final 2") == "ERR unknown there's no such command, so send HELP"
    expect lines_of(ask("UNDO final 2"), "status") == ["approved, riding lap 2"]

    expect send("refused", "SHOW nobody").starts_with("ERR missing ")
    for connection in ["new", "refused"] {
      reply = write_bytes(connection, "UDNO final 1\n", 1s)
      expect reply.bytes()
        == "ERR unknown there's no such command, so connect again and send HELP\n"
      expect reply.is_closed()
    }
  })
}

table Typed  | line: Str     | reply_start: Str {
  accepted   | "LIST"        | "OK"
  blank      | " "           | ""
  misused    | "LAP final"   | "ERR usage "
  misnamed   | "SHOW nobody" | "ERR missing "
  misspelled | "LSIT"        | "ERR unknown "
  foreign    | "*1 é"        | "ERR unknown "
}

test "once a connection has had an OK, no slip closes it" (session: [Typed; 5]) {
  with_server(() => {
    expect send("other", "LIST") == "OK"
    var has_had_ok = false
    for typed in session {
      reply = write_bytes("coach", "{typed.line}\n", 1s)
      expect reply.bytes().starts_with(typed.reply_start)
      expect reply.is_closed() == (typed is :misspelled | :foreign and not has_had_ok)
      expect reply.bytes().contains("connect again") == reply.is_closed()
      if reply.is_closed() { return }
      if typed is :accepted { has_had_ok = true }
    }
  })
}
