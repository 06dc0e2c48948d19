// These tests run the real main on a simulated network, disk and clock.
import tasks
import server/scenarios { power_loss, start, write_bytes }

with scenarios

fn with_server(scenario: fn()) { scenarios.run(main, settings: ["--port", "8090"], scenario) }

// Sends a request on the named connection, which stays open. Returns the reply, which is empty if
// there wasn't one.
fn send(connection: Str, request: Str) -> Text {
  write_bytes(connection, "{request}\n", 10s).bytes().utf8_lossy().trim_end()
}

fn ask(request: Str) -> Text { send("coach", request) }

test "a race survives a power failure" {
  with_server(() => {
    expect ask("NEW final") == "OK"
    power_loss()
    start([])
    expect send("later", "new FINAL 4000 12") == "ERR exists there's already a race called final"
  })
}

test "when two coaches take a name at once, only one gets it" {
  with_server(() => {
    replies = simulate(only: [], () => tasks.map_index(2, i => send("coach-{i}", "NEW final")))
    expect replies.sorted() == ["ERR exists there's already a race called final", "OK"]
  })
}

test "bad arguments are explained, and the connection stays open" {
  with_server(() => {
    expect ask("NEW") == "ERR usage NEW race [metres laps]"
    expect ask("NEW é") == "ERR usage a name is up to 24 of a-z, 0-9, - and _"
    for track in ["4000 0", "4100 41", "1599 16", "8001 16", "-4000 16", "x y"] {
      expect ask("NEW a {track}") == "ERR usage a race is 1 to 40 laps of 100 to 500 m"
    }

    expect ask("\n  \r\nNEW a 1600 16\r") == "OK"
  })
}

test "a line that isn't a command closes the connection, and the lines after it aren't run" {
  with_server(() => {
    reply = write_bytes("stranger", "HELLO\nNEW final\n", 1s)
    expect reply.bytes().starts_with("ERR unknown ") and reply.is_closed()
    expect ask("NEW final") == "OK"
  })
}

test "a line that's too long closes the connection" {
  with_server(() => {
    reply = write_bytes("coach", "NEW {"a".repeat(5_000)}\n", 1s)
    expect reply.bytes() == "ERR usage a line is at most 4096 bytes\n" and reply.is_closed()
  })
}
