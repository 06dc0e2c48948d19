// What a coach does in a scene: sends requests, and reads the replies.
import tasks
import server/scenarios { write_bytes }

// Sends a request on the named connection, which stays open. Returns the reply, which is empty if
// there wasn't one.
pub fn send(connection: Str, request: Str) -> Text {
  write_bytes(connection, "{request}\n", 10s).bytes().utf8_lossy().trim_end()
}

pub fn ask(request: Str) -> Text { send("coach", request) }

// Sends each request, which has to be accepted.
pub fn run(requests: [Str]) {
  for request in requests { expect ask(request).lines().last() == "OK" }
}

// Has several coaches act at once, in an order that varies from run to run. `act` is given a
// coach's number and their own connection.
pub fn at_once(coaches: Size, act: fn(Int, Str) -> Text) -> List<Text> {
  simulate(only: [], () => tasks.map_index(coaches, number => act(number, "coach-{number}")))
}

// Sends each request from a coach of its own, and returns the replies in the order of the requests.
pub fn send_at_once(requests: [Str]) -> List<Text> {
  at_once(requests.size, (number, connection) => send(connection, requests[number]))
}

// The lines of the reply that begin with `word`, without that word.
pub fn lines_of(reply: Str, word: Str) -> List<Text> {
  reply.lines().filter_map(line => line.strip_prefix("{word} ").map(rest => "{rest}"))
}

pub fn status() -> Text { lines_of(ask("SHOW final"), "status").join("") }

pub fn show_and_chart() -> Text { ask("SHOW final") + ask("CHART final") }

// Runs the requests, which name the race as #, on a new trial of the same plan. Returns the trial's
// chart, which has every leader and reserve.
pub fn chart_after(race: Str, requests: [Str]) -> Text {
  run(["CLONE final {race}", "APPROVE {race}", "START {race}"])
  for request in requests { run([request.replace("#", race)]) }
  ask("CHART {race}")
}
