// Handles one connection. A change gets its reply only once it's safely on disk.
import cores
import error
import net
import server/listener
import server/rules
import ./commands
import ./name { Name }
import ./protocol { Command, Request }
import ./race { Race }
import ./refusal { Refusal }
import ./report
import ./state { database }

const max_line_size = 4_096

// A coach may leave the console open through a whole session at the track.
pub const options: listener.Options = listener.Options {
  idle_timeout: 4h,
  read_timeout: 1m,
  shutdown_timeout: 4s,
}

pub fn handle_connection(edit connection: listener.Connection) {
  loop {
    connection.mark_idle()  // A shutdown doesn't wait for a connection that is between requests.
    line = connection.read_line(max_line_size)
    reply = respond(protocol.parse(line)) catch e {
      match e {
        Refusal(refusal) => {
          connection.send("ERR {refusal.kind.name} {refusal.message}\n")

          // The client may be speaking another protocol, so its later lines mustn't be run.
          if refusal.kind is :unknown { return }
          continue
        }
        listener.EndReason(reason) => fail reason
        error.Error(failure) => {
          Log.line("can't save a change: {failure}")
          return connection.send("ERR down the change may not have been saved\n")
        }
      }
    }

    connection.send(reply)
  }
}

// `cores.compute` gives none only when it's canceled, which a shutdown does.
fn respond(request: Request) -> Text {
  match request {
    :blank => ""
    :create(name, track) => {
      database.change(rules.no_caller(), (state, _) => state.add(name, Race(track)))
      "OK\n"
    }
    :query(name, query) => {
      race = database.state().race(name)
      answer = cores.compute(() => commands.answer(name, race, query))
        else fail listener.EndReason.draining
      answer + "OK\n"
    }
    :command(name, command) => report.outlook(change_race(name, command)) + "OK\n"
  }
}

// Returns the race as it was saved. A command may search for turns, so it runs outside the store's
// change, where it would hold up every other race. It runs again if someone else got in first.
fn change_race(name: Name, command: Command) -> Race {
  loop {
    before = database.state().race(name)
    after =
      cores.compute(() => commands.apply(before, command)) else fail listener.EndReason.draining
    was_saved = database.change(rules.no_caller(), (state, _) => state.replace(name, before, after))
    if was_saved { return after }
  }
}

pub fn send_goodbye(socket: net.Conn, reason: listener.EndReason) {
  match reason {
    :full => _ = Net.write(socket, "ERR full the server has no room for this connection\n")
    :too_long => _ = Net.write(socket, "ERR usage a line is at most {max_line_size} bytes\n")
    :draining | :idle | :stopped(_) | :closed | :aborted => {}
  }
}
