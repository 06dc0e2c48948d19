// Handles one connection. A change gets its reply only once it's safely on disk.
import cores
import error
import net
import server/listener
import server/rules
import ./commands
import ./name { Name }
import ./protocol { Command, Request, UnknownCommand }
import ./race { Race }
import ./refusal { Refusal }
import ./state { database }

const max_line_size = 4_096

// A coach may leave the console open through a whole session at the track.
pub const options: listener.Options = listener.Options {
  idle_timeout: 4h,
  read_timeout: 1m,
  shutdown_timeout: 4s,
}

// What a line is answered with.
type Reply { text: Text, is_ok: Bool, closes_connection: Bool }

fn accepted(take lines: Text, closes_connection: Bool) -> Reply {
  Reply { text: lines + "OK\n", is_ok: true, closes_connection }
}

fn refused(refusal: Refusal, closes_connection: Bool) -> Reply {
  Reply { text: refusal.line(), is_ok: false, closes_connection }
}

pub fn handle_connection(edit connection: listener.Connection) {
  var has_had_ok = false
  loop {
    connection.mark_idle()  // A shutdown doesn't wait for a connection that is between requests.
    line = connection.read_line(max_line_size)
    if line.trim().is_empty() { continue }
    reply = reply_to(line, has_had_ok)
    connection.send(reply.text)
    connection.flush()  // Or it would wait behind any requests that have already arrived.
    if reply.closes_connection { return }
    if reply.is_ok { has_had_ok = true }
  }
}

fn reply_to(line: [u8], has_had_ok: Bool) -> Reply {
  {
    request = protocol.parse(line)
    accepted(respond(request), closes_connection: request is :quit)
  } catch e {
    match e {
      UnknownCommand(_) => reply_to_unknown_command(has_had_ok)
      Refusal(refusal) => refused(refusal, closes_connection: false)
      listener.EndReason(reason) => fail reason
      error.Error(failure) => {
        Log.line("can't save a change: {failure}")
        refused(Refusal(:down, "the change may not have been saved"), closes_connection: true)
      }
    }
  }
}

// A client that has never had an OK may be speaking another protocol, so it's cut off.
fn reply_to_unknown_command(has_had_ok: Bool) -> Reply {
  advice = if has_had_ok { "send HELP" } else { "connect again and send HELP" }
  refused(
    Refusal(:unknown, "there's no such command, so {advice}"),
    closes_connection: not has_had_ok,
  )
}

// Returns the lines before the OK. `cores.compute` gives none only when a shutdown cancels it.
fn respond(request: Request) -> Text {
  match request {
    :help => protocol.help()
    :quit => ""
    :list => database.state().names().map(name => "race {name}\n").join("")
    :create(name, track) => {
      database.change(rules.no_caller(), (state, _) => state.add(name, Race(track)))
      ""
    }
    :clone(name, new_name) => {
      database.change(
        rules.no_caller(),
        (state, _) => state.add(new_name, state.race(name).fresh_copy()),
      )
      ""
    }
    :delete(name) => {
      database.change(rules.no_caller(), (state, _) => state.remove(name))
      ""
    }
    :query(name, query) => {
      race = database.state().race(name)

      // A quick query shouldn't wait in line behind other coaches' searches.
      if query is not :suggest { return commands.answer(name, race, query) }
      cores.compute(() => commands.answer(name, race, query)) else fail listener.EndReason.draining
    }
    :command(name, command) => change_race(name, command)
  }
}

// Returns the reply, once the race is saved. It starts again if someone else got in first.
fn change_race(name: Name, command: Command) -> Text {
  // Other coaches can't keep a long search from being answered.
  claim if command is :adopt | :fastest(_) { commands.apply.calls.size <= 3 }

  var tries = 0
  while commands.has_tries_left(command, tries) {
    invariant commands.apply.calls.size <= tries

    if try_to_change(name, command) is some(reply) { return reply }
    tries += 1
  }

  fail Refusal(:busy, "the race kept changing during the search, so try again")
}

// None, with nothing saved, if the race has changed meanwhile. A command may search for turns, so
// it runs outside the store's change, where it would hold up every other race.
fn try_to_change(name: Name, command: Command) -> Text? {
  before = database.state().race(name)
  after = cores.compute(() => commands.apply(before, command)) else fail listener.EndReason.draining
  was_saved = database.change(rules.no_caller(), (state, _) => state.replace(name, before, after))
  if was_saved { commands.reply(command, before, after) } else { none }
}

pub fn send_goodbye(socket: net.Conn, reason: listener.EndReason) {
  refusal = match reason {
    :full => Refusal(:full, "the server has no room for this connection")
    :too_long => Refusal(:usage, "a line is at most {max_line_size} bytes")
    :draining | :idle | :stopped(_) | :closed | :aborted => return
  }

  _ = Net.write(socket, refusal.line())
}
