// NEW, CLONE, LIST and DELETE, and a race that keeps changing under a command.
import server/scenarios { power_loss, set_disk_fault, start, write_bytes }
import ../main { with_server }
import ./coach { ask, lines_of, run, send, send_at_once }
import ./setups { with_short_trial, with_team }

with scenarios

test "a race survives a power failure" {
  with_server(() => {
    expect ask("NEW final") == "OK"
    power_loss()
    start([])
    expect send("later", "new FINAL 4000 12") == "ERR exists there's already a race called final"
  })
}

test "races are listed and deleted" {
  with_server(() => {
    run(["NEW b", "NEW a", "CLONE a c", "DELETE b"])
    expect ask("LIST") == "race a\nrace c\nOK"
    expect ask("DELETE b") == "ERR missing there's no race called b"
  })
}

test "a clone of a trial is a draft of the plan that it began with" {
  with_short_trial(() => {
    run(["LAP final 1 22", "DROP final cy"])
    trial = ask("SHOW final")
    run(["CLONE final again"])
    again = ask("SHOW again")
    expect lines_of(again, "turns") == ["ann:1.5 bo:1 cy:1 di:0.5"]
    expect lines_of(again, "pace") == ["43 60 60 60"] and lines_of(again, "status") == ["draft"]
    expect ask("CLONE again final") == "ERR exists there's already a race called final"
    expect ask("SHOW final") == trial
  })
}

test "when two coaches take a name at once, only one gets it" {
  with_server(() => {
    replies = send_at_once(["NEW final", "NEW final"])
    expect replies.sorted() == ["ERR exists there's already a race called final", "OK"]
  })
}

test "a change that races with a deletion doesn't bring the race back" {
  with_team(() => {
    _ = send_at_once(["PACE final 55", "DELETE final"])
    expect ask("LIST") == "OK"
  })
}

test "only FASTEST and ADOPT give up on a race that keeps changing, at the third change" {
  request = each("FASTEST final", "ADOPT final", "EASE final", "LAP final 1 21", "DROP final di")
  changes = each(2, 3, 8)
  with_short_trial(() => {
    turns = lines_of(ask("SHOW final"), "turns")

    // Work takes no time here, so a slow disk keeps these paces in line. One gets in under each
    // try.
    set_disk_fault(:slow(200ms))
    for i in 0..changes { _ = write_bytes("other-{i}", "PACE final 5{i}\n", 1ms) }
    reply = ask(request)
    set_disk_fault(:ok)

    shown = ask("SHOW final")
    if changes >= 3 and request is "FASTEST final" | "ADOPT final" {
      expect reply == "ERR busy the race kept changing during the search, so try again"
      expect lines_of(shown, "turns") == turns
    } else {
      expect reply.ends_with("\nOK")
    }
  })
}
