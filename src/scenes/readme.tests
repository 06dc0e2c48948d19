// Runs the session in README.md, so that it stays true.
import server/scenarios
import ../main { with_server }
import ./coach { ask }

with scenarios

const readme: [u8] = embed "../../README.md"

test "README.md's session runs as it's shown" {
  text = readme.utf8_lossy()
  session = text.split_text("\n## ").first_where(section => section.starts_with("Planning a race"))
    else panic("README.md has the session")
  with_server(() => {
    var reply = ""
    for line in session.lines().filter_map(line => line.strip_prefix("    ")) {
      if line.strip_prefix("> ") is some(request) {
        reply = ask(request)
        expect reply.lines().last() == "OK" or session.contains("{line}\n    {reply}\n")
      } else {
        expect reply.lines().has(line)
      }
    }

    expect reply.ends_with("\nstatus approved, riding lap 3\nOK")
  })
}
