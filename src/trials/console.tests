// Sends requests straight to one race, with no server, and reads the text that a coach would.
import ../commands
import ../protocol
import ../race { Race }
import ../report

// Returns the reply, or none if the request is refused.
pub fn send(edit race: Race, line: Str) -> Text? {
  {
    match protocol.parse(line) {
      :query(name, query) => commands.answer(name, race, query)
      :command(_, command) => {
        before = copy race
        race = commands.apply(copy race, command)
        commands.reply(command, before, race)
      }
      else => panic("it isn't about one race")
    }
  } catch _ {
    none
  }
}

pub fn words_after(text: Str, word: Str) -> List<List<Text>> {
  text.lines().filter_map(
    line => line.strip_prefix("{word} ").map(rest => rest.words().map(each => "{each}"))
  )
}

pub fn show(take race: Race) -> Text {
  send(edit race, "SHOW r") else panic("SHOW is always answered")
}

// The cells of each half lap, without the heading.
pub fn chart_rows(take race: Race) -> List<List<Text>> {
  copy words_after(send(edit race, "CHART r") else "", "chart")[1..]
}

pub fn number(word: Str) -> F64 { word.to_float() else panic("{word} isn't a number") }

// Whether SHOW and CHART say that the plan is within the limits, and that each remaining rider has
// `spare` kJ now and later.
pub fn is_as_asked(race: Race, spare: F64) -> Bool {
  shown = show(race)
  lows = words_after(shown, "lowest")[0].filter(word => word != "kJ")
  ridden = words_after(shown, "lap").size
  rows = words_after(report.chart(race), "chart")
  words_after(shown, "breaks-limit").is_empty() and lows.all(word => {
    (name, low) = word.cut(':')
    column = rows[0].find_where(heading => heading == name) else panic("the chart has each rider")
    now = if ridden == 0 {
      words_after(shown, "rider")[column - 3][3]
    } else {
      rows[2 * ridden][column]
    }

    number(low else "") >= spare and max(number(now), 0.0) >= spare
  })
}

// Whether TURNS would take these turns, and they'd be within the limits with nobody running out.
pub fn would_hold(take race: Race, turns: [Text]) -> Bool {
  shown = send(edit race, "TURNS r {turns.join(" ")}") else return false
  words_after(shown, "runs-out").is_empty() and words_after(shown, "breaks-limit").is_empty()
}
