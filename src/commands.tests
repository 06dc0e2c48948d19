// Plays whole trials, and checks the rules on the text that a coach reads, with a model of the line
// that's only a list of names.
import ./rider { Rider }
import ./track { Track }

type Who = ann | bo | cy | di
type Hundredths = Int where 1_250 <= it <= 2_200
type Kmh = Int where 50 <= it <= 75

type Step =
  | planned_lap(Hundredths)
  | led_lap(Hundredths, first: Who, second: Who, pulls_out: Bool)
  | drop(Who)
  | pace(Kmh)
  | ease
  | adopt

const laps = 5

// Returns the reply, or none if the request is refused.
fn send(edit race: Race, line: Str) -> Text? {
  {
    match protocol.parse(line) {
      :query(name, query) => answer(name, race, query)
      :command(_, command) => {
        race = apply(copy race, command)
        report.outlook(race)
      }
      else => panic("it isn't about one race")
    }
  } catch _ {
    none
  }
}

fn words_after(reply: Str, word: Str) -> List<List<Text>> {
  reply.lines().filter_map(
    line => line.strip_prefix("{word} ").map(rest => rest.words().map(each => "{each}"))
  )
}

type Model { order: List<Text> = ["ann", "bo", "cy", "di"], has_led: Bool = false, laps: F64 = 0.0 }

// Follows these turns, and fails the test if one goes to the wrong rider.
fn Model.follow(edit self, turns: [Text]) {
  for index, word in turns {
    (name, length) = word.cut(':')
    is_out = word == "out"
    keeps_lead = name == @order[0] and (index == 0 or turns[index - 1] == "out")
    if not keeps_lead {
      expect @has_led
      leader = @order.remove(0)
      if not is_out { @order.push(leader) }
    }

    expect @order.size >= 3
    @has_led = not is_out
    if is_out { continue }
    expect name == @order[0]
    @laps += length?.to_float() else panic("a turn has a length")
  }
}

fn request_for(step: Step, lap: Int) -> Text {
  match step {
    :planned_lap(time) => "LAP r {lap} {F64(time) / 100.0}"
    :led_lap(time, first, second, pulls_out) => "LAP r {lap} {F64(time) / 100.0} {first.name}:0.5 {if pulls_out { "out" } else { "" }} {second.name}:0.5"
    :drop(who) => "DROP r {who.name}"
    :pace(speed) => "PACE r {speed}"
    :ease => "EASE r"
    :adopt => "ADOPT r"
  }
}

// Who leads each half lap, by the chart.
fn leaders(edit race: Race) -> List<Text> {
  words_after(send(edit race, "CHART r") else "", "chart")[1..].map(row => row[2])
}

test "whatever happens in a trial, what the coach reads keeps the rules" (steps: List<Step>) {
  var race = Race(Track { metres: 250 * laps, laps })
  var model = Model {}
  var history = List<List<Text>>()
  for who in Who.all {
    race.enter_rider(Rider { name: who.name, power: 380 + 10 * Int(who), reserve: 16_000 })
  }

  for line in ["PACE r 43 60", "APPROVE r", "START r"] { expect send(edit race, line) is not none }

  for step in steps {
    planned = leaders(edit race)
    if send(edit race, request_for(step, history.size + 1)) is none {
      expect step is :led_lap(..) or (step is :drop(who) and not model.order.has(who.name))
      continue
    }

    shown = send(edit race, "SHOW r") else panic("SHOW is always answered")
    ridden = words_after(shown, "lap")
    expect ridden.first_items(history.size) == history
    match step {
      :planned_lap(_) | :led_lap(..) => {
        model.follow(ridden[history.size][2..])
        history = ridden
        if step is :planned_lap(_) {
          expect leaders(edit race)[..2 * history.size] == planned[..2 * history.size]
        }
      }
      :drop(who) => {
        if model.order[0] == who.name { model.has_led = false }
        model.order.retain(name => name != who.name)
      }
      :pace(_) | :ease | :adopt => expect ridden == history
    }

    status = words_after(shown, "status")[0][0]
    expect (status == "abandoned,") == (model.order.size < 3)
    expect (status == "finished") == (history.size == laps)
    if race.is_over() { return }

    var to_finish = copy model
    to_finish.follow(words_after(shown, "turns")[0])
    expect to_finish.laps == F64(laps)
    expect words_after(shown, "finish")[0].last() == to_finish.order[2]

    ahead = words_after(send(edit race, "CHART r") else "", "chart")[1 + 2 * history.size..]
    goes_negative = ahead.any(row => row.any(cell => cell.starts_with("-") and cell != "-"))
    expect (status == "approved,") == not goes_negative
    expect words_after(shown, "runs-out").is_empty() == not goes_negative
  }
}
