// The states that scenes begin in. Each `with_` function starts the server, and sets up a race
// called final.
import ../main { with_server }
import ./coach { ask, lines_of, run }

pub const even_turns = "ann:2 bo:2 cy:2 di:2 ann:2 bo:2 cy:2 di:2"

// Turns for laps 3 to 16 that hold if Ann leaves after lap 2.
pub const turns_without_ann = "bo:3 cy:3 di:1 bo:3 cy:3 di:1"

pub fn enter_team() {
  run([
    "RIDER final ann 380 28",
    "RIDER final bo 400 24",
    "RIDER final cy 430 22",
    "RIDER final di 370 20",
  ])
}

// ## Drafts

// The four riders, with a new race's pace and turns over 16 laps.
pub fn with_team(scenario: fn()) {
  with_server(() => {
    run(["NEW final"])
    enter_team()
    scenario()
  })
}

// A draft in turns of two laps each, which hold and are within these limits.
pub fn with_limited_draft(scenario: fn()) {
  with_team(() => {
    run([
      "PACE final 43 59",
      "TURNS final {even_turns}",
      "LIMIT final ann 1.5 2.5",
      "LIMIT final bo 1 2",
      "LIMIT final cy 1 3",
      "LIMIT final di 1 2",
    ])
    scenario()
  })
}

// A draft in long turns, in which Di leads for one lap and then pulls out.
pub fn with_pull_out_draft(scenario: fn()) {
  with_team(() => {
    run(["PACE final 43 59", "TURNS final ann:4 bo:4 cy:4 di:1 out ann:3"])
    scenario()
  })
}

// Riders, a pace that very few turns can hold, and the first lap of some that do.
const stretched_teams: List<(Text, Text, Text)> = [
  ("a 327 34 86 0.2, b 431 34 80 0.24, c 364 34 88 0.18, d 425 32 94 0.2", "43 64.1", "a:1"),
  ("a 405 33 88 0.25, b 300 31 96 0.25, c 378 18 97 0.23, d 311 23 83 0.25", "43 56.62", "a:1"),
  (
    "a 302 24 95 0.18, b 432 27 82 0.25, c 306 35 88 0.24, d 378 29 91 0.22",
    "43 59.54",
    "a:0.5 b:0.5",
  ),
]

// Each of those teams in turn. The scenario is given the team's pace and first lap.
pub fn with_stretched_team(scenario: fn(Str, Str)) {
  (riders, pace, first_lap) = stretched_teams[each(0..3)]
  with_server(() => {
    run(["NEW final"])
    for rider in riders.split(',') { run(["RIDER final {rider}"]) }
    scenario(pace, first_lap)
  })
}

// ## Trials

// A trial of four laps has started, with a plan that holds.
pub fn with_short_trial(scenario: fn()) {
  with_server(() => {
    run(["NEW final 1000 4"])
    enter_team()
    run([
      "PACE final 43 60",
      "TURNS final ann:1.5 bo:1 cy:1 di:0.5",
      "APPROVE final",
      "START final",
    ])
    scenario()
  })
}

// The first of 16 laps has been ridden on schedule, in turns of two laps each that hold. The
// scenario is given that lap's reply.
pub fn with_full_trial_after_lap_1(scenario: fn(Str)) {
  with_team(() => {
    run(["PACE final 43 59", "TURNS final {even_turns}", "APPROVE final", "START final"])
    scenario(ask("LAP final 1 20.93"))
  })
}

pub const lap_2_reply = """
  pace 59 59 59 59 59 59 59 59 59 59 59 59 59 59
  turns bo:2 cy:2 di:2 ann:2 bo:2 cy:2 di:2
  lowest ann:11.48 bo:9.31 cy:12.26 di:3.47 kJ
  finish 4:09.740 with 4 riders, timed on bo
  status approved, riding lap 3
  OK
  """

// The same trial, after a second lap on schedule.
pub fn with_full_trial_after_lap_2(scenario: fn()) {
  with_full_trial_after_lap_1(_ => {
    expect ask("LAP final 2 15.254") == lap_2_reply
    scenario()
  })
}

// The first lap of the limited draft has been ridden on schedule.
pub fn with_limited_trial_after_lap_1(scenario: fn()) {
  with_limited_draft(() => {
    run(["APPROVE final", "START final", "LAP final 1 20.93"])
    scenario()
  })
}

// Goes on from lap 1 to this lap, with no revision.
pub fn ride_on_schedule(last_lap: Int) {
  for lap in 2..=last_lap {
    reply = ask("LAP final {lap} 15.254")
    expect reply.ends_with("\nOK") and lines_of(reply, "revised").is_empty()
  }
}
