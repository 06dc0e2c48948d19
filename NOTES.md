# Notes

## Open questions
None.

## Rules that must always hold
1. An approved plan never takes a rider's modeled reserve below zero.
2. An approved plan finishes with at least three riders.
3. The turns add up to exactly the race distance.
4. Riders take the lead in the order that they're actually riding in.
5. A dropped rider never returns.
6. Replanning never changes a lap that has been ridden.
7. A suggestion is never worse than the turns that I already have.
8. While my turns can still be ridden and nobody runs out, only I change them.
9. Whenever a lap or a drop changes my turns, the reply says so.

## Other rules that a coach would notice
- A new race has turns of one lap each at 50 km/h, until the coach drafts their own.
- Turns belong to starting places, so ORDER and REMOVE give the same turns to other riders.
- A plan lets a rider leave only from the front, at the end of a turn. DROP takes one from anywhere.
- Nobody may skip a turn. Whoever comes to the front leads for at least half a lap, even after a drop.
- In a trial the plan is approved whenever it holds, without asking. When it doesn't, the status is
  "unapproved", and the best turns that were found are still shown. Only the coach changes the pace.
- Turns are kept only exactly. So if a rider who was to pull out leaves sooner, or anyone is dropped
  while a pull-out is planned, the turns are looked for afresh.
- A rider who is lost during a lap is reported before that lap's time, and counts as out for all of it.
- A drop that leaves two riders is accepted, and ends the trial with no time.
- The team can't be changed once a trial starts, and a lap can't be undone. To mend a mistyped lap,
  CLONE the race, start it, and enter the laps again with the turns and drops that SHOW lists.
- A lap that takes a modeled reserve below zero is a fact, so it's accepted, and a rider who ends it
  below zero counts as empty from there. Approval judges only the laps that are left, so a trial can
  be approved with all four riders overdrawn.
- "overdrawn" adds up how far below zero a rider's modeled reserve went in the laps that were ridden.
- Any user of the machine can change a race, or DELETE one in mid-trial.
- A pace is in hundredths of a km/h, even after EASE, so typing back the pace and turns that are
  shown gives the same plan.
- Reserves are shown rounded down, so one that's below zero never looks like zero.
- A race is 1 to 40 laps of 100 to 500 m, at 10 to 100 km/h. A rider has 50 to 1,000 W, 1 to 100 kJ,
  30 to 200 kg and 0.1 to 0.5 m². A name is up to 24 of a-z, 0-9, - and _.
- The server holds 10,000 races, and closes a connection that has been silent for four hours, or
  for a minute in the middle of a line.
