# Notes

## Open questions
None.

## Rules that must always hold
1. An approved plan never takes a rider's modeled reserve below zero.
2. An approved plan finishes with at least three riders.
3. The turns add up to exactly the race distance.
4. Riders take the lead in the order that they're actually riding in.
5. A dropped rider never returns.
6. Replanning never changes a lap that has been ridden.
7. A suggestion is never worse than the turns that I already have. Any turns within the limits count
   as better than turns that break one.
8. While my turns can still be ridden, are within the limits and nobody runs out, only I change them.
9. Whenever a lap or a drop changes my turns, the reply says so.
10. No plan that's approved, suggested or revised has a turn outside its rider's limits.
11. FASTEST's plan is within the limits, and leaves everyone what I asked for, at exactly the speeds
    shown.
12. If my plan already does that, FASTEST succeeds and never makes it slower.
13. UNDO straight after a LAP leaves SHOW and CHART exactly as they were before that LAP.
14. Only UNDO takes back a lap, and it never alters an earlier one.
15. A trial is abandoned only when I say `abandon`.
16. While my leaders can still ride their turns, within the limits and with nobody running out, a
    pull-out that has already happened never changes them.
17. REMOVE and RIDER never move another rider from their starting place.

## Other rules that a coach would notice
- A new race has turns of one lap each at 50 km/h, until the coach drafts their own.
- Turns belong to starting places, so ORDER gives the same turns to other riders.
- A race that was saved short of riders, before places were kept, has its empty places at the back.
- A plan lets a rider leave only from the front, at the end of a turn. DROP takes one from anywhere.
- Nobody may skip a turn. Whoever comes to the front leads for at least half a lap, even after a drop.
- In a trial the plan is approved whenever it holds and is within the limits, without asking.
  Otherwise the status is "unapproved", and its turns are still shown. Only the coach changes the pace.
- A turn that ends in a pull-out has to reach its rider's shortest. One that DROP cuts off needn't.
- A clone has the limits as they are now, so the plan that its trial began with may break them.
- FASTEST leaves the kJ to a rider who is to pull out too, but not to one who is already out.
- FASTEST goes no further once any lap that it changes is at 10 or 100 km/h.
- FASTEST keeps my turns unless it finds others that allow a faster pace.
- A lap is timed to the millisecond. On a short, fast lap (over 60 km/h for 100 m, or 94 for 250 m),
  that can move a speed from PACE or FASTEST by 0.01 km/h. The speed that's shown is the one judged.
- Turns are kept only exactly. So if a rider who was to pull out leaves with some leading still to do,
  or someone else is dropped while a pull-out is planned, the turns are looked for afresh.
- A rider who is lost during a lap is reported before that lap's time, and counts as out for all of it.
- A drop can't be taken back, and an abandoned trial has no time.
- Once a trial starts, nothing about the team can be changed but its limits.
- UNDO gets "ERR lap" if a rider has been dropped since that lap, so an abandoned trial stays
  abandoned. A drop from before the lap stays as it is.
- A pull-out is one of a lap's turns, and not a drop, so UNDO takes it back with the lap.
- A lap that takes a modeled reserve below zero is a fact, so it's accepted, and a rider who ends it
  below zero counts as empty from there. Approval judges only the laps that are left, so a trial can
  be approved with all four riders overdrawn.
- "overdrawn" adds up how far below zero a rider's modeled reserve went in the laps that were ridden.
- "ERR busy" counts a change only if the race is still different when a try ends.
- Any user of the machine can change a race, or DELETE one in mid-trial.
- A pace is in hundredths of a km/h, even after EASE, so typing back the pace and turns that are
  shown gives the same plan.
- Reserves are shown rounded down, so one that's below zero never looks like zero.
- A race is 1 to 40 laps of 100 to 500 m, at 10 to 100 km/h. A rider has 50 to 1,000 W, 1 to 100 kJ,
  30 to 200 kg and 0.1 to 0.5 m². A name is up to 24 of a-z, 0-9, - and _.
- The server holds 10,000 races, and closes a connection that has been silent for four hours, or
  for a minute in the middle of a line.
