# Notes

## Open questions
None.

## Rules that must always hold
1. An approved plan finishes with at least three riders, and never takes a modeled reserve below zero.
2. The turns add up to exactly the race distance.
3. Riders take the lead in the order that they're actually riding in.
4. A dropped rider never returns.
5. A lap that has been ridden never changes, and only UNDO takes one back. Straight after a LAP, that
   leaves SHOW and CHART exactly as they were before it.
6. While my turns can still be ridden, are within the limits and nobody runs out, only I change them.
   A pull-out that has already happened counts as done.
7. Whenever a lap or a drop changes my turns, the reply says so.
8. No plan that's approved, suggested or revised has a turn outside its rider's limits.
9. A suggestion is never worse than the turns that I already have. Any turns within the limits count
   as better than turns that break one.
10. FASTEST's plan is within the limits, and leaves everyone what I asked for, at exactly the speeds
    shown. If my plan already does that, FASTEST succeeds and never makes it slower.
11. A trial is abandoned only when I say `abandon`.
12. REMOVE and RIDER never move another rider from their starting place.

## Other rules that a coach would notice

### Teams and plans
- A new race has turns of one lap each at 50 km/h, until the coach drafts their own.
- Turns belong to starting places, so ORDER gives the same turns to other riders.
- A race that was saved short of riders, before places were kept, has its empty places at the back.
- A plan lets a rider leave only from the front, at the end of a turn. DROP takes one from anywhere.
- A turn that ends in a pull-out has to reach its rider's shortest. One that DROP cuts off needn't.
- A clone has the limits as they are now, so the plan that its trial began with may break them.
- FASTEST leaves the kJ to a rider who is to pull out too, but not to one who is already out.
- FASTEST keeps my turns unless it finds others that allow a faster pace.
- "ERR busy" counts a change only if the race is still different when a try ends.

### Trials
- A plan that isn't approved has the status "unapproved", and its turns are still shown. Only the
  coach changes the pace.
- If a rider who was to pull out leaves with some leading still to do, or someone else is dropped
  while a pull-out is planned, the turns are looked for afresh.
- An abandoned trial has no time.
- "overdrawn" adds up how far below zero a rider's modeled reserve went in the laps that were ridden.
- A lap's number that's negative, or too large to read, gets "ERR usage" from LAP and "ERR lap" from UNDO.

### Numbers and sizes
- A pace is in hundredths of a km/h, even after EASE, so typing back the pace and turns that are
  shown gives the same plan.
- A lap is timed to the millisecond. On a short, fast lap (over 60 km/h for 100 m, or 94 for 250 m),
  that can move a speed from PACE or FASTEST by 0.01 km/h. The speed that's shown is the one judged.
- Reserves are shown rounded down, so one that's below zero never looks like zero.
- A race is 1 to 40 laps of 100 to 500 m, at 10 to 100 km/h. A rider has 50 to 1,000 W, 1 to 100 kJ,
  30 to 200 kg and 0.1 to 0.5 m². A name is up to 24 of a-z, 0-9, - and _.
- The server holds 10,000 races, and closes a connection that has been silent for four hours, or
  for a minute in the middle of a line.
