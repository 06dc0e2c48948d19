# Reviews

## 2027-01-09, at 61f5cc1 (after UNDO)

**No bug was found.**

### For the owner to decide

Each of these was seen, and all but the last are in README.md or NOTES.md. They start from race r in
TICKET.md's cases, after lap 2.

1. **A DROP makes a mistyped lap permanent.** After `LAP r 3 12.5` and `DROP r di`, `UNDO r 3` gets
   `ERR lap`. The finish stays at 4:06.986, where 15.2 gives 4:09.686, and the reserves stay wrong.
   The only cure is to CLONE and type every lap again, which the ticket set out to end. The ticket
   makes no exception for drops, but SPEC.md says that a dropped rider never returns. Should UNDO
   work here, and keep the rider out? This is NOTES.md's open question.
2. **A mistyped DROP can't be taken back.** One wrong name loses that rider, and blocks UNDO for all
   the laps so far. `DROP r di` and `DROP r cy` end the trial for good.
3. **A trial can be approved with everyone overdrawn.** `LAP r 3 10` (90 km/h) puts all four riders
   5 to 13 kJ below zero. The reply has four `overdrawn` lines, and ends `status approved`, since
   only the laps that are left are judged. Is that what SPEC.md's "never takes a modeled reserve
   below zero" should allow?
4. **A missed revision puts the wrong leader on record.** `LAP r 3 12.5` says `revised from lap 4`.
   If the team carries on as it was, `LAP r 4 15.2` saves Cy as the leader of a lap that Bo led.
5. **A mistyped command word closes the connection,** as `UDNO r 3` does, in mid-trial too.
6. **Any user of the machine can DELETE a trial** that's being ridden, and nothing brings it back.
7. **A data file that's cut short after a kill loses confirmed laps, and only the log says so.**
   After ten laps and a kill, the store's file was cut to half of its contents. The server started
   at lap 4, and logged that it had removed incomplete lines. After a clean stop, it refuses the same
   damage. This is the store library's recovery, and a kill alone never lost anything.

### What was tried

All of it was on the built server, over TCP.

- 16,000 random trials of 1 to 12 laps, with ordinary and extreme riders, tracks and speeds, against
  a separate model in whole numbers. The order, distance, `lowest`, `finish`, whether a limit was
  broken and a trial's status always agreed. About 90,000 UNDOs, mixed with drops, pull-outs, limits
  and new plans, each restored SHOW and CHART. 1,900 kills and restarts changed nothing.
- FASTEST and SUGGEST for 1,300 teams over 16 to 40 laps, and a hunt for the slowest FASTEST. That
  took 4.3 s, over 24 laps with limits, or 7.5 s on a busy machine. With twelve of those running on
  four cores, a LAP's revision took 0.2 s.
- FASTEST, ADOPT and FASTEST again, for 1,200 teams. The second never gained over 12 or 16 laps, and
  gained at most 0.03 km/h over 40.
- UNDO, LAP, DROP and FASTEST at once, pasted requests, a line cut off by a closed connection, odd
  and huge numbers, and 10,000 races with a restart.
- Data from two older builds (ad19c2e and e73f4c4), which opened and went on. A data folder through a
  link, which worked. A second server on one folder, and an older build on new data, both refused.

## 2027-01-09, at 252f454 (the same code, where the review above didn't look)

**No bug was found.**

### For the owner to decide

Each of these was seen. The first five follow from README.md or NOTES.md, and the first four start
from race r in TICKET.md's cases, after lap 2.

1. **A missed revision can end a trial for good, with three riders on the track.** `LAP r 3 12.5`
   gives new turns in which Di pulls out. If the team rides on as it was, and laps 4 to 15 are typed
   as times alone, lap 15 saves that pull-out. `DROP r ann` then abandons the trial, and `UNDO r 15`
   gets `ERR lap`. This is points 2 and 4 above together. Should a DROP that ends a trial be one that
   can be taken back?
2. **Reporting a planned exit by DROP replaces turns that hold.** After
   `TURNS r out bo:3 cy:3 di:1 bo:3 cy:3 di:1`, which is approved, `DROP r ann` takes Ann out just
   where that plan does. The turns become `bo:4 cy:5 di:2 bo:1.5 cy:1.5`, with `revised from lap 3`,
   though the same leaders would leave everyone 4 kJ. Should they be kept?
3. **A lap in which a rider skips a turn can't be entered as it was ridden.** If Bo swings off with
   Ann, `LAP r 3 15.254 cy:1` gets `ERR rotation`. The nearest is `bo:0.5 cy:0.5`, which charges Bo
   for half a lap that Cy led.
4. **Nor can a lap in which a dropped rider led the first half.** After `DROP r ann`,
   `LAP r 3 15.254 ann:0.5 bo:0.5` gets `ERR rotation`, so Bo is charged for all of it. Without the
   DROP, `LAP r 3 15.254 ann:0.5 out bo:0.5` works, but README.md doesn't point that out.
5. **Replacing a rider gives everyone other turns.** In a draft with
   `ann:4 bo:4 cy:4 di:1 out ann:3`, `REMOVE r ann` and `RIDER r eve 380 28` give
   `bo:4 cy:4 di:4 eve:1 out bo:3`. Di's one lap becomes four, until ORDER puts Eve first.
6. **FASTEST doesn't answer while someone else keeps changing the race.** One that takes 2 s alone
   took 32 s, while a second coach sent a new PACE every 0.7 s for 30 s. It then replaced their pace.

The owner has already ruled on points 3, 4 and 6 of the review above, in the ticket at a802a61.

### What was tried

All of it was on the built server, over TCP.

- 11,000 random trials of 2 to 16 laps, against a new model in whole numbers, for what the review
  above didn't compare: every figure in CHART, the `overdrawn`, `runs-out`, `breaks-limit`, `revised`
  and `gain` lines, who is timed, and what CLONE copies. They always agreed, and 2,200 EASEs each
  added the fewest steps that would do.
- FASTEST for 1,200 teams over 12 to 40 laps, each with no limits, loose ones and tight ones. Tighter
  limits gave a faster pace for 13, by 0.05 km/h at most. At FASTEST's pace, ADOPT from the default
  turns fell short for 6, by 0.3 kJ at most, and only over 28 laps or more.
- 590 trials of FASTEST's plan, with laps up to 0.05 s off. Where a LAP left someone running out,
  SUGGEST found turns that held 1 time in 1,885 in races of 16 laps, and 71 in 839 in races of 31 or 40.
- 9,999 whole trials of 40 laps, from 16 callers. No reply took over 0.03 s, and the server used
  310 MB. After a kill it was back in 1.2 s, with every race the same.
- 300 trials saved by each of two other old builds (432ce07 and 00f7ebe). They showed the same, and
  went on.
- A data file that can't grow, and one removed or replaced in use, which each gave `ERR down`. After
  the folder was moved or swapped, one more LAP got `OK` before `ERR down` began.
- A stop during twelve searches, a half-closed connection, a client that never reads, and a minute's
  silence in mid-line. Riders called `out`, `none` and `-`, numbers such as `1.52e1` and `15,2`, odd
  white space, lines of 4,096 and 4,097 bytes, a race of one lap, and README.md's session.
