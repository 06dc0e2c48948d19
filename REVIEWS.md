# Reviews

## 2027-01-09, at 61f5cc1 (after UNDO)

**No bug was found.**

### For the owner to decide

Each of these was seen, and all but the last are in README.md or NOTES.md. They start from race r in
TICKET.md's cases, after lap 2.

1. **A DROP makes a mistyped lap permanent.** After `LAP r 3 12.5` and `DROP r di`, `UNDO r 3` gets
   `ERR lap`. The finish stays at 4:06.986, where 15.2 gives 4:09.686, and the reserves stay wrong.
   The only cure is to CLONE and type every lap again, which the ticket set out to end. The ticket
   makes no exception for drops, but SPEC.md says that a dropped rider never returns. Should UNDO
   work here, and keep the rider out? This is NOTES.md's open question.
2. **A mistyped DROP can't be taken back.** One wrong name loses that rider, and blocks UNDO for all
   the laps so far. `DROP r di` and `DROP r cy` end the trial for good.
3. **A trial can be approved with everyone overdrawn.** `LAP r 3 10` (90 km/h) puts all four riders
   5 to 13 kJ below zero. The reply has four `overdrawn` lines, and ends `status approved`, since
   only the laps that are left are judged. Is that what SPEC.md's "never takes a modeled reserve
   below zero" should allow?
4. **A missed revision puts the wrong leader on record.** `LAP r 3 12.5` says `revised from lap 4`.
   If the team carries on as it was, `LAP r 4 15.2` saves Cy as the leader of a lap that Bo led.
5. **A mistyped command word closes the connection,** as `UDNO r 3` does, in mid-trial too.
6. **Any user of the machine can DELETE a trial** that's being ridden, and nothing brings it back.
7. **A data file that's cut short after a kill loses confirmed laps, and only the log says so.**
   After ten laps and a kill, the store's file was cut to half of its contents. The server started
   at lap 4, and logged that it had removed incomplete lines. After a clean stop, it refuses the same
   damage. This is the store library's recovery, and a kill alone never lost anything.

### What was tried

All of it was on the built server, over TCP.

- 16,000 random trials of 1 to 12 laps, with ordinary and extreme riders, tracks and speeds, against
  a separate model in whole numbers. The order, distance, `lowest`, `finish`, whether a limit was
  broken and a trial's status always agreed. About 90,000 UNDOs, mixed with drops, pull-outs, limits
  and new plans, each restored SHOW and CHART. 1,900 kills and restarts changed nothing.
- FASTEST and SUGGEST for 1,300 teams over 16 to 40 laps, and a hunt for the slowest FASTEST. That
  took 4.3 s, over 24 laps with limits, or 7.5 s on a busy machine. With twelve of those running on
  four cores, a LAP's revision took 0.2 s.
- FASTEST, ADOPT and FASTEST again, for 1,200 teams. The second never gained over 12 or 16 laps, and
  gained at most 0.03 km/h over 40.
- UNDO, LAP, DROP and FASTEST at once, pasted requests, a line cut off by a closed connection, odd
  and huge numbers, and 10,000 races with a restart.
- Data from two older builds (ad19c2e and e73f4c4), which opened and went on. A data folder through a
  link, which worked. A second server on one folder, and an older build on new data, both refused.
