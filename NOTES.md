# Notes

## Open questions
- **What if a lap that was really ridden takes a modeled reserve below zero?** The lap is a fact, so
  it's accepted. The rider counts as empty from there, the report says by how much they beat the
  model, and approval judges only the laps that are left.
- **Which model of effort?** SPEC.md names none. README.md gives the one that was chosen, whose
  constants are typical figures for an indoor track and not measurements of any team.
- **Who may use the console?** SPEC.md has no accounts, so there's no sign-in, and the server listens
  on the loopback address alone.

## Rules that must always hold
1. An approved plan never takes a rider's modeled reserve below zero.
2. An approved plan finishes with at least three riders.
3. The turns add up to exactly the race distance.
4. Riders take the lead in the order that they're actually riding in.
5. A dropped rider never returns.
6. Replanning never changes a lap that has been ridden.
7. A suggestion is never worse than the turns that I already have.
