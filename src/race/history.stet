// How one version of a race may follow another, which the store checks at each save.
part of race

// Whether this race keeps all that had happened in an earlier version of it.
pub fn Race.keeps_history_of(self, earlier: Race) -> Bool {
  @ridden.first_items(earlier.ridden.size) == earlier.ridden
    and @drops.first_items(earlier.drops.size) == earlier.drops
    and (not earlier.has_started()
      or (@has_started() and rider.are_same_but_for_limits(@riders, earlier.riders)))
}

// Whether this is the trial that `later` was just before its last lap, apart from the limits.
pub fn Race.is_a_lap_back_from(self, later: Race) -> Bool {
  @stage is :riding
    and later.keeps_history_of(self)
    and later.ridden.size == @ridden.size + 1
    and later.drops == @drops
    and later.ridden.last()?.plan_before == pack(@plan)
}
