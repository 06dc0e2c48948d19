// Picking the team: who rides, from which starting place, and with what limit.
part of race

pub fn Race.rider_id(self, name: Name) -> RiderId {
  @riders.find_where(rider => rider.name == name)
    else fail Refusal(:missing, "the team has no rider called {name}")
}

// Who has this starting place, or none if it's empty.
spec fn Race.rider_at(self, place: RiderId) -> Rider? {
  if @is_vacated[place] { return none }
  @riders.get(@is_vacated[..place].count(is_empty => not is_empty))
}

// Adds a rider in the first empty place, or corrects the one who has that name.
pub fn Race.enter_rider(edit self, entry: Entry) {
  spec was = (old @riders).first_where(each => each.name == entry.name)
  claim succeeds == (not old @has_started() and (was is not none or old @riders.size < 4))

  // **Places.** Just one changes: the rider's own, or the first empty one if `was` is none.
  claim if succeeds {
    every place in 0..team_size {
      is_theirs = (old self).rider_at(place) == was
        and every earlier in 0..place { (old self).rider_at(earlier) != was }
      if is_theirs {
        @rider_at(place)?.name == entry.name
      } else {
        @rider_at(place) == (old self).rider_at(place)
      }
    }
  }

  // A figure that's left out stays as it was, and only a new rider gets the default.
  claim if succeeds {
    @riders.first_where(each => each.name == entry.name) == Rider {
      name: entry.name,
      power: entry.power,
      reserve: entry.reserve,
      mass: entry.mass else was?.mass else 85,
      drag_area: entry.drag_area else was?.drag_area else 2_000,
      limit: was?.limit,
    }
  }

  @check_not_started()
  if @riders.find_where(each => each.name == entry.name) is some(id) {
    @riders[id] = @riders[id].corrected_by(entry)
  } else {
    if @riders.size == team_size {
      fail Refusal(:full, "the team has four riders, so REMOVE one first")
    }

    // No place before the first empty one is vacated, so it's the position in `riders` too.
    place = min(@is_vacated.find(true) else team_size, @riders.size)
    @is_vacated[place] = false
    @riders.insert(place, entry.new_rider())
  }

  @withdraw_approval()
}

pub fn Race.remove_rider(edit self, name: Name) {
  claim succeeds == (not old @has_started() and (old @riders).any(rider => rider.name == name))
  claim if succeeds { @riders == (old @riders).filter(rider => rider.name != name) }

  // **Places.** Theirs is left empty, and everyone else keeps their own.
  claim if succeeds {
    every place in 0..team_size {
      was = (old self).rider_at(place)
      @rider_at(place) == if was?.name == name { none } else { was }
    }
  }

  @check_not_started()
  id = @rider_id(name)
  @withdraw_approval()
  places = [0, 1, 2, 3].filter(place => not @is_vacated[place])
  @is_vacated[places[id]] = true
  _ = @riders.remove(id)
}

pub fn Race.set_order(edit self, names: [Name; team_size]) {
  claim if succeeds {
    @riders.map(rider => rider.name) == names[..]
      and every rider in @riders { (old @riders).has(rider) }
  }

  @check_not_started()
  if Set.of(names).size != team_size { fail Refusal(:usage, "name each rider once") }
  var ordered = List<Rider>()
  for name in names { ordered.push(@riders[@rider_id(name)]) }
  @withdraw_approval()
  @riders = ordered
}

// Sets or lifts the limit on a rider's turns.
pub fn Race.set_limit(edit self, name: Name, limit: Limit?) {
  claim succeeds == (not old @is_over() and (old @riders).any(each => each.name == name))
  claim @plan == old @plan
  claim if succeeds {
    @stage is not :signed_off
      and @riders
        == (old @riders).map(each => if each.name == name { Rider { ..each, limit } } else { each })
  }

  @check_not_over()
  id = @rider_id(name)
  @withdraw_approval()
  @riders[id].limit = limit
}
