// Picking the team: who rides, from which starting place, and with what limit.
part of race

fn Race.rider_id(self, name: Name) -> RiderId {
  @riders.find_where(rider => rider.name == name) else fail no_such_rider(name)
}

fn no_such_rider(name: Name) -> Refusal { Refusal(:missing, "the team has no rider called {name}") }

// ## Starting places

// A place on the starting line, which may be empty. The front is 0.
type Place = Int where 0 <= it < team_size

// Who has each starting place. A race saves these as `riders` and `is_vacated`, and
// only `places` and `set_places` convert between the two.
type Places = [Rider?; team_size]

// Who has this starting place, or none if it's empty.
spec fn Race.rider_at(self, place: Place) -> Rider? {
  if @is_vacated[place] { return none }
  @riders.get(@is_vacated[..place].count(is_empty => not is_empty))
}

fn Race.places(self) -> Places {
  claim every place in 0..team_size { result[place] == @rider_at(place) }
  claim result.filter_map(rider => rider) == @riders

  var places: Places = [none, none, none, none], id = 0
  for place in 0..team_size {
    if @is_vacated[place] { continue }
    places[place] = @riders.get(id)
    id += 1
  }

  places
}

fn Race.set_places(edit self, places: Places) {
  proved require @stage is :drafting
  proved require every i in 0..team_size {
    every j in 0..i { places[i] is none or places[i]?.name != places[j]?.name }
  }

  claim every place in 0..team_size { @rider_at(place) == places[place] }

  @riders = places.filter_map(rider => rider)
  for place, rider in places { @is_vacated[place] = rider is none }
}

// ## Changes

// Adds a rider in the first empty place, or corrects the one who has that name.
pub fn Race.enter_rider(edit self, entry: Entry) {
  spec was = (old @riders).first_where(each => each.name == entry.name)
  claim succeeds == (not old @has_started() and (was is not none or old @riders.size < 4))

  // **Places.** Just one changes: the rider's own, or the first empty one if `was` is none.
  claim if succeeds {
    every place in 0..team_size {
      is_theirs = (old self).rider_at(place) == was
        and every earlier in 0..place { (old self).rider_at(earlier) != was }
      if is_theirs {
        @rider_at(place)?.name == entry.name
      } else {
        @rider_at(place) == (old self).rider_at(place)
      }
    }
  }

  // A figure that's left out stays as it was, and only a new rider gets the default.
  claim if succeeds {
    @riders.first_where(each => each.name == entry.name) == Rider {
      name: entry.name,
      power: entry.power,
      reserve: entry.reserve,
      mass: entry.mass else was?.mass else 85,
      drag_area: entry.drag_area else was?.drag_area else 2_000,
      limit: was?.limit,
    }
  }

  @check_not_started()
  var places = @places()
  place = places.find_where(rider => rider?.name == entry.name)
    else places.find(none)
    else fail Refusal(:full, "the team has four riders, so REMOVE one first")
  prove places[place] == was and every earlier in 0..place { places[earlier] != was }
  places[place] = if places[place] is some(rider) {
    rider.corrected_by(entry)
  } else {
    entry.new_rider()
  }

  @withdraw_approval()
  @set_places(places)
}

pub fn Race.remove_rider(edit self, name: Name) {
  claim succeeds == (not old @has_started() and (old @riders).any(rider => rider.name == name))

  // **Places.** Theirs is left empty, and everyone else keeps their own.
  claim if succeeds {
    every place in 0..team_size {
      was = (old self).rider_at(place)
      @rider_at(place) == if was?.name == name { none } else { was }
    }
  }

  @check_not_started()
  var places = @places()
  place = places.find_where(rider => rider?.name == name) else fail no_such_rider(name)
  places[place] = none
  @withdraw_approval()
  @set_places(places)
}

pub fn Race.set_order(edit self, names: [Name; team_size]) {
  claim if succeeds {
    @riders.map(rider => rider.name) == names[..]
      and every rider in @riders { (old @riders).has(rider) }
  }

  @check_not_started()
  if Set.of(names).size != team_size { fail Refusal(:usage, "name each rider once") }
  var ordered = List<Rider>()
  for name in names { ordered.push(@riders[@rider_id(name)]) }
  @withdraw_approval()
  @riders = ordered
}

// Sets or lifts the limit on a rider's turns.
pub fn Race.set_limit(edit self, name: Name, limit: Limit?) {
  claim succeeds == (not old @is_over() and (old @riders).any(each => each.name == name))
  claim @plan == old @plan
  claim if succeeds {
    @stage is not :signed_off
      and @riders
        == (old @riders).map(each => if each.name == name { Rider { ..each, limit } } else { each })
  }

  @check_not_over()
  id = @rider_id(name)
  @withdraw_approval()
  @riders[id].limit = limit
}
