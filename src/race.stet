// One race, and the rules for changing it. Other modules can't write its fields.
import server/store
import ./line { RiderId, team_size }
import ./name { Name }
import ./refusal { Refusal }
import ./rider { Rider }
import ./track { Track }

pub type Race {
  pub readonly track: Track,
  pub readonly riders: List<Rider> = [],  // In their starting order.
} where riders.size <= team_size

pub Race is store.Row

pub fn Race.new(track: Track) -> Race { Race { track } }

pub fn Race.rider_id(self, name: Name) -> RiderId {
  @riders.find_where(rider => rider.name == name)
    else fail Refusal(:missing, "the team has no rider called {name}")
}

// ## The team

// Adds a rider at the back, or replaces the figures of the one who has that name.
pub fn Race.enter_rider(edit self, take rider: Rider) {
  if @riders.find_where(each => each.name == rider.name) is some(id) {
    @riders[id] = rider
  } else {
    if @riders.size == team_size {
      fail Refusal(:full, "the team has four riders, so REMOVE one first")
    }

    @riders.push(rider)
  }
}

pub fn Race.remove_rider(edit self, name: Name) { _ = @riders.remove(@rider_id(name)) }

pub fn Race.set_order(edit self, names: [Name; team_size]) {
  if Set.of(names).size != team_size { fail Refusal(:usage, "name each rider once") }
  var ordered = List<Rider>()
  for name in names { ordered.push(@riders[@rider_id(name)]) }
  @riders = ordered
}
