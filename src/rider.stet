// What the coach knows about one rider.
import ./name { Name }
import ./rotation { HalfLaps }

pub type Watts = Int where 50 <= it <= 1_000
pub type Joules = Int where 1_000 <= it <= 100_000
pub type Kilograms = Int where 30 <= it <= 200
pub type SquareCentimetres = Int where 1_000 <= it <= 5_000

// How long each of a rider's turns may be.
pub data Limit { shortest: HalfLaps, longest: HalfLaps } where shortest <= longest

pub data Rider {
  name: Name,
  power: Watts,          // What they can sustain without touching their reserve.
  reserve: Joules,       // What they can spend above that power.
  mass: Kilograms = 85,  // With the bike.
  drag_area: SquareCentimetres = 2_000,
  limit: Limit? = none,
}

// A rider's figures as the coach types them, which may leave the last two out.
pub data Entry {
  name: Name,
  power: Watts,
  reserve: Joules,
  mass: Kilograms? = none,
  drag_area: SquareCentimetres? = none,
}

pub fn Entry.new_rider(self) -> Rider {
  Rider { name: @name, power: @power, reserve: @reserve }.corrected_by(self)
}

pub fn Rider.corrected_by(self, entry: Entry) -> Rider {
  Rider {
    ..self,
    power: entry.power,
    reserve: entry.reserve,
    mass: entry.mass else @mass,
    drag_area: entry.drag_area else @drag_area,
  }
}

pub fn Rider.may_lead_for(self, halves: Int) -> Bool {
  limit = @limit else return true
  halves <= limit.longest
}

pub fn Rider.may_give_way_after(self, halves: Int) -> Bool {
  limit = @limit else return true
  halves >= limit.shortest
}

// Whether two teams differ in nothing but their limits.
pub fn are_same_but_for_limits(a: [Rider], b: [Rider]) -> Bool {
  a.map(rider => Rider { ..rider, limit: none }) == b.map(rider => Rider { ..rider, limit: none })
}
