// A season's trains. Supplies, contracts and freight draw on the same engine hours, which are kept
// here. Each of the three has a part that chooses its trains.
import ./cliff { Cliff, Town }
import ./contracts { Contract, Orders }
import ./track { Line, Piece }
import ./train { Engine, Train }

part traffic/supplies, traffic/contract_loads, traffic/freight

pub type Percent = Int where 0 <= it <= 100

// Supplies have first call on `supply_share` of this engine's hours.
pub data Assignment { engine: Engine, supply_share: Percent = 50 }

pub type Cargo = supplies | contract(Contract) | freight(Town)

pub data Trip { cargo: Cargo, train: Train }

// All that one engine does in a season.
pub type Shift {
  pub readonly assignment: Assignment,
  pub readonly hours: Size,
  pub readonly hours_used: Size = 0,
  pub readonly trips: List<Trip> = [],
}
  // No hour is worked twice.
  claim @hours_used == @trips.sum(trip => trip.train.hours())
  claim @hours_used <= @hours

  claim every trip in @trips { trip.train.engine == @assignment.engine }

// It's the same engine with the same hours, and all that's new is trips that `is_allowed` accepts.
spec fn Shift.adds_to(self, before: Shift, is_allowed: fn(Trip) -> Bool) -> Bool {
  @assignment == before.assignment
    and @hours == before.hours
    and before.trips.is_prefix_of(@trips)
    and every t in before.trips.size..@trips.size { is_allowed(@trips[t]) }
}

spec fn only_adds(before: [Shift], after: [Shift], is_allowed: fn(Trip) -> Bool) -> Bool {
  after.size == before.size and every s, shift in after { shift.adds_to(before[s], is_allowed) }
}

// The route leaves out none of the track between the harbour and the town.
spec fn leads_to(route: [Piece], town: Town, open_track: [Piece], face: Cliff) -> Bool {
  route.is_prefix_of(open_track)
    and route.last() is some(piece)
    and face.is_station(town, piece.end())
}

spec fn Shift.carried(self, cargo: Cargo) -> Int {
  @trips.sum(trip => if trip.cargo == cargo { trip.train.wagons } else { 0 })
}

pub spec fn carried(shifts: [Shift], cargo: Cargo) -> Int {
  shifts.sum(shift => shift.carried(cargo))
}

pub proof fn idle_shifts_carry_nothing(shifts: [Shift]) {
  require every shift in shifts { shift.trips.is_empty() }
  claim every cargo: Cargo { carried(shifts, cargo) == 0 }
}

pub fn Shift.new(assignment: Assignment, hours: Size) -> Shift { Shift { assignment, hours } }

// Whether one more round trip would fit in this share of the hours, along with those already used.
fn Shift.has_time_for(self, route: [Piece], share: Percent = 100) -> Bool {
  @hours_used + train.round_trip_hours(route) <= @hours * share / 100
}

fn Shift.run(edit self, take trip: Trip) {
  proved require @hours_used + trip.train.hours() <= @hours
  proved require trip.train.engine == @assignment.engine
  claim every cargo: Cargo {
    @carried(cargo)
      == (old self).carried(cargo) + if trip.cargo == cargo { trip.train.wagons } else { 0 }
  }

  @hours_used += trip.train.hours()
  @trips.push(trip)
}
