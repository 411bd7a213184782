// A season's trains: supplies and freight draw on the same engine hours.
import ./cliff { Cliff, Town }
import ./track { Line, Piece }
import ./train { Engine, Train }

pub type Percent = Int where 0 <= it <= 100

// Supplies have first call on `supply_share` of this engine's hours.
pub data Assignment { engine: Engine, supply_share: Percent = 50 }

pub type Cargo = supplies | freight(Town)

pub data Trip { cargo: Cargo, train: Train }

// All that one engine does in a season.
pub type Shift {
  pub readonly assignment: Assignment,
  pub readonly hours: Size,
  pub readonly hours_used: Size = 0,
  pub readonly trips: List<Trip> = [],
}
  // No hour is worked twice.
  claim @hours_used == @trips.sum(trip => trip.train.hours())
  claim @hours_used <= @hours

  claim every trip in @trips { trip.train.engine == @assignment.engine }

// The same engines have the same hours, and all that's new is trips that `is_allowed` accepts.
spec fn only_adds(before: [Shift], after: [Shift], is_allowed: fn(Trip) -> Bool) -> Bool {
  after.size == before.size and every s, shift in after {
    shift.assignment == before[s].assignment
      and shift.hours == before[s].hours
      and before[s].trips.is_prefix_of(shift.trips)
      and every t in before[s].trips.size..shift.trips.size { is_allowed(shift.trips[t]) }
  }
}

pub spec fn Trip.brings_supplies(self, finished: [Piece]) -> Bool {
  @cargo is :supplies and @train.route.is_prefix_of(finished)
}

// Its route leaves out none of the track between the harbour and its town.
pub spec fn Trip.serves_town(self, open_track: [Piece], face: Cliff) -> Bool {
  @cargo is :freight(town)
    and @train.route.is_prefix_of(open_track)
    and @train.route.last() is some(piece)
    and face.is_station(town, piece.end())
}

pub fn Shift.new(assignment: Assignment, hours: Size) -> Shift { Shift { assignment, hours } }

fn Shift.has_time_for(self, route: [Piece], share: Percent = 100) -> Bool {
  @hours_used + train.round_trip_hours(route) <= @hours * share / 100
}

fn Shift.run(edit self, take trip: Trip) {
  proved require @hours_used + trip.train.hours() <= @hours
  proved require trip.train.engine == @assignment.engine

  @hours_used += trip.train.hours()
  @trips.push(trip)
}

pub type SupplyHours = reserved | remaining

// A piece is paid for when its first supplies are sent.
pub fn payment_due(line: Line) -> Int {
  if line.supplies_on_site == 0 and line.planned().first() is some(piece) {
    piece.price()
  } else {
    0
  }
}

// Sends trains to the railhead until the plan, the budget or the hours run out. Returns what it
// spent.
pub fn haul_supplies(
  edit shifts: List<Shift>,
  edit line: Line,
  budget: Int,
  hours: SupplyHours,
) -> Int {
  claim 0 <= result <= max(budget, 0)
  claim result == line.outlay() - (old line).outlay()
  claim track.keeps_work(old line, line) and line.pieces == old line.pieces
  claim only_adds(old shifts, shifts, trip => trip.brings_supplies(line.finished()))

  var spent = 0
  for edit shift in shifts {
    share = match hours {
      :reserved => shift.assignment.supply_share
      :remaining => 100
    }

    while not line.planned().is_empty() and shift.has_time_for(line.finished(), share) {
      due = payment_due(line)
      if due > 0 and spent + due > budget { return spent }
      spent += due

      supply_train = Train(shift.assignment.engine, line.finished(), line.supplies_wanted())
      line.unload(supply_train)
      shift.run(Trip { cargo: :supplies, train: supply_train })
    }
  }

  spent
}

// The freight that's still waiting in a town.
data Yard { town: Town, route: List<Piece>, waiting: Size }

data Offer { shift: Int, yard: Int, train: Train, fare: Int, hours: Int } where hours > 0

spec fn can_serve(shift: Shift, yard: Yard) -> Bool {
  yard.waiting > 0 and shift.hours_used + train.round_trip_hours(yard.route) <= shift.hours
}

spec fn full_load(shift: Shift, yard: Yard) -> Int {
  min(yard.waiting, shift.assignment.engine.limit_on(yard.route).wagons)
}

spec fn is_workable(offer: Offer, shifts: [Shift], yards: [Yard]) -> Bool {
  shifts.get(offer.shift) is some(shift)
    and yards.get(offer.yard) is some(yard)
    and can_serve(shift, yard)
    and offer.train.engine == shift.assignment.engine
    and offer.train.route == yard.route
    and offer.train.wagons == full_load(shift, yard)
    and offer.fare == offer.train.wagons * yard.town.rate
    and offer.hours == train.round_trip_hours(yard.route)
}

// The trips that some engine has time for.
fn workable_offers(shifts: [Shift], yards: [Yard]) -> List<Offer> {
  claim every offer in result { is_workable(offer, shifts, yards) }
  claim every s, shift in shifts {
    every y, yard in yards {
      if can_serve(shift, yard) {
        any offer in result { offer.shift == s and offer.yard == y }
      }
    }
  }

  var offers = List<Offer>()
  for s, shift in shifts {
    invariant every offer in offers { is_workable(offer, shifts, yards) }

    for y, yard in yards {
      if yard.waiting > 0 and shift.has_time_for(yard.route) {
        freight_train = Train(shift.assignment.engine, yard.route, yard.waiting)
        fare = freight_train.wagons * yard.town.rate
        offers.push(Offer {
          shift: s,
          yard: y,
          train: freight_train,
          fare,
          hours: freight_train.hours(),
        })
      }
    }
  }

  offers
}

proof fn rates_are_ordered(a: Offer, b: Offer, c: Offer) {
  claim if a.fare * b.hours <= b.fare * a.hours and b.fare * c.hours <= c.fare * b.hours {
    a.fare * c.hours <= c.fare * a.hours
  }
}

// Returns the trip that earns most for each hour, of those that some engine has time for. To keep
// the comparison exact, it multiplies out the hours and doesn't divide by them.
fn best_offer(shifts: [Shift], yards: [Yard]) -> Offer? {
  claim if result is some(offer) { is_workable(offer, shifts, yards) }
  claim every shift in shifts {
    every yard in yards {
      if can_serve(shift, yard) {
        result is some(offer)
          and full_load(shift, yard) * yard.town.rate * offer.hours
            <= offer.fare * train.round_trip_hours(yard.route)
      }
    }
  }

  offers = workable_offers(shifts, yards)
  if offers.is_empty() { return none }

  var best = 0
  for at, offer in offers {
    invariant 0 <= best < offers.size
    invariant every seen in offers[..at] {
      seen.fare * offers[best].hours <= offers[best].fare * seen.hours
    }

    if offer.fare * offers[best].hours > offers[best].fare * offer.hours {
      prove every seen in offers[..at] { seen.fare * offer.hours <= offer.fare * seen.hours } by {
        rates_are_ordered(seen, offers[best], offer)
      }

      best = at
    }
  }

  offers[best]
}

// Carries freight from the towns that `open_track` joins. Returns what it earned.
pub fn haul_freight(edit shifts: List<Shift>, open_track: [Piece], face: Cliff) -> Int {
  claim result >= 0
  claim only_adds(old shifts, shifts, trip => trip.serves_town(open_track, face))

  var yards = Town.all.filter_map(town => {
    Yard { town, route: try track.route_to(open_track, face, town), waiting: town.demand }
  })

  var earned = 0
  while best_offer(shifts, yards) is some(offer) {
    invariant only_adds(old shifts, shifts, trip => trip.serves_town(open_track, face))
    invariant every each in yards {
      each.route.is_prefix_of(open_track)
        and each.route.last() is some(piece)
        and face.is_station(each.town, piece.end())
    }

    edit yard = yards[offer.yard]
    yard.waiting -= offer.train.wagons
    earned += offer.fare
    shifts[offer.shift].run(Trip { cargo: :freight(yard.town), train: offer.train })
  }

  earned
}
