// Freight trains, which carry what the towns offer, the best paying first.
part of traffic

pub spec fn Trip.serves_town(self, open_track: [Piece], face: Cliff) -> Bool {
  @cargo is :freight(town) and leads_to(@train.route, town, open_track, face)
}

pub spec fn fares(shifts: [Shift]) -> Int {
  Town.all.sum(town => carried(shifts, :freight(town)) * town.rate)
}

// The freight that's still waiting in a town.
data Yard { town: Town, route: List<Piece>, waiting: Size }

spec fn waiting_in(town: Town, yards: [Yard]) -> Int {
  yards.sum(yard => if yard.town == town { yard.waiting } else { 0 })
}

fn open_yards(open_track: [Piece], face: Cliff) -> List<Yard> {
  claim every yard in result { leads_to(yard.route, yard.town, open_track, face) }
  claim every town: Town { waiting_in(town, result) <= town.demand }

  // Every town that the track joins has all of its freight waiting.
  claim every town: Town {
    if (any piece in open_track { face.is_station(town, piece.end()) }) {
      waiting_in(town, result) == town.demand
    }
  }

  Town.all.filter_map(town => {
    Yard { town, route: try track.route_to(open_track, face, town), waiting: town.demand }
  })
}

data Offer { shift: Int, yard: Int, train: Train, fare: Int, hours: Int } where hours > 0

spec fn can_serve(shift: Shift, yard: Yard) -> Bool {
  yard.waiting > 0 and shift.hours_used + train.round_trip_hours(yard.route) <= shift.hours
}

spec fn full_load(shift: Shift, yard: Yard) -> Int {
  min(yard.waiting, shift.assignment.engine.limit_on(yard.route).wagons)
}

spec fn is_workable(offer: Offer, shifts: [Shift], yards: [Yard]) -> Bool {
  shifts.get(offer.shift) is some(shift)
    and yards.get(offer.yard) is some(yard)
    and can_serve(shift, yard)
    and offer.train.engine == shift.assignment.engine
    and offer.train.route == yard.route
    and offer.train.wagons == full_load(shift, yard)
    and offer.fare == offer.train.wagons * yard.town.rate
    and offer.hours == train.round_trip_hours(yard.route)
}

// The trips that some engine has time for.
fn workable_offers(shifts: [Shift], yards: [Yard]) -> List<Offer> {
  claim every offer in result { is_workable(offer, shifts, yards) }
  claim every s, shift in shifts {
    every y, yard in yards {
      if can_serve(shift, yard) {
        any offer in result { offer.shift == s and offer.yard == y }
      }
    }
  }

  var offers = List<Offer>()
  for s, shift in shifts {
    invariant every offer in offers { is_workable(offer, shifts, yards) }

    for y, yard in yards {
      if yard.waiting > 0 and shift.has_time_for(yard.route) {
        freight_train = Train(shift.assignment.engine, yard.route, yard.waiting)
        fare = freight_train.wagons * yard.town.rate
        offers.push(Offer {
          shift: s,
          yard: y,
          train: freight_train,
          fare,
          hours: freight_train.hours(),
        })
      }
    }
  }

  offers
}

// Returns the trip that earns most for each hour, of those that some engine has time for. To keep
// the comparison exact, it multiplies out the hours and doesn't divide by them.
fn best_offer(shifts: [Shift], yards: [Yard]) -> Offer? {
  claim if result is some(offer) { is_workable(offer, shifts, yards) }
  claim every shift in shifts {
    every yard in yards {
      if can_serve(shift, yard) {
        result is some(offer)
          and full_load(shift, yard) * yard.town.rate * offer.hours
            <= offer.fare * train.round_trip_hours(yard.route)
      }
    }
  }

  offers = workable_offers(shifts, yards)
  if offers.is_empty() { return none }

  var best = 0
  for at, offer in offers {
    invariant every seen in offers[..at] {
      seen.fare * offers[best].hours <= offers[best].fare * seen.hours
    }

    if offer.fare * offers[best].hours > offers[best].fare * offer.hours { best = at }
  }

  offers[best]
}

// Carries freight from the towns that `open_track` joins. Returns what it earned.
pub fn haul_freight(edit shifts: List<Shift>, open_track: [Piece], face: Cliff) -> Int {
  claim result >= 0
  claim only_adds(old shifts, shifts, trip => trip.serves_town(open_track, face))
  claim result == fares(shifts) - fares(old shifts)
  claim every cargo: Cargo {
    if cargo is not :freight(_) { carried(shifts, cargo) == carried(old shifts, cargo) }
  }

  claim every town: Town {
    carried(shifts, :freight(town)) - carried(old shifts, :freight(town)) <= town.demand
  }

  var yards = open_yards(open_track, face)
  var earned = 0
  while best_offer(shifts, yards) is some(offer) {
    // What a town has sent and what still waits there never add up to more than it offers.
    invariant every town: Town {
      carried(shifts, :freight(town))
          - carried(old shifts, :freight(town))
          + waiting_in(town, yards)
        <= town.demand
    }

    spec before = shifts
    spec wagons = offer.train.wagons
    edit yard = yards[offer.yard]
    yard.waiting -= offer.train.wagons
    earned += offer.fare
    trip = Trip { cargo: :freight(yard.town), train: offer.train }

    // The trip takes its yard's route, which leads to the town, and it's all that the shifts gain.
    prove trip.serves_town(open_track, face)
    shifts[offer.shift].run(trip)
    prove only_adds(before, shifts, added => added.serves_town(open_track, face))

    // Only one shift changed, so the totals over all of them grow by just this train's wagons.
    prove every cargo: Cargo {
      carried(shifts, cargo) - carried(before, cargo)
        == if cargo == Cargo.freight(yard.town) { wagons } else { 0 }
    }

    // Fares are worked out from those totals, and so grow by just what was added to `earned`.
    prove fares(shifts) == fares(before) + wagons * yard.town.rate
  }

  earned
}
