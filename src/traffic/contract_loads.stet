// Contract trains, each of which takes one whole load to its town.
part of traffic

pub spec fn Trip.serves_contract(self, open_track: [Piece], face: Cliff) -> Bool {
  @cargo is :contract(contract)
    and @train.wagons == contract.wagons
    and leads_to(@train.route, contract.town, open_track, face)
}

spec fn can_haul(shift: Shift, contract: Contract, route: [Piece]) -> Bool {
  contract.wagons <= shift.assignment.engine.limit_on(route).wagons
    and shift.hours_used + train.round_trip_hours(route) <= shift.hours
}

// Returns the position of the engine with least pull, of those that can take the whole load and
// have the hours.
fn choose_shift(shifts: [Shift], contract: Contract, route: [Piece]) -> Int? {
  claim if result is some(at) {
    0 <= at < shifts.size and can_haul(shifts[at], contract, route)
  }

  // A tie goes to the first in the shed.
  claim every s, shift in shifts {
    if can_haul(shift, contract, route) {
      result is some(at)
        and shifts[at].assignment.engine.pull <= shift.assignment.engine.pull
        and if s < at {
          shifts[at].assignment.engine.pull < shift.assignment.engine.pull
        }
    }
  }

  var best: Int? = none
  for s, shift in shifts {
    engine = shift.assignment.engine
    if not (contract.suits(engine, route) and shift.has_time_for(route)) { continue }
    if best is some(at) and shifts[at].assignment.engine.pull <= engine.pull { continue }
    best = s
  }

  best
}

// Runs as many of the wanted trains as the engines can. Returns how many ran.
fn haul_loads(edit shifts: List<Shift>, contract: Contract, route: [Piece], wanted: Size) -> Size {
  claim result <= wanted
  claim result == wanted or every shift in shifts { not can_haul(shift, contract, route) }
  claim only_adds(old shifts, shifts, trip => {
    trip.cargo == Cargo.contract(contract)
      and trip.train.route == route
      and trip.train.wagons == contract.wagons
  })

  claim every cargo: Cargo {
    carried(shifts, cargo) - carried(old shifts, cargo)
      == if cargo == Cargo.contract(contract) { result * contract.wagons } else { 0 }
  }

  for count in 0..wanted {
    s = choose_shift(shifts, contract, route) else return count
    contract_train = Train(shifts[s].assignment.engine, route, contract.wagons)
    shifts[s].run(Trip { cargo: :contract(contract), train: contract_train })
  }

  wanted
}

// How many wagons of a cargo were counted toward a contract.
pub spec fn credited(cargo: Cargo, before: Orders, after: Orders) -> Int {
  :contract(contract) = cargo else return 0
  (after.trains_run(contract) - before.trains_run(contract)) * contract.wagons
}

// Runs trains for each contract in hand whose town `open_track` joins, lowest number first. Returns
// what was paid for those that it fulfilled.
pub fn haul_contracts(
  edit shifts: List<Shift>,
  edit orders: Orders,
  season_number: Int,
  open_track: [Piece],
  face: Cliff,
) -> Int {
  claim result >= 0
  claim only_adds(old shifts, shifts, trip => trip.serves_contract(open_track, face))
  claim every cargo: Cargo {
    carried(shifts, cargo) == carried(old shifts, cargo) + credited(cargo, old orders, orders)
  }

  claim orders.follows(old orders, season_number)
  claim result == orders.fees_paid() - (old orders).fees_paid()

  var paid = 0
  for contract in Contract.all {
    if orders.state_of(contract, season_number) is not :in_hand { continue }
    route = track.route_to(open_track, face, contract.town) else continue
    wanted = contract.trains - orders.trains_run(contract)
    count = haul_loads(edit shifts, contract, route, wanted)
    orders.count_trains(contract, count)
    if count == wanted { paid += contract.balance() }
  }

  paid
}
