// A season's trains: supplies, contracts and freight draw on the same engine hours.
import ./cliff { Cliff, Town }
import ./contracts { Contract, Orders }
import ./track { Line, Piece }
import ./train { Engine, Train }

pub type Percent = Int where 0 <= it <= 100

// Supplies have first call on `supply_share` of this engine's hours.
pub data Assignment { engine: Engine, supply_share: Percent = 50 }

pub type Cargo = supplies | contract(Contract) | freight(Town)

pub data Trip { cargo: Cargo, train: Train }

// All that one engine does in a season.
pub type Shift {
  pub readonly assignment: Assignment,
  pub readonly hours: Size,
  pub readonly hours_used: Size = 0,
  pub readonly trips: List<Trip> = [],
}
  // No hour is worked twice.
  claim @hours_used == @trips.sum(trip => trip.train.hours())
  claim @hours_used <= @hours

  claim every trip in @trips { trip.train.engine == @assignment.engine }

// It's the same engine with the same hours, and all that's new is trips that `is_allowed` accepts.
spec fn Shift.adds_to(self, before: Shift, is_allowed: fn(Trip) -> Bool) -> Bool {
  @assignment == before.assignment
    and @hours == before.hours
    and before.trips.is_prefix_of(@trips)
    and every t in before.trips.size..@trips.size { is_allowed(@trips[t]) }
}

spec fn only_adds(before: [Shift], after: [Shift], is_allowed: fn(Trip) -> Bool) -> Bool {
  after.size == before.size and every s, shift in after { shift.adds_to(before[s], is_allowed) }
}

pub spec fn Trip.brings_supplies(self, finished: [Piece]) -> Bool {
  @cargo is :supplies and @train.route.is_prefix_of(finished)
}

// The route leaves out none of the track between the harbour and the town.
spec fn leads_to(route: [Piece], town: Town, open_track: [Piece], face: Cliff) -> Bool {
  route.is_prefix_of(open_track)
    and route.last() is some(piece)
    and face.is_station(town, piece.end())
}

pub spec fn Trip.serves_town(self, open_track: [Piece], face: Cliff) -> Bool {
  @cargo is :freight(town) and leads_to(@train.route, town, open_track, face)
}

pub spec fn Trip.serves_contract(self, open_track: [Piece], face: Cliff) -> Bool {
  @cargo is :contract(contract)
    and @train.wagons == contract.wagons
    and leads_to(@train.route, contract.town, open_track, face)
}

spec fn Shift.carried(self, cargo: Cargo) -> Int {
  @trips.sum(trip => if trip.cargo == cargo { trip.train.wagons } else { 0 })
}

pub spec fn carried(shifts: [Shift], cargo: Cargo) -> Int {
  shifts.sum(shift => shift.carried(cargo))
}

pub spec fn fares(shifts: [Shift]) -> Int {
  Town.all.sum(town => carried(shifts, :freight(town)) * town.rate)
}

pub proof fn idle_shifts_carry_nothing(shifts: [Shift]) {
  require every shift in shifts { shift.trips.is_empty() }
  claim every cargo: Cargo { carried(shifts, cargo) == 0 }
}

pub fn Shift.new(assignment: Assignment, hours: Size) -> Shift { Shift { assignment, hours } }

fn Shift.has_time_for(self, route: [Piece], share: Percent = 100) -> Bool {
  @hours_used + train.round_trip_hours(route) <= @hours * share / 100
}

fn Shift.run(edit self, take trip: Trip) {
  proved require @hours_used + trip.train.hours() <= @hours
  proved require trip.train.engine == @assignment.engine
  claim every cargo: Cargo {
    @carried(cargo)
      == (old self).carried(cargo) + if trip.cargo == cargo { trip.train.wagons } else { 0 }
  }

  @hours_used += trip.train.hours()
  @trips.push(trip)
}

pub type SupplyHours = reserved | remaining

// A piece is paid for when its first supplies are sent.
pub fn payment_due(line: Line) -> Int {
  if line.supplies_on_site == 0 and line.planned().first() is some(piece) {
    piece.price()
  } else {
    0
  }
}

// How many wagons of a cargo the line gained at its railhead.
spec fn unloaded(cargo: Cargo, before: Line, after: Line) -> Int {
  if cargo is :supplies { after.supplies_received() - before.supplies_received() } else { 0 }
}

// Whether a piece is planned at the railhead, with the hours to reach it and any money that's due.
fn Shift.can_supply(self, line: Line, budget: Int, share: Percent) -> Bool {
  not line.planned().is_empty()
    and @has_time_for(line.finished(), share)
    and payment_due(line) <= max(budget, 0)
}

// Sends one train to the railhead. If it's being filled, it goes on over each piece that it
// finishes, to supply the next. Returns what it spent.
fn Shift.send_supply_train(
  edit self,
  edit line: Line,
  budget: Int,
  share: Percent,
  is_filling: Bool,
) -> Int {
  proved require @can_supply(line, budget, share)
  claim 0 <= result <= max(budget, 0)
  claim result == line.outlay() - (old line).outlay()
  claim track.keeps_work(old line, line) and line.pieces == old line.pieces
  claim @adds_to(old self, trip => trip.brings_supplies(line.finished()))
  claim every cargo: Cargo {
    @carried(cargo) == (old self).carried(cargo) + unloaded(cargo, old line, line)
  }

  // It's one train, to the last piece that it supplies, and it keeps to its share of the hours.
  claim @trips.size == (old @trips).size + 1
  claim @trips.last() is some(trip) and trip.train.route.size == line.begun_count() - 1
  claim 100 * @hours_used <= share * @hours

  // With filling off, it supplies just the piece at the railhead.
  claim if not is_filling { line.begun_count() == (old line).finished_count + 1 }

  // With it on, only the plan, the hours, the money or the track stops it bringing one more wagon.
  claim if is_filling and (old self).can_supply(line, budget - result, share) {
    @trips.last() is some(trip)
      and trip.train.wagons >= @assignment.engine.limit_on(line.finished()).wagons
  }

  engine = @assignment.engine
  var spent = payment_due(line)
  var supply_train = Train(engine, line.finished(), line.supplies_wanted())
  line.unload(supply_train)
  while is_filling and @can_supply(line, budget - spent, share) {
    // The whole train has to get past the new piece, which may allow fewer wagons than it has.
    longer = Train(engine, line.finished(), supply_train.wagons + line.supplies_wanted())
    if longer.wagons <= supply_train.wagons { break }

    spent += payment_due(line)
    line.unload(longer, emptied: supply_train.wagons)
    supply_train = longer
  }

  @run(Trip { cargo: :supplies, train: supply_train })
  spent
}

// Sends trains to the railhead until the plan, the budget or the hours run out. Returns what it
// spent.
fn Shift.haul_supplies(
  edit self,
  edit line: Line,
  budget: Int,
  hours: SupplyHours,
  is_filling: Bool,
) -> Int {
  claim 0 <= result <= max(budget, 0)
  claim result == line.outlay() - (old line).outlay()
  claim track.keeps_work(old line, line) and line.pieces == old line.pieces
  claim @adds_to(old self, trip => trip.brings_supplies(line.finished()))
  claim every cargo: Cargo {
    @carried(cargo) == (old self).carried(cargo) + unloaded(cargo, old line, line)
  }

  share = match hours {
    :reserved => @assignment.supply_share
    :remaining => 100
  }

  var spent = 0
  while @can_supply(line, budget - spent, share) {
    spent += @send_supply_train(edit line, budget - spent, share, is_filling)
  }

  spent
}

// Each engine hauls supplies in turn, from one budget. Returns what they spent.
pub fn haul_supplies(
  edit shifts: List<Shift>,
  edit line: Line,
  budget: Int,
  hours: SupplyHours,
  is_filling: Bool = false,
) -> Int {
  claim 0 <= result <= max(budget, 0)
  claim result == line.outlay() - (old line).outlay()
  claim track.keeps_work(old line, line) and line.pieces == old line.pieces
  claim only_adds(old shifts, shifts, trip => trip.brings_supplies(line.finished()))
  claim every cargo: Cargo {
    carried(shifts, cargo) == carried(old shifts, cargo) + unloaded(cargo, old line, line)
  }

  var spent = 0
  for s in 0..shifts.size {
    spent += shifts[s].haul_supplies(edit line, budget - spent, hours, is_filling)
  }

  spent
}

spec fn can_haul(shift: Shift, contract: Contract, route: [Piece]) -> Bool {
  contract.wagons <= shift.assignment.engine.limit_on(route).wagons
    and shift.hours_used + train.round_trip_hours(route) <= shift.hours
}

// Returns the position of the engine with least pull, of those that can take the whole load and
// have the hours.
fn choose_shift(shifts: [Shift], contract: Contract, route: [Piece]) -> Int? {
  claim if result is some(at) {
    0 <= at < shifts.size and can_haul(shifts[at], contract, route)
  }

  // A tie goes to the first in the shed.
  claim every s, shift in shifts {
    if can_haul(shift, contract, route) {
      result is some(at)
        and shifts[at].assignment.engine.pull <= shift.assignment.engine.pull
        and if s < at {
          shifts[at].assignment.engine.pull < shift.assignment.engine.pull
        }
    }
  }

  var best: Int? = none
  for s, shift in shifts {
    engine = shift.assignment.engine
    if not (contract.suits(engine, route) and shift.has_time_for(route)) { continue }
    if best is some(at) and shifts[at].assignment.engine.pull <= engine.pull { continue }
    best = s
  }

  best
}

// Runs as many of the wanted trains as the engines can. Returns how many ran.
fn haul_loads(edit shifts: List<Shift>, contract: Contract, route: [Piece], wanted: Size) -> Size {
  claim result <= wanted
  claim result == wanted or every shift in shifts { not can_haul(shift, contract, route) }
  claim only_adds(old shifts, shifts, trip => {
    trip.cargo == Cargo.contract(contract)
      and trip.train.route == route
      and trip.train.wagons == contract.wagons
  })

  claim every cargo: Cargo {
    carried(shifts, cargo) - carried(old shifts, cargo)
      == if cargo == Cargo.contract(contract) { result * contract.wagons } else { 0 }
  }

  for count in 0..wanted {
    s = choose_shift(shifts, contract, route) else return count
    contract_train = Train(shifts[s].assignment.engine, route, contract.wagons)
    shifts[s].run(Trip { cargo: :contract(contract), train: contract_train })
  }

  wanted
}

// How many wagons of a cargo were counted toward a contract.
pub spec fn credited(cargo: Cargo, before: Orders, after: Orders) -> Int {
  :contract(contract) = cargo else return 0
  (after.trains_run(contract) - before.trains_run(contract)) * contract.wagons
}

// Runs trains for each contract in hand whose town `open_track` joins, lowest number first. Returns
// what was paid for those that it fulfilled.
pub fn haul_contracts(
  edit shifts: List<Shift>,
  edit orders: Orders,
  season: Int,
  open_track: [Piece],
  face: Cliff,
) -> Int {
  claim result >= 0
  claim only_adds(old shifts, shifts, trip => trip.serves_contract(open_track, face))
  claim every cargo: Cargo {
    carried(shifts, cargo) == carried(old shifts, cargo) + credited(cargo, old orders, orders)
  }

  claim orders.follows(old orders, season)
  claim result == orders.fees_paid() - (old orders).fees_paid()

  var paid = 0
  for contract in Contract.all {
    if orders.state_of(contract, season) is not :accepted { continue }
    route = track.route_to(open_track, face, contract.town) else continue
    wanted = contract.trains - orders.trains_run(contract)
    count = haul_loads(edit shifts, contract, route, wanted)
    orders.count_trains(contract, count)
    if count == wanted { paid += contract.balance() }
  }

  paid
}

// The freight that's still waiting in a town.
data Yard { town: Town, route: List<Piece>, waiting: Size }

spec fn waiting_in(town: Town, yards: [Yard]) -> Int {
  yards.sum(yard => if yard.town == town { yard.waiting } else { 0 })
}

fn open_yards(open_track: [Piece], face: Cliff) -> List<Yard> {
  claim every yard in result { leads_to(yard.route, yard.town, open_track, face) }
  claim every town: Town { waiting_in(town, result) <= town.demand }

  // Every town that the track joins has all of its freight waiting.
  claim every town: Town {
    if (any piece in open_track { face.is_station(town, piece.end()) }) {
      waiting_in(town, result) == town.demand
    }
  }

  Town.all.filter_map(town => {
    Yard { town, route: try track.route_to(open_track, face, town), waiting: town.demand }
  })
}

data Offer { shift: Int, yard: Int, train: Train, fare: Int, hours: Int } where hours > 0

spec fn can_serve(shift: Shift, yard: Yard) -> Bool {
  yard.waiting > 0 and shift.hours_used + train.round_trip_hours(yard.route) <= shift.hours
}

spec fn full_load(shift: Shift, yard: Yard) -> Int {
  min(yard.waiting, shift.assignment.engine.limit_on(yard.route).wagons)
}

spec fn is_workable(offer: Offer, shifts: [Shift], yards: [Yard]) -> Bool {
  shifts.get(offer.shift) is some(shift)
    and yards.get(offer.yard) is some(yard)
    and can_serve(shift, yard)
    and offer.train.engine == shift.assignment.engine
    and offer.train.route == yard.route
    and offer.train.wagons == full_load(shift, yard)
    and offer.fare == offer.train.wagons * yard.town.rate
    and offer.hours == train.round_trip_hours(yard.route)
}

// The trips that some engine has time for.
fn workable_offers(shifts: [Shift], yards: [Yard]) -> List<Offer> {
  claim every offer in result { is_workable(offer, shifts, yards) }
  claim every s, shift in shifts {
    every y, yard in yards {
      if can_serve(shift, yard) {
        any offer in result { offer.shift == s and offer.yard == y }
      }
    }
  }

  var offers = List<Offer>()
  for s, shift in shifts {
    invariant every offer in offers { is_workable(offer, shifts, yards) }

    for y, yard in yards {
      if yard.waiting > 0 and shift.has_time_for(yard.route) {
        freight_train = Train(shift.assignment.engine, yard.route, yard.waiting)
        fare = freight_train.wagons * yard.town.rate
        offers.push(Offer {
          shift: s,
          yard: y,
          train: freight_train,
          fare,
          hours: freight_train.hours(),
        })
      }
    }
  }

  offers
}

// Returns the trip that earns most for each hour, of those that some engine has time for. To keep
// the comparison exact, it multiplies out the hours and doesn't divide by them.
fn best_offer(shifts: [Shift], yards: [Yard]) -> Offer? {
  claim if result is some(offer) { is_workable(offer, shifts, yards) }
  claim every shift in shifts {
    every yard in yards {
      if can_serve(shift, yard) {
        result is some(offer)
          and full_load(shift, yard) * yard.town.rate * offer.hours
            <= offer.fare * train.round_trip_hours(yard.route)
      }
    }
  }

  offers = workable_offers(shifts, yards)
  if offers.is_empty() { return none }

  var best = 0
  for at, offer in offers {
    invariant every seen in offers[..at] {
      seen.fare * offers[best].hours <= offers[best].fare * seen.hours
    }

    if offer.fare * offers[best].hours > offers[best].fare * offer.hours { best = at }
  }

  offers[best]
}

// Carries freight from the towns that `open_track` joins. Returns what it earned.
pub fn haul_freight(edit shifts: List<Shift>, open_track: [Piece], face: Cliff) -> Int {
  claim result >= 0
  claim only_adds(old shifts, shifts, trip => trip.serves_town(open_track, face))
  claim result == fares(shifts) - fares(old shifts)
  claim every cargo: Cargo {
    if cargo is not :freight(_) { carried(shifts, cargo) == carried(old shifts, cargo) }
  }

  claim every town: Town {
    carried(shifts, :freight(town)) - carried(old shifts, :freight(town)) <= town.demand
  }

  var yards = open_yards(open_track, face)
  var earned = 0
  while best_offer(shifts, yards) is some(offer) {
    invariant every town: Town {
      carried(shifts, :freight(town))
          - carried(old shifts, :freight(town))
          + waiting_in(town, yards)
        <= town.demand
    }

    spec before = shifts
    spec wagons = offer.train.wagons
    edit yard = yards[offer.yard]
    yard.waiting -= offer.train.wagons
    earned += offer.fare
    trip = Trip { cargo: :freight(yard.town), train: offer.train }
    prove trip.serves_town(open_track, face)
    shifts[offer.shift].run(trip)
    prove only_adds(before, shifts, added => added.serves_town(open_track, face))
    prove every cargo: Cargo {
      carried(shifts, cargo) - carried(before, cargo)
        == if cargo == Cargo.freight(yard.town) { wagons } else { 0 }
    }

    prove fares(shifts) == fares(before) + wagons * yard.town.rate
  }

  earned
}
