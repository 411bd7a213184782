// Supply trains, which bring the crew what it needs for the piece at the railhead.
part of traffic

pub spec fn Trip.brings_supplies(self, finished: [Piece]) -> Bool {
  @cargo is :supplies and @train.route.is_prefix_of(finished)
}

// Which of an engine's hours supplies may use: those of its supply share, or all that are left.
pub type Allowance = supply_share | hours_left

// A piece is paid for when its first supplies are sent.
pub fn payment_due(line: Line) -> Int {
  if line.supplies_on_site == 0 and line.planned().first() is some(piece) {
    piece.price()
  } else {
    0
  }
}

// How many wagons of a cargo the line gained at its railhead.
spec fn unloaded(cargo: Cargo, before: Line, after: Line) -> Int {
  if cargo is :supplies { after.supplies_received() - before.supplies_received() } else { 0 }
}

// Whether a piece is planned at the railhead, with the hours to reach it and any money that's due.
fn Shift.can_supply(self, line: Line, budget: Int, share: Percent) -> Bool {
  not line.planned().is_empty()
    and @has_time_for(line.finished(), share)
    and payment_due(line) <= max(budget, 0)
}

// Sends one train to the railhead. If it's being filled, it goes on over each piece that it
// finishes, to supply the next. Returns what it spent.
fn Shift.send_supply_train(
  edit self,
  edit line: Line,
  budget: Int,
  share: Percent,
  is_filling: Bool,
) -> Int {
  proved require @can_supply(line, budget, share)
  claim 0 <= result <= max(budget, 0)
  claim result == line.outlay() - (old line).outlay()
  claim track.keeps_work(old line, line) and line.pieces == old line.pieces
  claim @adds_to(old self, trip => trip.brings_supplies(line.finished()))
  claim every cargo: Cargo {
    @carried(cargo) == (old self).carried(cargo) + unloaded(cargo, old line, line)
  }

  // It's one train, to the last piece that it supplies, and it keeps to its share of the hours.
  claim @trips.size == (old @trips).size + 1
  claim @trips.last() is some(trip) and trip.train.route.size == line.begun_count() - 1
  claim 100 * @hours_used <= share * @hours

  // With filling off, it supplies just the piece at the railhead.
  claim if not is_filling { line.begun_count() == (old line).finished_count + 1 }

  // With it on, only the plan, the hours, the money or the track stops it bringing one more wagon.
  claim if is_filling and (old self).can_supply(line, budget - result, share) {
    @trips.last() is some(trip)
      and trip.train.wagons >= @assignment.engine.limit_on(line.finished()).wagons
  }

  engine = @assignment.engine
  var spent = payment_due(line)
  var supply_train = Train(engine, line.finished(), line.supplies_wanted())
  line.unload(supply_train)
  while is_filling and @can_supply(line, budget - spent, share) {
    // The whole train has to get past the new piece, which may allow fewer wagons than it has.
    longer = Train(engine, line.finished(), supply_train.wagons + line.supplies_wanted())
    if longer.wagons <= supply_train.wagons { break }

    spent += payment_due(line)
    line.unload(longer, emptied: supply_train.wagons)
    supply_train = longer
  }

  @run(Trip { cargo: :supplies, train: supply_train })
  spent
}

// Sends trains to the railhead until the plan, the budget or the hours run out. Returns what it
// spent.
fn Shift.haul_supplies(
  edit self,
  edit line: Line,
  budget: Int,
  allowance: Allowance,
  is_filling: Bool,
) -> Int {
  claim 0 <= result <= max(budget, 0)
  claim result == line.outlay() - (old line).outlay()
  claim track.keeps_work(old line, line) and line.pieces == old line.pieces
  claim @adds_to(old self, trip => trip.brings_supplies(line.finished()))
  claim every cargo: Cargo {
    @carried(cargo) == (old self).carried(cargo) + unloaded(cargo, old line, line)
  }

  share = match allowance {
    :supply_share => @assignment.supply_share
    :hours_left => 100
  }

  var spent = 0
  while @can_supply(line, budget - spent, share) {
    spent += @send_supply_train(edit line, budget - spent, share, is_filling)
  }

  spent
}

// Each engine hauls supplies in turn, from one budget. Returns what they spent.
pub fn haul_supplies(
  edit shifts: List<Shift>,
  edit line: Line,
  budget: Int,
  allowance: Allowance,
  is_filling: Bool,
) -> Int {
  claim 0 <= result <= max(budget, 0)
  claim result == line.outlay() - (old line).outlay()
  claim track.keeps_work(old line, line) and line.pieces == old line.pieces
  claim only_adds(old shifts, shifts, trip => trip.brings_supplies(line.finished()))
  claim every cargo: Cargo {
    carried(shifts, cargo) == carried(old shifts, cargo) + unloaded(cargo, old line, line)
  }

  var spent = 0
  for s in 0..shifts.size {
    spent += shifts[s].haul_supplies(edit line, budget - spent, allowance, is_filling)
  }

  spent
}
