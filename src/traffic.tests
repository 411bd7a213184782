import ./cliff { Ground }
import ./fixtures {
  Leg, company_after, onward, planned_line, play, quarry, sawmill, surveyed_cliff,
}

fn one_tank(hours: Size, supply_share: Percent = 50) -> List<Shift> {
  [Shift(Assignment { engine: :tank, supply_share }, hours)]
}

fn loads(shift: Shift) -> List<Int> { shift.trips.map(trip => trip.train.wagons) }

test "each supply train runs further than the last piece's, until the hours are gone" {
  var line = planned_line([:lengths(2, 3)]), shifts = one_tank(hours: 13)
  expect haul_supplies(edit shifts, edit line, budget: 999, :remaining) == 2 * Ground.meadow.price
  expect loads(shifts[0]) == [10, 7]
  expect (shifts[0].hours_used, line.finished_count, line.supplies_on_site) == (10, 1, 7)
}

test "supplies keep to their share of the hours" {
  var line = planned_line([:lengths(2, 3)]), shifts = one_tank(hours: 80, supply_share: 10)
  _ = haul_supplies(edit shifts, edit line, budget: 999, :reserved)
  expect loads(shifts[0]) == [10]
}

test "no piece is begun that can't be paid for, but one that's paid for is finished" {
  var line = planned_line([:lengths(3, 3)]), shifts = one_tank(hours: 13)
  expect haul_supplies(edit shifts, edit line, Ground.meadow.price - 1, :remaining) == 0
  expect loads(shifts[0]).is_empty()

  _ = haul_supplies(edit shifts, edit line, 2 * Ground.meadow.price, :remaining)
  shifts = one_tank(hours: 100)
  expect haul_supplies(edit shifts, edit line, budget: -50, :remaining) == 0
  expect loads(shifts[0]) == [3]
}

// The wagons in each filled train that builds the legs, and how many pieces it runs over.
fn filled_trains(
  engine: Engine,
  legs: [Leg],
  hours: Size = 200,
  budget: Int = 999,
) -> List<(Int, Int)> {
  var line = planned_line(legs), shifts: List<Shift> = [Shift(Assignment { engine }, hours)]
  _ = haul_supplies(edit shifts, edit line, budget, :remaining, is_filling: true)
  shifts[0].trips.map(trip => (trip.train.wagons, trip.train.route.size))
}

test "a filled train runs to the last piece that it supplies, and brings nothing beyond the plan" {
  expect filled_trains(:tank, [:lengths(4, 0)]) == [(28, 2), (12, 3)]
  expect filled_trains(:mallet, [:lengths(4, 0)]) == [(40, 3)]
}

test "a filled train is limited by a grade that it finishes on the way" {
  expect filled_trains(:tank, [:lengths(2, 1)]) == [(14, 1), (6, 1)]
  expect filled_trains(:tank, [:lengths(2, 3)]) == [(10, 0), (7, 1), (3, 1)]

  // It doesn't climb the last piece that it supplies.
  expect filled_trains(:tank, [:lengths(1, 0), :lengths(1, 6)]) == [(20, 1)]
}

test "a filled train is limited by a spur that it finishes on the way" {
  expect filled_trains(:mallet, [:lengths(1, 0), :spur(2), :lengths(1, 1)])
    == [(30, 1), (6, 2), (4, 2)]
  expect filled_trains(:tank, [:lengths(1, 0), :spur(2), :lengths(1, 1)])
    == [(28, 1), (9, 2), (3, 2)]
}

test "a train that's full as it finishes a piece doesn't run on to the next" {
  expect filled_trains(:mogul, [:lengths(7, 3)])[4..] == [(12, 5), (10, 6)]
}

test "a filled train stops short of a piece that it hasn't the hours to reach" {
  (hours, only_train) = each((4, (10, 0)), (5, (30, 2)), (6, (40, 3)))
  expect filled_trains(:mallet, [:lengths(4, 0)], hours) == [only_train]
}

test "a filled train stops short of a piece that can't be paid for" {
  (budget, only_train) = each((39, (10, 0)), (40, (20, 1)), (79, (30, 2)), (80, (40, 3)))
  expect filled_trains(:mallet, [:lengths(4, 0)], budget: budget) == [only_train]
}

test "freight comes only from a town that's joined, and no more than it offers" {
  last_grade = each(2, 3)
  open_track = planned_line([:lengths(6, 2), :lengths(1, last_grade), :lengths(1, 6)]).pieces
  var shifts = one_tank(hours: 200)
  earned = haul_freight(edit shifts, open_track, surveyed_cliff())
  if last_grade == 3 {
    expect loads(shifts[0]) == [7, 7, 2] and earned == 16 * Town.sawmill.rate
  } else {
    expect loads(shifts[0]).is_empty() and earned == 0
  }
}

test "freight goes to the engine that earns most by it" {
  var shifts = one_tank(hours: 200) + [Shift(Assignment { engine: :mogul }, hours: 11)]
  open_track = planned_line([:lengths(6, 2), :lengths(1, 3)]).pieces
  _ = haul_freight(edit shifts, open_track, surveyed_cliff())
  expect loads(shifts[0]) == [4] and loads(shifts[1]) == [12]
}

test "a tie goes to the first engine in the shed, so their order can change the earnings" {
  var firm = company_after(
    "{sawmill}; buy mogul; next; {quarry}{"; next".repeat(7)}; {onward}{"; next".repeat(12)}"
  )
  expect play(edit firm, "report").lines
    .has("Cash £4,211, and bills of £200 a season. The line is open to the plateau.")
  expect play(edit firm, "sell 1; sell 1; buy tank; buy mallet; forecast").lines
    .any(line => line.starts_with("Freight earned £894."))
  expect play(edit firm, "sell 1; buy tank; forecast").lines
    .any(line => line.starts_with("Freight earned £824."))
}

test "a short trip that earns more for each hour goes before a long one that earns more in all" {
  to_sawmill: List<Leg> = [:lengths(6, 2), :lengths(1, 3)]
  to_plateau: List<Leg> = [:lengths(10, 3), :spur(2), :lengths(16, 3), :spur(2), :lengths(9, 3)]
  open_track = planned_line(to_sawmill + to_plateau).pieces

  // A full train earns £63 in 11 hours from the sawmill, or £70 in 49 from the plateau.
  (hours, plateau_trains) = each((49, 0), (81, 0), (82, 1))
  var shifts = one_tank(hours)
  expect haul_freight(edit shifts, open_track, surveyed_cliff()) == 144 + 70 * plateau_trains
  expect shifts[0].trips[..3].all(trip => trip.cargo is :freight(:sawmill))
}

test "a contract's loads go to the weakest engine that can take them, until its hours run out" {
  route = planned_line([:lengths(6, 2), :lengths(1, 3)]).pieces
  (hours, mogul_trains) = each((32, 2), (33, 3))
  var shifts = [Engine.mallet, :tank, :mogul].map(engine => Shift(Assignment { engine }, hours))
  expect haul_loads(edit shifts, :one, route, wanted: 4) == 4
  expect shifts.map(shift => loads(shift))
    == [List.filled(4 - mogul_trains, 12), [], List.filled(mogul_trains, 12)]
}
