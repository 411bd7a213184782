import ../cliff { Ground }
import ../fixtures { Leg, planned_line }

test "each supply train runs further than the last piece's, until the hours are gone" {
  var line = planned_line([:lengths(2, 3)]), shifts = one_tank(hours: 13)
  expect haul_supplies(edit shifts, edit line, budget: 999, :remaining) == 2 * Ground.meadow.price
  expect loads(shifts[0]) == [10, 7]
  expect (shifts[0].hours_used, line.finished_count, line.supplies_on_site) == (10, 1, 7)
}

test "supplies keep to their share of the hours" {
  var line = planned_line([:lengths(2, 3)]), shifts = one_tank(hours: 80, supply_share: 10)
  _ = haul_supplies(edit shifts, edit line, budget: 999, :reserved)
  expect loads(shifts[0]) == [10]
}

test "no piece is begun that can't be paid for, but one that's paid for is finished" {
  var line = planned_line([:lengths(3, 3)]), shifts = one_tank(hours: 13)
  expect haul_supplies(edit shifts, edit line, Ground.meadow.price - 1, :remaining) == 0
  expect loads(shifts[0]).is_empty()

  _ = haul_supplies(edit shifts, edit line, 2 * Ground.meadow.price, :remaining)
  shifts = one_tank(hours: 100)
  expect haul_supplies(edit shifts, edit line, budget: -50, :remaining) == 0
  expect loads(shifts[0]) == [3]
}

// The wagons in each filled train that builds the legs, and how many pieces it runs over.
fn filled_trains(
  engine: Engine,
  legs: [Leg],
  hours: Size = 200,
  budget: Int = 999,
) -> List<(Int, Int)> {
  var line = planned_line(legs), shifts: List<Shift> = [Shift(Assignment { engine }, hours)]
  _ = haul_supplies(edit shifts, edit line, budget, :remaining, is_filling: true)
  shifts[0].trips.map(trip => (trip.train.wagons, trip.train.route.size))
}

test "a filled train runs to the last piece that it supplies, and brings nothing beyond the plan" {
  expect filled_trains(:tank, [:lengths(4, 0)]) == [(28, 2), (12, 3)]
  expect filled_trains(:mallet, [:lengths(4, 0)]) == [(40, 3)]
}

test "a filled train is limited by a grade that it finishes on the way" {
  expect filled_trains(:tank, [:lengths(2, 1)]) == [(14, 1), (6, 1)]
  expect filled_trains(:tank, [:lengths(2, 3)]) == [(10, 0), (7, 1), (3, 1)]

  // It doesn't climb the last piece that it supplies.
  expect filled_trains(:tank, [:lengths(1, 0), :lengths(1, 6)]) == [(20, 1)]
}

test "a filled train is limited by a spur that it finishes on the way" {
  expect filled_trains(:mallet, [:lengths(1, 0), :spur(2), :lengths(1, 1)])
    == [(30, 1), (6, 2), (4, 2)]
  expect filled_trains(:tank, [:lengths(1, 0), :spur(2), :lengths(1, 1)])
    == [(28, 1), (9, 2), (3, 2)]
}

test "a train that's full as it finishes a piece doesn't run on to the next" {
  expect filled_trains(:mogul, [:lengths(7, 3)])[4..] == [(12, 5), (10, 6)]
}

test "a filled train stops short of a piece that it hasn't the hours to reach" {
  (hours, only_train) = each((4, (10, 0)), (5, (30, 2)), (6, (40, 3)))
  expect filled_trains(:mallet, [:lengths(4, 0)], hours) == [only_train]
}

test "a filled train stops short of a piece that can't be paid for" {
  (budget, only_train) = each((39, (10, 0)), (40, (20, 1)), (79, (30, 2)), (80, (40, 3)))
  expect filled_trains(:mallet, [:lengths(4, 0)], budget: budget) == [only_train]
}
