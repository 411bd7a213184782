import ../cliff { Ground }
import ../fixtures {
  Leg, checked_forecast, company_after, last_reply, planned_line, sawmill, table_rows,
}

test "each supply train runs further than the last piece's, until the hours are gone" {
  var line = planned_line([:lengths(2, 3)]), shifts = one_tank(hours: 13)
  expect haul_supplies(edit shifts, edit line, budget: 999, :hours_left, is_filling: false)
    == 2 * Ground.meadow.price
  expect loads(shifts[0]) == [10, 7]
  expect (shifts[0].hours_used, line.finished_count, line.supplies_on_site) == (10, 1, 7)
}

test "supplies keep to their share of the hours" {
  var line = planned_line([:lengths(2, 3)]), shifts = one_tank(hours: 80, supply_share: 10)
  _ = haul_supplies(edit shifts, edit line, budget: 999, :supply_share, is_filling: false)
  expect loads(shifts[0]) == [10]
}

test "no piece is begun that can't be paid for, but one that's paid for is finished" {
  var line = planned_line([:lengths(3, 3)]), shifts = one_tank(hours: 13)
  expect haul_supplies(
    edit shifts,
    edit line,
    Ground.meadow.price - 1,
    :hours_left,
    is_filling: false,
  ) == 0
  expect loads(shifts[0]).is_empty()

  _ = haul_supplies(edit shifts, edit line, 2 * Ground.meadow.price, :hours_left, is_filling: false)
  shifts = one_tank(hours: 100)
  expect haul_supplies(edit shifts, edit line, budget: -50, :hours_left, is_filling: false) == 0
  expect loads(shifts[0]) == [3]
}

// Filled trains

// The wagons in each filled train that builds the legs, and how many pieces it runs over.
fn filled_trains(
  engine: Engine,
  legs: [Leg],
  hours: Size = 200,
  budget: Int = 999,
) -> List<(Int, Int)> {
  var line = planned_line(legs), shifts: List<Shift> = [Shift(Assignment { engine }, hours)]
  _ = haul_supplies(edit shifts, edit line, budget, :hours_left, is_filling: true)
  shifts[0].trips.map(trip => (trip.train.wagons, trip.train.route.size))
}

test "a filled train runs to the last piece that it supplies, and brings nothing beyond the plan" {
  expect filled_trains(:tank, [:lengths(4, 0)]) == [(28, 2), (12, 3)]
  expect filled_trains(:mallet, [:lengths(4, 0)]) == [(40, 3)]
}

test "a filled train is limited by a grade that it finishes on the way" {
  expect filled_trains(:tank, [:lengths(2, 1)]) == [(14, 1), (6, 1)]
  expect filled_trains(:tank, [:lengths(2, 3)]) == [(10, 0), (7, 1), (3, 1)]

  // It doesn't climb the last piece that it supplies.
  expect filled_trains(:tank, [:lengths(1, 0), :lengths(1, 6)]) == [(20, 1)]
}

test "a filled train is limited by a spur that it finishes on the way" {
  expect filled_trains(:mallet, [:lengths(1, 0), :spur(2), :lengths(1, 1)])
    == [(30, 1), (6, 2), (4, 2)]
  expect filled_trains(:tank, [:lengths(1, 0), :spur(2), :lengths(1, 1)])
    == [(28, 1), (9, 2), (3, 2)]
}

test "a train that's full as it finishes a piece doesn't run on to the next" {
  expect filled_trains(:mogul, [:lengths(7, 3)])[4..] == [(12, 5), (10, 6)]
}

test "a filled train stops short of a piece that it hasn't the hours to reach" {
  (hours, only_train) = each((4, (10, 0)), (5, (30, 2)), (6, (40, 3)))
  expect filled_trains(:mallet, [:lengths(4, 0)], hours) == [only_train]
}

test "a filled train stops short of a piece that can't be paid for" {
  (budget, only_train) = each((39, (10, 0)), (40, (20, 1)), (79, (30, 2)), (80, (40, 3)))
  expect filled_trains(:mallet, [:lengths(4, 0)], budget: budget) == [only_train]
}

// Filling, in whole seasons

// Checks that the coming season has these trains, makes this progress and leaves this much cash.
fn check_season(script: Str, trains: List<Text>, finished: Str, left: Str) {
  reply = checked_forecast(script)
  expect table_rows(reply, "Set by the") == trains
  expect reply.lines.has("The crew finished {finished}")
  expect reply.lines.any(line => line.ends_with("which leaves {left}."))
}

test "filling builds four level pieces with two trains, where it takes four without" {
  finished = "4 pieces of track. Nothing more is planned."
  check_season(
    "lay 4 0; fill on",
    trains: ["1 Tank supplies 2 40 11 28 0% grade from B 0 ft to D 0 ft"],
    finished,
    left: "£1,770",
  )
  check_season(
    "lay 4 0; fill on; fill off",
    trains: [
      "1 Tank supplies 1 10 4 28 level quay",
      "1 Tank supplies 3 30 16 28 0% grade from B 0 ft to C 0 ft",
    ],
    finished,
    left: "£1,770",
  )
}

test "filling saves trains to the sawmill, even for an engine that's bought later" {
  (purchase, row, left) = each(
    ("", "1 Tank supplies 9 60 74 7", "£1,520"),
    ("sell 1; buy mallet", "1 Mallet supplies 4 60 34 18", "£760"),
  )

  script = "lay 1 3; next; fill on; {purchase}; {sawmill}"
  check_season(
    script,
    trains: ["{row} 3% grade from B 0 ft to C 30 ft"],
    finished: "6 pieces of track. Nothing more is planned.",
    left: left,
  )
  expect last_reply("{script}; next").contains("reached the Sawmill")
}

test "a filled train keeps to the supply share, and later ones use the hours left over" {
  var firm = company_after("lay 4 0; fill on; supply 2")
  outcome = firm.play_season()
  expect outcome.shifts[0].trips.map(trip => (trip.train.wagons, trip.train.hours()))
    == [(10, 4), (28, 6), (2, 6)]
  expect firm.line.finished_count == 4
}

test "a filled train begins no piece with money that the bills need" {
  check_season(
    "buy mallet; buy mallet; sell 1; survey 2; survey 3; survey 4; survey 5; lay 4 0; fill on",
    trains: ["1 Mallet supplies 1 20 5 72 0% grade from B 0 ft to C 0 ft"],
    finished: "2 pieces of track. The next is waiting for £20.",
    left: "£0",
  )
}

test "a piece that gets part of its supplies from a filled train is paid for, and can't be dropped" {
  script = "lay 1 3; next; next; next; survey 2; survey 3; lay 12 1; fill on"
  check_season(
    script,
    trains: ["1 Tank supplies 13 91 111 7 3% grade from B 0 ft to C 30 ft"],
    finished: "8 pieces of track. The next is waiting for 19 wagons of supplies.",
    left: "£960",
  )
  expect last_reply("{script}; next").contains("Track cost £340 ")
  expect last_reply("{script}; next; undo all").starts_with("The plan ends at L 120 ft")
}

test "a filled train stockpiles nothing for track that's planned later" {
  finished = "1 piece of track. Nothing more is planned."
  check_season(
    "lay 1 0; fill on",
    trains: ["1 Tank supplies 1 10 4 28 level quay"],
    finished,
    left: "£1,830",
  )
  check_season(
    "lay 1 0; fill on; next; lay 1 0",
    trains: ["1 Tank supplies 1 10 5 28 0% grade from B 0 ft to C 0 ft"],
    finished,
    left: "£1,660",
  )
}
