import ./cliff { Town }
import ./fixtures { compare_with_model, plan_to_plateau, company_after, sawmill, whole_line }
import ./model
import ./track { Grade, SpurColumns }

test "a survey is paid for once" {
  var firm = Company(1)
  firm.survey(2)
  expect firm.survey(2) fails :already_surveyed
  expect firm.cash == capital - survey_price
}

test "the shed holds three engines, which sell for half their price" {
  var firm = Company(1)
  for _ in 0..2 { firm.buy(:mallet) }
  expect firm.buy(:tank) fails :shed_full
  expect firm.sell(each(0, 4)) fails :no_such_engine
  expect firm.sell(2) == :mallet
  expect firm.cash == capital - Engine.mallet.price * 3 / 2
}

test "an idle company can soon buy nothing, and then goes bankrupt" {
  var firm = Company(1)
  while firm.cash >= firm.bills() { _ = firm.play_season() }
  expect firm.ending() is none
  expect firm.buy(:mogul) fails :too_dear(_)
  _ = firm.play_season()
  expect firm.ending() == :bankrupt
}

test "a town sends freight from the season after it's joined" {
  var firm = company_after(sawmill)
  expect firm.play_season().earned == 0
  expect firm.line.planned().is_empty()
  expect firm.play_season().earned == Town.sawmill.demand * Town.sawmill.rate
}

test "hours that go to supplies are lost to freight" {
  var earner = company_after(sawmill)
  _ = earner.play_season()
  earner.survey(3)
  earner.extend(:lay(11, 1))

  var builder = copy earner
  earner.set_supply_share(1, 0)
  builder.set_supply_share(1, 100)
  expect earner.play_season().earned > builder.play_season().earned
  expect earner.line.finished_count < builder.line.finished_count
}

test "a line that pays its way but stops short loses the concession" {
  var firm = company_after(sawmill)
  while firm.ending() is none { _ = firm.play_season() }
  expect firm.ending() == :unfinished and firm.seasons_played == concession_seasons
}

fn supplies_in(line: Line, site: Int) -> Int {
  if site < line.finished_count { return line.pieces[site].supplies() }
  if site == line.finished_count { line.supplies_on_site } else { 0 }
}

// Checks a season against its trains' waybills, as an auditor would.
fn audit(before: Company, after: Company, outcome: Outcome) {
  expect after.line.pieces == before.line.pieces
  trips = outcome.shifts.flat_map(shift => shift.trips)
  for i, shift in outcome.shifts {
    expect shift.trips.all(trip => trip.train.engine == before.shed[i].engine)
    expect shift.trips.sum(trip => trip.train.hours())
      <= [200, 240, 200, 120][before.seasons_played % 4]
  }

  var fares = 0
  for town in Town.all {
    trains = trips.filter(trip => trip.cargo == traffic.Cargo.freight(town)).map(trip => trip.train)
    for each_train in trains {
      expect each_train.route == before.line.finished().first_items(each_train.route.size)
      expect before.face.is_station(town, track.end_of(each_train.route))
    }

    wagons = trains.sum(each_train => each_train.wagons)
    expect wagons <= town.demand
    fares += wagons * town.rate
  }

  // Working back from the far end, `surplus` is what trains must have left at earlier pieces.
  var works = 0, surplus = 0
  for site in reverse before.line.finished_count..after.line.pieces.size {
    piece = after.line.pieces[site]
    waiting = supplies_in(before.line, site)
    gained = supplies_in(after.line, site) - waiting
    hauled = trips
      .filter(trip => trip.cargo is :supplies and trip.train.route == after.line.pieces[..site])
      .sum(trip => trip.train.wagons)
    surplus += hauled - gained
    expect surplus == 0 or (before.is_filling and surplus > 0)
    expect waiting + gained <= piece.supplies()
    expect (site < after.line.finished_count) == (waiting + gained == piece.supplies())
    expect hauled == 0 or gained > 0
    if waiting == 0 and gained > 0 { works += piece.price() }
  }

  expect surplus == 0

  upkeep = before.shed.sum(assignment => assignment.engine.upkeep)
  expect after.cash == before.cash + fares - works - overheads - upkeep
}

fn play_checked_season(edit firm: Company) {
  before = copy firm
  outcome = firm.play_season()
  audit(before, firm, outcome)
  compare_with_model(model.next_season(before), firm, outcome)
}

test "three engines that share all four towns run the model's trains, and win" {
  var firm = company_after(whole_line)
  for _ in 0..9 { play_checked_season(edit firm) }
  firm.buy(:mogul)
  for _ in 0..6 { play_checked_season(edit firm) }
  firm.buy(:mallet)
  while firm.is_trading() { play_checked_season(edit firm) }
  expect firm.ending() == :completed
}

test "every season of a whole game passes an audit, and runs the model's trains" (
  number: Int,
  grade: Grade,
  columns: SpurColumns,
  second_engine: Engine,
  share: Percent,
) {
  var firm = Company(number)
  plan_to_plateau(edit firm, grade, columns)
  firm.buy(second_engine)
  firm.set_supply_share(2, share)
  while firm.is_trading() { play_checked_season(edit firm) }
}

test "a whole game passes too, whichever seasons it fills its supply trains in" (
  number: Int,
  grade: Grade,
  columns: SpurColumns,
  second_engine: Engine,
  shares: [Percent; 2],
  settings: [Bool; 24],
) {
  var firm = Company(number)
  plan_to_plateau(edit firm, grade, columns)
  firm.buy(second_engine)
  for i, share in shares { firm.set_supply_share(i + 1, share) }
  while firm.is_trading() {
    firm.set_filling(settings[firm.seasons_played])
    play_checked_season(edit firm)
  }
}

test "filled trains are the model's on any mix of grades and spurs" (
  number: Int,
  shapes: List<track.Shape>,
  engine: Engine,
  share: Percent,
) {
  var firm = Company(number)
  for slope in 2..=6 { firm.survey(slope) }
  for shape in shapes {
    firm.extend(match shape {
      :length(grade) => :lay(1, grade)
      :spur(columns) => :spur(columns)
    }) catch _ {}
  }

  _ = firm.sell(1)
  firm.buy(engine)
  firm.set_supply_share(1, share)
  firm.set_filling(true)
  while firm.is_trading() { play_checked_season(edit firm) }
}
