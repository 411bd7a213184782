// A slow, plain version of the rules, for the game to be compared with. It has its own numbers and
// calls none of the game's logic, so that one slip can't change both.
import ./cliff { Cliff, Town }
import ./company { Company }
import ./contracts { Contract }
import ./track { Piece }
import ./traffic { Cargo }
import ./train { Engine }

table pull(engine: Engine) -> Int {
  :tank   => 28
  :mogul  => 48
  :mallet => 72
}

table places(engine: Engine) -> Int {
  :tank   => 1
  :mogul  => 2
  :mallet => 4
}

pub table rate(town: Town) -> Int {
  :sawmill => 9
  :quarry  => 13
  :mine    => 17
  :plateau => 10
}

fn stops(piece: Piece, engine: Engine, wagons: Int) -> Bool {
  match piece.shape {
    :length(grade) => wagons + wagons * grade > pull(engine)
    :spur(columns) => wagons + places(engine) > 5 * columns
  }
}

pub fn most_wagons(engine: Engine, route: [Piece]) -> Int {
  var wagons = pull(engine)
  while route.any(piece => stops(piece, engine, wagons)) { wagons -= 1 }
  wagons
}

// Walks the route from the harbour, and returns the column and the height where it ends.
fn walk(route: [Piece]) -> (Int, Int) {
  var column = 1, height = 0, step = 1
  for piece in route {
    match piece.shape {
      :length(grade) => {
        column += step
        height += 10 * grade
      }
      :spur(_) => step = -step
    }
  }

  (column, height)
}

pub fn end_label(route: [Piece]) -> Text {
  (column, height) = walk(route)
  "{"ABCDEFGHIJKLMNOPQRSTU"[column..column + 1]} {height} ft"
}

// How many of the pieces it takes to reach the town.
pub fn distance_to(town: Town, pieces: [Piece], face: Cliff) -> Int? {
  for size in 1..=pieces.size {
    (column, height) = walk(pieces[..size])
    if town is :plateau and height == 1200 { return size }
    if face.platforms.has(cliff.Platform { town, spot: cliff.Spot { column, height } }) {
      return size
    }
  }

  none
}

data Railhead { column: Int, height: Int, step: Int, can_reverse: Bool, must_climb: Bool }

// Whether the route joins the town, or any track that's added to it could. It tries every way.
pub fn can_ever_join(platform: cliff.Platform, route: [Piece], face: Cliff) -> Bool {
  if distance_to(platform.town, route, face) is not none { return true }

  (column, height) = walk(route)
  spurs = route.count(piece => piece.shape is :spur(_))
  last = route.last()?.shape
  var tried = Set<Railhead>()
  var untried: List<Railhead> = [
    Railhead {
      column,
      height,
      step: if spurs % 2 == 0 { 1 } else { -1 },
      can_reverse: last is some(:length(_)),
      must_climb: last is some(:spur(_)),
    },
  ]

  while untried.pop() is some(at) {
    if at.height > platform.spot.height or tried.has(at) { continue }
    tried.add(at)
    if at.can_reverse {
      untried.push(Railhead { ..at, step: -at.step, can_reverse: false, must_climb: true })
    }

    for grade in (if at.must_climb { 1 } else { 0 })..=6 {
      end = cliff.Spot { column: at.column + at.step, height: at.height + 10 * grade }
      if end == platform.spot { return true }
      if 1 <= end.column <= 19 {
        untried.push(Railhead {
          column: end.column,
          height: end.height,
          step: at.step,
          can_reverse: true,
          must_climb: false,
        })
      }
    }
  }

  false
}

pub fn hours(route: [Piece]) -> Int {
  lengths = route.count(piece => piece.shape is :length(_))
  4 + (lengths + 1) / 2 + (walk(route).1 + 59) / 60 + 2 * (route.size - lengths)
}

// The most wagons, and the first stretch that would stop one more, as a report words them.
pub fn limit(engine: Engine, route: [Piece]) -> Text {
  wagons = most_wagons(engine, route)
  from =
    route.find_where(piece => stops(piece, engine, wagons + 1)) else return "{wagons} level quay"
  var to = from
  while to < route.size and route[to].shape == route[from].shape { to += 1 }

  start = end_label(route[..from])
  match route[from].shape {
    :length(grade) => "{wagons} {grade}% grade from {start} to {end_label(route[..to])}"
    :spur(columns) => "{wagons} {5 * columns}-place spur at {start}"
  }
}

table demand(town: Town) -> Int {
  :plateau => 180
  else     => 16
}

table upkeep(engine: Engine) -> Int {
  :tank   => 30
  :mogul  => 50
  :mallet => 90
}

table price_and_supplies(ground: cliff.Ground) -> (Int, Int) {
  :meadow => (20, 10)
  :scree  => (40, 16)
  :ravine => (100, 30)
  :crag   => (160, 24)
}

// First season, last season, town, trains, wagons in each, and fee.
const contract_terms: List<(Int, Int, Town, Int, Int, Int)> = [
  (1, 4, :sawmill, 4, 12, 600),
  (3, 6, :quarry, 4, 9, 800),
  (5, 8, :quarry, 6, 12, 1600),
  (7, 10, :mine, 8, 6, 800),
  (9, 12, :mine, 6, 9, 1600),
  (11, 14, :plateau, 20, 4, 1600),
  (13, 16, :plateau, 10, 9, 2400),
  (15, 18, :mine, 10, 12, 2800),
  (17, 20, :plateau, 12, 14, 4000),
  (19, 22, :plateau, 30, 6, 2800),
  (21, 24, :plateau, 10, 16, 4800),
]

// A contract in hand, which is dropped once it's settled.
pub data Order { number: Int, last: Int, town: Town, trains_left: Int, wagons: Int, fee: Int }

// Returns none unless the contract is open in that season.
pub fn new_order(number: Int, season_number: Int) -> Order? {
  (first, last, town, trains_left, wagons, fee) = contract_terms[number - 1]
  if first <= season_number <= last {
    Order { number, last, town, trains_left, wagons, fee }
  } else {
    none
  }
}

// One trip, by an engine's position in the shed, over the first `distance` pieces.
pub data Waybill { engine: Int, cargo: Cargo, distance: Int, wagons: Int }

pub data Season {
  firm: Company,  // As it was when the season began.
  orders: List<Order>,
  cash: Int,
  finished_count: Int,
  supplies_on_site: Int,
  waybills: List<Waybill> = [],
  news: List<Text> = [],  // The report's line for each contract in hand.
}

fn Season.route(self, distance: Int) -> [Piece] { @firm.line.pieces[..distance] }

fn Season.has_time(self, engine: Int, distance: Int, share: Int) -> Bool {
  used = @waybills.filter(bill => bill.engine == engine).sum(bill => hours(@route(bill.distance)))
  100 * (used + hours(@route(distance))) <= share * [200, 240, 200, 120][@firm.seasons_played % 4]
}

// The money and the wagons that are still needed to finish the first `count` pieces.
fn Season.needs(self, count: Int) -> (Int, Int) {
  var price = 0, wanted = 0
  for site in @finished_count..count {
    on_site = if site == @finished_count { @supplies_on_site } else { 0 }
    wanted -= on_site
    for i, ground in @firm.line.pieces[site].grounds {
      if on_site == 0 { price += (i + 1) * price_and_supplies(ground).0 }
      wanted += price_and_supplies(ground).1
    }
  }

  (price, wanted)
}

// Tries a train to each piece that it may supply, and runs the one with most wagons. Returns
// whether a train ran.
fn Season.send_supplies(edit self, engine: Int, share: Int) -> Bool {
  kind = @firm.shed[engine].engine
  var choices = List<Waybill>()
  for distance in @finished_count..@firm.line.pieces.size {
    on_the_way = @needs(distance).1
    if on_the_way > (if @firm.is_filling { pull(kind) } else { 0 }) { break }

    (price, wanted) = @needs(distance + 1)
    wagons = min(wanted, most_wagons(kind, @route(distance)))
    if wagons > on_the_way
        and @has_time(engine, distance, share)
        and (price == 0 or price <= @cash) {
      choices.push(Waybill { engine, cargo: :supplies, distance, wagons })
    }
  }

  best = choices.max_by(bill => bill.wagons) else return false
  (price, wanted) = @needs(best.distance + 1)
  on_the_way = @needs(best.distance).1
  @waybills.push(best)
  @cash -= price
  if best.distance > @finished_count { @supplies_on_site = 0 }
  @finished_count = best.distance
  @supplies_on_site += best.wagons - on_the_way
  if best.wagons == wanted {
    @supplies_on_site = 0
    @finished_count += 1
  }

  true
}

// Runs one train for the order, or returns why it can't.
fn Season.send_load(edit self, order: Order) -> Text? {
  distance = distance_to(order.town, @route(@firm.line.finished_count), @firm.face)
    else return "The {order.town.title} wasn't open."

  var obstacle = "No engine in the shed could take the load."
  for kind in [Engine.tank, :mogul, :mallet] {
    for engine in 0..@firm.shed.size {
      if @firm.shed[engine].engine != kind { continue }
      if most_wagons(kind, @route(distance)) < order.wagons { continue }
      if @has_time(engine, distance, share: 100) {
        cargo = Cargo.contract(Contract.all[order.number - 1])
        @waybills.push(Waybill { engine, cargo, distance, wagons: order.wagons })
        return none
      }

      obstacle = "The hours ran out."
    }
  }

  obstacle
}

// Runs all of the order's trains that it can, and settles it or keeps it for the next season.
fn Season.work_on(edit self, take order: Order) {
  is_due = order.last == @firm.seasons_played + 1
  name = "Contract {order.number}"
  while order.trains_left > 0 {
    if @send_load(order) is some(obstacle) {
      if is_due {
        @news.push("{name} has failed, and forfeits £{(order.fee / 2).with_commas()}. {obstacle}")
      } else {
        trains = contract_terms[order.number - 1].3
        progress = "{trains - order.trains_left} of {trains} trains"
        @news.push("{name} has run {progress}, and is due by season {order.last}. {obstacle}")
        @orders.push(order)
      }

      return
    }

    order.trains_left -= 1
  }

  @news.push("{name} is fulfilled, and pays £{(order.fee * 3 / 4).with_commas()}.")
  @cash += order.fee * 3 / 4
  if is_due { @cash += order.fee / 2 }
}

// Returns whether a train ran.
fn Season.send_freight(edit self) -> Bool {
  var choices = List<(Waybill, Int)>()
  for engine, assignment in @firm.shed {
    for town in Town.all {
      distance = distance_to(town, @route(@firm.line.finished_count), @firm.face) else continue
      cargo = Cargo.freight(town)
      left = demand(town) - @waybills.filter(bill => bill.cargo == cargo).sum(bill => bill.wagons)
      wagons = min(left, most_wagons(assignment.engine, @route(distance)))
      if wagons > 0 and @has_time(engine, distance, share: 100) {
        choices.push((Waybill { engine, cargo, distance, wagons }, wagons * rate(town)))
      }
    }
  }

  (best, earned) = choices.max_by(((bill, fare)) => F64(fare) / F64(hours(@route(bill.distance))))
    else return false
  @waybills.push(best)
  @cash += earned
  true
}

pub fn next_season(firm: Company, orders: [Order] = []) -> Season {
  var season = Season {
    firm,
    orders: [],
    cash: firm.cash - 120 - firm.shed.sum(assignment => upkeep(assignment.engine)),
    finished_count: firm.line.finished_count,
    supplies_on_site: firm.line.supplies_on_site,
  }

  // Like the bills, a forfeit is taken first. It's given back if the contract is fulfilled.
  for order in orders {
    if order.last == firm.seasons_played + 1 { season.cash -= order.fee / 2 }
  }

  for engine, assignment in firm.shed {
    while season.send_supplies(engine, assignment.supply_share) {}
  }

  for order in orders.sorted_by(each_order => each_order.number) { season.work_on(order) }
  while season.send_freight() {}
  for engine in 0..firm.shed.size {
    while season.send_supplies(engine, share: 100) {}
  }

  season
}
