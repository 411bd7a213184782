// The reports on progress, on earnings, and on what limits each train.
import ./cliff { Ground, Town, plateau_height }
import ./company { Company, Outcome }
import ./contract_report
import ./format { pounds, tabulate }
import ./limit_report { blame, describe }
import ./track { Line, Piece }
import ./traffic { Cargo, Trip }
import ./train { Engine }

fn date(seasons_played: Size) -> Text {
  year = seasons_played / company.Season.all.size + 1
  "{company.season_after(seasons_played).title} of year {year}"
}

pub fn status(firm: Company) -> List<Text> {
  season = company.season_after(firm.seasons_played)
  [
    "{date(firm.seasons_played)} (season {firm.season_number()} of {company.concession_seasons}),"
      + " with {season.hours} hours for each engine.",
    "Cash {pounds(firm.cash)}, and bills of {pounds(firm.bills())} a season. {railhead(firm.line)}",
  ] + firm.contracts_that_are(:open).map(contract => contract_report.invitation(contract))
}

fn railhead(line: Line) -> Text {
  end = track.end_of(line.finished())
  if end.height == plateau_height { return "The line is open to the plateau." }
  "The railhead is at {end.label()}, with {plateau_height - end.height} ft to climb."
}

// Each route is the start of any longer one.
spec fn share_a_line(trips: [Trip]) -> Bool {
  every a in trips {
    every b in trips {
      if a.train.route.size <= b.train.route.size { a.train.route.is_prefix_of(b.train.route) }
    }
  }
}

fn trips_row(number: Int, engine: Engine, trips: [Trip]) -> List<Text> {
  proved require not trips.is_empty() and share_a_line(trips)
  proved require every trip in trips {
    trip.train.engine == engine
      and trip.cargo == trips[0].cargo
      and engine.limit_on(trip.train.route) == engine.limit_on(trips[0].train.route)
  }

  // The limit and the stretch in the last two cells are true of every train in the row.
  claim result.size == 8 and any named in trips {
    said = blame(engine, named.train.route)
    result[6..] == said.cells()
      and every trip in trips { said.is_true_of(trip.train.engine, trip.train.route) }
  }

  wagons = trips.sum(trip => trip.train.wagons)
  hours = trips.sum(trip => trip.train.hours())
  (load, earned): (Text, Text) = match trips[0].cargo {
    :supplies => ("supplies", "")
    :contract(contract) => ("contract {contract.number()}", "")
    :freight(town) => (town.title, pounds(wagons * town.rate))
  }

  // A grade can grow during the season, so this names just the part that all of the trains used.
  shortest = trips.min_by(trip => trip.train.route.size) else panic("a row has a train")
  cells: List<Text> = [
    "{number} {engine.title}",
    load,
    "{trips.size}",
    "{wagons}",
    "{hours}",
    earned,
  ]
  cells + blame(engine, shortest.train.route).cells()
}

// Trains share a row if they have the same engine, cargo and limit.
fn trains_table(outcome: Outcome) -> List<Text> {
  proved require every shift in outcome.shifts { share_a_line(shift.trips) }

  var rows: List<List<Text>> = [
    ["Engine", "Cargo", "Trains", "Wagons", "Hours", "Earned", "Limit", "Set by the"],
  ]

  for i, shift in outcome.shifts {
    engine = shift.assignment.engine
    for _, trips in shift.trips.group_by(trip => (trip.cargo, engine.limit_on(trip.train.route))) {
      rows.push(trips_row(i + 1, engine, trips))
    }
  }

  if rows.size == 1 { ["  No trains ran."] } else { tabulate(rows, "LLRRRRRL") }
}

// Says which towns were joined this season, and which had more freight than was carried.
fn town_news(firm: Company, outcome: Outcome) -> List<Text> {
  trips = outcome.shifts.flat_map(shift => shift.trips)
  var news = List<Text>()
  for town in Town.all {
    route = track.route_to(firm.line.finished(), firm.face, town) else continue
    carried = trips.filter(trip => trip.cargo == Cargo.freight(town)).sum(trip => trip.train.wagons)
    lost = town.demand - carried
    if route.size > outcome.finished_before {
      promise = if firm.is_trading() { " Its freight starts next season." } else { "" }
      news.push("The line has reached the {town.title}!{promise}")
    } else if lost > 0 {
      worth = pounds(lost * town.rate)
      news.push(
        "Turned away at the {town.title}: {lost.with_noun("wagon", "wagons")}, worth {worth}."
      )
    }
  }

  news
}

fn work_done(firm: Company, outcome: Outcome) -> Text? {
  line = firm.line
  start = track.end_of(line.pieces[..outcome.finished_before])
  if start.height == plateau_height { return none }

  due = traffic.payment_due(line)
  reason = if line.planned().is_empty() {
    "Nothing more is planned."
  } else if due > max(firm.cash, 0) {
    "The next is waiting for {pounds(due)}."
  } else {
    "The next is waiting for {line.supplies_wanted().with_noun("wagon", "wagons")} of supplies."
  }

  built = line.finished_count - outcome.finished_before
  "The crew finished {built.with_noun("piece", "pieces")} of track. {reason}"
}

// `firm` is the company as the season left it.
pub fn season(firm: Company, outcome: Outcome) -> List<Text> {
  proved require every shift in outcome.shifts {
    every trip in shift.trips { trip.train.route.is_prefix_of(firm.line.pieces) }
  }

  var lines: List<Text> = ["== {date(outcome.seasons_before)} =="]
  lines += trains_table(outcome)
  if work_done(firm, outcome) is some(text) { lines.push(text) }
  lines += town_news(firm, outcome)
  lines += outcome.in_hand.map(contract => contract_report.news(firm, outcome, contract))
  lines.push(
    "Freight earned {pounds(outcome.earned)}. Track cost {pounds(outcome.spent)} and bills"
      + " {pounds(outcome.bills)}, which leaves {pounds(firm.cash)}."
  )

  lines
}

pub fn books(firm: Company) -> List<Text> {
  tabulate(
    [
      ["Investors' capital", pounds(company.capital)],
      ["Freight", pounds(firm.books.freight)],
      ["Contracts", pounds(firm.books.contracts)],
      ["Surveys", pounds(-firm.books.surveys)],
      ["Track", pounds(-firm.books.track)],
      ["Engines", pounds(-firm.books.engines)],
      ["Bills", pounds(-firm.books.bills)],
      ["Forfeits", pounds(-firm.books.forfeits)],
      ["Cash", pounds(firm.cash)],
    ],
    "LR",
  )
}

fn works(pieces: [Piece]) -> Text {
  grounds = pieces.flat_map(piece => piece.grounds)
  Ground.all
    .filter(kind => kind is not :meadow and grounds.has(kind))
    .map(kind => grounds.count(ground => ground == kind).with_noun(kind.work, "{kind.work}s"))
    .join(", ")
}

pub fn stretches(pieces: [Piece]) -> List<Text> {
  var rows = List<List<Text>>()
  for stretch in pieces.chunks_by(piece => piece.shape) {
    price = stretch.sum(piece => piece.price())
    supplies = stretch.sum(piece => piece.supplies())
    rows.push([describe(stretch), pounds(price), "{supplies} wagons", works(stretch)])
  }

  tabulate(rows, "LRRL")
}

pub fn plan_summary(line: Line) -> Text {
  planned = line.planned()
  end = "ends at {line.tip().label()}, heading {line.heading().name}"
  if planned.is_empty() { return "Nothing is planned. The line {end}." }

  price = traffic.payment_due(line) + planned[1..].sum(piece => piece.price())
  supplies = planned.sum(piece => piece.supplies()) - line.supplies_on_site
  "The plan {end}. It needs {pounds(price)} and {supplies.with_noun("wagon", "wagons")} of supplies."
}

pub fn catalog() -> List<Text> {
  var heading: List<Text> = ["Engine", "Price", "Upkeep", "Length"]
  for grade in 1..=track.max_grade { heading.push("{grade}%") }

  var rows: List<List<Text>> = [heading]
  for engine in Engine.all {
    var row: List<Text> = [
      engine.title,
      pounds(engine.price),
      pounds(engine.upkeep),
      "{engine.places}",
    ]
    for grade in 1..=track.max_grade { row.push("{engine.wagons_over(:length(grade))}") }
    rows.push(row)
  }

  tabulate(rows, "L" + "R".repeat(rows[0].size - 1)) + [
    "Under each grade is how many wagons the engine can pull up it. A spur needs a place for each",
    "wagon, as well as the engine's length.",
  ]
}

pub fn shed(firm: Company) -> List<Text> {
  if firm.shed.is_empty() { return ["Your shed is empty."] }
  var rows: List<List<Text>> = [["Your shed", "Supplies first for", "Sells for"]]
  for i, traffic.Assignment { engine, supply_share } in firm.shed {
    resale = pounds(company.resale_price(engine))
    rows.push(["{i + 1} {engine.title}", "{supply_share}% of its hours", resale])
  }

  tabulate(rows, "LRR")
}

pub fn filling(firm: Company) -> Text {
  if firm.is_filling {
    "Filling is on: a supply train also brings what it can for the pieces that follow."
  } else {
    "Filling is off: a supply train brings only what one piece needs."
  }
}
