// The reports on progress, on earnings, and on what limits each train.
import ./cliff { Ground, plateau_height }
import ./company { Company }
import ./contract_report
import ./format { pounds, tabulate }
import ./limit_report { describe }
import ./track { Line, Piece }
import ./traffic
import ./train { Engine }

pub fn date(seasons_played: Size) -> Text {
  year = seasons_played / company.Season.all.size + 1
  "{company.season_after(seasons_played).title} of year {year}"
}

pub fn status(firm: Company) -> List<Text> {
  season = company.season_after(firm.seasons_played)
  [
    "{date(firm.seasons_played)} (season {firm.season_number()} of {company.concession_seasons}),"
      + " with {season.hours} hours for each engine.",
    "Cash {pounds(firm.cash)}, and bills of {pounds(firm.bills())} a season. {railhead(firm.line)}",
  ] + firm.contracts_that_are(:open).map(contract => contract_report.invitation(contract))
}

fn railhead(line: Line) -> Text {
  end = track.end_of(line.finished())
  if end.height == plateau_height { return "The line is open to the plateau." }
  "The railhead is at {end.label()}, with {plateau_height - end.height} ft to climb."
}

pub fn books(firm: Company) -> List<Text> {
  tabulate(
    [
      ["Investors' capital", pounds(company.capital)],
      ["Freight", pounds(firm.books.freight)],
      ["Contracts", pounds(firm.books.contracts)],
      ["Surveys", pounds(-firm.books.surveys)],
      ["Track", pounds(-firm.books.track)],
      ["Engines", pounds(-firm.books.engines)],
      ["Bills", pounds(-firm.books.bills)],
      ["Forfeits", pounds(-firm.books.forfeits)],
      ["Cash", pounds(firm.cash)],
    ],
    "LR",
  )
}

fn works(pieces: [Piece]) -> Text {
  grounds = pieces.flat_map(piece => piece.grounds)
  Ground.all
    .filter(kind => kind is not :meadow and grounds.has(kind))
    .map(kind => grounds.count(ground => ground == kind).with_noun(kind.work, "{kind.work}s"))
    .join(", ")
}

pub fn stretches(pieces: [Piece]) -> List<Text> {
  var rows = List<List<Text>>()
  for stretch in pieces.chunks_by(piece => piece.shape) {
    price = stretch.sum(piece => piece.price())
    supplies = stretch.sum(piece => piece.supplies())
    rows.push([describe(stretch), pounds(price), "{supplies} wagons", works(stretch)])
  }

  tabulate(rows, "LRRL")
}

pub fn plan_summary(line: Line) -> Text {
  planned = line.planned()
  end = "ends at {line.tip().label()}, heading {line.heading().name}"
  if planned.is_empty() { return "Nothing is planned. The line {end}." }

  price = traffic.payment_due(line) + planned[1..].sum(piece => piece.price())
  supplies = planned.sum(piece => piece.supplies()) - line.supplies_on_site
  "The plan {end}. It needs {pounds(price)} and {supplies.with_noun("wagon", "wagons")} of supplies."
}

pub fn catalog() -> List<Text> {
  var heading: List<Text> = ["Engine", "Price", "Upkeep", "Length"]
  for grade in 1..=track.max_grade { heading.push("{grade}%") }

  var rows: List<List<Text>> = [heading]
  for engine in Engine.all {
    var row: List<Text> = [
      engine.title,
      pounds(engine.price),
      pounds(engine.upkeep),
      "{engine.places}",
    ]
    for grade in 1..=track.max_grade { row.push("{engine.wagons_over(:length(grade))}") }
    rows.push(row)
  }

  tabulate(rows, "L" + "R".repeat(rows[0].size - 1)) + [
    "Under each grade is how many wagons the engine can pull up it. A spur needs a place for each",
    "wagon, as well as the engine's length.",
  ]
}

pub fn shed(firm: Company) -> List<Text> {
  if firm.shed.is_empty() { return ["Your shed is empty."] }
  var rows: List<List<Text>> = [["Your shed", "Supplies first for", "Sells for"]]
  for i, traffic.Assignment { engine, supply_share } in firm.shed {
    resale = pounds(company.resale_price(engine))
    rows.push(["{i + 1} {engine.title}", "{supply_share}% of its hours", resale])
  }

  tabulate(rows, "LRR")
}

pub fn filling(firm: Company) -> Text {
  if firm.is_filling {
    "Filling is on: a supply train also brings what it can for the pieces that follow."
  } else {
    "Filling is off: a supply train brings only what one piece needs."
  }
}
