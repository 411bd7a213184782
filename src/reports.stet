// The reports on progress, on earnings, and on what limits each train.
import unicode
import ./cliff { Ground, Town, plateau_height }
import ./company { Company, Outcome }
import ./track { Line, Piece }
import ./traffic { Cargo, Trip }
import ./train { Engine }

pub fn pounds(amount: Int) -> Text {
  "{if amount < 0 { "-" } else { "" }}£{amount.abs().with_commas()}"
}

// `layout` has an L or an R for each column, to say which side it's aligned on.
fn tabulate(rows: [List<Text>], layout: Str) -> List<Text> {
  alignments = layout.bytes.map(side => if side == 'R' { unicode.Align.right } else { :left })
  unicode.format_table(rows, alignments).lines().map(row => "  {row}")
}

fn date(seasons_played: Size) -> Text {
  year = seasons_played / company.Season.all.size + 1
  "{company.season_after(seasons_played).title} of year {year}"
}

// Describes the spur, or the run of lengths at one grade, that `pieces` begins with.
fn first_stretch(pieces: [Piece]) -> Text {
  first = pieces[0]
  match first.shape {
    :spur(columns) => "{columns * track.places_per_column}-place spur at {first.start.label()}"
    :length(grade) => {
      count = pieces.find_where(piece => piece.shape != first.shape) else pieces.size
      "{grade}% grade from {first.start.label()} to {track.end_of(pieces[..count]).label()}"
    }
  }
}

// Returns two cells: the most wagons, and the stretch that allows no more.
fn limit_cells(engine: Engine, route: [Piece]) -> List<Text> {
  limit = engine.limit_on(route)
  ["{limit.wagons}", limit.stretch.map(at => first_stretch(route[at..])) else "level quay"]
}

pub fn status(firm: Company) -> List<Text> {
  season = company.season_after(firm.seasons_played)
  [
    "{date(firm.seasons_played)} (season {firm.seasons_played + 1} of {company.concession_seasons}),"
      + " with {season.hours} hours for each engine.",
    "Cash {pounds(firm.cash)}, and bills of {pounds(firm.bills())} a season. {railhead(firm.line)}",
  ]
}

fn railhead(line: Line) -> Text {
  end = track.end_of(line.finished())
  if end.height == plateau_height { return "The line is open to the plateau." }
  "The railhead is at {end.label()}, with {plateau_height - end.height} ft to climb."
}

fn trips_row(engine_name: Str, trips: [Trip]) -> List<Text> {
  wagons = trips.sum(trip => trip.train.wagons)
  hours = trips.sum(trip => trip.train.hours())
  Trip { cargo, train: first } = trips[0]
  (load, earned): (Text, Text) = match cargo {
    :supplies => ("supplies", "")
    :freight(town) => (town.title, pounds(wagons * town.rate))
  }

  cells: List<Text> = [engine_name, load, "{trips.size}", "{wagons}", "{hours}", earned]
  cells + limit_cells(first.engine, first.route)
}

// Trains share a row if they have the same engine, cargo and limit.
fn trains_table(outcome: Outcome) -> List<Text> {
  var rows: List<List<Text>> = [
    ["Engine", "Cargo", "Trains", "Wagons", "Hours", "Earned", "Limit", "Set by the"],
  ]

  for i, shift in outcome.shifts {
    engine = shift.assignment.engine
    for _, trips in shift.trips.group_by(trip => (trip.cargo, engine.limit_on(trip.train.route))) {
      rows.push(trips_row("{i + 1} {engine.title}", trips))
    }
  }

  if rows.size == 1 { ["  No trains ran."] } else { tabulate(rows, "LLRRRRRL") }
}

// Says which towns were joined this season, and which had more freight than was carried.
fn town_news(firm: Company, outcome: Outcome) -> List<Text> {
  trips = outcome.shifts.flat_map(shift => shift.trips)
  var news = List<Text>()
  for town in Town.all {
    route = track.route_to(firm.line.finished(), firm.face, town) else continue
    carried = trips.filter(trip => trip.cargo == Cargo.freight(town)).sum(trip => trip.train.wagons)
    lost = town.demand - carried
    if route.size > outcome.finished_before {
      news.push("The line has reached the {town.title}! Its freight starts next season.")
    } else if lost > 0 {
      worth = pounds(lost * town.rate)
      news.push(
        "Turned away at the {town.title}: {lost.with_noun("wagon", "wagons")}, worth {worth}."
      )
    }
  }

  news
}

fn work_done(firm: Company, outcome: Outcome) -> Text? {
  line = firm.line
  start = track.end_of(line.pieces[..outcome.finished_before])
  if start.height == plateau_height { return none }

  due = traffic.payment_due(line)
  reason = if line.planned().is_empty() {
    "Nothing more is planned."
  } else if due > max(firm.cash, 0) {
    "The next is waiting for {pounds(due)}."
  } else {
    "The next is waiting for {line.supplies_wanted().with_noun("wagon", "wagons")} of supplies."
  }

  built = line.finished_count - outcome.finished_before
  "The crew finished {built.with_noun("piece", "pieces")} of track. {reason}"
}

// `firm` is the company as the season left it.
pub fn season(firm: Company, outcome: Outcome) -> List<Text> {
  var lines: List<Text> = ["== {date(outcome.seasons_before)} =="]
  lines += trains_table(outcome)
  if work_done(firm, outcome) is some(text) { lines.push(text) }
  lines += town_news(firm, outcome)
  lines.push(
    "Freight earned {pounds(outcome.earned)}. Track cost {pounds(outcome.spent)} and bills"
      + " {pounds(outcome.bills)}, which leaves {pounds(firm.cash)}."
  )

  lines
}

pub fn books(firm: Company) -> List<Text> {
  tabulate(
    [
      ["Investors' capital", pounds(company.capital)],
      ["Freight", pounds(firm.books.freight)],
      ["Surveys", pounds(-firm.books.surveys)],
      ["Track", pounds(-firm.books.track)],
      ["Engines", pounds(-firm.books.engines)],
      ["Bills", pounds(-firm.books.bills)],
      ["Cash", pounds(firm.cash)],
    ],
    "LR",
  )
}
