// The report of a season, which `next` and `forecast` give: its trains, its progress and its money.
import ./cliff { Town, plateau_height }
import ./company { Company, Outcome }
import ./contract_report
import ./format { pounds, tabulate }
import ./limit_report { blame }
import ./status_report { date }
import ./track
import ./traffic { Cargo, Trip }
import ./train { Engine }

// Each route is the start of any longer one.
spec fn share_a_line(trips: [Trip]) -> Bool {
  every a in trips {
    every b in trips {
      if a.train.route.size <= b.train.route.size { a.train.route.is_prefix_of(b.train.route) }
    }
  }
}

fn trips_row(number: Int, engine: Engine, trips: [Trip]) -> List<Text> {
  proved require not trips.is_empty() and share_a_line(trips)
  proved require every trip in trips {
    trip.train.engine == engine
      and trip.cargo == trips[0].cargo
      and engine.limit_on(trip.train.route) == engine.limit_on(trips[0].train.route)
  }

  // The limit and the stretch in the last two cells are true of every train in the row.
  claim result.size == 8 and any named in trips {
    said = blame(engine, named.train.route)
    result[6..] == said.cells()
      and every trip in trips { said.is_true_of(trip.train.engine, trip.train.route) }
  }

  wagons = trips.sum(trip => trip.train.wagons)
  hours = trips.sum(trip => trip.train.hours())
  (load, earned): (Text, Text) = match trips[0].cargo {
    :supplies => ("supplies", "")
    :contract(contract) => ("contract {contract.number()}", "")
    :freight(town) => (town.title, pounds(wagons * town.rate))
  }

  // A grade can grow during the season, so this names just the part that all of the trains used.
  shortest = trips.min_by(trip => trip.train.route.size) else panic("a row has a train")
  cells: List<Text> = [
    "{number} {engine.title}",
    load,
    "{trips.size}",
    "{wagons}",
    "{hours}",
    earned,
  ]
  cells + blame(engine, shortest.train.route).cells()
}

// Trains share a row if they have the same engine, cargo and limit.
fn trains_table(outcome: Outcome) -> List<Text> {
  proved require every shift in outcome.shifts { share_a_line(shift.trips) }

  var rows: List<List<Text>> = [
    ["Engine", "Cargo", "Trains", "Wagons", "Hours", "Earned", "Limit", "Set by the"],
  ]

  for i, shift in outcome.shifts {
    engine = shift.assignment.engine
    for _, trips in shift.trips.group_by(trip => (trip.cargo, engine.limit_on(trip.train.route))) {
      rows.push(trips_row(i + 1, engine, trips))
    }
  }

  if rows.size == 1 { ["  No trains ran."] } else { tabulate(rows, "LLRRRRRL") }
}

fn work_done(firm: Company, outcome: Outcome) -> Text? {
  line = firm.line
  start = track.end_of(line.pieces[..outcome.finished_before])
  if start.height == plateau_height { return none }

  due = traffic.payment_due(line)
  reason = if line.planned().is_empty() {
    "Nothing more is planned."
  } else if due > max(firm.cash, 0) {
    "The next is waiting for {pounds(due)}."
  } else {
    "The next is waiting for {line.supplies_wanted().with_noun("wagon", "wagons")} of supplies."
  }

  built = line.finished_count - outcome.finished_before
  "The crew finished {built.with_noun("piece", "pieces")} of track. {reason}"
}

// Says which towns were joined this season, and which had more freight than was carried.
fn town_news(firm: Company, outcome: Outcome) -> List<Text> {
  trips = outcome.shifts.flat_map(shift => shift.trips)
  var news = List<Text>()
  for town in Town.all {
    route = track.route_to(firm.line.finished(), firm.face, town) else continue
    carried = trips.filter(trip => trip.cargo == Cargo.freight(town)).sum(trip => trip.train.wagons)
    lost = town.demand - carried
    if route.size > outcome.finished_before {
      promise = if firm.is_trading() { " Its freight starts next season." } else { "" }
      news.push("The line has reached the {town.title}!{promise}")
    } else if lost > 0 {
      worth = pounds(lost * town.rate)
      news.push(
        "Turned away at the {town.title}: {lost.with_noun("wagon", "wagons")}, worth {worth}."
      )
    }
  }

  news
}

// `firm` is the company as the season left it.
pub fn describe(firm: Company, outcome: Outcome) -> List<Text> {
  proved require every shift in outcome.shifts {
    every trip in shift.trips { trip.train.route.is_prefix_of(firm.line.pieces) }
  }

  var lines: List<Text> = ["== {date(outcome.season_number)} =="]
  lines += trains_table(outcome)
  if work_done(firm, outcome) is some(text) { lines.push(text) }
  lines += town_news(firm, outcome)
  lines += outcome.in_hand.map(contract => contract_report.news(firm, outcome, contract))
  lines.push(
    "Freight earned {pounds(outcome.earned)}. Track cost {pounds(outcome.spent)} and bills"
      + " {pounds(outcome.bills)}, which leaves {pounds(firm.cash)}."
  )

  lines
}
