import ./company { Company }
import ./fixtures { company_after, plan_to_plateau, planned_line, play, surveyed_cliff, table_rows }
import ./model
import ./track { Grade, SpurColumns }
import ./traffic { Percent }

test "a limit names the whole run of its grade, or its spur" {
  route = planned_line([:lengths(2, 2), :lengths(2, 4), :spur(2), :lengths(2, 3)]).pieces
  expect blame(:tank, route).cells() == ["5", "4% grade from D 40 ft to F 120 ft"]
  expect blame(:mogul, route).cells() == ["8", "10-place spur at F 120 ft"]
}

test "limits are given for each town on the line, and for its end" {
  line = planned_line([:lengths(6, 2), :lengths(1, 3), :spur(1), :lengths(1, 1)])
  expect by_town(surveyed_cliff(), line.pieces).join("\n") == """
      Trains to  Hours  Engine  Wagons  Limited by the
      Sawmill       11  Tank         7  3% grade from H 120 ft to I 150 ft
                        Mogul       12  3% grade from H 120 ft to I 150 ft
                        Mallet      18  3% grade from H 120 ft to I 150 ft
      H 160 ft      13  Tank         4  5-place spur at I 150 ft
                        Mogul        3  5-place spur at I 150 ft
                        Mallet       1  5-place spur at I 150 ft
    """
}

test "`report` gives the limits of finished track, and `plan` those of all that's planned" {
  var firm = company_after("lay 2 1; next; spur 1")
  expect table_rows(play(edit firm, "report"), "Limited by the") == [
    "D 20 ft 6 Tank 14 1% grade from B 0 ft to D 20 ft",
    "Mogul 24 1% grade from B 0 ft to D 20 ft",
    "Mallet 36 1% grade from B 0 ft to D 20 ft",
  ]
  expect table_rows(play(edit firm, "plan"), "Limited by the") == [
    "D 20 ft 8 Tank 4 5-place spur at D 20 ft",
    "Mogul 3 5-place spur at D 20 ft",
    "Mallet 1 5-place spur at D 20 ft",
  ]
}

fn expected_limits(pieces: [Piece], face: Cliff) -> List<Text> {
  var places =
    Town.all.filter_map(town => ("{town.title}", try model.distance_to(town, pieces, face)))
  if places.all(((_, size)) => size < pieces.size) {
    places.push((model.end_label(pieces), pieces.size))
  }

  var rows = List<Text>()
  for (place, size) in places {
    route = pieces[..size]
    rows.push("{place} {model.hours(route)} Tank {model.limit(:tank, route)}")
    rows.push("Mogul {model.limit(:mogul, route)}")
    rows.push("Mallet {model.limit(:mallet, route)}")
  }

  rows
}

// The table of trains that the company's next season should print.
fn expected_trains(take firm: Company) -> List<Text> {
  var rows = List<Text>()
  for i, shift in firm.play_season().shifts {
    engine = shift.assignment.engine
    groups = shift.trips.group_by(trip => {
      (trip.cargo, model.most_wagons(engine, trip.train.route), trip.train.route.is_empty())
    })

    for (cargo, _, _), trips in groups {
      wagons = trips.sum(trip => trip.train.wagons)
      totals = "{trips.size} {wagons} {trips.sum(trip => model.hours(trip.train.route))}"
      load = match cargo {
        :supplies => "supplies {totals}"
        :contract(contract) => "contract {Int(contract) + 1} {totals}"
        :freight(town) => "{town.title} {totals} £{(wagons * model.rate(town)).with_commas()}"
      }

      rows.push("{i + 1} {engine.title} {load} {model.limit(engine, trips[0].train.route)}")
    }
  }

  rows
}

test "every limit that a whole game prints is the one that the model finds" (
  number: Int,
  grade: Grade,
  columns: SpurColumns,
  second_engine: Engine,
  share: Percent,
) {
  var firm = Company(number)
  plan_to_plateau(edit firm, grade, columns)
  _ = play(edit firm, "buy {second_engine.name}; supply {share} 2")
  while firm.is_trading() {
    expect table_rows(play(edit firm, "report"), "Limited by the")
      == expected_limits(firm.line.finished(), firm.face)
    expect table_rows(play(edit firm, "plan"), "Limited by the")
      == expected_limits(firm.line.pieces, firm.face)

    var filled = copy firm
    expect table_rows(play(edit filled, "fill on; forecast"), "Set by the")
      == expected_trains(filled)

    trains = expected_trains(firm)
    expect table_rows(play(edit firm, "forecast"), "Set by the") == trains
    expect table_rows(play(edit firm, "next"), "Set by the") == trains
  }
}
