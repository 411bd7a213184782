// Says how many wagons an engine can take over a route, and which stretch allows no more.
import ./cliff { Cliff, Town }
import ./format { tabulate }
import ./track { Piece }
import ./train { Engine }

// A stretch is a spur, or a run of lengths at one grade.
pub fn describe(stretch: [Piece]) -> Text {
  start = stretch[0].start.label()
  match stretch[0].shape {
    :spur(columns) => "{columns * track.places_per_column}-place spur at {start}"
    :length(grade) => "{grade}% grade from {start} to {track.end_of(stretch).label()}"
  }
}

// The most wagons, and the stretch that allows no more. On the quay, the stretch is empty.
pub data Blame { wagons: Int, stretch: List<Piece> }

pub spec fn Blame.is_true_of(self, engine: Engine, route: [Piece]) -> Bool {
  (every piece in route { train.can_pass(engine, @wagons, piece) })
    and (every piece in @stretch {
      route.has(piece) and not train.can_pass(engine, @wagons + 1, piece)
    })
    and if @stretch.is_empty() { route.is_empty() and @wagons == engine.pull }
}

pub fn blame(engine: Engine, route: [Piece]) -> Blame {
  claim result.is_true_of(engine, route)

  limit = engine.limit_on(route)
  at = limit.stretch else return Blame { wagons: limit.wagons, stretch: [] }
  onward = route[at..]
  count = onward.find_where(piece => piece.shape != onward[0].shape) else onward.size
  Blame { wagons: limit.wagons, stretch: onward[..count] }
}

pub fn Blame.cells(self) -> List<Text> {
  ["{@wagons}", if @stretch.is_empty() { "level quay" } else { describe(@stretch) }]
}

// The longest train that each kind of engine could take to each town on `pieces`, and to their end.
pub fn by_town(face: Cliff, pieces: [Piece]) -> List<Text> {
  var routes =
    Town.all.filter_map(town => ("{town.title}", (try track.route_to(pieces, face, town)).size))
  if routes.last()?.1 != pieces.size { routes.push((track.end_of(pieces).label(), pieces.size)) }

  var rows: List<List<Text>> = [["Trains to", "Hours", "Engine", "Wagons", "Limited by the"]]
  for (place, size) in routes {
    route = pieces[..size]
    for i, engine in Engine.all {
      heading: List<Text> = if i == 0 {
        [place, "{train.round_trip_hours(route)}"]
      } else {
        ["", ""]
      }

      rows.push(heading + [engine.title] + blame(engine, route).cells())
    }
  }

  tabulate(rows, "LRLRL")
}

// Names the engine that takes most over the route, or the cheapest on a tie, and what limits it.
pub fn best_limit(engines: [Engine], route: [Piece]) -> Text {
  best = engines.min_by(engine => (-engine.limit_on(route).wagons, engine.price))
    else panic("there's an engine to choose")
  limit = blame(best, route)
  "the {best.title} takes {limit.wagons}, set by the {describe(limit.stretch)}"
}
