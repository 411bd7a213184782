// Engines, and how many wagons the track lets them take.
import ./track { Grade, Piece, places_per_column }

// An engine fills `places` on a spur, and can move `pull` wagons on the level. Its upkeep is paid
// each season.
pub table Engine | title: Str | places: Size | pull: Size | price: Size | upkeep: Size {
  tank           | "Tank"     | 1            | 28         | 200         | 30
  mogul          | "Mogul"    | 2            | 48         | 400         | 50
  mallet         | "Mallet"   | 4            | 72         | 800         | 90
}

const loading_hours = 4
const hours_per_spur = 2  // These three are for going up and coming back.
const lengths_per_hour = 2
const feet_per_hour = 60

// Each 1% of grade makes a wagon drag by as much again as it does on the level.
pub spec fn can_pass(engine: Engine, wagons: Int, piece: Piece) -> Bool {
  match piece.shape {
    :length(grade) => wagons * (1 + grade) <= engine.pull
    :spur(columns) => engine.places + wagons <= columns * places_per_column
  }
}

pub fn Engine.wagons_over(self, shape: track.Shape) -> Int {
  match shape {
    :length(grade) => @pull / (1 + grade)
    :spur(columns) => columns * places_per_column - @places
  }
}

// `stretch` is the position of the first piece that allows no more wagons. It's none for an empty
// route, on which the engine only shunts along the quay.
pub data Limit { wagons: Int, stretch: Int? }

pub fn Engine.limit_on(self, route: [Piece]) -> Limit {
  claim every piece in route { can_pass(self, result.wagons, piece) }

  // No track is so bad that it strands an engine.
  claim 1 <= result.wagons <= @pull

  // The stretch that's blamed is on the route, and one more wagon wouldn't get past it.
  claim (result.stretch is none) == route.is_empty()
  claim if result.stretch is some(at) {
    0 <= at < route.size and not can_pass(self, result.wagons + 1, route[at])
  } else {
    result.wagons == @pull
  }

  // Of several that allow equally few wagons, it's the one nearest the harbour.
  claim if result.stretch is some(at) {
    every i, piece in route {
      if i < at { can_pass(self, result.wagons + 1, piece) }
    }
  }

  at = route.find_min_by(piece => @wagons_over(piece.shape))
    else return Limit { wagons: @pull, stretch: none }
  Limit { wagons: @wagons_over(route[at].shape), stretch: at }
}

pub fn round_trip_hours(route: [Piece]) -> Int {
  claim result > 0

  spurs = route.count(piece => piece.shape is :spur(_))
  running = (route.size - spurs).ceil_div(lengths_per_hour)
  climbing = route.sum(piece => piece.rise()).ceil_div(feet_per_hour)
  loading_hours + running + climbing + spurs * hours_per_spur
}

// One trip from the harbour to the end of a route, and back.
pub type Train {
  pub readonly engine: Engine,
  pub readonly route: List<Piece>,
  pub readonly wagons: Size,
}
  // It fits every spur that it reverses on, and its engine can pull it up every grade.
  claim every piece in @route { can_pass(@engine, @wagons, piece) }

// Takes as many of the waiting wagons as the route allows.
pub fn Train.new(engine: Engine, route: [Piece], waiting: Size) -> Train {
  claim result.engine == engine and result.route == route
  claim result.wagons == min(waiting, engine.limit_on(route).wagons)

  Train { engine, route, wagons: min(waiting, engine.limit_on(route).wagons) }
}

// Building on can never ease a limit, so a cheap zigzag limits trains for the rest of the game.
pub proof fn limits_are_for_good(engine: Engine, route: [Piece], longer: [Piece]) {
  require route.is_prefix_of(longer)
  claim engine.limit_on(longer).wagons <= engine.limit_on(route).wagons
}

pub fn Train.hours(self) -> Int { round_trip_hours(@route) }
