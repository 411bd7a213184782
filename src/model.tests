// A slow, plain version of the rules, for the game to be compared with. It has its own numbers and
// calls none of the game's logic, so that one slip can't change both.
import ./cliff { Cliff, Town }
import ./track { Piece }
import ./train { Engine }

table pull(engine: Engine) -> Int {
  :tank   => 28
  :mogul  => 48
  :mallet => 72
}

table places(engine: Engine) -> Int {
  :tank   => 1
  :mogul  => 2
  :mallet => 4
}

pub table rate(town: Town) -> Int {
  :sawmill => 9
  :quarry  => 13
  :mine    => 17
  :plateau => 10
}

fn stops(piece: Piece, engine: Engine, wagons: Int) -> Bool {
  match piece.shape {
    :length(grade) => wagons + wagons * grade > pull(engine)
    :spur(columns) => wagons + places(engine) > 5 * columns
  }
}

pub fn most_wagons(engine: Engine, route: [Piece]) -> Int {
  var wagons = pull(engine)
  while route.any(piece => stops(piece, engine, wagons)) { wagons -= 1 }
  wagons
}

// Walks the route from the harbour, and returns the column and the height where it ends.
fn walk(route: [Piece]) -> (Int, Int) {
  var column = 1, height = 0, step = 1
  for piece in route {
    match piece.shape {
      :length(grade) => {
        column += step
        height += 10 * grade
      }
      :spur(_) => step = -step
    }
  }

  (column, height)
}

pub fn end_label(route: [Piece]) -> Text {
  (column, height) = walk(route)
  "{"ABCDEFGHIJKLMNOPQRSTU"[column..column + 1]} {height} ft"
}

// How many of the pieces it takes to reach the town.
pub fn distance_to(town: Town, pieces: [Piece], face: Cliff) -> Int? {
  for size in 1..=pieces.size {
    (column, height) = walk(pieces[..size])
    if town is :plateau and height == 1200 { return size }
    if face.platforms.has(cliff.Platform { town, spot: cliff.Spot { column, height } }) {
      return size
    }
  }

  none
}

pub fn hours(route: [Piece]) -> Int {
  lengths = route.count(piece => piece.shape is :length(_))
  4 + (lengths + 1) / 2 + (walk(route).1 + 59) / 60 + 2 * (route.size - lengths)
}

// The most wagons, and the first stretch that would stop one more, as a report words them.
pub fn limit(engine: Engine, route: [Piece]) -> Text {
  wagons = most_wagons(engine, route)
  from =
    route.find_where(piece => stops(piece, engine, wagons + 1)) else return "{wagons} level quay"
  var to = from
  while to < route.size and route[to].shape == route[from].shape { to += 1 }

  start = end_label(route[..from])
  match route[from].shape {
    :length(grade) => "{wagons} {grade}% grade from {start} to {end_label(route[..to])}"
    :spur(columns) => "{wagons} {5 * columns}-place spur at {start}"
  }
}
