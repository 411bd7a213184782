// Draws the cliff face, with three characters for each column and a line for each row.
import ./cliff { Cliff, Ground, Spot, column_count, row_count, row_height }
import ./track { Line, Piece }

const legend: List<Text> = [
  "      .  meadow   ::: scree   | | ravine   ### crag   ?4 unsurveyed slope",
  "     =3> track climbing at 3%   -3> planned   ==] spur   [S] town",
]

table ground_cell(ground: Ground) -> Str {
  :meadow => " . "
  :scree  => ":::"
  :ravine => "| |"
  :crag   => "###"
}

// A slope's number goes in its middle, or just west of a town that's there. No slope has two towns.
fn is_number_cell(face: Cliff, row: Int, column: Int) -> Bool {
  if row % cliff.slope_rows != cliff.slope_rows / 2 { return false }
  middle = column - column % cliff.slope_columns + cliff.slope_columns / 2
  is_taken = face.platforms.any(platform => {
    platform.spot.height / row_height == row and platform.spot.column == middle
  })

  column == if is_taken { middle - 1 } else { middle }
}

// A slope that hasn't been surveyed is blank, apart from its number.
fn terrain_cell(face: Cliff, row: Int, column: Int) -> Text {
  spot = Spot { column, height: row * row_height }
  slope = spot.slope() else return "^^^"
  if face.ground_at(spot) is some(ground) { return ground_cell(ground) }
  if is_number_cell(face, row, column) { "?{slope}".pad_end(3) } else { "   " }
}

fn draw_piece(edit cells: List<List<Text>>, piece: Piece, rail: Str) {
  Spot { column, height } = piece.end()
  edit row = cells[height / row_height]
  is_eastward = piece.heading is :east
  match piece.shape {
    :length(grade) => row[column] = if is_eastward { "{rail}{grade}>" } else { "<{grade}{rail}" }
    :spur(columns) => {
      for distance in 1..columns { row[column + distance * piece.heading.step] = rail.repeat(3) }
      buffer_stop = if is_eastward { "{rail}{rail}]" } else { "[{rail}{rail}" }
      row[column + columns * piece.heading.step] = buffer_stop
    }
  }
}

// Where two pieces pass through one cell, the higher one is shown.
pub fn draw(face: Cliff, line: Line) -> List<Text> {
  var cells = List.filled_by(row_count + 1, row => {
    List.filled_by(column_count, column => terrain_cell(face, row, column))
  })

  for i, piece in line.pieces {
    draw_piece(edit cells, piece, rail: if i < line.finished_count { "=" } else { "-" })
  }

  var margins: List<Text> = List.filled(row_count + 1, "")
  margins[row_count] = "Plateau"
  margins[0] = "Harbour B 0"
  cells[0][cliff.harbour.column] = "[H]"
  for platform in face.platforms {
    Spot { column, height } = platform.spot
    cells[height / row_height][column] = "[{platform.town.title.first_bytes(1)}]"
    margins[height / row_height] = "{platform.town.title} {cliff.column_letter(column)} {height}"
  }

  letters = List.filled_by(column_count, column => "{cliff.column_letter(column)}").join("  ")
  var lines: List<Text> = ["  ft  {letters}"]
  for row in reverse 0..=row_count {
    height = "{row * row_height}".pad_start(4)
    text = "{height} {cells[row].join("")} {margins[row]}"
    lines.push(text.trim_end())
  }

  lines + ["      {letters}"] + legend
}
