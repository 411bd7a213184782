// Helpers that several modules' tests share.
import ./cliff { Cliff }
import ./company { Company, Outcome }
import ./game { Reply, respond }
import ./model
import ./track { Grade, Line, Shape, SpurColumns }
import ./train { Train }
import ./traffic

pub fn surveyed_cliff(number: Int = 1) -> Cliff {
  var face = Cliff(number)
  for slope in 1..=cliff.slope_count { face.survey(slope) }
  face
}

pub type Leg = lengths(count: Int, Grade) | spur(SpurColumns)

pub fn planned_line(legs: [Leg]) -> Line {
  face = surveyed_cliff()
  var line = Line()
  for leg in legs {
    match leg {
      :lengths(count, grade) => for _ in 0..count { line.plan_length(face, grade) }
      :spur(columns) => line.plan_spur(face, columns)
    }
  }

  line
}

// Plans each shape in turn, and skips any that's refused.
pub fn line_of_shapes(face: Cliff, shapes: [Shape]) -> Line {
  var line = Line()
  for shape in shapes {
    match shape {
      :length(grade) => line.plan_length(face, grade) catch _ {}
      :spur(columns) => line.plan_spur(face, columns) catch _ {}
    }
  }

  line
}

// Unloads all that a Tank can bring for the piece at the railhead. It takes no hours and no money.
pub fn unload_one_train(edit line: Line) {
  line.unload(Train(:tank, line.finished(), waiting: line.supplies_wanted()))
}

pub fn finish_pieces(edit line: Line, count: Int) {
  while line.finished_count < count { unload_one_train(edit line) }
}

// Scripts that plan a line through every town on cliff 1, one after another.
pub const sawmill = "survey 2; to sawmill"
pub const quarry = "survey 3; survey 5; survey 6; to P 380; spur 3; to quarry"

pub const onward =
  "survey 4; survey 7; survey 8; survey 11; survey 12; to E 770; spur 2; to mine; to Q 1200"

// This leaves a piece half supplied, and time for only one train to the sawmill.
pub const busy_summer = "{sawmill}; next; survey 3; lay 11 1; supply 95; next"

pub const whole_line = "{sawmill}; {quarry}; {onward}"

// This plans the top of the line so late that it falls just short, with the usual supply share.
pub const late_start = "{sawmill}; buy mogul; next; {quarry}{"; next".repeat(14)}; {onward}"
pub const last_season = "{late_start}{"; next".repeat(8)}"

// What to type in each season, to build a line through every town that no grade over 3% limits.
pub table gentle_line(season_number: Int) -> Text {
  1    => "{sawmill}; buy mogul"
  2    => "survey 3; survey 5; survey 6; to Q 390; spur 4; to quarry"
  5    => "survey 4; survey 7; survey 8; to E 730; spur 4; to G 770; spur 4; to mine"
  6    => "buy mallet"
  8    => "survey 10; survey 11; survey 12; to E 830; spur 4; to R 1200"
  11   => "sell 1; buy mallet"
  else => ""
}

// Plays commands that are separated by semicolons, and returns the reply to the last one.
pub fn play(edit firm: Company, script: Str) -> Reply {
  var reply = Reply { lines: [] }
  for typed in script.split(';') { reply = respond(edit firm, typed) }
  reply
}

pub fn last_reply(script: Str) -> Text {
  var firm = Company(1)
  play(edit firm, script).lines.join("\n")
}

// Returns the forecast after these commands, and checks that `next` then reports just the same.
pub fn checked_forecast(script: Str) -> Reply {
  var firm = company_after(script)
  forecast = play(edit firm, "forecast")
  foretold = forecast.lines[1..]
  expect play(edit firm, "next").lines[..foretold.size] == foretold
  forecast
}

// The rows under a table's heading, with one space between cells.
pub fn table_rows(reply: Reply, heading: Str) -> List<Text> {
  at = reply.lines.find_where(line => line.ends_with(heading)) else return []
  below = reply.lines[at + 1..]
  count = below.find_where(line => not line.starts_with("  ")) else below.size
  below[..count].map(line => line.words().list().join(" "))
}

// A new company on cliff 1, after these commands.
pub fn company_after(script: Str) -> Company {
  var firm = Company(1)
  _ = play(edit firm, script)
  firm
}

// Plans a whole line, which joins each town that it can reach in a straight run.
pub fn plan_to_plateau(edit firm: Company, grade: Grade, columns: SpurColumns) {
  for slope in 2..=cliff.slope_count { firm.survey(slope) }
  while firm.line.tip().height < cliff.plateau_height {
    tip = firm.line.tip()
    var next_grade = min(max(grade, 1), (cliff.plateau_height - tip.height) / 10)
    if firm.face.platforms.first_where(platform => platform.spot.height > tip.height)
        is some(next) {
      next_grade = firm.line.grades_to(next.spot)[0] catch _ { next_grade }
    }

    if 0 <= tip.column + (columns + 1) * firm.line.heading().step < cliff.column_count {
      firm.extend(:lay(1, next_grade))
    } else {
      firm.extend(:spur(columns))
    }
  }
}

pub fn compare_with_model(expected: model.Season, after: Company, outcome: Outcome) {
  var waybills = List<model.Waybill>()
  for engine, shift in outcome.shifts {
    for traffic.Trip { cargo, train: ran } in shift.trips {
      waybills.push(model.Waybill { engine, cargo, distance: ran.route.size, wagons: ran.wagons })
    }
  }

  expect waybills == expected.waybills.sorted_by(bill => bill.engine)
  expect after.cash == expected.cash
  expect after.line.finished_count == expected.finished_count
  expect after.line.supplies_on_site == expected.supplies_on_site
}
