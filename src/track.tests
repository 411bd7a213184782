import ./fixtures {
  Leg, finish_pieces, line_of_shapes, planned_line, surveyed_cliff, unload_one_train,
}

test "a switchback turns the line back above itself" {
  line = planned_line([:lengths(5, 3), :spur(2), :lengths(2, 4)])
  expect line.tip() == Spot { column: 4, height: 230 }
  expect line.heading() == :west
}

test "a spur costs what its ground does, and double for its second column" {
  piece = Piece { start: harbour, heading: :east, shape: :spur(2), grounds: [:meadow, :crag] }
  expect piece.price() == Ground.meadow.price + 2 * Ground.crag.price
  expect piece.supplies() == Ground.meadow.supplies + Ground.crag.supplies
}

test "track that can't be laid is refused" {
  expect planned_line([:lengths(19, 1)]) fails :off_the_face
  expect planned_line([:lengths(18, 1), :spur(2)]) fails :off_the_face
  expect planned_line([:spur(1)]) fails :spur_without_length
  expect planned_line([:lengths(1, 1), :spur(1), :spur(1)]) fails :spur_without_length
  expect planned_line([:lengths(1, 1), :spur(1), :lengths(1, 0)]) fails :level_after_spur
}

test "the west edge, like the east, takes a spur but no length" {
  westward: List<Leg> = [:lengths(2, 1), :spur(1), :lengths(2, 1)]
  expect planned_line(westward + [:lengths(1, 1)]) fails :off_the_face
  expect planned_line(westward + [:spur(2)]) fails :off_the_face
  expect planned_line(westward + [:spur(1), :lengths(1, 1)]).tip() == Spot { column: 2, height: 50 }
}

test "the line has to meet the plateau exactly, and ends there" {
  var line = planned_line([:lengths(18, 6), :spur(1), :lengths(2, 4)])
  expect line.plan_length(surveyed_cliff(), 6) fails :above_plateau(20)
  expect route_to(line.pieces, surveyed_cliff(), :plateau) is none
  line.plan_length(surveyed_cliff(), 4)
  expect route_to(line.pieces, surveyed_cliff(), :plateau)?.size == 22
  expect line.plan_length(surveyed_cliff(), 0) fails :already_at_plateau
  expect line.plan_spur(surveyed_cliff(), 1) fails :already_at_plateau
}

test "neither a length nor a spur goes on ground that hasn't been surveyed" {
  var line = planned_line([:lengths(5, 1)])
  expect line.plan_length(Cliff(1), 1) fails :unsurveyed(2)
  expect line.plan_spur(Cliff(1), 1) fails :unsurveyed(2)
}

test "track joins the sawmill at I 150, and not 10 ft above or below it" {
  last_grade = each(2, 3, 4)
  line = planned_line([:lengths(6, 2), :lengths(1, last_grade), :lengths(2, 0)])
  route = route_to(line.pieces, surveyed_cliff(), :sawmill)
  expect route?.size == if last_grade == 3 { some(7) } else { none }
}

test "a spur that crosses the sawmill doesn't join it" {
  line = planned_line([:lengths(5, 3), :spur(each(2, 3)), :lengths(1, 1)])
  expect route_to(line.pieces, surveyed_cliff(), :sawmill) is none
}

test "aiming at a spot spreads the climb evenly" {
  line = planned_line([:lengths(1, 2)])
  expect line.grades_to(Spot { column: 6, height: 120 }) == [3, 3, 2, 2]
  expect line.grades_to(Spot { column: 4, height: 140 }) == [6, 6]
  expect line.grades_to(Spot { column: 4, height: 150 }) fails :too_steep
  expect line.grades_to(Spot { column: 2, height: 50 }) fails :not_ahead
  expect line.grades_to(Spot { column: 4, height: 10 }) fails :not_climbable
  expect line.grades_to(Spot { column: 4, height: 45 }) fails :not_climbable
  expect line.grades_to(Spot { column: Int.min_value(), height: 0 }) fails :off_the_face
}

test "only planned track can be dropped" {
  var line = planned_line([:lengths(4, 2)])
  finish_pieces(edit line, 1)
  line.unplan(1)
  expect line.planned().size == 2
  line.unplan(9)
  expect line.pieces.size == 1
}

test "a piece waits for all of its supplies, and can't be dropped once some have come" {
  var line = planned_line([:lengths(3, 3)])
  finish_pieces(edit line, 1)
  unload_one_train(edit line)
  expect (line.finished_count, line.supplies_on_site, line.supplies_wanted()) == (1, 7, 3)
  line.unplan(9)
  expect line.pieces.size == 2
  unload_one_train(edit line)
  expect (line.finished_count, line.supplies_on_site) == (2, 0)
}

test "whatever has been laid, the line can still be taken to the plateau" (shapes: List<Shape>) {
  face = surveyed_cliff()
  var line = line_of_shapes(face, shapes)
  while line.tip().height < plateau_height {
    line.plan_length(face, 1) catch :off_the_face { line.plan_spur(face, 1) }
  }
}

// Lines that end near the harbour, near the plateau or on it, with or without a spur.
fn each_line() -> Line {
  var legs: List<Leg> = if each(false, true) { [:lengths(18, 6), :spur(1)] } else { [] }
  legs += [:lengths(1, each(1, 6)), :lengths(1, each(0..=6))]
  var line = planned_line(legs)
  if each(false, true) and line.tip().height < plateau_height {
    line.plan_spur(surveyed_cliff(), 1)
  }

  line
}

// Tries every run of lengths that leads straight on. For each spot where one can end, it returns
// the least that the run's steepest grade can be.
fn gentlest_climbs(line: Line) -> Map<Spot, Int> {
  var climbs = Map<Spot, Int>()
  var ends: List<(Int, Int)> = [(line.tip().height, 0)]
  var column = line.tip().column + line.heading().step
  var least_grade = if line.pieces.last()?.shape is some(:spur(_)) { 1 } else { 0 }
  while 1 <= column <= 19 {
    var steepest_to = Map<Int, Int>()
    for (height, steepest) in ends {
      for grade in least_grade..=6 {
        if height == 1200 or height + 10 * grade > 1200 { break }
        edit best = steepest_to.get_or_insert(height + 10 * grade, 6)
        best = min(best, max(steepest, grade))
      }
    }

    ends = steepest_to.map((height, steepest) => (height, steepest))
    for (height, steepest) in ends { climbs[Spot { column, height }] = steepest }
    column += line.heading().step
    least_grade = 0
  }

  climbs
}

test "aiming reaches just the spots that lengths can, and by the gentlest climb" {
  face = surveyed_cliff()
  line = each_line()
  climbs = gentlest_climbs(line)
  for column in 0..column_count {
    for height in line.tip().height - 10..=plateau_height + 10 by 10 {
      target = Spot { column, height }
      var aimed = copy line
      aimed.extend(face, :to_spot(target)) catch _ {}
      steepest = aimed.pieces[line.pieces.size..].map(piece => piece.rise() / 10).max()
      expect steepest == climbs.get(target)
      expect steepest is none or aimed.tip() == target
    }
  }
}

fn refusal_of(take line: Line, face: Cliff, extension: Extension) -> Refusal? {
  line.extend(face, extension) catch refusal { return refusal }
  none
}

test "a refusal gives the whole overshoot, and asks for a survey only if nothing else is wrong" {
  surveyed = surveyed_cliff()
  unsurveyed = Cliff(1)
  line = each_line()
  for count in 1..=column_count {
    for grade in 0..=max_grade {
      end = Spot {
        column: line.tip().column + count * line.heading().step,
        height: line.tip().height + count * grade * 10,
      }

      for extension in [Extension.lay(count, grade), :to_spot(end)] {
        refusal = refusal_of(line, surveyed, extension) else continue
        if refusal is :above_plateau(excess) { expect excess == end.height - 1200 }
        expect refusal_of(line, unsurveyed, extension) == refusal
      }
    }
  }
}
