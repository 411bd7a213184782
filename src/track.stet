// The line: one chain of pieces from the harbour, of which the first part is finished and the rest
// is only planned.
import ./cliff { Cliff, Ground, Slope, Spot, Town, column_count, harbour, plateau_height }
import ./train { Train }

pub const feet_per_percent = 10  // How far one length climbs for each 1% of grade.
pub const max_grade = 6
pub const max_spur_columns = 4
pub const places_per_column = 5  // A wagon takes one place on a spur.

pub type Grade = Int where 0 <= it <= max_grade
pub type SpurColumns = Int where 1 <= it <= max_spur_columns

pub table Heading | step: Int {
  east            | 1
  west            | -1
}

// A length crosses one column. A spur runs level, straight on from the end of the line, and trains
// back out of it the other way.
pub type Shape = length(Grade) | spur(SpurColumns)

pub data Piece {
  start: Spot,
  heading: Heading,  // The way that a train from the harbour enters it.
  shape: Shape,
  grounds: List<Ground>,  // One for each column that it covers.
}

pub type Extension = lay(count: Size, Grade) | to_spot(Spot) | to_town(Town) | spur(SpurColumns)

pub type Refusal =
  | already_at_plateau
  | off_the_face
  | above_plateau(excess: Int)
  | unsurveyed(Slope)
  | level_after_spur
  | spur_without_length
  | not_ahead
  | not_climbable
  | too_steep
  | plateau_without_column

// Where the next piece has to start.
pub fn Piece.end(self) -> Spot {
  // Height is gained only by a grade, which trains then have to pull up.
  claim match @shape {
    :length(grade) => result.height - @start.height == grade * 10
      and result.column - @start.column == if @heading is :east { 1 } else { -1 }
    :spur(_) => result == @start
  }

  match @shape {
    :length(grade) => Spot {
      column: @start.column + @heading.step,
      height: @start.height + grade * feet_per_percent,
    }
    :spur(_) => @start
  }
}

pub fn Piece.exit_heading(self) -> Heading {
  if @shape is :length(_) { @heading } else if @heading is :east { :west } else { :east }
}

pub fn Piece.rise(self) -> Size {
  if @shape is :length(grade) { grade * feet_per_percent } else { 0 }
}

// It records just what a survey has shown, for each column that it covers.
pub spec fn Piece.lies_on(self, face: Cliff) -> Bool {
  @grounds.size == (if @shape is :spur(columns) { columns } else { 1 })
    and every i, ground in @grounds {
      face.shows(ground, @start.column + (i + 1) * @heading.step, @start.height + @rise())
    }
}

// A spur's ledge cuts ever deeper into the slope, so its nth column costs n times as much.
pub spec fn Piece.exact_price(self) -> Int {
  range_list(0, @grounds.size).sum(i => (i + 1) * @grounds[i].price)
}

pub fn Piece.price(self) -> Int {
  claim result >= 0
  claim result == @exact_price()

  var total = 0
  for i, ground in @grounds { total += (i + 1) * ground.price }
  total
}

pub fn Piece.supplies(self) -> Int { @grounds.sum(ground => ground.supplies) }

pub fn end_of(pieces: [Piece]) -> Spot { pieces.last()?.end() else harbour }

fn heading_after(pieces: [Piece]) -> Heading { pieces.last()?.exit_heading() else :east }

// `site` is how many pieces the train ran over, and so the position of the piece where it unloaded.
data Delivery { site: Int, wagons: Int }

spec fn hauled_to(site: Int, deliveries: [Delivery]) -> Int {
  deliveries.sum(delivery => if delivery.site == site { delivery.wagons } else { 0 })
}

pub type Line {
  pub readonly pieces: List<Piece> = [],
  pub readonly finished_count: Size = 0,
  pub readonly supplies_on_site: Size = 0,  // These wait at the railhead, for the next piece.
  deliveries: ProofOnly<List<Delivery>> = proof_only([]),
}
  claim @finished_count <= @pieces.size
  claim if @supplies_on_site > 0 { @finished_count < @pieces.size }

  // The line starts at the harbour, and each piece starts exactly where the one before it ends.
  claim if @pieces.size > 0 { @pieces[0].start == harbour }
  claim every i in 1..@pieces.size { @pieces[i].start == @pieces[i - 1].end() }

  // It turns back after each spur and nowhere else, so no train reverses without a spur to fit.
  claim every i in 1..@pieces.size {
    (@pieces[i].heading != @pieces[i - 1].heading) == (@pieces[i - 1].shape is :spur(_))
  }

  // It climbs out of each spur, so it never lies on top of itself.
  claim every i in 1..@pieces.size {
    if @pieces[i - 1].shape is :spur(_) { @pieces[i].end().height > @pieces[i].start.height }
  }

  // It never goes down, ends where it meets the plateau, and leaves the outermost columns to spurs.
  claim every piece in @pieces {
    0 <= piece.start.height < plateau_height
      and piece.start.height <= piece.end().height <= plateau_height
      and 0 < piece.end().column < column_count - 1
  }

  // All the supplies in a finished piece were hauled to that very piece, and none have been hauled
  // beyond the railhead.
  claim every i in 0..@finished_count { hauled_to(i, @deliveries) == @pieces[i].supplies() }
  claim hauled_to(@finished_count, @deliveries) == @supplies_on_site
  claim every site: Int {
    if site > @finished_count { hauled_to(site, @deliveries) == 0 }
  }

  // No piece can be built without supplies.
  claim every piece in @pieces { piece.supplies() > 0 }

  // Nothing is stockpiled: what waits at the railhead is less than the piece there needs.
  claim if @supplies_on_site > 0 { @supplies_on_site < @pieces[@finished_count].supplies() }

  claim every method { keeps_work(old self, self) }

// Finished track is never changed or taken up, and nor is a piece that the crew has begun.
pub spec fn keeps_work(before: Line, after: Line) -> Bool {
  before.finished_count <= after.finished_count
    and before.begun_count() <= after.begun_count()
    and every i in 0..before.begun_count() { after.pieces[i] == before.pieces[i] }
}

// No supplies have come or gone, and no more track is finished.
pub spec fn Line.same_progress(self, before: Line) -> Bool {
  @finished_count == before.finished_count and @supplies_on_site == before.supplies_on_site
}

pub spec fn Line.lies_on(self, face: Cliff) -> Bool {
  every piece in @pieces { piece.lies_on(face) }
}

// The price of all the pieces that have been begun.
pub spec fn Line.outlay(self) -> Int { @pieces[..@begun_count()].sum(piece => piece.exact_price()) }

// The wagons of supplies that are in finished track, or waiting at the railhead.
pub spec fn Line.supplies_received(self) -> Int {
  @pieces[..@finished_count].sum(piece => piece.supplies()) + @supplies_on_site
}

// A zigzag can't be had without a spur: two lengths in a row always end two columns further on.
pub proof fn no_hairpins(line: Line) {
  claim every i in 1..line.pieces.size {
    if line.pieces[i - 1].shape is :length(_) and line.pieces[i].shape is :length(_) {
      (line.pieces[i].end().column - line.pieces[i - 1].start.column).abs() == 2
    }
  }
}

pub fn Line.new() -> Line { Line {} }

pub fn Line.finished(self) -> [Piece] { @pieces[..@finished_count] }

pub fn Line.planned(self) -> [Piece] { @pieces[@finished_count..] }

// The finished pieces, and the next one too if any of its supplies have come.
pub fn Line.begun_count(self) -> Int {
  @finished_count + if @supplies_on_site > 0 { 1 } else { 0 }
}

// The far end of the plan.
pub fn Line.tip(self) -> Spot { end_of(@pieces) }

pub fn Line.heading(self) -> Heading { heading_after(@pieces) }

fn surveyed_ground(face: Cliff, spot: Spot) -> Ground {
  face.ground_at(spot)
    else fail Refusal.unsurveyed(spot.slope() else panic("the plateau needs no survey"))
}

// Where the line would end, after this many more lengths.
fn Line.tip_after(self, count: Size, grade: Grade) -> Spot {
  Spot {
    column: @tip().column + count * @heading().step,
    height: @tip().height + count * grade * feet_per_percent,
  }
}

// A run of lengths is checked by its far end before any is planned, so that a refusal is true of
// all of it, and nobody pays to survey for a run that can't be laid.
fn Line.check_far_end(self, end: Spot) {
  if @tip().height == plateau_height { fail Refusal.already_at_plateau }

  // The outermost columns are kept for spurs, so that the line always has room to reverse.
  if not (1 <= end.column < column_count - 1) { fail Refusal.off_the_face }
  if end.height > plateau_height { fail Refusal.above_plateau(end.height - plateau_height) }
}

spec fn adds_piece(before: [Piece], after: [Piece], shape: Shape, face: Cliff) -> Bool {
  after.last() is some(piece)
    and after == before + [piece]
    and piece.shape == shape
    and piece.lies_on(face)
}

pub fn Line.plan_length(edit self, face: Cliff, grade: Grade) {
  claim if succeeds { adds_piece(old @pieces, @pieces, :length(grade), face) }

  start = @tip()
  heading = @heading()
  end = @tip_after(1, grade)
  @check_far_end(end)

  // It would lie on top of the track that led into the spur.
  if grade == 0 and @pieces.last()?.shape is some(:spur(_)) { fail Refusal.level_after_spur }

  ground = surveyed_ground(face, end)
  @pieces.push(Piece { start, heading, shape: :length(grade), grounds: [ground] })
}

pub fn Line.plan_spur(edit self, face: Cliff, columns: SpurColumns) {
  claim if succeeds { adds_piece(old @pieces, @pieces, :spur(columns), face) }

  start = @tip()
  heading = @heading()
  if start.height == plateau_height { fail Refusal.already_at_plateau }
  if @pieces.last()?.shape is not some(:length(_)) { fail Refusal.spur_without_length }
  if not (0 <= start.column + columns * heading.step < column_count) { fail Refusal.off_the_face }

  var grounds = List<Ground>()
  for distance in 1..=columns {
    spot = Spot { ..start, column: start.column + distance * heading.step }
    grounds.push(surveyed_ground(face, spot))
  }

  @pieces.push(Piece { start, heading, shape: :spur(columns), grounds })
}

// Returns the gentlest grades that lead straight on from the tip to exactly this spot. The steeper
// ones come first, since the line has to climb as it leaves a spur.
pub fn Line.grades_to(self, target: Spot) -> List<Grade> {
  @check_far_end(target)
  lengths = (target.column - @tip().column) * @heading().step
  if lengths <= 0 { fail Refusal.not_ahead }
  if target.height < @tip().height { fail Refusal.not_climbable }
  rise = target.height - @tip().height
  if rise % feet_per_percent != 0 { fail Refusal.not_climbable }

  percent = rise / feet_per_percent
  if percent > lengths * max_grade { fail Refusal.too_steep }
  var grades = List.filled_by(
    lengths,
    i => Grade(percent / lengths + if i < percent % lengths { 1 } else { 0 }),
  )

  // The line ends where it meets the plateau, so it can't get there early and run on level.
  if target.height == plateau_height and 0 < percent < lengths {
    grades.swap(percent - 1, lengths - 1)
  }

  grades
}

fn Line.lay(edit self, face: Cliff, count: Size, grade: Grade) {
  @check_far_end(@tip_after(count, grade))
  for _ in 0..count { @plan_length(face, grade) }
}

fn Line.aim(edit self, face: Cliff, target: Spot) {
  for grade in @grades_to(target) { @plan_length(face, grade) }
}

// This works on a copy, so that an extension that's refused partway plans nothing.
pub fn Line.extend(edit self, face: Cliff, extension: Extension) {
  claim if (old self).lies_on(face) { @lies_on(face) }
  claim if fails { identical(self, old self) }
  claim @same_progress(old self)

  var draft = copy self
  match extension {
    :lay(count, grade) => draft.lay(face, count, grade)
    :to_spot(spot) => draft.aim(face, spot)
    :to_town(town) => {
      platform = face.platforms.first_where(each => each.town == town)
        else fail Refusal.plateau_without_column
      draft.aim(face, platform.spot)
    }
    :spur(columns) => draft.plan_spur(face, columns)
  }

  self = draft
}

// Drops up to `count` pieces from the end of the plan, but not one that the crew has begun.
pub fn Line.unplan(edit self, count: Size) {
  @pieces.truncate(max(@pieces.size - count, @begun_count()))
}

// How many more wagons the piece at the railhead needs.
pub fn Line.supplies_wanted(self) -> Int {
  require @finished_count < @pieces.size

  @pieces[@finished_count].supplies() - @supplies_on_site
}

// Unloads a train at the railhead. The crew lays the next piece once all of its supplies are there.
// `emptied` is how many of its wagons were unloaded on the way, for earlier pieces.
pub fn Line.unload(edit self, supply_train: Train, emptied: Size = 0) {
  require @finished_count < @pieces.size
  proved require 0 <= supply_train.wagons - emptied <= @supplies_wanted()
  proved require supply_train.route == @finished()
  claim @supplies_received() == (old self).supplies_received() + supply_train.wagons - emptied

  wagons = supply_train.wagons - emptied
  @deliveries = proof_only(@deliveries + [Delivery { site: supply_train.route.size, wagons }])
  @supplies_on_site += wagons
  if @supplies_on_site == @pieces[@finished_count].supplies() {
    @supplies_on_site = 0
    @finished_count += 1
  }
}

// Returns the part of `pieces` that leads from the harbour to the town, if they join it. They can
// join the plateau in any column.
pub fn route_to(pieces: [Piece], face: Cliff, town: Town) -> [Piece]? {
  claim if result is some(route) {
    0 < route.size <= pieces.size and route == pieces[..route.size]
  }

  // Track that passes above or below a town doesn't join it.
  claim if result is some(route) {
    if town == :plateau {
      end_of(route).height == plateau_height
    } else {
      any platform in face.platforms { platform.town == town and platform.spot == end_of(route) }
    }
  }

  claim if result is none {
    every piece in pieces { not face.is_station(town, piece.end()) }
  }

  last = try pieces.find_where(piece => face.is_station(town, piece.end()))
  pieces[..last + 1]
}

// Whether `pieces` join the town, or could be extended to. Switchbacks can gain any height, so all
// that matters is whether the town is high enough: the line has to climb as it leaves each spur.
pub fn can_join(pieces: [Piece], face: Cliff, platform: cliff.Platform) -> Bool {
  if route_to(pieces, face, platform.town) is not none { return true }

  end = end_of(pieces)
  is_on_spur = pieces.last()?.shape is some(:spur(_))
  is_ahead = (platform.spot.column - end.column) * heading_after(pieces).step > 0
  spurs_to_leave = (if is_on_spur { 1 } else { 0 }) + if is_ahead { 0 } else { 1 }
  end.height + spurs_to_leave * feet_per_percent <= platform.spot.height
}
