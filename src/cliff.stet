// The cliff face as seen from the sea: its ground, its towns, and how much of it has been surveyed.
import random

pub const column_count = 21
pub const plateau_height = 1200  // All heights are in feet above the harbour.
pub const row_height = 50
pub const row_count = plateau_height / row_height

// The face is surveyed in slopes, which are numbered from the bottom left, three to a tier.
pub const slope_columns = 7
pub const slope_rows = 6
const slopes_across = column_count / slope_columns
const tier_count = row_count / slope_rows
pub const slope_count = slopes_across * tier_count

pub type Slope = Int where 1 <= it <= slope_count

pub data Spot { column: Int, height: Int }

pub const harbour = Spot { column: 1, height: 0 }

// The price in pounds and the wagons of supplies are for one column of track.
pub table Ground | price: Size | supplies: Size | work: Str {
  meadow         | 20          | 10             | "track"
  scree          | 40          | 16             | "embankment"
  ravine         | 100         | 30             | "trestle"
  crag           | 160         | 24             | "cutting"
}

// Each season a town offers `demand` wagons of freight, and pays `rate` pounds for each.
pub table Town | title: Str | demand: Size | rate: Size {
  sawmill      | "Sawmill"  | 16           | 9
  quarry       | "Quarry"   | 16           | 13
  mine         | "Mine"     | 16           | 17
  plateau      | "Plateau"  | 180          | 10
}

pub data Platform { town: Town, spot: Spot }

pub type Cliff {
  rows: List<List<Ground>>,
  pub readonly platforms: List<Platform>,
  surveyed: List<Slope> = [1],
}

pub fn column_letter(column: Int) -> Char { Char(u8(Int('A') + column)) }

pub fn Spot.label(self) -> Text { "{column_letter(@column)} {@height} ft" }

// The plateau is above every slope, so this returns none for it.
pub fn Spot.slope(self) -> Slope? {
  Slope.of(@height / (slope_rows * row_height) * slopes_across + @column / slope_columns + 1)
}

// The same number always gives the same cliff.
pub fn Cliff.new(number: Int) -> Cliff {
  var rng = random.new(number)
  var rows = List.filled(row_count, List.filled(column_count, Ground.meadow))
  for tier in 0..tier_count {
    for _ in 0..2 { add_band(edit rows, edit rng, tier, :scree, width: 3) }
    add_band(edit rows, edit rng, tier, :ravine, width: 1)

    // The tiers above the foothills have two buttresses each, to hem the line in.
    for _ in 0..(if tier == 0 { 1 } else { 2 }) {
      add_band(edit rows, edit rng, tier, :crag, width: 2)
    }
  }

  platforms: List<Platform> = [
    Platform { town: :sawmill, spot: pick_spot(edit rng, 7, 9, lowest: 120) },
    Platform { town: :quarry, spot: pick_spot(edit rng, 4, 16, lowest: 460) },
    Platform { town: :mine, spot: pick_spot(edit rng, 4, 16, lowest: 780) },
  ]

  for spot in platforms.map(platform => platform.spot) + [harbour] {
    rows[spot.height / row_height][spot.column] = :meadow
  }

  Cliff { rows, platforms }
}

fn pick_spot(edit rng: random.Rng, first_column: Int, last_column: Int, lowest: Int) -> Spot {
  column = rng.between(first_column, last_column)
  Spot { column, height: lowest + 10 * rng.below(7) }
}

// Adds a band of ground that wanders up through a tier. It keeps clear of the harbour.
fn add_band(
  edit rows: List<List<Ground>>,
  edit rng: random.Rng,
  tier: Int,
  ground: Ground,
  width: Int,
) {
  leftmost = if tier == 0 { 4 } else { 0 }
  rightmost = column_count - width
  var left = rng.between(leftmost, rightmost)
  for row in tier * slope_rows..(tier + 1) * slope_rows {
    for column in left..left + width { rows[row][column] = ground }
    left = (left + rng.between(-1, 1)).clamp(leftmost, rightmost)
  }
}

// Whether a survey has shown this ground there. The plateau is all meadow, and needs no survey.
pub spec fn Cliff.shows(self, ground: Ground, column: Int, height: Int) -> Bool {
  if height == plateau_height { return ground is :meadow }
  tier = height / (slope_rows * row_height)
  (any slope in @surveyed { slope == tier * slopes_across + column / slope_columns + 1 })
    and @rows.get(height / row_height) is some(row)
    and row.get(column) == ground
}

// Returns none until the spot's slope has been surveyed.
pub fn Cliff.ground_at(self, spot: Spot) -> Ground? {
  claim if 0 <= spot.column < column_count and 0 <= spot.height <= plateau_height {
    every ground: Ground {
      (result == ground) == @shows(ground, spot.column, spot.height)
    }
  }

  slope = spot.slope() else return :meadow
  if @is_surveyed(slope) { @rows[spot.height / row_height][spot.column] } else { none }
}

pub fn Cliff.is_surveyed(self, slope: Slope) -> Bool { @surveyed.has(slope) }

pub fn Cliff.survey(edit self, slope: Slope) { @surveyed.push_unique(slope) }

// Whether track that ends at this spot joins the town.
pub fn Cliff.is_station(self, town: Town, spot: Spot) -> Bool {
  if town is :plateau {
    spot.height == plateau_height
  } else {
    @platforms.has(Platform { town, spot })
  }
}
