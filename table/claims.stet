// The terms that the public calls' claims use, and then the claims that compare several calls.

part of placetable

// What's in the table's leaves. `build`, `places` and `nearest` all make their claims about this.
spec fn PlaceTable.spots(self) -> [Spot] { @tiers.whole.spots() }

spec fn Extent.spots_of(self, places: [Place]) -> [Spot] {
  places.map(place => spot_of(place, @west, @south))
}

// The facts about floats that the prover doesn't know, and that are tested instead.
spec fn PlaceTable.has_trusted_floats(self) -> Bool {
  floats_are_spaced() and if @globe is some(globe) { globe.sphere().has_low_gaps() } else { true }
}

// What a call of `nearest` asks. That makes its own Query, so that a slip there can't change this.
spec fn PlaceTable.query(
  self,
  x: Int,
  y: Int,
  count: Size,
  above: Importance?,
  within: Distance?,
) -> Query {
  require 0 <= y - @extent.south < @extent.height, above != Importance.max_value()

  Extent { west, south, width, height } = @extent
  Query {
    surface: match @globe {
      some(globe) => Surface.round(globe.sphere())
      none => Surface.flat(MapSize { width, height })
    },
    west,
    south,
    from: Point { x: (x - west).floor_mod(width), y: y - south },
    count,
    least_importance: if above is some(level) { level + 1 } else { 0 },
    within,
  }
}

// A greatest distance removes the places beyond it, and changes nothing else.
pub proof fn within_only_removes(
  table: PlaceTable,
  x: Int,
  y: Int,
  count: Size,
  above: Importance?,
  limit: Distance,
) {
  require table.has_trusted_floats(), 0 <= y - table.extent.south < table.extent.height
  claim table.nearest(x, y, count, above, limit)
    == table.nearest(x, y, count, above).filter(found => found.squared_distance <= limit * limit)

  if above != Importance.max_value() {
    answers.limit_changes_nothing_else(
      table.query(x, y, count, above, limit),
      table.spots(),
      table.nearest(x, y, count, above),
      table.nearest(x, y, count, above, limit),
    )
  }
}

pub proof fn distance_is_symmetric(globe: Globe, x: Int, y: Int, other_x: Int, other_y: Int) {
  require y.abs() <= 90 * globe.steps_per_degree, other_y.abs() <= 90 * globe.steps_per_degree
  claim globe.distance(x, y, other_x, other_y) == globe.distance(other_x, other_y, x, y)
}

// What `nearest` ranks a globe's places by, and returns, is the distance that a caller can ask for.
pub proof fn answers_use_distance(table: PlaceTable, globe: Globe, x: Int, y: Int, place: Place) {
  spec (west, south) = (table.extent.west, table.extent.south)

  require table.globe == globe, 0 <= y - south < table.extent.height
  require place.x.abs() <= 180 * globe.steps_per_degree,
    place.y.abs() <= 90 * globe.steps_per_degree

  claim table.query(x, y, 1, none, none).squared_distance(place.x - west, place.y - south)
    == globe.distance(x, y, place.x, place.y) * globe.distance(x, y, place.x, place.y)
}

// From any point, a query finds a place at longitude 180 as far away as one at -180.
pub proof fn seam_is_one_meridian(table: PlaceTable, globe: Globe, x: Int, y: Int, place_y: Int) {
  spec (west, south) = (table.extent.west, table.extent.south)
  spec seam = 180 * globe.steps_per_degree

  require table.globe == globe, 0 <= y - south < table.extent.height
  require place_y.abs() <= 90 * globe.steps_per_degree

  claim table.query(x, y, 1, none, none).squared_distance(seam - west, place_y - south)
    == table.query(x, y, 1, none, none).squared_distance(-seam - west, place_y - south)
  claim globe.distance(x, y, seam, place_y) == globe.distance(x, y, -seam, place_y)
}
