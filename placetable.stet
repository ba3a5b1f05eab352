// Finds the places that are nearest to a point, from a compact table and without a server.

pub module

import parallel
import ./core/answers { Query, spot_of }
import ./core/geometry { MapSize, Point }
import ./core/leaf { Record, Spot }
import ./core/sphere { Sphere }
import ./core/surface { Surface }
import ./core/tiers { Tiers }
import ./core/tree { Records, Source, floats_are_spaced }
import ./formats/first_format
import ./formats/frame
import ./formats/second_format { flat_signature, globe_signature }

// A map can be up to 2^32 wide and 2^31 high.
pub type Width = geometry.Width
pub type Height = geometry.Height

// A larger number is more important. It can be a rank from 0 to 5, or a population.
pub type Importance = leaf.Importance

// It has a `name`, an `x`, a `y` and an `importance`, which is 0 if it's left out.
pub type Place = answers.Place

// The map. It has the x in `west..west + width`, and the y in `south..south + height`. One step
// east from its last column is its first.
pub data Extent { west: Int = 0, south: Int = 0, width: Width, height: Height }
  where west <= Int.max_value() - width and south <= Int.max_value() - height

// From 1 to 10,000,000.
pub type StepsPerDegree = sphere.StepsPerDegree

// A sphere of radius 6,371,000 metres. On it x is longitude, from -180 to 180 degrees, and y is
// latitude, from -90 to 90 degrees.
pub data Globe { steps_per_degree: StepsPerDegree }

// It has a `place`, its `distance()` and its `squared_distance`.
pub type Neighbor = answers.Neighbor

// A whole number from 0 up, of metres on a globe and of steps on a flat map.
pub type Distance = answers.Distance

pub data OffMap { x: Int, y: Int }

pub OffMap is Shown {
  fn text(self) -> Text { "({@x}, {@y}) is off the map" }
}

// Only a table that was tampered with, or written by some other program, can be `malformed`.
pub type LoadError = not_a_table | wrong_checksum | malformed

pub LoadError is Shown {
  fn text(self) -> Text {
    match self {
      :not_a_table => "this isn't a place table, or it's in a later format"
      :wrong_checksum => "the place table is damaged or incomplete"
      :malformed => "the place table's contents don't follow its format"
    }
  }
}

// A flat table has no `globe`. A globe's `extent` is once around the whole Earth, so a place at
// longitude 180 is one step past its last column.
pub type PlaceTable {
  pub readonly extent: Extent,
  pub readonly globe: Globe? = none,
  internal readonly tiers: Tiers,
}
  claim @tiers.whole.tree.map_size == @surface().size
  claim if @globe is some(globe) { @extent == globe.extent() }

inline fn PlaceTable.surface(self) -> Surface {
  if @globe is some(globe) { globe.surface() } else { @extent.surface() }
}

// What's in the table's leaves. `build`, `places` and `nearest` all make their claims about this.
spec fn PlaceTable.spots(self) -> [Spot] { @tiers.whole.spots() }

spec fn Extent.spots_of(self, places: [Place]) -> [Spot] {
  places.map(place => spot_of(place, @west, @south))
}

// Fails if a place is off the map. Wrapping it would change the x that comes back.
pub fn build(extent: Extent, places: [Place]) -> PlaceTable fails OffMap {
  claim succeeds == places.all(
    place => 0 <= place.x - extent.west < extent.width
      and 0 <= place.y - extent.south < extent.height
  )

  // The table has just these places, each as often as it was given.
  claim if succeeds {
    result.extent == extent
      and result.globe is none
      and result.size() == places.size
      and is_permutation(result.spots(), extent.spots_of(places))
  }

  PlaceTable.flat(extent, pack_places(places, extent.surface(), extent.west, extent.south))
}

// Makes a table whose distances are metres on the ground. Like `build`, it fails if a place is off
// the map. One at longitude 180 is measured like one at -180, but comes back with its own x.
pub fn build_globe(globe: Globe, places: [Place]) -> PlaceTable fails OffMap {
  spec steps = globe.steps_per_degree

  claim succeeds == places.all(
    place => -180 * steps <= place.x <= 180 * steps and -90 * steps <= place.y <= 90 * steps
  )

  claim if succeeds {
    result.globe == globe
      and result.size() == places.size
      and is_permutation(result.spots(), result.extent.spots_of(places))
  }

  extent = globe.extent()
  PlaceTable.round(globe, pack_places(places, globe.surface(), extent.west, extent.south))
}

// Fails with the first place that's off the surface, whose corner is at (`west`, `south`).
fn pack_places(places: [Place], surface: Surface, west: Int, south: Int) -> Tiers fails OffMap {
  proved require west + surface.size.width <= Int.max_value()
  proved require south + surface.size.height <= Int.max_value()
  claim succeeds == places.all(place => surface.has(place.x - west, place.y - south))
  claim if succeeds {
    result.whole.tree.map_size == surface.size
      and result.whole.tree.size == places.size
      and is_permutation(result.whole.spots(), places.map(place => spot_of(place, west, south)))
  }

  size = surface.size
  extent = Extent { west, south, width: size.width, height: size.height }
  if parallel.find_where(places, place => extent.point_at(place.x, place.y) is none)
      is some(index) {
    fail OffMap { x: places[index].x, y: places[index].y }
  }

  Tiers(size, PlacesOnMap { extent, places })
}

type PlacesOnMap { extent: Extent, places: [Place] }
  claim every place in @places {
    0 <= place.x - @extent.west < @extent.width and 0 <= place.y - @extent.south < @extent.height
  }

PlacesOnMap is Source {
  spec fn spots(self) -> [Spot] { @extent.spots_of(@places) }

  inline fn size(self) -> Size { @places.size }

  inline fn record(self, index: Size) -> Record {
    place = @places[index]
    point = Point { x: place.x - @extent.west, y: place.y - @extent.south }
    Record { point, importance: place.importance, name: place.name }
  }
}

pub fn PlaceTable.size(self) -> Size { @tiers.whole.tree.size }

// Returns every place, in the table's own order.
pub fn PlaceTable.places(self) -> List<Place> {
  claim never panics
  claim @extent.spots_of(result) == @spots()

  @tiers.whole.tree.places(@tiers.whole.names, @extent.west, @extent.south)
}

// Returns the `count` places nearest to (x, y), or as many as there are, and the nearest first.
// Ties go to the more important place, and then by name. With `above`, only places whose importance
// is greater than that are considered. With `within`, only places at most that far away are.
//
// Any x is wrapped onto the map, but it fails if y is off it.
pub fn PlaceTable.nearest(
  self,
  x: Int,
  y: Int,
  count: Size = 1,
  above: Importance? = none,
  within: Distance? = none,
) -> List<Neighbor> fails OffMap {
  // The exact search calls itself, once for each level of nodes.
  claim never panics except ["deep recursion"]
  claim succeeds == (0 <= y - @extent.south < @extent.height)

  // The answer is what measuring every place would give.
  claim if succeeds and @has_trusted_floats() and above != Importance.max_value() {
    @query(x, y, count, above, within).is_answer(@spots(), result)
  }

  // Whatever that means, it's never too long, out of order, or of a place that's too unimportant or
  // too far away.
  claim if succeeds and @has_trusted_floats() {
    result.size <= count
      and (every at in 1..result.size {
        result[at - 1].squared_distance <= result[at].squared_distance
      })
      and every neighbor in result {
        (if above is some(level) { neighbor.place.importance > level })
          and if within is some(limit) { neighbor.squared_distance <= limit * limit }
      }
  }

  from = @extent.locate(x, y)
  if above == Importance.max_value() { return [] }

  least_importance = if above is some(level) { level + 1 } else { 0 }
  Extent { west, south, .. } = @extent
  query = Query { surface: @surface(), west, south, from, count, least_importance, within }

  tier = @tiers.tier_for(least_importance)
  neighbors = tier.tree.nearest(tier.names, query)
  proof if @has_trusted_floats() {
    // The tier has every place that this query could want.
    tiers.same_answer(query, tier.spots(), @spots(), neighbors)
    answers.answer_is_harmless(query, @spots(), neighbors)
  }

  neighbors
}

// A greatest distance removes the places beyond it, and changes nothing else.
pub proof fn within_only_removes(
  table: PlaceTable,
  x: Int,
  y: Int,
  count: Size,
  above: Importance?,
  limit: Distance,
) {
  require table.has_trusted_floats(), 0 <= y - table.extent.south < table.extent.height
  claim table.nearest(x, y, count, above, limit)
    == table.nearest(x, y, count, above).filter(found => found.squared_distance <= limit * limit)

  if above != Importance.max_value() {
    answers.limit_changes_nothing_else(
      table.query(x, y, count, above, limit),
      table.spots(),
      table.nearest(x, y, count, above),
      table.nearest(x, y, count, above, limit),
    )
  }
}

// The facts about floats that the prover doesn't know, and that are tested instead.
spec fn PlaceTable.has_trusted_floats(self) -> Bool {
  floats_are_spaced() and if @globe is some(globe) { globe.sphere().has_low_gaps() } else { true }
}

spec fn PlaceTable.query(
  self,
  x: Int,
  y: Int,
  count: Size,
  above: Importance?,
  within: Distance?,
) -> Query {
  require 0 <= y - @extent.south < @extent.height, above != Importance.max_value()

  Extent { west, south, width, height } = @extent
  Query {
    surface: match @globe {
      some(globe) => Surface.round(globe.sphere())
      none => Surface.flat(MapSize { width, height })
    },
    west,
    south,
    from: Point { x: (x - west).floor_mod(width), y: y - south },
    count,
    least_importance: if above is some(level) { level + 1 } else { 0 },
    within,
  }
}

// Returns the whole metres between two points, along the great circle. Any x is wrapped, but it
// fails if a y is beyond a pole.
pub fn Globe.distance(self, x: Int, y: Int, other_x: Int, other_y: Int) -> Int fails OffMap {
  spec pole = 90 * @steps_per_degree

  claim never panics
  claim succeeds == (-pole <= y <= pole and -pole <= other_y <= pole)
  claim if succeeds { result >= 0 }

  extent = @extent()
  (from, to) = (extent.locate(x, y), extent.locate(other_x, other_y))
  @sphere().metres(from, u32(to.x), u32(to.y))
}

pub proof fn distance_is_symmetric(globe: Globe, x: Int, y: Int, other_x: Int, other_y: Int) {
  require y.abs() <= 90 * globe.steps_per_degree, other_y.abs() <= 90 * globe.steps_per_degree
  claim globe.distance(x, y, other_x, other_y) == globe.distance(other_x, other_y, x, y)
}

// What `nearest` ranks a globe's places by, and returns, is the distance that a caller can ask for.
pub proof fn answers_use_distance(table: PlaceTable, globe: Globe, x: Int, y: Int, place: Place) {
  spec (west, south) = (table.extent.west, table.extent.south)

  require table.globe == globe, 0 <= y - south < table.extent.height
  require place.x.abs() <= 180 * globe.steps_per_degree,
    place.y.abs() <= 90 * globe.steps_per_degree

  claim table.query(x, y, 1, none, none).squared_distance(place.x - west, place.y - south)
    == globe.distance(x, y, place.x, place.y) * globe.distance(x, y, place.x, place.y)
}

// From any point, a query finds a place at longitude 180 as far away as one at -180.
pub proof fn seam_is_one_meridian(table: PlaceTable, globe: Globe, x: Int, y: Int, place_y: Int) {
  spec (west, south) = (table.extent.west, table.extent.south)
  spec seam = 180 * globe.steps_per_degree

  require table.globe == globe, 0 <= y - south < table.extent.height
  require place_y.abs() <= 90 * globe.steps_per_degree

  claim table.query(x, y, 1, none, none).squared_distance(seam - west, place_y - south)
    == table.query(x, y, 1, none, none).squared_distance(-seam - west, place_y - south)
  claim globe.distance(x, y, seam, place_y) == globe.distance(x, y, -seam, place_y)
}

// Returns the table as bytes for `load`. The same places give the same bytes, in any order.
pub fn PlaceTable.to_bytes(self) -> List<u8> {
  claim result.starts_with(if @globe is none { flat_signature } else { globe_signature })
  claim result.starts_with(globe_signature) == (@globe is not none)

  second_format.write(self)
}

// Checks every record, so that no query on the table can go wrong later. The places stay packed.
// A table in the first format has to be built again, which takes longer.
pub fn load(bytes: [u8]) -> PlaceTable fails LoadError {
  claim if succeeds { frame.has_checksum(bytes) }

  // With the claim on `to_bytes`, a table never loads as the other kind.
  claim if succeeds {
    (result.globe is not none) == bytes.starts_with(globe_signature)
  }

  if not bytes.starts_with(first_format.signature) { return second_format.read(bytes) }

  (extent, records) = first_format.read(bytes)
  PlaceTable.flat(extent, Tiers(extent.surface().size, Records { items: records }))
}

internal fn PlaceTable.flat(extent: Extent, take tiers: Tiers) -> PlaceTable {
  proved require tiers.whole.tree.map_size == extent.surface().size

  PlaceTable { extent, tiers }
}

internal fn PlaceTable.round(globe: Globe, take tiers: Tiers) -> PlaceTable {
  proved require tiers.whole.tree.map_size == globe.surface().size

  PlaceTable { extent: globe.extent(), globe, tiers }
}

fn Globe.sphere(self) -> Sphere { Sphere { steps_per_degree: @steps_per_degree } }

// The extra row is for the North Pole.
fn Globe.extent(self) -> Extent {
  steps = @steps_per_degree
  Extent { west: -180 * steps, south: -90 * steps, width: 360 * steps, height: 180 * steps + 1 }
}

internal inline fn Globe.surface(self) -> Surface { Surface.round(@sphere()) }

internal inline fn Extent.surface(self) -> Surface {
  Surface.flat(MapSize { width: @width, height: @height })
}

// Returns the point that a query means by (x, y).
inline fn Extent.locate(self, x: Int, y: Int) -> Point fails OffMap {
  @point_at(@wrapped(x), y) else fail OffMap { x, y }
}

// Counts from the map's southwest corner, or returns none if the point is off the map.
fn Extent.point_at(self, x: Int, y: Int) -> Point? {
  claim never panics
  claim (result is not none) == (0 <= x - @west < @width and 0 <= y - @south < @height)
  claim if result is some(point) { @west + point.x == x and @south + point.y == y }

  if not (@west <= x < @west + @width and @south <= y < @south + @height) { return none }
  Point { x: x - @west, y: y - @south }
}

// Moves x onto the map, by whole turns around it.
fn Extent.wrapped(self, x: Int) -> Int {
  claim never panics
  claim 0 <= result - @west < @width and (x - result) % @width == 0
  claim result - @west == (x - @west).floor_mod(@width)

  if @west <= x < @west + @width { return x }  // This saves most queries a wide division.
  @west + Int((i128(x) - @west).floor_mod(@width))
}
