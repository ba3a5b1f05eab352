// Finds the places that are nearest to a point, from a compact table and without a server.
//
// This file has the public calls and their claims. The terms that those use are in
// table/claims.stet.

pub module

part table/building, table/claims, table/coordinates

import parallel
import ./core/answers { Query, spot_of }
import ./core/geometry { MapSize, Point }
import ./core/leaf { Record, Spot }
import ./core/sphere { Sphere }
import ./core/surface { Surface }
import ./core/tiers { Tiers }
import ./core/tree { Records, Source, floats_are_spaced }
import ./formats/first_format
import ./formats/frame
import ./formats/second_format { flat_signature, globe_signature }

// A map can be up to 2^32 wide and 2^31 high.
pub type Width = geometry.Width
pub type Height = geometry.Height

// A larger number is more important. It can be a rank from 0 to 5, or a population.
pub type Importance = leaf.Importance

// It has a `name`, an `x`, a `y` and an `importance`, which is 0 if it's left out.
pub type Place = answers.Place

// The map. It has the x in `west..west + width`, and the y in `south..south + height`. One step
// east from its last column is its first.
pub data Extent { west: Int = 0, south: Int = 0, width: Width, height: Height }
  where west <= Int.max_value() - width and south <= Int.max_value() - height

// From 1 to 10,000,000.
pub type StepsPerDegree = sphere.StepsPerDegree

// A sphere of radius 6,371,000 metres. On it x is longitude, from -180 to 180 degrees, and y is
// latitude, from -90 to 90 degrees.
pub data Globe { steps_per_degree: StepsPerDegree }

// It has a `place`, its `distance()` and its `squared_distance`.
pub type Neighbor = answers.Neighbor

// A whole number from 0 up, of metres on a globe and of steps on a flat map.
pub type Distance = answers.Distance

pub data OffMap { x: Int, y: Int }

pub OffMap is Shown {
  fn text(self) -> Text { "({@x}, {@y}) is off the map" }
}

// Only a table that was tampered with, or written by some other program, can be `malformed`.
pub type LoadError = not_a_table | wrong_checksum | malformed

pub LoadError is Shown {
  fn text(self) -> Text {
    match self {
      :not_a_table => "this isn't a place table, or it's in a later format"
      :wrong_checksum => "the place table is damaged or incomplete"
      :malformed => "the place table's contents don't follow its format"
    }
  }
}

// A flat table has no `globe`. A globe's `extent` is once around the whole Earth, so a place at
// longitude 180 is one step past its last column (see core/surface.stet).
pub type PlaceTable {
  pub readonly extent: Extent,
  pub readonly globe: Globe? = none,
  internal readonly tiers: Tiers,
}
  claim @tiers.whole.tree.map_size == @surface().size
  claim if @globe is some(globe) { @extent == globe.extent() }

// Makes a flat table. It fails if a place is off the map, since wrapping it would change the x that
// comes back.
pub fn build(extent: Extent, places: [Place]) -> PlaceTable fails OffMap {
  claim succeeds == places.all(
    place => 0 <= place.x - extent.west < extent.width
      and 0 <= place.y - extent.south < extent.height
  )

  // The table has just these places, each as often as it was given.
  claim if succeeds {
    result.extent == extent
      and result.globe is none
      and result.size() == places.size
      and is_permutation(result.spots(), extent.spots_of(places))
  }

  PlaceTable.flat(extent, pack_places(places, extent.surface(), extent.west, extent.south))
}

// Makes a table whose distances are metres on the ground. Like `build`, it fails if a place is off
// the map. One at longitude 180 is measured like one at -180, but comes back with its own x.
pub fn build_globe(globe: Globe, places: [Place]) -> PlaceTable fails OffMap {
  spec steps = globe.steps_per_degree

  claim succeeds == places.all(
    place => -180 * steps <= place.x <= 180 * steps and -90 * steps <= place.y <= 90 * steps
  )

  claim if succeeds {
    result.globe == globe
      and result.size() == places.size
      and is_permutation(result.spots(), result.extent.spots_of(places))
  }

  extent = globe.extent()
  PlaceTable.round(globe, pack_places(places, globe.surface(), extent.west, extent.south))
}

pub fn PlaceTable.size(self) -> Size { @tiers.whole.tree.size }

// Returns every place, in the table's own order.
pub fn PlaceTable.places(self) -> List<Place> {
  claim never panics
  claim @extent.spots_of(result) == @spots()

  @tiers.whole.tree.places(@tiers.whole.names, @extent.west, @extent.south)
}

// Returns the `count` places nearest to (x, y), or as many as there are, and the nearest first.
// Ties go to the more important place, and then by name. With `above`, only places whose importance
// is greater than that are considered. With `within`, only places at most that far away are.
//
// Any x is wrapped onto the map, but it fails if y is off it.
pub fn PlaceTable.nearest(
  self,
  x: Int,
  y: Int,
  count: Size = 1,
  above: Importance? = none,
  within: Distance? = none,
) -> List<Neighbor> fails OffMap {
  // The exact search calls itself, once for each level of nodes.
  claim never panics except ["deep recursion"]
  claim succeeds == (0 <= y - @extent.south < @extent.height)

  // The answer is what measuring every place would give.
  claim if succeeds and @has_trusted_floats() and above != Importance.max_value() {
    @query(x, y, count, above, within).is_answer(@spots(), result)
  }

  // Whatever that means, it's never too long, out of order, or of a place that's too unimportant or
  // too far away.
  claim if succeeds and @has_trusted_floats() {
    result.size <= count
      and (every at in 1..result.size {
        result[at - 1].squared_distance <= result[at].squared_distance
      })
      and every neighbor in result {
        (if above is some(level) { neighbor.place.importance > level })
          and if within is some(limit) { neighbor.squared_distance <= limit * limit }
      }
  }

  from = @extent.locate(x, y)
  if above == Importance.max_value() { return [] }

  least_importance = if above is some(level) { level + 1 } else { 0 }
  Extent { west, south, .. } = @extent
  query = Query { surface: @surface(), west, south, from, count, least_importance, within }

  tier = @tiers.tier_for(least_importance)
  neighbors = tier.tree.nearest(tier.names, query)
  proof if @has_trusted_floats() {
    // The tier has every place that this query could want.
    tiers.same_answer(query, tier.spots(), @spots(), neighbors)

    // The last claim follows from the one before it.
    answers.answer_is_harmless(query, @spots(), neighbors)
  }

  neighbors
}

// Returns the whole metres between two points, along the great circle. Any x is wrapped, but it
// fails if a y is beyond a pole.
pub fn Globe.distance(self, x: Int, y: Int, other_x: Int, other_y: Int) -> Int fails OffMap {
  spec pole = 90 * @steps_per_degree

  claim never panics
  claim succeeds == (-pole <= y <= pole and -pole <= other_y <= pole)
  claim if succeeds { result >= 0 }

  extent = @extent()
  (from, to) = (extent.locate(x, y), extent.locate(other_x, other_y))
  @sphere().metres(from, u32(to.x), u32(to.y))
}

// Returns the table as bytes for `load`. The same places give the same bytes, in any order.
pub fn PlaceTable.to_bytes(self) -> List<u8> {
  claim result.starts_with(if @globe is none { flat_signature } else { globe_signature })
  claim result.starts_with(globe_signature) == (@globe is not none)

  second_format.write(self)
}

// Checks every record, so that no query on the table can go wrong later. The places stay packed.
// A table in the first format has to be built again, which takes longer.
pub fn load(bytes: [u8]) -> PlaceTable fails LoadError {
  claim if succeeds { frame.has_checksum(bytes) }

  // With the claim on `to_bytes`, a table never loads as the other kind.
  claim if succeeds {
    (result.globe is not none) == bytes.starts_with(globe_signature)
  }

  if not bytes.starts_with(first_format.signature) { return second_format.read(bytes) }

  (extent, records) = first_format.read(bytes)
  PlaceTable.flat(extent, Tiers(extent.surface().size, Records { items: records }))
}
