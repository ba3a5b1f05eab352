// What a table's places lie on: a flat map that wraps from east to west, or a globe.
//
// A point counts from the surface's southwest corner. On a flat map, places and queries have the
// same columns, and one step east from the last is the first.
//
// A globe has a row for each latitude from pole to pole, and a column for each longitude from -180
// to 180, with both ends included. That's one column more than a turn. The extra one is measured
// just as the first is, and is only there so that a place at longitude 180 keeps its x. A query's x
// wraps by a turn, so it never lands there, and the `extent` that callers see leaves it out.
//
// Both kinds give the search squared distances. On a flat map the square is exact, and on a globe
// it's the square of the whole metres.

import ./geometry { MapSize, Point, Width }
import ./sphere { Sphere }

// `size` is the columns and rows that a place can be in. A flat map has no `sphere`.
pub type Surface { pub readonly size: MapSize, pub readonly sphere: Sphere? }
  claim if @sphere is some(sphere) {
    @size.width == 2 * sphere.half_turn() + 1 and @size.height == sphere.half_turn() + 1
  }

pub inline fn Surface.flat(size: MapSize) -> Surface { Surface { size, sphere: none } }

pub inline fn Surface.round(sphere: Sphere) -> Surface {
  claim never panics

  size = MapSize { width: 2 * sphere.half_turn() + 1, height: sphere.half_turn() + 1 }
  Surface { size, sphere }
}

pub spec fn Surface.has(self, x: Int, y: Int) -> Bool {
  0 <= x < @size.width and 0 <= y < @size.height
}

// What `squared_distance` should return, for claims.
pub spec fn Surface.exact_squared_distance(self, from: Point, x: Int, y: Int) -> Int {
  if @sphere is some(sphere) { return sphere.squared_metres(from, x, y) }
  geometry.exact_squared_distance(from, x, y, @size.width)
}

pub fn Surface.squared_distance(self, from: Point, to: Point) -> Int {
  proved require @has(from.x, from.y), @has(to.x, to.y)
  claim never panics
  claim result == @exact_squared_distance(from, to.x, to.y)

  sphere = @sphere else return geometry.squared_distance(from, to, @size.width)
  metres = sphere.metres(from, u32(to.x), u32(to.y))
  metres * metres
}

// No point in a box is nearer than its gap. That's proved of a flat map, and tested of a globe.
pub spec fn Surface.has_low_gaps(self) -> Bool {
  if @sphere is some(sphere) { sphere.has_low_gaps() } else { true }
}
