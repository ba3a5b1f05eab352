// Turns a caller's maps and coordinates into the search's surfaces and points, which
// core/surface.stet explains.

part of placetable

inline fn PlaceTable.surface(self) -> Surface {
  claim never panics

  if @globe is some(globe) { globe.surface() } else { @extent.surface() }
}

fn Globe.sphere(self) -> Sphere { Sphere { steps_per_degree: @steps_per_degree } }

// The extra row is for the North Pole.
fn Globe.extent(self) -> Extent {
  steps = @steps_per_degree
  Extent { west: -180 * steps, south: -90 * steps, width: 360 * steps, height: 180 * steps + 1 }
}

internal inline fn Globe.surface(self) -> Surface { Surface.round(@sphere()) }

internal inline fn Extent.surface(self) -> Surface {
  Surface.flat(MapSize { width: @width, height: @height })
}

// Returns the point that a query means by (x, y).
inline fn Extent.locate(self, x: Int, y: Int) -> Point fails OffMap {
  @point_at(@wrapped(x), y) else fail OffMap { x, y }
}

// Counts from the map's southwest corner, or returns none if the point is off the map.
fn Extent.point_at(self, x: Int, y: Int) -> Point? {
  claim never panics
  claim (result is not none) == (0 <= x - @west < @width and 0 <= y - @south < @height)
  claim if result is some(point) { @west + point.x == x and @south + point.y == y }

  if not (@west <= x < @west + @width and @south <= y < @south + @height) { return none }
  Point { x: x - @west, y: y - @south }
}

// Moves x onto the map, by whole turns around it.
fn Extent.wrapped(self, x: Int) -> Int {
  claim never panics
  claim 0 <= result - @west < @width and (x - result) % @width == 0
  claim result - @west == (x - @west).floor_mod(@width)

  if @west <= x < @west + @width { return x }  // This saves most queries a wide division.
  @west + Int((i128(x) - @west).floor_mod(@width))
}
