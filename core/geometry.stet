// Points, boxes and exact distances on a map that wraps from east to west.
//
// Coordinates here count from the map's southwest corner. Distances are always squared, which keeps
// them whole numbers and puts them in the same order.

must not panic

// These are the largest powers of two for which a squared distance fits in an Int. The width can be
// twice the height, since no two points are more than half the width apart.
pub const max_width = 1 << 32
pub const max_height = 1 << 31

pub type Width = Int where 1 <= it <= max_width
pub type Height = Int where 1 <= it <= max_height
pub type X = Int where 0 <= it < max_width
pub type Y = Int where 0 <= it < max_height

pub data MapSize { width: Width, height: Height }

pub data Point { x: X, y: Y }

// A box includes all four of its edges, and never crosses the seam.
pub data Rect { west: X, east: X, south: Y, north: Y } where west <= east and south <= north

pub fn Rect.has(self, point: Point) -> Bool {
  @west <= point.x <= @east and @south <= point.y <= @north
}

// Returns the smallest box that has every item's point, or the map's corner if there are no items.
pub inline fn enclosing<T: Any>(items: [T], point_of: fn(T) -> Point) -> Rect {
  claim every item in items { result.has(point_of(item)) }

  var west = u32.max_value(), east: u32 = 0, south = u32.max_value(), north: u32 = 0
  for at, item in items {
    invariant every done in 0..at {
      west <= point_of(items[done]).x <= east and south <= point_of(items[done]).y <= north
    }

    point = point_of(item)
    (west, east) = (min(west, u32(point.x)), max(east, u32(point.x)))
    (south, north) = (min(south, u32(point.y)), max(north, u32(point.y)))
  }

  Rect { west: min(west, east), east, south: min(south, north), north }
}

pub fn Rect.offset_of(self, point: Point) -> Point {
  require @has(point)

  // Counting from the corner never moves a place.
  claim @west + result.x == point.x and @south + result.y == point.y

  Point { x: point.x - @west, y: point.y - @south }
}

// Whether the box is to be cut by a line from north to south. Cutting the longer side keeps boxes
// close to square, and needs no record of which side was cut.
pub fn Rect.is_wide(self) -> Bool { @east - @west >= @north - @south }

// The squared length of a straight line that doesn't wrap.
spec fn squared_line(x: Int, y: Int, to: Point) -> Int {
  (x - to.x) * (x - to.x) + (y - to.y) * (y - to.y)
}

// The shortest of the direct line and the lines across the seam, one in each direction.
pub spec fn exact_squared_distance(from: Point, x: Int, y: Int, width: Int) -> Int {
  opaque

  claim result >= 0

  min(
    squared_line(x, y, from),
    min(squared_line(x - width, y, from), squared_line(x + width, y, from)),
  )
}

pub fn squared_distance(a: Point, b: Point, width: Width) -> Int {
  require a.x < width, b.x < width

  // It's the shortest of the direct line and the lines across the seam, one in each direction.
  claim result == min(
    squared_line(a.x, a.y, b),
    min(squared_line(a.x - width, a.y, b), squared_line(a.x + width, a.y, b)),
  )

  claim result == exact_squared_distance(a, b.x, b.y, width) and result < Int.max_value()

  direct = (a.x - b.x).abs()
  squared_length(min(direct, width - direct), (a.y - b.y).abs())
}

// Returns the squared distance from a point to the nearest part of the box.
pub fn Rect.squared_gap(self, from: Point, width: Width) -> Int {
  require from.x < width, @east < width

  // So a box that's skipped as too far away holds nothing nearer.
  claim every point: Point {
    if @has(point) { result <= squared_distance(from, point, width) }
  }

  claim result < Int.max_value()

  direct = max(max(@west - from.x, from.x - @east), 0)
  around = width - (@east - @west) - direct
  squared_length(min(direct, around), max(max(@south - from.y, from.y - @north), 0))
}

fn squared_length(across: Int, up: Y) -> Int {
  require 0 <= across <= max_width / 2

  across * across + up * up
}

// How far apart two columns are, the shorter way around.
pub spec fn columns_apart(a: Int, b: Int, width: Int) -> Int {
  min((a - b).abs(), width - (a - b).abs())
}

pub proof fn distance_has_sides(from: Point, x: Int, y: Int, width: Width) {
  spec (across, up) = (columns_apart(from.x, x, width), (y - from.y).abs())

  require from.x < width, 0 <= x < width, 0 <= y < max_height

  claim exact_squared_distance(from, x, y, width) == across * across + up * up

  prove squared_distance(from, Point { x, y }, width) == across * across + up * up
}
