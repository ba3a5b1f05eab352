// Distances on a globe, in whole metres along the great circle.
//
// Coordinates count from longitude -180 and the South Pole. Angles stay in whole steps for as long
// as they can, so that the seam, the poles and the order of two points can't change a rounding.
//
// An x can be a whole turn, which is longitude 180, and is measured just as 0 is.

import math { pi }
import ./geometry { Point, Rect }

pub type StepsPerDegree = Int where 1 <= it <= 10_000_000

const radius = 6_371_000.0

// Half of the way around, rounded.
const max_metres = 20_015_087

pub type Metres = Int where 0 <= it <= max_metres

pub data Sphere { steps_per_degree: StepsPerDegree }

// The steps in 180 degrees.
pub inline fn Sphere.half_turn(self) -> Int { 180 * @steps_per_degree }

pub inline fn Sphere.metres(self, from: Point, x: u32, y: u32) -> Metres {
  claim never panics

  direct = (from.x - x).abs()
  across = min(direct, 2 * @half_turn() - direct)
  whole_metres(@unrounded(across, min(from.y, y), max(from.y, y)))
}

// The square of `metres`, for claims.
pub spec fn Sphere.squared_metres(self, from: Point, x: Int, y: Int) -> Int {
  opaque

  claim 0 <= result < Int.max_value()

  if not (0 <= x < geometry.max_width and 0 <= y < geometry.max_height) { return 0 }
  @metres(from, u32(x), u32(y)) * @metres(from, u32(x), u32(y))
}

// The haversine formula alone is centimetres out for points that are nearly opposite. So this also
// applies it to one point and the other's opposite, and takes the angle from both results.
inline fn Sphere.unrounded(self, across: Int, south: Int, north: Int) -> F64 {
  radii = @parallel_radius(south) * @parallel_radius(north)
  near = @haversine(north - south) + radii * @haversine(across)
  far = @haversine(north + south - @half_turn()) + radii * @haversine(@half_turn() - across)
  2.0 * radius * near.sqrt().atan2(far.sqrt())
}

// Rounding errors come to under a micrometre, so taking this off keeps a gap from being too large.
const margin = 0.001

// Returns the distance from a point to the nearest part of the box, or rarely a metre less.
//
// That part is on the box's nearest meridian, but usually not due east or west.
pub inline fn Sphere.gap(
  self,
  west: u32,
  east: u32,
  south: u32,
  north: u32,
  from: Point,
) -> Metres {
  claim never panics

  direct = max(max(west - from.x, from.x - east), 0)
  across = min(direct, 2 * @half_turn() - (Int(east) - west) - direct)

  // The point as a vector. The first two parts are in that meridian's plane.
  outward = @parallel_radius(from.y) * @half_sine(@half_turn() - 2 * across)
  upward = @half_sine(2 * from.y - @half_turn())
  aside = @parallel_radius(from.y) * @half_sine(2 * min(across, @half_turn() - across))

  middle = @seen_from(Int(south) + north, outward, upward)
  is_north = middle.northward > 0.0
  corner = @seen_from(2 * Int(if is_north { north } else { south }), outward, upward)
  beyond = if is_north { corner.northward } else { -corner.northward }

  // The nearest part is that corner, unless the point is alongside the box's edge.
  is_alongside = (beyond <= 0.0) & (middle.overhead >= 0.0)
  cosine = if is_alongside { (outward * outward + upward * upward).sqrt() } else { corner.overhead }
  sine = (aside * aside + if is_alongside { 0.0 } else { beyond * beyond }).sqrt()
  whole_metres(radius * sine.atan2(cosine) - margin)
}

pub spec fn Sphere.has(self, x: Int, y: Int) -> Bool {
  0 <= x <= 2 * @half_turn() and 0 <= y <= @half_turn()
}

// No point in a box is nearer than its gap. The prover can't follow the trigonometry, so claims
// about a globe's answers have this as a condition. sphere.tests tries it.
pub spec fn Sphere.has_low_gaps(self) -> Bool {
  opaque

  every from: Point {
    every rect: Rect {
      every point: Point {
        if @has(from.x, from.y) and @has(rect.east, rect.north) and rect.has(point) {
          @gap(u32(rect.west), u32(rect.east), u32(rect.south), u32(rect.north), from)
            <= @metres(from, u32(point.x), u32(point.y))
        }
      }
    }
  }
}

// A vector in a meridian's plane, as it looks to someone who stands on that meridian.
type View { overhead: F64, northward: F64 }

// They stand halfway from the South Pole to `twice_y`.
inline fn Sphere.seen_from(self, twice_y: Int, outward: F64, upward: F64) -> View {
  sine = @half_sine(twice_y - @half_turn())
  cosine = @half_sine(min(twice_y, 2 * @half_turn() - twice_y))
  View { overhead: outward * cosine + upward * sine, northward: upward * cosine - outward * sine }
}

// The latitude's cosine. It's exactly 0 at a pole, so that x makes no difference there.
inline fn Sphere.parallel_radius(self, y: Int) -> F64 { @half_sine(2 * min(y, @half_turn() - y)) }

inline fn Sphere.haversine(self, steps: Int) -> F64 {
  sine = @half_sine(steps)
  sine * sine
}

// The sine of half of an angle, which is at most 180 degrees either way.
inline fn Sphere.half_sine(self, steps: Int) -> F64 {
  small_sine(F64(steps) * (pi / F64(2 * @half_turn())))
}

// Taylor's series up to the 19th power, which is within 1e-15 for up to a right angle either way.
// `sin` would spend most of a query's time on being ready for larger angles.
inline fn small_sine(angle: F64) -> F64 {
  square = angle * angle
  var sum = 1.0
  for term in reverse 1..10 {
    sum = 1.0 - sum * (square * (1.0 / F64(2 * term * (2 * term + 1))))
  }

  angle * sum
}

// No distance is out of this range, so nothing is really clamped.
inline fn whole_metres(metres: F64) -> Metres { metres.round().to_int_clamped(0, max_metres) }
