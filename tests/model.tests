// The plain version: measure the distance to every place, and sort. It shares no code with the
// package.

import placetable { Extent, Globe, Neighbor, Place }

pub fn measure_all(
  extent: Extent,
  places: [Place],
  x: Int,
  y: Int,
  count: Size,
  above: u32?,
  within: Int? = none,
) -> List<Neighbor> {
  var neighbors = List<Neighbor>()
  for place in places {
    if above is some(level) and place.importance <= level { continue }
    eastward = (i128(place.x) - x).floor_mod(extent.width)
    westward = (i128(x) - place.x).floor_mod(extent.width)
    across = min(eastward, westward)
    up = i128(place.y) - y
    neighbors.push(Neighbor { place, squared_distance: Int(across * across + up * up) })
  }

  neighbors.sort_by(
    n => (n.squared_distance, -Int(n.place.importance), n.place.name[..], n.place.x, n.place.y)
  )
  neighbors.truncate(count)
  if within is some(limit) {
    neighbors.retain(n => n.squared_distance <= i128(limit) * limit)
  }

  neighbors
}

// On a globe, it asks the package for each distance. tests/distance.tests checks those.
pub fn ask_all(
  globe: Globe,
  places: [Place],
  x: Int,
  y: Int,
  count: Size,
  above: u32? = none,
  within: Int? = none,
) -> List<(Int, Place)> {
  var found = List<(Int, Place)>()
  for place in places {
    if above is some(level) and place.importance <= level { continue }
    found.push((globe.distance(x, y, place.x, place.y), place))
  }

  found.sort_by(((metres, p)) => (metres, -Int(p.importance), p.name[..], p.x, p.y))
  found.truncate(count)
  if within is some(limit) { found.retain(((metres, _)) => metres <= limit) }
  found
}

// Puts an answer in the form that `ask_all` returns.
pub fn with_metres(neighbors: [Neighbor]) -> List<(Int, Place)> {
  neighbors.map(neighbor => (neighbor.distance(), neighbor.place))
}

// The great circle in metres, unrounded. It's the angle between two vectors from the centre.
pub fn true_distance(globe: Globe, a: (Int, Int), b: (Int, Int)) -> F64 {
  ((ax, ay, az), (bx, by, bz)) = (unit_vector(globe, a), unit_vector(globe, b))
  cross = (ay * bz - az * by).hypot(az * bx - ax * bz).hypot(ax * by - ay * bx)
  6_371_000.0 * cross.atan2(ax * bx + ay * by + az * bz)
}

fn unit_vector(globe: Globe, point: (Int, Int)) -> (F64, F64, F64) {
  longitude = (F64(point.0) / F64(globe.steps_per_degree)).to_radians()
  latitude = (F64(point.1) / F64(globe.steps_per_degree)).to_radians()
  (latitude.cos() * longitude.cos(), latitude.cos() * longitude.sin(), latitude.sin())
}
