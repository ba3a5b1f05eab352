// The plain version of a query, which all of the tests compare answers with. It must share no code
// with the search. It isn't a .tests file, so that a program can import it too.

import placetable { Extent, Globe, Neighbor, OffMap, Place }

// A flat map or a globe.
pub trait Ground {
  // From (x, y) to each of the places.
  squared_distances(self, places: [Place], x: Int, y: Int) -> List<Int> fails OffMap
}

pub Extent is Ground {
  fn squared_distances(self, places: [Place], x: Int, y: Int) -> List<Int> fails OffMap {
    column = x.floor_mod(@width)
    places.map(place => {
      direct = (place.x.floor_mod(@width) - column).abs()
      (across, up) = (min(direct, @width - direct), place.y - y)
      across * across + up * up
    })
  }
}

// It asks the package for each distance. tests/distance.tests checks those.
pub Globe is Ground {
  fn squared_distances(self, places: [Place], x: Int, y: Int) -> List<Int> fails OffMap {
    places.map(place => @distance(x, y, place.x, place.y).pow(2))
  }
}

// Returns what `nearest` should. It keeps only the best so far, since sorting a million places for
// each query would be too slow.
pub fn measure_all<G: Ground>(
  ground: G,
  places: [Place],
  x: Int,
  y: Int,
  count: Size,
  above: u32? = none,
  within: Int? = none,
) -> List<Neighbor> {
  var best = List<Neighbor>()
  for index, squared_distance in ground.squared_distances(places, x, y) {
    place = places[index]
    if above is some(level) and place.importance <= level { continue }

    var at = best.size
    while at > 0 and comes_before(squared_distance, place, best[at - 1]) { at -= 1 }
    if at < count {
      best.insert(at, Neighbor { place, squared_distance })
      best.truncate(count)
    }
  }

  if within is some(limit) {
    best.retain(neighbor => neighbor.squared_distance <= i128(limit) * limit)
  }

  best
}

fn comes_before(squared_distance: Int, place: Place, other: Neighbor) -> Bool {
  rank(squared_distance, place) < rank(other.squared_distance, other.place)
}

// The nearer place comes first, then the more important, and then they go by name, x and y.
fn rank(squared_distance: Int, place: Place) -> (Int, Int, Str, Int, Int) {
  (squared_distance, -Int(place.importance), place.name[..], place.x, place.y)
}

// The great circle in metres, unrounded. It's the angle between two vectors from the centre.
pub fn true_distance(globe: Globe, a: (Int, Int), b: (Int, Int)) -> F64 {
  ((ax, ay, az), (bx, by, bz)) = (unit_vector(globe, a), unit_vector(globe, b))
  cross = (ay * bz - az * by).hypot(az * bx - ax * bz).hypot(ax * by - ay * bx)
  6_371_000.0 * cross.atan2(ax * bx + ay * by + az * bz)
}

fn unit_vector(globe: Globe, point: (Int, Int)) -> (F64, F64, F64) {
  longitude = (F64(point.0) / F64(globe.steps_per_degree)).to_radians()
  latitude = (F64(point.1) / F64(globe.steps_per_degree)).to_radians()
  (latitude.cos() * longitude.cos(), latitude.cos() * longitude.sin(), latitude.sin())
}
