// A query, what comes back, and what it takes for that to be right.

part proofs/answers

import ./geometry { Point }
import ./leaf { Importance, Spot }
import ./surface { Surface }

pub data Place { name: Text, x: Int, y: Int, importance: Importance = 0 }

// On a globe, `squared_distance` is the square of the whole metres. So one search ranks the places
// of either kind of table.
pub data Neighbor { place: Place, squared_distance: Int }

pub type Distance = Int where it >= 0

// On a globe it's the whole metres. On a flat map it's in steps, and is rounded up, so on either
// it's the least `within` that finds the place.
pub fn Neighbor.distance(self) -> Int {
  claim result >= 0 and @squared_distance <= result * result
  claim result == 0 or (result - 1) * (result - 1) < @squared_distance

  root = @squared_distance.isqrt()
  if root * root == @squared_distance { root } else { root + 1 }
}

// `from` counts from the surface's corner, which is at (`west`, `south`).
pub data Query {
  surface: Surface,
  west: Int = 0,
  south: Int = 0,
  from: Point,
  count: Size,
  least_importance: Importance,
  within: Distance? = none,
} where from.x < surface.size.width and from.y < surface.size.height

// Whether a place this far away is near enough.
pub spec fn Query.reaches(self, squared_distance: Int) -> Bool {
  if @within is some(limit) { squared_distance <= limit * limit } else { true }
}

// The greatest squared distance that counts. A limit that's too large to square leaves nothing out.
pub inline fn Query.squared_reach(self) -> Int {
  claim never panics
  claim every squared_distance: Int { @reaches(squared_distance) == (squared_distance <= result) }

  limit = @within else return Int.max_value()
  limit.checked_mul(limit) else Int.max_value()
}

pub inline fn Query.unlimited(self) -> Query { Query { ..self, within: none } }

// Turns the answer to the unlimited query into the answer to this one.
pub inline fn Query.drop_too_far(self, edit neighbors: List<Neighbor>) {
  claim never panics
  claim neighbors == (old neighbors).filter(neighbor => @reaches(neighbor.squared_distance))

  squared_reach = @squared_reach()
  neighbors.retain(neighbor => neighbor.squared_distance <= squared_reach)
}

// A place here has coordinates that fit in an Int.
pub spec fn Query.fits(self, x: Int, y: Int) -> Bool {
  @surface.has(x, y) and @west + x <= Int.max_value() and @south + y <= Int.max_value()
}

pub inline fn Query.neighbor(
  self,
  take name: Text,
  point: Point,
  importance: Importance,
  squared_distance: Int,
) -> Neighbor {
  proved require @fits(point.x, point.y), squared_distance == @squared_distance(point.x, point.y)
  claim never panics
  claim @is_neighbor(result, Spot { x: point.x, y: point.y, importance, name: name.bytes })

  Neighbor {
    place: Place { name, x: @west + point.x, y: @south + point.y, importance },
    squared_distance,
  }
}

pub spec fn spot_of(place: Place, west: Int, south: Int) -> Spot {
  Spot {
    x: place.x - west,
    y: place.y - south,
    importance: place.importance,
    name: place.name.bytes,
  }
}

pub spec fn Query.squared_distance(self, x: Int, y: Int) -> Int {
  @surface.exact_squared_distance(@from, x, y)
}

pub spec fn Query.is_neighbor(self, neighbor: Neighbor, spot: Spot) -> Bool {
  spot_of(neighbor.place, @west, @south) == spot
    and neighbor.squared_distance == @squared_distance(spot.x, spot.y)
}

// The nearer place comes first, then the more important, then the earlier name.
pub spec fn ranks_before(a_square: Int, a: Spot, b_square: Int, b: Spot) -> Bool {
  opaque

  if a_square != b_square { return a_square < b_square }
  if a.importance != b.importance { return a.importance > b.importance }
  if a.name != b.name { return a.name < b.name }
  if a.x != b.x { a.x < b.x } else { a.y < b.y }
}

pub spec fn Query.outranks(self, a: Spot, b: Spot) -> Bool {
  ranks_before(@squared_distance(a.x, a.y), a, @squared_distance(b.x, b.y), b)
}

// The place is important enough, and near enough.
pub spec fn Query.wants(self, spot: Spot) -> Bool {
  spot.importance >= @least_importance and @reaches(@squared_distance(spot.x, spot.y))
}

// `found` is what you'd get by measuring all of the places, sorting those that are wanted, and
// keeping the first few.
pub spec fn Query.is_best_of(self, all: [Spot], found: [Spot]) -> Bool {
  opaque

  found.size <= @count
    and (every spot in found { @wants(spot) })
    and (every later in 0..found.size {
      every earlier in 0..later { not @outranks(found[later], found[earlier]) }
    })
    and every spot: Spot {
      if @wants(spot) {
        // A place is found no more often than it's there, and is only left out for better ones.
        found.count_of(spot) == all.count_of(spot)
          or (found.count_of(spot) < all.count_of(spot)
            and found.size == @count
            and every kept in found { not @outranks(spot, kept) })
      }
    }
}

pub spec fn Query.is_answer(self, all: [Spot], neighbors: [Neighbor]) -> Bool {
  found = neighbors.map(neighbor => spot_of(neighbor.place, @west, @south))
  @is_best_of(all, found) and every at, neighbor in neighbors { @is_neighbor(neighbor, found[at]) }
}

pub proof fn answer_is_harmless(query: Query, all: [Spot], neighbors: [Neighbor]) {
  require query.is_answer(all, neighbors)
  claim neighbors.size <= query.count
  claim every neighbor in neighbors { neighbor.place.importance >= query.least_importance }
  claim every neighbor in neighbors { query.reaches(neighbor.squared_distance) }
  claim every at in 1..neighbors.size {
    neighbors[at - 1].squared_distance <= neighbors[at].squared_distance
  }
}
