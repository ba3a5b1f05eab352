// The plain version: measure the distance to every place, and sort. It shares no code with the
// package.

import placetable { Extent, Neighbor, Place }

pub fn measure_all(
  extent: Extent,
  places: [Place],
  x: Int,
  y: Int,
  count: Size,
  above: u32?,
  within: Int? = none,
) -> List<Neighbor> {
  var neighbors = List<Neighbor>()
  for place in places {
    if above is some(level) and place.importance <= level { continue }
    eastward = (i128(place.x) - x).floor_mod(extent.width)
    westward = (i128(x) - place.x).floor_mod(extent.width)
    across = min(eastward, westward)
    up = i128(place.y) - y
    neighbors.push(Neighbor { place, squared_distance: Int(across * across + up * up) })
  }

  neighbors.sort_by(
    n => (n.squared_distance, -Int(n.place.importance), n.place.name[..], n.place.x, n.place.y)
  )
  neighbors.truncate(count)
  if within is some(limit) {
    neighbors.retain(n => n.squared_distance <= i128(limit) * limit)
  }

  neighbors
}
