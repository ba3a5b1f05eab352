// Builds, saves, loads and queries large tables, and compares answers with measuring every place.

import placetable { Place }
import ../bench/world

// The plain version of a query for one place. Unlike the model in tests/, it needs no sort.
fn measure_all(places: [Place], x: Int, y: Int, above: u32?) -> Place? {
  var best: Place? = none, best_distance = Int.max_value()
  for place in places {
    if above is some(level) and place.importance <= level { continue }
    direct = (place.x - x).abs()
    across = min(direct, world.extent.width - direct)
    distance = across * across + (place.y - y) * (place.y - y)
    if distance > best_distance { continue }
    if distance == best_distance and best is some(other) and tie_key(other) <= tie_key(place) {
      continue
    }

    (best, best_distance) = (place, distance)
  }

  best
}

fn tie_key(place: Place) -> (Int, Str, Int, Int) {
  (-Int(place.importance), place.name, place.x, place.y)
}

fn check(label: Str, places: [Place]) {
  table = placetable.load(placetable.build(world.extent, places).to_bytes())
  if table.size() != places.size { panic("{label}: places were lost") }

  for i in 0..places.size by 1000 {
    place = places[i]
    if table.nearest(place.x, place.y)[0].squared_distance != 0 { panic("{label}: {place} moved") }
  }

  seam = [(world.extent.west, -30_000_000), (179_999_999, -30_000_000)]
  for i, (x, y) in world.points_near(places, 9) + world.points_anywhere(9) + seam {
    above = if i % 3 == 0 { some(u32(i / 3)) } else { none }
    found = table.nearest(x, y, above: above).first()?.place
    if found != measure_all(places, x, y, above) { panic("{label}: wrong answer at ({x}, {y})") }
  }

  Console.print("{label}: ok")
}

fn main() {
  places = world.places(1_000_000)
  check("a million places", places)

  // These would be slow for a builder whose medians suffered from sorted input or from ties.
  check("on one parallel, in order", List.filled_by(200_000, i => Place {
    ..places[i],
    x: 100 * i,
    y: 0,
  }))

  check("all at one point", List.filled_by(50_000, i => Place { ..places[i], x: 5, y: 5 }))
}
