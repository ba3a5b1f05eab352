// Builds, saves, loads and queries large tables, and compares answers with measuring every place.

import placetable { Extent, Place }
import ../bench/gazetteer
import ../bench/world
import ../tests/model { measure_all }

fn check(label: Str, extent: Extent, places: [Place], points: [(Int, Int)], levels: [u32]) {
  bytes = placetable.build(extent, places).to_bytes()
  if placetable.build(extent, places.reversed()).to_bytes() != bytes {
    panic("{label}: the places' order changed the bytes")
  }

  table = placetable.load(bytes)
  if table.size() != places.size { panic("{label}: places were lost") }

  for i in 0..places.size by 1000 {
    place = places[i]
    if table.nearest(place.x, place.y)[0].squared_distance != 0 { panic("{label}: {place} moved") }
  }

  for i, (x, y) in points {
    above = if i % 3 == 0 { some(levels[i / 3 % levels.size]) } else { none }
    expected = measure_all(extent, places, x, y, 20, above)
    for count in [1, 5, 15, 20] {
      if table.nearest(x, y, count, above) != expected.first_items(count) {
        panic("{label}: wrong answer for the nearest {count} to ({x}, {y})")
      }
    }
  }

  Console.print("{label}: ok")
}

fn check_world(label: Str, places: [Place]) {
  seam = [(world.extent.west, -30_000_000), (179_999_999, -30_000_000)]
  points = world.points_near(places, 9) + world.points_anywhere(9) + seam
  check(label, world.extent, places, points, [0, 1, 2, 3, 4, 5, 6])
}

// Unlike a test, this runs the search's vector instructions.
fn check_globe(label: Str, places: [Place]) {
  table = placetable.load(placetable.build_globe(world.globe, places).to_bytes())
  if table.globe != world.globe or table.size() != places.size { panic("{label}: it changed") }

  // The last point is opposite the island.
  points = world.points_near(places, 6)
    + world.points_anywhere(6)
    + world.points_by_seam(6)
    + world.points_by_poles(6)
    + [(0, 90_000_000), (7, -90_000_000), (-165_000_000, -48_000_000)]
  for i, (x, y) in points {
    above = if i % 4 == 1 { some(u32(i / 4)) } else { none }
    expected = measure_all(world.globe, places, x, y, 20, above)
    within = expected[9].distance()
    for (found, wanted) in [
      (table.nearest(x, y, 1, above), copy expected[..1]),
      (table.nearest(x, y, 20, above), expected),
      (table.nearest(x, y, 20, above, within), expected.filter(it => it.distance() <= within)),
    ] {
      if found != wanted { panic("{label}: wrong answer for ({x}, {y})") }
    }
  }

  Console.print("{label}: ok")
}

fn main() {
  towns = gazetteer.places(1_000_000)
  photos = gazetteer.photos(towns, 150)
  check("a gazetteer", gazetteer.extent, towns, photos, [0, 3000, 5000, 15_000, 500_000])

  places = world.places(1_000_000)
  check_world("a million places", places)
  check_globe("a globe", places)
  check_globe("a globe, from pole to pole", world.scattered(places, 90))
  check_globe("a globe with one island", world.on_island(places))
  check_globe("a globe with places on the seam", world.rounded_to_seam(world.scattered(places, 90)))

  // These would be slow for a builder whose medians suffered from sorted input or from ties.
  check_world("on one parallel, in order", List.filled_by(200_000, i => Place {
    ..places[i],
    x: 100 * i,
    y: 0,
  }))

  check_world("all at one point", List.filled_by(50_000, i => Place { ..places[i], x: 5, y: 5 }))
}
