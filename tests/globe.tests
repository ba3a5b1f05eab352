import placetable { Extent, Globe, Neighbor, OffMap, Place, PlaceTable }
import random
import ./model { measure_all }
import ./samples { Region, earth, flat_earth, in_order, numbered, on_globe, place }

// The test runs both with this table and with the one that its bytes load as.
fn built_or_loaded(take table: PlaceTable) -> PlaceTable {
  if each(false, true) { placetable.load(table.to_bytes()) } else { table }
}

fn globe_of(places: [Place], globe: Globe = earth) -> PlaceTable {
  built_or_loaded(placetable.build_globe(globe, places))
}

fn metres(neighbors: [Neighbor]) -> List<Text> {
  neighbors.map(neighbor => "{neighbor.place.name} {neighbor.distance()}")
}

test "a globe names the nearest town on the ground, and a flat map of the Earth another" {
  (east, north) = (place("East", 10_800, 60_000, 1), place("North", 10_000, 60_500, 1))
  round = globe_of([east, north])
  expect round.globe == earth
  expect metres(round.nearest(10_000, 60_000, 2)) == ["East 44478", "North 55597"]

  flat = built_or_loaded(placetable.build(flat_earth, [east, north]))
  expect flat.globe is none and round.extent == flat_earth
  expect flat.nearest(10_000, 60_000, 2) == [
    Neighbor { place: north, squared_distance: 250_000 },
    Neighbor { place: east, squared_distance: 640_000 },
  ]
}

test "across the seam, within a distance and above an importance" {
  table = globe_of([place("Savusavu", 179_333, -16_779, 1), place("Waiyevo", -179_982, -16_790)])
  (x, y) = (each(179_930, 539_930), -16_770)
  both: List<Text> = ["Waiyevo 9629", "Savusavu 63566"]
  expect metres(table.nearest(x, y, 2)) == both
  expect metres(table.nearest(x, y, 2, within: Int.max_value())) == both
  expect metres(table.nearest(x, y, 2, within: 9629)) == ["Waiyevo 9629"]
  expect table.nearest(x, y, 2, within: 9628).is_empty()
  expect metres(table.nearest(x, y, 2, above: 0)) == ["Savusavu 63566"]
  expect table.nearest(x, y, 2, above: 0, within: 50_000).is_empty()
  expect metres(table.nearest(-179_982, -16_790, 2, within: 0)) == ["Waiyevo 0"]
  expect table.nearest(x, y, 0).is_empty()
  expect table.nearest(x, y, above: u32.max_value()).is_empty()
}

test "the shortest way may cross a pole, but a query can't be beyond one" {
  table = globe_of([place("Across", -180_000, 89_900), place("Along", 0, 89_500)])
  expect metres(table.nearest(0, 89_900, 2)) == ["Across 22239", "Along 44478"]
  expect table.nearest(0, 90_001) fails OffMap { x: 0, y: 90_001 }
  expect table.nearest(0, -90_001) fails OffMap { x: 0, y: -90_001 }
}

test "a place beyond a pole or past longitude 180 is refused, and one on an edge isn't" {
  for (x, y) in [(0, -90_001), (0, 90_001), (180_001, 0), (-180_001, 0), (180_000, 90_001)] {
    expect placetable.build_globe(earth, [place("Off", x, y)]) fails OffMap { x, y }
  }

  for (x, y) in [(0, -90_000), (0, 90_000), (179_999, 0), (180_000, 0), (-180_000, 0)] {
    expect placetable.build_globe(earth, [place("On", x, y)]).places() == [place("On", x, y)]
  }
}

test "a flat map of the whole Earth refuses a place at longitude 180" {
  expect placetable.build(flat_earth, [place("Off", 180_000, 0)]) fails OffMap { x: 180_000, y: 0 }
}

test "a place at longitude 180 keeps its x, and is found from either side of the seam" {
  places = [
    place("Meridian", 180_000, -16_800, 1),
    place("Waiyevo", -179_982, -16_790),
    place("Savusavu", 179_333, -16_779, 2),
  ]

  table = globe_of(places)
  expect table.size() == 3 and in_order(table.places()) == in_order(places)
  expect metres(table.nearest(179_930, -16_770, 3))
    == ["Meridian 8165", "Waiyevo 9629", "Savusavu 63566"]
  expect metres(table.nearest(179_950, -16_800, 2)) == ["Meridian 5322", "Waiyevo 7324"]
  expect metres(table.nearest(-179_950, -16_800, 2)) == ["Waiyevo 3583", "Meridian 5322"]
  expect metres(table.nearest(-179_950, -16_800, 3, above: 0, within: 5322)) == ["Meridian 5322"]
  expect table.nearest(-179_950, -16_800, 3, above: 0, within: 5321).is_empty()
  for x in [180_000, -180_000, 540_000] {
    expect table.nearest(x, -16_800, within: 0)
      == [Neighbor { place: places[0], squared_distance: 0 }]
  }
}

test "places at longitude 180 and -180 tie, and go by x only if all else is the same" {
  table =
    globe_of([place("B", 180_000, 0, 1), place("A", 178_000, 0, 1), place("C", -180_000, 0, 2)])
  expect metres(table.nearest(179_000, 0, 3)) == ["C 111195", "A 111195", "B 111195"]

  twins = globe_of([place("Twin", 180_000, 0), place("Twin", -180_000, 0)])
  expect twins.nearest(each(179_000, -179_000), 0, 2).map(it => it.place.x) == [-180_000, 180_000]
}

test "the coarsest and the finest globe take a place at longitude 180" {
  coarsest =
    globe_of([place("Pole", 180, 90), place("Line", 180, 0)], Globe { steps_per_degree: 1 })
  expect metres(coarsest.nearest(0, 0, 2)) == ["Pole 10007543", "Line 20015087"]

  finest = globe_of([place("Line", 1_800_000_000, 0)], Globe { steps_per_degree: 10_000_000 })
  expect metres(finest.nearest(each(1_799_999_000, -1_799_999_000), 0)) == ["Line 11"]
}

test "places around a pole tie, from any of its longitudes" {
  table = globe_of([
    place("B", 0, 89_000, 1),
    place("A", 90_000, 89_000, 1),
    place("C", -120_000, 89_000, 2),
  ])
  expect metres(table.nearest(each(0, 45_000), 90_000, 3)) == ["C 111195", "A 111195", "B 111195"]
}

// Their true distances are 99.96, 100.35 and 100.52 m.
test "places are ranked by their whole metres" {
  places = [place("Near", 8990, 0, 1), place("Big", -9025, 0, 2), place("Far", 0, 9040, 3)]
  table = globe_of(places, Globe { steps_per_degree: 10_000_000 })
  expect metres(table.nearest(0, 0, 3)) == ["Big 100", "Near 100", "Far 101"]
  expect metres(table.nearest(0, 0)) == ["Big 100"]
  expect metres(table.nearest(0, 0, within: 100)) == ["Big 100"]
}

test "piles at longitude 180 and -180 take turns, from either side of the seam" {
  table = globe_of(numbered("p", 100, 180_000, 0) + numbered("p", 100, -180_000, 0))
  expect table.nearest(each(179_990, -179_990), 0, 4) == [
    Neighbor { place: place("p0", -180_000, 0), squared_distance: 1_236_544 },
    Neighbor { place: place("p0", 180_000, 0), squared_distance: 1_236_544 },
    Neighbor { place: place("p1", -180_000, 0), squared_distance: 1_236_544 },
    Neighbor { place: place("p1", 180_000, 0), squared_distance: 1_236_544 },
  ]
  expect metres(table.nearest(179_990, 0, 4)) == ["p0 1112", "p0 1112", "p1 1112", "p1 1112"]
}

test "piles at a pole tie, whatever their x" {
  table = globe_of(numbered("n", 40, 0, 90_000) + numbered("m", 40, 90_000, 90_000))
  found = table.nearest(-45_000, 89_000, 3)
  expect metres(found) == ["m0 111195", "m1 111195", "m10 111195"]
  expect found.all(neighbor => neighbor.place.x == 90_000)
  expect table.nearest(-45_000, 89_000, 3, within: 111_194).is_empty()
}

test "a query's x wraps by a turn, which leaves out the column for longitude 180" {
  table = globe_of([place("Edge", 1260, 0), place("Next", -1259, 0)], Globe { steps_per_degree: 7 })
  expect metres(table.nearest(3779, 0, 2)) == ["Edge 15885", "Next 31770"]
}

expect placetable.build_globe(earth, []).nearest(0, 0).is_empty()

test "an empty globe still has its steps, its extent and its poles" {
  table = globe_of([], Globe { steps_per_degree: 7 })
  expect table.globe == Globe { steps_per_degree: 7 } and table.size() == 0
  expect table.extent == Extent { west: -1260, south: -630, width: 2520, height: 1261 }
  expect table.nearest(0, 630).is_empty()
  expect table.nearest(0, 631) fails OffMap { x: 0, y: 631 }
}

test "a query beyond a pole fails with its own x, even if it could find nothing" {
  table = globe_of([place("Only", 0, 0)])
  (x, y) = (540_000, 90_001)
  expect table.nearest(x, y) fails OffMap { x: 540_000, y: 90_001 }
  expect table.nearest(x, y, 0) fails OffMap { x: 540_000, y: 90_001 }
  expect table.nearest(x, y, above: 4_294_967_295) fails OffMap { x: 540_000, y: 90_001 }
}

fn expect_exact_answers(globe: Globe, places: [Place], seed: u16) {
  table = globe_of(places, globe)
  expect table.globe == globe and in_order(table.places()) == in_order(places)

  var rng = random.stream(seed, 1)
  var points = Region.all.map(region => region.point(globe, edit rng))
  if rng.choice(places) is some(one) {
    points.extend([(one.x, one.y), (one.x + 180 * globe.steps_per_degree, -one.y)])
  }

  for (x, y) in points {
    above = if rng.chance(0.5) { some(u32(rng.below(5))) } else { none }
    all = measure_all(globe, places, x, y, places.size, above)
    for count in [1, 2, 20, places.size + 1] {
      expect table.nearest(x, y, count, above) == all.first_items(count)
    }

    // This is at one of the places, or a metre to either side of it.
    edge = rng.choice(all.first_items(30)) else continue
    (count, within) = (1 + rng.below(40), (edge.distance() + rng.between(-1, 1)).abs())
    expect table.nearest(x, y, count, above, within)
      == measure_all(globe, places, x, y, count, above, within)
  }
}

test "answers match asking for every distance" (globe: Globe, region: Region, size: u8, seed: u16) {
  set_time_limit(120s)
  expect_exact_answers(globe, region.places(globe, size, seed), seed)
}

test "answers match asking for every distance, in a deeper tree with a tier" {
  set_time_limit(120s)
  globe = Globe { steps_per_degree: each(1, 1000, 10_000_000) }
  expect_exact_answers(globe, each(Region.all).places(globe, 600, 7), 7)
}

// They're within 20 m of one point, so most of them tie with others.
test "answers match asking for every distance, in a crowd" {
  set_time_limit(120s)
  globe = Globe { steps_per_degree: 10_000_000 }
  centre = each((0, 0), (1_800_000_000, 600_000_000), (0, -900_000_000))
  var rng = random.new(1)
  places = Region.anywhere.places(globe, 300, 1).map(one => {
    east = centre.0 + rng.between(-1000, 1000)
    (x, y) = on_globe(globe, east, centre.1 + rng.between(-1000, 1000))
    Place { ..one, x, y }
  })

  expect_exact_answers(globe, places, 1)
}
