import placetable { Extent, Neighbor, OffMap, Place, PlaceTable }
import random
import ./model { measure_all }
import ./samples { Chart, Ranks, Sample, Spread, numbered, place }

const extent = Extent { width: 100, height: 50 }

fn names(neighbors: [Neighbor]) -> List<Text> { neighbors.map(neighbor => neighbor.place.name) }

test "the nearest come first, with their squared distances" {
  table =
    placetable.build(extent, [place("Far", 40, 10), place("Mid", 13, 14), place("Near", 9, 10)])
  expect table.nearest(10, 10, 2) == [
    Neighbor { place: place("Near", 9, 10), squared_distance: 1 },
    Neighbor { place: place("Mid", 13, 14), squared_distance: 25 },
  ]
  expect names(table.nearest(10, 10)) == ["Near"]
  expect names(table.nearest(10, 10, Size.largest())) == ["Near", "Mid", "Far"]
  expect table.nearest(10, 10, 0).is_empty()
  expect placetable.build(extent, []).nearest(10, 10).is_empty()
}

test "ties go to the more important place, then by name, and then by x and y" {
  ranked = [
    place("Zug", 15, 10, 2),
    place("Bern", 10, 15, 1),
    place("Chur", 5, 10, 1),
    place("Chur", 13, 6, 1),
    place("Chur", 13, 14, 1),
    place("aare", 10, 5, 1),
    place("Aarau", 6, 7, 0),
  ]
  table = placetable.build(extent, ranked.reversed())
  count = each(1..=7)
  expect table.nearest(10, 10, count).map(neighbor => neighbor.place) == ranked[..count]
}

test "the places in a pile go by importance, and then by name" {
  places = List.filled_by(40, i => place("s{i}", 5, 5, u32(i % 2)))
  built = placetable.build(Extent { width: 10, height: 10 }, places)
  odd = "s1 s11 s13 s15 s17 s19 s21 s23 s25 s27 s29 s3 s31 s33 s35 s37 s39 s5 s7 s9"
  for table in [placetable.load(built.to_bytes()), built] {
    found = table.nearest(2, 1, 22)
    expect names(found).join(" ") == "{odd} s0 s10"
    expect found.all(neighbor => neighbor.squared_distance == 25)
    expect table.nearest(2, 1, 22, above: 0) == found[..20]
  }
}

test "only places strictly above the chosen importance are found" {
  top = u32.max_value()
  table = placetable.build(extent, [
    place("Farm", 1, 0, 0),
    place("Town", 2, 0, 3),
    place("City", 3, 0, top),
  ])
  expect names(table.nearest(0, 0, 9)) == ["Farm", "Town", "City"]
  expect names(table.nearest(0, 0, 9, above: 0)) == ["Town", "City"]
  expect names(table.nearest(0, 0, 9, above: 2)) == ["Town", "City"]
  expect names(table.nearest(0, 0, 9, above: 3)) == ["City"]
  expect names(table.nearest(0, 0, 9, above: top - 1)) == ["City"]
  expect table.nearest(0, 0, 9, above: top).is_empty()
}

test "a place at the greatest distance counts, and a farther one doesn't" {
  (p, q) = (place("P", 3, 4), place("Q", 98, 0))
  table = placetable.build(Extent { width: 100, height: 100 }, [p, q])
  both = [Neighbor { place: q, squared_distance: 4 }, Neighbor { place: p, squared_distance: 25 }]

  // The exact search takes the larger count.
  count = each(2, 20)
  expect table.nearest(0, 0, count, within: 5) == both
  expect table.nearest(0, 0, count, within: 4) == both[..1]
  expect table.nearest(0, 0, count, within: 1).is_empty()
  expect table.nearest(0, 0, count, within: Int.max_value()) == both
  expect names(table.nearest(3, 4, count, within: 0)) == ["P"]
}

test "a flat map's distance in whole steps is rounded up" {
  table = placetable.build(extent, [place("A", 0, 0), place("B", 3, 4), place("C", 1, 5)])
  expect table.nearest(0, 0, 3).map(neighbor => neighbor.distance()) == [0, 5, 6]
}

// Its distance is 3,037,000,499.3, and no greater whole number's square fits in an Int.
test "a greatest distance is exact for the farthest place that a map can have" {
  map = Extent { width: 1 << 32, height: 1 << 31 }
  table = placetable.build(map, [place("Far", 1 << 31, (1 << 31) - 1)])
  count = each(1, 20)
  expect table.nearest(0, 0, count, within: 3_037_000_499).is_empty()
  expect names(table.nearest(0, 0, count, within: each(3_037_000_500, 1 << 32))) == ["Far"]
}

test "a neighbor across the seam is found from either side" {
  inland = List.filled_by(200, i => place("Inland", 10 + i % 80, i % 50))
  table = placetable.build(extent, inland + [place("East", 99, 10), place("West", 1, 40)])
  expect table.nearest(1, 10) == [Neighbor { place: place("East", 99, 10), squared_distance: 4 }]
  expect table.nearest(98, 40) == [Neighbor { place: place("West", 1, 40), squared_distance: 9 }]
}

test "the map doesn't wrap from north to south" {
  table = placetable.build(extent, [place("Top", 0, 49), place("Middle", 0, 25)])
  expect names(table.nearest(0, 0)) == ["Middle"]
  expect table.nearest(7, 50) fails OffMap { x: 7, y: 50 }
  expect table.nearest(107, -1) fails OffMap { x: 107, y: -1 }
}

test "a query's x can be any number" (sample: Sample, x: Int) {
  map = sample.chart.extent
  places = sample.places(40)
  table = placetable.build(map, places)
  for far in [x, Int.min_value(), Int.max_value(), map.west + map.width] {
    expect table.nearest(far, map.south, 3) == measure_all(map, places, far, map.south, 3)
  }
}

fn expect_exact_answers(sample: Sample, size: Size) {
  map = sample.chart.extent
  places = sample.places(size)
  table = placetable.build(map, places)
  var rng = random.stream(sample.seed, 1)
  for count in [1, 2, 5, 20, size + 1] {
    for spread in Spread.all {
      (x, y) = Sample { ..sample, spread }.point(edit rng)
      above = if rng.chance(0.5) { some(sample.importance(edit rng)) } else { none }
      expected = measure_all(map, places, x, y, count, above)
      expect table.nearest(x, y, count, above) == expected

      // This is at one of those places, or a step to either side of it.
      edge = rng.choice(expected) else continue
      within = (edge.squared_distance.isqrt() + rng.between(-1, 1)).abs()
      expect table.nearest(x, y, count, above, within)
        == measure_all(map, places, x, y, count, above, within)
    }
  }
}

test "answers match measuring every place" (sample: Sample, size: u8) {
  expect_exact_answers(sample, size)
}

test "answers match measuring every place, in a deeper tree of each kind" {
  sample = Sample {
    chart: each(Chart.all),
    spread: each(Spread.all),
    ranks: each(Ranks.all),
    seed: 7,
  }

  expect_exact_answers(sample, 600)
}

// An F32 can't tell these distances apart, or has them in the wrong order.
test "a place that's nearer by a hair comes first" {
  map = Chart.largest.extent
  radius = each(1 << 12, 1 << 20, (1 << 30) - 1)
  (x, y) = (map.west + each(0, 1 << 31), map.south + (1 << 30))
  places = List.filled_by(each(2, 16, 40, 300), i => {
    up = i * 7919 % (radius / 100)
    across = (radius * radius - up * up).isqrt() * (if i % 2 == 0 { 1 } else { -1 })
    place("Rim", map.west + (x - map.west + across).floor_mod(map.width), y + up)
  })

  table = placetable.build(map, places)
  for count in [1, 2, 5, 15, 16] {
    expect table.nearest(x, y, count) == measure_all(map, places, x, y, count)
  }
}
