import random
import ./surface { Surface }

fn record_at(x: geometry.X, y: geometry.Y, importance: Importance = 0) -> Record {
  Record { point: Point { x, y }, importance, name: "" }
}

const largest_map = MapSize { width: geometry.max_width, height: geometry.max_height }

fn tree_of(size: Size, record_of: fn(Size) -> Record) -> Tree {
  build(largest_map, Records { items: List.filled_by(size, i => record_of(i)) }).0
}

fn xs_of(neighbors: [Neighbor]) -> List<Int> { neighbors.map(neighbor => neighbor.place.x) }

fn square_grid(side: Size, step: Size) -> Tree {
  tree_of(side * side, i => record_at(i % side * step, i / side * step))
}

expect halving_bounds(35, 2) == [0, 8, 17, 26, 35]

test "a node, worked by hand" {
  // 17 places are cut in two, and each half's peak is its largest x.
  tree = tree_of(17, i => record_at(16 - i, 5, u32(16 - i)))
  expect tree.places("", 0, 0).map(place => place.x) == List.filled_by(17, x => x)
  expect (tree.nodes.size, tree.root_child_count) == (1, 2)
  expect tree.nodes[0].rect(0) == Rect { west: 0, east: 7, south: 5, north: 5 }
  expect tree.nodes[0].rect(1) == Rect { west: 8, east: 16, south: 5, north: 5 }
  expect tree.nodes[0].peak[..2] == [7, 16]
}

test "each box is the smallest around its children" {
  tree = tree_of(each(257, 4096, 4097), i => record_at(i * 7 % 311, i % 97, u32(i % 1000)))
  for number in 0..tree.first_lowest() {
    node = tree.nodes[number]
    for lane in 0..tree.child_count(number) {
      child = tree.nodes[tree.first_child(number) + lane]
      expect child.cover(proof_only(largest_map)) == (node.rect(lane), node.peak[lane])
    }
  }
}

test "coordinates take fewer bits as the boxes shrink" {
  // A leaf is 4 places wide and high, so a place is at most 3,000 from its corner, and takes 24
  // bits. It would take 32 if it counted from the grid's corner. Each leaf has a header of 13
  // bytes.
  tree = square_grid(64, 1000)
  expect tree.leaves.size - rows.padding == 256 * (13 + 16 * 24 / 8)
}

// With all but the first two leaves gone, going into any other leaf panics.
test "a search skips boxes that are too far away, or hold nothing important enough" {
  var tree = tree_of(1000, x => record_at(x, 0, if x == 3 { 1 } else { 0 }))
  tree.leaves.truncate(tree.starts[0].leaf(2))
  tree.leaves.grow_by(rows.padding, 0xff)

  nearby = Query {
    surface: Surface.flat(largest_map),
    from: Point { x: 2, y: 9 },
    count: 3,
    least_importance: 0,
  }

  expect xs_of(tree.exact_search("", nearby)) == [2, 3, 1]

  // Unlike the last, this has no tie.
  from_corner = Query { ..nearby, from: Point { x: 0, y: 0 }, count: each(1, 3) }
  expect tree.quick_search("", from_corner).map(found => xs_of(found))
    == some(List.filled_by(from_corner.count, x => x))

  important = Query { ..from_corner, from: Point { x: 900, y: 0 }, least_importance: 1 }
  expect xs_of(tree.exact_search("", important)) == [3]
  expect tree.quick_search("", important).map(found => xs_of(found)) == some([3])

  all_close_by = Query { ..nearby, from: Point { x: 0, y: 0 }, count: 1000, within: 2 }
  expect xs_of(tree.nearest("", all_close_by)) == [0, 1, 2]
}

// The places are along the equator, 111 m apart. As above, only the first two leaves can be read.
test "a search of a globe skips such boxes too, from any side" {
  (equator, sphere) = (90_000, Sphere { steps_per_degree: 1000 })
  records = List.filled_by(1000, x => record_at(x, equator, if x == 3 { 1 } else { 0 }))
  var tree = build(MapSize { width: 360_001, height: 180_001 }, Records { items: records }).0
  tree.leaves.truncate(tree.starts[0].leaf(2))
  tree.leaves.grow_by(rows.padding, 0xff)

  nearby = Query {
    surface: Surface.round(sphere),
    from: Point { x: 2, y: equator },
    count: 3,
    least_importance: 0,
  }

  expect xs_of(tree.nearest("", nearby)) == [2, 3, 1]
  expect xs_of(tree.nearest("", Query { ..nearby, count: 1000, within: 222 })) == [2, 3, 1, 0, 4]

  for from in [Point { x: 359_000, y: equator }, Point { x: 200_000, y: equator + 20_000 }] {
    expect xs_of(tree.nearest("", Query { ..nearby, from })) == [0, 1, 2]
  }

  important = Query { ..nearby, from: Point { x: 900, y: equator }, least_importance: 1 }
  expect xs_of(tree.nearest("", important)) == [3]
}

// The quick search's reasoning rests on this.
test "a key that's over `slack` above another is for a greater distance" (
  across: u32,
  up: u32,
  nudges: (i8, i8),
  lanes: (Lane, Lane),
) {
  for shift in 1..32 {
    (x, y) = (Int(across >> shift), Int(up >> shift))
    (other_x, other_y) = ((x + nudges.0).clamp(0, 1 << 31), (y + nudges.1).clamp(0, (1 << 31) - 1))
    key = key_of(u32(x), u32(y), lanes.0) | 16
    if key >= key_of(u32(other_x), u32(other_y), lanes.1) + slack {
      expect x * x + y * y > other_x * other_x + other_y * other_y
    }
  }
}

expect key_of(1 << 31, (1 << 31) - 1, 15) + slack < beyond

test "the quick search is nearly always sure, and then agrees with the exact one" {
  set_time_limit(120s)
  var rng = random.new(1)
  width = each(100_000, geometry.max_width)
  records = List.filled_by(each(0, 1, 16, 200, 5000), _ => {
    record_at(rng.below(width), rng.below(width / 2), u32(rng.below(100)))
  })

  map_size = MapSize { width, height: width / 2 }
  (tree, _) = build(map_size, Records { items: records })
  var sure_count = 0
  for i in 0..100 {
    from = Point { x: rng.below(width), y: rng.below(width / 2) }
    query = Query {
      surface: Surface.flat(map_size),
      from,
      count: 1 + i % 3 * i % max_quick_count,
      least_importance: u32(i % 2 * i),
    }

    if tree.quick_search("", query) is some(found) {
      sure_count += 1
      expect found == tree.exact_search("", query)
    }
  }

  expect sure_count >= 95
}

fn named_at(x: geometry.X, name: Str) -> Record { Record { ..record_at(x, 0), name } }

test "leaders, worked by hand" {
  // The first leaf is a pile, whose best is in its third slot. The second has a place at x = 1.
  var records = List.filled(20, named_at(0, "b"))
  records[2] = named_at(0, "a")
  records[19] = named_at(1, "a")
  (mixed, _) = pack(largest_map, Records { items: records }) else panic("they're on the map")
  expect mixed.leaders == [none, some(2), none]

  // Now the root is a pile too, and is led from its second leaf.
  records[19] = record_at(0, 0, 1)
  (whole, _) = pack(largest_map, Records { items: records }) else panic("they're on the map")
  expect whole.leaders == [some(25), some(2), some(25)]
}

expect square_grid(each(2, 64), 1).leaders.is_empty()

// Only a forged table has its piles out of order, or mixed up with each other.
test "piles in any order give the same answers as the builder's" (seed: u16) {
  set_time_limit(120s)
  var rng = random.new(seed)
  (size, run) = (1 + rng.below(700), 1 + rng.below(300))
  records = List.filled_by(size, i => Record {
    point: Point { x: i / run % 3, y: 0 },
    importance: u32(rng.chance(0.01)),
    name: "abcdefghijklmnopqrstuvwxyz".bytes[rng.below(26)..][..1],
  })

  map_size = MapSize { width: 361, height: 181 }
  (forged, forged_names) = pack(map_size, Records { items: records }) else panic("it's off the map")
  (built, built_names) = build(map_size, Records { items: records })
  sphere = Sphere { steps_per_degree: 1 }
  surface = if rng.chance(0.5) { Surface.round(sphere) } else { Surface.flat(map_size) }
  query = Query { surface, from: Point { x: 1, y: 2 }, count: size, least_importance: 0 }

  // Asking for every place passes over nothing.
  all = built.nearest(built_names.utf8_lossy(), query)
  for count in [1, 2, 10, run + 1] {
    expect forged.nearest(forged_names.utf8_lossy(), Query { ..query, count })
      == all.first_items(count)
  }
}
