fn record_at(x: geometry.X, y: geometry.Y, importance: Importance = 0) -> Record {
  Record { point: Point { x, y }, importance, name: "" }
}

fn square_grid(side: Size, step: Size) -> Tree {
  Tree(side * side, i => record_at(i % side * step, i / side * step))
}

expect halving_bounds(35, 2) == [0, 8, 17, 26, 35]

test "a node, worked by hand" {
  // 17 places are cut in two, and each half's peak is its largest x.
  tree = Tree(17, i => record_at(16 - i, 5, u32(16 - i)))
  expect tree.map(record => record.point.x) == List.filled_by(17, x => x)
  expect (tree.nodes.size, tree.root_child_count) == (1, 2)
  expect tree.nodes[0].rect(0) == Rect { west: 0, east: 7, south: 5, north: 5 }
  expect tree.nodes[0].rect(1) == Rect { west: 8, east: 16, south: 5, north: 5 }
  expect tree.nodes[0].peak[..2] == [7, 16]
}

test "each box is the smallest around its children" {
  tree = Tree(each(257, 4096, 4097), i => record_at(i * 7 % 311, i % 97, u32(i % 1000)))
  for number in 0..tree.first_lowest() {
    node = tree.nodes[number]
    for lane in 0..tree.child_count(number) {
      child = tree.nodes[tree.first_child(number) + lane]
      expect child.cover(lane_count) == (node.rect(lane), node.peak[lane])
    }
  }
}

test "coordinates take fewer bits as the boxes shrink" {
  // A leaf is 4 places wide and high, so a place is at most 3,000 from its corner, and takes 24
  // bits. It would take 32 if it counted from the grid's corner. Each leaf has a header of 13
  // bytes.
  tree = square_grid(64, 1000)
  expect tree.leaves.size - rows.padding == 256 * (13 + 16 * 24 / 8)
}

// With all but the first two leaves gone, going into any other leaf panics.
test "a search skips boxes that are too far away, or hold nothing important enough" {
  var tree = Tree(1000, x => record_at(x, 0, if x == 3 { 1 } else { 0 }))
  tree.leaves.truncate(tree.starts[0].leaf(2))
  tree.leaves.grow_by(rows.padding, 0xff)

  nearby = Query { from: Point { x: 2, y: 9 }, width: 5000, count: 3, least_importance: 0 }
  expect tree.nearest(nearby).map(found => found.record.point.x) == [2, 3, 1]

  important = Query { ..nearby, from: Point { x: 900, y: 0 }, least_importance: 1 }
  expect tree.nearest(important).map(found => found.record.point.x) == [3]
}
