fn entry_at(x: geometry.X, y: geometry.Y, importance: Importance = 0) -> Entry {
  Entry(Point { x, y }, importance, "")
}

fn square_grid(side: Size, step: Size) -> Tree {
  Tree(List.filled_by(side * side, i => entry_at(i % side * step, i / side * step)))
}

test "a leaf, worked by hand" {
  // The box is 3 wide and 1 high, and its peak is 1, so a record takes 2 + 1 + 1 bits.
  tree = Tree([entry_at(100, 51), entry_at(103, 50, importance: 1), entry_at(102, 50)])
  expect tree.leaves == [0b0_1_00_1_0_11, 0b0_0_10]
  expect tree.medians.is_empty()
}

test "a median, worked by hand" {
  // The median of 0 to 15 is 8, and each half's peak is its largest x.
  tree = Tree(List.filled_by(16, x => entry_at(x, 0, u32(x))))
  expect tree.medians == [0x88, 0xf7]
  expect tree.records().map(record => record.point.x)
    == [7, 6, 5, 4, 3, 2, 1, 0, 8, 15, 14, 13, 12, 11, 10, 9]
}

test "places come back in order of position" (count: u8) {
  records = Tree(List.filled_by(count, i => entry_at(i * 7 % 31, i))).records()
  expect records.map(record => record.position) == List.filled_by(count, i => i)
}

test "coordinates take fewer bits as the boxes shrink" {
  // The first median is 32,000 from its box's edge. The last boxes to be cut are 4 places wide, so
  // theirs are 2,000 from it. A place would take 32 bits if it counted from the grid's corner.
  tree = square_grid(64, 1000)
  expect tree.levels[0].x_bits == 15
  expect tree.levels.last()?.x_bits == 11
  expect tree.leaves.size * 8 <= 24 * tree.size()
}

test "a leaf's records come back, whether or not they fit in one read" {
  top = u32.max_value() >> each(0..32)
  (east, north) = ((1 << 27) - 1, (1 << 26) - 1)
  entries = [entry_at(0, 0)] + List.filled(9, entry_at(east, north, top))
  records = Tree(entries).records()
  expect records[..9].all(
    record => record.point == Point { x: east, y: north } and record.importance == top
  )
}

// With all but the first few leaves' starts gone, going into any other leaf panics.
test "a search skips boxes that are too far away, or hold nothing important enough" {
  var tree = Tree(List.filled_by(1000, x => entry_at(x, 0, if x == 3 { 1 } else { 0 })))
  tree.leaf_starts.truncate(2)

  nearby = Query { from: Point { x: 2, y: 9 }, width: 5000, count: 3, least_importance: 0 }
  expect tree.nearest(nearby).map(found => found.record.point.x) == [2, 3, 1]

  important = Query { ..nearby, from: Point { x: 900, y: 0 }, least_importance: 1 }
  expect tree.nearest(important).map(found => found.record.point.x) == [3]
}
