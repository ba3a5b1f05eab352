// Why building a tree loses no place.

part of tree

spec fn is_step(bounds: [Size], at: Int, size: Int, longest: Int) -> Bool {
  0 <= at < bounds.size - 1 and bounds[at] <= bounds[at + 1] <= min(size, bounds[at] + longest)
}

spec fn are_steps(bounds: [Size], size: Int, longest: Int) -> Bool {
  opaque

  claim if result { bounds.size > 1 }

  bounds.size > 1 and every at in 0..bounds.size - 1 { is_step(bounds, at, size, longest) }
}

// The bounds are in order, and a leaf has room for what's between each two.
spec fn are_bounds(bounds: [Size], size: Int) -> Bool { are_steps(bounds, size, lane_count) }

// It's the leaves from number `start` up to `end`.
spec fn Run.holds(self, bounds: [Size], start: Int, end: Int, spots: [Spot]) -> Bool {
  are_leaves(@leaves, @names, bounds, start, end, spots)
}

spec fn are_leaves(
  leaves: [u8],
  names: [u8],
  bounds: [Size],
  start: Int,
  end: Int,
  spots: [Spot],
) -> Bool {
  opaque

  0 <= start <= end < bounds.size
    and bounds[start] <= bounds[end] <= spots.size
    and is_run(leaves, names, end - start)
    and run_spots(leaves, names, end - start) == spots[bounds[start]..bounds[end]]
}

proof fn leaves_join(
  a: [u8],
  a_names: [u8],
  b: [u8],
  b_names: [u8],
  bounds: [Size],
  start: Int,
  middle: Int,
  end: Int,
  spots: [Spot],
) {
  require are_leaves(a, a_names, bounds, start, middle, spots),
    are_leaves(b, b_names, bounds, middle, end, spots)
  claim are_leaves(a + b, a_names + b_names, bounds, start, end, spots)

  leaf.runs_join(a, a_names, middle - start, b, b_names, end - middle)
}

proof fn runs_hold_both(
  a: Run,
  b: Run,
  both: Run,
  bounds: [Size],
  start: Int,
  middle: Int,
  end: Int,
  spots: [Spot],
) {
  require a.holds(bounds, start, middle, spots), b.holds(bounds, middle, end, spots)
  require both.leaves == a.leaves + b.leaves, both.names == a.names + b.names
  claim both.holds(bounds, start, end, spots)

  leaves_join(a.leaves, a.names, b.leaves, b.names, bounds, start, middle, end, spots)
}

proof fn run_holds_one_more(
  before: Run,
  after: Run,
  bounds: [Size],
  start: Int,
  end: Int,
  spots: [Spot],
) {
  spec (leaves, names) = (after.leaves[before.leaves.size..], after.names[before.names.size..])

  require before.holds(bounds, start, end, spots), 0 <= end < bounds.size - 1
  require before.leaves.is_prefix_of(after.leaves), before.names.is_prefix_of(after.names)
  require bounds[end] <= bounds[end + 1] <= spots.size
  require is_run(leaves, names, 1),
    run_spots(leaves, names, 1) == spots[bounds[end]..bounds[end + 1]]

  claim after.holds(bounds, start, end + 1, spots)

  leaves_join(before.leaves, before.names, leaves, names, bounds, start, end, end + 1, spots)
}

// There's one entry for each index.
pub spec fn is_arrangement(entries: [Entry], size: Int) -> Bool {
  entries.size == size
    and (every entry in entries { entry.index < size })
    and is_permutation(entries.map(entry => Int(entry.index)), range_list(0, size))
}

proof fn range_has_each_once(size: Int, index: Int) {
  require size >= 0
  decreases size
  claim range_list(0, size).count_of(index) == Int(0 <= index < size)

  if size > 0 { range_has_each_once(size - 1, index) }
}

proof fn each_once_is_range(indexes: [Int]) {
  require every index in indexes { 0 <= index < indexes.size }
  require every index in 0..indexes.size { indexes.count_of(index) == 1 }
  claim is_permutation(indexes, range_list(0, indexes.size))

  prove every index in indexes + range_list(0, indexes.size) {
    indexes.count_of(index) == range_list(0, indexes.size).count_of(index)
  } by {
    range_has_each_once(indexes.size, index)
  }
}

spec fn spots_of_entries(entries: [Entry], spots: [Spot]) -> [Spot] {
  entries.map(entry => spot_or_blank(spots, entry.index))
}

spec fn spot_or_blank(spots: [Spot], index: Int) -> Spot {
  if 0 <= index < spots.size { spots[index] } else { Spot { x: 0, y: 0, importance: 0, name: [] } }
}

proof fn arranging_keeps_spots(entries: [Entry], spots: [Spot]) {
  require is_arrangement(entries, spots.size)
  claim is_permutation(spots_of_entries(entries, spots), spots)

  indexes = entries.map(entry => Int(entry.index))
  prove spots_of_entries(entries, spots) == indexes.map(index => spot_or_blank(spots, index))
  prove spots == range_list(0, spots.size).map(index => spot_or_blank(spots, index))
}
