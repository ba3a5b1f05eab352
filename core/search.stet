// Finds the nearest records, by going into the nearer half of each box first.

part of tree

pub data Query { from: Point, width: Width, count: Size, least_importance: Importance }
  where from.x < width

pub data Found { record: Record, squared_distance: Int }

// What a place has to match to be worth a closer look: the worst of the places that are kept.
type Cutoff { squared_distance: Int, importance: Importance }

fn Cutoff.new(worst: Found) -> Cutoff {
  Cutoff { squared_distance: worst.squared_distance, importance: worst.record.importance }
}

// A tie is let through, since a name may decide it. This serves for a box too, given its gap and
// its peak.
fn Cutoff.admits(self, squared_distance: Int, importance: Importance) -> Bool {
  squared_distance < @squared_distance
    or squared_distance == @squared_distance and importance >= @importance
}

type Search {
  query: Query,
  // The worst is first, ready to be replaced.
  best: Heap<Found> = Heap(),
  // It admits everything until `best` is full.
  cutoff: Cutoff = Cutoff { squared_distance: Int.max_value(), importance: 0 },
}

// Returns the best first. The tree has to lie within the query's width.
pub fn Tree.nearest(self, query: Query) -> List<Found> {
  if query.count == 0 { return [] }

  var search = Search { query }
  search.visit(self, @root)
  var found = (take search.best).into_list()
  found.sort_with((a, b) => @is_better(a, b))
  found
}

// `simd` is here for the processor's faster shifts and masks, and not for vectors.
// allow(deep-input): each level halves the number of places.
simd fn Search.visit(edit self, tree: Tree, cell: Cell) {
  decreases tree.levels.size - cell.depth

  if tree.is_leaf(cell) { return @scan(tree, cell) }

  tree.prefetch_below(cell)
  median = tree.median(cell)
  (low, high) = cell.halves(median)
  low_gap = low.rect.squared_gap(@query.from, @query.width)
  high_gap = high.rect.squared_gap(@query.from, @query.width)
  if low_gap <= high_gap {
    if @wants(low_gap, low.peak) { @visit(tree, low) }
    if @wants(high_gap, high.peak) { @visit(tree, high) }
  } else {
    if @wants(high_gap, high.peak) { @visit(tree, high) }
    if @wants(low_gap, low.peak) { @visit(tree, low) }
  }

  // The median comes last, when the cutoff is tightest. It lies in both halves, so it's no nearer
  // than either.
  if max(low_gap, high_gap) <= @cutoff.squared_distance { @offer(tree, median.record) }
}

// On a large table a search mostly waits for memory. The boxes below this one are next to each
// other, so they can be fetched before it's known which of them the search will go into.
inline fn Tree.prefetch_below(self, cell: Cell) {
  if @levels.get(cell.depth + 2) is some(level) {
    @medians.prefetch(level.record_start(4 * cell.index + 2, bits_for(@root.peak)) / 8)
  }

  levels_left = @levels.size - cell.depth
  if levels_left == 3 {
    @leaf_starts.prefetch(8 * cell.index)
    @leaf_starts.prefetch(8 * cell.index + 7)
  } else if levels_left == 1 {
    start = @leaf_starts[2 * cell.index] / 8
    for offset in 0..3 * 64 by 64 { @leaves.prefetch(start + offset) }
    @names.prefetch_start(cell.first)
    @names.prefetch_start(cell.first + cell.count)
  }
}

inline fn Search.scan(edit self, tree: Tree, cell: Cell) {
  leaf = tree.leaf(cell)
  for slot in 0..cell.count {
    record = tree.leaf_record(leaf, slot)
    if record.importance < @query.least_importance { break }  // The rest are no more important.
    @offer(tree, record)
  }
}

fn Search.wants(self, squared_distance: Int, importance: Importance) -> Bool {
  importance >= @query.least_importance and @cutoff.admits(squared_distance, importance)
}

inline fn Search.offer(edit self, tree: Tree, record: Record) {
  squared_distance = geometry.squared_distance(@query.from, record.point, @query.width)
  if @wants(squared_distance, record.importance) { @keep(tree, Found { record, squared_distance }) }
}

fn Search.keep(edit self, tree: Tree, found: Found) {
  tree.names.prefetch(found.record.position)
  if @best.size < @query.count {
    @best.push(found, (a, b) => tree.is_better(b, a))
  } else if tree.is_better(found, @worst()) {
    @best.replace_first(found, (a, b) => tree.is_better(b, a))
  }

  if @best.size == @query.count { @cutoff = Cutoff(@worst()) }
}

fn Search.worst(self) -> Found {
  @best.peek() else panic("a query asks for at least one place")
}

inline fn Tree.is_better(self, a: Found, b: Found) -> Bool {
  // Nothing comes ahead of a nearer place, or of one that's as near and more important.
  claim if a.squared_distance != b.squared_distance {
    result == (a.squared_distance < b.squared_distance)
  }

  claim if a.squared_distance == b.squared_distance and a.record.importance != b.record.importance {
    result == (a.record.importance > b.record.importance)
  }

  if a.squared_distance != b.squared_distance { return a.squared_distance < b.squared_distance }
  @wins_tie(a.record, b.record)
}

fn Tree.wins_tie(self, a: Record, b: Record) -> Bool {
  if a.importance != b.importance { return a.importance > b.importance }
  (@names.bytes_at(a.position), a.point.x, a.point.y)
    < (@names.bytes_at(b.position), b.point.x, b.point.y)
}

// No place in a box that the cutoff turns away could have replaced the worst of those kept.
pub proof fn skipping_loses_nothing(
  tree: Tree,
  query: Query,
  worst: Found,
  rect: Rect,
  peak: Importance,
  record: Record,
) {
  require rect.east < query.width, rect.has(record.point), record.importance <= peak
  require not Cutoff(worst).admits(rect.squared_gap(query.from, query.width), peak)

  claim not tree.is_better(
    Found {
      record,
      squared_distance: geometry.squared_distance(query.from, record.point, query.width),
    },
    worst,
  )
}
