// Finds the nearest records, by going into the nearest of each node's boxes first.

part of tree

pub data Found { record: Record, squared_distance: Int }

// What a place has to match to be worth a closer look: the worst of the places that are kept.
type Cutoff { squared_distance: Int, importance: Importance }

fn Cutoff.new(worst: Found) -> Cutoff {
  Cutoff { squared_distance: worst.squared_distance, importance: worst.record.importance }
}

// A tie is let through, since a name may decide it. This serves for a box too, given its gap and
// its peak.
inline fn Cutoff.admits(self, squared_distance: Int, importance: Importance) -> Bool {
  (squared_distance < @squared_distance)
    | ((squared_distance == @squared_distance) & (importance >= @importance))
}

type Search {
  query: Query,
  names: [u8],
  // The worst is first, ready to be replaced.
  best: Heap<Found> = Heap(),
  // It admits everything until `best` is full.
  cutoff: Cutoff = Cutoff { squared_distance: Int.max_value(), importance: 0 },
}

// Returns the best first. The query has to be for the tree's map.
pub inline fn Tree.nearest(self, names: Str, query: Query) -> List<Neighbor> {
  proved require @is_sound(names.size), query.width == @map_size.width

  @quick_search(names, query) else @exact_search(names, query)
}

fn Tree.exact_search(self, names: Str, query: Query) -> List<Neighbor> {
  if query.count == 0 { return [] }

  var search = Search { query, names: names.bytes }
  search.visit(self, 0)
  var best = (take search.best).into_list()
  best.sort_with(is_better)
  best.map((Found { record, .. }) => query.neighbor(record.text(), record.point, record.importance))
}

// Stands for the gap of a box that has been dealt with. No real one is this large.
const dealt_with = Int.max_value()

// allow(may-not-terminate): each call goes down a level, and there are at most 13.
simd fn Search.visit(edit self, tree: Tree, number: Size) {
  node = tree.nodes[number]
  var gaps = [dealt_with; lane_count]
  for lane in 0..tree.child_count(number) {
    gaps[lane] = node.rect(lane).squared_gap(@query.from, @query.width)
  }

  loop {
    // The cutoff may have tightened since the last box.
    for lane in 0..lane_count {
      gaps[lane] = if @wants(gaps[lane], node.peak[lane]) { gaps[lane] } else { dealt_with }
    }

    nearest = nearest_lane(gaps)
    if gaps[nearest] == dealt_with { return }
    gaps[nearest] = dealt_with

    if number < tree.first_lowest() {
      @visit(tree, tree.first_child(number) + nearest)
    } else {
      starts = tree.starts[number - tree.first_lowest()]
      tree.prefetch_leaf(starts, nearest)
      prefetch_names(@names, starts, nearest)
      tree.prefetch_leaf(starts, nearest_lane(gaps))
      @scan(tree.leaf(starts, nearest), starts.names[nearest])
    }
  }
}

inline fn nearest_lane(gaps: [Int; lane_count]) -> Lane {
  var least = dealt_with
  for lane in 0..lane_count { least = min(least, gaps[lane]) }
  masks.bitmask_x16(lane => gaps[lane] == least).trailing_zeros()
}

inline fn Search.scan(edit self, leaf: Leaf, names_start: Size) {
  (xs, ys, importances) = (leaf.x_offsets(), leaf.y_offsets(), leaf.importances())
  var distances = [dealt_with; lane_count]
  for slot in 0..leaf.count {
    point = Point { x: leaf.west + xs[slot], y: leaf.south + ys[slot] }
    distances[slot] = geometry.squared_distance(@query.from, point, @query.width)
  }

  // Taking the nearest first tightens the cutoff soonest, so that fewer are kept only to be
  // replaced.
  loop {
    for slot in 0..lane_count {
      distances[slot] = if @wants(distances[slot], importances[slot]) {
        distances[slot]
      } else {
        dealt_with
      }
    }

    nearest = nearest_lane(distances)
    squared_distance = replace(edit distances[nearest], dealt_with)
    if squared_distance == dealt_with { return }
    @keep(Found { record: leaf.record(nearest, @names[names_start..]), squared_distance })
  }
}

inline fn Search.wants(self, squared_distance: Int, importance: Importance) -> Bool {
  (importance >= @query.least_importance) & @cutoff.admits(squared_distance, importance)
}

fn Search.keep(edit self, found: Found) {
  from found

  if @best.size < @query.count {
    @best.push(found, (a, b) => is_better(b, a))
  } else if is_better(found, @worst()) {
    @best.replace_first(found, (a, b) => is_better(b, a))
  }

  if @best.size == @query.count { @cutoff = Cutoff(@worst()) }
}

fn Search.worst(self) -> Found {
  @best.peek() else panic("a query asks for at least one place")
}

inline fn is_better(a: Found, b: Found) -> Bool {
  // Nothing comes ahead of a nearer place, or of one that's as near and more important.
  claim if a.squared_distance != b.squared_distance {
    result == (a.squared_distance < b.squared_distance)
  }

  claim if a.squared_distance == b.squared_distance and a.record.importance != b.record.importance {
    result == (a.record.importance > b.record.importance)
  }

  if a.squared_distance != b.squared_distance { return a.squared_distance < b.squared_distance }
  wins_tie(a.record, b.record)
}

fn wins_tie(a: Record, b: Record) -> Bool {
  if a.importance != b.importance { return a.importance > b.importance }
  (a.name, a.point.x, a.point.y) < (b.name, b.point.x, b.point.y)
}

// No place in a box that the cutoff turns away could have replaced the worst of those kept.
pub proof fn skipping_loses_nothing(
  query: Query,
  worst: Found,
  rect: Rect,
  peak: Importance,
  record: Record,
) {
  require rect.east < query.width, rect.has(record.point), record.importance <= peak
  require not Cutoff(worst).admits(rect.squared_gap(query.from, query.width), peak)

  claim not is_better(
    Found {
      record,
      squared_distance: geometry.squared_distance(query.from, record.point, query.width),
    },
    worst,
  )
}
