// Puts places in the tree's order, and packs them.

part of tree

// Stands for a place while they're put in order. It's kept small, since it's moved at every level.
pub type Entry { x: u32, y: u32, pub readonly index: Size } where y < geometry.max_height

// A core takes about this many at a time.
const entries_per_job = 16_384

// Numbered places to make a tree of. Several cores may be asking for them at once.
pub trait Source {
  spec spots(self) -> [Spot]

  size(self) -> Size
    claim never panics
    claim result == @spots().size

  record(self, index: Size) -> Record
    from self
    require index < @size()
    claim never panics
    claim result.spot() == @spots()[index]
}

pub data Records { items: [Record] }

pub Records is Source {
  spec fn spots(self) -> [Spot] { @items.map(record => record.spot()) }

  inline fn size(self) -> Size { @items.size }

  inline fn record(self, index: Size) -> Record { @items[index] }
}

// Another source's places, in the entries' order.
type Arranged<S: Source> { source: read S, entries: [Entry] }
  claim every entry in @entries { entry.index < @source.spots().size }

Arranged<S> is Source {
  spec fn spots(self) -> [Spot] { spots_of_entries(@entries, @source.spots()) }

  inline fn size(self) -> Size { @entries.size }

  inline fn record(self, index: Size) -> Record { @source.record(@entries[index].index) }
}

// Returns the tree of the places, and its names. The same places give the same tree, in any order.
pub fn build<S: Source>(map_size: MapSize, source: S) -> (Tree, List<u8>) {
  claim result.0.is_finished(result.1) and result.0.map_size == map_size

  claim result.0.size == source.spots().size

  // No place is lost, repeated or changed.
  claim is_permutation(result.0.spots(result.1), source.spots())

  entries = arrangement(source.size(), index => source.record(index))
  proof arranging_keeps_spots(entries, source.spots())
  pack(map_size, Arranged { source, entries }) else {
    panic("each name is a Text, and each place is on the map")
  }
}

// Returns the places' indexes, in the tree's order.
pub fn arrangement(size: Size, record_at: pure fn(Size) -> Record) -> List<Entry> {
  claim is_arrangement(result, size)

  var entries = List.filled(size, Entry { x: 0, y: 0, index: 0 })
  entries.parallel_chunks(entries_per_job, (first, edit chunk) => {
    for at, edit entry in chunk {
      point = record_at(first + at).point
      entry = Entry { x: u32(point.x), y: u32(point.y), index: first + at }
    }
  })

  arrange(edit entries, depth_for(size), record_at)

  // The prover can't show that `sorted.select_nth` only moves items of this size.
  if not has_each_index_once(entries) { panic("arranging only moves the entries") }
  entries
}

fn has_each_index_once(entries: [Entry]) -> Bool {
  spec indexes = entries.map(entry => Int(entry.index))

  claim if result { is_arrangement(entries, entries.size) }

  var is_seen = List.filled(entries.size, false)
  for at, entry in entries {
    invariant is_seen.size == entries.size and is_seen.count(seen => seen) == at
    invariant every index, seen in is_seen { indexes[..at].count_of(index) == Int(seen) }

    if entry.index >= entries.size or is_seen[entry.index] { return false }
    is_seen[entry.index] = true
  }

  proof each_once_is_range(indexes)
  true
}

// Does the same as `build`, for places that are already in order. It returns none if one is off the
// map, and may if a name isn't UTF-8.
pub fn pack<S: Source>(map_size: MapSize, source: S) -> (Tree, List<u8>)? {
  claim if result is some((tree, names)) {
    tree.is_finished(names)
      and tree.map_size == map_size
      and tree.spots(names) == source.spots()
      and tree.size == source.spots().size
  }

  size = source.size()
  var whole = packed_leaves(halving_bounds(size, depth_for(size)), source)
  spec leaf_count = 1 << depth_for(size)
  proof leaf.runs_join(whole.leaves, whole.names, leaf_count, repeated_byte(0, rows.padding), [], 0)
  whole.leaves.grow_by(rows.padding, 0)

  Run { leaves, names } = take whole
  index = try index_leaves(map_size, size, leaves, names)
  (Tree(index, leaves, names), names)
}

// Makes a leaf of the places between each bound and the next.
fn packed_leaves<S: Source>(bounds: [Size], source: S) -> Run {
  proved require are_bounds(bounds, source.spots().size)
  proved require bounds[0] == 0, bounds[bounds.size - 1] == source.spots().size
  claim result.holds(bounds, 0, bounds.size - 1, source.spots())

  // The cores pack a few runs at a time, so that the whole tree is never in memory twice.
  leaf_count = bounds.size - 1
  var runs = List.filled(min(leaf_count.ceil_div(leaves_per_run), runs_at_once), Run {})
  var whole = Run {}, first = 0
  while first < leaf_count {
    // The leaves so far read back as the places so far.
    invariant whole.holds(bounds, 0, first, source.spots())

    fill_runs(edit runs, bounds, first, source)
    if first == 0 { whole.reserve_for(runs, leaf_count, bounds[leaf_count]) }
    for at, run in runs {
      spec before = whole
      whole.leaves.extend(run.leaves)
      whole.names.extend(run.names)
      proof runs_hold_both(
        before,
        run,
        whole,
        bounds,
        0,
        run_start(bounds, first, at),
        run_start(bounds, first, at + 1),
        source.spots(),
      )
    }

    first = run_start(bounds, first, runs.size)
  }

  whole
}

// Both are powers of two, as the number of leaves is.
const leaves_per_run = 32
const runs_at_once = 128

// The first leaf of a run, among those that begin at leaf `first`.
inline fn run_start(bounds: [Size], first: Size, at: Size) -> Int {
  min(first + leaves_per_run * at, bounds.size - 1)
}

fn fill_runs<S: Source>(edit runs: [Run], bounds: [Size], first: Size, source: S) {
  proved require are_bounds(bounds, source.spots().size)
  claim every at, run in runs {
    run.holds(
      bounds,
      run_start(bounds, first, at),
      run_start(bounds, first, at + 1),
      source.spots(),
    )
  }

  runs.parallel_each((at, edit run) => {
    invariant every done, filled in runs {
      done >= at
        or filled.holds(
          bounds,
          run_start(bounds, first, done),
          run_start(bounds, first, done + 1),
          source.spots(),
        )
    }

    run.fill(bounds, run_start(bounds, first, at), run_start(bounds, first, at + 1), source)
  })
}

// Some leaves that are next to each other, and their names.
type Run { leaves: List<u8> = [], names: List<u8> = [] }

// Later runs are usually about as large as the first, unless those have some giant names.
fn Run.reserve_for(edit self, first_runs: [Run], leaf_count: Size, place_count: Size) {
  claim never panics
  claim identical(self, old self)

  rounds = leaf_count.ceil_div(leaves_per_run * runs_at_once)
  var leaves_size = 0, names_size = 0
  for run in first_runs {
    leaves_size = leaves_size.saturating_add(run.leaves.size.saturating_mul(rounds))
    names_size = names_size.saturating_add(run.names.size.saturating_mul(rounds))
  }

  @leaves.reserve(leaves_size.saturating_add(rows.padding))
  @names.reserve(min(names_size, 64 * place_count))
}

// Makes the leaves from number `start` up to `end`.
simd fn Run.fill<S: Source>(edit self, bounds: [Size], start: Size, end: Size, source: S) {
  proved require are_bounds(bounds, source.spots().size)
  proved require start <= end < bounds.size
  claim @holds(bounds, start, end, source.spots())

  // The places are scattered through memory. This loop is short, so it waits for many at once.
  first = bounds[start]
  records = List.filled_by(bounds[end] - first, at => {
    record = source.record(first + at)
    record.name.prefetch(0)
    record
  })

  @leaves.clear()
  @names.clear()
  for number in start..end {
    own = records[bounds[number] - first..bounds[number + 1] - first]
    spec before = self
    leaf.put(edit @leaves, edit @names, own)
    proof run_holds_one_more(before, self, bounds, start, number, source.spots())
  }
}

// Returns where each part starts, and where the last ends, once `size` is halved `depth` times.
fn halving_bounds(size: Size, depth: Depth) -> List<Size> {
  proved require size <= lane_count << depth
  claim never panics
  claim result.size == (1 << depth) + 1 and result[0] == 0 and result[result.size - 1] == size
  claim are_bounds(result, size)

  var bounds: List<Size> = [0, size]
  for level in 0..depth {
    bounds = halved(bounds, proof_only(size), proof_only(lane_count << (depth - level - 1)))
  }

  bounds
}

// Puts another bound midway between each two.
fn halved(bounds: [Size], size: ProofOnly<Int>, half_step: ProofOnly<Int>) -> List<Size> {
  proved require are_steps(bounds, size, 2 * half_step)
  claim never panics
  claim result.size == 2 * bounds.size - 1 and are_steps(result, size, half_step)
  claim result[0] == bounds[0] and result[result.size - 1] == bounds[bounds.size - 1]

  List.filled_by(2 * bounds.size - 1, at => Size((bounds[at / 2] + bounds[(at + 1) / 2]) / 2))
}

// allow(may-not-terminate): each call has a lower depth, and there are at most 52.
fn arrange(edit entries: [Entry], depth: Size, record_at: pure fn(Size) -> Record) {
  if depth == 0 {
    return entries.sort_with((a, b) => is_further_west(a, b, record_at))
  }

  middle = entries.size / 2
  if geometry.enclosing(entries, entry => Point { x: entry.x, y: entry.y }).is_wide() {
    sorted.select_nth(edit entries, middle, (a, b) => is_further_west(a, b, record_at))
  } else {
    sorted.select_nth(edit entries, middle, (a, b) => is_further_south(a, b, record_at))
  }

  if entries.size > entries_per_job {
    parallel.parts(
      edit entries,
      [0, middle, entries.size],
      (_, edit half) => arrange(edit half, depth - 1, record_at),
    )
  } else {
    arrange(edit entries[..middle], depth - 1, record_at)
    arrange(edit entries[middle..], depth - 1, record_at)
  }
}

// Each of these orders looks at every field, so that the input's order never decides.
inline fn is_further_west(a: Entry, b: Entry, record_at: pure fn(Size) -> Record) -> Bool {
  if a.x != b.x { return a.x < b.x }
  if a.y != b.y { return a.y < b.y }
  wins_tie(record_at(a.index), record_at(b.index))
}

inline fn is_further_south(a: Entry, b: Entry, record_at: pure fn(Size) -> Record) -> Bool {
  if a.y != b.y { return a.y < b.y }
  if a.x != b.x { return a.x < b.x }
  wins_tie(record_at(a.index), record_at(b.index))
}
