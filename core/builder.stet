// Puts places in the tree's order, and packs them.

part of tree

// Stands for a place while they're put in order. It's kept small, since it's moved at every level.
pub type Entry { x: u32, y: u32, pub readonly index: Size } where y < geometry.max_height

// A core takes about this many at a time.
const entries_per_job = 16_384

// Returns the tree of the places that `record_at` gives, and its names. The same places give the
// same tree, in any order.
pub fn build(
  map_size: MapSize,
  size: Size,
  record_at: pure fn(Size) -> Record,
) -> (Tree, List<u8>) {
  entries = arrangement(size, record_at)
  pack(map_size, size, at => record_at(entries[at].index))
}

// Returns the places' indexes, in the tree's order.
pub fn arrangement(size: Size, record_at: pure fn(Size) -> Record) -> List<Entry> {
  var entries = List.filled(size, Entry { x: 0, y: 0, index: 0 })
  entries.parallel_chunks(entries_per_job, (first, edit chunk) => {
    for at, edit entry in chunk {
      point = record_at(first + at).point
      entry = Entry { x: u32(point.x), y: u32(point.y), index: first + at }
    }
  })

  arrange(edit entries, depth_for(size), record_at)
  entries
}

// Does the same as `build`, for places that are already in order.
pub fn pack(map_size: MapSize, size: Size, record_at: pure fn(Size) -> Record) -> (Tree, List<u8>) {
  checked_pack(map_size, size, record_at)
    else panic("each name is a Text, and each place is on the map")
}

// For names that may not be UTF-8. It may return none if one isn't.
pub fn checked_pack(
  map_size: MapSize,
  size: Size,
  record_at: pure fn(Size) -> Record,
) -> (Tree, List<u8>)? {
  bounds = halving_bounds(size, depth_for(size))
  step = min(bounds.size - 1, leaves_per_run)
  run_count = (bounds.size - 1) / step

  // The cores pack a few runs at a time, so that the whole tree is never in memory twice.
  var runs = List.filled(min(run_count, runs_at_once), Run {}), whole = Run {}
  for first in 0..run_count by runs_at_once {
    runs.parallel_each((at, edit run) => {
      first_leaf = (first + at) * step
      run.fill(bounds[first_leaf..first_leaf + step + 1], record_at)
    })

    // Later runs are usually about as large as these, unless these have some giant names.
    if first == 0 {
      rounds = run_count / runs.size
      whole.leaves.reserve(runs.sum(run => run.leaves.size) * rounds + rows.padding)
      whole.names.reserve(min(runs.sum(run => run.names.size) * rounds, 64 * size))
    }

    for run in runs {
      whole.leaves.extend(run.leaves)
      whole.names.extend(run.names)
    }
  }

  whole.leaves.grow_by(rows.padding, 0)
  Run { leaves, names } = take whole
  tree = try Tree.index(map_size, size, leaves, names)
  (Tree { ..tree, leaves }, names)
}

// Both are powers of two, as the number of leaves is.
const leaves_per_run = 32
const runs_at_once = 128

// Some leaves that are next to each other, and their names.
type Run { leaves: List<u8> = [], names: List<u8> = [] }

simd fn Run.fill(edit self, bounds: [Int], record_at: pure fn(Size) -> Record) {
  // The places are scattered through memory. This loop is short, so it waits for many at once.
  first = bounds[0]
  records = List.filled_by(bounds[bounds.size - 1] - first, at => {
    record = record_at(first + at)
    record.name.prefetch(0)
    record
  })

  @leaves.clear()
  @names.clear()
  for number in 1..bounds.size {
    leaf.put(edit @leaves, edit @names, records[bounds[number - 1] - first..bounds[number] - first])
  }
}

// Returns where each part starts, and where the last ends, once `size` is halved `depth` times.
fn halving_bounds(size: Size, depth: Size) -> List<Int> {
  var bounds: List<Int> = [0, size]
  for _ in 0..depth {
    bounds = List.filled_by(2 * bounds.size - 1, at => (bounds[at / 2] + bounds[(at + 1) / 2]) / 2)
  }

  bounds
}

// allow(may-not-terminate): each call has a lower depth, and there are at most 52.
fn arrange(edit entries: [Entry], depth: Size, record_at: pure fn(Size) -> Record) {
  if depth == 0 {
    return entries.sort_with((a, b) => is_further_west(a, b, record_at))
  }

  middle = entries.size / 2
  if geometry.enclosing(entries, entry => Point { x: entry.x, y: entry.y }).is_wide() {
    sorted.select_nth(edit entries, middle, (a, b) => is_further_west(a, b, record_at))
  } else {
    sorted.select_nth(edit entries, middle, (a, b) => is_further_south(a, b, record_at))
  }

  if entries.size > entries_per_job {
    parallel.parts(
      edit entries,
      [0, middle, entries.size],
      (_, edit half) => arrange(edit half, depth - 1, record_at),
    )
  } else {
    arrange(edit entries[..middle], depth - 1, record_at)
    arrange(edit entries[middle..], depth - 1, record_at)
  }
}

// Each of these orders looks at every field, so that the input's order never decides.
inline fn is_further_west(a: Entry, b: Entry, record_at: pure fn(Size) -> Record) -> Bool {
  if a.x != b.x { return a.x < b.x }
  if a.y != b.y { return a.y < b.y }
  wins_tie(record_at(a.index), record_at(b.index))
}

inline fn is_further_south(a: Entry, b: Entry, record_at: pure fn(Size) -> Record) -> Bool {
  if a.y != b.y { return a.y < b.y }
  if a.x != b.x { return a.x < b.x }
  wins_tie(record_at(a.index), record_at(b.index))
}
