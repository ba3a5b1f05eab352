// Puts places in the tree's order, and packs them.

part of tree

// Stands for a place while they're put in order. It's kept small, since it's moved at every level.
pub type Entry { x: u32, y: u32, pub readonly index: Size }

// A core takes about this many at a time.
const entries_per_job = 16_384

// Returns the tree of the places that `record_at` gives, and its names. The same places give the
// same tree, in any order.
pub fn build(size: Size, record_at: pure fn(Size) -> Record) -> (Tree, List<u8>) {
  entries = arrangement(size, record_at)
  pack(size, at => record_at(entries[at].index))
}

// Returns the places' indexes, in the tree's order.
pub fn arrangement(size: Size, record_at: pure fn(Size) -> Record) -> List<Entry> {
  var entries = List.filled(size, Entry { x: 0, y: 0, index: 0 })
  entries.parallel_chunks(entries_per_job, (first, edit chunk) => {
    for at, edit entry in chunk {
      point = record_at(first + at).point
      entry = Entry { x: u32(point.x), y: u32(point.y), index: first + at }
    }
  })

  arrange(edit entries, depth_for(size), record_at)
  entries
}

// Does the same as `build`, for places that are already in order.
pub fn pack(size: Size, record_at: pure fn(Size) -> Record) -> (Tree, List<u8>) {
  bounds = halving_bounds(size, depth_for(size))
  leaf_count = bounds.size - 1
  step = min(leaf_count, lane_count * nodes_per_job / 2)
  runs = parallel.filled_by(
    leaf_count / step,
    job => pack_run(bounds[job * step..(job + 1) * step + 1], record_at),
  )

  (leaves, names) = jobs.both(
    16 * size,
    () => concat(runs.map(run => run.leaves[..]) + [rows.zeros[..]]),
    () => concat(runs.map(run => run.names[..])),
  )
  tree = Tree.index(size, leaves, names) else panic("the leaves were just written")
  (Tree { ..tree, leaves }, names)
}

// Some leaves that are next to each other, and their names.
type Run { leaves: List<u8> = [], names: List<u8> = [] }

simd fn pack_run(bounds: [Int], record_at: pure fn(Size) -> Record) -> Run {
  var run = Run {}, records = List<Record>()
  for number in 1..bounds.size {
    records.clear()
    for at in bounds[number - 1]..bounds[number] {
      record = record_at(at)
      record.name.prefetch(0)
      records.push(record)
    }

    leaf.put(edit run.leaves, edit run.names, records)
  }

  run
}

// Returns where each part starts, and where the last ends, once `size` is halved `depth` times.
fn halving_bounds(size: Size, depth: Size) -> List<Int> {
  var bounds: List<Int> = [0, size]
  for _ in 0..depth {
    bounds = List.filled_by(2 * bounds.size - 1, at => (bounds[at / 2] + bounds[(at + 1) / 2]) / 2)
  }

  bounds
}

// allow(deep-input): each level halves the number of places.
fn arrange(edit entries: [Entry], depth: Size, record_at: pure fn(Size) -> Record) {
  decreases depth

  if depth == 0 {
    return entries.sort_with((a, b) => is_further_west(a, b, record_at))
  }

  middle = entries.size / 2
  if geometry.enclosing(entries, entry => Point { x: entry.x, y: entry.y }).is_wide() {
    sorted.select_nth(edit entries, middle, (a, b) => is_further_west(a, b, record_at))
  } else {
    sorted.select_nth(edit entries, middle, (a, b) => is_further_south(a, b, record_at))
  }

  if entries.size > entries_per_job {
    parallel.parts(
      edit entries,
      [0, middle, entries.size],
      (_, edit half) => arrange(edit half, depth - 1, record_at),
    )
  } else {
    arrange(edit entries[..middle], depth - 1, record_at)
    arrange(edit entries[middle..], depth - 1, record_at)
  }
}

// Each of these orders looks at every field, so that the input's order never decides.
inline fn is_further_west(a: Entry, b: Entry, record_at: pure fn(Size) -> Record) -> Bool {
  if a.x != b.x { return a.x < b.x }
  if a.y != b.y { return a.y < b.y }
  wins_tie(record_at(a.index), record_at(b.index))
}

inline fn is_further_south(a: Entry, b: Entry, record_at: pure fn(Size) -> Record) -> Bool {
  if a.y != b.y { return a.y < b.y }
  if a.x != b.x { return a.x < b.x }
  wins_tie(record_at(a.index), record_at(b.index))
}
