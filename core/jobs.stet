// Shares work among the cores, but only when there's enough of it to be worth waking them.

import parallel

// About as many bytes as one core gets through in the time that it takes to wake another.
const min_shared_size = 256 * 1024

// Returns both results. `size` is roughly how many bytes they go through.
pub inline fn both<A: Owned, B: Owned, E>(
  size: Int,
  first: pure fn() -> A fails E,
  second: pure fn() -> B fails E,
) -> (A, B) fails E {
  if size < min_shared_size { (first(), second()) } else { parallel.both_complete(first, second) }
}
