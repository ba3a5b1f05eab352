// Why a greatest distance changes nothing else in an answer.

part of answers

// Dropping the places that are beyond a limit leaves a right answer.
pub proof fn near_part_is_answer(
  query: Query,
  all: [Spot],
  neighbors: [Neighbor],
  near: [Neighbor],
) {
  require query.unlimited().is_answer(all, neighbors)
  require near == neighbors.filter(neighbor => query.reaches(neighbor.squared_distance))
  claim query.is_answer(all, near)

  found = neighbors.map(neighbor => spot_of(neighbor.place, query.west, query.south))
  kept = found.filter(spot => query.wants(spot))
  prove near.map(neighbor => spot_of(neighbor.place, query.west, query.south)) == kept

  prove query.is_best_of(all, kept)
}

// There's only one right answer, so it's the one that any other way of finding it gives.
proof fn best_are_unique(query: Query, all: [Spot], one: [Spot], other: [Spot]) {
  require query.is_best_of(all, one), query.is_best_of(all, other)
  claim one == other

  best_start_alike(query, all, one, other, min(one.size, other.size))
  if one.size < other.size { next_is_no_better(query, all, one, other, one.size) }
  if other.size < one.size { next_is_no_better(query, all, other, one, other.size) }
}

proof fn best_start_alike(query: Query, all: [Spot], one: [Spot], other: [Spot], size: Int) {
  require query.is_best_of(all, one), query.is_best_of(all, other)
  require 0 <= size <= min(one.size, other.size)
  decreases size
  claim one[..size] == other[..size]

  if size > 0 {
    best_start_alike(query, all, one, other, size - 1)
    next_is_no_better(query, all, one, other, size - 1)
    next_is_no_better(query, all, other, one, size - 1)
  }
}

proof fn next_is_no_better(query: Query, all: [Spot], one: [Spot], other: [Spot], at: Int) {
  require query.is_best_of(all, one), query.is_best_of(all, other)
  require 0 <= at < other.size, at <= one.size, one[..at] == other[..at]
  claim at < one.size and not query.outranks(other[at], one[at])

  // `one` has to have this place later on, or else to have left it out for better ones.
  next = other[at]
  prove other[at..].count_of(next) > 0
}

// So the answer with a limit is the answer without one, less the places that are beyond it.
pub proof fn limit_changes_nothing_else(
  query: Query,
  all: [Spot],
  unlimited: [Neighbor],
  limited: [Neighbor],
) {
  require query.unlimited().is_answer(all, unlimited), query.is_answer(all, limited)
  claim limited == unlimited.filter(neighbor => query.reaches(neighbor.squared_distance))

  near = unlimited.filter(neighbor => query.reaches(neighbor.squared_distance))
  near_part_is_answer(query, all, unlimited, near)
  best_are_unique(
    query,
    all,
    near.map(neighbor => spot_of(neighbor.place, query.west, query.south)),
    limited.map(neighbor => spot_of(neighbor.place, query.west, query.south)),
  )
}
