// Why the networks sort.
//
// Pick any limit, and keep only which lanes are below it. An exchange does to those 16 bits what it
// does to the numbers, so it's enough to try the network on every row of bits.

part of rows

spec fn bit_if(is_set: Bool, lane: Int) -> u16 {
  if is_set { u16(1) <<% (lane & 15) } else { 0 }
}

spec fn lanes_where(is_set: fn(Int) -> Bool) -> u16 {
  bit_if(is_set(0), 0)
    | bit_if(is_set(1), 1)
    | bit_if(is_set(2), 2)
    | bit_if(is_set(3), 3)
    | bit_if(is_set(4), 4)
    | bit_if(is_set(5), 5)
    | bit_if(is_set(6), 6)
    | bit_if(is_set(7), 7)
    | bit_if(is_set(8), 8)
    | bit_if(is_set(9), 9)
    | bit_if(is_set(10), 10)
    | bit_if(is_set(11), 11)
    | bit_if(is_set(12), 12)
    | bit_if(is_set(13), 13)
    | bit_if(is_set(14), 14)
    | bit_if(is_set(15), 15)
}

spec fn exchanged(bits: u16, flip: Lane, upper: Lane) -> u16 {
  opaque

  claim every lane in 0..lane_count {
    has_bit(result, lane) == exchanged_bit(bits, flip, upper, lane)
  }

  lanes_where(lane => exchanged_bit(bits, flip, upper, lane))
}

spec fn exchanged_bit(bits: u16, flip: Lane, upper: Lane, lane: Int) -> Bool {
  (own, other) = (has_bit(bits, lane), has_bit(bits, (lane ^ flip) & 15))
  if lane & upper == 0 { own or other } else { own and other }
}

spec fn count_lanes(bits: u16) -> Int { bits.count_ones() }

spec fn first_lanes(count: Int) -> u16 {
  opaque

  claim every lane in 0..lane_count { has_bit(result, lane) == (lane < count) }

  lanes_where(lane => lane < count)
}

proof fn same_lanes(a: u16, b: u16) {
  require every lane in 0..16 { has_bit(a, lane) == has_bit(b, lane) }
  claim a == b by bits
}

spec fn fours_sorted(bits: u16) -> u16 { exchanged(exchanged(bits, 2, 2), 1, 1) }

proof fn network_sorts_bits(bits: u16) {
  spec fours = exchanged(exchanged(exchanged(bits, 1, 1), 3, 2), 1, 1)
  spec eights = fours_sorted(exchanged(fours, 7, 4))

  claim fours_sorted(exchanged(exchanged(eights, 15, 8), 4, 4))
    == first_lanes(count_lanes(bits)) by bits
}

proof fn merges_bits(a_count: LaneCount, b_count: LaneCount, bits: u16) {
  require every lane in 0..16 {
    has_bit(bits, lane) == (lane < a_count or 15 - lane < b_count)
  }

  claim fours_sorted(exchanged(exchanged(bits, 8, 8), 4, 4))
    == first_lanes(a_count + b_count) by bits
}

proof fn sorted_bits(bits: u16) {
  require every lane in 0..15 { has_bit(bits, lane) or not has_bit(bits, lane + 1) }
  claim bits == first_lanes(count_lanes(bits)) by bits
}

proof fn network_merges_bits(a: Row, b: Row, bitonic: Row, limit: Int) {
  spec (a_count, b_count) = (count_lanes(lanes_below(a, limit)), count_lanes(lanes_below(b, limit)))

  require is_sorted(a), is_sorted(b)
  require every lane in 0..lane_count { bitonic[lane] == min(a[lane], b[15 - lane]) }

  claim fours_sorted(exchanged(exchanged(lanes_below(bitonic, limit), 8, 8), 4, 4))
    == first_lanes(a_count + b_count)

  sorted_bits(lanes_below(a, limit))
  sorted_bits(lanes_below(b, limit))
  merges_bits(a_count, b_count, lanes_below(bitonic, limit))
}

proof fn more_bits(fewer: u16, more: u16) {
  require every lane in 0..16 { has_bit(more, lane) or not has_bit(fewer, lane) }
  claim count_lanes(fewer) <= count_lanes(more) by bits
  claim fewer == more or count_lanes(fewer) < count_lanes(more) by bits
}

spec fn count_below(row: Row, limit: Int) -> Int { count_lanes(lanes_below(row, limit)) }

// The count steps up at just the numbers that the row has.
proof fn count_steps(row: Row, value: u32) {
  claim count_below(row, value) <= count_below(row, value + 1)
  claim has(row, value) == (count_below(row, value) < count_below(row, value + 1))

  more_bits(lanes_below(row, value), lanes_below(row, value + 1))
}

proof fn counts_give_order(row: Row, all: Row) {
  require every limit: Int {
    lanes_below(all, limit) == first_lanes(count_lanes(lanes_below(row, limit)))
  }

  claim is_sorted(all)
  claim every lane in 0..lane_count { has(row, all[lane]) and has(all, row[lane]) }

  prove every later in 0..lane_count {
    every earlier in 0..later { all[earlier] <= all[later] }
  } by {
    prove has_bit(lanes_below(all, all[later] + 1), later)
  }

  prove every lane in 0..lane_count { has(row, all[lane]) } by { count_steps(row, all[lane]) }

  prove every lane in 0..lane_count { has(all, row[lane]) } by {
    count_steps(row, row[lane])
    at = count_below(row, row[lane])
    prove has_bit(lanes_below(all, row[lane] + 1), at)
      and not has_bit(lanes_below(all, row[lane]), at)
  }
}

spec fn is_merged_by_counts(a: Row, b: Row, merged: Row) -> Bool {
  every limit: Int {
    lanes_below(merged, limit) == first_lanes(count_below(a, limit) + count_below(b, limit))
  }
}

proof fn merge_keeps(a: Row, b: Row, merged: Row, value: u32) {
  require is_merged_by_counts(a, b, merged), has(a, value) or has(b, value)
  claim has(merged, value) or merged[15] <= value

  count_steps(a, value)
  count_steps(b, value)
  at = min(count_below(a, value) + count_below(b, value), 15)
  prove has_bit(lanes_below(merged, value + 1), at)
  prove at == 15 or not has_bit(lanes_below(merged, value), at)
}

proof fn counts_give_merge(a: Row, b: Row, merged: Row) {
  require is_sorted(a), is_merged_by_counts(a, b, merged)
  claim is_sorted(merged)
  claim every lane in 0..lane_count { has(a, merged[lane]) or has(b, merged[lane]) } by {
    count_steps(a, merged[lane])
    count_steps(b, merged[lane])
  }

  claim every lane in 0..lane_count { merged[lane] <= a[lane] } by {
    sorted_bits(lanes_below(a, a[lane] + 1))
    prove has_bit(lanes_below(a, a[lane] + 1), lane)
    prove has_bit(lanes_below(merged, a[lane] + 1), lane)
  }

  claim every lane in 0..lane_count {
    (has(merged, a[lane]) or merged[15] <= a[lane])
      and (has(merged, b[lane]) or merged[15] <= b[lane])
  } by {
    merge_keeps(a, b, merged, a[lane])
  }

  prove every later in 0..lane_count {
    every earlier in 0..later { merged[earlier] <= merged[later] }
  } by {
    prove has_bit(lanes_below(merged, merged[later] + 1), later)
  }
}

// The lanes of a sorted row that are below a limit are the first so many.
pub proof fn first_bits_are_counted(bits: u16) {
  require every lane in 0..15 { has_bit(bits, lane) or not has_bit(bits, lane + 1) }
  claim every lane in 0..lane_count { has_bit(bits, lane) == (lane < bits.count_ones()) }
}
