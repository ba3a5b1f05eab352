import random

fn packed(values: [u64], width: FieldWidth) -> List<u8> {
  var bytes = List<u8>()
  pack(edit bytes, values, width)
  bytes
}

expect packed([1, 6, 7], 3) == [0b11_110_001, 0b1]
expect packed([0, 0], 0).is_empty()

test "fields of every width come back, whatever is around them" {
  var rng = random.new(1)
  for width in 0..=56 {
    for count in [0, 1, 9, lane_count] {
      values = List.filled_by(count, _ => rng.next() & ((u64(1) << width) - 1))
      bytes = concat([[u8(0xff)], packed(values, width), List.filled(padding, u8(0xff))])
      expect bytes.size == 1 + packed_size(count, width) + padding
      expect List.filled_by(count, index => u64(field(bytes, 1, width, index))) == values
      if width <= 32 {
        expect unpack(bytes, 1, width)[..count].map(n => u64(n)) == values
      }
    }
  }
}

test "the least and the greatest lane" (row: Row, count: LaneCount) {
  expect least(row) == row.min()
  expect greatest(row, count) == (row[..count].max() else 0)
}

test "sorting and merging match a list's sort" (a: Row, b: Row) {
  expect sorted(a)[..] == a[..].sorted()
  expect least_of_both(sorted(a), sorted(b))[..] == (a.list() + b.list()).sorted()[..lane_count]
}

// A network that sorts every row of zeros and ones sorts every row.
test "every row of zeros and ones is sorted" {
  set_time_limit(120s)
  for bits in 0..1 << lane_count {
    zeros = lane_count - bits.count_ones()
    expect sorted(of(lane => u32((bits >> lane) & 1))) == of(lane => u32(lane >= zeros))
  }
}
