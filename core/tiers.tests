import ./geometry { Point }

fn tiers_of(size: Size, importance_at: fn(Size) -> Importance) -> Tiers {
  Tiers(size, i => {
    Record { point: Point { x: i * 7 % 311, y: i % 97 }, importance: importance_at(i), name: "Ås" }
  })
}

fn Tiers.sizes(self) -> List<Int> { @smaller.map(tier => tier.tree.size) }

test "a query gets the smallest tree that has every place that it could want" {
  tiers = tiers_of(1024, i => u32(i))
  expect tiers.sizes() == [64, 16]
  for (least, size) in [(0, 1024), (959, 1024), (960, 64), (1007, 64), (1008, 16), (5000, 16)] {
    found = tiers.tier_for(u32(least)).tree
    expect found.size == size
    expect found.importances().sorted() == List.filled_by(size, i => u32(1024 - size + i))
  }
}

test "equally important places are all in a tier, or all out of it" {
  expect tiers_of(1024, i => u32(i / 50)).sizes() == [24]
  expect tiers_of(1024, _ => 7).sizes().is_empty()
  expect tiers_of(1024, i => u32.max_value() - u32(i % 2)).sizes().is_empty()
}

// `write` ends with the last tier's order.
test "a tier with any bit of its order forged is refused" {
  var bytes = List<u8>()
  tiers = tiers_of(256, i => u32(i))
  tiers.write(edit bytes)
  order_size = rows.packed_size(16, position_width(tiers.whole.tree))
  for bit in 8 * (bytes.size - order_size)..8 * bytes.size {
    bytes[bit / 8] ^= u8(1) << (bit % 8)
    expect reread(bytes) is none
    bytes[bit / 8] ^= u8(1) << (bit % 8)
  }

  expect reread(bytes)?.sizes() == some([16])
}

test "a tier is refused if it's empty, or isn't much smaller than the tree before" {
  var tiers = tiers_of(256, i => u32(i))
  tiers.smaller = [
    each(Tier { ..tiers.whole, least_importance: 256 }, tiers.whole.top(65) else panic("no tier")),
  ]

  var bytes = List<u8>()
  tiers.write(edit bytes)
  expect reread(bytes) is none
}

fn reread(bytes: [u8]) -> Tiers? { Tiers.read(bytes, 311, 97) }
