import ./geometry { Point }

const map_size = MapSize { width: 311, height: 97 }

fn tiers_of(size: Size, importance_at: fn(Size) -> Importance) -> Tiers {
  items = List.filled_by(size, i => {
    Record { point: Point { x: i * 7 % 311, y: i % 97 }, importance: importance_at(i), name: "Ås" }
  })

  Tiers(map_size, tree.Records { items })
}

fn Tiers.sizes(self) -> List<Int> { @smaller.map(tier => tier.tree.size) }

test "a query gets the smallest tree that has every place that it could want" {
  tiers = tiers_of(2048, i => u32(i))
  expect tiers.sizes() == [64, 16]
  for (least, size) in [(0, 2048), (1983, 2048), (1984, 64), (2031, 64), (2032, 16), (5000, 16)] {
    found = tiers.tier_for(u32(least)).tree
    expect found.size == size
    expect found.importances(proof_only([])).sorted()
      == List.filled_by(size, i => u32(2048 - size + i))
  }
}

test "equally important places are all in a tier, or all out of it" {
  expect tiers_of(2048, i => u32(i / 50)).sizes() == [48]
  expect tiers_of(2048, _ => 7).sizes().is_empty()
  expect tiers_of(2048, i => u32.max_value() - u32(i % 2)).sizes().is_empty()
}

test "a tier's bytes, worked by hand" {
  // The 16 places from x = 496 on fill the last of 32 leaves, so their positions are 496 to 511.
  items =
    List.filled_by(512, x => Record { point: Point { x, y: 0 }, importance: u32(x), name: "" })
  tiers = Tiers(MapSize { width: 512, height: 1 }, tree.Records { items })
  var bytes = List<u8>(), order = List<u8>()
  tiers.write(edit bytes)
  rows.pack(edit order, List.filled_by(16, at => u64(496 + at)), 9)

  // There's one tier, and its least importance is 496, or 3 * 128 + 112.
  expect bytes.ends_with(concat([[u8(0), 1, 128 + 112, 3], order]))
}

// `write` ends with the last tier's order.
test "a tier with any bit of its order forged is refused" {
  var bytes = List<u8>()
  tiers = tiers_of(512, i => u32(i))
  tiers.write(edit bytes)
  order_size = rows.packed_size(16, position_width(tiers.whole.tree))
  for bit in 8 * (bytes.size - order_size)..8 * bytes.size {
    bytes[bit / 8] ^= u8(1) << (bit % 8)
    expect reread(bytes) is none
    bytes[bit / 8] ^= u8(1) << (bit % 8)
  }

  expect reread(bytes)?.sizes() == some([16])
}

test "a tier is refused if it's empty, or isn't much smaller than the tree before" {
  var tiers = tiers_of(512, i => u32(i))
  tiers.smaller = [
    each(Tier { ..tiers.whole, least_importance: 512 }, tiers.whole.top(129) else panic("no tier")),
  ]

  var bytes = List<u8>()
  tiers.write(edit bytes)
  expect reread(bytes) is none
}

fn reread(bytes: [u8]) -> Tiers? { Tiers.read(bytes, map_size) }
