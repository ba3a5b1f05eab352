fn record_at(x: geometry.X, y: geometry.Y, importance: Importance, name: Str) -> Record {
  Record { point: Point { x, y }, importance, name }
}

fn packed(records: [Record]) -> (List<u8>, List<u8>) {
  var bytes = List<u8>(), names = List<u8>()
  put(edit bytes, edit names, records)
  (bytes, names)
}

fn padded(bytes: [u8]) -> List<u8> { concat([bytes, List.filled(rows.padding, u8(0xff))]) }

test "a leaf, worked by hand" {
  // The box is 3 wide and 1 high, its peak is 1, and its names take 5 bytes.
  (bytes, names) =
    packed([record_at(100, 51, 0, "Ås"), record_at(103, 50, 1, ""), record_at(102, 50, 0, "Ry")])
  expect bytes[..header_size] == [100, 0, 0, 0, 50, 0, 0, 0, 2, 1, 1, 3, 3]
  expect bytes[header_size..] == [0b10_11_00, 0b0_0_1, 0b0_1_0, 0b01_011_011, 0b1]
  expect names == "ÅsRy".bytes
}

fn expect_round_trip(records: [Record]) {
  (bytes, names) = packed(records)
  with_padding = padded(bytes)
  leaf = Leaf.checked(with_padding) else panic("the leaf was refused")
  expect (leaf.size(), leaf.names_size(), leaf.count) == (bytes.size, names.size, records.size)
  for slot, record in records {
    expect leaf.record(slot, names) == record
    expect leaf.west + leaf.x_offsets()[slot] == record.point.x
    expect leaf.south + leaf.y_offsets()[slot] == record.point.y
    expect leaf.name_ends()[slot] == leaf.name_end(slot)
    expect leaf.importances()[slot] == record.importance
  }
}

test "every place comes back" (places: List<(geometry.X, geometry.Y, Importance, Text)>) {
  records = places.map(place => record_at(place.0, place.1, place.2, place.3))
  expect_round_trip(records.first_items(rows.lane_count))
}

test "fields of every width come back, and so do long names" {
  top = u32.max_value() >> each(0..32)
  name = "é".repeat(each(0, 1, 63, 64, 127, 128, 20_000))
  expect_round_trip([record_at(0, 0, 0, "")] + List.filled(15, record_at(top, top / 2, top, name)))
}

test "a leaf is refused if it's cut short, or its header is out of range" {
  bytes = padded(packed([record_at(1, 2, 3, "Aa"), record_at(4, 5, 6, "Zug")]).0)
  for size in 0..bytes.size { expect Leaf.checked(bytes[..size]) is none }
  for (at, value) in [(8, 33), (9, 33), (10, 33), (11, 4), (11, 57), (12, 17)] {
    var forged = concat([bytes, List.filled(500, u8(0))])
    forged[at] = u8(value)
    expect Leaf.checked(forged) is none
  }
}
