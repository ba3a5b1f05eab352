test "the first format cuts a box across its longer side" {
  median = Point { x: 3, y: 1 }
  wide = Rect { west: 0, east: 9, south: 0, north: 4 }
  expect split_box(wide, median) == (Rect { ..wide, east: 3 }, Rect { ..wide, west: 3 })

  tall = Rect { ..wide, north: 10 }
  expect split_box(tall, median) == (Rect { ..tall, north: 1 }, Rect { ..tall, south: 1 })
}
