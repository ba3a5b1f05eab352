fn at(x: X, y: Y) -> Point { Point { x, y } }

test squared_distance {
  at(1, 1), at(4, 5), 100  => 25
  at(1, 1), at(98, 5), 100 => 25
  at(98, 5), at(1, 1), 100 => 25
  at(0, 0), at(50, 0), 100 => 2500
  at(0, 0), at(0, 99), 100 => 9801
  at(0, 7), at(0, 7), 1    => 0
}

test "the longest distance on the largest map fits" {
  far = at(max_width / 2, max_height - 1)
  expect squared_distance(at(0, 0), far, max_width) == 0x7fff_ffff_0000_0001
}

// A gap that was too small would still give right answers, but would skip too few boxes.
test "a box's gap is the distance to its nearest point" {
  for width in 1..=7 {
    for west in 0..width {
      for east in west..width {
        rect = Rect { west, east, south: 1, north: 2 }
        inside = List.filled_by(2 * (east - west + 1), i => at(west + i / 2, 1 + i % 2))
        for from in List.filled_by(4 * width, i => at(i / 4, i % 4)) {
          nearest = inside.map(point => squared_distance(from, point, width)).min()
          expect nearest == rect.squared_gap(from, width)
        }
      }
    }
  }
}
