import placetable { Globe, OffMap }
import random
import ./model { true_distance }
import ./samples { Region, on_globe }

const finest = Globe { steps_per_degree: 10_000_000 }

test "a degree, half of the way around, and from a pole" {
  expect finest.distance(0, 0, 10_000_000, 0) == 111_195
  expect finest.distance(0, 0, -1_800_000_000, 0) == 20_015_087
  expect finest.distance(0, 0, 1_799_999_950, 0) == 20_015_086
  expect finest.distance(0, 900_000_000, 0, -900_000_000) == 20_015_087
  expect finest.distance(0, 900_000_000, 770_000_000, 900_000_000) == 0
  expect Globe { steps_per_degree: 1 }.distance(179, 0, -180, 0) == 111_195
}

// These were worked out to 50 digits, with Python's mpmath. There are two each that are close
// together, far apart, nearly opposite, around a pole and across the seam.
const close_calls = [
  (-819742138, 568740393, -819735477, 568735202, 70),         // 70.4989
  (-350387815, -820715579, -350392630, -820709364, 70),       // 69.5012
  (420828652, 169475718, -1093606381, 540514115, 11665242),   // 11665242.4989
  (1472293424, 243632391, 1116610469, 568920848, 4601800),    // 4601799.5012
  (429267322, 119122643, -1370732566, -119122683, 20015085),  // 20015085.4988
  (-1381814195, -736316235, 418185916, 736316031, 20015085),  // 20015084.5011
  (-1735578808, 899998092, 1562465702, 899991811, 73),        // 73.4990
  (1153085303, 899991773, 201831012, 899992714, 128),         // 127.5010
  (1799927728, 674972640, -1799977896, 674967007, 406),       // 406.4988
  (1799946635, 469687785, -1799938057, 469694891, 879),       // 878.5011
]

test "a distance that's just over a millimetre from a half is rounded the right way" {
  for (x, y, other_x, other_y, metres) in close_calls {
    expect finest.distance(x, y, other_x, other_y) == metres
  }
}

test "a distance is the great circle's to the nearest metre, in either order" (
  drawn: Globe,
  seed: u16,
) {
  var rng = random.new(seed)
  for globe in [drawn, finest] {
    for region in Region.all {
      a = region.point(globe, edit rng)
      (nudge_x, nudge_y) = (rng.between(-99, 99), rng.between(-99, 99))
      beside = on_globe(globe, a.0 + nudge_x, a.1 + nudge_y)
      opposite = on_globe(globe, beside.0 + 180 * globe.steps_per_degree, -beside.1)
      for b in Region.all.map(other => other.point(globe, edit rng)) + [a, beside, opposite] {
        metres = globe.distance(a.0, a.1, b.0, b.1)
        expect F64(metres).is_near(true_distance(globe, a, b), 0.501)
        expect globe.distance(b.0, b.1, a.0, a.1) == metres
      }
    }
  }
}

test "x is wrapped, and makes no difference at a pole" (globe: Globe, x: Int, seed: u16) {
  var rng = random.new(seed)
  (turn, pole) = (360 * globe.steps_per_degree, 90 * globe.steps_per_degree)
  (to_x, to_y) = Region.anywhere.point(globe, edit rng)
  for far in [x, Int.min_value(), Int.max_value(), turn / 2] {
    metres = globe.distance(far % turn, 1, to_x, to_y)
    expect F64(metres).is_near(true_distance(globe, (far % turn, 1), (to_x, to_y)), 0.501)
    expect globe.distance(far, 1, to_x, to_y) == metres
    expect globe.distance(to_x, to_y, far, 1) == metres
    for y in [pole, -pole] {
      expect globe.distance(far, y, to_x, to_y) == globe.distance(0, y, to_x, to_y)
    }
  }
}

test "a point beyond a pole has no distance" {
  y = each(900_000_001, -900_000_001, Int.max_value(), Int.min_value())
  expect finest.distance(7, y, 0, 0) fails OffMap { x: 7, y }
  expect finest.distance(0, 0, 8, y) fails OffMap { x: 8, y }
  expect finest.distance(7, y, 8, y) fails OffMap { x: 7, y }
}
