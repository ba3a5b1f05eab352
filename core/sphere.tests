import random
import ./geometry { Rect }

test "the series is the sine, for up to a right angle either way" {
  for step in -1000..=1000 {
    angle = F64(step) * pi / 2000.0
    expect small_sine(angle).is_near(angle.sin(), 1e-15 * angle.abs())
  }
}

// A gap that was too large would lose places, and one that was too small would skip too few boxes.
test "a box's gap is the distance to its nearest point, for every box on a coarse grid" {
  set_time_limit(120s)
  sphere = Sphere { steps_per_degree: 1 }
  (west, east) =
    each((0, 0), (0, 45), (100, 280), (350, 359), (0, 359), (100, 360), (360, 360), (0, 360))
  for south in 0..=180 by 45 {
    for north in south..=180 by 45 {
      rect = Rect { west, east, south, north }
      for x in 0..=360 by 45 {
        for y in [0, 1, 45, 70, 90, 135, 180] { expect_gap(sphere, rect, Point { x, y }) }
      }
    }
  }
}

test "a box's gap is the distance to its nearest point, by the poles, the seam and the far side" (
  drawn: Sphere,
  seed: u16,
) {
  set_time_limit(120s)
  var rng = random.new(seed)
  for sphere in [drawn, Sphere { steps_per_degree: 10_000_000 }] {
    for _ in 0..10 {
      rect = geometry.enclosing([sphere.any_point(edit rng), sphere.any_point(edit rng)], it => it)
      expect_gap(sphere, rect, sphere.any_point(edit rng))

      // Boxes that reach longitude 180, from anywhere and from beside the seam.
      seam = Point { x: 2 * sphere.half_turn(), y: rect.south }
      for west in [rect.west, sphere.nudged(seam, edit rng).x, seam.x] {
        for from in [sphere.any_point(edit rng), sphere.nudged(seam, edit rng)] {
          expect_gap(sphere, Rect { ..rect, west, east: seam.x }, from)
        }
      }

      // A small box, from beside it and from beside its opposite.
      centre = sphere.any_point(edit rng)
      corners = [sphere.nudged(centre, edit rng), sphere.nudged(centre, edit rng)]
      opposite = Point {
        x: (centre.x + sphere.half_turn()) % (2 * sphere.half_turn()),
        y: sphere.half_turn() - centre.y,
      }

      for from in [centre, opposite] {
        expect_gap(sphere, geometry.enclosing(corners, it => it), sphere.nudged(from, edit rng))
      }
    }
  }
}

// It's often at or near a multiple of 90 degrees.
fn Sphere.any_point(self, edit rng: random.Rng) -> Point {
  quarter = @half_turn() / 2
  @nudged(Point { x: quarter * rng.below(4), y: quarter * rng.below(3) }, edit rng)
}

fn Sphere.nudged(self, point: Point, edit rng: random.Rng) -> Point {
  reach = @half_turn() >> rng.below(@half_turn().bit_width() + 2)
  Point {
    x: (point.x + rng.between(-reach, reach)).floor_mod(2 * @half_turn()),
    y: (point.y + rng.between(-reach, reach)).clamp(0, @half_turn()),
  }
}

fn expect_gap(sphere: Sphere, rect: Rect, from: Point) {
  // On each of these meridians, it tries the ends and the steps around the point's foot.
  var nearest = max_metres
  for x in [rect.west, rect.east, from.x.clamp(rect.west, rect.east)] {
    step = (1.0 / F64(sphere.steps_per_degree)).to_radians()
    (latitude, across) = (F64(from.y - sphere.half_turn() / 2) * step, F64(from.x - x) * step)
    foot = (latitude.sin().atan2(latitude.cos() * across.cos()) / step).round().to_int_clamped()
      + sphere.half_turn() / 2
    for y in [rect.south, rect.north, foot - 1, foot, foot + 1] {
      nearest = min(nearest, sphere.metres(from, u32(x), u32(y.clamp(rect.south, rect.north))))
    }
  }

  // The foot may be half of a step from the nearest whole point.
  half_step = 55_598 / sphere.steps_per_degree
  gap = sphere.gap(u32(rect.west), u32(rect.east), u32(rect.south), u32(rect.north), from)
  expect nearest - half_step - 1 <= gap <= nearest
}
