// Maps and places for the tests. It isn't a .tests file, so that a program can import it too.

import placetable { Extent, Globe, Place }
import random

pub const earth = Globe { steps_per_degree: 1000 }

// The same coordinates, on a flat map.
pub const flat_earth = Extent { west: -180_000, south: -90_000, width: 360_000, height: 180_001 }

pub fn place(name: Str, x: Int, y: Int, importance: u32 = 0) -> Place {
  Place { name, x, y, importance }
}

// Returns places at one point, whose names are the prefix and a number from 0 up.
pub fn numbered(prefix: Str, count: Size, x: Int, y: Int) -> List<Place> {
  List.filled_by(count, i => Place { name: "{prefix}{i}", x, y })
}

pub table Chart | extent: Extent {
  dot           | Extent { width: 1, height: 1 }
  ring          | Extent { width: 61, height: 1 }
  pole          | Extent { width: 1, height: 60 }
  small         | Extent { west: -6, south: -3, width: 12, height: 7 }
  earth         | Extent { west: -180_000_000, south: -90_000_000, width: 360_000_000, height: 180_000_001 }
  largest       | Extent { west: Int.min_value(), south: Int.max_value() - (1 << 31), width: 1 << 32, height: 1 << 31 }
}

// Where the places are. With `corners`, they're huddled on both sides of the seam, far from most
// queries. With `lattice`, many of them share a point or a line.
pub type Spread = even | corners | lattice

// How important they are. With `rare`, most boxes hold nothing but places of importance 0.
pub type Ranks = equal | few | rare | huge

pub data Sample { chart: Chart, spread: Spread, ranks: Ranks, seed: u16 }

const names: List<Text> = ["", "Aa", "Aar", "Zug", "aare", "Århus", "東京"]

pub fn Sample.places(self, count: Size) -> List<Place> {
  var rng = random.new(@seed)
  List.filled_by(count, _ => {
    (x, y) = @point(edit rng)
    Place { name: names[rng.below(names.size)], x, y, importance: @importance(edit rng) }
  })
}

pub fn Sample.point(self, edit rng: random.Rng) -> (Int, Int) {
  extent = @chart.extent
  x = extent.west + @offset(extent.width, edit rng)
  (x, extent.south + @offset(extent.height, edit rng))
}

fn Sample.offset(self, size: Int, edit rng: random.Rng) -> Int {
  match @spread {
    :even => rng.below(size)
    :corners => (rng.below(40) - 20).floor_mod(size)
    :lattice => rng.below(5) * (size - 1) / 4
  }
}

pub fn Sample.importance(self, edit rng: random.Rng) -> u32 {
  match @ranks {
    :equal => 0
    :few => u32(rng.below(3))
    :rare => u32(rng.next().trailing_zeros() / 3)
    :huge => u32.max_value() >> rng.below(32)
  }
}

pub fn in_order(places: [Place]) -> List<Place> {
  places.sorted_by(place => (place.x, place.y, place.importance, place.name[..]))
}

// Enough for two tiers. Every importance is different, and takes more than one byte as a varint.
pub fn ranked_places() -> List<Place> {
  List.filled_by(2048, i => Place {
    name: names[i % names.size],
    x: i * 7 % 311 - 100,
    y: i % 97,
    importance: u32(1000 + i * 1201 % 2048),
  })
}

pub const ranked_extent = Extent { west: -100, width: 311, height: 97 }

// The first place is in the southwest corner and has a long name. The rest are in the northeast
// one, so their offsets need every bit.
pub fn far_places(count: Size) -> List<Place> {
  Extent { west, south, width, height } = far_extent
  List.filled_by(count, i => if i == 0 {
    Place { name: "é".repeat(100), x: west, y: south }
  } else {
    Place {
      name: names[i % names.size],
      x: west + width - i,
      y: south + height - 1 - i * i % 7,
      importance: u32(i % 3),
    }
  })
}

// As large and as far east as a map can be.
pub const far_extent = Extent {
  west: Int.max_value() - (1 << 32),
  south: Int.min_value(),
  width: 1 << 32,
  height: 1 << 31,
}

// Where points are on a globe. The `landmarks` are every 45 degrees, so they include the poles, the
// seam and each other's opposites. A `huddle` is close to one of those. The `edges` are at
// longitude 180 or -180, or a step from there, and often tie.
pub type Region = anywhere | landmarks | huddle | polar | seam | edges

pub fn Region.point(self, globe: Globe, edit rng: random.Rng) -> (Int, Int) {
  steps = globe.steps_per_degree
  (x, y) = (rng.below(360 * steps) - 180 * steps, rng.between(-90 * steps, 90 * steps))
  landmark = (45 * steps * rng.between(-4, 3), 45 * steps * rng.between(-2, 2))
  nudge = rng.below(1 + (steps >> rng.below(24)) + rng.below(4))
  match self {
    :anywhere => (x, y)
    :landmarks => landmark
    :huddle => {
      east = landmark.0 + rng.between(-nudge, nudge)
      on_globe(globe, east, landmark.1 + rng.between(-nudge, nudge))
    }
    :polar => (x, y.sign() * (90 * steps - nudge))
    :seam => on_globe(globe, 180 * steps + rng.between(-nudge, nudge), y)
    :edges => {
      east = 180 * steps - rng.below(2)
      (if rng.chance(0.5) { east } else { -east }, if rng.chance(0.5) { landmark.1 } else { y })
    }
  }
}

pub fn Region.places(self, globe: Globe, count: Size, seed: u16) -> List<Place> {
  var rng = random.new(seed)
  List.filled_by(count, _ => {
    (x, y) = @point(globe, edit rng)
    importance = u32(rng.next().trailing_zeros() / 2)
    Place { name: names[rng.below(names.size)], x, y, importance }
  })
}

pub fn on_globe(globe: Globe, x: Int, y: Int) -> (Int, Int) {
  steps = globe.steps_per_degree
  ((x + 180 * steps).floor_mod(360 * steps) - 180 * steps, y.clamp(-90 * steps, 90 * steps))
}
