// A made-up Earth, in millionths of a degree. Its places cluster around cities on a few continents,
// one of which lies across the seam, and most of it is empty sea.

import placetable { Extent, Globe, Place }
import random

pub const extent = Extent {
  west: -180_000_000,
  south: -90_000_000,
  width: 360_000_000,
  height: 180_000_001,
}

pub const globe = Globe { steps_per_degree: 1_000_000 }

const continents = [(-100, 40), (-60, -15), (15, 48), (22, 2), (78, 22), (112, 32), (178, -30)]

const syllables: List<Text> = [
  "an", "ber", "ca", "dor", "el", "fen", "gra", "ho", "is", "lø", "mar", "ton",
]

// Each level of importance has a quarter as many places as the one below it.
pub fn places(count: Size) -> List<Place> {
  var rng = random.new(1)
  cities = List.filled_by(2000, i => {
    (longitude, latitude) = continents[i % continents.size]
    scatter(longitude * 1_000_000, latitude * 1_000_000, 8_000_000.0, edit rng)
  })

  List.filled_by(count, _ => {
    city = cities[rng.below(1 + rng.below(cities.size))]
    (x, y) = scatter(city.0, city.1, 500_000.0, edit rng)
    var name = ""
    for _ in 0..2 + rng.below(5) { name.add(syllables[rng.below(syllables.size)]) }
    Place { name, x, y, importance: u32(rng.next().trailing_zeros() / 2) }
  })
}

// Moves the places to anywhere that's at most this many degrees from the equator.
pub fn scattered(towns: [Place], latitude: Int) -> List<Place> {
  var rng = random.new(4)
  towns.map(town => Place {
    ..town,
    x: extent.west + rng.below(extent.width),
    y: rng.between(-latitude * 1_000_000, latitude * 1_000_000),
  })
}

// Moves the places to an island that's 20 degrees across. From far away, much of its coast is
// almost equally near.
pub fn on_island(towns: [Place]) -> List<Place> {
  var rng = random.new(5)
  towns.map(town => {
    (reach, angle) = (10_000_000.0 * rng.float().sqrt(), (360.0 * rng.float()).to_radians())
    x = 15_000_000 + (reach * angle.cos()).to_int_clamped()
    Place { ..town, x, y: 48_000_000 + (reach * angle.sin()).to_int_clamped() }
  })
}

// Moves each place that's within a degree of the seam to longitude 180 or -180, on its own side.
pub fn rounded_to_seam(towns: [Place]) -> List<Place> {
  towns.map(town => Place {
    ..town,
    x: if town.x.abs() < 179_000_000 { town.x } else { town.x.sign() * 180_000_000 },
  })
}

// Where photos are taken: a few kilometers from some place.
pub fn points_near(places: [Place], count: Size) -> List<(Int, Int)> {
  var rng = random.new(2)
  List.filled_by(count, _ => {
    place = places[rng.below(places.size)]
    scatter(place.x, place.y, 50_000.0, edit rng)
  })
}

// These are mostly at sea, far from any place.
pub fn points_anywhere(count: Size) -> List<(Int, Int)> {
  var rng = random.new(3)
  List.filled_by(
    count,
    _ => (extent.west + rng.below(extent.width), extent.south + rng.below(extent.height)),
  )
}

// These are within a degree of it, on either side.
pub fn points_by_seam(count: Size) -> List<(Int, Int)> {
  points_anywhere(count).map(((x, y)) => (180_000_000 + x / 180, y))
}

// These are from 0.1 m to a degree away from one.
pub fn points_by_poles(count: Size) -> List<(Int, Int)> {
  var rng = random.new(6)
  points_anywhere(count).map(((x, y)) => {
    north = 90_000_000 - rng.below(1_000_000 >> rng.below(20))
    (x, if y < 0 { -north } else { north })
  })
}

fn scatter(x: Int, y: Int, spread: F64, edit rng: random.Rng) -> (Int, Int) {
  east = x + (rng.normal() * spread).to_int_clamped(-90_000_000, 90_000_000)
  north = y + (rng.normal() * spread).to_int_clamped(-90_000_000, 90_000_000)
  (extent.west + (east - extent.west).floor_mod(extent.width), north.clamp(-90_000_000, 90_000_000))
}
