// A made-up world gazetteer in hundred-thousandths of a degree, and photos to look up in it.

import placetable { Extent, Place }
import random

pub const extent = Extent {
  west: -18_000_000,
  south: -9_000_000,
  width: 36_000_000,
  height: 18_000_001,
}

const city_count = 3000

// About 3 km.
const photo_reach = 2700

const continents = [(-100, 40), (-60, -15), (15, 48), (22, 2), (78, 22), (112, 32), (135, -25)]

const syllables: List<Text> = [
  "an", "ber", "ca", "dor", "el", "fen", "gra", "ho", "is", "lø", "mar", "ton", " ", "ville", "ão",
  "ск", "京",
]

type City { x: Int, y: Int, spread: F64 }

// One city in a hundred is on the seam, a third are anywhere, and the rest are on continents.
fn any_city(index: Int, edit rng: random.Rng) -> City {
  spread = 5000.0 + 60_000.0 * rng.float()
  y = rng.between(-6_000_000, 7_000_000)
  if index % 100 == 0 { return City { x: extent.west, y, spread } }
  if index % 3 == 0 {
    return City { x: extent.west + rng.below(extent.width), y, spread }
  }

  (longitude, latitude) = continents[index % continents.size]
  center = scatter(City { x: longitude * 100_000, y: latitude * 100_000, spread: 1.2e6 }, edit rng)
  City { x: center.0, y: center.1, spread }
}

pub fn places(count: Size) -> List<Place> {
  var rng = random.new(1)
  cities = List.filled_by(city_count, i => any_city(i, edit rng))
  List.filled_by(count, _ => {
    (x, y) = scatter(cities[rng.below(1 + rng.below(city_count))], edit rng)
    Place { name: any_name(edit rng), x, y, importance: any_population(edit rng) }
  })
}

// From 3 to 30 bytes, and more often short than long.
fn any_name(edit rng: random.Rng) -> Text {
  size = 3 + rng.below(8) + rng.below(1 + rng.below(21))
  var name = ""
  while name.size < size {
    syllable = syllables[rng.below(syllables.size)]
    name.add(if name.size + syllable.size <= size { syllable } else { "a" })
  }

  name
}

// A third are 0. Of the rest, one in n has over 200n people, so about 1% have over 15,000.
fn any_population(edit rng: random.Rng) -> u32 {
  if rng.below(3) == 0 { 0 } else { u32(30_000_000 / (1 + rng.below(150_000))) }
}

// Nine in ten are near some place, and the rest are anywhere.
pub fn photos(places: [Place], count: Size) -> List<(Int, Int)> {
  var rng = random.new(2)
  List.filled_by(count, _ => {
    if rng.below(10) == 0 {
      (extent.west + rng.below(extent.width), extent.south + rng.below(extent.height))
    } else {
      place = places[rng.below(places.size)]
      x = place.x + rng.between(-photo_reach, photo_reach)
      on_map(x, place.y + rng.between(-photo_reach, photo_reach))
    }
  })
}

fn scatter(city: City, edit rng: random.Rng) -> (Int, Int) {
  x = city.x + (rng.normal() * city.spread).to_int_clamped(-9_000_000, 9_000_000)
  on_map(x, city.y + (rng.normal() * city.spread).to_int_clamped(-9_000_000, 9_000_000))
}

fn on_map(x: Int, y: Int) -> (Int, Int) {
  (extent.west + (x - extent.west).floor_mod(extent.width), y.clamp(-9_000_000, 9_000_000))
}
