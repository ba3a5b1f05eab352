// Times a photo app: it builds and saves a gazetteer, loads it 20 times, and then asks three
// questions about each photo. Its arguments are the numbers of places and photos, a million each by
// default. The times go to standard error, so that two builds' outputs can be compared.

import placetable { Neighbor }
import ./gazetteer

const load_count = 20

// Reads every name, and everything else that came back.
fn digest(edit sum: u64, neighbors: [Neighbor]) {
  for Neighbor { place, squared_distance } in neighbors {
    sum = sum *% 31 +% u64.wrap(place.x +% place.y +% squared_distance) +% u64(place.importance)
    for byte in place.name.bytes { sum = sum +% u64(byte) }
  }
}

fn main() -> u8 {
  (place_count, photo_count) = match Env.args() {
    [] => (1_000_000, 1_000_000)
    [places, photos] => (places.to_int() else 0, photos.to_int() else 0)
    else => (0, 0)
  }

  if place_count < 1 or photo_count < 1 {
    Log.line("usage: photos [NUMBER_OF_PLACES NUMBER_OF_PHOTOS]")
    return 2
  }

  places = gazetteer.places(place_count)
  photos = gazetteer.photos(places, photo_count)

  start = Clock.monotonic()
  bytes = placetable.build(gazetteer.extent, places).to_bytes()

  built = Clock.monotonic()
  var table = placetable.load(bytes)
  for _ in 1..load_count { table = placetable.load(bytes) }

  loaded = Clock.monotonic()
  var sum: u64 = 0
  for (x, y) in photos {
    digest(edit sum, table.nearest(x, y))
    digest(edit sum, table.nearest(x, y, 5))
    digest(edit sum, table.nearest(x, y, above: 15_000))
  }

  end = Clock.monotonic()
  Log.line("saved {bytes.size} bytes in {(built - start).ms()} ms")
  Log.line("loaded {load_count} times in {(loaded - built).ms()} ms")
  Log.line("answered in {(end - loaded).ms()} ms, for {(end - start).ms()} ms in all")
  Console.print("the answers' digest is {sum}")
  0
}
