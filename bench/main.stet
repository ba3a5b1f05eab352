// Times building, loading and queries. Its argument is the number of places, a million by default.

import placetable { Importance, PlaceTable }
import ./world

const query_count = 200_000

fn time_queries(
  label: Str,
  table: PlaceTable,
  points: [(Int, Int)],
  count: Size,
  above: Importance?,
) {
  start = Clock.monotonic()
  var name_bytes = 0
  for (x, y) in points {
    name_bytes += table.nearest(x, y, count, above).sum(n => n.place.name.size)
  }

  nanoseconds = (Clock.monotonic() - start).micros() * 1000 / points.size
  Console.print("{label}: {nanoseconds} ns a query ({name_bytes} bytes of names found)")
}

fn main() -> u8 {
  size = match Env.args() {
    [] => 1_000_000
    [count] => count.to_int() else 0
    else => 0
  }

  if size < 1 {
    Log.line("usage: bench [NUMBER_OF_PLACES]")
    return 2
  }

  places = world.places(size)
  build_start = Clock.monotonic()
  bytes = placetable.build(world.extent, places).to_bytes()
  Console.print("built {size} places in {Clock.monotonic() - build_start}")

  name_bytes = places.sum(place => place.name.size + 1)
  bits = F64(8 * (bytes.size - name_bytes)) / F64(size)
  Console.print("{bytes.size} bytes, or {bits.to_fixed(1)} bits a place apart from its name")

  load_start = Clock.monotonic()
  table = placetable.load(bytes)
  Console.print("loaded in {Clock.monotonic() - load_start}")

  near = world.points_near(places, query_count)
  anywhere = world.points_anywhere(query_count)
  time_queries("nearest 1, on land", table, near, 1, none)
  time_queries("nearest 10, on land", table, near, 10, none)
  time_queries("nearest 1 above 4, on land", table, near, 1, 4)
  time_queries("nearest 1, anywhere", table, anywhere, 1, none)
  time_queries("nearest 10, anywhere", table, anywhere, 10, none)
  0
}
