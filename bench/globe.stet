// Times the nearest place on globes of a million places, with the photos in each hard spot.

import placetable { Place, PlaceTable }
import ./world

const place_count = 1_000_000
const query_count = 50_000

fn time_queries(label: Str, table: PlaceTable, points: [(Int, Int)]) {
  start = Clock.monotonic()
  var metres = 0
  for (x, y) in points { metres += table.nearest(x, y)[0].distance() }

  micros = F64((Clock.monotonic() - start).micros()) / F64(points.size)
  Console.print("  {label}: {micros.to_fixed(1)} µs a query, and {metres / points.size} m away")
}

fn time_world(label: Str, places: [Place]) {
  bytes = placetable.build_globe(world.globe, places).to_bytes()
  Console.print("{label}, in {bytes.size} bytes")

  table = placetable.load(bytes)
  time_queries("on land", table, world.points_near(places, query_count))
  time_queries("anywhere", table, world.points_anywhere(query_count))
  time_queries("by the seam", table, world.points_by_seam(query_count))
  time_queries("by a pole", table, world.points_by_poles(query_count))
}

fn main() {
  places = world.places(place_count)
  time_world("Clustered on continents", places)
  time_world("Scattered from pole to pole", world.scattered(places, 90))
  time_world("Scattered up to latitude 70", world.scattered(places, 70))
  time_world("On one round island", world.on_island(places))
}
