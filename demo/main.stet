// Captions a few photos from a trip to Fiji, whose islands lie on both sides of the 180th meridian.

import placetable { Globe, Place, PlaceTable }

// x is longitude and y is latitude, in thousandths of a degree. Those need a globe, since a flat
// map of them makes east-west distances too long.
const earth = Globe { steps_per_degree: 1000 }

const village = 0
const town = 1
const capital = 2

const places: List<Place> = [
  Place { name: "Suva", x: 178_442, y: -18_142, importance: capital },
  Place { name: "Nadi", x: 177_416, y: -17_803, importance: town },
  Place { name: "Savusavu", x: 179_333, y: -16_779, importance: town },
  Place { name: "Waiyevo", x: -179_982, y: -16_790, importance: village },
  Place { name: "Lomaloma", x: -178_983, y: -17_288, importance: village },
  Place { name: "Nuku'alofa", x: -175_202, y: -21_139, importance: capital },
]

// An app would do this once, and ship the bytes.
fn saved_table(all_places: [Place]) -> List<u8> {
  placetable.build_globe(earth, all_places).to_bytes()
}

fn print_caption(table: PlaceTable, photo: Str, x: Int, y: Int) {
  var caption = "{photo}:"
  nearest = table.nearest(x, y, 2).map(neighbor => neighbor.place.name)
  if not nearest.is_empty() { caption.add(" near {nearest.join(" and ")}.") }
  if table.nearest(x, y, above: village) is [larger] {
    caption.add(" The nearest town is {larger.place.name}.")
  }

  Console.print(caption)
}

fn main() {
  bytes = saved_table(places)
  Console.print("{places.size} places in {bytes.size} bytes")

  table = placetable.load(bytes)
  print_caption(table, "reef.jpg", 179_930, -16_770)
  print_caption(table, "lagoon.jpg", -178_900, -17_200)
  print_caption(table, "whale.jpg", -174_400, -19_800)
}
