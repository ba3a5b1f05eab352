# placetable
Names the nearest town without asking a server. You give it places with whole-number coordinates, names and importance levels, and it packs them into a table that's searched without being unpacked. The answers are exact, and the map wraps from east to west.

Add it to your program with `stet add PATH/TO/THIS/FOLDER local/placetable`, and then:

```stet
import local/placetable { Extent, Place }

fn main() {
  // In thousandths of a degree. The extra row is for the North Pole.
  earth = Extent { west: -180_000, south: -90_000, width: 360_000, height: 180_001 }
  table = placetable.build(earth, [
    Place { name: "Savusavu", x: 179_333, y: -16_779, importance: 1 },
    Place { name: "Waiyevo", x: -179_982, y: -16_790, importance: 0 },
  ])

  // Waiyevo is nearer, though it's across the seam.
  for neighbor in table.nearest(179_930, -16_770, count: 2) { Console.print(neighbor.place.name) }

  // Ship the bytes with your app. Only Savusavu is above importance 0.
  shipped = placetable.load(table.to_bytes())
  for neighbor in shipped.nearest(179_930, -16_770, above: 0) { Console.print(neighbor.place.name) }
}
```

demo/main.stet is a longer example. `stet build demo/main.stet -o tmp/demo` builds it.

| Call | What it does |
|-|-|
| `build(extent, places)` | Makes a table. It fails with `OffMap` if a place is outside the extent, so give longitude 180 as -180. |
| `table.nearest(x, y, count, above)` | Returns up to `count` places (1 by default) with their squared distances, the nearest first. Ties go to the more important place, and then by name. With `above`, only places of greater importance count. Any x is wrapped onto the map, but a y that's off it fails with `OffMap`. |
| `table.places()`, `table.size()`, `table.extent` | Return every place, how many there are, and the map. |
| `table.to_bytes()` | Returns the table as bytes. The same places give the same bytes, in any order. |
| `load(bytes)` | Checks and copies those bytes. It fails with a `LoadError` if they're damaged. |

A map can be up to 2^32 wide and 2^31 high, which holds the Earth in steps of 10^-7 degrees. An importance is any u32, such as a rank or a population.

Distance is a straight line on your flat map. If you use plain longitude and latitude, as above, east-west distances count for more than they do on the ground, and twice as much at latitude 60. Mercator coordinates avoid that between nearby places.

## How it works
The builder cuts the map's boxes in two at their median place, until at most 15 places are left in each. The tree's shape follows from the number of places, so it has no links. Each place is stored as an offset from its box's corner, in fewer bits as the boxes shrink. Each median also has the highest importance in its two halves, so a query can skip a box that has nothing important enough, as well as one that's too far away.

Leaves and names vary in length, so a table in memory also remembers where each leaf and every eighth name starts, in about two bytes a place. That isn't saved. core/tree.stet and core/saved.stet describe the layout.

## Size and speed
bench/main.stet measured these on one core, with clustered places on a made-up Earth in millionths of a degree, where a plain x and y take 57 bits.

| | 1 million places | 12 million |
|-|-:|-:|
| A place's coordinates and importance, saved | 40 bits | 37 bits |
| The saved table, with its names | 16 MB | 191 MB |
| Building | 0.13 s | 2.5 s |
| Loading | 0.03 s | 0.5 s |
| The nearest place, on land | 0.9 µs | 1.3 µs |
| The nearest ten, on land | 2.4 µs | 3.7 µs |
| The nearest place, anywhere, and mostly far out at sea | 3 µs | 5 µs |

A query has to look at every place that ties for nearest, so it's slow beside thousands of equally important places at one point.

## What's proved
These hold for every input, of calls that return:
- The squared distance between two points is exact, and goes the shorter way around the map. It can't overflow.
- No point in a box is nearer than the distance that's worked out for the box, even across the seam.
- The ranking puts the nearer of two places first, and of two equally near, the more important.
- The rule for skipping a distant box never skips one that could hold a better place than the worst found so far. That the search applies it to the right boxes is only tested.
- `build` fails exactly when a place is off the map. Wrapping an x lands on the map, a whole number of turns away.
- A point's offset from its box's corner leads back to the same point, and a leaf's fields are wide enough for any such offset. Writing and reading the bits is only tested.

## What's only tested
- That whole queries match measuring every place, including the importance filter and ties by name. They're compared with a plain version, on maps from one point to the largest, and on a million places.
- That every place comes back unchanged from the packed bits, before and after saving.
- That `load` refuses damaged or truncated bytes, which it finds by a CRC-32, and that forged bytes with a good checksum are refused or give a table that answers exactly for the places that it lists.

Indexes and sums in the builder, the search and the loader aren't all proved safe. Those that aren't are checked at run time.
