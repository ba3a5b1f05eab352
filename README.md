# placetable
Names the nearest town without asking a server. You give it places with whole-number coordinates, names and importance levels, and it packs them into a table that's searched without being unpacked. The answers are exact, and the map wraps from east to west.

Add it to your program with `stet add PATH/TO/THIS/FOLDER local/placetable`, and then:

```stet
import local/placetable { Extent, Place }

fn main() {
  // In thousandths of a degree. The extra row is for the North Pole.
  earth = Extent { west: -180_000, south: -90_000, width: 360_000, height: 180_001 }
  table = placetable.build(earth, [
    Place { name: "Savusavu", x: 179_333, y: -16_779, importance: 1 },
    Place { name: "Waiyevo", x: -179_982, y: -16_790, importance: 0 },
  ])

  // Waiyevo is nearer, though it's across the seam.
  for neighbor in table.nearest(179_930, -16_770, count: 2) { Console.print(neighbor.place.name) }

  // Ship the bytes with your app. Only Savusavu is above importance 0.
  shipped = placetable.load(table.to_bytes())
  for neighbor in shipped.nearest(179_930, -16_770, above: 0) { Console.print(neighbor.place.name) }
}
```

demo/main.stet is a longer example. `stet build demo/main.stet -o tmp/demo` builds it.

| Call | What it does |
|-|-|
| `build(extent, places)` | Makes a table. It fails with `OffMap` if a place is outside the extent, so give longitude 180 as -180. |
| `table.nearest(x, y, count, above)` | Returns up to `count` places (1 by default) with their squared distances, the nearest first. Ties go to the more important place, and then by name. With `above`, only places of greater importance count. Any x is wrapped onto the map, but a y that's off it fails with `OffMap`. |
| `table.places()`, `table.size()`, `table.extent` | Return every place, how many there are, and the map. |
| `table.to_bytes()` | Returns the table as bytes. The same places give the same bytes, in any order. |
| `load(bytes)` | Checks and copies those bytes. It fails with a `LoadError` if they're damaged. A table from the first version still opens, but has to be built again, so save it anew to load it quickly. |

A map can be up to 2^32 wide and 2^31 high, which holds the Earth in steps of 10^-7 degrees. An importance is any u32, such as a rank or a population.

Distance is a straight line on your flat map. If you use plain longitude and latitude, as above, east-west distances count for more than they do on the ground, and twice as much at latitude 60. Mercator coordinates avoid that between nearby places.

## How it works
The builder cuts the map's boxes in two at their median, until at most 16 places are left in each. The tree's shape follows from the number of places, so it has no links. Each place is stored as an offset from its leaf's corner, in fewer bits as the boxes shrink.

Only the leaves and the names are saved. Loading measures the smallest box and the highest importance of each leaf, and of every fourth level above them, and notes where each leaf starts. That takes 2 to 4 bytes a place. A query measures 16 boxes or 16 places at once with vector instructions, and skips a box that's too far away or has nothing important enough.

- A query for up to 15 places first ranks them by rounded distances. If any two that matter are too close to call, a slower search in whole numbers answers it instead. That one also takes larger counts.
- The most important thirty-second of the places also get a small tree of their own, as does the top quarter of those, and so on. A query with a high `above` stays in one of these, and so in the processor's cache. Only their order is saved.
- Building and loading a large table use all of the cores. A query uses one.

core/leaf.stet, core/tree.stet and core/tiers.stet describe the layout.

## Size and speed
These were measured on four cores with AVX-512, and vary by a tenth or more from run to run. With only AVX2, queries take about half as long again.

bench/photos.stet plays a photo app, with a million places and a million photos:

| | Now | The first version |
|-|-:|-:|
| Building and saving | 0.1 s | 0.17 s |
| Loading 20 times | 0.09 s | 1 s |
| The nearest place, the nearest five and the nearest large town, for every photo | 1.1 s | 5 s |
| The saved table | 18.8 MB | 18.4 MB |
| The whole program's peak memory | 128 MB | 139 MB |

On one core, building takes 0.25 s and the loads 0.3 s.

bench/main.stet uses clustered places on a made-up Earth in millionths of a degree, where a plain x and y take 57 bits:

| | 1 million places | 12 million |
|-|-:|-:|
| A place's coordinates and importance, saved | 45 bits | 43 bits |
| The saved table, with its names | 17 MB | 201 MB |
| Building | 0.09 s | 1.1 s |
| Loading | 0.005 s | 0.06 s |
| The nearest place, on land | 0.3 µs | 0.7 µs |
| The nearest ten, on land | 0.7 µs | 1.3 µs |
| The nearest place, anywhere, and mostly far out at sea | 0.4 µs | 0.6 µs |

The nearest 16 take about three times as long as the nearest 15. A query has to look at every place that ties for nearest, at about 50 ns each. Beside 10,000 equally important places at one point it takes 0.5 ms, so leave out places whose unknown position is given as (0, 0). The middle of a ring of places is slow too, and takes 8 ms if there are a million.

## What's proved
These hold for every input. The claims are on the functions in placetable.stet, core/answers.stet says what a right answer is, and the lemmas are in core/proofs/.

- **`nearest` gives what measuring every place in the table would.** That covers the seam, the order, ties by importance, name, x and y, how many places come back, repeated places and the squared distances. No place is at or below the chosen importance. It holds for both searches and every small tree, and for any table that `build` or `load` returns, even a forged one.
- **`build` loses and changes nothing.** It fails exactly when a place is off the map. Otherwise the table has just the places that were given, each as often as it was given, and `places()` lists those. That covers writing and reading the packed bits.
- **`nearest` and `places()` never panic,** and `nearest` fails exactly when y is off the map.
- **Reading saved bytes never panics,** in either format, however they were damaged or forged.

Where those proofs stop:
- The first rests on one fact that the prover doesn't know: multiplying an F32 by 1.0000007 moves its bits by at most 13. test/float_spacing.stet tries that on every F32 in range.
- Nothing is proved to finish, or to fit in memory. The exact search and the first format's reader call themselves once for each level of the tree, and aren't proved to fit on the stack.
- Building isn't proved never to panic, and `load` builds a table that was in the first format once it has read it. So only the two readers have that claim, and `load` itself doesn't.
- A program that says `must not panic` can't use this package, not even `nearest` or `places()`. One that says `must only panic explicitly` can.

## What's checked at run time
The claims on `build` rely on three checks that it makes on every call, and it panics if one fails: that ordering the places only moved them, that the leaves which it packed pass the same checks as loaded ones, and that each small tree lists every important place once.

## What's only tested
- That saving and loading gives back the same places, and that `load` accepts what `to_bytes` wrote. tests/ keeps saved tables in both formats, which have to go on opening with the same places.
- That `load` refuses damaged or truncated bytes. It's proved to accept only bytes that pass its CRC-32 check, but what that check catches is only tested. It's no defense against someone who changes the places on purpose and writes a new checksum.
- That a loaded table's `size()` is the number of its places.
- That the same places give the same bytes, in any order.
- That boxes are tight and get skipped, and that the rounded search answers nearly every query itself. Only speed depends on those.

Whole queries are also compared with a plain version, on maps from one point to the largest, and on a million places.
