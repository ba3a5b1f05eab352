# placetable
Names the nearest town without asking a server. You give it places with whole-number coordinates, names and importance levels, and it packs them into a table that's searched without being unpacked. A table is a globe, whose distances are metres on the ground, or else a flat map that wraps from east to west.

Add it to your program with `stet add PATH/TO/THIS/FOLDER local/placetable`, and then:

```stet
import local/placetable { Globe, Place }

fn main() {
  // x is longitude and y is latitude, in thousandths of a degree.
  earth = Globe { steps_per_degree: 1000 }
  table = placetable.build_globe(earth, [
    Place { name: "Savusavu", x: 179_333, y: -16_779, importance: 1 },
    Place { name: "Waiyevo", x: -179_982, y: -16_790, importance: 0 },
  ])

  // It's 9629 m from Waiyevo, across the seam. A photo in mid-ocean would get no name.
  for neighbor in table.nearest(179_930, -16_770, within: 50_000) {
    Console.print("{neighbor.distance()} m from {neighbor.place.name}")
  }

  // Ship the bytes with your app. Only Savusavu is above importance 0.
  shipped = placetable.load(table.to_bytes())
  for neighbor in shipped.nearest(179_930, -16_770, above: 0) { Console.print(neighbor.place.name) }
}
```

demo/main.stet is an example that captions photos from a globe. `stet build demo/main.stet -o tmp/demo` builds it.

| Call | What it does |
|-|-|
| `build_globe(globe, places)` | Makes a globe. It fails with `OffMap` unless each x is from -180 to 180 degrees, and each y is from -90 to 90, with both ends included. A place at longitude 180 is found and measured like one at -180, and comes back with the x that you gave it. |
| `build(extent, places)` | Makes a flat table, of a map such as `Extent { west: -50, south: 0, width: 100, height: 60 }`. It fails with `OffMap` if a place is outside that. |
| `table.nearest(x, y, count, above, within)` | Returns up to `count` neighbors (1 by default), the nearest first. Ties go to the more important place, and then by name. With `above`, only places of greater importance count. With `within`, only those at most that far away do, in metres on a globe and in steps on a flat map. Any x is wrapped onto the map, but a y that's off it fails with `OffMap`. |
| `neighbor.place`, `neighbor.distance()`, `neighbor.squared_distance` | On a globe, the distance is in whole metres, and the last is just its square. On a flat map the square is exact, and `distance()` is rounded up to whole steps. |
| `globe.distance(x, y, other_x, other_y)` | Returns the metres between two points, as an answer would. It wraps or refuses them as a query does. |
| `table.places()`, `table.size()`, `table.extent` | Return every place, how many there are, and the map. A globe's is 360 degrees wide, so longitude 180 is one step past its last column. |
| `table.globe` | Is the table's `Globe`, with its `steps_per_degree`, or none if the table is flat. |
| `table.to_bytes()` | Returns the table as bytes. The same places give the same bytes, in any order. |
| `load(bytes)` | Checks and copies those bytes, for a table of the same kind. It fails with a `LoadError` if they're damaged. A table from the first version still opens, but has to be built again, so save it anew to load it quickly. |

A globe can have from 1 to 10,000,000 steps in a degree, and a flat map can be up to 2^32 wide and 2^31 high. An importance is any u32, such as a rank or a population.

On a globe, distance is the great circle on a sphere of radius 6,371,000 metres, rounded to the nearest metre. The shortest way may cross the seam or a pole, and places at the same whole metres tie. The real Earth isn't quite a sphere, so a distance can be about half a percent out, and two towns that are almost equally near can come in the other order.

On a flat map, distance is a straight line. If you give one longitude and latitude, east-west distances count for more than they do on the ground, and twice as much at latitude 60.

## How it works
The builder cuts the map's boxes in two at their median, until at most 16 places are left in each. The tree's shape follows from the number of places, so it has no links. Each place is stored as an offset from its leaf's corner, in fewer bits as the boxes shrink.

Only the leaves and the names are saved. Loading measures the smallest box and the highest importance of each leaf, and of every fourth level above them, and notes where each leaf starts. That takes 2 to 4 bytes a place. A query measures 16 boxes or 16 places at once with vector instructions, and skips a box that's too far away or has nothing important enough.

- On a flat map, a query for up to 15 places first ranks them by rounded distances. If any two that matter are too close to call, a slower search in whole numbers answers it instead. That one also takes larger counts.
- A globe has the same trees as a flat table, with one more column for longitude 180, and is saved in a few bytes less. Its queries all take that slower search, which measures to each box and place along the sphere.
- The most important thirty-second of the places also get a small tree of their own, as does the top quarter of those, and so on. A query with a high `above` stays in one of these, and so in the processor's cache. Only their order is saved.
- Where a box's places are all at one point, building and loading note the best of them. A query that wouldn't keep that one skips the box. None of this is saved, so older tables gain from it too.
- Building and loading a large table use all of the cores. A query uses one.

core/leaf.stet, core/tree.stet, core/piles.stet and core/tiers.stet describe the layout, and core/sphere.stet has the trigonometry.

## Size and speed
These were measured on four cores with AVX-512, and vary by a tenth or more from run to run. With only AVX2, flat queries take about half as long again, and a globe's nearly twice as long. They're for an optimized build, as `stet build` makes. In a development build, as `stet run` makes, a globe's query beside places that share a point takes about five times as long, and can take over 0.1 ms.

bench/globe.stet finds the nearest of a million places on a globe. These are the averages:

| The places | On land | Anywhere | By the seam | By a pole |
|-|-:|-:|-:|-:|
| Clustered on continents, with most of the Earth empty | 1.8 µs | 2.5 µs | 3.2 µs | 1.5 µs |
| Scattered from pole to pole | 1.6 µs | 1.7 µs | 1.7 µs | 2.2 µs |
| Scattered up to latitude 70 | 1.8 µs | 1.7 µs | 1.8 µs | 1.8 µs |
| On one round island | 1.9 µs | 6.9 µs | 7.0 µs | 1.4 µs |

The rest of these are for flat tables. bench/photos.stet plays a photo app, with a million places and a million photos:

| | Now | The first version |
|-|-:|-:|
| Building and saving | 0.1 s | 0.17 s |
| Loading 20 times | 0.09 s | 1 s |
| The nearest place, the nearest five and the nearest large town, for every photo | 1.1 s | 5 s |
| The saved table | 18.8 MB | 18.4 MB |
| The whole program's peak memory | 128 MB | 139 MB |

On one core, building takes 0.25 s and the loads 0.3 s.

bench/main.stet uses clustered places on a made-up Earth in millionths of a degree, where a plain x and y take 57 bits:

| | 1 million places | 12 million |
|-|-:|-:|
| A place's coordinates and importance, saved | 45 bits | 43 bits |
| The saved table, with its names | 17 MB | 201 MB |
| Building | 0.09 s | 1.1 s |
| Loading | 0.005 s | 0.06 s |
| The nearest place, on land | 0.3 µs | 0.7 µs |
| The nearest ten, on land | 0.7 µs | 1.3 µs |
| The nearest place, anywhere, and mostly far out at sea | 0.4 µs | 0.6 µs |

The nearest 16 take about three times as long as the nearest 15.

Any number of places can have the same x and y. Beside 10,000 or a million of them, a query for up to ten places takes about 10 µs, and took 30 µs in the worst case that was tried. A million of them add about 4 ms to building or loading.

Places that tie from many different points are slow, since a query has to look at each of them, at about 50 ns a place. The middle of a ring of places takes 8 ms if there are a million. On a globe, a pole is the middle of every parallel, and places at a pole count as different points if their x differs.

## What's proved
These hold for every input, within the limits that follow them. The claims are on the functions in placetable.stet, core/answers.stet says what a right answer is, and the lemmas are in core/proofs/.

- **`nearest` gives what measuring every place in the table would:** the right places at the right distances, in order, and as many as there should be. Ties go by importance, name, x and y, however many places share a point, and no place is at or below the chosen importance. On a flat map, a distance is the shortest straight line, even across the seam. On a globe, it's what `globe.distance` returns.
- **A greatest distance removes the places beyond it, and changes nothing else.**
- **`globe.distance` is the same in either order.** It never panics, and fails exactly when a y is beyond a pole.
- **A place at longitude 180 is exactly as far away as one at -180** and the same latitude, from any point, in `nearest` and in `globe.distance`.
- **`build` and `build_globe` fail exactly when a place is off the map.** Otherwise `places()` lists just the places that were given, unchanged, and each as often as it was given. Part of that is checked on every call, as the next section says.
- **`nearest` and `places()` never panic,** and `nearest` fails exactly when y is off the map.
- **The reading that `load` does never panics,** however the bytes were damaged or forged. For a table from the first version, `load` then has to build it again, which isn't covered.
- **A saved globe never loads as a flat table,** nor a flat table as a globe.

Where those proofs stop:
- That `globe.distance` is the right number of metres is only tested. So it's only tested that a globe finds the nearest place on the ground, including one across the seam or a pole.
- `nearest` is right about the places that its table holds, even if the table was forged. That a loaded table holds the places that you saved is only tested.
- The first two rules rest on two facts about floating-point arithmetic, which are only tested:
  - Multiplying an F32 by 1.0000007 moves its bits by at most 13. test/float_spacing.stet tries every F32 in range.
  - On a globe, the search never takes a box to be farther away than a point inside it. core/sphere.tests tries boxes of all sizes, by the poles, the seam and the far side of the Earth.
- Building and saving aren't proved never to panic.
- Nothing is proved to finish, or to fit in memory. `nearest` and `load` can recurse once for each level of the tree, and aren't proved to fit on the stack.
- A program that says `must not panic` can't use this package, not even `nearest` or `places()`. One that says `must only panic explicitly` can.

## What's checked at run time
Every build checks three things, and panics if one is wrong: that putting the places in order lost and repeated none, that the packed places pass the same checks as loaded ones, and that each small tree lists every important place once. The proof that building keeps your places relies on those checks.

## What's only tested
- That a globe's distance is the great circle's, to the nearest metre, even across the seam or a pole, and that a pole's x makes no difference. It's compared with another formula, and with distances that were worked out to 50 digits and are just over a millimetre from a half.
- That saving and loading gives back the same places, map and steps in a degree, and so the same answers, and that `load` accepts what `to_bytes` wrote. tests/ keeps a saved globe and flat tables in both formats, which have to go on opening with the same places. A flat table has to be saved as the same bytes as before, and so does a globe with no place at longitude 180.
- That `load` refuses damaged or truncated bytes. It's proved to accept only bytes that pass its CRC-32 check, but what that check catches is only tested. It's no defense against someone who changes the places on purpose and writes a new checksum.
- That a loaded table's `size()` is the number of its places.
- That the same places give the same bytes, in any order.
- That boxes are tight and get skipped, and that the rounded search answers nearly every query itself. Only speed depends on those.
- That a query beside places that share a point takes under 0.1 ms. test/piles.sh times it in an optimized build, with up to a million of them.
- That the example's captions name the places that are nearest on the ground.

Whole queries are also compared with a plain version, on maps from one point to the largest, on globes from the coarsest to the finest, and on a million places.
