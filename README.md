# placetable
This package lets a program name the nearest town without asking a server, as a photo app does for its captions. You give it a list of places, each with a name, whole-number coordinates and an importance. It packs them into a small table that you can ship with your app, and searches that table without unpacking it.

A table is either a globe, whose distances are metres on the ground, or a flat map that wraps from east to west. Use a globe for longitudes and latitudes. A flat map of them makes east-west distances too long, and twice too long at latitude 60.

## From a list of places to a photo's nearest town
In your project's folder, add the package with `stet add PATH/TO/THIS/FOLDER local/placetable`. Then put this in src/main.stet:

```stet
import local/placetable { Globe, Place }

fn main() {
  // x is longitude and y is latitude, in thousandths of a degree.
  earth = Globe { steps_per_degree: 1000 }
  places = [
    Place { name: "Suva", x: 178_442, y: -18_142, importance: 2 },
    Place { name: "Savusavu", x: 179_333, y: -16_779, importance: 1 },
    Place { name: "Waiyevo", x: -179_982, y: -16_790, importance: 0 },
  ]

  // Build the table once, and ship its bytes with your app, which loads them.
  bytes = placetable.build_globe(earth, places).to_bytes()
  table = placetable.load(bytes)

  // This is where the photo was taken. One in mid-ocean would have no place within 50 km.
  (x, y) = (179_930, -16_770)
  for found in table.nearest(x, y, within: 50_000) {
    Console.print("The photo is {found.distance()} m from {found.place.name}.")
  }

  // In this list a village has importance 0, so a town is anything above that.
  for found in table.nearest(x, y, above: 0) {
    Console.print("The nearest town is {found.place.name}, {found.distance()} m away.")
  }
}
```

Running it with `stet run src/main.stet` prints these lines:

```text
The photo is 9629 m from Waiyevo.
The nearest town is Savusavu, 63566 m away.
```

Waiyevo is found even though it lies across the *seam*, where longitude 180 meets -180. For a longer example that captions several photos, run `stet run demo/main.stet` in this folder.

## The calls
| Call | What it does |
|-|-|
| `build_globe(globe, places)` | It makes a globe, and fails with `OffMap` unless each x is from -180 to 180 degrees and each y is from -90 to 90, with both ends included. A place at longitude 180 is measured like one at -180, and comes back with the x that you gave it. |
| `build(extent, places)` | It makes a flat table, of a map such as `Extent { west: -50, south: 0, width: 100, height: 60 }`, and fails with `OffMap` if a place is outside that. |
| `table.nearest(x, y, count, above, within)` | It returns up to `count` neighbors (1 by default), the nearest first. Ties go to the more important place, and then by name. With `above`, only places of greater importance count. With `within`, only those at most that far away do, in metres on a globe and in steps on a flat map. Any x is wrapped onto the map, but a y that's off it fails with `OffMap`. |
| `neighbor.place`, `neighbor.distance()`, `neighbor.squared_distance` | On a globe, the distance is in whole metres, and the last is just its square. On a flat map the square is exact, and `distance()` is rounded up to whole steps. |
| `globe.distance(x, y, other_x, other_y)` | It returns the metres between two points, as an answer would, and wraps or refuses them as a query does. |
| `table.places()`, `table.size()` | They return every place, and how many there are. |
| `table.extent`, `table.globe` | These are the map, and the `Globe` or none if the table is flat. A globe's extent is 360 degrees wide, so longitude 180 is one step past its last column. |
| `table.to_bytes()` | It returns the table as bytes. The same places give the same bytes, in any order. |
| `load(bytes)` | It checks and copies those bytes, and fails with a `LoadError` if they're damaged. A table in the first format still opens, but has to be built again, so save it anew to load it quickly. |

## Limits
- A globe can have from 1 to 10,000,000 steps in a degree, and a flat map can be up to 2^32 wide and 2^31 high.
- An importance is any u32, such as a rank or a population. A larger number is more important.
- On a globe, distance is the great circle on a sphere of radius 6,371,000 metres, rounded to the nearest metre, and places at the same whole metres tie. The real Earth isn't quite a sphere, so a distance can be about half a percent out, and two towns that are almost equally near can come in the other order.
- A saved table's checksum is no defense against someone who changes the places on purpose and writes a new checksum.
- A program that says `must not panic` can't use this package. One that says `must only panic explicitly` can.

## Size and speed
These figures are for an optimized build, as `stet build` makes, on four cores with AVX-512. They vary by a tenth or more from run to run. With only AVX2, flat queries take about half as long again, and a globe's nearly twice as long. A query uses one core. Building and loading use all of them, and take about three times as long on one.

bench/globe.stet finds the nearest of a million places on a globe. These are the averages:

| The places | On land | Anywhere | By the seam | By a pole |
|-|-:|-:|-:|-:|
| Clustered on continents, with most of the Earth empty | 1.8 µs | 2.5 µs | 3.2 µs | 1.5 µs |
| Scattered from pole to pole | 1.6 µs | 1.7 µs | 1.7 µs | 2.2 µs |
| Scattered up to latitude 70 | 1.8 µs | 1.7 µs | 1.8 µs | 1.8 µs |
| On one round island | 1.9 µs | 6.9 µs | 7.0 µs | 1.4 µs |

bench/main.stet uses clustered places on a flat Earth in millionths of a degree, where a plain x and y take 57 bits:

| | 1 million places | 12 million |
|-|-:|-:|
| A place's coordinates and importance, saved | 45 bits | 43 bits |
| The saved table, with its names | 17 MB | 201 MB |
| Building | 0.09 s | 1.1 s |
| Loading | 0.005 s | 0.06 s |
| The nearest place, on land | 0.3 µs | 0.7 µs |
| The nearest ten, on land | 0.7 µs | 1.3 µs |
| The nearest place, anywhere, and mostly far out at sea | 0.4 µs | 0.6 µs |

A globe is saved in a few bytes less, and the boxes that loading works out take 2 to 4 more bytes a place in memory. On a flat map, the nearest 16 take about three times as long as the nearest 15.

bench/photos.stet plays a photo app with a flat table of a million places, which takes 18.8 MB. It finds the nearest place, the nearest five and the nearest large town for a million photos in 1.1 s, and the whole program's memory peaks at 128 MB.

Any number of places can share a point, and a query for up to ten places beside them averages under 0.1 ms in an optimized build. Beside a million of them it takes about 10 µs, and they add about 4 ms to building or loading. In a development build, as `stet run` makes, that query on a globe takes about five times as long, and can go over 0.1 ms.

Places that tie from many different points are slow, since a query has to look at each of them, at up to about 50 ns a place. The middle of a ring of places takes 8 ms if there are a million. On a globe, a pole is the middle of every parallel, and places at a pole count as different points if their x differs.

## What is proved
- **`nearest` gives what measuring every place in the table would.** It has the right places at the right distances, in order, and as many as there should be. Ties go by importance, name, x and y, and no place is at or below the chosen importance. On a flat map, a distance is the shortest straight line, even across the seam. On a globe, it's what `globe.distance` returns.
- **A greatest distance removes the places beyond it, and changes nothing else.** This proof and the one above assume two facts about floating-point arithmetic, which the next section gives.
- **`globe.distance` is the same in either order.** There and in `nearest`, a place at longitude 180 is exactly as far away as one at -180 and the same latitude.
- **Building fails exactly when a place is off the map,** and `nearest` and `globe.distance` fail exactly when a y is.
- **A table that was just built lists the places that you gave it,** unchanged, and each as often as it was given. Part of that is checked on every call, since building would panic if it had lost or repeated a place, or packed one badly.
- **`nearest`, `places()`, `globe.distance` and the reading in `load` never panic,** however the bytes were damaged or forged. This assumes that the stack has room for a call at each level of the tree.
- **`load` accepts only bytes that pass their CRC-32 check.** A saved globe never loads as a flat table, and a flat table never loads as a globe.

## What is only tested
- A globe's distance is the great circle's to the nearest metre, even across the seam or a pole. So it's only tested that a globe, or the demo, names the place that's nearest on the ground.
- The search never takes a box on a globe to be farther away than a point inside it. That's the first fact that the proofs assume, and core/sphere.tests tries it on boxes of all sizes.
- Multiplying an F32 by 1.0000007 moves its bits by at most 13. That's the second, and test/float_spacing.stet tries every F32 in range.
- `load` accepts what `to_bytes` wrote, and gives back the same places, size, map and steps in a degree. Tables that earlier versions saved still open.
- The same places give the same bytes, in any order.
- The checksum catches a table that was damaged or cut short.
- Building and saving don't panic, and nor does building a table again from the first format.
- Calls finish and fit in memory, and a query beside places that share a point keeps to its 0.1 ms.

The tests also compare whole queries with a plain model, on maps from one point to the largest, on globes from the coarsest to the finest, and on a million places.

## How it works
The builder cuts the map's boxes in two at their median, until at most 16 places are left in each. The tree's shape follows from the number of places, so it has no links. Each place is stored as an offset from its box's corner, in fewer bits as the boxes shrink.

A query measures 16 boxes or places at once with vector instructions, and skips a box that's too far away or has nothing important enough. The most important places also get small trees of their own, which stay in the processor's cache. AGENTS.md says where each part of the code is.
