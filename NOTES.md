# Notes

## Open questions about the spec
None.

## Rules that must always hold
1. I get the same places, in the same order, as if I'd measured the distance to every one. On a
   globe, that's the distance that the globe gives me when I ask for it.
2. Of two places equally far away I get the more important first, and then the earlier name.
3. I never get a place that isn't above the importance that I chose.
4. A place just across the seam is as near as one on my own side.
5. Every place that I put in comes back with the same coordinates, name and importance.
6. A damaged table is refused when I load it. It doesn't crash my app or name the wrong town.
7. A table that an earlier version saved still opens, with the same places.
8. A greatest distance removes the places beyond it from my answer, and changes nothing else.
9. Saving and loading never changes a table's kind or its answers.
10. From any point, a place at longitude 180 is exactly as far away as one at -180 and the same
    latitude.
11. A list of places that built before globes took longitude 180 still builds, and gives the same
    answers.
12. The example names the places that are nearest on the ground.
13. However many places share a point, rule 1 holds, and a query for up to ten places beside them
    averages under 0.1 ms in an optimized build.
14. The same places save the same bytes as before, and a table whose places don't share points is no
    slower to build, load or query.

## Other rules
- A larger number is more important.
- Names are compared by their UTF-8 bytes, so "Zug" comes before "aare". A name may be empty.
- Places that tie on distance, importance and name go by the smaller x, and then the smaller y.
- The order of `places()` is the tree's, and may change from one version to the next.
- A place that's given twice is kept twice, and found twice.
- A globe's distance is rounded to the nearest metre. Only within a millimetre of a half may it go
  either way, and then it goes the same way for the same two points, in either order.
- A pole is one point, so its x changes no distance. A place there still comes back with its own x.
- A place at longitude 180 comes back at 180, by rule 5. So it isn't a repeat of one at -180, and
  comes after that one if they tie on everything else.
- A globe's `extent` is 360 degrees wide, which is the turn that a query's x wraps by. A place at
  longitude 180 is one step past its last column.
- When a distance is asked for and both points are beyond a pole, the failure names the first.
- A version from before globes refuses a saved globe, as `not_a_table`.
- A version with globes, but from before they took longitude 180, refuses a saved globe that has a
  place there, as `malformed`. It opens any other.
- A flat table stays flat even if its map is the whole Earth, and saves the bytes that it did before
  there were globes.
- The example's caption leaves out the nearest town if its list has none.
