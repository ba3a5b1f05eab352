# Notes

## Open questions about the spec
None.

## Rules that must always hold
1. I get the same places, in the same order, as if I'd measured the distance to every one. On a
   globe, that's the distance that the globe gives me when I ask for it.
2. Of two places equally far away I get the more important first, and then the earlier name.
3. I never get a place that isn't above the importance that I chose.
4. A place just across the seam is as near as one on my own side.
5. Every place that I put in comes back with the same coordinates, name and importance.
6. A damaged table is refused when I load it. It doesn't crash my app or name the wrong town.
7. A table that an earlier version saved still opens, with the same places.
8. A greatest distance removes the places beyond it from my answer, and changes nothing else.
9. Saving and loading never changes a table's kind or its answers.

## Other rules
- A larger number is more important.
- Names are compared by their UTF-8 bytes, so "Zug" comes before "aare". A name may be empty.
- Places that tie on distance, importance and name go by the smaller x, and then the smaller y.
- The order of `places()` is the tree's, and may change from one version to the next.
- A place that's given twice is kept twice, and found twice.
- A globe's distance is rounded to the nearest metre. Only within a millimetre of a half may it go
  either way, and then it goes the same way for the same two points, in either order.
- A pole is one point, so its x changes no distance. A place there still comes back with its own x.
- When a distance is asked for and both points are beyond a pole, the failure names the first.
- A version from before globes refuses a saved globe, as `not_a_table`.
- A flat table stays flat even if its map is the whole Earth, and saves the bytes that it did before
  there were globes.
