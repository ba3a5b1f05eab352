# Notes

## Rules that must always hold
1. I get the same places, in the same order, as if I'd measured the distance to every one, however
   many of them share a point. On a globe, that's the distance that the globe gives me when I ask
   for it.
2. Of two places equally far away I get the more important first, and then the earlier name.
3. I never get a place that isn't above the importance that I chose.
4. A place just across the seam is as near as one on my own side. So from any point, a place at
   longitude 180 is exactly as far away as one at -180 and the same latitude.
5. Every place that I put in comes back with the same coordinates, name and importance.
6. A damaged table is refused when I load it. It doesn't crash my app or name the wrong town.
7. A table that an earlier version saved still opens, with the same places.
8. A greatest distance removes the places beyond it from my answer, and changes nothing else.
9. Saving and loading never changes a table's kind or its answers.
10. The example names the places that are nearest on the ground.
11. However many places share a point, a query for up to ten places beside them averages under
    0.1 ms in an optimized build.

## Other rules
- Names are compared by their UTF-8 bytes, so "Zug" comes before "aare". A name may be empty.
- Places that tie on distance, importance and name go by the smaller x, and then the smaller y. So a
  place at longitude 180 comes after its twin at -180.
- The order of `places()` is the tree's, and may change from one version to the next.
- A place that's given twice is kept twice, and found twice.
- A globe's distance that's within a millimetre of a half metre may be rounded either way.
- A pole is one point, so its x changes no distance.
- When a distance is asked for and both points are beyond a pole, the failure names the first.
- `OffMap` has the x that was given, and not the wrapped one.
- A flat table stays flat even if its map is the whole Earth.
- A version without globes refuses a saved globe, as `not_a_table`. One whose globes stop short of
  longitude 180 refuses a saved globe that has a place there, as `malformed`, and opens any other.
- The example's caption leaves out the nearest town if its list has none. With no places at all,
  it's just the photo's name and a colon.
