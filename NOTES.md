# Notes

## Open questions about the spec
- **Is "above a chosen importance" strict?** It's read as strict: `above: 3` leaves out a place of
  importance 3. A query that gives no `above` leaves out nothing.
- **What is "the exact distance"?** The straight line on the flat map, the shorter way around from
  east to west. It isn't the distance over a globe, and nothing wraps from north to south.
- **How large is a map?** The caller says, up to 2^32 wide and 2^31 high. That holds the Earth in
  steps of 10^-7 degrees, and lets every squared distance fit in an Int.
- **Does a query have to be fast beside many places at one point?** It's taken not to, since their
  boxes are neither too far away nor too unimportant to skip. It compares the names of all that are
  equally important. The alternative is for each box to know its earliest name, which would make
  every table larger in memory and slower to load.

## Rules that must always hold
1. I get the same places, in the same order, as if I'd measured the distance to every one.
2. Of two places equally far away I get the more important first, and then the earlier name.
3. I never get a place that isn't above the importance that I chose.
4. A place just across the seam is as near as one on my own side.
5. Every place that I put in comes back with the same coordinates, name and importance.
6. A damaged table is refused when I load it. It doesn't crash my app or name the wrong town.
7. A table that an earlier version saved still opens, with the same places.

## Other rules
- A larger number is more important.
- Names are compared by their UTF-8 bytes, so "Zug" comes before "aare". A name may be empty.
- Places that tie on distance, importance and name go by the smaller x, and then the smaller y.
- The order of `places()` is the tree's, and may change from one version to the next.
- A place that's given twice is kept twice, and found twice.
