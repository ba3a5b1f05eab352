# Reviews

## 2027-01-07, of b9d9170
**No bug found.** All of this was tried from programs that import the package.

- About 10,000 flat tables and globes of up to 70,000 places, and a million queries, gave the same answers as a plain model in Python with its own distance formula. Half ran without AVX-512. They had poles, opposite points, both sides of the seam, longitude 180, the smallest and largest maps, ties, repeats, odd names, and the edges of `count`, `above` and `within`. Each table was also saved, loaded, and built from its places in reverse.
- 638 files written by three earlier versions, of up to a million places, loaded as the table that today's version builds.
- Of 150,000 damaged, cut, joined or forged files in all three formats, none caused a panic. No changed file loaded unless it had been given a new checksum.
- A million places were timed in a pile, a grid, a ring and a city, and along a parallel and a meridian. Nothing was slow but the ties below. Eight callers at once, one core and a 128 KB stack changed no answer.

### For the owner to decide
README.md names each of these gaps, and none breaks the spec.

1. **Is a sphere close enough?** At 1,000 steps in a degree, with North (0, 1000) and East (997, 0), the nearest to (0, 0) is East at 110,861 m. On the real Earth (WGS 84) it's North, at 110,574 m against 110,986 m.
2. **Must a query be fast beside many ties?** With 10,000 equally important places at (0, 0), a query from (5, 5) takes 0.5 ms instead of a few µs. With a million it takes 46 ms, as does a query from the pole when a million places lie on one parallel.
3. **Will tables come from anyone you don't trust?** With "Paris" changed to "Wrong" in a saved globe, and a new CRC-32, it loads and answers "Wrong".
4. **Should a globe's `extent` hold all of its places?** `build(table.extent, table.places())` fails with `OffMap` if the globe has a place at longitude 180.
5. **Do callers need `must not panic`?** `stet prove` refuses such a program for calling `nearest`, `places()` or `neighbor.distance()`. One that says `must only panic explicitly` passes.
