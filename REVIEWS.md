# Reviews

## 2027-01-07, of b9d9170
**No bug found.** All of this was tried from programs that import the package.

- About 10,000 flat tables and globes of up to 70,000 places, and a million queries, gave the same answers as a plain model in Python with its own distance formula. Half ran without AVX-512. They had poles, opposite points, both sides of the seam, longitude 180, the smallest and largest maps, ties, repeats, odd names, and the edges of `count`, `above` and `within`. Each table was also saved, loaded, and built from its places in reverse.
- 638 files written by three earlier versions, of up to a million places, loaded as the table that today's version builds.
- Of 150,000 damaged, cut, joined or forged files in all three formats, none caused a panic. No changed file loaded unless it had been given a new checksum.
- A million places were timed in a pile, a grid, a ring and a city, and along a parallel and a meridian. Nothing was slow but the ties below. Eight callers at once, one core and a 128 KB stack changed no answer.

### For the owner to decide
README.md names each of these gaps, and none breaks the spec.

1. **Is a sphere close enough?** At 1,000 steps in a degree, with North (0, 1000) and East (997, 0), the nearest to (0, 0) is East at 110,861 m. On the real Earth (WGS 84) it's North, at 110,574 m against 110,986 m.
2. **Must a query be fast beside many ties?** With 10,000 equally important places at (0, 0), a query from (5, 5) takes 0.5 ms instead of a few µs. With a million it takes 46 ms, as does a query from the pole when a million places lie on one parallel.
3. **Will tables come from anyone you don't trust?** With "Paris" changed to "Wrong" in a saved globe, and a new CRC-32, it loads and answers "Wrong".
4. **Should a globe's `extent` hold all of its places?** `build(table.extent, table.places())` fails with `OffMap` if the globe has a place at longitude 180.
5. **Do callers need `must not panic`?** `stet prove` refuses such a program for calling `nearest`, `places()` or `neighbor.distance()`. One that says `must only panic explicitly` passes.

## 2027-01-07, of 2a8195e
**No bug found.** The code is the same as in the review above, so this one looked where that didn't.

- **JavaScript and Wasm.** 3,000 flat tables and globes, and 36,000 queries, matched measuring every place, and gave the same bytes and answers in native, development, JavaScript and Wasm builds. They had maps at the ends of an Int's range, and names with emoji, a NUL or a byte order mark. A globe of a million places gave the same bytes and answers through wrappers for Python, JavaScript and Wasm, and in Python after a fork.
- **The largest inputs.** Tables of 2^24, 2^24 + 1 and 70 million places, one with 4.4 GB of names, and one with a single name of over 4 GB were built, saved, loaded and answered rightly.
- **Awkward orders.** A million places that were sorted, rising and then falling, in a sawtooth, on a diagonal, by a pole or along the seam built in about 0.2 s at worst. Asking for all of a million took 0.4 s.
- **As a dependency.** README.md's example ran and was released in a new project, after `stet add`. Tables made as constants at build time matched ones made at run time. Expired deadlines, nested parallel loops and 45 calls that were stopped by a CPU or memory limit spoiled no other call.
- **The fact that a globe's proofs rest on.** Of 50 million boxes, mostly by the poles, the seam and the far side, none was taken to be farther away than its nearest point.
- **Today's files in three earlier versions.** They opened or were refused as NOTES.md says.

Not tried: arm64, Mac and Windows builds, whose runtimes weren't available, and a real browser.

### For the owner to decide
These add to the five above. README.md or NOTES.md names each, and neither breaks the spec.

6. **Should the demo use a globe?** It captions photos from a flat table of longitudes and latitudes, and an app that copies it can name the wrong town. On its map, with North (0, 60600) and East (700, 60000), the nearest to (0, 60000) is North. A globe says East, at 38,918 m against 66,717 m.
7. **Will new tables be sent to older apps?** The version from before longitude 180 (910948d) opens a globe of 100,000 places saved today. With one more place at (180000, 3), it refuses the whole file with "the place table's contents don't follow its format", which doesn't suggest updating the app.
