# Reviews

## 2027-01-06, at 32a081a
**No bug was found.**

### For the owner to decide
In each of these the library follows its rules, but a caller who follows README.md could pass a bad
part, or sort one wrongly. The connectivity is 8, and `min_area` and `min_hole_area` are 20. A disc
of radius r is the pixels that are less than r from its center.

1. **Should README.md's bore.c catch a burr, or a wire that touches the bore's wall?** Take a washer
   of radii 50 and 20 at (60, 60), and set x = 41 to 75 in row 60, which nearly crosses the bore.
   bore.c prints "size good, shape good, place good (0.1, 0.0), clear". It also passes a square bore
   of 35 x 35. The text below it names both gaps and suggests comparing perimeters, but the program
   doesn't. The wire's bore has a perimeter of 226, and a good one has 156.
2. **Should bore.c check `touches_edge`?** Its own washer, whose bore is 3 pixels off, reads "place
   bad (3.0, 0.0)". Move that washer to (39, 60), so that the image's edge cuts off its thick side,
   and it reads "size good, shape good, place good (0.4, 0.0), clear". README.md warns that the edge
   spoils a diameter, but not that it spoils an offset.
3. **Should README.md warn that parts that touch are sorted as one larger washer?** A washer of radii
   41 and 9 at (60, 60) is 82 across. With a disc of radius 28 at (128, 60) against it, it reads 99.0,
   and so is sorted with those of 100. It passes both checks that "Sorting washers by size" gives,
   since it has one bore and is clear of the edge. Its elongation, 1.96, would give it away.
4. **Is the warning about cracked and cut-off washers enough?** A washer of radii 50 and 30 reads
   99.8 across, but 79.8 with a crack one pixel wide right through it. One of radii 50 and 9 at
   (14, 60) reads 82.4. README.md's two checks do catch both.

The open question in NOTES.md still stands. A part in a washer's bore left its filled area at 7825.

### What was tried
The callers were in C, and used a release build.
- **Every label and field of both calls, against a separate flood-fill version.** The images were all
  those of 5 x 4, with each connectivity, and 300,000 of noise and of damaged nested rings. Those
  varied both least areas, the padding and the pixels' values, had widths on both sides of 64 and 128,
  and lay against unreadable memory. Tables were too short, exact and larger. Valgrind ran 1,500 more.
- **Rounding,** on thin lines across six images of about 2^31 pixels, against 128-bit floats. The worst
  elongation was off by 0.00002% at most. The caller's rounding mode and float traps changed nothing.
- **Time and memory,** on 16 patterns, such as combs, stairs, checkerboards and nested squares, at 2 and
  8 million pixels, and in images 5 wide and 5 high. Both grew in step, and no call took over 2.3 s.
- **The C boundary:** 2,197 mixes of extreme widths, heights and strides, a stride over 2^32, and buffers
  that are adjacent, empty or overlap by a byte. There was no leak in 20,000 calls, with and without
  `blobs_TRY` and heap limits, or in 3,200 threads with small stacks, run eight at a time.
- README.md's two programs print what it says, and slow/largest.sh passes.

## 2027-01-06, at 8edd35c
This review looked where the one above didn't. **No bug was found in the library.** There's a small
one in README.md's bore.c.

Each washer below has an outer radius of 50, lies at (60, 60), and replaces the picture in bore.c.
Its bore has a radius of 20 unless it says otherwise.

### A small bug, in README.md
1. **bore.c calls an empty bore "blocked" if it has fewer than 100 pixels.** Give the washer a bore
   of radius 5. The library rightly gives an area of 69 and a `covered` of 0, so the answer should be
   "clear". bore.c prints "size bad, shape good, place good (0.0, 0.0), blocked". That washer fails on
   size anyway, but a caller who changes the size limits to suit small bores would reject them all.

### For the owner to decide
The library follows its rules in each of these. The earlier questions still stand.

1. **Should README.md say to use a connectivity of 4 to find cracks?** It says that a washer that's
   cracked right through reads too small, and to check that it has a bore. But with its connectivity
   of 8, that only finds a crack one pixel wide if it's level or upright. Clear the pixels where
   x = y and x > 60. The washer reads 99.8 across, as a whole one does, and bore.c prints "size good,
   shape good, place good (0.0, 0.0), clear". Its `holes`, 21, would give it away. Of such cracks at
   each whole degree, 356 of 360 left a bore, and 348 passed all of bore.c. None left one with a
   connectivity of 4, or when 1.5 pixels wide. So question 4 above is too hopeful about cracks.
2. **What should README.md advise for a square bore?** It says to "compare the perimeter with a good
   bore's", as does question 1 above, but that depends on how the washer lies. Turn a square bore of
   35 x 35 by 7 degrees. Its perimeter is 156, exactly a good bore's, its area is 1225, and bore.c
   passes it. The perimeter is 156 at 6, 8 and 9 degrees too, 140 when level, and 196 at 45.
3. **Should README.md give the memory for its larger image, and say that a refusal costs it too?**
   With a 5472 x 3648 checkerboard, a `min_hole_area` of 1 and room for just 10 holes, the process
   reached 2.2 GB, and took 3.3 s, before `out_of_holes`. That's in step with the image, but the
   largest figure in README.md is 220 MB, and running out of memory aborts a plain call.

### What was tried
The callers were in C and used a release build, except where it says otherwise.
- **Known answers.** Bars and ellipses of 240 x 60, at every tenth of a degree, read within 0.16 degrees
  and 0.9% of the tilt and elongation that were drawn. As holes, they read the same to the last bit.
- **Ties and symmetry.** 20,000 images of noise were flipped or turned. All 1.2 million parts kept their
  sizes, shapes and parents, and their tilts turned with them, but for 434,000 exact ties, which read 0.
- **Other processors and builds.** 6,000 images up to 600 wide gave the same bits from each of the three
  versions of the vector code, from a plain `stet build`, and with eight sets of C flags, such as
  `-ffast-math`, `-static` and the sanitizers. Only x86-64 was tried.
- **Other hosts.** It was called from a C++ static constructor, and from Python as a shared object. That
  was loaded and unloaded 2,000 times under live threads, and forked 500 times while they made calls.
- **The ticket's promises, against 5583f62.** The labels and the older fields are the same on those 6,000
  images, a tray takes 0.6 to 0.7 ms with either, and a caller with the old header fails to link.
- **Large images that are busy.** Every label, part and hole was right on a tray of 2.1 billion pixels
  with 291,848 rings, nested in pairs (10 s). So were the labels, area and perimeter of a comb with 378
  million stretches, whose list is over 4 GB (15 s).
- **Heaps at a camera's size.** Eight patterns, some made to slow the joining of regions, at 2 and 20
  million pixels, gave the same answers with no heap, a plain heap and a caller's allocator that gives
  dirty memory. Each call freed all that it took. README.md's four figures for a checkerboard are right.
