# Reviews

## 2027-01-06, at 32a081a
**No bug was found.**

### For the owner to decide
In each of these the library follows its rules, but a caller who follows README.md could pass a bad
part, or sort one wrongly. The connectivity is 8, and `min_area` and `min_hole_area` are 20. A disc
of radius r is the pixels that are less than r from its center.

1. **Should README.md's bore.c catch a burr, or a wire that touches the bore's wall?** Take a washer
   of radii 50 and 20 at (60, 60), and set x = 41 to 75 in row 60, which nearly crosses the bore.
   bore.c prints "size good, shape good, place good (0.1, 0.0), clear". It also passes a square bore
   of 35 x 35. The text below it names both gaps and suggests comparing perimeters, but the program
   doesn't. The wire's bore has a perimeter of 226, and a good one has 156.
2. **Should bore.c check `touches_edge`?** Its own washer, whose bore is 3 pixels off, reads "place
   bad (3.0, 0.0)". Move that washer to (39, 60), so that the image's edge cuts off its thick side,
   and it reads "size good, shape good, place good (0.4, 0.0), clear". README.md warns that the edge
   spoils a diameter, but not that it spoils an offset.
3. **Should README.md warn that parts that touch are sorted as one larger washer?** A washer of radii
   41 and 9 at (60, 60) is 82 across. With a disc of radius 28 at (128, 60) against it, it reads 99.0,
   and so is sorted with those of 100. It passes both checks that "Sorting washers by size" gives,
   since it has one bore and is clear of the edge. Its elongation, 1.96, would give it away.
4. **Is the warning about cracked and cut-off washers enough?** A washer of radii 50 and 30 reads
   99.8 across, but 79.8 with a crack one pixel wide right through it. One of radii 50 and 9 at
   (14, 60) reads 82.4. README.md's two checks do catch both.

The open question in NOTES.md still stands. A part in a washer's bore left its filled area at 7825.

### What was tried
The callers were in C, and used a release build.
- **Every label and field of both calls, against a separate flood-fill version.** The images were all
  those of 5 x 4, with each connectivity, and 300,000 of noise and of damaged nested rings. Those
  varied both least areas, the padding and the pixels' values, had widths on both sides of 64 and 128,
  and lay against unreadable memory. Tables were too short, exact and larger. Valgrind ran 1,500 more.
- **Rounding,** on thin lines across six images of about 2^31 pixels, against 128-bit floats. The worst
  elongation was off by 0.00002% at most. The caller's rounding mode and float traps changed nothing.
- **Time and memory,** on 16 patterns, such as combs, stairs, checkerboards and nested squares, at 2 and
  8 million pixels, and in images 5 wide and 5 high. Both grew in step, and no call took over 2.3 s.
- **The C boundary:** 2,197 mixes of extreme widths, heights and strides, a stride over 2^32, and buffers
  that are adjacent, empty or overlap by a byte. There was no leak in 20,000 calls, with and without
  `blobs_TRY` and heap limits, or in 3,200 threads with small stacks, run eight at a time.
- README.md's two programs print what it says, and slow/largest.sh passes.
