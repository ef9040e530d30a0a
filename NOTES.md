# Notes

## Open questions about the spec
None.

## Rules that must always hold
1. **One part, one label.** Two kept pixels share a label exactly when a path of touching
   foreground pixels joins them.
2. **Labels run in reading order, without gaps.** The first part that's met is 1, the next is 2,
   and the last is the count.
3. **The areas add up** to the number of kept pixels, and each is the number that have its label.
4. **Only specks are discarded,** and every speck is. The background never gets a label.
5. **Running out of labels leaves the labels and both tables untouched,** as does any other
   refusal, and running out of memory. The reason given for a refusal is true.
6. **A measurement is of the part itself,** whatever else is on the tray and wherever it lies.
7. **A part is reported inside another exactly when it's shut in** one of that part's holes. If
   several shut it in, its parent is the innermost.
8. **No image, and no value of any option, makes a call panic or run forever,** since that would
   stop the inspection program. So each option is a plain number, which `find` checks itself. A
   variant or a range would be tested at the C boundary, where a bad value aborts. The same goes
   for `min_hole_area`, of which no value is refused.
9. **A part's elongation comes from its own pixels alone, and is finite and at least 1.**
10. **Each part has as many entries in the holes' table as its `holes` says,** if `min_hole_area` is
    1 or less. With any other, just the smaller ones are missing, and the rest are unchanged.
11. **A hole's size, shape and place come from its part alone.** Nothing that lies in it, or
    elsewhere on the tray, changes any of its measurements but `covered`.
12. **Both calls fill the labels and the parts' table alike.**
13. **Time and memory grow in step with the image,** however deeply parts are nested.
14. **A part's filled area is never less than its area,** and the two are equal exactly when it has
    no holes.
15. **README.md's programs, exactly as they're printed there, build and print what it says.**
16. **README.md's washer checks give the verdicts that its rules call for,** since callers copy them.
    An edit to README.md that breaks one doesn't go unnoticed.

## Other rules that a user would notice
- A region of exactly `min_area` pixels is kept, so a `min_area` of 1 or less keeps everything.
- `min_area` goes by `area` and not `filled_area`, so a thin ring is a speck however much it surrounds.
- A part's filled area is its own pixels, and all of those in each hole that its `holes` counts, even
  a pinhole, listed or not, and whatever lies in it. A bay isn't filled, and nor is a space that
  opens onto the image's edge.
- A new field comes last in its entry, so that a caller only has to be compiled again.
- There's one label for each entry of the table. Specks use up none, however many there are.
- Only foreground is ever discarded, so a pinhole is a hole, whatever `min_area` is.
- The background connects in the opposite way to the foreground. If corners touch, a wall that's
  joined only at a corner still shuts a hole. If they don't, it leaks.
- Everything beyond the image is background, so a bay that opens onto the edge isn't a hole.
- A speck is never a parent. A part inside a discarded ring belongs to the next kept part out.
- Tilt is in degrees, clockwise from level as the image is seen. It's 0 if a part's pixels are spread
  exactly alike in every direction. If they nearly are, a few pixels decide it.
- Elongation takes each pixel as a solid square, which adds 1/12 to the variance in any direction.
  It's the greatest standard deviation over the one at right angles, to within 0.01%.
- An image with no width or no height has no blobs. Like any other, it's refused if a side is
  negative, its stride is less than its width, or the connectivity is bad.
- A bad image is reported first, then a bad connectivity, then a short label buffer, then a short
  table of parts, and then a short table of holes. Each reason keeps its name and its number in C,
  so a new one is declared last.
- A hole of exactly `min_hole_area` pixels is listed. A smaller one isn't filled: its part's `holes`
  still counts it, and a part that lies in it keeps its parent. A speck's holes are never listed.
- A hole is measured as one piece, even where a connectivity of 4 joins it only at a corner.
- A hole's offset is right to within 0.001 of a pixel, and is the same wherever its part lies.
