# Notes

## Rules that must always hold
1. **One part, one label.** Two kept pixels share a label exactly when a path of touching
   foreground pixels joins them.
2. **Labels run in reading order, without gaps.** The first part that's met is 1, the next is 2,
   and the last is the count.
3. **The areas add up** to the number of kept pixels, and each is the number that have its label.
4. **Only specks are discarded,** and every speck is. The background never gets a label.
5. **A call that's refused, or runs out of memory, leaves the labels and both tables untouched.**
   The reason given for a refusal is true.
6. **The measurements of a part, and of its holes, come from that part's own pixels,** whatever else
   is on the tray and wherever it lies. Only a hole's `covered` depends on what lies in the hole.
7. **An elongation is finite and at least 1.**
8. **A part's filled area is never less than its area,** and the two are equal exactly when it has
   no holes.
9. **A part is reported inside another exactly when it's shut in** one of that part's holes. If
   several shut it in, its parent is the innermost.
10. **Each part has as many entries in the holes' table as its `holes` says,** if `min_hole_area` is
    1 or less. With any other, just the smaller ones are missing, and the rest are unchanged.
11. **Both calls fill the labels and the parts' table alike,** whatever `min_hole_area` is. So a hole
    that isn't listed still counts in `holes` and `filled_area`, and a part in it keeps its parent.
12. **No image, and no value of any option or of `min_hole_area`, makes a call panic or run
    forever,** since that would stop the inspection program. So each is a plain number, which the
    call checks itself. A variant or a range would be tested at the C boundary, where a bad value
    aborts.
13. **Time and memory grow in step with the image,** however deeply parts are nested.
14. **README.md's code, exactly as it's printed there, builds and gives the output and the verdicts
    that it says,** since callers copy it. An edit that breaks it doesn't go unnoticed.

## Other rules that a user would notice
- Only foreground is ever discarded, so a pinhole is a hole, whatever `min_area` is.
- The background connects in the opposite way to the foreground. With a connectivity of 8, a wall
  that's joined only at a corner still shuts a hole. With 4 it leaks, and two spaces that meet only
  at a corner are one hole, which is measured as one piece.
- Everything beyond the image is background, so a bay that opens onto the edge isn't a hole, and
  isn't filled.
- Tilt is in degrees, clockwise from level as the image is seen. It's 0 if a part's pixels are spread
  exactly alike in every direction. If they nearly are, a few pixels decide it.
- Elongation takes each pixel as a solid square, which adds 1/12 to the variance in any direction.
  It's the greatest standard deviation over the one at right angles.
- An image with no width or no height has no parts. Like any other, it's refused if a side is
  negative, its stride is less than its width, or the connectivity is bad.
- A new field comes last in its entry, and a new reason for a refusal is declared last. So each
  reason keeps its name and its number in C, and a caller only has to be compiled again.
