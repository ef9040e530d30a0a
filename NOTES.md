# Notes

## Open questions about the spec
- **Do pixels that meet at a corner touch?** The spec doesn't say, so the caller chooses.
- **How is a perimeter measured?** It's taken to be the number of pixel sides on the outline, with
  those around holes. That's exact, but an edge at 45 degrees reads 1.41 times its true length.
- **Is a pinhole a speck?** It's taken not to be. Only foreground is discarded, so a hole of one
  pixel counts as a hole.
- **How many labels are there?** It's taken to be one for each entry of the caller's table.

## Rules that must always hold
1. **One part, one label.** Two kept pixels share a label exactly when a path of touching
   foreground pixels joins them.
2. **Labels run in reading order, without gaps.** The first part that's met is 1, the next is 2,
   and the last is the count.
3. **The areas add up** to the number of kept pixels, and each is the number that have its label.
4. **Only specks are discarded,** and every speck is. The background never gets a label.
5. **Running out of labels leaves the output untouched,** as does any other refusal.
6. **A measurement is of the part itself,** whatever else is on the tray and wherever it lies.
7. **A part is reported inside another exactly when it's shut in** one of that part's holes.
