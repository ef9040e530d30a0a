# blobs
This library counts and measures the parts in a black-and-white image. It's for an inspection
program, written in C, that photographs loose parts on a tray. That program keeps the camera, and
passes in the image, a buffer for labels and a table to fill.

The library joins foreground pixels that touch into regions, and discards the specks, which are the
regions that are too small. Each region that's kept is a part. The library's names call it a *blob*,
and the two words mean the same. Each part's pixels get its label, and the table gets its area,
filled area, center, perimeter, tilt, elongation and number of holes. The table also says which part
it lies inside, and whether it touches the image's edge.

There are two calls. `blobs_find` does all of that, and `blobs_find_with_holes` also measures each
hole. The library is written in Stet, whose compiler proves most of what this page promises.

## Using it
This program counts the parts in a small image, which has a ring, a speck and a bar. Put it in
count.c, in the library's folder.
```c
#include <stdio.h>
#include "blobs.h"

int main(void) {
  uint8_t pixels[3 * 7] = {
    1, 1, 1, 0, 1, 0, 1,
    1, 0, 1, 0, 0, 0, 1,
    1, 1, 1, 0, 0, 0, 1,
  };
  uint32_t labels[3 * 7];
  blobs_Blob table[10];

  blobs_Image image = {.pixels = {pixels, sizeof pixels}, .width = 7, .height = 3, .stride = 7};
  blobs_Options options = {.connectivity = 8, .min_area = 2};
  blobs_IntOrProblem found = blobs_find(
    &image, &options, (blobs_MutableU32Slice){labels, 3 * 7}, (blobs_MutableBlobSlice){table, 10});
  if (found.kind == blobs_IntOrProblem_failed) return 1;  // found.failed says why.

  for (int at = 0; at < found.ok; at++) {
    blobs_Blob blob = table[at];
    printf("%d: area %d, holes %d, tilt %.0f, elongation %.1f\n",
           at + 1, (int)blob.area, (int)blob.holes, blob.tilt, blob.elongation);
  }
}
```
Then build the library and the program, and run it.
```sh
stet release blobs.stet --lib c -o out
cc -O2 -iquote out count.c out/libblobs.a -pthread -o count
./count
```
It prints a line for the ring and a line for the bar.
```text
1: area 8, holes 1, tilt 0, elongation 1.0
2: area 3, holes 0, tilt 90, elongation 3.0
```
The header, out/blobs.h, explains each field and each refusal. There's a fuller caller in
hosts/c/inspect.c, which draws a tray and prints its parts and their holes.

### What you pass in
- A pixel is a byte, and any but 0 is foreground. An image may have up to 2^31 - 1 of them.
- With a connectivity of 4, pixels touch if they share a side. With 8, they also touch at a corner.
  Any other number, including 0, is refused with `bad_connectivity`.
- A region with fewer than `min_area` pixels is a speck. Only its own pixels count, so a thin ring is
  a speck however much it surrounds.
- The label buffer needs an entry for each pixel, and the table needs one for each part. Specks use
  up none. If the table is too small, the call is refused with `out_of_labels` and the number of
  entries that it needs.

### What you get back
- Part n has label n and is `table[n - 1]`. The background and specks have label 0.
- The elongation says how many times longer a part is than wide. When it's close to 1, as a washer's
  or a square's is, the tilt means nothing, so check it before you turn a gripper.
- The perimeter is an exact count of pixel sides, so an edge at 45 degrees reads 1.41 times its
  length.
- The filled area is the area that a part would have if it were solid. Every hole is filled, however
  small it is and whatever lies in it. A bay, which opens to the outside, isn't a hole.
- A part's `parent` is the label of the innermost part that has it in a hole, or else 0. A speck is
  never a parent, so a part inside a discarded ring belongs to the next part out.

### Threads, and calls that stop
- Nothing is kept between calls, so several threads may call at once, each with its own output.
- A call takes its scratch memory from malloc. Running out of that aborts the process, as do buffers
  that overlap. To carry on instead, make the call inside `blobs_TRY`, and link out/blobs_rt.c, as
  hosts/c/tests.c does. A call that stops has written nothing.
- Give `blobs_TRY` a newly zeroed `blobs_Heap` for each call. Once a call has stopped, its heap
  refuses every later one. With NULL for the heap, a call that stops leaks its scratch memory.

## Measuring holes
`blobs_find_with_holes` fills the labels and the parts' table just as `blobs_find` does, and also
fills a table of holes.
- A part's hole is listed if it has at least `min_hole_area` pixels, so 1 or less lists them all. A
  speck's holes are never listed.
- Holes are in the order of their parts' labels, and then of their own first pixels.
- If their table is too small, the call is refused with `out_of_holes` and the number of entries that
  it needs.
- A hole's pixels are all of those in the space, whatever lies there. `covered` says how many are
  foreground. Debris that touches the part is more of the part, so it makes the hole smaller instead.
- Its area, center, perimeter, tilt and elongation are what a part made of those pixels would read.
- Its offset is from the center that the part would have with all of its holes filled, listed or
  not. The part's own center won't serve, since it moves away from the hole.

## Checking a washer's bore
This example judges the size, shape and place of a washer's bore, and whether anything blocks it.
Put it in bore.c, and build it as you did count.c.
```c
#include <stdio.h>
#include "blobs.h"

enum { SIDE = 121 };
static uint8_t pixels[SIDE * SIDE];
static uint32_t labels[SIDE * SIDE];

static int square(int x, int y) { return x * x + y * y; }

int main(void) {
  // This washer's bore is 3 pixels to the right. It has a pinhole, and a speck lies in the bore.
  for (int at = 0; at < SIDE * SIDE; at++) {
    int x = at % SIDE, y = at / SIDE;
    pixels[at] = square(x - 60, y - 60) < 50 * 50 && square(x - 63, y - 60) >= 20 * 20;
  }
  pixels[60 * SIDE + 20] = 0;
  pixels[60 * SIDE + 63] = 1;

  blobs_Blob parts[10];
  blobs_Hole holes[10];
  blobs_Image image = {.pixels = {pixels, sizeof pixels}, .width = SIDE, .height = SIDE, .stride = SIDE};
  blobs_Options options = {.connectivity = 4, .min_area = 20};  // With 8, a thin crack can hide.
  int64_t min_hole_area = 20;  // This leaves pinholes off the list.
  blobs_CountsOrProblem found = blobs_find_with_holes(
    &image, &options, min_hole_area, (blobs_MutableU32Slice){labels, SIDE * SIDE},
    (blobs_MutableBlobSlice){parts, 10}, (blobs_MutableHoleSlice){holes, 10});
  if (found.kind == blobs_CountsOrProblem_failed) return 1;  // found.failed says why.

  // Go by the parts, so that a washer with no bore is noticed too.
  for (int label = 1, next = 0; label <= found.ok.parts; label++) {
    int first = next;
    while (next < found.ok.holes && (int)holes[next].part == label) next++;
    if (parts[label - 1].touches_edge) {
      printf("%d: at the edge\n", label);
      continue;
    }
    if (next - first != 1) {
      printf("%d: has %d bores\n", label, next - first);
      continue;
    }

    blobs_Hole bore = holes[first];
    double x = bore.offset_x, y = bore.offset_y;
    printf("%d: size %s, shape %s, place %s (%.1f, %.1f), %s\n", label,
           1200 <= bore.area && bore.area <= 1300 ? "good" : "bad",
           bore.elongation < 1.05 && 150 <= bore.perimeter && bore.perimeter <= 170 ? "good" : "bad",
           x * x + y * y <= 1 ? "good" : "bad", x, y,
           100 * bore.covered < bore.area ? "clear" : "blocked");
  }
  return 0;
}
```
It prints a line for each part, and here there's just the washer.
```text
1: size good, shape good, place bad (3.0, 0.0), clear
```

### How bore.c decides
These checks are the example's and not the library's, so change them to suit your parts.
- A bore of any size is clear exactly when less than 1% of its pixels are covered.
- The elongation shows an oval, but not a square, or a wire that touches the wall. So a good shape
  also has a perimeter from 150 to 170. Round bores of a good size read 156 to 164.
- The connectivity is 4, so that a crack one pixel wide opens the bore at any angle. With 8, the
  sides of a slanted crack still touch at their corners, and the washer reads as a whole one.

### The limits of those checks
- A short burr still passes as a good shape, such as a level one of 7 pixels.
- So does a square bore at some angles. One of 35 x 35 has a perimeter of 140 when level and 196 at
  45 degrees, but 156 at 7.
- With a connectivity of 4, a slanted wire that's one pixel wide falls into loose pieces. They count
  in `covered` and not in the shape, so in this bore such a wire can pass until it's halfway across.
- The image's edge spoils an offset, because cutting a part off moves its center. A bore that's 3
  pixels off can read 0.4. So bore.c gives no verdict on a part that touches the edge.
- Its tables hold ten parts and ten holes. With more, it prints nothing and returns 1.

## Sorting washers by size
A round part with its holes filled is a disc, so its `filled_area` gives its outside diameter, in
pixels. Find the parts as bore.c does, with a connectivity of 4 so that cracks show. In these lines,
`blob` is a part, and `bores` is the number of its holes that are listed, which is `next - first` in
bore.c. Include math.h, and link with `-lm`.
```c
double diameter = 2 * sqrt(blob.filled_area / M_PI);
bool can_sort = !blob.touches_edge && bores == 1 && blob.elongation < 1.05;
```
That tells these two washers apart, though their areas are much the same.

| Washer | `area` | `filled_area` | `diameter` |
|-|-:|-:|-:|
| Thin, and 100 pixels across | 5016 | 7825 | 99.8 |
| Thick, and 82 pixels across | 5000 | 5249 | 81.8 |

Pinholes don't change the diameter, and nor does a speck or a smaller washer in the bore. It does
have these limits.
- A bay isn't filled. So a washer that's cracked right through reads too small, as does one that the
  image's edge cuts off. That's why `can_sort` checks the edge and the bore.
- Parts that touch are one part, which reads too large. That's why `can_sort` checks the elongation.
  Something small that touches a washer can still get by, and so can parts spaced evenly around it.

## Time and memory
On one core of a recent x86-64 server, hosts/c/bench.c gives these times, with every hole listed:

| Image | 1920 x 1080 | with holes | 5472 x 3648 | with holes |
|-|-:|-:|-:|-:|
| A tray of washers | 1 ms | 1.5 ms | 20 ms | 23 ms |
| Squares within squares | 11 ms | 18 ms | 200 ms | 370 ms |
| Noise | 55 ms | 115 ms | 500 ms | 1200 ms |
| A checkerboard | 60 ms | 320 ms | 600 ms | 3300 ms |

Scratch memory grows with the number of parts and holes, and of stretches of foreground in the rows.
If any part has a hole, each row takes another 24 bytes, even if it's empty. That all comes to little
for a tray. A checkerboard has the most of each, and takes this much besides your own buffers:

| A checkerboard | 1920 x 1080 | 5472 x 3648 |
|-|-:|-:|
| As one part, with a connectivity of 8 | 50 MB | 460 MB |
| The same, with its holes too small to be listed | 80 MB | 770 MB |
| The same, with every hole listed, or refused with `out_of_holes` | 230 MB | 2060 MB |
| As a part for each square, with a connectivity of 4 | 140 MB | 1260 MB |
| The same, but refused with `out_of_labels` | 40 MB | 350 MB |

A refusal for a short table costs scratch memory too, because the call has to find the parts or the
holes before it knows that they don't fit. So a short table doesn't limit memory. With the larger
checkerboard and room for ten holes, a caller reaches about 2.1 GB in all before `out_of_holes`. To
set a limit, give one to the heap that you pass to `blobs_TRY`.

## What's proved
These hold for both calls, with every image and any options.
- Every call returns, if there's enough memory. No index is out of range, and no sum overflows.
- Two kept pixels share a label exactly when a path of touching foreground pixels joins them.
- Labels run in reading order from 1 to the count that's returned, without gaps.
- A pixel is kept exactly when it's foreground and its region has at least `min_area` pixels.
- Each area is the number of pixels with its label, and the areas add up to the kept pixel count.
- Each other measurement comes from the part's own pixels. Nothing else on the tray changes it,
  unless it touches the part, since things that touch are one part.
  - The center is the mean of the pixels' positions. Only the final division is rounded.
  - The tilt and the elongation are the same, to the last bit, wherever the part lies. The
    elongation is finite and at least 1. That they give the true angle and ratio is only tested.
  - The perimeter is the number of pixel sides on the part's outline, including those around holes.
  - The holes are the separate spaces from which there's no way out without crossing the part.
  - The filled area is the number of pixels in the part and in its holes, whatever lies there. It's
    never less than the area, and the two are equal exactly when the part has no holes.
  - The part touches the edge exactly when one of its pixels is in the first or last row or column.
- A part has a parent exactly when some kept part shuts it in, and the parent is the innermost that
  does. It's earlier in the table, so following parents outward always comes to an end.
- A call that's refused leaves the labels and the tables untouched. One that succeeds leaves the
  spare entries at their ends untouched.
- A call is only refused if its image is malformed or too large, its connectivity is neither 4 nor
  8, its label buffer is too short, or there are more parts or holes to list than their table holds.
  The reason that it gives is true, and so is the number that comes with `out_of_labels` or
  `out_of_holes`.
- If several reasons apply, it gives the first in that order. `blobs_find` never gives
  `out_of_holes`.

These hold for the list of holes, with any `min_hole_area`.
- It has one entry for each hole of at least `min_hole_area` pixels in a kept part, and no others.
  They're in the order of their parts' labels, and then of their own first pixels.
- With a `min_hole_area` of 1 or less, each part has exactly as many entries as its `holes` says.
- An entry doesn't depend on `min_hole_area`, and all of its measurements but `covered` come from
  its part's own pixels.
  - Its area, center, perimeter, tilt and elongation are what a part made of all the hole's pixels
    would read, to the last bit.
  - Its offset is its center minus that of its part with every hole filled. Only the final division
    is rounded.
- `covered` is the number of the hole's pixels that are foreground. Debris that touches the part is
  more of the part, so it isn't counted.

The proofs stop at the C boundary. They assume that the caller gives its buffers' true sizes, that
the buffers don't overlap, and that nothing else changes them during the call.

The claims are on `find` and `find_with_holes` in blobs.stet. proofs/README.md says where their words
are defined, and which files prove each one.

## What's checked at run time
Each call first checks that no output overlaps another buffer. If one does, it stops as
"Threads, and calls that stop" says.

## What's only tested
The proofs don't cover any of these.
- That the tilt's formula does find the long axis, from -90 to 90 degrees. The proofs know nothing
  about an arctangent. This and every other result are compared with a slow pixel-by-pixel version
  (model.tests), on every 3 x 4 and 4 x 3 image, on noise and on nested rings.
- That the elongation is the ratio of standard deviations that the header describes, to within
  0.01%. It's also compared with exact answers for the longest lines and thin slanted bands that
  fit in an image, where rounding does the most harm (measure.tests).
- That rounding leaves a hole's offset within 0.001 of a pixel, and that it's the same wherever its
  part lies.
- That time and memory grow in step with the image. hosts/c/tests.c gives 1001 nested rings a limit
  of 5 seconds, and they take about half of one. Memory was measured by hand.
- That running out of memory leaves the labels and the tables untouched. The compiler checks that
  `write_output` and `write_output_with_holes` never allocate, but not that they come last and are
  the only code that writes. hosts/c/tests.c fails each allocation in turn, and tries a range of heap
  limits, on images with and without holes, specks and nested parts.
- The built library, from C: its check at run time, that no option stops a call on its way in, and
  several threads at once (test/hosts.sh), and the largest images (slow/largest.sh).
- The code on this page. test/readme.sh builds both programs as they're printed, and checks their
  output. hosts/c/verdicts.c then gives the bore check and the sorting checks other pictures: good
  washers, cracked and cut-off ones, parts that touch, and bores that are misshapen or covered.

## Working on the library
SPEC.md is the owner's brief, and NOTES.md has the rules that must always hold. To check a change,
run `stet prove --thorough` and then `stet test --thorough --scripts`. The largest images need 11 GB,
so run slow/largest.sh by hand.

| Files | What they do |
|-|-|
| blobs.stet | It has the two calls and their claims, so start here. |
| image.stet, arguments.stet | They declare the image, the options and the refusals. |
| survey.stet | It checks the arguments, and runs the stages in the next three rows. |
| runs.stet, regions.stet, labeling.stet | They read the rows, join what touches, and discard specks. |
| measure.stet, spread.stet | They measure each part. |
| background.stet, nesting.stet, filling.stet | They find the parents and the filled areas. |
| listing.stet, interior.stet, cover.stet, mass.stet | They find and measure each part's holes. |
| output.stet | It declares the parts' table, and writes to the caller's buffers. |
| rules.stet, shapes.stet, hole_rules.stet | They say what the claims mean, in terms of pixels. |
| calls.tests, drawing.tests, stale.tests | They make the tests' calls, pictures and buffers. |
| model.tests | It's the slow version that results are compared with. |
| hosts/c/, test/ | They call the built library from C. |
