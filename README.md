# blobs
A library for C programs that counts and measures the parts in a black-and-white image. One call
labels the connected regions, discards specks, and fills a table with each part's area, center,
perimeter, tilt, elongation and holes, the part that it lies inside, and whether it touches the
image's edge.

## Using it
Put this in count.c.
```c
#include <stdio.h>
#include "blobs.h"

int main(void) {
  uint8_t pixels[3 * 7] = {
    1, 1, 1, 0, 1, 0, 1,
    1, 0, 1, 0, 0, 0, 1,
    1, 1, 1, 0, 0, 0, 1,
  };
  uint32_t labels[3 * 7];
  blobs_Blob table[10];

  blobs_Image image = {.pixels = {pixels, sizeof pixels}, .width = 7, .height = 3, .stride = 7};
  blobs_Options options = {.connectivity = 8, .min_area = 2};
  blobs_IntOrProblem found = blobs_find(
    &image, &options, (blobs_MutableU32Slice){labels, 3 * 7}, (blobs_MutableBlobSlice){table, 10});
  if (found.kind == blobs_IntOrProblem_failed) return 1;  // found.failed says why.

  for (int at = 0; at < found.ok; at++) {
    blobs_Blob blob = table[at];
    printf("%d: area %d, holes %d, tilt %.0f, elongation %.1f\n",
           at + 1, (int)blob.area, (int)blob.holes, blob.tilt, blob.elongation);
  }
}
```
```sh
stet release blobs.stet --lib c -o out
cc -O2 -iquote out count.c out/libblobs.a -pthread -o count
./count
```
```text
1: area 8, holes 1, tilt 0, elongation 1.0
2: area 3, holes 0, tilt 90, elongation 3.0
```
out/blobs.h explains each field and each refusal. hosts/c/inspect.c is a fuller caller, which draws
a tray and prints its parts.

- A pixel is a byte, and any but 0 is foreground. An image may have up to 2^31 - 1 of them.
- With a connectivity of 4, pixels touch if they share a side. With 8, they also touch at a corner.
  Any other number, including 0, is refused with `bad_connectivity`.
- Blob n has label n and is `table[n - 1]`. The background and specks have label 0.
- The elongation says how many times longer a part is than wide. When it's close to 1, as a washer's
  or a square's is, the tilt means nothing, so check it before you turn a gripper.
- The perimeter is an exact count of pixel sides, so an edge at 45 degrees reads 1.41 times its
  length.
- If the table is too small, the call fails with `out_of_labels` and the number of entries it needs.
- Nothing is kept between calls, so several threads may call at once, each with its own output.
- A call takes its scratch memory from malloc. Running out of that aborts the process, as do buffers
  that overlap. To carry on instead, make the call inside `blobs_TRY`, and link out/blobs_rt.c, as
  hosts/c/tests.c does. A call that stops has written nothing.
- Give `blobs_TRY` a newly zeroed `blobs_Heap` for each call. Once a call has stopped, its heap
  refuses every later one. With NULL for the heap, a call that stops leaks its scratch memory.

On one core of a recent x86-64 server, hosts/c/bench.c gives these times:

| Image | 1920 x 1080 | 5472 x 3648 |
|-|-:|-:|
| A tray of washers | 1 ms | 15 ms |
| Noise, or a checkerboard | 50 ms | 500 ms |

Scratch memory grows with the number of blobs, and of stretches of foreground in the rows. That's
little for a tray. A 1920 x 1080 checkerboard takes 50 MB as one blob, and 130 MB as a million.
If any part has a hole, each row takes another 24 bytes, even if it's empty.

## What's proved
These are claims on `find` in blobs.stet, for every image and any options. rules.stet and
shapes.stet say what their words mean in terms of pixels, and proofs/ has the arguments.
- Every call returns, if there's enough memory. No index is out of range, and no sum overflows.
- Two kept pixels share a label exactly when a path of touching foreground pixels joins them.
- Labels run in reading order from 1 to the count that's returned, without gaps.
- A pixel is kept exactly when it's foreground and its region has at least `min_area` pixels.
- Each area is the number of pixels with its label, and the areas add up to the kept pixel count.
- Each other measurement comes from the part's own pixels, whatever else is on the tray.
  - The center is their mean. The totals are exact until they become doubles to be divided.
  - The tilt is the usual formula for a long axis, applied to how far they lie from each other. So
    it's the same, to the last bit, wherever the part lies.
  - The elongation is worked out from their number and from how far they lie from each other. So it
    too is the same, to the last bit, wherever the part lies. It's finite and at least 1, whatever
    is lost in rounding.
  - The perimeter is the number of their sides that have no more of the part beyond them.
  - The holes are the separate spaces from which there's no way out without crossing the part.
  - It touches the edge exactly when one of them is in the first or last row or column.
- A part has a parent exactly when some kept part shuts it in, and the parent is the innermost that
  does. It's earlier in the table, so following parents outward always comes to an end.
- A call that's refused leaves the labels and the table untouched. One that succeeds leaves the
  spare entries at their ends untouched.
- A call is only refused if its image is malformed or too large, its connectivity is neither 4 nor
  8, its label buffer is too short, or there are more blobs than the table holds. The reason that it
  gives is true, and so is the number of blobs that comes with `out_of_labels`.
- A bad image is always refused as one. Failing that, so is a bad connectivity.

The proofs stop at the C boundary. They take it that the caller gives its buffers' true sizes, and
that nothing else changes them during the call.

## What's checked at run time
Each call first checks that neither output overlaps another buffer. If one does, it stops as
"Using it" says.

## What's only tested
- That the tilt's formula does find the long axis, from -90 to 90 degrees. The proofs know nothing
  about an arctangent. This and every other result are compared with a slow pixel-by-pixel version
  (model.tests), on every 3 x 4 and 4 x 3 image, on noise and on nested rings.
- That the elongation is the ratio of standard deviations that the header describes, to within
  0.01%. It's also compared with exact answers for the longest lines and thin slanted bands that
  fit in an image, where rounding does the most harm (measure.tests).
- That running out of memory leaves the labels and the table untouched. The compiler checks that
  `write_output` never allocates, but not that it comes last and is the only code that writes.
  hosts/c/tests.c fails each allocation in turn, and tries a range of heap limits, on images with
  and without holes, specks and nested parts.
- The built library, from C: its check at run time, that no option stops a call on its way in, and
  several threads at once (test/hosts.sh), and the largest images (slow/largest.sh).
