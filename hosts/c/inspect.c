// A small inspection program. It draws a tray in place of a photograph, and measures the parts on it
// and their holes.
#include <inttypes.h>
#include <math.h>
#include <stdio.h>
#include "blobs.h"

enum { WIDTH = 72, HEIGHT = 26, MAX_PARTS = 9, SMALLEST_PART = 5, MAX_HOLES = 20, SMALLEST_HOLE = 3 };

static uint8_t pixels[HEIGHT * WIDTH];
static uint32_t labels[HEIGHT * WIDTH];
static blobs_Blob parts[MAX_PARTS];
static blobs_Hole holes[MAX_HOLES];

static bool is_in_ring(double x, double y, double inner, double outer) {
  return inner <= hypot(x, y) && hypot(x, y) < outer;
}

static bool is_in_bar(double x, double y, double length, double thickness, double degrees) {
  double along = cos(degrees * M_PI / 180), down = sin(degrees * M_PI / 180);
  return fabs(x * along + y * down) < length / 2 && fabs(y * along - x * down) < thickness / 2;
}

// A real program would ask its camera here, and apply a threshold.
static blobs_Image photograph(void) {
  for (int y = 0; y < HEIGHT; y++) {
    for (int x = 0; x < WIDTH; x++) {
      bool is_gasket = is_in_ring(x - 13, y - 12, 8.5, 11.5);
      bool is_washer = is_in_ring(x - 14, y - 13, 1.5, 4.5);
      bool is_pin = is_in_bar(x - 42, y - 9, 28, 4, 25);
      bool is_cut_off_pin = is_in_bar(x - 65, y - 18, 22, 4, -40);
      bool is_dust = (y * WIDTH + x) % 341 == 30;
      pixels[y * WIDTH + x] = is_gasket || is_washer || is_pin || is_cut_off_pin || is_dust;
    }
  }

  return (blobs_Image){.pixels = {pixels, sizeof pixels}, .width = WIDTH, .height = HEIGHT, .stride = WIDTH};
}

// Shows each part by its label, and a discarded speck as a star.
static void print_tray(void) {
  for (int at = 0; at < HEIGHT * WIDTH; at++) {
    putchar(labels[at] != blobs_no_label ? '0' + (int)labels[at] : pixels[at] ? '*' : '.');
    if (at % WIDTH == WIDTH - 1) putchar('\n');
  }
}

static void print_parts(int64_t count) {
  printf("\n%" PRId64 " parts\n", count);
  puts("label  area      x      y  perimeter   tilt  elongation  holes  filled area");
  for (int at = 0; at < count; at++) {
    blobs_Blob part = parts[at];
    printf("%5d %5" PRId64 " %6.1f %6.1f %10" PRId64 " %6.1f %11.2f %6" PRId64 " %12" PRId64, at + 1, part.area,
           part.center_x, part.center_y, part.perimeter, part.tilt, part.elongation, part.holes, part.filled_area);
    if (part.parent != blobs_no_label) printf("  inside %" PRIu32, part.parent);
    puts(part.touches_edge ? "  at the edge" : "");
  }
}

// Each part's holes are together in the table.
static void print_holes(int64_t count) {
  printf("\n%" PRId64 " holes\n", count);
  puts(" part  area      x      y  perimeter   tilt  elongation  offset x  offset y  covered");
  for (int at = 0; at < count; at++) {
    blobs_Hole hole = holes[at];
    printf("%5" PRIu32 " %5" PRId64 " %6.1f %6.1f %10" PRId64 " %6.1f %11.2f %9.2f %9.2f %8" PRId64 "\n",
           hole.part, hole.area, hole.center_x, hole.center_y, hole.perimeter, hole.tilt, hole.elongation,
           hole.offset_x, hole.offset_y, hole.covered);
  }
}

int main(void) {
  blobs_Image image = photograph();
  blobs_Options options = {.connectivity = 8, .min_area = SMALLEST_PART};
  blobs_CountsOrProblem found = blobs_find_with_holes(
    &image, &options, SMALLEST_HOLE, (blobs_MutableU32Slice){labels, HEIGHT * WIDTH},
    (blobs_MutableBlobSlice){parts, MAX_PARTS}, (blobs_MutableHoleSlice){holes, MAX_HOLES});

  if (found.kind == blobs_CountsOrProblem_failed) {
    if (found.failed.kind == blobs_Problem_out_of_labels) {
      fprintf(stderr, "There are %" PRId64 " parts, and room for %d.\n", found.failed.out_of_labels, MAX_PARTS);
    } else if (found.failed.kind == blobs_Problem_out_of_holes) {
      fprintf(stderr, "There are %" PRId64 " holes, and room for %d.\n", found.failed.out_of_holes, MAX_HOLES);
    } else if (found.failed.kind == blobs_Problem_bad_connectivity) {
      fputs("The connectivity has to be 4 or 8.\n", stderr);
    } else {
      fputs("The image's size doesn't match its buffers.\n", stderr);
    }
    return 1;
  }

  print_tray();
  print_parts(found.ok.parts);
  print_holes(found.ok.holes);
}
