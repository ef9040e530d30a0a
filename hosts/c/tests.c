// Tests the built library from C: its buffers, its refusals, and frames of a camera's size.
#include <math.h>
#include <pthread.h>
#include <stddef.h>
#include <stdio.h>
#include <stdlib.h>
#include <string.h>
#include <time.h>
#include "blobs.h"

#define EXPECT(condition) \
  do { \
    if (!(condition)) { \
      printf("FAILED at line %d: %s\n", __LINE__, #condition); \
      exit(1); \
    } \
  } while (0)

#define COUNT(array) (sizeof array / sizeof *array)

// Buffers start out full of this byte, which makes no valid label, flag or number.
enum { STALE = 0xAB };

static const blobs_Options FOUR = {.connectivity = 4, .min_area = 0};
static const blobs_Options EIGHT = {.connectivity = 8, .min_area = 0};

// ---- Frames, calls and pictures ----

typedef struct {
  uint8_t *pixels;
  blobs_Image image;
  blobs_MutableU32Slice labels;
  blobs_MutableBlobSlice table;
  blobs_MutableHoleSlice holes;
} Frame;

static void *filled(size_t size, int byte) {
  if (size == 0) return NULL;
  void *memory = malloc(size);
  EXPECT(memory);
  return memset(memory, byte, size);
}

// The frame's tables have room for this many parts and holes.
static Frame blank_frame(int64_t width, int64_t height, size_t parts, size_t holes) {
  size_t size = width * height;
  uint8_t *pixels = filled(size, 0);
  return (Frame){
    .pixels = pixels,
    .image = {.pixels = {pixels, size}, .width = width, .height = height, .stride = width},
    .labels = {filled(size * sizeof(uint32_t), STALE), size},
    .table = {filled(parts * sizeof(blobs_Blob), STALE), parts},
    .holes = {filled(holes * sizeof(blobs_Hole), STALE), holes},
  };
}

static void free_frame(Frame frame) {
  free(frame.pixels);
  free(frame.labels.data);
  free(frame.table.data);
  free(frame.holes.data);
}

static bool is_stale(const void *memory, size_t size) {
  for (size_t at = 0; at < size; at++) {
    if (((const uint8_t *)memory)[at] != STALE) return false;
  }
  return true;
}

static bool is_untouched(Frame frame) {
  return is_stale(frame.labels.data, frame.labels.size * sizeof(uint32_t))
    && is_stale(frame.table.data, frame.table.size * sizeof(blobs_Blob))
    && is_stale(frame.holes.data, frame.holes.size * sizeof(blobs_Hole));
}

// Either of the library's calls, so that one test can serve both.
typedef blobs_CountsOrProblem Call(Frame frame, blobs_Options options, int64_t min_hole_area);

static blobs_CountsOrProblem find(Frame frame, blobs_Options options, int64_t min_hole_area) {
  (void)min_hole_area;
  blobs_IntOrProblem found = blobs_find(&frame.image, &options, frame.labels, frame.table);
  if (found.kind == blobs_IntOrProblem_failed) {
    return (blobs_CountsOrProblem){.kind = blobs_CountsOrProblem_failed, .failed = found.failed};
  }
  EXPECT(found.kind == blobs_IntOrProblem_ok);
  return (blobs_CountsOrProblem){.kind = blobs_CountsOrProblem_ok, .ok = {.parts = found.ok}};
}

static blobs_CountsOrProblem find_with_holes(Frame frame, blobs_Options options, int64_t min_hole_area) {
  return blobs_find_with_holes(&frame.image, &options, min_hole_area, frame.labels, frame.table, frame.holes);
}

// Expects the call to succeed.
static blobs_Counts counts(Call *call, Frame frame, blobs_Options options, int64_t min_hole_area) {
  blobs_CountsOrProblem found = call(frame, options, min_hole_area);
  EXPECT(found.kind == blobs_CountsOrProblem_ok);
  return found.ok;
}

static int64_t count_blobs(Frame frame, blobs_Options options) { return counts(find, frame, options, 1).parts; }

static int64_t count_holes(Frame frame, blobs_Options options, int64_t min_hole_area) {
  return counts(find_with_holes, frame, options, min_hole_area).holes;
}

// Expects a refusal that leaves the labels and both tables as they were.
static blobs_Problem refusal(Call *call, Frame frame, blobs_Options options) {
  blobs_CountsOrProblem found = call(frame, options, 1);
  EXPECT(found.kind == blobs_CountsOrProblem_failed);
  EXPECT(is_untouched(frame));
  return found.failed;
}

// Whether an elongation is within 0.01% of the exact one.
static bool is_close(double elongation, double exact) { return fabs(elongation - exact) <= exact * 1e-4; }

// A checkerboard has the most runs, regions and holes that an image can have.
static void draw_checkerboard(Frame frame) {
  int width = frame.image.width;
  for (int at = 0; at < width * frame.image.height; at++) frame.pixels[at] = (at % width + at / width) % 2;
}

// Squares within squares nest as deeply as parts can. The outermost has this many pixels on a side,
// which has to be odd. They're repeated to fill the frame, one pixel apart.
static void draw_nested_squares(Frame frame, int side) {
  int width = frame.image.width, middle = side / 2;
  for (int at = 0; at < width * frame.image.height; at++) {
    int across = abs(at % width % (side + 1) - middle), down = abs(at / width % (side + 1) - middle);
    frame.pixels[at] = (middle - (across > down ? across : down)) % 2 == 0;
  }
}

// Draws rows of text, in which # is foreground, in the image's last corner.
static void draw_in_far_corner(Frame frame, const char *rows[], int height) {
  int width = strlen(rows[0]);
  int64_t stride = frame.image.stride;
  uint8_t *corner = &frame.pixels[(frame.image.height - height) * stride + frame.image.width - width];
  for (int y = 0; y < height; y++) {
    for (int x = 0; x < width; x++) corner[y * stride + x] = rows[y][x] == '#';
  }
}

// Draws a box around two holes, of 1 and 3 pixels, in the image's last corner.
static Frame box_in_far_corner(int64_t width, int64_t height) {
  const char *rows[] = {"########", "#.#...##", "#######."};
  Frame frame = blank_frame(width, height, 1, 3);
  draw_in_far_corner(frame, rows, COUNT(rows));
  return frame;
}

// ---- The header ----

// Callers may have logged or stored these numbers.
_Static_assert(blobs_Problem_bad_image == 0 && blobs_Problem_labels_too_short == 1
                 && blobs_Problem_out_of_labels == 2 && blobs_Problem_bad_connectivity == 3
                 && blobs_Problem_out_of_holes == 4,
               "a new reason goes last");

// Callers may fill in an entry by position.
_Static_assert(offsetof(blobs_Blob, filled_area) > offsetof(blobs_Blob, touches_edge), "a new field goes last");

// ---- Refusals ----

static void test_bad_arguments_are_refused(Call *call) {
  Frame frame = blank_frame(4, 3, 1, 0), bad = frame;
  bad.image.height = -3;
  blobs_Problem problem = refusal(call, bad, EIGHT);
  EXPECT(problem.kind == blobs_Problem_bad_image && problem.bad_image == blobs_BadImage_bad_shape);

  bad = frame;
  bad.labels.size--;
  EXPECT(refusal(call, bad, EIGHT).kind == blobs_Problem_labels_too_short);
  free_frame(frame);
}

static void test_connectivity_is_a_plain_number(Call *call) {
  Frame frame = blank_frame(2, 2, 2, 0);
  frame.pixels[0] = frame.pixels[3] = 1;

  // The last two would be 8 in a narrower field.
  const int64_t wrong[] = {0, 1, 6, -4, 264, (INT64_C(1) << 32) + 8};
  for (size_t at = 0; at < COUNT(wrong); at++) {
    blobs_Options options = {.connectivity = wrong[at], .min_area = 1};
    EXPECT(refusal(call, frame, options).kind == blobs_Problem_bad_connectivity);
  }

  EXPECT(counts(call, frame, (blobs_Options){.connectivity = 8, .min_area = 1}, 1).parts == 1);
  EXPECT(frame.table.data[0].area == 2 && frame.table.data[0].tilt == 45);
  EXPECT(is_close(frame.table.data[0].elongation, sqrt(7)));

  EXPECT(counts(call, frame, (blobs_Options){.connectivity = 4, .min_area = 1}, 1).parts == 2);
  EXPECT(memcmp(frame.labels.data, (uint32_t[]){1, 0, 0, 2}, 4 * sizeof(uint32_t)) == 0);
  EXPECT(frame.table.data[0].elongation == 1 && frame.table.data[1].elongation == 1);
  free_frame(frame);
}

static void test_null_buffers_count_without_labeling(Call *call) {
  Frame frame = blank_frame(5, 1, 1, 0), no_table = frame;
  frame.pixels[0] = frame.pixels[4] = 255;
  no_table.table = (blobs_MutableBlobSlice){NULL, 0};
  blobs_Problem problem = refusal(call, no_table, EIGHT);
  EXPECT(problem.kind == blobs_Problem_out_of_labels && problem.out_of_labels == 2);
  blobs_Counts none = counts(call, (Frame){0}, EIGHT, 1);
  EXPECT(none.parts == 0 && none.holes == 0);
  free_frame(frame);
}

static void test_a_short_table_of_holes_is_refused(void) {
  Frame frame = box_in_far_corner(8, 3), no_table = frame;
  no_table.holes = (blobs_MutableHoleSlice){NULL, 0};
  blobs_Problem problem = refusal(find_with_holes, no_table, EIGHT);
  EXPECT(problem.kind == blobs_Problem_out_of_holes && problem.out_of_holes == 2);
  EXPECT(count_holes(no_table, EIGHT, 4) == 0);

  EXPECT(count_holes(frame, EIGHT, 1) == 2 && is_stale(&frame.holes.data[2], sizeof(blobs_Hole)));
  free_frame(frame);
}

// ---- What stops a call, and what mustn't ----

static void expect_answer_or_refusal(Call *call, blobs_Options options) {
  Frame frame = blank_frame(2, 2, 2, 0);
  frame.pixels[0] = frame.pixels[3] = 1;
  blobs_Heap heap = {0};
  blobs_CountsOrProblem found;
  EXPECT(blobs_TRY(&heap, found = call(frame, options, 1)) == blobs_RETURNED);
  EXPECT(found.kind == blobs_CountsOrProblem_ok || is_untouched(frame));
  free_frame(frame);
}

// Options may come from a file, so they may hold any bytes. Only C can make the ones that their
// Stet types rule out. This goes by the struct's size, and so covers any option that's added.
static void test_no_option_stops_the_call(Call *call) {
  for (size_t at = 0; at < sizeof(blobs_Options); at++) {
    for (int byte = 0; byte <= UINT8_MAX; byte++) {
      blobs_Options options = EIGHT;
      ((uint8_t *)&options)[at] = byte;
      expect_answer_or_refusal(call, options);
    }
  }
}

static void test_no_min_hole_area_stops_the_call(void) {
  Frame frame = box_in_far_corner(8, 3);
  EXPECT(count_holes(frame, EIGHT, INT64_MIN) == 2 && count_holes(frame, EIGHT, INT64_MAX) == 0);
  for (int bit = 2; bit < 63; bit++) {
    EXPECT(count_holes(frame, EIGHT, INT64_C(1) << bit) == 0);
    EXPECT(count_holes(frame, EIGHT, 3 - (INT64_C(1) << bit)) == 2);
  }
  free_frame(frame);
}

// Expects `bad`, which is `frame` with one buffer laid over another, to stop the call. No claim sees
// such arguments, since they're stopped on their way in.
static void expect_stop(Call *call, Frame bad, Frame frame) {
  blobs_Heap heap = {0};
  EXPECT(blobs_TRY(&heap, call(bad, EIGHT, 1)) == blobs_PANICKED);
  EXPECT(is_untouched(frame));
}

static void test_a_mistake_in_the_caller_stops_the_call(Call *call) {
  Frame frame = blank_frame(8, 8, 1, 0), bad = frame;
  bad.image.pixels.data = (const uint8_t *)frame.labels.data;
  expect_stop(call, bad, frame);

  bad = frame;
  bad.table.data = (blobs_Blob *)frame.labels.data;
  expect_stop(call, bad, frame);
  free_frame(frame);
}

static void test_a_table_of_holes_that_overlaps_stops_the_call(void) {
  Frame frame = blank_frame(16, 16, 2, 1);
  void *others[] = {frame.pixels, frame.labels.data, frame.table.data};
  for (size_t at = 0; at < COUNT(others); at++) {
    Frame bad = frame;
    bad.holes.data = others[at];
    expect_stop(find_with_holes, bad, frame);
  }
  free_frame(frame);
}

// ---- Large images ----

static void test_checkerboard(void) {
  enum { WIDTH = 1920, HEIGHT = 1080, SQUARES = WIDTH * HEIGHT / 2 };
  Frame frame = blank_frame(WIDTH, HEIGHT, SQUARES, 0), one_short = frame;
  draw_checkerboard(frame);

  one_short.table.size--;
  blobs_Problem problem = refusal(find, one_short, FOUR);
  EXPECT(problem.kind == blobs_Problem_out_of_labels && problem.out_of_labels == SQUARES);

  EXPECT(count_blobs(frame, FOUR) == SQUARES);
  uint32_t next = 1;
  for (int at = 0; at < WIDTH * HEIGHT; at++) {
    EXPECT(frame.labels.data[at] == (frame.pixels[at] ? next++ : blobs_no_label));
  }

  EXPECT(count_blobs(frame, EIGHT) == 1);
  blobs_Blob board = frame.table.data[0];
  EXPECT(board.area == SQUARES && board.perimeter == 4 * SQUARES && board.touches_edge);
  EXPECT(board.holes == (WIDTH - 2) * (HEIGHT - 2) / 2);
  EXPECT(board.filled_area == SQUARES + board.holes);
  EXPECT(board.center_x == (WIDTH - 1) / 2.0 && board.center_y == (HEIGHT - 1) / 2.0);
  free_frame(frame);
}

static void test_holes_of_a_checkerboard(void) {
  enum { WIDTH = 1920, HEIGHT = 1080, HOLES = (WIDTH - 2) * (HEIGHT - 2) / 2 };
  Frame frame = blank_frame(WIDTH, HEIGHT, 1, HOLES);
  draw_checkerboard(frame);
  EXPECT(count_holes(frame, EIGHT, 1) == HOLES);

  const blobs_Hole *next = frame.holes.data;
  for (int y = 1; y < HEIGHT - 1; y++) {
    for (int x = 2 - y % 2; x < WIDTH - 1; x += 2, next++) {
      EXPECT(next->area == 1 && next->center_x == x && next->center_y == y);
    }
  }
  free_frame(frame);
}

static void test_deep_nesting(void) {
  enum { RINGS = 500, MIDDLE = 2 * (RINGS - 1), SIDE = 2 * MIDDLE + 1 };
  Frame frame = blank_frame(SIDE, SIDE, RINGS, 0);
  draw_nested_squares(frame, SIDE);

  EXPECT(count_blobs(frame, FOUR) == RINGS);
  for (uint32_t at = 0; at < RINGS; at++) {
    blobs_Blob ring = frame.table.data[at];
    EXPECT(ring.parent == at && ring.holes == (at < RINGS - 1) && ring.touches_edge == (at == 0));
    EXPECT(ring.center_x == MIDDLE && ring.center_y == MIDDLE && ring.tilt == 0);
    EXPECT(ring.filled_area == (SIDE - 4 * at) * (SIDE - 4 * at));
  }
  free_frame(frame);
}

// Each hole has all the later rings in it, so the holes' areas add up to 334 times the image's.
static void test_holes_that_nest_deeply(void) {
  enum { RINGS = 1001, MIDDLE = 2001, SIDE = 2 * MIDDLE + 1 };
  Frame frame = blank_frame(SIDE, SIDE, RINGS, RINGS);
  draw_nested_squares(frame, SIDE);

  clock_t start = clock();
  blobs_Counts found = counts(find_with_holes, frame, EIGHT, 1);
  EXPECT(clock() - start < 5 * CLOCKS_PER_SEC);
  EXPECT(found.parts == RINGS && found.holes == RINGS);

  int64_t covered = 0;
  for (int at = RINGS - 1; at >= 0; at--) {
    blobs_Hole hole = frame.holes.data[at];
    int64_t side = SIDE - 2 - 4 * at;
    EXPECT(hole.part == at + 1u && hole.area == side * side && hole.perimeter == 4 * side);
    EXPECT(hole.center_x == MIDDLE && hole.center_y == MIDDLE && hole.offset_x == 0 && hole.offset_y == 0);
    EXPECT(hole.covered == covered);
    EXPECT(frame.table.data[at].filled_area == (side + 2) * (side + 2));
    covered += frame.table.data[at].area;
  }

  blobs_Hole first = frame.holes.data[0];
  EXPECT(first.area == 16008001 && first.perimeter == 16004 && first.covered == 8000000);
  free_frame(frame);
}

// One solid part fills the image, which makes its sums as large as they can be.
static void test_solid(int64_t width, int64_t height) {
  Frame frame = blank_frame(width, height, 1, 0);
  memset(frame.pixels, 1, width * height);
  EXPECT(count_blobs(frame, EIGHT) == 1 && frame.labels.data[width * height - 1] == 1);
  blobs_Blob part = frame.table.data[0];
  EXPECT(part.area == width * height && part.perimeter == 2 * (width + height) && part.holes == 0);
  EXPECT(part.filled_area == width * height);
  EXPECT(fabs(part.center_x - (width - 1) / 2.0) < 1e-6 && fabs(part.center_y - (height - 1) / 2.0) < 1e-6);
  EXPECT(part.tilt == (height > width ? 90 : 0));
  EXPECT(is_close(part.elongation, fmax(width, height) / fmin(width, height)));

  // Now cut a moat around one pixel, in the far corner.
  if (width >= 5 && height >= 5) {
    int64_t island = (height - 3) * width + width - 3;
    for (int row = -1; row <= 1; row++) memset(&frame.pixels[island + row * width - 1], 0, 3);
    frame.pixels[island] = 1;
    blobs_Blob both[2];
    Frame cut = frame;
    cut.table = (blobs_MutableBlobSlice){both, 2};
    EXPECT(count_blobs(cut, EIGHT) == 2 && frame.labels.data[island] == 2);
    EXPECT(both[0].holes == 1 && both[1].parent == 1 && both[1].center_x == width - 3);
    EXPECT(both[0].filled_area == width * height && both[1].filled_area == 1);
  }
  free_frame(frame);
}

static void test_diagonal(int64_t side) {
  Frame frame = blank_frame(side, side, 1, 0);
  for (int64_t at = 0; at < side; at++) frame.pixels[at * side + at] = 1;
  EXPECT(count_blobs(frame, EIGHT) == 1);
  EXPECT(is_close(frame.table.data[0].elongation, sqrt(2.0 * side * side - 1)));
  free_frame(frame);
}

// A border of one pixel, but two on the left, is around a hole whose sums are as large as can be.
static void test_widest_hole(int64_t width, int64_t height) {
  Frame frame = blank_frame(width, height, 1, 1);
  memset(frame.pixels, 1, width * height);
  for (int64_t y = 1; y < height - 1; y++) memset(&frame.pixels[y * width + 2], 0, width - 3);
  EXPECT(count_holes(frame, EIGHT, 1) == 1);
  blobs_Hole hole = frame.holes.data[0];
  EXPECT(hole.area == (width - 3) * (height - 2) && hole.perimeter == 2 * (width + height - 5));
  EXPECT(fabs(hole.center_x - width / 2.0) < 1e-6 && fabs(hole.center_y - (height - 1) / 2.0) < 1e-6);
  EXPECT(fabs(hole.offset_x - 0.5) < 1e-6 && hole.offset_y == 0 && hole.covered == 0);
  EXPECT(frame.table.data[0].filled_area == width * height);
  free_frame(frame);
}

// Draws a border around a bar in the image's last corner, and returns the border's elongation.
static double elongation_in_far_corner(int64_t width, int64_t height) {
  const char *rows[] = {"#######", "#.....#", "#.###.#", "#.....#", "#######"};
  Frame frame = blank_frame(width, height, 2, 0);
  draw_in_far_corner(frame, rows, COUNT(rows));
  EXPECT(count_blobs(frame, EIGHT) == 2);
  double elongation = frame.table.data[0].elongation;
  free_frame(frame);
  return elongation;
}

static void test_elongation_is_the_same_anywhere(void) {
  EXPECT(elongation_in_far_corner(5472, 3648) == elongation_in_far_corner(7, 5));
}

static void test_offsets_are_the_same_anywhere(int64_t width, int64_t height) {
  Frame near = box_in_far_corner(8, 3), far = box_in_far_corner(width, height);
  EXPECT(count_holes(near, EIGHT, 1) == 2 && count_holes(far, EIGHT, 1) == 2);
  for (int at = 0; at < 2; at++) {
    blobs_Hole one = near.holes.data[at], other = far.holes.data[at];
    EXPECT(one.offset_x == other.offset_x && one.offset_y == other.offset_y);
  }
  free_frame(near);
  free_frame(far);
}

// ---- Running out of memory ----

static void test_running_out_of_memory_can_be_survived(void) {
  Frame frame = blank_frame(1000, 1000, 1000, 0);
  for (int at = 0; at < 1000 * 1000; at += 2) frame.pixels[at] = 1;
  blobs_Heap heap = {.limit = 1 << 20};
  EXPECT(blobs_TRY(&heap, find(frame, EIGHT, 1)) == blobs_OUT_OF_MEMORY);
  EXPECT(is_untouched(frame));

  // That heap makes no more calls, even small ones, until it's zeroed.
  Frame small = blank_frame(1, 1, 1, 0);
  EXPECT(blobs_TRY(&heap, find(small, EIGHT, 1)) == blobs_HEAP_LOST);
  EXPECT(is_untouched(small));
  heap = (blobs_Heap){0};
  EXPECT(blobs_TRY(&heap, find(small, EIGHT, 1)) == blobs_RETURNED);
  free_frame(small);

  EXPECT(count_blobs(frame, EIGHT) == 500);
  free_frame(frame);
}

// The library's allocator, which fails once it has given this many blocks. Negative means never.
static int blocks_left = -1;

static bool has_memory(void) { return blocks_left < 0 || (blocks_left > 0 && blocks_left--); }
static void *allocate(size_t size) { return has_memory() ? malloc(size) : NULL; }
static void *allocate_zeros(size_t size) { return has_memory() ? calloc(1, size) : NULL; }
static void *resize(void *block, size_t size) { return has_memory() ? realloc(block, size) : NULL; }

static const blobs_Allocator RATIONED = {allocate, allocate_zeros, resize, free};

// Each target is a ring around a ring, with a single pixel in the middle. Some are at the edge.
static void draw_targets(Frame frame) { draw_nested_squares(frame, 9); }

// A call to make with too little memory, on a square picture.
typedef struct {
  Call *call;
  void (*draw)(Frame frame);
  int side;
  blobs_Options options;
} Shortage;

// If corners touch, a checkerboard has holes, and so goes through every stage. If they don't, it
// has none, and the search for parents is skipped. With a `min_area` of 2, a target's middle is a
// speck. Listing takes several blocks for each part, and each is failed in turn, so its sides are less.
static const Shortage SHORTAGES[] = {
  {find, draw_checkerboard, 200, {.connectivity = 4, .min_area = 0}},
  {find, draw_checkerboard, 200, {.connectivity = 8, .min_area = 0}},
  {find, draw_targets, 200, {.connectivity = 8, .min_area = 2}},
  {find_with_holes, draw_checkerboard, 80, {.connectivity = 8, .min_area = 0}},
  {find_with_holes, draw_targets, 80, {.connectivity = 8, .min_area = 2}},
};

static Frame frame_for(Shortage shortage) {
  int side = shortage.side;
  Frame frame = blank_frame(side, side, side * side / 2, side * side / 2);
  shortage.draw(frame);
  return frame;
}

// Returns whether the call had enough memory. If it didn't, it mustn't have written anything.
static bool try_to_find(Shortage shortage, Frame frame, blobs_Heap heap) {
  blobs_TryStatus status = blobs_TRY(&heap, counts(shortage.call, frame, shortage.options, 1));
  if (status == blobs_RETURNED) return true;
  EXPECT(status == blobs_OUT_OF_MEMORY && is_untouched(frame));
  return false;
}

static void test_whichever_allocation_fails_nothing_is_written(Shortage shortage) {
  Frame frame = frame_for(shortage);
  int blocks = 0;
  do blocks_left = blocks++;
  while (!try_to_find(shortage, frame, (blobs_Heap){0}));
  blocks_left = -1;
  EXPECT(blocks > 5 && frame.labels.data[1] == 1);
  free_frame(frame);
}

static void test_whatever_the_heap_limit_nothing_is_written(Shortage shortage) {
  enum { STEP = 16 << 10 };
  Frame frame = frame_for(shortage);
  size_t limit = STEP;
  while (!try_to_find(shortage, frame, (blobs_Heap){.limit = limit})) limit += STEP;
  EXPECT(limit > 5 * STEP && frame.labels.data[1] == 1);
  free_frame(frame);
}

// ---- Several threads at once ----

static void *count_stripes(void *spacing) {
  enum { WIDTH = 600, HEIGHT = 200 };
  int step = *(int *)spacing;
  Frame frame = blank_frame(WIDTH, HEIGHT, WIDTH, 0);
  for (int at = 0; at < WIDTH * HEIGHT; at += step) frame.pixels[at] = 1;
  for (int round = 0; round < 20; round++) EXPECT(count_blobs(frame, EIGHT) == WIDTH / step);
  free_frame(frame);
  return NULL;
}

static void *count_meshes(void *spacing) {
  enum { SIDE = 241 };
  int step = *(int *)spacing, across = (SIDE - 1) / step;
  Frame frame = blank_frame(SIDE, SIDE, 1, SIDE * SIDE / 4);
  for (int at = 0; at < SIDE * SIDE; at++) frame.pixels[at] = at % SIDE % step == 0 || at / SIDE % step == 0;
  for (int round = 0; round < 20; round++) {
    EXPECT(count_holes(frame, EIGHT, (step - 1) * (step - 1)) == across * across);
  }
  free_frame(frame);
  return NULL;
}

static void test_several_cameras_at_once(void *(*camera)(void *spacing)) {
  int spacings[] = {2, 3, 4, 5};
  pthread_t threads[4];
  for (int i = 0; i < 4; i++) EXPECT(!pthread_create(&threads[i], NULL, camera, &spacings[i]));
  for (int i = 0; i < 4; i++) EXPECT(!pthread_join(threads[i], NULL));
}

// With the argument "largest", this tries images of about `blobs_max_pixels`, which take 11 GB.
int main(int argc, char **argv) {
  blobs_use_allocator(&RATIONED);
  if (argc == 2 && strcmp(argv[1], "largest") == 0) {
    test_solid(46340, 46340);
    test_solid(blobs_max_pixels, 1);
    test_solid(blobs_max_pixels / 5, 5);
    test_solid(500, blobs_max_pixels / 500);
    test_diagonal(46340);
    test_widest_hole(46340, 46340);
    test_widest_hole(blobs_max_pixels / 3, 3);
    test_widest_hole(500, blobs_max_pixels / 500);
    test_offsets_are_the_same_anywhere(blobs_max_pixels / 3, 3);
  }

  Call *calls[] = {find, find_with_holes};
  for (size_t at = 0; at < COUNT(calls); at++) {
    test_bad_arguments_are_refused(calls[at]);
    test_connectivity_is_a_plain_number(calls[at]);
    test_null_buffers_count_without_labeling(calls[at]);
  }
  test_a_short_table_of_holes_is_refused();

  for (size_t at = 0; at < COUNT(calls); at++) {
    test_no_option_stops_the_call(calls[at]);
    test_a_mistake_in_the_caller_stops_the_call(calls[at]);
  }
  test_no_min_hole_area_stops_the_call();
  test_a_table_of_holes_that_overlaps_stops_the_call();

  test_checkerboard();
  test_holes_of_a_checkerboard();
  test_deep_nesting();
  test_holes_that_nest_deeply();
  test_solid(5472, 3648);
  test_solid(1, 10000000);
  test_solid(10000000, 1);
  test_diagonal(3000);
  test_widest_hole(5472, 3648);
  test_elongation_is_the_same_anywhere();
  test_offsets_are_the_same_anywhere(5472, 3648);

  test_running_out_of_memory_can_be_survived();
  for (size_t at = 0; at < COUNT(SHORTAGES); at++) {
    test_whichever_allocation_fails_nothing_is_written(SHORTAGES[at]);
    test_whatever_the_heap_limit_nothing_is_written(SHORTAGES[at]);
  }

  test_several_cameras_at_once(count_stripes);
  test_several_cameras_at_once(count_meshes);
  puts("The C tests passed.");
}
