// Tests the verdicts of README.md's washer checks. test/readme.sh copies those out, unchanged, to
// the files that are included here.
#include <fnmatch.h>
#include <math.h>
#include <stdio.h>
#include <stdlib.h>
#include <string.h>
#include "blobs.h"

#define APPEND(text, ...) snprintf(text + strlen(text), sizeof text - strlen(text), __VA_ARGS__)

enum { MAX_PIXELS = 250 * 250, MAX_TEXT = 1000, NOT_SORTED = -1 };

static const char GOOD_WASHER[] = "1: size good, shape good, place good (0.0, 0.0), clear\n";

static uint8_t tray_pixels[MAX_PIXELS];
static uint32_t tray_labels[MAX_PIXELS];
static blobs_Image tray;

// Gives a value to each pixel whose x and y meet the condition.
#define PAINT(value, condition) \
  for (int y = 0; y < tray.height; y++) \
    for (int x = 0; x < tray.width; x++) \
      if (condition) tray_pixels[y * tray.width + x] = value

static void blank_tray(int width, int height) {
  if (width * height > MAX_PIXELS) abort();
  memset(tray_pixels, 0, width * height);
  tray = (blobs_Image){.pixels = {tray_pixels, width * height}, .width = width, .height = height, .stride = width};
}

static void paint_disc(int value, double center_x, double center_y, double radius) {
  PAINT(value, pow(x - center_x, 2) + pow(y - center_y, 2) < pow(radius, 2));
}

static void paint_box(int value, int left, int top, int width, int height) {
  PAINT(value, left <= x && x < left + width && top <= y && y < top + height);
}

// How far a pixel is from (60, 60), in a given direction.
static double along(double degrees, int x, int y) {
  return (x - 60) * cos(degrees * M_PI / 180) + (y - 60) * sin(degrees * M_PI / 180);
}

// Paints a straight band, between two distances from (60, 60) in a given direction.
static void paint_band(int value, double degrees, double from, double to, double width) {
  PAINT(value, fabs(along(degrees + 90, x, y)) < width / 2
                 && from <= along(degrees, x, y) && along(degrees, x, y) < to);
}

// Starts a new tray, with a washer at (60, 60).
static void lone_washer(double radius, double bore_radius) {
  blank_tray(121, 121);
  paint_disc(1, 60, 60, radius);
  paint_disc(0, 60, 60, bore_radius);
}

// This gives the same numbers in every run.
static int random_between(int least, int most) {
  static unsigned short state[3] = {1, 2, 3};
  return least + nrand48(state) % (most - least + 1);
}

// What bore.c's latest call found.
static blobs_Counts found_counts;
static blobs_Blob first_part;
static blobs_Hole first_hole;

// Makes bore.c's call, with the tray in place of its own picture.
static blobs_CountsOrProblem find_on_tray(
    const blobs_Image *image, const blobs_Options *options, int64_t min_hole_area,
    blobs_MutableU32Slice labels, blobs_MutableBlobSlice parts, blobs_MutableHoleSlice holes) {
  image = &tray;
  labels = (blobs_MutableU32Slice){tray_labels, MAX_PIXELS};
  blobs_CountsOrProblem found = blobs_find_with_holes(image, options, min_hole_area, labels, parts, holes);
  found_counts = found.kind == blobs_CountsOrProblem_ok ? found.ok : (blobs_Counts){0};
  if (found_counts.parts > 0) first_part = parts.data[0];
  if (found_counts.holes > 0) first_hole = holes.data[0];
  return found;
}

// What the latest check said.
static char verdict[MAX_TEXT];

#define main bore_main
#define blobs_find_with_holes find_on_tray
#undef printf
#define printf(...) APPEND(verdict, __VA_ARGS__)
#include "bore.c"
#undef printf
#undef blobs_find_with_holes
#undef main

// Whether bore.c returns this status for the tray, and prints just this. A star stands for any text.
static bool bore_check_gives(int status, const char *pattern) {
  verdict[0] = '\0';
  return bore_main() == status && fnmatch(pattern, verdict, 0) == 0;
}

static bool bore_check_says(const char *pattern) { return bore_check_gives(0, pattern); }

// The diameter by which README.md sorts the tray's only part. It's NOT_SORTED if the part is turned
// away, and NAN if there isn't just one.
static double sorted_diameter(void) {
  if (!bore_check_says("1: *") || found_counts.parts != 1) return NAN;

  blobs_Blob blob = first_part;
  int bores = found_counts.holes;
#include "sorting.c"
  snprintf(verdict, sizeof verdict, "%.1f across, elongation %.2f, %s\n", diameter, blob.elongation,
           can_sort ? "sorted" : "not sorted");
  return can_sort ? diameter : NOT_SORTED;
}

static bool sorting_says(const char *expected) {
  return !isnan(sorted_diameter()) && strcmp(verdict, expected) == 0;
}

static int verdict_count, wrong_count;

// Counts every wrong verdict, and shows each test's first.
#define EXPECT(condition) expect(condition, __func__, __LINE__)

static void expect(bool is_right, const char *test, int line) {
  static const char *last_shown;
  verdict_count++;
  if (is_right) return;

  wrong_count++;
  if (test != last_shown) printf("FAILED %s, at line %d, with:\n%s", test, line, verdict);
  last_shown = test;
}

// ---- Parts and their bores ----

static void test_a_washer_needs_just_one_bore(void) {
  lone_washer(50, 20);
  EXPECT(bore_check_says(GOOD_WASHER));

  // A hole of 19 pixels is a pinhole, and one of 20 is a bore.
  paint_box(0, 51, 30, 19, 1);
  EXPECT(bore_check_says(GOOD_WASHER));
  paint_box(0, 51, 30, 20, 1);
  EXPECT(bore_check_says("1: has 2 bores\n"));

  lone_washer(50, 0);
  EXPECT(bore_check_says("1: has 0 bores\n"));
}

static void test_debris_of_20_pixels_is_a_part(void) {
  lone_washer(50, 20);
  paint_box(1, 5, 115, 19, 1);
  EXPECT(bore_check_says(GOOD_WASHER));
  paint_box(1, 5, 115, 20, 1);
  EXPECT(bore_check_says("1: *, clear\n2: has 0 bores\n"));
}

static void test_the_table_has_room_for_ten_parts(void) {
  blank_tray(121, 121);
  EXPECT(bore_check_gives(0, ""));

  char expected[MAX_TEXT] = "";
  for (int label = 1; label <= 10; label++) {
    paint_box(1, 10 * label - 5, 10, 5, 5);
    APPEND(expected, "%d: has 0 bores\n", label);
  }
  EXPECT(bore_check_gives(0, expected));

  paint_box(1, 105, 10, 5, 5);
  EXPECT(bore_check_gives(1, ""));
}

// ---- Cracks ----

static void test_a_diagonal_crack_leaves_no_bore(void) {
  lone_washer(50, 20);
  PAINT(0, x == y && x > 60);
  EXPECT(bore_check_says("1: has 0 bores\n"));
}

static void test_a_straight_crack_shows_at_any_angle(void) {
  for (int degrees = 0; degrees < 360; degrees++) {
    lone_washer(50, 20);
    paint_band(0, degrees, 0, INFINITY, 1);
    EXPECT(bore_check_says("1: has 0 bores\n"));
    EXPECT(sorted_diameter() == NOT_SORTED);
  }
}

// Each step of the crack is to a side or a corner, and away from the center.
static void test_a_crooked_crack_shows_in_any_washer(void) {
  for (int round = 0; round < 500; round++) {
    lone_washer(random_between(30, 55), random_between(5, 25));
    int right = random_between(0, 1) ? 1 : -1, down = random_between(0, 1) ? 1 : -1;
    for (int x = 60, y = 60; hypot(x - 60, y - 60) < 60;) {
      tray_pixels[y * tray.width + x] = 0;
      x += right * random_between(0, 1);
      y += down * random_between(0, 1);
    }
    EXPECT(sorted_diameter() == NOT_SORTED);
    EXPECT(bore_check_says("1: has 0 bores\n"));
  }
}

// ---- The image's edge ----

static void test_a_washer_at_the_edge_gets_no_verdict(void) {
  struct { int x, bore_x; const char *expected; } cases[] = {
    {39, 42, "1: at the edge\n"},
    {10, 10, "1: at the edge\n"},
    {49, 49, "1: at the edge\n"},
    {50, 50, GOOD_WASHER},
  };
  for (size_t at = 0; at < sizeof cases / sizeof *cases; at++) {
    blank_tray(121, 121);
    paint_disc(1, cases[at].x, 60, 50);
    paint_disc(0, cases[at].bore_x, 60, 20);
    EXPECT(bore_check_says(cases[at].expected));
  }
}

// Three washers lie one below another. Each has up to two bores, and may be cut off by an edge.
static void test_each_part_is_at_the_edge_or_gets_its_own_verdict(void) {
  for (int round = 0; round < 500; round++) {
    blank_tray(121, 341);
    char expected[MAX_TEXT] = "";
    int rows[] = {random_between(40, 60), 170, random_between(280, 300)};
    for (int label = 1; label <= 3; label++) {
      int x = random_between(35, 85), y = rows[label - 1];
      int bores = random_between(0, 2), offset = random_between(0, 3);
      paint_disc(1, x, y, 50);
      if (bores >= 1) paint_disc(0, x + offset, y, 20);
      if (bores == 2) paint_disc(0, x, y + 32, 4);

      if (x < 50 || y < 50 || x + 50 >= tray.width || y + 50 >= tray.height) {
        APPEND(expected, "%d: at the edge\n", label);
      } else if (bores != 1) {
        APPEND(expected, "%d: has %d bores\n", label, bores);
      } else {
        APPEND(expected, "%d: size good, shape good, place %s (%d.0, 0.0), clear\n", label,
               offset > 1 ? "bad" : "good", offset);
      }
    }
    EXPECT(bore_check_says(expected));
  }
}

// ---- A bore's size and place ----

static void test_a_good_size_is_from_1200_to_1300(void) {
  for (int area = 1190; area <= 1310; area++) {
    lone_washer(50, 0);
    paint_box(0, 43, 43, 35, area / 35);
    paint_box(0, 43, 43 + area / 35, area % 35, 1);
    EXPECT(bore_check_says(area < 1200 || area > 1300 ? "1: size bad, *" : "1: size good, *"));
  }
}

static void test_a_good_place_is_within_a_pixel(void) {
  for (int down = -3; down <= 3; down++) {
    for (int right = -3; right <= 3; right++) {
      lone_washer(50, 0);
      paint_disc(0, 60 + right, 60 + down, 20);
      char expected[MAX_TEXT] = "";
      APPEND(expected, "1: size good, shape good, place %s (%d.0, %d.0), clear\n",
             abs(right) + abs(down) > 1 ? "bad" : "good", right, down);
      EXPECT(bore_check_says(expected));
    }
  }
}

// ---- A bore's shape ----

static void test_an_oval_bore_has_a_bad_shape(void) {
  lone_washer(50, 0);
  PAINT(0, hypot((x - 60) / 21.0, (y - 60) / 19.0) < 1);
  EXPECT(bore_check_says("1: size good, shape bad, place good (0.0, 0.0), clear\n"));
}

static void test_a_wire_from_the_wall_spoils_the_shape(void) {
  lone_washer(50, 20);
  PAINT(1, y == 60 && 41 <= x && x <= 47);
  EXPECT(bore_check_says("1: size good, shape good, place good (0.1, 0.0), clear\n"));  // A short burr.
  EXPECT(first_hole.perimeter == 170);

  PAINT(1, y == 60 && 41 <= x && x <= 48);
  EXPECT(bore_check_says("1: size good, shape bad, place good (0.1, 0.0), clear\n"));
  EXPECT(first_hole.perimeter == 172);

  PAINT(1, y == 60 && 41 <= x && x <= 75);
  EXPECT(bore_check_says("1: size good, shape bad, place good (0.1, 0.0), clear\n"));
  EXPECT(first_hole.perimeter == 226);
}

static void washer_with_square_bore(double degrees) {
  lone_washer(50, 0);
  paint_band(0, degrees, -17.5, 17.5, 35);
}

static void test_a_square_bore_is_caught_at_some_angles(void) {
  washer_with_square_bore(0);
  EXPECT(bore_check_says("1: size good, shape bad, place good (0.0, 0.0), clear\n"));
  EXPECT(first_hole.perimeter == 140);

  washer_with_square_bore(45);
  EXPECT(bore_check_says("1: size good, shape bad, place good (0.0, 0.0), clear\n"));
  EXPECT(first_hole.perimeter == 196);

  washer_with_square_bore(7);
  EXPECT(bore_check_says(GOOD_WASHER));
  EXPECT(first_hole.perimeter == 156);  // So is a round bore's.
}

// A level rectangle's perimeter and elongation are known from its sides, so these try both sides of
// each limit.
static void test_a_good_shape_is_not_long_and_has_a_round_bores_perimeter(void) {
  for (int width = 30; width <= 50; width++) {
    for (int height = 30; height <= 50; height++) {
      lone_washer(50, 0);
      paint_box(0, 35, 35, width, height);
      bool is_long = 20 * width >= 21 * height || 20 * height >= 21 * width;
      bool is_good = !is_long && 75 <= width + height && width + height <= 85;
      EXPECT(bore_check_says(is_good ? "1: *, shape good, *" : "1: *, shape bad, *"));
    }
  }
}

static void test_a_round_bore_of_a_good_size_has_a_good_shape(void) {
  for (int round = 0; round < 500; round++) {
    double x = 60 + random_between(0, 99) / 100.0, y = 60 + random_between(0, 99) / 100.0;
    lone_washer(50, 0);
    paint_disc(0, x, y, sqrt(random_between(1200, 1300) / M_PI));
    EXPECT(bore_check_says("1: *, shape good, *"));
    if (strstr(verdict, "size good")) EXPECT(156 <= first_hole.perimeter && first_hole.perimeter <= 164);
  }
}

// A thin slanted wire is only joined at its corners, so it covers the bore and leaves its shape alone.
static void test_no_wire_from_the_wall_past_the_center_passes(void) {
  for (int degrees = 0; degrees < 360; degrees++) {
    for (int width = 1; width <= 3; width++) {
      lone_washer(50, 20);
      paint_band(1, degrees, -random_between(1, 17), 25, width);
      EXPECT(bore_check_says("1: *, shape bad, *") || bore_check_says("1: *, blocked\n*"));
    }
  }
}

// ---- What lies in a bore ----

static void test_a_small_bore_is_clear_until_something_lies_in_it(void) {
  lone_washer(50, 5);
  EXPECT(bore_check_says("1: size bad, shape bad, place good (0.0, 0.0), clear\n"));
  PAINT(1, x == 60 && y == 60);
  EXPECT(bore_check_says("1: size bad, shape bad, place good (0.0, 0.0), blocked\n"));
}

static void test_it_takes_13_pixels_to_block_1245(void) {
  lone_washer(50, 20);
  PAINT(1, y == 60 && 55 <= x && x <= 66);
  EXPECT(bore_check_says(GOOD_WASHER));
  PAINT(1, y == 60 && 55 <= x && x <= 67);
  EXPECT(bore_check_says("1: size good, shape good, place good (0.0, 0.0), blocked\n"));
}

static void test_a_bore_is_clear_just_when_under_1_percent_is_covered(void) {
  for (int side = 5; side <= 60; side++) {
    lone_washer(50, 0);
    paint_box(0, 30, 30, side, side);

    // Each speck is one pixel, and touches neither the wall nor another speck.
    for (int covered = 0, per_row = (side - 1) / 2; covered < side - 1; covered++) {
      double percent = 100.0 * covered / (side * side);
      EXPECT(bore_check_says(percent < 1 ? "1: *, clear\n" : "1: *, blocked\n"));
      paint_box(1, 31 + covered % per_row * 2, 31 + covered / per_row * 2, 1, 1);
    }
  }
}

static void test_a_washer_in_a_bore_blocks_it_and_gets_its_own_verdict(void) {
  lone_washer(50, 20);
  paint_disc(1, 60, 60, 12);
  paint_disc(0, 60, 60, 5);
  EXPECT(bore_check_says("1: size good, shape good, place good (0.0, 0.0), blocked\n"
                         "2: size bad, shape bad, place good (0.0, 0.0), clear\n"));
}

// ---- Sorting by size ----

static void test_a_washer_is_sorted_by_its_diameter(void) {
  lone_washer(50, 30);
  EXPECT(sorting_says("99.8 across, elongation 1.00, sorted\n"));
  lone_washer(41, 9);
  EXPECT(sorting_says("81.8 across, elongation 1.00, sorted\n"));

  for (double radius = 10; radius <= 60; radius += 0.25) {
    lone_washer(radius, radius / 2);
    EXPECT(fabs(sorted_diameter() - 2 * radius) < 1);
  }
}

static void test_a_sorted_part_has_one_bore_and_is_clear_of_the_edge(void) {
  lone_washer(50, 0);
  EXPECT(sorted_diameter() == NOT_SORTED);
  paint_disc(0, 45, 60, 4);
  paint_disc(0, 75, 60, 4);
  EXPECT(sorted_diameter() == NOT_SORTED);
  lone_washer(61, 20);
  EXPECT(sorted_diameter() == NOT_SORTED);
}

static void test_a_sorted_part_has_an_elongation_under_1_05(void) {
  for (double radius = 45; radius <= 55; radius += 0.02) {
    blank_tray(121, 121);
    PAINT(1, hypot((x - 60) / radius, (y - 60) / 50.0) < 1);
    paint_disc(0, 60, 60, 9);
    bool is_sorted = sorted_diameter() > 0;
    EXPECT(is_sorted == (first_part.elongation < 1.05));
  }

  // The part and its hole both have sides of 21 to 20.
  blank_tray(121, 121);
  paint_box(1, 10, 10, 63, 60);
  paint_box(0, 31, 30, 21, 20);
  EXPECT(sorted_diameter() == NOT_SORTED);
}

static void test_a_washer_with_a_disc_against_it_is_not_sorted(void) {
  blank_tray(170, 121);
  paint_disc(1, 60, 60, 41);
  paint_disc(0, 60, 60, 9);
  EXPECT(sorting_says("81.8 across, elongation 1.00, sorted\n"));
  paint_disc(1, 128, 60, 28);
  EXPECT(sorting_says("99.0 across, elongation 1.96, not sorted\n"));
}

// The washer is 82 across. A disc, a pin or another washer, of any size, lies against it.
static void test_a_neighbor_never_puts_a_sorted_washer_a_pixel_out(void) {
  enum { DISC, PIN, WASHER };
  for (int round = 0; round < 1000; round++) {
    blank_tray(250, 250);
    paint_disc(1, 125, 125, 41);
    paint_disc(0, 125, 125, 9);

    int kind = random_between(DISC, WASHER), radius = random_between(2, 41);
    double angle = random_between(0, 359) * M_PI / 180, right = cos(angle), down = sin(angle);
    if (kind == PIN) {
      for (int out = 40; out < 40 + 2 * radius; out += 2) paint_disc(1, 125 + out * right, 125 + out * down, 3);
    } else {
      double x = 125 + (39 + radius) * right, y = 125 + (39 + radius) * down;
      paint_disc(1, x, y, radius);
      if (kind == WASHER) paint_disc(0, x, y, radius / 3);
    }

    double diameter = sorted_diameter();
    EXPECT(diameter == NOT_SORTED || fabs(diameter - 82) < 1);
  }
}

int main(void) {
  test_a_washer_needs_just_one_bore();
  test_debris_of_20_pixels_is_a_part();
  test_the_table_has_room_for_ten_parts();

  test_a_diagonal_crack_leaves_no_bore();
  test_a_straight_crack_shows_at_any_angle();
  test_a_crooked_crack_shows_in_any_washer();

  test_a_washer_at_the_edge_gets_no_verdict();
  test_each_part_is_at_the_edge_or_gets_its_own_verdict();

  test_a_good_size_is_from_1200_to_1300();
  test_a_good_place_is_within_a_pixel();

  test_an_oval_bore_has_a_bad_shape();
  test_a_wire_from_the_wall_spoils_the_shape();
  test_a_square_bore_is_caught_at_some_angles();
  test_a_good_shape_is_not_long_and_has_a_round_bores_perimeter();
  test_a_round_bore_of_a_good_size_has_a_good_shape();
  test_no_wire_from_the_wall_past_the_center_passes();

  test_a_small_bore_is_clear_until_something_lies_in_it();
  test_it_takes_13_pixels_to_block_1245();
  test_a_bore_is_clear_just_when_under_1_percent_is_covered();
  test_a_washer_in_a_bore_blocks_it_and_gets_its_own_verdict();

  test_a_washer_is_sorted_by_its_diameter();
  test_a_sorted_part_has_one_bore_and_is_clear_of_the_edge();
  test_a_sorted_part_has_an_elongation_under_1_05();
  test_a_washer_with_a_disc_against_it_is_not_sorted();
  test_a_neighbor_never_puts_a_sorted_washer_a_pixel_out();

  printf("%d of %d verdicts were wrong.\n", wrong_count, verdict_count);
  return wrong_count > 0;
}
