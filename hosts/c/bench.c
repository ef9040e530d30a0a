// Times both calls on a tray of washers, and on the images that are hardest for it.
// Its arguments are a width and a height, which are 1920 and 1080 if they're left out.
#include <inttypes.h>
#include <stdio.h>
#include <stdlib.h>
#include <time.h>
#include "blobs.h"

static int64_t width = 1920, height = 1080;

static bool blank(int64_t x, int64_t y) { return x < 0 && y < 0; }

static bool washers(int64_t x, int64_t y) {
  int64_t across = x % 120 - 60, down = y % 120 - 60, square = across * across + down * down;
  return 20 * 20 <= square && square < 45 * 45;
}

static bool dusty_washers(int64_t x, int64_t y) { return washers(x, y) != (rand() % 500 == 0); }
static bool noise(int64_t x, int64_t y) { return (x + y + rand()) % 2; }
static bool checkerboard(int64_t x, int64_t y) { return (x + y) % 2; }

static bool nested_squares(int64_t x, int64_t y) {
  int64_t across = x < width - 1 - x ? x : width - 1 - x, down = y < height - 1 - y ? y : height - 1 - y;
  return (across < down ? across : down) % 2 == 0;
}

// Each part that has a hole is searched separately, and these are about as small as those can be.
static bool tiny_rings(int64_t x, int64_t y) { return x % 5 < 4 && y % 4 < 3 && (x % 5 != 1 || y % 4 != 1); }

static const struct {
  const char *name;
  bool (*is_foreground)(int64_t x, int64_t y);
} SCENES[] = {
  {"blank", blank}, {"washers", washers}, {"dusty washers", dusty_washers},
  {"noise", noise}, {"checkerboard", checkerboard}, {"nested squares", nested_squares},
  {"tiny rings", tiny_rings},
};

static double now_in_ms(void) {
  struct timespec now;
  clock_gettime(CLOCK_MONOTONIC, &now);
  return now.tv_sec * 1e3 + now.tv_nsec / 1e6;
}

int main(int argc, char **argv) {
  if (argc == 3) width = atoll(argv[1]), height = atoll(argv[2]);
  size_t size = width * height, table_size = size / 2 + 1;
  uint8_t *pixels = malloc(size);
  blobs_MutableU32Slice labels = {malloc(size * sizeof(uint32_t)), size};
  blobs_MutableBlobSlice table = {malloc(table_size * sizeof(blobs_Blob)), table_size};
  blobs_MutableHoleSlice holes = {malloc(table_size * sizeof(blobs_Hole)), table_size};
  if (!pixels || !labels.data || !table.data || !holes.data) return 1;

  blobs_Image image = {.pixels = {pixels, size}, .width = width, .height = height, .stride = width};
  blobs_Options options = {.connectivity = 8, .min_area = 10};
  for (size_t scene = 0; scene < sizeof SCENES / sizeof *SCENES; scene++) {
    for (size_t at = 0; at < size; at++) pixels[at] = SCENES[scene].is_foreground(at % width, at / width);

    int calls = 0;
    blobs_IntOrProblem found;
    double start = now_in_ms();
    do {
      found = blobs_find(&image, &options, labels, table);
      if (found.kind != blobs_IntOrProblem_ok) return 1;
      calls++;
    } while (now_in_ms() - start < 300);

    printf("%-14s %8" PRId64 " blobs %9.2f ms", SCENES[scene].name, found.ok, (now_in_ms() - start) / calls);

    calls = 0;
    blobs_CountsOrProblem with_holes;
    start = now_in_ms();
    do {
      with_holes = blobs_find_with_holes(&image, &options, 1, labels, table, holes);
      if (with_holes.kind != blobs_CountsOrProblem_ok) return 1;
      calls++;
    } while (now_in_ms() - start < 300);

    printf("   with %8" PRId64 " holes %9.2f ms\n", with_holes.ok.holes, (now_in_ms() - start) / calls);
  }
}
