#include "cogo.h"

#include <math.h>
#include <search.h>
#include <stdlib.h>

#define RADIANS_PER_DEGREE (3.14159265358979323846 / 180.0)

/* A shorter sight rounds to nothing in a field book, so it has no direction. */
#define SHORTEST_SIGHT 0.0005

struct cogo_xyz cogo_station;
double cogo_reference;
double cogo_instrument_height;
double cogo_target_height;

struct point {
  long long number;
  struct cogo_xyz position;
};

static void *points; /* a tsearch tree of struct point */

void cogo_orient(double azimuth, double circle) { cogo_reference = azimuth - circle; }

int cogo_orient_on(struct cogo_xyz backsight, double circle) {
  double north = backsight.north - cogo_station.north;
  double east = backsight.east - cogo_station.east;

  if (hypot(north, east) < SHORTEST_SIGHT) return -1;
  cogo_orient(atan2(east, north) / RADIANS_PER_DEGREE, circle);
  return 0;
}

struct cogo_xyz cogo_radiate(double circle, double zenith, double slope_distance) {
  double azimuth = (cogo_reference + circle) * RADIANS_PER_DEGREE;
  double level = slope_distance * sin(zenith * RADIANS_PER_DEGREE);
  double rise = slope_distance * cos(zenith * RADIANS_PER_DEGREE);
  struct cogo_xyz mark;

  mark.north = cogo_station.north + level * cos(azimuth);
  mark.east = cogo_station.east + level * sin(azimuth);
  mark.elevation = cogo_station.elevation + cogo_instrument_height + rise - cogo_target_height;
  return mark;
}

static int by_number(const void *a, const void *b) {
  long long first = ((const struct point *)a)->number;
  long long second = ((const struct point *)b)->number;

  return (first > second) - (first < second);
}

static struct point *find(long long number) {
  struct point key = {number, {0, 0, 0}};
  struct point **node = tfind(&key, &points, by_number);

  return node ? *node : NULL;
}

void cogo_reset(void) {
  while (points) {
    struct point *root = *(struct point **)points;

    tdelete(root, &points, by_number);
    free(root);
  }
  cogo_station.north = cogo_station.east = cogo_station.elevation = 0;
  cogo_reference = cogo_instrument_height = cogo_target_height = 0;
}

void cogo_store(long long number, struct cogo_xyz position) {
  struct point *point = find(number);

  if (!point) {
    point = malloc(sizeof *point);
    if (!point) abort();
    point->number = number;
    if (!tsearch(point, &points, by_number)) abort();
  }
  point->position = position;
}

int cogo_occupy(long long number) {
  struct point *point = find(number);

  if (!point) return -1;
  cogo_station = point->position;
  return 0;
}

int cogo_backsight(long long number, double circle) {
  struct point *point = find(number);

  return point ? cogo_orient_on(point->position, circle) : -1;
}

struct cogo_xyz cogo_shoot(long long number, double circle, double zenith, double slope_distance) {
  struct cogo_xyz mark = cogo_radiate(circle, zenith, slope_distance);

  cogo_store(number, mark);
  return mark;
}
