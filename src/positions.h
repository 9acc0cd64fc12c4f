// Converts between Stet's positions and the older module's. An unknown height goes in as NaN, so an
// elevation that needs it comes out unknown too. Include this after stet.h.
#pragma once
#include <math.h>
#include "cogo.h"

static inline double or_nan(F64OrNone length) { return length.is_some ? length.value : NAN; }

static inline struct cogo_xyz to_xyz(Position position) {
  return (struct cogo_xyz){position.north, position.east, or_nan(position.elevation)};
}

static inline Position from_xyz(struct cogo_xyz xyz) {
  return (Position){xyz.north, xyz.east, {!isnan(xyz.elevation), xyz.elevation}};
}
