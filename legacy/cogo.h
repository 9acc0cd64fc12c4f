/* The older survey module: turns angles and distances into coordinates.
 *
 * It works from the globals below, and each keeps its value until something sets it again. A new
 * station doesn't clear the direction or the heights, and a shot overwrites any point that has its
 * number. The command reports on these habits, so don't mend them here.
 *
 * Angles are in degrees, clockwise, and azimuths are from north.
 */
#ifndef COGO_H
#define COGO_H

struct cogo_xyz {
  double north, east, elevation;
};

extern struct cogo_xyz cogo_station; /* the mark under the instrument */
extern double cogo_reference;        /* the azimuth at which the circle reads zero */
extern double cogo_instrument_height;
extern double cogo_target_height;

/* Trigonometry. */

/* Sets the reference direction from a line whose azimuth is known. */
void cogo_orient(double azimuth, double circle);

/* Sets it from a sight to a position. Returns -1, and leaves it alone, if that position is straight
 * above or below the station. */
int cogo_orient_on(struct cogo_xyz backsight, double circle);

/* Returns the position of the mark under the target. */
struct cogo_xyz cogo_radiate(double circle, double zenith, double slope_distance);

/* Numbered points. */

/* Forgets every point, and sets the globals to zero. */
void cogo_reset(void);

void cogo_store(long long number, struct cogo_xyz position);

/* These return -1, and change nothing, if the point can't be used. */
int cogo_occupy(long long number);
int cogo_backsight(long long number, double circle);

/* Radiates a point, stores it and returns it. */
struct cogo_xyz cogo_shoot(long long number, double circle, double zenith, double slope_distance);

#endif
