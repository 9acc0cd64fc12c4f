# Notes

## Rules that must always hold
1. Correcting a setup recomputes exactly the points that depend on it, through any number of later setups.
2. An observation made before a new setup has a reference direction is refused, unless it's struck.
3. Reusing a point number never silently moves an established corner. Every printed point that rests on a reuse, struck or not, through however many setups, is named in a notice, unless a correction has settled it.
4. No point is computed from a leftover station, height or direction. It comes from its own setup, as that setup now stands, and is named in a notice if that setup lacks a height that it needs.
5. Every point that the old module put somewhere else is listed, with the distance and the cause, and no other point is.
6. Where a book has no leftover, correction, reused number or struck shot, the coordinates are the old module's.
7. Every check gets exactly one notice, and the exit code is 0 only if all of them pass.
8. No point that depends on a setup on a failed check's route is printed without a notice that names it. Beyond that, checks and tolerances affect no coordinate, move, cause or other notice.
9. A struck shot counts in full for the old module's positions, while the coordinates are those of the book with its line deleted. It gets exactly one notice on its own line.
10. Shooting a point again later never hides the causes that it passed on.
11. A leftover that changed nothing is never named in place of the line that moved the point.

## Other rules
These are the rules that neither SPEC.md nor README.md gives.

### Reading a book
- A line that can't be understood stops the run with no report, since later shots could end up on the wrong setup. So do a repeated setup name, a correction of a setup that hasn't begun, a second direction in one setup, a shot (struck or not), a check or a direction before any setup, `struck` before anything but a shot, a check before any tolerance, and a negative number in a tolerance.
- Lines end with LF or CR LF, and clauses have to come in the order that README.md shows.
- A length is under a billion, so that a double still holds its thousandths, and a slope distance is above zero. A tolerance's `ppm` is written like a length, so it may have a fraction. A zenith angle above 180 degrees is a face-right reading.

### Points and setups
- A number belongs to the first control point or shot that's accepted for it, even while that shot is held, so a refused shot leaves a free number free. Any later `control`, `shot` or `struck shot` line with that number reuses it, whatever that line is refused for and however little it misses.
- A station or a backsight has to be known at the line that names it. If it's entered later as a control point, a `correct` line ties the setup to it.
- A backsight that's unknown, or within 0.0005 of the station on the plan, still counts as the setup's reference direction, so its shots are held and not refused.
- A refusal is for good, whatever is corrected later. The miss of a reused number, and whether a setup is held, doubtful, suspect or missing a height, are judged after all corrections.
- A point depends on its own setup, and on all that the setup's station and backsight depend on. That's so whichever value is corrected, so a recomputed point may not move.

### Checks
- A check is on the first point to have its number, even if the number was reused. Its description is ignored.
- A leg runs from a setup's station, as corrected, to a point that it shot. A route goes back from the check's point and from its station, until the two ways meet at a point or each reaches control.
- A miss that prints as its allowance passes. An exact half of a thousandth can round either way.
- A check's ratio is its route's length over the unrounded plan miss, to the nearest whole number. It's left out if that miss prints as 0.000.
- The old module's replay skips `correct`, `tolerance` and `check` lines whole, so a check's own target height is never left over.

### Notices
- Notices are in the order of their lines. On one line, held or doubtful comes first, then suspect, then the instrument height, then the target height.
- A setup gets one notice for being doubtful and one for being suspect, on its own line and with its own points, unless it's held or has none. A suspect one names the first failed check whose route it's on, if there is one. Otherwise each names the station if it's a reason, and else the backsight. A doubtful one gives the last reuse that counts against that point, or else says that it "is doubtful".
- A setup gets a "missing" notice for each height that its own points need, held or not, which lists those points. Struck shots cause none, and nor does standing on a point with no elevation.

### Output
- `points` lists points by number, leaves out those that are held, and leaves an unknown elevation empty. If it can't write a notice, it prints no coordinates.
- A distance is in three dimensions if both ends have an elevation, and otherwise on the plan. A move of exactly 0.0005 can round either way, and so may not be listed.
- A number with no point "is struck" if the old module's last shot to it was struck, and otherwise "is refused". It has that shot's description, and is listed and counted like any other point.

### Causes
- A point's causes are its own setup's, and then the nearest of each kind that came through its station and through its backsight. Each is the old module's fault at the shot that it stored last, and is named once. The plan and the elevation are traced apart, so a station that's only higher isn't blamed for a turn.
- What changed nothing isn't a cause:
  - A station, direction or height that comes to the right one isn't, and nor are instrument and target heights that are out by the same amount. Faults that cancel at a point aren't passed on.
  - Nor is a leftover that the old module would also have had from the right booking, which is the setup's after all corrections. The point then has that booking's causes. That goes for a mistyped station or backsight, and for a direction that's late or left out. A leftover station that's only higher or lower than that booking's is blamed in elevation alone.
  - Nor is a shot's own target height, if it's the one on its setup's line. If that's corrected, the correction is the cause.
  - But a direction is always blamed for a shot that's refused for want of one while its number is free, which a struck shot never is. And a held setup has no right direction to come to, so only the right booking can clear its direction.
- A reuse is a cause on the plan or in elevation only if it misses there, or if that can't be measured. A struck reuse is a kind of its own. A struck shot on a free number has no point to miss, so it's a cause in both respects, even if the shot is taken again later. In each case, the line's other causes follow.
- If the old module has a backsight on its station, the leftover direction is a cause, and so are the backsight's own causes.
- A point is overwritten by any later `control`, `shot` or `struck shot` line with its number, even one that agrees with it. Its "overwritten" entry has the causes that it would be listed with if no such line had come. If a printed cause came through it on the plan or in elevation, it has its causes in that respect too, however little it was off.
