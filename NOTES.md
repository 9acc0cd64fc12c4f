# Notes

## Rules that must always hold
1. Correcting a setup recomputes exactly the points that depend on it, through any number of later setups.
2. An observation made before a new setup has a reference direction is refused, unless it's struck.
3. Reusing a point number never silently moves an established corner.
4. No point is computed from a leftover station, height or direction. It comes from its own setup, as that setup now stands.
5. Every point that the old module put somewhere else is listed, with the distance and the cause, and no other point is.
6. Where a book has no leftover, correction, reused number or struck shot, the coordinates are the old module's.
7. No point that rests on a reused number, struck or not, through however many setups, is printed without a notice that names it, unless a correction has settled it.
8. Every point whose own setup lacks a height that it needs is named in a notice.
9. Checks and tolerances change no coordinate, move, cause or other notice.
10. Every check gets exactly one notice, and the exit code is 0 only if all of them pass.
11. No point that depends on a setup on a failed check's route is printed without a notice that names it.
12. The coordinates are those of the same book with its struck lines deleted.
13. Striking a shot changes none of the old module's positions.
14. Every struck shot gets exactly one notice on its own line.
15. Shooting a point again later never hides the causes that it passed on.
16. A leftover that changed nothing is never named in place of the line that moved the point.

## Other rules
- A point depends on its own setup, and on all that the setup's station and backsight depend on. That's so whichever value is corrected, so a recomputed point may not move.
- A number belongs to the first control point or shot that's accepted for it, even while that shot is held. A refused shot leaves its number free.
- A number is reused by any `control`, `shot` or `struck shot` line that has it when it's already taken, whatever that line is refused for and however little it misses. A struck shot never causes a "missing" notice.
- A setup is doubtful if its station or backsight was reused before the line that names it, or was shot from a doubtful setup. No reuse counts against a point that an accepted `correct` line gives, though it can still come from a doubtful setup. This is judged after all corrections, and changes no coordinate or cause.
- A doubtful setup gets one notice, on its own line and with its own points, unless it's held or has none. That names the station if it's a reason, and else the backsight, with the last reuse that counts against it, or else "is doubtful".
- A shot that lacks a height keeps its northing and easting, and has no elevation. Its setup gets a "missing" notice for each such height, which lists its own points that need it, held or not, after all corrections. A setup that only stands on a point with no elevation gets none.
- A check makes no point and reuses no number, and its description is ignored. It's on the point that has its number at that line, even if the number was reused. It never causes a "missing" notice.
- A check is refused for good if its setup has no direction yet, or else if its point isn't known at that line. Any other is judged after all corrections, and is held if either end has no position.
- A leg runs from a setup's station, as corrected, to a point that it shot. A check's route is its own leg, and the legs back from its point and from its station, until the two ways meet at a point or each reaches a control point. Backsights are no part of it, as the owner has confirmed.
- A check's miss and its allowances are compared after rounding to thousandths, as they're printed, and equal passes. An exact half can round either way. If either end has no elevation, only the plan is judged.
- A check's ratio is its route's length over the unrounded plan miss, to the nearest whole number. It's left out if that miss prints as 0.000.
- A setup is suspect if it observed a leg of a failed check's route, or if its station or backsight was shot from a suspect setup. A check that passes clears no suspicion and settles no doubt.
- A suspect setup gets one notice, on its own line and with its own points, unless it's held or has none. That names the first failed check whose route it's on, else its station, else its backsight.
- Notices are in the order of their lines. On one line, held or doubtful comes first, then suspect, then the instrument height, then the target height.
- A station or a backsight has to be known at the line that names it. If it's entered later as a control point, a `correct` line ties the setup to it.
- A backsight to an unknown point is still a reference direction, so its shots are held, and correcting the backsight places them. A shot with no direction before it in its setup is refused for good.
- A setup may be corrected onto any control point, or a point from an earlier setup. A later point is refused, even if it doesn't depend on that setup.
- The old module's replay skips `correct`, `tolerance` and `check` lines whole, so a check's own target height is never left over.
- A backsight within 0.0005 of the station, on the plan, gives no direction, so its shots are held. If it's on the station in the old module, the leftover direction is a cause, and so are the backsight's own causes.
- A point is listed if it moves by 0.0005 or more, or has no position or no elevation. A move of exactly 0.0005 can round either way. A distance is in three dimensions if both ends have an elevation, and otherwise on the plan.
- The miss of a reused number is measured after all of the book's corrections. The reuse is a cause on the plan or in elevation only if it misses there, or if that can't be measured.
- A struck shot on a taken number is a cause by that same rule, in the reuse's place and as a kind of its own. If the number was free at that line, there's no point to miss, so it's a cause both on the plan and in elevation, even if the shot is taken again later. Either way, the line's other causes follow it.
- A number with no point "is struck" if the old module's last shot to it was struck, and otherwise "is refused". It has that shot's description, and is listed and counted like any other point.
- A point passes on only its nearest fault of each kind. So a point's causes are its own setup's, and then the nearest of each kind that came through its station and through its backsight. Each is the old module's fault at the shot that it stored last, and is named once. The plan and the elevation are traced apart, so a station that's only higher isn't blamed for a turn.
- A point is overwritten by any later `control`, `shot` or `struck shot` line with its number, even one that agrees with it. Its "overwritten" entry has the causes that it would be listed with if no such line had come. If a printed cause came through it on the plan or in elevation, it has its causes in that respect too, however little it was off.
- A station, direction or height that comes to the right one isn't a cause, and nor are instrument and target heights that are out by the same amount. Faults that cancel at a point aren't passed on. A direction is still blamed if its setup is held, unless the next rule clears it, or if its shot is refused for want of one and the number was free. A struck shot is never refused, so a leftover direction that happens to be right isn't among its causes.
- A leftover isn't a cause if the old module would have had the same value from the right booking, which is the setup's after all corrections. The point then has that booking's causes. That goes for a mistyped station or backsight, and for a direction that's late or left out, unless the shot is refused for it. A leftover station that's only higher or lower than the right booking's is blamed in elevation alone.
- A shot's own target height isn't a leftover if it's the one on its setup's line. If that's corrected, the correction is the cause.
- A line that can't be understood stops the run with no report, since later shots could end up on the wrong setup. So do a repeated setup name, a correction of a setup that hasn't begun, a second direction in one setup, a shot (struck or not), a check or a direction before any setup, `struck` before anything but a shot, a check before any tolerance, and a negative number in a tolerance.
- A book is UTF-8, with LF or CR LF line ends. Clauses come in the order that README.md shows.
- A length is under a billion, so that a double still holds its thousandths, and a slope distance is above zero. A tolerance's `ppm` is written like a length, so it may have a fraction. A zenith angle above 180 degrees is a face-right reading.
- `points` lists points by number, leaves out those that are held, and leaves an unknown elevation empty. If it can't write a notice, it prints no coordinates.
