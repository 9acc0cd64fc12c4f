# Notes

## Open questions
- **Does a backsight to an unknown point count as a reference direction?** It gives its shots no coordinates. But the crew did sight something and only misnamed it, so those shots are held, and correcting the backsight places them. A shot with no `backsight` or `azimuth` line before it in its setup is refused for good.
- **What should a missing height do?** The shot keeps its northing and easting and has no elevation. It isn't refused, and no height is assumed.
- **What did the office do about corrections in the old module?** It has no setups to correct, so its replay leaves out `correct` lines.
- **May a setup be corrected onto a point that was shot later?** No, since a setup could then depend on itself. It may use any control point, or a point from an earlier setup.

## Rules that must always hold
1. Correcting a setup recomputes exactly the points that depend on it, through any number of later setups.
2. An observation made before a new setup has a reference direction is refused.
3. Reusing a point number never silently moves an established corner.
4. No point is computed from a leftover station, height or direction. It comes from its own setup, as that setup now stands.
5. Every point that the old module put somewhere else is listed, with the distance and the cause, and no other point is.
6. Where a book has no leftover, correction or reused number, the coordinates are the old module's.
