# Notes

## Open questions about the spec
- **Is space that no picture sees "certain"?** Here it is. The carved volume is the part of the box
  that no picture excludes, so it includes unseen space, and both bounds close in on that. With no
  views, the whole box is certain. The other reading, where only space seen inside a silhouette
  counts toward the lower bound, gives bounds that never meet.
- **What if the box isn't a cube?** The cubes stay true cubes. The largest shares the box's low
  corner and its longest side, and space beyond the box is excluded.

## Rules that must always hold
1. A point of the box that falls inside every silhouette is never carved away.
2. Space outside a picture's frame, or behind its camera, is never excluded by that picture.
3. Adding a view or a level of detail never raises the upper bound, counted in whole smallest cubes.
4. No point of a certain cube is outside the box, or falls on any picture's background.
5. The carved volume lies between the two bounds.
6. A pixel is only called unexplained if it's in the silhouette and no remaining cube falls on it.
