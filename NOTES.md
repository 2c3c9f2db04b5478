# Notes

## Open questions about the spec
- **Which gives way, rule 1 or rule 4, when a cube's face has no exact float?** Here a cube's `bounds`
  are rounded outward, so that they lose no point. Rules 4 and 6 hold for the true cube, but its
  `bounds` can reach up to one float further, onto background or into a neighbor. That's only
  noticeable in a box that's tiny beside its distance from the origin. `state_at` goes by the true cubes.
- **Is space that no picture sees "certain"?** Here it is. The carved volume is the part of the box
  that no picture excludes, so it includes unseen space, and both bounds close in on that. With no
  views, every cube that's wholly in the box is certain. The other reading, where only space seen
  inside a silhouette counts toward the lower bound, gives bounds that never meet.
- **What if the box isn't a cube?** The cubes stay true cubes. The largest shares the box's low
  corner and its longest side, and space beyond the box is excluded. A cube that crosses a face is
  undecided and counts in full, so a 100 by 100 by 1 box has an upper volume of 62,500 at depth 4.
  Sides that differ only by rounding count too: with no views, the box from (0.1, 0.2, 0.3) to
  (1.1, 1.2, 1.3) is 20 million cubes at depth 11. Cells shaped like the box would avoid both.
- **Should `carve` limit its memory?** Here it doesn't. Depths up to 20 are accepted, but few scenes
  fit in memory beyond about 13. The alternative is a limit on cubes, with an error of its own.
- **Should it be an error when rounding or a wide lens hides unexplained pixels?** Here they're left
  out without a word, in the two cases under "Other rules". No pixel is ever wrongly reported.
- **Should a cube on the frame's top or left edge be carved?** Here it isn't, since rounding might
  put it outside the frame. So a one-row picture whose matrix gives v = 0 everywhere carves nothing,
  at any depth, while v = 0.5 works. Carving it would take exact arithmetic on such cubes.
- **Should a pinhole matrix with the wrong sign be refused?** Here it's taken for a camera that faces
  away: it carves nothing in the box, and its whole silhouette is unexplained. `carve` could refuse a
  view that has the whole box behind it, but that would refuse some true views too.

## Rules that must always hold
1. A point of the box that falls inside every silhouette is never carved away.
2. Space outside a picture's frame, or behind its camera, is never excluded by that picture.
3. Adding a view or a level of detail never raises the upper bound, counted in whole smallest cubes.
4. No point of a certain cube is outside the box, or falls on any picture's background.
5. The carved volume lies between the two bounds.
6. A pixel is only called unexplained if it's in the silhouette and no remaining cube falls on it.

## Other rules
- A cube that only touches an outline, or the edge of a frame from the background side, is undecided.
  So a box that exactly fills a blank frame keeps a skin of undecided cubes.
- A cube is judged by the block of pixels around its shadow, so an undecided one may in fact be just
  clear of an outline. Unexplained pixels go by the shadow itself.
- Undecided cubes explain pixels as certain ones do, and a cube explains a pixel that it only touches.
  It may also explain one that it misses by the camera's rounding, which is a few hundredths of a
  pixel when the box fills the widest frame. A cube around a camera explains all of that camera's
  picture.
- That rounding grows for cubes very near a camera, and hides unexplained pixels. In a frame 4,096
  wide, it's about 4 pixels at 1/200,000 of the box's side, and ten times that at a tenth as far.
- For a camera that sees nearly half of space, remaining cubes on its plane may be taken to explain
  its whole picture. That happens at a field of view of about 175 degrees.
- Undecided cubes are all of the smallest size. Eight certain siblings are returned as one cube.
- The box's faces are part of it. A point on a face between two cubes has the lower one's state.
- Volumes and cubes' faces are rounded outward. An upper volume that's too large for a float is infinite.
- A box with no volume is refused, and so is a matrix that isn't finite or has nothing in front of it.
- A pose is refused if its `up` is along its line of sight, or so nearly that rounding would decide
  which way the picture is turned. That includes an eye within a few dozen floats of its target.
