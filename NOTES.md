# Notes

## Open questions about the spec
None.

## Rules that must always hold
README.md defines the carved volume, a cube's states, and what it means for a view to object. Comments
cite these rules by number.

1. No point of the carved volume is ever carved away. So a point of the box that falls inside every
   silhouette is kept, and a picture never excludes space that's outside its frame or behind its camera.
2. Every point of a certain cube is in the carved volume.
3. The carved volume lies between the two bounds. Its part between a layer's cuts lies between that
   layer's two volumes, wherever the cuts are.
4. With the same margins and number forgiven, adding a view or a level never raises the upper bound,
   counted in whole smallest cubes, or a layer's upper volume. Forgiving more, or widening a margin,
   never lowers them.
5. No cube is lost or counted twice: the layers' counts add up exactly to the carving's.
6. A pixel is only called unexplained if no remaining cube falls on it, and it's in the silhouette as
   the caller drew it, without its margin. Each such pixel is reported, at every depth, even where the
   box reaches beside or behind the camera, within README.md's limits and the rounding given below.
7. A pixel is only called overruled if its view objects at it, and never if nothing is forgiven.

## Other rules
**Cubes**
- The largest cube shares the box's low corner and its longest side. With no views, every cube that's
  wholly in the box is certain.
- The box's faces are part of it, and space beyond them is excluded. `state_at` goes by the true cubes,
  and gives a point on a face between two cubes the lower one's state.
- A cube's rounded `bounds` can reach onto background or into a neighbor, by one float.
- A cube's children come back in order, with x changing fastest and z slowest.
- A cube is judged by the block of pixels around its shadow. So one that only touches an outline, or is
  just clear of it, may be undecided.
- A cube that touches the edge of a frame isn't carved, since rounding might put it outside. So a box
  that exactly fills a blank frame keeps a skin of undecided cubes. And a one-row picture whose matrix
  gives v = 0 everywhere carves nothing, while v = 0.5 works.
- An upper volume that's too large for a float is infinite.

**Pixels**
- A cube explains the pixels of its shadow itself, and those that it only touches. It may also explain
  one that it misses by the camera's rounding, which is a few hundredths of a pixel when the box fills
  the widest frame.
- A cube around a camera explains all of that camera's picture. If it's certain, it may overrule all of
  that camera's objections.

**Layers**
- A cut is compared with a cube's true faces and middle, with no rounding.
- A layer that only touches a face of the box is outside it.
- Measuring layers doesn't carve again.

**What's accepted and refused**
- Forgiving as many as there are views, or more, is accepted and carves nothing. A margin may be wider
  than its picture.
- A call with several mistakes is refused for the first of these: the number of margins, the first
  negative margin, a negative number to forgive, the depth, and the box.
- A matrix is refused if it isn't finite, or has nothing in front of it.
- A pose is refused if its `up` is so nearly along its line of sight that rounding would decide which
  way the picture is turned. That includes an eye within a few dozen floats of its target.
- 0 and -0 are the same cut. A cut that's neither finite nor in order is refused as not finite.
