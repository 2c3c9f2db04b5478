# Notes

## Open questions about the spec
None.

## Rules that must always hold
A view *objects at* a pixel if every pixel within its margin, in columns and in rows, is inside the
frame and is background. It *objects to* a point that's in front of its camera and falls on such a
pixel. The *carved volume* is the points of the box to which no more views object than are forgiven.

1. A point of the box is never carved unless more views object to it than are forgiven. So one that
   falls inside every silhouette is never carved away.
2. A picture never objects to space that's outside its frame, or behind its camera.
3. With the same margins and number forgiven, adding a view or a level never raises the upper bound,
   counted in whole smallest cubes. Forgiving more, or widening a margin, never lowers it.
4. No point of a certain cube is outside the box, or has more objections than are forgiven.
5. The carved volume lies between the two bounds.
6. A pixel is only called unexplained if no remaining cube falls on it, and it's in the silhouette as
   the caller drew it, without its margin. Each such pixel is reported, at every depth, even where the
   box reaches beside or behind the camera. That goes for lenses of up to 179 degrees, and for floor
   pictures that reach a thousand times the camera's height away, with the allowances given below.
7. A pixel is only called overruled if its view objects at it, and never if nothing is forgiven.
8. A program that was written before margins, forgiving or layers works unedited, and those change
   neither its answers nor its speed. So `View` gets no new field, and no error type a new case:
   patterns list them all.
9. No cube is lost or counted twice: the layers' counts add up exactly to the carving's.
10. The carved volume between a layer's cuts lies between that layer's two volumes, wherever the cuts
    are. Adding a view or a level never raises a layer's upper volume.

## Other rules
- Space that no picture sees is part of the carved volume, and can be certain. With no views, every
  cube that's wholly in the box is certain.
- A cube's `bounds` are rounded outward, so that they lose no point. Rules 4 and 6 are about the true
  cube, and its `bounds` can reach one float further, onto background or into a neighbor. `state_at`
  goes by the true cubes.
- Cubes are true cubes, whatever the box's shape. The largest shares the box's low corner and its
  longest side, and space beyond the box is excluded. A cube that crosses a face is undecided.
- Nothing limits a carving's memory, and any depth up to 20 is accepted.
- A pinhole matrix with the wrong sign isn't refused. It's taken for a camera that faces away.
- A cube on the frame's top or left edge isn't carved, since rounding might put it outside the frame.
  So a one-row picture whose matrix gives v = 0 everywhere carves nothing, while v = 0.5 works.
- A cube that only touches an outline, or the edge of a frame from the background side, is undecided.
  So a box that exactly fills a blank frame keeps a skin of undecided cubes.
- A cube is judged by the block of pixels around its shadow, so an undecided one may in fact be just
  clear of an outline. Unexplained pixels go by the shadow itself.
- Undecided cubes explain pixels as certain ones do, and a cube explains a pixel that it only touches.
  It may also explain one that it misses by the camera's rounding, which is a few hundredths of a
  pixel when the box fills the widest frame. A cube around a camera explains all of that camera's
  picture.
- That rounding grows for cubes very near a camera, and hides unexplained pixels. In a frame 4,096
  wide, it may be about 4 pixels at 1/200,000 of the box's side, and ten times that at a tenth as far.
  It isn't an error: the hidden pixels are just left out.
- A pixel is overruled if its view objects at it and a certain cube falls on it. One that such a cube
  only touches, or misses by the camera's rounding, may go either way. A certain cube that holds or
  touches a camera may overrule all of that camera's objections. A 175-degree lens doesn't do that,
  though the rounding grows to many pixels beyond 179.9 degrees, and grows in a large picture of a
  distant floor.
- Objections are counted point by point, and a view that's given twice counts twice. The views' order
  doesn't change the solid. Forgiving as many as there are views, or more, carves nothing.
- A margin may be wider than its picture, and a wide one takes no longer to apply than a narrow one.
- A negative margin or number to forgive is refused, and the error says which. So is a list of margins
  that's neither empty nor as long as the list of views.
- Undecided cubes are all of the smallest size. Eight certain siblings are returned as one cube.
- The box's faces are part of it. A point on a face between two cubes has the lower one's state.
- Volumes are rounded outward. An upper volume that's too large for a float is infinite.
- A box with no volume is refused, and so is a matrix that isn't finite or has nothing in front of it.
- A pose is refused if its `up` is along its line of sight, or so nearly that rounding would decide
  which way the picture is turned. That includes an eye within a few dozen floats of its target.
- A cut is compared with a cube's true faces and middle, with no rounding.
- A layer that only touches a face of the box is outside it.
- 0 and -0 are the same cut. One that's neither finite nor in order is refused as not finite.
- Measuring layers doesn't carve again, and a thousand layers of a large carving take no longer than
  the carving did.
