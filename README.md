# silhouettes

This Stet package finds the shape and size of an object from its outlines. You give it black-and-white
pictures of the object, the projection that each was taken through, and a box that holds the object.
It carves away whatever a picture shows to be background. It returns the cubes that remain, bounds on
their volume, and the parts of each silhouette that none of them explains.

## How it carves

A *view* is a picture, or *mask*, with its projection. A view *objects to* a point that's in front of
its camera and falls on background. It never objects to a point that's outside its frame.

The *carved volume* is the points of the box to which no view objects, so it includes space that no
picture sees. (If your pictures have flaws, you can forgive some objections, as a later section shows.)

The package starts from one cube that covers the box, and gives each cube one of three states:

- A cube is `:certain` if it's known to be wholly inside the carved volume.
- It's `:excluded` if it's known to be outside, and is thrown away.
- Otherwise it's `:undecided`. It's split into eight, and so on down to the *depth* that you choose.

The certain cubes give a lower bound on the carved volume, and all the remaining cubes give an upper
bound. The object itself may be smaller than the lower bound, since no outline shows a dent.

## A first carving

Add the package to your project with `stet add PATH/TO/THIS/FOLDER local/silhouettes`. Each example on
this page is a whole program. Save one as src/main.stet, run `stet build`, and then run tmp/main.

```stet
import local/silhouettes { Bounds, Mask, Pose, Projection, View }
import vectors { vec3 }

fn main() {
  // A disc of radius 1, at 100 pixels to the unit. For a real picture, use Mask.from_bytes.
  disc = Mask.filled_by(256, 256, (x, y) => (F64(x) - 127.5).hypot(F64(y) - 127.5) < 100.0)
  views = [vec3(5.0, 0.0, 0.0), vec3(0.0, 5.0, 0.0)].map(eye => {
    pose = Pose { eye, target: vec3(0.0, 0.0, 0.0), up: vec3(0.0, 0.0, 1.0) }
    View { mask: disc, projection: Projection.orthographic(pose, 100.0, disc.width, disc.height) }
  })

  box = Bounds { low: vec3(-1.2, -1.2, -1.2), high: vec3(1.2, 1.2, 1.2) }
  hull = silhouettes.carve(views, box, 8)

  // Two cylinders meet in a solid whose volume is 16/3.
  Console.print("from {hull.lower_volume().to_fixed(2)} to {hull.upper_volume().to_fixed(2)}")
  Console.print("{hull.cubes().size} cubes, {hull.unexplained[0].count()} pixels unexplained")
}
```

```
from 5.24 to 5.44
392744 cubes, 0 pixels unexplained
```

For a larger example, demo/main.stet carves a ring from twelve pinhole cameras. Build it here with
`stet build demo/main.stet -o tmp/demo`, and run tmp/demo.

## Flawed pictures

With `carve`, one bad picture ruins the solid. `carve_flawed` also takes an `Allowance`, which makes
room for flaws in two ways:

- `margins` has a number of pixels for each view, for small holes and a calibration that's a little
  off. A view *objects at* a pixel if every pixel within that many columns and rows is inside the frame
  and is background, and it then only objects to the points that fall on such a pixel. So the
  silhouette grows by a square, and a strip along the frame's edges carves nothing.
- `forgiven` is how many views may object to a point that stays. The carved volume is then the points
  of the box to which no more views object than that. They can be different views at different points,
  and a view that's given twice counts twice.

```stet
import local/silhouettes { Allowance, Bounds, Mask, Pose, Projection, View }
import math { tau }
import vectors { vec3 }

fn main() {
  // A ball of volume 4.19, from 36 sides. Picture 7 has lost its lower third to a shadow.
  views = List.filled_by(36, i => {
    (turn, tilt) = (tau * F64(i) / 36.0, 0.6 * F64(i % 3 - 1))
    eye = vec3(turn.cos(), turn.sin(), tilt)
    pose = Pose { eye, target: vec3(0.0, 0.0, 0.0), up: vec3(0.0, 0.0, 1.0) }
    mask = Mask.filled_by(512, 512, (x, y) => {
      (F64(x) - 255.5).hypot(F64(y) - 255.5) < 200.0 and not (i == 7 and y > 322)
    })

    View { mask, projection: Projection.orthographic(pose, 200.0, mask.width, mask.height) }
  })

  box = Bounds { low: vec3(-1.2, -1.2, -1.2), high: vec3(1.2, 1.2, 1.2) }
  ruined = silhouettes.carve(views, box, 8)
  Console.print("from {ruined.lower_volume().to_fixed(2)} to {ruined.upper_volume().to_fixed(2)}")

  // Each outline may be off by a pixel, and at each point one picture may be wrong.
  allowance = Allowance { margins: views.map(_ => 1), forgiven: 1 }
  hull = silhouettes.carve_flawed(views, box, 8, allowance)
  Console.print("from {hull.lower_volume().to_fixed(2)} to {hull.upper_volume().to_fixed(2)}")

  if hull.overruled.find_max_by(pixels => pixels.count()) is some(worst) {
    Console.print("picture {worst} was outvoted at {hull.overruled[worst].count()} pixels")
  }
}
```

```
from 3.03 to 3.18
from 4.19 to 4.39
picture 7 was outvoted at 36618 pixels
```

A pixel is *overruled* if its view objects at it and a certain cube falls on it all the same, so
`hull.overruled[7]` shows the shadow. Good pictures are overruled too, in a thin rim around their
outlines (under 400 pixels each here), so look for the one that stands out.

**Forgiving keeps any space that too few pictures see.** A view that doesn't see a point doesn't
object to it. So if you forgive 2, whatever only two pictures see is kept, and is certain, even if both
show it empty. Keep the box inside most of the frames, and forgive as few as you can.

## Layers

`hull.layers(axis, cuts)` measures a finished carving along `:x`, `:y` or `:z`. It returns a layer
below the first cut, one between each cut and the next, and one above the last. This program cuts the
first example's solid into four:

```stet
import local/silhouettes { Bounds, Mask, Pose, Projection, View }
import vectors { vec3 }

fn main() {
  disc = Mask.filled_by(256, 256, (x, y) => (F64(x) - 127.5).hypot(F64(y) - 127.5) < 100.0)
  views = [vec3(5.0, 0.0, 0.0), vec3(0.0, 5.0, 0.0)].map(eye => {
    pose = Pose { eye, target: vec3(0.0, 0.0, 0.0), up: vec3(0.0, 0.0, 1.0) }
    View { mask: disc, projection: Projection.orthographic(pose, 100.0, disc.width, disc.height) }
  })

  box = Bounds { low: vec3(-1.2, -1.2, -1.2), high: vec3(1.2, 1.2, 1.2) }
  hull = silhouettes.carve(views, box, 8)
  for layer in hull.layers(:z, [-0.6, 0.0, 0.3]) {
    Console.print("from {layer.lower_volume.to_fixed(2)} to {layer.upper_volume.to_fixed(2)}")
  }
}
```

```
from 0.54 to 0.58
from 2.08 to 2.14
from 1.15 to 1.18
from 1.47 to 1.55
```

The carved volume between a layer's cuts lies between its two volumes, wherever the cuts are. A cube
that a cut goes through gives each layer just the part that's in it.

A `Layer` also has a `certain_count` and an `undecided_count`, in whole smallest cubes. A smallest cube
is counted in the layer that holds its middle, or in the lower one if its middle is on a cut. So a thin
layer may have a volume and count no cubes.

A layer that's outside the box has 0 for everything. Whatever sticks out into one belongs to the highest
layer that reaches into the box.

Cuts must be finite, and each greater than the one before. Otherwise the call fails with a `CutError`,
`:not_finite(i)` or `:out_of_order(i)`, where `cuts[i]` is the first at fault.

## What goes in

| Call | What it does |
|-|-|
| `Mask.from_bytes(width, height, pixels)` | It reads a byte for each pixel, row by row, and 0 is background. There's also `Mask.filled_by`, and `Mask.parse` for lines of `#` and `.`. A side is at most 65,535 pixels. |
| `Projection.from_rows(rows)` | It takes a 3 by 4 matrix from (x, y, z, 1) to (u, v, w). A point falls at (u / w, v / w), and is in front of the camera if w > 0. |
| `Projection.perspective`, `Projection.orthographic` | They make that matrix from a camera's pose. Pass them the mask's width and height, and an `up` that isn't along the line of sight. |
| `carve(views, box, depth)` | It carves the box. The smallest cubes' side is the box's longest side over 2^depth, and the depth is from 0 to 20. |
| `carve_flawed(views, box, depth, allowance)` | It carves with margins and forgiven objections. `Allowance {}` has none of either, and gives `carve`'s answers. It fails with an `AllowanceError` if a margin or the number to forgive is negative, or if there are margins but not one for each view. |

The top left pixel covers the square from (0, 0) to (1, 1). If your calibration puts that pixel's
middle at (0, 0), as OpenCV's does, add 0.5 to its principal point. Undo lens distortion first.

## What comes out

A carving is a `Hull`, which has these methods and fields:

| On a `Hull` | What it gives |
|-|-|
| `cubes()`, `each_cube(visit)` | They give the certain and undecided cubes, each with its `bounds`, `level` and `state`. |
| `state_at(point)` | It gives the state of the cube that holds a point. |
| `lower_volume()`, `upper_volume()` | They give the bounds on the carved volume, in your units. |
| `lower_count`, `upper_count` | They give the same bounds in whole smallest cubes. Eight at one depth make one at the depth before. |
| `layers(axis, cuts)` | It gives the counts and volumes of each layer between the cuts, lowest first. |
| `unexplained` | It has a mask for each view, of the silhouette's pixels on which no remaining cube falls. These mean that the views disagree, or that the box is too small. A margin adds none. |
| `overruled` | It has a mask for each view, of the overruled pixels. A pixel that a certain cube only touches, or misses by rounding, may go either way. The masks are empty if nothing is forgiven. |

## Limits

On four cores, 36 views of 2048 by 2048 pixels take 1.5 s and 330 MB at depth 10, and leave 5.8
million cubes (bench/main.stet). Each extra level takes about four times as much of each, or up to
eight times while a mask has specks or holes that are finer than the cubes. A margin of any
width adds about 25 ms of one core for each such picture, and forgiving a few views can double the time.

A thousand layers of that carving take about 50 ms. It's only a large carving that takes longer than
its thousand layers, since they cost about half a millisecond however small the carving is.

- **Memory.** Nothing limits it. Depths up to 20 are accepted, but few scenes fit beyond about 13.
- **Very wide lenses, and pictures that are mapped onto the floor.** Unexplained pixels are reported
  through lenses of up to 179 degrees, and for floors that reach a thousand times the camera's height
  away. That holds even where the box reaches beside or behind the camera. Beyond those limits, rounding
  slowly makes each cube's shadow too large, which hides the unexplained pixels around it. This table
  is for a frame 4,096 wide, and a camera that's clear of the box by a hundredth of the box's side.
  Its floor pictures have 100 pixels to the camera's height.

  | View | Shadows are too large by up to |
  |-|-|
  | A lens of 179.999 degrees | a hundredth of a pixel |
  | A lens of 179.99999 degrees | a pixel |
  | A floor that's 10,000 heights away | a tenth of a pixel |
  | A floor that's 100,000 heights away | 4 pixels |

  Overruled pixels are rounded more coarsely. There may be too many of them through a lens of more than
  179.9 degrees, where that rounding grows to many pixels, or in a large picture of a distant floor.
- **Very near cameras.** Rounding makes a near cube's shadow too large, which hides unexplained pixels
  and adds overruled ones, and no error tells you so. In a frame 4,096 wide, that may be about 4 pixels
  for a cube at 1/200,000 of the box's side, and ten times that at a tenth as far. A cube that touches a
  camera may cover all of its picture.
- **A matrix of the wrong sign.** A pinhole matrix that's negated isn't refused. It's a camera that
  faces away, so it carves nothing and its whole silhouette is unexplained.
- **A box that isn't a cube.** The cubes are still true cubes, and one that crosses a face of the box
  is undecided and counts in full. So a 100 by 100 by 1 box has an upper volume of 62,500 at depth 4.
  Sides that differ only by rounding count too: with no views, the box from (0.1, 0.2, 0.3) to
  (1.1, 1.2, 1.3) is 20 million cubes at depth 11.

## What's proved

These rules hold for `carve` and `carve_flawed`, with any box, matrix, mask, depth and allowance. Each
float is taken at its exact value, so no rounding is left out. A point *stays* if it's in the carved
volume. Most of the claims are in proved.stet, and they cover every point with rational coordinates.
`stet prove` checks them.

**Cubes**

- A point that stays is within the `bounds` of one of the `cubes()`, and `state_at` doesn't call it
  excluded. So a point inside every silhouette is kept, and no picture excludes space outside its
  frame. `each_cube` visits the same cubes.
- `state_at` only calls a point certain if it stays, and all of a certain cube stays, faces included.
- A cube's `bounds` are its true faces, each rounded outward to the nearest float. Rules about all of a
  cube's points mean the true cube, without the sliver that this rounding adds.

**Volumes**

- The carved volume is between `lower_volume()` and `upper_volume()`. `lower_count` is at most the
  number of smallest cubes that are wholly inside it, and `upper_count` is at least the number that it
  takes to cover it.
- The cubes add up to the two counts, and undecided ones are all of the smallest size.
- Each volume is its count times the smallest cube's volume, rounded outward to the nearest float.
- Adding a view, forgiving fewer or narrowing a margin never raises `upper_count` or `upper_volume()`,
  and the views' order doesn't change them.
- Adding a level never raises `upper_volume()`, and at most multiplies `upper_count` by eight.

**Layers**

- The layers' certain and undecided counts add up exactly to the carving's, and none is negative.
- Each smallest cube is counted in the layer that holds its middle, or in the lower one if its middle
  is on a cut. But a layer that's outside the box has 0 for everything: what sticks out into it goes to
  the highest layer that reaches into the box.
- A layer's volumes are those of its parts of the certain cubes and of all the cubes, rounded outward
  to the nearest float.
- The carved volume between a layer's cuts is between its two volumes, wherever the cuts are.
- Adding a view or a level, forgiving fewer or narrowing a margin never raises a layer's upper volume.

**Pixels**

- An unexplained pixel is in its view's silhouette, as it was drawn and without its margin.
- No remaining cube falls on an unexplained pixel, and nor does any point that stays, **provided that
  the pixels under a single cube are found correctly.** That step uses floats, and is only tested.
- A view objects at each of its overruled pixels, and there are none if nothing is forgiven.

**What's accepted**

- `carve` fails just for a depth that's out of range, or a box that isn't finite or has no volume.
- `carve_flawed` fails just for those, a negative margin or number to forgive, or the wrong number of
  margins. With `Allowance {}`, it returns the same as `carve`.
- `layers` fails just when a cut isn't finite, or isn't greater than the one before.
- `Mask.from_bytes` and `Mask.parse` accept any well-formed picture of an allowed size, and keep its
  pixels. For `filled_by`, that's proved for the closures that this project passes, and not for yours.
- `Projection.from_rows` accepts any finite matrix that has something in front of it, and keeps its
  numbers.

The proofs are about calls that return. Some indexes, sums and ranges inside the package are checked
at run time and not proved safe, and nothing limits memory. The proofs rely on the claims of Stet's
own libraries, and on parallel work giving a plain loop's result.

## What's only tested

The proofs don't say that an answer is tight or complete. Calling every cube undecided, and reporting
no pixels at all, would satisfy them. So the tests check these rules:

- Background does get carved, and the bounds close in as the depth grows. Nothing is proved about how
  the lower bound moves with another view, level or allowance.
- Each silhouette pixel on which nothing falls is reported as unexplained, and the overruled pixels are
  just the objections on which a certain cube falls. Both are compared with a model that clips each
  cube to each pixel's rays. For unexplained pixels, that includes wide lenses and floors.

These rules are only tested too:

- None of the pixels under a single cube is missed (`Lens.is_sound`), which is what the proof about
  unexplained pixels supposes. It's compared with exact arithmetic, at points that are within a rounding
  error of a pixel's corner.
- `Projection.perspective` and `Projection.orthographic` make the right matrices, and refuse the right
  poses. The proofs start from a matrix.
- The true cubes don't overlap, and eight certain siblings come back as one. A cube's children come
  back in a fixed order, and the views' order doesn't change the cubes.
- `:x`, `:y` and `:z` each cut along the axis of that name.
- A large carving takes longer than its thousand layers.
- A bad allowance, or a call with several mistakes, gets the right error, and a `CutError` names the
  right cut.
- `Projection.project`, and a mask's `count` and text, give the right answers.

`stet test --scripts` runs the tests, and three programs that use the package as a caller would:

- test/large.stet checks one carving of real size and its layers, from twelve pictures of 2048 by 2048.
  It also checks the unexplained pixels of a picture of that size that's mapped onto a distant floor.
- test/flawed.stet rescues a ball from a shadow, from highlights and from a bad calibration.
- test/unedited.stet stands for the programs that were written before `carve_flawed`.
