# Reviews

## 2027-01-09, at 1962c42 (after layers)

**No bug found.** Everything was tried from a caller outside the package.

- **2,336 random scenes against a separate model,** with exact fractions for points and layers. They had
  ties, cuts on middles and faces, thin and distant boxes, cameras inside the box, matrices scaled by
  1e100 and 1e-100, margins and forgiving. Layers' counts and volumes, sampled points, and sampled
  unexplained and overruled pixels all agreed. The exceptions were two scenes in which a cube touches
  a camera and hides unexplained pixels, as README.md says it may.
- **Size and time:** 3,600 views, masks of 65,535 by 65,535, margins and numbers forgiven up to the
  largest Int, lenses up to 179 degrees, and blank, inverted and dithered pictures. Nothing panicked,
  and the slowest took 29 s (two of the largest masks, with a margin). A thousand layers always took
  less than the carving, and at most 67% of it, in a box with no views.
- **Old programs:** the benchmark has the same volumes and time as before `carve_flawed`. With 360
  views at depth 5, its peak memory went from 548 MB to 730 MB.
- README.md's examples print what it shows. Odd drawings, sizes and focal lengths are read or refused
  sensibly, and a tilted pose's two matrices match ones that were worked out separately.

### Known gaps that could hurt a user, for the owner to decide

1. **A layer's true volume is often outside its lower and upper volume** (NOTES.md, question 2). This
   follows the ticket's rule, and README.md warns of it, but the two numbers still look like bounds.
   - Cut README.md's first example along z every 0.05, from -1 to 1. Each layer is over five cubes
     thick, yet 36 of the 40 miss their true volume. From 0 to 0.05 it's 0.1998, and the layer gives
     0.1852 to 0.1887. The next is 0.1988, and gives 0.2215 to 0.2264.
   - With no views, cut the box from (0, 0, 0) to (100, 100, 100) at every whole z, at depth 8. Each
     layer holds 10,000, but both of its volumes are 7,812.5, or both are 11,718.75.

   Should a layer also give true bounds, which allow for the cubes that a cut goes through?
2. **In a thin box, a layer that holds nearly everything can have an upper volume of 0** (NOTES.md,
   question 1). With no views, take the box from (0, 0, 0) to (100, 100, 1) at depth 4. Cut at z = 1,
   the lower layer has 0 to 62,500. Cut at z = 0.999, it holds 9,990 and has 0 for everything, and the
   sliver above gets the 62,500. True bounds would settle this too.
3. **Wide lenses hide unexplained pixels a little sooner than the "about 175 degrees" in README.md and
   NOTES.md.** I put a camera with a square, all-white mask 0.001 to 0.1 outside the unit box, in 40
   poses, at depths 4 and 8. Up to 170 degrees across the frame, no pixel was hidden. At 172, some were
   in 14 of the 80 carvings, and in one that was all 1,174 of them. Should the limit say 170?

The other limits in README.md are ones that the owner has already decided to keep.

## 2027-01-09, at cd04225 (a second look)

**One bug found,** in a rare kind of view. Everything was tried from a project that added the package
with `stet add`.

### Bug: a picture that's mapped onto the floor can lose all of its unexplained pixels

The camera is at (0, 0, 1). Its picture is the floor from x = 40 to 80 and y = -20 to 20, at 10 pixels
to the unit, as in a bird's-eye view or the shadows from a low lamp. Its field of view is 53 degrees.

```stet
rows = [[10.0, 0.0, 400.0, -400.0], [0.0, 10.0, -200.0, 200.0], [0.0, 0.0, -1.0, 1.0]]
mask = Mask.filled_by(400, 400, (x, y) => 100 <= x < 120 and 50 <= y < 70)
box = Bounds { low: vec3(1.0, 1.0, 0.0), high: vec3(33.0, 33.0, 32.0) }
hull = silhouettes.carve([View { mask, projection: Projection.from_rows(rows) }], box, 8)
Console.print("{hull.unexplained[0].count()}")
```

- **The right answer is 400,** the whole silhouette. A point in front of this camera falls at row
  200 + 10y / (1 - z), and every remaining cube has y >= 1. So nothing falls above row 210, and the
  silhouette is in rows 50 to 69.
- **The program prints 0,** which says that the picture is fully explained. It does so at each depth
  from 0 to 8, and gives 400 at depths 9 to 11. With the box's high corner at (31, 31, 30), it gives 400
  at each depth from 0 to 11.
- **No stated limit covers it.** README.md and NOTES.md only allow hidden pixels for a field of view of
  about 175 degrees, or for a cube that's very near the camera. Here the box is 1.4 away, which is
  eleven smallest cubes. The symptom is that of gap 3 above, but a limit of 170 wouldn't cover it.
- **How far it goes.** Of 400 other floor pictures, some lost every unexplained pixel once the far edge
  was 40 times the camera's height away, with fields of view from 51 degrees. None did at 30 times or
  less. Each box reached the camera's height. With a second view that carved away most of that space,
  the example was right from depth 4.

### Also tried, with nothing wrong

- **Every unexplained and overruled pixel of 1,500 random scenes,** against a separate model that's good
  to a hundredth of a pixel. The 3,742 views were cropped off-axis, skewed, mirrored, stretched, oblique,
  fan-beam, telephoto or inside the box, and some were one pixel wide or high. Sixteen hid unexplained
  pixels, but all of those see over 178 degrees, which is a stated limit.
- **A thousand layers with the work bunched in a few of them,** on plates, rods and combs down to depth
  19. They took at most two thirds of the carving's time. A million cuts took 0.24 s, and added up.
- **`state_at` at the middle of all 16.8 million smallest cubes** of a carving at depth 8. It kept just
  `upper_count` of them, and took 12 s.
- **Other ways to run it.** One scene gave the same answers on one core, on four, and built for
  JavaScript and WebAssembly. So did 32 carvings that ran at once and then in turn. A caller passes
  `stet release` with no grants, and one with its own `Layer`, `CutError` and `Axis` still builds.

The three gaps above are still open.
