// Draws a cube's shadow to a small part of a pixel, wherever the cube is. A camera can't always do
// that, since it rounds all three rows by the same amount. Through a wide lens, or in a picture
// that's mapped onto the floor, w is so much less than u and v that it keeps few of its digits.

import ./cameras { Camera, Image, image_of }
import ./cells { Cell, Corner, Point, span }
import ./grids { Bounds, Grid, Position }
import ./projections { Projection }
import ./shadows { ProjectedCube, Shadow, Uvw }

// A shadow is good enough if its margin is no more than this many pixels.
const max_margin = 1.0 / 256.0

// Rounding a row, working it out at a corner and cutting a face down take under half this many
// epsilons of the row's largest value.
const roundings = 64.0

// A camera, and the same multiple of the caller's matrix in floats.
internal type Lens {
  internal readonly camera: Camera,
  rows: [[F64; 4]; 3],
  // How far each row may be from the truth, anywhere in the grid.
  error: Uvw,
  projection: ProofOnly<Projection>,
  box: ProofOnly<Bounds>,
}

internal spec fn Lens.is_for(self, projection: Projection, box: Bounds) -> Bool {
  identical(@projection, projection) and identical(@box, box)
}

// Says whether the caller's unrounded matrix takes this point of the grid to this image.
internal spec fn Lens.takes(self, point: Point, image: Image) -> Bool {
  @camera.may_take(point, image) and any position: Position {
    point == @box.point_of(position) and image == image_of(position, @projection)
  }
}

// Says whether each cube's shadows have every pixel of this frame that the cube falls on. That
// rests on float geometry, so it's only tested, and it's all that the proof of rule 6 supposes.
internal spec fn Lens.is_sound(self, width: Size, height: Size) -> Bool {
  every cell: Cell, point: Point, image: Image {
    if cell.holds(point)
        and @takes(point, image)
        and image.is_in_frame(width, height)
        and @shadows_of(cell, width, height) returns found {
      any shadow in found { shadow.has(image.column(), image.row()) }
    }
  }
}

internal fn Lens.new(projection: Projection, grid: Grid) -> Lens {
  claim result.camera.stands_for(projection, grid.box) and result.is_for(projection, grid.box)

  (camera, rows) = cameras.round_matrix(projection, grid)

  // The 1 covers numbers that are too small for a float.
  errors = rows.map(row => {
    largest = (row[0].abs() + row[1].abs() + row[2].abs()) * F64(span) + row[3].abs()
    roundings * F64.epsilon() * (largest + 1.0)
  })

  Lens {
    camera,
    rows,
    error: Uvw { u: errors[0], v: errors[1], w: errors[2] },
    projection: proof_only(projection),
    box: proof_only(grid.box),
  }
}

// Returns shadows that make up the cube's, in the quickest way that's good enough. The width and
// height are the frame's.
internal fn Lens.shadows_of(self, cell: Cell, width: Size, height: Size) -> List<Shadow> {
  if sharp_shadow(ProjectedCube.new(@camera, cell), width, height) is some(shadow) {
    return [shadow]
  }

  cube = @project(cell)
  if sharp_shadow(cube, width, height) is some(shadow) { return [shadow] }
  cube.face_shadows(width, height)
}

fn Lens.project(self, cell: Cell) -> ProjectedCube {
  var corners = [Uvw {}; 8]
  for octant in 0..8 {
    at = cell.corner(octant)
    corners[octant] = Uvw {
      u: value_at(at, @rows[0]),
      v: value_at(at, @rows[1]),
      w: value_at(at, @rows[2]),
    }
  }

  ProjectedCube { corners, error: @error }
}

fn value_at(corner: Corner, row: [F64; 4]) -> F64 {
  row[0] * F64(corner.x) + row[1] * F64(corner.y) + row[2] * F64(corner.z) + row[3]
}

fn sharp_shadow(cube: ProjectedCube, width: Size, height: Size) -> Shadow? {
  if cube.corners.any(image => image.w <= cube.error.w) { return none }
  shadow = cube.shadow(width, height)
  if shadow.margin <= max_margin { shadow } else { none }
}
