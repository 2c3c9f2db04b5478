// Draws a cube's shadow in one view. There are two ways, which round differently and have to stay
// apart:
//
// - `fine_shadows` is for unexplained pixels, where a shadow that's too large would hide one that
//   rule 6 says to report. A camera rounds all three rows by the same amount. Through a wide lens,
//   or in a picture that's mapped onto the floor, w is so much less than u and v that it keeps few
//   of its digits. So where the camera isn't good enough, this draws from the matrix in floats.
// - `erase_coarse_shadow` is for overruled pixels, and only uses the camera. Rule 7 allows a shadow
//   that's too large, and drawing it finely would change which pixels callers are given.

import ./cameras { Camera, Image, image_of, max_error }
import ./cells { Cell, Corner, Point, span }
import ./grids { Bounds, Grid, Position }
import ./masks { Mask, Rect }
import ./projections { Projection }
import ./shadows { ProjectedCube, Shadow, Uvw }

// A shadow is fine enough if its margin is no more than this many pixels.
const max_margin = 1.0 / 256.0

// A cube has no useful coarse shadow if its far side is more than this many times as far away as
// its near side, as when it's beside the camera. It's drawn face by face.
const max_distance_ratio = 16

// Rounding a row, working it out at a corner and cutting a face down take under half this many
// epsilons of the row's largest value.
const roundings = 64.0

// A camera, and the same multiple of the caller's matrix in floats.
internal type Lens {
  internal readonly camera: Camera,
  rows: [[F64; 4]; 3],
  // How far each row may be from the truth, anywhere in the grid.
  error: Uvw,
  projection: ProofOnly<Projection>,
  box: ProofOnly<Bounds>,
}

internal spec fn Lens.is_for(self, projection: Projection, box: Bounds) -> Bool {
  identical(@projection, projection) and identical(@box, box)
}

// Says whether the caller's unrounded matrix takes this point of the grid to this image.
internal spec fn Lens.takes(self, point: Point, image: Image) -> Bool {
  @camera.may_take(point, image) and any position: Position {
    point == @box.point_of(position) and image == image_of(position, @projection)
  }
}

// Says whether each cube's fine shadows have every pixel of this frame that it falls on. That rests
// on float geometry, so it's only tested, and it's all that the proof of rule 6 supposes.
internal spec fn Lens.is_sound(self, width: Size, height: Size) -> Bool {
  every cell: Cell, point: Point, image: Image {
    if cell.holds(point)
        and @takes(point, image)
        and image.is_in_frame(width, height)
        and @fine_shadows(cell, width, height) returns found {
      any shadow in found { shadow.has(image.column(), image.row()) }
    }
  }
}

internal fn Lens.new(projection: Projection, grid: Grid) -> Lens {
  claim result.camera.stands_for(projection, grid.box) and result.is_for(projection, grid.box)

  (camera, rows) = cameras.round_matrix(projection, grid)

  // The 1 covers numbers that are too small for a float.
  errors = rows.map(row => {
    largest = (row[0].abs() + row[1].abs() + row[2].abs()) * F64(span) + row[3].abs()
    roundings * F64.epsilon() * (largest + 1.0)
  })

  Lens {
    camera,
    rows,
    error: Uvw { u: errors[0], v: errors[1], w: errors[2] },
    projection: proof_only(projection),
    box: proof_only(grid.box),
  }
}

// Returns shadows that make up the cube's to a small part of a pixel, in the quickest way that's
// good enough. The width and height are the frame's.
internal fn Lens.fine_shadows(self, cell: Cell, width: Size, height: Size) -> List<Shadow> {
  if sharp_shadow(project_coarsely(@camera, cell), width, height) is some(shadow) {
    return [shadow]
  }

  cube = @project_finely(cell)
  if sharp_shadow(cube, width, height) is some(shadow) { return [shadow] }
  cube.face_shadows(width, height)
}

// Clears the pixels of `within` that the cube falls on, or misses by the camera's rounding, however
// large that is. It doesn't return the shadows, since a list for each cube would be slower.
internal fn Lens.erase_coarse_shadow(self, cell: Cell, edit mask: Mask, within: Rect) {
  require mask.encloses(within)

  claim mask.width == old mask.width and mask.height == old mask.height

  cube = project_coarsely(@camera, cell)
  if is_beside(@camera, cell) {
    shadows.erase_all(cube.face_shadows(mask.width, mask.height), edit mask, within)
  } else {
    cube.shadow(mask.width, mask.height).erase_from(edit mask, within)
  }
}

fn sharp_shadow(cube: ProjectedCube, width: Size, height: Size) -> Shadow? {
  if cube.corners.any(image => image.w <= cube.error.w) { return none }
  shadow = cube.shadow(width, height)
  if shadow.margin <= max_margin { shadow } else { none }
}

fn is_beside(camera: Camera, cell: Cell) -> Bool {
  var nearest = Int.max_value(), farthest = Int.min_value()
  for octant in 0..8 {
    w = camera.w.at(cell.corner(octant))
    nearest = min(nearest, w)
    farthest = max(farthest, w)
  }

  nearest <= max(farthest / max_distance_ratio, max_error)
}

internal fn project_coarsely(camera: Camera, cell: Cell) -> ProjectedCube {
  var corners = [Uvw {}; 8]
  for octant in 0..8 {
    at = cell.corner(octant)
    corners[octant] = Uvw {
      u: F64(camera.u.at(at)),
      v: F64(camera.v.at(at)),
      w: F64(camera.w.at(at)),
    }
  }

  error = F64(max_error)
  ProjectedCube { corners, error: Uvw { u: error, v: error, w: error } }
}

fn Lens.project_finely(self, cell: Cell) -> ProjectedCube {
  var corners = [Uvw {}; 8]
  for octant in 0..8 {
    at = cell.corner(octant)
    corners[octant] = Uvw {
      u: value_at(at, @rows[0]),
      v: value_at(at, @rows[1]),
      w: value_at(at, @rows[2]),
    }
  }

  ProjectedCube { corners, error: @error }
}

fn value_at(corner: Corner, row: [F64; 4]) -> F64 {
  row[0] * F64(corner.x) + row[1] * F64(corner.y) + row[2] * F64(corner.z) + row[3]
}
