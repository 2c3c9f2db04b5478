// Uses the package in the ways that a new field, case, parameter or failure would break. It stands
// for the programs that were written before `carve_flawed`, so mend the package and not this file.

import silhouettes { Bounds, CarveError, Hull, Mask, Projection, View }
import vectors { vec3 }

fn main() -> u8 {
  rows = [[1.5, 0.0, 0.0, 0.25], [0.0, 0.5, 0.0, 0.25], [0.0, 0.0, 0.0, 1.0]]
  View { mask, projection } = View {
    mask: Mask.parse("#."),
    projection: Projection.from_rows(rows),
  }

  views = [View { mask, projection }]
  u8(upper_count(views, 2) != 48 or upper_count(views, 21) != -21)
}

fn upper_count(views: [View], depth: Int) -> Int {
  hull = carve_by(silhouettes.carve, views, depth) catch e {
    return match e {
      :bad_box => 0
      :bad_depth(given) => -given
    }
  }

  hull.upper_count
}

fn carve_by(
  carve: fn([View], Bounds, Int) -> Hull fails CarveError,
  views: [View],
  depth: Int,
) -> Hull fails CarveError {
  carve(views, Bounds { low: vec3(0.0, 0.0, 0.0), high: vec3(1.0, 1.0, 1.0) }, depth)
}
