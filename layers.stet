// Measures a carving between cuts along an axis.

import parallel
import ./cells { Level }
import ./grids { Grid }
import ./octree { Node }

pub type Axis = x | y | z

// The smallest cubes whose middles are between two cuts. A large cube counts as the smallest cubes
// that make it up.
pub data Layer {
  certain_count: Int,
  undecided_count: Int,
  // The volume of the certain cubes, rounded down.
  lower_volume: F64,
  // The volume of the certain and the undecided cubes, rounded up.
  upper_volume: F64,
}

// Each case has the position of the first cut that's at fault, counted from 0.
pub type CutError = not_finite(Int) | out_of_order(Int)

pub CutError is Shown {
  fn text(self) -> Text {
    match self {
      :not_finite(at) => "cuts[{at}] must be finite"
      :out_of_order(at) => "cuts[{at}] must be greater than the cut before it"
    }
  }
}

internal fn check_cuts(cuts: [F64]) fails CutError {
  for at, cut in cuts {
    if not cut.is_finite() { fail :not_finite(at) }
    if at > 0 and cut <= cuts[at - 1] { fail :out_of_order(at) }
  }
}

internal fn measure(tree: Node, grid: Grid, depth: Level, axis: Axis, cuts: [F64]) -> List<Layer> {
  // Layer i has the slices from edges[i] up to edges[i + 1].
  edges = [0] + cuts.map(cut => grid.slices_below(Int(axis), cut, depth)) + [1 << depth]
  parallel.filled_by(cuts.size + 1, i => {
    (certain_count, undecided_count) = tree.count_slices(depth, Int(axis), edges[i], edges[i + 1])
    Layer {
      certain_count,
      undecided_count,
      lower_volume: grid.volume_of(certain_count, depth).round_down(),
      upper_volume: grid.volume_of(certain_count + undecided_count, depth).round_up(),
    }
  })
}
