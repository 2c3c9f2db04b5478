// The space between two cuts, and how much of a cube is in it.

import vectors { Axis }
import ./cells { Cell, span }
import ./floats { ticks }
import ./grids { Bounds }

// The space between two planes across an axis. Their heights above the box's low face are in
// ticks / span, and so is `step`, the length of the grid's unit.
internal spec data Slab { axis: Axis, step: Int, bottom: Int, top: Int }

// A cube's cross-section in the grid's units, times the thickness of its part that's in the slab.
// That part's volume is share * step * step / volume_scale(max_depth) ticks.
internal spec fn Slab.share_of(self, cell: Cell) -> Int {
  claim result >= 0

  (low, side) = (cell.low(@axis), cell.side())
  side * side * max(min(@top, (low + side) * @step) - max(@bottom, low * @step), 0)
}

internal spec fn height_of(cut: F64, box: Bounds, axis: Axis) -> Int {
  (ticks(cut) - ticks(box.low.component(axis))) * span
}

// The part of the box that's above the cut before layer `i`, and below the one after it.
internal spec fn between_cuts(box: Bounds, axis: Axis, cuts: [F64], i: Int) -> Slab {
  end = height_of(box.high.component(axis), box, axis)
  Slab {
    axis,
    step: box.longest_side(),
    bottom: if 0 < i <= cuts.size { max(height_of(cuts[i - 1], box, axis), 0) } else { 0 },
    top: if 0 <= i < cuts.size { min(height_of(cuts[i], box, axis), end) } else { end },
  }
}
