// Carves a solid from an object's outlines.

pub module

import ./allowances
import ./cells
import ./grids
import ./hulls
import ./layers
import ./masks
import ./projections

pub type Mask = masks.Mask
pub type MaskError = masks.MaskError

pub type Pose = projections.Pose
pub type Projection = projections.Projection
pub type ProjectionError = projections.ProjectionError

pub type Bounds = grids.Bounds
pub type View = hulls.View
pub type Hull = hulls.Hull
pub type Cube = hulls.Cube
pub type State = cells.State
pub type CarveError = hulls.CarveError

pub type Allowance = allowances.Allowance
pub type AllowanceError = allowances.AllowanceError

pub type Axis = layers.Axis
pub type Layer = layers.Layer
pub type CutError = layers.CutError

pub const max_depth = cells.max_depth

// Removes from the box whatever some view shows to be background. The smallest cubes' side is the
// box's longest side over 2^depth. Each extra level takes four to eight times the time and memory.
pub fn carve(views: [View], box: Bounds, depth: Int) -> Hull fails CarveError {
  claim succeeds == (box.has_volume() and 0 <= depth <= max_depth)

  Hull.new(views, box, depth, Allowance {})
}

// Carves as `carve` does, but allows for pictures that have holes or are a little off.
pub fn carve_flawed(views: [View], box: Bounds, depth: Int, allowance: Allowance) -> Hull
    fails CarveError | AllowanceError {
  claim succeeds == (box.has_volume() and 0 <= depth <= max_depth and allowance.suits(views.size))

  allowance.check(views.size)
  Hull.new(views, box, depth, allowance)
}
