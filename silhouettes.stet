// Carves a solid from an object's outlines.

pub module

import ./masks
import ./projections

pub type Mask = masks.Mask
pub type MaskError = masks.MaskError
pub type Pose = projections.Pose
pub type Projection = projections.Projection
pub type ProjectionError = projections.ProjectionError
