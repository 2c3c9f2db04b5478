// Carves a solid from an object's outlines.

pub module

import ./masks

pub type Mask = masks.Mask
pub type MaskError = masks.MaskError
