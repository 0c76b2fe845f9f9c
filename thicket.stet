// Populates a landscape by seeding, shading and thinning individual plants. All lengths are in
// millimeters.

pub module

import ./geometry
import ./ground

pub type Coordinate = geometry.Coordinate

pub type Length = geometry.Length
pub type Point = geometry.Point
pub type Percent = ground.Percent
pub type Cell = ground.Cell
pub type Ground = ground.Ground
pub type BadGround = ground.BadGround
