// Populates a landscape by seeding, shading and thinning individual plants. All lengths are in
// millimeters.

pub module

import ./geometry
import ./ground
import ./landscape
import ./plant
import ./report
import ./species

pub type SeedRate = species.SeedRate

pub type Seasons = species.Seasons

pub type Vigor = plant.Vigor

pub type Extent = species.Extent

pub type Coordinate = geometry.Coordinate

pub type Length = geometry.Length
pub type Point = geometry.Point
pub type Area = geometry.Area
pub type Percent = ground.Percent
pub type Cell = ground.Cell
pub type Ground = ground.Ground
pub type BadGround = ground.BadGround
pub type Species = species.Species
pub type Unsuitable = species.Unsuitable
pub type Plant = plant.Plant
pub type Landscape = landscape.Landscape
pub type Cause = plant.Cause
pub type Death = report.Death
pub type Report = report.Report
