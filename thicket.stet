// Populates a landscape by seeding, shading and thinning individual plants. Describe a Ground and
// some Species, make a Landscape of them, and advance it a season at a time. All lengths are in
// millimeters.

pub module

import ./area
import ./geometry
import ./ground
import ./landscape
import ./plant
import ./report
import ./species

pub type Landscape = landscape.Landscape

// What the user describes.
pub type Species = species.Species
pub type Ground = ground.Ground
pub type Cell = ground.Cell
pub type Point = geometry.Point
pub type Area = area.Area
pub type GroundChange = ground.GroundChange

// What comes back.
pub type Plant = plant.Plant
pub type Report = report.Report
pub type Death = report.Death
pub type Cause = plant.Cause

// Failures.
pub type BadGround = ground.BadGround
pub type Unsuitable = species.Unsuitable

// Numbers with a range. Check one that comes from outside with `of`, as in `Percent.of(n)`.
pub type Coordinate = geometry.Coordinate
pub type Endurance = species.Endurance
pub type Extent = species.Extent
pub type Length = geometry.Length
pub type Percent = ground.Percent
pub type Seasons = species.Seasons
pub type SeedRate = species.SeedRate
pub type Vigor = plant.Vigor
pub type WetnessShift = ground.WetnessShift
