// A species' habits, and the ground that it can live on.
import ./geometry { Length, Point }
import ./ground { Ground, Percent }

// A height or a crown's radius. The limit of a kilometer keeps sums of areas within an Int.
pub type Extent = Int where 1 <= it <= 1_000_000

pub type Seasons = Int where it >= 1

pub type Endurance = Int where it >= 0

// The limit is only there to keep a count of seeds exact. Memory runs out long before it.
pub type SeedRate = F64 where 0.0 <= it <= 1e12

pub data Species {
  name: Text,
  // The height that the most vigorous plants gain in a season of full light.
  growth: Extent,
  // The size that the most vigorous plants reach. A crown widens in step with the height.
  full_height: Extent,
  full_crown_radius: Extent,
  // The seeds that a grown plant drops in a season of full light. Count only those that would
  // sprout, which is often less than one.
  seeds_per_season: SeedRate,
  // The farthest that a seed lands from its parent.
  seed_range: Length,
  // The age that no plant passes.
  lifespan: Seasons,
  // The most light that a plant can lose and still live. One whole crown overhead takes 75.
  shade_tolerance: Percent,
  // The range of wetness that it can take root in, including both ends.
  driest: Percent = 0,
  wettest: Percent = 100,
  // The seasons in a row that a standing plant can survive on soil outside that range.
  endurance: Endurance = 0,
} where driest <= wettest

// Why a plant can't take root at some point.
pub type Unsuitable = off_map | forbidden | too_dry | too_wet

pub Unsuitable is Shown {
  fn text(self) -> Text {
    match self {
      :off_map => "the point is off the map"
      :forbidden => "the ground is forbidden"
      :too_dry => "the soil is too dry for the species"
      :too_wet => "the soil is too wet for the species"
    }
  }
}

pub spec fn Species.can_root(self, ground: Ground, point: Point) -> Bool {
  ground.cell_at(point) is some(:soil(wetness)) and @driest <= wetness <= @wettest
}

// Returns the reason that this species can't take root at a point, or none if it can.
pub fn Species.objection(self, ground: Ground, point: Point) -> Unsuitable? {
  spec under = ground.cell_at(point)

  claim (result is none) == @can_root(ground, point)
  claim (result is some(:off_map)) == (under is none)
  claim (result is some(:forbidden)) == (under is some(:forbidden))
  claim (result is some(:too_dry)) == (under is some(:soil(wetness)) and wetness < @driest)
  claim (result is some(:too_wet)) == (under is some(:soil(wetness)) and wetness > @wettest)

  cell = ground.cell_at(point) else return :off_map
  match cell {
    :forbidden => :forbidden
    :soil(wetness) if wetness < @driest => :too_dry
    :soil(wetness) if wetness > @wettest => :too_wet
    :soil(_) => none
  }
}
