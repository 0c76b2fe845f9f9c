# thicket
Thicket is a Stet package that fills a map with plants, for a program that needs a wood that looks grown and not planted. You describe the species and the ground, and supply the random numbers. Season by season, it seeds, shades and thins individual plants, and gives back each one's position, size and age. Clumps, clearings and mixed ages come from who won the light.

## Growing a wood
Make a program with `stet new my-wood tool empty`, and in that folder run `stet add PATH/TO/THIS/FOLDER local/thicket`. Put this in src/main.stet, and run it with `stet run src/main.stet`. It grows birch for 100 seasons, clears a circle and lets that grow back. All lengths are whole millimeters.

```stet
import local/thicket { Area, Ground, Landscape, Point, Species }
import random

const birch = Species {
  name: "birch",
  growth: 1_000,  // A meter a season, in full light.
  full_height: 18_000,
  full_crown_radius: 3_500,
  seeds_per_season: 0.8,
  seed_range: 40_000,
  lifespan: 60,
  shade_tolerance: 30,  // It dies if it loses more than 30% of its light.
  driest: 20,
  wettest: 75,
  endurance: 2,  // It survives two seasons in a row on soil that's drier or wetter.
}

fn main() {
  // Two columns of 50 m cells: damp soil, a lake, drier soil and a bog.
  ground = Ground(2, 50_000, [:soil(60), :forbidden, :soil(30), :soil(95)])
  var land = Landscape(ground, [birch]), rng = random.new(1)

  // A species is named by its position in the list, so birch is 0.
  land.scatter(species: 0, seed_count: 20, edit rng)
  for _ in 0..100 { land.advance(edit rng) }

  report = land.clear(Area.circle(Point { x: 25_000, y: 25_000 }, 20_000))
  Console.print("Felled {report.deaths.size}, and left {land.count(0)}")
  for _ in 0..20 { land.advance(edit rng) }

  // These are the three that took root first.
  for plant in land.plants.first_items(3) {
    Console.print("{plant.position.x}, {plant.position.y}: {plant.height} mm, age {plant.age}")
  }
}
```

It prints:
```
Felled 62, and left 194
574, 47176: 15840 mm, age 55
28639, 56449: 14760 mm, age 52
49792, 74483: 17820 mm, age 51
```

The later examples go on from this one. Add each of them in turn to the end of `main`.

For a larger example, demo/main.stet grows four species along a stream, fells part of the wood, lays a road and lets a flood pass. It draws each stage in wood.svg. Build and run it in this folder with `stet build demo/main.stet -o tmp/demo && tmp/demo`.

## Calls
| Call | What it does |
|-|-|
| `Ground(columns, cell_size, cells)` | Makes a map from its cells, row by row. Each is `:forbidden`, or `:soil` with a wetness from 0 to 100. It fails if they don't make a rectangle. |
| `Landscape(ground, species)` | Makes a bare landscape. |
| `scatter(species, seed_count, edit rng)` | Drops seeds all over the map. Those on suitable ground take root. |
| `plant(species, position, edit rng)` | Plants one seedling and returns it, or fails with `:off_map`, `:forbidden`, `:too_dry` or `:too_wet`. |
| `advance(edit rng)` | Runs one season. |
| `clear(area)` | Removes the plants whose stems are in an area. The ground is left as it was, so the area can grow back. |
| `put_back(report)` | Puts the plants that a report records as cleared back where they stood. |
| `change_ground(area, change)` | Forbids the cells that an area touches, makes them soil, or shifts their wetness. |
| `ground` | The map as it is now. `ground.cell_at(point)` reads a cell. |
| `plants` | The living plants, each with its `id`, `species`, `position`, `height`, `crown_radius`, `age`, `light` and `stress`. |
| `count(species)` | The number of living plants of a species. |

`scatter`, `advance`, `clear`, `put_back` and `change_ground` return a Report. It lists the `seedlings` and the `deaths`, and has `seedling_count(species)` and `death_count(species)`. Each death has the plant and its cause, which is `:old_age`, `:drought`, `:drowning`, `:shade`, `:cleared` or `:uprooted`. The landscape remembers only the felled plants that are still away, so keep the reports if you want a history.

## Areas
An area includes its edge, may reach off the map, and is exact at any size.
- `Area.circle(center, radius)` holds everything within that radius of the center.
- `Area.rectangle(corner, opposite)` is given by any two opposite corners.
- `Area.path(points, radius)` holds everything within that radius of the straight lines between successive points. One point makes a circle, and none holds nothing.

## A season
1. **Seed.** Each plant on suitable soil that has half its species' full height drops seeds, in proportion to its light. Most land near it, and none beyond `seed_range`. Those on soil from `driest` to `wettest` take root.
2. **Growth.** Each plant on suitable soil gains height in proportion to its light, and its crown widens in step.
3. **Shade.** Where two crowns overlap, the shorter plant is shaded. If they're equally tall, each is shaded on half of the overlap. A crown stops three quarters of the light.
4. **Thinning.** A plant dies if it has reached its lifespan, spent more seasons in a row on the wrong soil than its `endurance`, or lost more of its light than its `shade_tolerance`. The first of those that applies is the cause.

So a tolerance below 75 needs a gap to grow in, 75 can wait under one layer of crowns, and 94 can wait under two. A species that dies out stays out, unless you scatter more.

## Putting felled plants back
```stet
felled = land.clear(Area.circle(Point { x: 25_000, y: 25_000 }, 20_000))
for _ in 0..3 { land.advance(edit rng) }

// That was the wrong place.
returned = land.put_back(felled).seedlings
Console.print("{returned.size} of {felled.deaths.size} are back")
```

This prints `66 of 66 are back`.

Each plant comes back as it was when it was felled, with its id, size, age and stress, however many seasons have passed. It takes its old place in `plants`. Whatever has grown up in the gap stays, and from the next season on they all shade each other as usual. If you put a clearing straight back, the landscape is just as it was.

Only deaths whose cause is `:cleared` count, and the report's seedlings are ignored. The new report has no deaths. Its `seedlings` are the plants that came back, in the order of `plants`, even though they're grown. These are left out, and the rest still come back:
- A plant whose cell is now forbidden. Hand the report back again once that's soil. One whose soil has only become too dry or too wet does come back, and is stressed there like any other.
- A plant that isn't away any more. Each felling can be undone once, so a second call does nothing, and a plant that came back and then died stays dead.
- An entry that isn't exactly as this landscape last felled that plant, such as one from an earlier felling or another landscape. It doesn't shut out the true entry.

Only what an entry says counts, so reports can be joined in any order, split or saved. A copy of a landscape can undo the fellings from before it was copied, whatever the original does.

## Changing the ground
```stet
// Lay a road that's 4 m wide, with a bend in it.
bends: List<Point> = [
  Point { x: 0, y: 10_000 },
  Point { x: 30_000, y: 20_000 },
  Point { x: 90_000, y: 20_000 },
]
uprooted = land.change_ground(Area.path(bends, 2_000), :forbid).deaths
Console.print("The road uprooted {uprooted.size}, and left {land.count(0)}")

// Flood a hollow for two seasons, which birch can just endure.
hollow = Area.circle(Point { x: 25_000, y: 75_000 }, 10_000)
land.change_ground(hollow, :shift(50))
for _ in 0..2 { land.advance(edit rng) }
land.change_ground(hollow, :shift(-50))
land.advance(edit rng)
Console.print("{land.count(0)} are standing after the flood")
```

This prints `The road uprooted 160, and left 121`, and then `120 are standing after the flood`.

| Change | What it does to a cell |
|-|-|
| `:forbid` | Forbids it. A plant whose stem is on it dies in that call, as `:uprooted`. |
| `:soil(wetness)` | Makes it soil of that wetness, even if it was forbidden. |
| `:shift(amount)` | Adds from -100 to 100 to its wetness, stopping at 0 and 100. A forbidden cell stays forbidden. |

The change applies to each cell that the area touches, whole and just once. For this, a cell is the square from its first millimeter to its last, edges included. So a road is only as fine as the map's cells, and on the first example's 50 m cells this one takes half of the map. The map shows the change at once, and all later planting and seed go by it. Every plant that isn't uprooted is left as it was.

A shift that stopped at 0 or 100 isn't undone by the opposite shift. To put a flood back exactly, keep the earlier `land.ground` and set each cell from it, as the demonstration does.

**The wrong soil.** A species' `endurance` is the number of seasons in a row that a standing plant can survive outside its range of wetness. It's 0 if it isn't given, and it never lets anything take root there.
- In a season on the wrong soil, a plant drops no seed and doesn't grow, and its `stress` rises by one. It still ages, casts shade and is shaded. Dry seasons and wet ones add up.
- It dies at the end of the season in which its stress passes its endurance. The cause is `:drought` if its soil is too dry then, and `:drowning` if it's too wet.
- A season on suitable soil sets its stress to 0, and it seeds and grows in that season as usual.

## Limits
### Sizes
- A map can be 500 km on a side.
- A height or a crown's radius can be 1 km.

### Where the model is rough
- **Stems have no width,** so a seedling can stand right beside a trunk.
- **A crowd of equals can die out altogether,** even under open sky, since each is shaded by half of every other. Two equals on one spot get 62% of the light each, three get 25%, seven get 1% and eight get none.
- **Shade counts the same wherever on a crown it falls.** The shade from several neighbors is added up and spread evenly, even if they all hang over the same side. So where one neighbor leaves a plant 87% of its light, ten in that same place leave it 12%.
- **A seedling casts shade even in the season that shade kills it,** so a species that can't live under a tree can still thin the tolerant saplings there.
- **Growth is rounded up to a whole millimeter,** which hides shade from the slowest growers.

### Saving
A landscape can't be saved, or rebuilt from a report. To get one again, repeat its calls with the same random numbers.

### What panics
- A number outside its type's range panics, as does a `driest` above `wettest`. So check outside data first, as with `Percent.of(n)`.
- `plant` and `scatter` panic on a species that isn't in the list, but the counts just give 0 for one.

### Memory
- A season of 1.2 million plants takes about 800 MB.
- Every seed that takes root is kept until the end of its season. So `seeds_per_season` should count only those that would sprout, and not the thousands that a real tree drops.
- Scattered seed takes memory during its call even if it's lost, so scatter in batches on a map with little soil.
- A felled plant takes memory until it's put back, but doesn't slow a season.

### Time
These times are rough, and are for an optimized build. The changes to the ground are on a map of 2,000 by 2,000 cells.

| Job | Plants | Time |
|-|-|-|
| A season, in bench/main.stet | 110,000 | 0.25 s |
| The same | 1.2 million | 3 s |
| Changing the ground along a path of 500 points, a few cells wide, that winds across once | 100,000 | 0.01 s |
| The same, if it crosses the map at every point | 100,000 | under 0.2 s |
| Forbidding 10,000 cells one at a time | 100,000 | 0.1 s |
| The same, if they're forbidden already | 100,000 | 0.01 s |
| Clearing a path of 20,000 points that winds across once | 1 million | 0.1 s |
| The same, if it crosses the map at every point | 1 million | up to 1.6 s |
| Putting back 20,000 plants | 100,000 | 0.02 s |

Some jobs take longer than that suggests:
- **Crowds.** Crowding the plants can make a season a few times slower. A ring of kilometer-wide crowns around a heap of tiny ones can be far slower than that.
- **Long or wide paths.** The time to change the ground grows with the path's length and width in cells. So 500 crossings of a long, thin map, or a path that's 1,000 cells wide, can take seconds.
- **Coarse maps.** Among 100,000 plants, each call that uproots something takes about 0.15 ms to close the gap in `plants`. So if nearly every cell has a plant, forbidding 10,000 cells one at a time takes about 1.5 s.
- **Many small calls.** Each `clear` and each `put_back` goes through all the living plants, however little it changes. So join the `deaths` of many small reports into one before you put them back.

## What's proved
The compiler proves that these rules hold for every call that returns, on a landscape of any size.
- **Counts.** After any call, each species' count is its previous count, plus its seedlings, minus its deaths.
- **Deaths.** After any call, every plant is either still in its place or listed among the deaths. A plant dies in a season if one of these holds, and only then. The first that holds is the recorded cause.
  - Old age: it has reached its lifespan.
  - Drought or drowning: it has more stress than its endurance. Its soil is too dry or too wet, as the cause says.
  - Shade: it has lost more light than it tolerates.
- **Ground.** No plant stands off the map or on a forbidden cell. None takes root on soil that's too dry or too wet for it, though one may be put back there. Until the ground is first changed, no plant stands on such soil or has any stress. Only `change_ground` changes the map, and no call changes the species. `Ground` and `plant` refuse only what they should, and give the true reason.
- **Changing the ground.** Each cell that has any point in common with the area is changed by the rule, just once, and no other cell is. It removes just the plants on forbidden cells, records them as uprooted, and leaves the others as they were. No plant is left standing in an area that it has forbidden.
- **Stress.** It starts at 0, rises by one in each season on the wrong soil, and returns to 0 in a season on suitable soil. Nothing else changes it, though a plant that's put back has the stress that it was felled with. No living plant has more than its endurance.
- **Light.** After `advance`, a plant has lost light if, and only if, its crown overlaps that of another that's at least as tall. The season's seedlings and its dead count too, at their sizes after growth. The shorter of two bears all of their overlap, and equals bear half each. A plant's light is exactly what that much cover lets through, and more cover never gives more light. Read it from `plants` or `deaths`, since a season's `seedlings` are listed before they're shaded, with 100. The area of an overlap is only tested, unless one crown is wholly inside the other.
- **Growth.** A season makes each plant one season older. It grows one on suitable soil by exactly what its light and vigor allow, and one on the wrong soil not at all. None shrinks or outgrows its species, and each has a lifespan in the last third of its species'.
- **Seed.** Each of a season's seedlings has a parent of its species, on suitable soil, tall enough to seed and within range. `scatter` drops as many seeds as you ask for, all on the map. Every seed that lands on suitable ground takes root. That plants drop any seed at all, how much, and how it's spread are only tested.
- **Ids.** A landscape never gives an id twice, even after its plant has died, and no two living plants share one. A plant that's put back keeps its own id.
- **Clearing.** It removes just the plants whose stems are in the circle, the rectangle or the path, records them as cleared, and leaves the others as they were.
- **Undoing a clearing.** Clearing any area and putting it straight back leaves the whole landscape as it was (proved.stet). That proof leaves out the hash tables inside Maps, which no code can see. It counts two Maps as identical if they have the same entries in the same order.
- **Putting back.** At any time, putting back changes no living plant and no cell. A plant comes back if, and only if, it's still away, the report records it as cleared exactly as this landscape last felled it, and its cell is soil. Those plants are the new report's seedlings, and they and `plants` are in order of id.
- **Once for each felling.** A plant is away from when it's cleared until it's put back, and no other call changes that. One that has died in any other way never stands again.

## What's only tested
These are tried on some inputs, and aren't proved.
- **Overlap.** The area where two crowns cross agrees with a sum of thin strips, for radii from 1 mm to 1 km (crown.tests).
- **Chance.** A plant drops the right number of seeds (seed.tests), and vigor and lifespan vary over the whole of their ranges (plant.tests).
- **Spread.** Seed is thrown over the whole of its range, for ranges up to 500 km, and `scatter` covers maps of many shapes evenly (tests/spread.tests).
- **Repeating a wood.** The same calls and random numbers give the same landscape, and three woods still grow just as they were recorded (tests/recorded_woods.tests). The compiler checks that the calls can't read the clock or the system's random numbers.
- **After an undo.** A wood that's cleared and put straight back goes on to grow the same, and a landscape and its copy can each undo the same felling (tests/putting_back.tests).
- **Calls return.** Overflow, indexes and the ranges of numbers are checked at run time, and panic. tests/limits.tests tries species, maps and paths at the ends of their ranges, and test/large_wood.stet runs over a million plants.
- **Speed.** Each of these is timed against other work on the same machine.
  - A season among crowded plants takes at most six times as long as in an open wood, for about 60 landscapes of 100,000 plants (test/crowds.stet).
  - Changing the ground along a path of 500 points takes at most three seasons, for four shapes of path (test/changing_ground_along_paths.stet).
  - Forbidding 10,000 cells one at a time among 100,000 plants takes at most five seasons, on maps where up to a quarter of the cells have a plant. If they're forbidden already, it takes at most twice as long as making soil (test/many_edits.stet).
  - Clearing a path of 20,000 points among a million plants takes no longer than a season, for four shapes and three widths, or three seasons if it retraces the map's diagonal at every point (test/clearing_along_paths.stet).
  - Putting back 20,000 plants in a wood of 100,000 takes less than a season, and seasons take less than twice as long with a million plants away (test/putting_back.stet).

tests/model.tests also runs random landscapes against a plain model of the rules.

## Working on the package
`stet prove --thorough` proves the claims, and `stet test --thorough --scripts` runs the tests and the timings. NOTES.md lists the rules that a change has to keep.

| Files | What they hold |
|-|-|
| thicket.stet | It lists the names that a user can import. |
| landscape.stet, terms.stet | The first has the public calls and their claims, and the second defines the terms of those claims. |
| season.stet, seed.stet, light.stet, canopy.stet, crown.stet | These seed, shade and thin the plants in a season. |
| removal.stet, stems.stet, away.stet | These fell and uproot plants, find them by place, and keep the felled ones. |
| species.stet, plant.stet, id_order.stet, ground.stet, report.stet | These define a species, a plant's life, the order of plants, the map and a report. |
| area.stet, piece.stet, stretch.stet, rectangle.stet, geometry.stet | These define the shapes, each in terms of those after it. |
| proofs/, proved.stet | The folder has each module's lemmas, and the file has the rule about two calls in a row. |
| tests/, test/ | The first has tests of the public calls by topic, and the second has scripts that run large woods. A module's own tests are beside it. |
