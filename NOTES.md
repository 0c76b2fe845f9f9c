# Notes

## Open questions about the spec
- **Does rule 21 cover a map so coarse that nearly every cell has a plant?** A call that uproots one has to close the gap in `plants`, so 10,000 such calls take five to seven seasons, or more if the seasons are quick ones. Doing better means that `plants` can't be a plain list in order, which would change every caller.

## Rules that must always hold
1. Each species' count equals its previous count, plus its seedlings, minus its deaths.
2. No plant disappears without a recorded death, and the recorded cause is the true one.
3. No plant ever stands off the map or on forbidden ground, and nothing takes root on soil that's too dry or too wet for it, whatever its endurance.
4. Where crowns overlap, only the shorter plant loses light, and equals share the loss.
5. Clearing an area removes the plants that stand in it, and touches no others.
6. The same species, ground, calls and random numbers give the same landscape.
7. A landscape never gives two plants the same id, even after one has died. A plant that's put back keeps its own id, and never stands twice.
8. Seed can land anywhere within its species' range, and no farther. Scattered seed can land anywhere on the map.
9. A season's time grows about in step with the number of plants, however they're crowded.
10. No plant survives more seasons in a row on the wrong soil than its species' endurance. In such a season it drops no seed and doesn't grow.
11. Only `change_ground` changes the map. It changes each cell that its area touches, whole and just once, and no other.
12. Changing the ground uproots the plants whose stems are on newly forbidden cells, and leaves every other plant as it was.
13. What an area holds and which cells it touches are exact, at every size that coordinates allow.
14. A wood whose ground is never changed grows just as it did before the ground could be changed, from the same random numbers, and as quickly.
15. Changing the ground along a path of 500 points, a few cells wide, across four million cells with 100,000 plants, takes about as long as a season, or less.
16. Clearing an area and putting it straight back leaves the landscape as it was, and it then grows the same from the same random numbers.
17. Putting plants back changes no living plant and no cell. A plant comes back only as this landscape last felled it, at most once for each felling, and in its old place in the order. One that has died in any other way never returns.
18. Putting back 20,000 plants in a wood of 100,000 takes less time than a season.
19. A felled plant can always come back while its cell is soil, whatever has happened since. That isn't taking root, so the soil may be wrong for it.
20. Plants that are away don't slow a season, and those that died in other ways cost nothing.
21. Among 100,000 plants, forbidding 10,000 cells one at a time takes no longer than five seasons. Cells that are forbidden already are about as quick as making soil.
22. Among a million plants, clearing a path of 20,000 points takes no longer than a season.

## Other rules
- Each plant draws a vigor from 75% to 100% when it takes root. That scales its growth and its full height.
- Each plant draws its own lifespan, from the last third of its species'.
- A seedling has age 0, and one season's growth in full light.
- A plant seeds and grows on the light that it got the season before, so it answers a new gap a season late. One that was just planted or scattered counts as having had full light.
- A plant still casts shade in the season that it dies.
- Where causes of death meet, old age comes first, then drought or drowning, then shade.
- Only a season changes a plant's stress. Soil that's spoiled and mended between two seasons does no harm, and mending it doesn't reset the stress until a season has passed on it.
- Shade isn't part of the ground: a seed takes root in deep shade, and is recorded as dying of it in the same season.
- An area can touch a cell between whole millimeters, as a slanting path of radius 0 may. One that only passes between a cell's last millimeter and the next cell's first touches neither.
- Light is a whole percentage, rounded down, so any shade at all costs at least 1%. Growth is rounded up to a whole millimeter.
- An overlap is rounded up to the area of a crown of 1 mm radius. So a crown that small counts as wholly covered by any that overlaps it.
- Only the stem needs suitable ground. A crown may hang over forbidden ground or the map's edge.
- A seed that lands off the map or on unsuitable ground is lost, and counts as neither a seedling nor a death.
- An entry counts by what it says, and not by which report it's in. So if a plant is put back and felled again before a season has passed, either report brings it back, once.
