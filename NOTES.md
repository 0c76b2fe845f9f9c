# Notes

## Rules that must always hold
1. Each species' count equals its previous count, plus its seedlings, minus its deaths.
2. No plant disappears without a recorded death, and the recorded cause is the true one.
3. No plant ever stands off the map or on forbidden ground, and nothing takes root on soil that's too dry or too wet for it, whatever its endurance.
4. Where crowns overlap, only the shorter plant loses light, and equals share the loss.
5. The same species, ground, calls and random numbers give the same landscape.
6. A landscape never gives two plants the same id, even after one has died, and no plant stands twice.
7. Seed can land anywhere within its species' range, and no farther. Scattered seed can land anywhere on the map.
8. No plant survives more seasons in a row on the wrong soil than its species' endurance. In such a season it drops no seed and doesn't grow.
9. What an area holds and which cells it touches are exact, at every size that coordinates allow.
10. Clearing an area removes the plants that stand in it, and touches no others.
11. Only `change_ground` changes the map. It changes each cell that its area touches, whole and just once, and no other. It uproots the plants whose stems are on newly forbidden cells, and leaves every other plant as it was.
12. A felled plant can be put back whenever its cell is soil, even the wrong soil, since that isn't taking root. It comes back only as this landscape last felled it, at most once for each felling, with its own id and in its old place in the order. No living plant and no cell changes, so putting a clearing straight back leaves the landscape as it was, and it then grows the same. A plant that has died in any other way never returns.
13. A season's time grows about in step with the number of living plants, however they're crowded. Plants that are away don't slow it, and those that died in other ways cost nothing.
14. Edits are quick, measured against a season of the same wood:
    - Among 100,000 plants on four million cells, changing the ground along a path of 500 points, a few cells wide, takes about a season or less.
    - Among 100,000 plants, forbidding 10,000 cells one at a time takes no longer than five seasons, unless the map is so coarse that nearly every cell has a plant. Cells that are forbidden already are about as quick as making soil.
    - Among 100,000 plants, putting back 20,000 takes less than a season.
    - Among a million plants, clearing a path of 20,000 points takes no longer than a season.

## Other rules
- Each plant draws a vigor from 75% to 100% when it takes root. That scales its growth and its full height.
- A seedling has age 0, and one season's growth in full light.
- A plant seeds and grows on the light that it got the season before, so it answers a new gap a season late. One that was just planted or scattered counts as having had full light.
- Shade isn't part of the ground: a seed takes root in deep shade, and is recorded as dying of it in the same season.
- A seed that lands off the map or on unsuitable ground is lost, and counts as neither a seedling nor a death.
- Only the stem needs suitable ground. A crown may hang over forbidden ground or the map's edge.
- Light is a whole percentage, rounded down, so any shade at all costs at least 1%.
- An overlap is rounded up to the area of a crown of 1 mm radius. So a crown that small counts as wholly covered by any that overlaps it.
- An area can touch a cell between whole millimeters, as a slanting path of radius 0 may. One that only passes between a cell's last millimeter and the next cell's first touches neither.
- If a plant is put back and felled again before a season has passed, either report brings it back, once.
