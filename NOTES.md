# Notes

## Open questions about the spec
- **How much light does a crown take?** The spec doesn't say. Every crown stops three quarters of the light that reaches it. If crowns were opaque, nothing could live under one, and shade tolerance would mean little.
- **What do equals share?** The overlap. Each of two plants of exactly the same height counts half of it as shaded, where a shorter plant would count all of it.
- **Should a crowd of equals be able to die out under open sky?** Today it can, since each is shaded by half of every other. Two equals on one spot get 62% of the light each, three get 25% and nine get none, so 10,000 birch seedlings in a 2 m bed all die in one season. Breaking ties by lot would leave a winner, but the spec says that equals share. Averaging over the orders in which they could stand would give three 43% and nine 14%.
- **Should it matter where on a crown the shade falls?** Today it doesn't. The shade from several neighbors is added up and spread evenly, even if they all hang over the same side. So where one neighbor leaves a plant 87% of its light, ten in that same place leave it 12%, though five sixths of its crown is open to the sky. Working out the light on each part of a crown would let more plants live at the edge of a clump, and would be slower.
- **What is unsuitable ground?** Soil that's outside the species' range of wetness. Shade isn't part of the ground: a seed takes root in deep shade, and is recorded as dying of it in the same season.
- **Does cleared ground stay clear?** No. Clearing only removes plants, since the spec wants the area to grow back. Ground that has to stay bare is forbidden on the map.

## Rules that must always hold
1. Each species' count equals its previous count, plus its seedlings, minus its deaths.
2. No plant disappears without a recorded death, and the recorded cause is the true one.
3. Nothing takes root off the map, on forbidden ground, or on soil that's too dry or too wet for it.
4. Where crowns overlap, only the shorter plant loses light, and equals share the loss.
5. Clearing an area removes the plants that stand in it, and touches no others.
6. The same species, ground, calls and random numbers give the same landscape.
7. A landscape never gives two plants the same id, even after one has died.
8. Seed can land anywhere within its species' range, and no farther. Scattered seed can land anywhere on the map.
9. A season's time grows about in step with the number of plants, however they're crowded.

## Other rules
- Each plant draws a vigor from 75% to 100% when it takes root. That scales its growth and its full height.
- Each plant draws its own lifespan, from the last third of its species'.
- A seedling has age 0, and one season's growth in full light.
- A plant seeds and grows on the light that it got the season before, so it answers a new gap a season late. One that was just planted or scattered counts as having had full light.
- A plant still casts shade in the season that it dies.
- A plant that's both too old and too shaded dies of old age.
- Light is a whole percentage, rounded down, so any shade at all costs at least 1%. Growth is rounded up to a whole millimeter.
- An overlap is rounded up to the area of a crown of 1 mm radius. So a crown that small counts as wholly covered by any that overlaps it.
- Only the stem needs suitable ground. A crown may hang over forbidden ground or the map's edge.
- A seed that lands off the map or on unsuitable ground is lost, and counts as neither a seedling nor a death.
