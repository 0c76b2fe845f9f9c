# Notes

## Open questions about the spec
- **How much light does a crown take?** The spec doesn't say. Every crown stops three quarters of the light that reaches it. If crowns were opaque, nothing could live under one, and shade tolerance would mean little.
- **What do equals share?** The overlap. Each of two plants of exactly the same height counts half of it as shaded, where a shorter plant would count all of it.
- **What is unsuitable ground?** Soil that's outside the species' range of wetness. Shade isn't part of the ground: a seed takes root in deep shade, and is recorded as dying of it in the same season.
- **Does cleared ground stay clear?** No. Clearing only removes plants, since the spec wants the area to grow back. Ground that has to stay bare is forbidden on the map.

## Rules that must always hold
1. Each species' count equals its previous count, plus its seedlings, minus its deaths.
2. No plant disappears without a recorded death, and the recorded cause is the true one.
3. Nothing takes root off the map, on forbidden ground, or on soil that's too dry or too wet for it.
4. Where crowns overlap, only the shorter plant loses light, and equals share the loss.
5. Clearing an area removes the plants that stand in it, and touches no others.
6. The same species, ground, calls and random numbers give the same landscape.
7. A landscape never gives two plants the same id, even after one has died.
8. Seed can land anywhere within its species' range, and no farther. Scattered seed can land anywhere on the map.

## Other rules
- Each plant draws a vigor from 75% to 100% when it takes root. That scales its growth and its full height.
- Each plant draws its own lifespan, from the last third of its species'.
- A seedling has age 0, and one season's growth in full light.
- A plant seeds and grows on the light that it got the season before, so it answers a new gap a season late. One that was just planted or scattered counts as having had full light.
- A plant still casts shade in the season that it dies.
- A plant that's both too old and too shaded dies of old age.
- Light is a whole percentage, rounded down, so any shade at all costs at least 1%. Growth is rounded up to a whole millimeter.
- The shade from several neighbors is added up and spread evenly over a crown, even if they all hang over the same side of it.
- Only the stem needs suitable ground. A crown may hang over forbidden ground or the map's edge.
- A seed that lands off the map or on unsuitable ground is lost, and counts as neither a seedling nor a death.
