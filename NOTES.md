# Notes

## Open questions about the spec
- **How much light does a crown take?** The spec doesn't say. Every crown stops three quarters of the light that reaches it. If crowns were opaque, nothing could live under one, and shade tolerance would mean little.
- **What do equals share?** The overlap. Each of two plants of exactly the same height counts half of it as shaded, where a shorter plant would count all of it.
- **What is unsuitable ground?** Soil that's outside the species' range of wetness. Shade isn't part of the ground: a seed takes root in deep shade, and is recorded as dying of it in the same season.
- **Does cleared ground stay clear?** No. Clearing only removes plants, since the spec wants the area to grow back. Ground that has to stay bare is forbidden on the map.

## Rules that must always hold
1. Each species' count equals its previous count, plus its seedlings, minus its deaths.
2. No plant disappears without a recorded death, and the recorded cause is the true one.
3. Nothing takes root off the map, on forbidden ground, or on soil that's too dry or too wet for it.
4. Where crowns overlap, only the shorter plant loses light, and equals share the loss.
5. Clearing an area removes the plants that stand in it, and touches no others.
6. The same species, ground, calls and random numbers give the same landscape.
