# thicket
A package that populates a landscape by seeding, shading and thinning individual plants.
