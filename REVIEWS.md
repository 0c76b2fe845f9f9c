# Reviews

## 2027-01-08, at d6a1c0c
One bug, which is about time. I found no wrong answer and no panic, apart from the known gaps that are listed for the owner.

### What I tried
All of it was through a separate program that added the package with `stet add`.
- 1,500 random landscapes and 57,000 calls, against a new model with exact geometry. Cells ran from 1 mm to 50 km, and areas went through stems, cell edges and the farthest coordinates. Every report, plant and cell agreed, including 13,000 plants that were put back late, twice or from joined reports.
- Putting back onto forbidden and flooded ground, from an old report, and from a copy's report.
- Putting back 20,000 of 100,000 in sparse and crowded woods (2 ms, against 70 for a season), and 400,000 of two million (0.13 s, against 2.2).
- Seasons in heaps and rings of up to 200,000 plants, long paths on thin maps, and changes made one cell or one plant at a time.

### Bug: forbidding cells one at a time takes minutes
- **Input.** Make a map of 2,000 by 2,000 cells of 750 mm, whose first 100 rows are a forbidden lake and the rest soil of 50. Scatter 105,000 seeds, which gives about 100,000 plants. Keep `land.ground`, and flood a circle with `:shift(70)`. Then undo that as README.md advises, by setting each cell from the earlier map: call `change_ground(Area.circle(corner, 0), …)` with `:soil(wetness)` for soil and `:forbid` for the lake.
- **Right answer.** A few seconds. The 200,000 calls on the lake change no cell and uproot nothing. README.md says that a change's time grows with its size in cells, and gives no cost per call for it, as it does for `put_back`.
- **What it did.** It took 225 s, and left the plants as they should be. If the caller skips the lake, as the demonstration does, the other 3.8 million calls take 2.9 s.
- Drawing a new lake or town from a mask meets the same cost, and there the cells can't be skipped. In a wood of that size, a block of 10,000 cells took 13.5 s to forbid one by one, and 0.007 s to make soil one by one.

### For the owner to decide
README.md or NOTES.md already names the first five. In the first four, the map and the species are those of the cases in "Put felled plants back", and there's one plant, at (15000, 15000).
1. **Should an old report bring back the dead?** With a lifespan of 12, fell the plant at age 5, put it back, and let it die of old age. The same report brings it back at age 5, and it dies of old age again, so one id has two natural deaths. One that drowned comes back without its stress, and lasts its whole endurance again on the same flooded cell. An undo button that's pressed twice could do this.
2. **Should the later felling win?** Fell it at age 5, put it back, and fell it at age 15. Join the two reports, oldest first. It comes back at age 5 and 5,580 mm, and not at 15 and 14,880 mm. The newer report then does nothing, and nothing warns of it. README.md advises joining reports.
3. **Should a copy's report be refused?** Copy the bare landscape, plant one in the copy at (5000, 5000) and one in the original, and fell both. Given the copy's report, the original takes the stranger as id 0. Its own report then brings nothing back. So the user's model of tree 0 is attached to another tree, against rule 7, and the real one is shut out too.
4. **Is it right what comes back to changed ground?** On a cell that's been forbidden, the plant is left out, and the only sign is a shorter list of seedlings. On one that's been made 100, it's reported as a seedling, and drowns in the next season. SPEC.md says that nothing takes root on unsuitable ground.
5. **Does rule 15 cover thin maps?** A path of 500 points and a radius of two cells, going from end to end each time, took 0.4 s on 40,000 by 100 cells and 2.1 s on 400,000 by 10. Those are 2.5 and 25 seasons. On 2,000 by 2,000 it took a third of a season.
6. **Does rule 9 cover every crowd?** Put half of the plants, with crowns of 1 mm radius, in a square of 300 mm. Put the rest, as tall and with crowns of 1 km radius, on a circle of radius 1,000,304 mm around its center. A season took 0.8 s for 25,000 plants, 2.8 s for 50,000, 6.6 s for 100,000 and 3.5 s for 200,000, where README.md says that crowding is "a few times slower". With crowns of 10 m, 100,000 took 0.17 s. No real wood is like this, so I don't count it as a bug.

## 2027-01-08, second review, at 7844997
I found no new bug. The code hasn't changed since the review above, so its bug and its six questions are still open.

### What I tried
I looked at what that review didn't, mostly through a separate program that added the package with `stet add`.
- **Light.** 153,000 readings in 600 random woods, with many ties and crowns of 1 mm to 1 km, against a comparison of every pair by another formula. All agreed, given the rounding in NOTES.md.
- **Seed.** 200,000 seeds each at ranges of 2 mm, 1 m and 250 km reached the whole range and no farther, and the longer two fell evenly all around. Of two identical species, the first in the list won 98 runs of 200.
- **Changes that shouldn't matter.** A wood grew the same when it was moved 497 km along both axes. So did 100 woods after a shift and its opposite, an empty path, and two overlapping clearings that were put back.
- **Long runs.** A wood kept its numbers and its speed for 30,000 seasons, in 13 MB. After 300 seasons, another had plants in every decade of age, and was about as thick at its edges as in its middle.
- **Crowds that grow.** In 400 random woods of up to 30 species and 60,000 scattered seeds, with a clearing, a flood and a putting back, nothing panicked. The slowest season took twice as long per plant as was usual.
- **Other callers.** 30 woods came out the same in native code, JavaScript and WebAssembly. A report still put its plants back after a trip through JSON. The compiler refused six attempts to edit a landscape from outside. `stet release` passes, and the demonstration draws the same well-formed picture twice.

### For the owner to decide
The first four follow from rules or costs that README.md or NOTES.md gives. Lengths are in millimeters.
1. **Should a seedling that can't live in the shade kill the saplings that can?** Stand 64 saplings (growth 100, full height 10,000, crown radius 2,000, tolerance 80) a meter apart, on 8 m by 8 m of soil under one tree with a crown radius of 10,000. All live through 50 seasons. Now add a fern in the open, 12.5 m from the trunk (growth and full height 1,500, crown radius 500, tolerance 30, 20 seeds, range 15,000), and forbid the ground between. No fern ever survives a season under the tree, yet 19 saplings die, in each of three runs. Three rules meet here: seed takes root in deep shade, a seedling has a season's growth in full light, and a plant casts shade in the season that it dies. So a sun-lover thins a forest floor that it could never grow on.
2. **Should clearing a long path be as quick as forbidding it?** Scatter a million plants on 5 km by 5 km, in 2,000 by 2,000 cells, and take a winding path of radius 2,000 across it. With 20,000 points, `clear` took 58 s, and with 50,000, as a day's GPS track has, it took 141 s. Forbidding either path took 0.06 s, and a season 1.2 s. I don't count it as a bug, since README.md says that clearing compares each plant with each stretch, and no ticket asks for more than 500 points.
3. **Should lost seed cost memory?** On 1,000 by 1,000 cells of 10 m, forbid all but one row, as for a tree of riverbanks. Scattering 100 million seeds gave 100,000 plants, and used 2.3 GB. The same seeds in 100 calls used 35 MB. README.md warns only that each seed that takes root is kept.
4. **Is a millimeter fine enough for small plants?** With a growth of 1, a plant in 1% light was as tall after 100 seasons as one in full sun, at 101. With a growth of 3, it was 105 against 303, where 1% of the growth would give about 6. Light was up to 5 points from the exact figure for crowns of radius 10 to 99, and up to 87 for smaller ones. That matters for moss, or for a season of a week.
5. **Should a wood outlast the program that grew it?** A caller can save a report and its plants as JSON, but not a Landscape, and no call makes one from saved plants. Felling all 543 plants of a wood and handing that report to a new landscape, with the same ground and species, brought back none, with no warning. The only way is to repeat every call from the same seed. SPEC.md doesn't ask for more, and README.md doesn't mention it.
