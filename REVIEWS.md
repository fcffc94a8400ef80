# Reviews

## 2027-01-08, at 86999db

**No bug found.**

### What I tried
- About 4,600 generated grounds, tubes, balls and rings, with seams, holes, odd spellings of numbers, and repeated, reversed or flat triangles. At every budget, their borders, material boundaries and texture seams were the original's. Whole, cut and damaged files, with and without `--two-sided`, gave the backs, counts, warnings and suggested budgets that a separate checker expected.
- Twenty-one models of 100,000 to a million triangles: strips, pleats, noise, columns, large fans, coordinates near 64 bits, and one with textures and normals. All came back exactly, and the slowest packed in 25 seconds.
- Odd OBJ lines, names that aren't UTF-8 or look like options, and normals of 31 and 32 characters.
- Links, named and slow pipes, a failing write, four exports to one file, an input replaced during an export, and a file given twice.

### For the owner to decide
NOTES.md or README.md allows each of these, but each could hurt a user. All exit with 0 and no warning.

1. **Should a rock that isn't a solid by itself keep some volume?** One with an open base can become flat ground at its smallest budget. A dome 1,000 high, of 608 triangles, has height 0 at `--budget 30`, and 891 at 32. This spire goes flat at `--budget 2` (`;` is a line break): `v 0 0 0; v 100 0 0; v 100 100 0; v 0 100 0; v 50 50 500; f 1 2 5; f 2 3 5; f 3 4 5; f 4 1 5`. A low, closed pyramid goes flat too, once one of its vertices is shared with a leaf or with another solid.
2. **Is the outline of a sheet that was doubled by hand an open border?** Today it isn't. If its back is cut into other triangles than its front, it loses corners. This leaf has only four of its six at `--budget 4`: `v 0 0 0; v 20 10 0; v 20 30 0; v 0 40 0; v -20 30 0; v -20 10 0; f 1 2 3; f 1 3 4; f 1 4 5; f 1 5 6; f 6 5 4; f 6 4 3; f 6 3 2; f 6 2 1`. If the back is an exact copy, the outline stays, but nothing is simplified: a banner that goes from 128 triangles down to 30 stays at 256 once it's doubled.
3. **May thin walls pass through each other at middling budgets?** README.md put this at "the very coarsest levels". A bowl of radius 1,000, with a wall 20 thick and 576 triangles, passes through itself at `--budget 300`, 200, 100 and 50.
4. **Should `export` refuse to write over any pmesh file?** It doesn't recognize its input through a pipe. `cat rock.pmesh | pmesh export - rock.pmesh -b 60` replaces the packed file with an OBJ of 60 triangles, and so does `<> rock.pmesh`. After `pmesh export rock.pmesh - >> rock.pmesh`, the file is refused for its extra bytes. An OBJ can be lost in the same way, by `pmesh pack rock.obj - | pmesh export - rock.obj -b 60`.
5. **Should `pack` warn of an OBJ whose last line has no line break?** It may have been cut. Without its last two bytes, examples/rock.obj is packed with `f 218 98 16` in place of `f 218 98 168`.

## 2027-01-08, at f18bc72

**Two bugs found.** In the inputs, `;` is a line break.

### Bugs
1. **A number such as `-1.#IND00` is packed as a different, valid number.** That, `1.#QNAN0` and `1.#INF00` are how older Windows tools print a value that isn't a finite number.
   - Input: `v 0 0 0; v 9 0 0; v 0 9 0; vt 0 0; vt 1 0; vt 1.#QNAN0 0.75; f 1/1 2/2 3/3`, packed and then exported whole.
   - Right answer: `pack` refuses line 6 with exit 1, as it does for `vt -nan(ind) 0.75`. NOTES.md says that a number which isn't a decimal is refused, and rule 7 that a corner gets back exactly what it was given.
   - What it did: exit 0, with no warning. The export has `vt 1.`, so the first number is made up and the 0.75 is lost.
   - Likewise, `vt -1.#IND00 -1.#IND00` comes back as `vt -1.`, and `vn 0 0 -1.#IND00` as `vn 0 0 -1.`. A position is changed too: `v 0 9 1.#INF00` comes back as `v 0 9 1`.
2. **A thin wall loses its corners while its flat faces still have vertices to spare.** No rule that must always hold is broken, only the line in NOTES.md that says "walls keep their corners".
   - Input: this box of 2,000 × 1,000 × 20, with one cut across its middle, exported at `--budget 18` and `--budget 12`: `v 0 0 0; v 0 1000 0; v 0 1000 20; v 0 0 20; v 2000 0 0; v 2000 1000 0; v 2000 1000 20; v 2000 0 20; v 1000 0 20; v 1000 0 0; v 1000 1000 20; v 1000 1000 0; f 4 3 2; f 4 2 1; f 5 6 7; f 5 7 8; f 10 9 4; f 10 4 1; f 5 8 9; f 5 9 10; f 2 3 11; f 2 11 12; f 12 11 7; f 12 7 6; f 2 12 10; f 2 10 1; f 12 6 5; f 12 5 10; f 4 9 11; f 4 11 3; f 9 8 7; f 9 7 11`.
   - Right answer: all eight corners at both budgets. The four middle vertices can be collapsed with no dent, which leaves the exact box in 12 triangles. That's what happens when the wall is 100 thick.
   - What it did: the very first collapse removes the corner `0 0 0`. At 12, four corners and a third of the volume are gone, and the middle vertices are all still there.
   - A long wall does it too. One of 100,000 × 3,000 × 300, in cells of 1,000 (1,612 triangles), has four of its corners at `--budget 100`, and one at 50.

### For the owner to decide
NOTES.md allows both, and both exit with 0 and no warning.

1. **May a triangle that came with no area in the texture end up mirrored there?** It's exempt today, so a model with no mirrored triangle can export one. At `--budget 4`, this square has a triangle that covers a quarter of it and shows the picture backwards: `v 0 0 0; v 100 0 0; v 100 100 0; v 0 100 0; v 10 40 0; v 90 30 0; vt 0 0; vt 1 0; vt 1 1; vt 0 1; vt 0.75 0.5; vt 0.75 0.5; f 1/1 2/2 5/5; f 2/2 6/6 5/5; f 2/2 3/3 6/6; f 3/3 4/4 6/6; f 4/4 5/5 6/6; f 4/4 1/1 5/5`. It happened at some budget in 26 of 300 grids that had two neighbors with one texture coordinate.
2. **Should unused vertices be in the coarse model?** A full export has to keep them, but today every client gets them all. With a million unused vertices after examples/rock.obj, as when one rock's faces are cut out of a scene, level 0 takes 4 MB in place of 585 bytes, and the export of 50 triangles has 1,000,027 vertices.

### What else I tried, and found sound
- 3,000 generated columns, rods, grounds and boxes, read by a decoder written from FORMAT.md. All came back exactly. No allowed collapse was left in any coarse model, and at every step each moved corner had the texture coordinate from its own side of the seam.
- The time to pack 116 models of 18,000 to 160,000 triangles: many fans at or under the limit of 256, thin shells, bellows, pipes and doubled sheets. None took over 2 seconds. Also 300,000 materials, 250,000 separate pebbles, 600,000 triangles on one edge, and a million in two fans, which was the slowest at 43 seconds.
- Material names with commas, Unicode spaces or 100,000 characters, 30 spellings of a number in each kind of field, odd budgets, UTF-16, odd line ends and padding.
- Non-blocking pipes, sockets, closed or full standard streams, `/dev/stdout` and `/dev/fd/3`, dangling and looping links, `..` after a link, the longest file names, and an existing output's permissions.
