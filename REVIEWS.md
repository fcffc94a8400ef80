# Reviews

## 2027-01-08, at 86999db

**No bug found.**

### What I tried
- About 4,600 generated grounds, tubes, balls and rings, with seams, holes, odd spellings of numbers, and repeated, reversed or flat triangles. At every budget, their borders, material boundaries and texture seams were the original's. Whole, cut and damaged files, with and without `--two-sided`, gave the backs, counts, warnings and suggested budgets that a separate checker expected.
- Twenty-one models of 100,000 to a million triangles: strips, pleats, noise, columns, large fans, coordinates near 64 bits, and one with textures and normals. All came back exactly, and the slowest packed in 25 seconds.
- Odd OBJ lines, names that aren't UTF-8 or look like options, and normals of 31 and 32 characters.
- Links, named and slow pipes, a failing write, four exports to one file, an input replaced during an export, and a file given twice.

### For the owner to decide
NOTES.md or README.md allows each of these, but each could hurt a user. All exit with 0 and no warning.

1. **Should a rock that isn't a solid by itself keep some volume?** One with an open base can become flat ground at its smallest budget. A dome 1,000 high, of 608 triangles, has height 0 at `--budget 30`, and 891 at 32. This spire goes flat at `--budget 2` (`;` is a line break): `v 0 0 0; v 100 0 0; v 100 100 0; v 0 100 0; v 50 50 500; f 1 2 5; f 2 3 5; f 3 4 5; f 4 1 5`. A low, closed pyramid goes flat too, once one of its vertices is shared with a leaf or with another solid.
2. **Is the outline of a sheet that was doubled by hand an open border?** Today it isn't. If its back is cut into other triangles than its front, it loses corners. This leaf has only four of its six at `--budget 4`: `v 0 0 0; v 20 10 0; v 20 30 0; v 0 40 0; v -20 30 0; v -20 10 0; f 1 2 3; f 1 3 4; f 1 4 5; f 1 5 6; f 6 5 4; f 6 4 3; f 6 3 2; f 6 2 1`. If the back is an exact copy, the outline stays, but nothing is simplified: a banner that goes from 128 triangles down to 30 stays at 256 once it's doubled.
3. **May thin walls pass through each other at middling budgets?** README.md put this at "the very coarsest levels". A bowl of radius 1,000, with a wall 20 thick and 576 triangles, passes through itself at `--budget 300`, 200, 100 and 50.
4. **Should `export` refuse to write over any pmesh file?** It doesn't recognize its input through a pipe. `cat rock.pmesh | pmesh export - rock.pmesh -b 60` replaces the packed file with an OBJ of 60 triangles, and so does `<> rock.pmesh`. After `pmesh export rock.pmesh - >> rock.pmesh`, the file is refused for its extra bytes. An OBJ can be lost in the same way, by `pmesh pack rock.obj - | pmesh export - rock.obj -b 60`.
5. **Should `pack` warn of an OBJ whose last line has no line break?** It may have been cut. Without its last two bytes, examples/rock.obj is packed with `f 218 98 16` in place of `f 218 98 168`.
