# pmesh

Stores a scenery model as a coarse shape followed by refinements, so that one binary file serves each client's triangle budget. Send a client the whole file, or only as much of its beginning as they need.

## Using it

Build it with `stet build -o tmp/pmesh`. Then:

    $ tmp/pmesh pack examples/rock.obj tmp/rock.pmesh
    pmesh: packed 11 levels, from 50 to 432 triangles, in 3501 bytes

    $ tmp/pmesh levels tmp/rock.pmesh
     level  triangles  bytes  total  status
    header                92     92  ok
         0         50    493    585  ok
         1         66    155    740  ok
         2         82    127    867  ok
       ...
        10        432    427   3501  ok

    $ tmp/pmesh export tmp/rock.pmesh tmp/small.obj --budget 200
    pmesh: exported 200 of 432 triangles from the first 2087 bytes

    $ tmp/pmesh export tmp/rock.pmesh tmp/backed.obj --budget 200 --two-sided moss
    pmesh: exported 160 of 432 triangles from the first 1740 bytes
    pmesh: added 40 back faces

    $ head -c 1000 tmp/rock.pmesh | tmp/pmesh export - tmp/preview.obj
    pmesh: warning: the file is cut short after level 2
    pmesh: exported 82 of 432 triangles from the first 867 bytes

- Models are Wavefront OBJ, with triangles and whole-number coordinates of up to 64 bits. Materials, texture coordinates and normals are kept, at every budget and in cut files. Colors, groups and smoothing groups are left out, with a warning.
- An OBJ whose last line has no line break is packed with a warning, since it may have been cut short. **A cut between two lines can't be seen.**
- Texture seams stay in every export, so they limit how coarse a model can get. For a budget below that, `pack --shape-only` leaves out texture coordinates and normals too.
- Vertices that add nothing to the shape go first, so a wall with flat faces comes down to its exact box before it loses a corner. **That takes faces that are exactly flat.** A vertex that's off its face by any amount, as when a wall was turned and its coordinates were rounded, has to wait its turn with the corners. So a thin wall that's only nearly flat can still lose corners and volume early.
- A level's `total` is how many of the file's first bytes it takes to export that level.
- Without `--budget`, an export has all that the file holds. `-` is standard input or output.
- `--two-sided MATERIAL` follows each triangle of that material with its *back*: the same triangle seen from behind, with the same texture coordinates and the opposite normals. Give it once for each material, with `''` for faces that have none. **Backs count against the budget,** and `levels` doesn't list them.
- The exit code is 1 if the input can't be used, the model has no such material, or the budget is below the coarse model's triangles and backs, and 2 for a wrong command line or a file that can't be read, written or replaced. A pipe that closes early gives 141.
- `pack` replaces a file only if it's empty or begins with `PMSH`, as a packed one does, and `export` only if it doesn't begin with `PMSH`. Neither replaces its input, or a file that it can't read. **Still unprotected are:**
  - an OBJ, or any other file that isn't packed, from `export`, and another model's packed file from `pack`
  - a file that the shell opens, by `>` or `>>`, and pipes and devices
  - a file that another program saves in the moment while `pmesh` is writing its own

A million triangles take about 20 seconds and 500 MB to pack, into 10 MB, and a second to export. Smooth and textured, they take 900 MB to pack, into 22 MB, and 5 seconds to export, or 8 seconds and 800 MB with a back for each. Such a file is about a quarter of its OBJ's size. [FORMAT.md](FORMAT.md) describes the file, and [NOTES.md](NOTES.md) has the finer rules.

## What's proved

The proofs start at the model that `pack` has read from OBJ, go through the file's bytes, and stop at the model that `export` writes as OBJ. They don't say how coarse a model gets, or how much it still looks like the original. A file from an earlier `pmesh` exports as it always did, so pack it again to get all of today's rules.

Without `--two-sided`, an export of a packed file is never refused if level 0, the coarse model, arrived whole and fits the budget. These rules hold for every such export, of any model. They have the same numbers in NOTES.md and [src/guarantees.stet](src/guarantees.stet).

1. The whole file, with no budget, gives exactly the original model.
2. If a triangle has a corner on an open border or a material boundary, or a side between two such corners, every export has a triangle of the same material with that corner or side, in the same place. An export has no vertex where the original had none. An open border is a side that no triangle runs back along, so a sheet whose faces were copied and reversed on the same vertices has none, and may lose corners of its outline.
3. Each exported triangle stands for a different one of the original's, and has its material. It's in the same place, or else has area and has turned by less than a right angle. No single collapse turns one that far either. The arithmetic is exact for all coordinates.
4. An export is within the budget, and has as many of the refinements in whole levels as fit.
5. A cut file gives every level that arrived whole. Up to there, each budget gives the same model as it does from the whole file.
6. In the table of `levels`, a level's `total` bytes give exactly its `triangles`. Any earlier cut after the header gives fewer, or no model. Its `bytes` are what it adds to the total before it, and the last total is the file's size.
7. The whole file, with no budget, gives every corner exactly the text of its texture coordinate and its normal.
8. In every export:
   - If a triangle of the original has a corner on a texture seam, or a side between two such corners, some triangle has that corner or side, with the same texture coordinates. No vertex is on a seam unless it was in the original.
   - Each corner has a texture coordinate that the original has at that vertex. Where seams cut the model into parts, it comes from the triangle's own part. Where one part lies on both sides of a seam, as around a column, taking it from the right side is only tested.
   - A triangle is textured just if it was. It's mirrored, unmirrored or without area in the texture just as it came. The arithmetic is exact.
   - A corner that had no normal has none. Any other has its vertex's normal, if all of the original's corners there had the same one, and otherwise its own.

With `--two-sided`, the materials have to be the model's, and level 0 has to arrive whole and fit the budget with its backs. The export is then refused only if a back needs a normal that can't be reversed. Rules 2, 3 and 8 hold for the model's own triangles, and rule 4 holds with the backs counted.

These hold for any input, however damaged:

- Each exported triangle of a named material is followed by its back, which has the same vertices and material and faces exactly the other way. Nothing else is added or changed (rule 9).
- A back has its front's texture coordinate at each vertex, and a normal whose numbers are exactly minus its front's. It has none where its front has none (rule 10).
- An export never has more triangles than the budget, counting its backs, and its triangles name only vertices and materials that it has.
- A model is made only from a header and levels that match their checksums, and `levels` calls no other level ok.
- One changed byte in a level always fails its checksum. So does one in the header, unless it moves the header's end. Other damage is only very likely to be caught, and a checksum doesn't stop a deliberate forgery.
- No file can crash `export` or `levels`, or keep them working forever, and no OBJ text can crash `pack`. That leaves out running out of memory, the stack that exact arithmetic takes, the command line, and `pack`'s and `export`'s loading and saving of files.

`pmesh` never writes a file without first passing its check of what that file holds. That the check refuses the right files is only tested (rule 11).

## What's checked on every run

`pack` unpacks the file that it has made, and saves it only if that gives exactly the model that it read. This check is proved to pass, and stays as a last defense.

## What's only tested

- That OBJ text is read and written correctly, that a cut inside a line is refused or gets a warning, and that the command line's budget, materials and files are the ones used.
- That a texture coordinate's text is read as the right numbers, from which its triangle's area is worked out.
- That a normal's text is read as the right numbers, that its opposite is spelled as NOTES.md says, and that only a number of over 32 characters stops it from being reversed.
- What `export` reports of its backs and bytes, when it warns of a cut, and the budgets that its refusals suggest.
- That no new seam appears between two vertices that are each on a seam already.
- That normals never stop a collapse, and that a texture stops none but those at seams and those that would smear it.
- That a level carries no values that only later levels need, that a textured rock packs to under a third of its OBJ, and that a model with no values is packed as version 1.
- That the bytes are laid out as FORMAT.md says, and that a file cut inside its header is refused.
- The printing of the table of levels, and its row for the header.
- That a collapse opens no new border, closes none, doesn't pinch the surface, and doesn't flatten a solid or turn it inside out.
- That collapses which leave the surface in place go before all others (rule 12), that short edges go first, and that collapsing goes on for as long as it safely can, and then ends.
- That packing stays quick when tens of thousands of triangles meet at one vertex.
- That an output which is the input, by name or by `< FILE`, is refused, as is one that holds the wrong kind of file or can't be read, and that a failure or a power cut leaves the old output file or the new one.

A solid is a connected piece with no open border, and only its total volume is checked. So a rock with an open base can go flat at its smallest budget. And nothing stops parts of a surface from passing through each other, which can happen to a thin, curved wall that still has half of its triangles.
