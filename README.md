# pmesh

`pmesh` is for an art studio that delivers the same rocks and ruins to clients with different limits on detail. It packs a triangle model into one file that serves each client's *budget*, which is the most triangles that they can draw. You can send a client the whole file, or only as much of its beginning as they need.

## How it works

To pack a model, `pmesh` simplifies it one small step at a time. Each step is a *collapse*, which merges one end of a short edge into the other, and so removes a vertex and two triangles. What's left when no more collapses are safe is the *coarse model*.

A *refinement* is the record that undoes one collapse, and puts its vertex and two triangles back. The file has the coarse model first, and then the refinements, which lead back to exactly the original.

The file is divided into *levels*, each with its own checksum. Level 0 is the coarse model, and each later level is a group of refinements. A file that's cut short still gives every level that arrived whole.

Some vertices never go. Those on an open border, where the surface ends, or on a boundary between materials, stay so that neighboring pieces still meet. So do those on a *texture seam*, where neighboring triangles take their picture from different parts of the texture.

## From a model to a client's file

Run these commands in this folder. First build the program, with `stet build -o tmp/pmesh`. Then pack a model, which has to be a Wavefront OBJ file:

    $ tmp/pmesh pack examples/rock.obj tmp/rock.pmesh
    pmesh: packed 11 levels, from 50 to 432 triangles, in 3501 bytes

Ask what each level costs. A level's `total` is how many of the file's first bytes it takes to export that level.

    $ tmp/pmesh levels tmp/rock.pmesh
     level  triangles  bytes  total  status
    header                92     92  ok
         0         50    493    585  ok
         1         66    155    740  ok
         2         82    127    867  ok
         3        102    169   1036  ok
         4        126    187   1223  ok
         5        156    228   1451  ok
         6        194    289   1740  ok
         7        242    347   2087  ok
         8        302    444   2531  ok
         9        376    543   3074  ok
        10        432    427   3501  ok

Say that a client has a budget of 200 triangles. Level 7 is the first that reaches it, so cut their file at that level's total:

    $ head -c 2087 tmp/rock.pmesh > tmp/client.pmesh

The client exports the most detailed model that fits their budget, as an OBJ file:

    $ tmp/pmesh export tmp/client.pmesh tmp/client.obj --budget 200
    pmesh: exported 200 of 432 triangles from the first 2087 bytes

Without `--budget`, an export has all that the file holds:

    $ tmp/pmesh export tmp/client.pmesh tmp/client.obj
    pmesh: warning: the file is cut short after level 7
    pmesh: exported 242 of 432 triangles from the first 2087 bytes

## Options and exit codes

Materials, texture coordinates and normals are kept, at every budget and in cut files. `pack --shape-only` leaves out the texture coordinates and normals.

`export --two-sided MATERIAL` follows each triangle of that material with its *back*, which is the same triangle seen from behind, with the same texture coordinates and the opposite normals. Give it once for each material, with `''` for faces that have none.

    $ tmp/pmesh export tmp/rock.pmesh tmp/backed.obj --budget 200 --two-sided moss
    pmesh: exported 160 of 432 triangles from the first 1740 bytes
    pmesh: added 40 back faces

In place of a file's name, `-` means standard input or output.

`pack` replaces a file only if it's empty or begins with `PMSH`, as a packed one does, and `export` only if it doesn't begin with `PMSH`. Neither replaces its input, or a file that it can't read.

The exit code is 1 if the input can't be used, the model has no such material, or the budget is below the coarse model's triangles and backs. It's 2 for a wrong command line, or a file that can't be read, written or replaced. A pipe that closes early gives 141.

[FORMAT.md](FORMAT.md) describes the file's bytes, and [NOTES.md](NOTES.md) has the finer rules.

## Limits

### What can be packed
- A model has to be made of triangles, with whole-number coordinates of up to 64 bits. Colors, groups and smoothing groups are left out, with a warning.
- An OBJ that was cut short between two lines can't be told from a whole one. One whose last line has no line break is packed with a warning.
- A million triangles take about 20 seconds and 500 MB to pack, into 10 MB, and a second to export. If they're smooth and textured, they take 900 MB to pack, into 22 MB, which is about a quarter of the OBJ's size. They then take 5 seconds to export, or 8 seconds and 800 MB with a back for each.

### How small a client's model can be
- Texture seams stay in every export, so they limit how coarse a model can get. For a budget below that, use `pack --shape-only`.
- Unused vertices are all in level 0, so every client gets them.
- A sheet that was doubled by hand, with an exact copy of each face reversed on the same vertices, never simplifies. Pack just one side of it, and export that with `--two-sided`.
- Backs count against the budget, and `levels` doesn't list them.

### How well the shape is kept
- Vertices that add nothing to the shape go first, so a wall with flat faces comes down to its exact box before it loses a corner. That takes faces that are exactly flat. A vertex that's off its face by any amount, as when a wall was turned and its coordinates were rounded, has to wait its turn with the corners. So a thin wall that's only nearly flat can still lose corners and volume early.
- An open border is a side that no triangle runs back along, so a sheet that was doubled by hand on the same vertices has none. If its back is cut into other triangles than its front, it may lose corners of its outline.
- Only a *solid*, which is a connected piece with no open border, is kept from going flat, and only its total volume is checked. So a rock with an open base can go flat at its smallest budget.
- Nothing stops parts of a surface from passing through each other, which can happen to a thin, curved wall that still has half of its triangles.

### How safe files are
- `export` can replace an OBJ, or any other file that isn't packed, and `pack` can replace another model's packed file.
- Nothing protects a file that the shell opens, by `>` or `>>`, or a pipe or a device. Nor is a file protected if another program saves it in the moment while `pmesh` is writing its own.
- Damage to more than one byte, or damage that moves the header's end, is only very likely to be caught. A checksum doesn't stop a deliberate forgery.
- A file from an earlier `pmesh` exports as it always did, so pack it again to get all of today's rules.

## What's proved

The compiler proves what this section says, apart from the few things that it calls only tested. The proofs start at the model that `pack` has read from OBJ, go through the file's bytes, and stop at the model that `export` writes as OBJ. They don't say how coarse a model gets, or how much it still looks like the original.

Without `--two-sided`, an export of a packed file is never refused if level 0 arrived whole and fits the budget. These rules hold for every such export, of any model. They have the same numbers in NOTES.md and [src/guarantees.stet](src/guarantees.stet).

1. The whole file, with no budget, gives exactly the original model.
2. If a triangle has a corner on an open border or a material boundary, or a side between two such corners, every export has a triangle of the same material with that corner or side, in the same place. An export has no vertex where the original had none.
3. Each exported triangle stands for a different one of the original's, and has its material. It's in the same place, or else has area and has turned by less than a right angle. No single collapse turns one that far either. The arithmetic is exact for all coordinates.
4. An export is within the budget, and has as many of the refinements in whole levels as fit.
5. A cut file gives every level that arrived whole. Up to there, each budget gives the same model as it does from the whole file.
6. In the table of `levels`, a level's `total` bytes give exactly its `triangles`. Any earlier cut after the header gives fewer, or no model. Its `bytes` are what it adds to the total before it, and the last total is the file's size.
7. The whole file, with no budget, gives every corner exactly the text of its texture coordinate and its normal.
8. In every export:
   - If a triangle of the original has a corner on a texture seam, or a side between two such corners, some triangle has that corner or side, with the same texture coordinates. No vertex is on a seam unless it was in the original.
   - Each corner has a texture coordinate that the original has at that vertex. Where seams cut the model into parts, it comes from the triangle's own part. Where one part lies on both sides of a seam, as around a column, taking it from the right side is only tested.
   - A triangle is textured just if it was. It's mirrored, unmirrored or without area in the texture just as it came. The arithmetic is exact.
   - A corner that had no normal has none. Any other has its vertex's normal, if all of the original's corners there had the same one, and otherwise its own.

With `--two-sided`, the materials have to be the model's, and level 0 has to arrive whole and fit the budget with its backs. The export is then refused only if a back needs a normal that can't be reversed. Rules 2, 3 and 8 hold for the model's own triangles, and rule 4 holds with the backs counted.

These hold for any input, however damaged:

- Each exported triangle of a named material is followed by its back, which has the same vertices and material and faces exactly the other way. Nothing else is added or changed (rule 9).
- A back has its front's texture coordinate at each vertex, and a normal whose numbers are exactly minus its front's. It has none where its front has none (rule 10).
- An export never has more triangles than the budget, counting its backs, and its triangles name only vertices and materials that it has.
- A model is made only from a header and levels that match their checksums, and `levels` calls no other level ok.
- One changed byte in a level always fails its checksum. So does one in the header, unless it moves the header's end.
- No file can crash `export` or `levels`, or keep them working forever, and no OBJ text can crash `pack`. That leaves out running out of memory, the stack that exact arithmetic takes, the command line, and `pack`'s and `export`'s loading and saving of files.

`pmesh` never writes a file without first passing its check of what that file holds. That the check refuses the right files is only tested (rule 11).

## What's checked on every run

`pack` unpacks the file that it has made, and saves it only if that gives exactly the model that it read. This check is proved to pass, and stays as a last defense.

## What's only tested

Tests try each of these on examples or generated models, and no proof covers them:

- That OBJ text is read and written correctly, that a cut inside a line is refused or gets a warning, and that the command line's budget, materials and files are the ones used.
- That a texture coordinate's text is read as the right numbers, from which its triangle's area is worked out.
- That a normal's text is read as the right numbers, that its opposite is spelled as NOTES.md says, and that only a number of over 32 characters stops it from being reversed.
- That `export` reports its backs and bytes correctly, that it warns of a cut just when it should, and that its refusals suggest the right budgets.
- That no new seam appears between two vertices that are each on a seam already.
- That normals never stop a collapse, and that a texture stops none but those at seams and those that would smear it.
- That a level carries no values that only later levels need, that a textured rock packs to under a third of its OBJ, and that a model with no values is packed as version 1.
- That the bytes are laid out as FORMAT.md says, and that a file cut inside its header is refused.
- That the table of levels is printed correctly, and that its row for the header is right.
- That a collapse opens no new border, closes none, doesn't pinch the surface, and doesn't flatten a solid or turn it inside out.
- That collapses which leave the surface in place go before all others (rule 12), that short edges go first, and that collapsing goes on for as long as it safely can, and then ends.
- That packing stays quick when tens of thousands of triangles meet at one vertex.
- That an output which is the input, by name or by `< FILE`, is refused, as is one that holds the wrong kind of file or can't be read, and that a failure or a power cut leaves the old output file or the new one.
