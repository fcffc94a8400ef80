# pmesh

Stores a scenery model as a coarse shape followed by refinements, so that one binary file serves each client's triangle budget. Send a client the whole file, or only as much of its beginning as they need.

## Using it

Build it with `stet build -o tmp/pmesh`. Then:

    $ tmp/pmesh pack examples/rock.obj tmp/rock.pmesh
    pmesh: packed 11 levels, from 50 to 432 triangles, in 3501 bytes

    $ tmp/pmesh levels tmp/rock.pmesh
     level  triangles  bytes  total  status
    header                92     92  ok
         0         50    493    585  ok
         1         66    155    740  ok
         2         82    127    867  ok
       ...
        10        432    427   3501  ok

    $ tmp/pmesh export tmp/rock.pmesh tmp/small.obj --budget 200
    pmesh: exported 200 of 432 triangles from the first 2087 bytes

    $ head -c 1000 tmp/rock.pmesh | tmp/pmesh export - tmp/preview.obj
    pmesh: warning: the file is cut short after level 2
    pmesh: exported 82 of 432 triangles from the first 867 bytes

- Models are Wavefront OBJ, with triangles and whole-number coordinates of up to 64 bits. Materials are kept. Texture coordinates, normals, colors and groups are left out, with a warning.
- A level's `total` is how many of the file's first bytes it takes to export that level.
- Without `--budget`, an export has all that the file holds. `-` is standard input or output.
- The exit code is 1 if the input can't be used or the budget is below the coarse model's triangles, and 2 for a wrong command line or a file that can't be read or written.

A million triangles take about 25 seconds and 330 MB to pack, into 10 MB, and a second to export. [FORMAT.md](FORMAT.md) describes the file, and [NOTES.md](NOTES.md) has the finer rules.

## What's proved

- A collapse leaves each remaining triangle as it was, or else with area and turned by less than a right angle. The arithmetic is exact for all coordinates.
- Each refinement exactly undoes its collapse.
- The coarse model has every vertex of an open border or a material boundary in its original place, and no refinement moves or removes a vertex. Carrying them through the file and into OBJ is only tested.
- The model that's read from a file is within the budget. It leaves room for another refinement only if it has all the triangles of a level, and the next level, if there is one, is cut short.
- A level's bytes are given to the reader only if they match the checksum in the header.
- No file, however damaged, can crash the reading of its header and levels.

## What's checked on every run

`pack` unpacks the file that it has made, and saves it only if that gives exactly the model that it read.

## What's only tested

- Reading and writing OBJ, the file's layout, the header's checksum and the reported costs.
- That several collapses don't add up to a flip, that a collapse reaches all of its vertex's triangles, and that the edges along seams stay.
- That short edges go first, and collapsing goes on for as long as it safely can.
- That a failure or a power cut leaves the old output file or the new one.

Nothing stops separate parts of a surface from passing through each other, which can happen to thin walls at the very coarsest levels.
