# Notes

[README.md](README.md) explains the words that are used here.

## Rules that must always hold
1. With every refinement applied, I get back exactly my triangles and coordinates.
2. Vertices on open borders and material boundaries are in every export, where I put them.
3. No collapse flips a triangle or leaves one without area. A flip is a turn of a right angle or more, either in one collapse or from the triangle's original facing.
4. An export never has more triangles than my budget, counting any backs, and is the most detailed one available within it.
5. A file that's cut short still gives every level that arrived whole, and damaged bytes never become a model.
6. The bytes reported for a level are exactly the bytes I have to send for it.
7. With every refinement applied, every corner has exactly the texture coordinate and normal that I gave it.
8. In every export, texture seams are where I put them, with their coordinates on both sides, and no triangle takes a coordinate from across a seam. Each textured triangle is mirrored, unmirrored or without area in the texture just as it came. A back shows the picture from behind, which doesn't count as mirroring it.
9. Every exported triangle of a material that I name with `--two-sided` has exactly one back, which lies on it and faces the other way, and no other triangle gets one.
10. A back has its front's texture coordinate at each vertex, and the opposite normal.
11. `pack` never replaces anything but an empty or packed file, and `export` never replaces a packed file.
12. No collapse moves the surface while one that leaves it in place is allowed. A collapse leaves it in place if its vertex is on a flat face, slides along a straight crease, or is in the same place as the edge's other end. That's judged exactly, and by the shape alone. A fold where a sheet doubles back on itself is a crease.

## Other rules

### Reading an OBJ
- A position's coordinate may be written as 12.000, but a fraction is refused and never rounded. So are exponents, a vertex with a weight, faces that aren't triangles, lines, unknown statements and a model with no triangles. A backslash doesn't continue a line.
- What's left out isn't read. So a non-number among a vertex's colors is accepted, as in `v 0 0 0 1 1 1.#INF00`, and `pack --shape-only` doesn't look at what follows `vt`, `vn` or a corner's first slash.
- In a `v`, `vt`, `vn` or `f` line, `#` begins a comment only after white space, so a coordinate of `1.#INF00` and `f 1 2 3#top` are refused. Names keep their `#`.
- A `vt` line has one to three numbers, and a `vn` line three. Each is a decimal of up to 32 characters, counting its optional sign and its optional exponent from -99 to 99. A bad one is refused even if no face uses it.
- A corner is V, V/T, V//N or V/T/N, and one face's corners all have the same form. T and N count as vertices do, so they may be negative, or name a later line.

### Collapsing
- The same model always packs to the same bytes.
- Collapses that leave the surface in place go by the shortest edge. The others do too, but one waits behind longer edges if its dent is large. Lengths are compared to about 15 digits.
- Collapsing goes as far as the rules allow, often to 4 triangles, even if that leaves a sliver.
- Triangles are joined only where they name the same vertex. Vertices that merely share a position make an open border, so a model that's never been welded has just one level.
- A collapse that would close a handle is skipped, and a vertex where several sheets meet stays. Pieces that share a vertex are judged as one solid.
- A vertex stays for as long as it has more than 256 triangles, so that a large fan doesn't stall `pack`.
- A triangle that comes in without area is accepted. A collapse may remove it, but never changes it.

### Texture coordinates and normals
- Texture coordinates and normals are *values*. Two are the same just when their numbers are written identically, so 0.5 beside 0.50 makes a seam, and having none differs from having one.
- A texture seam is an edge whose triangles have different texture coordinates at either end. Both of its ends stay, and so does any other vertex whose corners differ that way.
- A triangle's area in the texture is judged by the first two numbers of each coordinate, with a missing second as 0. A triangle with no area there may still be removed, or changed if it gains none.

### Levels and exports
- Each level after level 0, but for the last, adds about a quarter to the triangles, and at least 16.
- An export may stop partway through a level to fill its budget, but only uses a level that arrived whole. It's refused if it needs a damaged level.
- A full export has the original order of vertices, triangles and corners. Any export lists the values that its faces use, each once, in order of first use. Unused ones are dropped without a warning.
- `levels` lists missing levels too. It exits with 1 for a damaged level, and with 0 for a file that's only cut short after its header.
- A file with extra bytes after its last level is refused.

### Backs
- A back has its front's form, with the second and third corners swapped. A triangle gets one even if it has no area, or was already copied and reversed by hand.
- To reverse a normal, a number that equals zero stays as written. Any other loses its leading `-`, or else gains one in place of any `+`. The export is refused if a back that it writes would need a number of more than 32 characters.
- `--two-sided` matches a name byte for byte, and naming it twice changes nothing. The model has a material just if some face of the original uses it, and any other name is refused, even the empty one.
- With its backs, a refinement takes up to four triangles of the budget, and an export stops at the first one that doesn't fit. With room for two more after a level, it needs the next level to find that out, so it warns if that's missing and is refused if it's damaged.
- "exported N of M triangles" leaves out the backs, and "added K back faces" follows whenever `--two-sided` is given. A budget that a refusal suggests includes them.

### Output files
- An output that's the input, given by any name or by `< FILE`, is refused as that. An input that the shell has opened for writing, as by `<>`, or has partly read, isn't recognized.
- Next, what the output holds is checked, before the input is judged and again just before saving. So with the two files swapped, the output's refusal comes first, with exit 2. A link is judged by the file that it leads to.
- `/dev/stdout`, `/dev/stderr`, their names in `/dev/fd` and `/proc/self/fd`, and a link straight to one of those are streams, even if the shell has sent them to a file.
