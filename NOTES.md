# Notes

## Open questions
- **Which model format?** The spec names none. The program reads and writes Wavefront OBJ.
- **Should texture coordinates and normals be kept?** The spec speaks only of triangles, coordinates and materials, so the rest is left out, with a warning.
- **Should a damaged file still export?** It's refused if the budget needs the damaged level, so that nobody takes a poorer model for the one they asked for. A file that's only cut short is fine.
- **Should simplifying stop sooner?** It goes as far as the rules allow, often to 4 triangles, so that any budget is served. At the smallest budgets a bowl or a thin wall can be a sliver, or pass through itself. Stopping sooner would refuse those budgets.
- **Should a coordinate such as 1e+06 be accepted?** It's refused, because a tool that writes numbers that way has usually rounded them, as 1234567 to 1.23457e+06.

## Rules that must always hold
1. With every refinement applied, I get back exactly my triangles and coordinates.
2. Vertices on open borders and material boundaries are in every export, where I put them.
3. No collapse flips a triangle or leaves one without area.
4. An export never has more triangles than my budget, and is the most detailed one available within it.
5. A file that's cut short still gives every level that arrived whole, and damaged bytes never become a model.
6. The bytes reported for a level are exactly the bytes I have to send for it.

## Other rules
- A full export has the original order of vertices, triangles and corners, and keeps unused vertices. The same model always packs to the same bytes.
- The shortest edge is collapsed first, into one of its ends. A collapse that would dent the shape waits behind longer edges, so walls keep their corners.
- A flip is a turn of a right angle or more, either in one collapse or from the triangle's original facing.
- Triangles are joined only where they name the same vertex. Vertices that merely share a position make an open border, so a model that's never been welded has just one level.
- A collapse that would pinch the surface or close a handle is skipped. A vertex where several sheets meet stays.
- A collapse that would leave a solid with no volume, or turn it inside out, is skipped. A solid is a connected piece with no open border, and only its total volume counts, so pieces that share a vertex are judged as one.
- A vertex stays for as long as it has more than 256 triangles, so that a large fan doesn't stall `pack`.
- A triangle that comes in without area is accepted. A collapse may remove it, but never changes it.
- A coordinate may be written as 12.000, but a fraction is refused and never rounded. So are exponents, a vertex with a weight, faces that aren't triangles, lines, unknown statements and a model with no triangles. A backslash doesn't continue a line.
- Each refinement adds two triangles. Each level but the last adds about a quarter to the triangles, and at least 16.
- An export may stop partway through a level to fill its budget, but only uses a level that arrived whole.
- `levels` lists missing levels too. It exits with 1 for a damaged level, and with 0 for a file that's only cut short after its header.
- A file with extra bytes after its last level is refused.
- An existing output is replaced, unless it's the input, given by any name or by `< FILE`. A file that the shell has opened for writing, as by `>>` or `<>`, or has partly read, isn't recognized.
