# Notes

## Open questions
- **Which model format?** The spec names none. The program reads and writes Wavefront OBJ.
- **Should texture coordinates and normals be kept?** The spec speaks only of triangles, coordinates and materials, so the rest is left out, with a warning.
- **Should a damaged file still export?** It's refused if the budget needs the damaged level, so that nobody takes a poorer model for the one they asked for. A file that's only cut short is fine.

## Rules that must always hold
1. With every refinement applied, I get back exactly my triangles and coordinates.
2. Vertices on open borders and material boundaries are in every export, where I put them.
3. No collapse flips a triangle or leaves one without area.
4. An export never has more triangles than my budget, and is the most detailed one available within it.
5. A file that's cut short still gives every level that arrived whole, and damaged bytes never become a model.
6. The bytes reported for a level are exactly the bytes I have to send for it.
