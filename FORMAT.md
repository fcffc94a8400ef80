# The .pmesh format

A *count* is an unsigned LEB128 number, and a *difference* is a signed number in zigzag LEB128. An *offset* is three differences, for x, y and z, which are added modulo 2⁶⁴. A *name* is a count and that many bytes, with no CR or LF. A *list* is a count and that many items.

An *id* is the position of a vertex or a triangle in the original model, from 0. Ids are the same at every level.

## The header
1. The bytes `PMSH`, and a byte for the version, which is 1.
2. A list of at least one level. Each has a count of the model's triangles once it's applied, a count of its bytes, and their checksum.
3. The checksum of the header so far.

A checksum is a CRC-32, as in zip, in four little-endian bytes. The levels follow the header in order, with nothing between or after them. So a file that's cut short still says what each missing level would cost.

## Level 0: the coarse model
1. A list of the names of material libraries.
2. A list of the names of materials. The default material's name is empty.
3. A list of vertices. Each has its id as a difference, and its position as an offset, from those of the vertex before it, or from zero.
4. A list of triangles. Each has its id as a difference from the one before it, or from zero, its first corner as a count, its other two as differences from the first, and its material's position in the list as a count.

## Later levels: groups of refinements
A group is a series of refinements, with no count. Each splits a new vertex off a parent, and adds two triangles, its *wings*.

| Field | Written as |
|-|-|
| The new vertex's id | a count |
| The parent's id | a difference from the new vertex's |
| The new vertex's position | an offset from the parent's |
| The shape | a count: 9 × (moved triangles − 1) + 3 × the first wing's corner + the last wing's corner |
| The first wing's id | a count |
| Each moved triangle's id, and then the last wing's | a difference from the id before it |

To apply one, replace the parent with the new vertex in each moved triangle. Then add the wings:

- The first is (new vertex, parent, the corner after the new vertex in the first moved triangle).
- The last is (new vertex, the corner before the new vertex in the last moved triangle, parent).

Each wing takes that moved triangle's material, and is rotated to put the new vertex at its corner: 0, 1 or 2.
