# The .pmesh format

A *count* is an unsigned LEB128 number, and a *difference* is a signed number in zigzag LEB128. An *offset* is three differences, for x, y and z, which are added modulo 2⁶⁴. A *name* is a count and that many bytes, with no CR or LF. A *list* is a count and that many items.

An *id* is the position of a vertex or a triangle in the original model, from 0. Ids are the same at every level.

## The header
1. The bytes `PMSH`, and a byte for the version. That's 2 if any face has texture coordinates or normals, and otherwise 1.
2. A list of at least one level. Each has a count of the model's triangles once it's applied, a count of its bytes, and their checksum.
3. The checksum of the header so far.

A checksum is a CRC-32, as in zip, in four little-endian bytes. The levels follow the header in order, with nothing between or after them. So a file that's cut short still says what each missing level would cost.

## Level 0: the coarse model
1. A list of the names of material libraries.
2. A list of the names of materials. The default material's name is empty.
3. A list of vertices. Each has its id as a difference, and its position as an offset, from those of the vertex before it, or from zero.
4. A list of triangles. Each has its id as a difference from the one before it, or from zero, its first corner as a count, its other two as differences from the first, and its material's position in the list as a count.

## Later levels: groups of refinements
A group is a series of refinements, with no count. Each splits a new vertex off a parent, and adds two triangles, its *wings*.

| Field | Written as |
|-|-|
| The new vertex's id | a count |
| The parent's id | a difference from the new vertex's |
| The new vertex's position | an offset from the parent's |
| The shape | a count: 9 × (moved triangles − 1) + 3 × the first wing's corner + the last wing's corner |
| The first wing's id | a count |
| Each moved triangle's id, and then the last wing's | a difference from the id before it |

To apply one, replace the parent with the new vertex in each moved triangle. Then add the wings:

- The first is (new vertex, parent, the corner after the new vertex in the first moved triangle).
- The last is (new vertex, the corner before the new vertex in the last moved triangle, parent).

Each wing takes that moved triangle's material, and is rotated to put the new vertex at its corner: 0, 1 or 2.

## Version 2: texture coordinates and normals
Version 2 has all of the above, and adds two *layers*: one of texture coordinates, and one of normals. Both are written in the same way. In each layer, a triangle has a value at all three of its corners, or at none.

### Values
A *value* is the text that follows `vt` or `vn`: its numbers as they were written, one space apart. It's stored as a list of one-byte codes, and an empty list means no value.

| Code | Stands for |
|-|-|
| 110 + n, for n up to 99 | n as two digits, from `00` to `99` |
| 210 + d, for a digit d | `d.` |
| 220 + d | `-d.` |
| 230 + d | a space and `d.` |
| 240 + d | a space and `-d.` |
| any other | that ASCII character |

So `0.99 -7.0` is the bytes 4, 210, 209, 247 and 48. Text that `pack` wouldn't accept on such a line makes its level damaged.

### Level 0
The layer of texture coordinates comes first, then the layer of normals, and then the four lists of version 1. A layer has:

1. A count of the bytes in the rest of the layer.
2. A list of the values that the coarse model uses. None is empty.
3. A list of the ids of the triangles that have values, each as a difference from the one before it, or from zero.
4. For each corner of each of those triangles in turn, its value's position in the list of values, as a difference from the position before it, or from zero.

### Later levels
Each refinement is followed by two *patches*, the first for texture coordinates and the second for normals. A patch sets the corners that the refinement adds or moves, which are its *slots*. Apply it once the refinement's triangles are in place.

A refinement with m moved triangles has m + 6 slots. Each starts with a guess, which is what a moved triangle's corner had before the refinement, and may be no value. A triangle's *moved corner* is the one that went from the parent to the new vertex.

| Slot | Corner | Guessed from |
|-|-|-|
| 0 | the first wing's, at the parent | the first moved triangle's moved corner |
| 1 | the first wing's, at its third vertex | the corner after that one |
| 2 | the first wing's, at the new vertex | the first moved triangle's moved corner |
| 3 to m + 2 | each moved triangle's moved corner, in order | itself |
| m + 3 | the last wing's, at the new vertex | the last moved triangle's moved corner |
| m + 4 | the last wing's, at its third vertex | the corner before that one |
| m + 5 | the last wing's, at the parent | the last moved triangle's moved corner |

A patch corrects the guesses, and begins with a count:

- If that's 0, one value follows, for the slots from 2 to m + 3, which are all the corners at the new vertex.
- Otherwise, one fewer *runs* follow. A run is a count for its first slot, a count for the slot after its last, and the value for them all. Runs are in order, aren't empty and don't overlap.

Then give each corner its slot's value. A triangle with a corner that has no value has none in that layer.

A level has only values that its own models use. A value that can't be guessed is written out, even if it was written before.
