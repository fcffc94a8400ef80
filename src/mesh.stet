// A model at some level of detail, and the two steps that change the level.
//
// A collapse merges a vertex into a neighbor, its parent, which stays where it is. The two
// triangles beside their edge, its wings, disappear, and the vertex's other triangles move to the
// parent. No new position is ever made up, so the split that undoes a collapse is exact.
part skin_steps, proofs/mesh

import ./geometry { Face, face_same_way, is_unflipped }
import ./model {
  Corner, CornerId, MaterialId, Model, Palette, Point, Triangle, TriangleId, VertexId, materials_of,
}
import ./patches {
  Patch, collapse_layer, has_arrivals, refine_layer, ring_size_for, undoes, undoes_match,
  empty_patch_adds_nothing,
}
import ./skin { Skin }
import ./values { Normal, Texture }

// Vertices and triangles have the same ids at every level, so the original order can be restored.
pub data Mesh {
  vertices: Map<VertexId, Point>,
  triangles: Map<TriangleId, Triangle>,
  skin: Skin = Skin {},
}

pub spec fn Mesh.matches(self, other: Mesh) -> Bool {
  @has_shape_of(other) and @skin.matches(other.skin)
}

// Whether both have the same vertices and triangles, under the same ids.
pub spec fn Mesh.has_shape_of(self, other: Mesh) -> Bool {
  (every id: VertexId { @vertices.get(id) == other.vertices.get(id) })
    and (every id: TriangleId { @triangles.get(id) == other.triangles.get(id) })
}

// Whether it has all of the model's vertices, triangles and values as they were, and no others.
pub spec fn Mesh.is_whole(self, model: Model) -> Bool {
  (every id: VertexId { @vertices.get(id) == model.vertices.get(id) })
    and (every id: TriangleId { @triangles.get(id) == model.triangles.get(id) })
    and @skin.matches(model.skin)
}

// Whether every vertex and material that a triangle names is there.
pub spec fn Mesh.is_valid(self, palette: Palette) -> Bool {
  @has_corners() and every id: TriangleId {
    if @triangles.get(id) is some(triangle) { triangle.material < palette.materials.size }
  }
}

pub spec fn Mesh.has_corners(self) -> Bool {
  every id: TriangleId {
    if @triangles.get(id) is some(triangle) {
      @vertices.has(triangle.a) and @vertices.has(triangle.b) and @vertices.has(triangle.c)
    }
  }
}

// Whether the mesh has this triangle, with a corner at the vertex.
pub spec fn Mesh.joins(self, id: TriangleId, vertex: VertexId) -> Bool {
  @triangles.get(id) is some(triangle) and triangle.has(vertex)
}

pub spec fn Mesh.vertex_at(self, at: CornerId) -> VertexId? { @triangles.get(at.id)?.at(at.corner) }

// Each triangle's material.
pub spec fn Mesh.materials(self) -> List<MaterialId> { materials_of(@triangles.values()) }

// A triangle beside the collapsed edge. `corner` says which of its corners the split's vertex is.
// Its other corners and its material follow from the moved triangle next to it.
pub data Wing { id: TriangleId, corner: Corner }

// One refinement: the record of a collapse, with all that's needed to undo it.
pub data Split {
  vertex: VertexId,
  parent: VertexId,
  offset: Point,            // from the parent to the vertex
  moved: List<TriangleId>,  // counterclockwise around the vertex, from the first wing to the last
  first: Wing,
  last: Wing,
  textures: Patch<Texture> = [],
  normals: Patch<Normal> = [],
} where moved.size > 0

pub fn Split.has_patches(self) -> Bool { not @textures.is_empty() or not @normals.is_empty() }
pub spec fn Split.without_patches(self) -> Split { Split { ..self, textures: [], normals: [] } }

pub const triangles_per_split = 2

// Offsets wrap around, so that one fits in a Point however far apart its ends are.
pub fn offset_between(from: Point, to: Point) -> Point {
  claim shifted(from, result) == to

  Point { x: to.x -% from.x, y: to.y -% from.y, z: to.z -% from.z }
}

pub fn shifted(point: Point, offset: Point) -> Point {
  Point { x: point.x +% offset.x, y: point.y +% offset.y, z: point.z +% offset.z }
}

pub fn Wing.of(id: TriangleId, triangle: Triangle, vertex: VertexId) -> Wing {
  Wing { id, corner: triangle.corners().find(vertex) else panic("a wing has the split's vertex") }
}

// Rotates the corners so that the first one comes at `corner`.
fn rotated(triangle: Triangle, corner: Corner) -> Triangle {
  match corner {
    0 => triangle
    1 => Triangle { ..triangle, a: triangle.c, b: triangle.a, c: triangle.b }
    2 => Triangle { ..triangle, a: triangle.b, b: triangle.c, c: triangle.a }
  }
}

pub fn Mesh.of(model: Model) -> Mesh {
  claim result.is_whole(model) and result.triangles.size == model.triangles.size

  var mesh = Mesh { vertices: Map(), triangles: Map(), skin: model.skin }
  for id, point in model.vertices { mesh.vertices[id] = point }
  for id, triangle in model.triangles { mesh.triangles[id] = triangle }
  mesh
}

// Whether the model has just this mesh's vertices and triangles, in the order of their ids.
pub spec fn Mesh.is_listed_in(self, model: Model) -> Bool {
  opaque
  any vertex_ids: List<VertexId> {
    any triangle_ids: List<TriangleId> { @is_listed_by(model, vertex_ids, triangle_ids) }
  }
}

pub spec fn Mesh.is_listed_by(
  self,
  model: Model,
  vertex_ids: [VertexId],
  triangle_ids: [TriangleId],
) -> Bool {
  are_sorted_ids(vertex_ids, @vertices)
    and are_sorted_ids(triangle_ids, @triangles)
    and model.vertices.size == vertex_ids.size
    and model.triangles.size == triangle_ids.size
    and @skin.is_listed_by(model.skin, triangle_ids)
    and (every at, point in model.vertices { @vertices.get(vertex_ids[at]) == point })
    and every at, triangle in model.triangles {
      vertex_ids.get(triangle.a) is some(a)
        and vertex_ids.get(triangle.b) is some(b)
        and vertex_ids.get(triangle.c) is some(c)
        and @triangles.get(triangle_ids[at]) == Triangle { ..triangle, a, b, c }
    }
}

pub spec fn are_rising(ids: [Size]) -> Bool {
  every later in 0..ids.size {
    every earlier in 0..later { ids[earlier] < ids[later] }
  }
}

spec fn are_sorted_ids<T>(ids: [Size], items: Map<Size, T>) -> Bool {
  are_rising(ids) and every id: Size { ids.has(id) == items.has(id) }
}

// Lists what's there in its original order, and renumbers the vertices to close the gaps.
pub fn Mesh.to_model(self, take palette: Palette) -> Model {
  proved require palette.is_valid() and @is_valid(palette)
  claim never panics
  claim terminates
  claim result.is_valid() and result.palette == palette and @is_listed_in(result)
  claim result.triangles.size == @triangles.size
  claim is_permutation(materials_of(result.triangles), @materials())

  vertex_ids = sorted_ids(@vertices)
  var vertices = List<Point>(), new_ids = Map<VertexId, VertexId>()
  for at, id in vertex_ids {
    invariant vertices.size == at
    invariant every done in 0..at {
      new_ids.get(vertex_ids[done]) == done and @vertices.get(vertex_ids[done]) == vertices[done]
    }

    new_ids[id] = at
    vertices.push(@vertices[id])
  }

  prove every id: VertexId {
    if @vertices.has(id) { new_ids.get(id) is some(at) and vertex_ids.get(at) == id }
  }

  triangle_ids = sorted_ids(@triangles)
  triangles = triangle_ids.map(id => {
    triangle = @triangles[id]
    Triangle { ..triangle, a: new_ids[triangle.a], b: new_ids[triangle.b], c: new_ids[triangle.c] }
  })

  model = Model { palette, vertices, triangles, skin: @skin.renumbered(triangle_ids) }
  prove @is_listed_by(model, vertex_ids, triangle_ids)
  proof listing_has_same_materials(self, triangle_ids, model.triangles)
  model
}

fn sorted_ids<T>(items: Map<Size, T>) -> List<Size> {
  claim never panics
  claim terminates
  claim result.size == items.size and are_sorted_ids(result, items)
  claim is_permutation(result, items.keys())

  items.keys().sorted()
}

pub fn Mesh.face(self, triangle: Triangle) -> Face {
  Face { a: @vertices[triangle.a], b: @vertices[triangle.b], c: @vertices[triangle.c] }
}

// The first wing and the last, in a mesh whose moved triangles are at the split's vertex.
fn Mesh.wings(self, split: Split) -> (Triangle, Triangle) {
  (vertex, parent) = (split.vertex, split.parent)
  first = @triangles[split.moved[0]]
  last = @triangles[split.moved[split.moved.size - 1]]
  (
    rotated(Triangle { ..first, a: vertex, b: parent, c: first.next(vertex) }, split.first.corner),
    rotated(Triangle { ..last, a: vertex, b: last.previous(vertex), c: parent }, split.last.corner),
  )
}

// Whether the split's wings are the triangles on either side of its moved ones.
pub spec fn has_wings(mesh: Mesh, split: Split) -> Bool {
  (vertex, parent) = (split.vertex, split.parent)
  mesh.triangles.get(split.moved[0]) is some(first)
    and mesh.triangles.get(split.moved[split.moved.size - 1]) is some(last)
    and first.has(vertex)
    and last.has(vertex)
    and mesh.triangles.get(split.first.id) == rotated(
      Triangle { ..first, a: vertex, b: parent, c: first.next(vertex) },
      split.first.corner,
    )
    and mesh.triangles.get(split.last.id) == rotated(
      Triangle { ..last, a: vertex, b: last.previous(vertex), c: parent },
      split.last.corner,
    )
}

// Whether the record describes an edge of the mesh and the triangles around it.
pub spec fn describes(split: Split, mesh: Mesh) -> Bool {
  mesh.vertices.get(split.parent) is some(parent_position)
    and mesh.vertices.get(split.vertex) == shifted(parent_position, split.offset)
    and (every id in split.moved {
      mesh.triangles.get(id) is some(moved)
        and moved.has(split.vertex)
        and not moved.has(split.parent)
    })
    and split.first.id != split.last.id
    and has_wings(mesh, split)
}

// What a collapse leaves of a triangle.
pub spec fn collapsed(fine: Mesh, split: Split, id: TriangleId) -> Triangle? {
  if id == split.first.id or id == split.last.id { return none }
  triangle = try fine.triangles.get(id)
  if split.moved.has(id) { triangle.replacing(split.vertex, split.parent) } else { triangle }
}

// Whether `split` records a collapse that turns the shape of `fine` into that of `coarse`.
pub spec fn is_collapse(fine: Mesh, split: Split, coarse: Mesh) -> Bool {
  opaque
  describes(split, fine)
    and (every id: VertexId {
      coarse.vertices.get(id) == if id == split.vertex { none } else { fine.vertices.get(id) }
    })
    and (every id: TriangleId { coarse.triangles.get(id) == collapsed(fine, split, id) })
}

// This is `describes`, for code.
fn Mesh.is_described_by(self, split: Split) -> Bool {
  claim never panics
  claim terminates
  claim result == describes(split, self)

  parent_position = @vertices.get(split.parent) else return false
  @vertices.get(split.vertex) == shifted(parent_position, split.offset)
    and split.moved.all(id => {
      @triangles.get(id) is some(moved) and moved.has(split.vertex) and not moved.has(split.parent)
    })
    and split.first.id != split.last.id
    and @triangles.get(split.first.id) == @wings(split).0
    and @triangles.get(split.last.id) == @wings(split).1
}

fn Mesh.can_move_unflipped(self, triangle: Triangle, split: Split) -> Bool {
  face_same_way(@face(triangle), @face(triangle.replacing(split.vertex, split.parent)))
}

// Returns false, and changes nothing, if a triangle would be flipped or left without area.
fn Mesh.collapse_shape(edit self, split: Split) -> Bool {
  require @is_described_by(split)
  proved require @has_corners() and describes(split, self)
  claim never panics except ["deep recursion"]
  claim if not result { identical(self, old self) }
  claim identical(@skin, old @skin)
  claim if result { is_collapse(old self, split, self) }
  claim if result { @triangles.size == old @triangles.size - triangles_per_split }

  // Each triangle is as it was, or else has area and faces the way that it did.
  claim every id, after in @triangles {
    (old @triangles).get(id) is some(before)
      and (after == before or is_unflipped((old self).face(before), (old self).face(after)))
  }

  if not split.moved.all(id => @can_move_unflipped(@triangles[id], split)) { return false }

  @triangles.swap_remove(split.first.id)
  @triangles.swap_remove(split.last.id)
  move_corners(edit @triangles, split.moved, split.vertex, split.parent)
  @vertices.swap_remove(split.vertex)
  true
}

pub spec fn adds_wing_materials(coarse: Mesh, split: Split, fine: Mesh) -> Bool {
  coarse.triangles.get(split.moved[0]) is some(first)
    and coarse.triangles.get(split.moved[split.moved.size - 1]) is some(last)
    and fine.materials() == coarse.materials() + [first.material, last.material]
}

// Returns false, and changes nothing, if the record doesn't fit this mesh.
fn Mesh.refine_shape(edit self, split: Split) -> Bool {
  claim never panics
  claim if not result { identical(self, old self) }
  claim if result { @triangles.size == old @triangles.size + triangles_per_split }
  claim identical(@skin, old @skin)
  claim if result { @has_moved(split) }
  claim if result { adds_wing_materials(old self, split, self) }
  claim every id, point in old @vertices { @vertices.get(id) == point }
  claim every palette: Palette {
    if (old self).is_valid(palette) { @is_valid(palette) }
  }

  // A split exactly undoes its collapse.
  claim every fine: Mesh {
    if is_collapse(fine, split, old self) { result and @has_shape_of(fine) }
  }

  parent_position = @vertices.get(split.parent) else return false
  fits = not @vertices.has(split.vertex)
    and split.moved.all(id => @triangles.get(id) is some(moved) and moved.has(split.parent))
    and split.first.id != split.last.id
    and not @triangles.has(split.first.id)
    and not @triangles.has(split.last.id)
  if not fits { return false }

  @vertices[split.vertex] = shifted(parent_position, split.offset)
  move_corners(edit @triangles, split.moved, split.parent, split.vertex)
  (first, last) = @wings(split)
  @triangles[split.first.id] = first
  @triangles[split.last.id] = last
  true
}

fn move_corners(
  edit triangles: Map<TriangleId, Triangle>,
  ids: [TriangleId],
  from: VertexId,
  to: VertexId,
) {
  proved require every id in ids { triangles.has(id) }
  claim triangles.size == old triangles.size
  claim materials_of(triangles.values()) == materials_of((old triangles).values())
  claim are_moved(old triangles, triangles, ids, from, to)

  for at, id in ids {
    invariant are_moved(old triangles, triangles, ids[..at], from, to)
    invariant materials_of(triangles.values()) == materials_of((old triangles).values())

    edit triangle = triangles[id]
    triangle = triangle.replacing(from, to)
  }
}

spec fn are_moved(
  before: Map<TriangleId, Triangle>,
  after: Map<TriangleId, Triangle>,
  ids: [TriangleId],
  from: VertexId,
  to: VertexId,
) -> Bool {
  every id: TriangleId {
    if ids.has(id) and before.get(id) is some(triangle) {
      after.get(id) == triangle.replacing(from, to)
    } else {
      after.get(id) == before.get(id)
    }
  }
}
