// The collapse and the split in full: each changes the mesh's shape, and its skin to suit.
part of mesh

// The values that a collapse gives to the corners that it moves. One that isn't here keeps its own.
pub data Arrivals {
  textures: Map<TriangleId, Texture> = Map(),
  normals: Map<TriangleId, Normal> = Map(),
}

// Whether `split` records all that a collapse did to turn `fine` into `coarse`.
pub spec fn is_step(fine: Mesh, split: Split, coarse: Mesh) -> Bool {
  is_collapse(fine, split, coarse) and restores_skin(fine, split, coarse.skin)
}

spec fn restores_skin(fine: Mesh, split: Split, coarse: Skin) -> Bool {
  opaque
  undoes(split.textures, ring_in(fine, split), coarse.textures, fine.skin.textures)
    and undoes(split.normals, ring_in(fine, split), coarse.normals, fine.skin.normals)
}

pub spec fn Arrivals.are_in(self, fine: Mesh, split: Split, coarse: Skin) -> Bool {
  has_arrivals(fine.skin.textures, ring_in(fine, split), @textures, coarse.textures)
    and has_arrivals(fine.skin.normals, ring_in(fine, split), @normals, coarse.normals)
}

// Makes the collapse that `split` undoes, and fills in its patches. Returns false, and changes
// nothing, if that would flip a triangle or leave one without area.
pub fn Mesh.collapse(edit self, edit split: Split, arrivals: Arrivals) -> Bool {
  proved require @has_corners() and describes(split, self)
  claim never panics except ["deep recursion"]
  claim if not result { identical(self, old self) }
  claim split.without_patches() == (old split).without_patches()
  claim if result {
    is_step(old self, split, self)
      and is_collapse(old self, old split, self)
      and arrivals.are_in(old self, old split, @skin)
  }

  claim if result { @triangles.size == old @triangles.size - triangles_per_split }

  // No other vertex is moved or removed.
  claim every id: VertexId {
    id == split.vertex or @vertices.get(id) == (old @vertices).get(id)
  }

  // Each triangle is as it was, or else has area and faces the way that it did.
  claim every id, after in @triangles {
    (old @triangles).get(id) is some(before)
      and (after == before or is_unflipped((old self).face(before), (old self).face(after)))
  }

  ring = @ring(split)

  // allow(slow-guard): it only visits the triangles that the collapse moves.
  if not @collapse_shape(split) { return false }
  split.textures = collapse_layer(edit @skin.textures, ring, arrivals.textures)
  split.normals = collapse_layer(edit @skin.normals, ring, arrivals.normals)
  true
}

// Undoes a collapse. Returns false, and changes nothing, if the record doesn't fit this mesh.
pub fn Mesh.refine(edit self, split: Split) -> Bool {
  claim never panics
  claim if not result { identical(self, old self) }
  claim if result { @triangles.size == old @triangles.size + triangles_per_split }
  claim if result { adds_wing_materials(old self, split, self) }
  claim every id, point in old @vertices { @vertices.get(id) == point }
  claim every palette: Palette {
    if (old self).is_valid(palette) { @is_valid(palette) }
  }

  // A split exactly undoes its collapse.
  claim every fine: Mesh {
    if is_step(fine, split, old self) { result and @matches(fine) }
  }

  ring_size = ring_size_for(split.moved)
  fits = patches.fits(split.textures, ring_size) and patches.fits(split.normals, ring_size)
  if not fits or not @refine_shape(split) { return false }
  if @skin.is_empty() and not split.has_patches() {
    prove every fine: Mesh {
      if restores_skin(fine, split, @skin) { @skin.matches(fine.skin) }
    } by {
      bare_step_adds_no_skin(fine, split, @skin)
    }

    return true
  }

  ring = @ring(split)
  prove every fine: Mesh {
    if @has_shape_of(fine) { ring == ring_in(fine, split) }
  }

  refine_layer(edit @skin.textures, ring, split.textures)
  refine_layer(edit @skin.normals, ring, split.normals)
  true
}

// Whether the split's moved triangles are at its vertex.
spec fn Mesh.has_moved(self, split: Split) -> Bool {
  every id in split.moved {
    @triangles.get(id) is some(moved) and moved.has(split.vertex)
  }
}

// The corners at the split's vertex, from its first wing to its last.
pub spec fn ring_in(fine: Mesh, split: Split) -> List<CornerId> {
  [split.first.at_vertex()]
    + split.moved.map(id => corner_at(fine.triangles, id, split.vertex))
    + [split.last.at_vertex()]
}

pub spec fn corner_at(
  triangles: Map<TriangleId, Triangle>,
  id: TriangleId,
  vertex: VertexId,
) -> CornerId {
  if triangles.get(id) is some(triangle) and triangle.has(vertex) {
    CornerId { id, corner: triangle.corner_of(vertex) }
  } else {
    CornerId { id, corner: 0 }
  }
}

fn Mesh.ring(self, split: Split) -> List<CornerId> {
  proved require @has_moved(split)
  claim never panics
  claim result == ring_in(self, split)

  var ring = List<CornerId>()
  ring.reserve(ring_size_for(split.moved))
  ring.push(split.first.at_vertex())
  for id in split.moved {
    ring.push(CornerId { id, corner: @triangles[id].corner_of(split.vertex) })
  }

  ring.push(split.last.at_vertex())
  ring
}

pub fn Wing.at_vertex(self) -> CornerId { CornerId { id: @id, corner: @corner } }
