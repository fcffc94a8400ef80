// The bytes of the coarse model's shape, which in version 1 are all of level 0.
part of records

const origin = Point { x: 0, y: 0, z: 0 }

type VertexEntry = MapEntry<VertexId, Point>
type TriangleEntry = MapEntry<TriangleId, Triangle>

// Whether the bytes have the palette, and then the mesh's vertices and triangles in some order.
pub spec fn spells_shape(bytes: [u8], palette: Palette, mesh: Mesh) -> Bool {
  opaque
  any vertices: List<VertexEntry> {
    any triangles: List<TriangleEntry> {
      lists(vertices, mesh.vertices)
        and lists(triangles, mesh.triangles)
        and bytes == shape_bytes(palette, vertices, triangles)
    }
  }
}

spec fn shape_bytes(
  palette: Palette,
  vertices: [VertexEntry],
  triangles: [TriangleEntry],
) -> List<u8> {
  names_bytes(palette.libraries)
    + names_bytes(palette.materials)
    + vertices_bytes(vertices)
    + triangles_bytes(triangles)
}

pub fn encode_shape(palette: Palette, mesh: Mesh) -> List<u8> {
  claim never panics
  claim spells_shape(result, palette, mesh)

  (vertices, triangles) = (entries_by_id(mesh.vertices), entries_by_id(mesh.triangles))
  var out = List<u8>()
  put_names(edit out, palette.libraries)
  put_names(edit out, palette.materials)
  put_vertices(edit out, vertices)
  put_triangles(edit out, triangles)
  out
}

pub fn decode_shape(bytes: [u8]) -> (Palette, Mesh) {
  claim if succeeds { result.0.is_valid() and result.1.is_valid(result.0) }
  claim if succeeds { result.1.skin.is_empty() }
  claim every names: Palette {
    every written: Mesh {
      if spells_shape(bytes, names, written) and names.is_valid() and written.is_valid(names) {
        succeeds
          and result.0 == names
          and result.1.has_shape_of(written)
          and result.1.triangles.size == written.triangles.size
      }
    }
  }

  (palette, mesh) = read_shape(bytes)
  is_valid = mesh.triangles.all((_, triangle) => {
    triangle.material < palette.materials.size
      and triangle.corners().all(corner => mesh.vertices.has(corner))
  })

  prove is_valid == mesh.is_valid(palette)
  if not is_valid { fail Malformed {} }
  (palette, mesh)
}

fn read_shape(bytes: [u8]) -> (Palette, Mesh) {
  claim if succeeds { result.0.is_valid() and result.1.skin.is_empty() }
  claim every palette: Palette {
    every vertices: List<VertexEntry> {
      every triangles: List<TriangleEntry> {
        if bytes == shape_bytes(palette, vertices, triangles)
            and palette.is_valid()
            and ids_differ(vertices)
            and ids_differ(triangles) {
          succeeds
            and result.0 == palette
            and lists(vertices, result.1.vertices)
            and lists(triangles, result.1.triangles)
        }
      }
    }
  }

  var input = cursor.new(bytes)
  libraries = read_names(edit input)
  materials = read_names(edit input)
  mesh = Mesh { vertices: read_vertices(edit input), triangles: read_triangles(edit input) }
  if not input.is_at_end() { fail Malformed {} }
  (Palette { libraries, materials }, mesh)
}

spec fn ids_differ<T>(entries: [MapEntry<Size, T>]) -> Bool {
  every later in 0..entries.size {
    every earlier in 0..later { entries[earlier].key != entries[later].key }
  }
}

// Whether these are all of the map's entries, once each.
spec fn lists<T: Equal + Copy>(entries: [MapEntry<Size, T>], items: Map<Size, T>) -> Bool {
  entries.size == items.size
    and ids_differ(entries)
    and (every entry in entries { items.get(entry.key) == entry.value })
    and every id: Size {
      if items.has(id) {
        any entry in entries { entry.key == id }
      }
    }
}

fn entries_by_id<T: Equal + Copy>(items: Map<Size, T>) -> List<MapEntry<Size, T>> {
  claim lists(result, items)

  items.entry_list().sorted_by(entry => entry.key)
}

spec fn vertices_bytes(entries: [VertexEntry]) -> List<u8> {
  leb128.encoding(entries.size) + vertices_after(entries, 0, origin)
}

spec fn vertices_after(entries: [VertexEntry], id: VertexId, point: Point) -> List<u8> {
  first = entries.first() else return []
  id_bytes(first.key, id)
    + offset_bytes(offset_between(point, first.value))
    + vertices_after(entries[1..], first.key, first.value)
}

fn put_vertices(edit out: List<u8>, entries: [VertexEntry]) {
  claim out == old out + vertices_bytes(entries)

  put_count(edit out, entries.size)
  var id: VertexId = 0, point = origin
  for at, entry in entries {
    invariant out + vertices_after(entries[at..], id, point) == old out + vertices_bytes(entries)

    put_id(edit out, entry.key, id)
    put_offset(edit out, offset_between(point, entry.value))
    (id, point) = (entry.key, entry.value)
  }
}

fn read_vertices(edit input: Cursor) -> Map<VertexId, Point> {
  claim every entries: List<VertexEntry> {
    if ids_differ(entries) and (old input.rest).starts_with(vertices_bytes(entries)) {
      succeeds and lists(entries, result) and old input.rest == vertices_bytes(entries) + input.rest
    }
  }

  count = read_count(edit input)
  var vertices = Map<VertexId, Point>(), id: VertexId = 0, point = origin
  for at in 0..count {
    invariant every entries: List<VertexEntry> {
      if ids_differ(entries) and (old input.rest).starts_with(vertices_bytes(entries)) {
        count == entries.size
          and vertices.entry_list() == entries[..at]
          and input.rest
            == vertices_after(entries[at..], id, point)
              + (old input.rest)[vertices_bytes(entries).size..]
      }
    }

    id = read_id(edit input, id)
    point = shifted(point, read_offset(edit input))
    if vertices.has(id) { fail Malformed {} }
    vertices[id] = point
  }

  vertices
}

spec fn triangles_bytes(entries: [TriangleEntry]) -> List<u8> {
  leb128.encoding(entries.size) + triangles_after(entries, 0)
}

spec fn triangles_after(entries: [TriangleEntry], id: TriangleId) -> List<u8> {
  first = entries.first() else return []
  id_bytes(first.key, id) + triangle_bytes(first.value) + triangles_after(entries[1..], first.key)
}

fn put_triangles(edit out: List<u8>, entries: [TriangleEntry]) {
  claim out == old out + triangles_bytes(entries)

  put_count(edit out, entries.size)
  var id: TriangleId = 0
  for at, entry in entries {
    invariant out + triangles_after(entries[at..], id) == old out + triangles_bytes(entries)

    put_id(edit out, entry.key, id)
    put_triangle(edit out, entry.value)
    id = entry.key
  }
}

fn read_triangles(edit input: Cursor) -> Map<TriangleId, Triangle> {
  claim every entries: List<TriangleEntry> {
    if ids_differ(entries) and (old input.rest).starts_with(triangles_bytes(entries)) {
      succeeds
        and lists(entries, result)
        and old input.rest == triangles_bytes(entries) + input.rest
    }
  }

  count = read_count(edit input)
  var triangles = Map<TriangleId, Triangle>(), id: TriangleId = 0
  for at in 0..count {
    invariant every entries: List<TriangleEntry> {
      if ids_differ(entries) and (old input.rest).starts_with(triangles_bytes(entries)) {
        count == entries.size
          and triangles.entry_list() == entries[..at]
          and input.rest
            == triangles_after(entries[at..], id)
              + (old input.rest)[triangles_bytes(entries).size..]
      }
    }

    id = read_id(edit input, id)
    triangle = read_triangle(edit input)
    if triangles.has(id) { fail Malformed {} }
    triangles[id] = triangle
  }

  triangles
}
