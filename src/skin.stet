// The texture coordinates and normals at the corners of a model's triangles.
import ./model { Corner, CornerId, TriangleId }
import ./values { Normal, Texture }

// A value for each corner of a triangle.
pub data Trio<T> { a: T, b: T, c: T }

pub fn Trio.at<T: Copy>(self, corner: Corner) -> T {
  match corner {
    0 => @a
    1 => @b
    2 => @c
  }
}

pub fn Trio.replacing<T: Copy>(self, corner: Corner, take value: T) -> Trio<T> {
  match corner {
    0 => Trio { ..self, a: value }
    1 => Trio { ..self, b: value }
    2 => Trio { ..self, c: value }
  }
}

pub fn Trio.starting_at<T>(corner: Corner, take first: T, take next: T, take last: T) -> Trio<T> {
  match corner {
    0 => Trio { a: first, b: next, c: last }
    1 => Trio { a: last, b: first, c: next }
    2 => Trio { a: next, b: last, c: first }
  }
}

// One kind of value. It leaves out the triangles that have none of that kind.
pub type Layer<T> = Map<TriangleId, Trio<T>>

pub fn value_at<T: Copy>(layer: Layer<T>, at: CornerId) -> T? { layer.get(at.id)?.at(at.corner) }

pub proof fn corners_settle_trio<T: Equal + Copy>(one: Layer<T>, other: Layer<T>, at: CornerId) {
  claim if value_at(one, at) == value_at(other, at)
      and value_at(one, at.next()) == value_at(other, at.next())
      and value_at(one, at.previous()) == value_at(other, at.previous()) {
    one.get(at.id) == other.get(at.id)
  }
}

pub fn put<T>(edit layer: Layer<T>, id: TriangleId, take values: Trio<T>?) {
  match take values {
    some(trio) => layer[id] = trio
    none => _ = layer.swap_remove(id)
  }
}

pub data Skin { textures: Layer<Texture> = Map(), normals: Layer<Normal> = Map() }

pub fn Skin.is_empty(self) -> Bool { @textures.is_empty() and @normals.is_empty() }

// Whether it has values only for the first `count` triangles.
pub spec fn Skin.is_within(self, count: Int) -> Bool {
  (every id, _ in @textures { id < count }) and (every id, _ in @normals { id < count })
}

pub spec fn Skin.matches(self, other: Skin) -> Bool {
  (every id: TriangleId { @textures.get(id) == other.textures.get(id) })
    and (every id: TriangleId { @normals.get(id) == other.normals.get(id) })
}

// Whether `listed` has the values of just these triangles, each under its position in `ids`.
pub spec fn Skin.is_listed_by(self, listed: Skin, ids: [TriangleId]) -> Bool {
  is_renumbered(@textures, ids, listed.textures) and is_renumbered(@normals, ids, listed.normals)
}

spec fn is_renumbered<T: Equal + Copy>(
  layer: Layer<T>,
  ids: [TriangleId],
  listed: Layer<T>,
) -> Bool {
  every at: TriangleId {
    listed.get(at) == if at < ids.size { layer.get(ids[at]) } else { none }
  }
}

pub fn Skin.renumbered(self, ids: [TriangleId]) -> Skin {
  claim never panics
  claim terminates
  claim @is_listed_by(result, ids)

  Skin { textures: renumbered(@textures, ids), normals: renumbered(@normals, ids) }
}

fn renumbered<T: Equal + Copy + Owned>(layer: Layer<T>, ids: [TriangleId]) -> Layer<T> {
  claim is_renumbered(layer, ids, result)

  var listed: Layer<T> = Map()
  for at, id in ids {
    if layer.get(id) is some(values) { listed[at] = values }
  }

  listed
}
