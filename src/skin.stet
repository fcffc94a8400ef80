// The texture coordinates and normals at the corners of a model's triangles.
import ./model { Corner, CornerId, TriangleId }
import ./values { Normal, Texture }

// A value for each corner of a triangle.
pub data Trio<T> { a: T, b: T, c: T }

pub fn Trio.at<T: Copy>(self, corner: Corner) -> T {
  match corner {
    0 => @a
    1 => @b
    2 => @c
  }
}

// One kind of value. It leaves out the triangles that have none of that kind.
pub type Layer<T> = Map<TriangleId, Trio<T>>

pub fn value_at<T: Copy>(layer: Layer<T>, at: CornerId) -> T? { layer.get(at.id)?.at(at.corner) }

pub data Skin { textures: Layer<Texture> = Map(), normals: Layer<Normal> = Map() }

// Whether it has values only for the first `count` triangles.
pub spec fn Skin.is_within(self, count: Int) -> Bool {
  (every id, _ in @textures { id < count }) and (every id, _ in @normals { id < count })
}
