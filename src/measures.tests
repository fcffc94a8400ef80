// Measurements for the other tests. They follow SPEC.md and NOTES.md, and share nothing with the
// code that they check.
import ./model { Model, Triangle }

// This points out of the triangle's front, and its length is twice the triangle's area.
pub fn front(model: Model, triangle: Triangle) -> [Int; 3] {
  corners = triangle.corners().map(vertex => model.vertices[vertex])
  var sum = [0; 3]
  for at, p in corners {
    q = corners[(at + 1) % 3]
    sum[0] += (p.y - q.y) * (p.z + q.z)
    sum[1] += (p.z - q.z) * (p.x + q.x)
    sum[2] += (p.x - q.x) * (p.y + q.y)
  }

  sum
}

// Six times what the triangles enclose, which is negative if they face inward.
pub fn volume(model: Model, triangles: [Triangle]) -> Int {
  triangles.sum(t => front(model, t)[2] * t.corners().sum(vertex => model.vertices[vertex].z))
}

// The sides of triangles that have no triangle of the same material across them.
pub fn boundary_sides(triangles: [Triangle]) -> Set<(Size, Size, Size)> {
  var sides = Set<(Size, Size, Size)>()
  for t in triangles {
    sides.extend([(t.a, t.b, t.material), (t.b, t.c, t.material), (t.c, t.a, t.material)])
  }

  sides.filter(((from, to, material)) => not sides.has((to, from, material)))
}
