// Works out exactly how a triangle faces and what it encloses, and estimates lengths and dents.
import big { Integer }
import ./model { Point, Triangle }

// Where a triangle's corners are.
pub data Face { a: Point, b: Point, c: Point }

pub fn Face.of(points: [Point], triangle: Triangle) -> Face {
  Face { a: points[triangle.a], b: points[triangle.b], c: points[triangle.c] }
}

pub spec data Exact { x: Int, y: Int, z: Int }

// This points out of the face's front, and its length is twice the face's area.
pub spec fn normal(face: Face) -> Exact {
  u = Exact { x: face.b.x - face.a.x, y: face.b.y - face.a.y, z: face.b.z - face.a.z }
  v = Exact { x: face.c.x - face.a.x, y: face.c.y - face.a.y, z: face.c.z - face.a.z }
  Exact { x: u.y * v.z - u.z * v.y, y: u.z * v.x - u.x * v.z, z: u.x * v.y - u.y * v.x }
}

pub spec fn has_area(face: Face) -> Bool { normal(face) != Exact { x: 0, y: 0, z: 0 } }

pub spec fn dot(m: Exact, n: Exact) -> Int { m.x * n.x + m.y * n.y + m.z * n.z }

pub spec fn is_unflipped(before: Face, after: Face) -> Bool {
  has_area(after) and dot(normal(before), normal(after)) > 0
}

// Whether both faces have area, and their fronts are less than a right angle apart.
pub fn face_same_way(before: Face, after: Face) -> Bool {
  claim result == (dot(normal(before), normal(after)) > 0)
  claim if result { has_area(after) }
  claim if after == Face { a: before.a, b: before.c, c: before.b } { not result }

  if small_normal(before) is some(m) and small_normal(after) is some(n) {
    return i128(m.x) * n.x + i128(m.y) * n.y + i128(m.z) * n.z > 0
  }

  big_normal(before).dot(big_normal(after)).sign() > 0
}

// Six times the volume between a face and a tip, which is negative if the tip is in front of it.
pub fn pyramid_volume(base: Face, tip: Point) -> Integer {
  claim result.value()
    == dot(normal(base), Exact { x: base.a.x - tip.x, y: base.a.y - tip.y, z: base.a.z - tip.z })

  if small_normal(base) is some(n) and short_side(tip, base.a) is some(u) {
    return Integer.from_i128(i128(n.x) * u.x + i128(n.y) * u.y + i128(n.z) * u.z)
  }

  big_normal(base).dot(big_side(tip, base.a))
}

// Sides up to this long have normals whose dot product fits in an i128.
const max_short = 1 << 30

type Short = Int where -max_short <= it <= max_short
type Area = Int where -2 * max_short * max_short <= it <= 2 * max_short * max_short

data ShortSide { x: Short, y: Short, z: Short }
data SmallNormal { x: Area, y: Area, z: Area }

fn short_side(from: Point, to: Point) -> ShortSide? {
  ShortSide {
    x: try Short.of(try to.x.checked_sub(from.x)),
    y: try Short.of(try to.y.checked_sub(from.y)),
    z: try Short.of(try to.z.checked_sub(from.z)),
  }
}

fn small_normal(face: Face) -> SmallNormal? {
  claim if result is some(n) { Exact { x: n.x, y: n.y, z: n.z } == normal(face) }

  u = try short_side(face.a, face.b)
  v = try short_side(face.a, face.c)
  SmallNormal { x: u.y * v.z - u.z * v.y, y: u.z * v.x - u.x * v.z, z: u.x * v.y - u.y * v.x }
}

data BigVector { x: Integer, y: Integer, z: Integer }

fn big_side(from: Point, to: Point) -> BigVector {
  BigVector {
    x: Integer.from_int(to.x).sub_int(from.x),
    y: Integer.from_int(to.y).sub_int(from.y),
    z: Integer.from_int(to.z).sub_int(from.z),
  }
}

fn big_normal(face: Face) -> BigVector {
  claim Exact { x: result.x.value(), y: result.y.value(), z: result.z.value() } == normal(face)

  u = big_side(face.a, face.b)
  v = big_side(face.a, face.c)
  BigVector {
    x: u.y.mul(v.z).sub(u.z.mul(v.y)),
    y: u.z.mul(v.x).sub(u.x.mul(v.z)),
    z: u.x.mul(v.y).sub(u.y.mul(v.x)),
  }
}

fn BigVector.dot(self, other: BigVector) -> Integer {
  @x.mul(other.x).add(@y.mul(other.y)).add(@z.mul(other.z))
}

// The estimates below only put collapses in order, so rounding can't make a model wrong.
data Estimate { x: F64, y: F64, z: F64 }

fn side(from: Point, to: Point) -> Estimate {
  Estimate { x: F64(i128(to.x) - from.x), y: F64(i128(to.y) - from.y), z: F64(i128(to.z) - from.z) }
}

pub fn distance(from: Point, to: Point) -> F64 {
  u = side(from, to)
  (u.x * u.x + u.y * u.y + u.z * u.z).sqrt()
}

// Six times the volume that the face sweeps out when one of its corners moves to `target`.
pub fn swept_volume(face: Face, target: Point) -> F64 {
  (u, v, w) = (side(target, face.a), side(target, face.b), side(target, face.c))
  (
    w.x * (u.y * v.z - u.z * v.y) + w.y * (u.z * v.x - u.x * v.z) + w.z * (u.x * v.y - u.y * v.x)
  ).abs()
}
