// Works out exactly how a triangle faces and what it encloses, and estimates lengths, dents and
// planes.
import big { Integer }
import ./model { Point, Triangle }

// Where a triangle's corners are.
pub data Face { a: Point, b: Point, c: Point }

pub fn Face.of(points: [Point], triangle: Triangle) -> Face {
  Face { a: points[triangle.a], b: points[triangle.b], c: points[triangle.c] }
}

pub spec data Exact { x: Int, y: Int, z: Int }

// This points out of the face's front, and its length is twice the face's area.
pub spec fn normal(face: Face) -> Exact {
  u = Exact { x: face.b.x - face.a.x, y: face.b.y - face.a.y, z: face.b.z - face.a.z }
  v = Exact { x: face.c.x - face.a.x, y: face.c.y - face.a.y, z: face.c.z - face.a.z }
  Exact { x: u.y * v.z - u.z * v.y, y: u.z * v.x - u.x * v.z, z: u.x * v.y - u.y * v.x }
}

pub spec fn has_area(face: Face) -> Bool { normal(face) != Exact { x: 0, y: 0, z: 0 } }

pub spec fn dot(m: Exact, n: Exact) -> Int { m.x * n.x + m.y * n.y + m.z * n.z }

pub spec fn is_unflipped(before: Face, after: Face) -> Bool {
  has_area(after) and dot(normal(before), normal(after)) > 0
}

// Whether both faces have area, and their fronts are less than a right angle apart.
pub fn face_same_way(before: Face, after: Face) -> Bool {
  claim result == (dot(normal(before), normal(after)) > 0)
  claim if result { has_area(after) }
  claim if after == Face { a: before.a, b: before.c, c: before.b } { not result }

  if small_normal(before) is some(m) and small_normal(after) is some(n) {
    return i128(m.x) * n.x + i128(m.y) * n.y + i128(m.z) * n.z > 0
  }

  big_normal(before).dot(big_normal(after)).sign() > 0
}

// Six times the volume between a face and a tip, which is negative if the tip is in front of it.
pub fn pyramid_volume(base: Face, tip: Point) -> Integer {
  claim result.value()
    == dot(normal(base), Exact { x: base.a.x - tip.x, y: base.a.y - tip.y, z: base.a.z - tip.z })

  if small_normal(base) is some(n) and short_side(tip, base.a) is some(u) {
    return Integer.from_i128(i128(n.x) * u.x + i128(n.y) * u.y + i128(n.z) * u.z)
  }

  big_normal(base).dot(big_side(tip, base.a))
}

// Whether the corners are all on one line.
pub fn is_line(face: Face) -> Bool {
  claim result == not has_area(face)

  if small_normal(face) is some(n) { return n == SmallNormal { x: 0, y: 0, z: 0 } }
  n = big_normal(face)
  n.x.is_zero() and n.y.is_zero() and n.z.is_zero()
}

// Whether the next face around corner `a`, which ends at `tip`, goes on in this one's plane.
pub fn is_flush(face: Face, tip: Point) -> Bool {
  pyramid_volume(face, tip).is_zero() and face_same_way(face, Face { a: face.a, b: face.c, c: tip })
}

// Sides up to this long have normals whose dot product fits in an i128.
const max_short = 1 << 30

type Short = Int where -max_short <= it <= max_short
type Area = Int where -2 * max_short * max_short <= it <= 2 * max_short * max_short

data ShortSide { x: Short, y: Short, z: Short }
data SmallNormal { x: Area, y: Area, z: Area }

fn short_side(from: Point, to: Point) -> ShortSide? {
  ShortSide {
    x: try Short.of(try to.x.checked_sub(from.x)),
    y: try Short.of(try to.y.checked_sub(from.y)),
    z: try Short.of(try to.z.checked_sub(from.z)),
  }
}

fn small_normal(face: Face) -> SmallNormal? {
  claim if result is some(n) { Exact { x: n.x, y: n.y, z: n.z } == normal(face) }

  u = try short_side(face.a, face.b)
  v = try short_side(face.a, face.c)
  SmallNormal { x: u.y * v.z - u.z * v.y, y: u.z * v.x - u.x * v.z, z: u.x * v.y - u.y * v.x }
}

data BigVector { x: Integer, y: Integer, z: Integer }

fn big_side(from: Point, to: Point) -> BigVector {
  BigVector {
    x: Integer.from_int(to.x).sub_int(from.x),
    y: Integer.from_int(to.y).sub_int(from.y),
    z: Integer.from_int(to.z).sub_int(from.z),
  }
}

fn big_normal(face: Face) -> BigVector {
  claim Exact { x: result.x.value(), y: result.y.value(), z: result.z.value() } == normal(face)

  u = big_side(face.a, face.b)
  v = big_side(face.a, face.c)
  BigVector {
    x: u.y.mul(v.z).sub(u.z.mul(v.y)),
    y: u.z.mul(v.x).sub(u.x.mul(v.z)),
    z: u.x.mul(v.y).sub(u.y.mul(v.x)),
  }
}

fn BigVector.dot(self, other: BigVector) -> Integer {
  @x.mul(other.x).add(@y.mul(other.y)).add(@z.mul(other.z))
}

// All that's below is in floats. Lengths and dents only order the collapses within a line of the
// queue, so their rounding breaks no rule. `RoughPlane` has to allow for it.
data Estimate { x: F64, y: F64, z: F64 }

inline fn side(from: Point, to: Point) -> Estimate {
  Estimate { x: gap(from.x, to.x), y: gap(from.y, to.y), z: gap(from.z, to.z) }
}

// An Int converts much faster than an i128, and to the same float.
fn gap(from: Int, to: Int) -> F64 {
  if to.checked_sub(from) is some(near) { F64(near) } else { F64(i128(to) - from) }
}

pub fn distance(from: Point, to: Point) -> F64 {
  u = side(from, to)
  (u.x * u.x + u.y * u.y + u.z * u.z).sqrt()
}

// Six times the volume that the face sweeps out when one of its corners moves to `target`.
pub fn swept_volume(face: Face, target: Point) -> F64 {
  (u, v, w) = (side(target, face.a), side(target, face.b), side(target, face.c))
  (
    w.x * (u.y * v.z - u.z * v.y) + w.y * (u.z * v.x - u.x * v.z) + w.z * (u.x * v.y - u.y * v.x)
  ).abs()
}

// A face's plane, with a margin for the rounding in each part of its normal.
//
// Rule 12 rests on that margin, since a vertex is never offered a parent that this puts off a
// plane. If it were too narrow, a collapse in place would be missed. If it's too wide, that only
// costs time, as each offer is then judged exactly.
pub type RoughPlane { origin: Point, normal: Estimate, margin: Estimate }

// Returns none if the face has no area, or too little to tell.
pub fn RoughPlane.of(face: Face) -> RoughPlane? {
  (u, v) = (side(face.a, face.b), side(face.a, face.c))
  (x, y, z) =
    (minus(u.y * v.z, u.z * v.y), minus(u.z * v.x, u.x * v.z), minus(u.x * v.y, u.y * v.x))
  if x.0 == 0.0 and y.0 == 0.0 and z.0 == 0.0 { return none }
  RoughPlane {
    origin: face.a,
    normal: Estimate { x: x.0, y: y.0, z: z.0 },
    margin: Estimate { x: x.1, y: y.1, z: z.1 },
  }
}

// Returns a difference and its margin. A term of `may_have` is rounded eight times on its way, each
// by 1.2e-16 of it at most.
fn minus(left: F64, right: F64) -> (F64, F64) { (left - right, 2e-15 * (left.abs() + right.abs())) }

// This is true of every point that's exactly in the plane.
pub fn RoughPlane.may_have(self, point: Point) -> Bool {
  w = side(@origin, point)
  (@normal.x * w.x + @normal.y * w.y + @normal.z * w.z).abs()
    <= @margin.x * w.x.abs() + @margin.y * w.y.abs() + @margin.z * w.z.abs()
}
