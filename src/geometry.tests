fn at(x: Int, y: Int, z: Int) -> Point { Point { x, y, z } }

test "a face may turn by anything less than a right angle" {
  size = each(1, max_short, max_short + 1, Int.max_value())
  floor = Face { a: at(0, 0, 0), b: at(size, 0, 0), c: at(0, size, 0) }
  expect face_same_way(floor, floor)
  expect face_same_way(floor, Face { ..floor, c: at(0, 1, size) })
  expect not face_same_way(floor, Face { ..floor, c: at(0, 0, size) })
  expect not face_same_way(floor, Face { ..floor, c: at(0, -1, size) })
}

test "a face without area faces no way" {
  floor = Face { a: at(0, 0, 0), b: at(2, 2, 0), c: at(0, 2, 0) }
  line = Face { ..floor, c: at(1, 1, 0) }
  expect not face_same_way(floor, line) and not face_same_way(line, floor)
}

test "one unit tells a sliver from a line across the whole range of coordinates" {
  (low, high) = (Int.min_value(), Int.max_value())
  sliver = Face { a: at(low, low, 0), b: at(high, high, 0), c: at(0, 1, 0) }
  expect face_same_way(sliver, Face { ..sliver, c: at(0, 2, 0) })
  expect not face_same_way(sliver, Face { ..sliver, c: at(0, 0, 0) })
  expect not face_same_way(sliver, Face { ..sliver, c: at(0, -1, 0) })
}

test "lengths and volumes" {
  floor = Face { a: at(0, 0, 0), b: at(2, 0, 0), c: at(0, 3, 0) }
  expect distance(at(1, 1, 1), at(2, 3, -1)) == 3.0
  expect swept_volume(floor, at(7, 7, 0)) == 0.0
  expect swept_volume(floor, at(7, 7, each(-5, 5))) == 30.0
}

test "one unit tells a flat face from a crease, and a fold isn't flat" {
  size = each(2, max_short + 1, Int.max_value() - 1)
  slope = Face { a: at(0, 0, 0), b: at(size, 0, size), c: at(0, size, 1) }
  expect is_flush(slope, at(-size, 0, -size))
  expect not is_flush(slope, at(-size, 0, 1 - size))
  expect not is_flush(slope, at(1, 0, 1))
  expect is_line(Face { ..slope, c: at(1, 0, 1) }) and not is_line(Face { ..slope, c: at(1, 0, 0) })
}

type Large = Int where -(1 << 54) <= it <= 1 << 54

test "rounding never puts a point off its plane" (
  o: [Large; 3],
  u: [Large; 3],
  v: [Large; 3],
  steps: [i8; 6],
) {
  corners = [0, 2, 4].map(first => {
    parts = [0, 1, 2].map(axis => o[axis] + steps[first] * u[axis] + steps[first + 1] * v[axis])
    at(parts[0], parts[1], parts[2])
  })

  plane = RoughPlane.of(Face { a: at(o[0], o[1], o[2]), b: corners[0], c: corners[1] }) else return
  expect plane.may_have(corners[2])
}
