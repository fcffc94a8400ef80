// Works out exactly which way a triangle's corners run in the texture.
import big { Integer }
import ./model { Corner }
import ./skin { Trio }
import ./values { Number, Texture }

// Whether a triangle is mirrored, unmirrored or without area in the texture, just as it came.
pub spec fn is_unsmeared(original: Trio<Texture>, changed: Trio<Texture>) -> Bool {
  (before, after) = (texture_area(original), texture_area(changed))
  (before == 0 and after == 0) or (before > 0 and after > 0) or (before < 0 and after < 0)
}

pub fn keeps_winding(original: Trio<Texture>, changed: Trio<Texture>) -> Bool {
  claim never panics except ["deep recursion"]
  claim result == is_unsmeared(original, changed)

  area_of(changed).sign() == area_of(original).sign()
}

// Twice the area, which is negative if the corners run clockwise. Each axis is measured in the
// finest decimal place that the corners use on it, so only the sign can be compared.
pub spec fn texture_area(corners: Trio<Texture>) -> Int {
  opaque
  (u, v) = (on_axis(corners, 0), on_axis(corners, 1))
  side_to(u, 1) * side_to(v, 2) - side_to(u, 2) * side_to(v, 1)
}

spec fn side_to(numbers: Trio<Number>, corner: Corner) -> Int {
  opaque
  place = finest_place(numbers)
  in_units(numbers.at(corner), place) - in_units(numbers.a, place)
}

spec fn in_units(number: Number, place: Int) -> Int {
  number.digits * big.power(10, number.exponent - place)
}

fn area_of(corners: Trio<Texture>) -> Integer {
  claim never panics except ["deep recursion"]
  claim result.value() == texture_area(corners)

  (u, v) = (sides(on_axis(corners, 0)), sides(on_axis(corners, 1)))
  u.0.mul(v.1).sub(u.1.mul(v.0))
}

fn on_axis(corners: Trio<Texture>, axis: Size) -> Trio<Number> {
  Trio { a: corners.a.number(axis), b: corners.b.number(axis), c: corners.c.number(axis) }
}

fn finest_place(numbers: Trio<Number>) -> Int {
  min(numbers.a.exponent, min(numbers.b.exponent, numbers.c.exponent))
}

// How far the second and the third number are from the first.
fn sides(numbers: Trio<Number>) -> (Integer, Integer) {
  claim result.0.value() == side_to(numbers, 1) and result.1.value() == side_to(numbers, 2)

  place = finest_place(numbers)
  start = scaled(numbers.a, place)
  (scaled(numbers.b, place).sub(start), scaled(numbers.c, place).sub(start))
}

fn scaled(number: Number, place: Int) -> Integer {
  proved require 0 <= number.exponent - place <= Size.largest()
  claim result.value() == in_units(number, place)

  digits = Integer.from_i128(number.digits)
  if number.exponent == place { return digits }
  digits.mul(Integer.from_int(10).pow(number.exponent - place))
}
