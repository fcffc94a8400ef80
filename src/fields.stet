// The fields that a file is made of. FORMAT.md describes them.
//
// Each has a spec function that gives its bytes. Its writer claims to append those, and its reader
// claims that if they come next, it returns the same value and moves past them.
part value_field

import cursor { Cursor }
import leb128
import ./model { Name, Point, Triangle, is_one_line }
import ./values { Value }

pub data Malformed {}

pub table Version | number: u8 {
  shape_only      | 1
  with_skin       | 2
}

pub fn Version.numbered(number: u8) -> Version? {
  claim every version: Version { (result == version) == (version.number == number) }

  Version.all.first_where(known => known.number == number)
}

pub fn put_count(edit out: List<u8>, count: Size) {
  claim out == old out + leb128.encoding(count)

  leb128.put(edit out, u64(count))
}

pub fn read_count(edit input: Cursor) -> Size {
  claim if succeeds {
    input.rest.size < old input.rest.size and (old input.rest).ends_with(input.rest)
  }

  claim every count: Size {
    if (old input.rest).starts_with(leb128.encoding(count)) {
      succeeds and result == count and old input.rest == leb128.encoding(count) + input.rest
    }
  }

  input.varint_size()
}

spec fn difference_bytes(amount: Int) -> List<u8> {
  leb128.encoding(if amount < 0 { -2 * amount - 1 } else { 2 * amount })
}

fn put_difference(edit out: List<u8>, amount: Int) {
  claim out == old out + difference_bytes(amount)

  proof zigzag_alternates(amount)
  leb128.put_zigzag(edit out, amount)
}

fn read_difference(edit input: Cursor) -> Int {
  claim every amount: Int {
    if (old input.rest).starts_with(difference_bytes(amount)) {
      succeeds and result == amount and old input.rest == difference_bytes(amount) + input.rest
    }
  }

  input.zigzag_varint()
}

proof fn zigzag_alternates(amount: Int) {
  claim Int(leb128.zigzag(amount)) == if amount < 0 { -2 * amount - 1 } else { 2 * amount }
}

// Neighbors tend to have close ids, so an id is written as its difference from a related one.
pub spec fn id_bytes(id: Size, near: Size) -> List<u8> { difference_bytes(id - near) }

pub fn put_id(edit out: List<u8>, id: Size, near: Size) {
  claim out == old out + id_bytes(id, near)

  put_difference(edit out, id - near)
}

pub fn read_id(edit input: Cursor, near: Size) -> Size {
  claim every id: Size {
    if (old input.rest).starts_with(id_bytes(id, near)) {
      succeeds and result == id and old input.rest == id_bytes(id, near) + input.rest
    }
  }

  sum = read_difference(edit input).checked_add(near) else fail Malformed {}
  Size.of(sum) else fail Malformed {}
}

// Each id is near the one before it. Their count isn't written.
pub spec fn ids_bytes(ids: [Size], near: Size) -> List<u8> {
  first = ids.first() else return []
  id_bytes(first, near) + ids_bytes(ids[1..], first)
}

pub fn put_ids(edit out: List<u8>, ids: [Size], near: Size) {
  claim out == old out + ids_bytes(ids, near)

  var previous = near
  for id in ids {
    put_id(edit out, id, previous)
    previous = id
  }
}

pub fn read_ids(edit input: Cursor, count: Size, near: Size) -> List<Size> {
  claim if succeeds {
    result.size == count and input.rest.size <= old input.rest.size
  }

  claim every ids: List<Size> {
    if ids.size == count and (old input.rest).starts_with(ids_bytes(ids, near)) {
      succeeds and result == ids and old input.rest == ids_bytes(ids, near) + input.rest
    }
  }

  var found = List<Size>(), previous = near
  for at in 0..count {
    invariant every ids: List<Size> {
      if ids.size == count and (old input.rest).starts_with(ids_bytes(ids, near)) {
        found == ids[..at]
          and input.rest
            == ids_bytes(ids[at..], previous) + (old input.rest)[ids_bytes(ids, near).size..]
      }
    }

    previous = read_id(edit input, previous)
    found.push(previous)
  }

  found
}

pub spec fn offset_bytes(offset: Point) -> List<u8> {
  difference_bytes(offset.x) + difference_bytes(offset.y) + difference_bytes(offset.z)
}

pub fn put_offset(edit out: List<u8>, offset: Point) {
  claim out == old out + offset_bytes(offset)

  put_difference(edit out, offset.x)
  put_difference(edit out, offset.y)
  put_difference(edit out, offset.z)
}

pub fn read_offset(edit input: Cursor) -> Point {
  claim every offset: Point {
    if (old input.rest).starts_with(offset_bytes(offset)) {
      succeeds and result == offset and old input.rest == offset_bytes(offset) + input.rest
    }
  }

  Point {
    x: read_difference(edit input),
    y: read_difference(edit input),
    z: read_difference(edit input),
  }
}

pub spec fn triangle_bytes(triangle: Triangle) -> List<u8> {
  leb128.encoding(triangle.a)
    + id_bytes(triangle.b, triangle.a)
    + id_bytes(triangle.c, triangle.a)
    + leb128.encoding(triangle.material)
}

pub fn put_triangle(edit out: List<u8>, triangle: Triangle) {
  claim out == old out + triangle_bytes(triangle)

  put_count(edit out, triangle.a)
  put_id(edit out, triangle.b, triangle.a)
  put_id(edit out, triangle.c, triangle.a)
  put_count(edit out, triangle.material)
}

pub fn read_triangle(edit input: Cursor) -> Triangle {
  claim every triangle: Triangle {
    if (old input.rest).starts_with(triangle_bytes(triangle)) {
      succeeds and result == triangle and old input.rest == triangle_bytes(triangle) + input.rest
    }
  }

  a = read_count(edit input)
  Triangle {
    a,
    b: read_id(edit input, a),
    c: read_id(edit input, a),
    material: read_count(edit input),
  }
}

pub spec fn section_bytes(contents: [u8]) -> List<u8> { leb128.encoding(contents.size) + contents }

pub fn read_section(edit input: Cursor) -> [u8] {
  claim if succeeds { input.rest.size < old input.rest.size }
  claim every contents: List<u8> {
    if (old input.rest).starts_with(section_bytes(contents)) {
      succeeds and result == contents and old input.rest == section_bytes(contents) + input.rest
    }
  }

  input.length_prefixed()
}

spec fn name_bytes(name: Name) -> List<u8> { leb128.encoding(name.size) + name }

fn read_name(edit input: Cursor) -> Name {
  claim if succeeds { is_one_line(result) }
  claim every name: Name {
    if is_one_line(name) and (old input.rest).starts_with(name_bytes(name)) {
      succeeds and result == name and old input.rest == name_bytes(name) + input.rest
    }
  }

  found = input.length_prefixed()
  if found.has('\n') or found.has('\r') { fail Malformed {} }
  found
}

pub spec fn names_bytes(names: [Name]) -> List<u8> {
  leb128.encoding(names.size) + names.flat_map(name_bytes)
}

pub fn put_names(edit out: List<u8>, names: [Name]) {
  claim out == old out + names_bytes(names)

  put_count(edit out, names.size)
  for at, name in names {
    invariant out == old out + leb128.encoding(names.size) + names[..at].flat_map(name_bytes)

    cursor.put_length_prefixed(edit out, name)
  }
}

pub fn read_names(edit input: Cursor) -> List<Name> {
  claim if succeeds { result.all(is_one_line) }
  claim every names: List<Name> {
    if names.all(is_one_line) and (old input.rest).starts_with(names_bytes(names)) {
      succeeds and result == names and old input.rest == names_bytes(names) + input.rest
    }
  }

  count = read_count(edit input)
  var found = List<Name>()
  for at in 0..count {
    invariant every names: List<Name> {
      if names.all(is_one_line) and (old input.rest).starts_with(names_bytes(names)) {
        count == names.size
          and found == names[..at]
          and old input.rest
            == leb128.encoding(count) + names[..at].flat_map(name_bytes) + input.rest
      }
    }

    found.push(read_name(edit input))
  }

  found
}
