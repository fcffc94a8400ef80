fn sample() -> List<u8> {
  write(:shape_only, [
    Body { triangles: 4, bytes: "123456789".bytes },
    Body { triangles: 200, bytes: "a".bytes },
  ])
}

const header_size = 23

test "the layout, worked by hand" {
  header =
    concat(["PMSH", [1, 2], [4, 9, 0x26, 0x39, 0xf4, 0xcb], [0xc8, 1, 1, 0x43, 0xbe, 0xb7, 0xe8]])
  expect sample() == concat([header, crc32(0, header).le_bytes(), "123456789a"])
}

test "a file with a skin is version 2" {
  file = write(:with_skin, [Body { triangles: 4, bytes: [] }])
  expect file[4] == 2 and open(file).version == :with_skin
  expect open(sample()).version == :shape_only
}

test "a file that's cut anywhere gives the levels that are whole" {
  file = sample()
  for size in 0..header_size { expect open(file[..size]) fails :incomplete }
  for size in header_size..=file.size {
    opened = open(file[..size])
    expect opened.levels.map(level => (level.triangles, level.end)) == [(4, 32), (200, 33)]
    expect opened.body(0)?.utf8_lossy() == if size >= 32 { "123456789" } else { none }
    expect opened.body(1)?.utf8_lossy() == if size >= 33 { "a" } else { none }
  }
}

test "any flipped bit is noticed" {
  for bit in 0..8 * sample().size {
    var file = sample()
    file[bit / 8] ^= u8(1) << (bit % 8)
    match bit / 8 {
      23..=31 => expect open(file).body(0) fails DamagedLevel { index: 0 }
      32 => expect open(file).body(1) fails DamagedLevel { index: 1 }
      else => expect open(file) fails _
    }
  }
}

test "any other value for a byte of the header is refused" {
  sound = sample()
  for at in 0..header_size {
    for change in 1..=255 {
      var file = copy sound
      file[at] ^= u8(change)
      expect open(file) fails _
    }
  }
}

test "sizes that add up to more than any file has are refused" {
  var header = concat(["PMSH", [1, 2]])
  for _ in 0..2 {
    put_count(edit header, 4)
    put_count(edit header, 1 << 55)
    header.put_le32(0)
  }

  expect open(concat([header, crc32(0, header).le_bytes()])) fails :damaged
}

test "other files are refused" {
  expect open("v 0 0 0") fails :not_pmesh
  expect open(concat(["PMSH", [each(0, 3)]])) fails :other_version
  expect open(write(:shape_only, [])) fails :damaged
  expect open(concat(["PMSH", [1], [0xff; 8], [0x7f]])) fails :damaged
  expect open(sample() + [0]) fails :extra_bytes
}
