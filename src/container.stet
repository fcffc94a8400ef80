// The file's header, and the checked levels that follow it. FORMAT.md has the layout.
part proofs/container

import crc { crc32, crc32_of, crc32_shows_change }
import cursor { Cursor }
import leb128
import ./fields { Version, put_count, read_count }
import ./list_limit { max_list_size }

pub const magic = "PMSH"

// A level's contents, and how many triangles the model has once they're applied.
pub data Body { triangles: Size, bytes: List<u8> }

// A level as the header lists it. It takes the bytes of the file from `start` up to `end`.
pub data Level { triangles: Size, start: Size, end: Size, checksum: u32 } where start <= end

// A file whose header is sound. Its levels may be missing or damaged.
pub type Container {
  pub readonly bytes: [u8],
  pub readonly version: Version,
  pub readonly levels: List<Level>,
} where levels.size > 0
  // All that comes before the first level is covered by the header's checksum.
  claim @levels[0].start <= @bytes.size and ends_with_its_checksum(@bytes[..@levels[0].start])
  // Every later byte belongs to exactly one level.
  claim are_adjacent(@levels) and @bytes.size <= @levels[@levels.size - 1].end

spec fn ends_with_its_checksum(header: [u8]) -> Bool {
  header.size >= 4
    and header[header.size - 4..] == checksum_bytes(crc32_of(0, header[..header.size - 4]))
}

spec fn are_adjacent(levels: [Level]) -> Bool {
  every index in 1..levels.size { levels[index].start == levels[index - 1].end }
}

pub table BadHeader | message: Str {
  not_pmesh         | "this isn't a pmesh file"
  other_version     | "this is another version of the pmesh format"
  incomplete        | "the file ends inside its header"
  damaged           | "the header is damaged"
  extra_bytes       | "there's more data after the last level"
}

pub data DamagedLevel { index: Size }

spec fn checksum_bytes(checksum: u32) -> List<u8> {
  [
    u8(checksum % 256),
    u8(checksum / 256 % 256),
    u8(checksum / 65_536 % 256),
    u8(checksum / 16_777_216),
  ]
}

spec fn listing_bytes(body: Body) -> List<u8> {
  leb128.encoding(body.triangles)
    + leb128.encoding(body.bytes.size)
    + checksum_bytes(crc32_of(0, body.bytes))
}

spec fn listings_bytes(bodies: [Body]) -> List<u8> {
  leb128.encoding(bodies.size) + bodies.flat_map(listing_bytes)
}

spec fn size_of_header(bodies: [Body]) -> Int {
  opaque
  "PMSH".size + 1 + listings_bytes(bodies).size + 4
}

pub spec fn header_bytes(version: Version, bodies: [Body]) -> List<u8> {
  opaque

  claim result.size == size_of_header(bodies)

  checked = "PMSH".bytes + [version.number] + listings_bytes(bodies)
  checked + checksum_bytes(crc32_of(0, checked))
}

spec fn contents(bodies: [Body]) -> List<u8> { bodies.flat_map(body => body.bytes) }

pub spec fn file_bytes(version: Version, bodies: [Body]) -> List<u8> {
  header_bytes(version, bodies) + contents(bodies)
}

// Whether each level says where its body is in `file_bytes(version, bodies)`, and what it holds.
pub spec fn are_levels_of(levels: [Level], bodies: [Body]) -> Bool {
  levels.size == bodies.size and every index, level in levels { is_level_of(level, bodies, index) }
}

spec fn is_level_of(level: Level, bodies: [Body], index: Int) -> Bool {
  bodies.get(index) is some(body)
    and level.triangles == body.triangles
    and level.start == size_of_header(bodies) + contents(bodies[..index]).size
    and level.end == level.start + body.bytes.size
    and level.checksum == crc32_of(0, body.bytes)
}

pub fn write(version: Version, bodies: [Body]) -> List<u8> {
  claim never panics
  claim result == file_bytes(version, bodies)

  var out = concat([magic, [version.number]])
  put_listings(edit out, bodies)
  put_checksum(edit out, crc32(0, out))
  for at, body in bodies {
    invariant out == header_bytes(version, bodies) + contents(bodies[..at])

    out.extend(body.bytes)
  }

  out
}

fn put_listings(edit out: List<u8>, bodies: [Body]) {
  claim out == old out + listings_bytes(bodies)

  put_count(edit out, bodies.size)
  for at, body in bodies {
    invariant out == old out + leb128.encoding(bodies.size) + bodies[..at].flat_map(listing_bytes)

    put_count(edit out, body.triangles)
    put_count(edit out, body.bytes.size)
    put_checksum(edit out, crc32(0, body.bytes))
  }
}

fn put_checksum(edit out: List<u8>, checksum: u32) {
  claim out == old out + checksum_bytes(checksum)

  out.put_le32(checksum)
}

// Whether the bytes have the header of a file that `write` could make of these bodies.
spec fn has_header(bytes: [u8], version: Version, bodies: [Body]) -> Bool {
  bodies.size > 0
    and file_bytes(version, bodies).size <= Size.largest()
    and bytes.starts_with(header_bytes(version, bodies))
}

pub fn open(bytes: [u8]) -> Container {
  claim never panics
  claim terminates
  claim if succeeds { result.bytes == bytes }

  // A sound header is accepted, however much of the rest is missing or damaged.
  claim every bodies: List<Body> {
    every written: Version {
      if has_header(bytes, written, bodies) and bytes.size <= file_bytes(written, bodies).size {
        succeeds and result.version == written and are_levels_of(result.levels, bodies)
      }
    }
  }

  if not magic.bytes.starts_with(bytes.first_items(magic.size)) { fail BadHeader.not_pmesh }
  (version, levels) = read_header(bytes) catch cursor.Error(e) {
    fail if e.kind is :truncated { BadHeader.incomplete } else { BadHeader.damaged }
  }

  last = levels.last() else fail BadHeader.damaged

  if bytes.size > last.end { fail BadHeader.extra_bytes }
  Container { bytes, version, levels }
}

data Listing { triangles: Size, size: Size, checksum: u32 }

spec fn Listing.is_of(self, body: Body) -> Bool {
  @triangles == body.triangles and @size == body.bytes.size and @checksum == crc32_of(0, body.bytes)
}

spec fn are_listings_of(listings: [Listing], bodies: [Body]) -> Bool {
  listings.size == bodies.size and every at, listing in listings { listing.is_of(bodies[at]) }
}

fn read_header(bytes: [u8]) -> (Version, List<Level>) {
  claim if succeeds and result.1.first() is some(first) {
    first.start <= bytes.size
      and ends_with_its_checksum(bytes[..first.start])
      and are_adjacent(result.1)
  }

  claim every bodies: List<Body> {
    every written: Version {
      if has_header(bytes, written, bodies) {
        succeeds and result.0 == written and are_levels_of(result.1, bodies)
      }
    }
  }

  var input = cursor.new(bytes)
  _ = input.bytes(magic.size)
  version = Version.numbered(input.u8()) else fail BadHeader.other_version
  listings = read_listings(edit input)
  checked = bytes[..bytes.size - input.remaining()]
  if read_checksum(edit input) != crc32(0, checked) { fail BadHeader.damaged }
  (version, place_levels(listings, bytes.size - input.remaining()))
}

fn place_levels(listings: [Listing], header_size: Size) -> List<Level> {
  claim if succeeds and result.first() is some(first) {
    first.start == header_size and are_adjacent(result)
  }

  claim every bodies: List<Body> {
    if are_listings_of(listings, bodies)
        and header_size == size_of_header(bodies)
        and header_size + contents(bodies).size <= Size.largest() {
      succeeds and are_levels_of(result, bodies)
    }
  }

  var levels = List<Level>(), start = header_size
  for at, listing in listings {
    invariant levels.size == at and are_adjacent(levels)
    invariant if at == 0 {
      start == header_size
    } else {
      levels[0].start == header_size and start == levels[at - 1].end
    }

    invariant every bodies: List<Body> {
      if are_listings_of(listings, bodies) and header_size == size_of_header(bodies) {
        start == header_size + contents(bodies[..at]).size
          and every index, level in levels { is_level_of(level, bodies, index) }
      }
    }

    end = Size.of(start + listing.size) else fail BadHeader.damaged
    levels.push(Level { triangles: listing.triangles, start, end, checksum: listing.checksum })
    start = end
  }

  levels
}

fn read_listings(edit input: Cursor) -> List<Listing> {
  claim if succeeds { (old input.rest).ends_with(input.rest) }
  claim every bodies: List<Body> {
    if (old input.rest).starts_with(listings_bytes(bodies)) {
      succeeds
        and are_listings_of(result, bodies)
        and old input.rest == listings_bytes(bodies) + input.rest
    }
  }

  count = read_count(edit input)
  var listings = List<Listing>()
  for at in 0..count {
    invariant every bodies: List<Body> {
      if (old input.rest).starts_with(listings_bytes(bodies)) {
        count == bodies.size
          and are_listings_of(listings, bodies[..at])
          and old input.rest
            == leb128.encoding(count) + bodies[..at].flat_map(listing_bytes) + input.rest
      }
    }

    listings.push(read_listing(edit input))
  }

  listings
}

fn read_listing(edit input: Cursor) -> Listing {
  claim if succeeds { (old input.rest).ends_with(input.rest) }
  claim every body: Body {
    if (old input.rest).starts_with(listing_bytes(body)) {
      succeeds and result.is_of(body) and old input.rest == listing_bytes(body) + input.rest
    }
  }

  Listing {
    triangles: read_count(edit input),
    size: read_count(edit input),
    checksum: read_checksum(edit input),
  }
}

fn read_checksum(edit input: Cursor) -> u32 {
  claim if succeeds { old input.rest == checksum_bytes(result) + input.rest }
  claim every checksum: u32 {
    if (old input.rest).starts_with(checksum_bytes(checksum)) { succeeds and result == checksum }
  }

  input.le32()
}

pub fn Container.holds(self, level: Level) -> Bool { level.end <= @bytes.size }

pub spec fn Container.is_intact(self, level: Level) -> Bool {
  level.end <= @bytes.size and crc32_of(0, @bytes[level.start..level.end]) == level.checksum
}

// Returns a level's bytes, or none if the file is cut short before their end.
pub fn Container.body(self, index: Size) -> [u8]? {
  require index < @levels.size
  claim (succeeds and result is none) == (@bytes.size < @levels[index].end)
  claim if succeeds and result is some(checked) {
    checked == @bytes[@levels[index].start..@levels[index].end]
      and crc32(0, checked) == @levels[index].checksum
  }

  claim if fails {
    crc32(0, @bytes[@levels[index].start..@levels[index].end]) != @levels[index].checksum
  }

  level = @levels[index]
  if not @holds(level) { return none }
  body = @bytes[level.start..level.end]
  if crc32(0, body) != level.checksum { fail DamagedLevel { index } }
  body
}

// Whether the header lists these bodies, and each one that arrived whole is intact.
pub spec fn Container.stores(self, bodies: [Body]) -> Bool {
  @levels.size == bodies.size and every index, level in @levels {
    level.triangles == bodies[index].triangles
      and level.checksum == crc32_of(0, bodies[index].bytes)
      and if level.end <= @bytes.size { @bytes[level.start..level.end] == bodies[index].bytes }
  }
}
