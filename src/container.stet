// The file's header, and the checked levels that follow it. FORMAT.md has the layout.
import crc { crc32 }
import cursor { Cursor }
import ./fields { put_count }

const magic = "PMSH"
const version: u8 = 1

// A level's contents, and how many triangles the model has once they're applied.
pub data Body { triangles: Size, bytes: List<u8> }

// A level as the header lists it. It takes the bytes of the file from `start` up to `end`.
pub data Level { triangles: Size, start: Size, end: Size, checksum: u32 } where start <= end

// A file whose header is sound. Its levels may be missing or damaged.
pub type Container { pub readonly bytes: [u8], pub readonly levels: List<Level> }
  where levels.size > 0

pub table BadHeader | message: Str {
  not_pmesh         | "this isn't a pmesh file"
  other_version     | "this is another version of the pmesh format"
  incomplete        | "the file ends inside its header"
  damaged           | "the header is damaged"
  extra_bytes       | "there's more data after the last level"
}

pub data DamagedLevel { index: Size }

pub fn write(bodies: [Body]) -> List<u8> {
  var out = concat([magic, [version]])
  put_count(edit out, bodies.size)
  for body in bodies {
    put_count(edit out, body.triangles)
    put_count(edit out, body.bytes.size)
    out.put_le32(crc32(0, body.bytes))
  }

  out.put_le32(crc32(0, out))
  for body in bodies { out.extend(body.bytes) }
  out
}

pub fn open(bytes: [u8]) -> Container {
  claim never panics

  if not magic.bytes.starts_with(bytes.first_items(magic.size)) { fail BadHeader.not_pmesh }
  levels = read_header(bytes) catch cursor.Error(e) {
    fail if e.kind is :truncated { BadHeader.incomplete } else { BadHeader.damaged }
  }

  last = levels.last() else fail BadHeader.damaged
  if bytes.size > last.end { fail BadHeader.extra_bytes }
  Container { bytes, levels }
}

data Listing { triangles: Size, size: Size, checksum: u32 }

fn read_header(bytes: [u8]) -> List<Level> {
  var input = cursor.new(bytes), listings = List<Listing>()
  _ = input.bytes(magic.size)
  if input.u8() != version { fail BadHeader.other_version }
  for _ in 0..input.varint_size() { listings.push(read_listing(edit input)) }
  checksum = crc32(0, bytes[..input.position()])
  if input.le32() != checksum { fail BadHeader.damaged }

  var levels = List<Level>(), start = input.position()
  for listing in listings {
    end = Size.of(start + listing.size) else fail BadHeader.damaged
    levels.push(Level { triangles: listing.triangles, start, end, checksum: listing.checksum })
    start = end
  }

  levels
}

fn read_listing(edit input: Cursor) -> Listing {
  Listing { triangles: input.varint_size(), size: input.varint_size(), checksum: input.le32() }
}

pub fn Container.holds(self, level: Level) -> Bool { level.end <= @bytes.size }

// Returns a level's bytes, or none if the file is cut short before their end.
pub fn Container.body(self, index: Size) -> [u8]? {
  require index < @levels.size
  claim (succeeds and result is none) == (@bytes.size < @levels[index].end)
  claim if succeeds and result is some(checked) {
    checked == @bytes[@levels[index].start..@levels[index].end]
      and crc32(0, checked) == @levels[index].checksum
  }

  level = @levels[index]
  if not @holds(level) { return none }
  body = @bytes[level.start..level.end]
  if crc32(0, body) != level.checksum { fail DamagedLevel { index } }
  body
}
