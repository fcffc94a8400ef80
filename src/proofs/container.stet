// What a written file still holds after a cut, and which damage is sure to be noticed.
part of container

proof fn contents_around(bodies: [Body], index: Int) {
  require 0 <= index < bodies.size
  claim contents(bodies[..index + 1]) == contents(bodies[..index]) + bodies[index].bytes
  claim contents(bodies)
    == contents(bodies[..index]) + bodies[index].bytes + contents(bodies[index + 1..])
}

proof fn cut_file_stores_bodies(file: Container, bodies: [Body]) {
  require are_levels_of(file.levels, bodies)
    and file.bytes.is_prefix_of(file_bytes(file.version, bodies))
  claim file.stores(bodies)

  prove every index, level in file.levels {
    if level.end <= file.bytes.size { file.bytes[level.start..level.end] == bodies[index].bytes }
  } by {
    contents_around(bodies, index)
  }
}

proof fn header_opens(version: Version, bodies: [Body], bytes: [u8]) {
  require bodies.size <= max_list_size
    and has_header(bytes, version, bodies)
    and bytes.is_prefix_of(file_bytes(version, bodies))
  claim are_levels_of(open(bytes).levels, bodies) and open(bytes).stores(bodies)
  claim open(bytes).version == version

  cut_file_stores_bodies(open(bytes), bodies)
}

pub proof fn written_file_opens(version: Version, bodies: [Body], file: [u8]) {
  require 0 < bodies.size <= max_list_size and file == file_bytes(version, bodies)

  spec levels = open(file).levels
  claim open(file).stores(bodies) and are_levels_of(levels, bodies)
  claim levels[levels.size - 1].end == file.size and open(file).version == version

  header_opens(version, bodies, file)
}

// A written file can be opened wherever it's cut after its header, and lists the same levels.
pub proof fn cut_file_opens(version: Version, bodies: [Body], levels: [Level], cut: [u8]) {
  require 0 < bodies.size <= max_list_size and file_bytes(version, bodies).size <= Size.largest()
  require are_levels_of(levels, bodies) and levels[0].start <= cut.size
  require cut.is_prefix_of(file_bytes(version, bodies))
  claim open(cut).stores(bodies) and open(cut).levels == levels and open(cut).version == version

  header_opens(version, bodies, cut)
}

// A level with one changed byte is always refused.
pub proof fn changed_level_is_refused(
  sound: Container,
  changed: Container,
  index: Size,
  at: Size,
  byte: u8,
) {
  require index < sound.levels.size and changed.levels == sound.levels
  require sound.levels[index].start <= at < sound.levels[index].end <= sound.bytes.size
  require byte != sound.bytes[at] and changed.bytes == sound.bytes.with_item_at(at, byte)
  claim if sound.body(index) succeeds { changed.body(index) fails DamagedLevel }

  Level { start, end, .. } = sound.levels[index]
  crc32_shows_change(0, sound.bytes[start..end], at - start, byte)
}

// So is a header, unless the change makes it seem to end somewhere else. Then it's only refused
// because the bytes there are most unlikely to be the right checksum.
pub proof fn changed_header_is_refused(sound: Container, at: Size, byte: u8) {
  require at < sound.levels[0].start and byte != sound.bytes[at]
  claim if open(sound.bytes.with_item_at(at, byte)) returns changed {
    changed.levels[0].start != sound.levels[0].start
  }

  size = sound.levels[0].start
  change_breaks_checksum(sound.bytes[..size], at, byte)
}

proof fn change_breaks_checksum(header: [u8], at: Size, byte: u8) {
  require ends_with_its_checksum(header) and at < header.size and byte != header[at]
  claim not ends_with_its_checksum(header.with_item_at(at, byte))

  end = header.size - 4
  if at < end { crc32_shows_change(0, header[..end], at, byte) }
}
