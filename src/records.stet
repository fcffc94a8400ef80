// The bytes of one level: the coarse model, or a group of splits. FORMAT.md has the layout.
//
// Lists grow as their items are read, so a false count can't make a reader allocate much.
part shape_record, skin_record, patch_record

import cursor { Cursor }
import leb128
import ./fields {
  Malformed, Version, put_values, read_values, values_bytes, read_section, section_bytes, put_value,
  read_value, value_bytes, id_bytes, ids_bytes, names_bytes, offset_bytes, put_count, put_id,
  put_ids, put_names, put_offset, put_triangle, read_count, read_id, read_ids, read_names,
  read_offset, read_triangle, triangle_bytes,
}
import ./mesh { Mesh, Split, Wing, offset_between, shifted }
import ./model { Palette, Point, Triangle, TriangleId, VertexId }
import ./patches { Patch, Run, run_over_ring }
import ./skin { Layer, Skin, Trio }
import ./values { Value }

// Each of a split's two wings has one of three corners.
const corner_pairs = 9

// Whether the bytes are a level 0 that holds all of the mesh.
pub spec fn spells_coarse(version: Version, bytes: [u8], palette: Palette, mesh: Mesh) -> Bool {
  opaque
  match version {
    :shape_only => spells_shape(bytes, palette, mesh) and mesh.skin.is_empty()
    :with_skin => spells_skinned(bytes, palette, mesh)
  }
}

pub spec fn is_read_back(palette: Palette, mesh: Mesh, names: Palette, written: Mesh) -> Bool {
  palette == names and mesh.matches(written) and mesh.triangles.size == written.triangles.size
}

pub fn encode_coarse(version: Version, palette: Palette, mesh: Mesh) -> List<u8> {
  proved require version is :with_skin or mesh.skin.is_empty()
  claim never panics
  claim spells_coarse(version, result, palette, mesh)

  match version {
    :shape_only => encode_shape(palette, mesh)
    :with_skin => encode_skinned(palette, mesh)
  }
}

pub fn decode_coarse(version: Version, bytes: [u8]) -> (Palette, Mesh) {
  claim if succeeds { result.0.is_valid() and result.1.is_valid(result.0) }
  claim every names: Palette {
    every written: Mesh {
      if spells_coarse(version, bytes, names, written)
          and names.is_valid()
          and written.is_valid(names) {
        succeeds and is_read_back(result.0, result.1, names, written)
      }
    }
  }

  match version {
    :shape_only => decode_shape(bytes)
    :with_skin => decode_skinned(bytes)
  }
}

pub spec fn splits_bytes(version: Version, splits: [Split]) -> List<u8> {
  claim result.is_empty() == splits.is_empty()

  splits.flat_map(split => refinement_bytes(version, split))
}

pub spec fn can_hold(version: Version, split: Split) -> Bool {
  version is :with_skin or not split.has_patches()
}

pub fn encode_splits(version: Version, splits: [Split]) -> List<u8> {
  claim never panics
  claim result == splits_bytes(version, splits)

  var out = List<u8>()
  for split in splits { put_refinement(edit out, version, split) }

  out
}

pub fn decode_splits(version: Version, bytes: [u8]) -> List<Split> {
  claim every written: List<Split> {
    if bytes == splits_bytes(version, written)
        and (every split in written { can_hold(version, split) }) {
      succeeds and result == written
    }
  }

  var input = cursor.new(bytes), splits = List<Split>()
  while not input.is_at_end() {
    invariant every written: List<Split> {
      if bytes == splits_bytes(version, written)
          and (every split in written { can_hold(version, split) }) {
        splits.size <= written.size
          and splits == written[..splits.size]
          and input.rest == splits_bytes(version, written[splits.size..])
      }
    }

    splits.push(read_refinement(edit input, version))
  }

  splits
}

spec fn refinement_bytes(version: Version, split: Split) -> List<u8> {
  opaque

  claim result.size > 0

  if version is :shape_only { return split_bytes(split) }
  split_bytes(split)
    + patch_bytes(split.textures, split.moved.size)
    + patch_bytes(split.normals, split.moved.size)
}

fn put_refinement(edit out: List<u8>, version: Version, split: Split) {
  claim out == old out + refinement_bytes(version, split)

  put_split(edit out, split)
  if version is :shape_only { return }
  put_patch(edit out, split.textures, split.moved)
  put_patch(edit out, split.normals, split.moved)
}

fn read_refinement(edit input: Cursor, version: Version) -> Split {
  claim if succeeds { input.rest.size < old input.rest.size }
  claim every written: Split {
    if can_hold(version, written)
        and (old input.rest).starts_with(refinement_bytes(version, written)) {
      succeeds
        and result == written
        and old input.rest == refinement_bytes(version, written) + input.rest
    }
  }

  var split = read_split(edit input)
  if version is :shape_only { return split }
  split.textures = read_patch(edit input, split.moved)
  split.normals = read_patch(edit input, split.moved)
  split
}

spec fn split_bytes(split: Split) -> List<u8> {
  opaque

  claim result.size > 0

  leb128.encoding(split.vertex)
    + id_bytes(split.parent, split.vertex)
    + offset_bytes(split.offset)
    + leb128.encoding(shape_of(split))
    + triangle_ids_bytes(split)
}

spec fn shape_of(split: Split) -> Int {
  claim result >= 0
  claim result / 9 + 1 == split.moved.size
    and result / 3 % 3 == split.first.corner
    and result % 3 == split.last.corner

  9 * (split.moved.size - 1) + 3 * split.first.corner + split.last.corner
}

spec fn triangle_ids_bytes(split: Split) -> List<u8> {
  leb128.encoding(split.first.id)
    + ids_bytes(split.moved, split.first.id)
    + id_bytes(split.last.id, split.moved[split.moved.size - 1])
}

fn put_split(edit out: List<u8>, split: Split) {
  claim out == old out + split_bytes(split)

  put_count(edit out, split.vertex)
  put_id(edit out, split.parent, split.vertex)
  put_offset(edit out, split.offset)
  shape = (split.moved.size - 1) * corner_pairs + 3 * split.first.corner + split.last.corner
  put_count(edit out, shape)

  put_count(edit out, split.first.id)
  put_ids(edit out, split.moved, split.first.id)
  put_id(edit out, split.last.id, split.moved[split.moved.size - 1])
}

fn read_split(edit input: Cursor) -> Split {
  claim if succeeds { input.rest.size < old input.rest.size }
  claim every split: Split {
    if (old input.rest).starts_with(split_bytes(split)) {
      succeeds
        and result == split.without_patches()
        and old input.rest == split_bytes(split) + input.rest
    }
  }

  vertex = read_count(edit input)
  parent = read_id(edit input, vertex)
  offset = read_offset(edit input)
  shape = read_count(edit input)
  (first, moved, last) = read_triangle_ids(edit input, shape)
  Split { vertex, parent, offset, moved, first, last }
}

fn read_triangle_ids(edit input: Cursor, shape: Size) -> (Wing, List<TriangleId>, Wing) {
  claim if succeeds { input.rest.size < old input.rest.size and result.1.size > 0 }
  claim every split: Split {
    if shape == shape_of(split) and (old input.rest).starts_with(triangle_ids_bytes(split)) {
      succeeds
        and result == (split.first, split.moved, split.last)
        and old input.rest == triangle_ids_bytes(split) + input.rest
    }
  }

  first = Wing { id: read_count(edit input), corner: shape / 3 % 3 }
  moved = read_ids(edit input, shape / corner_pairs + 1, first.id)
  last = Wing { id: read_id(edit input, moved[moved.size - 1]), corner: shape % 3 }
  (first, moved, last)
}
