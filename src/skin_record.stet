// The bytes of level 0 in version 2, which has the coarse model's skin before its shape.
part of records

// A layer as level 0 has it. For each of `ids`, `picks` has three positions in `values`.
data Table<fewest> { values: List<Value<fewest>>, ids: List<TriangleId>, picks: List<Size> }

fn Table.row<fewest>(self, at: Size) -> Trio<Value<fewest>>? {
  Trio {
    a: try @values.get(try @picks.get(3 * at)),
    b: try @values.get(try @picks.get(3 * at + 1)),
    c: try @values.get(try @picks.get(3 * at + 2)),
  }
}

spec fn Table.holds<fewest>(self, layer: Layer<Value<fewest>>) -> Bool {
  @picks.size == 3 * @ids.size
    and (every id: TriangleId { @ids.has(id) == layer.has(id) })
    and (every at, id in @ids { @row(at) == layer.get(id) })
}

fn tabulate<fewest>(layer: Layer<Value<fewest>>) -> Table<fewest> {
  claim never panics
  claim result.holds(layer)

  ids = layer.keys().sorted()
  corners = List.filled_by(3 * ids.size, at => layer[ids[at / 3]].at(at % 3))
  (values, picks) = without_repeats(corners)
  Table { values, ids, picks }
}

// Returns the different values, and where each of the given ones is among them.
fn without_repeats<fewest>(given: [Value<fewest>]) -> (List<Value<fewest>>, List<Size>) {
  claim never panics
  claim result.1.size == given.size
    and every at, pick in result.1 { result.0.get(pick) == given[at] }

  var values = List<Value<fewest>>(), picks = List<Size>(), positions = Map<Value<fewest>, Size>()
  for at, value in given {
    invariant every known, position in positions { values.get(position) == known }
    invariant picks.size == at and every done, pick in picks { values.get(pick) == given[done] }

    if not positions.has(value) {
      positions[value] = values.size
      values.push(value)
    }

    picks.push(positions[value])
  }

  (values, picks)
}

fn Table.layer<fewest>(self) -> Layer<Value<fewest>> {
  claim every written: Layer<Value<fewest>> {
    if @holds(written) {
      succeeds and every id: TriangleId { result.get(id) == written.get(id) }
    }
  }

  var layer: Layer<Value<fewest>> = Map()
  for at, id in @ids {
    invariant every written: Layer<Value<fewest>> {
      if @holds(written) {
        every other: TriangleId {
          layer.get(other) == if @ids[..at].has(other) { written.get(other) } else { none }
        }
      }
    }

    layer[id] = @row(at) else fail Malformed {}
  }

  layer
}

spec fn table_bytes<fewest>(table: Table<fewest>) -> List<u8> {
  values_bytes(table.values)
    + leb128.encoding(table.ids.size)
    + ids_bytes(table.ids, 0)
    + ids_bytes(table.picks, 0)
}

fn read_table<fewest>(bytes: [u8]) -> Table<fewest> {
  claim every table: Table<fewest> {
    if bytes == table_bytes(table) and table.picks.size == 3 * table.ids.size {
      succeeds and result == table
    }
  }

  var input = cursor.new(bytes)
  values = read_values<fewest>(edit input)
  count = read_count(edit input)
  ids = read_ids(edit input, count, 0)
  picks = read_ids(edit input, 3 * ids.size, 0)
  if not input.is_at_end() { fail Malformed {} }
  Table { values, ids, picks }
}

spec fn spells_layer<fewest>(bytes: [u8], layer: Layer<Value<fewest>>) -> Bool {
  opaque
  any table: Table<fewest> { table.holds(layer) and bytes == table_bytes(table) }
}

fn encode_layer<fewest>(layer: Layer<Value<fewest>>) -> List<u8> {
  claim never panics
  claim spells_layer(result, layer)

  table = tabulate(layer)
  var out = List<u8>()
  put_values(edit out, table.values)
  put_count(edit out, table.ids.size)
  put_ids(edit out, table.ids, 0)
  put_ids(edit out, table.picks, 0)
  out
}

fn decode_layer<fewest>(bytes: [u8]) -> Layer<Value<fewest>> {
  claim every written: Layer<Value<fewest>> {
    if spells_layer(bytes, written) {
      succeeds and every id: TriangleId { result.get(id) == written.get(id) }
    }
  }

  read_table<fewest>(bytes).layer()
}

// The parts of level 0 in version 2.
data Sections { textures: List<u8>, normals: List<u8>, shape: List<u8> }

spec fn Sections.bytes(self) -> List<u8> {
  section_bytes(@textures) + section_bytes(@normals) + @shape
}

spec fn Sections.spell(self, palette: Palette, mesh: Mesh) -> Bool {
  spells_layer(@textures, mesh.skin.textures)
    and spells_layer(@normals, mesh.skin.normals)
    and spells_shape(@shape, palette, mesh)
}

spec fn spells_skinned(bytes: [u8], palette: Palette, mesh: Mesh) -> Bool {
  opaque
  any sections: Sections { sections.spell(palette, mesh) and bytes == sections.bytes() }
}

fn encode_skinned(palette: Palette, mesh: Mesh) -> List<u8> {
  claim never panics
  claim spells_skinned(result, palette, mesh)

  sections = Sections {
    textures: encode_layer(mesh.skin.textures),
    normals: encode_layer(mesh.skin.normals),
    shape: encode_shape(palette, mesh),
  }

  var out = List<u8>()
  cursor.put_length_prefixed(edit out, sections.textures)
  cursor.put_length_prefixed(edit out, sections.normals)
  out.extend(sections.shape)
  out
}

fn decode_skinned(bytes: [u8]) -> (Palette, Mesh) {
  claim if succeeds { result.0.is_valid() and result.1.is_valid(result.0) }
  claim every names: Palette {
    every written: Mesh {
      if spells_skinned(bytes, names, written) and names.is_valid() and written.is_valid(names) {
        succeeds and is_read_back(result.0, result.1, names, written)
      }
    }
  }

  var input = cursor.new(bytes)
  textures = decode_layer<1>(read_section(edit input))
  normals = decode_layer<3>(read_section(edit input))
  (palette, shape) = decode_shape(input.rest)
  (palette, Mesh { ..shape, skin: Skin { textures, normals } })
}
