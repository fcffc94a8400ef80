import ./shapes { torus }

const ring: List<u8> = archive.pack(torus(6, 0))

fn printed_rows(bytes: [u8]) -> List<List<Text>> {
  text = report(container.open(bytes)).text
  text.lines()[2..].map(line => line.words().map(word => "{word}"))
}

fn triangles_in(bytes: [u8]) -> Int {
  unpacked = unpack(container.open(bytes), no_budget) catch :cut_short { return 0 }
  unpacked.mesh.triangles.size
}

test "a level's total is exactly the bytes that it takes to export it" {
  var sent = container.open(ring).levels[0].start
  for row in printed_rows(ring) {
    sent += row[2].to_int() else panic("not a number")
    expect row[3] == "{sent}"
    expect row[1] == "{triangles_in(ring[..sent])}"
    expect triangles_in(ring[..sent - 1]) < triangles_in(ring[..sent])
  }

  expect sent == ring.size
}

test "each level has its own status" {
  levels = container.open(ring).levels
  var bytes = copy ring[..levels[3].end - 1]
  expect printed_rows(bytes)[..4].map(row => row[4]) == ["ok", "ok", "ok", "missing"]
  bytes[levels[1].start] ^= 1
  expect printed_rows(bytes)[..4].map(row => row[4]) == ["ok", "damaged", "unusable", "missing"]
}

test "a header alone lists every level's cost, and isn't called damaged" {
  header = ring[..container.open(ring).levels[0].start]
  expect printed_rows(header) == printed_rows(ring).map(row => row[..4] + ["missing"])
  expect report(container.open(header)).first_damage is none
}
