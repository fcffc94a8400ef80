// Four triangles around a vertex, which is at a different corner of each.
const ring = [
  CornerId { id: 0, corner: 1 },
  CornerId { id: 1, corner: 0 },
  CornerId { id: 2, corner: 2 },
  CornerId { id: 3, corner: 2 },
]

// Each word has a letter for each corner of a triangle, or is a dash if the triangle has no values.
fn layer_of(words: Str) -> Layer<u8> {
  var layer: Layer<u8> = Map()
  for id, word in words.words().list() {
    if word.bytes is [a, b, c] { layer[id] = Trio { a, b, c } }
  }

  layer
}

test "a smooth vertex takes one run" {
  var layer = layer_of("nVe Vnw wsV seV")
  patch = collapse_layer(edit layer, ring, Map.of_pairs([(1, 'e'), (2, 'e')]))
  expect layer == layer_of("- enw wse -")
  expect patch == [Run { start: 2, end: 6, value: 'V' }]
}

test "a flat wing takes one run, and so does one with no values" {
  var layer = layer_of("aaa bbb ccc -")
  expect collapse_layer(edit layer, ring, Map())
    == [Run { start: 0, end: 3, value: 'a' }, Run { start: 5, end: 8, value: none }]
}

test "a patch undoes any collapse" (trios: [Trio<Bool>?; 5], moved: [Bool?; 2]) {
  var fine: Layer<Bool> = Map(), arrivals = Map<TriangleId, Bool>()
  for id, trio in trios { put(edit fine, id, trio) }
  for at, arrival in moved {
    if arrival is some(value) { arrivals[at + 1] = value }
  }

  var layer = copy fine
  patch = collapse_layer(edit layer, ring, arrivals)
  expect fits(patch, ring.size)
  refine_layer(edit layer, ring, patch)
  expect layer == fine
}

test "a run can't be empty, overlap another or go past the slots" {
  (start, end, is_allowed) = each((3, 8, true), (3, 3, false), (2, 8, false), (3, 9, false))
  patch: Patch<u8> = [Run { start: 0, end: 3, value: 1 }, Run { start, end, value: 2 }]
  expect fits(patch, ring.size) == is_allowed
}
