// What a collapse does to one layer of values, and the record that undoes it.
//
// A `ring` is the corners at a split's vertex: the first wing's, the moved triangles' and the last
// wing's. Those and the wings' other corners are the split's slots. Each slot has a guess, which is
// a value that a moved triangle has before the split, and a patch corrects the wrong guesses. On a
// smooth surface, that takes a single run with the new vertex's value.
part proofs/patches

import ./list_limit { max_list_size }
import ./model { CornerId, TriangleId }
import ./skin { Layer, Trio, corners_settle_trio, put, value_at }

// The slots from `start` up to `end` all get this value.
pub data Run<T> { start: Size, end: Size, value: T? }

pub type Patch<T> = List<Run<T>>

// A wing has this many corners that aren't in the ring. The first wing's have the slots before the
// ring's, and the last wing's have those after it. FORMAT.md has a table of them all.
const outer_corners = 2

// The slot of the ring's corner at this position. These helpers are inline because unpacking a
// textured model is slower otherwise.
inline fn ring_slot(at: Size) -> Int { outer_corners + at }

inline fn slot_after_ring(ring_size: Size) -> Int { ring_slot(ring_size) }
inline fn slot_count(ring_size: Size) -> Int { slot_after_ring(ring_size) + outer_corners }

// Claims count the slots for themselves, so that a slip in `slot_count` can't change them too.
spec fn slots_around(ring_size: Int) -> Int { 2 + ring_size + 2 }

// A ring has a corner of each moved triangle, and of the two wings.
pub inline fn ring_size_for(moved: [TriangleId]) -> Size { moved.size + 2 }

// The run that gives a value to every corner at the split's vertex.
pub fn run_over_ring<T>(moved: [TriangleId], take value: T?) -> Run<T> {
  Run { start: ring_slot(0), end: slot_after_ring(ring_size_for(moved)), value }
}

fn slot_corner(ring: [CornerId], slot: Size) -> CornerId {
  require ring.size >= 3

  if slot < ring_slot(0) {
    return if slot == 0 { ring[0].next() } else { ring[0].previous() }
  }

  if slot < slot_after_ring(ring.size) { return ring[slot - ring_slot(0)] }
  last = ring[ring.size - 1]
  if slot == slot_after_ring(ring.size) { last.next() } else { last.previous() }
}

// A wing's guesses come from the moved triangle next to it.
fn guess_corner(ring: [CornerId], slot: Size) -> CornerId {
  require ring.size >= 3

  if slot <= ring_slot(0) {
    return if slot == 1 { ring[1].next() } else { ring[1] }
  }

  if slot < ring_slot(ring.size - 1) { return ring[slot - ring_slot(0)] }
  last_moved = ring[ring.size - 2]
  if slot == slot_after_ring(ring.size) { last_moved.previous() } else { last_moved }
}

// Whether the runs are in order, don't overlap, and stay within this many slots.
pub spec fn is_in_order<T>(patch: [Run<T>], slots: Int) -> Bool {
  (every run in patch { run.start < run.end <= slots })
    and every at in 1..patch.size { patch[at - 1].end <= patch[at].start }
}

pub fn fits<T>(patch: [Run<T>], ring_size: Size) -> Bool {
  claim never panics
  claim terminates
  claim result == is_in_order(patch, slots_around(ring_size))

  for at, run in patch {
    if run.end <= run.start or run.end > slot_count(ring_size) { return false }
    if at > 0 and run.start < patch[at - 1].end { return false }
  }

  true
}

spec fn patched<T: Copy>(patch: [Run<T>], slot: Int, guess: T?) -> T? {
  run = patch.last() else return guess
  if run.start <= slot < run.end {
    run.value
  } else {
    patched(patch[..patch.size - 1], slot, guess)
  }
}

// Whether the patch turns `coarse` back into `fine`.
pub spec fn undoes<T: Equal + Copy>(
  patch: [Run<T>],
  ring: [CornerId],
  coarse: Layer<T>,
  fine: Layer<T>,
) -> Bool {
  opaque
  3 <= ring.size <= max_list_size
    and is_in_order(patch, slots_around(ring.size))
    and (every slot in 0..slots_around(ring.size) {
      value_at(fine, slot_corner(ring, slot))
        == patched(patch, slot, value_at(coarse, guess_corner(ring, slot)))
    })
    and (every at in 1..ring.size - 1 {
      value_at(fine, ring[at].next()) == value_at(coarse, ring[at].next())
        and value_at(fine, ring[at].previous()) == value_at(coarse, ring[at].previous())
    })
    and every id: TriangleId {
      fine.get(id) == coarse.get(id) or any corner in ring { corner.id == id }
    }
}

// Whether the wings' values are gone, and each moved corner has its arrival, if there's one.
pub spec fn has_arrivals<T: Equal + Copy>(
  fine: Layer<T>,
  ring: [CornerId],
  arrivals: Map<TriangleId, T>,
  coarse: Layer<T>,
) -> Bool {
  opaque
  ring.size >= 3 and every corner: CornerId {
    if corner.id == ring[0].id or corner.id == ring[ring.size - 1].id {
      not coarse.has(corner.id)
    } else if ring.has(corner) and fine.has(corner.id) and arrivals.has(corner.id) {
      value_at(coarse, corner) == arrivals.get(corner.id)
    } else {
      value_at(coarse, corner) == value_at(fine, corner)
    }
  }
}

// Whether no moved triangle is also a wing, or has another of its corners in the ring.
pub spec fn are_apart(ring: [CornerId]) -> Bool {
  ring.size >= 3 and every at in 1..ring.size - 1 {
    ring[at].id != ring[0].id
      and ring[at].id != ring[ring.size - 1].id
      and not ring.has(ring[at].next())
      and not ring.has(ring[at].previous())
  }
}

// `arrivals` has the new values of moved corners. The rest keep theirs.
pub fn collapse_layer<T: Equal + Copy + Owned>(
  edit layer: Layer<T>,
  ring: [CornerId],
  arrivals: Map<TriangleId, T>,
) -> Patch<T> {
  proved require are_apart(ring)
  claim never panics
  claim has_arrivals(old layer, ring, arrivals, layer)
  claim undoes(result, ring, layer, old layer)

  if layer.is_empty() { return [] }
  wanted = List.filled_by(slot_count(ring.size), slot => value_at(layer, slot_corner(ring, slot)))
  move_values(edit layer, ring, arrivals)
  prove every id: TriangleId {
    (old layer).get(id) == layer.get(id) or any corner in ring { corner.id == id }
  } by {
    corners_settle_trio(old layer, layer, CornerId { id, corner: 0 })
  }

  corrections(guesses(layer, ring), wanted)
}

fn move_values<T: Equal + Copy + Owned>(
  edit layer: Layer<T>,
  ring: [CornerId],
  arrivals: Map<TriangleId, T>,
) {
  proved require ring.size >= 3
  claim has_arrivals(old layer, ring, arrivals, layer)

  for at, corner in ring {
    invariant every other: CornerId {
      if ring[..at].has(other) and (old layer).has(other.id) and arrivals.has(other.id) {
        value_at(layer, other) == arrivals.get(other.id)
      } else {
        value_at(layer, other) == value_at(old layer, other)
      }
    }

    value = arrivals.get(corner.id) else continue
    if edit layer.get(corner.id) is some(trio) { trio = trio.replacing(corner.corner, value) }
  }

  layer.swap_remove(ring[0].id)
  layer.swap_remove(ring[ring.size - 1].id)
}

fn guesses<T: Copy + Owned>(layer: Layer<T>, ring: [CornerId]) -> List<T?> {
  proved require ring.size >= 3

  List.filled_by(slot_count(ring.size), slot => value_at(layer, guess_corner(ring, slot)))
}

fn corrections<T: Equal + Copy + Owned>(guessed: [T?], wanted: [T?]) -> Patch<T> {
  proved require guessed.size == wanted.size
  claim is_in_order(result, wanted.size)
  claim every slot in 0..wanted.size { patched(result, slot, guessed[slot]) == wanted[slot] }

  var patch: Patch<T> = [], start: Size = 0
  while start < wanted.size {
    invariant start <= wanted.size and is_in_order(patch, start)
    invariant every slot in 0..wanted.size {
      patched(patch, slot, guessed[slot]) == if slot < start { wanted[slot] } else { guessed[slot] }
    }

    var end: Size = start + 1
    if wanted[start] != guessed[start] {
      while end < wanted.size and wanted[end] == wanted[start] { end += 1 }
      patch.push(Run { start, end, value: wanted[start] })
    }

    start = end
  }

  patch
}

pub fn refine_layer<T: Equal + Copy + Owned>(
  edit layer: Layer<T>,
  ring: [CornerId],
  patch: [Run<T>],
) {
  proved require ring.size >= 3 and is_in_order(patch, slots_around(ring.size))
  claim never panics
  claim terminates
  claim every fine: Layer<T> {
    if undoes(patch, ring, old layer, fine) {
      every id: TriangleId { layer.get(id) == fine.get(id) }
    }
  }

  if layer.is_empty() and patch.is_empty() { return }
  var slots = guesses(layer, ring)
  correct(edit slots, patch)
  trios = List.filled_by(ring.size, at => restored(layer, ring, slots, at))
  prove every fine: Layer<T> {
    every at in 0..ring.size {
      if undoes(patch, ring, layer, fine) { trios[at] == fine.get(ring[at].id) }
    }
  } by {
    restores_trio(patch, ring, layer, fine, slots, at)
  }

  for at, corner in ring {
    invariant every fine: Layer<T> {
      if undoes(patch, ring, old layer, fine) {
        every id: TriangleId {
          layer.get(id) == fine.get(id) or any later in at..ring.size { ring[later].id == id }
        }
      }
    }

    put(edit layer, corner.id, trios[at])
  }
}

fn correct<T: Equal + Copy + Owned>(edit slots: [T?], patch: [Run<T>]) {
  proved require is_in_order(patch, slots.size)
  claim every slot in 0..slots.size { slots[slot] == patched(patch, slot, (old slots)[slot]) }

  for run in patch {
    for slot in run.start..run.end { slots[slot] = run.value }
  }
}

// The values of one of the ring's triangles. It has none unless all three of its corners have one.
fn restored<T: Copy + Owned>(layer: Layer<T>, ring: [CornerId], slots: [T?], at: Size) -> Trio<T>? {
  require at < ring.size and slots.size == slot_count(ring.size)

  (corner, slot) = (ring[at], ring_slot(at))
  (next, previous) = if at == 0 {
    (slots[0], slots[1])
  } else if at == ring.size - 1 {
    // The last wing's outer corners come straight after it.
    (slots[slot + 1], slots[slot + 2])
  } else {
    (value_at(layer, corner.next()), value_at(layer, corner.previous()))
  }

  Trio.starting_at(corner.corner, try slots[slot], try next, try previous)
}
