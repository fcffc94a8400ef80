// Why a patch's slots are enough to settle the whole of a layer.
part of patches

proof fn restores_trio<T: Equal + Copy + Owned>(
  patch: [Run<T>],
  ring: [CornerId],
  coarse: Layer<T>,
  fine: Layer<T>,
  slots: [T?],
  at: Size,
) {
  require undoes(patch, ring, coarse, fine)
    and at < ring.size
    and slots.size == slots_around(ring.size)
    and slots.size <= max_list_size
  require every slot in 0..slots.size {
    slots[slot] == patched(patch, slot, value_at(coarse, guess_corner(ring, slot)))
  }

  claim restored(coarse, ring, slots, at) == fine.get(ring[at].id)

  prove every slot in 0..slots.size { slots[slot] == value_at(fine, slot_corner(ring, slot)) }
}

pub proof fn undoes_match<T: Equal + Copy>(
  patch: [Run<T>],
  ring: [CornerId],
  coarse: Layer<T>,
  fine: Layer<T>,
  other: Layer<T>,
) {
  require undoes(patch, ring, coarse, fine)
  require every id: TriangleId { other.get(id) == coarse.get(id) }
  claim undoes(patch, ring, other, fine)
}

pub proof fn empty_patch_adds_nothing<T: Equal + Copy>(
  patch: [Run<T>],
  ring: [CornerId],
  coarse: Layer<T>,
  fine: Layer<T>,
) {
  require undoes(patch, ring, coarse, fine) and patch.is_empty() and coarse.is_empty()
  claim every id: TriangleId { not fine.has(id) }
}
