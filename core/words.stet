// Builds the tables for one word of a mask, from its slots.

part of shape

fn Word.new(slots: [Slot]) -> Word {
  require slots.size <= mask.slots_per_word

  size_bits = u64(slots.map(slot => slot.size).max() else 0).bit_width()
  Word {
    members: set_where(slots, slot => slot.kind is :member(_, _)),
    bytes_fields: set_where(slots, slot => slot.kind is :bytes),
    in_unions: set_where(slots, slot => slot.kind is :member(_, _) or slot.parent is not none),
    size_planes: List.filled_by(
      size_bits,
      n => set_where(slots, slot => (slot.size >> (size_bits - 1 - n)) & 1 == 1),
    ),
  }
}

fn set_where(slots: [Slot], passes: fn(Slot) -> Bool) -> u64 {
  require slots.size <= mask.slots_per_word

  var set = u64(0)
  for i, slot in slots { set |= u64(passes(slot)) << (2 * i) }
  set
}

fn link_siblings(edit slots: [Slot]) {
  require slots.size <= mask.slots_per_word

  for i in 0..slots.size {
    if slots[i].kind is :member(_, _) { continue }
    slots[i].sibling_fields =
      set_where(slots, other => other.parent == slots[i].parent and other.kind is not :member(_, _))
  }
}
