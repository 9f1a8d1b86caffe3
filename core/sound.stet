// What the proofs rely on in a shape's tables. Building them isn't proved, so Shape.new checks
// them.

part of shape

// A field stands alone, and a member's range is all the slots of its union.
pub fn range_start(slots: [Slot], index: Size) -> Size {
  if slots.get(index) is some(slot) and slot.kind is :member(_, union) {
    union.first
  } else {
    index
  }
}

pub fn range_end(slots: [Slot], index: Size) -> Int {
  if slots.get(index) is some(slot) and slot.kind is :member(_, union) {
    union.end
  } else {
    index + 1
  }
}

// Where the bytes that a member's contents share begin and end. With none, that's the whole record.
pub fn area_start(slots: [Slot], member: Size?) -> Int {
  if member is some(index) and slots.get(index) is some(slot) { slot.offset + 1 } else { 0 }
}

pub fn area_end(slots: [Slot], record_size: Size, member: Size?) -> Int {
  if member is some(index) and slots.get(index) is some(slot) { slot.end() } else { record_size }
}

pub spec fn is_sound(slots: [Slot], words: [Word], record_size: Size) -> Bool {
  opaque

  (every i in 0..slots.size {
    is_placed(slots, record_size, i) and is_in_word(slots, words, i)
  })
    and is_apart(slots, slots.size)
    and is_filled(slots, slots.size, none, record_size)
    and every i in 0..slots.size {
      not slots[i].is_member() or is_filled(slots, slots.size, i, slots[i].end())
    }
}

// Among the first `count` slots, the parts that have the same parent don't overlap.
spec fn is_apart(slots: [Slot], count: Size) -> Bool {
  every j in 0..min(count, slots.size) {
    every i in 0..j {
      if slots[i].parent == slots[j].parent and range_end(slots, i) <= j {
        slots[i].end() <= slots[j].offset
      }
    }
  }
}

// Each of the member's bytes before `end` is in one of its parts, among the first `count` slots.
spec fn is_filled(slots: [Slot], count: Size, member: Size?, end: Int) -> Bool {
  every byte in area_start(slots, member)..end { is_covered(slots, count, member, byte) }
}

spec fn is_covered(slots: [Slot], count: Size, member: Size?, byte: Int) -> Bool {
  any i in 0..min(count, slots.size) {
    slots[i].parent == member and slots[i].offset <= byte < slots[i].end()
  }
}

fn is_placed(slots: [Slot], record_size: Size, index: Size) -> Bool {
  slot = slots.get(index) else return false
  slot.end() <= record_size
    and has_shortcuts(slot)
    and is_in_parent(slots, index)
    and is_in_union(slots, index)
}

pub fn has_shortcuts(slot: Slot) -> Bool {
  slot.width == (if slot.size <= 8 { slot.size } else { 0 }) and match slot.kind {
    :number(number) => slot.size == number.size and slot.rare_bits == mask.nothing
    :bytes => slot.rare_bits == if slot.size <= 8 { mask.nothing } else { mask.set }
    :member(_, _) => slot.size == 0 and slot.rare_bits == mask.switch and slot.sibling_fields == 0
  }
}

// A slot's range and its bytes are among the contents of its parent's union.
pub fn is_in_parent(slots: [Slot], index: Size) -> Bool {
  slot = slots.get(index) else return false
  parent_index = slot.parent else return true
  parent = slots.get(parent_index) else return false
  parent.kind is :member(_, union)
    and parent_index < union.members_end <= range_start(slots, index)
    and range_end(slots, index) <= union.end
    and parent.offset < slot.offset
    and slot.end() <= parent.end()
}

// A union's members agree about it, and its first member answers for its whole range.
fn is_in_union(slots: [Slot], index: Size) -> Bool {
  slot = slots.get(index) else return false
  :member(tag, union) = slot.kind else return true
  index == union.first + tag
    and index < union.members_end <= union.end <= slots.size
    and is_sibling(slots[union.first], slot)
    and (tag > 0 or every i in union.first..union.end { belongs_with(slots[i], i, slot) })
}

// Whether these are members of the same union.
pub fn is_sibling(a: Slot, b: Slot) -> Bool {
  a.kind is :member(_, ours)
    and b.kind is :member(_, theirs)
    and ours == theirs
    and a.parent == b.parent
    and a.offset == b.offset
}

// A slot in a member's range is a member of the same union, or else its parent is in that range.
pub fn belongs_with(slot: Slot, index: Size, member: Slot) -> Bool {
  :member(_, union) = member.kind else return false
  if index < union.members_end {
    is_sibling(slot, member)
  } else {
    slot.parent is some(parent) and parent >= union.first
  }
}

// The tables for a slot's word of the mask describe it.
pub fn is_in_word(slots: [Slot], words: [Word], index: Size) -> Bool {
  slot = slots.get(index) else return false
  word = words.get(index / 32) else return false
  k = index % 32
  mask.code_in(word.members, k) == u64(slot.is_member())
    and word.members & ~mask.low_bits == 0
    and mask.code_in(word.bytes_fields, k) == u64(slot.kind is :bytes)
    and mask.code_in(word.in_unions, k) == u64(slot.is_member() or slot.parent is not none)
    and word.size_planes.size <= 32
    and word.size_planes.all(plane => plane & ~mask.low_bits == 0)
    and word.values_size(u64(1) << (2 * k)) == slot.size
    and every other in index - k..min(index - k + 32, slots.size) {
      mask.code_in(slot.sibling_fields, other % 32) == 0
        or (not slots[other].is_member() and slots[other].parent == slot.parent)
    }
}

// The number whose binary digits, which may be over 1, count the codes' bits in each plane.
pub spec fn weighted(planes: [u64], codes: u64) -> Int {
  claim result >= 0

  last = planes.last() else return 0
  2 * weighted(planes[..planes.size - 1], codes) + (codes & last).count_ones()
}

fn check_tables(slots: [Slot], words: [Word], record_size: Size) -> Bool {
  claim if result {
    is_sound(slots, words, record_size) and words.size == (slots.size + 31) / 32
  }

  words.size == (slots.size + 31) / 32
    and (every i in 0..slots.size {
      is_placed(slots, record_size, i) and is_in_word(slots, words, i)
    })
    and check_tiling(slots, record_size)
}

// Checks that each part begins where the last with the same parent ended, and that none is missing.
fn check_tiling(slots: [Slot], record_size: Size) -> Bool {
  proved require every i in 0..slots.size { is_placed(slots, record_size, i) }
  claim if result {
    is_apart(slots, slots.size) and is_filled(slots, slots.size, none, record_size)
  }

  claim if result {
    every i in 0..slots.size {
      not slots[i].is_member() or is_filled(slots, slots.size, i, slots[i].end())
    }
  }

  // This has an item for each slot, and then one for the whole record.
  var reached = List.filled_by(slots.size + 1, i => area_start(slots, i))
  for index, slot in slots {
    invariant reached.size == slots.size + 1
    invariant is_apart(slots, index)
    invariant every i in 0..index { slots[i].end() <= reached[slots[i].parent else slots.size] }
    invariant every i in 0..slots.size { is_filled(slots, index, i, reached[i]) }
    invariant is_filled(slots, index, none, reached[slots.size])

    prove is_placed(slots, record_size, index)
    if range_start(slots, index) < index { continue }
    parent = slot.parent else slots.size
    if slot.offset != reached[parent] { return false }
    reached[parent] = slot.end()
  }

  reached[slots.size] == record_size
    and every i in 0..slots.size { not slots[i].is_member() or reached[i] == slots[i].end() }
}
