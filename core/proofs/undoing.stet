// Which changes an undo has, and that they put back every byte.

import ../mask
import ../meaning {
  Change, accepts, bytes_at, effect, ends_in, has_tag, is_allowed, is_changed, is_in, is_replaced,
  is_valid, loses_a_tag, no_change, requires, size_at, switches,
}
import ../numbers { bytes_of, number_of, zeros }
import ../shape { Shape, area_end, area_start, depth_bound, slot_has_tables, slot_is_placed }
import ./effects {
  changes_are_reached, field_afterward, has_byte, is_switched, one_member, reaches, record_ends_in,
  replaced_by_parent,
}
import ./meeting { a_change_needs_a_member, unchanged_range_afterward, zeroed_union_is_unchanged }
import ./merging { is_update }

// Whether the record accepts the changes, and they can be undone.
pub spec fn is_undoable(shape: Shape, changes: [Change], record: [u8]) -> Bool {
  is_update(shape, changes)
    and accepts(shape, changes, record)
    and not loses_a_tag(shape, changes, record)
}

pub spec fn undo_of(shape: Shape, changes: [Change], record: [u8]) -> [Change] {
  opaque

  require changes.size == shape.slots.size
  claim result.size == shape.slots.size
  claim every i in 0..shape.slots.size { result[i] == undo_at(shape, changes, record, i) }

  range_list(0, shape.slots.size).map(i => {
    if 0 <= i < min(changes.size, shape.slots.size) {
      undo_at(shape, changes, record, i)
    } else {
      no_change()
    }
  })
}

pub spec fn undo_at(shape: Shape, changes: [Change], record: [u8], index: Size) -> Change {
  require index < shape.slots.size, changes.size == shape.slots.size

  slot = shape.slots[index]
  if slot.is_member() {
    was_in = is_replaced(shape, changes, index) and is_in(shape, record, index)
    return Change { code: u64(stays_in(shape, changes, index)) + 2 * u64(was_in), value: [] }
  }

  if is_replaced(shape, changes, index) {
    return if is_in(shape, record, slot.parent) {
      restoring(bytes_at(slot, record), mask.nothing)
    } else {
      no_change()
    }
  }

  match changes[index].code {
    0 => no_change()
    1 => Change {
      code: mask.add,
      value: bytes_of(u64(0) -% number_of(changes[index].value), slot.size),
    }
    else => restoring(bytes_at(slot, record), mask.clear)
  }
}

// Sets a field to these bytes, or has the other code if they're zeros.
pub spec fn restoring(bytes: [u8], for_zeros: mask.Code) -> Change {
  if bytes == zeros(bytes.size) {
    Change { code: for_zeros, value: [] }
  } else {
    Change { code: mask.set, value: bytes }
  }
}

// Whether the changes name this member, and leave a record in it.
pub spec fn stays_in(shape: Shape, changes: [Change], member: Size?) -> Bool {
  opaque

  decreases depth_bound(member)

  index = member else return true
  if index >= shape.slots.size { return false }
  if is_switched(shape, changes, index) { return switches(shape, changes, index) }
  requires(shape, changes, index)
    and (not is_replaced(shape, changes, index)
      or (index == shape.first(index) and stays_in(shape, changes, shape.parent(index))))
}

pub proof fn record_was_in(shape: Shape, changes: [Change], record: [u8], index: Size) {
  require is_valid(shape, changes), accepts(shape, changes, record), requires(shape, changes, index)
  decreases index
  claim is_in(shape, record, index)

  if shape.slots[index].parent is some(parent) { record_was_in(shape, changes, record, parent) }
}

proof fn parents_stay(shape: Shape, changes: [Change], index: Size) {
  require is_valid(shape, changes), index < shape.slots.size, stays_in(shape, changes, index)
  claim stays_in(shape, changes, shape.slots[index].parent)

  if ends_in(shape, changes, index) { changes_are_reached(shape, changes, index) }
}

// A union that's inside a switched one, and isn't switched itself, is left as zeros.
proof fn union_is_zeroed(shape: Shape, changes: [Change], record: [u8], index: Size, byte: Size) {
  require is_valid(shape, changes),
    record.size == shape.record_size,
    shape.has_member(index),
    has_byte(shape.slots[index], byte)
  require is_replaced(shape, changes, index),
    not is_switched(shape, changes, index),
    stays_in(shape, changes, shape.slots[index].parent)
  decreases index
  claim byte < record.size and effect(shape, changes, record)[byte] == 0

  if reaches(shape, changes, index) {
    zeroed_union_is_unchanged(shape, changes, index)
    unchanged_range_afterward(shape, changes, record, index, byte)
  } else if shape.slots[index].parent is some(parent) {
    union_is_zeroed(shape, changes, record, parent, byte)
  }
}

pub proof fn staying_is_ending_in(shape: Shape, changes: [Change], record: [u8], index: Size) {
  require is_valid(shape, changes), accepts(shape, changes, record), shape.has_member(index)
  decreases index

  spec left = effect(shape, changes, record)
  claim stays_in(shape, changes, index) == (changes[index].code != 0 and is_in(shape, left, index))

  slot_has_tables(shape, index)
  if ends_in(shape, changes, index) {} else if is_switched(shape, changes, index) {
    prove every other in 0..shape.slots.size {
      if switches(shape, changes, other) and shape.first(other) == shape.first(index) {
        not has_tag(shape, left, index)
      }
    } by {
      record_ends_in(shape, changes, record, other)
      one_tag(shape, left, other, index)
    }
  } else if requires(shape, changes, index) and shape.slots[index].parent is some(parent) {
    staying_is_ending_in(shape, changes, record, parent)
    if stays_in(shape, changes, parent) {
      union_is_zeroed(shape, changes, record, index, shape.slots[index].offset)
    }
  }
}

pub proof fn one_tag(shape: Shape, record: [u8], a: Size, b: Size) {
  require a < shape.slots.size, b < shape.slots.size, a != b, shape.first(a) == shape.first(b)
  claim not (has_tag(shape, record, a) and has_tag(shape, record, b))
}

// The member of this one's union that the record's tag names. It may be past the last of them.
spec fn tagged(shape: Shape, record: [u8], index: Size) -> Int {
  require index < shape.slots.size

  shape.first(index) + (record.get(shape.slots[index].offset) else 0)
}

// The undo switches a union back if the update replaced it while it was in use.
proof fn union_is_switched_back(shape: Shape, changes: [Change], record: [u8], index: Size) {
  require is_undoable(shape, changes, record),
    shape.has_member(index),
    is_replaced(shape, changes, index),
    is_in(shape, record, shape.slots[index].parent)

  spec back = tagged(shape, record, index)
  claim back < shape.slots.size
    and shape.first(back) == shape.first(index)
    and switches(shape, undo_of(shape, changes, record), back)

  slot_has_tables(shape, index)
  prove not meaning.has_unknown_tag(shape, record, index)
  slot_has_tables(shape, back)
  replaced_by_parent(shape, changes, index)
  prove is_in(shape, record, back)
}

// What's changed, outside any switched union but its own, is in a member that's required.
pub proof fn parent_is_required(shape: Shape, changes: [Change], record: [u8], index: Size) {
  require is_valid(shape, changes),
    accepts(shape, changes, record),
    index < shape.slots.size,
    not effects.is_zeroed(shape, changes, index)
  require is_changed(shape, changes, index) or is_switched(shape, changes, index)
  claim if shape.slots[index].parent is some(parent) { requires(shape, changes, parent) }
  claim is_in(shape, record, shape.slots[index].parent)

  if shape.slots[index].parent is some(parent) { record_was_in(shape, changes, record, parent) }
}

proof fn the_same_are_replaced(shape: Shape, changes: [Change], record: [u8], index: Size) {
  require is_undoable(shape, changes, record), index < shape.slots.size
  decreases index

  spec undo = undo_of(shape, changes, record)
  claim is_replaced(shape, undo, index) == is_replaced(shape, changes, index)

  if shape.slots[index].parent is some(parent) {
    the_same_are_replaced(shape, changes, record, parent)
  }

  if effects.is_zeroed(shape, changes, index) { return }
  if is_switched(shape, changes, index) {
    parent_is_required(shape, changes, record, index)
    union_is_switched_back(shape, changes, record, index)
  } else {
    prove every other in 0..shape.slots.size {
      if shape.first(other) == shape.first(index) { not switches(shape, undo, other) }
    } by {
      replaced_by_parent(shape, changes, other)
    }
  }
}

proof fn undo_ends_in(shape: Shape, changes: [Change], record: [u8], index: Size) {
  require is_undoable(shape, changes, record), shape.has_member(index)

  spec undo = undo_of(shape, changes, record)
  claim ends_in(shape, undo, index)
    == (is_in(shape, record, index)
      and (is_replaced(shape, changes, index) or requires(shape, changes, index)))

  the_same_are_replaced(shape, changes, record, index)
  if requires(shape, changes, index) { record_was_in(shape, changes, record, index) }
}

proof fn undo_is_allowed(shape: Shape, changes: [Change], record: [u8], index: Size) {
  require is_undoable(shape, changes, record), index < shape.slots.size

  spec undo = undo_of(shape, changes, record)
  claim is_allowed(shape, undo, index),
    undo[index].value.size == size_at(shape, index, undo[index].code)

  slot_is_placed(shape, index)
  replaced_by_parent(shape, changes, index)
  prove if is_changed(shape, undo, index) { reaches(shape, undo, index) } by {
    if not effects.is_zeroed(shape, changes, index) {
      parent_is_required(shape, changes, record, index)
    }

    if shape.slots[index].parent is some(parent) { undo_ends_in(shape, changes, record, parent) }
  }

  if requires(shape, undo, index) { parents_stay(shape, changes, index) }
  prove every other in shape.first(index)..index {
    if shape.first(other) == shape.first(index) {
      not (requires(shape, undo, other) and requires(shape, undo, index))
        and not (switches(shape, undo, other) and switches(shape, undo, index))
    }
  } by {
    one_tag(shape, record, other, index)
    one_member(shape, changes, other, index)
  }
}

pub proof fn undo_is_accepted(shape: Shape, changes: [Change], record: [u8]) {
  require is_undoable(shape, changes, record)

  spec undo = undo_of(shape, changes, record)
  spec left = effect(shape, changes, record)
  claim is_update(shape, undo), accepts(shape, undo, left)
  claim every i in 0..shape.slots.size {
    requires(shape, undo, i) == (changes[i].code != 0 and is_in(shape, left, i))
  }

  prove every i in 0..shape.slots.size {
    is_allowed(shape, undo, i) and undo[i].value.size == size_at(shape, i, undo[i].code)
  } by {
    undo_is_allowed(shape, changes, record, i)
  }

  prove every i in 0..shape.slots.size {
    requires(shape, undo, i) == (changes[i].code != 0 and is_in(shape, left, i))
  } by {
    if shape.slots[i].is_member() { staying_is_ending_in(shape, changes, record, i) }
  }
}

pub proof fn undo_is_exact(shape: Shape, changes: [Change], record: [u8]) {
  require is_undoable(shape, changes, record)

  spec restored = effect(shape, undo_of(shape, changes, record), effect(shape, changes, record))
  claim restored == record

  prove every byte in 0..record.size { restored[byte] == record[byte] } by {
    byte_is_restored(shape, changes, record, none, byte)
  }
}

// Follows the members that the record was in, down to the field or the tag that has this byte.
proof fn byte_is_restored(
  shape: Shape,
  changes: [Change],
  record: [u8],
  member: Size?,
  byte: Size,
) {
  require is_undoable(shape, changes, record), shape.has_member(member)

  spec undo = undo_of(shape, changes, record)
  spec left = effect(shape, changes, record)

  require ends_in(shape, undo, member), byte < record.size
  require area_start(shape.slots, member) <= byte < area_end(shape.slots, shape.record_size, member)
  decreases shape.slots.size - depth_bound(member)

  claim effect(shape, undo, left)[byte] == record[byte]

  spec index = shape.part_at(member, byte)
  spec slot = shape.slots[index]
  if not slot.is_member() {
    field_is_restored(shape, changes, record, index)
    return
  }

  spec back = tagged(shape, record, index)
  if back < shape.slots.size
      and shape.first(back) == shape.first(index)
      and ends_in(shape, undo, back) {
    if byte == slot.offset {
      tag_is_restored(shape, changes, record, back)
    } else {
      byte_is_restored(shape, changes, record, back, byte)
    }
  } else {
    union_is_left_alone(shape, changes, record, index, byte)
  }
}

// Where the undo reaches, the record was in use, and the update either replaced it or reached it
// too.
proof fn undo_reaches(shape: Shape, changes: [Change], record: [u8], index: Size) {
  spec undo = undo_of(shape, changes, record)

  require is_undoable(shape, changes, record), reaches(shape, undo, index)

  claim is_in(shape, record, shape.slots[index].parent),
    effects.is_zeroed(shape, undo, index) == effects.is_zeroed(shape, changes, index)
  claim effects.is_zeroed(shape, changes, index) or reaches(shape, changes, index)

  if shape.slots[index].parent is some(parent) { undo_ends_in(shape, changes, record, parent) }
}

proof fn field_is_restored(shape: Shape, changes: [Change], record: [u8], index: Size) {
  spec undo = undo_of(shape, changes, record)
  spec left = effect(shape, changes, record)

  require is_undoable(shape, changes, record),
    reaches(shape, undo, index),
    not shape.slots[index].is_member()

  spec slot = shape.slots[index]
  claim bytes_at(slot, effect(shape, undo, left)) == bytes_at(slot, record)

  slot_has_tables(shape, index)
  undo_is_accepted(shape, changes, record)
  undo_reaches(shape, changes, record, index)
  replaced_by_parent(shape, changes, index)
  field_afterward(shape, undo, left, index)
  if not is_replaced(shape, changes, index) {
    field_afterward(shape, changes, record, index)
    prove is_allowed(shape, changes, index)
    if changes[index].code == mask.add {
      numbers.opposite_undoes(bytes_at(slot, record), changes[index].value)
    }
  }
}

proof fn tag_is_restored(shape: Shape, changes: [Change], record: [u8], index: Size) {
  spec undo = undo_of(shape, changes, record)
  spec offset = shape.slots[index].offset

  require is_undoable(shape, changes, record), ends_in(shape, undo, index)

  claim offset < record.size
    and effect(shape, undo, effect(shape, changes, record))[offset] == record[offset]

  undo_is_accepted(shape, changes, record)
  undo_ends_in(shape, changes, record, index)
  record_ends_in(shape, undo, effect(shape, changes, record), index)
}

proof fn union_is_left_alone(
  shape: Shape,
  changes: [Change],
  record: [u8],
  index: Size,
  byte: Size,
) {
  spec undo = undo_of(shape, changes, record)
  spec left = effect(shape, changes, record)

  require is_undoable(shape, changes, record),
    reaches(shape, undo, index),
    shape.has_member(index),
    has_byte(shape.slots[index], byte)

  spec back = tagged(shape, record, index)

  require not (back < shape.slots.size
    and shape.first(back) == shape.first(index)
    and ends_in(shape, undo, back))

  claim byte < record.size and effect(shape, undo, left)[byte] == record[byte]

  undo_is_accepted(shape, changes, record)
  undo_reaches(shape, changes, record, index)
  if is_replaced(shape, changes, index) { union_is_switched_back(shape, changes, record, index) }
  replaced_by_parent(shape, changes, index)
  prove every other in 0..shape.slots.size {
    if shape.first(other) == shape.first(index) {
      not ends_in(shape, undo, other) and not ends_in(shape, changes, other)
    }
  } by {
    slot_has_tables(shape, other)
    undo_ends_in(shape, changes, record, other)
  }

  prove every i in shape.first(index)..shape.past(index) {
    not is_changed(shape, undo, i) and not is_changed(shape, changes, i)
  } by {
    if is_changed(shape, undo, i) { a_change_needs_a_member(shape, undo, index, i) }
    if is_changed(shape, changes, i) { a_change_needs_a_member(shape, changes, index, i) }
  }

  unchanged_range_afterward(shape, undo, left, index, byte)
}
