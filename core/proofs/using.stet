// What an update leaves in any slot that's in use afterward, whether or not it names the members
// around that slot.

import ../meaning {
  Change, accepts, bytes_at, effect, ends_in, has_tag, has_unknown_tag, is_changed, is_in,
  is_replaced, is_valid, new_bytes, switches,
}
import ../numbers { zeros }
import ../shape { Shape, slot_has_tables }
import ./effects {
  field_afterward, has_byte, is_switched, is_zeroed, reaches, record_ends_in, tag_afterward,
}
import ./meeting { a_change_needs_a_member, unchanged_range_afterward }

// Whether a record that accepts the changes is left in this member.
pub spec fn is_left_in(shape: Shape, changes: [Change], record: [u8], member: Size?) -> Bool {
  is_valid(shape, changes)
    and accepts(shape, changes, record)
    and is_in(shape, effect(shape, changes, record), member)
}

// If a record is left in a member that the changes don't make sure of, they make sure of no other.
proof fn no_sibling_is_sure(shape: Shape, changes: [Change], record: [u8], member: Size) {
  require is_left_in(shape, changes, record, member), not ends_in(shape, changes, member)
  claim every other in 0..shape.slots.size {
    if shape.first(other) == shape.first(member) { not ends_in(shape, changes, other) }
  } by {
    if ends_in(shape, changes, other) { record_ends_in(shape, changes, record, other) }
  }
}

// So only a switch further out can touch that union's bytes.
proof fn unnamed_union_afterward(
  shape: Shape,
  changes: [Change],
  record: [u8],
  member: Size,
  byte: Size,
) {
  require is_left_in(shape, changes, record, member), not ends_in(shape, changes, member)
  require has_byte(shape.slots[member], byte)
  decreases member
  claim byte < record.size
    and effect(shape, changes, record)[byte]
      == if is_replaced(shape, changes, member) { 0 } else { record[byte] }

  no_sibling_is_sure(shape, changes, record, member)
  if reaches(shape, changes, member) {
    prove every i in shape.first(member)..shape.past(member) {
      not is_changed(shape, changes, i)
    } by {
      if is_changed(shape, changes, i) { a_change_needs_a_member(shape, changes, member, i) }
    }

    unchanged_range_afterward(shape, changes, record, member, byte)
  } else if shape.slots[member].parent is some(parent) {
    unnamed_union_afterward(shape, changes, record, parent, byte)
  }
}

pub proof fn used_field_afterward(shape: Shape, changes: [Change], record: [u8], index: Size) {
  require index < shape.slots.size, not shape.slots[index].is_member()

  spec slot = shape.slots[index]

  require is_left_in(shape, changes, record, slot.parent)

  spec start = if is_zeroed(shape, changes, index) {
    zeros(slot.size)
  } else {
    bytes_at(slot, record)
  }

  claim bytes_at(slot, effect(shape, changes, record)) == new_bytes(slot, changes[index], start)

  if reaches(shape, changes, index) {
    field_afterward(shape, changes, record, index)
  } else if slot.parent is some(parent) {
    prove every k in 0..slot.size {
      effect(shape, changes, record)[slot.offset + k] == start[k]
    } by {
      unnamed_union_afterward(shape, changes, record, parent, slot.offset + k)
    }
  }
}

pub proof fn used_tag_afterward(shape: Shape, changes: [Change], record: [u8], index: Size) {
  require shape.has_member(index), is_left_in(shape, changes, record, shape.slots[index].parent)

  spec left = effect(shape, changes, record)
  spec offset = shape.slots[index].offset
  claim offset < record.size
  claim if switches(shape, changes, index) { has_tag(shape, left, index) }
  claim if not is_switched(shape, changes, index) {
    left[offset] == if is_zeroed(shape, changes, index) { 0 } else { record[offset] }
  }

  if reaches(shape, changes, index) {
    tag_afterward(shape, changes, record, index)
  } else if shape.slots[index].parent is some(parent) {
    unnamed_union_afterward(shape, changes, record, parent, offset)
  }
}

// A record only gets into a member by a switch.
pub proof fn was_in_already(shape: Shape, changes: [Change], record: [u8], member: Size) {
  require is_left_in(shape, changes, record, member), not is_replaced(shape, changes, member)
  decreases member
  claim is_in(shape, record, member)

  used_tag_afterward(shape, changes, record, member)
  if shape.slots[member].parent is some(parent) { was_in_already(shape, changes, record, parent) }
}

// No update leaves a tag in use that names no member, unless it was like that already.
pub proof fn tag_stays_known(shape: Shape, changes: [Change], record: [u8], index: Size) {
  require is_valid(shape, changes), accepts(shape, changes, record)
  require has_unknown_tag(shape, effect(shape, changes, record), index)
  claim has_unknown_tag(shape, record, index)

  slot_has_tables(shape, index)
  prove every other in 0..shape.slots.size {
    if shape.first(other) == shape.first(index) { not switches(shape, changes, other) }
  } by {
    used_tag_afterward(shape, changes, record, other)
  }

  used_tag_afterward(shape, changes, record, index)
  if shape.slots[index].parent is some(parent) { was_in_already(shape, changes, record, parent) }
}
