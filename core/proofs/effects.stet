// Laws of an update's effect on a record.

import ../mask
import ../meaning {
  Change, accepts, after, bytes_at, changed, effect, ends_in, has_tag, is_changed, is_in,
  is_replaced, is_valid, new_bytes, requires, switches,
}
import ../numbers { zeros }
import ../shape {
  Shape, Slot, area_start, depth_bound, ranges_nest, slot_has_tables, slot_is_placed,
  spans_by_parent,
}

pub proof fn one_more_change(shape: Shape, changes: [Change], record: [u8], index: Size) {
  require index < shape.slots.size, changes.size == shape.slots.size
  claim after(shape, changes, record, index + 1)
    == changed(shape.slots[index], changes[index], after(shape, changes, record, index))
}

pub proof fn no_changes_between(
  shape: Shape,
  changes: [Change],
  record: [u8],
  from: Size,
  to: Size,
) {
  require from <= to <= shape.slots.size, changes.size == shape.slots.size
  require every i in from..to { not is_changed(shape, changes, i) }
  decreases to
  claim after(shape, changes, record, to) == after(shape, changes, record, from)

  if from < to { no_changes_between(shape, changes, record, from, to - 1) }
}

// Whether the changes make sure that the slot is in use afterward.
pub spec fn reaches(shape: Shape, changes: [Change], index: Size) -> Bool {
  index < shape.slots.size and ends_in(shape, changes, shape.slots[index].parent)
}

// Whether there's a switch to this member, or to another of the same union.
pub spec fn is_switched(shape: Shape, changes: [Change], index: Size) -> Bool {
  any other in 0..shape.slots.size {
    switches(shape, changes, other) and shape.first(other) == shape.first(index)
  }
}

pub proof fn replaced_by_parent(shape: Shape, changes: [Change], index: Size) {
  require index < shape.slots.size
  claim is_replaced(shape, changes, index)
    == (is_switched(shape, changes, index)
      or (shape.slots[index].parent is some(parent) and is_replaced(shape, changes, parent)))

  prove every outer in 0..shape.slots.size {
    shape.spans(outer, index)
      == (shape.first(index) == shape.first(outer)
        or (shape.slots[index].parent is some(parent) and shape.spans(outer, parent)))
  } by {
    spans_by_parent(shape, outer, index)
  }
}

pub proof fn a_switch_replaces(shape: Shape, changes: [Change], member: Size, index: Size) {
  require switches(shape, changes, member), shape.spans(member, index)
  claim is_replaced(shape, changes, index)
}

// A union has one requirement at most, one switch, and one member that it ends in.
pub proof fn one_member(shape: Shape, changes: [Change], a: Size, b: Size) {
  require is_valid(shape, changes),
    a < shape.slots.size,
    b < shape.slots.size,
    a != b,
    shape.first(a) == shape.first(b)
  claim not (requires(shape, changes, a) and requires(shape, changes, b))
  claim not (switches(shape, changes, a) and switches(shape, changes, b))
  claim not (ends_in(shape, changes, a) and ends_in(shape, changes, b))
}

pub proof fn changes_are_reached(shape: Shape, changes: [Change], index: Size) {
  require is_valid(shape, changes),
    is_changed(shape, changes, index) or ends_in(shape, changes, index)
  claim reaches(shape, changes, index)

  replaced_by_parent(shape, changes, index)
}

// Slots that are in use together have their bytes in order, unless one is in the other's range.
pub proof fn reached_are_apart(shape: Shape, changes: [Change], a: Size, b: Size) {
  require is_valid(shape, changes),
    reaches(shape, changes, a),
    reaches(shape, changes, b),
    a < b,
    shape.past(a) <= b
  decreases a + b
  claim shape.slots[a].end() <= shape.slots[b].offset

  spec (ours, theirs) = (shape.slots[a].parent, shape.slots[b].parent)
  slot_is_placed(shape, a)
  slot_is_placed(shape, b)
  if ours == theirs { return }

  if ours is some(parent) {
    changes_are_reached(shape, changes, parent)
    if shape.past(parent) <= b {
      reached_are_apart(shape, changes, parent, b)
      return
    }

    ranges_nest(shape, parent, b)
  }

  if theirs is some(parent) {
    if shape.past(a) <= parent {
      reached_are_apart(shape, changes, a, parent)
      return
    }

    // Each parent would span the other, so they'd be two members of one union.
    if shape.spans(a, parent) { ranges_nest(shape, a, parent) }
    ranges_nest(shape, parent, a)
    if ours is some(other) {
      ranges_nest(shape, parent, other)
      ranges_nest(shape, other, parent)
    }
  }
}

pub spec fn are_apart(a: Slot, b: Slot) -> Bool { a.end() <= b.offset or b.end() <= a.offset }

pub spec fn has_byte(slot: Slot, byte: Int) -> Bool { slot.offset <= byte < slot.end() }

// What one change leaves in one byte.
pub proof fn byte_is_changed(slot: Slot, change: Change, record: [u8], byte: Size) {
  require slot.end() <= record.size, byte < record.size
  claim changed(slot, change, record)[byte]
    == if has_byte(slot, byte) {
      new_bytes(slot, change, bytes_at(slot, record))[byte - slot.offset]
    } else {
      record[byte]
    }

  claim if slot.kind is :member(tag, _) and has_byte(slot, byte) {
    changed(slot, change, record)[byte]
      == if change.code < 2 { record[byte] } else if byte == slot.offset { tag } else { 0 }
  }
}

pub proof fn byte_is_untouched(
  shape: Shape,
  changes: [Change],
  record: [u8],
  from: Size,
  to: Size,
  byte: Size,
) {
  require from <= to <= shape.slots.size,
    changes.size == shape.slots.size,
    byte < record.size,
    record.size == shape.record_size
  require every i in from..to {
    not (is_changed(shape, changes, i) and has_byte(shape.slots[i], byte))
  }

  decreases to
  claim after(shape, changes, record, to)[byte] == after(shape, changes, record, from)[byte]

  if from < to {
    byte_is_untouched(shape, changes, record, from, to - 1, byte)
  }
}

// No change after a slot's range touches its bytes.
pub proof fn later_changes_miss(
  shape: Shape,
  changes: [Change],
  record: [u8],
  index: Size,
  byte: Size,
) {
  require is_valid(shape, changes),
    record.size == shape.record_size,
    reaches(shape, changes, index),
    has_byte(shape.slots[index], byte)
  claim byte < record.size
    and effect(shape, changes, record)[byte]
      == after(shape, changes, record, shape.past(index))[byte]

  later_changes_are_apart(shape, changes, index)
  byte_is_untouched(shape, changes, record, shape.past(index), shape.slots.size, byte)
}

pub proof fn later_changes_are_apart(shape: Shape, changes: [Change], index: Size) {
  require is_valid(shape, changes), reaches(shape, changes, index)
  claim every i in shape.past(index)..shape.slots.size {
    if is_changed(shape, changes, i) { are_apart(shape.slots[index], shape.slots[i]) }
  } by {
    reached_are_apart(shape, changes, index, i)
  }
}

// Before a slot's range, only a switch around it touches its bytes, and that zeroes them.
proof fn earlier_changes_zero(
  shape: Shape,
  changes: [Change],
  record: [u8],
  index: Size,
  byte: Size,
  count: Size,
) {
  require is_valid(shape, changes), record.size == shape.record_size, reaches(shape, changes, index)
  require has_byte(shape.slots[index], byte), byte < record.size, count <= shape.first(index)
  decreases count

  spec is_zeroed = any i in 0..count { switches(shape, changes, i) and shape.spans(i, index) }
  claim after(shape, changes, record, count)[byte] == if is_zeroed { 0 } else { record[byte] }

  if count == 0 { return }
  spec last = count - 1
  earlier_changes_zero(shape, changes, record, index, byte, last)
  if not is_changed(shape, changes, last) { return }

  byte_is_changed(shape.slots[last], changes[last], after(shape, changes, record, last), byte)
  if shape.spans(last, index) {
    ranges_nest(shape, last, index)
  } else {
    reached_are_apart(shape, changes, last, index)
  }
}

// Whether a union around this slot, other than its own, is switched.
pub spec fn is_zeroed(shape: Shape, changes: [Change], index: Size) -> Bool {
  index < shape.slots.size
    and shape.slots[index].parent is some(parent)
    and is_replaced(shape, changes, parent)
}

// What a slot's byte holds when the changes get to its range.
pub proof fn byte_on_arrival(
  shape: Shape,
  changes: [Change],
  record: [u8],
  index: Size,
  byte: Size,
) {
  require is_valid(shape, changes),
    record.size == shape.record_size,
    reaches(shape, changes, index),
    has_byte(shape.slots[index], byte)
  claim byte < record.size
    and after(shape, changes, record, shape.first(index))[byte]
      == if is_zeroed(shape, changes, index) { 0 } else { record[byte] }

  earlier_changes_zero(shape, changes, record, index, byte, shape.first(index))
  prove every i in 0..shape.slots.size {
    (i < shape.first(index) and shape.spans(i, index))
      == (shape.slots[index].parent is some(parent) and shape.spans(i, parent))
  } by {
    spans_by_parent(shape, i, index)
    if shape.spans(i, index) { ranges_nest(shape, i, index) }
  }
}

// What an update leaves in a field that it reaches.
pub proof fn field_afterward(shape: Shape, changes: [Change], record: [u8], index: Size) {
  require is_valid(shape, changes),
    record.size == shape.record_size,
    reaches(shape, changes, index),
    not shape.slots[index].is_member()

  spec slot = shape.slots[index]
  spec start = if is_zeroed(shape, changes, index) {
    zeros(slot.size)
  } else {
    bytes_at(slot, record)
  }

  claim bytes_at(slot, effect(shape, changes, record)) == new_bytes(slot, changes[index], start)

  slot_is_placed(shape, index)
  spec before = after(shape, changes, record, index)
  prove every k in 0..slot.size { before[slot.offset + k] == start[k] } by {
    byte_on_arrival(shape, changes, record, index, slot.offset + k)
  }

  prove every k in 0..slot.size {
    effect(shape, changes, record)[slot.offset + k] == new_bytes(slot, changes[index], start)[k]
  } by {
    later_changes_miss(shape, changes, record, index, slot.offset + k)
  }
}

// What an update leaves in the tag of a union that it reaches.
pub proof fn tag_afterward(shape: Shape, changes: [Change], record: [u8], index: Size) {
  require is_valid(shape, changes),
    record.size == shape.record_size,
    reaches(shape, changes, index),
    shape.slots[index].is_member()

  spec result_record = effect(shape, changes, record)
  spec offset = shape.slots[index].offset
  claim offset < record.size
  claim if is_switched(shape, changes, index) {
    has_tag(shape, result_record, index) == switches(shape, changes, index)
  } else {
    result_record[offset] == if is_zeroed(shape, changes, index) { 0 } else { record[offset] }
  }

  slot_has_tables(shape, index)
  later_changes_miss(shape, changes, record, index, offset)
  prove every i in shape.first(index)..shape.past(index) {
    if is_changed(shape, changes, i) and has_byte(shape.slots[i], offset) {
      switches(shape, changes, i) and shape.first(i) == shape.first(index)
    }
  } by {
    ranges_nest(shape, index, i)
  }

  if not is_switched(shape, changes, index) {
    byte_on_arrival(shape, changes, record, index, offset)
    byte_is_untouched(shape, changes, record, shape.first(index), shape.past(index), offset)
    return
  }

  prove every other in 0..shape.slots.size {
    if switches(shape, changes, other) and shape.first(other) == shape.first(index) {
      has_tag(shape, result_record, index) == switches(shape, changes, index)
    }
  } by {
    slot_has_tables(shape, other)
    prove every i in 0..shape.slots.size {
      if i != other and shape.first(i) == shape.first(other) { not switches(shape, changes, i) }
    }

    one_more_change(shape, changes, record, other)
    byte_is_untouched(shape, changes, record, other + 1, shape.past(index), offset)
  }
}

// A record that accepts the changes does end up in each member that they make sure of.
pub proof fn record_ends_in(shape: Shape, changes: [Change], record: [u8], member: Size?) {
  require is_valid(shape, changes), accepts(shape, changes, record), ends_in(shape, changes, member)
  decreases depth_bound(member)
  claim is_in(shape, effect(shape, changes, record), member)

  if member is some(index) {
    changes_are_reached(shape, changes, index)
    tag_afterward(shape, changes, record, index)
    record_ends_in(shape, changes, record, shape.slots[index].parent)
  }
}

// A byte only changes if it's in a slot that's changed, and that's in use afterward.
pub proof fn only_used_slots_are_written(shape: Shape, changes: [Change], record: [u8]) {
  require is_valid(shape, changes), accepts(shape, changes, record)

  spec left = effect(shape, changes, record)
  claim every byte in 0..record.size {
    left[byte] == record[byte] or is_written(shape, changes, left, byte)
  } by {
    prove every i in 0..shape.slots.size {
      if is_changed(shape, changes, i) { is_in(shape, left, shape.slots[i].parent) }
    } by {
      record_ends_in(shape, changes, record, shape.slots[i].parent)
    }

    byte_is_untouched(shape, changes, record, 0, shape.slots.size, byte)
  }
}

// Whether the byte is in a field or a union that's changed, and that this record is using.
pub spec fn is_written(shape: Shape, changes: [Change], record: [u8], byte: Int) -> Bool {
  any i, slot in shape.slots {
    is_changed(shape, changes, i) and has_byte(slot, byte) and is_in(shape, record, slot.parent)
  }
}

// The tags that put a record in a member come before its contents.
proof fn same_tags(shape: Shape, a: [u8], b: [u8], member: Size?, end: Size) {
  require shape.has_member(member),
    a.size == b.size,
    area_start(shape.slots, member) <= end <= a.size
  require every byte in 0..end { a[byte] == b[byte] }
  decreases depth_bound(member)
  claim is_in(shape, a, member) == is_in(shape, b, member)

  if member is some(index) { same_tags(shape, a, b, shape.slots[index].parent, end) }
}

// A change leaves its own slot in use, with its new bytes.
pub proof fn field_is_read_back(shape: Shape, record: [u8], index: Size, change: Change) {
  require index < shape.slots.size, record.size == shape.record_size

  spec slot = shape.slots[index]
  spec left = changed(slot, change, record)
  claim is_in(shape, left, slot.parent) == is_in(shape, record, slot.parent)
  claim bytes_at(slot, left) == new_bytes(slot, change, bytes_at(slot, record))

  same_tags(shape, left, record, slot.parent, slot.offset)
}

pub proof fn switch_is_read_back(shape: Shape, record: [u8], member: Size, field: Size) {
  require field < shape.slots.size,
    shape.slots[field].parent == member,
    record.size == shape.record_size

  spec switch = Change { code: mask.switch, value: [] }
  spec left = changed(shape.slots[member], switch, record)
  claim is_in(shape, left, member) == is_in(shape, record, shape.slots[member].parent)
  claim numbers.number_of(bytes_at(shape.slots[field], left)) == 0

  slot_is_placed(shape, field)
  field_is_read_back(shape, record, member, switch)
  byte_is_changed(shape.slots[member], switch, record, shape.slots[member].offset)
  prove every byte in shape.slots[field].offset..shape.slots[field].end() { left[byte] == 0 }
}
