// What an update means: docs/FORMAT.md, in the words that the claims use. None of it runs.

import ./mask { Code }
import ./numbers { is_zero, overwritten, sum_of, zeros }
import ./projection { Projection }
import ./shape { Shape, Slot, depth_bound }

// The record that an update leaves, or none if it's rejected.
pub spec fn outcome(shape: Shape, update: [u8], record: [u8]) -> [u8]? {
  changes = unpacked(shape, update)
  if not is_well_formed(shape, update) or not accepts(shape, changes, record) { return none }
  effect(shape, changes, record)
}

// The same for two updates in order, which is none if either is rejected.
pub spec fn outcome_of_both(shape: Shape, earlier: [u8], later: [u8], record: [u8]) -> [u8]? {
  outcome(shape, later, try outcome(shape, earlier, record))
}

// The record that an update leaves, or none unless that's in this member.
pub spec fn outcome_in(shape: Shape, update: [u8], member: Size?, record: [u8]) -> [u8]? {
  left = try outcome(shape, update, record)
  if is_in(shape, left, member) { left } else { none }
}

// The record after an update and then one change, or none if the change's slot isn't in use.
pub spec fn outcome_with(
  shape: Shape,
  update: [u8],
  index: Size,
  change: Change,
  record: [u8],
) -> [u8]? {
  slot = try shape.slots.get(index)
  changed(slot, change, try outcome_in(shape, update, slot.parent, record))
}

// What an update has for one slot. The value is empty unless the code calls for one.
pub spec data Change { code: Code, value: [u8] }

pub spec fn no_change() -> Change { Change { code: mask.nothing, value: [] } }

// Whether a field's change is an addition of zero.
pub spec fn adds_zero(change: Change) -> Bool { change.code == mask.add and is_zero(change.value) }

// Returns a Change for each slot. The values follow the mask, in slot order.
pub spec fn unpacked(shape: Shape, update: [u8]) -> [Change] {
  opaque

  claim result.size == shape.slots.size
  claim every i in 0..shape.slots.size { result[i] == change_at(shape, update, i) }

  range_list(0, shape.slots.size).map(i => change_at(shape, update, i))
}

pub spec fn change_at(shape: Shape, update: [u8], index: Int) -> Change {
  (start, end) = (value_start(shape, update, index), value_start(shape, update, index + 1))
  Change {
    code: mask.code_of(update, index),
    value: if start <= end <= update.size { update[start..end] } else { [] },
  }
}

// Where a slot's value begins, or would if it had one.
pub spec fn value_start(shape: Shape, update: [u8], index: Int) -> Int {
  claim result >= mask.size_for(shape.slots.size)

  if index <= 0 { return mask.size_for(shape.slots.size) }
  value_start(shape, update, index - 1) + size_at(shape, index - 1, mask.code_of(update, index - 1))
}

pub spec fn size_at(shape: Shape, index: Int, code: Code) -> Int {
  if 0 <= index < shape.slots.size and mask.has_value(code) { shape.slots[index].size } else { 0 }
}

// Whether these bytes are an update at all, for any record.
pub spec fn is_well_formed(shape: Shape, update: [u8]) -> Bool {
  update.size == value_start(shape, update, shape.slots.size)
    and is_padded(shape, update)
    and is_valid(shape, unpacked(shape, update))
}

pub spec fn is_padded(shape: Shape, update: [u8]) -> Bool {
  every k in shape.slots.size..4 * mask.size_for(shape.slots.size) { mask.code_of(update, k) == 0 }
}

pub spec fn is_valid(shape: Shape, changes: [Change]) -> Bool {
  changes.size == shape.slots.size
    and every i in 0..shape.slots.size { is_allowed(shape, changes, i) }
}

// The rules for one slot's code.
pub spec fn is_allowed(shape: Shape, changes: [Change], index: Size) -> Bool {
  opaque

  require index < shape.slots.size

  slot = shape.slots[index]
  if slot.kind is :bytes and code(changes, index) == mask.add { return false }
  if is_changed(shape, changes, index) and not ends_in(shape, changes, slot.parent) { return false }
  if requires(shape, changes, index)
      and slot.parent is some(parent)
      and not requires(shape, changes, parent) {
    return false
  }

  // A union has at most one requirement and one switch.
  every other in shape.first(index)..index {
    if shape.first(other) == shape.first(index) {
      not (requires(shape, changes, other) and requires(shape, changes, index))
        and not (switches(shape, changes, other) and switches(shape, changes, index))
    }
  }
}

pub spec fn code(changes: [Change], index: Int) -> Code {
  if 0 <= index < changes.size { changes[index].code } else { 0 }
}

pub spec fn requires(shape: Shape, changes: [Change], index: Size) -> Bool {
  index < shape.slots.size and shape.slots[index].is_member() and code(changes, index) is 1 | 3
}

pub spec fn switches(shape: Shape, changes: [Change], index: Size) -> Bool {
  index < shape.slots.size and shape.slots[index].is_member() and code(changes, index) >= 2
}

pub spec fn adds_to(shape: Shape, changes: [Change], index: Size) -> Bool {
  index < shape.slots.size
    and not shape.slots[index].is_member()
    and code(changes, index) == mask.add
}

// A requirement by itself changes nothing.
pub spec fn is_changed(shape: Shape, changes: [Change], index: Size) -> Bool {
  index < shape.slots.size and code(changes, index) > Int(shape.slots[index].is_member())
}

// Whether the slot is anywhere in a union that's switched.
pub spec fn is_replaced(shape: Shape, changes: [Change], index: Size) -> Bool {
  opaque

  any member in 0..shape.slots.size {
    switches(shape, changes, member) and shape.spans(member, index)
  }
}

// Whether the changes make sure that a record ends up in this member. With none, it always does.
pub spec fn ends_in(shape: Shape, changes: [Change], member: Size?) -> Bool {
  index = member else return true
  switches(shape, changes, index)
    or (requires(shape, changes, index) and not is_replaced(shape, changes, index))
}

// Whether the record has the right size, and is in each member that the changes require.
pub spec fn accepts(shape: Shape, changes: [Change], record: [u8]) -> Bool {
  record.size == shape.record_size and every i in 0..shape.slots.size {
    if requires(shape, changes, i) { has_tag(shape, record, i) }
  }
}

pub spec fn has_tag(shape: Shape, record: [u8], member: Size) -> Bool {
  shape.slots.get(member) is some(slot)
    and slot.kind is :member(tag, _)
    and record.get(slot.offset) == tag
}

// Whether the record is in this member, and in each member around it. With none, it always is.
pub spec fn is_in(shape: Shape, record: [u8], member: Size?) -> Bool {
  decreases depth_bound(member)

  index = member else return true
  has_tag(shape, record, index) and is_in(shape, record, shape.parent(index))
}

// Whether a switch would overwrite a tag that's in use and names no member.
pub spec fn loses_a_tag(shape: Shape, changes: [Change], record: [u8]) -> Bool {
  any i in 0..shape.slots.size {
    is_replaced(shape, changes, i) and has_unknown_tag(shape, record, i)
  }
}

pub spec fn has_unknown_tag(shape: Shape, record: [u8], index: Size) -> Bool {
  shape.slots.get(index) is some(slot)
    and slot.kind is :member(_, union)
    and is_in(shape, record, slot.parent)
    and record.get(slot.offset) is some(tag)
    and tag >= union.members_end - union.first
}

// The record after all of the changes, made one at a time in slot order.
pub spec fn effect(shape: Shape, changes: [Change], record: [u8]) -> [u8] {
  after(shape, changes, record, shape.slots.size)
}

// The same, for just the first `count` slots.
pub spec fn after(shape: Shape, changes: [Change], record: [u8], count: Int) -> [u8] {
  opaque

  claim result.size == record.size

  if count <= 0 { return record }
  before = after(shape, changes, record, count - 1)
  if count > min(shape.slots.size, changes.size) { return before }
  changed(shape.slots[count - 1], changes[count - 1], before)
}

// The record after one change.
pub spec fn changed(slot: Slot, change: Change, record: [u8]) -> [u8] {
  opaque

  claim result.size == record.size

  overwritten(record, slot.offset, new_bytes(slot, change, bytes_at(slot, record)))
}

// What a change leaves in a field, or in a member's union, that held these bytes.
pub spec fn new_bytes(slot: Slot, change: Change, bytes: [u8]) -> [u8] {
  claim result.size == bytes.size

  if slot.kind is :member(tag, _) {
    return if change.code >= mask.switch { overwritten(zeros(bytes.size), 0, [tag]) } else { bytes }
  }

  match change.code {
    0 => bytes
    1 => sum_of(bytes, change.value)
    2 => zeros(bytes.size)
    else => overwritten(bytes, 0, change.value)
  }
}

// A field's bytes, or those of a member's union.
pub spec fn bytes_at(slot: Slot, record: [u8]) -> [u8] {
  if slot.end() <= record.size { record[slot.offset..slot.end()] } else { [] }
}

// What a view keeps of these changes: each shown slot's, as it is, and none for its spare bytes.
pub spec fn kept(view: Projection, changes: [Change]) -> [Change] {
  opaque

  claim result.size == view.sources.size
  claim every j in 0..view.sources.size { result[j] == kept_at(view, changes, j) }

  range_list(0, view.sources.size).map(j => kept_at(view, changes, j))
}

pub spec fn kept_at(view: Projection, changes: [Change], target: Int) -> Change {
  if 0 <= target < view.sources.size
      and view.sources[target] is some(index)
      and index < changes.size {
    changes[index]
  } else {
    no_change()
  }
}

// Whether there's a set, a clear, an addition or a switch.
pub spec fn has_change(shape: Shape, changes: [Change]) -> Bool {
  any i in 0..shape.slots.size { is_changed(shape, changes, i) }
}

// Whether the record has the right size, and each shown union that's in use is in some member.
pub spec fn has_picture(view: Projection, record: [u8]) -> Bool {
  record.size == view.whole.record_size and every source in view.sources {
    if source is some(index) { not has_unknown_tag(view.whole, record, index) }
  }
}

// Whether this is the record's picture. A layout's slots cover every byte, so there's only one.
pub spec fn is_picture(view: Projection, record: [u8], picture: [u8]) -> Bool {
  has_picture(view, record)
    and picture.size == view.shown.record_size
    and every j, slot in view.shown.slots {
      if is_in(view.shown, picture, slot.parent) { is_copied(view, record, picture, j) }
    }
}

// Whether a slot of the picture has the record's tag or value, or zeros if it's spare bytes.
pub spec fn is_copied(view: Projection, record: [u8], picture: [u8], target: Size) -> Bool {
  opaque

  slot = view.shown.slots.get(target) else return false
  index = view.sources[target] else return bytes_at(slot, picture) == zeros(slot.size)
  source = view.whole.slots.get(index) else return false
  if slot.is_member() {
    picture.get(slot.offset) == record.get(source.offset)
  } else {
    bytes_at(slot, picture) == bytes_at(source, record)
  }
}

// Whether `narrowed` takes the record's picture to that of what the update leaves, if it's
// accepted.
pub spec fn keeps_up(view: Projection, update: [u8], narrowed: [u8], record: [u8]) -> Bool {
  left = outcome(view.whole, update, record) else return true
  every picture: List<u8> {
    if is_picture(view, record, picture) {
      outcome(view.shown, narrowed, picture) is some(seen) and is_picture(view, left, seen)
    }
  }
}
