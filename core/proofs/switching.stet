// A switch leaves nothing of a union's former contents, in a record or in a waiting update.

import ../meaning { Change, after, effect, is_changed, is_replaced, is_valid, switches }
import ../shape { Shape, ranges_nest, slot_is_placed }
import ./effects { later_changes_miss, one_member, one_more_change }
import ./folding { with_changes }
import ./merging { is_update, unless_canceled }

// Whether `a` makes just the change that `b` does to this slot, or none if that's an addition of
// zero. What they require of it may differ.
pub spec fn is_same_change(shape: Shape, a: [Change], b: [Change], index: Size) -> Bool {
  index < min(shape.slots.size, min(a.size, b.size))
    and if shape.slots[index].is_member() {
      switches(shape, a, index) == switches(shape, b, index)
    } else {
      a[index] == unless_canceled(b[index])
    }
}

pub proof fn only_the_later_changes_stay(shape: Shape, changes: [Change], later: [Change]) {
  require changes.size == shape.slots.size, is_update(shape, later)

  spec merged = with_changes(shape, changes, later, shape.slots.size)
  claim every i in 0..shape.slots.size {
    if is_replaced(shape, later, i) { is_same_change(shape, merged, later, i) }
  } by {
    prove every member in 0..shape.slots.size {
      if switches(shape, later, member) and shape.spans(member, i) {
        is_same_change(shape, merged, later, i)
      }
    } by {
      slot_is_discarded(shape, changes, later, member, i, shape.slots.size)
    }
  }
}

// From the switch on, a slot in its union has no change until the later update gives it one.
proof fn slot_is_discarded(
  shape: Shape,
  changes: [Change],
  later: [Change],
  member: Size,
  index: Size,
  count: Size,
) {
  require changes.size == shape.slots.size,
    is_update(shape, later),
    switches(shape, later, member),
    shape.spans(member, index)
  require member < count <= shape.slots.size
  decreases count

  spec merged = with_changes(shape, changes, later, count)
  claim if index < count {
    is_same_change(shape, merged, later, index)
  } else {
    not is_changed(shape, merged, index) and merged[index].value == []
  }

  spec last = count - 1
  slot_is_placed(shape, last)
  if member < last {
    slot_is_discarded(shape, changes, later, member, index, last)
  }

  if index < last and shape.spans(last, index) {
    ranges_nest(shape, last, index)
    one_member(shape, later, last, index)
  }
}

// What a switched union ends up holding doesn't depend on the record.
pub proof fn former_contents_are_gone(
  shape: Shape,
  changes: [Change],
  member: Size,
  a: [u8],
  b: [u8],
) {
  require is_valid(shape, changes),
    switches(shape, changes, member),
    a.size == shape.record_size,
    b.size == shape.record_size

  spec slot = shape.slots[member]
  claim meaning.bytes_at(slot, effect(shape, changes, a))
    == meaning.bytes_at(slot, effect(shape, changes, b))

  unions_stay_alike(shape, changes, member, a, b, shape.past(member))
  prove every byte in slot.offset..slot.end() {
    effect(shape, changes, a)[byte] == effect(shape, changes, b)[byte]
  } by {
    later_changes_miss(shape, changes, a, member, byte)
  }
}

proof fn unions_stay_alike(
  shape: Shape,
  changes: [Change],
  member: Size,
  a: [u8],
  b: [u8],
  count: Size,
) {
  require is_valid(shape, changes),
    switches(shape, changes, member),
    a.size == shape.record_size,
    b.size == shape.record_size
  require member < count <= shape.past(member)
  decreases count

  spec slot = shape.slots[member]
  claim every byte in slot.offset..slot.end() {
    after(shape, changes, a, count)[byte] == after(shape, changes, b, count)[byte]
  }

  spec last = count - 1
  ranges_nest(shape, member, last)
  one_more_change(shape, changes, a, last)
  one_more_change(shape, changes, b, last)
  if member < last { unions_stay_alike(shape, changes, member, a, b, last) }
}
