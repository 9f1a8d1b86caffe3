// Adding one change to an update gives it the effect of itself and then that change.

import ../mask
import ../meaning {
  Change, adds_zero, after, bytes_at, changed, effect, ends_in, is_allowed, is_changed, is_replaced,
  is_valid, new_bytes, no_change, requires, size_at, switches,
}
import ../numbers { overwritten, sum_of, zeros }
import ../shape { Shape, Slot, has_shortcuts, ranges_nest, slot_has_tables, spans_by_parent }
import ./effects {
  field_afterward, has_byte, is_zeroed, later_changes_are_apart, later_changes_miss,
  no_changes_between, one_more_change, reached_are_apart, reaches,
}

// Whether the changes are valid, and each value has the size that its code calls for.
pub spec fn is_update(shape: Shape, changes: [Change]) -> Bool {
  is_valid(shape, changes) and has_sizes(shape, changes)
}

pub spec fn has_sizes(shape: Shape, changes: [Change]) -> Bool {
  changes.size == shape.slots.size
    and every i, change in changes { change.value.size == size_at(shape, i, change.code) }
}

// Whether this is a switch, a set, a clear or an addition that suits the slot.
pub spec fn is_change(slot: Slot, change: Change) -> Bool {
  change.code > Int(slot.is_member())
    and (change.code != mask.add or slot.kind is :number(_))
    and change.value.size == slot.value_size(change.code)
}

// The changes, with a later one to this slot folded in.
pub spec fn with_change(shape: Shape, changes: [Change], index: Size, change: Change) -> [Change] {
  opaque

  claim result.size == changes.size
  claim every i in 0..min(changes.size, shape.slots.size) {
    result[i] == merged_at(shape, changes, index, change, i)
  }

  range_list(0, changes.size).map(i => if 0 <= i < min(changes.size, shape.slots.size) {
    merged_at(shape, changes, index, change, i)
  } else {
    change
  })
}

spec fn merged_at(shape: Shape, changes: [Change], index: Size, change: Change, i: Size) -> Change {
  require i < changes.size

  if index >= shape.slots.size or not shape.spans(index, i) { return changes[i] }
  if not shape.slots[index].is_member() { return merged_field(changes[i], change) }

  // A switch leaves nothing in its union but the requirements.
  Change {
    code: u64(requires(shape, changes, i)) + if i == index { mask.switch } else { mask.nothing },
    value: [],
  }
}

pub spec fn merged_field(earlier: Change, later: Change) -> Change {
  unless_canceled(summed_field(earlier, later))
}

// An addition of zero is dropped.
pub spec fn unless_canceled(change: Change) -> Change {
  if adds_zero(change) { no_change() } else { change }
}

pub spec fn summed_field(earlier: Change, later: Change) -> Change {
  if later.code != mask.add or earlier.code == mask.nothing { return later }
  if earlier.code == mask.clear { return Change { code: mask.set, value: later.value } }
  Change { code: earlier.code, value: sum_of(earlier.value, later.value) }
}

// Any two sets, clears or additions have the effect of the one that they're folded into.
proof fn fields_fold_exactly(slot: Slot, earlier: Change, later: Change, bytes: [u8]) {
  require has_shortcuts(slot), not slot.is_member(), bytes.size == slot.size
  require earlier.value.size == slot.value_size(earlier.code), is_change(slot, later)
  claim new_bytes(slot, merged_field(earlier, later), bytes)
    == new_bytes(slot, later, new_bytes(slot, earlier, bytes))

  if later.code != mask.add { return }
  spec summed = summed_field(earlier, later)
  if adds_zero(summed) { numbers.adding_zero(bytes, summed.value) }
  if earlier.code == mask.add { numbers.sums_regroup(bytes, earlier.value, later.value) }
  if earlier.code == mask.clear {
    numbers.zeros_are_0(bytes.size)
    numbers.bytes_read_back(later.value)
    prove sum_of(zeros(bytes.size), later.value) == later.value
  }

  if earlier.code == mask.set { prove overwritten(bytes, 0, earlier.value) == earlier.value }
}

pub proof fn a_change_keeps_it_valid(shape: Shape, changes: [Change], index: Size, change: Change) {
  require is_update(shape, changes),
    reaches(shape, changes, index),
    is_change(shape.slots[index], change)

  spec merged = with_change(shape, changes, index, change)
  claim is_update(shape, merged), reaches(shape, merged, index)
  claim every i in 0..shape.slots.size { requires(shape, merged, i) == requires(shape, changes, i) }
  claim every i in 0..shape.slots.size {
    shape.spans(index, i) or ends_in(shape, merged, i) == ends_in(shape, changes, i)
  }

  claim switches(shape, merged, index) == shape.slots[index].is_member()

  prove every i in 0..shape.slots.size {
    shape.spans(index, i) or ends_in(shape, merged, i) == ends_in(shape, changes, i)
  } by {
    others_stay_replaced(shape, changes, index, change, i)
  }

  prove every i in 0..shape.slots.size { is_allowed(shape, merged, i) } by {
    slot_stays_allowed(shape, changes, index, change, i)
  }

  prove every i in 0..shape.slots.size { merged[i].value.size == size_at(shape, i, merged[i].code) }
}

pub proof fn others_stay_replaced(
  shape: Shape,
  changes: [Change],
  index: Size,
  change: Change,
  other: Size,
) {
  require changes.size == shape.slots.size, index < shape.slots.size, other < shape.slots.size
  require not shape.spans(index, other) or not shape.slots[index].is_member()

  spec merged = with_change(shape, changes, index, change)
  claim is_replaced(shape, merged, other) == is_replaced(shape, changes, other)

  prove every i in 0..shape.slots.size {
    if shape.spans(i, other) { switches(shape, merged, i) == switches(shape, changes, i) }
  } by {
    if shape.spans(index, i) { ranges_nest(shape, index, i) }
  }
}

proof fn slot_stays_allowed(shape: Shape, changes: [Change], index: Size, change: Change, i: Size) {
  require is_update(shape, changes),
    reaches(shape, changes, index),
    is_change(shape.slots[index], change),
    i < shape.slots.size

  spec merged = with_change(shape, changes, index, change)

  require reaches(shape, merged, index)
  require every k in 0..shape.slots.size {
    requires(shape, merged, k) == requires(shape, changes, k)
  }

  claim is_allowed(shape, merged, i)

  prove is_allowed(shape, changes, i)
  unfold is_allowed(shape, changes, i)
  spans_by_parent(shape, index, i)

  if not shape.spans(index, i) and shape.slots[i].parent is some(parent) {
    others_stay_replaced(shape, changes, index, change, parent)
  }
}

pub proof fn a_change_has_its_effect(
  shape: Shape,
  changes: [Change],
  index: Size,
  change: Change,
  record: [u8],
) {
  require is_update(shape, changes),
    reaches(shape, changes, index),
    is_change(shape.slots[index], change)
  require record.size == shape.record_size

  spec merged = with_change(shape, changes, index, change)
  spec slot = shape.slots[index]
  spec wanted = changed(slot, change, effect(shape, changes, record))
  claim effect(shape, merged, record) == wanted

  slot_has_tables(shape, index)
  outside_is_the_same(shape, changes, index, change, record)
  if slot.is_member() {
    prove every byte in slot.offset..slot.end() {
      effect(shape, merged, record)[byte] == wanted[byte]
    } by {
      switch_has_its_effect(shape, changes, index, change, record, byte)
    }
  } else {
    field_has_its_effect(shape, changes, index, change, record)
  }
}

proof fn field_has_its_effect(
  shape: Shape,
  changes: [Change],
  index: Size,
  change: Change,
  record: [u8],
) {
  require is_update(shape, changes),
    reaches(shape, changes, index),
    is_change(shape.slots[index], change)
  require record.size == shape.record_size, not shape.slots[index].is_member()

  spec merged = with_change(shape, changes, index, change)
  spec slot = shape.slots[index]
  claim bytes_at(slot, effect(shape, merged, record))
    == new_bytes(slot, change, bytes_at(slot, effect(shape, changes, record)))

  slot_has_tables(shape, index)
  a_change_keeps_it_valid(shape, changes, index, change)
  field_afterward(shape, changes, record, index)
  field_afterward(shape, merged, record, index)
  if slot.parent is some(parent) { others_stay_replaced(shape, changes, index, change, parent) }
  fields_fold_exactly(
    slot,
    changes[index],
    change,
    if is_zeroed(shape, changes, index) { zeros(slot.size) } else { bytes_at(slot, record) },
  )
}

proof fn switch_has_its_effect(
  shape: Shape,
  changes: [Change],
  index: Size,
  change: Change,
  record: [u8],
  byte: Size,
) {
  require is_update(shape, changes),
    reaches(shape, changes, index),
    is_change(shape.slots[index], change)
  require record.size == shape.record_size,
    shape.slots[index].is_member(),
    has_byte(shape.slots[index], byte)

  spec merged = with_change(shape, changes, index, change)
  claim byte < record.size
    and effect(shape, merged, record)[byte]
      == if byte == shape.slots[index].offset { index - shape.first(index) } else { 0 }

  slot_has_tables(shape, index)
  a_change_keeps_it_valid(shape, changes, index, change)
  later_changes_miss(shape, merged, record, index, byte)
  no_changes_between(shape, merged, record, index + 1, shape.past(index))
  one_more_change(shape, merged, record, index)
}

proof fn outside_is_the_same(
  shape: Shape,
  changes: [Change],
  index: Size,
  change: Change,
  record: [u8],
) {
  require is_valid(shape, changes), reaches(shape, changes, index), record.size == shape.record_size

  spec merged = with_change(shape, changes, index, change)
  spec slot = shape.slots[index]
  claim agree_outside(
    effect(shape, merged, record),
    effect(shape, changes, record),
    slot.offset,
    slot.end(),
  )

  later_changes_are_apart(shape, changes, index)
  prove every i in 0..shape.slots.size {
    differs_only_inside(shape, merged, changes, i, slot.offset, slot.end())
  } by {
    if shape.spans(index, i) {
      ranges_nest(shape, index, i)
    } else if i < index and is_changed(shape, changes, i) and not shape.slots[i].is_member() {
      reached_are_apart(shape, changes, i, index)
    }
  }

  effects_agree(shape, merged, changes, record, slot.offset, slot.end(), shape.slots.size)
}

pub spec fn agree_outside(a: [u8], b: [u8], from: Int, to: Int) -> Bool {
  a.size == b.size and every byte in 0..a.size { from <= byte < to or a[byte] == b[byte] }
}

// Whether this slot keeps two updates' effects the same, outside the bytes from..to.
pub spec fn differs_only_inside(
  shape: Shape,
  a: [Change],
  b: [Change],
  index: Size,
  from: Int,
  to: Int,
) -> Bool {
  require index < shape.slots.size, a.size == shape.slots.size, b.size == shape.slots.size

  slot = shape.slots[index]
  (from <= slot.offset and slot.end() <= to)
    or (not is_changed(shape, a, index) and not is_changed(shape, b, index))
    or (a[index] == b[index] and (slot.is_member() or slot.end() <= from or to <= slot.offset))
}

pub proof fn effects_agree(
  shape: Shape,
  a: [Change],
  b: [Change],
  record: [u8],
  from: Int,
  to: Int,
  count: Size,
) {
  require a.size == shape.slots.size,
    b.size == shape.slots.size,
    record.size == shape.record_size,
    count <= shape.slots.size
  require every i in 0..count { differs_only_inside(shape, a, b, i, from, to) }
  decreases count
  claim agree_outside(after(shape, a, record, count), after(shape, b, record, count), from, to)

  if count == 0 { return }
  spec last = count - 1
  effects_agree(shape, a, b, record, from, to, last)
  if not is_changed(shape, a, last) and not is_changed(shape, b, last) {
    no_changes_between(shape, b, record, last, count)
    return
  }

  one_more_change(shape, a, record, last)
  one_more_change(shape, b, record, last)
}
