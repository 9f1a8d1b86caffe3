// How a list of changes is kept in a buffer, and what an edit of the buffer does to it.

import ../mask { Code, code_of, is_recoded }
import ../meaning {
  Change, accepts, code, effect, is_valid, is_well_formed, no_change, requires, size_at, switches,
  unpacked, value_start,
}
import ../shape { Shape, Union, slot_has_tables, slot_is_placed }
import ./effects { is_switched, no_changes_between, reached_are_apart, reaches }
import ./meeting { is_required, with_bits }
import ./merging { has_sizes, is_update }
import ./values { value_is_at }

pub spec fn mask_size(shape: Shape) -> Int { mask.size_for(shape.slots.size) }

// The values of the slots from..to, end to end.
pub spec fn values_of(changes: [Change], from: Int, to: Int) -> [u8] {
  decreases to - from

  if to <= from { return [] }
  values_of(changes, from, to - 1) + if 0 < to <= changes.size { changes[to - 1].value } else { [] }
}

// Where a slot's value goes when the changes are packed.
pub spec fn position(shape: Shape, changes: [Change], index: Int) -> Int {
  mask_size(shape) + values_of(changes, 0, index).size
}

pub spec fn has_mask(shape: Shape, buffer: [u8], changes: [Change]) -> Bool {
  mask_size(shape) <= buffer.size
    and every k in 0..4 * mask_size(shape) { code_of(buffer, k) == code(changes, k) }
}

// Whether the buffer's first `size` bytes are these changes, packed.
pub spec fn packs(shape: Shape, buffer: [u8], size: Int, changes: [Change]) -> Bool {
  has_sizes(shape, changes)
    and has_mask(shape, buffer, changes)
    and mask_size(shape) <= size <= buffer.size
    and buffer[mask_size(shape)..size] == values_of(changes, 0, changes.size)
}

pub proof fn values_split(changes: [Change], from: Int, middle: Int, to: Int) {
  require from <= middle <= to
  decreases to - middle
  claim values_of(changes, from, to)
    == values_of(changes, from, middle) + values_of(changes, middle, to)

  if middle < to { values_split(changes, from, middle, to - 1) }
}

pub proof fn same_values(a: [Change], b: [Change], from: Int, to: Int) {
  require 0 <= from <= to <= a.size,
    a.size == b.size,
    every i in from..to { a[i].value == b[i].value }
  decreases to - from
  claim values_of(a, from, to) == values_of(b, from, to)

  if from < to { same_values(a, b, from, to - 1) }
}

pub proof fn no_values(changes: [Change], from: Int, to: Int) {
  require 0 <= from <= to <= changes.size, every i in from..to { changes[i].value.size == 0 }
  decreases to - from
  claim values_of(changes, from, to) == []

  if from < to { no_values(changes, from, to - 1) }
}

pub proof fn same_mask(shape: Shape, a: [u8], b: [u8]) {
  require mask_size(shape) <= min(a.size, b.size), every i in 0..mask_size(shape) { a[i] == b[i] }
  claim every k in 0..4 * mask_size(shape) { code_of(a, k) == code_of(b, k) }
}

// Whether a union is switched or required can be read from its members' codes.
pub proof fn union_has_codes(
  shape: Shape,
  buffer: [u8],
  changes: [Change],
  index: Size,
  union: Union,
) {
  require has_mask(shape, buffer, changes),
    index < shape.slots.size,
    shape.slots[index].kind is :member(_, own) and own == union
  claim is_switched(shape, changes, index)
    == any k in union.first..union.members_end { mask.switches(code_of(buffer, k)) }
  claim is_required(shape, changes, index)
    == any k in union.first..union.members_end { mask.requires(code_of(buffer, k)) }

  slot_has_tables(shape, index)
  prove every k in union.first..union.members_end {
    switches(shape, changes, k) == mask.switches(code_of(buffer, k))
      and requires(shape, changes, k) == mask.requires(code_of(buffer, k))
  }
}

pub proof fn positions_match(shape: Shape, buffer: [u8], changes: [Change], index: Size) {
  require has_sizes(shape, changes), has_mask(shape, buffer, changes), index <= shape.slots.size
  decreases index
  claim value_start(shape, buffer, index) == position(shape, changes, index)

  if index > 0 { positions_match(shape, buffer, changes, index - 1) }
}

// There's always room for an update's changes.
pub proof fn update_fits(shape: Shape, changes: [Change]) {
  require is_update(shape, changes)
  claim position(shape, changes, shape.slots.size) <= shape.max_update_size

  values_fit_before(shape, changes, shape.slots.size, shape.record_size)
}

// After the values that come before it, there's room for that of any field that's in use.
pub proof fn field_fits(shape: Shape, changes: [Change], index: Size) {
  require is_update(shape, changes), reaches(shape, changes, index)
  claim position(shape, changes, index) + shape.slots[index].size <= shape.max_update_size

  earlier_values_end_before(shape, changes, index)
  values_fit_before(shape, changes, index, shape.slots[index].offset)
}

// Whether each of the first `count` slots that has a value is before this byte of the record.
spec fn ends_before(shape: Shape, changes: [Change], count: Size, byte: Size) -> Bool {
  every i in 0..min(count, min(changes.size, shape.slots.size)) {
    changes[i].value.is_empty() or shape.slots[i].end() <= byte
  }
}

proof fn earlier_values_end_before(shape: Shape, changes: [Change], index: Size) {
  require is_update(shape, changes), reaches(shape, changes, index)
  claim ends_before(shape, changes, index, shape.slots[index].offset)

  prove every i in 0..index {
    if not changes[i].value.is_empty() { shape.slots[i].end() <= shape.slots[index].offset }
  } by {
    reached_are_apart(shape, changes, i, index)
  }
}

// An update's values take no more room than the part of the record that they're for.
proof fn values_fit_before(shape: Shape, changes: [Change], count: Size, byte: Size) {
  require is_update(shape, changes),
    count <= shape.slots.size,
    ends_before(shape, changes, count, byte)
  decreases count
  claim values_of(changes, 0, count).size <= byte

  if count == 0 { return }
  spec last = count - 1
  if changes[last].value.is_empty() {
    values_fit_before(shape, changes, last, byte)
  } else {
    earlier_values_end_before(shape, changes, last)
    values_fit_before(shape, changes, last, shape.slots[last].offset)
  }
}

// Finds the values of the slots from..to in the buffer.
pub proof fn values_are_at(
  shape: Shape,
  buffer: [u8],
  size: Int,
  changes: [Change],
  from: Size,
  to: Size,
) {
  require packs(shape, buffer, size, changes), from <= to <= shape.slots.size

  spec (start, end) = (position(shape, changes, from), position(shape, changes, to))
  claim start <= end <= size
    and buffer[mask_size(shape)..start] == values_of(changes, 0, from)
    and buffer[start..end] == values_of(changes, from, to)
    and buffer[end..size] == values_of(changes, to, changes.size)

  values_split(changes, 0, to, changes.size)
}

pub proof fn unpacking_undoes_packing(shape: Shape, buffer: [u8], size: Int, changes: [Change]) {
  require packs(shape, buffer, size, changes)

  spec update = buffer[..size]
  claim unpacked(shape, update) == changes
  claim is_well_formed(shape, update) == is_valid(shape, changes)

  same_mask(shape, update, buffer)
  prove every i in 0..changes.size { unpacked(shape, update)[i] == changes[i] } by {
    values_are_at(shape, buffer, size, changes, i, i + 1)
  }

  positions_match(shape, update, changes, shape.slots.size)
}

pub proof fn well_formed_is_update(shape: Shape, update: [u8]) {
  require is_well_formed(shape, update)
  claim is_update(shape, unpacked(shape, update))

  spec changes = unpacked(shape, update)
  prove every i in 0..changes.size { changes[i].value.size == size_at(shape, i, changes[i].code) }
}

pub spec fn no_changes(shape: Shape) -> [Change] {
  opaque

  claim result.size == shape.slots.size, every change in result { change == no_change() }

  range_list(0, shape.slots.size).map(_ => no_change())
}

pub proof fn every_record_is_kept(shape: Shape) {
  claim every record: List<u8> {
    record.size != shape.record_size
      or (accepts(shape, no_changes(shape), record)
        and effect(shape, no_changes(shape), record) == record)
  } by {
    no_changes_between(shape, no_changes(shape), record, 0, shape.slots.size)
  }
}

pub proof fn zeros_pack_nothing(shape: Shape, buffer: [u8]) {
  require mask_size(shape) <= buffer.size, every i in 0..mask_size(shape) { buffer[i] == 0 }
  claim packs(shape, buffer, mask_size(shape), no_changes(shape)),
    is_valid(shape, no_changes(shape))

  no_values(no_changes(shape), 0, shape.slots.size)
}

// A member has no value, so a change to its code moves nothing.
pub proof fn member_is_recoded(
  shape: Shape,
  before: [u8],
  buffer: [u8],
  size: Int,
  changes: [Change],
  index: Size,
  bits: Code,
) {
  require packs(shape, before, size, changes),
    index < shape.slots.size,
    shape.slots[index].is_member()
  require is_recoded(before, buffer, index, code_of(before, index) | bits)
  claim packs(shape, buffer, size, with_bits(changes, index, bits))

  slot_is_placed(shape, index)
}

// Whether the values outside at..old_end are kept, with those after it moved to begin at new_end.
pub spec fn is_moved(
  shape: Shape,
  before: [u8],
  size: Int,
  buffer: [u8],
  at: Int,
  old_end: Int,
  new_end: Int,
) -> Bool {
  mask_size(shape) <= at <= old_end <= size <= before.size
    and at <= new_end
    and size + new_end - old_end <= buffer.size
    and buffer.size == before.size
    and (every i in mask_size(shape)..at { buffer[i] == before[i] })
    and every i in new_end..size + new_end - old_end { buffer[i] == before[i + old_end - new_end] }
}

// Replacing the changes from..to takes their new mask, and their new values in place of the old.
pub proof fn values_are_replaced(
  shape: Shape,
  before: [u8],
  size: Int,
  changes: [Change],
  buffer: [u8],
  merged: [Change],
  from: Size,
  to: Size,
) {
  require packs(shape, before, size, changes),
    has_sizes(shape, merged),
    has_mask(shape, buffer, merged),
    from <= to <= changes.size
  require every i in 0..changes.size { from <= i < to or merged[i].value == changes[i].value }

  spec (at, old_end) = (position(shape, changes, from), position(shape, changes, to))
  spec new_end = at + values_of(merged, from, to).size

  require is_moved(shape, before, size, buffer, at, old_end, new_end),
    buffer[at..new_end] == values_of(merged, from, to)

  claim packs(shape, buffer, size + new_end - old_end, merged)

  values_are_at(shape, before, size, changes, from, to)
  values_split(merged, 0, from, to)
  values_split(merged, 0, to, changes.size)
}

pub proof fn next_value_goes_last(
  shape: Shape,
  out: [u8],
  size: Size,
  changes: [Change],
  index: Size,
) {
  require packs(shape, out, size, changes),
    index < shape.slots.size,
    every i in index..changes.size { changes[i] == no_change() }
  claim size == position(shape, changes, index), size == position(shape, changes, index + 1)
  claim code_of(out, index) == 0

  no_values(changes, index, changes.size)
  values_split(changes, 0, index, changes.size)
}

// Whether these bytes have been written at `at`, and those before them kept.
pub spec fn is_stored(before: [u8], out: [u8], at: Size, bytes: [u8]) -> Bool {
  out.size == before.size
    and at + bytes.size <= out.size
    and (every i in 0..at { out[i] == before[i] })
    and every k in 0..bytes.size { out[at + k] == bytes[k] }
}

// Whether a change's value has been put after the others, and then its code in the mask.
pub spec fn is_appended(
  before: [u8],
  stored: [u8],
  out: [u8],
  size: Size,
  index: Size,
  change: Change,
) -> Bool {
  is_stored(before, stored, size, change.value)
    and is_recoded(stored, out, index, code_of(stored, index) | change.code)
}

pub proof fn change_is_appended(
  shape: Shape,
  changes: [Change],
  before: [u8],
  stored: [u8],
  out: [u8],
  size: Size,
  index: Size,
  change: Change,
) {
  require packs(shape, before, size, changes),
    index < shape.slots.size,
    every i in index..changes.size { changes[i] == no_change() }
  require is_appended(before, stored, out, size, index, change),
    change.value.size == size_at(shape, index, change.code)

  spec longer = changes.with_item_at(index, change)
  claim packs(shape, out, size + change.value.size, longer)

  next_value_goes_last(shape, before, size, changes, index)
  values_are_replaced(shape, before, size, changes, out, longer, index, index + 1)
}

// What's been written of these changes, when the first `count` have.
pub spec fn first_changes(changes: [Change], count: Int) -> [Change] {
  opaque

  claim result.size == changes.size
  claim every i in 0..changes.size {
    result[i] == if i < count { changes[i] } else { no_change() }
  }

  range_list(0, changes.size).map(i => {
    if 0 <= i < min(count, changes.size) { changes[i] } else { no_change() }
  })
}

pub proof fn none_is_written(shape: Shape, changes: [Change], out: [u8]) {
  require changes.size == shape.slots.size,
    mask_size(shape) <= out.size,
    every i in 0..mask_size(shape) { out[i] == 0 }
  claim packs(shape, out, mask_size(shape), first_changes(changes, 0))

  zeros_pack_nothing(shape, out)
}

pub proof fn next_value_fits(shape: Shape, changes: [Change], out: [u8], size: Size, index: Size) {
  require is_update(shape, changes), index < changes.size
  require packs(shape, out, size, first_changes(changes, index))
  claim size + changes[index].value.size <= shape.max_update_size

  next_value_goes_last(shape, out, size, first_changes(changes, index), index)
  same_values(first_changes(changes, index), changes, 0, index)
  values_split(changes, 0, index + 1, changes.size)
  update_fits(shape, changes)
}

// An update's bytes say nothing but its changes.
pub proof fn packing_is_unique(shape: Shape, a: [u8], b: [u8]) {
  require is_well_formed(shape, a),
    is_well_formed(shape, b),
    unpacked(shape, a) == unpacked(shape, b)
  claim a == b

  values_are_equal(shape, a, b, shape.slots.size)

  prove every i in 0..mask_size(shape) { a[i] == b[i] } by { mask.codes_make_a_byte(a, b, i) }
}

proof fn values_are_equal(shape: Shape, a: [u8], b: [u8], count: Size) {
  require is_well_formed(shape, a),
    is_well_formed(shape, b),
    unpacked(shape, a) == unpacked(shape, b)
  require count <= shape.slots.size
  decreases count

  spec end = value_start(shape, a, count)
  claim end == value_start(shape, b, count)
    and end <= min(a.size, b.size)
    and every i in mask_size(shape)..end { a[i] == b[i] }

  if count == 0 { return }
  values_are_equal(shape, a, b, count - 1)
  value_is_at(shape, a, count - 1)
}
