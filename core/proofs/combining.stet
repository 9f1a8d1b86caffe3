// The steps that tie the loops and edits in meet.stet and merge.stet to lists of changes.

part of packed

spec fn a_switch() -> Change { Change { code: mask.switch, value: [] } }

// Whether the needs up to this member are just it and those around it.
spec fn is_rest_of(shape: Shape, needs: [Bool], member: Size?) -> Bool {
  depth_bound(member) <= needs.size
    and every i in 0..depth_bound(member) { needs[i] == is_around(shape, member, i) }
}

proof fn stepping_outward(shape: Shape, needs: [Bool], index: Size) {
  require shape.has_member(index), is_rest_of(shape, needs, index)

  spec parent = shape.slots[index].parent
  claim needs[index],
    shape.has_member(parent),
    depth_bound(parent) <= index,
    is_rest_of(shape, needs, parent)
  claim every i in depth_bound(parent)..index { not needs[i] }

  slot_is_placed(shape, index)
}

proof fn meeting_outward(shape: Shape, changes: [Change], needs: [Bool], index: Size) {
  spec count = shape.slots.size

  require changes.size == count, are_needs(shape, needs), can_meet(shape, changes, needs, count)
  require shape.has_member(index), is_rest_of(shape, needs, index)

  spec parent = shape.slots[index].parent
  spec partly = met(shape, changes, needs, index + 1, count)
  claim shape.has_member(parent), depth_bound(parent) <= index, is_rest_of(shape, needs, parent)
  claim to_meet(shape, partly, index) is some(bits)
    and with_bits(partly, index, bits) == met(shape, changes, needs, depth_bound(parent), count)

  stepping_outward(shape, needs, index)
  needs_are_independent(shape, changes, needs, index + 1, count, index)
}

proof fn meeting_onward(shape: Shape, changes: [Change], needs: [Bool], done: Size, index: Size) {
  require changes.size == shape.slots.size,
    are_needs(shape, needs),
    can_meet(shape, changes, needs, shape.slots.size)
  require done <= index < needs.size, needs[index], every i in done..index { not needs[i] }

  spec partly = met(shape, changes, needs, 0, done)
  claim to_meet(shape, partly, index) is some(bits)
    and with_bits(partly, index, bits) == met(shape, changes, needs, 0, index + 1)

  needs_are_independent(shape, changes, needs, 0, done, index)
}

proof fn skipping(shape: Shape, changes: [Change], later: [u8], from: Size, to: Size) {
  require from <= to <= shape.slots.size,
    every i in from..to { not stops_at(:changes, shape, later, i) }
  decreases to

  spec theirs = unpacked(shape, later)
  claim with_changes(shape, changes, theirs, to) == with_changes(shape, changes, theirs, from)
  claim value_start(shape, later, to) == value_start(shape, later, from)

  if from < to { skipping(shape, changes, later, from, to - 1) }
}

// The slots before a member in its range are members too, so they have no values.
proof fn members_have_no_values(shape: Shape, changes: [Change], index: Size) {
  require has_sizes(shape, changes), index < shape.slots.size
  claim every i in shape.first(index)..index { changes[i].value == [] } by {
    slot_has_tables(shape, index)
  }
}

proof fn earlier_values_stay(
  shape: Shape,
  changes: [Change],
  index: Size,
  change: Change,
  earlier: Size,
) {
  require has_sizes(shape, changes), earlier <= index < shape.slots.size

  spec merged = with_change(shape, changes, index, change)
  claim position(shape, merged, earlier) == position(shape, changes, earlier)

  members_have_no_values(shape, changes, index)
}

proof fn union_has_values(shape: Shape, buffer: [u8], size: Int, changes: [Change], member: Size) {
  require packs(shape, buffer, size, changes), shape.has_member(member)

  spec (first, past) = (shape.first(member), shape.past(member))
  spec merged = with_change(shape, changes, member, a_switch())
  claim position(shape, changes, first)
    == position(shape, changes, member)
    <= position(shape, changes, past)
    <= size
  claim has_sizes(shape, merged), values_of(merged, first, past) == []

  members_have_no_values(shape, changes, member)
  packing.no_values(changes, first, member)
  packing.values_split(changes, 0, first, member)
  packing.values_are_at(shape, buffer, size, changes, first, past)
  packing.no_values(merged, first, past)
  prove every i in 0..merged.size {
    merged[i].value.size == meaning.size_at(shape, i, merged[i].code)
  }
}

proof fn field_is_located(
  shape: Shape,
  buffer: [u8],
  size: Int,
  changes: [Change],
  index: Size,
  change: Change,
) {
  require packs(shape, buffer, size, changes),
    index < shape.slots.size,
    not shape.slots[index].is_member()

  spec merged = with_change(shape, changes, index, change)

  require has_sizes(shape, merged)

  spec at = position(shape, changes, index)
  spec old_size = shape.slots[index].value_size(changes[index].code)
  claim merged[index] == merged_field(changes[index], change),
    code_of(buffer, index) == changes[index].code
  claim at + old_size == position(shape, changes, index + 1) <= size,
    buffer[at..at + old_size] == changes[index].value
  claim size + shape.slots[index].value_size(merged[index].code) - old_size
    == position(shape, merged, shape.slots.size)

  slot_is_placed(shape, index)
  packing.values_are_at(shape, buffer, size, changes, index, index + 1)
  prove values_of(changes, index, index + 1) == changes[index].value
  packing.same_values(changes, merged, 0, index)
  packing.same_values(changes, merged, index + 1, changes.size)
  packing.values_split(changes, 0, index + 1, changes.size)
  packing.values_split(merged, 0, index + 1, changes.size)
}

// Whether a field has this new code, and room for its value, which is kept if its size is.
spec fn is_resized(
  shape: Shape,
  before: [u8],
  size: Int,
  changes: [Change],
  buffer: [u8],
  index: Size,
  code: Code,
) -> Bool {
  require index < shape.slots.size, changes.size == shape.slots.size

  at = position(shape, changes, index)
  old_size = shape.slots[index].value_size(changes[index].code)
  new_size = shape.slots[index].value_size(code)
  is_moved(shape, before, size, buffer, at, at + old_size, at + new_size)
    and (every k in 0..4 * mask_size(shape) {
      code_of(buffer, k) == if k == index { code } else { meaning.code(changes, k) }
    })
    and every i in at..at + min(old_size, new_size) { buffer[i] == before[i] }
}

proof fn field_is_merged(
  shape: Shape,
  before: [u8],
  size: Int,
  changes: [Change],
  resized: [u8],
  buffer: [u8],
  index: Size,
  change: Change,
) {
  require packs(shape, before, size, changes),
    index < shape.slots.size,
    not shape.slots[index].is_member(),
    is_change(shape.slots[index], change)

  spec merged = with_change(shape, changes, index, change)
  spec slot = shape.slots[index]
  spec at = position(shape, changes, index)

  require has_sizes(shape, merged),
    is_resized(shape, before, size, changes, resized, index, merged[index].code)

  spec is_kept = change.code == mask.add
    and mask.has_value(changes[index].code)
    and mask.has_value(merged[index].code)

  require buffer
    == if not mask.has_value(merged[index].code) {
      resized
    } else {
      numbers.overwritten(
        resized,
        at,
        if is_kept {
          numbers.sum_of(resized[at..at + slot.size], change.value)
        } else {
          change.value
        },
      )
    }

  claim packs(
    shape,
    buffer,
    size + slot.value_size(merged[index].code) - slot.value_size(changes[index].code),
    merged,
  )

  field_is_located(shape, before, size, changes, index, change)
  slot_is_placed(shape, index)
  packing.same_mask(shape, buffer, resized)
  prove merged[index].value.size == slot.value_size(merged[index].code)
  if is_kept { prove resized[at..at + slot.size] == changes[index].value }
  prove buffer[at..at + merged[index].value.size] == merged[index].value
  packing.values_are_replaced(shape, before, size, changes, buffer, merged, index, index + 1)
}
