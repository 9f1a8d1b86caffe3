// Making sure that an update leaves a record in some members. That keeps its effect, and has it
// rejected by just the records that it would have left in others.

import ../mask { Code }
import ../meaning {
  Change, accepts, effect, ends_in, has_tag, is_allowed, is_changed, is_in, is_replaced, is_valid,
  no_change, requires, size_at, switches,
}
import ../shape { Shape, depth_bound, slot_has_tables, slot_is_placed }
import ./effects {
  byte_is_untouched, byte_on_arrival, changes_are_reached, is_switched, is_zeroed,
  later_changes_miss, reaches, replaced_by_parent, tag_afterward,
}
import ./merging {
  a_change_has_its_effect, a_change_keeps_it_valid, effects_agree, is_update, with_change,
}

// What to add to a member's code so that the changes are sure to leave a record in it, once they're
// sure of its parent. That's none if they're sure to leave it in another.
pub spec fn to_meet(shape: Shape, changes: [Change], index: Size) -> Code? {
  opaque

  require index < shape.slots.size

  if is_switched(shape, changes, index) {
    return if switches(shape, changes, index) { mask.nothing } else { none }
  }

  if switches_around(shape, changes, shape.slots[index].parent) {
    return if index == shape.first(index) { mask.switch } else { none }
  }

  if is_required(shape, changes, index) {
    return if requires(shape, changes, index) { mask.nothing } else { none }
  }

  mask.requirement
}

// Whether this member is required, or another of the same union is.
pub spec fn is_required(shape: Shape, changes: [Change], index: Size) -> Bool {
  any other in 0..shape.slots.size {
    requires(shape, changes, other) and shape.first(other) == shape.first(index)
  }
}

pub spec fn switches_around(shape: Shape, changes: [Change], member: Size?) -> Bool {
  decreases depth_bound(member)

  index = member else return false
  index < shape.slots.size
    and (switches(shape, changes, index) or switches_around(shape, changes, shape.parent(index)))
}

pub spec fn with_bits(changes: [Change], index: Size, bits: Code) -> [Change] {
  require index < changes.size

  changes.with_item_at(index, Change {
    code: changes[index].code | bits,
    value: changes[index].value,
  })
}

// Whether these are members, at most one from each union, along with each member around them.
pub spec fn are_needs(shape: Shape, needs: [Bool]) -> Bool {
  needs.size == shape.slots.size and every i in 0..needs.size {
    if needs[i] {
      shape.slots[i].is_member()
        and (shape.slots[i].parent is none
          or (shape.slots[i].parent is some(parent) and needs.get(parent) == true))
        and every other in 0..i { not needs[other] or shape.first(other) != shape.first(i) }
    }
  }
}

pub spec fn can_meet(shape: Shape, changes: [Change], needs: [Bool], count: Size) -> Bool {
  every i in 0..min(count, min(needs.size, shape.slots.size)) {
    if needs[i] { to_meet(shape, changes, i) is not none }
  }
}

pub spec fn has_tags(shape: Shape, record: [u8], needs: [Bool], count: Size) -> Bool {
  every i in 0..min(count, needs.size) {
    if needs[i] { has_tag(shape, record, i) }
  }
}

// The changes, after the needs among the slots from..to have been met.
pub spec fn met(shape: Shape, changes: [Change], needs: [Bool], from: Int, to: Int) -> [Change] {
  opaque

  require changes.size == shape.slots.size, needs.size == shape.slots.size
  claim result.size == changes.size
  claim every i in 0..changes.size {
    result[i] == met_at(shape, changes, i, from <= i < to and needs[i])
  }

  // An importer's proof needs a closure like this to have a value for any i.
  range_list(0, changes.size).map(i => {
    if not (0 <= i < min(changes.size, min(needs.size, shape.slots.size))) { return no_change() }
    met_at(shape, changes, i, from <= i < to and needs[i])
  })
}

spec fn met_at(shape: Shape, changes: [Change], index: Size, is_needed: Bool) -> Change {
  require index < shape.slots.size, changes.size == shape.slots.size

  if not is_needed { return changes[index] }
  Change {
    code: changes[index].code | (to_meet(shape, changes, index) else 0),
    value: changes[index].value,
  }
}

// Meeting some needs doesn't change what another one takes, so they can be met in any order.
pub proof fn needs_are_independent(
  shape: Shape,
  changes: [Change],
  needs: [Bool],
  from: Int,
  to: Int,
  index: Size,
) {
  require changes.size == shape.slots.size,
    are_needs(shape, needs),
    index < needs.size,
    needs[index],
    not (from <= index < to)

  spec partly = met(shape, changes, needs, from, to)
  claim to_meet(shape, partly, index) == to_meet(shape, changes, index)

  prove every other in 0..needs.size {
    if shape.first(other) == shape.first(index) { partly[other] == changes[other] }
  }

  prove is_switched(shape, partly, index) == is_switched(shape, changes, index)
  same_switches_around(shape, changes, needs, from, to, shape.slots[index].parent)
}

proof fn same_switches_around(
  shape: Shape,
  changes: [Change],
  needs: [Bool],
  from: Int,
  to: Int,
  member: Size?,
) {
  require changes.size == shape.slots.size, needs.size == shape.slots.size
  decreases depth_bound(member)
  claim switches_around(shape, met(shape, changes, needs, from, to), member)
    == switches_around(shape, changes, member)

  if member is some(index) and index < shape.slots.size {
    slot_is_placed(shape, index)
    same_switches_around(shape, changes, needs, from, to, shape.slots[index].parent)
  }
}

proof fn a_switch_around_replaces(shape: Shape, changes: [Change], member: Size?) {
  require switches_around(shape, changes, member)
  decreases depth_bound(member)
  claim member is some(index) and is_replaced(shape, changes, index)

  if member is some(index) {
    replaced_by_parent(shape, changes, index)
    if not switches(shape, changes, index) {
      a_switch_around_replaces(shape, changes, shape.slots[index].parent)
    }
  }
}

// Nothing in a union is changed unless the changes are sure of one of its members.
pub proof fn a_change_needs_a_member(shape: Shape, changes: [Change], member: Size, inner: Size) {
  require is_valid(shape, changes),
    member < shape.slots.size,
    shape.slots[member].is_member(),
    shape.spans(member, inner)
  require is_changed(shape, changes, inner) or ends_in(shape, changes, inner)
  decreases inner
  claim any other in 0..shape.slots.size {
    shape.first(other) == shape.first(member) and ends_in(shape, changes, other)
  }

  changes_are_reached(shape, changes, inner)
  if shape.first(inner) == shape.first(member) {} else if shape.slots[inner].parent
      is some(parent) {
    a_change_needs_a_member(shape, changes, member, parent)
  }
}

// What meeting one need has to achieve.
spec fn meets(shape: Shape, changes: [Change], index: Size, sure: [Change], record: [u8]) -> Bool {
  is_update(shape, sure)
    and ends_in(shape, sure, index)
    and (every i in 0..shape.slots.size {
      not ends_in(shape, changes, i) or ends_in(shape, sure, i)
    })
    and (record.size != shape.record_size
      or effect(shape, sure, record) == effect(shape, changes, record))
    and accepts(shape, sure, record)
      == (accepts(shape, changes, record) and has_tag(shape, effect(shape, changes, record), index))
}

proof fn meeting_one(shape: Shape, changes: [Change], index: Size, record: [u8]) {
  require is_update(shape, changes), reaches(shape, changes, index), shape.slots[index].is_member()
  claim if to_meet(shape, changes, index) is some(bits) {
    meets(shape, changes, index, with_bits(changes, index, bits), record)
  } else {
    not (accepts(shape, changes, record) and has_tag(shape, effect(shape, changes, record), index))
  }

  spec parent = shape.slots[index].parent
  slot_has_tables(shape, index)
  if switches_around(shape, changes, parent) { a_switch_around_replaces(shape, changes, parent) }
  if record.size == shape.record_size { tag_afterward(shape, changes, record, index) }
  if to_meet(shape, changes, index) is some(bits) {
    if bits == mask.nothing { prove with_bits(changes, index, bits) == changes }
    if bits == mask.requirement { meeting_by_requirement(shape, changes, index, record) }
    if bits == mask.switch { meeting_by_switch(shape, changes, index, record) }
  } else {
    prove every other in 0..shape.slots.size {
      if other != index and shape.first(other) == shape.first(index) {
        not (has_tag(shape, record, other) and has_tag(shape, record, index))
      }
    } by {
      slot_has_tables(shape, other)
    }
  }
}

proof fn meeting_by_requirement(shape: Shape, changes: [Change], index: Size, record: [u8]) {
  require is_update(shape, changes), reaches(shape, changes, index), shape.slots[index].is_member()
  require not is_replaced(shape, changes, index), not is_required(shape, changes, index)

  spec sure = with_bits(changes, index, mask.requirement)
  claim meets(shape, changes, index, sure, record)

  replaced_by_parent(shape, changes, index)
  slot_has_tables(shape, index)
  prove every i in 0..shape.slots.size {
    switches(shape, sure, i) == switches(shape, changes, i)
      and requires(shape, sure, i) == (i == index or requires(shape, changes, i))
      and is_changed(shape, sure, i) == is_changed(shape, changes, i)
  }

  prove every i in 0..shape.slots.size {
    is_replaced(shape, sure, i) == is_replaced(shape, changes, i)
  }

  prove every i in 0..shape.slots.size { is_allowed(shape, sure, i) } by {
    prove is_allowed(shape, changes, i)
  }

  if record.size == shape.record_size {
    effects_agree(shape, sure, changes, record, 0, 0, shape.slots.size)
    tag_afterward(shape, changes, record, index)
  }
}

// A switch further out has zeroed this union, so a switch to its first member changes nothing.
proof fn meeting_by_switch(shape: Shape, changes: [Change], index: Size, record: [u8]) {
  require is_update(shape, changes), reaches(shape, changes, index), shape.slots[index].is_member()
  require is_zeroed(shape, changes, index),
    not is_switched(shape, changes, index),
    index == shape.first(index)

  spec sure = with_bits(changes, index, mask.switch)
  claim meets(shape, changes, index, sure, record)

  spec switch = Change { code: mask.switch, value: [] }
  slot_has_tables(shape, index)
  zeroed_union_is_unchanged(shape, changes, index)
  prove every i in 0..shape.slots.size {
    sure[i] == with_change(shape, changes, index, switch)[i]
  } by {
    slot_is_placed(shape, i)
    prove changes[i].value.size == size_at(shape, i, changes[i].code)
    if shape.spans(index, i) {
      prove not is_changed(shape, changes, i)
      prove changes[i].value == []
    }
  }

  prove sure == with_change(shape, changes, index, switch)
  a_change_keeps_it_valid(shape, changes, index, switch)
  if record.size == shape.record_size {
    spec zeroed = effect(shape, changes, record)
    a_change_has_its_effect(shape, changes, index, switch, record)
    prove every byte in shape.slots[index].offset..shape.slots[index].end() {
      zeroed[byte] == 0
    } by {
      unchanged_range_afterward(shape, changes, record, index, byte)
    }
  }
}

pub proof fn zeroed_union_is_unchanged(shape: Shape, changes: [Change], index: Size) {
  require is_valid(shape, changes),
    is_zeroed(shape, changes, index),
    shape.slots[index].is_member(),
    not is_switched(shape, changes, index)
  claim every i in shape.first(index)..shape.past(index) {
    not is_changed(shape, changes, i) and not ends_in(shape, changes, i)
  }

  prove every other in 0..shape.slots.size {
    if shape.first(other) == shape.first(index) { not ends_in(shape, changes, other) }
  } by {
    replaced_by_parent(shape, changes, other)
  }

  prove every i in shape.first(index)..shape.past(index) {
    not is_changed(shape, changes, i) and not ends_in(shape, changes, i)
  } by {
    a_change_needs_a_member(shape, changes, index, i)
  }
}

pub proof fn unchanged_range_afterward(
  shape: Shape,
  changes: [Change],
  record: [u8],
  index: Size,
  byte: Size,
) {
  require is_valid(shape, changes),
    record.size == shape.record_size,
    reaches(shape, changes, index),
    effects.has_byte(shape.slots[index], byte)
  require every i in shape.first(index)..shape.past(index) { not is_changed(shape, changes, i) }
  claim byte < record.size
    and effect(shape, changes, record)[byte]
      == if is_zeroed(shape, changes, index) { 0 } else { record[byte] }

  later_changes_miss(shape, changes, record, index, byte)
  byte_on_arrival(shape, changes, record, index, byte)
  byte_is_untouched(shape, changes, record, shape.first(index), shape.past(index), byte)
}

pub proof fn meeting_all(
  shape: Shape,
  changes: [Change],
  needs: [Bool],
  count: Size,
  record: [u8],
) {
  require is_update(shape, changes), are_needs(shape, needs), count <= shape.slots.size
  decreases count

  spec sure = met(shape, changes, needs, 0, count)
  spec passes = accepts(shape, changes, record)
    and has_tags(shape, effect(shape, changes, record), needs, count)
  claim if can_meet(shape, changes, needs, count) {
    is_update(shape, sure)
      and (every i in 0..count { not needs[i] or ends_in(shape, sure, i) })
      and (record.size != shape.record_size
        or effect(shape, sure, record) == effect(shape, changes, record))
      and accepts(shape, sure, record) == passes
  } else {
    not passes
  }

  if count == 0 { return }

  spec last = count - 1
  spec before = met(shape, changes, needs, 0, last)
  meeting_all(shape, changes, needs, last, record)
  if not needs[last] {
    prove sure == before
  } else if can_meet(shape, changes, needs, last) {
    needs_are_independent(shape, changes, needs, 0, last, last)
    meeting_one(shape, before, last, record)
    if to_meet(shape, changes, last) is some(bits) { prove sure == with_bits(before, last, bits) }
  }
}

// Whether the slot is this member, or one around it.
pub spec fn is_around(shape: Shape, member: Size?, slot: Size) -> Bool {
  decreases depth_bound(member)
  claim if result { slot < depth_bound(member) }

  index = member else return false
  index < shape.slots.size and (slot == index or is_around(shape, shape.parent(index), slot))
}

// The needs of a change that's directly inside this member.
pub spec fn around(shape: Shape, member: Size?) -> [Bool] {
  opaque

  claim result.size == shape.slots.size
  claim every i in 0..shape.slots.size { result[i] == is_around(shape, member, i) }

  range_list(0, shape.slots.size)
    .map(i => 0 <= i < shape.slots.size and is_around(shape, member, i))
}

pub proof fn around_are_needs(shape: Shape, member: Size?) {
  require shape.has_member(member)
  decreases depth_bound(member)
  claim are_needs(shape, around(shape, member))

  if member is some(index) {
    spec parent = shape.slots[index].parent
    around_are_needs(shape, parent)
  }
}

pub proof fn tags_around(shape: Shape, record: [u8], member: Size?) {
  require shape.has_member(member)
  decreases depth_bound(member)
  claim has_tags(shape, record, around(shape, member), shape.slots.size)
    == is_in(shape, record, member)

  if member is some(index) {
    spec parent = shape.slots[index].parent
    slot_is_placed(shape, index)
    tags_around(shape, record, parent)
  }
}
