// A folded update has the effect of its two parts in order, and is accepted where they both are.

import ../meaning {
  Change, accepts, adds_to, adds_zero, after, changed, effect, ends_in, is_changed, is_in, is_valid,
  requires, switches,
}
import ../shape { Shape, ranges_nest }
import ./effects { a_switch_replaces, changes_are_reached, reaches }
import ./meeting { are_needs, around, around_are_needs, can_meet, meeting_all, met, tags_around }
import ./merging {
  a_change_has_its_effect, a_change_keeps_it_valid, is_change, is_update, with_change,
}

// Says for each slot whether it's a member that the changes require.
pub spec fn needs_of(shape: Shape, changes: [Change]) -> [Bool] {
  opaque

  claim result.size == shape.slots.size
  claim every i in 0..shape.slots.size { result[i] == requires(shape, changes, i) }

  range_list(0, shape.slots.size)
    .map(i => 0 <= i < shape.slots.size and requires(shape, changes, i))
}

pub spec fn can_fold(shape: Shape, earlier: [Change], later: [Change]) -> Bool {
  can_meet(shape, earlier, needs_of(shape, later), shape.slots.size)
}

// The later requirements are met first, and then the later changes go in one at a time.
pub spec fn folded(shape: Shape, earlier: [Change], later: [Change]) -> [Change] {
  require earlier.size == shape.slots.size

  sure = met(shape, earlier, needs_of(shape, later), 0, shape.slots.size)
  with_changes(shape, sure, later, shape.slots.size)
}

// The changes, with those of the later update's first `count` slots folded in.
pub spec fn with_changes(
  shape: Shape,
  changes: [Change],
  later: [Change],
  count: Size,
) -> [Change] {
  claim result.size == changes.size

  if count == 0 { return changes }
  before = with_changes(shape, changes, later, count - 1)
  if is_changed(shape, later, count - 1) {
    with_change(shape, before, count - 1, later[count - 1])
  } else {
    before
  }
}

// Whether the later update's changes can go into these, which are sure of each member that it
// requires.
pub spec fn is_ready(shape: Shape, changes: [Change], later: [Change]) -> Bool {
  is_update(shape, changes) and is_update(shape, later) and every i in 0..shape.slots.size {
    not requires(shape, later, i) or ends_in(shape, changes, i)
  }
}

pub proof fn requirements_are_needs(shape: Shape, changes: [Change]) {
  require is_valid(shape, changes)
  claim are_needs(shape, needs_of(shape, changes))
}

// By the time that a later change goes in, the result is sure of the member that it's in.
pub proof fn next_change_fits(shape: Shape, changes: [Change], later: [Change], index: Size) {
  require is_ready(shape, changes, later), is_changed(shape, later, index)

  spec before = with_changes(shape, changes, later, index)
  claim is_update(shape, before),
    reaches(shape, before, index),
    is_change(shape.slots[index], later[index])

  changes_stay_valid(shape, changes, later, index)
  change_is_reached(shape, before, later, index)
}

// Whether the changes are sure of the members that the later ones are, as far as `count`.
spec fn is_as_sure(shape: Shape, changes: [Change], later: [Change], count: Size) -> Bool {
  every i in 0..shape.slots.size {
    if ends_in(shape, later, i) and (i < count or not switches(shape, later, i)) {
      ends_in(shape, changes, i)
    }
  }
}

proof fn change_is_reached(shape: Shape, changes: [Change], later: [Change], index: Size) {
  require is_update(shape, later),
    is_changed(shape, later, index),
    is_as_sure(shape, changes, later, index)
  claim reaches(shape, changes, index), is_change(shape.slots[index], later[index])

  changes_are_reached(shape, later, index)
}

proof fn changes_stay_valid(shape: Shape, changes: [Change], later: [Change], count: Size) {
  require is_ready(shape, changes, later), count <= shape.slots.size
  decreases count

  spec merged = with_changes(shape, changes, later, count)
  claim is_update(shape, merged), is_as_sure(shape, merged, later, count)
  claim every i in 0..shape.slots.size { requires(shape, merged, i) == requires(shape, changes, i) }

  if count == 0 { return }
  spec last = count - 1
  spec before = with_changes(shape, changes, later, last)
  changes_stay_valid(shape, changes, later, last)
  if is_changed(shape, later, last) {
    change_is_reached(shape, before, later, last)
    a_change_keeps_it_valid(shape, before, last, later[last])
    prove every i in 0..shape.slots.size {
      if shape.spans(last, i) and i != last and ends_in(shape, later, i) {
        i > last and switches(shape, later, i)
      }
    } by {
      ranges_nest(shape, last, i)
      a_switch_replaces(shape, later, last, i)
    }
  }
}

proof fn changes_have_their_effect(
  shape: Shape,
  changes: [Change],
  later: [Change],
  count: Size,
  record: [u8],
) {
  require is_ready(shape, changes, later),
    count <= shape.slots.size,
    record.size == shape.record_size
  decreases count

  spec start = effect(shape, changes, record)
  claim effect(shape, with_changes(shape, changes, later, count), record)
    == after(shape, later, start, count)

  if count == 0 { return }
  spec last = count - 1
  changes_have_their_effect(shape, changes, later, last, record)
  if is_changed(shape, later, last) {
    next_change_fits(shape, changes, later, last)
    a_change_has_its_effect(
      shape,
      with_changes(shape, changes, later, last),
      last,
      later[last],
      record,
    )
  }
}

pub proof fn no_zero_is_added(shape: Shape, changes: [Change], later: [Change], count: Size) {
  require changes.size == shape.slots.size,
    later.size == shape.slots.size,
    count <= shape.slots.size
  decreases count

  spec merged = with_changes(shape, changes, later, count)
  claim every i in 0..count {
    if adds_to(shape, later, i) { not adds_zero(merged[i]) }
  }

  if count == 0 { return }
  no_zero_is_added(shape, changes, later, count - 1)
}

pub proof fn folding_is_valid(shape: Shape, earlier: [Change], later: [Change]) {
  require is_update(shape, earlier), is_update(shape, later), can_fold(shape, earlier, later)

  spec sure = met(shape, earlier, needs_of(shape, later), 0, shape.slots.size)
  claim is_ready(shape, sure, later), is_update(shape, folded(shape, earlier, later))

  meeting_all(shape, earlier, needs_of(shape, later), shape.slots.size, [])
  changes_stay_valid(shape, sure, later, shape.slots.size)
}

pub proof fn folding_is_exact(shape: Shape, earlier: [Change], later: [Change], record: [u8]) {
  require is_update(shape, earlier), is_update(shape, later)

  spec both = folded(shape, earlier, later)
  spec between = effect(shape, earlier, record)
  spec passes = accepts(shape, earlier, record) and accepts(shape, later, between)
  claim passes == (can_fold(shape, earlier, later) and accepts(shape, both, record))
  claim if passes { effect(shape, both, record) == effect(shape, later, between) }

  spec needs = needs_of(shape, later)
  spec sure = met(shape, earlier, needs, 0, shape.slots.size)
  meeting_all(shape, earlier, needs, shape.slots.size, record)
  if record.size != shape.record_size { return }
  if can_fold(shape, earlier, later) {
    changes_stay_valid(shape, sure, later, shape.slots.size)
    changes_have_their_effect(shape, sure, later, shape.slots.size, record)
  }
}

pub proof fn requiring_is_exact(shape: Shape, changes: [Change], member: Size?, record: [u8]) {
  require is_update(shape, changes), shape.has_member(member)

  spec needs = around(shape, member)
  spec sure = met(shape, changes, needs, 0, shape.slots.size)
  spec passes =
    accepts(shape, changes, record) and is_in(shape, effect(shape, changes, record), member)
  claim passes
    == (can_meet(shape, changes, needs, shape.slots.size) and accepts(shape, sure, record))
  claim if can_meet(shape, changes, needs, shape.slots.size) {
    is_update(shape, sure) and ends_in(shape, sure, member)
  }

  claim if passes {
    effect(shape, sure, record) == effect(shape, changes, record)
  }

  around_are_needs(shape, member)
  meeting_all(shape, changes, needs, shape.slots.size, record)
  tags_around(shape, effect(shape, changes, record), member)
}

pub proof fn changing_is_exact(
  shape: Shape,
  changes: [Change],
  index: Size,
  change: Change,
  record: [u8],
) {
  require is_update(shape, changes), index < shape.slots.size, is_change(shape.slots[index], change)

  spec slot = shape.slots[index]
  spec needs = around(shape, slot.parent)
  spec sure = met(shape, changes, needs, 0, shape.slots.size)
  spec merged = with_change(shape, sure, index, change)
  spec passes =
    accepts(shape, changes, record) and is_in(shape, effect(shape, changes, record), slot.parent)
  claim passes
    == (can_meet(shape, changes, needs, shape.slots.size) and accepts(shape, merged, record))
  claim if passes {
    effect(shape, merged, record) == changed(slot, change, effect(shape, changes, record))
  }

  requiring_is_exact(shape, changes, slot.parent, record)
  if can_meet(shape, changes, needs, shape.slots.size) {
    if passes { a_change_has_its_effect(shape, sure, index, change, record) }
  }
}
