// The steps that tie the loops in undo.stet to the undo's list of changes.

part of undo

// Whether the switches among the first `count` slots lose no tag.
spec fn keeps_tags(shape: Shape, changes: [Change], record: [u8], count: Size) -> Bool {
  every member in 0..count {
    if switches(shape, changes, member) {
      every i in shape.first(member)..shape.past(member) {
        not meaning.has_unknown_tag(shape, record, i)
      }
    }
  }
}

proof fn no_tag_is_lost(shape: Shape, update: [u8], record: [u8], done: Size) {
  spec changes = unpacked(shape, update)

  require keeps_tags(shape, changes, record, done),
    every i in done..shape.slots.size { not stops_at(:switches, shape, update, i) }

  claim not meaning.loses_a_tag(shape, changes, record)
}

// What's been written of an undo: all of it before `done`, and all but its requirements before
// `saved_until`.
spec fn written(shape: Shape, undo: [Change], done: Int, saved_until: Int) -> [Change] {
  opaque

  require undo.size == shape.slots.size
  claim result.size == undo.size
  claim every i in 0..undo.size { result[i] == written_at(shape, undo, done, saved_until, i) }

  range_list(0, undo.size).map(i => {
    if 0 <= i < min(undo.size, shape.slots.size) {
      written_at(shape, undo, done, saved_until, i)
    } else {
      no_change()
    }
  })
}

spec fn written_at(
  shape: Shape,
  undo: [Change],
  done: Int,
  saved_until: Int,
  index: Size,
) -> Change {
  require undo.size == shape.slots.size, index < undo.size

  if index < done { return undo[index] }
  if index < saved_until {
    without_requirement(shape.slots[index], undo[index])
  } else {
    no_change()
  }
}

spec fn without_requirement(slot: Slot, change: Change) -> Change {
  if slot.is_member() {
    Change { code: if change.code >= 2 { mask.switch } else { mask.nothing }, value: [] }
  } else {
    change
  }
}

// Whether the walk stops at this slot, and finds that its union is switched.
spec fn finds_a_switch(shape: Shape, changes: [Change], index: Size) -> Bool {
  index < shape.slots.size
    and meaning.code(changes, index) != 0
    and is_switched(shape, changes, index)
}

// Whether that union hasn't been saved yet.
spec fn opens(shape: Shape, changes: [Change], saved_until: Size, index: Size) -> Bool {
  index >= saved_until and finds_a_switch(shape, changes, index)
}

// Whether `saved_until` is the end of the last switched union that the walk has found.
spec fn is_saved_until(shape: Shape, changes: [Change], done: Size, saved_until: Size) -> Bool {
  opaque

  done <= shape.slots.size
    and (done == 0 or meaning.code(changes, done - 1) != 0)
    and (saved_until == 0 or any i in 0..done {
      finds_a_switch(shape, changes, i) and shape.past(i) == saved_until
    })
    and every i in 0..done {
      not finds_a_switch(shape, changes, i) or shape.past(i) <= saved_until
    }
}

// What's known of a slot as the walk stops at it.
spec fn is_reached(shape: Shape, changes: [Change], saved_until: Size, index: Size) -> Bool {
  if opens(shape, changes, saved_until, index) {
    saved_until <= shape.first(index)
      and not effects.is_zeroed(shape, changes, index)
      and every i in shape.first(index)..index { meaning.code(changes, i) == 0 }
  } else {
    is_replaced(shape, changes, index) == (index < saved_until)
  }
}

proof fn nothing_is_written(shape: Shape, undo: [Change], out: [u8]) {
  require undo.size == shape.slots.size,
    mask_size(shape) <= out.size,
    every i in 0..mask_size(shape) { out[i] == 0 }
  claim packs(shape, out, mask_size(shape), written(shape, undo, 0, 0))

  packing.zeros_pack_nothing(shape, out)
}

proof fn skipping(shape: Shape, update: [u8], from: Size, to: Size) {
  require from <= to <= shape.slots.size,
    every i in from..to { not stops_at(:all, shape, update, i) }
  claim value_start(shape, update, to) == value_start(shape, update, from)
  claim every i in from..to { unpacked(shape, update)[i].code == 0 }
}

// Up to the next switched union, a slot is replaced just if it has been saved.
proof fn replaced_is_saved(
  shape: Shape,
  changes: [Change],
  done: Size,
  saved_until: Size,
  next: Size,
  slot: Size,
) {
  require changes.size == shape.slots.size, is_saved_until(shape, changes, done, saved_until)
  require done <= next <= shape.slots.size, every i in done..next { changes[i].code == 0 }
  require slot < shape.slots.size,
    slot <= next,
    slot >= done or (next < shape.slots.size and shape.slots[next].parent == slot)
  require next == shape.slots.size or changes[next].code != 0
  require not opens(shape, changes, saved_until, next) or slot < shape.first(next)
  claim if is_replaced(shape, changes, slot) {
    (if slot >= done { slot } else { next }) < saved_until
  }

  claim if done <= slot < saved_until { is_replaced(shape, changes, slot) }

  prove every i in 0..shape.slots.size {
    if switches(shape, changes, i) and shape.spans(i, slot) {
      (if slot >= done { slot } else { next }) < saved_until
    }
  } by {
    if next < shape.slots.size {
      spans_by_parent(shape, i, next)
      if shape.spans(i, next) { ranges_nest(shape, i, next) }
    }
  }
}

proof fn slots_are_skipped(
  shape: Shape,
  changes: [Change],
  record: [u8],
  done: Size,
  saved_until: Size,
  next: Size,
  to: Size,
) {
  require changes.size == shape.slots.size, is_saved_until(shape, changes, done, saved_until)
  require done <= to <= next <= shape.slots.size, every i in done..next { changes[i].code == 0 }
  require next == shape.slots.size or changes[next].code != 0
  require not opens(shape, changes, saved_until, next) or to <= shape.first(next)

  spec undo = undo_of(shape, changes, record)
  claim written(shape, undo, done, saved_until) == written(shape, undo, to, saved_until)

  prove every i in done..to { undo[i] == written(shape, undo, done, saved_until)[i] } by {
    replaced_is_saved(shape, changes, done, saved_until, next, i)
    unfold stays_in(shape, changes, i)
  }
}

proof fn reaching_a_slot(
  shape: Shape,
  changes: [Change],
  record: [u8],
  done: Size,
  saved_until: Size,
  index: Size,
) {
  require changes.size == shape.slots.size, is_saved_until(shape, changes, done, saved_until)
  require done <= index < shape.slots.size,
    changes[index].code != 0,
    every i in done..index { changes[i].code == 0 }

  spec undo = undo_of(shape, changes, record)
  spec is_opened = opens(shape, changes, saved_until, index)
  claim is_reached(shape, changes, saved_until, index)
  claim written(shape, undo, done, saved_until)
    == written(shape, undo, if is_opened { shape.first(index) } else { index }, saved_until)
  claim is_saved_until(
    shape,
    changes,
    index + 1,
    if is_opened { shape.past(index) } else { saved_until },
  )
  claim if not shape.slots[index].is_member() {
    not is_opened
      and (index >= saved_until
        or written(shape, undo, index, saved_until) == written(shape, undo, index + 1, saved_until))
  }

  passing_a_slot(shape, changes, done, saved_until, index)
  if is_opened {
    union_is_new(shape, changes, done, saved_until, index)
    slots_are_skipped(shape, changes, record, done, saved_until, index, shape.first(index))
    if shape.slots[index].parent is some(parent) {
      replaced_is_saved(shape, changes, done, saved_until, index, parent)
    }
  } else {
    replaced_is_saved(shape, changes, done, saved_until, index, index)
    slots_are_skipped(shape, changes, record, done, saved_until, index, index)
  }
}

proof fn passing_a_slot(
  shape: Shape,
  changes: [Change],
  done: Size,
  saved_until: Size,
  index: Size,
) {
  require changes.size == shape.slots.size, is_saved_until(shape, changes, done, saved_until)
  require done <= index < shape.slots.size,
    changes[index].code != 0,
    every i in done..index { changes[i].code == 0 }

  spec until = if opens(shape, changes, saved_until, index) {
    shape.past(index)
  } else {
    saved_until
  }

  claim is_saved_until(shape, changes, index + 1, until)

  prove every i in 0..done {
    if index < shape.past(i) { shape.past(index) <= shape.past(i) }
  } by {
    ranges_nest(shape, i, index)
  }
}

proof fn union_is_new(shape: Shape, changes: [Change], done: Size, saved_until: Size, index: Size) {
  require is_saved_until(shape, changes, done, saved_until),
    done <= index,
    opens(shape, changes, saved_until, index)
  claim done <= shape.first(index), saved_until <= shape.first(index)

  slot_has_tables(shape, index)

  prove every i in 0..done {
    if shape.first(index) < shape.past(i) { index < shape.past(i) }
  } by {
    ranges_nest(shape, i, shape.first(index))
  }
}

proof fn all_is_written(
  shape: Shape,
  changes: [Change],
  record: [u8],
  done: Size,
  saved_until: Size,
) {
  require changes.size == shape.slots.size, is_saved_until(shape, changes, done, saved_until)
  require done <= shape.slots.size, every i in done..shape.slots.size { changes[i].code == 0 }

  spec undo = undo_of(shape, changes, record)
  claim written(shape, undo, done, saved_until) == undo

  slots_are_skipped(shape, changes, record, done, saved_until, shape.slots.size, shape.slots.size)
}

// Whether the record is in the member around this union, and the undo rebuilds what it has there.
spec fn rebuilds(shape: Shape, undo: [Change], record: [u8], union: Union) -> Bool {
  is_update(shape, undo)
    and record.size == shape.record_size
    and union.first < shape.slots.size
    and shape.slots[union.first].kind is :member(_, own)
    and own == union
    and union.end <= shape.slots.size
    and is_in(shape, record, shape.slots[union.first].parent)
    and every i in union.first..union.end {
      without_requirement(shape.slots[i], undo[i]) == saved_at(shape, record, i)
    }
}

spec fn saved_at(shape: Shape, record: [u8], index: Size) -> Change {
  require index < shape.slots.size

  slot = shape.slots[index]
  if not is_in(shape, record, slot.parent) { return no_change() }
  if not slot.is_member() {
    return restoring(meaning.bytes_at(slot, record), mask.nothing)
  }

  Change {
    code: if meaning.has_tag(shape, record, index) { mask.switch } else { mask.nothing },
    value: [],
  }
}

proof fn opening_a_union(
  shape: Shape,
  changes: [Change],
  record: [u8],
  saved_until: Size,
  index: Size,
) {
  require is_undoable(shape, changes, record),
    opens(shape, changes, saved_until, index),
    is_reached(shape, changes, saved_until, index)

  spec undo = undo_of(shape, changes, record)
  spec (first, past) = (shape.first(index), shape.past(index))
  claim shape.slots[index].kind is :member(_, union) and rebuilds(shape, undo, record, union)
  claim written(shape, undo, first, saved_until) == written(shape, undo, first, first)
  claim written(shape, undo, first, past) == written(shape, undo, index, past)

  slot_has_tables(shape, index)
  prove shape.first(first) == first
  parent_is_required(shape, changes, record, index)
  undo_is_accepted(shape, changes, record)

  prove every i in first..index { undo[i] == without_requirement(shape.slots[i], undo[i]) } by {
    unfold stays_in(shape, changes, i)
  }
}

proof fn next_to_save(
  shape: Shape,
  undo: [Change],
  record: [u8],
  union: Union,
  out: [u8],
  size: Size,
  index: Size,
) {
  require rebuilds(shape, undo, record, union), union.first <= index < union.end
  require packs(shape, out, size, written(shape, undo, union.first, index))

  spec slot = shape.slots[index]
  claim has_shortcuts(slot), slot.end() <= record.size, code_of(out, index) == 0
  claim if not slot.is_member() and is_in(shape, record, slot.parent) {
    size + slot.size <= shape.max_update_size
  }

  claim if index < union.members_end {
    is_in(shape, record, slot.parent)
  } else {
    slot.parent is some(parent)
      and parent < index
      and mask.switches(code_of(out, parent)) == is_in(shape, record, parent)
  }

  claim is_in(shape, record, slot.parent)
    or written(shape, undo, union.first, index) == written(shape, undo, union.first, index + 1)

  slot_is_placed(shape, index)
  slot_has_tables(shape, union.first)
  ranges_nest(shape, union.first, index)
  if index >= union.members_end and slot.parent is some(parent) {
    slot_is_placed(shape, parent)
    if is_in(shape, record, parent) {
      field_has_room(shape, undo, out, size, union.first, index, index)
    }
  }
}

// There's room to save the next field, if the undo leaves it in use.
proof fn field_has_room(
  shape: Shape,
  undo: [Change],
  out: [u8],
  size: Size,
  done: Size,
  saved_until: Size,
  index: Size,
) {
  require is_update(shape, undo), reaches(shape, undo, index), index == max(done, saved_until)

  spec partly = written(shape, undo, done, saved_until)

  require packs(shape, out, size, partly)

  claim size + shape.slots[index].size <= shape.max_update_size, code_of(out, index) == 0

  packing.next_value_goes_last(shape, out, size, partly, index)
  packing.same_values(partly, undo, 0, index)
  packing.field_fits(shape, undo, index)
}

proof fn slot_is_saved(
  shape: Shape,
  undo: [Change],
  before: [u8],
  stored: [u8],
  out: [u8],
  size: Size,
  first: Size,
  index: Size,
) {
  require undo.size == shape.slots.size,
    first <= index < undo.size,
    packs(shape, before, size, written(shape, undo, first, index))

  spec change = without_requirement(shape.slots[index], undo[index])

  require packing.is_appended(before, stored, out, size, index, change),
    change.value.size == size_at(shape, index, change.code)

  claim packs(shape, out, size + change.value.size, written(shape, undo, first, index + 1))

  packing.change_is_appended(
    shape,
    written(shape, undo, first, index),
    before,
    stored,
    out,
    size,
    index,
    change,
  )
}

proof fn field_is_undone(
  shape: Shape,
  undo: [Change],
  before: [u8],
  stored: [u8],
  out: [u8],
  size: Size,
  saved_until: Size,
  index: Size,
) {
  require undo.size == shape.slots.size,
    saved_until <= index < undo.size,
    packs(shape, before, size, written(shape, undo, index, saved_until))
  require packing.is_appended(before, stored, out, size, index, undo[index]),
    undo[index].value.size == size_at(shape, index, undo[index].code)
  claim packs(
    shape,
    out,
    size + undo[index].value.size,
    written(shape, undo, index + 1, saved_until),
  )

  packing.change_is_appended(
    shape,
    written(shape, undo, index, saved_until),
    before,
    stored,
    out,
    size,
    index,
    undo[index],
  )
}

proof fn member_is_undone(
  shape: Shape,
  changes: [Change],
  record: [u8],
  before: [u8],
  out: [u8],
  size: Size,
  saved_until: Size,
  index: Size,
) {
  require changes.size == shape.slots.size,
    shape.has_member(index),
    index < saved_until or not is_replaced(shape, changes, index)

  spec undo = undo_of(shape, changes, record)
  spec partly = written(shape, undo, index, saved_until)

  require packs(shape, before, size, partly)
  require if stays_in(shape, changes, index) {
    is_recoded(before, out, index, code_of(before, index) | mask.requirement)
  } else {
    out == before
  }

  claim packs(shape, out, size, written(shape, undo, index + 1, saved_until))

  if stays_in(shape, changes, index) {
    packing.member_is_recoded(shape, before, out, size, partly, index, mask.requirement)
    prove with_bits(partly, index, mask.requirement) == written(shape, undo, index + 1, saved_until)
  } else {
    prove partly == written(shape, undo, index + 1, saved_until)
  }
}
