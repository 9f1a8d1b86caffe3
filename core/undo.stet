// Works out the update that reverses another, from the record as it is before that one is applied.

part proofs/saving

import ./mask { Code, code_of, is_recoded }
import ./meaning {
  Change, is_in, is_replaced, is_well_formed, no_change, size_at, switches, unpacked, value_start,
}
import ./numbers { bytes_of }
import ./proofs/effects { a_switch_replaces, is_switched, reaches, replaced_by_parent }
import ./proofs/meeting { with_bits }
import ./proofs/merging { is_update }
import ./proofs/packing { mask_size, packs, position }
import ./proofs/undoing {
  is_undoable, parent_is_required, restoring, stays_in, undo_is_accepted, undo_of,
}
import ./proofs/values { value_is_at }
import ./shape {
  Shape, Slot, Union, has_shortcuts, ranges_nest, slot_has_tables, slot_is_placed, spans_by_parent,
}
import ./walk { Walk, stops_at }

// Whether a switch in this update would overwrite a tag that names no member. No update could put
// such a tag back.
pub fn loses_a_tag(shape: Shape, update: [u8], record: [u8]) -> Bool {
  spec changes = unpacked(shape, update)
  proved require is_well_formed(shape, update), record.size == shape.record_size
  claim result == meaning.loses_a_tag(shape, changes, record)
  claim never panics
  claim terminates

  var walk = Walk.new()
  loop {
    invariant walk.is_through(:switches, shape, update),
      keeps_tags(shape, changes, record, walk.done)
    decreases shape.slots.size - walk.done

    (member, _) = walk.next(:switches, shape, update) else break
    proof slot_has_tables(shape, member)
    :member(_, union) = shape.slots[member].kind else never
    for index in union.first..union.end {
      invariant every i in union.first..index { not meaning.has_unknown_tag(shape, record, i) }

      proof a_switch_replaces(shape, changes, member, index)
      if shape.has_unknown_tag(record, index) { return true }
    }
  }

  proof no_tag_is_lost(shape, update, record, walk.done)
  false
}

// A number is written with one store of eight bytes, so the buffer needs this much extra room.
pub const overrun = 8

// Writes the undo at the start of `out`, and returns its size. The update has to have passed
// check.applies for this record, and mustn't lose a tag.
pub simd fn write(shape: Shape, update: [u8], record: [u8], edit out: [u8]) -> Size {
  spec changes = unpacked(shape, update)
  spec undo = undo_of(shape, changes, record)
  proved require is_well_formed(shape, update), is_undoable(shape, changes, record)
  proved require out.size == shape.max_update_size + overrun
  claim packs(shape, out, result, undo)
  claim never panics
  claim terminates

  var size = mask.size_for(shape.slots.size)
  var at = size, saved_until: Size = 0, walk = Walk.new()
  out[..size].fill(0)
  proof nothing_is_written(shape, undo, out)
  loop {
    invariant walk.is_through(:all, shape, update), at == value_start(shape, update, walk.done)
    invariant is_saved_until(shape, changes, walk.done, saved_until)
    invariant packs(shape, out, size, written(shape, undo, walk.done, saved_until))
    decreases shape.slots.size - walk.done

    spec done = walk.done
    (index, code) = walk.next(:all, shape, update) else break
    proof skipping(shape, update, done, index)
    proof value_is_at(shape, update, index)
    proof reaching_a_slot(shape, changes, record, done, saved_until, index)
    slot = shape.slots[index]
    if slot.is_member() {
      (size, saved_until) =
        undo_member(shape, update, record, index, code, edit out, size, saved_until)
    } else if index >= saved_until {
      spec before = out
      proof undo_is_accepted(shape, changes, record)
      proof effects.changes_are_reached(shape, undo, index)
      proof field_has_room(shape, undo, out, size, index, saved_until, index)
      undo_code = if code == mask.add {
        save_number(u64(0) -% numbers.load(update, at, slot.width), slot.width, edit out, size)
        mask.add
      } else {
        mask.clear | save_value(slot, record, edit out, size)
      }

      spec (stored, value_at) = (out, size)
      size = append_saved(slot, index, undo_code, edit out, size)
      proof field_is_undone(shape, undo, before, stored, out, value_at, saved_until, index)
    }

    at += slot.value_size(code)
  }

  proof skipping(shape, update, walk.done, shape.slots.size)
  proof all_is_written(shape, changes, record, walk.done, saved_until)
  size
}

// Adds what one member's code calls for. Returns the undo's new size, and the new `saved_until`,
// which is the slot before which the switched unions have been saved.
inline fn undo_member(
  shape: Shape,
  update: [u8],
  record: [u8],
  index: Size,
  code: Code,
  edit out: [u8],
  at: Size,
  saved_until: Size,
) -> (Size, Size) {
  spec changes = unpacked(shape, update)
  spec undo = undo_of(shape, changes, record)
  spec is_opened = opens(shape, changes, saved_until, index)
  proved require is_well_formed(shape, update),
    is_undoable(shape, changes, record),
    shape.has_member(index)
  proved require code == changes[index].code, code != 0, out.size == shape.max_update_size + overrun
  proved require is_reached(shape, changes, saved_until, index)
  proved require packs(
    shape,
    out,
    at,
    written(shape, undo, if is_opened { shape.first(index) } else { index }, saved_until),
  )
  claim result.1 == if is_opened { shape.past(index) } else { saved_until }
  claim packs(shape, out, result.0, written(shape, undo, index + 1, result.1))
  claim never panics
  claim terminates

  proof slot_has_tables(shape, index)
  proof slot_is_placed(shape, index)
  slot = shape.slots[index]
  :member(tag, union) = slot.kind else never
  proof packing.union_has_codes(shape, update, changes, index, union)
  is_union_switched = mask.switches(mask.merged_codes(update, union.first, union.members_end))
  var size = at, until = saved_until
  if index >= saved_until and is_union_switched {
    proof opening_a_union(shape, changes, record, saved_until, index)
    size = save_union(shape, union, record, edit out, at, proof_only(undo))
    until = union.end
  }

  // The undo requires each member that the update names and leaves the record in. A switch further
  // out leaves this union in its first member, if it leaves the record in its parent.
  prove packs(shape, out, size, written(shape, undo, index, until))
  is_left_in = if is_union_switched {
    mask.switches(code)
  } else {
    index >= until
      or (tag == 0 and slot.parent is some(parent) and mask.requires(mask.code_at(out, parent)))
  }

  prove is_left_in == stays_in(shape, changes, index) by {
    replaced_by_parent(shape, changes, index)
    unfold stays_in(shape, changes, index)
  }

  spec saved = out
  if is_left_in { mask.add_to_code(edit out, index, mask.requirement) }
  proof member_is_undone(shape, changes, record, saved, out, size, until, index)
  (size, until)
}

// Writes the switches and sets that rebuild a union's contents, and returns the undo's new size.
fn save_union(
  shape: Shape,
  union: Union,
  record: [u8],
  edit out: [u8],
  at: Size,
  undo: ProofOnly<List<Change>>,
) -> Size {
  proved require rebuilds(shape, undo, record, union), out.size == shape.max_update_size + overrun
  proved require packs(shape, out, at, written(shape, undo, union.first, union.first))
  claim packs(shape, out, result, written(shape, undo, union.first, union.end))
  claim never panics
  claim terminates

  var size = at
  for index in union.first..union.end {
    invariant packs(shape, out, size, written(shape, undo, union.first, index))

    proof next_to_save(shape, undo, record, union, out, size, index)
    slot = shape.slots[index]
    is_in_use = index < union.members_end
      or (slot.parent is some(parent) and mask.switches(mask.code_at(out, parent)))
    prove is_in_use == is_in(shape, record, slot.parent)
    if not is_in_use { continue }

    spec before = out
    code = if slot.kind is :member(tag, _) {
      if record[slot.offset] == tag { mask.switch } else { mask.nothing }
    } else {
      save_value(slot, record, edit out, size)
    }

    spec (stored, value_at) = (out, size)
    size = append_saved(slot, index, code, edit out, size)
    proof slot_is_saved(shape, undo, before, stored, out, value_at, union.first, index)
  }

  size
}

// Adds a slot's code, and keeps the value that's been saved at `at` if the code calls for one.
// Returns the undo's new size.
//
// view.stet's `append` is given the code first, and copies just the bytes that go with it. Here a
// number is saved by one store before its code is known, with no branch on whether it's zero. Using
// that `append` made the benchmark's small undos about a sixth slower.
inline fn append_saved(slot: Slot, index: Size, code: Code, edit out: [u8], at: Size) -> Size {
  proved require index < 4 * out.size, at + slot.value_size(code) <= out.size
  claim is_recoded(old out, out, index, code_of(old out, index) | code)
  claim result == at + slot.value_size(code)
  claim never panics

  mask.add_to_code(edit out, index, code)
  at + slot.value_size(code)
}

// Copies a field's value to `at`, and returns the code that restores the field once it's cleared.
inline fn save_value(slot: Slot, record: [u8], edit out: [u8], at: Size) -> Code {
  proved require has_shortcuts(slot),
    not slot.is_member(),
    slot.end() <= record.size,
    at + slot.size + overrun <= out.size
  spec bytes = meaning.bytes_at(slot, record)
  claim packing.is_stored(old out, out, at, bytes), result == restoring(bytes, mask.nothing).code
  claim never panics

  if slot.width > 0 {
    number = numbers.load(record, slot.offset, slot.width)
    save_number(number, slot.width, edit out, at)
    return mask.set * u64(number != 0)
  }

  value = record[slot.offset..slot.offset + slot.size]
  out[at..at + slot.size].copy_from(value)
  if value.all(byte => byte == 0) { mask.nothing } else { mask.set }
}

// Only the proof needs the width, since whatever is written past it isn't part of the undo yet.
inline fn save_number(number: u64, _width: numbers.Width, edit out: [u8], at: Size) {
  proved require at + overrun <= out.size
  claim packing.is_stored(old out, out, at, bytes_of(number, _width))
  claim never panics

  out.store_le64(at, number)
}
