// Changes a record in place.

import ./mask { Code }
import ./meaning { Change, changed, effect, after, is_well_formed, unpacked, value_start, bytes_at }
import ./numbers { overwritten, zeros }
import ./proofs/values { value_is_at }
import ./shape { Shape, Slot, has_shortcuts }
import ./walk { Walk }

// The update has to have passed check.applies for this record.
pub simd fn write(shape: Shape, update: [u8], edit record: [u8]) {
  spec changes = unpacked(shape, update)
  proved require is_well_formed(shape, update), record.size == shape.record_size
  claim record == effect(shape, changes, old record)
  claim never panics
  claim terminates

  var at = mask.size_for(shape.slots.size), walk = Walk.new()
  loop {
    // The record has had the changes to the slots that the walk has passed, and no others.
    invariant walk.is_through(:changes, shape, update)
    invariant at == value_start(shape, update, walk.done),
      record == after(shape, changes, old record, walk.done)
    decreases shape.slots.size - walk.done

    spec done = walk.done
    (index, code) = walk.next(:changes, shape, update) else break
    proof skipping(shape, update, old record, done, index)
    proof value_is_at(shape, update, index)
    slot = shape.slots[index]
    write_change(slot, code, update, at, edit record)
    at += slot.value_size(code)
  }

  proof skipping(shape, update, old record, walk.done, shape.slots.size)
}

// The change's value, if it has one, is at `at` in the update.
inline fn write_change(slot: Slot, code: Code, update: [u8], at: Size, edit record: [u8]) {
  proved require has_shortcuts(slot),
    slot.end() <= record.size,
    at + slot.value_size(code) <= update.size
  proved require slot.is_changed_by(code), code != mask.add or slot.kind is :number(_)
  spec value = update[at..at + slot.value_size(code)]
  claim record == changed(slot, Change { code, value }, old record)
  claim never panics

  if code & slot.rare_bits != 0 {
    write_rare(slot, update[at..at + slot.value_size(code)], edit record)
  } else {
    added = numbers.load(update, at, slot.width * u8(mask.has_value(code)))
    numbers.add(edit record, slot.offset, slot.width, added, is_kept: not mask.clears(code))
    proof short_change(slot, Change { code, value }, old record)
  }
}

// Switches a union, or sets or clears a field that's too long for a number.
fn write_rare(slot: Slot, value: [u8], edit record: [u8]) {
  proved require slot.end() <= record.size, value.size == 0 or value.size == slot.size
  claim record == overwritten(old record, slot.offset, rare_bytes(slot, value))
  claim never panics

  if slot.kind is :member(tag, union) {
    record[slot.offset] = tag
    record[slot.offset + 1..slot.offset + 1 + union.size].fill(0)
  } else if value.is_empty() {
    record[slot.offset..slot.offset + slot.size].fill(0)
  } else {
    record[slot.offset..slot.offset + slot.size].copy_from(value)
  }
}

spec fn rare_bytes(slot: Slot, value: [u8]) -> [u8] {
  if slot.kind is :member(tag, union) { return overwritten(zeros(1 + union.size), 0, [tag]) }
  if value.size == 0 { zeros(slot.size) } else { value }
}

// One addition serves to add to a number, to clear it and to set it.
proof fn short_change(slot: Slot, change: Change, record: [u8]) {
  require not slot.is_member(), slot.size <= 8, slot.end() <= record.size
  require change.code != 0, change.value.size == slot.value_size(change.code)

  spec kept = if mask.clears(change.code) {
    u64(0)
  } else {
    numbers.number_of(record[slot.offset..slot.offset + slot.size])
  }

  spec sum = numbers.bytes_of(kept +% numbers.number_of(change.value), slot.size)
  claim changed(slot, change, record) == overwritten(record, slot.offset, sum)

  numbers.bytes_read_back(change.value)
  prove meaning.new_bytes(slot, change, bytes_at(slot, record)) == sum
}

proof fn skipping(shape: Shape, update: [u8], record: [u8], from: Size, to: Size) {
  spec changes = unpacked(shape, update)

  require from <= to <= shape.slots.size,
    every i in from..to { not walk.stops_at(:changes, shape, update, i) }

  claim after(shape, changes, record, to) == after(shape, changes, record, from)
  claim value_start(shape, update, to) == value_start(shape, update, from)
}
