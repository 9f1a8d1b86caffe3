// Changes a record in place.

import ./mask
import ./numbers
import ./shape { Shape, Slot }

// The update has to have passed check.applies for this record.
pub simd fn write(shape: Shape, update: [u8], edit record: [u8]) {
  var at = mask.size_for(shape.slots.size)
  shape.each_change(update, (index, code) => {
    slot = shape.slots[index]
    if code & slot.rare_bits != 0 {
      write_rare(slot, update[at..at + slot.value_size(code)], edit record)
    } else {
      added = numbers.load(update, at, slot.width * u8(mask.has_value(code)))
      numbers.add(edit record, slot.offset, slot.width, added, is_kept: not mask.clears(code))
    }

    at += slot.value_size(code)
  })
}

// Switches a union, or sets or clears a field that's too long for a number.
fn write_rare(slot: Slot, value: [u8], edit record: [u8]) {
  if slot.kind is :member(tag, union) {
    record[slot.offset] = tag
    record[slot.offset + 1..slot.offset + 1 + union.size].fill(0)
  } else if value.is_empty() {
    record[slot.offset..slot.offset + slot.size].fill(0)
  } else {
    record[slot.offset..slot.offset + slot.size].copy_from(value)
  }
}
