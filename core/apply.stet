// Changes a record in place.

import ./mask
import ./numbers
import ./shape { Shape }

// The update has to have passed check.applies for this record.
pub fn write(shape: Shape, update: [u8], edit record: [u8]) {
  var at = mask.size_for(shape.slots.size)
  mask.each_code(update, shape.slots.size, (index, code) => {
    slot = shape.slots[index]
    match slot.kind {
      :number(number) => {
        kept = if mask.clears(code) { 0 } else { numbers.load(record, slot.offset, number.size) }
        added = if mask.has_value(code) { numbers.load(update, at, number.size) } else { 0 }
        numbers.store(edit record, slot.offset, number.size, kept +% added)
      }
      :bytes => {
        edit field = record[slot.offset..slot.offset + slot.size]
        if mask.has_value(code) {
          field.copy_from(update[at..at + slot.size])
        } else {
          field.fill(0)
        }
      }
      :member(tag, union) => if mask.switches(code) {
        record[slot.offset] = tag
        record[slot.offset + 1..slot.offset + 1 + union.size].fill(0)
      }
    }

    at += slot.value_size(code)
  })
}
