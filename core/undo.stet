// Works out the update that reverses another, from the record as it is before that one is applied.

import ./mask
import ./numbers
import ./shape { Shape, Slot, Union }

// Whether a switch in this update would overwrite a tag that names no member. No update could put
// such a tag back.
pub fn loses_a_tag(shape: Shape, update: [u8], record: [u8]) -> Bool {
  var is_lost = false
  mask.each_code(update, shape.slots.size, (index, code) => {
    if shape.slots[index].kind is :member(_, union) and mask.switches(code) {
      is_lost |= shape.slots[union.first..union.end].any(
        slot => has_unknown_tag(shape, slot, record)
      )
    }
  })

  is_lost
}

fn has_unknown_tag(shape: Shape, slot: Slot, record: [u8]) -> Bool {
  slot.kind is :member(_, union)
    and record[slot.offset] >= union.members_end - union.first
    and shape.is_in(record, slot.parent)
}

// Writes the undo at the start of `out`, and returns its size. The update has to have passed
// check.applies for this record, and mustn't lose a tag.
pub fn write(shape: Shape, update: [u8], record: [u8], edit out: [u8]) -> Size {
  var size = mask.size_for(shape.slots.size)
  var at = size, saved_until: Size = 0
  out[..size].fill(0)
  mask.each_code(update, shape.slots.size, (index, code) => {
    slot = shape.slots[index]
    if slot.kind is :member(_, union) {
      if index >= saved_until
          and mask.switches(mask.merged_codes(update, union.first, union.members_end)) {
        size = save_union(shape, union, record, edit out, size)
        saved_until = union.end
      }

      // The undo requires each member that the update is sure to leave the record in.
      if mask.switches(code) or index >= saved_until {
        mask.add_to_code(edit out, index, mask.requirement)
      }
    } else if index < saved_until {
      // This was saved with its union.
    } else if slot.kind is :number(number) and code == mask.add {
      mask.put_code(edit out, index, mask.add)
      numbers.store(edit out, size, number.size, u64(0) -% numbers.load(update, at, number.size))
      size += number.size
    } else {
      size = save_field(index, slot, record, edit out, size, if_zero: mask.clear)
    }

    at += slot.value_size(code)
  })

  size
}

// Writes the switches and sets that rebuild a union's contents, and returns the undo's new size.
fn save_union(shape: Shape, union: Union, record: [u8], edit out: [u8], at: Size) -> Size {
  var size = at
  for index in union.first..union.end {
    slot = shape.slots[index]
    is_in_use = index < union.members_end
      or (slot.parent is some(parent) and mask.switches(mask.code_at(out, parent)))
    if not is_in_use { continue }

    if slot.kind is :member(tag, _) {
      if record[slot.offset] == tag { mask.put_code(edit out, index, mask.switch) }
    } else {
      // The switch will have cleared this field already.
      size = save_field(index, slot, record, edit out, size, if_zero: mask.nothing)
    }
  }

  size
}

// Writes a set of the field's present value unless that's zero, and returns the undo's new size.
inline fn save_field(
  index: Size,
  slot: Slot,
  record: [u8],
  edit out: [u8],
  at: Size,
  if_zero: mask.Code,
) -> Size {
  var is_zero = false
  if slot.kind is :number(number) {
    value = numbers.load(record, slot.offset, number.size)
    numbers.store(edit out, at, number.size, value)
    is_zero = value == 0
  } else {
    value = record[slot.offset..slot.offset + slot.size]
    out[at..at + slot.size].copy_from(value)
    is_zero = value.all(byte => byte == 0)
  }

  code = if is_zero { if_zero } else { mask.set }
  mask.put_code(edit out, index, code)
  at + slot.value_size(code)
}
