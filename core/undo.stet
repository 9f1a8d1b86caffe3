// Works out the update that reverses another, from the record as it is before that one is applied.

import ./mask { Code }
import ./numbers
import ./shape { Shape, Slot, Union }

// Whether a switch in this update would overwrite a tag that names no member. No update could put
// such a tag back.
pub fn loses_a_tag(shape: Shape, update: [u8], record: [u8]) -> Bool {
  var is_lost = false
  mask.each_busy_word(update, shape.slots.size, (word_index, codes) => {
    switches = codes & (shape.words[word_index].members << 1)
    mask.each_code_in(word_index, switches, (index, _) => {
      :member(_, union) = shape.slots[index].kind else panic("only a member can be switched to")
      slots = shape.slots[union.first..union.end]
      is_lost |= slots.any(slot => has_unknown_tag(shape, slot, record))
    })
  })

  is_lost
}

fn has_unknown_tag(shape: Shape, slot: Slot, record: [u8]) -> Bool {
  slot.kind is :member(_, union)
    and record[slot.offset] >= union.members_end - union.first
    and shape.is_in(record, slot.parent)
}

// A number is written with one store of eight bytes, so the buffer needs this much extra room.
pub const overrun = 8

// Writes the undo at the start of `out`, and returns its size. The update has to have passed
// check.applies for this record, and mustn't lose a tag.
pub simd fn write(shape: Shape, update: [u8], record: [u8], edit out: [u8]) -> Size {
  var size = mask.size_for(shape.slots.size)
  var at = size, saved_until: Size = 0
  out[..size].fill(0)
  mask.each_code(update, shape.slots.size, (index, code) => {
    slot = shape.slots[index]
    if slot.kind is :member(tag, union) {
      in_union = mask.merged_codes(update, union.first, union.members_end)
      if index >= saved_until and mask.switches(in_union) {
        size = save_union(shape, union, record, edit out, size)
        saved_until = union.end
      }

      // The undo requires each member that the update names and leaves the record in. A switch
      // further out leaves this union in its first member, if it leaves the record in its parent.
      is_left_in = if mask.switches(in_union) {
        mask.switches(code)
      } else {
        index >= saved_until
          or (tag == 0 and slot.parent is some(parent) and mask.requires(mask.code_at(out, parent)))
      }

      if is_left_in { mask.add_to_code(edit out, index, mask.requirement) }
    } else if index >= saved_until {
      undo_code = if code == mask.add {
        out.store_le64(size, u64(0) -% numbers.load(update, at, slot.width))
        mask.add
      } else {
        mask.clear | save_value(slot, record, edit out, size)
      }

      mask.add_to_code(edit out, index, undo_code)
      size += slot.value_size(undo_code)
    }

    at += slot.value_size(code)
  })

  size
}

// Writes the switches and sets that rebuild a union's contents, and returns the undo's new size.
fn save_union(shape: Shape, union: Union, record: [u8], edit out: [u8], at: Size) -> Size {
  var size = at
  for index in union.first..union.end {
    slot = shape.slots[index]
    is_in_use = index < union.members_end
      or (slot.parent is some(parent) and mask.switches(mask.code_at(out, parent)))
    if not is_in_use { continue }

    code = if slot.kind is :member(tag, _) {
      if record[slot.offset] == tag { mask.switch } else { mask.nothing }
    } else {
      save_value(slot, record, edit out, size)
    }

    mask.add_to_code(edit out, index, code)
    size += slot.value_size(code)
  }

  size
}

// Copies a field's value to `at`, and returns the code that restores the field once it's cleared.
inline fn save_value(slot: Slot, record: [u8], edit out: [u8], at: Size) -> Code {
  if slot.width > 0 {
    number = numbers.load(record, slot.offset, slot.width)
    out.store_le64(at, number)
    return mask.set * u64(number != 0)
  }

  value = record[slot.offset..slot.offset + slot.size]
  out[at..at + slot.size].copy_from(value)
  if value.all(byte => byte == 0) { mask.nothing } else { mask.set }
}
