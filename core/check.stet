// Decides whether some bytes are an update. Nothing acts on an update until it has passed here.

import ./mask { Code }
import ./shape { Shape, Slot }

pub type Rejected = wrong_member | bad_mask | wrong_update_size | wrong_record_size | unknown_tag

Rejected is Shown {
  fn text(self) -> Text {
    match self {
      :wrong_member => "the update is meant for another member of a union"
      :bad_mask => "the update's mask isn't possible in this layout"
      :wrong_update_size => "the update doesn't have the size that its mask calls for"
      :wrong_record_size => "the record doesn't have the layout's size"
      :unknown_tag => "a union's tag names no member, so a switch from it can't be undone"
    }
  }
}

// Fails unless the update is well formed. On the way, it calls on_required with each member that
// the update requires, outer ones first. It may still fail after that, so those calls only look.
pub inline fn well_formed(shape: Shape, update: [u8], on_required: fn(Size)) fails Rejected {
  slot_count = shape.slots.size
  var size = mask.size_for(slot_count)
  if update.size < size { fail :wrong_update_size }
  if mask.has_extra_codes(update, slot_count) { fail :bad_mask }

  var seen = Seen {}
  mask.each_busy_word(update, slot_count, (word_index, codes) => {
    word = shape.words[word_index]
    additions = codes & ~(codes >> 1)
    if additions & word.bytes_fields != 0 { fail Rejected.bad_mask }
    size += word.values_size(codes)

    // Only slots in unions need a closer look, and one field speaks for its siblings.
    var left = mask.touched(codes) & word.in_unions
    while left != 0 {
      bit = left.trailing_zeros()
      index = word_index * mask.slots_per_word + bit / 2
      slot = shape.slots[index]
      code = (codes >> bit) & 3
      if not seen.allows(update, index, slot, code) { fail Rejected.bad_mask }
      if slot.kind is :member(_, _) and mask.requires(code) { on_required(index) }
      left &= (left - 1) & ~slot.sibling_fields
    }
  })

  if update.size != size { fail :wrong_update_size }
}

// What a walk through a mask, in slot order, has seen of its unions.
data Seen {
  // Where the members end, in the last union to have a requirement, and the last to have a switch.
  required_until: Size = 0,
  switched_until: Size = 0,

  // The slots of the last switched union that isn't inside another.
  zeroed_from: Size = 0,
  zeroed_until: Size = 0,
}

// Whether a slot may have this code, given those before it.
inline fn Seen.allows(edit self, update: [u8], index: Size, slot: Slot, code: Code) -> Bool {
  // Whether the record is sure to be in the slot's parent before the update, and after it.
  var was_in_parent = true, ends_in_parent = true
  if slot.parent is some(parent) {
    parent_code = mask.code_at(update, parent)
    was_in_parent = mask.requires(parent_code)
    ends_in_parent =
      mask.switches(parent_code) or (was_in_parent and not (@zeroed_from <= parent < @zeroed_until))
  }

  :member(_, union) = slot.kind else return ends_in_parent
  if mask.requires(code) {
    if not was_in_parent or index < @required_until { return false }
    @required_until = union.members_end
  }

  if mask.switches(code) {
    if not ends_in_parent or index < @switched_until { return false }
    @switched_until = union.members_end
    if index >= @zeroed_until { (@zeroed_from, @zeroed_until) = (union.first, union.end) }
  }

  true
}

// Fails unless the update is well formed, and the record is in each member that it requires.
pub fn applies(shape: Shape, update: [u8], record: [u8]) fails Rejected {
  if record.size != shape.record_size { fail :wrong_record_size }

  var is_wrong = false
  well_formed(shape, update, index => is_wrong |= shape.slots[index].is_other_member(record))
  if is_wrong { fail :wrong_member }
}
