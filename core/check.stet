// Decides whether some bytes are an update. Nothing acts on an update until it has passed here.

import ./mask
import ./shape { Shape }

pub type Rejected = wrong_member | bad_mask | wrong_update_size | wrong_record_size | unknown_tag

Rejected is Shown {
  fn text(self) -> Text {
    match self {
      :wrong_member => "the update is meant for another member of a union"
      :bad_mask => "the update's mask isn't possible in this layout"
      :wrong_update_size => "the update doesn't have the size that its mask calls for"
      :wrong_record_size => "the record doesn't have the layout's size"
      :unknown_tag => "a union's tag names no member, so a switch from it can't be undone"
    }
  }
}

// Fails unless the update is well formed. On the way, it calls on_required with each member that
// the update requires, outer ones first. It may still fail after that, so those calls only look.
pub inline fn well_formed(shape: Shape, update: [u8], on_required: fn(Size)) fails Rejected {
  slot_count = shape.slots.size
  var size = mask.size_for(slot_count)
  if update.size < size { fail :wrong_update_size }
  if mask.has_extra_codes(update, slot_count) { fail :bad_mask }

  // These are where the members end, in the last union to have a requirement, or a switch.
  var required_until: Size = 0, switched_until: Size = 0

  // These are the slots of the last switched union that isn't inside another.
  var zeroed_from: Size = 0, zeroed_until: Size = 0

  mask.each_code(update, slot_count, (index, code) => {
    slot = shape.slots[index]

    // Whether the record is sure to be in the slot's parent before the update, and after it.
    var was_in_parent = true, ends_in_parent = true
    if slot.parent is some(parent) {
      parent_code = mask.code_at(update, parent)
      was_in_parent = mask.requires(parent_code)
      ends_in_parent =
        mask.switches(parent_code) or (was_in_parent and not (zeroed_from <= parent < zeroed_until))
    }

    if slot.kind is :member(_, union) {
      if mask.requires(code) {
        if not was_in_parent or index < required_until { fail Rejected.bad_mask }
        required_until = union.members_end
        on_required(index)
      }

      if mask.switches(code) {
        if not ends_in_parent or index < switched_until { fail Rejected.bad_mask }
        switched_until = union.members_end
        if index >= zeroed_until { (zeroed_from, zeroed_until) = (union.first, union.end) }
      }
    } else {
      adds_to_bytes = (slot.kind is :bytes) & (not mask.clears(code))
      if adds_to_bytes or not ends_in_parent { fail Rejected.bad_mask }
      size += slot.value_size(code)
    }
  })

  if update.size != size { fail :wrong_update_size }
}

// Fails unless the update is well formed, and the record is in each member that it requires.
pub fn applies(shape: Shape, update: [u8], record: [u8]) fails Rejected {
  if record.size != shape.record_size { fail :wrong_record_size }

  var is_wrong = false
  well_formed(shape, update, index => is_wrong |= shape.slots[index].is_other_member(record))
  if is_wrong { fail :wrong_member }
}
