// Writes updates of a view's layout, from what the service has in the whole layout.

import ./mask { Code }
import ./projection { Projection }
import ./undo { has_unknown_tag }
import ./walk { Walk }

// Why a record has no snapshot.
pub type BadRecord = wrong_record_size | unknown_tag

BadRecord is Shown {
  fn text(self) -> Text {
    match self {
      :wrong_record_size => "the record doesn't have the layout's size"
      :unknown_tag => "a shown union's tag names no member"
    }
  }
}

// Writes the narrowed update at the start of `out`. Returns its size, and whether it has a change.
// The update has to have passed check.well_formed.
pub simd fn write_narrowed(view: Projection, update: [u8], edit out: [u8]) -> (Size, Bool) {
  var size = mask.size_for(view.shown.slots.size), has_change = false
  var at = mask.size_for(view.whole.slots.size), walk = Walk.new()
  out[..size].fill(0)
  loop {
    (index, code) = walk.next(:all, view.whole, update) else break
    slot = view.whole.slots[index]
    end = at + slot.value_size(code)
    if view.targets[index] is some(target) {
      size = append(edit out, size, target, code, update[at..end])
      if code > Int(slot.is_member()) { has_change = true }
    }

    at = end
  }

  (size, has_change)
}

// Fails unless the record has a picture.
pub fn check_record(view: Projection, record: [u8]) fails BadRecord {
  if record.size != view.whole.record_size { fail :wrong_record_size }
  for source in view.sources {
    if source is some(index) and has_unknown_tag(view.whole, record, index) { fail :unknown_tag }
  }
}

// Writes the snapshot at the start of `out`, and returns its size. The record has to have passed
// check_record. The switches take care of the spare bytes, since they zero their unions.
pub fn write_snapshot(view: Projection, record: [u8], edit out: [u8]) -> Size {
  var size = mask.size_for(view.shown.slots.size)
  out[..size].fill(0)
  for target, source in view.sources {
    index = source else continue

    // A slot is in use if the snapshot has switched to its parent.
    parent = view.shown.slots[target].parent
    if parent is some(member) and not mask.switches(mask.code_at(out, member)) { continue }

    slot = view.whole.slots[index]
    value = record[slot.offset..slot.offset + slot.size]
    code = if slot.kind is :member(tag, _) {
      if record[slot.offset] == tag { mask.switch } else { mask.nothing }
    } else {
      if value.all(byte => byte == 0) { mask.clear } else { mask.set }
    }

    size = append(edit out, size, target, code, value[..slot.value_size(code)])
  }

  size
}

// Adds to an update that has nothing for this slot or any later one, and returns its new size.
inline fn append(edit out: [u8], size: Size, index: Size, code: Code, value: [u8]) -> Size {
  out[size..size + value.size].copy_from(value)
  mask.add_to_code(edit out, index, code)
  size + value.size
}
