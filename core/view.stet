// Writes updates of a view's layout, from what the service has in the whole layout.

import ./mask { Code }
import ./projection { Projection }
import ./walk { Walk }

// Writes the narrowed update at the start of `out`. Returns its size, and whether it has a change.
// The update has to have passed check.well_formed.
pub simd fn write_narrowed(view: Projection, update: [u8], edit out: [u8]) -> (Size, Bool) {
  var size = mask.size_for(view.shown.slots.size), has_change = false
  var at = mask.size_for(view.whole.slots.size), walk = Walk.new()
  out[..size].fill(0)
  loop {
    (index, code) = walk.next(:all, view.whole, update) else break
    slot = view.whole.slots[index]
    end = at + slot.value_size(code)
    if view.targets[index] is some(target) {
      size = append(edit out, size, target, code, update[at..end])
      if code > Int(slot.is_member()) { has_change = true }
    }

    at = end
  }

  (size, has_change)
}

// Adds to an update that has nothing for this slot or any later one, and returns its new size.
inline fn append(edit out: [u8], size: Size, index: Size, code: Code, value: [u8]) -> Size {
  out[size..size + value.size].copy_from(value)
  mask.add_to_code(edit out, index, code)
  size + value.size
}
