// Laws of an update's effect on a record.

import ../meaning { Change, after, bytes_at, changed, is_changed }
import ../shape { Shape }

pub proof fn one_more_change(shape: Shape, changes: [Change], record: [u8], index: Size) {
  require index < shape.slots.size, changes.size == shape.slots.size
  claim after(shape, changes, record, index + 1)
    == changed(shape.slots[index], changes[index], after(shape, changes, record, index))
}

pub proof fn no_changes_between(
  shape: Shape,
  changes: [Change],
  record: [u8],
  from: Size,
  to: Size,
) {
  require from <= to <= shape.slots.size, changes.size == shape.slots.size
  require every i in from..to { not is_changed(shape, changes, i) }
  decreases to
  claim after(shape, changes, record, to) == after(shape, changes, record, from)

  if from < to {
    no_changes_between(shape, changes, record, from, to - 1)
    one_more_change(shape, changes, record, to - 1)
    unfold changed(shape.slots[to - 1], changes[to - 1], after(shape, changes, record, to - 1))
  }
}
