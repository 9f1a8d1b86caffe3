// Which changes a snapshot has, and that they're an update of the view's layout.

import ../mask { code_of }
import ../meaning {
  Change, bytes_at, ends_in, has_tag, is_allowed, is_in, no_change, requires, size_at, switches,
}
import ../projection { Projection, sibling_has_source, slots_are_alike }
import ../shape { slot_is_placed }
import ./merging { is_update }
import ./packing { first_changes, packs }
import ./undoing { one_tag, restoring }

pub spec fn snapshot_of(view: Projection, record: [u8]) -> [Change] {
  opaque

  claim result.size == view.sources.size
  claim every j in 0..view.sources.size { result[j] == snapshot_at(view, record, j) }

  range_list(0, view.sources.size).map(j => snapshot_at(view, record, j))
}

pub spec fn snapshot_at(view: Projection, record: [u8], target: Int) -> Change {
  if not (0 <= target < view.sources.size) { return no_change() }
  index = view.sources[target] else return no_change()
  slot = view.whole.slots.get(index) else return no_change()
  if not is_in(view.whole, record, slot.parent) { return no_change() }
  if not slot.is_member() { return restoring(bytes_at(slot, record), mask.clear) }
  if has_tag(view.whole, record, index) {
    Change { code: mask.switch, value: [] }
  } else {
    no_change()
  }
}

// A snapshot switches to just the shown members that the record is in.
pub proof fn snapshot_switches(view: Projection, record: [u8], index: Size, target: Size) {
  require view.links(index, target)

  spec snapshot = snapshot_of(view, record)
  claim switches(view.shown, snapshot, target) == is_in(view.whole, record, index)
  claim not requires(view.shown, snapshot, target)
}

// So it reaches just the shown slots that are in use.
pub proof fn snapshot_reaches(view: Projection, record: [u8], index: Size, target: Size) {
  require view.links(index, target)

  spec snapshot = snapshot_of(view, record)
  spec parent = view.shown.slots[target].parent
  claim index < view.whole.slots.size
    and ends_in(view.shown, snapshot, parent)
      == is_in(view.whole, record, view.whole.slots[index].parent)
  claim if parent is some(member) {
    ends_in(view.shown, snapshot, member) == switches(view.shown, snapshot, member)
  }
}

proof fn snapshot_is_allowed(view: Projection, record: [u8], target: Size) {
  require record.size == view.whole.record_size, target < view.shown.slots.size

  spec snapshot = snapshot_of(view, record)
  claim is_allowed(view.shown, snapshot, target), not requires(view.shown, snapshot, target)
  claim snapshot[target].value.size == size_at(view.shown, target, snapshot[target].code)

  if view.sources[target] is some(index) {
    slots_are_alike(view, index, target)
    prove every other in view.shown.first(target)..target {
      if view.shown.first(other) == view.shown.first(target) {
        not (switches(view.shown, snapshot, other) and switches(view.shown, snapshot, target))
      }
    } by {
      sibling_has_source(view, index, target, other)
      one_tag(view.whole, record, index + other - target, index)
    }
  }
}

pub proof fn snapshot_is_update(view: Projection, record: [u8]) {
  require record.size == view.whole.record_size

  spec snapshot = snapshot_of(view, record)
  claim is_update(view.shown, snapshot)
  claim every j in 0..view.shown.slots.size { not requires(view.shown, snapshot, j) }

  prove every j in 0..view.shown.slots.size {
    is_allowed(view.shown, snapshot, j)
      and not requires(view.shown, snapshot, j)
      and snapshot[j].value.size == size_at(view.shown, j, snapshot[j].code)
  } by {
    snapshot_is_allowed(view, record, j)
  }
}

// What the loop that writes a snapshot knows of its next slot.
pub proof fn next_in_snapshot(view: Projection, record: [u8], out: [u8], size: Size, target: Size) {
  spec snapshot = snapshot_of(view, record)

  require target < view.sources.size, packs(view.shown, out, size, first_changes(snapshot, target))

  spec parent = view.shown.slots[target].parent
  claim if parent is some(member) { member < 4 * out.size }
  claim if view.sources[target] is some(index) {
    index < view.whole.slots.size
      and view.whole.slots[index].offset + view.whole.slots[index].size
        <= view.whole.slots[index].end()
        <= view.whole.record_size
      and is_in(view.whole, record, view.whole.slots[index].parent)
        == (parent is none or (parent is some(member) and mask.switches(code_of(out, member))))
  }

  claim if snapshot[target] == no_change() {
    first_changes(snapshot, target + 1) == first_changes(snapshot, target)
  }

  slot_is_placed(view.shown, target)
  if view.sources[target] is some(index) {
    snapshot_reaches(view, record, index, target)
    slot_is_placed(view.whole, index)
  }
}
