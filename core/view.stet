// Writes updates of a view's layout, from what the service has in the whole layout.

import ./mask { Code }
import ./meaning { Change, has_picture, is_changed, is_well_formed, kept, unpacked, value_start }
import ./projection { Projection }
import ./proofs/merging { is_update }
import ./proofs/narrowing { is_kept_until, kept_is_update, passing_hidden, reaching_a_target }
import ./proofs/packing { first_changes, packs }
import ./proofs/snapshots { next_in_snapshot, snapshot_is_update, snapshot_of }
import ./proofs/values { no_values_between, value_is_at }
import ./shape { Shape }
import ./walk { Walk }

// Why a record has no snapshot.
pub type BadRecord = wrong_record_size | unknown_tag

BadRecord is Shown {
  fn text(self) -> Text {
    match self {
      :wrong_record_size => "the record doesn't have the layout's size"
      :unknown_tag => "a shown union's tag names no member"
    }
  }
}

// Writes the narrowed update at the start of `out`. Returns its size, and whether it has a change.
// The update has to have passed check.well_formed.
pub simd fn write_narrowed(view: Projection, update: [u8], edit out: [u8]) -> (Size, Bool) {
  spec changes = unpacked(view.whole, update)
  spec narrowed = kept(view, changes)
  proved require is_well_formed(view.whole, update), out.size >= view.shown.max_update_size
  claim packs(view.shown, out, result.0, narrowed), is_update(view.shown, narrowed)
  claim result.1 == meaning.has_change(view.shown, narrowed)
  claim never panics
  claim terminates

  var size = mask.size_for(view.shown.slots.size), has_change = false
  var at = mask.size_for(view.whole.slots.size), walk = Walk.new()
  out[..size].fill(0)
  proof kept_is_update(view, changes)
  proof packing.none_is_written(view.shown, narrowed, out)
  spec var written: Size = 0
  loop {
    invariant walk.is_through(:all, view.whole, update),
      at == value_start(view.whole, update, walk.done)
    invariant is_kept_until(view, changes, walk.done, written)

    // `out` is always an update, which has the changes to the view's first `written` slots.
    invariant packs(view.shown, out, size, first_changes(narrowed, written))
    invariant has_change == any j in 0..written { is_changed(view.shown, narrowed, j) }
    decreases view.whole.slots.size - walk.done

    spec done = walk.done
    (index, code) = walk.next(:all, view.whole, update) else break
    proof no_values_between(view.whole, update, done, index)
    proof value_is_at(view.whole, update, index)
    prove every i in done..index { changes[i].code == 0 }
    slot = view.whole.slots[index]
    end = at + slot.value_size(code)
    if view.targets[index] is some(target) {
      proof reaching_a_target(view, changes, done, written, index, target)
      size = append(view.shown, proof_only(narrowed), edit out, size, target, code, update[at..end])
      if slot.is_changed_by(code) { has_change = true }
      spec written = target + 1
    } else {
      proof passing_hidden(view, changes, done, written, index)
    }

    at = end
  }

  proof narrowing.all_is_kept(view, changes, walk.done, written)
  (size, has_change)
}

// Fails unless the record has a picture.
pub fn check_record(view: Projection, record: [u8]) fails BadRecord {
  claim succeeds == has_picture(view, record)
  claim if fails {
    (fails :wrong_record_size) == (record.size != view.whole.record_size)
  }

  claim never panics
  claim terminates

  if record.size != view.whole.record_size { fail :wrong_record_size }
  for source in view.sources {
    if source is some(index) and view.whole.has_unknown_tag(record, index) { fail :unknown_tag }
  }
}

// Writes the snapshot at the start of `out`, and returns its size. The record has to have passed
// check_record. The switches take care of the spare bytes, since they zero their unions.
pub fn write_snapshot(view: Projection, record: [u8], edit out: [u8]) -> Size {
  spec snapshot = snapshot_of(view, record)
  proved require record.size == view.whole.record_size, out.size >= view.shown.max_update_size
  claim packs(view.shown, out, result, snapshot), is_update(view.shown, snapshot)
  claim never panics
  claim terminates

  var size = mask.size_for(view.shown.slots.size)
  out[..size].fill(0)
  proof snapshot_is_update(view, record)
  proof packing.none_is_written(view.shown, snapshot, out)
  for target, source in view.sources {
    invariant packs(view.shown, out, size, first_changes(snapshot, target))

    proof next_in_snapshot(view, record, out, size, target)
    index = source else continue

    // A slot is in use if the snapshot has switched to its parent.
    parent = view.shown.slots[target].parent
    if parent is some(member) and not mask.switches(mask.code_at(out, member)) { continue }

    slot = view.whole.slots[index]
    value = record[slot.offset..slot.offset + slot.size]
    code = if slot.kind is :member(tag, _) {
      if record[slot.offset] == tag { mask.switch } else { mask.nothing }
    } else {
      if value.all(byte => byte == 0) { mask.clear } else { mask.set }
    }

    size = append(
      view.shown,
      proof_only(snapshot),
      edit out,
      size,
      target,
      code,
      value[..slot.value_size(code)],
    )
  }

  size
}

// Adds to an update that has nothing for this slot or any later one, and returns its new size. Only
// the proof needs the shape, and the changes that the update will end up with. An undo doesn't use
// this, for the reason that `append_saved` gives in undo.stet.
inline fn append(
  _shape: Shape,
  changes: ProofOnly<List<Change>>,
  edit out: [u8],
  size: Size,
  index: Size,
  code: Code,
  value: [u8],
) -> Size {
  spec earlier = first_changes(changes, index)
  proved require is_update(_shape, changes),
    index < changes.size,
    changes[index] == Change { code, value }
  proved require out.size >= _shape.max_update_size, packs(_shape, out, size, earlier)
  claim packs(_shape, out, result, first_changes(changes, index + 1))
  claim never panics

  proof packing.next_value_fits(_shape, changes, out, size, index)
  out[size..size + value.size].copy_from(value)
  spec stored = out
  mask.add_to_code(edit out, index, code)
  proof packing.change_is_appended(
    _shape,
    earlier,
    old out,
    stored,
    out,
    size,
    index,
    changes[index],
  )
  size + value.size
}
