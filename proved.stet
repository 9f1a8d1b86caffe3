// SPEC.md's promises, as laws about the package's own calls. Each function that returns a Bool
// makes some calls, and its claim says that it returns true for every layout, update and record.

import ./core/meaning {
  Change, bytes_at, has_picture, is_picture, kept, outcome, outcome_of_both, switches, unpacked,
}
import ./core/mask
import ./core/numbers { bytes_of, number_of }
import ./core/proofs/effects { field_is_read_back, no_changes_between, switch_is_read_back }
import ./core/proofs/packing { packing_is_unique }
import ./core/proofs/pictures { pictures_are_equal, snapshots_are_equal }
import ./core/proofs/switching { former_contents_are_gone }
import ./core/shape { Shape }
import ./fieldpatch { Layout, Member, NumberField, Rejected, Update, View }

// A combined update leaves the bytes that its parts do, and is rejected just if one of them is.
pub fn combining_is_exact(layout: Layout, updates: [List<u8>], record: List<u8>) -> Bool {
  require record.size == layout.record_size()
  claim result

  all_at_once(layout, updates, record) == one_by_one(layout, updates, record)
}

fn one_by_one(layout: Layout, updates: [List<u8>], before: List<u8>) -> List<u8>? {
  claim result == outcome_of_all(layout.shape, updates, updates.size, before)

  var record = copy before
  for done, update in updates {
    invariant outcome_of_all(layout.shape, updates, done, before) == some(record)

    proof a_rejection_is_final(layout.shape, updates, done + 1, updates.size, before)
    layout.apply(update, edit record) catch _ { return none }
  }

  record
}

fn all_at_once(layout: Layout, updates: [List<u8>], before: List<u8>) -> List<u8>? {
  require before.size == layout.record_size()
  claim result == outcome_of_all(layout.shape, updates, updates.size, before)

  var waiting = Update.new(layout)
  for done, update in updates {
    invariant outcome(layout.shape, waiting.bytes(), before)
      == outcome_of_all(layout.shape, updates, done, before)

    proof a_rejection_is_final(layout.shape, updates, done + 1, updates.size, before)
    prove outcome_of_both(layout.shape, waiting.bytes(), update, before)
      == outcome_of_all(layout.shape, updates, done + 1, before)
    waiting.fold_in(update) catch _ { return none }
  }

  var record = copy before
  layout.apply(waiting.bytes(), edit record) catch _ { return none }
  record
}

spec fn outcome_of_all(shape: Shape, updates: [List<u8>], count: Int, record: [u8]) -> [u8]? {
  if not (0 < count <= updates.size) { return record }
  outcome(shape, updates[count - 1], try outcome_of_all(shape, updates, count - 1, record))
}

proof fn a_rejection_is_final(shape: Shape, updates: [List<u8>], from: Int, to: Int, record: [u8]) {
  require 0 <= from <= to <= updates.size
  decreases to
  claim if outcome_of_all(shape, updates, from, record) is none {
    outcome_of_all(shape, updates, to, record) is none
  }

  if from < to { a_rejection_is_final(shape, updates, from, to - 1, record) }
}

// Folding in an update leaves the same bytes as folding in its bytes, with the same refusal if any.
pub fn an_update_folds_as_its_bytes(waiting: Update, later: Update) -> Bool {
  proved require identical(later.shape, waiting.shape)
  claim result
  claim never panics

  var ours = copy waiting, theirs = copy waiting
  var our_refusal: Rejected? = none, their_refusal: Rejected? = none
  ours.fold_in_update(later) catch reason { our_refusal = reason }
  theirs.fold_in(later.bytes()) catch reason { their_refusal = reason }
  ours.bytes() == theirs.bytes() and our_refusal == their_refusal
}

// After a switch, the record is in that member and its fields are 0, whatever was waiting before.
pub fn a_switch_discards(
  layout: Layout,
  waiting: Update,
  member: Member,
  field: NumberField,
  edit record: List<u8>,
) -> Bool {
  require member.belongs_to(layout.shape),
    field.belongs_to(layout.shape),
    layout.shape.slots[field.slot].parent == member.slot
  proved require identical(waiting.shape, layout.shape)
  claim result

  var update = copy waiting
  update.switch_to(member) catch _ { return true }
  layout.apply(update.bytes(), edit record) catch _ { return true }
  proof switch_is_read_back(
    layout.shape,
    outcome(layout.shape, waiting.bytes(), old record) else [],
    member.slot,
    field.slot,
  )
  layout.get(record, field) == 0
}

// An update that switches a union leaves the same bytes there in every record that accepts it.
pub proof fn nothing_survives_a_switch(
  layout: Layout,
  update: List<u8>,
  member: Size,
  a: List<u8>,
  b: List<u8>,
) {
  spec shape = layout.shape

  require switches(shape, unpacked(shape, update), member)

  claim if outcome(shape, update, a) is some(ours) and outcome(shape, update, b) is some(theirs) {
    bytes_at(shape.slots[member], ours) == bytes_at(shape.slots[member], theirs)
  }

  if outcome(shape, update, a) is not none and outcome(shape, update, b) is not none {
    former_contents_are_gone(shape, unpacked(shape, update), member, a, b)
  }
}

// A value that's set is read back if its field is in use. If it isn't, the update is rejected as
// being for the wrong member, and no byte changes.
pub fn a_set_needs_its_member(
  layout: Layout,
  field: NumberField,
  value: i128,
  edit record: List<u8>,
) -> Bool {
  require field.belongs_to(layout.shape),
    field.number.holds(value),
    record.size == layout.record_size()
  claim result

  before = copy record
  was_in_use = layout.get(record, field) is not none
  var update = Update.new(layout)
  update.set(field, value) catch _ { return not was_in_use }
  layout.apply(update.bytes(), edit record) catch reason {
    return not was_in_use and reason is :wrong_member and record == before
  }

  proof field_is_read_back(layout.shape, before, field.slot, Change {
    code: mask.set,
    value: bytes_of(u64.wrap(value), field.number.size),
  })

  proof numbers.value_reads_back(field.number, value)
  was_in_use and layout.get(record, field) == value
}

// An addition gives the exact sum, if that's in the field's range.
pub fn an_addition_adds(
  layout: Layout,
  field: NumberField,
  amount: i128,
  edit record: List<u8>,
) -> Bool {
  require field.belongs_to(layout.shape),
    record.size == layout.record_size(),
    -field.number.span() < amount < field.number.span()
  claim result

  spec before = record
  value = layout.get(record, field) else return true
  if not field.number.holds(value + amount) { return true }
  var update = Update.new(layout)
  update.add(field, amount) catch _ { return false }
  layout.apply(update.bytes(), edit record) catch _ { return false }
  proof field_is_read_back(layout.shape, before, field.slot, Change {
    code: mask.add,
    value: bytes_of(u64.wrap(amount), field.number.size),
  })

  proof numbers.sum_reads_back(
    field.number,
    bytes_at(layout.shape.slots[field.slot], before),
    amount,
  )
  layout.get(record, field) == value + amount
}

// An update for the wrong member is still rejected after a switch has discarded its change.
pub fn a_discarded_change_still_needs_its_member(
  layout: Layout,
  field: NumberField,
  other: Member,
  edit record: List<u8>,
) -> Bool {
  require field.belongs_to(layout.shape),
    other.belongs_to(layout.shape),
    record.size == layout.record_size()
  claim result

  if layout.get(record, field) is not none { return true }
  var update = Update.new(layout)
  update.clear(field) catch _ { return true }
  update.switch_to(other) catch _ { return true }
  layout.apply(update.bytes(), edit record) catch reason { return reason is :wrong_member }
  false
}

// Applying an update that says it has no change never alters a record.
pub fn no_change_alters_nothing(layout: Layout, update: Update, edit record: List<u8>) -> Bool {
  proved require identical(update.shape, layout.shape)
  claim result

  if update.has_change() { return true }
  before = copy record
  layout.apply(update.bytes(), edit record) catch _ {}
  record == before
}

// An undo is always accepted by the record that it was made for, and puts back every byte.
pub fn an_undo_restores(layout: Layout, update: [u8], edit record: List<u8>) -> Bool {
  claim result

  before = copy record
  var undo = Update.new(layout)
  layout.apply_with_undo(update, edit record, edit undo) catch _ { return record == before }
  layout.apply(undo.bytes(), edit record) catch _ { return false }
  record == before
}

// The claims' word for a field's number means what std does by little-endian.
pub proof fn numbers_are_little_endian(bytes: List<u8>) {
  require bytes.size <= 8
  claim number_of(bytes) == little_endian(bytes)
}

// What the claims call a picture leaves no byte open.
pub proof fn a_record_has_one_picture(view: View, record: List<u8>, a: List<u8>, b: List<u8>) {
  require is_picture(view.projection, record, a), is_picture(view.projection, record, b)
  claim a == b

  pictures_are_equal(view.projection, record, a, b)
}

// Two subscribers start from a snapshot, and end up with the picture of the service's record. One
// applies each narrowed update. For the other, those with a change are folded into the snapshot.
pub fn subscribers_hold_the_picture(
  whole: Layout,
  view: View,
  updates: [List<u8>],
  edit record: List<u8>,
  start: List<u8>,
) -> ProofOnly<Bool> {
  require start.size == view.layout().record_size()
  proved require identical(view.projection.whole, whole.shape), has_picture(view.projection, record)
  claim result

  shown = view.layout()
  var waiting = Update.new(shown), narrowed = Update.new(shown)
  var prompt = copy start, slow = copy start
  view.snapshot(record, edit waiting) catch _ { return proof_only(false) }
  shown.apply(waiting.bytes(), edit prompt) catch _ { return proof_only(false) }
  for update in updates {
    invariant identical(waiting.shape, shown.shape), identical(narrowed.shape, shown.shape)
    invariant is_picture(view.projection, record, prompt)
    invariant outcome(shown.shape, waiting.bytes(), start) == some(prompt)

    spec seen = prompt
    whole.apply(update, edit record) catch _ { continue }
    has_change = view.narrow(update, edit narrowed) catch _ { return proof_only(false) }
    shown.apply(narrowed.bytes(), edit prompt) catch _ { return proof_only(false) }
    prove outcome_of_both(shown.shape, waiting.bytes(), narrowed.bytes(), start) == some(prompt)
    if has_change {
      waiting.fold_in(narrowed.bytes()) catch _ { return proof_only(false) }
    } else {
      proof no_changes_between(
        shown.shape,
        unpacked(shown.shape, narrowed.bytes()),
        seen,
        0,
        shown.shape.slots.size,
      )
    }
  }

  shown.apply(waiting.bytes(), edit slow) catch _ { return proof_only(false) }
  proof_only(is_picture(view.projection, record, prompt) and slow == prompt)
}

// Updates that only differ in hidden parts are narrowed to the same bytes.
pub fn narrowing_hides(view: View, a: [u8], b: [u8]) -> Bool {
  spec whole = view.projection.whole
  proved require kept(view.projection, unpacked(whole, a))
    == kept(view.projection, unpacked(whole, b))
  claim result

  var ours = Update.new(view.layout()), theirs = Update.new(view.layout())
  has_change = view.narrow(a, edit ours) catch _ { return true }
  has_other_change = view.narrow(b, edit theirs) catch _ { return true }
  proof packing_is_unique(view.projection.shown, ours.bytes(), theirs.bytes())
  ours.bytes() == theirs.bytes() and has_change == has_other_change
}

// Records with the same picture give the same snapshot.
pub fn a_snapshot_hides(view: View, a: [u8], b: [u8], picture: ProofOnly<List<u8>>) -> Bool {
  proved require is_picture(view.projection, a, picture), is_picture(view.projection, b, picture)
  claim result

  var ours = Update.new(view.layout()), theirs = Update.new(view.layout())
  view.snapshot(a, edit ours) catch _ { return false }
  view.snapshot(b, edit theirs) catch _ { return false }
  proof snapshots_are_equal(view.projection, a, b, picture)
  proof packing_is_unique(view.projection.shown, ours.bytes(), theirs.bytes())
  ours.bytes() == theirs.bytes()
}
