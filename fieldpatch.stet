// Applies, combines and reverses small field-level updates to fixed records that may hold unions.

pub module

must only panic explicitly

import ./core/apply
import ./core/check
import ./core/choice { shown_parts }
import ./core/mask
import ./core/meaning {
  Change, adds_to, adds_zero, bytes_at, has_change, has_picture, is_changed, is_picture,
  is_replaced, is_well_formed, keeps_up, kept, outcome, outcome_in, outcome_of_both, outcome_with,
  requires, unpacked,
}
import ./core/numbers { bytes_of, number_of }
import ./core/packed { Packed }
import ./core/projection { Projection }
import ./core/proofs/effects { is_written, only_used_slots_are_written }
import ./core/proofs/packing { every_record_is_kept, update_fits, well_formed_is_update }
import ./core/proofs/pictures { narrowing_keeps_up, snapshot_is_exact }
import ./core/proofs/snapshots { snapshot_of }
import ./core/proofs/switching { is_same_change }
import ./core/proofs/undoing { undo_is_accepted, undo_is_exact }
import ./core/shape { Shape, slot_has_tables }
import ./core/undo { loses_a_tag }
import ./core/view { check_record }

pub type Number = numbers.Number
pub type Width = numbers.Width
pub type Part = shape.Part
pub type BadLayout = shape.BadLayout
pub type Rejected = check.Rejected
pub type BadRecord = view.BadRecord

// Describes one kind of record. A copy shares the original's tables.
pub type Layout { internal readonly shape: Frozen<Shape> }

// Each of these names one thing in a layout, so that its path is only looked up once. Passing one
// to a different layout panics.
pub type NumberField {
  layout_id: u64,
  internal readonly slot: Size,
  internal readonly number: Number,
}

pub type BytesField { layout_id: u64, slot: Size }
pub type Member { layout_id: u64, internal readonly slot: Size }

// Two layouts' ids could be the same by chance, so these look at the slot too.
internal inline fn NumberField.belongs_to(self, shape: Shape) -> Bool {
  @layout_id == shape.id
    and shape.slots.get(@slot) is some(slot)
    and slot.kind is :number(number)
    and number == @number
}

inline fn BytesField.belongs_to(self, shape: Shape) -> Bool {
  @layout_id == shape.id and shape.slots.get(@slot) is some(slot) and slot.kind is :bytes
}

internal inline fn Member.belongs_to(self, shape: Shape) -> Bool {
  @layout_id == shape.id and shape.slots.get(@slot) is some(slot) and slot.is_member()
}

// The layout has nothing at this path, or has another kind of thing there.
pub data NotFound { path: Text }

NotFound is Shown {
  fn text(self) -> Text { "the layout has nothing of that kind at {@path}" }
}

// A number is out of its field's range, or some bytes aren't their field's size.
pub data DoesNotFit {}

DoesNotFit is Shown {
  fn text(self) -> Text { "the value doesn't fit its field" }
}

pub fn Layout.new(parts: [Part]) -> Layout fails BadLayout {
  Layout { shape: Frozen.of(Shape.new(parts)) }
}

// Updates don't say which layout they're for, so send this once a connection, and have the other
// end compare it with its own. It depends only on the layout's description.
pub fn Layout.id(self) -> [u8; 8] { @shape.id.le_bytes() }

pub fn Layout.record_size(self) -> Size { @shape.record_size }

// Returns a record of zeros, in which each union is in its first member.
pub fn Layout.new_record(self) -> List<u8> { List.filled(@shape.record_size, u8(0)) }

// A path has a dot after each union and member, as in "phase.playing.clock".
pub fn Layout.number_field(self, path: Str) -> NumberField fails NotFound {
  slot = @slot_at(path)
  :number(number) = @shape.slots[slot].kind else fail NotFound { path }
  NumberField { layout_id: @shape.id, slot, number }
}

pub fn Layout.bytes_field(self, path: Str) -> BytesField fails NotFound {
  slot = @slot_at(path)
  if @shape.slots[slot].kind is not :bytes { fail NotFound { path } }
  BytesField { layout_id: @shape.id, slot }
}

pub fn Layout.member(self, path: Str) -> Member fails NotFound {
  slot = @slot_at(path)
  if @shape.slots[slot].kind is not :member(_, _) { fail NotFound { path } }
  Member { layout_id: @shape.id, slot }
}

fn Layout.slot_at(self, path: Str) -> Size fails NotFound {
  claim if succeeds { result < @shape.slots.size }

  @shape.slot_by_path.get(path) else fail NotFound { path }
}

// Returns none if the field belongs to a member that the record isn't in.
pub fn Layout.get(self, record: [u8], field: NumberField) -> i128? {
  require field.belongs_to(@shape), record.size == @shape.record_size
  claim result
    == if @is_using(record, field.slot) {
      some(field.number.value_of(number_of(bytes_at(@shape.slots[field.slot], record))))
    } else {
      none
    }

  claim never panics
  claim terminates

  proof slot_has_tables(@shape, field.slot)
  slot = @shape.slots[field.slot]
  if not @shape.is_in(record, slot.parent) { return none }
  field.number.value_of(numbers.load(record, slot.offset, field.number.size))
}

// Returns none if the field belongs to a member that the record isn't in.
pub fn Layout.get_bytes(self, record: [u8], field: BytesField) -> [u8]? {
  from record
  require field.belongs_to(@shape), record.size == @shape.record_size
  claim result
    == if @is_using(record, field.slot) {
      some(bytes_at(@shape.slots[field.slot], record))
    } else {
      none
    }

  claim never panics
  claim terminates

  slot = @shape.slots[field.slot]
  if not @shape.is_in(record, slot.parent) { return none }
  record[slot.offset..slot.offset + slot.size]
}

pub fn Layout.is_in(self, record: [u8], member: Member) -> Bool {
  require member.belongs_to(@shape), record.size == @shape.record_size
  claim result == meaning.is_in(@shape, record, member.slot)
  claim never panics
  claim terminates

  @shape.is_in(record, member.slot)
}

// Whether the record is in each member around this slot.
spec fn Layout.is_using(self, record: [u8], index: Size) -> Bool {
  index < @shape.slots.size and meaning.is_in(@shape, record, @shape.slots[index].parent)
}

// Applies a packed update in place. The update may be any bytes at all, as from the network.
pub fn Layout.apply(self, update: [u8], edit record: [u8]) fails Rejected {
  spec is_for_a_record = is_well_formed(@shape, update) and (old record).size == @shape.record_size
  claim outcome(@shape, update, old record) == if succeeds { some(record) } else { none }

  // It never writes into a member that isn't in use.
  claim every byte in 0..record.size {
    record[byte] == (old record)[byte] or is_written(@shape, unpacked(@shape, update), record, byte)
  } by {
    if succeeds {
      only_used_slots_are_written(@shape, unpacked(@shape, update), old record)
    }
  }

  claim if fails { (fails :wrong_member) == is_for_a_record }

  claim if fails { record == old record }
  claim never allocates
  claim never panics
  claim terminates

  check.applies(@shape, update, record)
  apply.write(@shape, update, edit record)
}

// Applies an update, and replaces `undo` with the update that restores every byte of the record. An
// addition is undone by the opposite addition, so that keeps any others that were made since.
pub fn Layout.apply_with_undo(self, update: [u8], edit record: [u8], edit undo: Update)
    fails Rejected {
  require undo.belongs_to(@shape)
  spec changes = unpacked(@shape, update)
  spec applied = outcome(@shape, update, old record)
  spec is_for_a_record = is_well_formed(@shape, update) and (old record).size == @shape.record_size
  claim succeeds == (applied is not none and not meaning.loses_a_tag(@shape, changes, old record))
  claim if succeeds {
    applied == some(record) and outcome(@shape, undo.bytes(), record) == some(old record)
  }

  // The undo requires just the members that the update names and leaves the record in.
  claim if succeeds {
    every i in 0..@shape.slots.size {
      requires(@shape, unpacked(@shape, undo.bytes()), i)
        == (changes[i].code != 0 and meaning.is_in(@shape, record, i))
    }
  }

  claim if succeeds { identical(undo.shape, @shape) }
  claim if fails {
    (fails :wrong_member) == (is_for_a_record and applied is none)
  }

  claim if fails { (fails :unknown_tag) == (applied is not none) }
  claim if fails { record == old record and identical(undo, old undo) }
  claim never allocates
  claim never panics
  claim terminates

  check.applies(@shape, update, record)
  if loses_a_tag(@shape, update, record) { fail :unknown_tag }
  proof well_formed_is_update(@shape, update)
  proof undo_is_accepted(@shape, changes, record)
  proof undo_is_exact(@shape, changes, record)

  // The two shapes are alike unless their ids collide, and this makes it certain.
  undo.shape = @shape
  undo.packed.replace_with_undo(@shape, update, record)
  apply.write(@shape, update, edit record)
}

// An update that more can be folded into. It's always packed and ready to send, and it starts with
// room for a mask and a whole record's values, so it never allocates again.
pub type Update { internal readonly shape: Frozen<Shape>, packed: Packed }
  claim @packed.is_valid_for(@shape)
  claim every method { identical(@shape, old @shape) }

// Returns an update that does nothing.
pub fn Update.new(layout: Layout) -> Update {
  claim identical(result.shape, layout.shape), result.does_nothing(), not result.has_change()

  proof every_record_is_kept(layout.shape)

  Update { shape: layout.shape, packed: Packed.new(layout.shape) }
}

// Whether this update has that shape's id, so that it may be replaced with one of that shape, or
// folded into one.
inline fn Update.belongs_to(self, shape: Shape) -> Bool {
  @shape.id == shape.id and @packed.has_room_for(shape)
}

pub fn Update.bytes(self) -> [u8] {
  claim result == @packed.bytes(), is_well_formed(@shape, result)

  // However much has been folded in, it's no larger than a mask and a record.
  claim result.size <= mask.size_for(@shape.slots.size) + @shape.record_size by {
    update_fits(@shape, @packed.changes(@shape))
  }

  claim never panics

  @packed.bytes()
}

// Whether there's a set, a clear, an addition or a switch. If not, there's no need to send this.
pub fn Update.has_change(self) -> Bool {
  claim result == has_change(@shape, @changes())
  claim never allocates
  claim never panics
  claim terminates

  @packed.has_change(@shape)
}

spec fn Update.changes(self) -> [Change] { unpacked(@shape, @bytes()) }

spec fn Update.does_nothing(self) -> Bool {
  every record: List<u8> {
    record.size != @shape.record_size or outcome(@shape, @bytes(), record) == some(record)
  }
}

// Makes this an update that does nothing, as after it has been sent.
pub fn Update.reset(edit self) {
  claim @does_nothing(), not @has_change()
  claim never allocates
  claim never panics

  proof every_record_is_kept(@shape)
  @packed.reset(@shape)
}

// Gives this update the effect of itself and then the later one, which may be any bytes at all. It
// fails with :wrong_member if no record could accept them both. Additions that come to zero are
// dropped, as they are by `add`.
pub fn Update.fold_in(edit self, later: [u8]) fails Rejected {
  claim every record: List<u8> {
    outcome_of_both(@shape, (old self).bytes(), later, record) == @outcome_if(succeeds, record)
  }

  // In a union that the later update switches, only its own changes are left, less any additions of
  // zero.
  claim if succeeds {
    every i in 0..@shape.slots.size {
      if is_replaced(@shape, unpacked(@shape, later), i) {
        is_same_change(@shape, @changes(), unpacked(@shape, later), i)
      }
    }
  }

  claim if succeeds {
    every i in 0..@shape.slots.size {
      if adds_to(@shape, unpacked(@shape, later), i) { not adds_zero(@changes()[i]) }
    }
  }

  claim if fails { (fails :wrong_member) == is_well_formed(@shape, later) }
  claim if fails { identical(self, old self) }
  claim never allocates
  claim never panics
  claim terminates

  @packed.fold_in(@shape, later)
}

// Does just what `fold_in` does with the later update's bytes, but panics first if that update is
// of another layout. Bytes can't be checked for that, so use this wherever you hold the update.
pub fn Update.fold_in_update(edit self, later: Update) fails Rejected {
  require later.belongs_to(@shape)

  // No update gets into one of another layout, where its values would pass for other fields'.
  claim later.shape.id == @shape.id

  claim never allocates
  claim never panics
  claim terminates

  @fold_in(later.bytes())
}

// A call that's refused stands for an update that every record rejects.
spec fn Update.outcome_if(self, succeeded: Bool, record: [u8]) -> [u8]? {
  if succeeded { outcome(@shape, @bytes(), record) } else { none }
}

// Whether this update does to every record what the earlier one and then this change would.
spec fn Update.adds_change(
  self,
  earlier: Update,
  index: Size,
  change: Change,
  succeeded: Bool,
) -> Bool {
  every record: List<u8> {
    outcome_with(@shape, earlier.bytes(), index, change, record) == @outcome_if(succeeded, record)
  }
}

// Each call below takes effect after what's in the update already, and makes the update require the
// members around what it changes. It fails with :wrong_member if the update has ruled one out.

pub fn Update.set(edit self, field: NumberField, value: i128) fails DoesNotFit | Rejected {
  require field.belongs_to(@shape)
  spec change = Change { code: mask.set, value: bytes_of(u64.wrap(value), field.number.size) }
  claim (fails DoesNotFit) == (not field.number.holds(value))
  claim fails DoesNotFit or @adds_change(old self, field.slot, change, succeeds)
  claim if fails {
    identical(self, old self) and (fails DoesNotFit or fails :wrong_member)
  }

  claim never allocates
  claim never panics
  claim terminates

  proof slot_has_tables(@shape, field.slot)
  proof numbers.first_bytes(u64.wrap(value), field.number.size)
  if not field.number.holds(value) { fail DoesNotFit {} }
  @packed.change(@shape, field.slot, mask.set, u64.wrap(value).le_bytes())
}

// The amount may be negative, and the sum wraps at the field's width. An amount that would wrap
// whatever the field held doesn't fit. If the update's additions to the field come to zero, they're
// dropped, though it still requires the members around the field.
pub fn Update.add(edit self, field: NumberField, amount: i128) fails DoesNotFit | Rejected {
  require field.belongs_to(@shape)
  spec change = Change { code: mask.add, value: bytes_of(u64.wrap(amount), field.number.size) }
  claim (fails DoesNotFit) == (max(amount, -amount) >= 1 << (8 * field.number.size))
  claim fails DoesNotFit or @adds_change(old self, field.slot, change, succeeds)
  claim if succeeds { not adds_zero(@changes()[field.slot]) }
  claim if fails {
    identical(self, old self) and (fails DoesNotFit or fails :wrong_member)
  }

  claim never allocates
  claim never panics
  claim terminates

  proof slot_has_tables(@shape, field.slot)
  proof numbers.first_bytes(u64.wrap(amount), field.number.size)
  if not (-field.number.span() < amount < field.number.span()) { fail DoesNotFit {} }
  @packed.change(@shape, field.slot, mask.add, u64.wrap(amount).le_bytes())
}

pub fn Update.clear(edit self, field: NumberField) fails Rejected {
  require field.belongs_to(@shape)
  claim @adds_change(old self, field.slot, Change { code: mask.clear, value: [] }, succeeds)
  claim if fails { identical(self, old self) and fails :wrong_member }
  claim never allocates
  claim never panics
  claim terminates

  @packed.change(@shape, field.slot, mask.clear, [])
}

pub fn Update.set_bytes(edit self, field: BytesField, value: [u8]) fails DoesNotFit | Rejected {
  require field.belongs_to(@shape)
  claim (fails DoesNotFit) == (value.size != @shape.slots[field.slot].size)
  claim fails DoesNotFit
    or @adds_change(old self, field.slot, Change { code: mask.set, value }, succeeds)
  claim if fails {
    identical(self, old self) and (fails DoesNotFit or fails :wrong_member)
  }

  claim never allocates
  claim never panics
  claim terminates

  if value.size != @shape.slots[field.slot].size { fail DoesNotFit {} }
  @packed.change(@shape, field.slot, mask.set, value)
}

pub fn Update.clear_bytes(edit self, field: BytesField) fails Rejected {
  require field.belongs_to(@shape)
  claim @adds_change(old self, field.slot, Change { code: mask.clear, value: [] }, succeeds)
  claim if fails { identical(self, old self) and fails :wrong_member }
  claim never allocates
  claim never panics
  claim terminates

  @packed.change(@shape, field.slot, mask.clear, [])
}

// Puts the union in this member with all of its bytes zero, whichever member it was in.
pub fn Update.switch_to(edit self, member: Member) fails Rejected {
  require member.belongs_to(@shape)
  claim @adds_change(old self, member.slot, Change { code: mask.switch, value: [] }, succeeds)

  // No other change to the union is left.
  claim if succeeds {
    every i in 0..@shape.slots.size {
      if @shape.spans(member.slot, i) { is_changed(@shape, @changes(), i) == (i == member.slot) }
    }
  }

  claim if fails { identical(self, old self) and fails :wrong_member }
  claim never allocates
  claim never panics
  claim terminates

  @packed.change(@shape, member.slot, mask.switch, [])
}

// Changes nothing, but has the update rejected unless the record is in this member at this point.
pub fn Update.require_in(edit self, member: Member) fails Rejected {
  require member.belongs_to(@shape)
  claim every record: List<u8> {
    outcome_in(@shape, (old self).bytes(), member.slot, record) == @outcome_if(succeeds, record)
  }

  claim if fails { identical(self, old self) and fails :wrong_member }
  claim never allocates
  claim never panics
  claim terminates

  @packed.require_in(@shape, member.slot)
}

// The part of a record that one kind of subscriber is sent. A copy shares the original's tables.
pub type View { internal readonly projection: Frozen<Projection> }

// A field's path shows that field, a union's shows which member it's in, and a member's shows all
// that's inside it. Whatever is shown also shows each union around it. The only BadLayout is
// :too_large, if hiding parts leaves a member that much shorter than its union.
pub fn View.new(whole: Layout, paths: [Text]) -> View fails NotFound | BadLayout {
  claim if succeeds { identical(result.projection.whole, whole.shape) }

  if paths.first_where(path => not whole.shape.has_path(path)) is some(path) {
    fail NotFound { path }
  }

  shown = Layout.new(shown_parts(whole.shape, paths))
  View { projection: Frozen.of(Projection.new(whole.shape, shown.shape)) }
}

// Returns the layout of what's shown, which is all that a subscriber has to declare.
pub fn View.layout(self) -> Layout { Layout { shape: @projection.shown } }

// Replaces `narrowed` with what the view shows of an update of the whole layout, which may be any
// bytes at all. Returns whether any change is left. If not, there's no need to send it.
pub fn View.narrow(self, update: [u8], edit narrowed: Update) -> Bool fails Rejected {
  require narrowed.belongs_to(@projection.shown)
  spec changes = unpacked(@projection.whole, update)
  claim succeeds == is_well_formed(@projection.whole, update)
  claim if succeeds {
    identical(narrowed.shape, @projection.shown)
      and narrowed.changes() == kept(@projection, changes)
      and result == has_change(@projection.shown, narrowed.changes())
  }

  // Whenever a record accepts the update, its picture accepts the result, and stays its picture.
  claim every record: List<u8> { keeps_up(@projection, update, narrowed.bytes(), record) } by {
    if succeeds {
      narrowing_keeps_up(@projection, update, narrowed.bytes(), record)
    }
  }

  claim if fails {
    identical(narrowed, old narrowed) and (fails :bad_mask or fails :wrong_update_size)
  }

  claim never allocates
  claim never panics
  claim terminates

  // There's no record to judge the requirements by, so they're all rated alike.
  _ = check.well_formed(@projection.whole, update, _ => 0)

  // The two shapes are alike unless their ids collide, and this makes it certain.
  narrowed.shape = @projection.shown
  narrowed.packed.replace_with_narrowed(@projection, update)
}

// Replaces `snapshot` with an update that turns any record of the view's layout into the picture of
// this record of the whole layout. Later narrowed updates can be folded into it.
pub fn View.snapshot(self, record: [u8], edit snapshot: Update) fails BadRecord {
  require snapshot.belongs_to(@projection.shown)
  claim succeeds == has_picture(@projection, record)
  claim if succeeds {
    identical(snapshot.shape, @projection.shown)
      and snapshot.changes() == snapshot_of(@projection, record)
  }

  // Any record of the view's layout accepts it, and is left as the picture.
  claim every start: List<u8> {
    if succeeds and start.size == @projection.shown.record_size {
      outcome(@projection.shown, snapshot.bytes(), start) is some(seen)
        and is_picture(@projection, record, seen)
    }
  } by {
    snapshot_is_exact(@projection, record, start)
  }

  claim if fails {
    identical(snapshot, old snapshot)
      and (fails :wrong_record_size) == (record.size != @projection.whole.record_size)
  }

  claim never allocates
  claim never panics
  claim terminates

  check_record(@projection, record)

  // The two shapes are alike unless their ids collide, and this makes it certain.
  snapshot.shape = @projection.shown
  snapshot.packed.replace_with_snapshot(@projection, record)
}
