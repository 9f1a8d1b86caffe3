// Folds one packed update into another, in place.
//
// An update's requirements are about the record before it, and its changes are about the record
// after its switches. So a switch discards the earlier changes inside its union, but has to keep
// the earlier requirements, or the result would be accepted where its parts weren't. Additions that
// cancel out leave their requirements for the same reason.
//
// The private calls claim which list of changes they leave, and proofs/ shows what those lists do.

part proofs/combining

import ./check { Rejected }
import ./mask { Code, code_of }
import ./meaning {
  Change, is_valid, is_well_formed, outcome, outcome_in, outcome_of_both, outcome_with, requires,
  switches, unpacked, value_start,
}
import ./numbers
import ./projection { Projection }
import ./proofs/effects { reaches }
import ./proofs/folding {
  can_fold, changing_is_exact, folded, folding_is_exact, folding_is_valid, requiring_is_exact,
  is_ready, needs_of, next_change_fits, requirements_are_needs, with_changes,
}
import ./proofs/meeting {
  are_needs, around, around_are_needs, can_meet, is_around, meeting_all, met, needs_are_independent,
  to_meet, with_bits,
}
import ./proofs/merging {
  a_change_keeps_it_valid, has_sizes, is_change, is_update, merged_field, with_change,
}
import ./proofs/packing { has_mask, is_moved, mask_size, no_changes, packs, position, values_of }
import ./proofs/snapshots { snapshot_of }
import ./proofs/switching { is_same_change, only_the_later_changes_stay }
import ./proofs/undoing { is_undoable, undo_is_accepted, undo_of }
import ./proofs/values { value_is_at, word_has_values }
import ./shape { Shape, Slot, Union, depth_bound, has_shortcuts, slot_has_tables, slot_is_placed }
import ./undo
import ./view { write_narrowed, write_snapshot }
import ./walk { Walk, stops_at }

// A well-formed update, at the start of a buffer that could hold any other.
pub type Packed { buffer: List<u8>, size: Size }
  claim @size <= @buffer.size

pub spec fn Packed.changes(self, shape: Shape) -> [Change] { unpacked(shape, @bytes()) }

// Whether this is those changes, packed for that shape.
pub spec fn Packed.holds(self, shape: Shape, changes: [Change]) -> Bool {
  opaque

  claim if result {
    @changes(shape) == changes and is_well_formed(shape, @bytes()) == is_valid(shape, changes)
  } by {
    packing.unpacking_undoes_packing(shape, @buffer, @size, changes)
  }

  @has_room_for(shape) and packs(shape, @buffer, @size, changes)
}

pub spec fn Packed.is_for(self, shape: Shape) -> Bool {
  @holds(shape, @changes(shape)) and is_update(shape, @changes(shape))
}

pub fn Packed.new(shape: Shape) -> Packed {
  claim result.holds(shape, no_changes(shape)), result.is_for(shape)

  buffer = List.filled(shape.max_update_size + undo.overrun, u8(0))
  proof packing.zeros_pack_nothing(shape, buffer)
  Packed { buffer, size: mask.size_for(shape.slots.size) }
}

pub fn Packed.bytes(self) -> [u8] { @buffer[..@size] }

pub fn Packed.has_change(self, shape: Shape) -> Bool {
  proved require @is_for(shape)
  claim result == meaning.has_change(shape, @changes(shape))
  claim never panics
  claim terminates

  var walk = Walk.new()
  walk.next(:changes, shape, @bytes()) is not none
}

pub fn Packed.reset(edit self, shape: Shape) {
  proved require @is_for(shape)
  claim @holds(shape, no_changes(shape)), @is_for(shape)
  claim never panics

  @size = mask.size_for(shape.slots.size)
  @buffer[..@size].fill(0)
  proof packing.zeros_pack_nothing(shape, @buffer)
}

pub fn Packed.replace_with_undo(edit self, shape: Shape, update: [u8], record: [u8]) {
  spec changes = unpacked(shape, update)
  proved require is_well_formed(shape, update),
    is_undoable(shape, changes, record),
    @has_room_for(shape)
  claim @holds(shape, undo_of(shape, changes, record)), @is_for(shape)
  claim never panics
  claim terminates

  @size = undo.write(shape, update, record, edit @buffer)
  proof undo_is_accepted(shape, changes, record)
}

// Returns whether any change is left.
pub fn Packed.replace_with_narrowed(edit self, view: Projection, update: [u8]) -> Bool {
  spec narrowed = meaning.kept(view, unpacked(view.whole, update))
  proved require is_well_formed(view.whole, update), @has_room_for(view.shown)
  claim @holds(view.shown, narrowed), @is_for(view.shown)
  claim result == meaning.has_change(view.shown, narrowed)
  claim never panics
  claim terminates

  (size, has_change) = write_narrowed(view, update, edit @buffer)
  @size = size
  has_change
}

pub fn Packed.replace_with_snapshot(edit self, view: Projection, record: [u8]) {
  proved require record.size == view.whole.record_size, @has_room_for(view.shown)
  claim @holds(view.shown, snapshot_of(view, record)), @is_for(view.shown)
  claim never panics
  claim terminates

  @size = write_snapshot(view, record, edit @buffer)
}

pub inline fn Packed.has_room_for(self, shape: Shape) -> Bool {
  @buffer.size == shape.max_update_size + undo.overrun
}

pub fn Packed.fold_in(edit self, shape: Shape, later: [u8]) fails Rejected {
  spec ours = (old self).changes(shape)
  spec theirs = unpacked(shape, later)
  proved require @is_for(shape)
  claim succeeds == (is_well_formed(shape, later) and can_fold(shape, ours, theirs))
  claim if succeeds {
    @holds(shape, folded(shape, ours, theirs)) and @is_for(shape)
  }

  claim every record: List<u8> {
    outcome_of_both(shape, (old self).bytes(), later, record)
      == if succeeds { outcome(shape, @bytes(), record) } else { none }
  } by {
    if is_well_formed(shape, later) {
      packing.well_formed_is_update(shape, later)
      folding_is_exact(shape, ours, theirs, record)
    }
  }

  claim if succeeds {
    every i in 0..shape.slots.size {
      if meaning.is_replaced(shape, theirs, i) { is_same_change(shape, @changes(shape), theirs, i) }
    }
  }

  claim if succeeds {
    every i in 0..shape.slots.size {
      if meaning.adds_to(shape, theirs, i) { not meaning.adds_zero(@changes(shape)[i]) }
    }
  }

  claim if fails {
    identical(self, old self) and (fails :wrong_member) == is_well_formed(shape, later)
  }

  claim never panics
  claim terminates

  // A requirement that's met already is rated 0, and one that can't be met is rated highest.
  needed = check.well_formed(shape, later, index => u8(@code_to_meet(shape, index) else 3))
  prove every i in 0..shape.slots.size {
    if requires(shape, theirs, i) {
      @code_to_meet(shape, i) == to_meet(shape, ours, i) and to_meet(shape, ours, i) != 3
    }
  }

  if needed == 3 { fail :wrong_member }
  proof folding_is_valid(shape, ours, theirs)

  // The later requirements are judged against the earlier switches, so they have to go in first.
  if needed != 0 { @merge_requirements(shape, later) }
  proof if needed == 0 {
    prove met(shape, ours, needs_of(shape, theirs), 0, shape.slots.size) == ours
  }

  proof only_the_later_changes_stay(shape, @changes(shape), theirs)
  proof folding.no_zero_is_added(shape, @changes(shape), theirs, shape.slots.size)
  @merge_changes(shape, later)
}

// Adds one change, along with a requirement for each member around its slot. Any bytes after the
// change's value are ignored.
pub fn Packed.change(edit self, shape: Shape, index: Size, code: Code, value: [u8]) fails Rejected {
  spec ours = (old self).changes(shape)
  spec needs = around(shape, shape.slots[index].parent)
  spec change = Change { code, value: value[..shape.slots[index].value_size(code)] }
  proved require @is_for(shape),
    index < shape.slots.size,
    shape.slots[index].value_size(code) <= value.size
  proved require is_change(shape.slots[index], change)
  claim if succeeds {
    @holds(shape, with_change(shape, met(shape, ours, needs, 0, shape.slots.size), index, change))
      and @is_for(shape)
  }

  claim every record: List<u8> {
    outcome_with(shape, (old self).bytes(), index, change, record)
      == if succeeds { outcome(shape, @bytes(), record) } else { none }
  } by {
    changing_is_exact(shape, ours, index, change, record)
  }

  claim if fails { identical(self, old self) and fails :wrong_member }
  claim never panics
  claim terminates

  @require_in(shape, shape.slots[index].parent)
  proof a_change_keeps_it_valid(shape, @changes(shape), index, change)
  proof packing.positions_match(shape, @buffer, @changes(shape), index)
  at = mask.size_for(shape.slots.size) + shape.values_size(@buffer, 0, index)
  @merge_change(shape, index, code, at, value, 0)
}

// Makes sure that this update leaves a record in the member, and in each member around it.
pub fn Packed.require_in(edit self, shape: Shape, member: Size?) fails Rejected {
  spec ours = (old self).changes(shape)
  spec needs = around(shape, member)
  spec count = shape.slots.size
  proved require @is_for(shape), shape.has_member(member)
  claim succeeds == can_meet(shape, ours, needs, count)
  claim if succeeds {
    @holds(shape, met(shape, ours, needs, 0, count))
      and @is_for(shape)
      and meaning.ends_in(shape, @changes(shape), member)
  }

  claim every record: List<u8> {
    outcome_in(shape, (old self).bytes(), member, record)
      == if succeeds { outcome(shape, @bytes(), record) } else { none }
  } by {
    requiring_is_exact(shape, ours, member, record)
  }

  claim if fails { identical(self, old self) and fails :wrong_member }
  claim never panics
  claim terminates

  if not @can_meet_around(shape, member) { fail :wrong_member }
  proof around_are_needs(shape, member)
  proof meeting_all(shape, ours, needs, count, [])

  var next = member
  while next is some(index) {
    // The members are met from the inside out, so the mask isn't valid again until the loop ends.
    invariant shape.has_member(next), is_rest_of(shape, needs, next)
    invariant @holds(shape, met(shape, ours, needs, depth_bound(next), count))
    decreases depth_bound(next)

    proof meeting_outward(shape, ours, needs, index)
    @meet(shape, index)
    next = shape.slots[index].parent
  }
}

// Whether this update could leave a record in the member, and in each member around it.
inline fn Packed.can_meet_around(self, shape: Shape, member: Size?) -> Bool {
  spec needs = around(shape, member)
  proved require @is_for(shape), shape.has_member(member)
  claim result == can_meet(shape, @changes(shape), needs, shape.slots.size)
  claim never panics
  claim terminates

  var next = member
  while next is some(index) {
    invariant shape.has_member(next), is_rest_of(shape, needs, next)
    invariant every i in depth_bound(next)..shape.slots.size {
      not needs[i] or to_meet(shape, @changes(shape), i) is not none
    }

    decreases depth_bound(next)

    proof stepping_outward(shape, needs, index)
    if @code_to_meet(shape, index) is none { return false }
    next = shape.slots[index].parent
  }

  true
}

// Returns what to add to a member's code so that this update is sure to leave a record in that
// member. That's 0 if it's sure already, and none if it's sure to leave it in another.
inline fn Packed.code_to_meet(self, shape: Shape, index: Size) -> Code? {
  claim if @holds(shape, @changes(shape)) and shape.has_member(index) {
    result == to_meet(shape, @changes(shape), index)
  }

  claim never panics
  claim terminates

  // These tests always pass, but the proof of check.well_formed can't see what its caller knows.
  member = try shape.slots.get(index)
  :member(tag, union) = member.kind else return none
  if @buffer.size < mask.size_for(shape.slots.size) { return none }

  proof slot_has_tables(shape, index)
  proof if @holds(shape, @changes(shape)) {
    packing.union_has_codes(shape, @buffer, @changes(shape), index, union)
  }

  own = mask.code_at(@buffer, index)
  in_union = mask.merged_codes(@buffer, union.first, union.members_end)
  if mask.switches(in_union) {
    return if mask.switches(own) { 0 } else { none }
  }

  // An outer switch has zeroed this union's tag, so switching to its first member changes nothing.
  if @switches_to_or_around(shape, member.parent) {
    return if tag == 0 { mask.switch } else { none }
  }

  if mask.requires(in_union) {
    return if mask.requires(own) { 0 } else { none }
  }

  mask.requirement
}

// Whether this update switches to the member, or to one around it.
inline fn Packed.switches_to_or_around(self, shape: Shape, member: Size?) -> Bool {
  spec ours = @changes(shape)
  proved require shape.has_member(member), shape.slots.size <= 4 * @buffer.size
  claim if has_mask(shape, @buffer, ours) { result == meeting.switches_around(shape, ours, member) }
  claim never panics
  claim terminates

  var next = member
  while next is some(index) {
    invariant shape.has_member(next)
    invariant if has_mask(shape, @buffer, ours) {
      meeting.switches_around(shape, ours, next) == meeting.switches_around(shape, ours, member)
    }

    decreases depth_bound(next)

    proof slot_is_placed(shape, index)
    if mask.switches(mask.code_at(@buffer, index)) { return true }
    next = shape.slots[index].parent
  }

  false
}

fn Packed.merge_requirements(edit self, shape: Shape, later: [u8]) {
  spec ours = (old self).changes(shape)
  spec needs = needs_of(shape, unpacked(shape, later))
  proved require @is_for(shape),
    is_well_formed(shape, later),
    can_meet(shape, ours, needs, shape.slots.size)
  claim @holds(shape, met(shape, ours, needs, 0, shape.slots.size))
  claim never panics
  claim terminates

  proof requirements_are_needs(shape, unpacked(shape, later))
  prove every i in 0..shape.slots.size { needs[i] == stops_at(:requirements, shape, later, i) }
  prove met(shape, ours, needs, 0, 0) == ours

  var walk = Walk.new()
  loop {
    invariant walk.is_in(:requirements, shape, later),
      @holds(shape, met(shape, ours, needs, 0, walk.done))
    decreases shape.slots.size - walk.done

    spec done = walk.done
    (index, _) = walk.next(:requirements, shape, later) else break
    proof meeting_onward(shape, ours, needs, done, index)
    @meet(shape, index)
  }

  prove met(shape, ours, needs, 0, walk.done) == met(shape, ours, needs, 0, shape.slots.size)
}

inline fn Packed.meet(edit self, shape: Shape, member: Size) {
  spec ours = (old self).changes(shape)
  proved require @holds(shape, ours),
    shape.has_member(member),
    to_meet(shape, ours, member) is not none
  claim @holds(shape, with_bits(ours, member, to_meet(shape, ours, member) else 0))
  claim never panics
  claim terminates

  added = @code_to_meet(shape, member) else never
  mask.add_to_code(edit @buffer, member, added)
  proof packing.member_is_recoded(shape, old @buffer, @buffer, @size, ours, member, added)
}

simd fn Packed.merge_changes(edit self, shape: Shape, later: [u8]) {
  spec ours = (old self).changes(shape)
  spec theirs = unpacked(shape, later)
  proved require @is_for(shape), is_well_formed(shape, later), is_ready(shape, ours, theirs)
  claim @holds(shape, with_changes(shape, ours, theirs, shape.slots.size))
  claim never panics
  claim terminates

  // The values of the slots from `reached` on begin at `word_at` in this update.
  var reached: Size = 0, word_at = mask.size_for(shape.slots.size)
  var later_at = word_at, walk = Walk.new()
  loop {
    spec merged = with_changes(shape, ours, theirs, walk.done)

    invariant walk.is_in(:changes, shape, later), @holds(shape, merged)
    invariant reached % 32 == 0, reached <= walk.done, word_at == position(shape, merged, reached)
    invariant later_at == value_start(shape, later, walk.done)
    decreases shape.slots.size - walk.done

    spec done = walk.done
    (index, code) = walk.next(:changes, shape, later) else break
    first = index / mask.slots_per_word * mask.slots_per_word
    proof skipping(shape, ours, later, done, index)
    proof next_change_fits(shape, ours, theirs, index)
    proof value_is_at(shape, later, index)
    proof earlier_values_stay(shape, @changes(shape), index, theirs[index], first)
    word_at += @values_size(shape, reached, first)
    reached = first
    @merge_change(shape, index, code, word_at + @values_size_in_word(shape, index), later, later_at)
    later_at += shape.slots[index].value_size(code)
  }

  proof skipping(shape, ours, later, walk.done, shape.slots.size)
}

// Returns how many bytes of values this update has for the slots from..to.
inline fn Packed.values_size(self, shape: Shape, from: Size, to: Size) -> Size {
  spec ours = @changes(shape)
  proved require @holds(shape, ours), from <= to <= shape.slots.size
  claim result == position(shape, ours, to) - position(shape, ours, from),
    position(shape, ours, to) <= @size
  claim never panics
  claim terminates

  proof packing.positions_match(shape, @buffer, ours, from)
  proof packing.values_are_at(shape, @buffer, @size, ours, from, to)
  shape.values_size(@buffer, from, to)
}

// The same, for the slots before this one in its word of the mask. That takes no loop.
inline fn Packed.values_size_in_word(self, shape: Shape, index: Size) -> Size {
  spec ours = @changes(shape)
  proved require @holds(shape, ours), index < shape.slots.size
  claim result == position(shape, ours, index) - position(shape, ours, index / 32 * 32),
    position(shape, ours, index) <= @size
  claim never panics

  word_index = index / mask.slots_per_word
  first = word_index * mask.slots_per_word
  before = mask.codes_before(mask.word_at(@buffer, first, shape.slots.size), index - first)
  proof packing.positions_match(shape, @buffer, ours, first)
  proof packing.values_are_at(shape, @buffer, @size, ours, first, index)
  proof word_has_values(shape, @buffer, word_index, before, first, index)
  shape.words[word_index].values_size(before)
}

// The slot's value belongs at `at` in this update. The later one, if any, is at `later_at`.
inline fn Packed.merge_change(
  edit self,
  shape: Shape,
  index: Size,
  code: Code,
  at: Size,
  later: [u8],
  later_at: Size,
) {
  spec ours = (old self).changes(shape)
  spec later_end = later_at + shape.slots[index].value_size(code)
  spec change = Change { code, value: later[later_at..later_end] }
  proved require @holds(shape, ours),
    is_update(shape, ours),
    reaches(shape, ours, index),
    at == position(shape, ours, index)
  proved require later_end <= later.size, is_change(shape.slots[index], change)
  claim @holds(shape, with_change(shape, ours, index, change))
  claim never panics
  claim terminates

  proof slot_has_tables(shape, index)
  proof a_change_keeps_it_valid(shape, ours, index, change)
  slot = shape.slots[index]
  if slot.kind is :member(_, union) {
    prove with_change(shape, ours, index, change) == with_change(shape, ours, index, a_switch())
    return @merge_switch(shape, index, union, at)
  }

  proof field_is_located(shape, @buffer, @size, ours, index, change)
  proof packing.update_fits(shape, with_change(shape, ours, index, change))
  earlier = mask.code_at(@buffer, index)
  kept = mask.surviving(earlier, code)
  is_canceled =
    (code | kept) == mask.add and cancels(slot, @buffer, at, mask.has_value(kept), later, later_at)
  merged = if is_canceled { mask.nothing } else { code | kept }
  prove merged == merged_field(ours[index], change).code
  if merged != earlier {
    mask.put_code(edit @buffer, index, merged)
    spec recoded = @buffer
    @resize_value(at, slot.value_size(earlier), slot.value_size(merged))
    proof packing.same_mask(shape, @buffer, recoded)
  }

  spec resized = @buffer
  prove is_resized(shape, old @buffer, old @size, ours, resized, index, merged)

  if mask.has_value(code) and not is_canceled {
    merge_value(slot, edit @buffer, at, mask.has_value(kept), later, later_at)
  }

  proof field_is_merged(shape, old @buffer, old @size, ours, resized, @buffer, index, change)
}

// Whether the later amount comes to zero with the one at `at`, or by itself if that isn't kept.
inline fn cancels(
  slot: Slot,
  buffer: [u8],
  at: Size,
  is_kept: Bool,
  later: [u8],
  later_at: Size,
) -> Bool {
  proved require has_shortcuts(slot), slot.kind is :number(_)
  proved require at + slot.size * Int(is_kept) <= buffer.size, later_at + slot.size <= later.size
  spec value = later[later_at..later_at + slot.size]
  claim result == numbers.is_zero(
    if is_kept { numbers.sum_of(buffer[at..at + slot.size], value) } else { value }
  )
  claim never panics

  earlier = numbers.load(buffer, at, slot.width * u8(is_kept))
  numbers.wraps_to_zero(earlier +% numbers.load(later, later_at, slot.width), slot.width)
}

// Adds the later value to the one at `at`, or else replaces that.
inline fn merge_value(
  slot: Slot,
  edit buffer: [u8],
  at: Size,
  is_kept: Bool,
  later: [u8],
  later_at: Size,
) {
  proved require has_shortcuts(slot),
    at + slot.size <= buffer.size,
    later_at + slot.size <= later.size
  proved require not is_kept or slot.kind is :number(_)
  spec value = later[later_at..later_at + slot.size]
  claim buffer == numbers.overwritten(
    old buffer,
    at,
    if is_kept { numbers.sum_of((old buffer)[at..at + slot.size], value) } else { value },
  )
  claim never panics

  if slot.width > 0 {
    added = numbers.load(later, later_at, slot.width)
    numbers.add(edit buffer, at, slot.width, added, is_kept)
  } else {
    buffer[at..at + slot.size].copy_from(later[later_at..later_at + slot.size])
  }
}

// The union's values begin at `at`, since its members come before its fields and have none.
fn Packed.merge_switch(edit self, shape: Shape, member: Size, union: Union, at: Size) {
  spec ours = (old self).changes(shape)
  spec merged = with_change(shape, ours, member, a_switch())
  proved require @holds(shape, ours), shape.has_member(member), at == position(shape, ours, member)
  proved require union.first == shape.first(member), union.end == shape.past(member)
  claim @holds(shape, merged)
  claim never panics
  claim terminates

  proof union_has_values(shape, @buffer, @size, ours, member)
  @resize_value(at, @values_size(shape, union.first, union.end), 0)
  spec moved = @buffer
  proof packing.same_mask(shape, moved, old @buffer)
  for index in union.first..union.end {
    invariant @buffer.size == moved.size,
      every i in mask_size(shape)..moved.size { @buffer[i] == moved[i] }
    invariant every k in 0..4 * mask_size(shape) {
      code_of(@buffer, k)
        == if union.first <= k < index {
          u64(requires(shape, ours, k))
        } else {
          meaning.code(ours, k)
        }
    }

    kept = if shape.slots[index].is_member() { mask.requirement } else { mask.nothing }
    mask.put_code(edit @buffer, index, mask.code_at(@buffer, index) & kept)
  }

  mask.add_to_code(edit @buffer, member, mask.switch)
  proof packing.values_are_replaced(
    shape,
    old @buffer,
    old @size,
    ours,
    @buffer,
    merged,
    union.first,
    union.end,
  )
}

inline fn Packed.resize_value(edit self, at: Size, old_size: Size, new_size: Size) {
  proved require at + old_size <= @size, @size + new_size - old_size <= @buffer.size
  claim @size == old @size + new_size - old_size, @buffer.size == old @buffer.size
  claim every i in 0..at + min(old_size, new_size) { @buffer[i] == (old @buffer)[i] }
  claim every i in at + new_size..@size { @buffer[i] == (old @buffer)[i + old_size - new_size] }
  claim never panics

  if old_size == new_size { return }
  @buffer.copy_items(at + old_size, at + new_size, @size - at - old_size)
  @size += new_size - old_size
}
