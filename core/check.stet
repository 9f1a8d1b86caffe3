// Decides whether some bytes are an update. Nothing acts on an update until it has passed here.

part proofs/checking

import ./mask { Code }
import ./meaning {
  Change, accepts, ends_in, is_allowed, is_replaced, is_valid, is_well_formed, requires, switches,
  unpacked, value_start,
}
import ./proofs/values { has_codes, no_values_between, word_has_values }
import ./shape { Shape, ranges_nest, slot_has_tables, slot_is_in_word, spans_by_parent }

pub type Rejected = wrong_member | bad_mask | wrong_update_size | wrong_record_size | unknown_tag

Rejected is Shown {
  fn text(self) -> Text {
    match self {
      :wrong_member => "the update is meant for another member of a union"
      :bad_mask => "the update's mask isn't possible in this layout"
      :wrong_update_size => "the update doesn't have the size that its mask calls for"
      :wrong_record_size => "the record doesn't have the layout's size"
      :unknown_tag => "a union's tag names no member, so a switch from it can't be undone"
    }
  }
}

// Fails unless the update is well formed. On the way, it has `judge` rate each member that the
// update requires, and it returns the highest rating.
pub inline fn well_formed(shape: Shape, update: [u8], judge: fn(Size) -> u8) -> u8 fails Rejected {
  spec changes = unpacked(shape, update)
  claim fails == (not is_well_formed(shape, update))
  claim if fails { fails :bad_mask or fails :wrong_update_size }
  claim if succeeds { is_highest(shape, changes, shape.slots.size, judge, result) }
  claim never panics
  claim terminates

  slot_count = shape.slots.size
  var size = mask.size_for(slot_count)
  if update.size < size { fail :wrong_update_size }
  if mask.has_extra_codes(update, slot_count) { fail :bad_mask }

  var seen = Seen {}, word_index: Size = 0
  while word_index < shape.words.size {
    spec done = min(32 * word_index, slot_count)

    invariant seen.is_at(shape, changes, done),
      is_highest(shape, changes, done, judge, seen.highest)
    invariant size == value_start(shape, update, done)
    decreases shape.words.size - word_index

    spec from = 32 * word_index
    word_index = mask.next_busy_word(update, word_index, shape.words.size)
    proof skipping(shape, changes, seen, from, 32 * word_index)
    proof no_values_between(shape, update, from, 32 * word_index)
    codes = mask.word_at(update, word_index * mask.slots_per_word, slot_count)
    if not seen.allows_word(shape, update, word_index, codes, judge) { fail :bad_mask }
    proof word_has_values(
      shape,
      update,
      word_index,
      codes,
      32 * word_index,
      min(32 * word_index + 32, slot_count),
    )
    size += shape.words[word_index].values_size(codes)
    word_index += 1
  }

  if update.size != size { fail :wrong_update_size }
  seen.highest
}

// What a walk through a mask, in slot order, has seen of its unions.
data Seen {
  // Where the members end, in the last union to have a requirement, and the last to have a switch.
  required_until: Size = 0,
  switched_until: Size = 0,

  // The slots of the last switched union that isn't inside another.
  zeroed_from: Size = 0,
  zeroed_until: Size = 0,

  // The highest rating of a required member.
  highest: u8 = 0,
}

// Whether a word of the mask may have these codes, given those before it.
inline fn Seen.allows_word(
  edit self,
  shape: Shape,
  update: [u8],
  word_index: Size,
  codes: u64,
  judge: fn(Size) -> u8,
) -> Bool {
  spec changes = unpacked(shape, update)
  spec first = 32 * word_index
  spec end = min(first + 32, shape.slots.size)
  proved require word_index < shape.words.size, shape.slots.size <= 4 * update.size
  proved require has_codes(update, word_index, codes, first, shape.slots.size)
  proved require @is_at(shape, changes, first), is_highest(shape, changes, first, judge, @highest)
  claim if result {
    @is_at(shape, changes, end) and is_highest(shape, changes, end, judge, @highest)
  } else {
    not is_valid(shape, changes)
  }

  claim never panics
  claim terminates

  word = shape.words[word_index]
  additions = codes & ~(codes >> 1)
  proof additions_are_found(shape, update, word_index, codes)
  if additions & word.bytes_fields != 0 { return false }

  // Only slots in unions need a closer look, and one field speaks for its siblings.
  var left = mask.touched(codes) & word.in_unions
  proof unions_are_left(shape, update, word_index, codes)
  spec var done: Size = first
  while left != 0 {
    invariant first <= done <= end, is_left(shape, changes, first, done, left)
    invariant @is_at(shape, changes, done), is_highest(shape, changes, done, judge, @highest)
    decreases left

    k = mask.first_in(left)
    index = word_index * mask.slots_per_word + k
    proof first_is_next(shape, changes, first, done, left, k)
    proof skipping(shape, changes, self, done, index)
    slot = shape.slots[index]
    code = mask.code_in(codes, k)
    if not @allows(shape, update, index, code) { return false }
    if slot.is_member() and mask.requires(code) { @highest = max(@highest, judge(index)) }

    proof siblings_are_settled(shape, changes, first, done, left, k)
    left &= (left - 1) & ~slot.sibling_fields
    spec done = index + 1
  }

  proof none_is_left(shape, changes, first, done)
  true
}

// Whether a slot may have this code, given those before it.
inline fn Seen.allows(edit self, shape: Shape, update: [u8], index: Size, code: Code) -> Bool {
  spec changes = unpacked(shape, update)
  proved require index < shape.slots.size <= 4 * update.size, code == changes[index].code, code != 0
  proved require not adds_to_bytes(shape, changes, index), @is_at(shape, changes, index)
  claim result == is_allowed(shape, changes, index)
  claim if result { @is_at(shape, changes, index + 1) }
  claim @highest == old @highest
  claim never panics

  proof slot_has_tables(shape, index)
  proof what_was_seen(shape, changes, self, index)
  slot = shape.slots[index]

  // Whether the record is sure to be in the slot's parent before the update, and after it.
  var was_in_parent = true, ends_in_parent = true
  if slot.parent is some(parent) {
    parent_code = mask.code_at(update, parent)
    was_in_parent = mask.requires(parent_code)
    ends_in_parent =
      mask.switches(parent_code) or (was_in_parent and not (@zeroed_from <= parent < @zeroed_until))
  }

  prove ends_in_parent == ends_in(shape, changes, slot.parent)
  prove was_in_parent
    == (slot.parent is none or (slot.parent is some(parent) and requires(shape, changes, parent)))
  :member(_, union) = slot.kind else return ends_in_parent

  if mask.requires(code) {
    if not was_in_parent or index < @required_until { return false }
    @required_until = union.members_end
  }

  if mask.switches(code) {
    if not ends_in_parent or index < @switched_until { return false }
    @switched_until = union.members_end
    if index >= @zeroed_until { (@zeroed_from, @zeroed_until) = (union.first, union.end) }
  }

  proof seeing(shape, changes, old self, self, index)
  true
}

// Fails unless the update is well formed, and the record is in each member that it requires.
pub fn applies(shape: Shape, update: [u8], record: [u8]) fails Rejected {
  spec is_update = is_well_formed(shape, update)
  claim succeeds == (is_update and accepts(shape, unpacked(shape, update), record))
  claim if fails {
    (fails :wrong_member) == (is_update and record.size == shape.record_size)
  }

  claim never panics
  claim terminates

  if record.size != shape.record_size { fail :wrong_record_size }
  is_wrong = well_formed(shape, update, index => u8(not shape.has_tag(record, index))) != 0
  if is_wrong { fail :wrong_member }
}
