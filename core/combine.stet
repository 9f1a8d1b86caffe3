// Folds one packed update into another, in place.
//
// An update's requirements are about the record before it, and its changes are about the record
// after its switches. So a switch discards the earlier changes inside its union, but has to keep
// the earlier requirements, or the result would be accepted where its parts weren't.

import ./check { Rejected }
import ./mask { Code }
import ./numbers
import ./shape { Shape, Union, depth_bound, slot_has_tables, slot_is_placed }
import ./undo

// A well-formed update, at the start of a buffer that could hold any other.
pub type Packed { buffer: List<u8>, size: Size }

pub fn Packed.new(shape: Shape) -> Packed {
  Packed {
    buffer: List.filled(shape.max_update_size + undo.overrun, u8(0)),
    size: mask.size_for(shape.slots.size),
  }
}

pub fn Packed.bytes(self) -> [u8] { @buffer[..@size] }

pub fn Packed.reset(edit self, shape: Shape) {
  @size = mask.size_for(shape.slots.size)
  @buffer[..@size].fill(0)
}

pub fn Packed.replace_with_undo(edit self, shape: Shape, update: [u8], record: [u8]) {
  @size = undo.write(shape, update, record, edit @buffer)
}

pub fn Packed.fold_in(edit self, shape: Shape, later: [u8]) fails Rejected {
  // A requirement that's met already is rated 0, and one that can't be met is rated highest.
  needed = check.well_formed(shape, later, index => u8(@code_to_meet(shape, index) else 3))
  if needed == 3 { fail :wrong_member }

  // The later requirements are judged against the earlier switches, so they have to go in first.
  if needed != 0 { @merge_requirements(shape, later) }
  @merge_changes(shape, later)
}

// Adds one change, along with a requirement for each member around its slot.
pub fn Packed.change(edit self, shape: Shape, index: Size, code: Code, value: [u8]) fails Rejected {
  @require_in(shape, shape.slots[index].parent)
  at = mask.size_for(shape.slots.size) + shape.values_size(@buffer, 0, index)
  @merge_change(shape, index, code, at, value, 0)
}

// Makes sure that this update leaves a record in the member, and in each member around it.
pub fn Packed.require_in(edit self, shape: Shape, member: Size?) fails Rejected {
  if shape.any_around(member, index => @code_to_meet(shape, index) is none) { fail :wrong_member }

  var next = member
  while next is some(index) {
    @meet(shape, index)
    next = shape.slots[index].parent
  }
}

// Returns what to add to a member's code so that this update is sure to leave a record in that
// member. That's 0 if it's sure already, and none if it's sure to leave it in another.
inline fn Packed.code_to_meet(self, shape: Shape, index: Size) -> Code? {
  // These tests always pass, but the proof of check.well_formed can't see what its caller knows.
  member = try shape.slots.get(index)
  :member(tag, union) = member.kind else return none
  if @buffer.size < mask.size_for(shape.slots.size) { return none }

  proof slot_has_tables(shape, index)
  own = mask.code_at(@buffer, index)
  in_union = mask.merged_codes(@buffer, union.first, union.members_end)
  if mask.switches(in_union) {
    return if mask.switches(own) { 0 } else { none }
  }

  // An outer switch has zeroed this union's tag, so switching to its first member changes nothing.
  if @switches_around(shape, member.parent) {
    return if tag == 0 { mask.switch } else { none }
  }

  if mask.requires(in_union) {
    return if mask.requires(own) { 0 } else { none }
  }

  mask.requirement
}

// Whether this update switches to the member, or to one around it.
inline fn Packed.switches_around(self, shape: Shape, member: Size?) -> Bool {
  proved require shape.has_member(member), shape.slots.size <= 4 * @buffer.size

  var next = member
  while next is some(index) {
    invariant shape.has_member(next)
    decreases depth_bound(next)

    proof slot_is_placed(shape, index)
    if mask.switches(mask.code_at(@buffer, index)) { return true }
    next = shape.slots[index].parent
  }

  false
}

fn Packed.merge_requirements(edit self, shape: Shape, later: [u8]) {
  mask.each_code(later, shape.slots.size, (index, code) => {
    if shape.slots[index].kind is :member(_, _) and mask.requires(code) { @meet(shape, index) }
  })
}

inline fn Packed.meet(edit self, shape: Shape, member: Size) {
  added = @code_to_meet(shape, member) else panic("the caller found that it can be met")
  mask.add_to_code(edit @buffer, member, added)
}

simd fn Packed.merge_changes(edit self, shape: Shape, later: [u8]) {
  // The values of the slots from `reached` on begin at `word_at` in this update.
  var reached: Size = 0, word_at = mask.size_for(shape.slots.size)
  var later_at = word_at
  mask.each_busy_word(later, shape.slots.size, (word_index, codes) => {
    word = shape.words[word_index]
    first = word_index * mask.slots_per_word
    word_at += shape.values_size(@buffer, reached, first)
    reached = first
    mask.each_code_in(word_index, codes & ~word.members, (index, code) => {
      before =
        mask.word_at(@buffer, first, shape.slots.size) & ((u64(1) << (2 * (index - first))) - 1)
      @merge_change(shape, index, code, word_at + word.values_size(before), later, later_at)
      later_at += shape.slots[index].value_size(code)
    })
  })
}

// The slot's value belongs at `at` in this update. The later one, if any, is at `later_at`.
inline fn Packed.merge_change(
  edit self,
  shape: Shape,
  index: Size,
  code: Code,
  at: Size,
  later: [u8],
  later_at: Size,
) {
  slot = shape.slots[index]
  if slot.kind is :member(_, union) { return @merge_switch(shape, index, union, at) }

  earlier = mask.code_at(@buffer, index)
  kept = mask.surviving(earlier, code)
  merged = code | kept
  if merged != earlier {
    mask.put_code(edit @buffer, index, merged)
    @resize_value(at, slot.value_size(earlier), slot.value_size(merged))
  }

  if not mask.has_value(code) { return }
  if slot.width > 0 {
    added = numbers.load(later, later_at, slot.width)
    numbers.add(edit @buffer, at, slot.width, added, is_kept: mask.has_value(kept))
  } else {
    @buffer[at..at + slot.size].copy_from(later[later_at..later_at + slot.size])
  }
}

// The union's values begin at `at`, since its members come before its fields and have none.
fn Packed.merge_switch(edit self, shape: Shape, member: Size, union: Union, at: Size) {
  @resize_value(at, shape.values_size(@buffer, union.first, union.end), 0)
  for index in union.first..union.end {
    kept = if shape.slots[index].kind is :member(_, _) { mask.requirement } else { mask.nothing }
    mask.put_code(edit @buffer, index, mask.code_at(@buffer, index) & kept)
  }

  mask.add_to_code(edit @buffer, member, mask.switch)
}

inline fn Packed.resize_value(edit self, at: Size, old_size: Size, new_size: Size) {
  if old_size == new_size { return }
  @buffer.copy_items(at + old_size, at + new_size, @size - at - old_size)
  @size += new_size - old_size
}
