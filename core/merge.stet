// Merges changes and their values into a packed update that's already sure of their members.

part of packed

simd fn Packed.merge_changes(edit self, shape: Shape, later: [u8]) {
  spec ours = (old self).changes(shape)
  spec theirs = unpacked(shape, later)
  proved require @is_valid_for(shape), is_well_formed(shape, later), is_ready(shape, ours, theirs)
  claim @holds(shape, with_changes(shape, ours, theirs, shape.slots.size))
  claim never panics
  claim terminates

  // The values of the slots from `reached` on begin at `word_at` in this update.
  var reached: Size = 0, word_at = mask.size_for(shape.slots.size)
  var later_at = word_at, walk = Walk.new()
  loop {
    spec merged = with_changes(shape, ours, theirs, walk.done)

    invariant walk.is_through(:changes, shape, later), @holds(shape, merged)
    invariant reached % 32 == 0, reached <= walk.done, word_at == position(shape, merged, reached)
    invariant later_at == value_start(shape, later, walk.done)
    decreases shape.slots.size - walk.done

    spec done = walk.done
    (index, code) = walk.next(:changes, shape, later) else break
    first = index / mask.slots_per_word * mask.slots_per_word
    proof skipping(shape, ours, later, done, index)
    proof next_change_fits(shape, ours, theirs, index)
    proof value_is_at(shape, later, index)
    proof earlier_values_stay(shape, @changes(shape), index, theirs[index], first)
    word_at += @values_size(shape, reached, first)
    reached = first
    @merge_change(shape, index, code, word_at + @values_size_in_word(shape, index), later, later_at)
    later_at += shape.slots[index].value_size(code)
  }

  proof skipping(shape, ours, later, walk.done, shape.slots.size)
}

// Returns how many bytes of values this update has for the slots from..to.
inline fn Packed.values_size(self, shape: Shape, from: Size, to: Size) -> Size {
  spec ours = @changes(shape)
  proved require @holds(shape, ours), from <= to <= shape.slots.size
  claim result == position(shape, ours, to) - position(shape, ours, from),
    position(shape, ours, to) <= @size
  claim never panics
  claim terminates

  proof packing.positions_match(shape, @buffer, ours, from)
  proof packing.values_are_at(shape, @buffer, @size, ours, from, to)
  shape.values_size(@buffer, from, to)
}

// The same, for the slots before this one in its word of the mask. That takes no loop.
inline fn Packed.values_size_in_word(self, shape: Shape, index: Size) -> Size {
  spec ours = @changes(shape)
  proved require @holds(shape, ours), index < shape.slots.size
  claim result == position(shape, ours, index) - position(shape, ours, index / 32 * 32),
    position(shape, ours, index) <= @size
  claim never panics

  word_index = index / mask.slots_per_word
  first = word_index * mask.slots_per_word
  before = mask.codes_before(mask.word_at(@buffer, first, shape.slots.size), index - first)
  proof packing.positions_match(shape, @buffer, ours, first)
  proof packing.values_are_at(shape, @buffer, @size, ours, first, index)
  proof word_has_values(shape, @buffer, word_index, before, first, index)
  shape.words[word_index].values_size(before)
}

// The slot's value belongs at `at` in this update. The later one, if any, is at `later_at`.
inline fn Packed.merge_change(
  edit self,
  shape: Shape,
  index: Size,
  code: Code,
  at: Size,
  later: [u8],
  later_at: Size,
) {
  spec ours = (old self).changes(shape)
  spec later_end = later_at + shape.slots[index].value_size(code)
  spec change = Change { code, value: later[later_at..later_end] }
  proved require @holds(shape, ours),
    is_update(shape, ours),
    reaches(shape, ours, index),
    at == position(shape, ours, index)
  proved require later_end <= later.size, is_change(shape.slots[index], change)
  claim @holds(shape, with_change(shape, ours, index, change))
  claim never panics
  claim terminates

  proof slot_has_tables(shape, index)
  proof a_change_keeps_it_valid(shape, ours, index, change)
  slot = shape.slots[index]
  if slot.kind is :member(_, union) {
    prove with_change(shape, ours, index, change) == with_change(shape, ours, index, a_switch())
    return @merge_switch(shape, index, union, at)
  }

  proof field_is_located(shape, @buffer, @size, ours, index, change)
  proof packing.update_fits(shape, with_change(shape, ours, index, change))
  earlier = mask.code_at(@buffer, index)
  kept = mask.surviving(earlier, code)
  is_canceled =
    (code | kept) == mask.add and cancels(slot, @buffer, at, mask.has_value(kept), later, later_at)
  merged = if is_canceled { mask.nothing } else { code | kept }
  prove merged == merged_field(ours[index], change).code
  if merged != earlier {
    mask.put_code(edit @buffer, index, merged)
    spec recoded = @buffer
    @resize_value(at, slot.value_size(earlier), slot.value_size(merged))
    proof packing.same_mask(shape, @buffer, recoded)
  }

  spec resized = @buffer
  prove is_resized(shape, old @buffer, old @size, ours, resized, index, merged)

  if mask.has_value(code) and not is_canceled {
    merge_value(slot, edit @buffer, at, mask.has_value(kept), later, later_at)
  }

  proof field_is_merged(shape, old @buffer, old @size, ours, resized, @buffer, index, change)
}

// Whether the later amount comes to zero with the one at `at`, or by itself if that isn't kept.
inline fn cancels(
  slot: Slot,
  buffer: [u8],
  at: Size,
  is_kept: Bool,
  later: [u8],
  later_at: Size,
) -> Bool {
  proved require has_shortcuts(slot), slot.kind is :number(_)
  proved require at + slot.size * Int(is_kept) <= buffer.size, later_at + slot.size <= later.size
  spec value = later[later_at..later_at + slot.size]
  claim result == numbers.is_zero(
    if is_kept { numbers.sum_of(buffer[at..at + slot.size], value) } else { value }
  )
  claim never panics

  earlier = numbers.load(buffer, at, slot.width * u8(is_kept))
  numbers.wraps_to_zero(earlier +% numbers.load(later, later_at, slot.width), slot.width)
}

// Adds the later value to the one at `at`, or else replaces that.
inline fn merge_value(
  slot: Slot,
  edit buffer: [u8],
  at: Size,
  is_kept: Bool,
  later: [u8],
  later_at: Size,
) {
  proved require has_shortcuts(slot),
    at + slot.size <= buffer.size,
    later_at + slot.size <= later.size
  proved require not is_kept or slot.kind is :number(_)
  spec value = later[later_at..later_at + slot.size]
  claim buffer == numbers.overwritten(
    old buffer,
    at,
    if is_kept { numbers.sum_of((old buffer)[at..at + slot.size], value) } else { value },
  )
  claim never panics

  if slot.width > 0 {
    added = numbers.load(later, later_at, slot.width)
    numbers.add(edit buffer, at, slot.width, added, is_kept)
  } else {
    buffer[at..at + slot.size].copy_from(later[later_at..later_at + slot.size])
  }
}

// The union's values begin at `at`, since its members come before its fields and have none.
fn Packed.merge_switch(edit self, shape: Shape, member: Size, union: Union, at: Size) {
  spec ours = (old self).changes(shape)
  spec merged = with_change(shape, ours, member, a_switch())
  proved require @holds(shape, ours), shape.has_member(member), at == position(shape, ours, member)
  proved require union.first == shape.first(member), union.end == shape.past(member)
  claim @holds(shape, merged)
  claim never panics
  claim terminates

  proof union_has_values(shape, @buffer, @size, ours, member)
  @resize_value(at, @values_size(shape, union.first, union.end), 0)
  spec moved = @buffer
  proof packing.same_mask(shape, moved, old @buffer)
  for index in union.first..union.end {
    invariant @buffer.size == moved.size,
      every i in mask_size(shape)..moved.size { @buffer[i] == moved[i] }
    invariant every k in 0..4 * mask_size(shape) {
      code_of(@buffer, k)
        == if union.first <= k < index {
          u64(requires(shape, ours, k))
        } else {
          meaning.code(ours, k)
        }
    }

    kept = if shape.slots[index].is_member() { mask.requirement } else { mask.nothing }
    mask.put_code(edit @buffer, index, mask.code_at(@buffer, index) & kept)
  }

  mask.add_to_code(edit @buffer, member, mask.switch)
  proof packing.values_are_replaced(
    shape,
    old @buffer,
    old @size,
    ours,
    @buffer,
    merged,
    union.first,
    union.end,
  )
}

inline fn Packed.resize_value(edit self, at: Size, old_size: Size, new_size: Size) {
  proved require at + old_size <= @size, @size + new_size - old_size <= @buffer.size
  claim @size == old @size + new_size - old_size, @buffer.size == old @buffer.size
  claim every i in 0..at + min(old_size, new_size) { @buffer[i] == (old @buffer)[i] }
  claim every i in at + new_size..@size { @buffer[i] == (old @buffer)[i + old_size - new_size] }
  claim never panics

  if old_size == new_size { return }
  @buffer.copy_items(at + old_size, at + new_size, @size - at - old_size)
  @size += new_size - old_size
}
