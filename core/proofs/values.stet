// Where an update's values are, and that the tables for a word of the mask add up their sizes.

import ../mask { code_in, code_of, low_bits }
import ../meaning { Change, is_well_formed, size_at, unpacked, value_start }
import ../shape { Shape, has_shortcuts, max_size, slot_is_in_word, weighted }

// Whether these are the codes of a word of the mask, with zeros for the slots outside from..to.
pub spec fn has_codes(update: [u8], word_index: Int, codes: u64, from: Int, to: Int) -> Bool {
  every k in 0..32 {
    code_in(codes, k)
      == if from <= 32 * word_index + k < to { code_of(update, 32 * word_index + k) } else { 0 }
  }
}

pub proof fn values_are_in_order(shape: Shape, update: [u8], from: Int, to: Int) {
  require from <= to
  decreases to - from
  claim value_start(shape, update, from) <= value_start(shape, update, to)

  if from < to { values_are_in_order(shape, update, from, to - 1) }
}

pub proof fn no_values_between(shape: Shape, update: [u8], from: Int, to: Int) {
  require 0 <= from <= to, every k in from..to { size_at(shape, k, code_of(update, k)) == 0 }
  decreases to - from
  claim value_start(shape, update, from) == value_start(shape, update, to)

  if from < to { no_values_between(shape, update, from, to - 1) }
}

// What code needs to know in order to read one change of a well-formed update.
pub proof fn value_is_at(shape: Shape, update: [u8], index: Size) {
  require is_well_formed(shape, update), index < shape.slots.size

  spec slot = shape.slots[index]
  spec code = code_of(update, index)
  spec at = value_start(shape, update, index)
  claim value_start(shape, update, index + 1) == at + slot.value_size(code) <= update.size
  claim unpacked(shape, update)[index]
    == Change { code, value: update[at..at + slot.value_size(code)] }
  claim code != mask.add or slot.kind is not :bytes
  claim has_shortcuts(slot), slot.end() <= shape.record_size
}

// No mask calls for more values than the one that sets every field.
pub proof fn values_fit(shape: Shape, update: [u8], index: Size) {
  require index <= shape.slots.size
  claim value_start(shape, update, index) <= max_size

  values_fit_so_far(shape, update, shape.slots.size)
}

proof fn values_fit_so_far(shape: Shape, update: [u8], index: Size) {
  require index <= shape.slots.size
  claim value_start(shape, update, index)
    <= mask.size_for(shape.slots.size) + shape.slots[..index].sum(slot => Int(slot.size))

  if index > 0 { values_fit_so_far(shape, update, index - 1) }
}

pub proof fn word_has_values(
  shape: Shape,
  update: [u8],
  word_index: Size,
  codes: u64,
  from: Size,
  to: Size,
) {
  require word_index < shape.words.size,
    32 * word_index <= from <= to <= min(32 * word_index + 32, shape.slots.size)
  require has_codes(update, word_index, codes, from, to)

  spec planes = shape.words[word_index].size_planes
  claim planes.size <= 32
  claim weighted(planes, codes) == value_start(shape, update, to) - value_start(shape, update, from)
  claim value_start(shape, update, to) <= max_size

  slot_is_in_word(shape, 32 * word_index)
  values_fit(shape, update, to)
  first_codes_have_values(shape, update, word_index, codes, from, to, 32)
}

spec fn below(codes: u64, count: Int) -> u64 {
  if 0 <= count < 32 { codes & ((u64(1) << (2 * count)) - 1) } else { codes }
}

proof fn first_codes_have_values(
  shape: Shape,
  update: [u8],
  word_index: Size,
  codes: u64,
  from: Size,
  to: Size,
  count: Size,
) {
  require word_index < shape.words.size,
    32 * word_index <= from <= to <= min(32 * word_index + 32, shape.slots.size)
  require has_codes(update, word_index, codes, from, to), count <= 32
  decreases count

  spec planes = shape.words[word_index].size_planes
  claim weighted(planes, below(codes, count))
    == value_start(shape, update, max(from, min(32 * word_index + count, to)))
      - value_start(shape, update, from)

  slot_is_in_word(shape, 32 * word_index)
  if count == 0 {
    nothing_weighs_0(planes)
    return
  }

  first_codes_have_values(shape, update, word_index, codes, from, to, count - 1)
  one_more_code(planes, codes, count - 1)
  spec index = 32 * word_index + count - 1
  prove code_in(codes, count - 1) == if from <= index < to { code_of(update, index) } else { 0 }
  if from <= index < to { slot_is_in_word(shape, index) }
}

proof fn nothing_weighs_0(planes: [u64]) { claim weighted(planes, 0) == 0 }

proof fn one_more_code(planes: [u64], codes: u64, k: Size) {
  require k < 32, every plane in planes { plane & ~low_bits == 0 }
  decreases planes.size
  claim weighted(planes, below(codes, k + 1))
    == weighted(planes, below(codes, k))
      + if mask.has_value(code_in(codes, k)) { weighted(planes, u64(1) << (2 * k)) } else { 0 }

  if planes.last() is some(plane) {
    one_more_code(planes[..planes.size - 1], codes, k)
    one_more_bit(plane, codes, k)
  }
}

proof fn one_more_bit(plane: u64, codes: u64, k: Size) {
  require k < 32, plane & ~low_bits == 0

  spec bit = (u64(1) << (2 * k)) & plane
  claim (below(codes, k + 1) & plane).count_ones()
      == (below(codes, k) & plane).count_ones()
        + if mask.has_value(code_in(codes, k)) { bit.count_ones() } else { 0 } by {
    cases k
  }
}
