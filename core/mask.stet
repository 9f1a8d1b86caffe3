// The mask that an update starts with. It has a code of two bits for each slot, lowest bits first.
//
//   code  for a field                for a member
//   0     nothing                    nothing
//   1     add a value                the record has to be in it beforehand
//   2     clear                      switch to it, which zeroes the union's bytes
//   3     set: clear, and then add   both
//
// After the mask come the values of the fields whose codes are 1 or 3, in slot order.

import ./numbers

pub const slots_per_word = 32

// The low bit of every code in a word of the mask.
pub const low_bits: u64 = 0x5555_5555_5555_5555

pub type Code = u64 where it <= 3

pub const nothing: Code = 0
pub const add: Code = 1
pub const clear: Code = 2
pub const set: Code = 3
pub const requirement: Code = 1
pub const switch: Code = 2

pub inline fn has_value(code: Code) -> Bool { code & 1 != 0 }
pub inline fn clears(code: Code) -> Bool { code & 2 != 0 }
pub inline fn requires(code: Code) -> Bool { code & 1 != 0 }
pub inline fn switches(code: Code) -> Bool { code & 2 != 0 }

// Returns what's left of a field's earlier code once a later one is folded in.
pub inline fn surviving(earlier: Code, later: Code) -> Code { earlier * u64(not clears(later)) }

pub inline fn size_for(slot_count: Size) -> Size { (slot_count + 3) / 4 }

pub inline fn code_at(update: [u8], slot: Size) -> Code {
  (u64(update[slot / 4]) >> (2 * (slot % 4))) & 3
}

pub inline fn put_code(edit update: [u8], slot: Size, code: Code) {
  shift = 2 * (slot % 4)
  update[slot / 4] = (update[slot / 4] & ~(u8(3) << shift)) | (u8(code) << shift)
}

pub inline fn add_to_code(edit update: [u8], slot: Size, bits: Code) {
  update[slot / 4] |= u8(bits) << (2 * (slot % 4))
}

// Whether the mask's last byte has a code for a slot that doesn't exist.
pub inline fn has_extra_codes(update: [u8], slot_count: Size) -> Bool {
  slot_count % 4 != 0 and update[slot_count / 4] >> (2 * (slot_count % 4)) != 0
}

// Returns the codes of the 32 slots that begin at `first`, with zeros for those from `end` on.
pub inline fn word_at(update: [u8], first: Size, end: Size) -> u64 {
  count = end - first
  if count >= slots_per_word { return update.load_le64(first / 4) }
  numbers.load(update, first / 4, u8(size_for(count))) & (u64.max_value() >> (64 - 2 * count))
}

// Calls visit with the index and the codes of each word of the mask. It may skip those that are 0.
pub inline fn each_busy_word<E>(update: [u8], slot_count: Size, visit: fn(Size, u64) fails E)
    fails E {
  word_count = (slot_count + slots_per_word - 1) / slots_per_word
  var index: Size = 0
  while index < word_count {
    // Most of a wide mask is zeros, so this loop is kept as small as it can be.
    while index < word_count - 1 and update.load_le64(8 * index) == 0 { index += 1 }
    visit(index, word_at(update, index * slots_per_word, slot_count))
    index += 1
  }
}

// Returns the low bit of each of these codes that isn't 0.
pub inline fn touched(codes: u64) -> u64 { (codes | (codes >> 1)) & low_bits }

// Calls visit with each slot whose code isn't 0, in order.
pub inline fn each_code(update: [u8], slot_count: Size, visit: fn(Size, Code)) {
  each_busy_word(update, slot_count, (index, codes) => each_code_in(index, codes, visit))
}

pub inline fn each_code_in(word_index: Size, codes: u64, visit: fn(Size, Code)) {
  var left = touched(codes)
  while left != 0 {
    bit = left.trailing_zeros()
    visit(word_index * slots_per_word + bit / 2, (codes >> bit) & 3)
    left &= left - 1
  }
}

// Calls visit for each word of the mask that has some of the slots from..to. It passes the word's
// index, and the codes of those slots, with zeros for the others.
pub inline fn each_word(update: [u8], from: Size, to: Size, visit: fn(Size, u64)) {
  var start = from
  while start < to {
    index = start / slots_per_word
    first = index * slots_per_word
    visit(index, word_at(update, first, to) & (u64.max_value() <<% (2 * (start - first))))
    start = first + slots_per_word
  }
}

// Returns the bitwise or of the codes of the slots from..to.
pub inline fn merged_codes(update: [u8], from: Size, to: Size) -> Code {
  var all = u64(0)
  each_word(update, from, to, (_, codes) => all |= codes)
  u64(all & low_bits != 0) | (u64(all & ~low_bits != 0) << 1)
}
