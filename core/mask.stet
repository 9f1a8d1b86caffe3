// The mask that an update starts with. It has a code of two bits for each slot, lowest bits first.
//
//   code  for a field                for a member
//   0     nothing                    nothing
//   1     add a value                the record has to be in it beforehand
//   2     clear                      switch to it, which zeroes the union's bytes
//   3     set: clear, and then add   both
//
// After the mask come the values of the fields whose codes are 1 or 3, in slot order.

import ./numbers

pub const slots_per_word = 32

// The low bit of every code in a word of the mask.
pub const low_bits: u64 = 0x5555_5555_5555_5555

pub type Code = u64 where it <= 3

pub const nothing: Code = 0
pub const add: Code = 1
pub const clear: Code = 2
pub const set: Code = 3
pub const requirement: Code = 1
pub const switch: Code = 2

pub inline fn has_value(code: Code) -> Bool { code & 1 != 0 }
pub inline fn clears(code: Code) -> Bool { code & 2 != 0 }
pub inline fn requires(code: Code) -> Bool { code & 1 != 0 }
pub inline fn switches(code: Code) -> Bool { code & 2 != 0 }

// Returns what's left of a field's earlier code once a later one is folded in.
pub inline fn surviving(earlier: Code, later: Code) -> Code { earlier * u64(not clears(later)) }

pub inline fn size_for(slot_count: Size) -> Size { (slot_count + 3) / 4 }

// A slot's code, or 0 if the bytes end before it.
pub spec fn code_of(update: [u8], slot: Int) -> Code {
  opaque

  if 0 <= slot < 4 * update.size { code_in(update[slot / 4], slot % 4) } else { 0 }
}

// One of the 32 codes in a word.
pub inline fn code_in(word: u64, k: Int) -> Code {
  if 0 <= k < 32 { (word >> (2 * k)) & 3 } else { 0 }
}

// Whether `after` is `before` with this code for one slot.
pub spec fn is_recoded(before: [u8], after: [u8], slot: Int, code: Code) -> Bool {
  after.size == before.size
    and (every i in 0..before.size { i == slot / 4 or after[i] == before[i] })
    and every k in 0..4 * before.size {
      code_of(after, k) == if k == slot { code } else { code_of(before, k) }
    }
}

pub inline fn code_at(update: [u8], slot: Size) -> Code {
  proved require slot < 4 * update.size
  claim result == code_of(update, slot)
  claim never panics

  (u64(update[slot / 4]) >> (2 * (slot % 4))) & 3
}

pub inline fn put_code(edit update: [u8], slot: Size, code: Code) {
  proved require slot < 4 * update.size
  claim is_recoded(old update, update, slot, code)
  claim never panics

  shift = 2 * (slot % 4)
  update[slot / 4] = (update[slot / 4] & ~(u8(3) << shift)) | (u8(code) << shift)
  proof one_byte_recodes(old update, update, slot, code)
}

pub inline fn add_to_code(edit update: [u8], slot: Size, bits: Code) {
  proved require slot < 4 * update.size
  claim is_recoded(old update, update, slot, code_of(old update, slot) | bits)
  claim never panics

  update[slot / 4] |= u8(bits) << (2 * (slot % 4))
  proof one_byte_recodes(old update, update, slot, code_of(old update, slot) | bits)
}

// Whether the mask's last byte has a code for a slot that doesn't exist.
pub inline fn has_extra_codes(update: [u8], slot_count: Size) -> Bool {
  proved require slot_count <= 4 * update.size
  claim result == any k in slot_count..4 * size_for(slot_count) { code_of(update, k) != 0 }
  claim never panics

  proof if slot_count % 4 != 0 { last_byte_has_codes(update, slot_count) }
  slot_count % 4 != 0 and update[slot_count / 4] >> (2 * (slot_count % 4)) != 0
}

// Returns the codes of the 32 slots that begin at `first`, with zeros for those from `end` on.
pub inline fn word_at(update: [u8], first: Size, end: Size) -> u64 {
  proved require first % slots_per_word == 0, first < end <= 4 * update.size
  claim every k in 0..32 {
    code_in(result, k) == if first + k < end { code_of(update, first + k) } else { 0 }
  }

  claim never panics

  count = end - first
  if count >= slots_per_word { return update.load_le64(first / 4) }

  proof word_has_codes(
    numbers.number_of(update[first / 4..first / 4 + size_for(count)]),
    update,
    first,
    count,
  )
  proof low_codes_are_kept(numbers.number_of(update[first / 4..first / 4 + size_for(count)]), count)
  numbers.load(update, first / 4, u8(size_for(count))) & (u64.max_value() >> (64 - 2 * count))
}

// Returns the first word from this one on that isn't 0, or else the mask's last.
pub inline fn next_busy_word(update: [u8], from: Size, word_count: Size) -> Size {
  proved require from < word_count, 8 * (word_count - 1) <= update.size
  claim from <= result < word_count
  claim every k in 32 * from..32 * result { code_of(update, k) == 0 }
  claim never panics

  // Most of a wide mask is zeros, so this loop is kept as small as it can be.
  var index = from
  while index < word_count - 1 and update.load_le64(8 * index) == 0 { index += 1 }

  index
}

// Returns a word's first codes, with zeros for the rest.
pub inline fn codes_before(codes: u64, count: Size) -> u64 {
  proved require count < 32
  claim every k in 0..32 {
    code_in(result, k) == if k < count { code_in(codes, k) } else { 0 }
  }

  claim never panics

  codes & ((u64(1) << (2 * count)) - 1)
}

// Returns the low bit of each of these codes that isn't 0.
pub inline fn touched(codes: u64) -> u64 {
  claim every k in 0..32 { code_in(result, k) == u64(code_in(codes, k) != 0) }
  claim result & ~low_bits == 0

  (codes | (codes >> 1)) & low_bits
}

// Returns the first slot in a set, counting from the start of its word.
pub inline fn first_in(left: u64) -> Size {
  proved require left != 0, left & ~low_bits == 0
  claim result < 32, code_in(left, result) == 1
  claim every k in 0..32 { k >= result or code_in(left, k) == 0 }
  claim every k in 0..32 {
    code_in(left & (left - 1), k) == if k == result { 0 } else { code_in(left, k) }
  }

  claim never panics

  left.trailing_zeros() / 2
}

// A word's codes are combined one by one.
pub proof fn codes_are_separate(a: u64, b: u64) {
  claim every k in 0..32 { code_in(a & b, k) == code_in(a, k) & code_in(b, k) }
  claim every k in 0..32 { code_in(a & ~b, k) == code_in(a, k) & (3 - code_in(b, k)) }
}

// Returns the word of the mask that has the slot `from`, with zeros for those outside from..to.
pub inline fn word_between(update: [u8], from: Size, to: Size) -> u64 {
  proved require from < to <= 4 * update.size
  spec base = from / 32 * 32
  claim every k in 0..32 {
    code_in(result, k) == if from <= base + k < to { code_of(update, base + k) } else { 0 }
  }

  claim never panics

  first = from / slots_per_word * slots_per_word
  proof high_codes_are_kept(word_at(update, first, to), from - first)
  word_at(update, first, to) & (u64.max_value() <<% (2 * (from - first)))
}

// Returns the bitwise or of the codes of the slots from..to.
pub inline fn merged_codes(update: [u8], from: Size, to: Size) -> Code {
  proved require from <= to <= 4 * update.size, to <= 1 << 48
  claim requires(result) == any k in from..to { requires(code_of(update, k)) }
  claim switches(result) == any k in from..to { switches(code_of(update, k)) }
  claim never panics

  var all = u64(0), start = from
  while start < to {
    invariant from <= start
    invariant (all & low_bits != 0)
      == any k in from..min(start, to) { requires(code_of(update, k)) }
    invariant (all & ~low_bits != 0)
      == any k in from..min(start, to) { switches(code_of(update, k)) }
    decreases to + slots_per_word - start

    codes = word_between(update, start, to)
    proof merging_finds_bits(all, codes, update, start, to)
    all |= codes
    start = (start / slots_per_word + 1) * slots_per_word
  }

  u64(all & low_bits != 0) | (u64(all & ~low_bits != 0) << 1)
}

proof fn merging_finds_bits(all: u64, codes: u64, update: [u8], from: Size, to: Size) {
  spec base = from / 32 * 32

  require every k in 0..32 {
    code_in(codes, k) == if from <= base + k < to { code_of(update, base + k) } else { 0 }
  }

  claim ((all | codes) & low_bits != 0)
    == (all & low_bits != 0 or any k in from..min(base + 32, to) { requires(code_of(update, k)) })
  claim ((all | codes) & ~low_bits != 0)
    == (all & ~low_bits != 0 or any k in from..min(base + 32, to) { switches(code_of(update, k)) })

  prove (codes & ~low_bits != 0) == any k in 0..32 { switches(code_in(codes, k)) } by bits
  prove every k in from..min(base + 32, to) { code_of(update, k) == code_in(codes, k - base) }
}

proof fn one_byte_recodes(before: [u8], after: [u8], slot: Int, code: Code) {
  require 0 <= slot < 4 * before.size, after.size == before.size
  require every i in 0..before.size { i == slot / 4 or after[i] == before[i] }
  require every k in 0..4 {
    code_in(after[slot / 4], k) == if k == slot % 4 { code } else { code_in(before[slot / 4], k) }
  }

  claim is_recoded(before, after, slot, code)
}

proof fn word_has_codes(word: u64, update: [u8], first: Size, count: Size) {
  require first % 4 == 0, count <= 32, first + count <= 4 * update.size
  require every k in 0..size_for(count) { byte_of(word, k) == update[first / 4 + k] }
  claim every k in 0..count { code_in(word, k) == code_of(update, first + k) }
}

proof fn low_codes_are_kept(word: u64, count: Size) {
  require 0 < count < 32
  claim every k in 0..32 {
    code_in(word & (u64.max_value() >> (64 - 2 * count)), k)
      == if k < count { code_in(word, k) } else { 0 }
  }
}

proof fn high_codes_are_kept(word: u64, count: Size) {
  require count < 32
  claim every k in 0..32 {
    code_in(word & (u64.max_value() <<% (2 * count)), k)
      == if k >= count { code_in(word, k) } else { 0 }
  }
}

proof fn last_byte_has_codes(update: [u8], slot_count: Size) {
  require slot_count < 4 * update.size

  spec first = slot_count / 4 * 4
  claim (update[slot_count / 4] >> (2 * (slot_count % 4)) != 0)
    == any k in slot_count..first + 4 { code_of(update, k) != 0 }

  spec byte = update[slot_count / 4]
  prove every k in 0..4 { code_of(update, first + k) == code_in(byte, k) }
}

pub proof fn codes_make_a_byte(a: [u8], b: [u8], at: Size) {
  require at < min(a.size, b.size), every k in 4 * at..4 * at + 4 { code_of(a, k) == code_of(b, k) }
  claim a[at] == b[at]

  prove every k in 0..4 { code_in(a[at], k) == code_in(b[at], k) } by {
    prove code_of(a, 4 * at + k) == code_of(b, 4 * at + k)
  }
}
