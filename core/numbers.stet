// Little-endian numbers of up to eight bytes, inside a record or an update.
//
// An update mixes widths in an order that the processor can't predict. So these functions don't
// branch on the width, and work on a window of eight bytes that has the number somewhere inside it.

pub table Number | size: Width | is_signed: Bool {
  u8             | 1           | false
  u16            | 2           | false
  u32            | 4           | false
  u64            | 8           | false
  i8             | 1           | true
  i16            | 2           | true
  i32            | 4           | true
  i64            | 8           | true
}

// A number of no bytes is 0, and changing it does nothing. That saves callers a branch.
pub type Width = u8 where it <= 8

const all_ones: [u64; 9] = [
  0, 0xff, 0xffff, 0xff_ffff, 0xffff_ffff, 0xff_ffff_ffff, 0xffff_ffff_ffff, 0xff_ffff_ffff_ffff,
  0xffff_ffff_ffff_ffff,
]

// The number that the first eight bytes spell, lowest first. Any that are missing count as 0.
pub spec fn number_of(bytes: [u8]) -> u64 {
  opaque

  claim every k in 0..8 { byte_of(result, k) == (bytes.get(k) else 0) }

  placed(bytes, 0)
    | placed(bytes, 1)
    | placed(bytes, 2)
    | placed(bytes, 3)
    | placed(bytes, 4)
    | placed(bytes, 5)
    | placed(bytes, 6)
    | placed(bytes, 7)
}

inline spec fn placed(bytes: [u8], k: u8) -> u64 { u64(bytes.get(k) else 0) <<% (8 * k) }

// A number's lowest bytes, lowest first.
pub spec fn bytes_of(number: u64, size: Int) -> [u8] {
  opaque

  claim result.size == max(size, 0)
  claim every k in 0..min(size, 8) { result[k] == byte_of(number, k) }

  range_list(0, size).map(k => if 0 <= k < 8 { byte_of(number, k) } else { u8(0) })
}

// The sum of two numbers, wrapped to the size of the first.
pub spec fn sum_of(a: [u8], b: [u8]) -> [u8] { bytes_of(number_of(a) +% number_of(b), a.size) }

pub spec fn zeros(size: Int) -> [u8] { repeated_byte(0, size) }

pub spec fn is_zero(bytes: [u8]) -> Bool {
  every byte in bytes { byte == 0 }
}

// The bytes, with those from `at` on overwritten by the part.
pub spec fn overwritten(bytes: [u8], at: Int, part: [u8]) -> [u8] {
  opaque

  claim result.size == bytes.size
  claim every i in 0..bytes.size {
    result[i] == if at <= i < at + part.size { part[i - at] } else { bytes[i] }
  }

  range_list(0, bytes.size).map(i => (part.get(i - at) else bytes.get(i)) else 0)
}

pub inline fn load(bytes: [u8], at: Size, size: Width) -> u64 {
  require at <= bytes.size - size
  claim result == number_of(bytes[at..at + size])
  claim never panics

  if bytes.size < 8 { return load_from_short(bytes[at..at + size]) }
  start = min(at, bytes.size - 8)
  proof window_has_number(bytes, start, at, size)
  bytes.load_le64(start).rotate_right(8 * (at - start)) & all_ones[size]
}

// Adds to the number, or to 0 if it isn't kept. The sum wraps at the number's width.
pub inline fn add(edit bytes: [u8], at: Size, size: Width, amount: u64, is_kept: Bool) {
  require at <= bytes.size - size
  spec kept = if is_kept { number_of((old bytes)[at..at + size]) } else { u64(0) }
  claim bytes == overwritten(old bytes, at, bytes_of(kept +% amount, size))
  claim never panics

  if bytes.size < 8 {
    return add_in_short(edit bytes[at..at + size], amount, is_kept)
  }

  start = min(at, bytes.size - 8)
  window = bytes.load_le64(start).rotate_right(8 * (at - start))
  changed = added_in(window, size, amount, is_kept)
  proof window_has_number(bytes, start, at, size)
  bytes.store_le64(start, changed.rotate_left(8 * (at - start)))
  proof window_is_stored(old bytes, bytes, start, at, size, changed, kept +% amount)
}

// Returns the window after an addition to the number in its lowest bytes.
pub inline fn added_in(window: u64, size: Width, amount: u64, is_kept: Bool) -> u64 {
  spec span = 1 << (8 * size)
  claim result % span == ((if is_kept { window } else { 0 }) + amount) % span

  // Nothing is carried into the number's neighbors.
  claim result / span == window / span
  claim every k in 0..8 {
    byte_of(result, k) == byte_of(
      if k >= size {
        window
      } else {
        (if is_kept { window & all_ones[size] } else { u64(0) }) +% amount
      },
      k,
    )
  }

  sum = window * u64(is_kept) +% amount
  (window & ~all_ones[size]) | (sum & all_ones[size])
}

pub inline fn wraps_to_zero(number: u64, size: Width) -> Bool {
  claim result == is_zero(bytes_of(number, size))

  number & all_ones[size] == 0
}

// These two are for a record or an update that's too short to have a window.
fn load_from_short(number: [u8]) -> u64 {
  claim result == number_of(number)
  claim never panics

  number.load_le64_padded()
}

fn add_in_short(edit number: [u8], amount: u64, is_kept: Bool) {
  require number.size <= 8
  spec kept = if is_kept { number_of(old number) } else { u64(0) }
  claim number == bytes_of(kept +% amount, number.size)
  claim never panics

  proof masking_keeps_low_bytes(number.load_le64_padded(), u8(number.size))
  proof is_number_of(number.load_le64_padded() & all_ones[number.size], number)
  sum = added_in(number.load_le64_padded(), u8(number.size), amount, is_kept)
  number.copy_from(sum.le_bytes()[..number.size])
}

// Returns how many values the number can hold.
pub fn Number.span(self) -> i128 {
  claim result == 1 << (8 * @size)

  i128(all_ones[@size]) + 1
}

pub fn Number.holds(self, value: i128) -> Bool {
  spec count = 1 << (8 * @size)
  claim result == if @is_signed { -count <= 2 * value < count } else { 0 <= value < count }

  lowest = if @is_signed { -@span() / 2 } else { 0 }
  lowest <= value < lowest + @span()
}

// Returns the value that's stored as these bits.
pub fn Number.value_of(self, bits: u64) -> i128 {
  claim if bits < @span() {
    @holds(result) and (result == bits or result == bits - @span())
  }

  if @holds(bits) { bits } else { i128(bits) - @span() }
}

pub proof fn is_number_of(number: u64, bytes: [u8]) {
  require every k in 0..8 { byte_of(number, k) == (bytes.get(k) else 0) }
  claim number == number_of(bytes)
}

proof fn rotation_moves_bytes(word: u64, by: Int) {
  require 0 <= by <= 8
  claim every k in 0..8 {
    byte_of(word.rotate_right(8 * by), k) == byte_of(word, (k + by) % 8)
  }
}

proof fn masking_keeps_low_bytes(word: u64, size: Width) {
  claim every k in 0..8 {
    byte_of(word & all_ones[size], k) == if k < size { byte_of(word, k) } else { 0 }
  }
}

proof fn number_reads_back(number: u64, size: Width) {
  claim number_of(bytes_of(number, size)) == number & all_ones[size]

  is_number_of(number & all_ones[size], bytes_of(number, size))
}

// The bytes above a sum's size make no difference to it.
pub proof fn sum_wraps(a: u64, b: u64, size: Width) {
  claim bytes_of(number_of(bytes_of(a, size)) +% b, size) == bytes_of(a +% b, size)
  claim bytes_of(b +% number_of(bytes_of(a, size)), size) == bytes_of(b +% a, size)

  prove every k in 0..8 {
    k >= size or byte_of((a & all_ones[size]) +% b, k) == byte_of(a +% b, k)
  } by bits
}

pub proof fn bytes_read_back(bytes: [u8]) {
  require bytes.size <= 8
  claim bytes_of(number_of(bytes), bytes.size) == bytes
}

pub proof fn zeros_are_0(size: Int) {
  claim number_of(zeros(size)) == 0
  claim if size <= 8 { bytes_of(0, size) == zeros(size) }
}

pub proof fn adding_zero(bytes: [u8], amount: [u8]) {
  require bytes.size <= 8, is_zero(amount)
  claim sum_of(bytes, amount) == bytes
}

pub proof fn sums_regroup(a: [u8], b: [u8], c: [u8]) {
  require a.size == b.size, a.size <= 8
  claim sum_of(sum_of(a, b), c) == sum_of(a, sum_of(b, c))

  sum_wraps(number_of(a) +% number_of(b), number_of(c), u8(a.size))
  sum_wraps(number_of(b) +% number_of(c), number_of(a), u8(a.size))
}

pub proof fn opposite_undoes(a: [u8], b: [u8]) {
  require a.size <= 8
  claim sum_of(sum_of(a, b), bytes_of(u64(0) -% number_of(b), a.size)) == a

  spec opposite = u64(0) -% number_of(b)
  sum_wraps(number_of(a) +% number_of(b), number_of(bytes_of(opposite, a.size)), u8(a.size))
  sum_wraps(opposite, number_of(a) +% number_of(b), u8(a.size))
  bytes_read_back(a)
}

proof fn window_has_number(bytes: [u8], start: Size, at: Size, size: Width) {
  require start <= at, at + size <= start + 8 <= bytes.size

  spec window = bytes.load_le64(start).rotate_right(8 * (at - start))
  claim window & all_ones[size] == number_of(bytes[at..at + size])

  loaded_word_has_bytes(bytes, start)
  rotation_moves_bytes(bytes.load_le64(start), at - start)
  masking_keeps_low_bytes(window, size)
  is_number_of(window & all_ones[size], bytes[at..at + size])
}

proof fn window_is_stored(
  before: [u8],
  after: [u8],
  start: Size,
  at: Size,
  size: Width,
  changed: u64,
  sum: u64,
) {
  require start <= at, at + size <= start + 8 <= before.size, after.size == before.size

  spec window = before.load_le64(start).rotate_right(8 * (at - start))

  require every k in 0..8 {
    byte_of(changed, k) == byte_of(if k >= size { window } else { sum }, k)
  }

  require after.load_le64(start) == changed.rotate_left(8 * (at - start))
  require every i in 0..before.size { start <= i < start + 8 or after[i] == before[i] }

  claim after == overwritten(before, at, bytes_of(sum, size))

  loaded_word_has_bytes(before, start)
  loaded_word_has_bytes(after, start)
  prove every i in start..start + 8 {
    after[i] == if at <= i < at + size { byte_of(sum, i - at) } else { before[i] }
  } by {
    spec k = (i + 8 - at) % 8
    byte_is_rotated(before.load_le64(start), changed, at - start, i - start, k)
  }
}

proof fn byte_is_rotated(a: u64, b: u64, by: Int, i: Int, k: Int) {
  require 0 <= by <= 8, 0 <= i < 8, k == (i + 8 - by) % 8
  claim byte_of(a.rotate_right(8 * by), k) == byte_of(a, i)
  claim byte_of(b.rotate_left(8 * by), i) == byte_of(b, k)
}

pub proof fn first_bytes(number: u64, size: Width) {
  claim number.le_bytes()[..size] == bytes_of(number, size)
}

pub proof fn value_reads_back(number: Number, value: i128) {
  require number.holds(value)
  claim number.value_of(number_of(bytes_of(u64.wrap(value), number.size))) == value
}

pub proof fn sum_reads_back(number: Number, bytes: [u8], amount: i128) {
  require bytes.size == number.size, -number.span() < amount < number.span()

  spec sum = number.value_of(number_of(bytes)) + amount

  require number.holds(sum)

  claim number.value_of(number_of(sum_of(bytes, bytes_of(u64.wrap(amount), number.size)))) == sum

  bytes_read_back(bytes)
  number_reads_back(number_of(bytes), number.size)
  sum_wraps(u64.wrap(amount), number_of(bytes), number.size)
  number_reads_back(number_of(bytes) +% u64.wrap(amount), number.size)
}
