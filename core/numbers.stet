// Little-endian numbers of up to eight bytes, inside a record or an update.
//
// An update mixes widths in an order that the processor can't predict. So these functions don't
// branch on the width, and work on a window of eight bytes that has the number somewhere inside it.

pub table Number | size: Width | is_signed: Bool {
  u8             | 1           | false
  u16            | 2           | false
  u32            | 4           | false
  u64            | 8           | false
  i8             | 1           | true
  i16            | 2           | true
  i32            | 4           | true
  i64            | 8           | true
}

// A number of no bytes is 0, and changing it does nothing. That saves callers a branch.
pub type Width = u8 where it <= 8

const all_ones: [u64; 9] = [
  0, 0xff, 0xffff, 0xff_ffff, 0xffff_ffff, 0xff_ffff_ffff, 0xffff_ffff_ffff, 0xff_ffff_ffff_ffff,
  0xffff_ffff_ffff_ffff,
]

pub inline fn load(bytes: [u8], at: Size, size: Width) -> u64 {
  require at <= bytes.size - size

  if bytes.size < 8 { return load_from_short(bytes[at..at + size]) }
  start = min(at, bytes.size - 8)
  bytes.load_le64(start).rotate_right(8 * (at - start)) & all_ones[size]
}

// Adds to the number, or to 0 if it isn't kept. The sum wraps at the number's width.
pub inline fn add(edit bytes: [u8], at: Size, size: Width, amount: u64, is_kept: Bool) {
  require at <= bytes.size - size

  if bytes.size < 8 {
    return add_in_short(edit bytes[at..at + size], amount, is_kept)
  }

  start = min(at, bytes.size - 8)
  window = bytes.load_le64(start).rotate_right(8 * (at - start))
  changed = added_in(window, size, amount, is_kept)
  bytes.store_le64(start, changed.rotate_left(8 * (at - start)))
}

// Returns the window after an addition to the number in its lowest bytes.
pub inline fn added_in(window: u64, size: Width, amount: u64, is_kept: Bool) -> u64 {
  spec span = 1 << (8 * size)
  claim result % span == ((if is_kept { window } else { 0 }) + amount) % span

  // Nothing is carried into the number's neighbors.
  claim result / span == window / span

  sum = window * u64(is_kept) +% amount
  (window & ~all_ones[size]) | (sum & all_ones[size])
}

// These two are for a record or an update that's too short to have a window.
fn load_from_short(number: [u8]) -> u64 { number.load_le64_padded() }

fn add_in_short(edit number: [u8], amount: u64, is_kept: Bool) {
  sum = added_in(number.load_le64_padded(), u8(number.size), amount, is_kept)
  number.copy_from(sum.le_bytes()[..number.size])
}

// Returns how many values the number can hold.
pub fn Number.span(self) -> i128 { i128(all_ones[@size]) + 1 }

pub fn Number.holds(self, value: i128) -> Bool {
  lowest = if @is_signed { -@span() / 2 } else { 0 }
  lowest <= value < lowest + @span()
}

// Returns the value that's stored as these bits.
pub fn Number.value_of(self, bits: u64) -> i128 {
  if @holds(bits) { bits } else { i128(bits) - @span() }
}
