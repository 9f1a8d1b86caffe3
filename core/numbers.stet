// Little-endian numbers of one to eight bytes, inside a record or an update.
//
// An update mixes widths in an order that the processor can't predict. So these functions don't
// branch on the width, and work on a window of eight bytes that has the number somewhere inside it.

pub table Number | size: Width | is_signed: Bool {
  u8             | 1           | false
  u16            | 2           | false
  u32            | 4           | false
  u64            | 8           | false
  i8             | 1           | true
  i16            | 2           | true
  i32            | 4           | true
  i64            | 8           | true
}

pub type Width = Int where 1 <= it <= 8

pub inline fn load(bytes: [u8], at: Size, size: Width) -> u64 {
  require at + size <= bytes.size

  if bytes.size < 8 { return bytes[at..at + size].load_le64_padded() }
  start = min(at, bytes.size - 8)
  (bytes.load_le64(start) >> (8 * (at - start))) & all_ones(size)
}

// Stores the low bytes of the value, so a sum wraps at the number's width.
pub inline fn store(edit bytes: [u8], at: Size, size: Width, value: u64) {
  require at + size <= bytes.size

  if bytes.size < 8 {
    return bytes[at..at + size].copy_from(value.le_bytes()[..size])
  }

  start = min(at, bytes.size - 8)
  shift = 8 * (at - start)
  inside = all_ones(size) <<% shift
  bytes.store_le64(start, (bytes.load_le64(start) & ~inside) | ((value <<% shift) & inside))
}

inline fn all_ones(size: Width) -> u64 { u64.max_value() >> (64 - 8 * size) }

// Returns how many values the number can hold.
pub fn Number.span(self) -> i128 { i128(all_ones(@size)) + 1 }

pub fn Number.holds(self, value: i128) -> Bool {
  lowest = if @is_signed { -@span() / 2 } else { 0 }
  lowest <= value < lowest + @span()
}

// Returns the value that's stored as these bits.
pub fn Number.value_of(self, bits: u64) -> i128 {
  if @holds(bits) { bits } else { i128(bits) - @span() }
}
