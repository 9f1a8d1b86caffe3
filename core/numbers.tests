test "a number is read and written at every position, without touching its neighbors" (value: u64) {
  for total in 1..=17 {
    for size in 0..=min(8, total) {
      for at in 0..=total - size {
        var bytes = List.filled_by(total, i => u8(0xa0 + i))
        expected = concat([bytes[..at], value.le_bytes()[..size], bytes[at + size..]])
        add(edit bytes, at, u8(size), value, is_kept: false)
        expect bytes == expected
        expect load(bytes, at, u8(size)) == i128(value) % (i128(1) << (8 * size))

        add(edit bytes, at, u8(size), value, is_kept: true)
        expect bytes
          == concat([expected[..at], (value +% value).le_bytes()[..size], expected[at + size..]])
      }
    }
  }
}

test "each kind of number has the usual range" {
  ranges: List<(Number, i128, i128)> = [
    (:u8, 0, 255),
    (:u16, 0, 65_535),
    (:u32, 0, 4_294_967_295),
    (:u64, 0, 18_446_744_073_709_551_615),
    (:i8, -128, 127),
    (:i16, -32_768, 32_767),
    (:i32, -2_147_483_648, 2_147_483_647),
    (:i64, -9_223_372_036_854_775_808, 9_223_372_036_854_775_807),
  ]

  for (number, lowest, highest) in ranges {
    expect number.holds(lowest) and not number.holds(lowest - 1)
    expect number.holds(highest) and not number.holds(highest + 1)
    expect number.value_of(u64.wrap(lowest) & all_ones[number.size]) == lowest
    expect number.value_of(u64(highest)) == highest
  }
}
