// A layout that's small enough to work out by hand.

import fieldpatch { Part }

// Offset  0     1..3  3..6   6      7..9     9         10..12
//         home  lead  venue  phase  (warm-up has nothing)
//                            1      clock    ball
//                                            0         holder
//                                            1         restart_in
//                            2      winner
pub const match_parts: List<Part> = [
  :number("home", :u8),
  :number("lead", :i16),
  :bytes("venue", 3),
  :union("phase", [
    ("warm_up", []),
    (
      "playing",
      [
        :number("clock", :u16),
        :union("ball", [
          ("live", [:number("holder", :u8)]),
          ("dead", [:number("restart_in", :u16)]),
        ]),
      ],
    ),
    ("over", [:number("winner", :u8)]),
  ]),
]

pub const warm_up: List<u8> = [0, 0, 0, 'L', 'I', 'S', 0, 0, 0, 0, 0, 0]

// The home side has 3, and trails by 2. The clock says 300, and play restarts in 5.
pub const dead_ball: List<u8> = [3, 0xfe, 0xff, 'L', 'I', 'S', 1, 0x2c, 1, 1, 5, 0]

// A smaller union, for tests of the layouts themselves.
pub const phase: Part = :union("phase", [("playing", [:number("seconds", :u16)]), ("over", [])])

// A field for tests in which only its name matters.
pub fn u8_named(name: Str) -> Part { :number(name, :u8) }

// The slots of match_parts.
pub table Place | slot: Int {
  home          | 0
  lead          | 1
  venue         | 2
  warm_up       | 3
  playing       | 4
  over          | 5
  warm_up_spare | 6
  clock         | 7
  live          | 8
  dead          | 9
  holder        | 10
  live_spare    | 11
  restart_in    | 12
  winner        | 13
  over_spare    | 14
}

pub table Action | code: u8 {
  add            | 1
  clear          | 2
  set            | 3
  require_in     | 1
  switch_to      | 2
}

// Packs an update by hand, whether or not it makes sense.
pub fn packed(actions: [(Action, Place)], values: [u8] = []) -> List<u8> {
  var mask = [u8(0); 4]
  for (action, place) in actions {
    mask[place.slot / 4] |= action.code << (2 * (place.slot % 4))
  }

  concat([mask, values])
}
