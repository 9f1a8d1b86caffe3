// A layout that's small enough to work out by hand.

import fieldpatch { Part }

// Offset  0     1..3  3..6   6      7..9     9         10..12
//         home  lead  venue  phase  (warm-up has nothing)
//                            1      clock    ball
//                                            0         holder
//                                            1         restart_in
//                            2      winner
pub const match_parts: List<Part> = [
  :number("home", :u8),
  :number("lead", :i16),
  :bytes("venue", 3),
  :union("phase", [
    ("warm_up", []),
    (
      "playing",
      [
        :number("clock", :u16),
        :union("ball", [
          ("live", [:number("holder", :u8)]),
          ("dead", [:number("restart_in", :u16)]),
        ]),
      ],
    ),
    ("over", [:number("winner", :u8)]),
  ]),
]

pub const warm_up: List<u8> = [0, 0, 0, 'L', 'I', 'S', 0, 0, 0, 0, 0, 0]

// The home side has 3, and trails by 2. The clock says 300, and play restarts in 5.
pub const dead_ball: List<u8> = [3, 0xfe, 0xff, 'L', 'I', 'S', 1, 0x2c, 1, 1, 5, 0]
