// The layouts, views, records and updates that several files of tests use.

import fieldpatch { Layout, Part, View }

// The ball match is small enough to work out by hand. Its inner union is `ball`.
//
// Offset  0     1..3  3..6   6      7..9     9         10..12
//         home  lead  venue  phase  (warm-up has nothing)
//                            1      clock    ball
//                                            0         holder
//                                            1         restart_in
//                            2      winner
pub const ball_match_parts: List<Part> = [
  :number("home", :u8),
  :number("lead", :i16),
  :bytes("venue", 3),
  :union("phase", [
    ("warm_up", []),
    (
      "playing",
      [
        :number("clock", :u16),
        :union("ball", [
          ("live", [:number("holder", :u8)]),
          ("dead", [:number("restart_in", :u16)]),
        ]),
      ],
    ),
    ("over", [:number("winner", :u8)]),
  ]),
]

pub fn ball_match() -> Layout { Layout.new(ball_match_parts) }

pub const warm_up: List<u8> = [0, 0, 0, 'L', 'I', 'S', 0, 0, 0, 0, 0, 0]

// The home side has 3, and trails by 2. The clock says 300, and play restarts in 5.
pub const dead_ball: List<u8> = [3, 0xfe, 0xff, 'L', 'I', 'S', 1, 0x2c, 1, 1, 5, 0]

// The ball match's slots.
pub table Place | slot: Int {
  home          | 0
  lead          | 1
  venue         | 2
  warm_up       | 3
  playing       | 4
  over          | 5
  warm_up_spare | 6
  clock         | 7
  live          | 8
  dead          | 9
  holder        | 10
  live_spare    | 11
  restart_in    | 12
  winner        | 13
  over_spare    | 14
}

pub table Action | code: u8 {
  add            | 1
  clear          | 2
  set            | 3
  require_in     | 1
  switch_to      | 2
}

// Packs an update of the ball match by hand, whether or not it makes sense.
pub fn packed(actions: [(Action, Place)], values: [u8] = []) -> List<u8> {
  var mask = [u8(0); 4]
  for (action, place) in actions {
    mask[place.slot / 4] |= action.code << (2 * (place.slot % 4))
  }

  concat([mask, values])
}

// The review match has parts for a view to hide, and its inner union is `review`. Its records and
// updates are written in hex.
pub fn review_match() -> Layout {
  review: Part = :union("review", [("off", []), ("on", [u8_named("camera")])])
  Layout.new([
    u8_named("home"),
    u8_named("corners"),
    u8_named("away"),
    :number("odds", :u16),
    :union("phase", [
      ("warm_up", []),
      ("playing", [:number("seconds", :u16), review, :bytes("scorer", 3)]),
      ("over", [:bytes("winner", 3)]),
    ]),
  ])
}

pub fn score() -> View { View.new(review_match(), ["away", "home", "away"]) }
pub fn ticker() -> View { View.new(review_match(), ["home", "away", "phase"]) }
pub fn scorer() -> View { View.new(review_match(), ["home", "phase.playing.scorer"]) }

// The home side leads 2-1, and the goal by "OLI" is under review on camera 4.
pub const in_review: Text = "020501fa00018c0a01044f4c49"

pub const tick: Text = "000401000100"
pub const goal: Text = "0104100f01044f4c49"
pub const whistle: Text = "002400304c4953"  // A tick, a switch to `over` and a winner, combined.

// An update of the odds looks just like one of the view's goals.
pub fn odds_layout() -> Layout { Layout.new([u8_named("odds"), u8_named("goals")]) }
pub fn goals_only() -> View { View.new(odds_layout(), ["goals"]) }

// The field `phase` has the same path as the union.
pub fn twin_layout() -> Layout {
  Layout.new([
    u8_named("phase"),
    u8_named("odds"),
    :union("phase", [("a", []), ("b", [u8_named("x")])]),
  ])
}

// The layout of README.md's first example.
pub const readme_match_parts: List<Part> = [
  :number("goals", :u8),
  :union("phase", [("playing", [:number("seconds", :u16)]), ("over", [:bytes("winner", 3)])]),
]

pub fn readme_match() -> Layout { Layout.new(readme_match_parts) }

pub fn readme_view() -> View {
  View.new(readme_match(), ["goals", "phase.playing", "phase.over"])
}

// A smaller union, for tests of the layouts themselves.
pub const phase: Part = :union("phase", [("playing", [:number("seconds", :u16)]), ("over", [])])

// A field for tests in which only its name matters.
pub fn u8_named(name: Str) -> Part { :number(name, :u8) }

// These are called n0, n1 and so on.
pub fn u8_fields(count: Size) -> List<Part> { List.filled_by(count, i => u8_named("n{i}")) }

pub fn union_of_empty_members(count: Size) -> Part {
  :union("u", List.filled_by(count, tag => ("m{tag}", List<Part>())))
}

// A union with as many members as there can be, which have long fields, between two numbers.
pub fn widest_union_parts() -> List<Part> {
  members = List.filled_by(256, tag => {
    parts: List<Part> = [:bytes("text", u32(tag + 100)), :number("count", :u32)]
    ("m{tag}", parts)
  })

  [:number("before", :u8), :union("u", members), :number("after", :u64)]
}

// An empty member beside these would leave too much of its union unused.
pub const four_gib: List<Part> = [:bytes("a", u32.max_value()), :bytes("b", 1)]
