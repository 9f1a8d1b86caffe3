// A path mustn't make a part look as if it's in a union or a member that it isn't in.

import fieldpatch { BadLayout, Layout, Part, Update }
import random
import ./generate { dotted_parts }
import ./model { Spot }
import ./samples { four_gib, phase, u8_named, union_of_empty_members }

test "a field beside a union can't have a path inside one of its members" {
  expect Layout.new([phase, u8_named("phase.playing.extra")]) fails :misplaced(
    "phase.playing.extra"
  )
  expect Layout.new([u8_named("phase.playing.extra"), phase]) fails :misplaced(
    "phase.playing.extra"
  )
}

test "a union or a member can't have a path inside a member that it isn't in" {
  seconds = u8_named("seconds")
  expect Layout.new([
    :union("phase", [("playing", []), ("playing.extra", [seconds])]),
  ]) fails :misplaced("phase.playing.extra")

  // The seconds are in a member with that path, so they aren't the part at fault.
  expect Layout.new([phase, :union("phase.playing", [("x", [])])]) fails :misplaced("phase.playing")
}

test "a path can be misplaced at any depth" {
  ball: Part = :union("ball", [("live", []), ("dead", [])])
  expect Layout.new([
    :union("phase", [("playing", [ball, u8_named("ball.dead.reason")])]),
  ]) fails :misplaced("phase.playing.ball.dead.reason")
}

test "the misplaced part that's declared first is the one that's named" {
  expect Layout.new([
    phase,
    u8_named("phase.note"),
    u8_named("phase.playing.extra"),
  ]) fails :misplaced("phase.note")

  // All of a union's members come before the contents of any.
  expect Layout.new([
    :union("u", [("a", [phase, u8_named("phase.note")]), ("a.b", [])]),
  ]) fails :misplaced("u.a.b")
}

test "other names with dots are allowed, and so is a field with a union's path" {
  fields = ["phase", "phases.count", "home", "home.goals"].map(name => u8_named(name))
  expect Layout.new([phase] + fields).record_size() == 7

  halves: Part = :union("phase", [("half.1", [u8_named("home.shots")]), ("half.2", [])])
  expect Layout.new([halves]).record_size() == 2
}

test "any other reason to refuse a layout comes before a misplaced path" {
  note = u8_named("phase.note")
  expect Layout.new([phase, note, u8_named("phase.playing.seconds")]) fails :repeated_name(
    "phase.playing.seconds"
  )
  expect Layout.new([phase, note, :union("u", [])]) fails :no_members("u")

  expect Layout.new([phase, note, union_of_empty_members(257)]) fails :too_many_members("u")

  expect Layout.new([
    phase,
    note,
    :union("u", [("empty", []), ("huge", four_gib)]),
  ]) fails :too_large("u")
}

test "the reason says which part is misplaced" {
  expect "{BadLayout.misplaced("phase.note")}"
    == "phase.note is named as if it were in a union or a member that it isn't in"
}

// Whether a caller can read this field or member in the record, or change it.
fn is_in_use(layout: Layout, record: [u8], spot: Spot) -> Bool {
  var update = Update.new(layout), target = copy record
  is_readable = match spot.role {
    :number => {
      update.set(layout.number_field(spot.path), 9)
      layout.get(record, layout.number_field(spot.path)) is not none
    }
    :bytes => {
      update.set_bytes(layout.bytes_field(spot.path), [9])
      layout.get_bytes(record, layout.bytes_field(spot.path)) is not none
    }
    :member(_, _) => {
      update.require_in(layout.member(spot.path))
      layout.is_in(record, layout.member(spot.path))
    }
  }

  layout.apply(update.bytes(), edit target) catch :wrong_member { return is_readable }
  true
}

test "whatever has a path under a member's is only in use in that member" (seed: u64) {
  var rng = random.new(seed)
  for _ in 0..100 {
    parts = dotted_parts(edit rng, 1 + rng.below(3))
    layout = Layout.new(parts) catch :repeated_name(_) | :misplaced(_) { continue }
    spots = model.spots_of(parts)
    record = List.filled_by(layout.record_size(), _ => u8(rng.below(2)))
    for member in spots {
      if member.role is not :member(_, _) or is_in_use(layout, record, member) { continue }
      for spot in spots {
        if spot.path.starts_with("{member.path}.") { expect not is_in_use(layout, record, spot) }
      }
    }
  }
}

test "a layout is refused for just the part that comparing every two paths finds" (seed: u64) {
  var rng = random.new(seed)
  for _ in 0..100 {
    parts = dotted_parts(edit rng, 1 + rng.below(3))
    _ = Layout.new(parts) catch reason {
      if reason is :repeated_name(_) { continue }
      expect model.first_misplaced(parts) is some(path) and reason == :misplaced(path)
      continue
    }

    expect model.first_misplaced(parts) is none
  }
}
