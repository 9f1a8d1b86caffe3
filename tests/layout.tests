import fieldpatch { Layout, NotFound, Part, Update }
import random { Rng }
import ./model
import ./samples { ball_match, dead_ball, four_gib, union_of_empty_members, warm_up }

test "fields are packed in order, and a union is a tag and then its largest member" {
  layout = ball_match()
  expect layout.record_size() == 12
  expect layout.get(dead_ball, layout.number_field("home")) == 3
  expect layout.get(dead_ball, layout.number_field("lead")) == -2
  expect layout.get_bytes(dead_ball, layout.bytes_field("venue")) == "LIS".bytes
  expect layout.get(dead_ball, layout.number_field("phase.playing.clock")) == 300
  expect layout.get(dead_ball, layout.number_field("phase.playing.ball.dead.restart_in")) == 5
  expect layout.is_in(dead_ball, layout.member("phase.playing.ball.dead"))
}

test "a member that isn't in use can't be read" {
  layout = ball_match()
  expect layout.get(dead_ball, layout.number_field("phase.over.winner")) is none
  expect layout.get(dead_ball, layout.number_field("phase.playing.ball.live.holder")) is none

  // The byte where the ball's tag would be says "live", but there's no ball during the warm-up.
  expect not layout.is_in(warm_up, layout.member("phase.playing.ball.live"))

  noted = Layout.new([:union("note", [("blank", []), ("written", [:bytes("text", 1)])])])
  expect noted.get_bytes(noted.new_record(), noted.bytes_field("note.written.text")) is none
}

test "a path has to lead to the right kind of thing" {
  layout = ball_match()
  expect layout.number_field("clock") fails NotFound { path: "clock" }
  expect layout.number_field("venue") fails NotFound { path: "venue" }
  expect layout.bytes_field("home") fails NotFound { path: "home" }
  expect layout.member("home") fails NotFound { path: "home" }
}

test "a layout that can't be used is refused" {
  expect Layout.new([:number("a", :u8), :bytes("a", 2)]) fails :repeated_name("a")
  expect Layout.new([:union("u", [("m", []), ("m", [])])]) fails :repeated_name("u.m")
  expect Layout.new([union_of_empty_members(0)]) fails :no_members("u")
  expect Layout.new([union_of_empty_members(257)]) fails :too_many_members("u")
  expect Layout.new([union_of_empty_members(256)]).record_size() == 1

  expect Layout.new([:union("u", [("empty", []), ("huge", four_gib)])]) fails :too_large("u")
}

test "two unions can't have the same path, even if their members differ" {
  twins: List<Part> = [:union("phase", [("playing", [])]), :union("phase", [("over", [])])]
  expect Layout.new(twins) fails :repeated_name("phase")
  expect Layout.new([:union("u", [("m", twins)])]) fails :repeated_name("u.m.phase")
}

// These have so few names that two paths are often the same.
fn parts_with_few_names(edit rng: Rng, depth: Int) -> List<Part> {
  names: List<Text> = ["a", "b", "c", "a.b"]
  List.filled_by(rng.below(4), _ => {
    name = names[rng.below(4)]
    if depth == 0 or rng.chance(0.3) { return :number(name, :u8) }
    members = List.filled_by(1 + rng.below(2), _ => {
      (names[rng.below(4)], parts_with_few_names(edit rng, depth - 1))
    })

    :union(name, members)
  })
}

test "in any layout that's accepted, a switch leaves the union's other members" (seed: u64) {
  var rng = random.new(seed)
  parts = parts_with_few_names(edit rng, 1 + rng.below(2))
  layout = Layout.new(parts) catch :repeated_name(_) | :misplaced(_) { return }
  spots = model.spots_of(parts)
  var record = layout.new_record()
  for spot in spots {
    :member(_, union) = spot.role else continue
    var update = Update.new(layout)
    update.switch_to(layout.member(spot.path))
    layout.apply(update.bytes(), edit record) catch :wrong_member { continue }
    for other in spots {
      if other.role is :member(_, theirs) and theirs == union {
        expect layout.is_in(record, layout.member(other.path)) == (other.path == spot.path)
      }
    }
  }
}

test "a layout is refused just if a path is repeated, or else is misplaced" (seed: u64) {
  var rng = random.new(seed)
  parts = parts_with_few_names(edit rng, 1 + rng.below(2))
  spots = model.spots_of(parts)
  paths = spots.map(spot => spot.path).filter(path => not path.is_empty())
  unions = spots.filter_map(spot => if spot.role is :member(0, union) { some(union) } else { none })
  var misplaced: Text? = none
  _ = Layout.new(parts) catch reason {
    if reason is :misplaced(path) {
      misplaced = path
    } else {
      expect reason is :repeated_name(path)
        and (paths.count(other => other == path) > 1 or unions.count(other => other == path) > 1)
      return
    }
  }

  expect Set.of(paths).size == paths.size and Set.of(unions).size == unions.size
  expect misplaced == model.first_misplaced(parts)
}
