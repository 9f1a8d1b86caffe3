import fieldpatch { Layout, NotFound, Part }
import ./samples { dead_ball, match_parts, warm_up }

test "fields are packed in order, and a union is a tag and then its largest member" {
  layout = Layout.new(match_parts)
  expect layout.record_size() == 12
  expect layout.get(dead_ball, layout.number_field("home")) == 3
  expect layout.get(dead_ball, layout.number_field("lead")) == -2
  expect layout.get_bytes(dead_ball, layout.bytes_field("venue")) == "LIS".bytes
  expect layout.get(dead_ball, layout.number_field("phase.playing.clock")) == 300
  expect layout.get(dead_ball, layout.number_field("phase.playing.ball.dead.restart_in")) == 5
  expect layout.is_in(dead_ball, layout.member("phase.playing.ball.dead"))
}

test "a member that isn't in use can't be read" {
  layout = Layout.new(match_parts)
  expect layout.get(dead_ball, layout.number_field("phase.over.winner")) is none
  expect layout.get(dead_ball, layout.number_field("phase.playing.ball.live.holder")) is none

  // The byte where the ball's tag would be says "live", but there's no ball during the warm-up.
  expect not layout.is_in(warm_up, layout.member("phase.playing.ball.live"))

  noted = Layout.new([:union("note", [("blank", []), ("written", [:bytes("text", 1)])])])
  expect noted.get_bytes(noted.new_record(), noted.bytes_field("note.written.text")) is none
}

test "a path has to lead to the right kind of thing" {
  layout = Layout.new(match_parts)
  expect layout.number_field("clock") fails NotFound { path: "clock" }
  expect layout.number_field("venue") fails NotFound { path: "venue" }
  expect layout.bytes_field("home") fails NotFound { path: "home" }
  expect layout.member("home") fails NotFound { path: "home" }
}

fn union_of(member_count: Size) -> Part {
  :union("u", List.filled_by(member_count, tag => ("m{tag}", List<Part>())))
}

test "a layout that can't be used is refused" {
  expect Layout.new([:number("a", :u8), :bytes("a", 2)]) fails :repeated_name("a")
  expect Layout.new([:union("u", [("m", []), ("m", [])])]) fails :repeated_name("u.m")
  expect Layout.new([union_of(0)]) fails :no_members("u")
  expect Layout.new([union_of(257)]) fails :too_many_members("u")
  expect Layout.new([union_of(256)]).record_size() == 1

  huge: List<Part> = [:bytes("a", u32.max_value()), :bytes("b", 1)]
  expect Layout.new([:union("u", [("empty", []), ("huge", huge)])]) fails :too_large("u")
}

test "two unions can't have the same path, even if their members differ" {
  twins: List<Part> = [:union("phase", [("playing", [])]), :union("phase", [("over", [])])]
  expect Layout.new(twins) fails :repeated_name("phase")
  expect Layout.new([:union("u", [("m", twins)])]) fails :repeated_name("u.m.phase")
}
