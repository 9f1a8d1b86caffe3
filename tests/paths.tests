// A path mustn't make a part look as if it's in a union or a member that it isn't in.

import fieldpatch { BadLayout, Layout }
import ./samples { phase, u8_named }

test "a field beside a union can't have a path inside one of its members" {
  expect Layout.new([phase, u8_named("phase.playing.extra")]) fails BadLayout
  expect Layout.new([u8_named("phase.playing.extra"), phase]) fails BadLayout
}
