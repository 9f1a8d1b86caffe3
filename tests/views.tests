// Making a view.

import codec
import fieldpatch { Layout, NotFound, View }
import random
import ./generate { random_paths, usable_parts }
import ./helpers { hex, snapshot_of }
import ./model
import ./samples { four_gib, review_match, score, scorer, ticker, twin_layout, u8_named }

test "a view's layout is the one that a subscriber would declare by hand" {
  expect codec.hex(score().layout().id()) == "d0588e79cc5ebd3e"
  expect score().layout().id() == Layout.new([u8_named("home"), u8_named("away")]).id()
  expect score().layout().number_field("odds") fails NotFound { path: "odds" }
  expect codec.hex(ticker().layout().id()) == "797da7572f352cb6"
  expect codec.hex(scorer().layout().id()) == "4e8cfd1acdb4e840"
  expect [score(), ticker(), scorer()].map(view => view.layout().record_size()) == [2, 3, 5]
}

test "a member shows all that's in it, and a field shows the unions around it" {
  layout = review_match()
  expect View.new(layout, ["phase.playing"]).layout().record_size() == 8
  expect View.new(layout, ["phase.playing.review.on.camera"]).layout().record_size() == 3
  expect View.new(layout, ["phase.warm_up"]).layout().record_size() == 1
  expect View.new(layout, []).layout().record_size() == 0
}

test "a field and a union with the same path are both shown" {
  expect View.new(twin_layout(), ["phase"]).layout().record_size() == 2

  // Here the union is only shown for what's in it, which doesn't show the field.
  expect View.new(twin_layout(), ["phase.b.x"]).layout().number_field("phase") fails NotFound { .. }
}

test "a view is refused for the first path that names nothing" {
  layout = review_match()
  expect View.new(layout, ["home", "phase.extra", "shots"]) fails NotFound { path: "phase.extra" }

  path: Text = each("", "phase.", "phase.playing.", "seconds", "phase.over.seconds")
  expect View.new(layout, ["phase.playing", path]) fails NotFound { path }
}

test "a path doesn't show a field whose name only begins with it" {
  layout = Layout.new([u8_named("home"), u8_named("home.odds"), u8_named("away.goals")])
  expect View.new(layout, ["home"]).layout().record_size() == 1
  expect View.new(layout, ["away"]) fails NotFound { path: "away" }
}

test "a view keeps the whole name of a field that begins with its member's path" {
  layout = Layout.new([:union("u", [("a", [u8_named("u.a.x"), u8_named("y")])])])
  view = View.new(layout, ["u.a.u.a.x"])
  expect codec.hex(view.layout().id()) == "402e75b5b82dccc4"
  expect view.layout().id() == Layout.new([:union("u", [("a", [u8_named("u.a.x")])])]).id()
  expect hex(snapshot_of(view, "000709")) == "0e07"
}

test "a view is refused if its layout would be" {
  layout = Layout.new([:union("u", [("x", four_gib), ("y", four_gib)])])
  expect View.new(layout, ["u.x"]) fails :too_large("u")
  expect View.new(layout, ["u.x", "u.z"]) fails NotFound { path: "u.z" }
  expect View.new(layout, ["u.x", "u.y.b"]) succeeds
}

test "a random view has the plain version's layout, and so does a view of that" (seed: u64) {
  var rng = random.new(seed)
  var parts = usable_parts(edit rng)
  var layout = Layout.new(parts)
  for _ in 0..2 {
    paths = random_paths(edit rng, parts)
    layout = View.new(layout, paths).layout()
    parts = model.view_of(parts, paths)
    expect layout.id() == model.id_of(parts)
  }
}
