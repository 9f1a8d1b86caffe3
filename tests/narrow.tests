import fieldpatch { Layout, Part, Update, View }
import random
import ./generate { Scene, tiny_scenes }
import ./helpers { bytes, hex, seen_after }
import ./model
import ./samples { goal, in_review, review_match, score, scorer, tick, ticker, u8_named, whistle }

// The narrowed update in hex, and whether any change is left.
fn narrowed(view: View, update: Str) -> (Text, Bool) {
  var out = Update.new(view.layout())
  has_change = view.narrow(bytes(update), edit out)
  (hex(out), has_change)
}

test "only the changes to shown fields are kept" {
  expect narrowed(score(), "d40000000101fa00") == ("0401", true)
  expect narrowed(score(), goal) == ("0101", true)
  expect narrowed(ticker(), goal) == ("410001", true)
  expect narrowed(scorer(), goal) == ("110c014f4c49", true)
}

test "a requirement is kept, but isn't a change" {
  expect narrowed(score(), tick) == ("00", false)
  expect narrowed(ticker(), tick) == ("4000", false)
  expect seen_after(ticker(), "4000", "000000") fails :wrong_member
}

test "adding 0 and clearing are changes" {
  expect narrowed(score(), "0100000000") == ("0100", true)
  expect narrowed(score(), "02000000") == ("02", true)
}

test "a hidden union leaves no trace" {
  without_camera = "0104000c014f4c49"
  expect narrowed(scorer(), without_camera) == ("110c014f4c49", true)
}

test "a kept switch hints that a hidden field has changed" {
  ball: Part = :union("ball", [("live", [u8_named("holder")]), ("dead", [])])
  layout = Layout.new([:union("phase", [("warm_up", []), ("playing", [ball])])])
  view = View.new(layout, ["phase.playing.ball"])
  var update = Update.new(layout)
  update.switch_to(layout.member("phase.playing"))
  expect hex(update) == "0800" and narrowed(view, "0800") == ("0800", true)
  update.add(layout.number_field("phase.playing.ball.live.holder"), 5)
  expect hex(update) == "880405" and narrowed(view, "880405") == ("8800", true)
}

test "a combined update is narrowed like any other" {
  expect narrowed(score(), whistle) == ("00", false)
  expect narrowed(scorer(), whistle) == ("9000", true)
  expect seen_after(scorer(), "9000", "02014f4c49") == "0202000000"
  expect seen_after(scorer(), "9000", "0202000000") fails :wrong_member
}

test "an undo is narrowed like any other update" {
  var record = bytes(in_review), undo = Update.new(review_match())
  review_match().apply_with_undo(bytes(whistle), edit record, edit undo)
  expect hex(undo) == "0018230f8c0a044f4c49"
  expect narrowed(scorer(), "0018230f8c0a044f4c49") == ("600c4f4c49", true)
  expect seen_after(scorer(), "600c4f4c49", "0202000000") == "02014f4c49"
}

test "damage in a hidden part is refused, and the supplied update is left alone" {
  view = score()
  var out = Update.new(view.layout())
  _ = view.narrow(bytes("d40000000101fa00"), edit out)
  expect view.narrow(bytes("0004010001"), edit out) fails :wrong_update_size
  expect view.narrow(bytes("000001000100"), edit out) fails :bad_mask
  expect hex(out) == "0401"
}

// `out` is reused from one call to the next, so that anything left over would show.
fn check_against_model(scene: Scene, update: [u8], edit out: Update) {
  before = copy out.bytes()
  changes = model.unpack(scene.whole.spots, update) catch expected {
    _ = scene.view.narrow(update, edit out) catch reason {
      expect reason == expected and out.bytes() == before
      return
    }

    panic("a malformed update was narrowed")
  }

  kept = model.narrowed(scene.shown.spots, changes)
  expect scene.view.narrow(update, edit out) == model.has_change(kept)
  expect model.unpack(scene.shown.spots, out.bytes()) == kept
  expect out.has_change() == model.has_change(kept)
}

test "every update of a tiny layout is narrowed as the plain version says, in every view" {
  scenes = tiny_scenes()
  world = scenes[0].whole
  updates = world.every_update().filter(update => world.is_well_formed(update))
  for scene in scenes {
    var out = Update.new(scene.shown.layout)
    for update in updates { check_against_model(scene, update, edit out) }
  }
}

test "random updates are narrowed as the plain version says, even if they're damaged" (seed: u64) {
  var rng = random.new(seed)
  scene = Scene.random(edit rng)
  var out = Update.new(scene.shown.layout)
  for _ in 0..10 {
    var update = scene.whole.random_update(edit rng, scene.whole.random_record(edit rng))
    check_against_model(scene, update, edit out)
    if update.is_empty() or rng.chance(0.2) {
      update.push(u8(rng.below(256)))
    } else if rng.chance(0.2) {
      update.truncate(rng.below(update.size))
    } else {
      update[rng.below(update.size)] ^= u8(1) << rng.below(8)
    }

    check_against_model(scene, update, edit out)
  }
}
