// Asking whether an update is worth sending.

import fieldpatch { Layout, Update }
import ./generate { World, tiny_records }
import ./model
import ./samples { review_match, u8_fields }

test "a new or emptied update has no change" {
  layout = review_match()
  var update = Update.new(layout)
  expect not update.has_change()
  update.add(layout.number_field("home"), 1)
  expect update.has_change()
  update.reset()
  expect not update.has_change()
  expect not Update.new(Layout.new([])).has_change()
}

test "a switch is a change, and a requirement isn't" {
  layout = review_match()
  var update = Update.new(layout)
  update.require_in(layout.member("phase.playing.review.on"))
  expect not update.has_change()
  update.switch_to(layout.member("phase.playing"))
  expect update.has_change()
}

test "a change is found wherever it is in the mask, and what's after the mask is ignored" {
  for count in 1..=70 {
    layout = Layout.new(u8_fields(count))
    var update = Update.new(layout)
    for i in 0..count {
      update.set(layout.number_field("n{i}"), 255)
      expect update.has_change()
      update.reset()
      expect not update.has_change()
    }
  }
}

test "every update of a tiny layout says if it has a change, and alters no record if it hasn't" {
  world = World.tiny()
  for bytes in world.every_update().filter(update => world.is_well_formed(update)) {
    var update = Update.new(world.layout)
    update.fold_in(bytes)
    expect update.has_change() == model.has_change(model.unpack(world.spots, bytes))
    if update.has_change() { continue }
    for before in tiny_records {
      if world.outcome(update.bytes(), before) is :changed(after) { expect after == before }
    }
  }
}
