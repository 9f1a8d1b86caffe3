// Folding in an update itself, and not its bytes, so that its layout can be checked.

import codec
import fieldpatch { Layout, Update, View }
import random { Rng }
import sim
import tasks
import ./generate { Scene, World }
import ./samples { u8_named }

fn odds_layout() -> Layout { Layout.new([u8_named("odds"), u8_named("goals")]) }
fn ticker() -> View { View.new(odds_layout(), ["goals"]) }

fn Update.hex(self) -> Text { codec.hex(@bytes()) }

fn expect_a_panic(waiting: Update, later: Update) {
  sim.allow_panics(1)
  expect tasks.isolated(() => {
    var target = copy waiting
    target.fold_in_update(later)
  }) fails tasks.StopReport { reason: :panic, .. }
}

test "an update that wasn't narrowed doesn't get into what's waiting for a view" {
  var odds = Update.new(odds_layout())
  odds.set(odds_layout().number_field("odds"), 120)
  expect odds.hex() == "0378"
  expect_a_panic(Update.new(ticker().layout()), odds)
}

fn any_update(world: World, edit rng: Rng) -> Update {
  var update = Update.new(world.layout)
  update.fold_in(world.random_update(edit rng, world.random_record(edit rng)))
  update
}

// A view that hides nothing has the whole layout's id.
test "updates of a layout and of its views are only folded together if the ids match" (seed: u64) {
  var rng = random.new(seed)
  scene = Scene.random(edit rng)
  worlds = [scene.whole, scene.shown, World.random(edit rng)]
  (ours, theirs) = (worlds[rng.below(3)], worlds[rng.below(3)])
  later = any_update(theirs, edit rng)
  var waiting = Update.new(ours.layout)
  if ours.layout.id() == theirs.layout.id() {
    expect waiting.fold_in_update(later) succeeds
  } else {
    expect_a_panic(waiting, later)
  }
}
