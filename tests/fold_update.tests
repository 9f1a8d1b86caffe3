// Folding in an update itself, and not its bytes, so that its layout can be checked.

import fieldpatch { Layout, Rejected, Update, View }
import random { Rng }
import sim
import ./generate { Scene, World }
import ./helpers { bytes, expect_a_panic, hex, snapshot_of }
import ./samples { goals_only, odds_layout, phase }

fn update_of(layout: Layout, digits: Str) -> Update {
  var update = Update.new(layout)
  update.fold_in(bytes(digits))
  expect hex(update) == digits
  update
}

fn expect_folding_to_panic(waiting: Update, later: Update) {
  expect_a_panic(() => {
    var target = copy waiting
    target.fold_in_update(later)
  })
}

test "an update that wasn't narrowed doesn't get into what's waiting for a view" {
  var odds = Update.new(odds_layout())
  odds.set(odds_layout().number_field("odds"), 120)
  expect hex(odds) == "0378"
  expect_folding_to_panic(Update.new(goals_only().layout()), odds)
}

test "an update of another layout panics even if it's empty, and in either direction" {
  expect_folding_to_panic(Update.new(goals_only().layout()), Update.new(odds_layout()))
  expect_folding_to_panic(
    Update.new(odds_layout()),
    update_of(goals_only().layout(), each("00", "0101")),
  )
}

test "a narrowed update is folded into a snapshot, and is left as it was" {
  var waiting = snapshot_of(goals_only(), "fa02"), narrowed = Update.new(goals_only().layout())
  expect hex(waiting) == "0302"

  var goal = Update.new(odds_layout())
  goal.set(odds_layout().number_field("odds"), 120)
  goal.add(odds_layout().number_field("goals"), 1)
  expect hex(goal) == "077801"
  expect goals_only().narrow(goal.bytes(), edit narrowed) and hex(narrowed) == "0101"
  waiting.fold_in_update(narrowed)
  expect hex(waiting) == "0303" and hex(narrowed) == "0101"
}

test "layouts with the same id are the same, however they were made" {
  layout = odds_layout()
  var waiting = Update.new(layout)
  waiting.add(layout.number_field("goals"), 1)
  expect hex(waiting) == "0401"
  waiting.fold_in_update(update_of(odds_layout(), "0401"))
  expect hex(waiting) == "0402"
  waiting.fold_in_update(update_of(View.new(layout, ["odds", "goals"]).layout(), "04fe"))
  expect hex(waiting) == "00" and not waiting.has_change()
}

test "an update for a member that's ruled out is refused, and doesn't panic" {
  layout = Layout.new([phase])
  var finish = update_of(layout, "08"), tick = update_of(layout, "110500")
  expect finish.fold_in_update(tick) fails :wrong_member
  expect hex(finish) == "08"
  tick.fold_in_update(finish)
  expect hex(tick) == "09"
}

test "an update can be folded into itself, unless it rules itself out" {
  layout = Layout.new([phase])
  var tick = update_of(layout, "110500"), finish = update_of(layout, "09")
  tick.fold_in_update(tick)
  expect hex(tick) == "110a00"
  expect finish.fold_in_update(finish) fails :wrong_member
  expect hex(finish) == "09"
}

test "bytes can't say what layout they're for, so those that weren't narrowed can be accepted" {
  var waiting = snapshot_of(goals_only(), "fa02")
  waiting.fold_in(bytes("0378"))
  expect hex(waiting) == "0378"
}

fn any_update(world: World, edit rng: Rng) -> Update {
  var update = Update.new(world.layout)
  update.fold_in(world.random_update(edit rng, world.random_record(edit rng)))
  update
}

// A view that hides nothing has the whole layout's id.
test "updates of a layout and of its views are only folded together if the ids match" (seed: u64) {
  var rng = random.new(seed)
  scene = Scene.random(edit rng)
  worlds = [scene.whole, scene.shown, World.random(edit rng)]
  (ours, theirs) = (worlds[rng.below(3)], worlds[rng.below(3)])
  later = any_update(theirs, edit rng)
  var waiting = Update.new(ours.layout)
  if ours.layout.id() == theirs.layout.id() {
    expect waiting.fold_in_update(later) succeeds
  } else {
    expect_folding_to_panic(waiting, later)
  }
}

// The updates are for unrelated records, so some are refused.
test "folding in an update does what folding in its bytes does, and allocates nothing" (seed: u64) {
  var rng = random.new(seed)
  world = World.random(edit rng)
  var waiting = Update.new(world.layout), by_bytes = Update.new(world.layout)
  for _ in 0..10 {
    later = any_update(world, edit rng)
    var refusal: Rejected? = none, bytes_refusal: Rejected? = none
    allocated = sim.bytes_allocated(() => {
      waiting.fold_in_update(later) catch reason { refusal = reason }
    })

    by_bytes.fold_in(later.bytes()) catch reason { bytes_refusal = reason }
    expect waiting.bytes() == by_bytes.bytes() and refusal == bytes_refusal and allocated == 0
  }
}
