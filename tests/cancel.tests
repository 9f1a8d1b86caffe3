// Additions that come to zero are dropped.

import codec
import fieldpatch { Layout, Number, Update }
import random
import sim
import ./generate { World }
import ./helpers { bytes, hex }
import ./model
import ./samples { ball_match, goal, in_review, packed, review_match, score, u8_fields }

// An update in hex, and whether it has a change.
fn Update.summary(self) -> (Text, Bool) { (hex(self), @has_change()) }

fn Update.add_each(edit self, path: Str, amounts: [Int]) {
  for amount in amounts { @add(review_match().number_field(path), amount) }
}

fn after_adding(path: Str, amounts: [Int]) -> (Text, Bool) {
  var update = Update.new(review_match())
  update.add_each(path, amounts)
  update.summary()
}

test "additions that come to zero leave nothing" {
  expect after_adding("home", []) == ("00000000", false)
  expect after_adding("home", [1]) == ("0100000001", true)
  expect after_adding("home", [1, -1]) == ("00000000", false)
  expect after_adding("home", [0]) == ("00000000", false)
  expect after_adding("home", [1, 0]) == ("0100000001", true)
}

test "zero is at the field's width" {
  expect after_adding("home", [200, 56]) == ("00000000", false)
  expect after_adding("odds", [200, 56]) == ("400000000001", true)
  expect after_adding("odds", [200, 56, -256]) == ("00000000", false)
}

test "two halves of its range cancel in any number, even in a very short update" {
  number = each(Number.all)
  layout = Layout.new([:number("n", number)])
  var update = Update.new(layout)
  half = i128(1) << (8 * number.size - 1)
  update.add(layout.number_field("n"), half)
  expect update.bytes().size == 1 + number.size
  update.add(layout.number_field("n"), half)
  expect update.summary() == ("00", false)
}

test "the values after a dropped one move up, and a later addition starts afresh" {
  layout = review_match()
  var update = Update.new(layout)
  update.add_each("home", [1])
  update.add_each("corners", [2])
  update.set(layout.number_field("odds"), 250)
  expect update.summary() == ("c50000000102fa00", true)
  update.fold_in(bytes("04000000fe"))
  expect update.summary() == ("c100000001fa00", true)
  update.add_each("corners", [3])
  expect update.summary() == ("c50000000103fa00", true)
  update.reset()
  expect not update.has_change()
}

test "a field that's set stays set, whatever is added to it" {
  cases: List<(List<Int>, Text)> = [([1, -1], "0300000005"), ([-5], "0300000000")]
  for (amounts, expected) in cases {
    var update = Update.new(review_match())
    update.set(review_match().number_field("home"), 5)
    update.add_each("home", amounts)
    expect update.summary() == (expected, true)
  }
}

test "a field that's cleared and then added to is set, even to zero" {
  amounts: List<Int> = each([1, -1], [0])
  var update = Update.new(review_match())
  update.clear(review_match().number_field("home"))
  update.add_each("home", amounts)
  expect update.summary() == ("0300000000", true)
}

test "a goal and its undo cancel out in a view of the score" {
  var record = bytes(in_review), undo = Update.new(review_match())
  review_match().apply_with_undo(bytes(goal), edit record, edit undo)
  expect hex(undo) == "0104100fff044f4c49"

  var narrowed = Update.new(score().layout()), waiting = Update.new(score().layout())
  expect score().narrow(bytes(goal), edit narrowed) and narrowed.summary() == ("0101", true)
  waiting.fold_in(narrowed.bytes())
  expect score().narrow(undo.bytes(), edit narrowed) and narrowed.summary() == ("01ff", true)
  waiting.fold_in(narrowed.bytes())
  expect waiting.summary() == ("00", false)
}

test "a switch stays when the additions inside it cancel out" {
  var update = Update.new(review_match())
  update.switch_to(review_match().member("phase.playing"))
  update.add_each("phase.playing.seconds", [5, -5])
  expect update.summary() == ("00080000", true)
}

test "a switch that stands in for their requirement stays when additions cancel out" {
  layout = ball_match()
  var update = Update.new(layout)
  update.switch_to(layout.member("phase.playing"))
  for amount in [5, -5] {
    update.add(layout.number_field("phase.playing.ball.live.holder"), amount)
  }

  expect update.bytes() == packed([(:switch_to, :playing), (:switch_to, :live)])
}

test "additions that cancel out are still only for their member" {
  amounts: List<Int> = each([5, -5], [0])
  expect after_adding("phase.playing.seconds", amounts) == ("00040000", false)

  var warm_up = review_match().new_record()
  expect review_match().apply(bytes("00040000"), edit warm_up) fails :wrong_member

  var finish = Update.new(review_match())
  finish.switch_to(review_match().member("phase.over"))
  expect finish.add_each("phase.playing.seconds", amounts) fails :wrong_member
}

// It adds 0 to `home` and 1 to `away`.
const from_older_sender: Text = "110000000001"

test "an older sender's addition of zero is dropped by folding, and by nothing else" {
  var waiting = Update.new(review_match())
  waiting.fold_in(bytes(from_older_sender))
  expect waiting.summary() == ("1000000001", true)

  var record = bytes(in_review), undo = Update.new(review_match())
  review_match().apply_with_undo(bytes(from_older_sender), edit record, edit undo)
  expect codec.hex(record) == "020502fa00018c0a01044f4c49"
  expect undo.summary() == ("1100000000ff", true)

  var narrowed = Update.new(score().layout())
  expect score().narrow(bytes(from_older_sender), edit narrowed)
  expect narrowed.summary() == ("050001", true)
}

test "a narrowed addition of zero is a change, until its own field is added to" {
  var narrowed = Update.new(score().layout())
  _ = score().narrow(bytes(from_older_sender), edit narrowed)
  narrowed.fold_in(bytes("04ff"))
  expect narrowed.summary() == ("0100", true)
  narrowed.add(score().layout().number_field("home"), 0)
  expect narrowed.summary() == ("00", false)
}

test "an update that's refused cancels nothing" {
  var update = Update.new(review_match())
  update.add_each("home", [1])
  expect update.fold_in(bytes("01000000ff00")) fails :wrong_update_size
  expect update.summary() == ("0100000001", true)
}

// Half of the updates are followed by their undos, so that additions of every width cancel.
test "a backlog with undos in it is packed as the plain version says" (seed: u64) {
  var rng = random.new(seed)
  world = World.random(edit rng)
  start = world.random_record(edit rng)
  var record = copy start, waiting = Update.new(world.layout), undo = Update.new(world.layout)
  var changes = List<model.Change>()
  for step in 0..8 {
    is_undone = step % 2 == 1 and rng.chance(0.5)
    update = if is_undone { copy undo.bytes() } else { world.random_update(edit rng, record) }
    world.layout.apply_with_undo(update, edit record, edit undo)
    changes.append(model.unpack(world.spots, update))

    var has_change = false
    allocated = sim.bytes_allocated(() => {
      waiting.fold_in(update)
      has_change = waiting.has_change()
    })

    expect allocated == 0
    expect world.field_changes(waiting.bytes()) == model.folded_fields(world.spots, changes)
    expect has_change == model.has_change(model.unpack(world.spots, waiting.bytes()))
    expect world.outcome(waiting.bytes(), start) == :changed(record)
    expect has_change or record == start
  }
}

test "after random steps up and down, just the counters that have moved are waiting" (seed: u64) {
  var rng = random.new(seed)
  layout = Layout.new(u8_fields(200))
  var waiting = Update.new(layout), totals = List.filled(200, 0)
  for _ in 0..400 {
    (i, amount) = (rng.below(200), if rng.chance(0.5) { 1 } else { -1 })
    waiting.add(layout.number_field("n{i}"), amount)
    totals[i] += amount
  }

  values = totals.map(total => u8.wrap(total))
  expect waiting.bytes()
    == generate.mask_of(values.map(value => u8(value != 0))) + values.filter(value => value != 0)
}
