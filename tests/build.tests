import fieldpatch { DoesNotFit, Layout, Update }
import random { Rng }
import ./generate { World }
import ./model { Change, Outcome, Spot }
import ./samples { ball_match, packed }

test "calls in any order are packed in slot order, with the members that they need" {
  layout = ball_match()
  var update = Update.new(layout)
  update.set(layout.number_field("phase.playing.ball.live.holder"), 9)
  update.clear_bytes(layout.bytes_field("venue"))
  update.add(layout.number_field("lead"), -2)
  expect update.bytes() == packed(
    [
      (:add, :lead),
      (:clear, :venue),
      (:require_in, :playing),
      (:require_in, :live),
      (:set, :holder),
    ],
    [0xfe, 0xff, 9],
  )
}

test "a value that doesn't fit its field is refused" {
  layout = ball_match()
  (home, lead) = (layout.number_field("home"), layout.number_field("lead"))
  var update = Update.new(layout)
  expect update.set(home, each(-1, 256)) fails DoesNotFit {}
  expect update.set(lead, each(-32_769, 32_768)) fails DoesNotFit {}
  expect update.add(home, each(-256, 256)) fails DoesNotFit {}
  expect update.set_bytes(layout.bytes_field("venue"), each("OS", "OSLO")) fails DoesNotFit {}
  expect update.bytes() == packed([])
}

test "the widest numbers can be set and added over their whole range" {
  layout = Layout.new([:number("id", :u64), :number("balance", :i64)])
  (id, balance) = (layout.number_field("id"), layout.number_field("balance"))
  var update = Update.new(layout), record = layout.new_record()
  update.set(id, u64.max_value())
  update.set(balance, Int.max_value())
  update.add(balance, -i128(u64.max_value()))
  layout.apply(update.bytes(), edit record)
  expect layout.get(record, id) == i128(u64.max_value())
  expect layout.get(record, balance) == i128(Int.min_value())
}

test "a change to a member that has been ruled out leaves the update as it was" {
  layout = ball_match()
  var update = Update.new(layout)
  update.switch_to(layout.member("phase.over"))
  expect update.clear(layout.number_field("phase.playing.ball.live.holder")) fails :wrong_member
  expect update.switch_to(layout.member("phase.playing.ball.dead")) fails :wrong_member
  expect update.require_in(layout.member("phase.warm_up")) fails :wrong_member
  expect update.bytes() == packed([(:switch_to, :over)])
}

// Makes one call about the spot, and returns the model's version of it.
fn random_call(edit rng: Rng, layout: Layout, spot: Spot, edit update: Update) -> Change {
  value = generate.random_value(edit rng, spot.size)
  choice = rng.below(3)
  match spot.role {
    :member(_, _) => {
      member = layout.member(spot.path)
      if choice == 0 { update.require_in(member) } else { update.switch_to(member) }
      Change { spot, step: if choice == 0 { :require_in } else { :switch_to } }
    }
    :bytes => {
      field = layout.bytes_field(spot.path)
      if choice == 0 { update.clear_bytes(field) } else { update.set_bytes(field, value) }
      Change { spot, step: if choice == 0 { :clear } else { :set(value) } }
    }
    :number => {
      field = layout.number_field(spot.path)
      if choice == 0 {
        update.clear(field)
        return Change { spot, step: :clear }
      } else if choice == 1 {
        update.add(field, value.load_le64_padded())
        return Change { spot, step: :add(value) }
      }

      // This is in range whether or not the field is signed.
      update.set(field, value[0] / 2)
      Change { spot, step: :set(copy u64(value[0] / 2).le_bytes()[..spot.size]) }
    }
  }
}

fn outcome_in_order(world: World, changes: [Change], before: [u8]) -> Outcome {
  var record = copy before
  for change in changes {
    if not world.is_in(record, change.spot.parent) { return :rejected(:wrong_member) }
    model.make(change, edit record) catch reason { return :rejected(reason) }
  }

  :changed(record)
}

test "a built update has the effect of its calls in order" (seed: u64) {
  var rng = random.new(seed)
  world = World.random(edit rng)
  start = world.random_record(edit rng)
  var update = Update.new(world.layout), record = copy start, changes = List<Change>()
  for _ in 0..40 {
    spot = rng.choice(world.spots) else break
    if spot.path.is_empty() or not world.is_in(record, spot.parent) { continue }

    // A requirement that this record doesn't meet is tried on a copy, and then dropped.
    var longer = copy update
    change = random_call(edit rng, world.layout, spot, edit longer) catch :wrong_member {
      expect not world.is_in(record, spot.path) and spot.role is :member(_, _)
      continue
    }

    changes.push(change)
    for target in [start, world.random_record(edit rng)] {
      expect world.outcome(longer.bytes(), target) == outcome_in_order(world, changes, target)
    }

    expect world.field_changes(longer.bytes()) == model.folded_fields(world.spots, changes)
    model.make(change, edit record) catch :wrong_member {
      _ = changes.pop()
      continue
    }

    update = longer
  }
}
