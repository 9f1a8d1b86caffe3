import fieldpatch { Layout, Update }
import random
import ./generate { World, tiny_records }
import ./model
import ./samples { ball_match, ball_match_parts, dead_ball, packed }

fn combined(updates: [List<u8>]) -> List<u8> { combined_in(ball_match(), updates) }

fn combined_in(layout: Layout, updates: [List<u8>]) -> List<u8> {
  var all = Update.new(layout)
  for update in updates {
    before = copy all.bytes()
    all.fold_in(update) catch reason {
      expect all.bytes() == before
      fail reason
    }
  }

  all.bytes()
}

test "each pair of changes to a field becomes one change" {
  (set, add, clear) =
    (packed([(:set, :home)], [200]), packed([(:add, :home)], [100]), packed([(:clear, :home)]))
  expect combined([add, add]) == packed([(:add, :home)], [200])
  expect combined([set, add]) == packed([(:set, :home)], [44])
  expect combined([clear, add]) == packed([(:set, :home)], [100])

  earlier = each(set, add, clear)
  expect combined([earlier, set]) == set
  expect combined([earlier, clear]) == clear
}

test "values stay in slot order as they come and go" {
  ends = packed([(:add, :home), (:set, :venue)], [1, 'O', 'S', 'L'])
  middle = packed([(:set, :lead)], [7, 8])
  expect combined([ends, middle])
    == packed([(:add, :home), (:set, :lead), (:set, :venue)], [1, 7, 8, 'O', 'S', 'L'])
  expect combined([ends, middle, packed([(:clear, :lead)])])
    == packed([(:add, :home), (:clear, :lead), (:set, :venue)], [1, 'O', 'S', 'L'])
}

test "a switch discards the changes to its union, and keeps their requirements" {
  pass =
    packed([(:add, :home), (:require_in, :playing), (:require_in, :live), (:set, :holder)], [1, 9])
  finish = packed([(:switch_to, :over), (:set, :winner)], [2])
  both = combined([pass, finish])
  expect both == packed(
    [
      (:add, :home),
      (:require_in, :playing),
      (:require_in, :live),
      (:switch_to, :over),
      (:set, :winner),
    ],
    [1, 2],
  )
  expect World.of(ball_match_parts).outcome(both, dead_ball) == :rejected(:wrong_member)
}

test "switching away and back doesn't revive what was waiting" {
  start = packed([(:switch_to, :playing)])
  tick = packed([(:require_in, :playing), (:add, :clock)], [1, 0])
  expect combined([start, tick, packed([(:switch_to, :over)]), start]) == start
  expect combined([start, tick, start]) == start
}

test "an update for a member that the earlier one rules out is rejected" {
  earlier = each(
    packed([(:switch_to, :over)]),
    packed([(:require_in, :warm_up)]),
    packed([(:require_in, :playing), (:require_in, :live)]),
    packed([(:require_in, :playing), (:require_in, :dead), (:switch_to, :playing)]),
  )

  later = packed([(:add, :home), (:require_in, :playing), (:require_in, :dead)], [1])
  expect combined([earlier, later]) fails :wrong_member
}

test "a malformed update isn't folded in" {
  goal = packed([(:add, :home)], [1])
  expect combined([goal, goal + [0]]) fails :wrong_update_size
  expect combined([goal, packed([(:clear, :home), (:clear, :clock)])]) fails :bad_mask
}

test "an update that has been reset does nothing" {
  var update = Update.new(ball_match())
  update.fold_in(packed([(:switch_to, :over), (:set, :winner)], [2]))
  update.reset()
  expect update.bytes() == packed([])
}

test "every pair of a tiny layout's updates combines exactly, unless no record accepts both" {
  world = World.tiny()
  updates = world.every_update().filter(update => world.is_well_formed(update))
  for earlier in updates {
    for later in updates {
      in_order = tiny_records.map(record => model.outcome(world.spots, [earlier, later], record))
      if in_order.all(outcome => outcome is :rejected(_)) {
        expect combined_in(world.layout, [earlier, later]) fails :wrong_member
      } else {
        both = combined_in(world.layout, [earlier, later])
        expect tiny_records.map(record => model.outcome(world.spots, [both], record)) == in_order
      }
    }
  }
}

test "a backlog has the effect of its updates in order, however they're grouped" (seed: u64) {
  var rng = random.new(seed)
  world = World.random(edit rng)
  start = world.random_record(edit rng)
  var record = copy start, updates = List<List<u8>>()
  for _ in 0..2 + rng.below(8) {
    update = world.random_update(edit rng, record)
    world.layout.apply(update, edit record)
    updates.push(update)
  }

  cut = rng.below(updates.size)
  halves = [combined_in(world.layout, updates[..cut]), combined_in(world.layout, updates[cut..])]
  for all in [combined_in(world.layout, updates), combined_in(world.layout, halves)] {
    for target in [start, world.random_record(edit rng)] {
      expect world.outcome(all, target) == model.outcome(world.spots, updates, target)
    }
  }
}

test "every malformed mask of a tiny layout is refused for the model's reason" {
  world = World.tiny()
  for update in world.every_update() {
    for sent in [update, update + [0], update[..update.size - 1]] {
      _ = model.unpack(world.spots, sent) catch reason {
        expect combined_in(world.layout, [sent]) fails refusal and refusal == reason
        continue
      }
    }
  }
}

// It's proved that a fold is never refused needlessly. This is the other half.
test "updates for unrelated records are only folded if some record accepts both" (seed: u64) {
  var rng = random.new(seed)
  world = World.random(edit rng)
  for _ in 0..10 {
    updates = List.filled_by(2, _ => world.random_update(edit rng, world.random_record(edit rng)))
    var both = Update.new(world.layout)
    both.fold_in(updates[0])
    both.fold_in(updates[1]) catch :wrong_member { continue }

    var record = world.layout.new_record()
    for change in model.unpack(world.spots, both.bytes()) {
      if change.step is :require_in and change.spot.role is :member(tag, _) {
        record[change.spot.offset] = tag
      }
    }

    expect model.outcome(world.spots, updates, record) is :changed(_)
  }
}
