import fieldpatch { Layout }
import random
import ./generate { World, tiny_records }
import ./helpers { applied }
import ./model
import ./samples { ball_match, dead_ball, packed, warm_up }

test "the format, worked by hand" {
  // It adds 2 to home, sets lead to -1, clears venue, requires playing and adds 256 to its clock.
  update: List<u8> = [0b00_10_11_01, 0b01_00_00_01, 0, 0, 2, 0xff, 0xff, 0, 1]
  expect applied(ball_match(), update, dead_ball) == [5, 0xff, 0xff, 0, 0, 0, 1, 0x2c, 2, 1, 5, 0]
  expect applied(ball_match(), packed([(:set, :venue)], "OSL"), warm_up)[3..6] == "OSL".bytes
  expect applied(ball_match(), packed([]), dead_ball) == dead_ball
}

test "an addition wraps, and doesn't carry into the next field" {
  expect applied(ball_match(), packed([(:add, :home)], [255]), dead_ball)[..3] == [2, 0xfe, 0xff]
  expect applied(ball_match(), packed([(:add, :lead)], [3, 0]), dead_ball)[..4] == [3, 1, 0, 'L']
}

test "a switch zeroes the whole union, even if it's to the same member" {
  finish = packed([(:switch_to, :over), (:add, :winner)], [2])
  expect applied(ball_match(), finish, dead_ball)[6..] == [2, 2, 0, 0, 0, 0]
  expect applied(ball_match(), packed([(:switch_to, :playing)]), dead_ball)[6..]
    == [1, 0, 0, 0, 0, 0]

  restart = packed([(:require_in, :playing), (:switch_to, :live)])
  expect applied(ball_match(), restart, dead_ball)[6..] == [1, 0x2c, 1, 0, 0, 0]
}

test "a short member's spare bytes can be set, but only in that member" {
  expect applied(
    ball_match(),
    packed([(:switch_to, :over), (:set, :over_spare)], "junk"),
    warm_up,
  )[6..] == [2, 0, 'j', 'u', 'n', 'k']
  expect applied(
    ball_match(),
    packed([(:switch_to, :playing), (:set, :over_spare)], "junk"),
    warm_up,
  ) fails :bad_mask
}

test "an update for another member changes nothing, not even the fields before the union" {
  tick = packed([(:add, :home), (:require_in, :playing), (:add, :clock)], [1, 1, 0])
  expect applied(ball_match(), tick, warm_up) fails :wrong_member

  pass =
    packed([(:add, :home), (:require_in, :playing), (:require_in, :live), (:clear, :holder)], [1])
  expect applied(ball_match(), pass, dead_ball) fails :wrong_member
}

test "a mask can't reach into a member that it doesn't make sure of" {
  update = each(
    packed([(:clear, :clock)]),
    packed([(:switch_to, :live)]),
    packed([(:require_in, :dead)]),
    packed([(:switch_to, :playing), (:require_in, :live)]),
    packed([(:require_in, :playing), (:switch_to, :over), (:clear, :clock)]),
    packed([(:require_in, :playing), (:switch_to, :warm_up), (:switch_to, :dead)]),
    packed([
      (:require_in, :playing),
      (:switch_to, :playing),
      (:require_in, :dead),
      (:clear, :restart_in),
    ]),
  )

  expect applied(ball_match(), update, dead_ball) fails :bad_mask
}

test "a mask that makes no sense is rejected" {
  expect applied(ball_match(), packed([(:add, :venue)], "OSL"), warm_up) fails :bad_mask
  expect applied(
    ball_match(),
    packed([(:switch_to, :playing), (:switch_to, :over)]),
    warm_up,
  ) fails :bad_mask
  expect applied(
    ball_match(),
    packed([(:require_in, :warm_up), (:require_in, :over)]),
    warm_up,
  ) fails :bad_mask

  var record = [u8(7)]
  expect Layout.new([:number("only", :u8)]).apply([0b10_00], edit record) fails :bad_mask
}

test "an update or a record of the wrong size is rejected" {
  update = packed([(:add, :home), (:set, :venue)], [1, 'O', 'S', 'L'])
  for size in 0..update.size {
    expect applied(ball_match(), update[..size], warm_up) fails :wrong_update_size
  }

  expect applied(ball_match(), update + [0], warm_up) fails :wrong_update_size
  expect applied(ball_match(), update, warm_up[1..]) fails :wrong_record_size
  expect applied(ball_match(), update, warm_up + [0]) fails :wrong_record_size
}

test "every mask of a tiny layout does what the model does" {
  world = World.tiny()
  for update in world.every_update() {
    for record in tiny_records {
      expect world.outcome(update, record) == model.outcome(world.spots, [update], record)
    }
  }
}

test "updates to random layouts do what the model does" (seed: u64) {
  var rng = random.new(seed)
  world = World.random(edit rng)
  for _ in 0..5 {
    record = world.random_record(edit rng)
    update = world.random_update(edit rng, record)
    expect world.outcome(update, record) is :changed(_)

    var damaged = copy update
    if not damaged.is_empty() {
      damaged[rng.below(world.spots.size.ceil_div(4))] ^= u8(1) << rng.below(8)
    }

    for target in [record, world.random_record(edit rng)] {
      for sent in [update, damaged] {
        expect world.outcome(sent, target) == model.outcome(world.spots, [sent], target)
      }
    }
  }
}
