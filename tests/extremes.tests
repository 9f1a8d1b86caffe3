// Sizes that the random layouts don't reach.

import fieldpatch { Update }
import random
import ./generate { World }
import ./model
import ./samples { u8_fields, widest_union_parts }

fn check_all_operations(world: World, updates: [List<u8>], start: [u8]) {
  var record = copy start, undo = Update.new(world.layout), waiting = Update.new(world.layout)
  for update in updates {
    before = copy record
    world.layout.apply_with_undo(update, edit record, edit undo)
    expect world.outcome(undo.bytes(), record) == :changed(before)
    waiting.fold_in(update)
  }

  expect model.outcome(world.spots, updates, start) == :changed(record)
  expect world.outcome(waiting.bytes(), start) == :changed(record)
}

test "a layout with no fields has one update, of no bytes" {
  world = World.of([])
  check_all_operations(world, [[]], [])
  expect world.outcome([0], []) == :rejected(:wrong_update_size)
}

test "the largest update and its undo fit, whatever the mask's size" {
  for count in 1..=70 {
    world = World.of(u8_fields(count))
    set_all = generate.mask_of(List.filled(count, u8(3))) + List.filled(count, u8(9))
    check_all_operations(world, [set_all, set_all], List.filled(count, u8(1)))
  }
}

test "a union can switch between any of 256 members, which have long fields" {
  world = World.of(widest_union_parts())
  updates = [255, 0, 31, 128, 255, 254].map(tag => {
    var update = Update.new(world.layout)
    update.add(world.layout.number_field("after"), 1)
    update.switch_to(world.layout.member("u.m{tag}"))
    update.add(world.layout.number_field("u.m{tag}.count"), -1)
    update.set_bytes(world.layout.bytes_field("u.m{tag}.text"), List.filled(tag + 100, u8(7)))
    copy update.bytes()
  })

  var rng = random.new(1)
  check_all_operations(world, updates, world.random_record(edit rng))
}
