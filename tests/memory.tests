// A service keeps an Update for each subscriber, so one mustn't cost much more than a record.

import fieldpatch { Layout, Part, Update }
import random
import sim
import ./generate { World }

// What it costs to make an update, and then a copy of it.
fn cost_of_two_updates(layout: Layout) -> Int {
  var updates = List<Update>()
  updates.reserve(2)
  sim.bytes_allocated(() => {
    updates.push(Update.new(layout))
    updates.push(copy updates[0])
  })
}

test "an update has room for one member of a union, and not for all 256" {
  members = List.filled_by(256, tag => {
    parts: List<Part> = [:bytes("text", if tag == 0 { 4096 } else { 4 })]
    ("m{tag}", parts)
  })

  layout = Layout.new([:union("u", members)])
  expect layout.record_size() == 4097
  expect cost_of_two_updates(layout) <= 2 * 4500
}

test "an update takes the memory of a mask and a record, whatever the layout" (seed: u64) {
  var rng = random.new(seed)
  world = World.random(edit rng)
  mask_size = world.spots.size.ceil_div(4)
  expect cost_of_two_updates(world.layout) <= 2 * (mask_size + world.layout.record_size() + 8)
}
