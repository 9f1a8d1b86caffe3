// A service keeps an Update for each subscriber, so one mustn't cost much more than a record.

import fieldpatch { Layout, Part, Update }
import sim

// What it costs to make an update, and then a copy of it.
fn cost_of_two_updates(layout: Layout) -> Int {
  var updates = List<Update>()
  updates.reserve(2)
  sim.bytes_allocated(() => {
    updates.push(Update.new(layout))
    updates.push(copy updates[0])
  })
}

test "an update has room for one member of a union, and not for all 256" {
  members = List.filled_by(256, tag => {
    parts: List<Part> = [:bytes("text", if tag == 0 { 4096 } else { 4 })]
    ("m{tag}", parts)
  })

  layout = Layout.new([:union("u", members)])
  expect layout.record_size() == 4097
  expect cost_of_two_updates(layout) <= 2 * 4500
}
