// A layout's id, by which two ends can tell whether they have the same layout.

import fieldpatch { Layout, Update }

test "a subscriber that would count an away goal as a corner can tell from the ids" {
  service = Layout.new([:number("home", :u8), :number("away", :u8)])
  subscriber = Layout.new([:number("home", :u8), :number("corners", :u8), :number("away", :u8)])
  var goal = Update.new(service)
  goal.add(service.number_field("away"), 1)
  expect goal.bytes() == [0x04, 0x01]

  // The update doesn't carry the id, so comparing them is the only way to find out.
  var record = subscriber.new_record()
  subscriber.apply(goal.bytes(), edit record)
  expect subscriber.get(record, subscriber.number_field("corners")) == 1
  expect subscriber.id() != service.id()
}
