// How each refusal reads.

import fieldpatch { Layout, Update }
import ./helpers { applied, bytes, snapshot_of }
import ./samples { readme_match, readme_view, u8_named, union_of_empty_members }

fn message_of<E: Shown>(call: fn() fails E) -> Text {
  call() catch reason { return "{reason}" }
  panic("the call wasn't refused")
}

test "a rejected update says why" {
  layout = readme_match()
  expect message_of(() => _ = applied(layout, [], layout.new_record()))
    == "the update doesn't have the size that its mask calls for"
  expect message_of(() => _ = applied(layout, bytes("2800"), layout.new_record()))
    == "the update's mask isn't possible in this layout"
  expect message_of(() => _ = applied(layout, bytes("0000"), bytes("00")))
    == "the record doesn't have the layout's size"

  var record = bytes("0002000000"), undo = Update.new(layout)
  expect message_of(() => layout.apply_with_undo(bytes("2000"), edit record, edit undo))
    == "a union's tag names no member, so a switch from it can't be undone"
}

test "a refused snapshot says why" {
  view = readme_view()
  expect message_of(() => _ = snapshot_of(view, "0201"))
    == "the record doesn't have the layout's size"
  expect message_of(() => _ = snapshot_of(view, "0202000000"))
    == "a shown union's tag names no member"
}

test "a refused value or path says why" {
  layout = readme_match()
  goals = layout.number_field("goals")
  var update = Update.new(layout)
  expect message_of(() => update.set(goals, 256)) == "the value doesn't fit its field"
  expect message_of(() => _ = layout.number_field("shots"))
    == "the layout has nothing of that kind at shots"
}

test "a refused layout says why" {
  expect message_of(() => _ = Layout.new([u8_named("a"), u8_named("a")]))
    == "two parts of the layout are called a"
  expect message_of(() => _ = Layout.new([union_of_empty_members(0)]))
    == "the union u has no members"
  expect message_of(() => _ = Layout.new([union_of_empty_members(257)]))
    == "the union u has more than 256 members"
}
