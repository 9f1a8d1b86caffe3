// A caller's mistakes, which have to panic and not give a wrong answer.

import fieldpatch { Layout, Part, Update, View }
import ./helpers { expect_a_panic }

// Layouts with different names have the same slots and sizes, so no index would catch a mix-up.
fn layout_named(name: Str) -> Layout {
  Layout.new([
    :number("score", :u8),
    :bytes("venue", 3),
    :union("phase", [("playing", List<Part>()), (name, List<Part>())]),
  ])
}

// Every call that takes something which belongs to a layout.
type Call =
  | get
  | get_bytes
  | is_in
  | apply_with_undo
  | fold_in_update
  | set
  | add
  | clear
  | set_bytes
  | clear_bytes
  | switch_to
  | require_in
  | narrow
  | snapshot

// Makes the call on one layout, with a field, a member or an undo from another.
fn make(call: Call, layout: Layout, other: Layout, record: [u8]) {
  (score, venue) = (other.number_field("score"), other.bytes_field("venue"))
  playing = other.member("phase.playing")
  view = View.new(layout, ["score", "venue", "phase"])
  var update = Update.new(layout), undo = Update.new(other), target = copy record
  match call {
    :get => _ = layout.get(record, score)
    :get_bytes => _ = layout.get_bytes(record, venue)
    :is_in => _ = layout.is_in(record, playing)
    :apply_with_undo => layout.apply_with_undo(update.bytes(), edit target, edit undo)
    :fold_in_update => update.fold_in_update(undo)
    :set => update.set(score, 1)
    :add => update.add(score, 1)
    :clear => update.clear(score)
    :set_bytes => update.set_bytes(venue, "LIS")
    :clear_bytes => update.clear_bytes(venue)
    :switch_to => update.switch_to(playing)
    :require_in => update.require_in(playing)
    :narrow => _ = view.narrow(update.bytes(), edit undo)
    :snapshot => view.snapshot(record, edit undo)
  }
}

test "two layouts of the same description can share fields, members and undos" {
  layout = layout_named("over")
  expect make(each(Call.all), layout, layout_named("over"), layout.new_record()) succeeds
}

test "a field, a member or an undo from a different layout panics" {
  (call, layout, other) = (each(Call.all), layout_named("over"), layout_named("abandoned"))
  expect_a_panic(() => make(call, layout, other, layout.new_record()))
}

test "a field can only be used with a layout of the same description" {
  field = Layout.new([:number("score", :u8)]).number_field("score")
  expect Layout.new([:number("score", :u8)]).get([4], field) == 4

  other = Layout.new([:number("score", :i8)])
  expect_a_panic(() => _ = other.get([4], field))
}

test "reading from a record of the wrong size panics" {
  (call, layout) = (each(Call.get, :get_bytes, :is_in), layout_named("over"))
  record = List.filled(layout.record_size() + each(-1, 1), u8(0))
  expect_a_panic(() => make(call, layout, layout, record))
}

test "a view doesn't take an update of the whole layout to replace" {
  layout = layout_named("over")
  (view, is_snapshot) = (View.new(layout, ["score"]), each(false, true))
  expect_a_panic(() => {
    var supplied = Update.new(layout)
    if is_snapshot {
      view.snapshot(layout.new_record(), edit supplied)
    } else {
      _ = view.narrow(Update.new(layout).bytes(), edit supplied)
    }
  })
}
