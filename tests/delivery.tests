// Nothing notices an update that's repeated or out of order, and a snapshot is the way back.

import fieldpatch { Layout, Update, View }
import random
import ./generate { usable_parts }
import ./helpers { bytes, hex, seen_after, snapshot_of }
import ./model
import ./samples { goals_only }

test "a repeated update counts twice, and a repeated snapshot doesn't" {
  expect seen_after(goals_only(), "0101", seen_after(goals_only(), "0101", "00")) == "02"
  expect hex(snapshot_of(goals_only(), "fa01")) == "0301"
  expect seen_after(goals_only(), "0301", "02") == "01"
  expect seen_after(goals_only(), "0301", "01") == "01"
}

test "updates that arrive swapped are accepted" {
  expect seen_after(goals_only(), "0101", seen_after(goals_only(), "0305", "00")) == "06"
  expect seen_after(goals_only(), "0305", seen_after(goals_only(), "0101", "00")) == "05"
}

test "a snapshot replaces whatever was waiting" {
  var waiting = Update.new(goals_only().layout())
  waiting.fold_in(bytes("0101"))
  goals_only().snapshot(bytes("fa01"), edit waiting)
  expect hex(waiting) == "0301"
}

test "a view of every path can make a snapshot for a subscriber of the whole layout" (seed: u64) {
  var rng = random.new(seed)
  parts = usable_parts(edit rng)
  layout = Layout.new(parts)
  view = View.new(layout, model.paths_of(parts))
  expect view.layout().id() == layout.id()

  var waiting = Update.new(layout)
  expect view.snapshot(layout.new_record(), edit waiting) succeeds
}
