// Nothing notices an update that's repeated or out of order, and a snapshot is the way back.

import codec
import fieldpatch { Layout, Update, View }
import random
import ./fold_update { ticker_snapshot }
import ./generate { usable_parts }
import ./model
import ./samples { goals_only }
import ./views { applied, bytes }

test "a repeated update counts twice, and a repeated snapshot doesn't" {
  expect applied(goals_only(), "0101", applied(goals_only(), "0101", "00")) == "02"
  expect codec.hex(ticker_snapshot("fa01").bytes()) == "0301"
  expect applied(goals_only(), "0301", "02") == "01"
  expect applied(goals_only(), "0301", "01") == "01"
}

test "updates that arrive swapped are accepted" {
  expect applied(goals_only(), "0101", applied(goals_only(), "0305", "00")) == "06"
  expect applied(goals_only(), "0305", applied(goals_only(), "0101", "00")) == "05"
}

test "a snapshot replaces whatever was waiting" {
  var waiting = Update.new(goals_only().layout())
  waiting.fold_in(bytes("0101"))
  goals_only().snapshot(bytes("fa01"), edit waiting)
  expect codec.hex(waiting.bytes()) == "0301"
}

test "a view of every path can make a snapshot for a subscriber of the whole layout" (seed: u64) {
  var rng = random.new(seed)
  parts = usable_parts(edit rng)
  layout = Layout.new(parts)
  view = View.new(layout, model.paths_of(parts))
  expect view.layout().id() == layout.id()

  var waiting = Update.new(layout)
  expect view.snapshot(layout.new_record(), edit waiting) succeeds
}
