// Folding in an update itself, and not its bytes, so that its layout can be checked.

import codec
import fieldpatch { Layout, Update, View }
import sim
import tasks
import ./samples { u8_named }

fn odds_layout() -> Layout { Layout.new([u8_named("odds"), u8_named("goals")]) }
fn ticker() -> View { View.new(odds_layout(), ["goals"]) }

fn Update.hex(self) -> Text { codec.hex(@bytes()) }

fn expect_a_panic(waiting: Update, later: Update) {
  sim.allow_panics(1)
  expect tasks.isolated(() => {
    var target = copy waiting
    target.fold_in(later.bytes())
  }) fails tasks.StopReport { reason: :panic, .. }
}

test "an update that wasn't narrowed doesn't get into what's waiting for a view" {
  var odds = Update.new(odds_layout())
  odds.set(odds_layout().number_field("odds"), 120)
  expect odds.hex() == "0378"
  expect_a_panic(Update.new(ticker().layout()), odds)
}
