// Short ways to call the package, for any layout.

import codec
import fieldpatch { Layout, Rejected, Update, View }
import sim
import tasks

pub fn bytes(digits: Str) -> List<u8> { codec.from_hex(digits) else panic("{digits} isn't hex") }

pub fn hex(update: Update) -> Text { codec.hex(update.bytes()) }

// The record that an update leaves. If it's rejected, the record has to be untouched.
pub fn applied(layout: Layout, update: [u8], before: [u8]) -> List<u8> fails Rejected {
  var record = copy before
  layout.apply(update, edit record) catch reason {
    expect record == before
    fail reason
  }

  record
}

// What a view's subscriber holds after an update, with all three in hex.
pub fn seen_after(view: View, update: Str, before: Str) -> Text {
  codec.hex(applied(view.layout(), bytes(update), bytes(before)))
}

// The record is in hex.
pub fn snapshot_of(view: View, record: Str) -> Update {
  var snapshot = Update.new(view.layout())
  view.snapshot(bytes(record), edit snapshot)
  snapshot
}

pub fn expect_a_panic<E: Copy>(misuse: fn() fails E) {
  sim.allow_panics(1)
  expect tasks.isolated(() => misuse()) fails tasks.StopReport { reason: :panic, .. }
}
