#!/bin/sh
# A program that adds the package has to prove the claims that it relies on again, by stricter rules
# than ours. This checks that a subscriber or a service can prove that no bytes crash it.
# Run it from the top.
set -e
package=$(pwd)
project=$(mktemp -d)
trap 'rm -rf "$project"' EXIT
stet new "$project" tool empty > /dev/null
cd "$project"
stet add "$package" local/fieldpatch > /dev/null
cat > src/subscriber.stet <<'END'
import local/fieldpatch { Layout, Update, View }

pub fn receive(layout: Layout, bytes: [u8], edit record: [u8], edit waiting: Update) {
  claim never panics
  claim terminates

  layout.apply(bytes, edit record)
  waiting.fold_in(bytes)
}

pub fn receive_with_undo(layout: Layout, bytes: [u8], edit record: [u8]) -> Update {
  claim never panics
  claim terminates

  var undo = Update.new(layout)
  layout.apply_with_undo(bytes, edit record, edit undo)
  undo
}

pub fn count(layout: Layout, bytes: [u8], path: Str, amount: Int) -> Bool {
  claim never panics
  claim terminates

  var waiting = Update.new(layout)
  waiting.fold_in(bytes)
  waiting.add(layout.number_field(path), amount)
  waiting.has_change()
}

pub fn serve(view: View, record: [u8], bytes: [u8]) -> Update {
  claim never panics
  claim terminates

  var waiting = Update.new(view.layout()), narrowed = Update.new(view.layout())
  view.snapshot(record, edit waiting)
  if view.narrow(bytes, edit narrowed) { waiting.fold_in(narrowed.bytes()) }
  waiting
}

pub fn serve_by_update(view: View, record: [u8], bytes: [u8]) -> Update {
  claim never panics
  claim terminates

  var waiting = Update.new(view.layout()), narrowed = Update.new(view.layout())
  view.snapshot(record, edit waiting)
  if view.narrow(bytes, edit narrowed) { waiting.fold_in_update(narrowed) }
  waiting
}
END
stet prove src/subscriber.stet
