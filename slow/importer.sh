#!/bin/sh
# A program that adds the package has to prove the claims that it relies on again, by stricter rules
# than ours. This checks that a subscriber can prove that no bytes crash it. Run it from the top.
set -e
package=$(pwd)
project=$(mktemp -d)
trap 'rm -rf "$project"' EXIT
stet new "$project" tool empty > /dev/null
cd "$project"
stet add "$package" local/fieldpatch > /dev/null
cat > src/subscriber.stet <<'END'
import local/fieldpatch { Layout, Update }

pub fn receive(layout: Layout, bytes: [u8], edit record: [u8], edit waiting: Update) {
  claim never panics
  claim terminates

  layout.apply(bytes, edit record)
  waiting.fold_in(bytes)
}

pub fn receive_with_undo(layout: Layout, bytes: [u8], edit record: [u8]) -> Update {
  claim never panics
  claim terminates

  var undo = Update.new(layout)
  layout.apply_with_undo(bytes, edit record, edit undo)
  undo
}
END
stet prove src/subscriber.stet
