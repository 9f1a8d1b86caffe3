# Views
A view sends a subscriber only the parts of a record that it should see. Before you rely on one to hide anything, read [what a service has to take care of](../README.md#what-a-service-has-to-take-care-of).

```stet
import codec
import local/fieldpatch { Layout, Update, View }

fn main() {
  layout = Layout.new([:number("goals", :u8), :number("odds", :u16)])
  view = View.new(layout, ["goals"])
  var record: List<u8> = [2, 250, 0]

  // A subscriber joins late, so what's waiting for it starts as a snapshot.
  var waiting = Update.new(view.layout()), narrowed = Update.new(view.layout())
  view.snapshot(record, edit waiting)

  var goal = Update.new(layout)
  goal.add(layout.number_field("goals"), 1)
  goal.set(layout.number_field("odds"), 120)
  layout.apply(goal.bytes(), edit record)
  if view.narrow(goal.bytes(), edit narrowed) { waiting.fold_in_update(narrowed) }

  // The subscriber declares only what's shown.
  ticker = Layout.new([:number("goals", :u8)])
  if ticker.id() != view.layout().id() { return }
  var seen = ticker.new_record()
  ticker.apply(waiting.bytes(), edit seen)
  Console.print(codec.hex(seen))
}
```

It prints the subscriber's record, which has just the goals:

```text
03
```

## What a view shows
A view is made from a list of paths, which may be empty. Their order and repeats don't matter. `View.new` fails with `NotFound` and the first path that names nothing.

| The path of | Shows |
|-|-|
| A field | That field |
| A union | Which member it's in, and nothing inside. If a field has the same path, both are shown. |
| A member | Its union, and every field and union inside that member, at any depth |

Whatever is shown also shows each union around it. Everything else is hidden, and so are spare bytes. The view's layout is the same description with the hidden parts left out, and a shown union keeps all of its members. It's an ordinary layout, with the id that it would have if it were declared by hand.

A record's **picture** is the record of the view's layout that has the same member for each shown union in use, the same value for each shown field in use, and zero in every other byte.

## Narrowing
Narrowing keeps each shown field's change as it is, and the switch and the requirement of each member of a shown union. It needs no record, and takes combined updates and undos like any other, so only narrow what the service's record has accepted. A change is a set, a clear, an addition or a switch. If just requirements are left, `narrow` returns false, and there's no need to send them. A malformed update is refused as `apply` would refuse it, even if the damage is in a hidden part.

## Snapshots
A snapshot is accepted by any record of the view's layout, whatever its bytes, and leaves exactly the picture. Later narrowed updates can be folded into it. It fails with a `BadRecord`, which is `:wrong_record_size`, or `:unknown_tag` if a shown union that's in use has a tag that names no member.
