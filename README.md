# fieldpatch
This package keeps copies of a fixed-size record up to date by sending only what has changed. It's meant for a service, such as one that follows a match's score, whose subscribers may be slow.

An update is a mask of what changed, followed by packed values. The package applies an update in place, and can make another that undoes it. Any number of updates can be folded into one that has the same effect, so a slow subscriber's backlog stays the size of a single update. A record may have unions, where the same bytes hold different things in different phases of play, and an update that's meant for the wrong member of a union is rejected.

## Building, folding and applying updates
Add the package to a project with `stet add DIR local/fieldpatch`, where DIR is this folder.

A `Layout` describes the record, and a path such as `phase.playing.seconds` names a part of it. An `Update` collects changes, and its `bytes()` are what you send. This program builds two updates, folds them into one that's waiting for a subscriber, applies that and then undoes it. Save it as src/main.stet, and run it with `stet run src/main.stet`.

```stet
import codec
import local/fieldpatch { Layout, Update }

fn main() {
  layout = Layout.new([
    :number("goals", :u8),
    :union("phase", [
      ("playing", [:number("seconds", :u16)]),
      ("over", [:bytes("winner", 3)]),
    ]),
  ])

  var goal = Update.new(layout), finish = Update.new(layout)
  goal.add(layout.number_field("goals"), 1)
  goal.add(layout.number_field("phase.playing.seconds"), 90)
  finish.switch_to(layout.member("phase.over"))
  finish.set_bytes(layout.bytes_field("phase.over.winner"), "LIS")

  // The switch discards the seconds, and keeps the goals.
  var waiting = Update.new(layout)
  waiting.fold_in_update(goal)
  waiting.fold_in_update(goal)
  waiting.fold_in_update(finish)

  var record = layout.new_record(), undo = Update.new(layout)
  layout.apply_with_undo(waiting.bytes(), edit record, edit undo)
  Console.print(codec.hex(record))

  layout.apply(goal.bytes(), edit record) catch :wrong_member { Console.print("It's over.") }
  layout.apply(undo.bytes(), edit record)
  Console.print(codec.hex(record))
}
```

It prints the record with two goals and a winner, refuses a goal that's meant for a match in play, and then prints the record as it began:

```text
02014c4953
It's over.
0000000000
```

A subscriber that should only see some parts of the record is given a [view](docs/VIEWS.md). The view *narrows* each update to those parts, and makes a *snapshot*, which is an update that brings a new subscriber up to date. What that subscriber holds is called the *picture* of the service's record.

demo/main.stet is a small score service, with a ticker that joins late. Build and run it with `stet build demo/main.stet -o tmp/demo && tmp/demo`. Before you write your own, read [what a service has to take care of](#what-a-service-has-to-take-care-of).

## What's proved
The rules below hold for every layout, every record and any bytes given as an update. The claims are on the calls in fieldpatch.stet, and proved.stet has laws about several calls. core/meaning.stet states [the format](docs/FORMAT.md) for them, in which each field and each member of a union has a numbered *slot*.

The proofs start from a layout or a view that's already made. So it's only tested that a path leads to the right field, and that **a view shows just what its paths call for.**

- **Applying.** `apply` accepts an update exactly when it's well formed, and the record has the right size and is in each member that it requires. It then makes the update's changes in slot order. No byte changes outside the fields and unions that the update changes, and those are in use afterward.
- **The wrong member.** A well-formed update that requires a member which the record isn't in fails with `:wrong_member`, even if a switch has discarded the change that needed it.
- **Combining.** Any number of updates that are folded together leave the bytes that they would one by one, and are accepted by exactly the records that would accept them all. `fold_in` never refuses an update that some record would accept in that order. The result is never larger than a mask and a record.
- **Folding in an `Update`.** Within one layout, `fold_in_update` leaves exactly the bytes that `fold_in` would for the later update's bytes, and gives the same refusal. So what's said here of `fold_in` holds for it too.
- **Building.** `set`, `add`, `clear`, `switch_to` and the others each give an update the effect of itself and then that change. A number that's set is read back, and an addition gives the exact sum if that fits the field.
- **Canceling.** `add` and `fold_in` never leave an addition of zero on a field that they've just added to. That the field is then left with no code and no value is only tested.
- **Asking.** `has_change` is true just if the update has a set, a clear, an addition or a switch, so it's false for a new or emptied one. Applying an update for which it's false never alters a record, though the record can still reject it.
- **Switching.** What a switched union ends up holding doesn't depend on what it held. In a waiting update, no earlier change to that union is left.
- **Undoing.** `apply_with_undo` does what `apply` does, unless a switch would overwrite a tag that names no member, and then it fails with `:unknown_tag`. The record that it leaves accepts the undo, which puts back every byte. The undo requires a member just if the update required it or switched to it, and left the record in it.
- **Narrowing.** `narrow` accepts just the well-formed updates. The result has what the update had for each shown field and member, and nothing else, and `narrow` returns true just if any of that is a change. So two updates that differ only in hidden parts are narrowed to the same bytes. But changing a hidden field can add a requirement or a switch for a shown member, and that [hint](#hiding-parts-with-a-view) is kept.
- **Snapshots.** `snapshot` refuses just a record of the wrong size, or one with an unknown tag in a shown union that's in use, and says which. Any record of the view's layout accepts the snapshot, and is left as the picture. Records with the same picture give the same bytes.
- **Subscribing.** A subscriber that starts from a snapshot, and applies the narrowed form of each update that the service accepts, holds exactly the picture of the service's record. So does a slow one, whose narrowed updates are folded into the snapshot, leaving out those with no change. Nothing is refused on the way.
- **Refusing.** A rejected update changes no byte of the record, of the undo, or of the update that it was to be folded into. A refused `set`, `add` or other change leaves its update as it was, and so does a refused narrowing or snapshot.
- **No crashes.** Applying, producing an undo, folding, adding changes, asking whether there's one, narrowing and making a snapshot never panic, always end and never allocate. That assumes that any field, member or `Update` that you pass is of the right layout. It doesn't cover the copy that a caller makes to fold an update into itself.

`stet add` doesn't look at these claims, so it still warns of 7 panics, 8 guards and 11 loops that may not end. No update can set off any of them. The panics, and the guards on how deeply unions nest, are in `Layout.new` and `View.new`. To prove that your own code can't crash, put `claim never panics` on your function that calls the package, as slow/importer.sh does. `must not panic` doesn't use a package's claims, and refuses those calls.

## What's checked at run time
- The proofs rely on a layout's tables being sound: its parts nest, don't overlap and cover every byte. Building them isn't proved, so `Layout.new` checks them each time, and would panic if they weren't. It also panics on a layout of over 2^56 bytes, or one that's nested too deeply for the stack.
- They also rely on a view's slots each being spare bytes, or else linked to a slot of the whole layout that's of the same kind, in the same order and in the same member. `View.new` checks that each time, and would panic if they weren't.
- It's a panic to use a field, a member or an undo with a different layout, to give `fold_in_update` an update of a different layout, to give `narrow` or `snapshot` an update to replace that isn't of the view's layout, or to read from a record of the wrong size. Layouts are told apart by their ids. The tests try each such call.

## What's only tested
The tests check each of these, but no proof does.

- `Layout.new` puts each part where the format says, and refuses just the layouts that it should. A path leads to its own field or member.
- Whatever has a path under a member's path is in use only while the record is in that member.
- A view shows just the parts that its paths call for. Its layout is the one that would be declared by hand, with each slot linked to the one that has the same path, and `View.new` refuses just what it should. The tests compare views of random layouts with those of a separate plain version of the package, in tests/model.tests.
- A layout's id is the one that the format defines, and different layouts have different ids, barring the chance of a 64-bit hash.
- core/meaning.stet says what these pages do, including which masks are well formed. The tests compare the package with the plain version, on every mask and every pair of updates of a tiny layout, and on random layouts with nested unions.
- `fold_in`, `set` and the others do refuse parts which no record could accept in order. If they didn't, every record would reject the result.
- After `add` or `fold_in`, additions that cancel out leave no code and no value, and a field that's set or cleared is packed as a set once it's added to. The tests compare each field's exact code and value with the plain version's.
- An `Update` takes the memory of one mask and one record.
- A malformed update or record gets the right one of `:bad_mask`, `:wrong_update_size` and `:wrong_record_size`, and `narrow` gives the same reason as `apply`.

## What a service has to take care of
### Setting up
**Make each layout at run time, and pass it around.** A layout can't be a constant, since it holds a `Frozen`, and the compiler refuses one. Look up each path once and make each view once, and keep the results.

**A layout has to come from your program,** since it's trusted. Unions that nest 5,000 deep work, but a million deep overflow the stack, and nothing limits a record to a size that fits in memory.

**Declare long fields first, and keep updates small.** A long value that's waiting slows each change that adds or drops a value before it, and a fold's time can grow with the square of the number of changes. [docs/SPEED.md](docs/SPEED.md) has the times.

### Sending
**Compare ids on connecting.** An update doesn't say which layout it's for, and `apply` doesn't check the id, so an update for another layout can silently change the wrong field. Send `layout.id()` once a connection, and have the other end compare it with its own before it applies anything. The id catches mistakes and not forgery, since anyone can send any id, or make up two layouts that share one. An update has no checksum either, so it needs a transport that doesn't damage it.

**Each update has to arrive exactly once, and in order.** Nothing notices if one doesn't. A goal that's sent again after a lost acknowledgment counts twice, and setting the goals to 5 and then adding 1 leaves 5 if the two arrive swapped. A subscriber that may have missed or repeated an update, or had one out of order, has to start again from a snapshot. Call `view.snapshot(record, edit waiting)`, which replaces whatever was waiting for it, and make sure that no earlier update arrives after that. For a subscriber of the whole layout, use a view of every path, which has the same id.

### Folding and undoing
**Fold with `fold_in_update` wherever you hold the update.** It panics if the update is of another layout, which `fold_in` can't tell from the bytes.

**Folding an update into itself allocates.** For `update.fold_in_update(update)`, the compiler has the caller make a copy of the argument. That copy allocates, though the fold doesn't.

**An undo is for the record as its update left it.** After later updates it's only checked against the members that it requires, so undo the newest first. It isn't refused if play has left a member and come back. If 90 is added to a u16 clock, and play then ends and starts again, that addition's undo is accepted and leaves 65,446.

### Hiding parts with a view
**Only narrow what the service's record has accepted.** Narrowing doesn't look at the record, so it passes on an update that the record would reject.

**Bytes that weren't narrowed can show a hidden value.** Bytes can't say which layout they're for, so `fold_in` and `apply` can accept an update of the whole layout as one of the view's. With the u8s `odds` and `goals`, and a view of `goals`, setting `odds` to 120 gives `0378`, which the view's subscriber would show as 120 goals. So fold with `fold_in_update`, which panics on that slip, and only send the bytes of an update of the view's layout.

**A kept requirement can hint that something hidden changed in that member.** An update that changes a hidden clock in `phase.playing` still requires `phase.playing`, so a subscriber that's shown `phase` can guess that something changed there, though not what. Leaving out the updates with no change doesn't stop that, since one that has a change keeps its requirements too. A kept switch can hint in the same way. If an update switches to `phase.playing`, and then changes a hidden field in the first member of a shown union inside it, the subscriber is sent a switch to that member too.

**A union's path also shows a field that has the same path.** If a number `phase` is beside the union `phase`, a view of `phase` sends the number too. To show just the union, name one of its members that's empty, if it has one.

## Where to read more
- [docs/CALLS.md](docs/CALLS.md) lists the calls, and has the finer rules on paths, combining and undoing.
- [docs/VIEWS.md](docs/VIEWS.md) has an example of a view, and the rules on narrowing and snapshots.
- [docs/FORMAT.md](docs/FORMAT.md) defines the bytes of records, updates and ids.
- [docs/SPEED.md](docs/SPEED.md) has the timings, and the cases that are slow.
- [NOTES.md](NOTES.md) has the rules that must always hold, and a few small ones that these pages don't give.
