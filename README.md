# fieldpatch
Applies, combines and reverses small field-level updates to fixed records, including records with unions. An update is a mask of what changed, followed by packed values. Any number of them can be folded into one that has the same effect, so a slow subscriber's backlog stays the size of a single update. A view sends a subscriber only the parts that it should see.

Add it to a project with `stet add DIR local/fieldpatch`, where DIR is this folder.

```stet
import codec
import local/fieldpatch { Layout, Update }

fn main() {
  layout = Layout.new([
    :number("goals", :u8),
    :union("phase", [
      ("playing", [:number("seconds", :u16)]),
      ("over", [:bytes("winner", 3)]),
    ]),
  ])

  var goal = Update.new(layout), finish = Update.new(layout)
  goal.add(layout.number_field("goals"), 1)
  goal.add(layout.number_field("phase.playing.seconds"), 90)
  finish.switch_to(layout.member("phase.over"))
  finish.set_bytes(layout.bytes_field("phase.over.winner"), "LIS")

  // The switch discards the seconds, and keeps the goals.
  var waiting = Update.new(layout)
  waiting.fold_in_update(goal)
  waiting.fold_in_update(goal)
  waiting.fold_in_update(finish)

  var record = layout.new_record(), undo = Update.new(layout)
  layout.apply_with_undo(waiting.bytes(), edit record, edit undo)
  Console.print(codec.hex(record))  // 02014c4953

  layout.apply(goal.bytes(), edit record) catch :wrong_member { Console.print("It's over.") }
  layout.apply(undo.bytes(), edit record)
  Console.print(codec.hex(record))  // 0000000000
}
```

demo/main.stet is a small score service, with a ticker that joins late. Build and run it with `stet build demo/main.stet -o tmp/demo && tmp/demo`.

## Calls
| Call | What it does |
|-|-|
| `Layout.new(parts)` | Describes a record, as numbers (u8 to u64, i8 to i64), fixed runs of bytes, and unions, which may nest. Keep text and floats in bytes. |
| `layout.id()` | Returns 8 bytes that identify the layout, for two ends to compare. |
| `layout.number_field(path)`, `bytes_field`, `member` | Looks up a path. Do it once, and keep the result. |
| `layout.get(record, field)`, `get_bytes`, `is_in` | Reads a record. A field of a member that isn't in use is none. |
| `layout.apply(bytes, edit record)` | Applies an update in place, or rejects all of it. The bytes needn't be trusted. |
| `layout.apply_with_undo(bytes, edit record, edit undo)` | Also replaces `undo` with the update that restores every byte. To undo several, fold their undos together, newest first. |
| `update.set(field, n)`, `add`, `clear`, `set_bytes`, `clear_bytes` | Adds a change to an update. Additions wrap at the field's width. |
| `update.switch_to(member)` | Puts a union in that member with all of its bytes zero, even if it was in that member already. |
| `update.require_in(member)` | Has the update rejected unless the record is in that member. Changing a member's field does this for you. |
| `update.fold_in_update(later)` | Gives the update the effect of itself and then the later one, which is left as it was. It panics, before anything is folded, if their layouts' ids differ. |
| `update.fold_in(bytes)` | Does the same with an update's bytes, which needn't be trusted. It can't tell what layout they're for, so use `fold_in_update` wherever you hold the update. |
| `update.bytes()`, `update.reset()` | Returns the packed update, or empties it. |
| `update.has_change()` | Returns whether it has a set, a clear, an addition or a switch. If not, there's no need to send it. |
| `View.new(layout, paths)` | Chooses what a subscriber is shown. See Views, below. |
| `view.layout()` | Returns the layout of what's shown. |
| `view.narrow(bytes, edit narrowed)` | Replaces `narrowed` with what the view shows of an update, and returns whether any change is left. The bytes needn't be trusted. |
| `view.snapshot(record, edit snapshot)` | Replaces `snapshot` with an update that brings a new subscriber up to date. |

**A path says where its part is.** Names may have dots, as in `home.goals`, and a field may have the same path as a union. But if the path of a field, a union or a member begins with the path of a union or a member, and then a dot, it has to be declared inside that union or member, at any depth. Otherwise `Layout.new` fails with `:misplaced` and its path, as for a field `phase.note` beside the union above. Of several, it gives the one that's declared first, where a union comes before its members, and they all come before the contents of any.

**A combined update is all or nothing.** A record that would reject any of its parts rejects it, even if a switch has discarded that part's changes. If no record could accept the parts in order, folding fails with `:wrong_member`.

**Additions that cancel out are dropped.** If adding or folding brings an update's additions to a field to zero, at the field's width, the field is left with no code and no value. So 200 and 56 cancel in a u8, an addition of 0 goes by itself, and a later addition starts afresh. A field that the update sets or clears stays changed, whatever is added to it. The update still requires the members around the field, since its parts did, but a requirement isn't a change.

An addition of zero from an older sender is still accepted everywhere. An undo or a narrowed update keeps it, and counts it as a change.

An `Update` takes the memory of one mask and one record, however much is folded into it.

**An undo is for the record as its update left it.** After later updates it's only checked against the members that it requires, so undo the newest first. It isn't refused if play has left a member and come back. If 90 is added to a u16 clock, and play then ends and starts again, that addition's undo is accepted and leaves 65,446.

**Compare ids on connecting.** An update doesn't say which layout it's for, and `apply` doesn't check the id, so an update for another layout can silently change the wrong field. Send `layout.id()` once a connection, and have the other end compare it with its own before it applies anything. The id catches mistakes and not forgery, since anyone can send any id, or make up two layouts that share one. An update has no checksum either, so it needs a transport that doesn't damage it.

**Each update has to arrive exactly once, and in order.** Nothing notices if one doesn't. A goal that's sent again after a lost acknowledgment counts twice, and setting the goals to 5 and then adding 1 leaves 5 if the two arrive swapped. A subscriber that may have missed or repeated an update, or had one out of order, has to start again from a snapshot (see Views). Call `view.snapshot(record, edit waiting)`, which replaces whatever was waiting for it, and make sure that no earlier update arrives after that. For a subscriber of the whole layout, use a view of every path, which has the same id.

## Views
```stet
import codec
import local/fieldpatch { Layout, Update, View }

fn main() {
  layout = Layout.new([:number("goals", :u8), :number("odds", :u16)])
  view = View.new(layout, ["goals"])
  var record: List<u8> = [2, 250, 0]

  // A subscriber joins late, so what's waiting for it starts as a snapshot.
  var waiting = Update.new(view.layout()), narrowed = Update.new(view.layout())
  view.snapshot(record, edit waiting)

  var goal = Update.new(layout)
  goal.add(layout.number_field("goals"), 1)
  goal.set(layout.number_field("odds"), 120)
  layout.apply(goal.bytes(), edit record)
  if view.narrow(goal.bytes(), edit narrowed) { waiting.fold_in_update(narrowed) }

  // The subscriber declares only what's shown.
  ticker = Layout.new([:number("goals", :u8)])
  if ticker.id() != view.layout().id() { return }
  var seen = ticker.new_record()
  ticker.apply(waiting.bytes(), edit seen)
  Console.print(codec.hex(seen))  // 03
}
```

A view is made from a list of paths, which may be empty. Their order and repeats don't matter. `View.new` fails with `NotFound` and the first path that names nothing.

| The path of | Shows |
|-|-|
| A field | That field |
| A union | Which member it's in, and nothing inside. If a field has the same path, both are shown. |
| A member | Its union, and every field and union inside that member, at any depth |

Whatever is shown also shows each union around it. Everything else is hidden, and so are spare bytes. The view's layout is the same description with the hidden parts left out, and a shown union keeps all of its members. It's an ordinary layout, with the id that it would have if it were declared by hand.

A record's **picture** is the record of the view's layout that has the same member for each shown union in use, the same value for each shown field in use, and zero in every other byte.

**Narrowing** keeps each shown field's change as it is, and the switch and the requirement of each member of a shown union. It needs no record, and takes combined updates and undos like any other, so only narrow what the service's record has accepted. A change is a set, a clear, an addition or a switch. If just requirements are left, `narrow` returns false, and there's no need to send them. A malformed update is refused as `apply` would refuse it, even if the damage is in a hidden part.

**Bytes that weren't narrowed can show a hidden value.** Bytes can't say which layout they're for, so `fold_in` and `apply` can accept an update of the whole layout as one of the view's. With the u8s `odds` and `goals`, and a view of `goals`, setting `odds` to 120 gives `0378`, which the view's subscriber would show as 120 goals. So fold with `fold_in_update`, which panics on that slip, and only send the bytes of an update of the view's layout.

**A kept requirement can hint that something hidden changed in that member.** An update that changes a hidden clock in `phase.playing` still requires `phase.playing`, so a subscriber that's shown `phase` can guess that something changed there, though not what. Leaving out the updates with no change doesn't stop that, since one that has a change keeps its requirements too. A kept switch can hint in the same way. If an update switches to `phase.playing`, and then changes a hidden field in the first member of a shown union inside it, the subscriber is sent a switch to that member too.

A **snapshot** is accepted by any record of the view's layout, whatever its bytes, and leaves exactly the picture. Later narrowed updates can be folded into it. It fails with a `BadRecord`, which is `:wrong_record_size`, or `:unknown_tag` if a shown union that's in use has a tag that names no member.

## Where to read more
- [docs/FORMAT.md](docs/FORMAT.md) defines the bytes of records, updates and ids.
- [docs/SPEED.md](docs/SPEED.md) has the timings, and the cases that are slow.

## What's proved
These hold for every layout, every record and any bytes given as an update. The claims are on the calls in fieldpatch.stet, and proved.stet has laws about several calls. core/meaning.stet states the format for them.

The proofs start from a layout or a view that's already made. So it's only tested that a path leads to the right field, and that **a view shows just what its paths call for.**

- **Applying.** `apply` accepts an update exactly when it's well formed, and the record has the right size and is in each member that it requires. It then makes the update's changes in slot order. No byte changes outside the fields and unions that the update changes, and those are in use afterward.
- **The wrong member.** A well-formed update that requires a member which the record isn't in fails with `:wrong_member`, even if a switch has discarded the change that needed it.
- **Combining.** Any number of updates that are folded together leave the bytes that they would one by one, and are accepted by exactly the records that would accept them all. `fold_in` never refuses an update that some record would accept in that order. The result is never larger than a mask and a record.
- **Folding in an update itself.** Within one layout, `fold_in_update` leaves exactly the bytes that `fold_in` would for the later update's bytes, and gives the same refusal. So what's said here of `fold_in` holds for it too.
- **Building.** `set`, `add`, `clear`, `switch_to` and the others each give an update the effect of itself and then that change. A number that's set is read back, and an addition gives the exact sum if that fits the field.
- **Canceling.** `add` and `fold_in` never leave an addition of zero on a field that they've just added to. That the field is then left with no code and no value is only tested.
- **Asking.** `has_change` is true just if the update has a set, a clear, an addition or a switch, so it's false for a new or emptied one. Applying an update for which it's false never alters a record, though the record can still reject it.
- **Switching.** What a switched union ends up holding doesn't depend on what it held. In a waiting update, no earlier change to that union is left.
- **Undoing.** `apply_with_undo` does what `apply` does, unless a switch would overwrite a tag that names no member, and then it fails with `:unknown_tag`. The record that it leaves accepts the undo, which puts back every byte. The undo requires a member just if the update required it or switched to it, and left the record in it.
- **Narrowing.** `narrow` accepts just the well-formed updates. The result has what the update had for each shown field and member, and nothing else, and `narrow` returns true just if any of that is a change. So two updates that differ only in hidden parts are narrowed to the same bytes. But changing a hidden field can add a requirement or a switch for a shown member, and that hint is kept (see Views).
- **Snapshots.** `snapshot` refuses just a record of the wrong size, or one with an unknown tag in a shown union that's in use, and says which. Any record of the view's layout accepts the snapshot, and is left as the picture. Records with the same picture give the same bytes.
- **Subscribing.** A subscriber that starts from a snapshot, and applies the narrowed form of each update that the service accepts, holds exactly the picture of the service's record. So does a slow one, whose narrowed updates are folded into the snapshot, leaving out those with no change. Nothing is refused on the way.
- **Refusing.** A rejected update changes no byte of the record, of the undo, or of the update that it was to be folded into. A refused `set`, `add` or other change leaves its update as it was, and so does a refused narrowing or snapshot.
- **No crashes.** Applying, producing an undo, folding, adding changes, asking whether there's one, narrowing and making a snapshot never panic, always end and never allocate. That assumes that any field, member or `Update` that you pass is of the right layout.

`stet add` doesn't look at these claims, so it still warns of 7 panics, 8 guards and 11 loops that may not end. No update can set off any of them. The panics, and the guards on how deeply unions nest, are in `Layout.new` and `View.new`. To prove that your own code can't crash, put `claim never panics` on your function that calls the package, as slow/importer.sh does. `must not panic` doesn't use a package's claims, and refuses those calls.

## What's checked at run time
- The proofs rely on a layout's tables being sound: its parts nest, don't overlap and cover every byte. Building them isn't proved, so `Layout.new` checks them each time, and would panic if they weren't. It also panics on a layout of over 2^56 bytes, or one that's nested too deeply for the stack.
- They also rely on a view's slots each being spare bytes, or else linked to a slot of the whole layout that's of the same kind, in the same order and in the same member. `View.new` checks that each time, and would panic if they weren't.
- It's a panic to use a field, a member or an undo with a different layout, to give `fold_in_update` an update of a different layout, to give `narrow` or `snapshot` an update to replace that isn't of the view's layout, or to read from a record of the wrong size. Layouts are told apart by their ids. The tests try each such call.

## What's only tested
- That `Layout.new` puts each part where the format says, that it refuses just the layouts that it should, and that a path leads to its own field or member.
- That whatever has a path under a member's path is in use only while the record is in that member.
- That a view shows just the parts that its paths call for, that its layout is the one that would be declared by hand, with each slot linked to the one that has the same path, and that `View.new` refuses just what it should. The tests compare views of random layouts with the plain version's.
- That a layout's id is the one that docs/FORMAT.md defines, and that different layouts have different ids, barring the chance of a 64-bit hash.
- That core/meaning.stet says what docs/FORMAT.md and the other pages do, including which masks are well formed. The tests compare the package with a separate plain version (tests/model.tests), on every mask and every pair of updates of a tiny layout, and on random layouts with nested unions.
- That `fold_in`, `set` and the others do refuse parts which no record could accept in order. If they didn't, every record would reject the result.
- Exactly which code and value a field has after `add` or `fold_in`: that additions which cancel out leave neither, and that a field that's set or cleared is packed as a set once it's added to. The tests compare them with the plain version's.
- How much memory an `Update` takes.
- Which of `:bad_mask`, `:wrong_update_size` and `:wrong_record_size` a malformed update or record gets, and that `narrow` gives the same reason as `apply`.
