# Calls
This page lists the package's calls, and gives their finer rules. [README.md](../README.md) has an example, and says what a service has to take care of.

| Call | What it does |
|-|-|
| `Layout.new(parts)` | Describes a record, as numbers (u8 to u64, i8 to i64), fixed runs of bytes, and unions, which may nest. Keep text and floats in bytes. |
| `layout.id()` | Returns 8 bytes that identify the layout, for two ends to compare. |
| `layout.number_field(path)`, `bytes_field`, `member` | Looks up a path. Do it once, and keep the result. |
| `layout.get(record, field)`, `get_bytes`, `is_in` | Reads a record. A field of a member that isn't in use is none. |
| `layout.apply(bytes, edit record)` | Applies an update in place, or rejects all of it. The bytes needn't be trusted. |
| `layout.apply_with_undo(bytes, edit record, edit undo)` | Also replaces `undo` with the update that restores every byte. To undo several, fold their undos together, newest first. |
| `update.set(field, n)`, `add`, `clear`, `set_bytes`, `clear_bytes` | Adds a change to an update. Additions wrap at the field's width. |
| `update.switch_to(member)` | Puts a union in that member with all of its bytes zero, even if it was in that member already. |
| `update.require_in(member)` | Has the update rejected unless the record is in that member. Changing a member's field does this for you. |
| `update.fold_in_update(later)` | Gives the update the effect of itself and then the later one, which is left as it was. It panics, before anything is folded, if their layouts' ids differ. |
| `update.fold_in(bytes)` | Does the same with an update's bytes, which needn't be trusted. It can't tell what layout they're for, so use `fold_in_update` wherever you hold the update. |
| `update.bytes()`, `update.reset()` | Returns the packed update, or empties it. |
| `update.has_change()` | Returns whether it has a set, a clear, an addition or a switch. If not, there's no need to send it. |
| `View.new(layout, paths)` | Chooses what a subscriber is shown. See [VIEWS.md](VIEWS.md). |
| `view.layout()` | Returns the layout of what's shown. |
| `view.narrow(bytes, edit narrowed)` | Replaces `narrowed` with what the view shows of an update, and returns whether any change is left. The bytes needn't be trusted. |
| `view.snapshot(record, edit snapshot)` | Replaces `snapshot` with an update that brings a new subscriber up to date. |

## Paths
A path says where its part is. Names may have dots, as in `home.goals`, and a field may have the same path as a union. But if the path of a field, a union or a member begins with the path of a union or a member, and then a dot, it has to be declared inside that union or member, at any depth. Otherwise `Layout.new` fails with `:misplaced` and its path, as for a field `phase.note` beside the union of README.md's example. Of several, it gives the one that's declared first, where a union comes before its members, and they all come before the contents of any.

## Combining
A combined update is all or nothing. A record that would reject any of its parts rejects it, even if a switch has discarded that part's changes. If no record could accept the parts in order, folding fails with `:wrong_member`.

An `Update` takes the memory of one mask and one record, however much is folded into it.

## Additions that cancel out
Additions that cancel out are dropped. If adding or folding brings an update's additions to a field to zero, at the field's width, the field is left with no code and no value. So 200 and 56 cancel in a u8, an addition of 0 goes by itself, and a later addition starts afresh. A field that the update sets or clears stays changed, whatever is added to it. The update still requires the members around the field, since its parts did, but a requirement isn't a change.

An addition of zero from an older sender is still accepted everywhere. An undo or a narrowed update keeps it, and counts it as a change.

## Undoing
A switch needs no particular member beforehand, so `apply` accepts one even if the union's tag names no member. `apply_with_undo` refuses that with `:unknown_tag`, since no update could put the tag back.

An undo requires each member that its update required or switched to and left the record in, so it's rejected once play has moved to another. That includes a required first member that a switch further out has put the record back in.
