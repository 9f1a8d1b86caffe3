# Notes

## Open questions
- **What does an addition do when it overflows?** SPEC.md doesn't say. It wraps at the field's width, since that's the only choice under which any two additions are exactly one addition. If it saturated or were refused, +1 and then -1 couldn't be folded into one value.
- **What's the combined effect of updates that a record would partly reject?** A combined update is all or nothing: if the record would reject any part, it rejects the whole. Parts that no record could accept in that order, such as a switch to one member and then a change to another, are refused when they're combined.
- **Is there a wire format to match?** SPEC.md gives none, so README.md defines one. It doesn't identify the layout, so if one end declares `home` before `away` and the other after, a home goal is silently counted as an away goal. Sending the layout's hash would catch that, at 8 bytes an update or once a connection.
- **Should an undo be refused once it's stale?** It's only refused if the record is in another member. If 90 is added to a u16 clock, and play then ends and starts again, that addition's undo is accepted and leaves 65,446. Refusing it would take a version number in the record.
- **Do updates with hundreds of thousands of changes have to fold quickly?** SPEC.md says that updates are small, so `fold_in` moves values in place, and its worst case is quadratic (README.md has times). A one-pass merge would be linear, but would need a second buffer in each `Update`, and new proofs.
- **Should a name be allowed to have a dot?** It is, so that fields can be grouped, as in `home.goals`. But a top-level field that's named `phase.playing.extra` then looks as if it's inside that member, and a switch doesn't clear it. The alternative is to refuse such names.
- **Can a layout come from an untrusted source?** It's assumed not to. Unions that nest 5,000 deep work, but a million deep overflow the stack, and nothing limits the size of a record.

## Rules that must always hold
1. A combined update leaves exactly the bytes that its parts would leave in order, and is accepted by exactly the records that would accept all of them.
2. Once a union is switched, nothing of its former contents is left, in the record or in the changes that are waiting.
3. An update that's meant for another union member is rejected, even if the change that needed that member has since been discarded.
4. A rejected update changes no byte, of a record or of the update that it was to be folded into.
5. An undo update puts back every byte of the record.
6. Applying an update never allocates.
7. No bytes from the network can crash a subscriber, or write into a member that isn't in use.

## Other rules
- A number that's outside its field's range isn't set, and an amount that would wrap whatever the field held isn't added. Both fail with `DoesNotFit`, as do bytes of the wrong size.
- A switch needs no particular member beforehand, so `apply` accepts one even if the union's tag names no member. `apply_with_undo` refuses that with `:unknown_tag`, since no update could put the tag back.
- An undo requires each member that its update required or switched to and left the record in, so it's rejected once play has moved to another. That includes a required first member that a switch further out has put the record back in.
- A layout is refused if a path names two fields or members, or two unions, if a union has no members, or if a member leaves 4 GiB or more of its union unused.
