# Notes

## Open questions
None.

## Rules that must always hold
1. A combined update leaves exactly the bytes that its parts would leave in order, and is accepted by exactly the records that would accept all of them.
2. Once a union is switched, nothing of its former contents is left, in the record or in the changes that are waiting.
3. An update that's meant for another union member is rejected, even if the change that needed that member has since been discarded.
4. A refusal changes no byte, of a record, of the update that was to be folded into, or of the one that a narrowing or a snapshot was to replace.
5. An undo update puts back every byte of the record.
6. Applying, adding, folding, asking whether there's a change, narrowing and making a snapshot never allocate. No bytes can crash them or a subscriber, and folding in an `Update` of the same layout never crashes.
7. No bytes from the network can write into a member that isn't in use.
8. Two ends whose layouts differ in any way can tell from their ids, barring the hash's chance, and two with the same layout always agree, in every run, build and machine.
9. In any layout that's accepted, whatever has a path under a member's path is in use only while the record is in that member.
10. A subscriber that starts from a snapshot, and applies the narrowed form of each update that the service then accepts, once and in order, one by one or folded, holds exactly the picture of the service's record.
11. No hidden field's value, or hidden union's member, is ever in a narrowed update or a snapshot.
12. Adding and folding never leave an addition of zero on a field that they've just added to.
13. Applying an update that says it has no change never alters a record.
14. `fold_in_update` never lets an update into one of another layout. Within one layout, it does exactly what `fold_in` does with that update's bytes.

## Other rules
- A number that's outside its field's range isn't set, and an amount that would wrap whatever the field held isn't added. Both fail with `DoesNotFit`, as do bytes of the wrong size.
- A layout is refused if a path names two fields or members, or two unions, if a union has no members, or if a member leaves 4 GiB or more of its union unused. Those reasons come before `:misplaced`.
- If a union has the same path as a member, the layout is always refused. A part that's inside either one doesn't count as misplaced for being outside the other.
- A view is refused with `:too_large` if its own layout would be, which is when hiding parts leaves 4 GiB or more of a union unused in some member. A path that names nothing comes before that.
- A snapshot switches each shown union that's in use, and sets each shown field that's in use, or clears it if it's zero. It requires nothing.
- Inside a union that an update has switched, adding to a field of an inner union's first member is packed with a switch to that member, in place of a requirement. That switch stays if the additions cancel out.
- Updates are small, so folding needn't take linear time.
