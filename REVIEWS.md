# Reviews

## 2027-01-09, at 3f93b2e
**No bug found.**

### What I tried
- An optimized caller, against a separate model in Python, for about 2.7 million calls on 60,000 random layouts. It compared ids, refused layouts, building, folding, canceling, applying, undoing, redoing, narrowing and snapshots, and found no difference.
- Those had nested unions, unions of 256 members, empty and dotted names, names with NULs, newlines or emoji, fields of no bytes, amounts at the edge of each width, an older sender's additions of zero, damaged updates, unknown tags, and updates folded into themselves.
- The eight cases of "Drop additions that cancel out", README.md's two examples, the demo and slow/importer.sh.
- An empty layout, unions 5,000 deep, and 500,000 fields. Each run took under a second, apart from the last fold below.

### For the owner to decide
None of these breaks a rule.
1. **A narrowed switch can hint at a hidden change, as a requirement can.** Say `phase` has `warm_up` and `playing`, `playing` has the union `ball`, with `live` (a u8 `holder`) and `dead`, and a view shows `phase.playing.ball`. A switch to `playing` narrows to `0800`. With an addition to the hidden `holder` after it, it narrows to `8800`, even if that addition then cancels out. No value is shown. README.md only warned of the requirement.
2. **A view can't show a union without a field that has the same path.** With a u16 `phase` of 12,345 beside the union `phase`, a view of `["phase"]` sends the number too, in the snapshot `233930`. README.md says so, but someone who only means to show the phase gets no warning. Naming an empty member gets around it, if there is one.
3. **An update with no change can still be rejected.** In the ticket's MATCH, adding 5 and then -5 to `phase.playing.seconds` leaves `00040000`, which a record in `warm_up` rejects with `:wrong_member`. That's the open question in NOTES.md. I think it's right, since rule 1 needs it.
4. **A stale undo is accepted.** Undoing an addition of 90 to a clock that has since been reset leaves 65,446, as README.md warns.
5. **A damaged update, or one for another layout, can be applied silently.** `0101` adds 1 to `home`. With one bit flipped it adds 129, and where `away` is declared first it adds to `away`. The two layouts' ids do differ, and README.md warns of both.
6. **A fold that cancels very many additions is slow.** For 100,000 u64s it took 0.4 s, and for 500,000 it took 11 s, where the same run with nothing canceled took 0.25 s. NOTES.md allows that.

## 2027-01-09, again, at 8f6587d
**No bug found.** This one looked where the review above didn't.

### What I tried
- 40,000 random sessions of 30 steps, from a program that adds the package, against tests/model.tests. Layouts had up to 6,354 slots, with unions that cross the mask's words. Records and updates were slices of larger buffers, and no byte beside a record changed.
- Those undid several updates at once, redid them, copied waiting updates, and fed a view of a view from a narrowed snapshot. Some were run again in a development build, and in one without AVX-512.
- One layout and one view, used by four cores at once.
- The project's tests as JavaScript, as Wasm and optimized, apart from the few that those builds can't run, and `stet release`. All passed.
- A field of 2^32 - 1 bytes with a union and a number after it, through undoing, folding, narrowing and a snapshot. Also each side of the limit of 4 GiB on unused bytes, and a view that exceeds it.
- 200,000 unions, 2,000 unions of 256 members, and 5,000 nested unions, with every one switched by a single update. No call took a second. 3.9 million similar layouts all had different ids.

### For the owner to decide
None of these breaks a rule.
1. **An update that's repeated or out of order goes unnoticed, and README.md doesn't warn of it.** Applying the goal `0101` twice, as after a resend, leaves 2 goals. Setting the goals to 5 and then adding 1 leaves 5 and not 6 if the two are swapped. README.md only asks for a transport that doesn't damage updates. It also has to deliver each one once and in order, or else the subscriber needs a new snapshot.
2. **A service that forgets to narrow can send a hidden value.** With the u8s `odds` and `goals`, and a view of `["goals"]`, setting `odds` to 120 gives `0378`. The view's waiting update folds that in, and its subscriber sees 120 goals. That's the earlier gap 5, but here it leaks, and it only takes one wrong argument to `fold_in`.
3. **A long bytes field that's waiting slows the changes to fields declared before it.** README.md says that later values are moved, but gives the worst case by the number of changes alone. Folding in 10,000 additions ahead of a waiting 16 MiB took 7 s, and under 1 ms with the bytes declared first. Canceling adds to this: ahead of 1 MiB, 100,000 steps up and down took 2 s if every other one canceled, and 4 ms if none did. Declaring long fields first avoids both.
4. **A `Layout` can't be a `const`,** since it holds a `Frozen`. The compiler refuses it, so a program has to make its layout at run time and pass it around.
