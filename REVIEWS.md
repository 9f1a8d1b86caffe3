# Reviews

## 2027-01-09, at 3f93b2e
**No bug found.**

### What I tried
- An optimized caller, against a separate model in Python, for about 2.7 million calls on 60,000 random layouts. It compared ids, refused layouts, building, folding, canceling, applying, undoing, redoing, narrowing and snapshots, and found no difference.
- Those had nested unions, unions of 256 members, empty and dotted names, names with NULs, newlines or emoji, fields of no bytes, amounts at the edge of each width, an older sender's additions of zero, damaged updates, unknown tags, and updates folded into themselves.
- The eight cases of "Drop additions that cancel out", README.md's two examples, the demo and slow/importer.sh.
- An empty layout, unions 5,000 deep, and 500,000 fields. Each run took under a second, apart from the last fold below.

### For the owner to decide
None of these breaks a rule.
1. **A narrowed switch can hint at a hidden change, as a requirement can.** Say `phase` has `warm_up` and `playing`, `playing` has the union `ball`, with `live` (a u8 `holder`) and `dead`, and a view shows `phase.playing.ball`. A switch to `playing` narrows to `0800`. With an addition to the hidden `holder` after it, it narrows to `8800`, even if that addition then cancels out. No value is shown. README.md only warned of the requirement.
2. **A view can't show a union without a field that has the same path.** With a u16 `phase` of 12,345 beside the union `phase`, a view of `["phase"]` sends the number too, in the snapshot `233930`. README.md says so, but someone who only means to show the phase gets no warning. Naming an empty member gets around it, if there is one.
3. **An update with no change can still be rejected.** In the ticket's MATCH, adding 5 and then -5 to `phase.playing.seconds` leaves `00040000`, which a record in `warm_up` rejects with `:wrong_member`. That's the open question in NOTES.md. I think it's right, since rule 1 needs it.
4. **A stale undo is accepted.** Undoing an addition of 90 to a clock that has since been reset leaves 65,446, as README.md warns.
5. **A damaged update, or one for another layout, can be applied silently.** `0101` adds 1 to `home`. With one bit flipped it adds 129, and where `away` is declared first it adds to `away`. The two layouts' ids do differ, and README.md warns of both.
6. **A fold that cancels very many additions is slow.** For 100,000 u64s it took 0.4 s, and for 500,000 it took 11 s, where the same run with nothing canceled took 0.25 s. NOTES.md allows that.
