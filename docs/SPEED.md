# Speed
These times are from bench/main.stet, on one core of an AMD EPYC, for random streams of updates.

| Fields | Changes in an update | `apply` | `apply_with_undo` | `fold_in` |
|-:|-:|-:|-:|-:|
| 24 | About 3 | 46 ns | 93 ns | 77 ns |
| 1,000 | About 3 | 130 ns | 270 ns | 270 ns |
| 100,000 | Tens of thousands | 0.6 ms | 0.7 ms | 12 ms |

Each call scans the mask, and folding in a value that's new moves the values after it. So building that last kind of update a change at a time takes about 0.3 s, and the table's `fold_in` times are averages. Even with short fields, a fold's time can grow with the square of the number of changes. Folding in changes to the first half of a record of u64s, when changes to the second half are waiting, takes 0.05 ms for 1,000 fields, 0.5 s for 100,000 and 80 s for a million. Dropping an addition moves the values after it too, so a fold that cancels an addition to every one of those fields takes 0.07 ms for 1,000, 0.7 s for 100,000 and 30 s for half a million, on an Intel Xeon. `has_change` only scans the mask.

**Declare long fields first.** Each value that's new or dropped costs time in proportion to the bytes that are waiting after it, whether it's folded in or comes from a call such as `set` or `add`. In a record of 10,000 u64s and then 16 MiB of bytes, with a set of those bytes waiting, folding in an addition to each number takes 2.2 s on an AMD EPYC. With the bytes declared first, it takes 0.2 ms. The order is part of the layout, so changing it changes the id.

For a view of half the fields, `narrow` takes 1.1 to 1.3 times as long as `apply`. `snapshot` visits each of the view's slots, at 5 to 15 ns a slot on an Intel Xeon. `View.new` reads the whole layout, and takes about a second for a million shown fields, so make each view once.
