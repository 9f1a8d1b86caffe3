// A snapshot leaves a record's picture, and each narrowed update keeps it up to date.

import ../meaning {
  Change, accepts, effect, has_picture, has_tag, has_unknown_tag, is_copied, is_in, is_picture,
  is_valid, is_well_formed, keeps_up, kept, outcome, unpacked, requires, switches,
}
import ../projection {
  Projection, sibling_has_source, sibling_has_target, slots_are_alike, spare_is_in_a_member,
}
import ../shape { area_end, area_start, depth_bound, slot_has_tables }
import ./effects { is_switched, is_zeroed }
import ./merging { is_update }
import ./narrowing { kept_is_update, switches_are_kept }
import ./packing { well_formed_is_update }
import ./snapshots { snapshot_is_update, snapshot_of }
import ./undoing { record_was_in }
import ./using {
  is_left_in, tag_stays_known, used_field_afterward, used_tag_afterward, was_in_already,
}

// A picture uses a shown slot just if its record does, and is in the same members.
pub proof fn the_same_are_in_use(
  view: Projection,
  record: [u8],
  picture: [u8],
  index: Size,
  target: Size,
) {
  require is_picture(view, record, picture), view.links(index, target)
  decreases target
  claim index < view.whole.slots.size
    and is_in(view.shown, picture, view.shown.slots[target].parent)
      == is_in(view.whole, record, view.whole.slots[index].parent)
  claim is_in(view.shown, picture, target) == is_in(view.whole, record, index)

  if view.shown.slots[target].parent is some(parent)
      and view.whole.slots[index].parent is some(source) {
    the_same_are_in_use(view, record, picture, source, parent)
  }
}

// Whether the record accepts these changes, and this is its picture beforehand.
spec fn is_followed(view: Projection, changes: [Change], record: [u8], picture: [u8]) -> Bool {
  is_update(view.whole, changes)
    and accepts(view.whole, changes, record)
    and is_picture(view, record, picture)
}

proof fn kept_is_accepted(view: Projection, changes: [Change], record: [u8], picture: [u8]) {
  require is_followed(view, changes, record, picture)

  spec narrowed = kept(view, changes)
  claim is_valid(view.shown, narrowed), accepts(view.shown, narrowed, picture)

  kept_is_update(view, changes)
  prove every j in 0..view.shown.slots.size {
    if requires(view.shown, narrowed, j) { has_tag(view.shown, picture, j) }
  } by {
    if view.sources[j] is some(i) {
      record_was_in(view.whole, changes, record, i)
      the_same_are_in_use(view, record, picture, i, j)
    }
  }
}

// Whether both the record and its picture are using a shown slot after the changes.
spec fn stays_shown(
  view: Projection,
  changes: [Change],
  record: [u8],
  picture: [u8],
  index: Size,
  target: Size,
) -> Bool {
  view.links(index, target)
    and index < view.whole.slots.size
    and is_left_in(view.whole, changes, record, view.whole.slots[index].parent)
    and is_left_in(view.shown, kept(view, changes), picture, view.shown.slots[target].parent)
}

// Unless a switch zeroes it, a slot that's in use afterward was right beforehand.
proof fn was_copied(
  view: Projection,
  changes: [Change],
  record: [u8],
  picture: [u8],
  target: Size,
) {
  spec narrowed = kept(view, changes)

  require is_picture(view, record, picture), target < view.shown.slots.size
  require is_left_in(view.shown, narrowed, picture, view.shown.slots[target].parent)

  claim is_zeroed(view.shown, narrowed, target) or is_copied(view, record, picture, target)

  if not is_zeroed(view.shown, narrowed, target)
      and view.shown.slots[target].parent is some(parent) {
    was_in_already(view.shown, narrowed, picture, parent)
  }
}

proof fn field_follows(
  view: Projection,
  changes: [Change],
  record: [u8],
  picture: [u8],
  index: Size,
  target: Size,
) {
  spec narrowed = kept(view, changes)

  require is_picture(view, record, picture),
    stays_shown(view, changes, record, picture, index, target)
  require not view.shown.slots[target].is_member()

  claim is_copied(
    view,
    effect(view.whole, changes, record),
    effect(view.shown, narrowed, picture),
    target,
  )

  slots_are_alike(view, index, target)
  switches_are_kept(view, changes, index, target)
  was_copied(view, changes, record, picture, target)
  used_field_afterward(view.whole, changes, record, index)
  used_field_afterward(view.shown, narrowed, picture, target)
}

proof fn tag_follows(
  view: Projection,
  changes: [Change],
  record: [u8],
  picture: [u8],
  index: Size,
  target: Size,
) {
  spec narrowed = kept(view, changes)

  require is_picture(view, record, picture),
    stays_shown(view, changes, record, picture, index, target)
  require view.shown.slots[target].is_member()

  spec (left, seen) = (effect(view.whole, changes, record), effect(view.shown, narrowed, picture))
  spec is_same =
    seen.get(view.shown.slots[target].offset) == left.get(view.whole.slots[index].offset)
  claim is_copied(view, left, seen, target), is_same

  slots_are_alike(view, index, target)
  switches_are_kept(view, changes, index, target)
  if not is_switched(view.shown, narrowed, target) {
    was_copied(view, changes, record, picture, target)
    used_tag_afterward(view.whole, changes, record, index)
    used_tag_afterward(view.shown, narrowed, picture, target)
    return
  }

  prove every j in 0..view.shown.slots.size {
    if switches(view.shown, narrowed, j) and view.shown.first(j) == view.shown.first(target) {
      is_same
    }
  } by {
    sibling_has_source(view, index, target, j)
    used_tag_afterward(view.whole, changes, record, index + j - target)
    used_tag_afterward(view.shown, narrowed, picture, j)
  }
}

proof fn spare_stays_zero(
  view: Projection,
  changes: [Change],
  record: [u8],
  picture: [u8],
  target: Size,
) {
  spec narrowed = kept(view, changes)

  require is_picture(view, record, picture),
    target < view.shown.slots.size,
    view.sources[target] is none
  require is_left_in(view.shown, narrowed, picture, view.shown.slots[target].parent)

  claim is_copied(
    view,
    effect(view.whole, changes, record),
    effect(view.shown, narrowed, picture),
    target,
  )

  was_copied(view, changes, record, picture, target)
  used_field_afterward(view.shown, narrowed, picture, target)
}

// Going in from the outermost union, each shown slot that's in use afterward is right.
proof fn slot_follows(
  view: Projection,
  changes: [Change],
  record: [u8],
  picture: [u8],
  index: Size,
  target: Size,
) {
  spec narrowed = kept(view, changes)

  require is_followed(view, changes, record, picture), view.links(index, target)
  require is_left_in(view.shown, narrowed, picture, view.shown.slots[target].parent)
  decreases target

  spec (left, seen) = (effect(view.whole, changes, record), effect(view.shown, narrowed, picture))
  claim is_copied(view, left, seen, target)
  claim is_in(view.shown, seen, target) == is_in(view.whole, left, index)

  slots_are_alike(view, index, target)
  if view.shown.slots[target].parent is some(parent)
      and view.whole.slots[index].parent is some(source) {
    slot_follows(view, changes, record, picture, source, parent)
  }

  if view.shown.slots[target].is_member() {
    tag_follows(view, changes, record, picture, index, target)
  } else {
    field_follows(view, changes, record, picture, index, target)
  }
}

proof fn narrowing_is_exact(view: Projection, changes: [Change], record: [u8], picture: [u8]) {
  require is_update(view.whole, changes),
    accepts(view.whole, changes, record),
    is_picture(view, record, picture)

  spec narrowed = kept(view, changes)
  spec (left, seen) = (effect(view.whole, changes, record), effect(view.shown, narrowed, picture))
  claim accepts(view.shown, narrowed, picture), is_picture(view, left, seen)

  kept_is_accepted(view, changes, record, picture)
  prove every i in 0..view.whole.slots.size {
    if has_unknown_tag(view.whole, left, i) { has_unknown_tag(view.whole, record, i) }
  } by {
    tag_stays_known(view.whole, changes, record, i)
  }

  prove every j in 0..view.shown.slots.size {
    if is_in(view.shown, seen, view.shown.slots[j].parent) { is_copied(view, left, seen, j) }
  } by {
    if view.sources[j] is some(i) {
      slot_follows(view, changes, record, picture, i, j)
    } else {
      spare_stays_zero(view, changes, record, picture, j)
    }
  }
}

pub proof fn narrowing_keeps_up(view: Projection, update: [u8], narrowed: [u8], record: [u8]) {
  spec changes = unpacked(view.whole, update)

  require is_well_formed(view.shown, narrowed),
    unpacked(view.shown, narrowed) == kept(view, changes)

  claim keeps_up(view, update, narrowed, record)

  if outcome(view.whole, update, record) is some(left) {
    well_formed_is_update(view.whole, update)
    prove every picture: List<u8> {
      if is_picture(view, record, picture) {
        outcome(view.shown, narrowed, picture) is some(seen) and is_picture(view, left, seen)
      }
    } by {
      narrowing_is_exact(view, changes, record, picture)
    }
  }
}

// Going in from the outermost union, a snapshot gets each slot right that it leaves in use.
proof fn slot_is_shot(view: Projection, record: [u8], start: [u8], target: Size) {
  spec snapshot = snapshot_of(view, record)

  require has_picture(view, record), target < view.shown.slots.size
  require is_left_in(view.shown, snapshot, start, view.shown.slots[target].parent)
  decreases target

  spec seen = effect(view.shown, snapshot, start)
  claim is_copied(view, record, seen, target)
  claim if is_in(view.shown, seen, target) { switches(view.shown, snapshot, target) }

  if view.shown.slots[target].parent is some(parent) { slot_is_shot(view, record, start, parent) }

  if view.sources[target] is some(index) {
    slots_are_alike(view, index, target)
    if view.shown.slots[target].is_member() {
      tag_is_shot(view, record, start, index, target)
    } else {
      used_field_afterward(view.shown, snapshot, start, target)
    }
  } else {
    spare_is_in_a_member(view, target)
    used_field_afterward(view.shown, snapshot, start, target)
  }
}

// A shown union that's in use has a member for the record's tag.
proof fn member_is_shown(view: Projection, record: [u8], index: Size, target: Size) {
  require has_picture(view, record), view.links(index, target), view.whole.has_member(index)
  require is_in(view.whole, record, view.whole.slots[index].parent)

  spec tag = record.get(view.whole.slots[index].offset) else 0
  spec (source, member) = (view.whole.first(index) + tag, view.shown.first(target) + tag)
  claim source < view.whole.slots.size
    and member < view.shown.slots.size
    and view.links(source, member)
    and view.whole.first(source) == view.whole.first(index)
    and view.shown.first(member) == view.shown.first(target)
    and is_in(view.whole, record, source)

  slot_has_tables(view.whole, index)
  slot_has_tables(view.shown, target)
  slot_has_tables(view.whole, source)
  sibling_has_target(view, index, target, source)
}

proof fn tag_is_shot(view: Projection, record: [u8], start: [u8], index: Size, target: Size) {
  spec snapshot = snapshot_of(view, record)

  require has_picture(view, record), view.links(index, target), view.whole.has_member(index)
  require is_in(view.whole, record, view.whole.slots[index].parent)
  require is_left_in(view.shown, snapshot, start, view.shown.slots[target].parent)

  claim effect(view.shown, snapshot, start).get(view.shown.slots[target].offset)
    == record.get(view.whole.slots[index].offset)

  spec tag = record.get(view.whole.slots[index].offset) else 0
  spec (source, member) = (view.whole.first(index) + tag, view.shown.first(target) + tag)
  member_is_shown(view, record, index, target)
  used_tag_afterward(view.shown, snapshot, start, member)
}

pub proof fn snapshot_is_exact(view: Projection, record: [u8], start: [u8]) {
  require has_picture(view, record), start.size == view.shown.record_size

  spec snapshot = snapshot_of(view, record)
  spec seen = effect(view.shown, snapshot, start)
  claim accepts(view.shown, snapshot, start), is_picture(view, record, seen)

  snapshot_is_update(view, record)
  prove every j in 0..view.shown.slots.size {
    if is_in(view.shown, seen, view.shown.slots[j].parent) { is_copied(view, record, seen, j) }
  } by {
    slot_is_shot(view, record, start, j)
  }
}

pub proof fn pictures_are_equal(view: Projection, record: [u8], a: [u8], b: [u8]) {
  require is_picture(view, record, a), is_picture(view, record, b)
  claim a == b

  prove every byte in 0..a.size { a[byte] == b[byte] } by {
    byte_is_equal(view, record, a, b, none, byte)
  }
}

// Follows the members that the pictures are in, down to the field or the tag that has this byte.
proof fn byte_is_equal(
  view: Projection,
  record: [u8],
  a: [u8],
  b: [u8],
  member: Size?,
  byte: Size,
) {
  spec shape = view.shown

  require is_picture(view, record, a), is_picture(view, record, b), shape.has_member(member)
  require is_in(shape, a, member), is_in(shape, b, member), byte < shape.record_size
  require area_start(shape.slots, member) <= byte < area_end(shape.slots, shape.record_size, member)
  decreases shape.slots.size - depth_bound(member)

  claim a[byte] == b[byte]

  spec target = shape.part_at(member, byte)
  spec slot = shape.slots[target]
  if slot.is_member() and byte > slot.offset and view.sources[target] is some(index) {
    the_same_are_in_use(view, record, a, index, target)
    member_is_shown(view, record, index, target)
    spec tag = record.get(view.whole.slots[index].offset) else 0
    spec (source, inner) = (view.whole.first(index) + tag, shape.first(target) + tag)
    byte_is_equal(view, record, a, b, inner, byte)
  }
}

pub proof fn snapshots_are_equal(view: Projection, a: [u8], b: [u8], picture: [u8]) {
  require is_picture(view, a, picture), is_picture(view, b, picture)
  claim snapshot_of(view, a) == snapshot_of(view, b)

  prove every j in 0..view.sources.size { snapshot_of(view, a)[j] == snapshot_of(view, b)[j] } by {
    if view.sources[j] is some(i) {
      the_same_are_in_use(view, a, picture, i, j)
      the_same_are_in_use(view, b, picture, i, j)
    }
  }
}
