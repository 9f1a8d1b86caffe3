// Links the slots of a whole layout to those of a view's. Finding the links isn't proved, so
// Projection.new checks what the proofs rely on.

part proofs/linking

import ./shape { Shape, Slot, slot_has_tables, slot_is_placed }

// `targets` has the view's slot for each of the whole's, unless that's hidden. `sources` has the
// whole's slot for each of the view's, unless that's spare bytes.
pub type Projection {
  pub readonly whole: Frozen<Shape>,
  pub readonly shown: Frozen<Shape>,
  pub readonly targets: List<Size?>,
  pub readonly sources: List<Size?>,
}
  claim @targets.size == @whole.slots.size, @sources.size == @shown.slots.size
  claim are_sound(@whole.slots, @shown.slots, @targets, @sources)

// The second shape has to be the first with some parts left out.
pub fn Projection.new(take whole: Frozen<Shape>, take shown: Frozen<Shape>) -> Projection {
  claim identical(result.whole, whole)

  var targets = List<Size?>.filled(whole.slots.size, none)
  var sources = List<Size?>.filled(shown.slots.size, none)

  // Spare bytes have no path, so they're never linked.
  for path, target in shown.slot_by_path {
    source = whole.slot_by_path.get(path) else panic("a view's paths are all in the whole layout")
    (targets[source], sources[target]) = (target, source)
  }

  if not check_links(whole.slots, shown.slots, targets, sources) {
    panic("a view's tables were built wrongly")
  }

  Projection { whole, shown, targets, sources }
}

spec fn are_sound(whole: [Slot], shown: [Slot], targets: [Size?], sources: [Size?]) -> Bool {
  opaque

  (every i in 0..targets.size { leads_back(targets, sources, i) })
    and (every j in 0..sources.size {
      leads_back(sources, targets, j) and is_like_source(whole, shown, sources, j)
    })
    and is_in_order(sources, sources.size)
}

fn leads_back(links: [Size?], inverse: [Size?], index: Size) -> Bool {
  link = links.get(index) else return false
  other = link else return true
  other < inverse.size and inverse[other] == index
}

// A view's slot is spare bytes, or else the same kind of thing as its source, in the same member.
fn is_like_source(whole: [Slot], shown: [Slot], sources: [Size?], target: Size) -> Bool {
  if target >= min(shown.size, sources.size) { return false }
  slot = shown[target]
  index = sources[target] else return slot.kind is :bytes and slot.parent is not none
  source = whole.get(index) else return false
  has_same_parent = if slot.parent is some(parent) {
    source.parent is not none and parent < sources.size and sources[parent] == source.parent
  } else {
    source.parent is none
  }

  has_same_parent
    and slot.size == source.size
    and if slot.kind is :member(tag, ours) {
      source.kind is :member(source_tag, theirs)
        and tag == source_tag
        and ours.members_end - ours.first == theirs.members_end - theirs.first
        and ours.first < sources.size
        and sources[ours.first] == theirs.first
    } else {
      slot.kind == source.kind
    }
}

spec fn is_in_order(sources: [Size?], count: Size) -> Bool {
  every j in 0..min(count, sources.size) {
    every i in 0..j {
      if sources[i] is some(earlier) and sources[j] is some(later) { earlier < later }
    }
  }
}

fn check_links(whole: [Slot], shown: [Slot], targets: [Size?], sources: [Size?]) -> Bool {
  claim if result { are_sound(whole, shown, targets, sources) }

  var last = -1
  for at, source in sources {
    invariant is_in_order(sources, at)

    index = source else continue
    if index <= last { return false }
    last = index
  }

  (every i in 0..targets.size { leads_back(targets, sources, i) }) and every j in 0..sources.size {
    leads_back(sources, targets, j) and is_like_source(whole, shown, sources, j)
  }
}
