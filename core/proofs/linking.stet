// What a view's slots have in common with their sources.

part of projection

// Whether the whole layout's slot `index` is shown as the view's slot `target`.
pub spec fn Projection.links(self, index: Size, target: Size) -> Bool {
  target < @sources.size and @sources[target] == index
}

pub proof fn target_is_linked(view: Projection, index: Size) {
  require index < view.whole.slots.size
  claim if view.targets[index] is some(target) { view.links(index, target) }
}

pub proof fn spare_is_in_a_member(view: Projection, target: Size) {
  require target < view.shown.slots.size, view.sources[target] is none
  claim view.shown.slots[target].kind is :bytes, view.shown.slots[target].parent is not none
}

pub proof fn slots_are_alike(view: Projection, index: Size, target: Size) {
  require view.links(index, target)

  spec (source, slot) = (view.whole.slots[index], view.shown.slots[target])
  claim index < view.whole.slots.size and view.targets[index] == target
  claim slot.size == source.size, slot.is_member() == source.is_member()
  claim if slot.parent is some(parent) {
    parent < target and source.parent is some(source_parent) and view.links(source_parent, parent)
  } else {
    source.parent is none
  }

  claim if slot.kind is :member(tag, ours) {
    source.kind is :member(source_tag, theirs)
      and tag == source_tag
      and ours.members_end - ours.first == theirs.members_end - theirs.first
  } else {
    slot.kind == source.kind
  }

  claim view.links(view.whole.first(index), view.shown.first(target))

  slot_is_placed(view.shown, target)
}

// A shown union keeps all of its members, in order. This finds a member's source.
pub proof fn sibling_has_source(view: Projection, index: Size, target: Size, sibling: Size) {
  require view.links(index, target), sibling < view.shown.slots.size
  require view.shown.first(sibling) == view.shown.first(target)

  spec source = index + sibling - target
  claim 0 <= source < view.whole.slots.size
    and view.links(source, sibling)
    and view.whole.first(source) == view.whole.first(index)

  if sibling == target { return }
  slot_has_tables(view.shown, target)
  slot_has_tables(view.shown, sibling)
  slot_has_tables(view.whole, index)
  if view.sources[sibling] is some(other) { slot_has_tables(view.whole, other) }
}

// And this finds where a member of the whole layout is shown.
pub proof fn sibling_has_target(view: Projection, index: Size, target: Size, sibling: Size) {
  require view.links(index, target), sibling < view.whole.slots.size
  require view.whole.first(sibling) == view.whole.first(index)

  spec other = target + sibling - index
  claim 0 <= other < view.shown.slots.size
    and view.links(sibling, other)
    and view.shown.first(other) == view.shown.first(target)

  if sibling == index { return }
  slot_has_tables(view.shown, target)
  slot_has_tables(view.whole, index)
  sibling_has_source(view, index, target, other)
}
