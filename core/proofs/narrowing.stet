// What a view keeps of an update is an update of the view's layout.

import ../meaning {
  Change, ends_in, is_allowed, is_changed, is_replaced, kept, no_change, requires, size_at,
  switches,
}
import ../projection {
  Projection, sibling_has_source, sibling_has_target, slots_are_alike, target_is_linked,
}
import ./effects { is_switched, is_zeroed, one_member, replaced_by_parent }
import ./merging { is_update }
import ./packing { first_changes }

// Each union around a shown slot is shown, so a view misses no switch that affects it.
pub proof fn switches_are_kept(view: Projection, changes: [Change], index: Size, target: Size) {
  require changes.size == view.whole.slots.size, view.links(index, target)
  decreases target

  spec narrowed = kept(view, changes)
  claim is_switched(view.shown, narrowed, target) == is_switched(view.whole, changes, index)
  claim is_zeroed(view.shown, narrowed, target) == is_zeroed(view.whole, changes, index)
  claim is_replaced(view.shown, narrowed, target) == is_replaced(view.whole, changes, index)

  slots_are_alike(view, index, target)
  prove every j in 0..view.shown.slots.size {
    if switches(view.shown, narrowed, j) and view.shown.first(j) == view.shown.first(target) {
      is_switched(view.whole, changes, index)
    }
  } by {
    sibling_has_source(view, index, target, j)
  }

  prove every i in 0..view.whole.slots.size {
    if switches(view.whole, changes, i) and view.whole.first(i) == view.whole.first(index) {
      is_switched(view.shown, narrowed, target)
    }
  } by {
    sibling_has_target(view, index, target, i)
  }

  replaced_by_parent(view.shown, narrowed, target)
  if view.shown.slots[target].parent is some(parent)
      and view.whole.slots[index].parent is some(source) {
    switches_are_kept(view, changes, source, parent)
  }
}

proof fn kept_is_allowed(view: Projection, changes: [Change], target: Size) {
  require is_update(view.whole, changes), target < view.shown.slots.size

  spec narrowed = kept(view, changes)
  claim is_allowed(view.shown, narrowed, target)
  claim narrowed[target].value.size == size_at(view.shown, target, narrowed[target].code)

  if view.sources[target] is some(index) {
    slots_are_alike(view, index, target)
    prove is_allowed(view.whole, changes, index)
    if view.shown.slots[target].parent is some(parent)
        and view.whole.slots[index].parent is some(source) {
      slots_are_alike(view, source, parent)
      switches_are_kept(view, changes, source, parent)
      prove ends_in(view.shown, narrowed, parent) == ends_in(view.whole, changes, source)
    }

    prove every other in view.shown.first(target)..target {
      if view.shown.first(other) == view.shown.first(target) {
        not (requires(view.shown, narrowed, other) and requires(view.shown, narrowed, target))
          and not (switches(view.shown, narrowed, other) and switches(view.shown, narrowed, target))
      }
    } by {
      sibling_has_source(view, index, target, other)
      slots_are_alike(view, index + other - target, other)
      one_member(view.whole, changes, index + other - target, index)
    }
  }
}

pub proof fn kept_is_update(view: Projection, changes: [Change]) {
  require is_update(view.whole, changes)

  spec narrowed = kept(view, changes)
  claim is_update(view.shown, narrowed)

  prove every j in 0..view.shown.slots.size {
    is_allowed(view.shown, narrowed, j)
      and narrowed[j].value.size == size_at(view.shown, j, narrowed[j].code)
  } by {
    kept_is_allowed(view, changes, j)
  }
}

// Whether the view's first `written` slots have all that's kept from the whole's first `done`.
pub spec fn is_kept_until(view: Projection, changes: [Change], done: Size, written: Size) -> Bool {
  written <= view.sources.size and every j in 0..view.sources.size {
    if view.sources[j] is some(i) {
      if j < written { i < done } else { i >= done or meaning.code(changes, i) == 0 }
    }
  }
}

pub proof fn reaching_a_target(
  view: Projection,
  changes: [Change],
  done: Size,
  written: Size,
  index: Size,
  target: Size,
) {
  require is_update(view.whole, changes), is_kept_until(view, changes, done, written)
  require done <= index < changes.size, every i in done..index { changes[i].code == 0 }
  require view.targets[index] == target

  spec narrowed = kept(view, changes)
  claim written <= target < narrowed.size and narrowed[target] == changes[index]
  claim is_changed(view.shown, narrowed, target) == is_changed(view.whole, changes, index)
  claim every j in written..target { narrowed[j] == no_change() }
  claim first_changes(narrowed, written) == first_changes(narrowed, target)
  claim is_kept_until(view, changes, index + 1, target + 1)

  target_is_linked(view, index)
}

pub proof fn passing_hidden(
  view: Projection,
  changes: [Change],
  done: Size,
  written: Size,
  index: Size,
) {
  require changes.size == view.whole.slots.size, is_kept_until(view, changes, done, written)
  require done <= index < changes.size, every i in done..index { changes[i].code == 0 }
  require view.targets[index] is none
  claim is_kept_until(view, changes, index + 1, written)
}

pub proof fn all_is_kept(view: Projection, changes: [Change], done: Size, written: Size) {
  require is_update(view.whole, changes), is_kept_until(view, changes, done, written)
  require every i in done..changes.size { changes[i].code == 0 }

  spec narrowed = kept(view, changes)
  claim every j in written..narrowed.size { narrowed[j] == no_change() }
  claim first_changes(narrowed, written) == narrowed
}
