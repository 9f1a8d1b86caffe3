// Laws of the arithmetic on one number. Finding that number in a record or an update is only
// tested.

import ./core/mask { Code }
import ./core/numbers { Width }

// What a code and its value do to the number at the bottom of a window.
spec fn changed(window: u64, size: Width, code: Code, value: u64) -> u64 {
  numbers.added_in(
    window,
    size,
    if mask.has_value(code) { value } else { 0 },
    not mask.clears(code),
  )
}

// Any two sets, clears or additions have the effect of the one that they're folded into.
pub proof fn folding_is_exact(
  window: u64,
  size: Width,
  earlier: Code,
  a: u64,
  later: Code,
  b: u64,
) {
  spec kept = mask.surviving(earlier, later)
  spec value = if mask.has_value(later) {
    numbers.added_in(a, size, b, mask.has_value(kept))
  } else {
    a
  }

  claim changed(window, size, later | kept, value)
    == changed(changed(window, size, earlier, a), size, later, b)
}

// The opposite addition undoes an addition, even one that wrapped.
pub proof fn addition_is_undone(window: u64, size: Width, amount: u64) {
  claim changed(changed(window, size, mask.add, amount), size, mask.add, u64(0) -% amount) == window
}
