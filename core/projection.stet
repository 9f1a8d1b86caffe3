// Links the slots of a whole layout to those of a view's.

import ./shape { Shape }

pub type Projection {
  pub readonly whole: Frozen<Shape>,
  pub readonly shown: Frozen<Shape>,
  // For each of the whole's slots, the view's, unless it's hidden.
  pub readonly targets: List<Size?>,
}

// The second shape has to be the first with some parts left out.
pub fn Projection.new(take whole: Frozen<Shape>, take shown: Frozen<Shape>) -> Projection {
  var targets = List<Size?>.filled(whole.slots.size, none)

  // Spare bytes have no path, so they're never linked.
  for path, target in shown.slot_by_path {
    source = whole.slot_by_path.get(path) else panic("a view's paths are all in the whole layout")
    targets[source] = target
  }

  Projection { whole, shown, targets }
}
