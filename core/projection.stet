// Links the slots of a whole layout to those of a view's.

import ./shape { Shape }

// `targets` has the view's slot for each of the whole's, unless that's hidden. `sources` has the
// whole's slot for each of the view's, unless that's spare bytes.
pub type Projection {
  pub readonly whole: Frozen<Shape>,
  pub readonly shown: Frozen<Shape>,
  pub readonly targets: List<Size?>,
  pub readonly sources: List<Size?>,
}

// The second shape has to be the first with some parts left out.
pub fn Projection.new(take whole: Frozen<Shape>, take shown: Frozen<Shape>) -> Projection {
  var targets = List<Size?>.filled(whole.slots.size, none)
  var sources = List<Size?>.filled(shown.slots.size, none)

  // Spare bytes have no path, so they're never linked.
  for path, target in shown.slot_by_path {
    source = whole.slot_by_path.get(path) else panic("a view's paths are all in the whole layout")
    (targets[source], sources[target]) = (target, source)
  }

  Projection { whole, shown, targets, sources }
}
