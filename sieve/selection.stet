// The meters that a search tries. A plan doesn't follow the others, so their rules are never run.

// The list has an item for each meter.
pub type Selection = all | only([Bool])

pub fn Selection.of(is_tried: [Bool]) -> Selection {
  if is_tried.has(false) { :only(is_tried) } else { :all }
}

pub inline fn Selection.has(self, meter: Size) -> Bool {
  match self {
    :all => true
    :only(is_tried) => is_tried[meter]
  }
}

// A line can bring a plan past the same meters many times, so passing over this many takes a step.
const meters_per_step = 16

// The first of these meters that's tried, and the steps that it took to find.
pub fn Selection.first_of(self, meters: [u32]) -> (u32?, Size) {
  passed = meters.find_where(meter => @has(meter)) else meters.size
  (meters.get(passed), passed / meters_per_step)
}

// The steps that it takes to list those of these meters that are tried.
pub inline fn Selection.steps_to_list(self, meters: [u32]) -> Size {
  :only(is_tried) = self else return meters.size
  tried = meters.count(meter => is_tried[meter])
  tried + (meters.size - tried) / meters_per_step
}
