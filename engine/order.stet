// Finds an order in which to write an output without spoiling an input that shares its bytes. The
// layouts here come from a walk that's sorted by the output's addresses.

import ./layout {
  Axis, Layout, Span, distance, distance_is_bounded, greatest_distance, is_position, least_distance,
}

// Ascending is the walk's own order, and descending is its reverse.
pub type Order = any | ascending | descending

// The order that suits two inputs, if there is one.
pub table both(a: Order, b: Order) -> Order? {
  :any        | _           => b
  _           | :any        => a
  :ascending  | :ascending  => :ascending
  :descending | :descending => :descending
  _           | _           => none
}

// Sharing an order never sends an input in a direction that it didn't ask for.
pub proof fn both_are_served(a: Order, b: Order) {
  claim if both(a, b) is some(order) { (a is :any or a == order) and (b is :any or b == order) }
}

// Whether the output's elements, of `size` bytes, follow one another with no byte shared.
pub fn is_spread_out(output: Layout, size: Size) -> Bool { least_step(output.axes) >= size }

// The order in which no write lands on a byte that's still to be read, if one can be shown. At each
// position, `reads` is the first and the last byte that's read, counted from the input's address.
pub fn safe_order(output: Layout, size: Size, input: Layout, reads: Span) -> Order? {
  require input.axes.size == output.axes.size

  // What's been written is at least a step away from the place that's being written now. So it's
  // enough that the input never lags, or never leads, that place by too much.
  step = least_step(output.axes)
  lead = difference(input, output).span()
  can_ascend = lead.low + reads.low >= size - step
  can_descend = lead.high + reads.high < step

  match (can_ascend, can_descend) {
    (true, true) => :any
    (true, false) => :ascending
    (false, true) => :descending
    (false, false) => none
  }
}

// A lower bound on how far the address rises from any position to a later one.
fn least_step(axes: [Axis]) -> i128 {
  claim result == step_bound(axes)

  var step = i128(Int.max_value()), inner_width: i128 = 0
  for done, axis in reverse axes {
    invariant inner_width == greatest_distance(axes[done..]) - least_distance(axes[done..])

    step = min(step, axis.stride - inner_width)
    inner_width += (i128(axis.length - 1) * axis.stride).abs()
  }

  step
}

// The layout whose addresses say how far `a` is ahead of `b` at each position.
fn difference(a: Layout, b: Layout) -> Layout {
  require a.axes.size == b.axes.size
  claim result.start == a.start - b.start and is_difference(result.axes, a.axes, b.axes)

  axes = List.filled_by(b.axes.size, i => {
    Axis { length: b.axes[i].length, stride: a.axes[i].stride - b.axes[i].stride }
  })

  Layout { start: a.start - b.start, axes }
}

// Whether a walk comes to `first` before it comes to `second`.
pub spec fn precedes(first: [Int], second: [Int]) -> Bool {
  if first.size == 0 or second.size == 0 { return false }
  first[0] < second[0] or (first[0] == second[0] and precedes(first[1..], second[1..]))
}

// No two elements of an output that was accepted share a byte.
pub proof fn outputs_are_distinct(output: Layout, size: Size, first: [Int], second: [Int]) {
  require size > 0, is_position(output.axes, first), is_position(output.axes, second)
  require precedes(first, second)
  claim if is_spread_out(output, size) { output.address(first) + size <= output.address(second) }

  address_rises(output.axes, first, second)
}

// In the order that was chosen, nothing that's written at one position is read at a later one.
pub proof fn no_input_is_overwritten(
  output: Layout,
  size: Size,
  input: Layout,
  reads: Span,
  first: [Int],
  second: [Int],
) {
  require size > 0, input.axes.size == output.axes.size
  require is_position(output.axes, first), is_position(output.axes, second), precedes(first, second)

  claim if is_spread_out(output, size)
      and safe_order(output, size, input, reads) is some(:any | :ascending) {
    output.address(first) + size <= input.address(second) + reads.low
  }

  claim if is_spread_out(output, size)
      and safe_order(output, size, input, reads) is some(:any | :descending) {
    input.address(first) + reads.high < output.address(second)
  }

  address_rises(output.axes, first, second)
  lead = difference(input, output)
  distances_subtract(lead.axes, input.axes, output.axes, first)
  distances_subtract(lead.axes, input.axes, output.axes, second)
  distance_is_bounded(lead.axes, first)   // This is for descending.
  distance_is_bounded(lead.axes, second)  // This is for ascending.
}

// Working in place is never refused, so the law above isn't met by refusing everything.
pub proof fn in_place_is_accepted(output: Layout, size: Size) {
  claim if is_spread_out(output, size) {
    safe_order(output, size, output, Span { low: 0, high: size - 1 }) == :any
  }
}

spec fn step_bound(axes: [Axis]) -> Int {
  if axes.size == 0 { return Int.max_value() }
  inner = axes[1..]
  min(step_bound(inner), axes[0].stride - (greatest_distance(inner) - least_distance(inner)))
}

spec fn is_difference(lead: [Axis], a: [Axis], b: [Axis]) -> Bool {
  lead.size == a.size == b.size and every i, axis in lead {
    axis.length == b[i].length and axis.stride == a[i].stride - b[i].stride
  }
}

proof fn address_rises(axes: [Axis], first: [Int], second: [Int]) {
  require is_position(axes, first), is_position(axes, second), precedes(first, second)
  claim if step_bound(axes) > 0 {
    distance(axes, first) + step_bound(axes) <= distance(axes, second)
  }

  distance_is_bounded(axes[1..], first[1..])  // The inner axes start no higher than their greatest,
  distance_is_bounded(axes[1..], second[1..])  // and end no lower than their least.
  if first[0] == second[0] { address_rises(axes[1..], first[1..], second[1..]) }
}

proof fn distances_subtract(lead: [Axis], a: [Axis], b: [Axis], position: [Int]) {
  require is_difference(lead, a, b), is_position(b, position)
  claim is_position(lead, position)
  claim distance(lead, position) == distance(a, position) - distance(b, position)

  if b.size > 0 { distances_subtract(lead[1..], a[1..], b[1..], position[1..]) }
}
