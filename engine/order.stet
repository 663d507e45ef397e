// Finds an order in which to write an output without spoiling an input that shares its bytes. The
// layouts here come from a walk that's sorted by the output's addresses.

import ./layout {
  Layout, Span, distance, distance_is_bounded, greatest_distance, is_position, least_distance,
  reaches_are_bounded,
}

// Ascending is the walk's own order, and descending is its reverse.
pub type Order = any | ascending | descending

// The order that suits two inputs, if there is one.
pub table both(a: Order, b: Order) -> Order? {
  :any        | _           => b
  _           | :any        => a
  :ascending  | :ascending  => :ascending
  :descending | :descending => :descending
  _           | _           => none
}

// Sharing an order never sends an input in a direction that it didn't ask for.
pub proof fn both_are_served(a: Order, b: Order) {
  claim if both(a, b) is some(order) { (a is :any or a == order) and (b is :any or b == order) }
}

// Whether the output's elements, of `size` bytes, follow one another with no byte shared.
pub inline fn is_spread_out(output: Layout, size: Size) -> Bool {
  proved require is_walked(output)
  claim never panics

  least_step(output) >= size
}

// Whether a layout is as a walk gives it, in which even a stride that's never followed is bounded.
pub spec fn is_walked(layout: Layout) -> Bool {
  layout.is_bounded() and every stride in layout.strides { stride.abs() <= 1 << 56 }
}

pub spec fn is_near(reads: Span) -> Bool {
  reads.low.abs() <= 1 << 57 and reads.high.abs() <= 1 << 57
}

// The order in which no write lands on a byte that's still to be read, if one can be shown. At each
// position, `reads` is the first and the last byte that's read, counted from the input's address.
pub inline fn safe_order(output: Layout, size: Size, input: Layout, reads: Span) -> Order? {
  require input.lengths.size == output.lengths.size
  proved require is_walked(output),
    is_walked(input),
    input.lengths == output.lengths,
    is_near(reads)
  claim never panics

  // What's been written is at least a step away from the place that's being written now. So it's
  // enough that the input never lags, or never leads, that place by too much.
  step = least_step(output)
  lead = lead_of(input, output)
  can_ascend = lead.low + reads.low >= size - step
  can_descend = lead.high + reads.high < step

  match (can_ascend, can_descend) {
    (true, true) => :any
    (true, false) => :ascending
    (false, true) => :descending
    (false, false) => none
  }
}

// A lower bound on how far the address rises from any position to a later one.
inline fn least_step(layout: Layout) -> Int {
  proved require is_walked(layout)
  claim result == step_bound(layout.lengths, layout.strides) and result >= -(1 << 57)
  claim never panics

  proof reaches_are_bounded(layout.lengths, layout.strides)
  var step = Int.max_value(), inner_width = 0
  for i, length in reverse layout.lengths {
    invariant inner_width == width_of(layout.lengths[i..], layout.strides[i..])

    step = min(step, layout.strides[i] - inner_width)
    inner_width += ((length - 1) * layout.strides[i]).abs()
  }

  step
}

// The least and the most that `a` is ahead of `b` by, at any of `b`'s positions.
inline fn lead_of(a: Layout, b: Layout) -> Span {
  require a.lengths.size == b.lengths.size
  proved require is_walked(a), is_walked(b), a.lengths == b.lengths
  claim never panics
  claim result.low >= -(1 << 59) and result.high <= 1 << 59 and result.low <= result.high
  claim result.low == a.start - b.start + least_lead(b.lengths, a.strides, b.strides)
  claim result.high == a.start - b.start - least_lead(b.lengths, b.strides, a.strides)

  proof reaches_are_bounded(a.lengths, a.strides)
  proof reaches_are_bounded(b.lengths, b.strides)
  var low = a.start - b.start, high = a.start - b.start
  for i, length in reverse b.lengths {
    spec width = width_of(a.lengths[i..], a.strides[i..]) + width_of(b.lengths[i..], b.strides[i..])

    invariant low <= a.start - b.start <= high and high - low <= width

    gain = (length - 1) * (a.strides[i] - b.strides[i])
    low += min(0, gain)
    high += max(0, gain)
  }

  Span { low, high }
}

// Whether a walk comes to `first` before it comes to `second`.
pub spec fn precedes(first: [Int], second: [Int]) -> Bool {
  if first.size == 0 or second.size == 0 { return false }
  first[0] < second[0] or (first[0] == second[0] and precedes(first[1..], second[1..]))
}

// No two elements of an output that was accepted share a byte.
pub proof fn outputs_are_distinct(output: Layout, size: Size, first: [Int], second: [Int]) {
  require size > 0, is_position(output.lengths, first), is_position(output.lengths, second)
  require precedes(first, second), is_walked(output)
  claim if is_spread_out(output, size) { output.address(first) + size <= output.address(second) }

  address_rises(output.lengths, output.strides, first, second)
}

// In the order that was chosen, nothing that's written at one position is read at a later one.
pub proof fn no_input_is_overwritten(
  output: Layout,
  size: Size,
  input: Layout,
  reads: Span,
  first: [Int],
  second: [Int],
) {
  require size > 0, is_walked(output), is_walked(input), input.lengths == output.lengths
  require is_near(reads)
  require is_position(output.lengths, first),
    is_position(output.lengths, second),
    precedes(first, second)

  claim if is_spread_out(output, size)
      and safe_order(output, size, input, reads) is some(:any | :ascending) {
    output.address(first) + size <= input.address(second) + reads.low
  }

  claim if is_spread_out(output, size)
      and safe_order(output, size, input, reads) is some(:any | :descending) {
    input.address(first) + reads.high < output.address(second)
  }

  address_rises(output.lengths, output.strides, first, second)
  lead_is_bounded(output.lengths, input.strides, output.strides, second)  // This is for ascending.
  lead_is_bounded(output.lengths, output.strides, input.strides, first)   // This is for descending.
}

// Working in place is never refused, so the law above isn't met by refusing everything.
pub proof fn in_place_is_accepted(output: Layout, size: Size) {
  require is_walked(output)
  claim if is_spread_out(output, size) {
    safe_order(output, size, output, Span { low: 0, high: size - 1 }) == :any
  }
}

spec fn step_bound(lengths: [Size], strides: [Int]) -> Int {
  if lengths.size == 0 or strides.size == 0 { return Int.max_value() }
  min(step_bound(lengths[1..], strides[1..]), strides[0] - width_of(lengths[1..], strides[1..]))
}

spec fn width_of(lengths: [Size], strides: [Int]) -> Int {
  greatest_distance(lengths, strides) - least_distance(lengths, strides)
}

// The least that a distance by the strides `a` can exceed one by the strides `b`.
spec fn least_lead(lengths: [Size], a: [Int], b: [Int]) -> Int {
  if lengths.size == 0 or a.size == 0 or b.size == 0 { return 0 }
  min(0, (lengths[0] - 1) * (a[0] - b[0])) + least_lead(lengths[1..], a[1..], b[1..])
}

proof fn address_rises(lengths: [Size], strides: [Int], first: [Int], second: [Int]) {
  require is_position(lengths, first), is_position(lengths, second), precedes(first, second)
  require strides.size == lengths.size
  claim if step_bound(lengths, strides) > 0 {
    distance(strides, first) + step_bound(lengths, strides) <= distance(strides, second)
  }

  // The inner axes start no higher than their greatest, and end no lower than their least.
  distance_is_bounded(lengths[1..], strides[1..], first[1..])
  distance_is_bounded(lengths[1..], strides[1..], second[1..])
  if first[0] == second[0] {
    address_rises(lengths[1..], strides[1..], first[1..], second[1..])
  }
}

proof fn lead_is_bounded(lengths: [Size], a: [Int], b: [Int], position: [Int]) {
  require is_position(lengths, position), a.size == lengths.size, b.size == lengths.size
  claim least_lead(lengths, a, b) <= distance(a, position) - distance(b, position)

  if lengths.size > 0 { lead_is_bounded(lengths[1..], a[1..], b[1..], position[1..]) }
}
