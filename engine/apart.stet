// Shows that two views of one buffer share no byte, so that no order of work can spoil either.

import ./layout {
  Layout, Span, distance, distance_is_bounded, greatest_distance, is_position, least_distance,
  reaches_are_bounded,
}
import ./weaving { longest_below }

// True only if no element of `a` touches one of `b`. It can miss large views that are woven
// together irregularly, since deciding that in general is a knapsack problem. Neither may be empty.
pub fn are_apart(a: Layout, a_size: Size, b: Layout, b_size: Size) -> Bool {
  proved require a.is_bounded(), b.is_bounded()
  claim never panics
  claim terminates

  are_plainly_apart(a, a_size, b, b_size)
    or weaving.miss_each_other(a, a_size, b, b_size, weaving.most_tries)
}

// Whether the views' ends don't meet, or the views keep to separate bands.
fn are_plainly_apart(a: Layout, a_size: Size, b: Layout, b_size: Size) -> Bool {
  proved require a.is_bounded(), b.is_bounded()
  claim never panics
  claim terminates

  (a_span, b_span) = (a.span(), b.span())
  if a_span.high + a_size <= b_span.low or b_span.high + b_size <= a_span.low { return true }

  // The widths that are worth trying are the common divisors of the longest strides.
  var stride = Int.max_value(), period = 0
  loop {
    decreases stride

    stride = max(longest_below(a, stride), longest_below(b, stride))
    if stride <= 0 { return false }

    period = if period == 0 { stride } else { period.gcd(stride) }
    if keep_to_bands(a, a_size, b, b_size, period) { return true }
  }
}

// Lays the buffer out in rows of `period` bytes, and tests whether the views keep to separate bands
// of columns, as two fields of a struct do, or the left and right halves of a matrix.
fn keep_to_bands(a: Layout, a_size: Size, b: Layout, b_size: Size, period: Int) -> Bool {
  require period > 0
  proved require a.is_bounded(), b.is_bounded(), period <= 1 << 56
  claim never panics

  (a_band, b_band) = (band_of(a, period), band_of(b, period))
  shift = (b_band.low - a_band.low).floor_mod(period)
  a_band.high - a_band.low + a_size <= shift and shift + b_band.high - b_band.low + b_size <= period
}

// The layout's span without its steps of whole rows, which leave each element in the same column.
fn band_of(layout: Layout, period: Int) -> Span {
  require period > 0
  proved require layout.is_bounded()
  claim never panics
  claim -(1 << 56) <= result.low <= result.high <= 1 << 56
  claim result.low == layout.start + least_column(layout.lengths, layout.strides, period)
  claim result.high == layout.start + greatest_column(layout.lengths, layout.strides, period)

  proof reaches_are_bounded(layout.lengths, layout.strides)
  var low = layout.start, high = layout.start
  for i, length in reverse layout.lengths {
    invariant least_distance(layout.lengths[i..], layout.strides[i..]) <= low - layout.start <= 0
    invariant 0
      <= high - layout.start
      <= greatest_distance(layout.lengths[i..], layout.strides[i..])

    reach = (length - 1) * (layout.strides[i] % period)
    low += min(0, reach)
    high += max(0, reach)
  }

  Span { low, high }
}

spec fn are_separate(a: Int, a_size: Int, b: Int, b_size: Int) -> Bool {
  a + a_size <= b or b + b_size <= a
}

// Views that are called apart have no byte in common.
pub proof fn apart_is_separate(
  a: Layout,
  a_size: Size,
  b: Layout,
  b_size: Size,
  in_a: [Int],
  in_b: [Int],
) {
  require a.is_bounded(), b.is_bounded(), is_position(a.lengths, in_a), is_position(b.lengths, in_b)
  claim if are_apart(a, a_size, b, b_size) {
    are_separate(a.address(in_a), a_size, b.address(in_b), b_size)
  }

  // The first test needs each element inside its span,
  distance_is_bounded(a.lengths, a.strides, in_a)
  distance_is_bounded(b.lengths, b.strides, in_b)  // in both views.
  prove every period: Int {
    if 0 < period <= 1 << 56 and keep_to_bands(a, a_size, b, b_size, period) {
      are_separate(a.address(in_a), a_size, b.address(in_b), b_size)
    }
  } by {
    bands_are_separate(a, a_size, b, b_size, in_a, in_b, period)
  }
}

proof fn bands_are_separate(
  a: Layout,
  a_size: Size,
  b: Layout,
  b_size: Size,
  in_a: [Int],
  in_b: [Int],
  period: Int,
) {
  require is_position(a.lengths, in_a), is_position(b.lengths, in_b)
  require a.is_bounded(), b.is_bounded(), 0 < period <= 1 << 56
  claim if keep_to_bands(a, a_size, b, b_size, period) {
    are_separate(a.address(in_a), a_size, b.address(in_b), b_size)
  }

  // Each element is in its band,
  column_is_bounded(a.lengths, a.strides, period, in_a)
  column_is_bounded(b.lengths, b.strides, period, in_b)  // in both views.

  // The two elements are in one row of the bands, or else one is in an earlier row.
  gap = band_of(b, period).low - band_of(a, period).low
  gap_rows = if gap % period < 0 { gap / period - 1 } else { gap / period }
  rows = gap_rows + rows_down(b.strides, period, in_b) - rows_down(a.strides, period, in_a)
  prove rows * period >= 0 or rows * period <= -period
}

spec fn least_column(lengths: [Size], strides: [Int], period: Int) -> Int {
  if lengths.size == 0 or strides.size == 0 or period <= 0 { return 0 }
  min(0, (lengths[0] - 1) * (strides[0] % period))
    + least_column(lengths[1..], strides[1..], period)
}

spec fn greatest_column(lengths: [Size], strides: [Int], period: Int) -> Int {
  if lengths.size == 0 or strides.size == 0 or period <= 0 { return 0 }
  max(0, (lengths[0] - 1) * (strides[0] % period))
    + greatest_column(lengths[1..], strides[1..], period)
}

// The number of whole rows that a band leaves out of the address at `position`.
spec fn rows_down(strides: [Int], period: Int, position: [Int]) -> Int {
  if strides.size == 0 or position.size == 0 or period <= 0 { return 0 }
  position[0] * (strides[0] / period) + rows_down(strides[1..], period, position[1..])
}

proof fn column_is_bounded(lengths: [Size], strides: [Int], period: Int, position: [Int]) {
  require is_position(lengths, position), strides.size == lengths.size, period > 0
  claim least_column(lengths, strides, period)
    <= distance(strides, position) - period * rows_down(strides, period, position)
    <= greatest_column(lengths, strides, period)

  if lengths.size > 0 {
    column_is_bounded(lengths[1..], strides[1..], period, position[1..])
  }
}
