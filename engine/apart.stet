// Shows that two views of one buffer share no byte, so that no order of work can spoil either.

import ./layout { Axis, Layout, distance, distance_is_bounded, is_position }

// True only if no element of `a` touches one of `b`. It can miss views that are woven together
// irregularly, since deciding that in general is a knapsack problem. Neither may be empty.
pub fn are_apart(a: Layout, a_size: Size, b: Layout, b_size: Size) -> Bool {
  (a_span, b_span) = (a.span(), b.span())
  if a_span.high + a_size <= b_span.low or b_span.high + b_size <= a_span.low { return true }

  periods(a, b).any(period => period > 0 and keep_to_bands(a, a_size, b, b_size, period))
}

// The widths that are worth trying, which are the common divisors of the longest strides.
fn periods(a: Layout, b: Layout) -> List<Int> {
  var periods = List<Int>()
  for axis in a.axes + b.axes {
    if axis.length > 1 { periods.push(axis.stride.abs()) }
  }

  periods.sort()
  periods.reverse()
  for i in 1..periods.size { periods[i] = periods[i].gcd(periods[i - 1]) }
  periods
}

// Lays the buffer out in rows of `period` bytes, and tests whether the views keep to separate bands
// of columns, as two fields of a struct do, or the left and right halves of a matrix.
fn keep_to_bands(a: Layout, a_size: Size, b: Layout, b_size: Size, period: Int) -> Bool {
  require period > 0

  (a_band, b_band) = (folded(a, period).span(), folded(b, period).span())
  shift = (b_band.low - a_band.low).floor_mod(period)
  a_band.high - a_band.low + a_size <= shift and shift + b_band.high - b_band.low + b_size <= period
}

// The layout without its steps of whole rows, which leaves each element in the same column.
fn folded(layout: Layout, period: Int) -> Layout {
  require period > 0
  claim result.start == layout.start and is_folded(result.axes, layout.axes, period)

  axes = layout.axes.map(axis => Axis { length: axis.length, stride: axis.stride % period })
  Layout { start: layout.start, axes }
}

spec fn are_separate(a: Int, a_size: Int, b: Int, b_size: Int) -> Bool {
  a + a_size <= b or b + b_size <= a
}

// Views that are called apart have no byte in common.
pub proof fn apart_is_separate(
  a: Layout,
  a_size: Size,
  b: Layout,
  b_size: Size,
  in_a: [Int],
  in_b: [Int],
) {
  require is_position(a.axes, in_a), is_position(b.axes, in_b)
  claim if are_apart(a, a_size, b, b_size) {
    are_separate(a.address(in_a), a_size, b.address(in_b), b_size)
  }

  distance_is_bounded(a.axes, in_a)  // The first test needs each element inside its span,
  distance_is_bounded(b.axes, in_b)  // in both views.
  prove every period: Int {
    if period > 0 and keep_to_bands(a, a_size, b, b_size, period) {
      are_separate(a.address(in_a), a_size, b.address(in_b), b_size)
    }
  } by {
    bands_are_separate(a, a_size, b, b_size, in_a, in_b, period)
  }
}

proof fn bands_are_separate(
  a: Layout,
  a_size: Size,
  b: Layout,
  b_size: Size,
  in_a: [Int],
  in_b: [Int],
  period: Int,
) {
  require is_position(a.axes, in_a), is_position(b.axes, in_b), period > 0
  claim if keep_to_bands(a, a_size, b, b_size, period) {
    are_separate(a.address(in_a), a_size, b.address(in_b), b_size)
  }

  (a_folded, b_folded) = (folded(a, period), folded(b, period))
  folding_drops_rows(a_folded.axes, a.axes, period, in_a)
  folding_drops_rows(b_folded.axes, b.axes, period, in_b)
  distance_is_bounded(a_folded.axes, in_a)
  distance_is_bounded(b_folded.axes, in_b)

  // The two elements are in one row of the bands, or else one is in an earlier row.
  gap = b_folded.span().low - a_folded.span().low
  gap_rows = if gap % period < 0 { gap / period - 1 } else { gap / period }
  rows = gap_rows + rows_down(b.axes, period, in_b) - rows_down(a.axes, period, in_a)
  prove rows * period >= 0 or rows * period <= -period
}

spec fn is_folded(short: [Axis], axes: [Axis], period: Int) -> Bool {
  period > 0 and short.size == axes.size and every i, axis in short {
    axis.length == axes[i].length and axis.stride == axes[i].stride % period
  }
}

// The number of whole rows that folding takes off the address at `position`.
spec fn rows_down(axes: [Axis], period: Int, position: [Int]) -> Int {
  if axes.size == 0 or position.size == 0 or period <= 0 { return 0 }
  position[0] * (axes[0].stride / period) + rows_down(axes[1..], period, position[1..])
}

proof fn folding_drops_rows(short: [Axis], axes: [Axis], period: Int, position: [Int]) {
  require is_folded(short, axes, period), is_position(axes, position)
  claim is_position(short, position)
  claim distance(axes, position)
    == distance(short, position) + period * rows_down(axes, period, position)

  if axes.size > 0 {
    folding_drops_rows(short[1..], axes[1..], period, position[1..])
  }
}
