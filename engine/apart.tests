import ./addresses { Laid, Length, Stride, addresses_of, drawn, laid_out }

fn apart(a: Laid, a_size: Size, b: Laid, b_size: Size) -> Bool {
  are_apart(a.layout(), a_size, b.layout(), b_size)
}

test "the two ends of an array are apart, unless they meet" {
  expect apart(laid_out(0, [(4, 8)]), 8, laid_out(56, [(4, -8)]), 8)
  expect not apart(laid_out(0, [(4, 8)]), 8, laid_out(55, [(4, -8)]), 8)
}

test "two fields of a struct are apart, whichever way they run" {
  expect apart(laid_out(0, [(9, 12)]), 8, laid_out(104, [(9, -12)]), 4)
  expect not apart(laid_out(0, [(9, 12)]), 8, laid_out(105, [(9, -12)]), 4)
  expect not apart(laid_out(0, [(9, 12)]), 8, laid_out(103, [(9, -12)]), 4)
}

test "blocks that are side by side in a matrix are apart, even if one is transposed" {
  left = laid_out(0, [(4, 64), (4, 8)])
  expect apart(left, 8, laid_out(32, [(4, 8), (4, 64)]), 8)
  expect not apart(left, 8, laid_out(24, [(4, 8), (4, 64)]), 8)
}

test "every second row of one block is apart from every third row of another" {
  expect apart(laid_out(0, [(6, 128), (4, 8)]), 8, laid_out(32, [(4, 192), (4, 8)]), 8)
}

test "alternate fields of long rows are apart, even from those of other rows" {
  evens = laid_out(40, [(1 << 40, 40), (2, 16)])
  expect apart(evens, 8, laid_out(each(8, 88), [(1 << 40, 40), (2, 16)]), 8)
  expect not apart(evens, 8, laid_out(each(9, 16, 87), [(1 << 40, 40), (2, 16)]), 8)
}

test "both ghost layers along any axis of a large grid are apart from the cells that they copy" {
  (axis, width) = (each(0..4), each(1, 3))
  strides = [8 << 36, 8 << 24, 8 << 12, 8]
  others = strides.filter(stride => stride != strides[axis]).map(stride => (4096, stride))
  (step, inside) = (strides[axis], 4096 - 2 * width)
  ghosts = laid_out(0, others + [(2, (inside + width) * step), (width, step)])
  cells = laid_out(inside * step, others + [(2, (width - inside) * step), (width, step)])
  expect apart(ghosts, 8, cells, 8)
  expect not apart(ghosts, 8, Laid { ..cells, start: cells.start + step }, 8)
}

type Axes = List<(Length, Stride)> where it.size <= 2

test "small views are apart just when they share no byte" (
  a_axes: Axes,
  b_axes: Axes,
  start: Stride,
) {
  (a, b) = (drawn(0, a_axes), drawn(start, b_axes))
  touch =
    addresses_of(a.layout()).any(p => addresses_of(b.layout()).any(q => p < q + 1 and q < p + 2))
  expect apart(a, 2, b, 1) == not touch
}

// The plain way to list the periods, which needs memory.
fn periods(a: Laid, b: Laid) -> List<Int> {
  strides = a.strides + b.strides
  var periods = List<Int>()
  for i, length in a.lengths + b.lengths {
    if length > 1 { periods.push(strides[i].abs()) }
  }

  periods.sort()
  periods.reverse()
  for i in 1..periods.size { periods[i] = periods[i].gcd(periods[i - 1]) }
  periods
}

test "every common divisor of the longest strides is tried" (a_axes: Axes, b_axes: Axes) {
  for start in -12..=12 {
    (a, b) = (drawn(0, a_axes), drawn(start, b_axes))
    (p, q) = (addresses_of(a.layout()).sorted(), addresses_of(b.layout()).sorted())
    ends_meet = p[0] <= q[q.size - 1] and q[0] <= p[p.size - 1]
    have_bands = periods(a, b)
      .any(period => period > 0 and keep_to_bands(a.layout(), 1, b.layout(), 1, period))
    expect are_plainly_apart(a.layout(), 1, b.layout(), 1) == (have_bands or not ends_meet)
  }
}
