import ./addresses { Laid, Length, Stride, addresses_of, drawn, laid_out }

type Axes = List<(Length, Stride)> where it.size <= 3

test "the search is exact if it has two tries for each pair of elements" (
  a_axes: Axes,
  b_axes: Axes,
) {
  for start in -12..=12 {
    (a, b) = (drawn(0, a_axes), drawn(start, b_axes))
    (ps, qs) = (addresses_of(a.layout()), addresses_of(b.layout()))
    touch = ps.any(p => qs.any(q => p < q + 1 and q < p + 2))
    expect miss_each_other(a.layout(), 2, b.layout(), 1, 2 * ps.size * qs.size) == not touch
  }
}

test "a search that runs out of tries doesn't call views apart" {
  // Every address in one view is even, and every one in the other is odd.
  evens = laid_out(0, List.filled_by(30, i => (2, 2000 + 2 * i)))
  odds = Laid { ..evens, start: 1 }
  expect not miss_each_other(evens.layout(), 1, odds.layout(), 1, 1000)
}
