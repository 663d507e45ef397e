import ./addresses { Length, Stride, addresses_of, laid_out }

test "the two ends of an array are apart, unless they meet" {
  expect are_apart(laid_out(0, [(4, 8)]), 8, laid_out(56, [(4, -8)]), 8)
  expect not are_apart(laid_out(0, [(4, 8)]), 8, laid_out(55, [(4, -8)]), 8)
}

test "two fields of a struct are apart, whichever way they run" {
  expect are_apart(laid_out(0, [(9, 12)]), 8, laid_out(104, [(9, -12)]), 4)
  expect not are_apart(laid_out(0, [(9, 12)]), 8, laid_out(105, [(9, -12)]), 4)
  expect not are_apart(laid_out(0, [(9, 12)]), 8, laid_out(103, [(9, -12)]), 4)
}

test "blocks that are side by side in a matrix are apart, even if one is transposed" {
  left = laid_out(0, [(4, 64), (4, 8)])
  expect are_apart(left, 8, laid_out(32, [(4, 8), (4, 64)]), 8)
  expect not are_apart(left, 8, laid_out(24, [(4, 8), (4, 64)]), 8)
}

test "every second row of one block is apart from every third row of another" {
  expect are_apart(laid_out(0, [(6, 128), (4, 8)]), 8, laid_out(32, [(4, 192), (4, 8)]), 8)
}

type Axes = List<(Length, Stride)> where it.size <= 2

fn drawn(start: Int, axes: Axes) -> Layout {
  laid_out(start, axes.map(((length, stride)) => (length, stride)))
}

test "views that share a byte are never apart" (a_axes: Axes, b_axes: Axes, start: Stride) {
  (a, b) = (drawn(0, a_axes), drawn(start, b_axes))
  touch = addresses_of(a).any(p => addresses_of(b).any(q => p < q + 1 and q < p + 2))
  expect not (touch and are_apart(a, 2, b, 1))
}
