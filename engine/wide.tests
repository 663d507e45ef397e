const largest: Whole = (1 << 64) - 1
const least: Whole = -(1 << 63)

// Each term is whether it's subtracted, its input and its weight.
fn total_of(terms: [(Bool, Whole, Whole)]) -> i128 {
  var sum = WideSum.new()
  for (is_subtracted, input, weight) in terms { sum.take_in(is_subtracted, input, weight) }
  sum.narrowed()
}

test "products that no i128 holds can cancel" {
  (input, weight) = (each(largest, least), each(largest, least))
  terms = List.filled(15, (false, input, weight)) + List.filled(15, (true, weight, input))
  expect total_of(terms + [(true, 7, 3)]) == -21
}

test "a total that's a multiple of 2^128 isn't taken for zero" {
  half: Whole = 1 << 63
  terms = List.filled(each(4, 32), (each(false, true), half, half))
  expect total_of(terms).abs() >= 1 << 64
}

test "a total is exact at the ends of the 64-bit types" {
  expect total_of([(false, largest, largest), (true, largest, largest - 1)]) == largest
  expect total_of([(true, least, -1)]) == least
}
