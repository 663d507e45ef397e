import ./addresses { Laid, laid_out }

// The order for an output and an input whose elements are both eight bytes long.
fn order_of(output: Laid, input: Laid) -> Order? {
  safe_order(output.layout(), 8, input.layout(), Span { low: 0, high: 7 })
}

fn row(start: Int, stride: Int) -> Laid { laid_out(start, [(10, stride)]) }

test "an output can't write a byte twice" {
  expect is_spread_out(laid_out(0, []).layout(), 8)
  expect is_spread_out(laid_out(0, [(2, 24), (3, 8)]).layout(), 8)
  expect not is_spread_out(laid_out(0, [(2, 23), (3, 8)]).layout(), 8)
  expect not is_spread_out(row(0, 7).layout(), 8)
  expect not is_spread_out(row(0, 0).layout(), 8)
}

test "a shift goes in the direction that reads ahead of its writes" {
  expect order_of(row(8, 8), row(8, 8)) == :any
  expect order_of(row(8, 8), row(9, 8)) == :ascending
  expect order_of(row(8, 8), row(7, 8)) == :descending
}

test "the strides needn't be the same" {
  expect order_of(row(0, 8), row(0, 16)) == :ascending
  expect order_of(row(0, 16), row(0, 8)) == :descending
  expect order_of(row(0, 8), row(0, 0)) == :descending
  expect order_of(row(0, 8), row(72, 0)) == :ascending
  expect order_of(laid_out(3, []), laid_out(0, [])) == :any
}

test "no order reverses or transposes an array onto itself" {
  expect order_of(row(0, 8), row(72, -8)) is none
  expect order_of(laid_out(0, [(3, 24), (3, 8)]), laid_out(0, [(3, 8), (3, 24)])) is none
}

test "two inputs have to agree on the direction" {
  expect both(:any, :descending) == :descending and both(:ascending, :any) == :ascending
  expect both(:ascending, :descending) is none and both(:descending, :ascending) is none
}
