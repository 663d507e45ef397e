import ./values { decode, edges_of, encode, product_of, sum_of }

test "sums and products of edge values are exact, or are flagged" {
  element = each(Element.all)
  edges = edges_of(element)
  var out = List.filled(element.size, u8(0))
  for left in edges {
    for right in edges {
      (a, b) = (decode(element, left), decode(element, right))
      sum = encode(element, sum_of(a, b))
      expect combine(:add, :plain(element), left, right, edit out) == (sum is not none)
      if sum is some(bytes) { expect out == bytes }

      product = if product_of(a, b) is some(value) { encode(element, value) } else { none }
      expect combine(:multiply, :plain(element), left, right, edit out) == (product is not none)
      if product is some(bytes) { expect out == bytes }
    }
  }
}

test "an overflow is seen anywhere in a run" {
  var left = List.filled(70, u8(1)), out = List.filled(70, u8(0))
  right = List.filled(70, u8(2))
  expect combine(:add, :plain(:u8), left, right, edit out) and out.all(byte => byte == 3)

  left[each(0..70)] = 254
  expect not combine(:add, :plain(:u8), left, right, edit out)
}

test "edge values convert exactly, or are flagged" {
  (from, to) = (each(Element.all), each(Element.all))
  var out = List.filled(to.size, u8(0)), all_fit = true
  for run in edges_of(from) {
    expected = encode(to, decode(from, run))
    expect convert(:plain(from), run, :plain(to), edit out) == (expected is not none)
    if expected is some(bytes) { expect out == bytes } else { all_fit = false }
  }

  expect always_fits(from, to) == all_fit
}

// Folds i64s in a wide total, and gives the result if an i64 can hold it.
fn folded_wide(operation: Operation, numbers: [Int]) -> Int? {
  run = numbers.flat_map(n => u64.wrap(n).le_bytes().list())
  var wide = List.filled(2 * run.size, u8(0)), out = List.filled(8, u8(0))
  expect convert(:plain(:i64), run, :wide, edit wide)

  fold(operation, :wide, wide[16..], edit wide[..16])
  if convert(:wide, wide[..16], :plain(:i64), edit out) { out.le_i64(0) } else { none }
}

test "a wide total only overflows if its final value does" {
  (low, high) = (Int.min_value(), Int.max_value())
  expect folded_wide(:add, [high, high, low, low]) == -2
  expect folded_wide(:add, [low, -1]) is none
  expect folded_wide(:multiply, [low, -1, -1]) == low
  expect folded_wide(:multiply, [low, low, low, -1, 1]) is none
  expect folded_wide(:multiply, [low, low, low, -1, 0]) == 0
}

test "a fold finds the least and the greatest" {
  var total: List<u8> = [5]
  fold(:min, :plain(:i8), [7, 0xff, 3], edit total)
  expect total == [0xff]
  fold(:max, :plain(:i8), [2, 0x80, 1], edit total)
  expect total == [2]
}
