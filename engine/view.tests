fn check(offset: Size, shape: [Size], strides: [Int], buffer_size: Size) {
  _ = View { element: :i32, offset, shape, strides }.layout(buffer_size, :input)
}

test "a view may fill its buffer, and not a byte more" {
  expect check(0, [2, 3], [12, 4], 24) succeeds
  expect check(0, [2, 3], [12, 4], 23) fails :out_of_bounds(:input)
  expect check(20, [2, 3], [-12, -4], 24) succeeds
  expect check(19, [2, 3], [-12, -4], 24) fails :out_of_bounds(:input)
  expect check(1, [], [], 5) succeeds
  expect check(2, [], [], 5) fails :out_of_bounds(:input)
}

test "a stride that's never followed can be anything" {
  expect check(0, [1], [Int.min_value()], 4) succeeds
  expect check(99, [1 << 56, 1 << 56, 0], [Int.max_value(), Int.min_value(), 1], 0) succeeds
}

test "huge numbers are refused, and don't wrap around" {
  expect check(0, [5], [1 << 62], 64) fails :out_of_bounds(:input)
  expect check(0, [1 << 56], [Int.min_value()], 64) fails :out_of_bounds(:input)
  expect check(0, [1 << 32, 1 << 31], [0, 0], 4) fails :too_many_elements(:input)
  expect check(0, [1 << 31, 1 << 31], [0, 0], 4) succeeds
}

expect check(0, [2, 3], [4], 24) fails :wrong_stride_count(:input)

test "a view is accepted exactly when all its elements are inside" {
  (rows, columns) = (each(0, 1, 3), each(1, 2))
  (down, across) = (each(-9, 0, 4), each(-4, 5))
  offset = each(0, 4, 18, 22)

  var is_inside = true
  for row in 0..rows {
    for column in 0..columns {
      if not (0 <= offset + row * down + column * across <= 22) { is_inside = false }
    }
  }

  if is_inside {
    expect check(offset, [rows, columns], [down, across], 26) succeeds
  } else {
    expect check(offset, [rows, columns], [down, across], 26) fails :out_of_bounds(:input)
  }
}
