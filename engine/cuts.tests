// A walk of f64s into a row-major output. Each pair is a loop's length and the input's stride, in
// elements.
fn walk_of(loops: [(Int, Int)]) -> Walk<2, 4> {
  var walk = Walk<2, 4> { depth: loops.size }, width = 8
  for depth, (length, stride) in reverse loops {
    walk.lengths[depth] = length
    (walk.strides[0][depth], walk.strides[1][depth]) = (width, 8 * stride)
    width *= length
  }

  walk
}

fn cut_of(loops: [(Int, Int)]) -> Cut? {
  second_cut(walk_of(loops), Sizes { most: 4096, least: 16_384 })
}

test "there's no second cut if the first gives enough parts, or leaves too little to cut" {
  expect cut_of([(8_000_000, 1)]) is none
  expect cut_of([(64, 0), (1_000_000, 1)]) is none
  expect cut_of([(5, 0), (30_000, 1)]) is none
}

test "the second cut is along the outermost loop that gives enough pieces, or else the most" {
  expect cut_of([(2, 0), (1_000_000, 1)]) == Cut { along: 1, passes: 16_384 }
  expect cut_of([(2, 0), (8_000_000, 1)]) == Cut { along: 1, passes: 2 * 16_384 }
  expect cut_of([(2, 0), (32, 2), (1_000_000, 1)]) == Cut { along: 1, passes: 1 }
  expect cut_of([(2, 0), (3, 2), (100_000, 1)]) == Cut { along: 2, passes: 16_384 }
  expect cut_of([(2, 0), (7, 2), (100_000, 1)]) == Cut { along: 1, passes: 1 }
}

test "a loop that an input is transposed along is cut between its tiles" {
  expect cut_of([(2, 0), (2000, 1), (2000, 2000)]) == Cut { along: 1, passes: 32 }
}
