import ./addresses { pairs_of }

// A walk of f64s into a row-major output. Each pair is a loop's length and the input's stride, in
// elements.
fn walk_of(loops: [(Int, Int)]) -> Walk<2, 4> {
  var walk = Walk<2, 4> { depth: loops.size }, width = 8
  for depth, (length, stride) in reverse loops {
    walk.lengths[depth] = length
    (walk.strides[0][depth], walk.strides[1][depth]) = (width, 8 * stride)
    width *= length
  }

  walk
}

fn sharing_of(loops: [(Int, Int)], is_clear: Bool = true) -> Sharing {
  sharing(walk_of(loops), Sizes { most: 4096, least: 16_384 }, is_clear)
}

fn in_turn(along: Size, passes: Size, across: Crossing? = none) -> Sharing {
  :in_turn(Cut { along, passes, across })
}

test "there's no second cut if the first gives enough parts, or leaves too little to cut" {
  expect sharing_of([(8_000_000, 1)]) is :whole
  expect sharing_of([(64, 0), (1_000_000, 1)]) is :whole
  expect sharing_of([(4, 0), (200_000, 1)]) is :whole
  expect sharing_of([(5, 0), (30_000, 1)]) is :whole
}

test "the second cut is along the outermost loop that gives many pieces, or else the most" {
  expect sharing_of([(2, 0), (1_000_000, 1)]) == in_turn(1, 16_384)
  expect sharing_of([(4, 0), (8_000_000, 1)]) == in_turn(1, 15 * 16_384)
  expect sharing_of([(2, 0), (32, 2), (1_000_000, 1)]) == in_turn(1, 1)
  expect sharing_of([(2, 0), (3, 2), (120_000, 1)]) == in_turn(2, 16_384)
  expect sharing_of([(2, 0), (8, 2), (120_000, 1)]) == in_turn(1, 1)
}

test "both cuts are shared if neither would do, or the second may have no slices" {
  expect sharing_of([(2, 0), (3, 2), (3, 5), (30_000, 1)]) == :nested(Cut { along: 1, passes: 1 })
  expect sharing_of([(2, 0), (2, 2), (20_000, 1)]) is :whole
  expect sharing_of([(2, 0), (1_000_000, 1)], is_clear: false) is :nested(_)
  expect sharing_of([(4, 0), (1_000_000, 1)], is_clear: false) is :whole
}

test "a loop that an input is transposed along is cut between its tiles" {
  expect sharing_of([(2, 0), (2000, 1), (2000, 2000)]) == in_turn(1, 32)
  expect sharing_of([(128, 1), (100_000, 128)]) is :whole
}

test "if an input is transposed along a short loop, the rows are cut into stripes" {
  expect sharing_of([(4, 1), (200_000, 8)]) == in_turn(1, 4096, Crossing { depth: 0, rows: 32 })
  expect sharing_of([(2, 0), (4, 1), (200_000, 8)])
    == in_turn(2, 4096, Crossing { depth: 1, rows: 32 })
}

test "the sections have each position once" {
  walk = walk_of([(5, 1), (3, 7), (4, 30), (2, 200)])
  along = each(1..4)
  across = each(none, some(Crossing { depth: each(0..along), rows: each(1, 2, 64) }))
  cut = Cut { along, passes: 1, across }
  var pairs = List<(Int, Int)>()
  for number in 0..cut.section_count(walk) {
    section = cut.section(walk, number)
    pairs.append(pairs_of(section.layout(0), section.layout(1)))
  }

  expect pairs.sorted() == pairs_of(walk.layout(0), walk.layout(1))
}
