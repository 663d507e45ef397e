import ./addresses { Laid, Length, Stride, laid_out, pairs_of }

fn shaped(shape: [Int]) -> Laid { laid_out(0, shape.map(length => (length, 0))) }

fn stretches(from: Laid, to: Laid) -> Bool { can_stretch(from.layout(), to.layout()) }

fn walk_of(first: Laid, second: Laid, is_sorted: Bool = false) -> Walk<2, few_loops> {
  var walk = Walk<2, few_loops>.of([first.layout(), second.layout()])
  if is_sorted { walk.sort_by_address() }
  walk.merge()
  walk
}

// Each loop's length, and its two strides.
fn loops_of(walk: Walk<2, few_loops>) -> List<(Int, Int, Int)> {
  List.filled_by(walk.depth, i => (walk.lengths[i], walk.strides[0][i], walk.strides[1][i]))
}

test "only an axis of length one stretches" {
  expect stretches(shaped([2, 3]), shaped([2, 3]))
  expect stretches(shaped([3]), shaped([2, 3]))
  expect stretches(shaped([2, 1]), shaped([2, 3]))
  expect stretches(shaped([]), shaped([2, 3]))
  expect stretches(shaped([1, 1, 3]), shaped([3]))
  expect stretches(shaped([1]), shaped([0]))
  expect not stretches(shaped([2]), shaped([2, 3]))
  expect not stretches(shaped([3]), shaped([1]))
  expect not stretches(shaped([0]), shaped([3]))
  expect not stretches(shaped([2, 3]), shaped([3]))
}

test "axes merge only where they run together in every operand" {
  block = laid_out(0, [(2, 96), (1, 7), (3, 32), (4, 8)])
  expect loops_of(walk_of(block, block)) == [(24, 8, 8)]

  row = laid_out(0, [(4, 8)])
  expect loops_of(walk_of(block, row)) == [(6, 32, 0), (4, 8, 8)]
}

test "a reversed and transposed array is walked as one run" {
  turned = laid_out(16, [(3, -8), (2, 24)])
  walk = walk_of(turned, turned, is_sorted: true)
  expect walk.starts == [0, 0] and loops_of(walk) == [(6, 8, 8)]
}

type Loops = List<(Length, Stride, Stride)> where it.size <= 4

test "merging and reordering visit the same pairs of addresses" (loops: Loops) {
  first = laid_out(5, loops.map(((length, stride, _)) => (length, stride)))
  second = laid_out(9, loops.map(((length, _, stride)) => (length, stride)))
  (walk, pairs) = (walk_of(first, second), pairs_of(first.layout(), second.layout()))
  expect pairs_of(walk.layout(0), walk.layout(1)) == pairs

  sorted = walk_of(first, second, is_sorted: true)
  expect pairs_of(sorted.layout(0), sorted.layout(1)).sorted() == pairs.sorted()
}

test "a walk's halves have its addresses in order, and no loop of one pass" (loops: Loops) {
  first = laid_out(5, loops.map(((length, stride, _)) => (length, stride)))
  second = laid_out(9, loops.map(((length, _, stride)) => (length, stride)))
  walk = walk_of(first, second)
  if walk.depth == 0 { return }

  var earlier = copy walk, later = copy walk
  earlier.keep_half(:earlier)
  later.keep_half(:later)
  expect [earlier, later].flat_map(half => pairs_of(half.layout(0), half.layout(1)))
    == pairs_of(first.layout(), second.layout())
  expect (loops_of(earlier) + loops_of(later)).all(((length, _, _)) => length > 1)
}

test "the passes of a walk's outermost loop have its addresses in order" (loops: Loops) {
  first = laid_out(5, loops.map(((length, stride, _)) => (length, stride)))
  second = laid_out(9, loops.map(((length, _, stride)) => (length, stride)))
  walk = walk_of(first, second)
  if walk.depth < 2 { return }

  var pairs = List<(Int, Int)>()
  for pass in 0..walk.lengths[0] {
    var inner = copy walk
    inner.keep_pass(pass)
    pairs.append(pairs_of(inner.layout(0), inner.layout(1)))
  }

  expect pairs == pairs_of(first.layout(), second.layout())
}
