import ./addresses { Length, Stride, addresses_of, laid_out }

fn shaped(shape: [Int]) -> Layout { laid_out(0, shape.map(length => (length, 0))) }

test "only an axis of length one stretches" {
  expect can_stretch(shaped([2, 3]), shaped([2, 3]))
  expect can_stretch(shaped([3]), shaped([2, 3]))
  expect can_stretch(shaped([2, 1]), shaped([2, 3]))
  expect can_stretch(shaped([]), shaped([2, 3]))
  expect can_stretch(shaped([1, 1, 3]), shaped([3]))
  expect can_stretch(shaped([1]), shaped([0]))
  expect not can_stretch(shaped([2]), shaped([2, 3]))
  expect not can_stretch(shaped([3]), shaped([1]))
  expect not can_stretch(shaped([0]), shaped([3]))
  expect not can_stretch(shaped([2, 3]), shaped([3]))
}

test "axes merge only where they run together in every operand" {
  block = laid_out(0, [(2, 96), (1, 7), (3, 32), (4, 8)])
  expect Walk.of([block, block]).loops == [Loop { length: 24, strides: [8, 8] }]

  row = laid_out(0, [(4, 8)])
  expect Walk.of([block, row]).loops
    == [Loop { length: 6, strides: [32, 0] }, Loop { length: 4, strides: [8, 8] }]
}

test "a reversed and transposed array is walked as one run" {
  turned = laid_out(16, [(3, -8), (2, 24)])
  walk = Walk.of([turned, turned]).by_address()
  expect walk.starts == [0, 0] and walk.loops == [Loop { length: 6, strides: [8, 8] }]
}

type Loops = List<(Length, Stride, Stride)> where it.size <= 4

fn pairs_of(first: Layout, second: Layout) -> List<(Int, Int)> {
  (firsts, seconds) = (addresses_of(first), addresses_of(second))
  List.filled_by(firsts.size, i => (firsts[i], seconds[i]))
}

test "merging and reordering visit the same pairs of addresses" (loops: Loops) {
  first = laid_out(5, loops.map(((length, stride, _)) => (length, stride)))
  second = laid_out(9, loops.map(((length, _, stride)) => (length, stride)))
  walk = Walk.of([first, second])
  expect pairs_of(walk.layout(0), walk.layout(1)) == pairs_of(first, second)

  sorted = walk.by_address()
  expect pairs_of(sorted.layout(0), sorted.layout(1)).sorted() == pairs_of(first, second).sorted()
}
