import ./copying { Pair }
import ./conversion_loops

// Works a run into one total.
fn fold(reduction: Reduction, from: Element, run: [u8], to: Format, edit total: [u8]) -> Bool {
  shape = Shape { columns: run.size / from.size }
  fold = Fold { shape, totals: Block { column: 0 }, terms: Block { column: from.size }, bytes: run }

  fold.run(reduction, from, to, edit total)
}

fn bytes_of(numbers: [Int]) -> List<u8> { numbers.flat_map(n => u64.wrap(n).le_bytes().list()) }

// Folds i64s in a wide total, and gives the result if an i64 can hold it.
fn folded_wide(reduction: Reduction, numbers: [Int]) -> Int? {
  var wide = bytes_of([numbers[0], numbers[0] >> 63]), out = List.filled(8, u8(0))
  expect fold(reduction, :i64, bytes_of(numbers[1..]), :wide, edit wide)

  one = Pair {
    shape: Shape { columns: 1 },
    target: Block { column: 0 },
    source: Block { column: 0 },
  }

  if conversion_loops.convert(:wide, :i64, one, edit out, wide) { out.le_i64(0) } else { none }
}

test "a wide total only overflows if its final value does" {
  (low, high) = (Int.min_value(), Int.max_value())
  expect folded_wide(:sum, [high, high, low, low]) == -2
  expect folded_wide(:sum, [low, -1]) is none
  expect folded_wide(:product, [low, -1, -1]) == low
  expect folded_wide(:product, [low, low, low, -1, 1]) is none
  expect folded_wide(:product, [low, low, low, -1, 0]) == 0
}

test "a fold finds the least and the greatest" {
  var total: List<u8> = [5]
  expect fold(:min, :i8, [7, 0xff, 3], :plain(:i8), edit total)
  expect total == [0xff]
  expect fold(:max, :i8, [2, 0x80, 1], :plain(:i8), edit total)
  expect total == [2]
}

test "a sum in 64 bits tells of an overflow between any two of its terms" {
  (first, gap) = (each(0..20), each(1, 2, 4, 8, 16, 17))
  var terms = List.filled(37, 0), total = bytes_of([0])
  (terms[first], terms[first + gap]) = (Int.max_value() - 1, 1)
  expect fold(:sum, :i64, bytes_of(terms), :plain(:i64), edit total)
  expect total == bytes_of([Int.max_value()])

  terms[first] += 1
  total.fill(0)
  expect not fold(:sum, :i64, bytes_of(terms), :plain(:i64), edit total)
}

test "wide totals merge, even if 64 bits can't hold them" {
  var totals = bytes_of([5, 1, 7, -1])
  expect merge(:sum, :wide, bytes_of([1, -1, 0, 2]), edit totals)
  expect totals == bytes_of([6, 0, 7, 1])
}
