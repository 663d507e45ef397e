// Worked examples. Most use u8 elements, so that a buffer can be read as it's written.

import ./engine/values { encode, range_of }
import ./engine/view { Element, Sign }

fn at(offset: Size, shape: [Size], strides: [Int]) -> View {
  View { element: :u8, offset, shape, strides }
}

fn given(bytes: [u8], view: View) -> Input { Input { buffer: :separate(bytes), view } }

fn in_place(view: View) -> Input { Input { buffer: :same_as_output, view } }

fn counting(count: Size) -> List<u8> { List.filled_by(count, i => u8(i + 1)) }

test "a column and a row stretch to make a table" {
  var out = List.filled(6, u8(0))
  add(
    edit out,
    at(0, [2, 3], [3, 1]),
    given([10, 20], at(0, [2, 1], [1, 1])),
    given([1, 2, 3], at(0, [3], [1])),
  )
  expect out == [11, 12, 13, 21, 22, 23]
}

test "inputs can be reversed and transposed" {
  var out = List.filled(4, u8(0))
  numbers = counting(4)
  multiply(
    edit out,
    at(0, [2, 2], [2, 1]),
    given(numbers, at(3, [2, 2], [-2, -1])),
    given(numbers, at(0, [2, 2], [1, 2])),
  )
  expect out == [4 * 1, 3 * 3, 2 * 2, 1 * 4]
}

test "an output that's shifted either way sees the old values" {
  (head, tail) = (at(0, [4], [1]), at(1, [4], [1]))
  var forward = counting(5), backward = counting(5)
  add(edit forward, head, in_place(head), in_place(tail))
  add(edit backward, tail, in_place(head), in_place(tail))
  expect forward == [3, 5, 7, 9, 5] and backward == [1, 3, 5, 7, 9]
}

test "alternate fields are written from the others in the rows above and below" {
  var data = counting(20)
  (above, below) = (in_place(at(1, [2, 2], [5, 2])), in_place(at(11, [2, 2], [5, 2])))
  add(edit data, at(5, [2, 2], [5, 2]), above, below)
  expect data[5..15] == [2 + 12, 7, 4 + 14, 9, 10, 7 + 17, 12, 9 + 19, 14, 15]
}

test "both ghost columns of a periodic grid are filled in one call" {
  var data = counting(10)
  convert(edit data, at(0, [2, 2], [5, 4]), in_place(at(3, [2, 2], [5, -2])))
  expect data == [4, 2, 3, 4, 2, 9, 7, 8, 9, 7]
}

test "an overlap with no safe order is refused" {
  var data = counting(5)
  (all, reversed) = (at(0, [5], [1]), at(4, [5], [-1]))
  expect add(edit data, all, in_place(all), in_place(reversed)) fails :unsafe_overlap
  expect add(
    edit data,
    at(1, [3], [1]),
    in_place(at(0, [3], [1])),
    in_place(at(2, [3], [1])),
  ) fails :unsafe_overlap
  expect add(edit data, at(0, [5], [0]), in_place(all), in_place(all)) fails :output_overlaps_itself
  expect data == counting(5)
}

test "an output whose axes don't nest is refused, even if its elements miss each other" {
  var data = counting(8)
  woven = at(0, [2, 3], [3, 2])
  expect convert(edit data, woven, given([9], lone(:u8))) fails :output_overlaps_itself
  expect data == counting(8)
}

test "the first overflow is in the order of the shape, and not of memory" {
  var data: List<u8> = [1, 200, 200, 1]
  transposed = at(0, [2, 2], [1, 2])
  expect add(edit data, transposed, in_place(transposed), in_place(transposed)) fails :overflow([
    0, 1,
  ])
  expect data == [1, 200, 200, 1]
}

test "arguments that don't go together are named" {
  var data = counting(4)
  (pair, triple) = (at(0, [2], [1]), at(0, [3], [1]))
  signed = View { ..pair, element: :i8 }
  expect add(edit data, pair, in_place(pair), in_place(triple)) fails :wrong_shape(:right)
  expect add(edit data, pair, in_place(signed), in_place(pair)) fails :wrong_element(:left)
  expect add(edit data, pair, in_place(pair), in_place(signed)) fails :wrong_element(:right)
  expect add(edit data, pair, given([1], pair), in_place(pair)) fails :out_of_bounds(:left)
  expect add(edit data, at(3, [2], [1]), in_place(pair), in_place(pair)) fails :out_of_bounds(
    :output
  )
}

test "an empty output needs no buffer" {
  var nothing = List<u8>()
  empty = at(9, [3, 0], [0, 0])
  expect add(edit nothing, empty, in_place(empty), given([1], at(0, [], []))) succeeds
}

test "an array widens and narrows in its own buffer" {
  var data: List<u8> = [1, 2, 3, 9, 9, 9]
  (narrow, wide) = (at(0, [3], [1]), View { ..at(0, [3], [2]), element: :u16 })
  convert(edit data, wide, in_place(narrow))
  expect data == [1, 0, 2, 0, 3, 0]
  convert(edit data, narrow, in_place(wide))
  expect data[..3] == [1, 2, 3]
}

test "a float loses its fraction, and a NaN overflows" {
  floats = [F32(-0.9), 255.9, F32.nan()].flat_map(x => x.bits().le_bytes().list())
  var out: List<u8> = [7, 7, 7]
  expect convert(
    edit out,
    at(0, [3], [1]),
    given(floats, View { ..at(0, [3], [4]), element: :f32 }),
  ) fails :overflow([2])
  convert(edit out, at(0, [2], [1]), given(floats, View { ..at(0, [2], [4]), element: :f32 }))
  expect out == [0, 255, 7]
}

test "converting to the same type keeps every bit of a NaN" {
  nan = u32(0xffc0_1234).le_bytes()
  one = View { ..at(0, [], []), element: :f32 }
  var out = List.filled(4, u8(0))
  convert(edit out, one, given(nan, one))
  expect out == nan
}

test "a matrix is reduced along any of its axes" {
  numbers = counting(6)
  matrix = given(numbers, at(0, [2, 3], [3, 1]))
  var out = List.filled(3, u8(0))
  reduce(edit out, at(0, [3], [1]), matrix, :product, [0])
  expect out == [4, 10, 18]
  reduce(edit out, at(0, [2, 1], [1, 1]), matrix, :max, [1])
  expect out == [3, 6, 18]
  reduce(edit out, at(2, [], []), matrix, :sum, [1, 0])
  expect out == [3, 6, 21]
}

test "the sums of rows can replace any one column" {
  var data = counting(6)
  column = each(0, 1, 2)
  reduce(edit data, at(column, [2], [3]), in_place(at(0, [2, 3], [3, 1])), :sum, [1])
  expect data[column] == 6 and data[3 + column] == 15
}

test "a reduction counts the last byte of the last element that it reads" {
  // Each answer lands on the high byte of the row before it, and the low byte of a row after it.
  var data = List.filled(8, u8(0))
  pairs = in_place(View { ..at(0, [5, 2], [1, 2]), element: :u16 })
  expect reduce(edit data, at(2, [5], [1]), pairs, :max, [1]) fails :unsafe_overlap
}

test "a sum overflows by its answer, in the output's type" {
  rows = given([127, 1, 0xff, 127, 1, 0], View { ..at(0, [2, 3], [3, 1]), element: :i8 })
  var out: List<u8> = [9, 9]
  expect reduce(edit out, View { ..at(0, [2], [1]), element: :i8 }, rows, :sum, [
    1,
  ]) fails :overflow([1])
  expect out == [9, 9]
  reduce(edit out, at(0, [2], [1]), rows, :sum, [1])
  expect out == [127, 128]
}

test "a product of f32s is only rounded at the end" {
  (huge, tiny) = (F64(2.0).powi(100), F64(2.0).powi(-100))
  factors = reals(:f32, [huge, huge, tiny, tiny])
  (count, product) = each((4, 1.0), (2, F64.infinity()))
  var out = reals(:f32, [9.0])
  reduce(edit out, lone(:f32), given(factors, of(:f32, at(0, [count], [4]))), :product, [0])
  expect out == reals(:f32, [product])
}

test "no elements have a sum and a product, but no least" {
  (pair, nothing) = (at(0, [2], [1]), in_place(at(0, [2, 0], [1, 1])))
  var out: List<u8> = [9, 9]
  reduce(edit out, pair, nothing, :sum, [1])
  expect out == [0, 0]
  reduce(edit out, pair, nothing, :product, [1])
  expect out == [1, 1]
  expect reduce(edit out, pair, nothing, :min, [1]) fails :nothing_to_compare
}

test "a reduction's axes, shape and type are checked" {
  var data = counting(8)
  (pair, matrix) = (at(0, [2], [1]), in_place(at(2, [2, 3], [3, 1])))
  expect reduce(edit data, pair, matrix, :sum, [2]) fails :wrong_axis(2)
  expect reduce(edit data, pair, matrix, :sum, [1, 1]) fails :wrong_axis(1)
  expect reduce(edit data, pair, matrix, :sum, [0]) fails :wrong_shape(:input)
  expect reduce(edit data, at(0, [1, 2], [1, 1]), matrix, :sum, [1]) fails :wrong_shape(:input)
  expect reduce(edit data, View { ..at(0, [2], [4]), element: :f32 }, matrix, :sum, [
    1,
  ]) fails :wrong_element(:input)
}

fn plus(input: Input, weight: Input? = none) -> Term { Term { sign: :plus, input, weight } }

fn minus(input: Input, weight: Input? = none) -> Term { Term { sign: :minus, input, weight } }

fn of(element: Element, view: View) -> View { View { ..view, element } }

// A view of one number, which has no axes.
fn lone(element: Element) -> View { of(element, at(0, [], [])) }

fn wholes(element: Element, numbers: [i128]) -> List<u8> {
  numbers.flat_map(n => encode(element, :whole(n)) else panic("it fits"))
}

fn reals(element: Element, numbers: [F64]) -> List<u8> {
  numbers.flat_map(x => encode(element, :real(x)) else panic("floats always fit"))
}

test "places move by their speeds, which lie between them" {
  var data = reals(:f64, [1.0, 10.0, 2.0, 20.0, 3.0, 30.0])
  (places, speeds) = (of(:f64, at(0, [3], [16])), of(:f64, at(8, [3], [16])))
  step = reals(:f64, [0.5])
  terms = [plus(in_place(speeds), given(step, lone(:f64))), plus(in_place(places))]
  weighted_sum(edit data, places, terms)
  expect data == reals(:f64, [6.0, 10.0, 12.0, 20.0, 18.0, 30.0])
}

test "the inputs and weights of a weighted sum have their own types, and are stretched" {
  (row, column) = (wholes(:i8, [-1, 0, 2]), wholes(:u16, [10, 300]))
  var out = List.filled(24, u8(0))
  weighted_sum(edit out, of(:i32, at(0, [2, 3], [12, 4])), [
    plus(given([1, 2, 3, 4, 5, 250], at(0, [2, 3], [3, 1])), given(row, of(:i8, at(0, [3], [1])))),
    minus(given(column, of(:u16, at(0, [2, 1], [2, 2])))),
  ])
  expect out == wholes(:i32, [-11, -10, -4, -304, -300, 200])
}

test "only the final value of a weighted sum has to fit" {
  (by_rows, by_columns) = (at(0, [2, 2], [2, 1]), at(0, [2, 2], [1, 2]))
  (a, b) = (wholes(:u8, [5, 9, 1, 7]), wholes(:u8, [5, 10, 2, 3]))
  (first, second) = (plus(given(a, by_rows)), minus(given(b, by_rows)))
  var out: List<u8> = [9, 9, 9, 9]
  expect weighted_sum(edit out, by_columns, [first, second]) fails :overflow([0, 1])
  expect out == [9, 9, 9, 9]
  weighted_sum(edit out, by_columns, [first, second, plus(given([1], lone(:u8)))])
  expect out == [1, 0, 0, 5]
}

test "products and partial totals may pass 128 bits" {
  (most, half) = (wholes(:u64, [(1 << 64) - 1]), wholes(:u64, [1 << 63]))
  (m, h) = (given(most, lone(:u64)), given(half, lone(:u64)))
  var out = List.filled(8, u8(0))
  weighted_sum(edit out, lone(:i8), [
    plus(m, m),
    plus(m, m),
    minus(m, m),
    minus(m, m),
    plus(given([7], lone(:u8))),
  ])
  expect out == [7, 0, 0, 0, 0, 0, 0, 0]
  terms = List.filled(4, plus(h, h))
  expect weighted_sum(edit out, of(:u64, at(0, [1], [8])), terms) fails :overflow([0])
  expect out == [7, 0, 0, 0, 0, 0, 0, 0]
}

// The bytes of a sum of lone floats. Each term is its sign, and its input and any weight.
fn float_sum(element: Element, terms: [(Sign, List<F64>)]) -> List<u8> {
  numbers = terms.map(term => term.1.map(x => reals(element, [x])))
  var out = reals(element, [9.0]), lent = List<Term>()
  for i, term in terms {
    weight = if numbers[i].size > 1 { given(numbers[i][1], lone(element)) } else { none }
    lent.push(Term { sign: term.0, input: given(numbers[i][0], lone(element)), weight })
  }

  weighted_sum(edit out, lone(element), lent)
  out
}

test "floats are taken in the order given, and each product is rounded first" {
  expect float_sum(:f64, [(:plus, [1e16]), (:plus, [1.0]), (:minus, [1e16])]) == reals(:f64, [0.0])
  expect float_sum(:f64, [(:plus, [1e16]), (:minus, [1e16]), (:plus, [1.0])]) == reals(:f64, [1.0])
  (x, y) = (1.0 + F64(2.0).powi(-30), 1.0 + F64(2.0).powi(-29))
  expect float_sum(:f64, [(:minus, [y]), (:plus, [x, x])]) == reals(:f64, [0.0])
  expect float_sum(:f32, [(:plus, [16_777_216.0]), (:plus, [1.0]), (:plus, [1.0])])
    == reals(:f32, [16_777_218.0])
}

test "a zero keeps its sign, and no term is skipped" {
  element = each(Element.f32, :f64)
  expect float_sum(element, []) == reals(element, [0.0])
  expect float_sum(element, [(:minus, [0.0])]) == reals(element, [-0.0])
  expect float_sum(element, [(:minus, [-0.0])]) == reals(element, [0.0])
  expect float_sum(element, [(:plus, [-0.0])]) == reals(element, [-0.0])
  expect float_sum(element, [(:plus, [1.0]), (:plus, [F64.infinity(), 0.0])])
    == reals(element, [F64.nan()])
}

test "a stencil can be written to either side of its middle, but not on it" {
  (before, two) = (wholes(:i32, [1, 4, 9, 16, 25]), wholes(:i32, [2]))
  (left, middle, right) =
    (of(:i32, at(0, [3], [4])), of(:i32, at(4, [3], [4])), of(:i32, at(8, [3], [4])))
  terms = [
    plus(in_place(left)),
    minus(in_place(middle), given(two, lone(:i32))),
    plus(in_place(right)),
  ]
  var down = copy before, up = copy before, refused = copy before
  weighted_sum(edit down, left, terms)
  weighted_sum(edit up, right, terms)
  expect down == wholes(:i32, [2, 2, 2, 16, 25]) and up == wholes(:i32, [1, 4, 2, 2, 2])
  expect weighted_sum(edit refused, middle, terms) fails :unsafe_overlap
  expect refused == before
}

test "a weight that overlaps the output is judged as an input is" {
  var data = counting(5)
  (left, middle, right) = (at(0, [3], [1]), at(1, [3], [1]), at(2, [3], [1]))
  terms = [plus(in_place(left), in_place(right))]
  expect weighted_sum(edit data, middle, terms) fails :unsafe_overlap
  weighted_sum(edit data, right, terms)
  expect data == [1, 2, 1 * 3, 2 * 4, 3 * 5]
}

test "a refusal names the term, and its input or its weight" {
  (number, real) = (wholes(:i32, [1]), reals(:f64, [1.0]))
  (output, one) = (lone(:i32), given(number, lone(:i32)))
  (float, outside) = (given(real, lone(:f64)), given(number, lone(:i64)))
  pair = given(number, at(0, [2], [1]))
  var out = wholes(:i32, [9])
  expect weighted_sum(edit out, output, [plus(one), plus(one, float)]) fails :wrong_element(
    :term_weight(1)
  )
  expect weighted_sum(edit out, output, [plus(one), plus(one), plus(outside)]) fails :out_of_bounds(
    :term_input(2)
  )
  expect weighted_sum(edit out, output, [plus(float, outside), plus(outside)]) fails :wrong_element(
    :term_input(0)
  )
  expect weighted_sum(edit out, output, [minus(one, pair)]) fails :wrong_shape(:term_weight(0))
  expect weighted_sum(edit out, lone(:i64), [plus(float)]) fails :out_of_bounds(:output)
  expect weighted_sum(edit out, at(0, [0], [1]), [plus(float)]) fails :wrong_element(:term_input(0))
  expect weighted_sum(
    edit out,
    at(0, [2], [0]),
    List.filled(each(0, 1), plus(one)),
  ) fails :output_overlaps_itself
  expect out == wholes(:i32, [9])
}

test "a weighted sum has from no terms to 32" {
  count = each(0..=33)
  var out = wholes(:i32, [-1])
  terms = List.filled(count, plus(given([1], lone(:u8))))
  if count <= 32 {
    weighted_sum(edit out, lone(:i32), terms)
    expect out == wholes(:i32, [count])
  } else {
    expect weighted_sum(edit out, lone(:i32), terms) fails :too_many_terms
    expect out == wholes(:i32, [-1])
  }
}

// Divides one row by another, into a buffer of its own.
fn quotients(element: Element, left: [u8], right: [u8]) -> List<u8> {
  row = of(element, at(0, [left.size / element.size], [element.size]))
  var out = List.filled(left.size, u8(9))
  divide(edit out, row, given(left, row), given(right, row))
  out
}

test "forces are divided by the masses that lie between them" {
  var data = reals(:f64, [6.0, -9.0, 3.0, 1.0, 5.0, 4.0])
  (forces, masses) = (of(:f64, at(0, [2, 2], [24, 8])), of(:f64, at(16, [2, 1], [24, 8])))
  divide(edit data, forces, in_place(forces), in_place(masses))
  expect data == reals(:f64, [2.0, -3.0, 3.0, 0.25, 1.25, 4.0])
}

test "an integer's quotient drops its fraction" {
  expect quotients(:i32, wholes(:i32, [7, -7, 7, -7, 0]), wholes(:i32, [2, 2, -2, -2, 5]))
    == wholes(:i32, [3, -3, -3, 3, 0])
  expect quotients(:u8, [255, 200], [128, 255]) == [1, 0]
  expect quotients(:u64, wholes(:u64, [(1 << 64) - 1]), wholes(:u64, [3]))
    == wholes(:u64, [6_148_914_691_236_517_205])
}

test "a divisor can be replaced by its quotient" {
  var data = wholes(:i32, [2, 3, 4, 5])
  (all, sixty) = (of(:i32, at(0, [4], [4])), wholes(:i32, [60]))
  divide(edit data, all, given(sixty, lone(:i32)), in_place(all))
  expect data == wholes(:i32, [30, 20, 15, 12])
}

test "rows are divided by what their first elements were" {
  var data: List<u8> = [2, 4, 6, 5, 50, 100]
  matrix = at(0, [2, 3], [3, 1])
  divide(edit data, matrix, in_place(matrix), in_place(at(0, [2, 1], [3, 1])))
  expect data == [1, 2, 3, 1, 10, 20]
}

test "a float over zero is an infinity or a NaN" {
  (element, infinity, nan) = (each(Element.f32, :f64), F64.infinity(), F64.nan())
  left = reals(element, [1.0, -1.0, 1.0, 0.0, 0.0, nan])
  expect quotients(element, left, reals(element, [0.0, 0.0, -0.0, 0.0, -5.0, 0.0]))
    == reals(element, [infinity, -infinity, -infinity, nan, -0.0, nan])
}

test "the first zero divisor is in the order of the shape, and not of memory" {
  by_columns = of(:i16, at(0, [2, 2], [2, 4]))
  (left, right) = (wholes(:i16, [8, 4, 6, 2]), wholes(:i16, [1, 0, 0, 2]))
  var out = wholes(:i16, [9, 9, 9, 9])
  expect divide(
    edit out,
    by_columns,
    given(left, by_columns),
    given(right, by_columns),
  ) fails :zero_divisor([0, 1])
  expect out == wholes(:i16, [9, 9, 9, 9])
}

test "a zero divisor is named by the output's position, whatever its own axes" {
  var data = counting(6)
  matrix = at(0, [2, 3], [3, 1])
  column = given([0, 1], at(1, [1, 2, 1], [Int.min_value(), -1, Int.max_value()]))
  expect divide(edit data, matrix, in_place(matrix), column) fails :zero_divisor([1, 0])
  row = given([1, 1, 0], at(0, [3], [1]))
  expect divide(edit data, matrix, in_place(matrix), row) fails :zero_divisor([0, 2])
  expect divide(
    edit data,
    lone(:u8),
    in_place(lone(:u8)),
    given([0], lone(:u8)),
  ) fails :zero_divisor([])
  expect data == counting(6)
}

test "an empty output divides nothing, even by zero" {
  var nothing = List<u8>()
  empty = of(:i16, at(0, [0], [2]))
  expect divide(edit nothing, empty, in_place(empty), given([0, 0], lone(:i16))) succeeds
}

test "a signed type's least value overflows over -1, unless a zero divisor comes first" {
  element = each(Element.i8, :i16, :i32, :i64)
  (least, greatest) = range_of(element)
  left = wholes(element, [least + 1, least, least])
  expect quotients(element, left, wholes(element, [-1, 1, -2]))
    == wholes(element, [greatest, least, -least / 2])
  expect quotients(element, left, wholes(element, [-1, -1, 0])) fails :overflow([1])
  expect quotients(element, left, wholes(element, [-1, 0, -1])) fails :zero_divisor([1])
}

test "a division that has an overflow and a zero divisor names the first, and writes nothing" {
  (left, right, wanted) = each(
    (wholes(:i8, [-128, 1]), wholes(:i8, [-1, 0]), Problem.overflow([0])),
    (wholes(:i8, [1, -128]), wholes(:i8, [0, -1]), Problem.zero_divisor([0])),
  )
  pair = of(:i8, at(0, [2], [1]))
  var out: List<u8> = [9, 9], named: Problem? = none
  divide(edit out, pair, given(left, pair), given(right, pair)) catch problem { named = problem }
  expect named == wanted and out == [9, 9]
}

test "an array is divided in place by its own last element, but not by its middle one" {
  before = reals(:f64, [1.0, 2.0, 4.0, 8.0, 16.0])
  (all, middle, last) =
    (of(:f64, at(0, [5], [8])), of(:f64, at(16, [], [])), of(:f64, at(32, [], [])))
  var data = copy before
  expect divide(edit data, all, in_place(all), in_place(middle)) fails :unsafe_overlap
  expect data == before
  divide(edit data, all, in_place(all), in_place(last))
  expect data == reals(:f64, [0.0625, 0.125, 0.25, 0.5, 1.0])
}

test "a division's views are checked before its divisors" {
  var data = List.filled(24, u8(0))
  (number, single) = (lone(:f64), lone(:f32))
  expect divide(edit data, number, in_place(number), in_place(single)) fails :wrong_element(:right)
  (pair, triple, reversed) = (at(0, [2], [1]), at(0, [3], [1]), at(2, [3], [-1]))
  expect divide(edit data, triple, in_place(pair), in_place(triple)) fails :wrong_shape(:left)
  expect divide(edit data, triple, in_place(triple), in_place(reversed)) fails :unsafe_overlap
}

test "a view can have any number of axes" {
  shape = List.filled_by(500, i => Size(if i % 100 == 7 { 2 } else { 1 }))
  strides = List.filled_by(500, i => if i % 100 == 7 { 16 >> (i / 100) } else { Int.min_value() })
  var data = counting(32)
  tall = at(0, shape, strides)
  add(edit data, tall, in_place(tall), in_place(tall))
  expect data == counting(32).map(n => 2 * n)
  weighted_sum(edit data, tall, [plus(in_place(tall)), plus(in_place(tall))])
  expect data == counting(32).map(n => 4 * n)
  divide(edit data, tall, given([128], lone(:u8)), in_place(tall))
  expect data == counting(32).map(n => 32 / n)
}

test "an output that repeats one byte more times than a buffer can be long is refused" {
  var data = counting(2)
  endless = at(0, [(1 << 54) + 1, 4], [0, 0])
  expect convert(edit data, endless, in_place(at(1, [], []))) fails :output_overlaps_itself
}

// Any numbers at all, as a caller with a bug might give.
data Wild { element: Element, offset: Size, axes: List<(Size, Int)> }

test "no view makes a call panic" (a: Wild, b: Wild, axes: List<Size>) {
  (a_shape, a_strides) = (a.axes.map(axis => axis.0), a.axes.map(axis => axis.1))
  (b_shape, b_strides) = (b.axes.map(axis => axis.0), b.axes.map(axis => axis.1))
  output = View { element: a.element, offset: a.offset, shape: a_shape, strides: a_strides }
  input =
    in_place(View { element: b.element, offset: b.offset, shape: b_shape, strides: b_strides })

  var data = counting(200)
  add(edit data, output, in_place(output), input) catch _ {}
  divide(edit data, output, in_place(output), input) catch _ {}
  divide(edit data, output, input, in_place(output)) catch _ {}
  convert(edit data, output, input) catch _ {}
  weighted_sum(edit data, output, [plus(input), minus(in_place(output), input)]) catch _ {}

  // A stride of zero lets a few bytes stand for years of work.
  if b_shape.sum(length => length.bit_width()) < 16 {
    reduce(edit data, output, input, :sum, axes) catch _ {}
  }
}

test "a problem says what went wrong, and where" {
  expect "{Problem.overflow([2, 0])}"
    == "the answer at [2, 0] doesn't fit the output's element type"
  expect "{Problem.out_of_bounds(:left)}" == "the left view reaches outside its buffer"
  expect "{Problem.out_of_bounds(:term_input(2))}"
    == "term 2's input view reaches outside its buffer"
  expect "{Problem.wrong_shape(:term_weight(0))}"
    == "term 0's weight view's shape doesn't go with the output's"
  expect "{Problem.too_many_terms}" == "a weighted sum can't have more than 32 terms"
  expect "{Problem.zero_divisor([0, 1])}" == "the divisor for the answer at [0, 1] is zero"
}
