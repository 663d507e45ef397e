// Worked examples. Most use u8 elements, so that a buffer can be read as it's written.

import ./engine/view { Element }

fn at(offset: Size, shape: [Size], strides: [Int]) -> View {
  View { element: :u8, offset, shape, strides }
}

fn given(bytes: [u8], view: View) -> Input { Input { buffer: :separate(bytes), view } }

fn in_place(view: View) -> Input { Input { buffer: :same_as_output, view } }

fn counting(count: Size) -> List<u8> { List.filled_by(count, i => u8(i + 1)) }

test "a column and a row stretch to make a table" {
  var out = List.filled(6, u8(0))
  add(
    edit out,
    at(0, [2, 3], [3, 1]),
    given([10, 20], at(0, [2, 1], [1, 1])),
    given([1, 2, 3], at(0, [3], [1])),
  )
  expect out == [11, 12, 13, 21, 22, 23]
}

test "inputs can be reversed and transposed" {
  var out = List.filled(4, u8(0))
  numbers = counting(4)
  multiply(
    edit out,
    at(0, [2, 2], [2, 1]),
    given(numbers, at(3, [2, 2], [-2, -1])),
    given(numbers, at(0, [2, 2], [1, 2])),
  )
  expect out == [4 * 1, 3 * 3, 2 * 2, 1 * 4]
}

test "an output that's shifted either way sees the old values" {
  (head, tail) = (at(0, [4], [1]), at(1, [4], [1]))
  var forward = counting(5), backward = counting(5)
  add(edit forward, head, in_place(head), in_place(tail))
  add(edit backward, tail, in_place(head), in_place(tail))
  expect forward == [3, 5, 7, 9, 5] and backward == [1, 3, 5, 7, 9]
}

test "alternate fields are written from the others in the rows above and below" {
  var data = counting(20)
  (above, below) = (in_place(at(1, [2, 2], [5, 2])), in_place(at(11, [2, 2], [5, 2])))
  add(edit data, at(5, [2, 2], [5, 2]), above, below)
  expect data[5..15] == [2 + 12, 7, 4 + 14, 9, 10, 7 + 17, 12, 9 + 19, 14, 15]
}

test "both ghost columns of a periodic grid are filled in one call" {
  var data = counting(10)
  convert(edit data, at(0, [2, 2], [5, 4]), in_place(at(3, [2, 2], [5, -2])))
  expect data == [4, 2, 3, 4, 2, 9, 7, 8, 9, 7]
}

test "an overlap with no safe order is refused" {
  var data = counting(5)
  (all, reversed) = (at(0, [5], [1]), at(4, [5], [-1]))
  expect add(edit data, all, in_place(all), in_place(reversed)) fails :unsafe_overlap
  expect add(
    edit data,
    at(1, [3], [1]),
    in_place(at(0, [3], [1])),
    in_place(at(2, [3], [1])),
  ) fails :unsafe_overlap
  expect add(edit data, at(0, [5], [0]), in_place(all), in_place(all)) fails :output_overlaps_itself
  expect data == counting(5)
}

test "the first overflow is in the order of the shape, and not of memory" {
  var data: List<u8> = [1, 200, 200, 1]
  transposed = at(0, [2, 2], [1, 2])
  expect add(edit data, transposed, in_place(transposed), in_place(transposed)) fails :overflow([
    0, 1,
  ])
  expect data == [1, 200, 200, 1]
}

test "arguments that don't go together are named" {
  var data = counting(4)
  (pair, triple) = (at(0, [2], [1]), at(0, [3], [1]))
  signed = View { ..pair, element: :i8 }
  expect add(edit data, pair, in_place(pair), in_place(triple)) fails :wrong_shape(:right)
  expect add(edit data, pair, in_place(signed), in_place(pair)) fails :wrong_element(:left)
  expect add(edit data, pair, in_place(pair), in_place(signed)) fails :wrong_element(:right)
  expect add(edit data, pair, given([1], pair), in_place(pair)) fails :out_of_bounds(:left)
  expect add(edit data, at(3, [2], [1]), in_place(pair), in_place(pair)) fails :out_of_bounds(
    :output
  )
}

test "an empty output needs no buffer" {
  var nothing = List<u8>()
  empty = at(9, [3, 0], [0, 0])
  expect add(edit nothing, empty, in_place(empty), given([1], at(0, [], []))) succeeds
}

test "an array widens and narrows in its own buffer" {
  var data: List<u8> = [1, 2, 3, 9, 9, 9]
  (narrow, wide) = (at(0, [3], [1]), View { ..at(0, [3], [2]), element: :u16 })
  convert(edit data, wide, in_place(narrow))
  expect data == [1, 0, 2, 0, 3, 0]
  convert(edit data, narrow, in_place(wide))
  expect data[..3] == [1, 2, 3]
}

test "a float loses its fraction, and a NaN overflows" {
  floats = [F32(-0.9), 255.9, F32.nan()].flat_map(x => x.bits().le_bytes().list())
  var out: List<u8> = [7, 7, 7]
  expect convert(
    edit out,
    at(0, [3], [1]),
    given(floats, View { ..at(0, [3], [4]), element: :f32 }),
  ) fails :overflow([2])
  convert(edit out, at(0, [2], [1]), given(floats, View { ..at(0, [2], [4]), element: :f32 }))
  expect out == [0, 255, 7]
}

test "converting to the same type keeps every bit of a NaN" {
  nan = u32(0xffc0_1234).le_bytes()
  one = View { ..at(0, [], []), element: :f32 }
  var out = List.filled(4, u8(0))
  convert(edit out, one, given(nan, one))
  expect out == nan
}

test "a matrix is reduced along any of its axes" {
  numbers = counting(6)
  matrix = given(numbers, at(0, [2, 3], [3, 1]))
  var out = List.filled(3, u8(0))
  reduce(edit out, at(0, [3], [1]), matrix, :product, [0])
  expect out == [4, 10, 18]
  reduce(edit out, at(0, [2, 1], [1, 1]), matrix, :max, [1])
  expect out == [3, 6, 18]
  reduce(edit out, at(2, [], []), matrix, :sum, [1, 0])
  expect out == [3, 6, 21]
}

test "the sums of rows can replace any one column" {
  var data = counting(6)
  column = each(0, 1, 2)
  reduce(edit data, at(column, [2], [3]), in_place(at(0, [2, 3], [3, 1])), :sum, [1])
  expect data[column] == 6 and data[3 + column] == 15
}

test "a reduction counts the last byte of the last element that it reads" {
  // Each answer lands on the high byte of the row before it, and the low byte of a row after it.
  var data = List.filled(8, u8(0))
  pairs = in_place(View { ..at(0, [5, 2], [1, 2]), element: :u16 })
  expect reduce(edit data, at(2, [5], [1]), pairs, :max, [1]) fails :unsafe_overlap
}

test "a sum overflows by its answer, in the output's type" {
  rows = given([127, 1, 0xff, 127, 1, 0], View { ..at(0, [2, 3], [3, 1]), element: :i8 })
  var out: List<u8> = [9, 9]
  expect reduce(edit out, View { ..at(0, [2], [1]), element: :i8 }, rows, :sum, [
    1,
  ]) fails :overflow([1])
  expect out == [9, 9]
  reduce(edit out, at(0, [2], [1]), rows, :sum, [1])
  expect out == [127, 128]
}

test "no elements have a sum and a product, but no least" {
  (pair, nothing) = (at(0, [2], [1]), in_place(at(0, [2, 0], [1, 1])))
  var out: List<u8> = [9, 9]
  reduce(edit out, pair, nothing, :sum, [1])
  expect out == [0, 0]
  reduce(edit out, pair, nothing, :product, [1])
  expect out == [1, 1]
  expect reduce(edit out, pair, nothing, :min, [1]) fails :nothing_to_compare
}

test "a reduction's axes, shape and type are checked" {
  var data = counting(8)
  (pair, matrix) = (at(0, [2], [1]), in_place(at(2, [2, 3], [3, 1])))
  expect reduce(edit data, pair, matrix, :sum, [2]) fails :wrong_axis(2)
  expect reduce(edit data, pair, matrix, :sum, [1, 1]) fails :wrong_axis(1)
  expect reduce(edit data, pair, matrix, :sum, [0]) fails :wrong_shape(:input)
  expect reduce(edit data, at(0, [1, 2], [1, 1]), matrix, :sum, [1]) fails :wrong_shape(:input)
  expect reduce(edit data, View { ..at(0, [2], [4]), element: :f32 }, matrix, :sum, [
    1,
  ]) fails :wrong_element(:input)
}

test "a view can have any number of axes" {
  shape = List.filled_by(500, i => Size(if i % 100 == 7 { 2 } else { 1 }))
  strides = List.filled_by(500, i => if i % 100 == 7 { 16 >> (i / 100) } else { Int.min_value() })
  var data = counting(32)
  tall = at(0, shape, strides)
  add(edit data, tall, in_place(tall), in_place(tall))
  expect data == counting(32).map(n => 2 * n)
}

test "an output that repeats one byte more times than a buffer can be long is refused" {
  var data = counting(2)
  endless = at(0, [(1 << 54) + 1, 4], [0, 0])
  expect convert(edit data, endless, in_place(at(1, [], []))) fails :output_overlaps_itself
}

// Any numbers at all, as a caller with a bug might give.
data Wild { element: Element, offset: Size, axes: List<(Size, Int)> }

test "no view makes a call panic" (a: Wild, b: Wild, axes: List<Size>) {
  (a_shape, a_strides) = (a.axes.map(axis => axis.0), a.axes.map(axis => axis.1))
  (b_shape, b_strides) = (b.axes.map(axis => axis.0), b.axes.map(axis => axis.1))
  output = View { element: a.element, offset: a.offset, shape: a_shape, strides: a_strides }
  input =
    in_place(View { element: b.element, offset: b.offset, shape: b_shape, strides: b_strides })

  var data = counting(200)
  add(edit data, output, in_place(output), input) catch _ {}
  convert(edit data, output, input) catch _ {}

  // A stride of zero lets a few bytes stand for years of work.
  if b_shape.sum(length => length.bit_width()) < 16 {
    reduce(edit data, output, input, :sum, axes) catch _ {}
  }
}

test "a problem says what went wrong, and where" {
  expect "{Problem.overflow([2, 0])}"
    == "the answer at [2, 0] doesn't fit the output's element type"
  expect "{Problem.out_of_bounds(:left)}" == "the left view reaches outside its buffer"
}
