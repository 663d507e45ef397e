import ./comparing { compare_combining }
import ./copying
import ./model { compare, same_place, value_at }
import ./reduction
import ./samples { Sample }
import ./tiles { Crossing }
import ./values { sum_of }
import ./view { Input, View }

// Two of the bytes in each of 40 records, which have five bytes each.
fn fields(offset: Size) -> View {
  View { element: :u8, offset, shape: [40, 2], strides: [5, 1] }
}

// The window for an output at byte 300, with one input in the same buffer.
fn window_for(input: View) -> Span? {
  layouts = [fields(300), input].map(view => view.layout(1000, :input) catch _ { panic("it fits") })
  walk = Walk<2, 4>.of([layouts[0], layouts[1]])
  window_of(walk, [:same_as_output, :same_as_output], [Span { low: 0, high: 0 }; 2])
}

test "a window takes in other fields of the output's records, and leaves out what's beside them" {
  expect window_for(fields(303)) == Span { low: 300, high: 499 }
  expect window_for(fields(297)) == Span { low: 297, high: 496 }
  expect window_for(fields(0)) == Span { low: 300, high: 496 }
  expect window_for(fields(497)) == Span { low: 300, high: 496 }
}

test "there's no window if a pass would read another's slice" {
  expect window_for(fields(304)) is none
  expect window_for(fields(307)) is none
  expect window_for(View { ..fields(302), strides: [10, 1] }) is none
}

// These lie before the output, touch its records, are other fields of them, and lie after it.
const starts = [0, 100, 102, 103, 292, 297, 298, 300, 302, 303, 307, 497, 499, 500, 700]

test "a sum that's written in parts agrees with the model, wherever its inputs are in the buffer" {
  buffer = List.filled_by(1000, i => u8(i % 127))
  output = fields(300)
  left = Input { buffer: :same_as_output, view: fields(each(starts)) }
  right = Input { buffer: :same_as_output, view: fields(each(starts)) }
  expect compare_combining(:add, buffer, output, left, right) is not :refused
}

// Two planes of three rows, which have room for two fields in each of 40 columns, and then a gap.
fn long_rows(offset: Size) -> View {
  View { element: :u8, offset, shape: [2, 3, 40], strides: [600, 180, 2] }
}

// These lie before the output, on it, in its other field, between its rows, between its planes and
// after it.
const row_starts = [0, 1100, 1101, 1190, 1620, 2200]

test "a sum into a few long rows, which are cut into pieces, agrees with the model" {
  buffer = List.filled_by(3300, i => u8(i % 127))
  output = long_rows(1100)
  left = Input { buffer: :same_as_output, view: long_rows(each(row_starts)) }
  right = Input {
    buffer: each(Buffer.same_as_output, :separate(buffer)),
    view: long_rows(each(0, 1101, 2200)),
  }

  expect compare_combining(:add, buffer, output, left, right) is not :refused
}

// Rows of 70 bytes with `step` between them, and a gap after each row.
fn striped(offset: Size, rows: Size, step: Int) -> Sample {
  Sample { element: :u8, offset, shape: [rows, 70], strides: [300, step] }
}

// The same number of fields in each of 70 records, which have a cache line each.
fn records(offset: Size, rows: Size) -> Sample {
  Sample { element: :u8, offset, shape: [rows, 70], strides: [1, 64] }
}

// None is zero, and no two that are near each other are the same.
fn numbers(count: Size) -> List<u8> { List.filled_by(count, i => u8(1 + i * i / 7 % 101)) }

test "a quotient that's written in stripes agrees with the model, wherever its other input is" {
  (rows, step, buffer) = (each(3, 7), each(1, 2), numbers(12_000))
  output = striped(4500, rows, step).view()

  // The records lie before the output, or after it, or in a buffer of their own.
  (offset, home) = each((0, none), (7000, none), (4500, some(buffer)))
  fields = records(offset, rows).input(home)

  // The other is the output, or the bytes between its elements, or lies between its rows.
  other = striped(each(4500, 4500 + step - 1, 4650), rows, step).input(none)
  (left, right) = each((fields, other), (other, fields))
  expect compare_combining(:divide, buffer, output, left, right) is :plain | :overlapped
}

test "a reduction that's written in stripes agrees with the model" {
  (rows, buffer, terms) = (each(2, 5), numbers(2000), numbers(5000))
  output = striped(10, rows, each(1, 3)).view()
  view = View { element: :u8, offset: 0, shape: [rows, 70, 2], strides: [2, 64, 1] }
  input = Input { buffer: :separate(terms), view }
  expected = model.expected(buffer, output, position => {
    sum_of(value_at(input, buffer, position + [0]), value_at(input, buffer, position + [1]))
  })

  kind = compare(buffer, output, [input], same_place, expected, (edit bytes, capacity) => {
    reduction.reduce(:sum, edit bytes, output, input, [2], capacity)
  })

  expect kind is :plain
}

test "each of a stripe's rows is written to its own slice, however many there are" {
  (rows, columns) = (each(1, 2, 8, 9, 63, cuts.most_rows), 1300)
  fields = numbers(64 * columns)
  var walk = Walk<2, 4> { starts: [5, 0], depth: 2, lengths: [rows, columns, 0, 0] }
  walk.strides = [[columns + 1, 1, 0, 0], [1, 64, 0, 0]]
  sweep = Sweep.new(walk, [:same_as_output, :separate(fields)], [Span { low: 0, high: 0 }; 2], 4096)
  var out = List.filled(5 + 64 * (columns + 1), u8(0)), expected = copy out
  cut = Cut { along: 1, passes: 500, across: Crossing { depth: 0, rows } }
  sweep.write_in_sections(edit out, cut, (edit _, edit bytes, tile, buffers) => {
    copying.copy_block(1, tile.shape, edit bytes, tile.blocks[0], tile.source(1, buffers))
  })

  for row in 0..rows {
    for column in 0..columns {
      expected[5 + row * (columns + 1) + column] = fields[row + 64 * column]
    }
  }

  expect out == expected
}
