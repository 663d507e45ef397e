import ./elementwise
import ./model { Kind, compare, same_place, value_at }
import ./values { sum_of }
import ./view { Input, View }

// Two of the bytes in each of 40 records, which have five bytes each.
fn fields(offset: Size) -> View {
  View { element: :u8, offset, shape: [40, 2], strides: [5, 1] }
}

// The window for an output at byte 300, with one input in the same buffer.
fn window_for(input: View) -> Span? {
  layouts = [fields(300), input].map(view => view.layout(1000, :input) catch _ { panic("it fits") })
  walk = Walk<2, 4>.of([layouts[0], layouts[1]])
  window_of(walk, [:same_as_output, :same_as_output], [Span { low: 0, high: 0 }; 2])
}

test "a window takes in other fields of the output's records, and leaves out what's beside them" {
  expect window_for(fields(303)) == Span { low: 300, high: 499 }
  expect window_for(fields(297)) == Span { low: 297, high: 496 }
  expect window_for(fields(0)) == Span { low: 300, high: 496 }
  expect window_for(fields(497)) == Span { low: 300, high: 496 }
}

test "there's no window if a pass would read another's slice" {
  expect window_for(fields(304)) is none
  expect window_for(fields(307)) is none
  expect window_for(View { ..fields(302), strides: [10, 1] }) is none
}

fn compare_adding(buffer: [u8], output: View, left: Input, right: Input) -> Kind {
  expected = model.expected(buffer, output, position => {
    sum_of(value_at(left, buffer, position), value_at(right, buffer, position))
  })

  compare(buffer, output, [left, right], same_place, expected, (edit bytes, capacity) => {
    elementwise.combine(:add, edit bytes, output, left, right, capacity)
  })
}

// These lie before the output, touch its records, are other fields of them, and lie after it.
const starts = [0, 100, 102, 103, 292, 297, 298, 300, 302, 303, 307, 497, 499, 500, 700]

test "a sum that's written in parts agrees with the model, wherever its inputs are in the buffer" {
  buffer = List.filled_by(1000, i => u8(i % 127))
  output = fields(300)
  left = Input { buffer: :same_as_output, view: fields(each(starts)) }
  right = Input { buffer: :same_as_output, view: fields(each(starts)) }
  expect compare_adding(buffer, output, left, right) is not :refused
}

// Two planes of three rows, which have room for two fields in each of 40 columns, and then a gap.
fn long_rows(offset: Size) -> View {
  View { element: :u8, offset, shape: [2, 3, 40], strides: [600, 180, 2] }
}

// These lie before the output, on it, in its other field, between its rows, between its planes and
// after it.
const row_starts = [0, 1100, 1101, 1190, 1620, 2200]

test "so does one into a few long rows, which are cut too" {
  buffer = List.filled_by(3300, i => u8(i % 127))
  output = long_rows(1100)
  left = Input { buffer: :same_as_output, view: long_rows(each(row_starts)) }
  right = Input {
    buffer: each(Buffer.same_as_output, :separate(buffer)),
    view: long_rows(each(0, 1101, 2200)),
  }

  expect compare_adding(buffer, output, left, right) is not :refused
}
