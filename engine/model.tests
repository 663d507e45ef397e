// What each call should do, written from the spec's words. It reads every input before it writes
// anything, goes one position at a time, and calls nothing of the library's.

import ./operands { Operation }
import ./tiles { Capacity }
import ./values { Value, decode, encode, product_of, quotient_of, size_of, sum_of }
import ./view { Input, Problem, View }

// Every position of a shape, in row-major order.
pub fn positions_of(shape: [Size]) -> List<List<Size>> {
  var positions: List<List<Size>> = [[]]
  for length in shape {
    positions = positions.flat_map(outer => List.filled_by(length, i => outer + [Size(i)]))
  }

  positions
}

// The position may have more axes than the view, and any index on an axis of length one.
fn address_of(view: View, position: [Size]) -> Int {
  var address: Int = view.offset
  for axis, length in view.shape {
    if length > 1 {
      address += position[position.size - view.shape.size + axis] * view.strides[axis]
    }
  }

  address
}

pub fn value_at(input: Input, buffer: [u8], position: [Size]) -> Value {
  bytes = if input.buffer is :separate(own) { own } else { buffer }
  decode(input.view.element, bytes[address_of(input.view, position)..])
}

pub type Outcome = wrote(List<u8>) | overflowed(List<Size>) | refused(Problem)

// `answer` gives none for an integer that's too large even for a Value.
pub fn expected(buffer: [u8], output: View, answer: fn([Size]) -> Value?) -> Outcome {
  var after = copy buffer
  for position in positions_of(output.shape) {
    value = answer(position) else return :overflowed(position)
    bytes = encode(output.element, value) else return :overflowed(position)
    after[address_of(output, position)..][..bytes.size].copy_from(bytes)
  }

  :wrote(after)
}

// The same for adding, multiplying or dividing two inputs.
pub fn expected_of_two(
  operation: Operation,
  buffer: [u8],
  output: View,
  left: Input,
  right: Input,
) -> Outcome {
  outcome = expected(buffer, output, position => {
    (x, y) = (value_at(left, buffer, position), value_at(right, buffer, position))
    match operation {
      :add => sum_of(x, y)
      :multiply => product_of(x, y)
      :divide => quotient_of(x, y)
    }
  })

  if operation is :divide
      and outcome is :overflowed(position)
      and value_at(right, buffer, position) is :whole(0) {
    return :refused(:zero_divisor(position))
  }

  outcome
}

fn observed(buffer: [u8], call: fn(edit [u8]) fails Problem) -> Outcome {
  var after = copy buffer
  call(edit after) catch problem {
    expect after == buffer
    return if problem is :overflow(position) { :overflowed(position) } else { :refused(problem) }
  }

  :wrote(after)
}

// Every byte of every element, with repeats.
fn bytes_of(view: View) -> List<Int> {
  positions_of(view.shape).flat_map(position => {
    List.filled_by(size_of(view.element), i => address_of(view, position) + i)
  })
}

fn shares_a_byte(output: View, input: Input) -> Bool {
  input.buffer is :same_as_output and Set.of(bytes_of(output)).has_any(Set.of(bytes_of(input.view)))
}

// The fewest bytes that are left free between two of the output's elements.
fn least_gap(output: View) -> Int? {
  starts = positions_of(output.shape).map(position => address_of(output, position)).sorted()
  gaps = List.filled_by(
    max(0, starts.size - 1),
    i => starts[i + 1] - starts[i] - size_of(output.element),
  )
  gaps.min()
}

// README.md's rule for which overlaps are accepted. `places` gives the positions of an input that
// go into the answer at a position of the output.
fn is_accepted(output: View, inputs: [Input], places: fn([Size]) -> List<List<Size>>) -> Bool {
  gap = least_gap(output) else return true
  var is_ever_behind = false, is_ever_ahead = false
  for input in inputs {
    if not shares_a_byte(output, input) { continue }

    for position in positions_of(output.shape) {
      written = address_of(output, position)
      for place in places(position) {
        read = address_of(input.view, place)
        if read < written - gap { is_ever_behind = true }
        if read + size_of(input.view.element) > written + size_of(output.element) + gap {
          is_ever_ahead = true
        }
      }
    }
  }

  not (is_ever_behind and is_ever_ahead)
}

// An answer that isn't a reduction's comes from the same position of each input.
pub fn same_place(position: [Size]) -> List<List<Size>> { [copy position] }

// Many tiles of one element, tiles that end partway along a row, and one tile for everything.
const capacities = [1, 3, 8, 24, 64, 256, 32_768]

// What a drawn call turned out to try. A zero divisor counts with the overflows.
pub type Kind = plain | overlapped | overflowed | refused

// Expects `call` to do as the model does with every size of tile. `places` is as above.
pub fn compare(
  buffer: [u8],
  output: View,
  inputs: [Input],
  places: fn([Size]) -> List<List<Size>>,
  if_accepted: Outcome,
  call: fn(edit [u8], Capacity) fails Problem,
) -> Kind {
  wanted = if is_accepted(output, inputs, places) { if_accepted } else { :refused(:unsafe_overlap) }
  for capacity in capacities {
    expect observed(buffer, (edit bytes) => call(edit bytes, capacity)) == wanted
  }

  if wanted == :refused(:unsafe_overlap) { return :refused }
  if wanted is :overflowed(_) | :refused(:zero_divisor(_)) { return :overflowed }
  if inputs.any(input => shares_a_byte(output, input)) { :overlapped } else { :plain }
}
