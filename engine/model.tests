// What each call should do, written from the spec's words. It reads every input before it writes
// anything, goes one position at a time, and calls nothing of the library's.

import ./tiles { Capacity }
import ./values { Value, decode, encode, size_of }
import ./view { Input, Problem, View }

// Every position of a shape, in row-major order.
pub fn positions_of(shape: [Size]) -> List<List<Size>> {
  var positions: List<List<Size>> = [[]]
  for length in shape {
    positions = positions.flat_map(outer => List.filled_by(length, i => outer + [Size(i)]))
  }

  positions
}

// The position may have more axes than the view, and any index on an axis of length one.
fn address_of(view: View, position: [Size]) -> Int {
  var address: Int = view.offset
  for axis, length in view.shape {
    if length > 1 {
      address += position[position.size - view.shape.size + axis] * view.strides[axis]
    }
  }

  address
}

pub fn value_at(input: Input, buffer: [u8], position: [Size]) -> Value {
  bytes = if input.buffer is :separate(own) { own } else { buffer }
  decode(input.view.element, bytes[address_of(input.view, position)..])
}

pub type Outcome = wrote(List<u8>) | overflowed(List<Size>) | refused(Problem)

// `answer` gives none for an integer that's too large even for a Value.
pub fn expected(buffer: [u8], output: View, answer: fn([Size]) -> Value?) -> Outcome {
  var after = copy buffer
  for position in positions_of(output.shape) {
    value = answer(position) else return :overflowed(position)
    bytes = encode(output.element, value) else return :overflowed(position)
    after[address_of(output, position)..][..bytes.size].copy_from(bytes)
  }

  :wrote(after)
}

fn observed(buffer: [u8], call: fn(edit [u8]) fails Problem) -> Outcome {
  var after = copy buffer
  call(edit after) catch problem {
    expect after == buffer
    return if problem is :overflow(position) { :overflowed(position) } else { :refused(problem) }
  }

  :wrote(after)
}

// Every byte of every element, with repeats.
fn bytes_of(view: View) -> List<Int> {
  positions_of(view.shape).flat_map(position => {
    List.filled_by(size_of(view.element), i => address_of(view, position) + i)
  })
}

fn shares_a_byte(output: View, input: Input) -> Bool {
  input.buffer is :same_as_output and Set.of(bytes_of(output)).has_any(Set.of(bytes_of(input.view)))
}

// The library may refuse what it can't show to be safe, but not views whose ends don't even meet.
fn may_be_refused(output: View, input: Input) -> Bool {
  if input.buffer is :separate(_) { return false }

  (written, read) = (bytes_of(output).sorted(), bytes_of(input.view).sorted())
  not written.is_empty()
    and not read.is_empty()
    and written[0] <= read[read.size - 1]
    and read[0] <= written[written.size - 1]
}

// Many tiles of one element, tiles that end partway along a row, and one tile for everything.
const capacities = [1, 3, 8, 24, 64, 256, 32_768]

// What a drawn call turned out to try.
pub type Kind = plain | overlapped | overflowed | refused

// Expects `call` to do as the model does with every size of tile, unless it's fair to refuse it.
pub fn compare(
  buffer: [u8],
  output: View,
  inputs: [Input],
  wanted: Outcome,
  call: fn(edit [u8], Capacity) fails Problem,
) -> Kind {
  for capacity in capacities {
    outcome = observed(buffer, (edit bytes) => call(edit bytes, capacity))
    if outcome == :refused(:unsafe_overlap) and inputs.any(input => may_be_refused(output, input)) {
      return :refused
    }

    expect outcome == wanted
  }

  if wanted is :overflowed(_) { return :overflowed }
  if inputs.any(input => shares_a_byte(output, input)) { :overlapped } else { :plain }
}
