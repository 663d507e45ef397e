// Draws small views and buffers, with plenty of overlap and some overflow.

import random { Rng }
import ./values { edges_of, encode, is_real, size_of }
import ./view { Element, Input, View }

pub data Sample { element: Element, offset: Size, shape: List<Size>, strides: List<Int> }

pub fn Sample.view(self) -> View {
  View { element: @element, offset: @offset, shape: @shape, strides: @strides }
}

// The size of the smallest buffer that holds the view.
pub fn Sample.end(self) -> Int {
  var end = @offset + size_of(@element)
  for axis, length in @shape { end += max(0, (length - 1) * @strides[axis]) }
  end
}

// `own` is none if the input is in the output's buffer.
pub fn Sample.input(self, own: List<u8>?) -> Input {
  Input {
    buffer: if own is some(bytes) { :separate(bytes) } else { :same_as_output },
    view: @view(),
  }
}

pub fn one_of<T: Copy>(edit rng: Rng, choices: [T]) -> T { choices[rng.below(choices.size)] }

pub fn any_shape(edit rng: Rng) -> List<Size> {
  var shape = List<Size>()
  for _ in 0..one_of(edit rng, [0, 1, 1, 2, 2, 2, 3, 3]) {
    shape.push(if rng.below(40) == 0 { 0 } else { one_of(edit rng, [1, 2, 2, 3, 4, 5]) })
  }

  shape
}

// Puts the lowest element near the start of the buffer, and now and then out of alignment.
fn placed(edit rng: Rng, element: Element, shape: [Size], strides: [Int]) -> Sample {
  var offset = size_of(element) * rng.below(4) + Int(rng.below(12) == 0)
  for axis, length in shape { offset += max(0, (length - 1) * -strides[axis]) }
  Sample { element, offset, shape, strides }
}

// A dense array that's been sliced, reversed and transposed. Its elements never overlap.
pub fn any_output(edit rng: Rng, element: Element, shape: [Size]) -> Sample {
  var axes = List.filled_by(shape.size, i => shape.size - 1 - i)
  if rng.below(2) == 0 { rng.shuffle(edit axes) }

  var strides = List.filled(shape.size, 0), width = size_of(element)
  for axis in axes {
    stride = width * one_of(edit rng, [1, 1, 1, 2])
    strides[axis] = stride * one_of(edit rng, [1, 1, -1])
    width = stride * max(1, shape[axis])
  }

  placed(edit rng, element, shape, strides)
}

// Like an output, or else with strides that make its elements repeat and overlap.
pub fn any_input(edit rng: Rng, element: Element, shape: [Size]) -> Sample {
  if rng.below(4) > 0 { return any_output(edit rng, element, shape) }

  strides = shape.map(_ => size_of(element) * (rng.below(7) - 3))
  placed(edit rng, element, shape, strides)
}

// An input that stretches to the output's shape. It's often just the output, shifted.
pub fn any_operand(edit rng: Rng, element: Element, output: Sample) -> Sample {
  if rng.below(3) == 0 {
    return placed(edit rng, element, output.shape, output.strides)
  }

  dropped = if rng.below(4) == 0 { rng.below(output.shape.size + 1) } else { 0 }
  shape = output.shape[dropped..].map(length => if rng.below(5) == 0 { Size(1) } else { length })
  any_input(edit rng, element, shape)
}

// At least `size` bytes of small numbers. In some buffers, a few are edge values.
pub fn any_bytes(edit rng: Rng, element: Element, size: Int) -> List<u8> {
  edges = if rng.below(3) == 0 { all_edges[Int(element)][..] } else { [] }
  var bytes = List<u8>()
  while bytes.size < size {
    if not edges.is_empty() and rng.below(4) == 0 {
      bytes.extend(edges[rng.below(edges.size)])
    } else if is_real(element) {
      bytes.append(encode(element, :real(rng.float() * 20.0 - 5.0)) else panic("floats always fit"))
    } else if encode(element, :whole(rng.below(15) - 3)) is some(small) {
      bytes.extend(small)
    }
  }

  bytes
}

const all_edges = Element.all.map(element => edges_of(element))

// A separate buffer for an input, or none to put it in the output's.
pub fn any_home(edit rng: Rng, input: Sample) -> List<u8>? {
  if rng.below(2) == 0 { none } else { any_bytes(edit rng, input.element, input.end()) }
}
