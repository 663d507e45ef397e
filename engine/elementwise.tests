import random { Rng }
import ./comparing { compare_combining }
import ./model { Kind, compare, same_place, value_at }
import ./samples { Sample, any_bytes, any_home, any_operand, any_output, any_shape, one_of }
import ./values
import ./view { Element }

fn try_combining(edit rng: Rng) -> Kind {
  operation = one_of(edit rng, [Operation.add, :multiply])
  element = one_of(edit rng, Element.all)
  shape = any_shape(edit rng)
  out = any_output(edit rng, element, shape)
  a = any_operand(edit rng, element, out)
  b = any_operand(edit rng, element, out)
  (a_home, b_home) = (any_home(edit rng, a), any_home(edit rng, b))
  buffer = any_bytes(edit rng, element, max(out.end(), max(a.end(), b.end())))
  compare_combining(operation, buffer, out.view(), a.input(a_home), b.input(b_home))
}

test "adding and multiplying agree with the model" (seed: Int) {
  var rng = random.new(seed)
  for _ in 0..10 { _ = try_combining(edit rng) }
}

test "the drawn sums and products are of every kind" {
  var rng = random.new(1)
  kinds = List.filled_by(1000, _ => try_combining(edit rng))
  for kind in Kind.all { expect kinds.count(seen => seen == kind) >= 25 }
}

// Turns each element that's all zeros into one that's all ones, which is -1 if it's signed.
fn remove_zeros(element: Element, edit bytes: [u8]) {
  for at in 0..bytes.size by element.size {
    edit item = bytes[at..at + element.size]
    if item.all(byte => byte == 0) { item.fill(0xff) }
  }
}

fn try_dividing(edit rng: Rng) -> Kind {
  element = one_of(edit rng, Element.all)
  shape = any_shape(edit rng)
  out = any_output(edit rng, element, shape)
  a = any_operand(edit rng, element, out)
  b = any_operand(edit rng, element, out)
  var a_home = any_home(edit rng, a), b_home = any_home(edit rng, b)
  var buffer = any_bytes(edit rng, element, max(out.end(), max(a.end(), b.end())))

  // Otherwise most of the larger calls would stop at a zero.
  if rng.below(2) == 0 {
    remove_zeros(element, edit buffer)
    if edit b_home is some(bytes) { remove_zeros(element, edit bytes) }
  }

  compare_combining(:divide, buffer, out.view(), a.input(a_home), b.input(b_home))
}

test "dividing agrees with the model" (seed: Int) {
  var rng = random.new(seed)
  for _ in 0..10 { _ = try_dividing(edit rng) }
}

test "the drawn quotients are of every kind" {
  var rng = random.new(1)
  kinds = List.filled_by(1000, _ => try_dividing(edit rng))
  for kind in Kind.all { expect kinds.count(seen => seen == kind) >= 25 }
}

// Two rows of an input that's past an output of the same shape, or else is that output.
fn each_input(element: Element, columns: Size) -> Sample {
  (size, width) = (element.size, columns * element.size)
  (offset, row, column) = each(
    (0, width, size),  // This is the output.
    (2 * width, width, size),
    (4 * width - size, -width, -size),
    (2 * width, size, 2 * size),
    (2 * width, size, 0),
    (2 * width, 0, size),
  )
  Sample { element, offset, shape: [2, columns], strides: [row, column] }
}

test "the left is over the right, whichever is stretched, reversed or in the output's buffer" {
  (element, columns) = each((Element.i32, 3), (:i32, 17), (:f64, 3), (:f64, 17))
  numbers = List.filled_by(4 * columns, i => {
    values.encode(element, :whole(1000 - i * i / 5)) else panic("it fits")
  })

  buffer = numbers.join([])
  out = Sample {
    element,
    offset: 0,
    shape: [2, columns],
    strides: [columns * element.size, element.size],
  }

  (a, b) = (each_input(element, columns), each_input(element, columns))
  (a_home, b_home) = (each(none, some(numbers.reversed().join([]))), each(none, some(buffer)))
  kind = compare_combining(:divide, buffer, out.view(), a.input(a_home), b.input(b_home))
  expect kind is :plain | :overlapped
}

fn try_converting(edit rng: Rng) -> Kind {
  (from, to) = (one_of(edit rng, Element.all), one_of(edit rng, Element.all))
  shape = any_shape(edit rng)
  out = any_output(edit rng, to, shape)
  source = any_operand(edit rng, from, out)
  home = any_home(edit rng, source)
  buffer = any_bytes(edit rng, from, max(out.end(), source.end()))
  (output, input) = (out.view(), source.input(home))

  expected = model.expected(buffer, output, position => value_at(input, buffer, position))
  compare(buffer, output, [input], same_place, expected, (edit bytes, capacity) => {
    convert(edit bytes, output, input, capacity)
  })
}

test "converting agrees with the model" (seed: Int) {
  var rng = random.new(seed)
  for _ in 0..10 { _ = try_converting(edit rng) }
}

test "the drawn conversions are of every kind" {
  var rng = random.new(1)
  kinds = List.filled_by(1000, _ => try_converting(edit rng))
  for kind in Kind.all { expect kinds.count(seen => seen == kind) >= 25 }
}

test "two inputs with the same view of different buffers aren't taken for each other" {
  // One input is gathered to look for overflow, and the other to write the answers.
  forward = View { element: :u8, offset: 0, shape: [300], strides: [1] }
  backward = View { ..forward, offset: 599, strides: [-1] }
  var buffer = List.filled(600, u8(1))
  others = List.filled(600, u8(20))
  shared = Input { buffer: :same_as_output, view: backward }
  separate = Input { buffer: :separate(others), view: backward }
  (left, right) = each((shared, separate), (separate, shared))
  combine(:add, edit buffer, forward, left, right, 32_768)
  expect buffer[..300].all(sum => sum == 21)
}
