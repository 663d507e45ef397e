import random
import ./elementwise
import ./samples { any_bytes, any_home, any_operand, any_output, any_shape, one_of }
import ./view { Element }

// Whether the short cut took a drawn call. With a capacity of one, the long way is always taken.
fn try_both_ways(edit rng: random.Rng) -> Bool {
  (operation, element) = (one_of(edit rng, Operation.all), one_of(edit rng, Element.all))
  shape = any_shape(edit rng)
  var out = any_output(edit rng, element, shape)
  var a = any_operand(edit rng, element, out), b = any_operand(edit rng, element, out)
  (a_home, b_home) = (any_home(edit rng, a), any_home(edit rng, b))
  buffer = any_bytes(edit rng, element, max(out.end(), max(a.end(), b.end())))

  // Half of the calls have one number that's a little wrong.
  edit spoiled = match rng.below(3) {
    0 => out
    1 => a
    else => b
  }

  axis = rng.below(2)
  match rng.below(6) {
    0 => spoiled.offset = max(0, spoiled.offset + rng.below(19) - 9)
    1 if axis < spoiled.shape.size => spoiled.shape[axis] += 1
    2 if axis < spoiled.shape.size => spoiled.strides[axis] += rng.below(19) - 9
    else => {}
  }

  (output, left, right) = (out.view(), a.input(a_home), b.input(b_home))
  var quick = copy buffer, slow = copy buffer
  is_taken = try_combine(operation, edit quick, output, left, right, 256)
  if is_taken {
    expect elementwise.combine(operation, edit slow, output, left, right, 1) succeeds
  }

  expect quick == slow
  is_taken
}

test "the short cut only takes calls that the long way does, and gives its answers" (seed: Int) {
  var rng = random.new(seed)
  for _ in 0..45 { _ = try_both_ways(edit rng) }
}

test "the short cut takes many of the drawn calls" {
  var rng = random.new(1)
  expect List.filled_by(2000, _ => try_both_ways(edit rng)).count(is_taken => is_taken) >= 200
}
