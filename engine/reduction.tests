import random { Rng }
import ./model { Kind, compare, positions_of, value_at }
import ./samples { any_bytes, any_home, any_input, any_output, any_shape, one_of }
import ./values { Value, is_real, product_of, sum_of }

fn plain_reduce(reduction: Reduction, terms: [Value]) -> Value? {
  if terms.is_empty() {
    return Value.whole(if reduction is :sum { 0 } else { 1 })
  }

  if reduction is :product and terms.has(:whole(0)) { return Value.whole(0) }

  var total = terms[0]
  for term in terms[1..] {
    total = match (reduction, total, term) {
      (:sum, _, _) => sum_of(total, term)
      (:product, _, _) => try product_of(total, term)
      (:min, :whole(m), :whole(n)) => :whole(min(m, n))
      (:max, :whole(m), :whole(n)) => :whole(max(m, n))
      (:min, :real(x), :real(y)) => :real(min(x, y))
      (:max, :real(x), :real(y)) => :real(max(x, y))
      else => panic("both are of one kind")
    }
  }

  total
}

// A shape or a position, with `axes` either left out or replaced by `filler`.
fn without(axes: [Size], items: [Size], filler: Size?) -> List<Size> {
  var rest = List<Size>()
  for axis, item in items {
    if not axes.has(axis) { rest.push(item) } else if filler is some(fill) { rest.push(fill) }
  }

  rest
}

// The positions of the input that go into the answer at one position of the output.
fn places_of(shape: [Size], axes: [Size], keeps_axes: Bool, position: [Size]) -> List<List<Size>> {
  positions_of(shape)
    .filter(place => without(axes, place, if keeps_axes { 0 } else { none }) == position)
}

fn try_reducing(edit rng: Rng) -> Kind {
  reduction = one_of(edit rng, Reduction.all)
  from = one_of(edit rng, Element.all)
  to = one_of(edit rng, Element.all.filter(element => is_real(element) == is_real(from)))
  shape = any_shape(edit rng)
  var axes = List.filled_by(shape.size, i => Size(i)).filter(_ => rng.below(2) == 0)
  rng.shuffle(edit axes)
  keeps_axes = rng.below(2) == 0

  out = any_output(edit rng, to, without(axes, shape, if keeps_axes { 1 } else { none }))
  source = any_input(edit rng, from, shape)
  home = any_home(edit rng, source)
  buffer = any_bytes(edit rng, from, max(out.end(), source.end()))
  (output, input) = (out.view(), source.input(home))

  has_no_answer = reduction is :min | :max and shape.has(0) and not out.shape.has(0)
  expected = if has_no_answer {
    :refused(:nothing_to_compare)
  } else {
    model.expected(buffer, output, position => {
      places = places_of(shape, axes, keeps_axes, position)
      plain_reduce(reduction, places.map(place => value_at(input, buffer, place)))
    })
  }

  compare(
    buffer,
    output,
    [input],
    position => places_of(shape, axes, keeps_axes, position),
    expected,
    (edit bytes, capacity) => { reduce(reduction, edit bytes, output, input, axes, capacity) },
  )
}

test "reducing agrees with the model" (seed: Int) {
  var rng = random.new(seed)
  for _ in 0..10 { _ = try_reducing(edit rng) }
}

test "the drawn reductions are of every kind" {
  var rng = random.new(1)
  kinds = List.filled_by(1000, _ => try_reducing(edit rng))
  for kind in Kind.all { expect kinds.count(seen => seen == kind) >= 25 }
}

test "a sum that's said to have room does, even if every term is extreme" {
  integers = Element.all.filter(element => not is_real(element))
  for element in integers {
    for total in integers {
      ((low, high), (floor, ceiling)) = (values.range_of(element), values.range_of(total))
      for count in List.filled_by(63, bits => 1 << bits).flat_map(n => [n, n + 1]) {
        if holds_sum(total, element, count) {
          expect floor <= low * count and high * count <= ceiling
        }
      }
    }
  }
}
