import big { Integer }
import random { Rng }
import ./model { Kind, compare, same_place, value_at }
import ./samples { Sample, any_bytes, any_home, any_operand, any_output, any_shape, one_of }
import ./values { Value, is_real }
import ./view { Element, Sign }

// Rule 5 of NOTES.md, for a weighted sum of floats, given the values of each term's input and
// weight.
fn real_total(terms: [Term], value_of: fn(Input) -> F64) -> F64 {
  var total = 0.0
  for i, term in terms {
    var value = value_of(term.input)
    if term.weight is some(weight) { value = value * value_of(weight) }
    total = match (i, term.sign) {
      (0, :plus) => value
      (0, :minus) => -value
      (_, :plus) => total + value
      (_, :minus) => total - value
    }
  }

  total
}

// This is none if an i128 can't hold the total, in which case no element can.
fn whole_total(terms: [Term], value_of: fn(Input) -> i128) -> i128? {
  var total = Integer.from_int(0)
  for term in terms {
    var value = Integer.from_i128(value_of(term.input))
    if term.weight is some(weight) { value = value.mul(Integer.from_i128(value_of(weight))) }
    total = if term.sign is :plus { total.add(value) } else { total.sub(value) }
  }

  total.to_i128()
}

fn total_at(position: [Size], buffer: [u8], output: View, terms: [Term]) -> Value? {
  if is_real(output.element) {
    return Value.real(real_total(terms, input => {
      :real(x) = value_at(input, buffer, position) else panic("all are floats")
      x
    }))
  }

  Value.whole(try whole_total(terms, input => {
    :whole(n) = value_at(input, buffer, position) else panic("all are integers")
    n
  }))
}

fn check(buffer: [u8], output: View, terms: [Term]) -> Kind {
  var inputs = List<Input>()
  for term in terms {
    inputs.push(term.input)
    if term.weight is some(weight) { inputs.push(weight) }
  }

  expected = model.expected(buffer, output, position => total_at(position, buffer, output, terms))
  compare(buffer, output, inputs, same_place, expected, (edit bytes, capacity) => {
    sum(edit bytes, output, terms, capacity)
  })
}

// The terms share a few views, so that some cancel, and so that a long sum isn't always refused.
fn try_summing(edit rng: Rng) -> Kind {
  element = one_of(edit rng, Element.all)
  kin = Element.all.filter(other => is_real(other) == is_real(element))
  var shape = any_shape(edit rng)
  if rng.below(8) == 0 { shape = [1, 2] + shape + [1] }

  out = any_output(edit rng, element, shape)
  var views = List<Sample>(), homes = List<List<u8>?>(), size = out.end()
  for _ in 0..1 + rng.below(4) {
    own = if rng.below(2) == 0 { element } else { one_of(edit rng, kin) }
    view = any_operand(edit rng, own, out)
    homes.push(any_home(edit rng, view))
    size = max(size, view.end())
    views.push(view)
  }

  var terms = List<Term>()
  for _ in 0..one_of(edit rng, [0, 1, 1, 2, 2, 2, 3, 3, 4, 8, 9, 32]) {
    (a, b) = (rng.below(views.size), rng.below(views.size))
    terms.push(Term {
      sign: one_of(edit rng, [Sign.plus, :plus, :minus]),
      input: views[a].input(homes[a]),
      weight: if rng.below(2) == 0 { views[b].input(homes[b]) } else { none },
    })
  }

  check(any_bytes(edit rng, element, size), out.view(), terms)
}

test "a weighted sum agrees with the model" (seed: Int) {
  var rng = random.new(seed)
  for _ in 0..3 { _ = try_summing(edit rng) }
}

test "the drawn weighted sums are of every kind" {
  var rng = random.new(1)
  kinds = List.filled_by(500, _ => try_summing(edit rng))
  for kind in Kind.all { expect kinds.count(seen => seen == kind) >= 25 }
}

fn row_at(offset: Size) -> Input {
  Input { buffer: :same_as_output, view: View { element: :u8, offset, shape: [40], strides: [1] } }
}

test "any one of 64 views can decide the order, or clash with another" {
  (buffer, ones) = (List.filled_by(42, i => u8(i % 7 + 1)), List.filled(40, u8(1)))
  one = Input { ..row_at(0), buffer: :separate(ones) }
  var views = List.filled(64, one)
  (place, offset, clashes) = (each(0, 1, 16, 17, 62, 63), each(0, 2), each(false, true))
  views[place] = row_at(offset)
  if clashes { views[63 - place] = row_at(2 - offset) }

  terms =
    List.filled_by(32, i => Term { sign: :plus, input: views[2 * i], weight: views[2 * i + 1] })
  expect check(buffer, row_at(1).view, terms) == if clashes { :refused } else { :overlapped }
}

test "terms with the same view of different buffers aren't taken for each other" {
  element = each(Element.all)
  size = values.size_of(element)
  backward = View { element, offset: 99 * size, shape: [100], strides: [-size] }
  homes = List.filled_by(4, k => List
    .filled_by(100, i => i % 3 + k)
    .flat_map(n => { values.encode(element, :whole(n)) else panic("it's small") }))

  inputs = List.filled_by(4, k => Input { buffer: :separate(homes[k]), view: backward })
  terms = [0, 2].map(k => Term { sign: :plus, input: inputs[k], weight: inputs[k + 1] })
  output = View { ..backward, offset: 0, strides: [size] }
  expect check(List.filled(100 * size, u8(0)), output, terms) is :plain
}

test "totals that only just pass 64 bits, or only just don't, agree with the model" {
  edges: List<i128> = [
    -(1 << 63),
    -(1 << 32),
    -1,
    1,
    1 << 31,
    (1 << 63) - 1,
    1 << 63,
    (1 << 64) - 1,
  ]
  numbers = [each(edges), each(edges), each(edges)]
  elements = numbers.map(n => if n < 1 << 63 { Element.i64 } else { :u64 })
  homes =
    List.filled_by(3, k => values.encode(elements[k], :whole(numbers[k])) else panic("it fits"))
  lone = View { element: each(Element.i64, :u64), offset: 0, shape: [], strides: [] }
  inputs = List.filled_by(3, k => Input {
    buffer: :separate(homes[k]),
    view: View { ..lone, element: elements[k] },
  })

  sign = each(Sign.all)
  _ = check([0; 8], lone, [
    Term { sign: :minus, input: inputs[0] },
    Term { sign, input: inputs[1], weight: inputs[2] },
  ])
}

test "rows of floats that have one number for each weight agree with the model" {
  (element, columns) = (each(Element.f32, :f64), each(3, 15, 16, 17, 31, 32, 33, 70))
  (count, shift) = (each(1, 2, 3, 9), each(-1, 0, 1))
  var rng = random.new(columns * 100 + count * 3 + shift)
  size = values.size_of(element)
  output = View {
    element,
    offset: size,
    shape: [2, columns],
    strides: [(columns + 1) * size, size],
  }

  homes = List.filled_by(2 * count + 1, _ => any_bytes(edit rng, element, (2 * columns + 3) * size))

  var terms = List<Term>()
  for i in 0..count {
    (own, number) = (Buffer.separate(homes[2 * i]), View { ..output, shape: [], strides: [] })
    shifted = Input {
      buffer: :same_as_output,
      view: View { ..output, offset: size + shift * size },
    }

    terms.push(Term {
      sign: one_of(edit rng, Sign.all),
      input: if i == count - 1 { shifted } else { Input { buffer: own, view: output } },
      weight: if rng.below(3) == 0 {
        none
      } else {
        Input { buffer: :separate(homes[2 * i + 1]), view: number }
      },
    })
  }

  expect check(homes[2 * count], output, terms) is :overlapped
}

test "zeros, infinities and NaNs keep to the rule in short rows and in long ones" {
  specials = [0.0, -0.0, -1.5, F64.infinity(), F64.nan()]
  element = each(Element.f32, :f64)
  size = values.size_of(element)
  numbers = List
    .filled_by(20, i => specials[i % 5])
    .flat_map(x => values.encode(element, :real(x)) else panic("it fits"))
  row = View { element, offset: 0, shape: [each(5, 20)], strides: [size] }
  input = Input { buffer: :separate(numbers), view: row }
  weight = Input {
    ..input,
    view: View { element, offset: each(0..5) * size, shape: [], strides: [] },
  }

  terms = [Term { sign: each(Sign.all), input, weight }, Term { sign: each(Sign.all), input }]
  expect check(numbers, row, terms + List.filled(each(0, 1), terms[0])) is :plain
}
