// The inner loops that look for overflow in a sum, a product or a quotient. They write nothing.

import ./blocks { Shape, Source, each_element, each_row }
import ./lanes { Lane, Small }
import ./operands { Operands, Operation, backward, forward, still }
import ./quotients { Divisible }
import ./view { Element }

// Whether every answer fits, which an integer over zero doesn't. Both sources have to bring their
// own bytes.
pub fn all_fit(
  operation: Operation,
  element: Element,
  shape: Shape,
  left: Source,
  right: Source,
) -> Bool {
  require not left.is_shared(), not right.is_shared()

  match element {
    :i8 => fit_as<Small<i8>, 1>(operation, shape, left, right)
    :i16 => fit_as<Small<i16>, 2>(operation, shape, left, right)
    :i32 => fit_as<Small<i32>, 4>(operation, shape, left, right)
    :i64 => fit_as<Int, 8>(operation, shape, left, right)
    :u8 => fit_as<Small<u8>, 1>(operation, shape, left, right)
    :u16 => fit_as<Small<u16>, 2>(operation, shape, left, right)
    :u32 => fit_as<Small<u32>, 4>(operation, shape, left, right)
    :u64 => fit_as<u64, 8>(operation, shape, left, right)
    :f32 | :f64 => true
  }
}

inline fn fit_as<T: Divisible + Equal, size>(
  operation: Operation,
  shape: Shape,
  left: Source,
  right: Source,
) -> Bool {
  match operation {
    :add => fit_by<T, size>(shape, left, right, (a, b) => flag<T>(a.plus(b).overflows))
    :multiply if size < 8 =>
      fit_by<T, size>(shape, left, right, (a, b) => flag<T>(a.times(b).overflows))

    // No vector instruction checks a product of 64-bit numbers, but most are of smaller ones.
    :multiply => fit_by<T, size>(shape, left, right, (a, b) => flag<T>(is_long(a) | is_long(b)))
      or scattered_fit<T>(shape, left, right, (a, b) => flag<T>(a.times(b).overflows))

    :divide => fit_by<T, size>(shape, left, right, (a, b) => flag<T>(not a.has_quotient(b)))
  }
}

// Whether a number is too large for an i32. A product of two that aren't has under 63 bits.
inline fn is_long<T: Lane>(number: T) -> Bool { number.convert<Small<i32>>().overflows }

pub proof fn short_products_fit(a: Int, b: Int, x: u64, y: u64) {
  claim is_long(a) or is_long(b) or not a.times(b).overflows
  claim is_long(x) or is_long(y) or not x.times(y).overflows
}

// A flag that's as wide as an element stays in that element's lane of a vector.
inline fn flag<T: Lane>(is_set: Bool) -> T {
  if is_set { T.from_int(1).value } else { T.from_int(0).value }
}

inline fn fit_by<T: Lane + Equal, size>(
  shape: Shape,
  left: Source,
  right: Source,
  f: fn(T, T) -> T,
) -> Bool {
  width = shape.columns * size
  if left.block.column == size and width >= 64 {
    if right.block.column == size {
      return rows_fit<T, 64 / size, forward>(shape, left, right, f)
    }

    if right.block.column == -size {
      return rows_fit<T, 64 / size, backward>(shape, left, right, f)
    }

    if right.block.column == 0 { return rows_fit<T, 64 / size, still>(shape, left, right, f) }
  } else if size < 8 and left.block.column == size and width >= 16 {
    if right.block.column == size {
      return rows_fit<T, 16 / size, forward>(shape, left, right, f)
    }

    if right.block.column == -size {
      return rows_fit<T, 16 / size, backward>(shape, left, right, f)
    }

    if right.block.column == 0 { return rows_fit<T, 16 / size, still>(shape, left, right, f) }
  }

  scattered_fit<T>(shape, left, right, f)
}

simd fn rows_fit<T: Lane + Equal, count, pace>(
  shape: Shape,
  left: Source,
  right: Source,
  f: fn(T, T) -> T,
) -> Bool {
  require count <= shape.columns

  inputs = Operands<T, count, 0, pace>.of(left, right, shape.columns)
  last = inputs.width - count * T.size
  var flags = [flag<T>(false); count]
  each_row(shape, inputs.lefts(0), inputs.lefts(0), inputs.rights(0), (_, a, b) => {
    for at in 0..last by count * T.size { raise(edit flags, inputs.answers([], a, b, at, f)) }
    raise(edit flags, inputs.answers([], a, b, last, f))
  })

  var any_flag = flag<T>(false)
  for k in 0..count { any_flag = any_flag.greater(flags[k]) }
  any_flag == flag<T>(false)
}

inline fn raise<T: Lane, count>(edit flags: [T; count], more: [T; count]) {
  for k in 0..count { flags[k] = flags[k].greater(more[k]) }
}

simd fn scattered_fit<T: Lane + Equal>(
  shape: Shape,
  left: Source,
  right: Source,
  f: fn(T, T) -> T,
) -> Bool {
  inputs = Operands<T, 1, 0, forward>.of(left, right, 1)
  var flags = [flag<T>(false); 1]
  each_element(shape, inputs.lefts(0), inputs.lefts(0), inputs.rights(0), (_, a, b) => {
    raise(edit flags, inputs.answers([], a, b, 0, f))
  })

  flags[0] == flag<T>(false)
}
