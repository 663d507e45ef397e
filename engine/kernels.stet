// The inner loops. Each works on runs, which are elements that lie side by side in bytes.

import ./lanes { Checked, Lane, Small }
import ./view { Element }

pub type Operation = add | multiply

// Works out `left` and `right` item by item, and returns whether every answer fits.
pub fn combine(
  operation: Operation,
  element: Element,
  left: [u8],
  right: [u8],
  edit out: [u8],
) -> Bool {
  require left.size == out.size, right.size == out.size

  match element {
    :i8 => combine_as<Small<i8>>(operation, left, right, edit out)
    :i16 => combine_as<Small<i16>>(operation, left, right, edit out)
    :i32 => combine_as<Small<i32>>(operation, left, right, edit out)
    :i64 => combine_as<Int>(operation, left, right, edit out)
    :u8 => combine_as<Small<u8>>(operation, left, right, edit out)
    :u16 => combine_as<Small<u16>>(operation, left, right, edit out)
    :u32 => combine_as<Small<u32>>(operation, left, right, edit out)
    :u64 => combine_as<u64>(operation, left, right, edit out)
    :f32 => combine_as<F32>(operation, left, right, edit out)
    :f64 => combine_as<F64>(operation, left, right, edit out)
  }
}

simd fn combine_as<T: Lane>(operation: Operation, left: [u8], right: [u8], edit out: [u8]) -> Bool {
  require left.size == out.size, right.size == out.size

  match operation {
    :add => combine_by<T>(left, right, edit out, (a, b) => a.plus(b))
    :multiply => combine_by<T>(left, right, edit out, (a, b) => a.times(b))
  }
}

inline fn combine_by<T: Lane>(
  left: [u8],
  right: [u8],
  edit out: [u8],
  f: fn(T, T) -> Checked<T>,
) -> Bool {
  var overflows = false
  for i in 0..out.size / T.size {
    at = i * T.size
    answer = f(T.load(left, at), T.load(right, at))
    answer.value.store(edit out, at)
    overflows = overflows | answer.overflows
  }

  not overflows
}
