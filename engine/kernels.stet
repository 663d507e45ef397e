// The inner loops. Each works on runs, which are elements that lie side by side in bytes.

import ./lanes { Checked, Lane, Small }
import ./view { Element }

pub type Operation = add | multiply

// Works out `left` and `right` item by item, and returns whether every answer fits.
pub fn combine(
  operation: Operation,
  element: Element,
  left: [u8],
  right: [u8],
  edit out: [u8],
) -> Bool {
  require left.size == out.size, right.size == out.size

  match element {
    :i8 => combine_as<Small<i8>>(operation, left, right, edit out)
    :i16 => combine_as<Small<i16>>(operation, left, right, edit out)
    :i32 => combine_as<Small<i32>>(operation, left, right, edit out)
    :i64 => combine_as<Int>(operation, left, right, edit out)
    :u8 => combine_as<Small<u8>>(operation, left, right, edit out)
    :u16 => combine_as<Small<u16>>(operation, left, right, edit out)
    :u32 => combine_as<Small<u32>>(operation, left, right, edit out)
    :u64 => combine_as<u64>(operation, left, right, edit out)
    :f32 => combine_as<F32>(operation, left, right, edit out)
    :f64 => combine_as<F64>(operation, left, right, edit out)
  }
}

simd fn combine_as<T: Lane>(operation: Operation, left: [u8], right: [u8], edit out: [u8]) -> Bool {
  require left.size == out.size, right.size == out.size

  match operation {
    :add => combine_by<T>(left, right, edit out, (a, b) => a.plus(b))
    :multiply => combine_by<T>(left, right, edit out, (a, b) => a.times(b))
  }
}

inline fn combine_by<T: Lane>(
  left: [u8],
  right: [u8],
  edit out: [u8],
  f: fn(T, T) -> Checked<T>,
) -> Bool {
  var overflows = false
  for i in 0..out.size / T.size {
    at = i * T.size
    answer = f(T.load(left, at), T.load(right, at))
    answer.value.store(edit out, at)
    overflows = overflows | answer.overflows
  }

  not overflows
}

// Converts each item of `run`, and returns whether every answer fits.
pub fn convert(from: Element, run: [u8], to: Element, edit out: [u8]) -> Bool {
  if from == to {
    out.copy_from(run)
    return true
  }

  match from {
    :i8 => convert_from<Small<i8>>(run, to, edit out)
    :i16 => convert_from<Small<i16>>(run, to, edit out)
    :i32 => convert_from<Small<i32>>(run, to, edit out)
    :i64 => convert_from<Int>(run, to, edit out)
    :u8 => convert_from<Small<u8>>(run, to, edit out)
    :u16 => convert_from<Small<u16>>(run, to, edit out)
    :u32 => convert_from<Small<u32>>(run, to, edit out)
    :u64 => convert_from<u64>(run, to, edit out)
    :f32 => convert_from<F32>(run, to, edit out)
    :f64 => convert_from<F64>(run, to, edit out)
  }
}

fn convert_from<T: Lane>(run: [u8], to: Element, edit out: [u8]) -> Bool {
  match to {
    :i8 => convert_as<T, Small<i8>>(run, edit out)
    :i16 => convert_as<T, Small<i16>>(run, edit out)
    :i32 => convert_as<T, Small<i32>>(run, edit out)
    :i64 => convert_as<T, Int>(run, edit out)
    :u8 => convert_as<T, Small<u8>>(run, edit out)
    :u16 => convert_as<T, Small<u16>>(run, edit out)
    :u32 => convert_as<T, Small<u32>>(run, edit out)
    :u64 => convert_as<T, u64>(run, edit out)
    :f32 => convert_as<T, F32>(run, edit out)
    :f64 => convert_as<T, F64>(run, edit out)
  }
}

simd fn convert_as<T: Lane, U: Lane>(run: [u8], edit out: [u8]) -> Bool {
  require run.size / T.size == out.size / U.size

  var overflows = false
  for i in 0..run.size / T.size {
    answer = T.load(run, i * T.size).convert<U>()
    answer.value.store(edit out, i * U.size)
    overflows = overflows | answer.overflows
  }

  not overflows
}

// Whether no value of `from` overflows when it's converted.
pub fn always_fits(from: Element, to: Element) -> Bool {
  if to.is_float or from == to { return true }
  not from.is_float and from.size < to.size and (to.is_signed or not from.is_signed)
}
