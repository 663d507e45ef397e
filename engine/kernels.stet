// The inner loops. Each works on runs, which are elements that lie side by side in bytes.

import ./lanes { Checked, Lane, Small, fitting }
import ./view { Element }

pub type Operation = add | multiply | min | max

// What a run holds. Only a reduction's totals are wide, which is to say i128s.
pub type Format = plain(Element) | wide

pub fn Format.size(self) -> Size {
  match self {
    :plain(element) => element.size
    :wide => 16
  }
}

// Works out `left` and `right` item by item, and returns whether every answer fits.
pub fn combine(
  operation: Operation,
  format: Format,
  left: [u8],
  right: [u8],
  edit out: [u8],
) -> Bool {
  require left.size == out.size, right.size == out.size

  match format {
    :plain(:i8) => combine_as<Small<i8>>(operation, left, right, edit out)
    :plain(:i16) => combine_as<Small<i16>>(operation, left, right, edit out)
    :plain(:i32) => combine_as<Small<i32>>(operation, left, right, edit out)
    :plain(:i64) => combine_as<Int>(operation, left, right, edit out)
    :plain(:u8) => combine_as<Small<u8>>(operation, left, right, edit out)
    :plain(:u16) => combine_as<Small<u16>>(operation, left, right, edit out)
    :plain(:u32) => combine_as<Small<u32>>(operation, left, right, edit out)
    :plain(:u64) => combine_as<u64>(operation, left, right, edit out)
    :plain(:f32) => combine_as<F32>(operation, left, right, edit out)
    :plain(:f64) => combine_as<F64>(operation, left, right, edit out)
    :wide => combine_as<i128>(operation, left, right, edit out)
  }
}

simd fn combine_as<T: Lane>(operation: Operation, left: [u8], right: [u8], edit out: [u8]) -> Bool {
  require left.size == out.size, right.size == out.size

  match operation {
    :add => combine_by<T>(left, right, edit out, (a, b) => a.plus(b))
    :multiply => combine_by<T>(left, right, edit out, (a, b) => a.times(b))
    :min => combine_by<T>(left, right, edit out, (a, b) => fitting(a.lesser(b)))
    :max => combine_by<T>(left, right, edit out, (a, b) => fitting(a.greater(b)))
  }
}

inline fn combine_by<T: Lane>(
  left: [u8],
  right: [u8],
  edit out: [u8],
  f: fn(T, T) -> Checked<T>,
) -> Bool {
  var overflows = false
  for i in 0..out.size / T.size {
    at = i * T.size
    answer = f(T.load(left, at), T.load(right, at))
    answer.value.store(edit out, at)
    overflows = overflows | answer.overflows
  }

  not overflows
}

// Works each item of `run` into the one item of `total`, from first to last. The caller chooses a
// format that has room, since testing each step for overflow would rule out vector code.
pub fn fold(operation: Operation, format: Format, run: [u8], edit total: [u8]) {
  require total.size == format.size()

  match format {
    :plain(:i8) => fold_as<Small<i8>>(operation, run, edit total)
    :plain(:i16) => fold_as<Small<i16>>(operation, run, edit total)
    :plain(:i32) => fold_as<Small<i32>>(operation, run, edit total)
    :plain(:i64) => fold_as<Int>(operation, run, edit total)
    :plain(:u8) => fold_as<Small<u8>>(operation, run, edit total)
    :plain(:u16) => fold_as<Small<u16>>(operation, run, edit total)
    :plain(:u32) => fold_as<Small<u32>>(operation, run, edit total)
    :plain(:u64) => fold_as<u64>(operation, run, edit total)
    :plain(:f32) => fold_as<F32>(operation, run, edit total)
    :plain(:f64) => fold_as<F64>(operation, run, edit total)
    :wide => fold_as<i128>(operation, run, edit total)
  }
}

simd fn fold_as<T: Lane>(operation: Operation, run: [u8], edit total: [u8]) {
  require total.size == T.size

  match operation {
    :add => fold_by<T>(run, edit total, (a, b) => a.plus(b).value)
    :multiply => fold_by<T>(run, edit total, (a, b) => a.times(b).value)
    :min => fold_by<T>(run, edit total, (a, b) => a.lesser(b))
    :max => fold_by<T>(run, edit total, (a, b) => a.greater(b))
  }
}

inline fn fold_by<T: Lane>(run: [u8], edit total: [u8], f: fn(T, T) -> T) {
  var value = T.load(total, 0)
  for i in 0..run.size / T.size { value = f(value, T.load(run, i * T.size)) }
  value.store(edit total, 0)
}

// Converts each item of `run`, and returns whether every answer fits.
pub fn convert(from: Format, run: [u8], to: Format, edit out: [u8]) -> Bool {
  require run.size * to.size() == out.size * from.size()

  if from == to {
    out.copy_from(run)
    return true
  }

  match from {
    :plain(:i8) => convert_from<Small<i8>>(run, to, edit out)
    :plain(:i16) => convert_from<Small<i16>>(run, to, edit out)
    :plain(:i32) => convert_from<Small<i32>>(run, to, edit out)
    :plain(:i64) => convert_from<Int>(run, to, edit out)
    :plain(:u8) => convert_from<Small<u8>>(run, to, edit out)
    :plain(:u16) => convert_from<Small<u16>>(run, to, edit out)
    :plain(:u32) => convert_from<Small<u32>>(run, to, edit out)
    :plain(:u64) => convert_from<u64>(run, to, edit out)
    :plain(:f32) => convert_from<F32>(run, to, edit out)
    :plain(:f64) => convert_from<F64>(run, to, edit out)
    :wide => convert_from<i128>(run, to, edit out)
  }
}

fn convert_from<T: Lane>(run: [u8], to: Format, edit out: [u8]) -> Bool {
  match to {
    :plain(:i8) => convert_as<T, Small<i8>>(run, edit out)
    :plain(:i16) => convert_as<T, Small<i16>>(run, edit out)
    :plain(:i32) => convert_as<T, Small<i32>>(run, edit out)
    :plain(:i64) => convert_as<T, Int>(run, edit out)
    :plain(:u8) => convert_as<T, Small<u8>>(run, edit out)
    :plain(:u16) => convert_as<T, Small<u16>>(run, edit out)
    :plain(:u32) => convert_as<T, Small<u32>>(run, edit out)
    :plain(:u64) => convert_as<T, u64>(run, edit out)
    :plain(:f32) => convert_as<T, F32>(run, edit out)
    :plain(:f64) => convert_as<T, F64>(run, edit out)
    :wide => convert_as<T, i128>(run, edit out)
  }
}

simd fn convert_as<T: Lane, U: Lane>(run: [u8], edit out: [u8]) -> Bool {
  require run.size / T.size == out.size / U.size

  var overflows = false
  for i in 0..run.size / T.size {
    answer = T.load(run, i * T.size).convert<U>()
    answer.value.store(edit out, i * U.size)
    overflows = overflows | answer.overflows
  }

  not overflows
}

// Whether no value of `from` overflows when it's converted.
pub fn always_fits(from: Element, to: Element) -> Bool {
  if to.is_float or from == to { return true }
  not from.is_float and from.size < to.size and (to.is_signed or not from.is_signed)
}
