// The inner loops of conversions. Each works on runs, which are elements that lie side by side in
// bytes.

import ./lanes { Lane, Small }
import ./view { Element }

// What a run holds. Only a reduction's totals are wide, which is to say i128s.
pub type Format = plain(Element) | wide

pub fn Format.size(self) -> Size {
  match self {
    :plain(element) => element.size
    :wide => 16
  }
}

// Converts each item of `run`, and returns whether every answer fits.
pub fn convert(from: Format, run: [u8], to: Format, edit out: [u8]) -> Bool {
  require run.size * to.size() == out.size * from.size()

  if from == to {
    out.copy_from(run)
    return true
  }

  match from {
    :plain(:i8) => convert_from<Small<i8>>(run, to, edit out)
    :plain(:i16) => convert_from<Small<i16>>(run, to, edit out)
    :plain(:i32) => convert_from<Small<i32>>(run, to, edit out)
    :plain(:i64) => convert_from<Int>(run, to, edit out)
    :plain(:u8) => convert_from<Small<u8>>(run, to, edit out)
    :plain(:u16) => convert_from<Small<u16>>(run, to, edit out)
    :plain(:u32) => convert_from<Small<u32>>(run, to, edit out)
    :plain(:u64) => convert_from<u64>(run, to, edit out)
    :plain(:f32) => convert_from<F32>(run, to, edit out)
    :plain(:f64) => convert_from<F64>(run, to, edit out)
    :wide => convert_from<i128>(run, to, edit out)
  }
}

fn convert_from<T: Lane>(run: [u8], to: Format, edit out: [u8]) -> Bool {
  match to {
    :plain(:i8) => convert_as<T, Small<i8>>(run, edit out)
    :plain(:i16) => convert_as<T, Small<i16>>(run, edit out)
    :plain(:i32) => convert_as<T, Small<i32>>(run, edit out)
    :plain(:i64) => convert_as<T, Int>(run, edit out)
    :plain(:u8) => convert_as<T, Small<u8>>(run, edit out)
    :plain(:u16) => convert_as<T, Small<u16>>(run, edit out)
    :plain(:u32) => convert_as<T, Small<u32>>(run, edit out)
    :plain(:u64) => convert_as<T, u64>(run, edit out)
    :plain(:f32) => convert_as<T, F32>(run, edit out)
    :plain(:f64) => convert_as<T, F64>(run, edit out)
    :wide => convert_as<T, i128>(run, edit out)
  }
}

simd fn convert_as<T: Lane, U: Lane>(run: [u8], edit out: [u8]) -> Bool {
  require run.size / T.size == out.size / U.size

  var overflows = false
  for i in 0..run.size / T.size {
    answer = T.load(run, i * T.size).convert<U>()
    answer.value.store(edit out, i * U.size)
    overflows = overflows | answer.overflows
  }

  not overflows
}

// Whether no value of `from` overflows when it's converted.
pub fn always_fits(from: Element, to: Element) -> Bool {
  if to.is_float or from == to { return true }
  not from.is_float and from.size < to.size and (to.is_signed or not from.is_signed)
}
