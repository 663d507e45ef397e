// The inner loops of conversions, and the formats that they read.

import cpu/simd512
import ./blocks { Rows, each_row }
import ./copying { Pair }
import ./lanes { Lane, Small }
import ./ranges { holds_all, is_integer }
import ./view { Element }

// What a block holds. Only the totals of a reduction or a weighted sum may be wide, which is to say
// i128s.
pub type Format = plain(Element) | wide

pub fn Format.size(self) -> Size {
  match self {
    :plain(element) => element.size
    :wide => 16
  }
}

// Converts a block of `bytes` to one of `out`, and returns whether every answer fits. In both, the
// elements of a row are side by side.
pub fn convert(from: Format, to: Element, pair: Pair, edit out: [u8], bytes: [u8]) -> Bool {
  match from {
    :plain(:i8) => convert_from<Small<i8>>(to, pair, edit out, bytes)
    :plain(:i16) => convert_from<Small<i16>>(to, pair, edit out, bytes)
    :plain(:i32) => convert_from<Small<i32>>(to, pair, edit out, bytes)
    :plain(:i64) => convert_from<Int>(to, pair, edit out, bytes)
    :plain(:u8) => convert_from<Small<u8>>(to, pair, edit out, bytes)
    :plain(:u16) => convert_from<Small<u16>>(to, pair, edit out, bytes)
    :plain(:u32) => convert_from<Small<u32>>(to, pair, edit out, bytes)
    :plain(:u64) => convert_from<u64>(to, pair, edit out, bytes)
    :plain(:f32) => convert_from<F32>(to, pair, edit out, bytes)
    :plain(:f64) => convert_from<F64>(to, pair, edit out, bytes)
    :wide => convert_from<i128>(to, pair, edit out, bytes)
  }
}

fn convert_from<T: Lane>(to: Element, pair: Pair, edit out: [u8], bytes: [u8]) -> Bool {
  match to {
    :i8 => convert_as<T, Small<i8>>(pair, edit out, bytes)
    :i16 => convert_as<T, Small<i16>>(pair, edit out, bytes)
    :i32 => convert_as<T, Small<i32>>(pair, edit out, bytes)
    :i64 => convert_as<T, Int>(pair, edit out, bytes)
    :u8 => convert_as<T, Small<u8>>(pair, edit out, bytes)
    :u16 => convert_as<T, Small<u16>>(pair, edit out, bytes)
    :u32 => convert_as<T, Small<u32>>(pair, edit out, bytes)
    :u64 => convert_as<T, u64>(pair, edit out, bytes)
    :f32 => convert_as<T, F32>(pair, edit out, bytes)
    :f64 => convert_as<T, F64>(pair, edit out, bytes)
  }
}

simd fn convert_as<T: Lane, U: Lane>(pair: Pair, edit out: [u8], bytes: [u8]) -> Bool {
  simd512.enable()
  columns = pair.shape.columns
  reads = Rows.of(pair.source, columns * T.size, bytes.size)
  var overflows = false
  each_row(
    pair.shape,
    Rows.of(pair.target, columns * U.size, out.size),
    reads,
    reads,
    (to, from, _) => {
      for i in 0..columns {
        answer = T.load(bytes, from + i * T.size).convert<U>()
        answer.value.store(edit out, to + i * U.size)
        overflows = overflows | answer.overflows
      }
    },
  )

  not overflows
}

// Whether no value of `from` overflows when it's converted.
pub fn always_fits(from: Element, to: Element) -> Bool {
  claim result == (not is_integer(to) or holds_all(to, from, 1))

  if to.is_float or from == to { return true }
  not from.is_float and from.size < to.size and (to.is_signed or not from.is_signed)
}
