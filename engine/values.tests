// Numbers of any element type, handled a byte at a time. Tests use these as their reference, so
// they call nothing of the library's.

import ./view { Element }

pub type Value = whole(i128) | real(F64)

pub table size_of(element: Element) -> Int {
  :i8 or :u8           => 1
  :i16 or :u16         => 2
  :i32 or :u32 or :f32 => 4
  :i64 or :u64 or :f64 => 8
}

pub fn is_real(element: Element) -> Bool { element is :f32 | :f64 }

// The least and the greatest value of an integer type.
pub fn range_of(element: Element) -> (i128, i128) {
  count = i128(1) << (8 * size_of(element))
  if element is :i8 | :i16 | :i32 | :i64 { (-count / 2, count / 2 - 1) } else { (0, count - 1) }
}

pub fn decode(element: Element, bytes: [u8]) -> Value {
  var bits: i128 = 0
  for byte in reverse bytes[..size_of(element)] { bits = bits * 256 + byte }
  if element is :f32 { return :real(F32.from_bits(u32(bits))) }
  if element is :f64 { return :real(F64.from_bits(u64(bits))) }

  (low, high) = range_of(element)
  :whole(if bits > high { bits + 2 * low } else { bits })
}

// The bytes of `value` as an `element`, or none if it overflows.
pub fn encode(element: Element, value: Value) -> List<u8>? {
  bits: i128 = match (element, value) {
    (:f32, :real(x)) => F32(x).bits()
    (:f32, :whole(n)) => F32(n).bits()
    (:f64, :real(x)) => x.bits()
    (:f64, :whole(n)) => F64(n).bits()
    (_, :real(x)) => return if x.abs() < 1e30 { encode(element, :whole(i128(x))) } else { none }
    (_, :whole(n)) => {
      (low, high) = range_of(element)
      if not (low <= n <= high) { return none }
      n
    }
  }

  List.filled_by(size_of(element), i => u8.wrap(bits >> (8 * i)))
}

pub fn sum_of(a: Value, b: Value) -> Value {
  match (a, b) {
    (:whole(m), :whole(n)) => :whole(m + n)
    (:real(x), :real(y)) => :real(x + y)
    else => panic("both are of one kind")
  }
}

// This is none if an i128 can't hold the product, in which case no element can.
pub fn product_of(a: Value, b: Value) -> Value? {
  match (a, b) {
    (:whole(m), :whole(n)) => Value.whole(try m.checked_mul(n))
    (:real(x), :real(y)) => Value.real(x * y)
    else => panic("both are of one kind")
  }
}

// This is none for an integer over zero. An F64's quotient has enough bits to round to the nearest
// F32 as well.
pub fn quotient_of(a: Value, b: Value) -> Value? {
  match (a, b) {
    (:whole(_), :whole(0)) => none
    (:whole(m), :whole(n)) => Value.whole(m / n)
    (:real(x), :real(y)) => Value.real(x / y)
    else => panic("both are of one kind")
  }
}

// The encodings of the values at which arithmetic or a conversion is likely to go wrong.
pub fn edges_of(element: Element) -> List<List<u8>> {
  var values: List<Value> = [:whole(0)]
  for bits in [1, 4, 7, 8, 15, 16, 24, 31, 32, 53, 63, 64] {
    for step in [-1, 0, 1] {
      values.push(:whole((i128(1) << bits) + step))
      values.push(:whole(-(i128(1) << bits) + step))
    }
  }

  // Rounding this to an F64 first would give the wrong F32.
  values.push(:whole((1 << 62) + (1 << 38) + 1))
  if is_real(element) {
    for x in [0.0, 0.1, 0.9, 128.5, 255.5, 2_147_483_648.5, 1e300, F64.infinity(), F64.nan()] {
      values.extend([:real(x), :real(-x)])
    }

    for limit in [9_223_372_036_854_775_808.0, 18_446_744_073_709_551_616.0] {
      values.extend([:real(F64(limit).nextafter(0.0)), :real(F64(-limit).nextafter(-1e30))])
    }
  }

  values.filter_map(value => encode(element, value))
}
