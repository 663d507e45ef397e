// Arithmetic on one number, and how each type of number is kept in bytes. An overflow is a flag and
// not an early exit, so that the loops that call these can become vector code.

// An answer, whose value means nothing if it overflows.
pub data Checked<T> { value: T, overflows: Bool }

pub inline fn fitting<T: Plain>(value: T) -> Checked<T> { Checked { value, overflows: false } }

pub trait Lane: Plain {
  const size: Int

  load(bytes: [u8], at: Int) -> Self
    require 0 <= at, at + Self.size <= bytes.size

  store(self, edit bytes: [u8], at: Int)
    require 0 <= at, at + Self.size <= bytes.size

  plus(self, other: Self) -> Checked<Self>
  times(self, other: Self) -> Checked<Self>
  lesser(self, other: Self) -> Self
  greater(self, other: Self) -> Self

  // A conversion goes through whichever of Int, u64 and F64 holds every value of its source.
  convert<U: Lane>(self) -> Checked<U>
  from_int(n: Int) -> Checked<Self>
  from_u64(n: u64) -> Checked<Self>
  from_float(x: F64) -> Checked<Self>
}

// The integers of up to 32 bits. They share one Lane, and only give what depends on their width.
// Their arithmetic avoids Ints, which would fit fewer of them in a vector.
pub trait Narrow: Plain + Ordered {
  const width: Int
  const low: Int
  const high: Int

  read(bytes: [u8], at: Int) -> Self
    require 0 <= at, at + Self.width <= bytes.size

  write(self, edit bytes: [u8], at: Int)
    require 0 <= at, at + Self.width <= bytes.size

  widened(self) -> Int
  wrapped(n: Int) -> Self
  wrapping_sum(self, other: Self) -> Self
  product(self, other: Self) -> Checked<Self>
}

i8 is Narrow {
  width = 1
  low = i8.min_value()
  high = i8.max_value()
  fn read(bytes: [u8], at: Int) -> i8 { i8.wrap(bytes[at]) }
  fn write(self, edit bytes: [u8], at: Int) { bytes[at] = u8.wrap(self) }
  fn widened(self) -> Int { self }
  fn wrapped(n: Int) -> i8 { i8.wrap(n) }
  fn wrapping_sum(self, other: i8) -> i8 { self +% other }

  fn product(self, other: i8) -> Checked<i8> {
    exact = i16(self) * other
    Checked { value: i8.wrap(exact), overflows: i8.wrap(exact) != exact }
  }
}

i16 is Narrow {
  width = 2
  low = i16.min_value()
  high = i16.max_value()
  fn read(bytes: [u8], at: Int) -> i16 { i16.wrap(bytes.load_le16(at)) }
  fn write(self, edit bytes: [u8], at: Int) { bytes.store_le16(at, u16.wrap(self)) }
  fn widened(self) -> Int { self }
  fn wrapped(n: Int) -> i16 { i16.wrap(n) }
  fn wrapping_sum(self, other: i16) -> i16 { self +% other }

  fn product(self, other: i16) -> Checked<i16> {
    exact = i32(self) * other
    Checked { value: i16.wrap(exact), overflows: i16.wrap(exact) != exact }
  }
}

i32 is Narrow {
  width = 4
  low = i32.min_value()
  high = i32.max_value()
  fn read(bytes: [u8], at: Int) -> i32 { i32.wrap(bytes.load_le32(at)) }
  fn write(self, edit bytes: [u8], at: Int) { bytes.store_le32(at, u32.wrap(self)) }
  fn widened(self) -> Int { self }
  fn wrapped(n: Int) -> i32 { i32.wrap(n) }
  fn wrapping_sum(self, other: i32) -> i32 { self +% other }

  fn product(self, other: i32) -> Checked<i32> {
    exact = Int(self) * other
    Checked { value: i32.wrap(exact), overflows: i32.wrap(exact) != exact }
  }
}

u8 is Narrow {
  width = 1
  low = 0
  high = u8.max_value()
  fn read(bytes: [u8], at: Int) -> u8 { bytes[at] }
  fn write(self, edit bytes: [u8], at: Int) { bytes[at] = self }
  fn widened(self) -> Int { self }
  fn wrapped(n: Int) -> u8 { u8.wrap(n) }
  fn wrapping_sum(self, other: u8) -> u8 { self +% other }

  fn product(self, other: u8) -> Checked<u8> {
    exact = u16(self) * other
    Checked { value: u8.wrap(exact), overflows: u8.wrap(exact) != exact }
  }
}

u16 is Narrow {
  width = 2
  low = 0
  high = u16.max_value()
  fn read(bytes: [u8], at: Int) -> u16 { bytes.load_le16(at) }
  fn write(self, edit bytes: [u8], at: Int) { bytes.store_le16(at, self) }
  fn widened(self) -> Int { self }
  fn wrapped(n: Int) -> u16 { u16.wrap(n) }
  fn wrapping_sum(self, other: u16) -> u16 { self +% other }

  fn product(self, other: u16) -> Checked<u16> {
    exact = u32(self) * other
    Checked { value: u16.wrap(exact), overflows: u16.wrap(exact) != exact }
  }
}

u32 is Narrow {
  width = 4
  low = 0
  high = u32.max_value()
  fn read(bytes: [u8], at: Int) -> u32 { bytes.load_le32(at) }
  fn write(self, edit bytes: [u8], at: Int) { bytes.store_le32(at, self) }
  fn widened(self) -> Int { self }
  fn wrapped(n: Int) -> u32 { u32.wrap(n) }
  fn wrapping_sum(self, other: u32) -> u32 { self +% other }

  fn product(self, other: u32) -> Checked<u32> {
    exact = u64(self) * other
    Checked { value: u32.wrap(exact), overflows: u32.wrap(exact) != exact }
  }
}

pub data Small<T: Narrow> { number: T }

pub Small<T: Narrow> is Lane {
  size = T.width
  fn load(bytes: [u8], at: Int) -> Small<T> { Small { number: T.read(bytes, at) } }
  fn store(self, edit bytes: [u8], at: Int) { @number.write(edit bytes, at) }

  fn plus(self, other: Small<T>) -> Checked<Small<T>> {
    number = @number.wrapping_sum(other.number)
    Checked {
      value: Small { number },
      overflows: (number < @number) != (other.number < T.wrapped(0)),
    }
  }

  fn times(self, other: Small<T>) -> Checked<Small<T>> {
    product = @number.product(other.number)
    Checked { value: Small { number: product.value }, overflows: product.overflows }
  }

  fn lesser(self, other: Small<T>) -> Small<T> { Small { number: min(@number, other.number) } }
  fn greater(self, other: Small<T>) -> Small<T> { Small { number: max(@number, other.number) } }
  fn convert<U: Lane>(self) -> Checked<U> { U.from_int(@number.widened()) }

  fn from_int(n: Int) -> Checked<Small<T>> {
    number = T.wrapped(n)
    Checked { value: Small { number }, overflows: number.widened() != n }
  }

  fn from_u64(n: u64) -> Checked<Small<T>> {
    Checked { value: Small { number: T.wrapped(Int.wrap(n)) }, overflows: n > T.high }
  }

  fn from_float(x: F64) -> Checked<Small<T>> {
    fits = (x > F64(T.low - 1)) & (x < F64(T.high + 1))
    Checked {
      value: Small { number: T.wrapped(x.to_int_clamped(T.low, T.high)) },
      overflows: not fits,
    }
  }
}

const two_to_63 = 9_223_372_036_854_775_808.0

Int is Lane {
  size = 8
  fn load(bytes: [u8], at: Int) -> Int { Int.wrap(bytes.load_le64(at)) }
  fn store(self, edit bytes: [u8], at: Int) { bytes.store_le64(at, u64.wrap(self)) }

  fn plus(self, other: Int) -> Checked<Int> {
    value = self +% other
    Checked { value, overflows: (value < self) != (other < 0) }
  }

  fn times(self, other: Int) -> Checked<Int> {
    Checked { value: self *% other, overflows: @checked_mul(other) is none }
  }

  fn lesser(self, other: Int) -> Int { min(self, other) }
  fn greater(self, other: Int) -> Int { max(self, other) }
  fn convert<U: Lane>(self) -> Checked<U> { U.from_int(self) }
  fn from_int(n: Int) -> Checked<Int> { fitting(n) }
  fn from_u64(n: u64) -> Checked<Int> { Checked { value: Int.wrap(n), overflows: Int.wrap(n) < 0 } }

  fn from_float(x: F64) -> Checked<Int> {
    Checked { value: x.to_int_clamped(), overflows: not ((x >= -two_to_63) & (x < two_to_63)) }
  }
}

u64 is Lane {
  size = 8
  fn load(bytes: [u8], at: Int) -> u64 { bytes.load_le64(at) }
  fn store(self, edit bytes: [u8], at: Int) { bytes.store_le64(at, self) }

  fn plus(self, other: u64) -> Checked<u64> {
    value = self +% other
    Checked { value, overflows: value < self }
  }

  fn times(self, other: u64) -> Checked<u64> {
    Checked { value: self *% other, overflows: @mul_high(other) != 0 }
  }

  fn lesser(self, other: u64) -> u64 { min(self, other) }
  fn greater(self, other: u64) -> u64 { max(self, other) }
  fn convert<U: Lane>(self) -> Checked<U> { U.from_u64(self) }
  fn from_int(n: Int) -> Checked<u64> { Checked { value: u64.wrap(n), overflows: n < 0 } }
  fn from_u64(n: u64) -> Checked<u64> { fitting(n) }

  fn from_float(x: F64) -> Checked<u64> {
    fits = (x > -1.0) & (x < 2.0 * two_to_63)
    Checked { value: if fits { u64(x) } else { 0 }, overflows: not fits }
  }
}

// The wide totals of integer reductions and weighted sums. A reduction works in these, which have
// room for any sum of 2^63 elements. A weighted sum works in a WideSum, and leaves its result as
// one.
i128 is Lane {
  size = 16

  fn load(bytes: [u8], at: Int) -> i128 {
    (i128(Int.load(bytes, at + 8)) << 64) + u64.load(bytes, at)
  }

  fn store(self, edit bytes: [u8], at: Int) {
    u64.wrap(self).store(edit bytes, at)
    Int(self >> 64).store(edit bytes, at + 8)
  }

  fn plus(self, other: i128) -> Checked<i128> {
    fitting(@checked_add(other) else panic("a sum has fewer than 2^63 terms, of 64 bits each"))
  }

  // A product of integers only shrinks by becoming zero. So one that's too large even for a total
  // is kept as a number that no element can hold, which a later zero still cancels.
  fn times(self, other: i128) -> Checked<i128> {
    fitting(@checked_mul(other) else i128.max_value())
  }

  fn lesser(self, other: i128) -> i128 { min(self, other) }
  fn greater(self, other: i128) -> i128 { max(self, other) }

  fn convert<U: Lane>(self) -> Checked<U> {
    if Int.of(self) is some(n) { return U.from_int(n) }
    if u64.of(self) is some(n) { return U.from_u64(n) }
    Checked { ..U.from_int(0), overflows: true }
  }

  fn from_int(n: Int) -> Checked<i128> { fitting(i128(n)) }
  fn from_u64(n: u64) -> Checked<i128> { fitting(i128(n)) }
  fn from_float(_x: F64) -> Checked<i128> { panic("a total of floats is a float") }
}

// A float never overflows, since it has infinities.
F32 is Lane {
  size = 4
  fn load(bytes: [u8], at: Int) -> F32 { F32.from_bits(bytes.load_le32(at)) }
  fn store(self, edit bytes: [u8], at: Int) { bytes.store_le32(at, @bits()) }
  fn plus(self, other: F32) -> Checked<F32> { fitting(self + other) }
  fn times(self, other: F32) -> Checked<F32> { fitting(self * other) }
  fn lesser(self, other: F32) -> F32 { min(self, other) }
  fn greater(self, other: F32) -> F32 { max(self, other) }
  fn convert<U: Lane>(self) -> Checked<U> { U.from_float(self) }
  fn from_int(n: Int) -> Checked<F32> { fitting(F32(n)) }
  fn from_u64(n: u64) -> Checked<F32> { fitting(F32(n)) }
  fn from_float(x: F64) -> Checked<F32> { fitting(F32(x)) }
}

F64 is Lane {
  size = 8
  fn load(bytes: [u8], at: Int) -> F64 { F64.from_bits(bytes.load_le64(at)) }
  fn store(self, edit bytes: [u8], at: Int) { bytes.store_le64(at, @bits()) }
  fn plus(self, other: F64) -> Checked<F64> { fitting(self + other) }
  fn times(self, other: F64) -> Checked<F64> { fitting(self * other) }
  fn lesser(self, other: F64) -> F64 { min(self, other) }
  fn greater(self, other: F64) -> F64 { max(self, other) }
  fn convert<U: Lane>(self) -> Checked<U> { U.from_float(self) }
  fn from_int(n: Int) -> Checked<F64> { fitting(F64(n)) }
  fn from_u64(n: u64) -> Checked<F64> { fitting(F64(n)) }
  fn from_float(x: F64) -> Checked<F64> { fitting(x) }
}
