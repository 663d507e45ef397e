// Laws for each integer type: an answer is flagged exactly when the true one doesn't fit the type,
// and otherwise it is the true one.

import ./lanes { Checked, Lane, Narrow, Small }
import ./quotients { Divisible }

spec fn is_exact(value: Int, overflows: Bool, answer: Int, low: Int, high: Int) -> Bool {
  if low <= answer <= high { not overflows and value == answer } else { overflows }
}

spec fn is_i8(got: Checked<Small<i8>>, answer: Int) -> Bool {
  is_exact(got.value.number, got.overflows, answer, -128, 127)
}

pub proof fn i8_is_exact(a: Small<i8>, b: Small<i8>, signed: Int, unsigned: u64) {
  claim is_i8(a.plus(b), a.number + b.number) and is_i8(a.times(b), a.number * b.number)
  claim is_i8(Small<i8>.from_int(signed), signed) and is_i8(Small<i8>.from_u64(unsigned), unsigned)
}

spec fn is_i16(got: Checked<Small<i16>>, answer: Int) -> Bool {
  is_exact(got.value.number, got.overflows, answer, -32_768, 32_767)
}

pub proof fn i16_is_exact(a: Small<i16>, b: Small<i16>, signed: Int, unsigned: u64) {
  claim is_i16(a.plus(b), a.number + b.number) and is_i16(a.times(b), a.number * b.number)
  claim is_i16(Small<i16>.from_int(signed), signed)
    and is_i16(Small<i16>.from_u64(unsigned), unsigned)
}

spec fn is_i32(got: Checked<Small<i32>>, answer: Int) -> Bool {
  is_exact(got.value.number, got.overflows, answer, -(1 << 31), (1 << 31) - 1)
}

pub proof fn i32_is_exact(a: Small<i32>, b: Small<i32>, signed: Int, unsigned: u64) {
  claim is_i32(a.plus(b), a.number + b.number) and is_i32(a.times(b), a.number * b.number)
  claim is_i32(Small<i32>.from_int(signed), signed)
    and is_i32(Small<i32>.from_u64(unsigned), unsigned)
}

spec fn is_u8(got: Checked<Small<u8>>, answer: Int) -> Bool {
  is_exact(got.value.number, got.overflows, answer, 0, 255)
}

pub proof fn u8_is_exact(a: Small<u8>, b: Small<u8>, signed: Int, unsigned: u64) {
  claim is_u8(a.plus(b), a.number + b.number) and is_u8(a.times(b), a.number * b.number)
  claim is_u8(Small<u8>.from_int(signed), signed) and is_u8(Small<u8>.from_u64(unsigned), unsigned)
}

spec fn is_u16(got: Checked<Small<u16>>, answer: Int) -> Bool {
  is_exact(got.value.number, got.overflows, answer, 0, 65_535)
}

pub proof fn u16_is_exact(a: Small<u16>, b: Small<u16>, signed: Int, unsigned: u64) {
  claim is_u16(a.plus(b), a.number + b.number) and is_u16(a.times(b), a.number * b.number)
  claim is_u16(Small<u16>.from_int(signed), signed)
    and is_u16(Small<u16>.from_u64(unsigned), unsigned)
}

spec fn is_u32(got: Checked<Small<u32>>, answer: Int) -> Bool {
  is_exact(got.value.number, got.overflows, answer, 0, (1 << 32) - 1)
}

pub proof fn u32_is_exact(a: Small<u32>, b: Small<u32>, signed: Int, unsigned: u64) {
  claim is_u32(a.plus(b), a.number + b.number) and is_u32(a.times(b), a.number * b.number)
  claim is_u32(Small<u32>.from_int(signed), signed)
    and is_u32(Small<u32>.from_u64(unsigned), unsigned)
}

spec fn is_i64(got: Checked<Int>, answer: Int) -> Bool {
  is_exact(got.value, got.overflows, answer, Int.min_value(), Int.max_value())
}

pub proof fn i64_is_exact(a: Int, b: Int, signed: Int, unsigned: u64) {
  claim is_i64(a.plus(b), a + b) and is_i64(a.times(b), a * b)
  claim is_i64(Int.from_int(signed), signed) and is_i64(Int.from_u64(unsigned), unsigned)
}

spec fn is_u64(got: Checked<u64>, answer: Int) -> Bool {
  is_exact(got.value, got.overflows, answer, 0, u64.max_value())
}

pub proof fn u64_is_exact(a: u64, b: u64, signed: Int, unsigned: u64) {
  claim is_u64(a.plus(b), a + b) and is_u64(a.times(b), a * b)
  claim is_u64(u64.from_int(signed), signed) and is_u64(u64.from_u64(unsigned), unsigned)
}

// Signed sums and products are written by the loops for unsigned ones, which give the same bits.
pub proof fn i8_is_written_as_u8(a: Small<i8>, b: Small<i8>) {
  spec x = Small { number: u8.wrap(a.number) }
  spec y = Small { number: u8.wrap(b.number) }
  claim u8.wrap(a.plus(b).value.number) == x.plus(y).value.number
  claim u8.wrap(a.times(b).value.number) == x.times(y).value.number
}

pub proof fn i16_is_written_as_u16(a: Small<i16>, b: Small<i16>) {
  spec x = Small { number: u16.wrap(a.number) }
  spec y = Small { number: u16.wrap(b.number) }
  claim u16.wrap(a.plus(b).value.number) == x.plus(y).value.number
  claim u16.wrap(a.times(b).value.number) == x.times(y).value.number
}

pub proof fn i32_is_written_as_u32(a: Small<i32>, b: Small<i32>) {
  spec x = Small { number: u32.wrap(a.number) }
  spec y = Small { number: u32.wrap(b.number) }
  claim u32.wrap(a.plus(b).value.number) == x.plus(y).value.number
  claim u32.wrap(a.times(b).value.number) == x.times(y).value.number
}

pub proof fn i64_is_written_as_u64(a: Int, b: Int) {
  claim u64.wrap(a.plus(b).value) == u64.wrap(a).plus(u64.wrap(b)).value
  claim u64.wrap(a.times(b).value) == u64.wrap(a).times(u64.wrap(b)).value
}

// A pair has a quotient just when the divisor isn't zero and the true quotient fits. Dividing it
// then gives that quotient, and doesn't panic.
spec fn has_answer(a: Int, b: Int, low: Int, high: Int) -> Bool { b != 0 and low <= a / b <= high }

// This says what dropping a fraction is, without dividing. What's left over is smaller than the
// divisor, and is on the same side of zero as what was divided.
spec fn is_quotient(quotient: Int, a: Int, b: Int) -> Bool {
  rest = a - quotient * b
  if a >= 0 { 0 <= rest < b.abs() } else { -b.abs() < rest <= 0 }
}

pub proof fn i8_divides_exactly(a: Small<i8>, b: Small<i8>) {
  claim a.has_quotient(b) == has_answer(a.number, b.number, -128, 127)
  claim if a.has_quotient(b) {
    a.over(b) returns _ and is_quotient(a.over(b).number, a.number, b.number)
  }
}

pub proof fn i16_divides_exactly(a: Small<i16>, b: Small<i16>) {
  claim a.has_quotient(b) == has_answer(a.number, b.number, -32_768, 32_767)
  claim if a.has_quotient(b) {
    a.over(b) returns _ and is_quotient(a.over(b).number, a.number, b.number)
  }
}

pub proof fn i32_divides_exactly(a: Small<i32>, b: Small<i32>) {
  claim a.has_quotient(b) == has_answer(a.number, b.number, -(1 << 31), (1 << 31) - 1)
  claim if a.has_quotient(b) {
    a.over(b) returns _ and is_quotient(a.over(b).number, a.number, b.number)
  }
}

pub proof fn u8_divides_exactly(a: Small<u8>, b: Small<u8>) {
  claim a.has_quotient(b) == has_answer(a.number, b.number, 0, 255)
  claim if a.has_quotient(b) {
    a.over(b) returns _ and is_quotient(a.over(b).number, a.number, b.number)
  }
}

pub proof fn u16_divides_exactly(a: Small<u16>, b: Small<u16>) {
  claim a.has_quotient(b) == has_answer(a.number, b.number, 0, 65_535)
  claim if a.has_quotient(b) {
    a.over(b) returns _ and is_quotient(a.over(b).number, a.number, b.number)
  }
}

pub proof fn u32_divides_exactly(a: Small<u32>, b: Small<u32>) {
  claim a.has_quotient(b) == has_answer(a.number, b.number, 0, (1 << 32) - 1)
  claim if a.has_quotient(b) {
    a.over(b) returns _ and is_quotient(a.over(b).number, a.number, b.number)
  }
}

pub proof fn i64_divides_exactly(a: Int, b: Int) {
  claim a.has_quotient(b) == has_answer(a, b, Int.min_value(), Int.max_value())
  claim if a.has_quotient(b) { a.over(b) returns _ and is_quotient(a.over(b), a, b) }
}

pub proof fn u64_divides_exactly(a: u64, b: u64) {
  claim a.has_quotient(b) == has_answer(a, b, 0, u64.max_value())
  claim if a.has_quotient(b) { a.over(b) returns _ and is_quotient(a.over(b), a, b) }
}

// A wide sum never runs out of room, since a view has fewer than 2^63 elements.
spec fn is_sum_of(total: Int, count: Int) -> Bool {
  -count * (1 << 63) <= total <= count * ((1 << 64) - 1)
}

pub proof fn wide_sums_are_exact(a: i128, a_terms: Int, b: i128, b_terms: Int) {
  require is_sum_of(a, a_terms), is_sum_of(b, b_terms), a_terms + b_terms < 1 << 63
  claim a.plus(b) returns _
  claim a.plus(b).value == a + b and is_sum_of(a + b, a_terms + b_terms)
}

// A wide product is the true one, or else both are too large for any element.
pub spec fn stands_for(total: Int, product: Int) -> Bool {
  total == product or (total.abs() >= 1 << 64 and product.abs() >= 1 << 64)
}

// The true product may be of any size.
spec data Product { value: Int }

// That stays so however the terms are grouped.
pub proof fn wide_products_are_exact(a: i128, x: Product, b: i128, y: Product) {
  require stands_for(a, x.value), stands_for(b, y.value)
  claim stands_for(a.times(b).value, x.value * y.value)
}

// A wide total is narrowed to the true answer, or is flagged if that doesn't fit.
pub proof fn wide_totals_narrow_exactly(total: i128, answer: Product) {
  require stands_for(total, answer.value)
  claim is_i8(total.convert<Small<i8>>(), answer.value)
  claim is_i16(total.convert<Small<i16>>(), answer.value)
  claim is_i32(total.convert<Small<i32>>(), answer.value)
  claim is_i64(total.convert<Int>(), answer.value)
  claim is_u8(total.convert<Small<u8>>(), answer.value)
  claim is_u16(total.convert<Small<u16>>(), answer.value)
  claim is_u32(total.convert<Small<u32>>(), answer.value)
  claim is_u64(total.convert<u64>(), answer.value)
}

pub proof fn terms_widen_exactly(signed: Int, unsigned: u64) {
  claim signed.convert<i128>() == Checked { value: i128(signed), overflows: false }
  claim unsigned.convert<i128>() == Checked { value: i128(unsigned), overflows: false }
}

// A wide total is kept in bytes between its steps.
pub fn wide_totals_read_back(total: i128, edit bytes: [u8], at: Size) -> i128 {
  require at + 16 <= bytes.size
  claim result == total

  total.store(edit bytes, at)
  i128.load(bytes, at)
}
