// Laws for each integer type: an answer is flagged exactly when the true one doesn't fit the type,
// and otherwise it is the true one.

import ./lanes { Checked, Lane, Narrow, Small }

spec fn is_exact(value: Int, overflows: Bool, answer: Int, low: Int, high: Int) -> Bool {
  if low <= answer <= high { not overflows and value == answer } else { overflows }
}

spec fn is_i8(got: Checked<Small<i8>>, answer: Int) -> Bool {
  is_exact(got.value.number, got.overflows, answer, -128, 127)
}

pub proof fn i8_is_exact(a: Small<i8>, b: Small<i8>, signed: Int, unsigned: u64) {
  claim is_i8(a.plus(b), a.number + b.number) and is_i8(a.times(b), a.number * b.number)
  claim is_i8(Small<i8>.from_int(signed), signed) and is_i8(Small<i8>.from_u64(unsigned), unsigned)
}

spec fn is_i16(got: Checked<Small<i16>>, answer: Int) -> Bool {
  is_exact(got.value.number, got.overflows, answer, -32_768, 32_767)
}

pub proof fn i16_is_exact(a: Small<i16>, b: Small<i16>, signed: Int, unsigned: u64) {
  claim is_i16(a.plus(b), a.number + b.number) and is_i16(a.times(b), a.number * b.number)
  claim is_i16(Small<i16>.from_int(signed), signed)
    and is_i16(Small<i16>.from_u64(unsigned), unsigned)
}

spec fn is_i32(got: Checked<Small<i32>>, answer: Int) -> Bool {
  is_exact(got.value.number, got.overflows, answer, -(1 << 31), (1 << 31) - 1)
}

pub proof fn i32_is_exact(a: Small<i32>, b: Small<i32>, signed: Int, unsigned: u64) {
  claim is_i32(a.plus(b), a.number + b.number) and is_i32(a.times(b), a.number * b.number)
  claim is_i32(Small<i32>.from_int(signed), signed)
    and is_i32(Small<i32>.from_u64(unsigned), unsigned)
}

spec fn is_u8(got: Checked<Small<u8>>, answer: Int) -> Bool {
  is_exact(got.value.number, got.overflows, answer, 0, 255)
}

pub proof fn u8_is_exact(a: Small<u8>, b: Small<u8>, signed: Int, unsigned: u64) {
  claim is_u8(a.plus(b), a.number + b.number) and is_u8(a.times(b), a.number * b.number)
  claim is_u8(Small<u8>.from_int(signed), signed) and is_u8(Small<u8>.from_u64(unsigned), unsigned)
}

spec fn is_u16(got: Checked<Small<u16>>, answer: Int) -> Bool {
  is_exact(got.value.number, got.overflows, answer, 0, 65_535)
}

pub proof fn u16_is_exact(a: Small<u16>, b: Small<u16>, signed: Int, unsigned: u64) {
  claim is_u16(a.plus(b), a.number + b.number) and is_u16(a.times(b), a.number * b.number)
  claim is_u16(Small<u16>.from_int(signed), signed)
    and is_u16(Small<u16>.from_u64(unsigned), unsigned)
}

spec fn is_u32(got: Checked<Small<u32>>, answer: Int) -> Bool {
  is_exact(got.value.number, got.overflows, answer, 0, (1 << 32) - 1)
}

pub proof fn u32_is_exact(a: Small<u32>, b: Small<u32>, signed: Int, unsigned: u64) {
  claim is_u32(a.plus(b), a.number + b.number) and is_u32(a.times(b), a.number * b.number)
  claim is_u32(Small<u32>.from_int(signed), signed)
    and is_u32(Small<u32>.from_u64(unsigned), unsigned)
}

spec fn is_i64(got: Checked<Int>, answer: Int) -> Bool {
  is_exact(got.value, got.overflows, answer, Int.min_value(), Int.max_value())
}

pub proof fn i64_is_exact(a: Int, b: Int, signed: Int, unsigned: u64) {
  claim is_i64(a.plus(b), a + b) and is_i64(a.times(b), a * b)
  claim is_i64(Int.from_int(signed), signed) and is_i64(Int.from_u64(unsigned), unsigned)
}

spec fn is_u64(got: Checked<u64>, answer: Int) -> Bool {
  is_exact(got.value, got.overflows, answer, 0, u64.max_value())
}

pub proof fn u64_is_exact(a: u64, b: u64, signed: Int, unsigned: u64) {
  claim is_u64(a.plus(b), a + b) and is_u64(a.times(b), a * b)
  claim is_u64(u64.from_int(signed), signed) and is_u64(u64.from_u64(unsigned), unsigned)
}

// Signed answers are written by the loops for unsigned ones, which give the same bits.
pub proof fn i8_is_written_as_u8(a: Small<i8>, b: Small<i8>) {
  spec x = Small { number: u8.wrap(a.number) }
  spec y = Small { number: u8.wrap(b.number) }
  claim u8.wrap(a.plus(b).value.number) == x.plus(y).value.number
  claim u8.wrap(a.times(b).value.number) == x.times(y).value.number
}

pub proof fn i16_is_written_as_u16(a: Small<i16>, b: Small<i16>) {
  spec x = Small { number: u16.wrap(a.number) }
  spec y = Small { number: u16.wrap(b.number) }
  claim u16.wrap(a.plus(b).value.number) == x.plus(y).value.number
  claim u16.wrap(a.times(b).value.number) == x.times(y).value.number
}

pub proof fn i32_is_written_as_u32(a: Small<i32>, b: Small<i32>) {
  spec x = Small { number: u32.wrap(a.number) }
  spec y = Small { number: u32.wrap(b.number) }
  claim u32.wrap(a.plus(b).value.number) == x.plus(y).value.number
  claim u32.wrap(a.times(b).value.number) == x.times(y).value.number
}

pub proof fn i64_is_written_as_u64(a: Int, b: Int) {
  claim u64.wrap(a.plus(b).value) == u64.wrap(a).plus(u64.wrap(b)).value
  claim u64.wrap(a.times(b).value) == u64.wrap(a).times(u64.wrap(b)).value
}
