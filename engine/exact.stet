// Laws for each integer type: an answer is flagged exactly when the true one doesn't fit the type,
// and otherwise it is the true one.

import ./lanes { Checked, Lane, Narrow, Small }

spec fn is_exact(value: Int, overflows: Bool, answer: Int, low: Int, high: Int) -> Bool {
  if low <= answer <= high { not overflows and value == answer } else { overflows }
}

pub proof fn i8_is_exact(a: Small<i8>, b: Small<i8>) {
  claim is_exact(a.plus(b).value.number, a.plus(b).overflows, a.number + b.number, -128, 127)
  claim is_exact(a.times(b).value.number, a.times(b).overflows, a.number * b.number, -128, 127)
}

pub proof fn i16_is_exact(a: Small<i16>, b: Small<i16>) {
  claim is_exact(a.plus(b).value.number, a.plus(b).overflows, a.number + b.number, -32_768, 32_767)
  claim is_exact(
    a.times(b).value.number,
    a.times(b).overflows,
    a.number * b.number,
    -32_768,
    32_767,
  )
}

pub proof fn i32_is_exact(a: Small<i32>, b: Small<i32>) {
  claim is_exact(
    a.plus(b).value.number,
    a.plus(b).overflows,
    a.number + b.number,
    -(1 << 31),
    (1 << 31) - 1,
  )
  claim is_exact(
    a.times(b).value.number,
    a.times(b).overflows,
    a.number * b.number,
    -(1 << 31),
    (1 << 31) - 1,
  )
}

pub proof fn u8_is_exact(a: Small<u8>, b: Small<u8>) {
  claim is_exact(a.plus(b).value.number, a.plus(b).overflows, a.number + b.number, 0, 255)
  claim is_exact(a.times(b).value.number, a.times(b).overflows, a.number * b.number, 0, 255)
}

pub proof fn u16_is_exact(a: Small<u16>, b: Small<u16>) {
  claim is_exact(a.plus(b).value.number, a.plus(b).overflows, a.number + b.number, 0, 65_535)
  claim is_exact(a.times(b).value.number, a.times(b).overflows, a.number * b.number, 0, 65_535)
}

pub proof fn u32_is_exact(a: Small<u32>, b: Small<u32>) {
  claim is_exact(a.plus(b).value.number, a.plus(b).overflows, a.number + b.number, 0, (1 << 32) - 1)
  claim is_exact(
    a.times(b).value.number,
    a.times(b).overflows,
    a.number * b.number,
    0,
    (1 << 32) - 1,
  )
}

pub proof fn i64_is_exact(a: Int, b: Int) {
  claim is_exact(a.plus(b).value, a.plus(b).overflows, a + b, Int.min_value(), Int.max_value())
  claim is_exact(a.times(b).value, a.times(b).overflows, a * b, Int.min_value(), Int.max_value())
}

pub proof fn u64_is_exact(a: u64, b: u64) {
  claim is_exact(a.plus(b).value, a.plus(b).overflows, a + b, 0, u64.max_value())
  claim is_exact(a.times(b).value, a.times(b).overflows, a * b, 0, u64.max_value())
}
