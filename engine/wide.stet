// The exact total of a weighted sum of integers. One product of 64-bit numbers may already be too
// large for an i128, so each weight is cut in two, and the total is kept in two parts.

import ./exact { stands_for }
import ./view { most_terms }

// The value of an element of any integer type.
pub type Whole = i128 where -(1 << 63) <= it < 1 << 64

// Stands for `high * 2^32 + low`.
pub type WideSum { high: i128 = 0, low: i128 = 0 }

const cut = 1 << 32

pub spec fn WideSum.value(self) -> Int { @high * cut + @low }

// Whether neither part is larger than `count` products could have made it.
pub spec fn WideSum.is_of(self, count: Int) -> Bool {
  most = count * (1 << 96)
  -most <= @high <= most and -most <= @low <= most
}

pub fn WideSum.new() -> WideSum { WideSum {} }

// Adds or subtracts `input * weight`.
pub inline fn WideSum.take_in(edit self, is_subtracted: Bool, input: Whole, weight: Whole) {
  proved require @is_of(most_terms)
  claim @value() == (old self).value() + (if is_subtracted { -1 } else { 1 }) * input * weight
  claim every count in 0..most_terms {
    if (old self).is_of(count) { @is_of(count + 1) }
  }

  claim never panics

  signed: i128 = if is_subtracted { -input } else { input }
  upper = weight >> 32
  lower = u32(weight - upper * cut)
  prove -(1 << 96) <= signed * lower <= 1 << 96
  @high += signed * upper
  @low += signed * lower
}

// The total, or else a number that's too large for any element, as the total is.
pub inline fn WideSum.narrowed(self) -> i128 {
  proved require @is_of(most_terms)
  claim stands_for(result, @value())
  claim never panics

  if @high.abs() < 1 << 90 { @high * cut + @low } else { i128.max_value() }
}
