// The exact total of a weighted sum of integers. One product of 64-bit numbers may already be too
// large for an i128, so each weight is cut in two, and the total is kept in two parts.

// The value of an element of any integer type.
pub type Whole = i128 where -(1 << 63) <= it < 1 << 64

// Stands for `high * 2^32 + low`.
pub type WideSum { high: i128 = 0, low: i128 = 0 }

const cut = 1 << 32

pub fn WideSum.new() -> WideSum { WideSum {} }

// Adds or subtracts `input * weight`.
pub inline fn WideSum.take_in(edit self, is_subtracted: Bool, input: Whole, weight: Whole) {
  signed: i128 = if is_subtracted { -input } else { input }
  upper = weight >> 32
  @high += signed * upper
  @low += signed * (weight - upper * cut)
}

// The total, or else a number that's too large for any element, as the total is.
pub inline fn WideSum.narrowed(self) -> i128 {
  if @high.abs() < 1 << 90 { @high * cut + @low } else { i128.max_value() }
}
