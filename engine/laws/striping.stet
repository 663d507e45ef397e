// A stripe's slice of each row holds all that it reads and writes there.

part of sweeps

// Whether each operand that begins in the window `low..end` keeps to one step of loop 1 at a time.
spec fn Sweep.is_striped(self, low: Int, end: Int) -> Bool {
  n > 0 and @walk.depth > 1 and every k in 0..n {
    if @buffers[k] is :same_as_output and low <= @walk.starts[k] < end {
      @walk.strides[k][1] == @walk.strides[0][1]
        and highest(@walk, @reaches, k, 2) < low + @walk.strides[0][1]
    }
  }
}

spec fn Sweep.has_stripe(
  self,
  moved: Moved<n>,
  stripe: Walk<n, room>,
  first: Int,
  passes: Int,
) -> Bool {
  stripe.depth == @walk.depth > 1
    and 0 <= first
    and stripe.shape() == @walk.shape().with_item_at(1, min(passes, @walk.lengths[1] - first))
    and every k in 0..n {
      if moved.buffers[k] is :same_as_output {
        stripe.starts[k] == moved.starts[k] and stripe.steps(k) == @walk.steps(k).with_item_at(0, 0)
      } else {
        stripe.starts[k] == moved.starts[k] + first * @walk.strides[k][1]
          and stripe.steps(k) == @walk.steps(k)
      }
    }
}

// At each of its positions, a stripe finds the bytes that the whole sweep would have found. In the
// window, those are in its own stretch of that position's row. Any others are outside the window.
pub proof fn stripes_are_lent<n, room>(
  sweep: Sweep<n, room>,
  moved: Moved<n>,
  stripe: Walk<n, room>,
  before: [u8],
  after: [u8],
  end: Int,
  first: Int,
  passes: Int,
  k: Int,
  at: [Int],
) {
  spec walk = sweep.walk
  spec position = [at[0], first + at[1]] + at[2..]
  spec wanted = walk.address(k, position)
  spec found = stripe.address(k, at)
  spec reach = sweep.reaches[k]

  require 0 <= k < n, at.size > 1, stripe.has(at), sweep.has_stripe(moved, stripe, first, passes)
  require is_window(walk, sweep.buffers, sweep.reaches, before.size, end), before.size <= end
  require sweep.is_striped(before.size, end), sweep.is_moved_to(moved, before, after, end, n)

  claim walk.has(position)
  claim match (sweep.buffers[k], moved.buffers[k]) {
    (:separate(own), :separate(bytes)) => bytes == own and found == wanted
    (:separate(_), :same_as_output) => false
    (:same_as_output, :same_as_output) => {
      row = before.size + at[0] * walk.strides[0][0]
      row + first * walk.strides[0][1] + found == wanted
        and 0 <= found + reach.low
        and found + reach.high < passes * walk.strides[0][1]
        and wanted + reach.high < min(row + walk.strides[0][0], end)
    }
    (:same_as_output, :separate(bytes)) => k > 0
      and ((bytes == before and found == wanted and found + reach.high < before.size)
        or (bytes == after and end + found == wanted and 0 <= found + reach.low))
  }

  prove position[1..][1..] == at[2..] and at[1..][1..] == at[2..]
  prove stripe.shape()[1..][1..] == walk.shape()[2..]
    and walk.shape()[1..][1..] == walk.shape()[2..]
  prove stripe.steps(k)[1..][1..] == walk.steps(k)[2..]
    and walk.steps(k)[1..][1..] == walk.steps(k)[2..]
  prove is_position(stripe.shape()[1..], at[1..])
  prove is_position(walk.shape()[2..], at[2..])
  prove is_position(walk.shape()[1..], position[1..])
  inner = distance(walk.steps(k)[2..], at[2..])
  prove distance(walk.steps(k)[1..], position[1..]) == (first + at[1]) * walk.strides[k][1] + inner
  prove distance(stripe.steps(k)[1..], at[1..]) == at[1] * walk.strides[k][1] + inner
  prove wanted
    == walk.starts[k] + at[0] * walk.strides[k][0] + (first + at[1]) * walk.strides[k][1] + inner
  prove found
    == stripe.starts[k] + at[0] * stripe.strides[k][0] + at[1] * walk.strides[k][1] + inner
  distance_is_bounded(walk.shape(), walk.steps(k), position)
  distance_is_bounded(walk.shape()[1..], walk.steps(k)[1..], position[1..])
  distance_is_bounded(walk.shape()[2..], walk.steps(k)[2..], at[2..])
}
