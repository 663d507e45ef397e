// A thread's slice holds all that its part reads and writes there.

part of sweeps

// The first and the last byte that an operand touches in the loops from `depth` on.
spec fn lowest<n, room>(walk: Walk<n, room>, reaches: [Span; n], k: Int, depth: Int) -> Int {
  require 0 <= k < n, 0 <= depth <= walk.depth

  walk.starts[k] + least_distance(walk.shape()[depth..], walk.steps(k)[depth..]) + reaches[k].low
}

spec fn highest<n, room>(walk: Walk<n, room>, reaches: [Span; n], k: Int, depth: Int) -> Int {
  require 0 <= k < n, 0 <= depth <= walk.depth

  walk.starts[k]
    + greatest_distance(walk.shape()[depth..], walk.steps(k)[depth..])
    + reaches[k].high
}

// Whether the operand's first pass is in the first slice of the window `low..end`, and each later
// pass is one slice further on.
spec fn is_sliced<n, room>(
  walk: Walk<n, room>,
  reaches: [Span; n],
  k: Int,
  low: Int,
  end: Int,
) -> Bool {
  require 0 <= k < n, walk.depth > 0

  stride = walk.strides[0][0]
  first_end = end - (walk.lengths[0] - 1) * stride
  walk.strides[k][0] == stride
    and low <= lowest(walk, reaches, k, 1)
    and highest(walk, reaches, k, 1) < first_end <= low + stride
}

// Whether the output is sliced, and each input in its buffer is either sliced or outside the
// window.
spec fn is_window<n, room>(
  walk: Walk<n, room>,
  buffers: [Buffer; n],
  reaches: [Span; n],
  low: Int,
  end: Int,
) -> Bool {
  opaque
  n > 0 and walk.depth > 0 and is_sliced(walk, reaches, 0, low, end) and every k in 1..n {
    buffers[k] is :separate(_)
      or is_sliced(walk, reaches, k, low, end)
      or highest(walk, reaches, k, 0) < low
      or end <= lowest(walk, reaches, k, 0)
  }
}

// Whether operand `k` of a part, at one of its positions, finds the bytes that the whole sweep
// would have found, in a buffer that holds all that it touches. Its slice has `size` bytes.
spec fn Sweep.lends(
  self,
  moved: Moved<n>,
  part: Walk<n, room>,
  loan: Loan,
  size: Int,
  k: Int,
  at: [Int],
) -> Bool {
  if not (0 <= k < n) or at.size == 0 { return false }

  Loan { before, after, end, .. } = loan
  position = [loan.first + at[0]] + at[1..]
  (wanted, found) = (@walk.address(k, position), part.address(k, at))
  (low, high) = (found + @reaches[k].low, found + @reaches[k].high)
  @walk.has(position) and match (@buffers[k], moved.buffers[k]) {
    (:separate(own), :separate(bytes)) => bytes == own and found == wanted
    (:separate(_), :same_as_output) => false
    (:same_as_output, :same_as_output) => loan.start + found == wanted and 0 <= low and high < size
    (:same_as_output, :separate(bytes)) => k > 0
      and ((bytes == before and found == wanted and high < before.size)
        or (bytes == after and end + found == wanted and 0 <= low))
  }
}

spec fn Sweep.lends_all(self, moved: Moved<n>, part: Walk<n, room>, loan: Loan, size: Int) -> Bool {
  opaque
  every k in 0..n, at: Position {
    if part.has(at.indexes) { @lends(moved, part, loan, size, k, at.indexes) }
  }
}

// Whether `moved` has each operand's first address counted from the start of the window, or of
// what's before or after it, whichever it begins in.
spec fn Sweep.is_moved_to(
  self,
  moved: Moved<n>,
  before: [u8],
  after: [u8],
  end: Int,
  count: Int,
) -> Bool {
  every k in 0..n {
    (start, buffer) = (@walk.starts[k], moved.buffers[k])
    if k >= count or @buffers[k] is :separate(_) {
      buffer == @buffers[k] and moved.starts[k] == start
    } else if start < before.size {
      buffer is :separate(bytes) and bytes == before and moved.starts[k] == start
    } else if start >= end {
      buffer is :separate(bytes) and bytes == after and moved.starts[k] == start - end
    } else {
      buffer is :same_as_output and moved.starts[k] == start - before.size
    }
  }
}

spec fn Sweep.has_part(
  self,
  moved: Moved<n>,
  part: Walk<n, room>,
  first: Int,
  passes: Int,
) -> Bool {
  opaque
  0 <= first
    and part.depth == @walk.depth > 0
    and part.strides == @walk.strides
    and part.shape()[1..] == @walk.shape()[1..]
    and part.lengths[0] == min(passes, @walk.lengths[0] - first)
    and every k in 0..n {
      skipped = if moved.buffers[k] is :same_as_output { 0 } else { first * @walk.strides[k][0] }
      part.starts[k] == moved.starts[k] + skipped
    }
}

proof fn slice_is_enough<n, room>(
  sweep: Sweep<n, room>,
  moved: Moved<n>,
  part: Walk<n, room>,
  loan: Loan,
  size: Int,
  passes: Int,
  k: Int,
  at: [Int],
) {
  spec before = loan.before
  spec end = loan.end
  spec walk = sweep.walk

  require 0 <= k < n, part.has(at), sweep.reaches[k].low <= 0 <= sweep.reaches[k].high
  require is_window(walk, sweep.buffers, sweep.reaches, before.size, end), before.size <= end
  require sweep.is_moved_to(moved, before, loan.after, end, n),
    sweep.has_part(moved, part, loan.first, passes)
  require loan.start == before.size + loan.first * walk.strides[0][0]
  require size >= min(min(passes, walk.lengths[0]) * walk.strides[0][0], end - loan.start)

  claim sweep.lends(moved, part, loan, size, k, at)

  position = [loan.first + at[0]] + at[1..]
  prove position[1..] == at[1..] and walk.has(position)
  prove part.steps(k) == walk.steps(k)
  inner = distance(walk.steps(k)[1..], at[1..])
  prove walk.address(k, position)
    == walk.starts[k] + (loan.first + at[0]) * walk.strides[k][0] + inner
  prove part.address(k, at) == part.starts[k] + at[0] * walk.strides[k][0] + inner
  distance_is_bounded(walk.shape(), walk.steps(k), position)
  distance_is_bounded(walk.shape()[1..], walk.steps(k)[1..], at[1..])
}

// The same for all of part `number`, which has the chunk of the window with that number.
proof fn chunk_is_enough<n, room>(
  sweep: Sweep<n, room>,
  moved: Moved<n>,
  part: Walk<n, room>,
  loan: Loan,
  size: Int,
  passes: Int,
  number: Int,
  slice_size: Int,
) {
  spec walk = sweep.walk
  spec low = loan.before.size

  require n > 0,
    walk.depth > 0,
    is_window(walk, sweep.buffers, sweep.reaches, low, loan.end),
    low <= loan.end
  require sweep.is_moved_to(moved, loan.before, loan.after, loan.end, n)
  require sweep.has_part(moved, part, loan.first, passes)
  require number >= 0, passes >= 0, loan.first == number * passes, loan.first < walk.lengths[0]
  require slice_size == min(passes, walk.lengths[0]) * walk.strides[0][0]
  require loan.start == low + number * slice_size, size >= min(slice_size, loan.end - loan.start)

  claim sweep.lends_all(moved, part, loan, size)

  // A part that isn't the first has fewer passes than the whole.
  prove number == 0 or passes < walk.lengths[0]

  // So its slice begins where its first pass does.
  prove loan.start == low + loan.first * walk.strides[0][0]
  prove every k in 0..n, at: Position {
    if part.has(at.indexes) { sweep.lends(moved, part, loan, size, k, at.indexes) }
  } by {
    slice_is_enough(sweep, moved, part, loan, size, passes, k, at.indexes)
  }
}
