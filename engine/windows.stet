// The arithmetic of windows: whether a sweep has one, and where a part or a stripe finds each
// operand once the output's buffer has been cut into slices. Nothing here reads or writes a buffer.

part of sweeps

// Looks for a window that can be cut into a slice for each pass of the outermost loop. Each operand
// that shares the buffer has to either keep to its pass's slice, as a field of the same record
// does, or stay out of the window.
fn window_of<n, room>(walk: Walk<n, room>, buffers: [Buffer; n], reaches: [Span; n]) -> Span? {
  require n > 0, walk.depth > 0
  proved require walk.is_bounded()
  claim if result is some(window) {
    is_window(walk, buffers, reaches, window.low, window.high + 1)
  }

  stride = walk.strides[0][0]
  written = span_of(walk, 0, 0, reaches)
  var slice = span_of(walk, 0, 1, reaches), is_within = [false; n]
  for operand in 0..n {
    invariant every k in 0..n {
      if k == 0 or is_within[k] {
        walk.strides[k][0] == stride
          and slice.low <= lowest(walk, reaches, k, 1)
          and highest(walk, reaches, k, 1) <= slice.high
      }
    }

    if buffers[operand] is :separate(_) or not span_of(walk, operand, 0, reaches).meets(written) {
      continue
    }

    if walk.strides[operand][0] != stride { return none }

    touched = span_of(walk, operand, 1, reaches)
    slice = Span { low: min(slice.low, touched.low), high: max(slice.high, touched.high) }
    is_within[operand] = true
  }

  window = Span { low: slice.low, high: slice.high + (walk.lengths[0] - 1) * stride }
  others_stay_out = n.all_below(operand => {
    buffers[operand] is :separate(_)
      or is_within[operand]
      or not span_of(walk, operand, 0, reaches).meets(window)
  })

  if others_stay_out and slice.high - slice.low < stride { window } else { none }
}

// What an operand touches in the first pass of the loops outside `depth`.
fn span_of<n, room>(walk: Walk<n, room>, operand: Size, depth: Size, reaches: [Span; n]) -> Span {
  require operand < n, depth <= walk.depth
  proved require walk.is_bounded()
  claim result.low == lowest(walk, reaches, operand, depth)
    and result.high == highest(walk, reaches, operand, depth)

  Layout { start, lengths, strides } = walk.layout(operand)
  proof reaches_are_bounded(lengths, strides)
  span = Layout { start, lengths: lengths[depth..], strides: strides[depth..] }.span()
  Span { low: span.low + reaches[operand].low, high: span.high + reaches[operand].high }
}

// Whether each row of the window can be cut again, into a slice for each pass of loop 1.
fn Sweep.keeps_to_stripes(self, window: Span) -> Bool {
  require n > 0, @walk.depth > 1
  proved require @is_bounded()
  claim if result { @is_striped(window.low, window.high + 1) }

  stride = @walk.strides[0][1]
  n.all_below(operand => {
    @buffers[operand] is :separate(_)
      or not (window.low <= @walk.starts[operand] <= window.high)
      or (@walk.strides[operand][1] == stride
        and span_of(@walk, operand, 2, @reaches).high < window.low + stride)
  })
}

// Whether nothing lies among the output's elements, so that it can be cut along any loop.
fn Sweep.is_clear(self) -> Bool {
  proved require @is_bounded()

  written = span_of(@walk, 0, 0, @reaches)
  n.all_below(operand => {
    @buffers[operand] is :separate(_)
      or @is_output(operand)
      or not span_of(@walk, operand, 0, @reaches).meets(written)
  })
}

fn Sweep.is_output(self, operand: Size) -> Bool {
  @walk.starts[operand] == @walk.starts[0]
    and @walk.strides[operand][..@walk.depth] == @walk.strides[0][..@walk.depth]
    and @reaches[operand] == @reaches[0]
}

// What one thread is lent of the output's buffer: what's before the window, what's after its `end`,
// and a slice from `start` on. Its part begins with the pass `first`.
data Loan { before: [u8], after: [u8], end: Int, first: Int, start: Int }

// Each operand's first address and its buffer, once the output's has been cut in three.
data Moved<n> { starts: [Int; n], buffers: [Buffer; n] }

// Puts each operand of the output's buffer before the window, in it or after it, by where it
// begins.
fn Sweep.moved(self, before: [u8], window_size: Size, after: [u8]) -> Moved<n> {
  claim @is_moved_to(result, before, after, before.size + window_size, n)

  var starts = @walk.starts, buffers = @buffers
  for operand in 0..n {
    if @buffers[operand] is :separate(_) { continue }

    if @walk.starts[operand] < before.size {
      buffers[operand] = :separate(before)
    } else if @walk.starts[operand] >= before.size + window_size {
      buffers[operand] = :separate(after)
      starts[operand] -= before.size + window_size
    } else {
      starts[operand] -= before.size
    }
  }

  Moved { starts, buffers }
}

// Some passes of the outermost loop. Addresses in the window count from the first one's slice.
fn Sweep.part_in_slice(self, moved: Moved<n>, first: Size, passes: Size) -> Walk<n, room> {
  claim @has_part(moved, result, first, passes) and first < @walk.lengths[0]

  var part = @walk.part(0, first, passes)
  for operand in 0..n {
    skipped = if moved.buffers[operand] is :same_as_output { 0 } else { first }
    part.starts[operand] = moved.starts[operand] + skipped * @walk.strides[operand][0]
  }

  part
}

// Some passes of loop 1. An address in the window counts from the stripe's slice of its own row.
fn Sweep.stripe(self, moved: Moved<n>, first: Size, passes: Size) -> Walk<n, room> {
  claim @has_stripe(moved, result, first, passes)

  var stripe = @walk.part(1, first, passes)
  for operand in 0..n {
    stripe.starts[operand] = moved.starts[operand]
    if moved.buffers[operand] is :same_as_output {
      stripe.strides[operand][0] = 0
    } else {
      stripe.starts[operand] += first * @walk.strides[operand][1]
    }
  }

  stripe
}
