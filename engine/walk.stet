// A nest of loops that goes through several layouts in step. Each layout is an operand, and the
// first, which is usually the output, sets the shape.

import ./layout { Layout }

// How far apart two places in one buffer are.
pub type Distance = Int where -(1 << 56) <= it <= 1 << 56

// A walk keeps its loops in arrays, so that a small call needn't allocate. Nearly every call has
// room with `few_loops`. All have with `any_loops`, since a loop has at least two passes and a view
// has fewer than 2^63 elements.
pub const few_loops = 4
pub const any_loops = 64

// There are `depth` loops, and the outermost is first. The strides are by operand, and then by
// loop.
pub data Walk<n, room> {
  starts: [Int; n] = [0; n],
  depth: Size = 0,
  lengths: [Size; room] = [0; room],
  strides: [[Distance; room]; n] = [[0; room]; n],
} where depth <= room

// The rule of broadcasting. Shapes are lined up at their last axes, an axis of length one matches
// any length, and a missing axis has length one.
pub inline fn can_stretch(layout: Layout, to: Layout) -> Bool {
  extra = layout.lengths.size - to.lengths.size
  for i, length in layout.lengths {
    if length != 1 and (i < extra or length != to.lengths[i - extra]) { return false }
  }

  true
}

// Goes through the positions of the first layout in row-major order, with the others stretched to
// its shape. They have to have been checked against their buffers, and can't be empty.
pub inline fn Walk.of(layouts: [Layout; n]) -> Walk<n, room> {
  require n > 0

  var walk = Walk<n, room> {}
  for operand in 0..n { walk.starts[operand] = layouts[operand].start }
  for i, length in layouts[0].lengths {
    if length == 1 { continue }

    from_end = layouts[0].lengths.size - i
    walk.lengths[walk.depth] = length
    for operand in 0..n {
      walk.strides[operand][walk.depth] = stretched_stride(layouts[operand], from_end)
    }

    walk.depth += 1
  }

  walk
}

inline fn stretched_stride(layout: Layout, from_end: Size) -> Int {
  require from_end > 0

  axis = layout.lengths.size - from_end
  if axis < 0 or layout.lengths[axis] == 1 { 0 } else { layout.strides[axis] }
}

// Puts the positions in the order that suits the first operand's memory: its strides become
// positive, and the shortest is innermost.
pub inline fn Walk.sort_by_address(edit self) {
  require n > 0

  for i in 0..@depth {
    if @strides[0][i] < 0 { @turn_around(i) }
    for k in reverse 0..i {
      if @strides[0][k] >= @strides[0][k + 1] { break }
      @swap_loops(k, k + 1)
    }
  }
}

fn Walk.turn_around(edit self, i: Size) {
  for operand in 0..n {
    @starts[operand] += (@lengths[i] - 1) * @strides[operand][i]
    @strides[operand][i] = -@strides[operand][i]
  }
}

// Moves a loop inward, and keeps the others in their order.
pub fn Walk.move_inward(edit self, from: Size, to: Size) {
  for depth in from..to { @swap_loops(depth, depth + 1) }
}

fn Walk.swap_loops(edit self, a: Size, b: Size) {
  @lengths.swap(a, b)
  for operand in 0..n { @strides[operand].swap(a, b) }
}

// The number of positions.
pub inline fn Walk.count(self) -> Int {
  var count = 1
  for depth in 0..@depth { count *= @lengths[depth] }
  count
}

// The walk with up to `passes` passes of one loop, starting at pass `first`.
pub fn Walk.part(self, depth: Size, first: Size, passes: Size) -> Walk<n, room> {
  require depth < @depth, first < @lengths[depth]

  var part = copy self
  part.lengths[depth] = min(passes, @lengths[depth] - first)
  for operand in 0..n { part.starts[operand] += first * @strides[operand][depth] }
  part
}

// Makes one loop of any two that run together in every operand. The order of visits is unchanged.
pub inline fn Walk.merge(edit self) {
  for i in reverse 1..@depth {
    if not @runs_into(i - 1, i) { continue }

    // With strides of zero, two lengths can make more than any buffer's size.
    @lengths[i] = Size.of(@lengths[i - 1] * @lengths[i]) else continue
    for k in i..@depth {
      @lengths[k - 1] = @lengths[k]
      for operand in 0..n { @strides[operand][k - 1] = @strides[operand][k] }
    }

    @depth -= 1
  }
}

inline fn Walk.runs_into(self, outer: Size, inner: Size) -> Bool {
  for operand in 0..n {
    if @strides[operand][outer] != @lengths[inner] * @strides[operand][inner] { return false }
  }

  true
}

// What one operand sees of the walk, with an axis for each loop.
pub inline fn Walk.layout(self, operand: Size) -> Layout {
  require operand < n

  Layout {
    start: @starts[operand],
    lengths: @lengths[..@depth],
    strides: @strides[operand][..@depth],
  }
}
