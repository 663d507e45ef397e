// A nest of loops that goes through several layouts in step. Each layout is an operand, and the
// first, which is usually the output, sets the shape.

part laws/reordering, laws/stretching

import ./layout {
  Layout, count_of, distance, distance_is_bounded, greatest_distance, is_position, least_distance,
  reaches_are_bounded,
}
import ./positions { Position, count_around, distance_around, ends_are_within, position_by_axes }

// How far apart two places in one buffer are.
pub type Distance = Int where -(1 << 56) <= it <= 1 << 56

// A walk keeps its loops in arrays, so that a small call needn't allocate. Nearly every call has
// room with `few_loops`. All have with `any_loops`, since a loop has at least two passes and a view
// has fewer than 2^63 elements.
pub const few_loops = 4
pub const any_loops = 64

// There are `depth` loops, and the outermost is first. The strides are by operand, and then by
// loop.
pub data Walk<n, room> {
  starts: [Int; n] = [0; n],
  depth: Size = 0,
  lengths: [Size; room] = [0; room],
  strides: [[Distance; room]; n] = [[0; room]; n],
} where depth <= room

pub spec fn Walk.shape(self) -> [Size] { @lengths[..@depth] }

pub spec fn Walk.steps(self, operand: Int) -> [Int] {
  if 0 <= operand < n { @strides[operand][..@depth] } else { [] }
}

pub spec fn Walk.has(self, position: [Int]) -> Bool { is_position(@shape(), position) }

pub spec fn Walk.address(self, operand: Int, position: [Int]) -> Int {
  if 0 <= operand < n { @starts[operand] + distance(@steps(operand), position) } else { 0 }
}

// Whether the walk has a position at which every operand is just where it is at one of `other`'s.
pub spec fn Walk.repeats(self, other: Walk<n, room>, position: [Int]) -> Bool {
  any own: Position {
    @has(own.indexes) and every k in 0..n { @address(k, own.indexes) == other.address(k, position) }
  }
}

pub spec fn Walk.covers(self, other: Walk<n, room>) -> Bool {
  every at: Position {
    if other.has(at.indexes) { @repeats(other, at.indexes) }
  }
}

// Whether the walks bring the same addresses together, and have as many positions.
pub spec fn Walk.is_like(self, other: Walk<n, room>) -> Bool {
  opaque
  @covers(other) and other.covers(self) and count_of(@shape()) == count_of(other.shape())
}

// Whether at its position `own`, every operand is where its layout is at the first layout's `at`.
pub spec fn Walk.agrees(self, own: [Int], layouts: [Layout; n], at: [Int]) -> Bool {
  every k in 0..n { @address(k, own) == layouts[k].stretched_address(at) }
}

pub spec fn Walk.reaches(self, layouts: [Layout; n], at: [Int]) -> Bool {
  any own: Position { @has(own.indexes) and @agrees(own.indexes, layouts, at) }
}

pub spec fn Walk.keeps_to(self, layouts: [Layout; n], own: [Int]) -> Bool {
  n > 0 and any at: Position {
    is_position(layouts[0].lengths, at.indexes) and @agrees(own, layouts, at.indexes)
  }
}

// Whether the walk comes to each of the caller's positions and to no other, and has as many.
pub spec fn Walk.follows(self, layouts: [Layout; n]) -> Bool {
  opaque
  n > 0
    and count_of(@shape()) == count_of(layouts[0].lengths)
    and (every at: Position {
      if is_position(layouts[0].lengths, at.indexes) { @reaches(layouts, at.indexes) }
    })
    and every own: Position {
      if @has(own.indexes) { @keeps_to(layouts, own.indexes) }
    }
}

pub spec fn Walk.is_bounded(self) -> Bool {
  every k in 0..n { @layout(k).is_bounded() }
}

// Whether some layouts have passed the examination that `Walk.of` needs, and a walk has room.
pub spec fn can_walk(layouts: [Layout], room: Int) -> Bool {
  layouts.size > 0
    and count_of(layouts[0].lengths) <= Int.max_value()
    and (layouts[0].lengths.size <= room or room >= any_loops)
    and every layout in layouts { layout.is_bounded() and stretches(layout, layouts[0]) }
}

pub spec fn stretches(layout: Layout, to: Layout) -> Bool {
  every axis, length in layout.lengths {
    wide = axis - layout.lengths.size + to.lengths.size
    length == 1 or (wide >= 0 and length == to.lengths[wide])
  }
}

// The rule of broadcasting. Shapes are lined up at their last axes, an axis of length one matches
// any length, and a missing axis has length one.
pub inline fn can_stretch(layout: Layout, to: Layout) -> Bool {
  claim result == stretches(layout, to)
  claim never panics

  extra = layout.lengths.size - to.lengths.size
  for i, length in layout.lengths {
    if length != 1 and (i < extra or length != to.lengths[i - extra]) { return false }
  }

  true
}

// Goes through the positions of the first layout in row-major order, with the others stretched to
// its shape. They have to have been checked against their buffers, and can't be empty.
pub inline fn Walk.of(layouts: [Layout; n]) -> Walk<n, room> {
  require n > 0
  proved require can_walk(layouts, room)
  claim result.follows(layouts)
  claim never panics

  proof loops_have_room(layouts[0].lengths, room)
  var walk = Walk<n, room> {}
  for operand in 0..n { walk.starts[operand] = layouts[operand].start }
  for i, length in layouts[0].lengths {
    invariant walk.is_made_up_to(layouts, i)

    if length == 1 { continue }

    from_end = layouts[0].lengths.size - i
    walk.lengths[walk.depth] = length
    for operand in 0..n {
      walk.strides[operand][walk.depth] = stretched_stride(layouts[operand], from_end)
    }

    walk.depth += 1
  }

  proof made_walk_follows(walk, layouts)
  walk
}

inline fn stretched_stride(layout: Layout, from_end: Size) -> Int {
  require from_end > 0
  proved require layout.is_bounded()
  claim result.abs() <= 1 << 56

  axis = layout.lengths.size - from_end
  if axis < 0 or layout.lengths[axis] == 1 { 0 } else { layout.strides[axis] }
}

// Puts the positions in the order that suits the first operand's memory: its strides become
// positive, and the shortest is innermost.
pub inline fn Walk.sort_by_address(edit self) {
  require n > 0
  proved require @is_bounded()
  claim @is_like(old self) and @depth == old @depth
  claim never panics

  for i in 0..@depth {
    invariant @is_like(old self) and @depth == old @depth  // Each pass keeps the addresses.

    spec unturned = self
    if @strides[0][i] < 0 {
      proof likeness_is_bounded(old self, self)
      @turn_around(i)
      proof likeness_carries(old self, unturned, self)
    }

    for k in reverse 0..i {
      invariant @is_like(old self) and @depth == old @depth  // Each swap keeps the addresses.

      if @strides[0][k] >= @strides[0][k + 1] { break }

      spec unswapped = self
      @swap_with_next(k)
      proof likeness_carries(old self, unswapped, self)  // As for the turn above.
    }
  }
}

fn Walk.turn_around(edit self, i: Size) {
  require i < @depth
  proved require @is_bounded()
  claim @is_like(old self) and @depth == old @depth
  claim never panics

  prove every k in 0..n {
    @starts[k].abs() <= 1 << 56 and ((@lengths[i] - 1) * @strides[k][i]).abs() <= 1 << 56
  } by {
    reaches_are_bounded(@shape(), @steps(k))
  }

  for operand in 0..n {
    @starts[operand] += (@lengths[i] - 1) * @strides[operand][i]
    @strides[operand][i] = -@strides[operand][i]
  }

  proof turning_keeps(old self, self, i)
}

// Moves a loop inward, and keeps the others in their order.
pub fn Walk.move_inward(edit self, from: Size, to: Size) {
  require to < @depth
  claim @is_like(old self) and @depth == old @depth

  for depth in from..to {
    invariant @is_like(old self) and @depth == old @depth  // Each swap keeps the addresses.

    spec unswapped = self
    @swap_with_next(depth)
    proof likeness_carries(old self, unswapped, self)
  }
}

fn Walk.swap_with_next(edit self, i: Size) {
  require i + 1 < @depth
  claim @is_like(old self) and @depth == old @depth

  @lengths.swap(i, i + 1)
  for operand in 0..n { @strides[operand].swap(i, i + 1) }
  proof swapping_keeps(old self, self, i)
}

// The number of positions.
pub inline fn Walk.count(self) -> Int {
  claim result == count_of(@shape())

  var count = 1
  for depth in 0..@depth {
    invariant count * count_of(@shape()[depth..]) == count_of(@shape())

    count *= @lengths[depth]
  }

  count
}

// The walk with up to `passes` passes of one loop, starting at pass `first`.
pub fn Walk.part(self, depth: Size, first: Size, passes: Size) -> Walk<n, room> {
  require depth < @depth, first < @lengths[depth]
  claim result.depth == @depth and result.strides == @strides
  claim result.shape() == @shape().with_item_at(depth, min(passes, @lengths[depth] - first))
  claim every k in 0..n { result.starts[k] == @starts[k] + first * @strides[k][depth] }
  claim if depth == 0 and passes > 0 and @is_bounded() { result.is_bounded() }

  var part = copy self
  part.keep_passes(depth, first, passes)
  part
}

pub inline fn Walk.keep_passes(edit self, depth: Size, first: Size, passes: Size) {
  require depth < @depth, first < @lengths[depth]

  @lengths[depth] = min(passes, @lengths[depth] - first)
  for operand in 0..n { @starts[operand] += first * @strides[operand][depth] }
}

// Keeps one pass of the outermost loop, and leaves that loop out.
pub fn Walk.keep_pass(edit self, pass: Size) {
  require @depth > 1, pass < @lengths[0]
  claim (old self).covers(self)

  for operand in 0..n { @starts[operand] += pass * @strides[operand][0] }
  @replace_pair(0, @lengths[1])
  proof pass_is_covered(old self, self, pass)
}

pub type Half = earlier | later

// Keeps the earlier or the later passes of the outermost loop, which has to have several. If that
// leaves just one pass, the loop is left out.
pub fn Walk.keep_half(edit self, half: Half) {
  require @depth > 0, @lengths[0] > 1
  claim if (old self).is_bounded() { @is_bounded() }

  middle = @lengths[0] / 2
  if half is :earlier {
    @lengths[0] = middle
  } else {
    @lengths[0] -= middle
    for operand in 0..n { @starts[operand] += middle * @strides[operand][0] }
  }

  if @lengths[0] > 1 { return }

  if @depth == 1 { @depth = 0 } else { @replace_pair(0, @lengths[1]) }
}

// Makes one loop of any two that run together in every operand. The order of visits is unchanged.
pub inline fn Walk.merge(edit self) {
  claim @is_like(old self)
  claim never panics

  for i in reverse 1..@depth {
    invariant @is_like(old self) and (i <= @depth or i <= 1)  // Each merge keeps the addresses.

    if not @runs_into(i - 1, i) { continue }

    // With strides of zero, two lengths can make more than any buffer's size.
    count = @lengths[i - 1].checked_mul(@lengths[i]) else continue
    length = Size.of(count) else continue
    spec unmerged = self
    @replace_pair(i - 1, length)
    proof merging_keeps(unmerged, self, i - 1)
    proof likeness_carries(old self, unmerged, self)
  }
}

// Puts one loop in place of loops `i` and `i + 1`, with the inner one's strides.
inline fn Walk.replace_pair(edit self, i: Size, length: Size) {
  require i + 1 < @depth
  claim @depth == old @depth - 1 and @starts == old @starts and @lengths[i] == length
  claim agree_around(old self, self, i, i + 2)
  claim every k in 0..n { @strides[k][i] == (old @strides)[k][i + 1] }

  @lengths[i + 1] = length
  for d in i + 1..@depth {
    invariant every e in 0..room {
      from = if i <= e < d - 1 { e + 1 } else { e }
      @lengths[e] == (if from == i + 1 { length } else { (old @lengths)[from] })
        and every k in 0..n { @strides[k][e] == (old @strides)[k][from] }
    }

    @lengths[d - 1] = @lengths[d]
    for operand in 0..n { @strides[operand][d - 1] = @strides[operand][d] }
  }

  @depth -= 1
}

inline fn Walk.runs_into(self, outer: Size, inner: Size) -> Bool {
  for operand in 0..n {
    run = @lengths[inner].checked_mul(@strides[operand][inner])
    if run != @strides[operand][outer] { return false }
  }

  true
}

pub fn Walk.could_be_in_buffers(self) -> Bool {
  claim if result { @is_bounded() }

  for operand in 0..n {
    layout = @layout(operand)
    if layout.is_empty() or not layout.is_inside(1, 1 << 56) { return false }
  }

  true
}

// What one operand sees of the walk, with an axis for each loop.
pub inline fn Walk.layout(self, operand: Size) -> Layout {
  require operand < n

  Layout {
    start: @starts[operand],
    lengths: @lengths[..@depth],
    strides: @strides[operand][..@depth],
  }
}
