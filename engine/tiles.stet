// Cuts a walk into tiles that fit in the processor's fastest cache. A tile spans the innermost loop
// and one other, and all of its inputs are read before any of its outputs is written.

import ./blocks { Axis, Block }
import ./walk { Walk }

// The most elements in a tile. It's a parameter so that tests can cut small arrays into many.
pub type Capacity = Int where 1 <= it <= 1 << 16

// Three tiles of eight-byte elements then take 24 KB.
pub const usual_capacity: Capacity = 1024

const cache_line = 64

pub data Loop<n> { length: Size, strides: [Int; n] }

pub data Tile<n> { starts: [Int; n], down: Loop<n>, across: Loop<n> }

pub fn Tile.count(self) -> Size { @down.length * @across.length }

// One operand's part of the tile, whose elements have `size` bytes.
pub fn Tile.block(self, operand: Size, size: Size) -> Block {
  require operand < n

  Block {
    start: @starts[operand],
    size,
    down: Axis { length: @down.length, stride: @down.strides[operand] },
    across: Axis { length: @across.length, stride: @across.strides[operand] },
  }
}

// A tile of just the element that's at `index` in row-major order.
pub fn Tile.item(self, index: Size) -> Tile<n> {
  (row, column) = (index / @across.length, index % @across.length)
  var starts = @starts
  for operand in 0..n {
    starts[operand] += row * @down.strides[operand] + column * @across.strides[operand]
  }

  Tile { starts, down: Loop { ..@down, length: 1 }, across: Loop { ..@across, length: 1 } }
}

// Each tile takes up to `rows` passes of the loop at `down`, and `columns` of the innermost.
pub type Tiling<n, room> { walk: Walk<n, room>, down: Size, rows: Size, columns: Size }

// Tiles that, one after another, visit the positions in just the order that the walk does.
pub fn Tiling.in_order(take walk: Walk<n, room>, capacity: Capacity) -> Tiling<n, room> {
  padded = with_two_loops(walk)
  down = padded.depth - 2
  cut(padded, down, capacity, capacity)
}

// Tiles that visit the positions in whichever order is quickest.
pub fn Tiling.in_any_order(take walk: Walk<n, room>, capacity: Capacity) -> Tiling<n, room> {
  padded = with_two_loops(walk)
  if crossing_loop(padded) is some((down, stride)) {
    // These are enough rows to use whole cache lines of a transposed input. Any more would shorten
    // the other operands' rows, which makes a large call about a third slower.
    rows = min(min(padded.lengths[down], cache_line.ceil_div(stride)), capacity.isqrt())
    return cut(padded, down, capacity / rows, capacity)
  }

  // If the two inner loops are short, as in a long list of small matrices, a longer one fills a
  // tile.
  last = padded.depth - 1
  is_small = padded.lengths[last - 1] * padded.lengths[last] < capacity / 16
  longest = padded.lengths[..last].find_max_by(length => length) else panic("there are two loops")
  cut(padded, if is_small { longest } else { last - 1 }, capacity, capacity)
}

fn with_two_loops<n, room>(take walk: Walk<n, room>) -> Walk<n, room> {
  var padded = take walk
  while padded.depth < 2 {
    padded.lengths[padded.depth] = 1
    for operand in 0..n { padded.strides[operand][padded.depth] = 0 }
    padded.swap_loops(0, padded.depth)
    padded.depth += 1
  }

  padded
}

// If an operand jumps between cache lines in the innermost loop, this finds an outer loop in which
// it doesn't. It gives that loop's depth, and the size of the operand's stride there.
fn crossing_loop<n, room>(walk: Walk<n, room>) -> (Int, Int)? {
  last = walk.depth - 1
  for operand in 0..n {
    if walk.strides[operand][last].abs() < cache_line { continue }

    for depth in reverse 0..last {
      stride = walk.strides[operand][depth].abs()
      if 0 < stride < cache_line { return (depth, stride) }
    }
  }

  none
}

fn cut<n, room>(
  take walk: Walk<n, room>,
  down: Size,
  max_columns: Size,
  capacity: Capacity,
) -> Tiling<n, room> {
  columns = min(walk.lengths[walk.depth - 1], max_columns)
  rows = min(walk.lengths[down], capacity / columns)
  Tiling { walk, down, rows, columns }
}

// How many passes of a loop one tile takes.
fn Tiling.step(self, depth: Int) -> Size {
  if depth == @walk.depth - 1 { @columns } else if depth == @down { @rows } else { 1 }
}

fn Tiling.loop_at(self, depth: Size) -> Loop<n> {
  var nested = Loop { length: @walk.lengths[depth], strides: [0; n] }
  for operand in 0..n { nested.strides[operand] = @walk.strides[operand][depth] }
  nested
}

// The number of tiles.
pub fn Tiling.count(self) -> Int {
  var count = 1
  for depth in 0..@walk.depth { count *= @walk.lengths[depth].ceil_div(@step(depth)) }
  count
}

// The tiles are numbered in row-major order, and can be asked for in any.
pub fn Tiling.tile(self, number: Int) -> Tile<n> {
  last = @walk.depth - 1
  var tile = Tile { starts: @walk.starts, down: @loop_at(@down), across: @loop_at(last) }
  var rest = number
  for depth in reverse 0..@walk.depth {
    nested = @loop_at(depth)
    step = @step(depth)
    steps = nested.length.ceil_div(step)
    first = rest % steps * step
    rest /= steps

    for operand in 0..n { tile.starts[operand] += first * nested.strides[operand] }
    if depth == last { tile.across.length = min(step, nested.length - first) }
    if depth == @down { tile.down.length = min(step, nested.length - first) }
  }

  tile
}
