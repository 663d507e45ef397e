// Cuts a walk into tiles that fit in the processor's fastest cache. A tile spans the three
// innermost loops.

part laws/cutting

import ./blocks { Block, Shape, Source }
import ./layout { count_of, distance }
import ./order { precedes }
import ./positions { position_by_axes }
import ./view { Buffer }
import ./walk { Walk }

// The most bytes of one operand in a tile, though a tile always has an element. It's a parameter so
// that tests can cut small arrays into many.
pub type Capacity = Int where 1 <= it <= usual_capacity

pub const usual_capacity = 32 * 1024

// The most elements of `size` bytes in a tile. A size is a power of two.
pub inline fn most_in(capacity: Capacity, size: Size) -> Size {
  max(1, capacity >> size.trailing_zeros())
}

pub const cache_line = 64

// A block of each operand.
pub data Tile<n> { shape: Shape, blocks: [Block; n] }

pub inline fn Tile.source(self, operand: Size, buffers: [Buffer; n]) -> Source {
  require operand < n

  Source { buffer: buffers[operand], block: @blocks[operand] }
}

// The walk's three innermost loops, in the first pass of any others.
pub inline fn Tile.of<n, room>(walk: Walk<n, room>) -> Tile<n> {
  claim result.moves_as(walk) and every k in 0..n { result.blocks[k].start == walk.starts[k] }
  claim result.shape.columns == inner_length(walk, 1) and result.shape.rows == inner_length(walk, 2)
  claim result.shape.planes == inner_length(walk, 3)

  var tile = Tile { shape: Shape { columns: 1 }, blocks: [Block { column: 0 }; n] }
  for operand in 0..n { tile.blocks[operand].start = walk.starts[operand] }
  if walk.depth < 1 { return tile }

  tile.shape.columns = walk.lengths[walk.depth - 1]
  for operand in 0..n {
    tile.blocks[operand].column = walk.strides[operand][walk.depth - 1]
  }

  if walk.depth < 2 { return tile }

  tile.shape.rows = walk.lengths[walk.depth - 2]
  for operand in 0..n {
    tile.blocks[operand].row = walk.strides[operand][walk.depth - 2]
  }

  if walk.depth < 3 { return tile }

  tile.shape.planes = walk.lengths[walk.depth - 3]
  for operand in 0..n {
    tile.blocks[operand].plane = walk.strides[operand][walk.depth - 3]
  }

  tile
}

// Each tile takes up to `steps[i]` passes of loop i.
pub type Tiling<n, room> { pub readonly walk: Walk<n, room>, steps: [Size; room] }

// Whether the tiles are sound, and none has more than `most` elements.
pub spec fn Tiling.is_within(self, most: Int) -> Bool {
  @is_sound() and @step(@walk.depth - 1) * @step(@walk.depth - 2) * @step(@walk.depth - 3) <= most
}

// Tiles of up to `most` elements that, one after another, visit the positions in just the order
// that the walk does.
pub fn Tiling.in_order(walk: Walk<n, room>, most: Size) -> Tiling<n, room> {
  claim result.walk == walk
  claim if most > 0 and count_of(walk.shape()) > 0 {
    result.is_within(most) and result.keeps_order()
  }

  claim never allocates

  cut(walk, most, most)
}

// Tiles of up to `most` elements that visit the positions in whichever order is quickest.
pub fn Tiling.in_any_order(take walk: Walk<n, room>, most: Size) -> Tiling<n, room> {
  claim result.walk.is_like(walk)
  claim if most > 0 and count_of(walk.shape()) > 0 { result.is_within(most) }
  claim never allocates

  var turned = take walk
  if Crossing.of(turned, most) is some(Crossing { depth, rows }) {
    columns = most / min(turned.lengths[depth], rows)
    turned.move_inward(depth, turned.depth - 2)
    return cut(turned, columns, most)
  }

  lengthen_planes(edit turned, most)
  cut(turned, most, most)
}

// Tiles of up to `most` elements, whose rows are all the passes of the outermost loop.
pub fn Tiling.across(take walk: Walk<n, room>, most: Size) -> Tiling<n, room> {
  require walk.depth >= 2, 0 < walk.lengths[0] <= most
  claim result.walk.is_like(walk)
  claim if count_of(walk.shape()) > 0 { result.is_within(most) }
  claim never allocates

  columns = most / walk.lengths[0]
  var turned = take walk
  turned.move_inward(0, turned.depth - 2)
  lengthen_planes(edit turned, most)
  cut(turned, columns, most)
}

// If the inner loops are short, as in a long list of small arrays, a longer one fills a tile.
fn lengthen_planes<n, room>(edit walk: Walk<n, room>, most: Size) {
  claim walk.is_like(old walk)

  if walk.depth <= 3 or Tile.of(walk).shape.count() >= most / 16 { return }

  outer = walk.lengths[..walk.depth - 2]
  walk.move_inward(outer.find_max_by(length => length) else panic("it has loops"), walk.depth - 3)
}

// If an operand jumps between cache lines in the innermost loop, as a transposed one does, this is
// an outer loop in which it doesn't. A tile's rows are up to `rows` passes of it.
pub data Crossing { depth: Size, rows: Size }

pub fn Crossing.of<n, room>(walk: Walk<n, room>, most: Size) -> Crossing? {
  if walk.depth < 2 { return none }

  last = walk.depth - 1
  for operand in 0..n {
    if walk.strides[operand][last].abs() < cache_line { continue }

    for depth in reverse 0..last {
      stride = walk.strides[operand][depth].abs()
      if 0 < stride < cache_line {
        // These are enough to use whole cache lines. Many more would shorten the others' rows.
        return Crossing { depth, rows: min((4 * cache_line).ceil_div(stride), most.isqrt()) }
      }
    }
  }

  none
}

fn cut<n, room>(walk: Walk<n, room>, most_columns: Size, most: Size) -> Tiling<n, room> {
  spec can_cut = 0 < most_columns <= most and count_of(walk.shape()) > 0
  claim result.walk == walk
  claim if can_cut { result.is_within(most) }
  claim if can_cut and most_columns == most { result.keeps_order() }

  var steps = [Size(1); room], count = 1
  for depth in reverse max(0, walk.depth - 3)..walk.depth {
    spec so_far = Tiling { walk, steps }

    invariant every d in 0..depth { steps[d] == 1 }
    invariant if can_cut {
      so_far.is_sound()
        and 1 <= count <= most
        and count
          == so_far.step(walk.depth - 1) * so_far.step(walk.depth - 2) * so_far.step(walk.depth - 3)
    }

    // Once a loop has been cut, over half of the room is gone.
    invariant if can_cut and most_columns == most {
      so_far.keeps_order() and (so_far.takes_all_from(depth) or 2 * count > most)
    }

    limit = if depth == walk.depth - 1 { most_columns } else { most / count }
    steps[depth] = min(walk.lengths[depth], limit)
    count *= steps[depth]
  }

  Tiling { walk, steps }
}

// The number of tiles.
pub fn Tiling.count(self) -> Int {
  claim if @is_sound() { result == @pieces_outside(@walk.depth) }

  var count = 1
  for depth in 0..@walk.depth { count *= @walk.lengths[depth].ceil_div(@steps[depth]) }
  count
}

// The tiles are numbered in row-major order, and can be asked for in any.
pub fn Tiling.tile(self, number: Int) -> Tile<n> {
  claim if @is_sound() and number >= 0 { @has_placed(number, result, 0) }
  claim never allocates

  var tile = Tile.of(@walk), rest = number
  for depth in reverse 0..@walk.depth {
    invariant if @is_sound() and number >= 0 {
      rest == @outer_piece(number, depth) and @has_placed(number, tile, depth)
    }

    (length, step) = (@walk.lengths[depth], @steps[depth])
    if step == length { continue }

    count = length.ceil_div(step)
    first = rest % count * step
    rest /= count

    for operand in 0..n {
      tile.blocks[operand].start += first * @walk.strides[operand][depth]
    }

    match @walk.depth - depth {
      1 => tile.shape.columns = min(step, length - first)
      2 => tile.shape.rows = min(step, length - first)
      3 => tile.shape.planes = min(step, length - first)
      else => {}
    }
  }

  tile
}
