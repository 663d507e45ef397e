// Asks for a tile's memory before the inner loops need it. A loop that goes through memory in order
// waits for one page at a time. Asking for several pages side by side is about twice as fast.

import ./blocks { Block, Shape }
import ./layout { Span }
import ./tiles { Tile, cache_line, usual_capacity }
import ./view { Buffer }
import ./walk { Walk }

const page = 4096

// Elements that are no further apart than this are fetched along with what's between them.
const near = 2 * cache_line

// Lowers `most`, the number of elements in a tile, until what an operand brings into the cache with
// them fits there. That may be much more than the elements, as with one field of some records.
pub fn most_that_fit<n, room>(walk: Walk<n, room>, operand: Size, most: Size) -> Size {
  require operand < n

  if walk.depth == 0 { return most }

  last = walk.depth - 1
  column = walk.strides[operand][last].abs()
  if column > near {
    is_transposed = walk.strides[operand][..last].any(stride => 0 < stride.abs() < cache_line)
    return if is_transposed { most } else { min(most, usual_capacity / cache_line) }
  }

  row = if last > 0 { walk.strides[operand][last - 1].abs() } else { 0 }
  if 0 < row <= near {
    return min(most, min(most, walk.lengths[last]) * (usual_capacity / row))
  }

  min(most, usual_capacity / max(1, column))
}

// Whether an operand touches no more than eight bytes at a position. That's true of any element,
// and also of a reduction's terms if they're as close as a pair of bytes. A reduction that reaches
// further is left to size and fetch its tiles of terms for itself.
pub fn is_narrow(reach: Span) -> Bool { reach.high - reach.low < 8 }

// Whether to fetch a call's only tile, which could have held `most` elements. The processor can't
// foresee the jumps between planes. But work in place tends to follow a call that wrote that place.
pub inline fn pays_for_lone_tile<n>(tile: Tile<n>, buffers: [Buffer; n], most: Size) -> Bool {
  require n > 0

  tile.shape.planes > 1 and tile.shape.count() >= most / 4 and not (n - 1).any_below(i => {
    buffers[i + 1] is :same_as_output and tile.blocks[i + 1] == tile.blocks[0]
  })
}

// Only a weighted sum has more operands than this. It reads several side by side as it is, and
// those of a stencil are much the same bytes. Fetching them first makes it slower.
pub const most_operands_to_fetch = 3

// Fetches the operands from `first` on. Those that begin on one line, as fields of a record do, are
// only fetched once.
pub fn fetch_operands<n>(
  tile: Tile<n>,
  out: [u8],
  buffers: [Buffer; n],
  reaches: [Span; n],
  first: Size,
) {
  claim never allocates

  if n > most_operands_to_fetch { return }

  for operand in first..n {
    block = tile.blocks[operand]
    is_fetched = (operand - first).any_below(i => {
      buffers[operand] is :same_as_output
        and buffers[first + i] is :same_as_output
        and (block.start - tile.blocks[first + i].start).abs() < cache_line
    })

    if is_narrow(reaches[operand]) and not is_fetched {
      fetch(buffers[operand].bytes(out), tile.shape, block)
    }
  }
}

data Axis { length: Size, stride: Int }

pub fn fetch(bytes: [u8], shape: Shape, block: Block) {
  var start = block.start
  var axes = [
    Axis { length: shape.columns, stride: block.column },
    Axis { length: shape.rows, stride: block.row },
    Axis { length: shape.planes, stride: block.plane },
  ]

  // A stretched operand has most likely been fetched for an earlier tile.
  if block.row == 0 and shape.rows > 1 { return }

  for edit axis in axes {
    start += min(0, (axis.length - 1) * axis.stride)
    axis = if axis.stride == 0 {
      Axis { length: 1, stride: 0 }
    } else {
      Axis { ..axis, stride: axis.stride.abs() }
    }
  }

  for i in [0, 1, 0] {
    if axes[i].stride > axes[i + 1].stride { axes.swap(i, i + 1) }
  }

  // The axes that leave no wide gaps make one run of bytes.
  var width = 1
  for edit axis in axes {
    if axis.stride > width + near { break }
    width += (axis.length - 1) * axis.stride
    axis.length = 1
  }

  // The processor can wait for many short runs at once by itself.
  if width < cache_line { return }

  for outer in 0..axes[2].length {
    for inner in 0..axes[1].length {
      fetch_run(bytes, start + outer * axes[2].stride + inner * axes[1].stride, width)
    }
  }
}

inline fn fetch_run(bytes: [u8], start: Int, width: Size) {
  // The run may begin partway along a line, and then it ends in one more.
  end = start + width + cache_line
  if width < page {
    for at in start..end by cache_line { bytes.prefetch(at) }
    return
  }

  for first in start..start + page by cache_line {
    for at in first..end by page { bytes.prefetch(at) }
  }
}
