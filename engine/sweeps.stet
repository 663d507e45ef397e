// Goes over every tile of a walk, in any order. A large walk is cut into parts along its outermost
// loop, and the parts are shared among the cores.

import parallel
import ./layout { Span }
import ./scratch { Scratch }
import ./tiles { Tile, Tiling }
import ./view { Buffer }
import ./walk { Walk }

// A part takes some tens of microseconds, which is long enough to be worth handing out.
const tiles_in_a_part = 8

// How many passes of the outermost loop a part takes, where a tile has up to `most` elements.
fn passes_in_a_part<n, room>(walk: Walk<n, room>, most: Size) -> Size {
  require walk.depth > 0

  passes = (tiles_in_a_part * most).ceil_div(walk.count() / walk.lengths[0])
  passes.round_up(tiles.outer_grain(walk, most))
}

// Whether `fits` is true of every tile. The buffers bring their own bytes.
pub fn all_fit<n, room>(
  edit scratch: Scratch,
  walk: Walk<n, room>,
  buffers: [Buffer; n],
  most: Size,
  fits: pure fn(edit Scratch, Tile<n>, [Buffer; n]) -> Bool,
) -> Bool {
  if walk.count() <= tiles_in_a_part * most {
    return part_fits(edit scratch, walk, buffers, most, fits)
  }

  passes = passes_in_a_part(walk, most)
  var verdicts = List.filled(walk.lengths[0].ceil_div(passes), false)
  parallel.each_index(verdicts.size, number => {
    var own = Scratch {}
    verdicts[number] =
      part_fits(edit own, walk.part(0, number * passes, passes), buffers, most, fits)
  })

  not verdicts.has(false)
}

fn part_fits<n, room>(
  edit scratch: Scratch,
  walk: Walk<n, room>,
  buffers: [Buffer; n],
  most: Size,
  fits: pure fn(edit Scratch, Tile<n>, [Buffer; n]) -> Bool,
) -> Bool {
  tiling = Tiling.in_any_order(walk, most)
  tiling.count().all_below(number => fits(edit scratch, tiling.tile(number), buffers))
}

// Passes every tile to `write`. The walk is sorted by the output's addresses, and `reaches` has the
// first and the last byte that each operand touches at a position, counted from its address there.
pub fn write_all<n, room>(
  edit scratch: Scratch,
  edit buffer: [u8],
  walk: Walk<n, room>,
  buffers: [Buffer; n],
  reaches: [Span; n],
  most: Size,
  write: pure fn(edit Scratch, edit [u8], Tile<n>, [Buffer; n]),
) {
  if walk.count() > tiles_in_a_part * most and window_of(walk, buffers, reaches) is some(window) {
    (low, end) = (window.low, window.high + 1)
    write_in_parts(buffer[..low], edit buffer[low..end], buffer[end..], walk, buffers, most, write)
  } else {
    write_part(edit scratch, edit buffer, walk, buffers, most, write)
  }
}

fn write_part<n, room>(
  edit scratch: Scratch,
  edit buffer: [u8],
  walk: Walk<n, room>,
  buffers: [Buffer; n],
  most: Size,
  write: pure fn(edit Scratch, edit [u8], Tile<n>, [Buffer; n]),
) {
  tiling = Tiling.in_any_order(walk, most)
  for number in 0..tiling.count() {
    write(edit scratch, edit buffer, tiling.tile(number), buffers)
  }
}

// A thread is lent just its own slice of the output's buffer. So this looks for a window that can
// be cut into a slice for each pass of the outermost loop. Each operand that shares the buffer has
// to either keep to its pass's slice, as a field of the same record does, or stay out of the
// window.
fn window_of<n, room>(walk: Walk<n, room>, buffers: [Buffer; n], reaches: [Span; n]) -> Span? {
  require n > 0, walk.depth > 0

  (first_pass, stride) = (walk.part(0, 0, 1), walk.strides[0][0])
  written = span_of(walk, 0, reaches)
  var slice = span_of(first_pass, 0, reaches), is_within = [false; n]
  for operand in 0..n {
    if buffers[operand] is :separate(_) or not span_of(walk, operand, reaches).meets(written) {
      continue
    }

    if walk.strides[operand][0] != stride { return none }

    touched = span_of(first_pass, operand, reaches)
    slice = Span { low: min(slice.low, touched.low), high: max(slice.high, touched.high) }
    is_within[operand] = true
  }

  window = Span { low: slice.low, high: slice.high + (walk.lengths[0] - 1) * stride }
  others_stay_out = n.all_below(operand => {
    buffers[operand] is :separate(_)
      or is_within[operand]
      or not span_of(walk, operand, reaches).meets(window)
  })

  if others_stay_out and slice.high - slice.low < stride { window } else { none }
}

fn span_of<n, room>(walk: Walk<n, room>, operand: Size, reaches: [Span; n]) -> Span {
  require operand < n

  span = walk.layout(operand).span()
  Span { low: span.low + reaches[operand].low, high: span.high + reaches[operand].high }
}

// The output's buffer is given as a window, and what's before and after it.
fn write_in_parts<n, room>(
  before: [u8],
  edit window: [u8],
  after: [u8],
  walk: Walk<n, room>,
  buffers: [Buffer; n],
  most: Size,
  write: pure fn(edit Scratch, edit [u8], Tile<n>, [Buffer; n]),
) {
  require n > 0, walk.depth > 0

  var moved = copy walk, homes = copy buffers
  for operand in 0..n {
    if buffers[operand] is :separate(_) { continue }

    if walk.starts[operand] < before.size {
      homes[operand] = :separate(before)
    } else if walk.starts[operand] >= before.size + window.size {
      homes[operand] = :separate(after)
      moved.starts[operand] -= before.size + window.size
    } else {
      moved.starts[operand] -= before.size
    }
  }

  passes = passes_in_a_part(walk, most)
  slice_size = min(passes, walk.lengths[0]) * walk.strides[0][0]
  parallel.each_index(walk.lengths[0].ceil_div(passes), number => {
    var part = moved.part(0, number * passes, passes), scratch = Scratch {}
    for operand in 0..n {
      if homes[operand] is :same_as_output { part.starts[operand] = moved.starts[operand] }
    }

    edit slice = window.chunk_up_to(number, slice_size)
    write_part(edit scratch, edit slice, part, homes, most, write)
  })
}
