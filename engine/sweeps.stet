// Goes over every tile of a walk, in any order. A large walk is cut into parts, which are shared
// among the cores. For writing, it's cut along its outermost loop, and perhaps an inner one too.

part lending, stripes, laws/slicing, laws/striping

import parallel
import ./blocks { Block, Shape }
import ./cuts { Cut, Sizes }
import ./layout {
  Layout, Span, distance, distance_is_bounded, greatest_distance, is_position, least_distance,
  reaches_are_bounded,
}
import ./lines { Line }
import ./positions { Position }
import ./prefetching { is_one_element }
import ./scratch { Scratch, TileRoom }
import ./tiles { Tile, Tiling, cache_line }
import ./view { Buffer }
import ./walk { Walk }

// A part takes ten microseconds or more, which is long enough to be worth handing out.
pub const tiles_in_a_part = 4

// A call of no more tiles than this is too short for threads, and may well be in the cache already.
pub const few_tiles = 16

// How many ordinary tiles one of a call's tiles counts for. A part always has a whole tile.
pub type Effort = Int where 1 <= it <= tiles_in_a_part

// The walk is sorted by the addresses of operand 0, which is the output. It's borrowed, since one
// of many operands and loops would take over 30 KB of the stack.
pub type Sweep<n, room> {
  walk: read Walk<n, room>,
  buffers: [Buffer; n],
  // The first and the last byte that each operand touches at a position, counted from its address.
  reaches: [Span; n],
  // The most elements in a tile.
  most: Size,
  effort: Effort,
  is_large: Bool,
}
  claim are_reaches(@reaches)

// Whether every reach takes in its operand's address.
pub spec fn are_reaches(reaches: [Span]) -> Bool {
  every reach in reaches { reach.low <= 0 <= reach.high }
}

pub spec fn Sweep.is_bounded(self) -> Bool { @walk.is_bounded() }

pub fn Sweep.new(
  walk: Walk<n, room>,
  buffers: [Buffer; n],
  reaches: [Span; n],
  most: Size,
  effort: Effort = 1,
) -> Sweep<n, room> {
  proved require are_reaches(reaches)
  claim result.is_bounded() == walk.is_bounded()

  var fitting = most
  for operand in 0..n {
    if is_one_element(reaches[operand]) {
      fitting = prefetching.most_that_fit(walk, operand, fitting)
    }
  }

  is_large = walk.count() > few_tiles * fitting / effort
  Sweep { walk, buffers, reaches, most: fitting, effort, is_large }
}

fn Sweep.sizes(self) -> Sizes {
  Sizes { most: @most, least: tiles_in_a_part * @most / @effort }
}

// Fetches the operands from `first` on.
fn Sweep.fetch(self, tile: Tile<n>, out: [u8], first: Size) {
  if @is_large {
    prefetching.fetch_operands(tile, out, @buffers, @reaches, first)
  }
}

// Whether `fits` is true of every tile. It's given buffers that bring their own bytes. Nothing is
// written, so a part can be any run of tiles, whatever loops they lie along.
pub fn Sweep.all_fit(
  self,
  out: [u8],
  fits: pure fn(edit Scratch, Tile<n>, [Buffer; n]) -> Bool,
) -> Bool {
  tiling = Tiling.in_any_order(@walk, @most)
  count = tiling.count()
  if not @is_large { return @tiles_fit(out, tiling, 0, count, fits) }

  run = count.ceil_div(@walk.count().ceil_div(@sizes().least))
  parts = count.ceil_div(run)
  parallel.fold(
    parts,
    min(parts, most_verdicts),
    true,
    (edit verdict, number) => {
      first = number * run
      verdict = verdict and @tiles_fit(out, tiling, first, min(run, count - first), fits)
    },
    (edit verdict, take other) => { verdict = verdict and other },
  )
}

// Beyond this many, parts share their verdicts, so that a call's memory doesn't grow with its size.
const most_verdicts = 256

fn Sweep.tiles_fit(
  self,
  out: [u8],
  tiling: Tiling<n, room>,
  first: Int,
  count: Int,
  fits: pure fn(edit Scratch, Tile<n>, [Buffer; n]) -> Bool,
) -> Bool {
  var scratch = Scratch {}
  count.all_below(i => {
    tile = tiling.tile(first + i)
    @fetch(tile, out, 1)
    fits(edit scratch, tile, view.resolved(@buffers, out))
  })
}

// Passes every tile to `write`.
pub fn Sweep.write(
  self,
  edit out: [u8],
  write: pure fn(edit Scratch, edit [u8], Tile<n>, [Buffer; n]),
) {
  proved require @is_bounded()

  if not @is_large { return @write_alone(edit out, write) }

  sharing = cuts.sharing(@walk, @sizes(), @is_clear())
  if sharing is :in_turn(cut) { return @write_in_sections(edit out, cut, write) }

  @share(edit out, cuts.first_cut(@walk, @sizes()), write, (part, edit slice) => {
    if sharing is :nested(cut) {
      part.write_in_sections(edit slice, cut, write)
    } else {
      part.write_alone(edit slice, write)
    }
  })
}

// Whether nothing lies among the output's elements, so that it can be cut along any loop.
fn Sweep.is_clear(self) -> Bool {
  proved require @is_bounded()

  written = span_of(@walk, 0, 0, @reaches)
  n.all_below(operand => {
    @buffers[operand] is :separate(_)
      or @is_output(operand)
      or not span_of(@walk, operand, 0, @reaches).meets(written)
  })
}

fn Sweep.is_output(self, operand: Size) -> Bool {
  @walk.starts[operand] == @walk.starts[0]
    and @walk.strides[operand][..@walk.depth] == @walk.strides[0][..@walk.depth]
    and @reaches[operand] == @reaches[0]
}

// Takes the sections in turn, and shares the pieces of each.
fn Sweep.write_in_sections(
  self,
  edit out: [u8],
  cut: Cut,
  write: pure fn(edit Scratch, edit [u8], Tile<n>, [Buffer; n]),
) {
  for number in 0..cut.section_count(@walk) {
    walk = cut.section(@walk, number)
    if not walk.could_be_in_buffers() { panic("a section has only its sweep's addresses") }

    section = Sweep { ..self, walk }
    section.share(edit out, cut, write, (piece, edit slice) => piece.write_alone(edit slice, write))
  }
}

fn Sweep.write_alone(
  self,
  edit out: [u8],
  write: pure fn(edit Scratch, edit [u8], Tile<n>, [Buffer; n]),
) {
  var scratch = Scratch {}
  tiling = Tiling.in_any_order(@walk, @most)
  for number in 0..tiling.count() {
    tile = tiling.tile(number)
    @fetch(tile, out, 0)
    write(edit scratch, edit out, tile, @buffers)
  }
}

// Makes the cut, in a sweep that has no loop outside it but a stripe's rows. Each part or piece
// goes to `write_part` as a sweep of its own, with its own slice of the buffer, and each stripe is
// lent a slice of every row. If there are no such slices, one thread writes it all.
fn Sweep.share(
  self,
  edit out: [u8],
  cut: Cut,
  write: pure fn(edit Scratch, edit [u8], Tile<n>, [Buffer; n]),
  write_part: pure fn(Sweep<n, room>, edit [u8]),
) {
  proved require @is_bounded()

  window = window_of(@walk, @buffers, @reaches) else return @write_alone(edit out, write)
  (low, end) = (window.low, window.high + 1)
  if cut.across is none {
    @write_in_parts(out[..low], edit out[low..end], out[end..], cut.passes, write_part)
  } else if @keeps_to_stripes(window) {
    @write_in_stripes(out[..low], edit out[low..end], out[end..], cut.passes, write)
  } else {
    @write_alone(edit out, write)
  }
}

// A thread is lent just its own slice of the output's buffer. So this looks for a window that can
// be cut into a slice for each pass of the outermost loop. Each operand that shares the buffer has
// to either keep to its pass's slice, as a field of the same record does, or stay out of the
// window.
fn window_of<n, room>(walk: Walk<n, room>, buffers: [Buffer; n], reaches: [Span; n]) -> Span? {
  require n > 0, walk.depth > 0
  proved require walk.is_bounded()
  claim if result is some(window) {
    is_window(walk, buffers, reaches, window.low, window.high + 1)
  }

  stride = walk.strides[0][0]
  written = span_of(walk, 0, 0, reaches)
  var slice = span_of(walk, 0, 1, reaches), is_within = [false; n]
  for operand in 0..n {
    invariant every k in 0..n {
      if k == 0 or is_within[k] {
        walk.strides[k][0] == stride
          and slice.low <= lowest(walk, reaches, k, 1)
          and highest(walk, reaches, k, 1) <= slice.high
      }
    }

    if buffers[operand] is :separate(_) or not span_of(walk, operand, 0, reaches).meets(written) {
      continue
    }

    if walk.strides[operand][0] != stride { return none }

    touched = span_of(walk, operand, 1, reaches)
    slice = Span { low: min(slice.low, touched.low), high: max(slice.high, touched.high) }
    is_within[operand] = true
  }

  window = Span { low: slice.low, high: slice.high + (walk.lengths[0] - 1) * stride }
  others_stay_out = n.all_below(operand => {
    buffers[operand] is :separate(_)
      or is_within[operand]
      or not span_of(walk, operand, 0, reaches).meets(window)
  })

  if others_stay_out and slice.high - slice.low < stride { window } else { none }
}

// What an operand touches in the first pass of the loops outside `depth`.
fn span_of<n, room>(walk: Walk<n, room>, operand: Size, depth: Size, reaches: [Span; n]) -> Span {
  require operand < n, depth <= walk.depth
  proved require walk.is_bounded()
  claim result.low == lowest(walk, reaches, operand, depth)
    and result.high == highest(walk, reaches, operand, depth)

  Layout { start, lengths, strides } = walk.layout(operand)
  proof reaches_are_bounded(lengths, strides)
  span = Layout { start, lengths: lengths[depth..], strides: strides[depth..] }.span()
  Span { low: span.low + reaches[operand].low, high: span.high + reaches[operand].high }
}

// The output's buffer is given as a window, and what's before and after it. A part has `passes`
// passes of the outermost loop.
fn Sweep.write_in_parts(
  self,
  before: [u8],
  edit window: [u8],
  after: [u8],
  passes: Size,
  write_part: pure fn(Sweep<n, room>, edit [u8]),
) {
  proved require n > 0, @walk.depth > 0
  proved require is_window(@walk, @buffers, @reaches, before.size, before.size + window.size)

  (moved, end) = (@moved(before, window.size, after), before.size + window.size)
  slice_size = min(passes, @walk.lengths[0]) * @walk.strides[0][0]
  parallel.each_index(@walk.lengths[0].ceil_div(passes), number => {
    loan = Loan {
      before,
      after,
      end,
      first: number * passes,
      start: before.size + number * slice_size,
    }

    part = @part_in_slice(moved, loan.first, passes)
    edit slice = window.chunk_up_to(number, slice_size)

    // The part has the whole sweep's addresses, and is lent all that it reads and writes. This step
    // is the rule itself. As a `proved require` in a parallel loop, it takes minutes to prove.
    prove @lends_all(moved, part, loan, slice.size) by {
      chunk_is_enough(self, moved, part, loan, slice.size, passes, number, slice_size)
    }

    write_part(Sweep { ..self, walk: part, buffers: moved.buffers }, edit slice)
  })
}

// What one thread is lent of the output's buffer: what's before the window, what's after its `end`,
// and a slice from `start` on. Its part begins with the pass `first`.
data Loan { before: [u8], after: [u8], end: Int, first: Int, start: Int }

// Each operand's first address and its buffer, once the output's has been cut in three.
data Moved<n> { starts: [Int; n], buffers: [Buffer; n] }

// Puts each operand of the output's buffer in the piece of it that it begins in.
fn Sweep.moved(self, before: [u8], window_size: Size, after: [u8]) -> Moved<n> {
  claim @is_moved_to(result, before, after, before.size + window_size, n)

  var starts = @walk.starts, buffers = @buffers
  for operand in 0..n {
    if @buffers[operand] is :separate(_) { continue }

    if @walk.starts[operand] < before.size {
      buffers[operand] = :separate(before)
    } else if @walk.starts[operand] >= before.size + window_size {
      buffers[operand] = :separate(after)
      starts[operand] -= before.size + window_size
    } else {
      starts[operand] -= before.size
    }
  }

  Moved { starts, buffers }
}

// Some passes of the outermost loop. Addresses in the window count from the first one's slice.
fn Sweep.part_in_slice(self, moved: Moved<n>, first: Size, passes: Size) -> Walk<n, room> {
  claim @has_part(moved, result, first, passes) and first < @walk.lengths[0]

  var part = @walk.part(0, first, passes)
  for operand in 0..n {
    skipped = if moved.buffers[operand] is :same_as_output { 0 } else { first }
    part.starts[operand] = moved.starts[operand] + skipped * @walk.strides[operand][0]
  }

  part
}
