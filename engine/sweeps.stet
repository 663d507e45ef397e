// Goes over every tile of a walk, in any order, and shares a large one among the cores.
//
// To share the writing, the walk is cut up, and so is the output's buffer. These are the walk's:
// - A *part* is some passes of the outermost loop. Usually that's the only cut, and a thread takes
//   a part at a time.
// - If there would be too few parts, an inner loop is cut too, in each part or in the whole walk. A
//   *section* is one pass of the loops outside that one, and a *piece* is some of its passes in one
//   section. Sections are taken in turn, and the pieces of each are shared just as parts are.
// - If an input is transposed into a few rows, a section has several rows, and a thread takes the
//   same stretch of them all. Such a piece is a *stripe*.
//
// And these are the buffer's:
// - The *window* is the run of bytes in which a walk or a section writes. Every thread may read
//   what's before and after it.
// - A *slice* is a run of the window that just one thread is lent. A part or a piece has one, and
//   a stripe has one in each row.
//
// In a [3, 1000000] output, a part is one row. So that's also a section, and a piece is a stretch
// of it. But if an input is transposed, the one section has all three rows, and is cut into
// stripes.
//
// cuts.stet chooses the cuts, and this file makes them. windows.stet works out the addresses,
// stripes.stet writes a stripe, and lending.stet hands it its slices. searching.stet shares the
// search for overflow, which needs none of this.

part lending, searching, stripes, windows, laws/slicing, laws/striping

import parallel
import ./blocks { Block, Shape }
import ./cuts { Cut, Sizes }
import ./layout {
  Layout, Span, distance, distance_is_bounded, greatest_distance, is_position, least_distance,
  reaches_are_bounded,
}
import ./positions { Position }
import ./prefetching { is_narrow }
import ./row_copying { RowCopier }
import ./scratch { Scratch, TileRoom }
import ./tiles { Tile, Tiling, cache_line }
import ./view { Buffer }
import ./walk { Walk }

// A part takes ten microseconds or more, which is long enough to be worth handing out.
pub const tiles_in_a_part = 4

// A call of no more tiles than this is too short for threads, and may well be in the cache already.
pub const few_tiles = 16

// How many ordinary tiles one of a call's tiles counts for. A part always has a whole tile.
pub type Effort = Int where 1 <= it <= tiles_in_a_part

// The walk is sorted by the addresses of operand 0, which is the output. It's borrowed, since one
// of many operands and loops would take over 30 KB of the stack.
pub type Sweep<n, room> {
  walk: read Walk<n, room>,
  buffers: [Buffer; n],
  // The first and the last byte that each operand touches at a position, counted from its address.
  reaches: [Span; n],
  // The most elements in a tile.
  most: Size,
  effort: Effort,
  is_large: Bool,
}
  claim are_reaches(@reaches)

// Whether every reach takes in its operand's address.
pub spec fn are_reaches(reaches: [Span]) -> Bool {
  every reach in reaches { reach.low <= 0 <= reach.high }
}

pub spec fn Sweep.is_bounded(self) -> Bool { @walk.is_bounded() }

pub fn Sweep.new(
  walk: Walk<n, room>,
  buffers: [Buffer; n],
  reaches: [Span; n],
  most: Size,
  effort: Effort = 1,
) -> Sweep<n, room> {
  proved require are_reaches(reaches)
  claim result.is_bounded() == walk.is_bounded()

  var fitting = most
  for operand in 0..n {
    if is_narrow(reaches[operand]) { fitting = prefetching.most_that_fit(walk, operand, fitting) }
  }

  is_large = walk.count() > few_tiles * fitting / effort
  Sweep { walk, buffers, reaches, most: fitting, effort, is_large }
}

fn Sweep.sizes(self) -> Sizes {
  Sizes { most: @most, least: tiles_in_a_part * @most / @effort }
}

// Fetches the operands from `first` on.
fn Sweep.fetch(self, tile: Tile<n>, out: [u8], first: Size) {
  if @is_large {
    prefetching.fetch_operands(tile, out, @buffers, @reaches, first)
  }
}

// Passes every tile to `write`.
pub fn Sweep.write(
  self,
  edit out: [u8],
  write: pure fn(edit Scratch, edit [u8], Tile<n>, [Buffer; n]),
) {
  proved require @is_bounded()

  if not @is_large { return @write_alone(edit out, write) }

  sharing = cuts.sharing(@walk, @sizes(), @is_clear())
  if sharing is :in_turn(cut) { return @write_in_sections(edit out, cut, write) }

  @share(edit out, cuts.first_cut(@walk, @sizes()), write, (part, edit slice) => {
    if sharing is :nested(cut) {
      part.write_in_sections(edit slice, cut, write)
    } else {
      part.write_alone(edit slice, write)
    }
  })
}

// Takes the sections in turn, and shares the pieces of each.
fn Sweep.write_in_sections(
  self,
  edit out: [u8],
  cut: Cut,
  write: pure fn(edit Scratch, edit [u8], Tile<n>, [Buffer; n]),
) {
  for number in 0..cut.section_count(@walk) {
    walk = cut.section(@walk, number)
    if not walk.could_be_in_buffers() { panic("a section has only its sweep's addresses") }

    section = Sweep { ..self, walk }
    section.share(edit out, cut, write, (piece, edit slice) => piece.write_alone(edit slice, write))
  }
}

fn Sweep.write_alone(
  self,
  edit out: [u8],
  write: pure fn(edit Scratch, edit [u8], Tile<n>, [Buffer; n]),
) {
  var scratch = Scratch {}
  tiling = Tiling.in_any_order(@walk, @most)
  for number in 0..tiling.count() {
    tile = tiling.tile(number)
    @fetch(tile, out, 0)
    write(edit scratch, edit out, tile, @buffers)
  }
}

// Makes the cut, in a sweep that has no loop outside it but a stripe's rows. Each part or piece
// goes to `write_part` as a sweep of its own, with its own slice of the buffer, and each stripe is
// lent a slice of every row. If there are no such slices, one thread writes it all.
fn Sweep.share(
  self,
  edit out: [u8],
  cut: Cut,
  write: pure fn(edit Scratch, edit [u8], Tile<n>, [Buffer; n]),
  write_part: pure fn(Sweep<n, room>, edit [u8]),
) {
  proved require @is_bounded()

  window = window_of(@walk, @buffers, @reaches) else return @write_alone(edit out, write)
  (low, end) = (window.low, window.high + 1)
  if cut.across is none {
    @write_in_parts(out[..low], edit out[low..end], out[end..], cut.passes, write_part)
  } else if @keeps_to_stripes(window) {
    @write_in_stripes(out[..low], edit out[low..end], out[end..], cut.passes, write)
  } else {
    @write_alone(edit out, write)
  }
}

// The output's buffer is given as a window, and what's before and after it. A part has `passes`
// passes of the outermost loop.
fn Sweep.write_in_parts(
  self,
  before: [u8],
  edit window: [u8],
  after: [u8],
  passes: Size,
  write_part: pure fn(Sweep<n, room>, edit [u8]),
) {
  proved require n > 0, @walk.depth > 0
  proved require is_window(@walk, @buffers, @reaches, before.size, before.size + window.size)

  (moved, end) = (@moved(before, window.size, after), before.size + window.size)
  slice_size = min(passes, @walk.lengths[0]) * @walk.strides[0][0]
  parallel.each_index(@walk.lengths[0].ceil_div(passes), number => {
    loan = Loan {
      before,
      after,
      end,
      first: number * passes,
      start: before.size + number * slice_size,
    }

    part = @part_in_slice(moved, loan.first, passes)
    edit slice = window.chunk_up_to(number, slice_size)

    // The part has the whole sweep's addresses, and is lent all that it reads and writes. This step
    // is the rule itself. As a `proved require` in a parallel loop, it takes minutes to prove.
    prove @lends_all(moved, part, loan, slice.size) by {
      chunk_is_enough(self, moved, part, loan, slice.size, passes, number, slice_size)
    }

    write_part(Sweep { ..self, walk: part, buffers: moved.buffers }, edit slice)
  })
}
