// What every operation shares: examining the views, looking for overflow, and writing the output.

import ./apart
import ./blocks { Source }
import ./copying
import ./layout { Layout, Span }
import ./order { Order }
import ./prefetching
import ./scratch { Scratch }
import ./sweeps { Sweep }
import ./tiles { Capacity, Tile, Tiling }
import ./view { Buffer, Input, Problem, resolved }
import ./walk { Walk }

// The output is operand 0, and its elements have `size` bytes.
pub type Plan<n, room> {
  layouts: [Layout; n],
  size: Size,
  by_address: Walk<n, room>,
  // The first and the last byte that each operand touches at a position, counted from its address.
  reaches: [Span; n],
  order: Order = :any,
}

// The layouts are the output's and then the inputs', as `Walk.of` needs them.
pub inline fn Plan.new(layouts: [Layout; n], size: Size) -> Plan<n, room> fails Problem {
  require n > 0

  var by_address = Walk<n, room>.of(layouts)
  by_address.sort_by_address()
  by_address.merge()
  if not order.is_spread_out(by_address.layout(0), size) { fail :output_overlaps_itself }
  Plan { layouts, size, by_address, reaches: [Span { low: 0, high: size - 1 }; n] }
}

// Narrows the order to one that's safe for an input. `whole` is all of that input, and `reads` is
// the first and the last byte that each position reads, counted from the operand's address.
pub inline fn Plan.protect(edit self, operand: Size, input: Input, whole: Layout, reads: Span)
    fails Problem {
  require operand < n

  @reaches[operand] = reads
  if input.buffer is :separate(_) { return }

  needed = order.safe_order(@by_address.layout(0), @size, @by_address.layout(operand), reads)
  if needed == :any or apart.are_apart(@layouts[0], @size, whole, input.view.element.size) {
    return
  }

  @order = order.both(@order, needed else fail :unsafe_overlap) else fail :unsafe_overlap
}

// Writes the whole output, or none of it. `buffers` has each operand's, and a tile has up to `most`
// elements. `fits` says whether all of a tile's answers do, and `write` puts them in a buffer.
pub inline fn Plan.write(
  self,
  edit buffer: [u8],
  buffers: [Buffer; n],
  most: Size,
  can_overflow: Bool,
  fits: pure fn(edit Scratch, Tile<n>, [Buffer; n]) -> Bool,
  write: pure fn(edit Scratch, edit [u8], Tile<n>, [Buffer; n]),
) fails Problem {
  require n > 0
  claim if fails { buffer == old buffer }

  var scratch = Scratch {}
  if @order is :any and @by_address.depth <= 3 {
    tile = Tile.of(@by_address)
    if tile.shape.count() <= most {
      if prefetching.pays_for_lone_tile(tile, buffers, most) {
        prefetching.fetch_operands(tile, buffer, buffers, @reaches, 0)
      }

      if can_overflow and not fits(edit scratch, tile, resolved(buffers, buffer)) {
        fail :overflow(@first_overflow(resolved(buffers, buffer), most, fits))
      }

      return write(edit scratch, edit buffer, tile, buffers)
    }
  }

  // The answers aren't kept, since that would take as much memory as the output.
  sweep = Sweep.new(@by_address, buffers, @reaches, most)
  if can_overflow and not sweep.all_fit(edit scratch, buffer, fits) {
    fail :overflow(@first_overflow(resolved(buffers, buffer), most, fits))
  }

  if @order is :any {
    sweep.write(edit scratch, edit buffer, write)
  } else {
    @write_in_order(edit scratch, edit buffer, buffers, most, write)
  }
}

// The inner loops keep to no order. So each tile's answers are set aside until all of its inputs
// have been read, and only the tiles have to follow the plan's order.
fn Plan.write_in_order(
  self,
  edit scratch: Scratch,
  edit buffer: [u8],
  buffers: [Buffer; n],
  most: Size,
  write: pure fn(edit Scratch, edit [u8], Tile<n>, [Buffer; n]),
) {
  require n > 0

  // The tiles are smaller than usual, since the answers need room in the cache too.
  tiling = Tiling.in_order(@by_address, max(1, most / 4))
  count = tiling.count()
  var answers = List<u8>()
  for done in 0..count {
    var tile = tiling.tile(if @order is :descending { count - 1 - done } else { done })
    target = replace(edit tile.blocks[0], tile.shape.packed(@size))
    answers.grow_to(tile.shape.count() * @size, 0)
    write(edit scratch, edit answers, tile, resolved(buffers, buffer))

    source = Source { buffer: :separate(answers), block: tile.blocks[0] }
    copying.copy_block(@size, tile.shape, edit buffer, target, source)
  }
}

// The quick order finds some overflow, so this looks again in the caller's order for the first.
fn Plan.first_overflow(
  self,
  buffers: [Buffer; n],
  most: Size,
  fits: pure fn(edit Scratch, Tile<n>, [Buffer; n]) -> Bool,
) -> List<Size> {
  var row_major = Walk<n, room>.of(@layouts)
  row_major.merge()
  tiling = Tiling.in_order(row_major, most)
  var scratch = Scratch {}, passed = 0
  for number in 0..tiling.count() {
    tile = tiling.tile(number)
    if not fits(edit scratch, tile, buffers) {
      for index in 0..tile.shape.count() {
        if not fits(edit scratch, tile.item(index), buffers) {
          return position_of(passed + index, @layouts[0])
        }
      }
    }

    passed += tile.shape.count()
  }

  panic("an overflow that was seen in one order is there in another")
}

// The position that's at `index` in row-major order.
fn position_of(index: Int, layout: Layout) -> List<Size> {
  var position = List<Size>(), rest = index
  for length in reverse layout.lengths {
    position.push(rest % length)
    rest /= length
  }

  position.reverse()
  position
}
