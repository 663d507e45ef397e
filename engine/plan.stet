// What every operation shares: examining the views, looking for overflow, and writing the output.

import ./apart
import ./blocks
import ./layout { Layout, Span }
import ./order { Order }
import ./tiles { Capacity, Tile, Tiling }
import ./view { Input, Problem }
import ./walk { Walk }

// The output is operand 0, and its elements have `size` bytes.
pub type Plan<n, room> {
  layouts: [Layout; n],
  size: Size,
  by_address: Walk<n, room>,
  order: Order = :any,
}

// The layouts are the output's and then the inputs', as `Walk.of` needs them.
pub inline fn Plan.new(layouts: [Layout; n], size: Size) -> Plan<n, room> fails Problem {
  require n > 0

  var by_address = Walk<n, room>.of(layouts)
  by_address.sort_by_address()
  by_address.merge()
  if not order.is_spread_out(by_address.layout(0), size) { fail :output_overlaps_itself }
  Plan { layouts, size, by_address }
}

// Narrows the order to one that's safe for an input. `whole` is all of that input, and `reads` is
// the first and the last byte that each position reads, counted from the operand's address.
pub inline fn Plan.protect(edit self, operand: Size, input: Input, whole: Layout, reads: Span)
    fails Problem {
  require operand < n

  if input.buffer is :separate(_) { return }

  needed = order.safe_order(@by_address.layout(0), @size, @by_address.layout(operand), reads)
  if needed == :any or apart.are_apart(@layouts[0], @size, whole, input.view.element.size) {
    return
  }

  @order = order.both(@order, needed else fail :unsafe_overlap) else fail :unsafe_overlap
}

// Writes the whole output, or none of it. `compute` is given the output's buffer and a tile. It
// puts that tile's answers in a run, and returns whether they all fit.
pub fn Plan.write(
  self,
  edit buffer: [u8],
  capacity: Capacity,
  can_overflow: Bool,
  compute: fn([u8], Tile<n>, edit [u8]) -> Bool,
) fails Problem {
  require n > 0
  claim if fails { buffer == old buffer }

  tiling = if @order is :any {
    Tiling.in_any_order(@by_address, capacity)
  } else {
    Tiling.in_order(@by_address, capacity)
  }

  count = tiling.count()
  var answers = List<u8>()

  // The answers aren't kept, since that would take as much memory as the output. So each tile is
  // computed twice, apart from the one that's checked last and written first.
  if can_overflow {
    for done in reverse 0..count {
      tile = tiling.tile(@tile_number(done, count))
      answers.grow_to(tile.count() * @size, 0)
      if not compute(buffer, tile, edit answers[..tile.count() * @size]) {
        fail :overflow(@first_overflow(buffer, capacity, compute))
      }
    }
  }

  for done in 0..count {
    tile = tiling.tile(@tile_number(done, count))
    answers.grow_to(tile.count() * @size, 0)
    edit run = answers[..tile.count() * @size]
    is_ready = can_overflow and done == 0
    if not is_ready and not compute(buffer, tile, edit run) { panic("overflow was ruled out") }
    blocks.scatter(run, edit buffer, tile.block(0, @size))
  }
}

// The tile that's written after `done` others.
fn Plan.tile_number(self, done: Int, count: Int) -> Int {
  if @order is :descending { count - 1 - done } else { done }
}

// The quick order finds some overflow, so this looks again in the caller's order for the first.
fn Plan.first_overflow(
  self,
  buffer: [u8],
  capacity: Capacity,
  compute: fn([u8], Tile<n>, edit [u8]) -> Bool,
) -> List<Size> {
  var row_major = Walk<n, room>.of(@layouts)
  row_major.merge()
  tiling = Tiling.in_order(row_major, capacity)
  var answers = List.filled(capacity * @size, u8(0)), passed = 0
  for number in 0..tiling.count() {
    tile = tiling.tile(number)
    if not compute(buffer, tile, edit answers[..tile.count() * @size]) {
      for index in 0..tile.count() {
        if not compute(buffer, tile.item(index), edit answers[..@size]) {
          return position_of(passed + index, @layouts[0])
        }
      }
    }

    passed += tile.count()
  }

  panic("an overflow that was seen in one order is there in another")
}

// The position that's at `index` in row-major order.
fn position_of(index: Int, layout: Layout) -> List<Size> {
  var position = List<Size>(), rest = index
  for length in reverse layout.lengths {
    position.push(rest % length)
    rest /= length
  }

  position.reverse()
  position
}
