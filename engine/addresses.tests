// Layouts for tests, and their addresses worked out the slow way.

import ./blocks { Block, Shape }
import ./layout { Layout }

pub type Length = Int where 1 <= it <= 3
pub type Stride = Int where -12 <= it <= 12

// Owns what a layout borrows.
pub data Laid { start: Int, lengths: List<Size>, strides: List<Int> }

pub fn Laid.layout(self) -> Layout {
  Layout { start: @start, lengths: @lengths, strides: @strides }
}

// Each pair is an axis's length and its stride.
pub fn laid_out(start: Int, axes: [(Int, Int)]) -> Laid {
  Laid { start, lengths: axes.map(axis => Size(axis.0)), strides: axes.map(axis => axis.1) }
}

// The same for axes that a test has generated.
pub fn drawn(start: Int, axes: [(Length, Stride)]) -> Laid {
  laid_out(start, axes.map(((length, stride)) => (length, stride)))
}

// The address of each element, in row-major order.
pub fn addresses_of(layout: Layout) -> List<Int> {
  var addresses: List<Int> = [layout.start]
  for axis, length in layout.lengths {
    addresses = addresses.flat_map(at => List.filled_by(length, i => at + i * layout.strides[axis]))
  }

  addresses
}

// The same for a block.
pub fn starts_of(shape: Shape, block: Block) -> List<Int> {
  axes = [(shape.planes, block.plane), (shape.rows, block.row), (shape.columns, block.column)]
  addresses_of(laid_out(block.start, axes.map(((length, stride)) => (length, stride))).layout())
}

// The addresses that two layouts have at each position, in row-major order.
pub fn pairs_of(first: Layout, second: Layout) -> List<(Int, Int)> {
  (firsts, seconds) = (addresses_of(first), addresses_of(second))
  List.filled_by(firsts.size, i => (firsts[i], seconds[i]))
}
