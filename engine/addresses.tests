// Layouts for tests, and their addresses worked out the slow way.

import ./layout { Axis, Layout }

pub type Length = Int where 1 <= it <= 3
pub type Stride = Int where -12 <= it <= 12

// Each pair is an axis's length and its stride.
pub fn laid_out(start: Int, axes: [(Int, Int)]) -> Layout {
  Layout { start, axes: axes.map(((length, stride)) => Axis { length, stride }) }
}

// The address of each element, in row-major order.
pub fn addresses_of(layout: Layout) -> List<Int> {
  var addresses: List<Int> = [layout.start]
  for axis in layout.axes {
    addresses = addresses.flat_map(at => List.filled_by(axis.length, i => at + i * axis.stride))
  }

  addresses
}
