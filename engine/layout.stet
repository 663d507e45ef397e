// Where the elements of one argument lie in its buffer. Every distance here is in bytes.

pub data Axis { length: Size, stride: Int }

// `start` is the address of the element whose indexes are all zero. The outermost axis is first.
pub data Layout { start: Int, axes: List<Axis> }

// The lowest and the highest of some addresses. They're wide, since a caller may give any stride.
pub data Span { low: i128, high: i128 }

// Whether `position` has an index for each axis, inside that axis's length.
pub spec fn is_position(axes: [Axis], position: [Int]) -> Bool {
  if axes.size == 0 or position.size == 0 { return axes.size == position.size }
  0 <= position[0] < axes[0].length and is_position(axes[1..], position[1..])
}

// How far the element at `position` is from the one whose indexes are all zero.
pub spec fn distance(axes: [Axis], position: [Int]) -> Int {
  if axes.size == 0 or position.size == 0 { return 0 }
  position[0] * axes[0].stride + distance(axes[1..], position[1..])
}

pub spec fn Layout.address(self, position: [Int]) -> Int { @start + distance(@axes, position) }

pub spec fn least_distance(axes: [Axis]) -> Int {
  if axes.size == 0 { return 0 }
  min(0, (axes[0].length - 1) * axes[0].stride) + least_distance(axes[1..])
}

pub spec fn greatest_distance(axes: [Axis]) -> Int {
  if axes.size == 0 { return 0 }
  max(0, (axes[0].length - 1) * axes[0].stride) + greatest_distance(axes[1..])
}

pub proof fn distance_is_bounded(axes: [Axis], position: [Int]) {
  require is_position(axes, position)
  claim least_distance(axes) <= distance(axes, position) <= greatest_distance(axes)

  if axes.size > 0 { distance_is_bounded(axes[1..], position[1..]) }
}

pub fn Layout.is_empty(self) -> Bool { @axes.any(axis => axis.length == 0) }

// The number of elements, or none if an Int can't hold it.
pub fn Layout.count(self) -> Int? {
  if @is_empty() { return 0 }

  var count = 1
  for axis in @axes { count = try count.checked_mul(axis.length) }
  count
}

// The addresses of the lowest and the highest element. The sums fit if the layout has a count.
pub fn Layout.span(self) -> Span {
  claim result.low == @start + least_distance(@axes)
  claim result.high == @start + greatest_distance(@axes)

  var low = i128(@start), high = i128(@start)
  for axis in reverse @axes {
    reach = i128(axis.length - 1) * axis.stride
    low += min(0, reach)
    high += max(0, reach)
  }

  Span { low, high }
}

// Whether every element, of `size` bytes, is inside a buffer. An empty layout touches nothing.
pub fn Layout.is_inside(self, size: Size, buffer_size: Size) -> Bool {
  if @is_empty() { return true }

  span = @span()
  span.low >= 0 and span.high + size <= buffer_size
}

// No element of a layout that was accepted sticks out of its buffer.
pub proof fn accepted_is_inside(layout: Layout, size: Size, buffer_size: Size, position: [Int]) {
  require is_position(layout.axes, position)
  claim if layout.is_inside(size, buffer_size) {
    0 <= layout.address(position) and layout.address(position) + size <= buffer_size
  }

  distance_is_bounded(layout.axes, position)
  has_no_empty_axis(layout.axes, position)
}

pub proof fn has_no_empty_axis(axes: [Axis], position: [Int]) {
  require is_position(axes, position)
  claim every axis in axes { axis.length > 0 }

  if axes.size > 0 { has_no_empty_axis(axes[1..], position[1..]) }
}
