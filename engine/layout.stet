// Where the elements of one argument lie in its buffer. Every distance here is in bytes.

// `start` is the address of the element whose indexes are all zero. The outermost axis is first. A
// layout borrows its axes from a view or a walk, so that making one costs nothing.
pub data Layout { start: Int, lengths: [Size], strides: [Int] } where lengths.size == strides.size

// The lowest and the highest of some addresses.
pub data Span { low: Int, high: Int }

pub fn Span.meets(self, other: Span) -> Bool { @low <= other.high and other.low <= @high }

// Whether `position` has an index for each axis, inside that axis's length.
pub spec fn is_position(lengths: [Size], position: [Int]) -> Bool {
  if lengths.size == 0 or position.size == 0 { return lengths.size == position.size }
  0 <= position[0] < lengths[0] and is_position(lengths[1..], position[1..])
}

// How far the element at `position` is from the one whose indexes are all zero.
pub spec fn distance(strides: [Int], position: [Int]) -> Int {
  if strides.size == 0 or position.size == 0 { return 0 }
  position[0] * strides[0] + distance(strides[1..], position[1..])
}

pub spec fn Layout.address(self, position: [Int]) -> Int { @start + distance(@strides, position) }

// The layout's own position for one in a shape that it's stretched to. The two are lined up at
// their last axes, and an axis of length one stays at zero.
pub spec fn Layout.own_position(self, position: [Int]) -> [Int] {
  claim result.size == @lengths.size

  range_list(0, @lengths.size).map(axis => {
    wide = axis - @lengths.size + position.size
    if 0 <= axis < @lengths.size and @lengths[axis] != 1 and wide >= 0 { position[wide] } else { 0 }
  })
}

pub spec fn Layout.stretched_address(self, position: [Int]) -> Int {
  @address(@own_position(position))
}

// The number of positions.
pub spec fn count_of(lengths: [Size]) -> Int {
  claim result >= 0
  claim (result == 0) == any length in lengths { length == 0 }

  if lengths.size == 0 { 1 } else { lengths[0] * count_of(lengths[1..]) }
}

pub spec fn least_distance(lengths: [Size], strides: [Int]) -> Int {
  claim result <= 0

  if lengths.size == 0 or strides.size == 0 { return 0 }
  min(0, (lengths[0] - 1) * strides[0]) + least_distance(lengths[1..], strides[1..])
}

pub spec fn greatest_distance(lengths: [Size], strides: [Int]) -> Int {
  claim result >= 0

  if lengths.size == 0 or strides.size == 0 { return 0 }
  max(0, (lengths[0] - 1) * strides[0]) + greatest_distance(lengths[1..], strides[1..])
}

pub proof fn distance_is_bounded(lengths: [Size], strides: [Int], position: [Int]) {
  require is_position(lengths, position), strides.size == lengths.size
  claim least_distance(lengths, strides)
    <= distance(strides, position)
    <= greatest_distance(lengths, strides)

  if lengths.size > 0 {
    distance_is_bounded(lengths[1..], strides[1..], position[1..])
  }
}

// Whether the layout has elements, and could be inside a buffer. The arithmetic on one is then
// safe. It may begin at zero and run backward, as the reduced axes of an input do.
pub spec fn Layout.is_bounded(self) -> Bool {
  (least, greatest) = (least_distance(@lengths, @strides), greatest_distance(@lengths, @strides))
  count_of(@lengths) > 0
    and -(1 << 56) <= @start + least
    and @start + greatest <= 1 << 56
    and greatest - least <= 1 << 56
}

// The inner axes, and each axis by itself, reach no further than all of them do.
pub proof fn reaches_are_bounded(lengths: [Size], strides: [Int]) {
  spec least = least_distance(lengths, strides)
  spec greatest = greatest_distance(lengths, strides)

  require strides.size == lengths.size

  claim every i in 0..=lengths.size {
    least <= least_distance(lengths[i..], strides[i..]) <= 0
      and 0 <= greatest_distance(lengths[i..], strides[i..]) <= greatest
  }

  claim every i in 0..lengths.size { least <= (lengths[i] - 1) * strides[i] <= greatest }

  if lengths.size > 0 { reaches_are_bounded(lengths[1..], strides[1..]) }
}

pub fn Layout.is_empty(self) -> Bool { @lengths.any(length => length == 0) }

// The number of elements, or none if an Int can't hold it.
pub inline fn Layout.count(self) -> Int? {
  claim if result is some(count) { count == count_of(@lengths) }

  var count = 1
  for i, length in @lengths {
    invariant count * count_of(@lengths[i..]) == count_of(@lengths)

    count = count.checked_mul(length) else return if @is_empty() { 0 } else { none }
  }

  count
}

// The addresses of the lowest and the highest element. The layout has to be inside some buffer.
pub inline fn Layout.span(self) -> Span {
  proved require @is_bounded()
  claim never panics
  claim result.low == @start + least_distance(@lengths, @strides)
  claim result.high == @start + greatest_distance(@lengths, @strides)

  proof reaches_are_bounded(@lengths, @strides)
  var low = @start, high = @start
  for i, length in reverse @lengths {
    reach = (length - 1) * @strides[i]
    low += min(0, reach)
    high += max(0, reach)
  }

  Span { low, high }
}

// Whether every element, of `size` bytes, is inside a buffer. A caller may give any stride, so this
// stops as soon as an end is outside. An empty layout touches nothing, and needn't pass.
pub inline fn Layout.is_inside(self, size: Size, buffer_size: Size) -> Bool {
  claim result
    == (@start + least_distance(@lengths, @strides) >= 0
      and @start + greatest_distance(@lengths, @strides) + size <= buffer_size)

  if not (0 <= @start <= buffer_size - size) { return false }

  var below = @start, above = buffer_size - size - @start
  for i, length in @lengths {
    invariant below >= 0 and above >= 0
    invariant below + least_distance(@lengths[i..], @strides[i..])
      == @start + least_distance(@lengths, @strides)
    invariant above - greatest_distance(@lengths[i..], @strides[i..])
      == buffer_size - size - @start - greatest_distance(@lengths, @strides)

    reach = (length - 1).checked_mul(@strides[i]) else return false
    if reach < -below or reach > above { return false }
    if reach < 0 { below += reach } else { above -= reach }
  }

  true
}

// No element of a layout that was accepted sticks out of its buffer.
pub proof fn accepted_is_inside(layout: Layout, size: Size, buffer_size: Size, position: [Int]) {
  require is_position(layout.lengths, position)
  claim if layout.is_empty() or layout.is_inside(size, buffer_size) {
    0 <= layout.address(position) and layout.address(position) + size <= buffer_size
  }

  distance_is_bounded(layout.lengths, layout.strides, position)
  has_no_empty_axis(layout.lengths, position)  // A layout that has a position isn't empty.
}

pub proof fn has_no_empty_axis(lengths: [Size], position: [Int]) {
  require is_position(lengths, position)
  claim every length in lengths { length > 0 }

  if lengths.size > 0 { has_no_empty_axis(lengths[1..], position[1..]) }
}
