// Why a walk that's made from some layouts has their addresses, though it stretches them and leaves
// out the axes of length one.

part of walk

// The strides that take a layout through a shape with this many axes.
spec fn stretched(layout: Layout, axes: Int) -> [Int] {
  require axes >= 0
  claim result.size == axes

  range_list(0, axes).map(i => {
    own = i - axes + layout.lengths.size
    if 0 <= own < layout.lengths.size and layout.lengths[own] != 1 {
      layout.strides[own]
    } else {
      0
    }
  })
}

// Stretching the strides comes to the same as shrinking the position, in the last `count` axes.
proof fn stretching_keeps(layout: Layout, position: [Int], count: Int) {
  spec own = max(0, layout.lengths.size - count)
  spec wide = max(0, position.size - count)

  require count >= 0

  claim distance(layout.strides[own..], layout.own_position(position)[own..])
    == distance(stretched(layout, position.size)[wide..], position[wide..])

  if count > 0 { stretching_keeps(layout, position, count - 1) }
}

// The items for the axes that aren't of length one.
spec fn without_ones<T: Exact>(items: [T], lengths: [Size]) -> [T] {
  claim result.size <= lengths.size

  if items.size == 0 or lengths.size == 0 { return [] }
  rest = without_ones(items[1..], lengths[1..])
  if lengths[0] == 1 { rest } else { [items[0]] + rest }
}

// The position with an index of zero put back for each of those axes.
spec fn with_ones(position: [Int], lengths: [Size]) -> [Int] {
  if lengths.size == 0 { return [] }
  if lengths[0] == 1 or position.size == 0 { return [0] + with_ones(position, lengths[1..]) }
  [position[0]] + with_ones(position[1..], lengths[1..])
}

proof fn ones_drop_out(lengths: [Size], position: [Int]) {
  require is_position(lengths, position)
  claim is_position(without_ones(lengths, lengths), without_ones(position, lengths))

  if lengths.size > 0 { ones_drop_out(lengths[1..], position[1..]) }
}

proof fn ones_add_nothing(lengths: [Size], strides: [Int], position: [Int]) {
  require is_position(lengths, position), strides.size == lengths.size
  claim distance(without_ones(strides, lengths), without_ones(position, lengths))
    == distance(strides, position)

  if lengths.size > 0 { ones_add_nothing(lengths[1..], strides[1..], position[1..]) }
}

proof fn ones_go_back(lengths: [Size], position: [Int]) {
  require is_position(without_ones(lengths, lengths), position)
  claim is_position(lengths, with_ones(position, lengths))
  claim without_ones(with_ones(position, lengths), lengths) == position

  if lengths.size > 0 {
    ones_go_back(lengths[1..], if lengths[0] == 1 { position } else { position[1..] })
  }
}

// Each loop that's left at least doubles the count, which is why 64 are enough.
proof fn ones_dont_count(lengths: [Size]) {
  claim count_of(without_ones(lengths, lengths)) == count_of(lengths)
  claim count_of(lengths) == 0 or count_of(lengths) >= 1 << without_ones(lengths, lengths).size

  if lengths.size > 0 { ones_dont_count(lengths[1..]) }
}

// Whether the walk has a loop for each axis of the first layout that's before `axis` and needs one.
spec fn Walk.is_made_up_to(self, layouts: [Layout; n], axis: Int) -> Bool {
  require n > 0

  lengths = layouts[0].lengths
  0 <= axis <= lengths.size
    and @shape() + without_ones(lengths[axis..], lengths[axis..]) == without_ones(lengths, lengths)
    and every k in 0..n {
      strides = stretched(layouts[k], lengths.size)
      @starts[k] == layouts[k].start
        and @steps(k) + without_ones(strides[axis..], lengths[axis..])
          == without_ones(strides, lengths)
    }
}

proof fn made_walk_agrees<n, room>(walk: Walk<n, room>, layouts: [Layout; n], position: [Int]) {
  spec lengths = layouts[0].lengths

  require n > 0, walk.is_made_up_to(layouts, lengths.size), is_position(lengths, position)

  claim walk.has(without_ones(position, lengths))
  claim walk.agrees(without_ones(position, lengths), layouts, position)

  position_by_axes(lengths, position)
  ones_drop_out(lengths, position)
  prove every k in 0..n {
    walk.address(k, without_ones(position, lengths)) == layouts[k].stretched_address(position)
  } by {
    stretching_keeps(layouts[k], position, max(position.size, layouts[k].lengths.size))
    ones_add_nothing(lengths, stretched(layouts[k], lengths.size), position)
  }
}

proof fn made_walk_follows<n, room>(walk: Walk<n, room>, layouts: [Layout; n]) {
  spec lengths = layouts[0].lengths

  require n > 0, walk.is_made_up_to(layouts, lengths.size)

  claim walk.follows(layouts)

  ones_dont_count(lengths)
  prove every at: Position {
    if is_position(lengths, at.indexes) { walk.reaches(layouts, at.indexes) }
  } by {
    made_walk_agrees(walk, layouts, at.indexes)
  }

  prove every own: Position {
    if walk.has(own.indexes) { walk.keeps_to(layouts, own.indexes) }
  } by {
    at = Position { indexes: with_ones(own.indexes, lengths) }
    ones_go_back(lengths, own.indexes)
    made_walk_agrees(walk, layouts, at.indexes)
  }
}

pub proof fn likeness_follows<n, room>(layouts: [Layout; n], a: Walk<n, room>, b: Walk<n, room>) {
  require n > 0, a.follows(layouts), b.is_like(a)
  claim b.follows(layouts)
}

proof fn loops_have_room(lengths: [Size], room: Int) {
  require 0 < count_of(lengths) <= Int.max_value(), lengths.size <= room or room >= any_loops
  claim without_ones(lengths, lengths).size <= room

  ones_dont_count(lengths)
}

// A stretched layout only ever gives its own elements.
pub proof fn stretched_is_own(layout: Layout, to: Layout, position: [Int]) {
  require stretches(layout, to), is_position(to.lengths, position)
  claim is_position(layout.lengths, layout.own_position(position))
}

// So each operand of a walk stays within its layout's span.
pub proof fn follower_is_within<n, room>(walk: Walk<n, room>, layouts: [Layout; n], k: Int) {
  spec layout = layouts[k]
  spec low = layout.start + least_distance(layout.lengths, layout.strides)
  spec high = layout.start + greatest_distance(layout.lengths, layout.strides)

  require 0 <= k < n, walk.follows(layouts), stretches(layout, layouts[0])
  require count_of(layouts[0].lengths) > 0

  claim low <= walk.starts[k] + least_distance(walk.shape(), walk.steps(k))
  claim walk.starts[k] + greatest_distance(walk.shape(), walk.steps(k)) <= high

  prove every at: Position {
    if is_position(layouts[0].lengths, at.indexes) {
      low <= layout.stretched_address(at.indexes) <= high
    }
  } by {
    stretched_is_own(layout, layouts[0], at.indexes)
    distance_is_bounded(layout.lengths, layout.strides, layout.own_position(at.indexes))
  }

  ends_are_within(walk.shape(), walk.steps(k), low - walk.starts[k], high - walk.starts[k])
}

pub proof fn follower_is_bounded<n, room>(walk: Walk<n, room>, layouts: [Layout; n]) {
  require can_walk(layouts, room), walk.follows(layouts)
  claim walk.is_bounded()

  prove every k in 0..n { walk.layout(k).is_bounded() } by { follower_is_within(walk, layouts, k) }
}
