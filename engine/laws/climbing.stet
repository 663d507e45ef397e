// Why the search can't miss a pair of elements that touch.

part of weaving

pub spec fn has_none_between(lengths: [Size], strides: [Int], low: Int, high: Int) -> Bool {
  lengths.size == strides.size
    and every i, length in lengths { length <= 1 or not (low < strides[i].abs() < high) }
}

spec fn step_count(lengths: [Size], strides: [Int], stride: Int) -> Int {
  if lengths.size == 0 or strides.size == 0 { return 0 }
  own = if lengths[0] > 1 and strides[0].abs() == stride { lengths[0] - 1 } else { 0 }
  own + step_count(lengths[1..], strides[1..], stride)
}

spec fn highest_climb(lengths: [Size], strides: [Int], limit: Int) -> Int {
  if lengths.size == 0 or strides.size == 0 { return 0 }
  own = if lengths[0] > 1 and strides[0].abs() < limit {
    (lengths[0] - 1) * strides[0].abs()
  } else {
    0
  }

  own + highest_climb(lengths[1..], strides[1..], limit)
}

// How many steps an index is above the lowest end of its axis.
spec fn steps_up(length: Size, stride: Int, index: Int) -> Int {
  if stride < 0 { length - 1 - index } else { index }
}

// How far the element at `position` is above the lowest, by the strides shorter than `limit`.
spec fn climb(lengths: [Size], strides: [Int], position: [Int], limit: Int) -> Int {
  if lengths.size == 0 or strides.size == 0 or position.size == 0 { return 0 }
  own = if strides[0].abs() < limit { steps_up(lengths[0], strides[0], position[0]) } else { 0 }
  own * strides[0].abs() + climb(lengths[1..], strides[1..], position[1..], limit)
}

spec fn steps_taken(lengths: [Size], strides: [Int], position: [Int], stride: Int) -> Int {
  if lengths.size == 0 or strides.size == 0 or position.size == 0 { return 0 }
  own = if strides[0].abs() == stride { steps_up(lengths[0], strides[0], position[0]) } else { 0 }
  own + steps_taken(lengths[1..], strides[1..], position[1..], stride)
}

// A climb is some steps of its longest stride, and then a climb by the shorter ones.
proof fn climb_splits(lengths: [Size], strides: [Int], position: [Int], stride: Int, limit: Int) {
  require is_position(lengths, position), has_none_between(lengths, strides, stride, limit)
  require 0 <= stride < limit
  claim climb(lengths, strides, position, limit)
    == steps_taken(lengths, strides, position, stride) * stride
      + climb(lengths, strides, position, stride)
  claim 0 <= steps_taken(lengths, strides, position, stride) <= step_count(lengths, strides, stride)
  claim 0 <= climb(lengths, strides, position, stride) <= highest_climb(lengths, strides, stride)
  claim stride > 0 or climb(lengths, strides, position, stride) == 0

  if lengths.size > 0 {
    climb_splits(lengths[1..], strides[1..], position[1..], stride, limit)
  }
}

proof fn whole_climb(lengths: [Size], strides: [Int], position: [Int], limit: Int) {
  require is_position(lengths, position), strides.size == lengths.size
  require every i, length in lengths { length <= 1 or strides[i].abs() < limit }
  claim climb(lengths, strides, position, limit)
    == distance(strides, position) - least_distance(lengths, strides)

  if lengths.size > 0 {
    whole_climb(lengths[1..], strides[1..], position[1..], limit)
  }
}

pub spec fn touch(
  a: Layout,
  a_size: Int,
  in_a: Position,
  b: Layout,
  b_size: Int,
  in_b: Position,
) -> Bool {
  is_position(a.lengths, in_a.indexes)
    and is_position(b.lengths, in_b.indexes)
    and -a_size < a.address(in_a.indexes) - b.address(in_b.indexes) < b_size
}

// Whether `a`'s climb to `in_a` leads `b`'s to `in_b` by `lead`, or by up to `slack` more.
spec fn leads_by(
  a: Layout,
  in_a: Position,
  b: Layout,
  in_b: Position,
  limit: Int,
  lead: Int,
  slack: Int,
) -> Bool {
  ahead = climb(a.lengths, a.strides, in_a.indexes, limit)
    - climb(b.lengths, b.strides, in_b.indexes, limit)
  is_position(a.lengths, in_a.indexes)
    and is_position(b.lengths, in_b.indexes)
    and lead <= ahead <= lead + slack
}

spec fn Branch.has(self, a: Layout, in_a: Position, b: Layout, in_b: Position, slack: Int) -> Bool {
  any k in 0..@count {
    leads_by(a, in_a, b, in_b, @limit, @lead - k * @limit, slack)
  }
}

spec fn steps_ahead(a: Layout, in_a: [Int], b: Layout, in_b: [Int], stride: Int) -> Int {
  steps_taken(a.lengths, a.strides, in_a, stride) - steps_taken(b.lengths, b.strides, in_b, stride)
}

// A pair that has such a lead takes one of the numbers of steps that are tried.
proof fn leads_split(a: Layout, b: Layout, stride: Int, limit: Int, lead: Int, slack: Int) {
  require has_none_between(a.lengths, a.strides, stride, limit)
  require has_none_between(b.lengths, b.strides, stride, limit), 0 <= stride < limit
  claim every in_a: Position, in_b: Position {
    steps = steps_ahead(a, in_a.indexes, b, in_b.indexes, stride)
    if leads_by(a, in_a, b, in_b, limit, lead, slack) {
      leads_by(a, in_a, b, in_b, stride, lead - steps * stride, slack)
        and -step_count(b.lengths, b.strides, stride)
          <= steps
          <= step_count(a.lengths, a.strides, stride)
        and lead - highest_climb(a.lengths, a.strides, stride) <= steps * stride
        and steps * stride <= lead + slack + highest_climb(b.lengths, b.strides, stride)
        and (stride > 0 or lead <= 0 <= lead + slack)
    }
  } by {
    climb_splits(a.lengths, a.strides, in_a.indexes, stride, limit)
    climb_splits(b.lengths, b.strides, in_b.indexes, stride, limit)
  }
}

proof fn touching_is_leading(a: Layout, a_size: Size, b: Layout, b_size: Size, whole: Branch) {
  require a.is_bounded(), b.is_bounded(), whole.limit > 1 << 56
  require whole.lead == b.span().low - a.span().low - a_size + 1
  claim every in_a: Position, in_b: Position {
    if touch(a, a_size, in_a, b, b_size, in_b) { whole.has(a, in_a, b, in_b, a_size + b_size - 2) }
  } by {
    whole_climb(a.lengths, a.strides, in_a.indexes, whole.limit)
    whole_climb(b.lengths, b.strides, in_b.indexes, whole.limit)
  }
}

proof fn rest_is_enough(branch: Branch, a: Layout, b: Layout, slack: Int) {
  claim every in_a: Position, in_b: Position {
    if branch.has(a, in_a, b, in_b, slack) {
      leads_by(a, in_a, b, in_b, branch.limit, branch.lead, slack)
        or (branch.rest() is some(rest) and rest.has(a, in_a, b, in_b, slack))
    }
  }
}
