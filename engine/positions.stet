// Lemmas about positions, distances and counts, for the proofs of walks, tiles and parts.

import ./layout { count_of, distance, greatest_distance, is_position, least_distance }

// Claims range over these, since their indexes have no limit.
pub spec data Position { indexes: List<Int> }

pub proof fn position_by_axes(lengths: [Size], position: [Int]) {
  claim is_position(lengths, position)
    == (position.size == lengths.size
      and every i in 0..lengths.size { 0 <= position[i] < lengths[i] })

  if lengths.size > 0 and position.size > 0 { position_by_axes(lengths[1..], position[1..]) }
}

pub proof fn distance_splits(strides: [Int], position: [Int], at: Int) {
  require position.size == strides.size, 0 <= at <= strides.size
  claim distance(strides, position)
    == distance(strides[..at], position[..at]) + distance(strides[at..], position[at..])

  if at > 0 { distance_splits(strides[1..], position[1..], at - 1) }
}

pub proof fn count_splits(lengths: [Size], at: Int) {
  require 0 <= at <= lengths.size
  claim count_of(lengths) == count_of(lengths[..at]) * count_of(lengths[at..])

  if at > 0 { count_splits(lengths[1..], at - 1) }
}

// These two set the axes `from..to` apart from those outside and inside them.
pub proof fn distance_around(strides: [Int], position: [Int], from: Int, to: Int) {
  require position.size == strides.size, 0 <= from <= to <= strides.size
  claim distance(strides, position)
    == distance(strides[..from], position[..from])
      + distance(strides[from..to], position[from..to])
      + distance(strides[to..], position[to..])

  distance_splits(strides, position, to)                // This splits off the inner axes,
  distance_splits(strides[..to], position[..to], from)  // and this the outer ones.
}

pub proof fn count_around(lengths: [Size], from: Int, to: Int) {
  require 0 <= from <= to <= lengths.size
  claim count_of(lengths)
    == count_of(lengths[..from]) * count_of(lengths[from..to]) * count_of(lengths[to..])

  count_splits(lengths, to)          // This splits off the inner axes,
  count_splits(lengths[..to], from)  // and this the outer ones.
}

// The position with the greatest distance, or with the least.
spec fn furthest(lengths: [Size], strides: [Int], is_up: Bool) -> [Int] {
  if lengths.size == 0 or strides.size == 0 { return [] }
  index = if (strides[0] > 0) == is_up { lengths[0] - 1 } else { 0 }
  [index] + furthest(lengths[1..], strides[1..], is_up)
}

proof fn ends_are_reached(lengths: [Size], strides: [Int], is_up: Bool) {
  require strides.size == lengths.size, count_of(lengths) > 0
  claim is_position(lengths, furthest(lengths, strides, is_up))
  claim distance(strides, furthest(lengths, strides, is_up))
    == if is_up { greatest_distance(lengths, strides) } else { least_distance(lengths, strides) }

  if lengths.size > 0 { ends_are_reached(lengths[1..], strides[1..], is_up) }
}

// What bounds every position's distance bounds the least and the greatest.
pub proof fn ends_are_within(lengths: [Size], strides: [Int], low: Int, high: Int) {
  require strides.size == lengths.size, count_of(lengths) > 0
  require every at: Position {
    if is_position(lengths, at.indexes) { low <= distance(strides, at.indexes) <= high }
  }

  claim low <= least_distance(lengths, strides) and greatest_distance(lengths, strides) <= high

  ends_are_reached(lengths, strides, false)
  ends_are_reached(lengths, strides, true)
}

pub proof fn one_more_axis(lengths: [Size], strides: [Int], length: Size, stride: Int) {
  require strides.size == lengths.size
  claim count_of(lengths + [length]) == count_of(lengths) * length
  claim least_distance(lengths + [length], strides + [stride])
    == least_distance(lengths, strides) + min(0, (length - 1) * stride)
  claim greatest_distance(lengths + [length], strides + [stride])
    == greatest_distance(lengths, strides) + max(0, (length - 1) * stride)

  if lengths.size > 0 { one_more_axis(lengths[1..], strides[1..], length, stride) }
}
