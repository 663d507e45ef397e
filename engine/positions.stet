// Lemmas about positions, distances and counts, for the proofs of walks, tiles and parts.

import ./layout { count_of, distance, is_position }

// Claims range over these, since their indexes have no limit.
pub spec data Position { indexes: List<Int> }

pub proof fn position_by_axes(lengths: [Size], position: [Int]) {
  claim is_position(lengths, position)
    == (position.size == lengths.size
      and every i in 0..lengths.size { 0 <= position[i] < lengths[i] })

  if lengths.size > 0 and position.size > 0 { position_by_axes(lengths[1..], position[1..]) }
}

pub proof fn distance_splits(strides: [Int], position: [Int], at: Int) {
  require position.size == strides.size, 0 <= at <= strides.size
  claim distance(strides, position)
    == distance(strides[..at], position[..at]) + distance(strides[at..], position[at..])

  if at > 0 { distance_splits(strides[1..], position[1..], at - 1) }
}

pub proof fn count_splits(lengths: [Size], at: Int) {
  require 0 <= at <= lengths.size
  claim count_of(lengths) == count_of(lengths[..at]) * count_of(lengths[at..])

  if at > 0 { count_splits(lengths[1..], at - 1) }
}

// These two set the axes `from..to` apart from those outside and inside them.
pub proof fn distance_around(strides: [Int], position: [Int], from: Int, to: Int) {
  require position.size == strides.size, 0 <= from <= to <= strides.size
  claim distance(strides, position)
    == distance(strides[..from], position[..from])
      + distance(strides[from..to], position[from..to])
      + distance(strides[to..], position[to..])

  distance_splits(strides, position, to)
  distance_splits(strides[..to], position[..to], from)
}

pub proof fn count_around(lengths: [Size], from: Int, to: Int) {
  require 0 <= from <= to <= lengths.size
  claim count_of(lengths)
    == count_of(lengths[..from]) * count_of(lengths[from..to]) * count_of(lengths[to..])

  count_splits(lengths, to)
  count_splits(lengths[..to], from)
}
