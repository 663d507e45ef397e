// Why turning, swapping and merging loops leaves a walk's addresses as they were.

part of walk

// Whether the walks have the same loops outside and inside `a`'s loops `from..to`.
spec fn agree_around<n, room>(a: Walk<n, room>, b: Walk<n, room>, from: Int, to: Int) -> Bool {
  b_to = to + b.depth - a.depth
  0 <= from <= to <= a.depth
    and from <= b_to
    and a.lengths[..from] == b.lengths[..from]
    and a.lengths[to..a.depth] == b.lengths[b_to..b.depth]
    and every k in 0..n {
      a.strides[k][..from] == b.strides[k][..from]
        and a.strides[k][to..a.depth] == b.strides[k][b_to..b.depth]
    }
}

// It's enough to find indexes for just the loops that differ.
proof fn visit_is_found<n, room>(
  a: Walk<n, room>,
  b: Walk<n, room>,
  from: Int,
  to: Int,
  at: [Int],
  found: [Int],
) {
  spec b_to = to + b.depth - a.depth

  require agree_around(a, b, from, to), a.has(at), at.size == a.depth
  require found.size == b_to - from, is_position(b.lengths[from..b_to], found)
  require every k in 0..n {
    a.starts[k] + distance(a.strides[k][from..to], at[from..to])
      == b.starts[k] + distance(b.strides[k][from..b_to], found)
  }

  claim b.repeats(a, at)

  other = Position { indexes: at[..from] + found + at[to..] }
  position_by_axes(a.shape(), at)
  position_by_axes(b.lengths[from..b_to], found)
  position_by_axes(b.shape(), other.indexes)
  prove b.has(other.indexes)
  prove other.indexes[..from] == at[..from] and other.indexes[from..b_to] == found
  prove other.indexes[b_to..] == at[to..]
  prove every k in 0..n { b.address(k, other.indexes) == a.address(k, at) } by {
    distance_around(a.steps(k), at, from, to)
    distance_around(b.steps(k), other.indexes, from, b_to)
  }
}

proof fn count_is_kept<n, room>(a: Walk<n, room>, b: Walk<n, room>, from: Int, to: Int) {
  require agree_around(a, b, from, to)
  require count_of(a.lengths[from..to]) == count_of(b.lengths[from..to + b.depth - a.depth])
  claim count_of(a.shape()) == count_of(b.shape())

  count_around(a.shape(), from, to)
  count_around(b.shape(), from, to + b.depth - a.depth)
}

spec fn is_turned<n, room>(a: Walk<n, room>, b: Walk<n, room>, i: Int) -> Bool {
  a.depth == b.depth
    and agree_around(a, b, i, i + 1)
    and a.lengths[i] == b.lengths[i]
    and every k in 0..n {
      b.strides[k][i] == -a.strides[k][i]
        and b.starts[k] == a.starts[k] + (a.lengths[i] - 1) * a.strides[k][i]
    }
}

proof fn turned_covers<n, room>(a: Walk<n, room>, b: Walk<n, room>, i: Int) {
  require is_turned(a, b, i)
  claim b.covers(a)

  prove every at: Position {
    if a.has(at.indexes) { b.repeats(a, at.indexes) }
  } by {
    position_by_axes(a.shape(), at.indexes)
    visit_is_found(a, b, i, i + 1, at.indexes, [a.lengths[i] - 1 - at.indexes[i]])
  }
}

proof fn turning_keeps<n, room>(a: Walk<n, room>, b: Walk<n, room>, i: Int) {
  require is_turned(a, b, i)
  claim b.is_like(a)

  turned_covers(a, b, i)  // A turn undoes itself, so this serves both ways.
  turned_covers(b, a, i)
}

spec fn is_swapped<n, room>(a: Walk<n, room>, b: Walk<n, room>, i: Int) -> Bool {
  a.depth == b.depth
    and agree_around(a, b, i, i + 2)
    and a.lengths[i] == b.lengths[i + 1]
    and a.lengths[i + 1] == b.lengths[i]
    and every k in 0..n {
      a.starts[k] == b.starts[k]
        and a.strides[k][i] == b.strides[k][i + 1]
        and a.strides[k][i + 1] == b.strides[k][i]
    }
}

proof fn swapped_covers<n, room>(a: Walk<n, room>, b: Walk<n, room>, i: Int) {
  require is_swapped(a, b, i)
  claim b.covers(a)

  prove every at: Position {
    if a.has(at.indexes) { b.repeats(a, at.indexes) }
  } by {
    position_by_axes(a.shape(), at.indexes)
    visit_is_found(a, b, i, i + 2, at.indexes, [at.indexes[i + 1], at.indexes[i]])
  }
}

proof fn swapping_keeps<n, room>(a: Walk<n, room>, b: Walk<n, room>, i: Int) {
  require is_swapped(a, b, i)
  claim b.is_like(a)

  swapped_covers(a, b, i)  // A swap undoes itself, so this serves both ways.
  swapped_covers(b, a, i)
  count_is_kept(a, b, i, i + 2)
}

// Whether `b`'s loop `i` stands for `a`'s loops `i` and `i + 1`.
spec fn is_merged<n, room>(a: Walk<n, room>, b: Walk<n, room>, i: Int) -> Bool {
  a.depth == b.depth + 1
    and agree_around(a, b, i, i + 2)
    and b.lengths[i] == a.lengths[i] * a.lengths[i + 1]
    and every k in 0..n {
      a.starts[k] == b.starts[k]
        and b.strides[k][i] == a.strides[k][i + 1]
        and a.strides[k][i] == a.lengths[i + 1] * a.strides[k][i + 1]
    }
}

proof fn merging_keeps<n, room>(a: Walk<n, room>, b: Walk<n, room>, i: Int) {
  require is_merged(a, b, i)
  claim b.is_like(a)

  inner = a.lengths[i + 1]
  prove every at: Position {
    if a.has(at.indexes) { b.repeats(a, at.indexes) }
  } by {
    position_by_axes(a.shape(), at.indexes)
    visit_is_found(a, b, i, i + 2, at.indexes, [at.indexes[i] * inner + at.indexes[i + 1]])
  }

  prove every at: Position {
    if b.has(at.indexes) { a.repeats(b, at.indexes) }
  } by {
    position_by_axes(b.shape(), at.indexes)
    visit_is_found(b, a, i, i + 1, at.indexes, [at.indexes[i] / inner, at.indexes[i] % inner])
  }

  count_is_kept(a, b, i, i + 2)
}

pub proof fn likeness_carries<n, room>(a: Walk<n, room>, b: Walk<n, room>, c: Walk<n, room>) {
  require b.is_like(a), c.is_like(b)
  claim c.is_like(a)
}

pub proof fn likeness_is_bounded<n, room>(a: Walk<n, room>, b: Walk<n, room>) {
  require a.is_bounded(), b.is_like(a)
  claim b.is_bounded()

  prove every k in 0..n { b.layout(k).is_bounded() } by {
    low = a.starts[k] + least_distance(a.shape(), a.steps(k))
    high = a.starts[k] + greatest_distance(a.shape(), a.steps(k))
    prove every at: Position {
      if a.has(at.indexes) { low <= a.address(k, at.indexes) <= high }
    } by {
      distance_is_bounded(a.shape(), a.steps(k), at.indexes)
    }

    ends_are_within(b.shape(), b.steps(k), low - b.starts[k], high - b.starts[k])
  }
}

// Each position of `b` is one of `a`'s, in the pass `pass` of its outermost loop.
proof fn pass_is_covered<n, room>(a: Walk<n, room>, b: Walk<n, room>, pass: Int) {
  require a.depth == b.depth + 1, 0 <= pass < a.lengths[0], b.shape() == a.shape()[1..]
  require every k in 0..n {
    b.steps(k) == a.steps(k)[1..] and b.starts[k] == a.starts[k] + pass * a.strides[k][0]
  }

  claim a.covers(b)

  prove every at: Position {
    if b.has(at.indexes) { a.repeats(b, at.indexes) }
  } by {
    own = Position { indexes: [pass] + at.indexes }
    prove own.indexes[1..] == at.indexes
    prove if b.has(at.indexes) {
      a.has(own.indexes)
        and every k in 0..n { a.address(k, own.indexes) == b.address(k, at.indexes) }
    }
  }
}

// The same for several passes, from `first` on.
pub proof fn passes_are_covered<n, room>(a: Walk<n, room>, b: Walk<n, room>, first: Int) {
  require a.depth == b.depth > 0, b.strides == a.strides, b.shape()[1..] == a.shape()[1..]
  require 0 <= first <= a.lengths[0] - b.lengths[0]
  require every k in 0..n { b.starts[k] == a.starts[k] + first * a.strides[k][0] }

  claim a.covers(b)

  prove every at: Position {
    if b.has(at.indexes) { a.repeats(b, at.indexes) }
  } by {
    if b.has(at.indexes) {
      own = Position { indexes: [first + at.indexes[0]] + at.indexes[1..] }
      prove own.indexes[1..] == at.indexes[1..]
      prove a.has(own.indexes)
      prove every k in 0..n { a.address(k, own.indexes) == b.address(k, at.indexes) }
    }
  }
}

pub proof fn covering_carries<n, room>(a: Walk<n, room>, b: Walk<n, room>, c: Walk<n, room>) {
  require a.covers(b), b.covers(c)
  claim a.covers(c)
}

pub proof fn likeness_covers<n, room>(a: Walk<n, room>, b: Walk<n, room>) {
  require b == a or b.is_like(a)
  claim a.covers(b)
}
