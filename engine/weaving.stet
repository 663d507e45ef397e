// Searches for a byte that two views share, when they're woven together too closely for a quicker
// test. Two elements are apart by some number of steps of each stride. So this goes from the
// longest stride to the shortest, and tries each number of steps that the shorter ones could make
// up for.

part laws/climbing

import ./layout {
  Layout, Span, distance, greatest_distance, is_position, least_distance, reaches_are_bounded,
}
import ./positions { Position }

// In general this is a knapsack problem, so the search has to be able to give up. Views that are
// cut from one array have two or three numbers to try for each axis.
pub const most_tries = 1 << 17

// A climb is some steps upward from a view's lowest element, by strides shorter than `limit`. The
// views touch if a climb in one leads a climb in the other by `lead`, or by a few bytes more. There
// are `count` such leads still to try, each `limit` less than the last.
type Branch { limit: Int, lead: Int, count: Int }
  claim 0 < @limit <= (1 << 56) + 1 and @count > 0
  claim -(1 << 60) <= @lead - (@count - 1) * @limit and @lead <= 1 << 60

// True only if no element of `a` touches one of `b`. It's exact unless it runs out of tries, and
// two for each pair of elements are always enough.
pub fn miss_each_other(a: Layout, a_size: Size, b: Layout, b_size: Size, tries: Size) -> Bool {
  proved require a.is_bounded(), b.is_bounded()
  claim if result {
    every in_a: Position, in_b: Position { not touch(a, a_size, in_a, b, b_size, in_b) }
  }

  claim never panics

  slack = a_size + b_size - 2
  whole = Branch { limit: (1 << 56) + 1, lead: b.span().low - a.span().low - a_size + 1, count: 1 }
  proof touching_is_leading(a, a_size, b, b_size, whole)

  // This isn't a recursion, since one would double the stack that the crate asks of its caller.
  var pending: List<Branch> = [whole]
  for _ in 0..tries {
    invariant every in_a: Position, in_b: Position {
      if touch(a, a_size, in_a, b, b_size, in_b) {
        any branch in pending { branch.has(a, in_a, b, in_b, slack) }
      }
    }

    branch = pending.pop() else break
    proof rest_is_enough(branch, a, b, slack)
    if branch.rest() is some(rest) { pending.push(rest) }

    stride = max(longest_below(a, branch.limit), longest_below(b, branch.limit))
    proof leads_split(a, b, stride, branch.limit, branch.lead, slack)
    if stride == 0 {
      if branch.lead <= 0 <= branch.lead + slack { return false }
    } else if branch.after_steps_of(stride, a, b, slack) is some(shorter) {
      pending.push(shorter)
    }
  }

  pending.is_empty()
}

// The leads after the first.
fn Branch.rest(self) -> Branch? {
  if @count == 1 { return none }
  Branch { limit: @limit, lead: @lead - @limit, count: @count - 1 }
}

// What's left of the first lead after each number of steps of the longest stride, if the shorter
// strides could make that up.
fn Branch.after_steps_of(self, stride: Int, a: Layout, b: Layout, slack: Int) -> Branch? {
  proved require a.is_bounded(), b.is_bounded(), 0 < stride < @limit, slack.abs() <= 1 << 57
  proved require has_none_between(a.lengths, a.strides, stride, @limit)
  proved require has_none_between(b.lengths, b.strides, stride, @limit)
  claim every in_a: Position, in_b: Position {
    if leads_by(a, in_a, b, in_b, @limit, @lead, slack) {
      result is some(shorter) and shorter.has(a, in_a, b, in_b, slack)
    }
  }

  claim never panics

  proof leads_split(a, b, stride, @limit, @lead, slack)
  first = max(-steps_of(b, stride), (@lead - reach_below(a, stride)).ceil_div(stride))
  last = min(steps_of(a, stride), (@lead + slack + reach_below(b, stride)).floor_div(stride))
  if first > last { return none }

  Branch { limit: stride, lead: @lead - first * stride, count: last - first + 1 }
}

// The size of the longest stride that's followed and is shorter than `limit`, or else zero.
pub fn longest_below(layout: Layout, limit: Int) -> Int {
  proved require layout.is_bounded()
  claim 0 <= result <= 1 << 56 and (result == 0 or result < limit)
  claim has_none_between(layout.lengths, layout.strides, result, limit)
  claim never panics

  var longest = 0
  for i, length in layout.lengths {
    if length > 1 and layout.strides[i].abs() < limit {
      longest = max(longest, layout.strides[i].abs())
    }
  }

  longest
}

// How many steps there are of this size, along all the axes that have it.
fn steps_of(layout: Layout, stride: Int) -> Int {
  proved require layout.is_bounded(), stride > 0
  claim result == step_count(layout.lengths, layout.strides, stride) and 0 <= result <= 1 << 56
  claim never panics

  proof reaches_are_bounded(layout.lengths, layout.strides)
  var steps = 0
  for i, length in reverse layout.lengths {
    invariant steps
      <= greatest_distance(layout.lengths[i..], layout.strides[i..])
        - least_distance(layout.lengths[i..], layout.strides[i..])

    if length > 1 and layout.strides[i].abs() == stride { steps += length - 1 }
  }

  steps
}

// How far all the steps that are shorter than `limit` go.
fn reach_below(layout: Layout, limit: Int) -> Int {
  proved require layout.is_bounded()
  claim result == highest_climb(layout.lengths, layout.strides, limit) and 0 <= result <= 1 << 56
  claim never panics

  proof reaches_are_bounded(layout.lengths, layout.strides)
  var reach = 0
  for i, length in reverse layout.lengths {
    invariant reach
      <= greatest_distance(layout.lengths[i..], layout.strides[i..])
        - least_distance(layout.lengths[i..], layout.strides[i..])

    if length > 1 and layout.strides[i].abs() < limit {
      reach += (length - 1) * layout.strides[i].abs()
    }
  }

  reach
}
