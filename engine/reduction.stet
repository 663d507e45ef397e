// The operations in which each answer comes from all the elements along some axes of the input.

import ./converting { totals_fit, write_totals }
import ./elementwise
import ./folding { Reduction }
import ./conversion_loops
import ./layout { Layout, Span, count_of, greatest_distance, least_distance }
import ./plan { Plan }
import ./positions { one_more_axis }
import ./ranges { holds_all, is_integer }
import ./sweeps { tiles_in_a_part }
import ./tiles { Capacity, most_in }
import ./totals { Reducer, holds_sum }
import ./view { Element, Input, Problem, View, single_byte }
import ./walk { any_loops, few_loops }

pub fn reduce(
  reduction: Reduction,
  edit buffer: [u8],
  output: View,
  input: Input,
  axes: [Size],
  capacity: Capacity,
) fails Problem {
  claim if fails { buffer == old buffer }

  if input.view.shape.size <= few_loops {
    reduce_in<few_loops>(reduction, edit buffer, output, input, axes, capacity)
  } else {
    reduce_in<any_loops>(reduction, edit buffer, output, input, axes, capacity)
  }
}

fn reduce_in<room>(
  reduction: Reduction,
  edit buffer: [u8],
  output: View,
  input: Input,
  axes: [Size],
  capacity: Capacity,
) fails Problem {
  proved require input.view.shape.size <= room or room >= any_loops
  claim if fails { buffer == old buffer }

  // An empty input is never read. Its answers are written by a conversion.
  spec is_empty = count_of(input.view.shape) == 0
  claim before Plan<2, room>.write(examined, _, _, _, _, _, _) {
    is_empty or (examined.writes(output) and examined.serves_in_part(1, input))
  }

  spec out_size = old buffer.size
  claim before Plan.write {
    output.is_inside(out_size) and (is_empty or input.is_inside(out_size))
  }

  // The plan spares all that's within its reach, and each answer's terms are.
  claim before Plan<2, room>.write(examined, _, _, _, _, _, _) {
    is_empty or (last Reducer<room>.new returned made and made.keeps_within(examined.reaches[1]))
  }

  // The search for overflow is decided by the count of the terms in one answer.
  claim before can_overflow(how, from, to, count) {
    how == reduction
      and from == input.view.element
      and to == output.element
      and count > 0
      and count * count_of(output.shape) == count_of(input.view.shape)
  }

  claim before Plan.write(can_overflow: is_checked) {
    is_empty or (last can_overflow returned answer and answer == is_checked)
  }

  out_layout = output.layout(buffer.size, :output)
  in_layout = input.view.layout(input.buffer_size(buffer.size), :input)
  (kept_axes, reduced_axes) = split(in_layout, axes, out_layout)
  (kept, reduced) = (kept_axes.layout(in_layout.start), reduced_axes.layout(0))
  (from, to) = (input.view.element, output.element)
  if from.is_float != to.is_float { fail :wrong_element(:input) }
  if out_layout.is_empty() { return }
  if reduced.is_empty() {
    identity = Input { buffer: :separate([identity_of(reduction)]), view: single_byte }
    return elementwise.convert(edit buffer, output, identity, capacity)
  }

  // A tile counts once for every 32 bytes of terms that each of its answers has.
  count = reduced.count() else panic("the whole input has a count")
  effort = (count / (32 / from.size)).clamp(1, tiles_in_a_part)
  var plan = Plan<2, room>.new([out_layout, kept], to.size, effort)
  span = reduced.span()
  plan.protect(1, input, in_layout, Span { low: span.low, high: span.high + from.size - 1 })

  outputs = out_layout.count() else panic("the output has a count")
  reducer = Reducer<room>.new(reduction, from, reduced, outputs, most_in(capacity, from.size))
  plan.write(
    edit buffer,
    [:same_as_output, input.buffer],
    most_in(capacity, 16),
    can_overflow(reduction, from, to, count),
    (edit scratch, tile, buffers) => {
      reducer.work_out(edit scratch.totals, tile.shape, buffers[1].bytes([]), tile.blocks[1])
      totals_fit(edit scratch, to, tile.shape)
    },
    (edit scratch, edit out, tile, buffers) => {
      reducer.work_out(edit scratch.totals, tile.shape, buffers[1].bytes(out), tile.blocks[1])
      write_totals(edit scratch, to, tile.shape, edit out, tile.blocks[0])
    },
  )
}

// Some of the input's axes.
type Axes { lengths: List<Size> = [], strides: List<Int> = [] }
  claim @lengths.size == @strides.size

spec fn Axes.least(self) -> Int { least_distance(@lengths, @strides) }

spec fn Axes.greatest(self) -> Int { greatest_distance(@lengths, @strides) }

fn Axes.push(edit self, length: Size, stride: Int) {
  claim @lengths == old @lengths + [length] and @strides == old @strides + [stride]
  claim count_of(@lengths) == count_of(old @lengths) * length
  claim @least() == (old self).least() + min(0, (length - 1) * stride)
  claim @greatest() == (old self).greatest() + max(0, (length - 1) * stride)

  proof one_more_axis(@lengths, @strides, length, stride)
  @lengths.push(length)
  @strides.push(stride)
}

fn Axes.layout(self, start: Int) -> Layout {
  Layout { start, lengths: @lengths, strides: @strides }
}

// Parts the input's axes into those that are kept, which have to have the output's shape, and those
// that are reduced. An element's address is the sum of its addresses in the two.
fn split(input: Layout, axes: [Size], output: Layout) -> (Axes, Axes) fails Problem {
  claim if succeeds {
    (kept, reduced) = result
    kept.lengths == output.lengths
      and max(kept.lengths.size, reduced.lengths.size) <= input.lengths.size
      and count_of(kept.lengths) * count_of(reduced.lengths) == count_of(input.lengths)
      and kept.least() + reduced.least() == least_distance(input.lengths, input.strides)
      and kept.greatest() + reduced.greatest() == greatest_distance(input.lengths, input.strides)
  }

  claim never panics

  var is_reduced = List.filled(input.lengths.size, false)
  for axis in axes {
    if axis >= is_reduced.size or is_reduced[axis] { fail :wrong_axis(axis) }
    is_reduced[axis] = true
  }

  var kept = Axes {}, reduced = Axes {}
  for i, length in input.lengths {
    spec lengths = input.lengths[i..]
    spec strides = input.strides[i..]

    invariant kept.lengths.size <= i and reduced.lengths.size <= i
    invariant count_of(kept.lengths) * count_of(reduced.lengths) * count_of(lengths)
      == count_of(input.lengths)
    invariant kept.least() + reduced.least() + least_distance(lengths, strides)
      == least_distance(input.lengths, input.strides)
    invariant kept.greatest() + reduced.greatest() + greatest_distance(lengths, strides)
      == greatest_distance(input.lengths, input.strides)

    if not is_reduced[i] {
      kept.push(length, input.strides[i])
      continue
    }

    reduced.push(length, input.strides[i])
    if output.lengths.size == input.lengths.size { kept.push(1, 0) }
  }

  if kept.lengths != output.lengths { fail :wrong_shape(:input) }
  (kept, reduced)
}

// The answer for no elements.
fn identity_of(reduction: Reduction) -> u8 fails Problem {
  match reduction {
    :sum => 0
    :product => 1
    :min | :max => fail :nothing_to_compare
  }
}

fn can_overflow(reduction: Reduction, from: Element, to: Element, count: Int) -> Bool {
  // A min or a max is one of the terms. A product is always checked.
  claim if is_integer(to) and count > 0 and not result {
    reduction is not :product and holds_all(to, from, if reduction is :sum { count } else { 1 })
  }

  not to.is_float and match reduction {
    :sum => not holds_sum(to, from, count)
    :product => true
    :min | :max => not conversion_loops.always_fits(from, to)
  }
}
