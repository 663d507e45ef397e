// The operations in which each answer comes from one element of each input.

import ./combining { Combiner }
import ./converting { Converter }
import ./conversion_loops
import ./layout { Layout, Span }
import ./matrix_short_cut
import ./operands { Operation }
import ./plan { Plan, still_spares }
import ./ranges { holds_all, is_integer }
import ./tiles { Capacity, most_in }
import ./view { Argument, Input, Problem, View }
import ./walk { any_loops, few_loops }

pub fn combine(
  operation: Operation,
  edit buffer: [u8],
  output: View,
  left: Input,
  right: Input,
  capacity: Capacity,
) fails Problem {
  claim if fails { buffer == old buffer }

  if matrix_short_cut.try_combine(operation, edit buffer, output, left, right, few_in(capacity)) {
    return
  }

  if output.shape.size <= few_loops {
    combine_in<few_loops>(operation, edit buffer, output, left, right, capacity)
  } else {
    combine_in<any_loops>(operation, edit buffer, output, left, right, capacity)
  }
}

// A call of up to this many elements spends more time on its views than on its arithmetic.
inline fn few_in(capacity: Capacity) -> Size { capacity / 128 }

fn combine_in<room>(
  operation: Operation,
  edit buffer: [u8],
  output: View,
  left: Input,
  right: Input,
  capacity: Capacity,
) fails Problem {
  proved require output.shape.size <= room or room >= any_loops
  claim if fails { buffer == old buffer }
  claim before Plan<3, room>.write(examined, _, _, _, _, _, _) {
    examined.writes(output) and examined.serves(1, left) and examined.serves(2, right)
  }

  spec out_size = old buffer.size
  claim before Plan.write {
    output.is_inside(out_size) and left.is_inside(out_size) and right.is_inside(out_size)
  }

  claim before Plan.write(can_overflow: is_checked) { is_checked or not is_integer(output.element) }

  out_layout = output.layout(buffer.size, :output)
  left_layout = stretchable_layout(left, buffer.size, out_layout, :left)
  right_layout = stretchable_layout(right, buffer.size, out_layout, :right)
  element = output.element
  if left.view.element != element { fail :wrong_element(:left) }
  if right.view.element != element { fail :wrong_element(:right) }
  if out_layout.is_empty() { return }

  var plan = Plan<3, room>.new([out_layout, left_layout, right_layout], element.size)
  plan.protect(1, left, left_layout, one_element(left))
  spec earlier = plan
  plan.protect(2, right, right_layout, one_element(right))
  proof still_spares(earlier, plan, 2, 1, left_layout, element.size)

  most = most_in(capacity, element.size)
  combiner = Combiner { operation, element, few: few_in(capacity) }
  plan.write(
    edit buffer,
    [:same_as_output, left.buffer, right.buffer],
    most,
    not element.is_float,
    (edit scratch, tile, buffers) => {
      (a, b) = (tile.source(1, buffers), tile.source(2, buffers))
      combiner.fits(edit scratch.staging, tile.shape, tile.blocks[0], a, b)
    },
    (edit scratch, edit out, tile, buffers) => {
      (a, b) = (tile.source(1, buffers), tile.source(2, buffers))
      combiner.write(edit scratch.staging, tile.shape, edit out, tile.blocks[0], a, b)
    },
    (take position, tile, buffers) => combiner.problem_at(position, tile.source(2, buffers)),
  )
}

pub fn convert(edit buffer: [u8], output: View, input: Input, capacity: Capacity) fails Problem {
  claim if fails { buffer == old buffer }

  if output.shape.size <= few_loops {
    convert_in<few_loops>(edit buffer, output, input, capacity)
  } else {
    convert_in<any_loops>(edit buffer, output, input, capacity)
  }
}

fn convert_in<room>(edit buffer: [u8], output: View, input: Input, capacity: Capacity)
    fails Problem {
  proved require output.shape.size <= room or room >= any_loops
  claim if fails { buffer == old buffer }
  claim before Plan<2, room>.write(examined, _, _, _, _, _, _) {
    examined.writes(output) and examined.serves(1, input)
  }

  spec out_size = old buffer.size
  claim before Plan.write { output.is_inside(out_size) and input.is_inside(out_size) }

  claim before Plan.write(can_overflow: is_checked) {
    is_checked or not is_integer(output.element) or holds_all(output.element, input.view.element, 1)
  }

  out_layout = output.layout(buffer.size, :output)
  in_layout = stretchable_layout(input, buffer.size, out_layout, :input)
  if out_layout.is_empty() { return }

  (from, to) = (input.view.element, output.element)
  var plan = Plan<2, room>.new([out_layout, in_layout], to.size)
  plan.protect(1, input, in_layout, one_element(input))

  converter = Converter { from: :plain(from), to }
  plan.write(
    edit buffer,
    [:same_as_output, input.buffer],
    most_in(capacity, max(from.size, to.size)),
    not conversion_loops.always_fits(from, to),
    (edit scratch, tile, buffers) => {
      converter.fits(edit scratch.staging, tile.shape, tile.source(1, buffers))
    },
    (edit scratch, edit out, tile, buffers) => {
      source = tile.source(1, buffers)
      converter.write(edit scratch.staging, tile.shape, edit out, tile.blocks[0], source)
    },
  )
}

pub inline fn stretchable_layout(
  input: Input,
  buffer_size: Size,
  output: Layout,
  which: Argument,
) -> Layout fails Problem {
  layout = input.view.layout(input.buffer_size(buffer_size), which)
  if not walk.can_stretch(layout, output) { fail :wrong_shape(which) }
  layout
}

pub fn one_element(input: Input) -> Span { Span { low: 0, high: input.view.element.size - 1 } }
