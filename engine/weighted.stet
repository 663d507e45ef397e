// The operation in which each answer is the total of several terms, which may have weights.

import ./converting { totals_fit, write_totals }
import ./weighted_short_cut
import ./elementwise { one_element, stretchable_layout }
import ./layout { Layout }
import ./plan { Plan, still_serves }
import ./ranges { is_integer }
import ./tiles { Capacity, most_in }
import ./view { Argument, Buffer, Input, Problem, Term, View, most_terms, single_byte }
import ./walk { any_loops, few_loops }
import ./weighing { Terms, input_of, weight_of }

// A plan has a fixed number of operands, and takes time for each. Most sums fit the smaller one.
const few_terms = 8
const operands_of_few_terms = 1 + 2 * few_terms
const operands_of_most_terms = 1 + 2 * most_terms

pub fn sum(edit buffer: [u8], output: View, terms: [Term], capacity: Capacity) fails Problem {
  claim if fails { buffer == old buffer }
  claim if terms.size > 32 { fails }

  if terms.size > most_terms { fail :too_many_terms }
  if terms.is_empty() {
    zero = Input { buffer: :separate([0]), view: single_byte }
    return elementwise.convert(edit buffer, output, zero, capacity)
  }

  if output.shape.size > few_loops {
    sum_in<operands_of_most_terms, any_loops>(edit buffer, output, terms, capacity)
  } else if terms.size > few_terms {
    sum_in<operands_of_most_terms, few_loops>(edit buffer, output, terms, capacity)
  } else {
    sum_in<operands_of_few_terms, few_loops>(edit buffer, output, terms, capacity)
  }
}

fn sum_in<n, room>(edit buffer: [u8], output: View, terms: [Term], capacity: Capacity)
    fails Problem {
  proved require output.shape.size <= room or room >= any_loops
  require 2 * terms.size < n
  claim if fails { buffer == old buffer }
  claim before Plan<n, room>.write(examined, _, _, _, _, _, _) {
    examined.writes(output) and every i in 0..terms.size { serves_term(examined, i, terms[i]) }
  }

  spec out_size = old buffer.size
  claim before Plan.write {
    output.is_inside(out_size) and every term in terms { term.is_inside(out_size) }
  }

  claim before Plan.write(can_overflow: is_checked) { is_checked or not is_integer(output.element) }

  // An operand that no term uses stays in one place, and so never stops two loops from merging.
  out_layout = output.layout(buffer.size, :output)
  var layouts = [Layout { start: 0, lengths: [], strides: [] }; n]
  var buffers = [Buffer.separate([]); n]
  (layouts[0], buffers[0]) = (out_layout, :same_as_output)
  for i, term in terms {
    invariant layouts[0] == out_layout
    invariant every k in 0..i { is_examined(terms[k], k, layouts) }
    invariant out_layout.is_empty() or every k in 0..i { terms[k].is_inside(out_size) }

    layouts[input_of(i)] = layout_of(term.input, buffer.size, output, out_layout, :term_input(i))
    buffers[input_of(i)] = term.input.buffer
    if term.weight is some(weight) {
      layouts[weight_of(i)] = layout_of(weight, buffer.size, output, out_layout, :term_weight(i))
      buffers[weight_of(i)] = weight.buffer
    }
  }

  if out_layout.is_empty() { return }

  to = output.element
  var plan = Plan<n, room>.new(layouts, to.size)
  for i, term in terms {
    invariant every k in 0..i { serves_term(plan, k, terms[k]) }

    plan.protect(input_of(i), term.input, layouts[input_of(i)], one_element(term.input))
    if term.weight is some(weight) {
      spec earlier = plan
      plan.protect(weight_of(i), weight, layouts[weight_of(i)], one_element(weight))
      proof still_serves(earlier, plan, weight_of(i), input_of(i), term.input)
    }
  }

  // A total is an F64, or an integer that may need 128 bits.
  most = most_in(capacity, if to.is_float { 8 } else { 16 })
  plan.write(
    edit buffer,
    buffers,
    most,
    not to.is_float,
    (edit scratch, tile, lent) => {
      Terms.of(terms, tile, lent, []).work_out(edit scratch)
      totals_fit(edit scratch, to, tile.shape)
    },
    (edit scratch, edit out, tile, lent) => {
      if weighted_short_cut.try_write(to, terms, tile.shape, tile.blocks, lent, edit out) { return }

      Terms.of(terms, tile, lent, out).work_out(edit scratch)
      write_totals(edit scratch, to, tile.shape, edit out, tile.blocks[0])
    },
  )
}

fn layout_of(
  input: Input,
  buffer_size: Size,
  output: View,
  out_layout: Layout,
  which: Argument,
) -> Layout fails Problem {
  layout = stretchable_layout(input, buffer_size, out_layout, which)
  if input.view.element.is_float != output.element.is_float { fail :wrong_element(which) }
  layout
}

// Whether the plan is for just this term's input and weight, and spares both.
spec fn serves_term<n, room>(plan: Plan<n, room>, i: Int, term: Term) -> Bool {
  plan.serves(1 + 2 * i, term.input)
    and if term.weight is some(weight) { plan.serves(2 + 2 * i, weight) }
}

spec fn is_examined(term: Term, i: Int, layouts: [Layout]) -> Bool {
  0 <= i
    and 2 + 2 * i < layouts.size
    and term.input.view.is_laid_out_as(layouts[1 + 2 * i])
    and if term.weight is some(weight) { weight.view.is_laid_out_as(layouts[2 + 2 * i]) }
}
