// Why each way in which an input is accepted keeps it from being overwritten before it's read.

part of plan

proof fn apart_is_spared<n, room>(plan: Plan<n, room>, operand: Size, whole: Layout, size: Size) {
  spec output = plan.layouts[0]

  require operand < n, whole.is_bounded(), apart.are_apart(output, plan.size, whole, size)

  claim plan.spares(operand, whole, size)

  prove every at: Position, item: Position {
    if is_position(output.lengths, at.indexes) and is_position(whole.lengths, item.indexes) {
      written = output.stretched_address(at.indexes)
      written + plan.size <= whole.address(item.indexes)
        or whole.address(item.indexes) + size <= written
    }
  } by {
    stretched_is_own(output, output, at.indexes)
    apart.apart_is_separate(
      output,
      plan.size,
      whole,
      size,
      output.own_position(at.indexes),
      item.indexes,
    )
  }
}

proof fn order_spares<n, room>(plan: Plan<n, room>, operand: Size, whole: Layout, size: Size) {
  spec output = plan.by_address.layout(0)
  spec input = plan.by_address.layout(operand)
  spec reads = plan.reaches[operand]

  require operand < n, order.is_near(reads)
  require order.safe_order(output, plan.size, input, reads) is some(needed)
    and (needed is :any or needed == plan.order)

  claim plan.spares(operand, whole, size)

  prove every first: Position, second: Position {
    if plan.may_go_from(first.indexes, second.indexes) {
      written = plan.by_address.address(0, first.indexes)
      read = plan.by_address.address(operand, second.indexes)
      written + plan.size <= read + reads.low or read + reads.high < written
    }
  } by {
    if plan.order is not :descending and order.precedes(first.indexes, second.indexes) {
      order.no_input_is_overwritten(output, plan.size, input, reads, first.indexes, second.indexes)
    } else {
      order.no_input_is_overwritten(output, plan.size, input, reads, second.indexes, first.indexes)
    }
  }
}

// Protecting another input leaves this one protected.
pub proof fn still_spares<n, room>(
  earlier: Plan<n, room>,
  plan: Plan<n, room>,
  other: Int,
  operand: Int,
  whole: Layout,
  size: Int,
) {
  require plan.narrows(earlier, other), other != operand
  claim if earlier.spares(operand, whole, size) { plan.spares(operand, whole, size) }
}

// The same for all that `Plan.serves` says of an input.
pub proof fn still_serves<n, room>(
  earlier: Plan<n, room>,
  plan: Plan<n, room>,
  other: Int,
  operand: Int,
  input: Input,
) {
  require plan.narrows(earlier, other), other != operand, earlier.serves(operand, input)
  claim plan.serves(operand, input)

  still_spares(earlier, plan, other, operand, earlier.layouts[operand], input.view.element.size)
}
