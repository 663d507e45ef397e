// Adds, multiplies or divides one tile. Where an input's layout would rule out vector code, it's
// gathered.

import ./blocks { Block, Shape, Source }
import ./checking
import ./operands { Operation, has_pace }
import ./scratch { Staging }
import ./view { Element, Problem }
import ./writing

// A tile of up to `few` elements isn't worth gathering for.
pub data Combiner { operation: Operation, element: Element, few: Size }

// Whether every position has an answer that fits. The sources bring their own bytes.
pub fn Combiner.fits(
  self,
  edit staging: Staging,
  shape: Shape,
  target: Block,
  a: Source,
  b: Source,
) -> Bool {
  route = @route(shape, target, a, b)
  route.gather(edit staging, shape, [], a, b)
  (left, right) = route.sources(@operation, staging, a, b)
  checking.all_fit(@operation, @element, route.shape, left, right)
}

// Why a position has no answer. The right input's block begins there, and brings its own bytes.
pub fn Combiner.problem_at(self, take position: List<Size>, right: Source) -> Problem {
  is_zero = right.buffer.bytes([])[right.block.start..][..@element.size].all(byte => byte == 0)
  if @operation is :divide and is_zero { :zero_divisor(position) } else { :overflow(position) }
}

pub inline fn Combiner.write(
  self,
  edit staging: Staging,
  shape: Shape,
  edit out: [u8],
  target: Block,
  a: Source,
  b: Source,
) {
  claim never allocates

  route = @route(shape, target, a, b)
  route.gather(edit staging, shape, out, a, b)
  (left, right) = route.sources(@operation, staging, a, b)
  writing.combine(@operation, @element, route.shape, edit out, target, left, right)
}

// The shape that the inner loops are given, and which inputs are gathered for them.
type Route { shape: Shape, size: Size, gathers_a: Bool = false, gathers_b: Bool = false }

inline fn Combiner.route(self, shape: Shape, target: Block, a: Source, b: Source) -> Route {
  route = @quickest_route(shape, target, a, b)
  can_read = @operation.can_read(a.is_shared() and not route.gathers_a, b.is_shared())
  Route { ..route, gathers_b: route.gathers_b or not can_read }
}

inline fn Combiner.quickest_route(
  self,
  shape: Shape,
  target: Block,
  a: Source,
  b: Source,
) -> Route {
  size = @element.size
  if shape.count() <= @few or target.column != size { return Route { shape, size } }
  if shape.columns * size >= long_row {
    for_long_rows(@operation, shape, size, a, b)
  } else {
    for_short_rows(shape, size, target, a.block, b.block)
  }
}

// The bytes in the shortest row that's worth gathering into.
const long_row = 64

fn for_long_rows(operation: Operation, shape: Shape, size: Size, a: Source, b: Source) -> Route {
  is_a_left = not operation.turns(a, b, size)
  Route {
    shape,
    size,
    gathers_a: not has_pace(a.block, size, is_a_left),
    gathers_b: not has_pace(b.block, size, not is_a_left),
  }
}

// Short rows are joined into one, if that only takes a gather that later tiles can use again.
fn for_short_rows(shape: Shape, size: Size, target: Block, a: Block, b: Block) -> Route {
  (gathers_a, gathers_b) = (not a.is_packed(shape, size), not b.is_packed(shape, size))
  joins = target.is_packed(shape, size)
    and (not gathers_a or a.repeats_a_row())
    and (not gathers_b or b.repeats_a_row())
  if not joins { return Route { shape, size } }
  Route { shape: Shape { columns: shape.count() }, size, gathers_a, gathers_b }
}

// A reader knows what it holds by the block alone, so each input keeps to a reader of its own.
inline fn Route.gather(self, edit staging: Staging, shape: Shape, out: [u8], a: Source, b: Source) {
  if @gathers_a { staging.first.gather(@size, shape, out, a) }
  if @gathers_b { staging.second.gather(@size, shape, out, b) }
}

// The left and the right input of the inner loops.
inline fn Route.sources(
  self,
  operation: Operation,
  staging: Staging,
  a: Source,
  b: Source,
) -> (Source, Source) {
  first = if @gathers_a { staging.first.source(@size, @shape) } else { a }
  second = if @gathers_b { staging.second.source(@size, @shape) } else { b }
  operation.arranged(first, second, @size) else panic("the route gathers what the loops can't read")
}
