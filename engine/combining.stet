// Adds or multiplies one tile. Where an input's layout would rule out vector code, it's gathered.

import ./blocks { Block, Shape, Source }
import ./checking
import ./operands { Operation, has_pace, in_order }
import ./scratch { Staging }
import ./view { Element }
import ./writing

// A tile of up to `few` elements isn't worth gathering for.
pub data Combiner { operation: Operation, element: Element, few: Size }

// Whether every answer fits. The sources bring their own bytes.
pub fn Combiner.fits(
  self,
  edit staging: Staging,
  shape: Shape,
  target: Block,
  a: Source,
  b: Source,
) -> Bool {
  (left, right) = in_order(a, b, @element.size)
  if shape.count() <= @few {
    return checking.all_fit(@operation, @element, shape, left, right)
  }

  route = Route.of(shape, @element.size, target, left.block, right.block)
  route.gather(edit staging, shape, [], left, right)
  (first, second) = route.sources(staging, left, right)
  checking.all_fit(@operation, @element, route.shape, first, second)
}

pub inline fn Combiner.write(
  self,
  edit staging: Staging,
  shape: Shape,
  edit out: [u8],
  target: Block,
  a: Source,
  b: Source,
) {
  (left, right) = in_order(a, b, @element.size)
  if shape.count() <= @few {
    return writing.combine(@operation, @element, shape, edit out, target, left, right)
  }

  route = Route.of(shape, @element.size, target, left.block, right.block)
  route.gather(edit staging, shape, out, left, right)
  (first, second) = route.sources(staging, left, right)
  writing.combine(@operation, @element, route.shape, edit out, target, first, second)
}

// The shape that the inner loops are given, and which inputs are gathered for them.
type Route { shape: Shape, size: Size, gathers_left: Bool, gathers_right: Bool }

// The bytes in the shortest row that's worth gathering into.
const long_row = 64

fn Route.of(shape: Shape, size: Size, target: Block, left: Block, right: Block) -> Route {
  if shape.columns * size >= long_row {
    has_vectors = target.column == size
    return Route {
      shape,
      size,
      gathers_left: has_vectors and left.column != size,
      gathers_right: has_vectors and not has_pace(right, size),
    }
  }

  // Short rows are joined into one, if that only takes a gather that later tiles can use again.
  (is_left_packed, is_right_packed) = (left.is_packed(shape, size), right.is_packed(shape, size))
  joins = target.is_packed(shape, size)
    and (is_left_packed or left.repeats_a_row())
    and (is_right_packed or right.repeats_a_row())
  Route {
    shape: if joins { Shape { columns: shape.count() } } else { shape },
    size,
    gathers_left: joins and not is_left_packed,
    gathers_right: joins and not is_right_packed,
  }
}

fn Route.gather(self, edit staging: Staging, shape: Shape, out: [u8], left: Source, right: Source) {
  if @gathers_left { staging.first.gather(@size, shape, out, left) }
  if @gathers_right { staging.second.gather(@size, shape, out, right) }
}

fn Route.sources(self, staging: Staging, left: Source, right: Source) -> (Source, Source) {
  in_order(
    if @gathers_left { staging.first.source(@size, @shape) } else { left },
    if @gathers_right { staging.second.source(@size, @shape) } else { right },
    @size,
  )
}
