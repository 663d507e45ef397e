// A nest of loops that goes through several layouts in step. Each layout is an operand, and the
// first, which is usually the output, sets the shape.

import ./layout { Axis, Layout }

pub data Loop<n> { length: Size, strides: [Int; n] }

// The outermost loop is first.
pub data Walk<n> { starts: [Int; n], loops: List<Loop<n>> }

// The rule of broadcasting. Shapes are lined up at their last axes, an axis of length one matches
// any length, and a missing axis has length one.
pub fn can_stretch(layout: Layout, to: Layout) -> Bool {
  extra = layout.axes.size - to.axes.size
  layout.axes.size.all_below(i => {
    length = layout.axes[i].length
    length == 1 or (i >= extra and length == to.axes[i - extra].length)
  })
}

// Goes through the positions of the first layout in row-major order, with the others stretched to
// its shape. They have to have been checked against their buffers, and can't be empty.
pub fn Walk.of(layouts: [read Layout; n]) -> Walk<n> {
  require n > 0

  var walk = Walk { starts: [0; n], loops: [] }
  for operand, layout in layouts { walk.starts[operand] = layout.start }
  for i, axis in layouts[0].axes {
    if axis.length == 1 { continue }

    from_end = layouts[0].axes.size - i
    var strides = [0; n]
    for operand, layout in layouts { strides[operand] = stretched_stride(layout, from_end) }
    walk.loops.push(Loop { length: axis.length, strides })
  }

  walk.merge()
  walk
}

fn stretched_stride(layout: Layout, from_end: Int) -> Int {
  axis = layout.axes.get(layout.axes.size - from_end) else return 0
  if axis.length == 1 { 0 } else { axis.stride }
}

// The same positions, in the order that suits the first operand's memory: its strides become
// positive, and the shortest is innermost.
pub fn Walk.by_address(take self) -> Walk<n> {
  require n > 0

  var walk = take self
  for edit nested in walk.loops {
    if nested.strides[0] >= 0 { continue }

    for operand in 0..n {
      walk.starts[operand] += (nested.length - 1) * nested.strides[operand]
      nested.strides[operand] = -nested.strides[operand]
    }
  }

  walk.loops.sort_by(nested => -nested.strides[0])
  walk.merge()
  walk
}

// Makes one loop of any two that run together in every operand. The order of visits is unchanged.
fn Walk.merge(edit self) {
  for i in reverse 1..@loops.size {
    (outer, inner) = (@loops[i - 1], @loops[i])

    // With strides of zero, two lengths can make more than any buffer's size.
    length = Size.of(outer.length * inner.length) else continue
    if n.all_below(operand => outer.strides[operand] == inner.length * inner.strides[operand]) {
      @loops[i - 1] = Loop { length, strides: inner.strides }
      _ = @loops.remove(i)
    }
  }
}

// What one operand sees of the walk, with an axis for each loop.
pub fn Walk.layout(self, operand: Size) -> Layout {
  require operand < n

  axes = @loops.map(nested => Axis { length: nested.length, stride: nested.strides[operand] })
  Layout { start: @starts[operand], axes }
}
