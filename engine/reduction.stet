// The operations in which each answer comes from all the elements along some axes of the input.

import ./blocks { Block, Shape, Source }
import ./converting
import ./elementwise
import ./kernels { Format, Operation }
import ./layout { Layout, Span }
import ./plan { Plan }
import ./scratch { Reader }
import ./tiles { Capacity, Tile, Tiling, most_in }
import ./view { Element, Input, Problem, View }
import ./walk { Walk, any_loops, few_loops }

// How the elements along the reduced axes become one.
pub type Reduction = sum | product | min | max

table operation_of(reduction: Reduction) -> Operation {
  :sum     => :add
  :product => :multiply
  :min     => :min
  :max     => :max
}

pub fn reduce(
  reduction: Reduction,
  edit buffer: [u8],
  output: View,
  input: Input,
  axes: [Size],
  capacity: Capacity,
) fails Problem {
  claim if fails { buffer == old buffer }

  if input.view.shape.size <= few_loops {
    reduce_in<few_loops>(reduction, edit buffer, output, input, axes, capacity)
  } else {
    reduce_in<any_loops>(reduction, edit buffer, output, input, axes, capacity)
  }
}

fn reduce_in<room>(
  reduction: Reduction,
  edit buffer: [u8],
  output: View,
  input: Input,
  axes: [Size],
  capacity: Capacity,
) fails Problem {
  claim if fails { buffer == old buffer }

  out_layout = output.layout(buffer.size, :output)
  in_layout = input.view.layout(input.buffer_size(buffer.size), :input)
  (kept_axes, reduced_axes) = split(in_layout, axes, out_layout)
  (kept, reduced) = (kept_axes.layout(in_layout.start), reduced_axes.layout(0))
  (from, to) = (input.view.element, output.element)
  if from.is_float != to.is_float { fail :wrong_element(:input) }
  if out_layout.is_empty() { return }
  if reduced.is_empty() {
    identity = Input { buffer: :separate([identity_of(reduction)]), view: single_byte }
    return elementwise.convert(edit buffer, output, identity, capacity)
  }

  var plan = Plan<2, room>.new([out_layout, kept], to.size)
  span = reduced.span()
  plan.protect(1, input, in_layout, Span { low: span.low, high: span.high + from.size - 1 })

  count = reduced.count() else panic("the whole input has a count")
  totals = Totals<room>.new(reduction, from, reduced, count, capacity)
  plan.write(
    edit buffer,
    [:same_as_output, input.buffer],
    most_in(capacity, 32),
    can_overflow(reduction, from, to, count),
    (edit scratch, tile, buffers) => {
      run = totals.of(buffers[1].bytes([]), tile)
      converting.fits(edit scratch, totals.format, to, tile.shape, totals.source_of(run, tile))
    },
    (edit scratch, edit out, tile, buffers) => {
      run = totals.of(buffers[1].bytes(out), tile)
      source = totals.source_of(run, tile)
      converting.write(
        edit scratch,
        totals.format,
        to,
        tile.shape,
        edit out,
        tile.blocks[0],
        source,
      )
    },
  )
}

// Some of the input's axes.
type Axes { lengths: List<Size> = [], strides: List<Int> = [] }

fn Axes.push(edit self, length: Size, stride: Int) {
  @lengths.push(length)
  @strides.push(stride)
}

fn Axes.layout(self, start: Int) -> Layout {
  Layout { start, lengths: @lengths, strides: @strides }
}

// Parts the input's axes into those that are kept, which have to have the output's shape, and those
// that are reduced. An element's address is the sum of its addresses in the two.
fn split(input: Layout, axes: [Size], output: Layout) -> (Axes, Axes) fails Problem {
  var is_reduced = List.filled(input.lengths.size, false)
  for axis in axes {
    if axis >= is_reduced.size or is_reduced[axis] { fail :wrong_axis(axis) }
    is_reduced[axis] = true
  }

  var kept = Axes {}, reduced = Axes {}
  for i, length in input.lengths {
    if not is_reduced[i] {
      kept.push(length, input.strides[i])
      continue
    }

    reduced.push(length, input.strides[i])
    if output.lengths.size == input.lengths.size { kept.push(1, 0) }
  }

  if kept.lengths != output.lengths { fail :wrong_shape(:input) }
  (kept, reduced)
}

const single_byte = View { element: :u8, offset: 0, shape: [], strides: [] }

// The answer for no elements.
fn identity_of(reduction: Reduction) -> u8 fails Problem {
  match reduction {
    :sum => 0
    :product => 1
    :min | :max => fail :nothing_to_compare
  }
}

// Whether an integer type has room for every sum of `count` elements of another.
fn holds_sum(total: Element, element: Element, count: Int) -> Bool {
  sign_bit = Int(total.is_signed and not element.is_signed)
  kernels.always_fits(element, total)
    and 8 * element.size + sign_bit + (count - 1).bit_width() <= 8 * total.size
}

fn can_overflow(reduction: Reduction, from: Element, to: Element, count: Int) -> Bool {
  not to.is_float and match reduction {
    :sum => not holds_sum(to, from, count)
    :product => true
    :min | :max => not kernels.always_fits(from, to)
  }
}

// A format in which no step along the way can overflow.
fn total_format(reduction: Reduction, element: Element, count: Int) -> Format {
  if reduction is :min | :max { return :plain(element) }
  if element.is_float { return :plain(:f64) }
  if reduction is :sum and holds_sum(:i64, element, count) { :plain(:i64) } else { :wide }
}

// Works out the totals of one tile of the output at a time. The input is the tile's operand 1.
type Totals<room> {
  operation: Operation,
  format: Format,
  // The reduced axes, whose addresses count from a kept element's.
  terms: Tiling<1, room>,
  source: Widener,
  totals: List<u8> = [],
  spare: List<u8> = [],
}

fn Totals.new(
  reduction: Reduction,
  element: Element,
  reduced: Layout,
  count: Int,
  capacity: Capacity,
) -> Totals<room> {
  // Rounding depends on the order, so floats keep to the shape's, and not to their memory's.
  var walk = Walk<1, room>.of([reduced])
  is_rounded = element.is_float and reduction is :sum | :product
  if not is_rounded { walk.sort_by_address() }
  walk.merge()
  terms = Tiling.in_order(walk, most_in(capacity, 32))

  format = total_format(reduction, element, count)
  source = Widener { element, format }
  Totals { operation: operation_of(reduction), format, terms, source }
}

fn Totals.source_of(self, run: [u8], tile: Tile<2>) -> Source {
  Source { buffer: :separate(run), block: tile.shape.packed(@format.size()) }
}

// Each total takes its terms in the same order either way, so the choice is only about speed.
fn Totals.of(self, bytes: [u8], tile: Tile<2>) -> List<u8> {
  var work = copy self
  work.totals.grow_to(tile.shape.count() * @format.size(), 0)
  outputs = Tile { shape: tile.shape, blocks: [tile.blocks[1]] }
  for number in 0..@terms.count() {
    terms = @terms.tile(number)
    if is_quicker_along(terms, outputs) {
      work.fold_along(bytes, outputs, terms, number == 0)
    } else {
      work.combine_across(bytes, outputs, terms, number == 0)
    }
  }

  take work.totals
}

// Whether the inner loop should go along one total's terms, and not across the totals.
fn is_quicker_along(terms: Tile<1>, outputs: Tile<1>) -> Bool {
  (term_count, output_count) = (terms.shape.count(), outputs.shape.count())
  if min(term_count, output_count) < 16 { return term_count > output_count }
  terms.blocks[0].column.abs() < outputs.blocks[0].column.abs()
}

fn Totals.fold_along(edit self, bytes: [u8], outputs: Tile<1>, terms: Tile<1>, is_first: Bool) {
  size = @format.size()
  for index in 0..outputs.shape.count() {
    start = terms.blocks[0].start + outputs.blocks[0].address(outputs.shape, index)
    source = Source { buffer: :separate(bytes), block: Block { ..terms.blocks[0], start } }
    @source.load(terms.shape, source)
    run = @source.run(terms.shape, source)
    edit total = @totals[index * size..][..size]
    if is_first { total.copy_from(run[..size]) }
    kernels.fold(@operation, @format, if is_first { run[size..] } else { run }, edit total)
  }
}

fn Totals.combine_across(edit self, bytes: [u8], outputs: Tile<1>, terms: Tile<1>, is_first: Bool) {
  @spare.grow_to(@totals.size, 0)
  for index in 0..terms.shape.count() {
    start = outputs.blocks[0].start + terms.blocks[0].address(terms.shape, index)
    source = Source { buffer: :separate(bytes), block: Block { ..outputs.blocks[0], start } }
    @source.load(outputs.shape, source)
    run = @source.run(outputs.shape, source)
    if is_first and index == 0 {
      @spare.copy_from(run)
    } else if not kernels.combine(@operation, @format, @totals, run, edit @spare) {
      panic("the format has room for every total")
    }

    swap(edit @totals, edit @spare)
  }
}

// Presents blocks of the input as runs in the totals' format.
type Widener {
  element: Element,
  format: Format,
  reader: Reader = Reader {},
  widened: List<u8> = [],
}

fn Widener.load(edit self, shape: Shape, source: Source) {
  @reader.load(@element.size, shape, [], source)
  if @format == :plain(@element) { return }

  size = shape.count() * @format.size()
  @widened.grow_to(size, 0)
  run = @reader.run(@element.size, shape, [], source)
  if not kernels.convert(:plain(@element), run, @format, edit @widened[..size]) {
    panic("the format has room for every element")
  }
}

fn Widener.run(self, shape: Shape, source: Source) -> [u8] {
  if @format == :plain(@element) {
    @reader.run(@element.size, shape, [], source)
  } else {
    @widened[..shape.count() * @format.size()]
  }
}
