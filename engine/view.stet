// How a caller describes an argument, and the reasons that a call can be refused.

import ./layout { Layout, count_of }

// The type of a view's elements. They're little-endian, and needn't be aligned.
pub table Element | size: Size | is_float: Bool | is_signed: Bool {
  i8              | 1          | false          | true
  i16             | 2          | false          | true
  i32             | 4          | false          | true
  i64             | 8          | false          | true
  u8              | 1          | false          | false
  u16             | 2          | false          | false
  u32             | 4          | false          | false
  u64             | 8          | false          | false
  f32             | 4          | true           | true
  f64             | 8          | true           | true
}

// An array inside a buffer of bytes. With no axes, it's a single element.
pub data View {
  element: Element,
  // The byte at which the element whose indexes are all zero begins.
  offset: Size,
  // The length of each axis, outermost first.
  shape: [Size],
  // The distance in bytes between neighbors along each axis. It may be negative, or zero.
  strides: [Int],
}

pub const single_byte = View { element: :u8, offset: 0, shape: [], strides: [] }

// The buffer that an input's view is of.
pub type Buffer =
  // The one that the call writes. Rust can't lend it twice, so this is how views overlap.
  | same_as_output
  | separate([u8])

pub data Input { buffer: Buffer, view: View }

// The buffer's bytes, given those of the output's.
pub inline fn Buffer.bytes(self, output: [u8]) -> [u8] {
  match self {
    :same_as_output => output
    :separate(bytes) => bytes
  }
}

// The same buffers with bytes of their own, given those of the output's.
pub inline fn resolved<n>(buffers: [Buffer; n], out: [u8]) -> [Buffer; n] {
  var own = buffers
  for operand in 0..n { own[operand] = :separate(buffers[operand].bytes(out)) }
  own
}

// The size of the input's buffer, given that of the output's.
pub inline fn Input.buffer_size(self, output: Size) -> Size {
  if @buffer is :separate(bytes) { bytes.size } else { output }
}

// Whether a term is added or subtracted.
pub type Sign = plus | minus

// One term of a weighted sum. Its value is its input times its weight, or else its input alone.
pub data Term { sign: Sign, input: Input, weight: Input? = none }

pub const most_terms = 32

// The argument that a problem is about. Terms are counted from 0.
pub type Argument = output | left | right | input | term_input(Size) | term_weight(Size)

fn name_of(which: Argument) -> Text {
  match which {
    :output | :left | :right | :input => "the {which} view"
    :term_input(term) => "term {term}'s input view"
    :term_weight(term) => "term {term}'s weight view"
  }
}

// Why a call wrote nothing.
pub type Problem =
  // The view doesn't have one stride for each axis.
  | wrong_stride_count(Argument)
  // The view has more than 2^63 - 1 elements.
  | too_many_elements(Argument)
  // Some element of the view isn't wholly inside its buffer.
  | out_of_bounds(Argument)
  // The view's element type doesn't go with the output's.
  | wrong_element(Argument)
  // The view's shape doesn't go with the output's.
  | wrong_shape(Argument)
  // A reduction names this axis twice, or the input doesn't have it.
  | wrong_axis(Size)
  // A min or a max is along an axis of length zero.
  | nothing_to_compare
  // Two of the output's elements may share a byte.
  | output_overlaps_itself
  // No order was found in which the output is written without spoiling an input.
  | unsafe_overlap
  // The answer at this position of the output doesn't fit. It's the first such, in row-major order.
  | overflow(List<Size>)
  // A weighted sum has more than 32 terms.
  | too_many_terms
  // An integer's divisor is zero at this position of the output. Every position before it, in
  // row-major order, has an answer.
  | zero_divisor(List<Size>)

Problem is Shown {
  fn text(self) -> Text {
    match self {
      :wrong_stride_count(which) => "{name_of(which)} doesn't have one stride for each axis"
      :too_many_elements(which) => "{name_of(which)} has too many elements to count"
      :out_of_bounds(which) => "{name_of(which)} reaches outside its buffer"
      :wrong_element(which) => "{name_of(which)}'s element type doesn't go with the output's"
      :wrong_shape(which) => "{name_of(which)}'s shape doesn't go with the output's"
      :wrong_axis(axis) => "axis {axis} is named twice, or the input doesn't have it"
      :nothing_to_compare => "there are no elements to take a min or a max of"
      :output_overlaps_itself => "the output's elements may overlap each other"
      :unsafe_overlap => "the output may overwrite an input before it's read"
      :overflow(position) => "the answer at {position} doesn't fit the output's element type"
      :too_many_terms => "a weighted sum can't have more than {most_terms} terms"
      :zero_divisor(position) => "the divisor for the answer at {position} is zero"
    }
  }
}

pub spec fn View.is_laid_out_as(self, layout: Layout) -> Bool {
  layout.start == @offset and layout.lengths == @shape and layout.strides == @strides
}

// Whether every element of the view is inside a buffer of this size.
pub spec fn View.is_inside(self, buffer_size: Size) -> Bool {
  @shape.size == @strides.size
    and Layout { start: @offset, lengths: @shape, strides: @strides }.is_inside(
      @element.size, buffer_size,
    )
}

// The same for an input and its own buffer, given the size of the output's.
pub spec fn Input.is_inside(self, out_size: Size) -> Bool {
  match @buffer {
    :same_as_output => @view.is_inside(out_size)
    :separate(bytes) => @view.is_inside(bytes.size)
  }
}

pub spec fn Term.is_inside(self, out_size: Size) -> Bool {
  @input.is_inside(out_size) and if @weight is some(weight) { weight.is_inside(out_size) }
}

// Checks the view against its buffer. Unless the layout that this returns is empty, the buffer's
// size bounds each of its addresses, and each stride of an axis that has several elements.
pub inline fn View.layout(self, buffer_size: Size, which: Argument) -> Layout fails Problem {
  claim if succeeds {
    result.is_empty() or result.is_inside(@element.size, buffer_size)
  }

  claim if succeeds { @is_laid_out_as(result) }
  claim if succeeds { count_of(@shape) <= Int.max_value() }
  claim never panics

  if @strides.size != @shape.size { fail :wrong_stride_count(which) }

  layout = Layout { start: @offset, lengths: @shape, strides: @strides }
  if layout.count() is none { fail :too_many_elements(which) }
  if not layout.is_inside(@element.size, buffer_size) and not layout.is_empty() {
    fail :out_of_bounds(which)
  }

  layout
}
