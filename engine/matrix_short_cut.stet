// A short cut for small vectors and matrices, whose arithmetic takes less time than planning it
// would. It only takes calls that are plainly sound, and leaves the rest to be examined in full.

import ./blocks { Block, Shape, Source }
import ./checking
import ./layout { count_of, distance }
import ./operands { Operation }
import ./ranges { is_integer }
import ./view { Input, View }
import ./writing

// Anything larger than these takes the long way, and within them no sum can overflow.
type Length = Int where 1 <= it <= 1 << 16
type Stride = Int where -(1 << 32) <= it <= 1 << 32

// A view of up to two axes. An axis of length one has a stride of zero, and so it's been stretched.
type Matrix { start: Size, rows: Length, columns: Length, row: Stride, column: Stride }
  claim (@rows > 1 or @row == 0) and (@columns > 1 or @column == 0)

inline fn Matrix.of(view: View) -> Matrix? {
  claim if result is some(matrix) { matrix.stands_for(view) }

  (rows, row, columns, column) = match (view.shape, view.strides) {
    ([], []) => (1, 0, 1, 0)
    ([length], [stride]) => (1, 0, length, stride)
    ([outer, inner], [outer_stride, inner_stride]) => (outer, outer_stride, inner, inner_stride)
    else => return none
  }

  Matrix {
    start: view.offset,
    rows: try Length.of(rows),
    columns: try Length.of(columns),
    row: if rows == 1 { 0 } else { try Stride.of(row) },
    column: if columns == 1 { 0 } else { try Stride.of(column) },
  }
}

inline fn Matrix.low(self) -> Int {
  @start + min(0, (@rows - 1) * @row) + min(0, (@columns - 1) * @column)
}

inline fn Matrix.high(self) -> Int {
  @start + max(0, (@rows - 1) * @row) + max(0, (@columns - 1) * @column)
}

// Whether this is an output in row-major order, inside its buffer, whose elements share no byte.
inline fn Matrix.can_be_written(self, size: Size, buffer_size: Size) -> Bool {
  claim never panics

  (@columns == 1 or @column >= size)
    and (@rows == 1 or @row >= (@columns - 1) * @column + size)
    and @high() + size <= buffer_size
}

// Whether this input stretches to the output's shape, and is inside its buffer.
inline fn Matrix.can_be_read(self, output: Matrix, size: Size, buffer_size: Size) -> Bool {
  (@rows == output.rows or @rows == 1)
    and (@columns == output.columns or @columns == 1)
    and @low() >= 0
    and @high() + size <= buffer_size
}

// Whether this input, in the output's buffer, is the output itself or lies to one side of it.
inline fn Matrix.is_safe_beside(self, output: Matrix, size: Size) -> Bool {
  self == output or @high() + size <= output.low() or output.high() + size <= @low()
}

inline fn operand(input: Input, output: Matrix, size: Size, buffer_size: Size) -> Matrix? {
  claim never panics

  matrix = try Matrix.of(input.view)
  if not matrix.can_be_read(output, size, input.buffer_size(buffer_size)) { return none }
  if input.buffer is :separate(_) or matrix.is_safe_beside(output, size) { matrix } else { none }
}

inline fn Matrix.block(self) -> Block { Block { start: @start, row: @row, column: @column } }

// Whether each of an output's rows of `columns` elements takes up where the last left off.
inline fn Matrix.runs_on(self, columns: Length) -> Bool { @row == columns * @column }

// Writes an output of up to `few` elements and returns true, or else writes nothing.
pub inline fn try_combine(
  operation: Operation,
  edit buffer: [u8],
  output: View,
  left: Input,
  right: Input,
  few: Size,
) -> Bool {
  claim result or buffer == old buffer

  // Integers are written only after a search has found that they all fit.
  claim before writing.combine(_, _, written) {
    not is_integer(output.element)
      or checking.all_fit(operation, output.element, written) returned true
  }

  // What's read and written is just the caller's views, and they've passed every test.
  spec out_size = old buffer.size
  claim before writing.combine(_, _, written, _, target, one, other) {
    Matrix.of(output) is some(matrix)
      and matrix.can_be_written(output.element.size, out_size)
      and target == matrix.block()
      and matrix.is_covered_by(written, target)
      and left.view.element == output.element
      and right.view.element == output.element
      and matrix.takes(left, written, out_size)
      and matrix.takes(right, written, out_size)
      and ((is_source(one, left) and is_source(other, right))
        or (operation is :add | :multiply and is_source(one, right) and is_source(other, left)))
  }

  (element, size) = (output.element, output.element.size)
  out = Matrix.of(output) else return false
  count = out.rows * out.columns
  if count > few or not out.can_be_written(size, buffer.size) { return false }
  if left.view.element != element or right.view.element != element { return false }

  a = operand(left, out, size, buffer.size) else return false
  b = operand(right, out, size, buffer.size) else return false
  is_one_row = out.runs_on(out.columns) and a.runs_on(out.columns) and b.runs_on(out.columns)
  shape = if is_one_row {
    Shape { columns: count }
  } else {
    Shape { rows: out.rows, columns: out.columns }
  }

  (x, y) = (
    Source { buffer: left.buffer, block: a.block() },
    Source { buffer: right.buffer, block: b.block() },
  )
  (first, second) = operation.arranged(x, y, size) else return false
  if not element.is_float
      and not checking.all_fit(
        operation,
        element,
        shape,
        first.resolved(buffer),
        second.resolved(buffer),
      ) {
    return false
  }

  writing.combine(operation, element, shape, edit buffer, out.block(), first, second)
  true
}

spec fn Matrix.has(self, at: (Int, Int)) -> Bool { 0 <= at.0 < @rows and 0 <= at.1 < @columns }

spec fn Matrix.address(self, at: (Int, Int)) -> Int { @start + at.0 * @row + at.1 * @column }

// Whether the matrix has the view's last axes, and its elements at the view's addresses.
spec fn Matrix.stands_for(self, view: View) -> Bool {
  missing = 2 - view.shape.size
  missing >= 0
    and [@rows, @columns][missing..] == view.shape
    and @rows * @columns == count_of(view.shape)
    and every i in 0..@rows, j in 0..@columns {
      @address((i, j)) == view.offset + distance(view.strides, [i, j][missing..])
    }
}

// Whether a block of this shape goes through the matrix's positions, as it is or as one long row.
spec fn Matrix.is_covered_by(self, shape: Shape, block: Block) -> Bool {
  shape == Shape { rows: @rows, columns: @columns }
    or (shape == Shape { columns: @rows * @columns } and block.row == @columns * block.column)
}

spec fn is_source(source: Source, input: Input) -> Bool {
  Matrix.of(input.view) is some(matrix)
    and source == Source { buffer: input.buffer, block: matrix.block() }
}

// Whether an input of this output has passed the tests that `short_cut_is_safe` is about.
spec fn Matrix.takes(self, input: Input, shape: Shape, out_size: Size) -> Bool {
  size = input.view.element.size
  Matrix.of(input.view) is some(matrix)
    and @is_covered_by(shape, matrix.block())
    and match input.buffer {
      :separate(bytes) => matrix.can_be_read(self, size, bytes.size)
      :same_as_output =>
        matrix.can_be_read(self, size, out_size) and matrix.is_safe_beside(self, size)
    }
}

// The short cut keeps inside its buffers. What it writes at one position shares no byte with what
// it writes at another, or with what it reads there.
pub proof fn short_cut_is_safe(
  out: Matrix,
  input: Matrix,
  size: Size,
  out_size: Size,
  in_size: Size,
  here: (Int, Int),
  there: (Int, Int),
) {
  require out.has(here), out.has(there), size > 0
  require out.can_be_written(size, out_size), input.can_be_read(out, size, in_size)

  spec written = out.address(here)
  claim 0 <= written <= out_size - size and 0 <= input.address(here) <= in_size - size
  claim here == there or (written - out.address(there)).abs() >= size
  claim if input.is_safe_beside(out, size) {
    here == there or (written - input.address(there)).abs() >= size
  }
}
