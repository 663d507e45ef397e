// The inner loops work on blocks, which are up to three axes of one argument.

import ./view { Buffer }
import ./walk { Distance }

// How many planes a block has, how many rows each plane has, and how many columns each row has.
pub data Shape { planes: Size = 1, rows: Size = 1, columns: Size }

// The address of a block's first element, and its stride along each of a Shape's axes.
pub data Block { start: Int = 0, plane: Distance = 0, row: Distance = 0, column: Distance }

// A block of an input.
pub data Source { buffer: Buffer, block: Block }

pub inline fn Source.is_shared(self) -> Bool { @buffer is :same_as_output }

// The same source with bytes of its own, given those of the output's buffer.
pub inline fn Source.resolved(self, out: [u8]) -> Source {
  Source { buffer: :separate(@buffer.bytes(out)), block: @block }
}

pub inline fn Shape.count(self) -> Int { @planes * @rows * @columns }

// The block in which elements of `size` bytes lie side by side, in row-major order.
pub fn Shape.packed(self, size: Size) -> Block {
  Block { plane: @rows * @columns * size, row: @columns * size, column: size }
}

pub fn Block.is_packed(self, shape: Shape, size: Size) -> Bool {
  (shape.columns == 1 or @column == size)
    and (shape.rows == 1 or @row == shape.columns * size)
    and (shape.planes == 1 or @plane == shape.rows * shape.columns * size)
}

pub fn Block.repeats_a_row(self) -> Bool { @plane == 0 and @row == 0 }

// Where a block's rows are in their buffer.
pub type Rows { block: Block, last: Size }

// Each row takes up `width` bytes of a buffer.
pub inline fn Rows.of(block: Block, width: Size, buffer_size: Size) -> Rows {
  if width > buffer_size { panic("a row fits in its buffer") }
  Rows { block, last: buffer_size - width }
}

// Read without its sign, an address below zero is past any buffer, so one test covers both ends.
pub inline fn Rows.has(self, address: Int) -> Bool {
  claim result == (0 <= address <= @last)

  u64.wrap(address) <= u64(@last)
}

// Passes `visit` the address of each row in three blocks. It tests that a row is inside its buffer,
// which spares the loop over the row from testing each element.
pub inline fn each_row(shape: Shape, a: Rows, b: Rows, c: Rows, visit: fn(Size, Size, Size)) {
  var plane = (a.block.start, b.block.start, c.block.start)
  for _ in 0..shape.planes {
    var row = plane
    for _ in 0..shape.rows {
      if not (a.has(row.0) and b.has(row.1) and c.has(row.2)) {
        panic("a block is inside its buffer")
      }

      visit(row.0, row.1, row.2)
      row = (row.0 + a.block.row, row.1 + b.block.row, row.2 + c.block.row)
    }

    plane = (plane.0 + a.block.plane, plane.1 + b.block.plane, plane.2 + c.block.plane)
  }
}

// The same, where each element is a row of its own.
pub inline fn each_element(shape: Shape, a: Rows, b: Rows, c: Rows, visit: fn(Size, Size, Size)) {
  each_row(shape, a, b, c, (in_a, in_b, in_c) => {
    var at: (Int, Int, Int) = (in_a, in_b, in_c)
    for _ in 0..shape.columns {
      if not (a.has(at.0) and b.has(at.1) and c.has(at.2)) { panic("a block is inside its buffer") }
      visit(at.0, at.1, at.2)
      at = (at.0 + a.block.column, at.1 + b.block.column, at.2 + c.block.column)
    }
  })
}
