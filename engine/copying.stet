// Copies one block to another. Elements move as integers, so that a float keeps all its bits.

import ./blocks { Block, Rows, Shape, Source }
import ./lanes { Lane, Small }
import ./walk { Distance }
import ./writing

// Two blocks of one shape.
pub data Pair { shape: Shape, target: Block, source: Block }

// The same elements, with the axis in which the source has a stride of `size` as the columns.
pub fn Pair.along_source(self, size: Size) -> Pair {
  if @source.column == size { return self }
  if @source.row == size { return @with_rows_as_columns() }
  if @source.plane == size { @with_planes_as_rows().with_rows_as_columns() } else { self }
}

fn Pair.with_rows_as_columns(self) -> Pair {
  Pair {
    shape: Shape { ..@shape, rows: @shape.columns, columns: @shape.rows },
    target: Block { ..@target, row: @target.column, column: @target.row },
    source: Block { ..@source, row: @source.column, column: @source.row },
  }
}

fn Pair.with_planes_as_rows(self) -> Pair {
  Pair {
    shape: Shape { ..@shape, planes: @shape.rows, rows: @shape.planes },
    target: Block { ..@target, plane: @target.row, row: @target.plane },
    source: Block { ..@source, plane: @source.row, row: @source.plane },
  }
}

// An element has `size` bytes.
pub fn copy_block(size: Size, shape: Shape, edit out: [u8], target: Block, source: Source) {
  match size {
    1 => copy_as<u8, Small<u8>, 1, 16>(shape, edit out, target, source)
    2 => copy_as<u16, Small<u16>, 2, 8>(shape, edit out, target, source)
    4 => copy_as<u32, Small<u32>, 4, 8>(shape, edit out, target, source)
    8 => copy_as<u64, u64, 8, 4>(shape, edit out, target, source)
    else => panic("an element has 1, 2, 4 or 8 bytes")
  }
}

inline fn copy_as<W: Word, T: Lane, size, side>(
  shape: Shape,
  edit out: [u8],
  target: Block,
  source: Source,
) {
  if source.buffer is :separate(bytes) and (source.block.column != size or target.column != size) {
    var pair = Pair { shape, target, source: source.block }.along_source(size)
    if pair.target.plane == size { pair = pair.with_planes_as_rows() }
    if pair.source.column == size
        and pair.target.row == size
        and min(pair.shape.rows, pair.shape.columns) >= side {
      return transpose<W, size, side>(pair, edit out, bytes)
    }
  }

  writing.replace_as<T, size>(shape, edit out, target, source)
}

// Turns squares of `side` elements each way in registers. Those at the far edges may overlap
// others.
simd fn transpose<W: Word, size, side>(pair: Pair, edit out: [u8], bytes: [u8]) {
  require pair.shape.rows >= side, pair.shape.columns >= side

  Pair { shape, target, source } = pair
  for plane in 0..shape.planes {
    for columns_done in 0..shape.columns by side {
      column = min(columns_done, shape.columns - side)
      from = source.start + plane * source.plane + column * size
      to = target.start + plane * target.plane + column * target.column
      for rows_done in 0..shape.rows by side {
        row = min(rows_done, shape.rows - side)
        square = load_square<W, size, side>(bytes, from + row * source.row, source.row)
        var turned = [[W.zero(); side]; side]
        for i in 0..side {
          for k in 0..side { turned[i][k] = square[k][i] }
        }

        for i in 0..side {
          edit line = out[to + row * size + i * target.column..][..side * size]
          for k in 0..side { turned[i][k].put(edit line, k * size) }
        }
      }
    }
  }
}

// The rows between the first and the last needn't be tested, since they lie between those two.
inline fn load_square<W: Word, size, side>(
  bytes: [u8],
  start: Int,
  stride: Distance,
) -> [[W; side]; side] {
  rows = Rows.of(Block { start, row: stride, column: size }, side * size, bytes.size)
  if not (rows.has(start) and rows.has(start + (side - 1) * stride)) {
    panic("a block is inside its buffer")
  }

  var square = [[W.zero(); side]; side], at = start
  for i in 0..side {
    invariant at == start + i * stride

    for k in 0..side { square[i][k] = W.get(bytes, at + k * size) }
    at += stride
  }

  square
}

// The compiler only keeps a square in registers if it's of bare numbers, which a `Small` isn't.
trait Word: Plain {
  zero() -> Self
  get(bytes: [u8], at: Int) -> Self
  put(self, edit bytes: [u8], at: Int)
}

u8 is Word {
  fn zero() -> u8 { 0 }
  inline fn get(bytes: [u8], at: Int) -> u8 { bytes[at] }
  inline fn put(self, edit bytes: [u8], at: Int) { bytes[at] = self }
}

u16 is Word {
  fn zero() -> u16 { 0 }
  inline fn get(bytes: [u8], at: Int) -> u16 { bytes.load_le16(at) }
  inline fn put(self, edit bytes: [u8], at: Int) { bytes.store_le16(at, self) }
}

u32 is Word {
  fn zero() -> u32 { 0 }
  inline fn get(bytes: [u8], at: Int) -> u32 { bytes.load_le32(at) }
  inline fn put(self, edit bytes: [u8], at: Int) { bytes.store_le32(at, self) }
}

u64 is Word {
  fn zero() -> u64 { 0 }
  inline fn get(bytes: [u8], at: Int) -> u64 { bytes.load_le64(at) }
  inline fn put(self, edit bytes: [u8], at: Int) { bytes.store_le64(at, self) }
}
