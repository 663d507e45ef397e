// Copies the rows of a tile between their own slices and a room where the tile is set aside.

import ./blocks { Block, Shape, Source }
import ./copying { copy_block }
import ./tiles { cache_line }

// `shape` is one row of the tile, in all of its planes, and `target` is where any row is in its
// slice. `aside` is where the whole tile is in the room, with one row after another.
pub type RowCopier {
  shape: Shape,
  size: Size,
  target: Block,
  pub readonly aside: Block,
  is_run: Bool,
}

// An element has `size` bytes.
pub fn RowCopier.of(tile: Shape, target: Block, size: Size) -> RowCopier {
  shape = Shape { ..tile, rows: 1 }
  aside = Block { ..shape.packed(size), row: shape.count() * size }
  RowCopier {
    shape,
    size,
    target,
    aside,
    is_run: target.is_packed(shape, size) and aside.row >= cache_line,
  }
}

pub simd fn RowCopier.load(self, slice: [u8], edit room: [u8], row: Size) {
  claim never allocates

  @copy_row(edit room, @in_room(row), slice, @target, true)
}

pub simd fn RowCopier.store(self, edit slice: [u8], room: [u8], row: Size) {
  claim never allocates

  @copy_row(edit slice, @target, room, @in_room(row), false)
}

inline fn RowCopier.in_room(self, row: Size) -> Block {
  Block { ..@aside, start: row * @aside.row }
}

inline fn RowCopier.copy_row(
  self,
  edit out: [u8],
  to: Block,
  bytes: [u8],
  from: Block,
  is_from_slice: Bool,
) {
  if not @is_run {
    return copy_block(@size, @shape, edit out, to, Source { buffer: :separate(bytes), block: from })
  }

  width = @aside.row
  each_cache_line(width, at => {
    out[to.start + at..][..cache_line].copy_from(bytes[from.start + at..][..cache_line])

    // The next tile most likely follows this one in the slice.
    next = @target.start + width + at
    if is_from_slice { bytes.prefetch(next) } else { out.prefetch(next) }
  })
}

// Covers a run with cache lines. The last may overlap the one before it.
inline fn each_cache_line(width: Size, visit: fn(Int)) {
  for at in 0..width - cache_line by cache_line { visit(at) }
  visit(width - cache_line)
}
