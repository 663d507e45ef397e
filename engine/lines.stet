// Copies the rows of a tile between their own slices and a room where the tile is set aside.

import ./blocks { Block, Shape, Source }
import ./copying { copy_block }
import ./tiles { cache_line }

// One row of a tile, in all of its planes. `target` is where any row is in its slice. `aside` is
// where the whole tile is in the room, with one row after another.
pub type Line { shape: Shape, size: Size, target: Block, pub readonly aside: Block, is_run: Bool }

// An element has `size` bytes.
pub fn Line.of(tile: Shape, target: Block, size: Size) -> Line {
  shape = Shape { ..tile, rows: 1 }
  aside = Block { ..shape.packed(size), row: shape.count() * size }
  Line {
    shape,
    size,
    target,
    aside,
    is_run: target.is_packed(shape, size) and aside.row >= cache_line,
  }
}

// The next tile most likely follows this one in the slice, so these fetch that as they go.
pub simd fn Line.load(self, slice: [u8], edit room: [u8], row: Size) {
  claim never allocates

  (own, width) = (Block { ..@aside, start: row * @aside.row }, @aside.row)
  if not @is_run {
    source = Source { buffer: :separate(slice), block: @target }
    return copy_block(@size, @shape, edit room, own, source)
  }

  each_line(width, at => {
    room[own.start + at..][..cache_line].copy_from(slice[@target.start + at..][..cache_line])
    slice.prefetch(@target.start + width + at)
  })
}

pub simd fn Line.store(self, edit slice: [u8], room: [u8], row: Size) {
  claim never allocates

  (own, width) = (Block { ..@aside, start: row * @aside.row }, @aside.row)
  if not @is_run {
    source = Source { buffer: :separate(room), block: own }
    return copy_block(@size, @shape, edit slice, @target, source)
  }

  each_line(width, at => {
    slice[@target.start + at..][..cache_line].copy_from(room[own.start + at..][..cache_line])
    slice.prefetch(@target.start + width + at)
  })
}

// Covers a run with cache lines. The last may overlap the one before it.
inline fn each_line(width: Size, visit: fn(Int)) {
  for at in 0..width - cache_line by cache_line { visit(at) }
  visit(width - cache_line)
}
