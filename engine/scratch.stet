// The memory that a call works in. Most calls use none of it, and then it's never allocated.

import ./blocks { Block, Shape, Source }
import ./copying
import ./kernels { Format }

pub data Scratch { staging: Staging = Staging {}, totals: Totals = Totals {} }

// Room for a tile of each input, and for a tile of answers.
pub data Staging { first: Reader = Reader {}, second: Reader = Reader {}, spare: List<u8> = [] }

// A reduction's totals for the tile whose first terms are the block `held`, side by side.
pub data Totals { bytes: List<u8> = [], format: Format = :wide, held: (Shape, Block)? = none }

pub fn Totals.source(self, shape: Shape) -> Source {
  Source { buffer: :separate(@bytes), block: shape.packed(@format.size()) }
}

// Copies blocks of one input to where their elements lie side by side.
pub data Reader { bytes: List<u8> = [], held: (Shape, Block)? = none }

// `out` is the output's buffer, and an element has `size` bytes.
pub fn Reader.gather(edit self, size: Size, shape: Shape, out: [u8], source: Source) {
  // A stretched input asks for one block many times. The copy can't be stale, since a call never
  // overwrites a byte that it has still to read.
  if @held == (shape, source.block) { return }

  total = shape.count() * size
  @bytes.grow_to(total, 0)

  // A row that's stretched is only gathered once, and then doubled until there are enough.
  distinct = if source.block.repeats_a_row() { Shape { columns: shape.columns } } else { shape }
  copying.copy_block(size, distinct, edit @bytes, distinct.packed(size), source.resolved(out))
  var done = distinct.count() * size
  while done < total {
    @bytes.copy_items(0, done, min(done, total - done))
    done *= 2
  }

  @held = (shape, source.block)
}

// What was last gathered, as a block of this shape.
pub fn Reader.source(self, size: Size, shape: Shape) -> Source {
  Source { buffer: :separate(@bytes), block: shape.packed(size) }
}
