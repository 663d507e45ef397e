// The memory that a call works in. It's on the stack, because a limit on the heap could stop a call
// that had already begun to write.

import ./blocks { Block, Shape, Source }
import ./copying
import ./conversion_loops { Format }
import ./tiles { usual_capacity }

// Up to `most` bytes. Most calls use few or none, and then the rest are never cleared.
pub type Room<most> = unused([u8; 0]) | few([u8; few_bytes]) | all([u8; most])

const few_bytes = 2048

pub type TileRoom = Room<usual_capacity>

pub fn Room.bytes(self) -> edit [u8] {
  match edit self {
    :unused(bytes) => bytes[..]
    :few(bytes) => bytes[..]
    :all(bytes) => bytes[..]
  }
}

// Makes sure of `size` bytes. What the room held may be lost.
pub fn Room.make(edit self, size: Size) {
  require size <= most
  claim @bytes().size >= size
  claim never allocates

  if size <= @bytes().size { return }
  if size <= few_bytes { self = :few([0; few_bytes]) } else { self = :all([0; most]) }
}

// A copy of a block, or a reduction's totals, is used again if the same addresses are asked for.
// Writing answers never makes one stale, since a call never overwrites a byte that it has still to
// read. But nothing here knows which bytes the addresses were in, and so there's `forget`.
pub data Scratch { staging: Staging = Staging {}, totals: Totals = Totals {} }

// This has to be called whenever the same addresses may come to stand for other bytes. They do when
// a stripe moves on to another slice, and when one reader serves each weight of a sum in turn. The
// rooms keep their bytes.
pub fn Scratch.forget(edit self) {
  (@staging.first.held, @staging.second.held, @totals.held) = (none, none, none)
}

// Room for a tile of each input. An operation that has one input puts its answers in the second's.
pub data Staging { first: Reader = Reader {}, second: Reader = Reader {} }

// A tile's totals, side by side, for a reduction or a weighted sum.
pub type Totals {
  pub room: TileRoom = :unused([]),
  pub format: Format = :wide,
  held: (Shape, Block)? = none,
}

// Whether these are a reduction's totals for the tile whose first terms are this block.
pub inline fn Totals.are_for(self, shape: Shape, first_terms: Block) -> Bool {
  @held == (shape, first_terms)
}

// Notes that they now are.
pub inline fn Totals.keep_for(edit self, shape: Shape, first_terms: Block) {
  @held = (shape, first_terms)
}

pub fn Totals.source(self, shape: Shape) -> Source {
  Source { buffer: :separate(@room.bytes()), block: shape.packed(@format.size()) }
}

// Copies blocks of one input to where their elements lie side by side.
pub type Reader { pub room: TileRoom = :unused([]), held: (Shape, Block)? = none }

pub inline fn Reader.new() -> Reader { Reader {} }

// `out` is the output's buffer, and an element has `size` bytes.
pub fn Reader.gather(edit self, size: Size, shape: Shape, out: [u8], source: Source) {
  // A stretched input asks for one block many times.
  if @held == (shape, source.block) { return }

  total = shape.count() * size
  @room.make(total)
  edit bytes = @room.bytes()

  // A row that's stretched is only gathered once, and then doubled until there are enough.
  distinct = if source.block.repeats_a_row() { Shape { columns: shape.columns } } else { shape }
  copying.copy_block(size, distinct, edit bytes, distinct.packed(size), source.resolved(out))
  var done = distinct.count() * size
  while done < total {
    bytes.copy_items(0, done, min(done, total - done))
    done *= 2
  }

  @held = (shape, source.block)
}

// What was last gathered, as a block of this shape.
pub fn Reader.source(self, size: Size, shape: Shape) -> Source {
  Source { buffer: :separate(@room.bytes()), block: shape.packed(size) }
}
