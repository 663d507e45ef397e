// Converts one tile. The inner loops need rows whose elements are side by side, so a source that
// has none is gathered first, and a target that has none is scattered afterward.

import ./blocks { Block, Shape, Source }
import ./copying { Pair, copy_block }
import ./conversion_loops { Format }
import ./scratch { Reader, Scratch, Staging }
import ./view { Element }

pub data Converter { from: Format, to: Element }

// Whether every answer fits. The source brings its own bytes.
pub fn Converter.fits(self, edit staging: Staging, shape: Shape, source: Source) -> Bool {
  pair = Pair { shape, target: source.block, source: source.block }.along_source(@from.size())
  @set_aside(edit staging, pair.shape, Source { ..source, block: pair.source })
}

// Writes the answers, which have to be known to fit.
pub fn Converter.write(
  self,
  edit staging: Staging,
  shape: Shape,
  edit out: [u8],
  target: Block,
  source: Source,
) {
  claim never allocates

  if @from == :plain(@to) { return copy_block(@to.size, shape, edit out, target, source) }

  // A tile that has to be transposed is turned on the side whose elements are smaller.
  as_given = Pair { shape, target, source: source.block }
  pair = if @to.size <= @from.size() { as_given.along_source(@from.size()) } else { as_given }
  turned = Source { ..source, block: pair.source }
  if source.buffer is :separate(bytes) and has_rows(pair.shape, pair.target, @to.size) {
    if not @convert(edit staging.first, pair.shape, edit out, pair.target, bytes, pair.source) {
      panic("overflow was ruled out")
    }

    return
  }

  if not @set_aside(edit staging, pair.shape, turned.resolved(out)) {
    panic("overflow was ruled out")
  }

  answers = Source {
    buffer: :separate(staging.second.room.bytes()),
    block: pair.shape.packed(@to.size),
  }

  copy_block(@to.size, pair.shape, edit out, pair.target, answers)
}

// Whether the totals that have been worked out for a tile all fit the type `to`.
pub inline fn totals_fit(edit scratch: Scratch, to: Element, shape: Shape) -> Bool {
  converter = Converter { from: scratch.totals.format, to }
  converter.fits(edit scratch.staging, shape, scratch.totals.source(shape))
}

// Writes those totals as that type, which they have to be known to fit.
pub inline fn write_totals(
  edit scratch: Scratch,
  to: Element,
  shape: Shape,
  edit out: [u8],
  target: Block,
) {
  converter = Converter { from: scratch.totals.format, to }
  converter.write(edit scratch.staging, shape, edit out, target, scratch.totals.source(shape))
}

// Leaves the answers side by side in the second reader's room, and returns whether they all fit.
pub fn Converter.set_aside(self, edit staging: Staging, shape: Shape, source: Source) -> Bool {
  staging.second.room.make(shape.count() * @to.size)
  bytes = source.buffer.bytes([])
  @convert(
    edit staging.first,
    shape,
    edit staging.second.room.bytes(),
    shape.packed(@to.size),
    bytes,
    source.block,
  )
}

// The target has to have rows.
fn Converter.convert(
  self,
  edit reader: Reader,
  shape: Shape,
  edit out: [u8],
  target: Block,
  bytes: [u8],
  source: Block,
) -> Bool {
  size = @from.size()
  if has_rows(shape, source, size) { return @convert_rows(shape, edit out, target, bytes, source) }

  reader.gather(size, shape, [], Source { buffer: :separate(bytes), block: source })
  @convert_rows(shape, edit out, target, reader.room.bytes(), shape.packed(size))
}

fn Converter.convert_rows(
  self,
  shape: Shape,
  edit out: [u8],
  target: Block,
  bytes: [u8],
  source: Block,
) -> Bool {
  is_one_row = target.is_packed(shape, @to.size) and source.is_packed(shape, @from.size())
  pair = Pair {
    shape: if is_one_row { Shape { columns: shape.count() } } else { shape },
    target,
    source,
  }

  conversion_loops.convert(@from, @to, pair, edit out, bytes)
}

fn has_rows(shape: Shape, block: Block, size: Size) -> Bool {
  block.column == size or shape.columns == 1
}
