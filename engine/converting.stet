// Converts one tile.

import ./blocks { Block, Shape, Source }
import ./kernels { Format }
import ./scratch { Reader }
import ./view { Element }
import ./writing

// Whether every answer fits. The source brings its own bytes.
pub fn fits(
  edit reader: Reader,
  edit spare: List<u8>,
  from: Format,
  to: Element,
  shape: Shape,
  source: Source,
) -> Bool {
  reader.load(from.size(), shape, [], source)
  spare.grow_to(shape.count() * to.size, 0)
  run = reader.run(from.size(), shape, [], source)
  kernels.convert(from, run, :plain(to), edit spare[..shape.count() * to.size])
}

pub fn write(
  edit reader: Reader,
  edit spare: List<u8>,
  from: Format,
  to: Element,
  shape: Shape,
  edit out: [u8],
  target: Block,
  source: Source,
) {
  if from == :plain(to) {
    return writing.copy_block(to.size, shape, edit out, target, source)
  }

  if not fits(edit reader, edit spare, from, to, shape, source.resolved(out)) {
    panic("overflow was ruled out")
  }

  answers = Source { buffer: :separate(spare), block: shape.packed(to.size) }
  writing.copy_block(to.size, shape, edit out, target, answers)
}
