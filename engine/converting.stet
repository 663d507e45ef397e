// Converts one tile.

import ./blocks { Block, Shape, Source }
import ./kernels { Format }
import ./scratch { Scratch }
import ./view { Element }
import ./writing

// Whether every answer fits. The source brings its own bytes.
pub fn fits(
  edit scratch: Scratch,
  from: Format,
  to: Element,
  shape: Shape,
  source: Source,
) -> Bool {
  scratch.first.load(from.size(), shape, [], source)
  scratch.spare.grow_to(shape.count() * to.size, 0)
  run = scratch.first.run(from.size(), shape, [], source)
  kernels.convert(from, run, :plain(to), edit scratch.spare[..shape.count() * to.size])
}

pub fn write(
  edit scratch: Scratch,
  from: Format,
  to: Element,
  shape: Shape,
  edit out: [u8],
  target: Block,
  source: Source,
) {
  if from == :plain(to) {
    return writing.copy_block(to.size, shape, edit out, target, source)
  }

  if not fits(edit scratch, from, to, shape, source.resolved(out)) {
    panic("overflow was ruled out")
  }

  answers = Source { buffer: :separate(scratch.spare), block: shape.packed(to.size) }
  writing.copy_block(to.size, shape, edit out, target, answers)
}
