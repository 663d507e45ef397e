// A short cut for a tile of the commonest weighted sums: floats of the output's own type, with one
// number for each weight. The totals stay in registers, and go straight to the output.

import ./blocks { Block, Shape, Source }
import ./lanes { Lane }
import ./operands { is_better_turned, load }
import ./ranges { is_integer }
import ./view { Buffer, Element, Term, most_terms }
import ./weighing { Terms, input_of }
import ./writing

// Writes the tile and returns true, or else writes nothing.
pub fn try_write(
  element: Element,
  terms: [Term],
  shape: Shape,
  blocks: [Block],
  buffers: [Buffer],
  edit out: [u8],
) -> Bool {
  claim result or out == old out
  claim if result { not is_integer(element) }
  claim never allocates

  if not element.is_float or terms.any(term => term.input.view.element != element) { return false }

  var scales = [0.0; most_terms]
  for i in 0..terms.size {
    scales[i] = Terms { terms, shape, blocks, buffers, out }.scale(i) else return false
  }

  tile = Scaled { shape, blocks, buffers, scales: scales[..terms.size] }
  if element is :f32 { tile.try_write<F32, 4>(edit out) } else { tile.try_write<F64, 8>(edit out) }
}

// A tile in which each term is its input times one of `scales`. The rest are by operand.
type Scaled { shape: Shape, blocks: [Block], buffers: [Buffer], scales: [F64] }

inline fn Scaled.source(self, term: Size) -> Source {
  Source { buffer: @buffers[input_of(term)], block: @blocks[input_of(term)] }
}

inline fn Scaled.try_write<T: Lane, size>(self, edit out: [u8]) -> Bool {
  // Two terms can come in either order, and take the loops that adding has for every layout.
  if @scales.size == 2 {
    first = Int(is_better_turned(@source(0), @source(1), size))
    (left, right) = (@source(first), @source(1 - first))
    (x, y) = (@scales[first], @scales[1 - first])
    writing.write_by<T, size>(@shape, edit out, @blocks[0], left, right, true, (a, b) => {
      T.from_float(a.convert<F64>().value * x + b.convert<F64>().value * y).value
    })

    return true
  }

  has_rows =
    @blocks[0].column == size and @scales.size.all_below(i => @source(i).block.column == size)
  if not has_rows or @shape.columns < 16 { return false }
  if @shape.columns < 32 { @write_rows<T, 16>(edit out) } else { @write_rows<T, 32>(edit out) }
  true
}

// Works on `count` elements at a time. Each of the rows has its elements side by side.
simd fn Scaled.write_rows<T: Lane, count>(self, edit out: [u8]) {
  require count <= @shape.columns

  (target, last) = (@blocks[0], (@shape.columns - count) * T.size)
  var starts = [0; most_terms]
  for plane in 0..@shape.planes {
    for row in 0..@shape.rows {
      for i in 0..@scales.size {
        block = @blocks[input_of(i)]
        starts[i] = block.start + plane * block.plane + row * block.row
      }

      // The last answers may overlap those before them, so they're read before those are written.
      to = target.start + plane * target.plane + row * target.row
      tail = @answers<T, count>(out, starts, last)
      for at in 0..last by count * T.size {
        writing.store(@answers<T, count>(out, starts, at), edit out[to + at..][..count * T.size], 0)
      }

      writing.store(tail, edit out[to + last..][..count * T.size], 0)
    }
  }
}

// The answers for `count` elements that are `at` bytes along the rows that begin at `starts`.
inline fn Scaled.answers<T: Lane, count>(
  self,
  out: [u8],
  starts: [Int; most_terms],
  at: Int,
) -> [T; count] {
  var totals = [-0.0; count]
  for i, scale in @scales {
    bytes = @buffers[input_of(i)].bytes(out)[starts[i] + at..][..count * T.size]
    items = load<T, count>(bytes, 0)
    for k in 0..count { totals[k] += items[k].convert<F64>().value * scale }
  }

  var answers = [T.from_int(0).value; count]
  for k in 0..count { answers[k] = T.from_float(totals[k]).value }
  answers
}

// Beginning with -0.0, scaling a term by its sign and turning two terms around all keep the bits
// that the rule for floats gives. Every NaN has the same bits here.
pub proof fn scaling_keeps_the_bits(total: F64, input: F64, weight: F64) {
  claim (-0.0 + input).bits() == input.bits() and (-0.0 - input).bits() == (-input).bits()
  claim (input * 1.0).bits() == input.bits()
  claim (total + input * -1.0).bits() == (total - input).bits()
  claim (total + input * -weight).bits() == (total - input * weight).bits()
  claim (total + input).bits() == (input + total).bits()
}
