// The inner loops of weighted sums. Each works one term into a tile's totals, which are F64s or
// Ints, and lie side by side.

import ./blocks { Block, Rows, Shape, each_element, each_row }
import ./lanes { Checked, Lane, Small, fitting }
import ./operands { forward, still }
import ./view { Element, Sign }

trait Total: Lane { minus(self, other: Self) -> Checked<Self> }

F64 is Total {
  fn minus(self, other: F64) -> Checked<F64> { fitting(self - other) }
}

Int is Total {
  fn minus(self, other: Int) -> Checked<Int> {
    value = self -% other
    Checked { value, overflows: (value > self) != (other < 0) }
  }
}

// A term's inputs or its weights, as a block of `bytes`.
pub data Factor { bytes: [u8], block: Block }

// One term of a tile. Its weights have the type of the totals.
pub data Pass { shape: Shape, sign: Sign, input: Factor, weight: Factor? }

// `element` is the inputs' type. Returns false if an Int wasn't enough for an input, a product or a
// total.
pub fn Pass.run(self, element: Element, edit totals: [u8]) -> Bool {
  match element {
    :i8 => @run_as<Small<i8>, Int>(edit totals)
    :i16 => @run_as<Small<i16>, Int>(edit totals)
    :i32 => @run_as<Small<i32>, Int>(edit totals)
    :i64 => @run_as<Int, Int>(edit totals)
    :u8 => @run_as<Small<u8>, Int>(edit totals)
    :u16 => @run_as<Small<u16>, Int>(edit totals)
    :u32 => @run_as<Small<u32>, Int>(edit totals)
    :u64 => @run_as<u64, Int>(edit totals)
    :f32 => @run_as<F32, F64>(edit totals)
    :f64 => @run_as<F64, F64>(edit totals)
  }
}

// In each of these, the inputs are Ts and the totals are Ss.
fn Pass.run_as<T: Lane, S: Total>(self, edit totals: [u8]) -> Bool {
  if @weight is some(weight) {
    return match @sign {
      :plus => @weighted<T, S>(edit totals, weight, (sum, x, w) => step(sum, :plus, product(x, w)))
      :minus =>
        @weighted<T, S>(edit totals, weight, (sum, x, w) => step(sum, :minus, product(x, w)))
    }
  }

  unused = Factor { bytes: no_weight, block: Block { column: 0 } }
  match @sign {
    :plus =>
      @paced<T, S, still>(edit totals, unused, (sum, x, _) => step(sum, :plus, x.convert<S>()))
    :minus =>
      @paced<T, S, still>(edit totals, unused, (sum, x, _) => step(sum, :minus, x.convert<S>()))
  }
}

const no_weight: [u8] = [0, 0, 0, 0, 0, 0, 0, 0]

inline fn product<T: Lane, S: Lane>(input: T, weight: S) -> Checked<S> {
  wider = input.convert<S>()
  answer = wider.value.times(weight)
  Checked { value: answer.value, overflows: answer.overflows | wider.overflows }
}

inline fn step<S: Total>(total: S, sign: Sign, term: Checked<S>) -> Checked<S> {
  next = if sign is :plus { total.plus(term.value) } else { total.minus(term.value) }
  Checked { value: next.value, overflows: next.overflows | term.overflows }
}

// A step in 64 bits gives the true total, or else it's flagged, and its tile is done again widely.
pub proof fn flagged_steps_are_exact(
  total: Int,
  sign: Sign,
  signed: Int,
  unsigned: u64,
  weight: Int,
) {
  claim is_true_or_flagged(step(total, sign, signed.convert<Int>()), total, sign, signed)
  claim is_true_or_flagged(step(total, sign, unsigned.convert<Int>()), total, sign, unsigned)
  claim is_true_or_flagged(step(total, sign, product(signed, weight)), total, sign, signed * weight)
  claim is_true_or_flagged(
    step(total, sign, product(unsigned, weight)),
    total,
    sign,
    unsigned * weight,
  )
}

spec fn is_true_or_flagged(next: Checked<Int>, total: Int, sign: Sign, term: Int) -> Bool {
  next.overflows or next.value == if sign is :plus { total + term } else { total - term }
}

inline fn Pass.weighted<T: Lane, S: Lane>(
  self,
  edit totals: [u8],
  weight: Factor,
  f: fn(S, T, S) -> Checked<S>,
) -> Bool {
  if weight.block.column == 0 { return @paced<T, S, still>(edit totals, weight, f) }
  if weight.block.column == S.size { return @paced<T, S, forward>(edit totals, weight, f) }
  @scattered<T, S>(edit totals, weight, f)
}

// `pace` is how the weights move along a row.
inline fn Pass.paced<T: Lane, S: Lane, pace>(
  self,
  edit totals: [u8],
  weight: Factor,
  f: fn(S, T, S) -> Checked<S>,
) -> Bool {
  if @input.block.column != T.size { return @scattered<T, S>(edit totals, weight, f) }
  if @shape.columns == 2 { return @by_rows<T, S, pace, 2>(edit totals, weight, f) }
  if @shape.columns == 3 { return @by_rows<T, S, pace, 3>(edit totals, weight, f) }
  @by_rows<T, S, pace, 0>(edit totals, weight, f)
}

// Each row has `count` elements, or any number if that's zero.
simd fn Pass.by_rows<T: Lane, S: Lane, pace, count>(
  self,
  edit totals: [u8],
  weight: Factor,
  f: fn(S, T, S) -> Checked<S>,
) -> Bool {
  columns: Size = if count > 0 { count } else { @shape.columns }
  (inputs, weights) = (@input.bytes, weight.bytes)
  var overflows = false
  each_row(
    @shape,
    Rows.of(@shape.packed(S.size), columns * S.size, totals.size),
    Rows.of(@input.block, columns * T.size, inputs.size),
    Rows.of(weight.block, if pace == still { S.size } else { columns * S.size }, weights.size),
    (to, a, b) => {
      for i in 0..columns {
        w = S.load(weights, if pace == still { b } else { b + i * S.size })
        next = f(S.load(totals, to + i * S.size), T.load(inputs, a + i * T.size), w)
        next.value.store(edit totals, to + i * S.size)
        overflows = overflows | next.overflows
      }
    },
  )

  not overflows
}

simd fn Pass.scattered<T: Lane, S: Lane>(
  self,
  edit totals: [u8],
  weight: Factor,
  f: fn(S, T, S) -> Checked<S>,
) -> Bool {
  (inputs, weights) = (@input.bytes, weight.bytes)
  var overflows = false
  each_element(
    @shape,
    Rows.of(@shape.packed(S.size), S.size, totals.size),
    Rows.of(@input.block, T.size, inputs.size),
    Rows.of(weight.block, S.size, weights.size),
    (to, a, b) => {
      next = f(S.load(totals, to), T.load(inputs, a), S.load(weights, b))
      next.value.store(edit totals, to)
      overflows = overflows | next.overflows
    },
  )

  not overflows
}
