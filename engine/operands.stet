// How the inner loops of adding, multiplying and dividing read their two inputs.

import ./blocks { Block, Rows, Source }
import ./lanes { Lane }

pub type Operation = add | multiply | divide

// A loop is built for each way in which the right input can move along a row, while the output and
// the left input go forward.
pub const forward = 0
pub const backward = 1
pub const still = 2

// Whether there's vector code for an input with this block.
pub inline fn has_pace(block: Block, size: Size, is_left: Bool) -> Bool {
  block.column == size or (not is_left and (block.column == -size or block.column == 0))
}

// Whether the loops would sooner have `b` as the left input. They expect that to be the one that's
// in the output's buffer, or failing that, the one that goes forward.
pub inline fn is_better_turned(a: Source, b: Source, size: Size) -> Bool {
  if a.is_shared() == b.is_shared() { a.block.column != size } else { b.is_shared() }
}

// Whether the answers are the same with the inputs either way round.
inline fn Operation.commutes(self) -> Bool { self is :add | :multiply }

// Whether `b` is given to the loops as their left input.
pub inline fn Operation.turns(self, a: Source, b: Source, size: Size) -> Bool {
  @commutes() and is_better_turned(a, b, size)
}

// Whether the loops can read two inputs where they are. They only read the right from the output's
// buffer if they read the left from it too. So a divisor that's alone there, and can't be turned,
// has to be gathered first.
pub inline fn Operation.can_read(self, is_a_shared: Bool, is_b_shared: Bool) -> Bool {
  @commutes() or is_a_shared or not is_b_shared
}

// The loops' left and right input, if they can read both.
pub inline fn Operation.arranged(self, a: Source, b: Source, size: Size) -> (Source, Source)? {
  if not @can_read(a.is_shared(), b.is_shared()) { return none }
  if @turns(a, b, size) { (b, a) } else { (a, b) }
}

// Reads `count` elements at a time, from rows whose output has `width` bytes. The first `shared`
// inputs are in the output's buffer. Those are fixed when a loop is built, so none of the choices
// here is made as it runs.
pub type Operands<T: Lane, count, shared, pace> {
  left: Block,
  right: Block,
  left_own: [u8],
  right_own: [u8],
  pub readonly width: Size,
}

pub inline fn Operands.of(
  left: Source,
  right: Source,
  columns: Size,
) -> Operands<T, count, shared, pace> {
  Operands {
    left: left.block,
    right: right.block,
    left_own: left.buffer.bytes([]),
    right_own: right.buffer.bytes([]),
    width: columns * T.size,
  }
}

pub inline fn Operands.lefts(self, out_size: Size) -> Rows {
  Rows.of(@left, @width, if shared > 0 { out_size } else { @left_own.size })
}

// A row that goes backward is known by its lowest address.
pub inline fn Operands.rights(self, out_size: Size) -> Rows {
  start = if pace == backward { @right.start + T.size - @width } else { @right.start }
  width = if pace == still { T.size } else { @width }
  Rows.of(Block { ..@right, start }, width, if shared > 1 { out_size } else { @right_own.size })
}

// The answers for `count` elements that are `at` bytes along the rows that begin at `a` and `b`.
pub inline fn Operands.answers(
  self,
  out: [u8],
  a: Size,
  b: Size,
  at: Int,
  f: fn(T, T) -> T,
) -> [T; count] {
  var items = load<T, count>(if shared > 0 { out } else { @left_own }, a + at)
  rights = if shared > 1 { out } else { @right_own }
  if pace == still {
    other = T.load(rights, b)
    for k in 0..count { items[k] = f(items[k], other) }
  } else if pace == backward {
    others = load<T, count>(rights, b + @width - at - count * T.size)
    var turned = copy others
    for k in 0..count { turned[k] = others[count - 1 - k] }
    for k in 0..count { items[k] = f(items[k], turned[k]) }
  } else {
    others = load<T, count>(rights, b + at)
    for k in 0..count { items[k] = f(items[k], others[k]) }
  }

  items
}

pub inline fn load<T: Lane, count>(bytes: [u8], at: Int) -> [T; count] {
  var items = [T.from_int(0).value; count]
  for k in 0..count { items[k] = T.load(bytes, at + k * T.size) }
  items
}
