// The inner loops of adding, multiplying, dividing and copying. They work straight on the caller's
// buffers. Each element is read before it's written, so an input may be the very block that's being
// written.

import ./blocks { Block, Rows, Shape, Source, each_element, each_row }
import ./lanes { Lane, Small }
import ./operands { Operands, Operation, backward, forward, still }
import ./quotients { Divisible }
import ./view { Element }

// A row that's longer than two vectors of this many bytes is worked on in a loop.
const widest = 64

// Writes the answers, which have to be known to fit.
pub fn combine(
  operation: Operation,
  element: Element,
  shape: Shape,
  edit out: [u8],
  target: Block,
  left: Source,
  right: Source,
) {
  require left.is_shared() or not right.is_shared()

  match element {
    :i8 => write_as<Small<i8>, Small<u8>, 1>(operation, shape, edit out, target, left, right)
    :i16 => write_as<Small<i16>, Small<u16>, 2>(operation, shape, edit out, target, left, right)
    :i32 => write_as<Small<i32>, Small<u32>, 4>(operation, shape, edit out, target, left, right)
    :i64 => write_as<Int, u64, 8>(operation, shape, edit out, target, left, right)
    :u8 => write_as<Small<u8>, Small<u8>, 1>(operation, shape, edit out, target, left, right)
    :u16 => write_as<Small<u16>, Small<u16>, 2>(operation, shape, edit out, target, left, right)
    :u32 => write_as<Small<u32>, Small<u32>, 4>(operation, shape, edit out, target, left, right)
    :u64 => write_as<u64, u64, 8>(operation, shape, edit out, target, left, right)
    :f32 => write_as<F32, F32, 4>(operation, shape, edit out, target, left, right)
    :f64 => write_as<F64, F64, 8>(operation, shape, edit out, target, left, right)
  }
}

// The elements are Ts. The bits of a sum or a product that fits don't depend on its sign, so signed
// integers share the loops of `Unsigned`, which for any other type is that type.
inline fn write_as<T: Divisible, Unsigned: Lane, size>(
  operation: Operation,
  shape: Shape,
  edit out: [u8],
  target: Block,
  left: Source,
  right: Source,
) {
  match operation {
    :add => add<Unsigned, size>(shape, edit out, target, left, right)
    :multiply => multiply<Unsigned, size>(shape, edit out, target, left, right)
    :divide => divide<T, size>(shape, edit out, target, left, right)
  }
}

// Written in `write_as`, these closures would have their loops built again for each signed type.
inline fn add<T: Lane, size>(
  shape: Shape,
  edit out: [u8],
  target: Block,
  left: Source,
  right: Source,
) {
  write_by<T, size>(shape, edit out, target, left, right, true, (a, b) => a.plus(b).value)
}

inline fn multiply<T: Lane, size>(
  shape: Shape,
  edit out: [u8],
  target: Block,
  left: Source,
  right: Source,
) {
  write_by<T, size>(shape, edit out, target, left, right, true, (a, b) => a.times(b).value)
}

inline fn divide<T: Divisible, size>(
  shape: Shape,
  edit out: [u8],
  target: Block,
  left: Source,
  right: Source,
) {
  write_by<T, size>(shape, edit out, target, left, right, T.has_vectors, (a, b) => a.over(b))
}

// Writes `f` of each pair of elements. The right input is only shared if the left is. If `f` has no
// vector instructions, one loop does for every layout.
pub inline fn write_by<T: Lane, size>(
  shape: Shape,
  edit out: [u8],
  target: Block,
  left: Source,
  right: Source,
  has_vectors: Bool,
  f: fn(T, T) -> T,
) {
  if right.is_shared() {
    write_sharing<T, size, 2>(shape, edit out, target, left, right, has_vectors, f)
  } else if left.is_shared() {
    write_sharing<T, size, 1>(shape, edit out, target, left, right, has_vectors, f)
  } else {
    write_sharing<T, size, 0>(shape, edit out, target, left, right, has_vectors, f)
  }
}

// Copies the source, as an operation whose left input is what it replaces.
pub inline fn replace_as<T: Lane, size>(
  shape: Shape,
  edit out: [u8],
  target: Block,
  source: Source,
) {
  replaced = Source { buffer: :same_as_output, block: target }
  if source.is_shared() {
    write_sharing<T, size, 2>(shape, edit out, target, replaced, source, true, (_, b) => b)
  } else {
    write_sharing<T, size, 1>(shape, edit out, target, replaced, source, true, (_, b) => b)
  }
}

// The first `shared` inputs are in the output's buffer.
inline fn write_sharing<T: Lane, size, shared>(
  shape: Shape,
  edit out: [u8],
  target: Block,
  left: Source,
  right: Source,
  has_vectors: Bool,
  f: fn(T, T) -> T,
) {
  width = shape.columns * size
  has_rows = target.column == size and left.block.column == size
  if has_vectors and has_rows and width >= 2 * size and width >= 8 {
    if right.block.column == size {
      return write_paced<T, size, shared, forward>(shape, edit out, target, left, right, f)
    } else if right.block.column == 0 {
      return write_paced<T, size, shared, still>(shape, edit out, target, left, right, f)
    } else if right.block.column == -size and width >= widest {
      return write_long<T, widest / size, shared, backward>(shape, edit out, target, left, right, f)
    } else if right.block.column == -size and size < 8 and width >= 16 {
      return write_long<T, 16 / size, shared, backward>(shape, edit out, target, left, right, f)
    }
  }

  write_scattered<T, shared>(shape, edit out, target, left, right, f)
}

inline fn write_paced<T: Lane, size, shared, pace>(
  shape: Shape,
  edit out: [u8],
  target: Block,
  left: Source,
  right: Source,
  f: fn(T, T) -> T,
) {
  width = shape.columns * size
  if width > 2 * widest {
    write_long<T, widest / size, shared, pace>(shape, edit out, target, left, right, f)
  } else if width > 64 {
    write_short<T, 64 / size, shared, pace>(shape, edit out, target, left, right, f)
  } else if width > 32 {
    write_short<T, 32 / size, shared, pace>(shape, edit out, target, left, right, f)
  } else if size == 8 or width > 16 {
    write_short<T, 16 / size, shared, pace>(shape, edit out, target, left, right, f)
  } else {
    write_short<T, 8 / size, shared, pace>(shape, edit out, target, left, right, f)
  }
}

// Covers each row with two vectors of `count` elements, one at each end. They may overlap.
simd fn write_short<T: Lane, count, shared, pace>(
  shape: Shape,
  edit out: [u8],
  target: Block,
  left: Source,
  right: Source,
  f: fn(T, T) -> T,
) {
  require count <= shape.columns <= 2 * count

  inputs = Operands<T, count, shared, pace>.of(left, right, shape.columns)
  last = inputs.width - count * T.size
  outs = Rows.of(target, inputs.width, out.size)
  each_row(shape, outs, inputs.lefts(out.size), inputs.rights(out.size), (to, a, b) => {
    head = inputs.answers(out, a, b, 0, f)
    tail = inputs.answers(out, a, b, last, f)
    store(head, edit out, to)
    store(tail, edit out, to + last)
  })
}

simd fn write_long<T: Lane, count, shared, pace>(
  shape: Shape,
  edit out: [u8],
  target: Block,
  left: Source,
  right: Source,
  f: fn(T, T) -> T,
) {
  require count <= shape.columns

  inputs = Operands<T, count, shared, pace>.of(left, right, shape.columns)
  last = inputs.width - count * T.size
  outs = Rows.of(target, inputs.width, out.size)
  each_row(shape, outs, inputs.lefts(out.size), inputs.rights(out.size), (to, a, b) => {
    // The last vector may overlap the one before it, so it's read before that one is written.
    tail = inputs.answers(out, a, b, last, f)
    for at in 0..last by count * T.size {
      store(inputs.answers(out, a, b, at, f), edit out, to + at)
    }

    store(tail, edit out, to + last)
  })
}

simd fn write_scattered<T: Lane, shared>(
  shape: Shape,
  edit out: [u8],
  target: Block,
  left: Source,
  right: Source,
  f: fn(T, T) -> T,
) {
  inputs = Operands<T, 1, shared, forward>.of(left, right, 1)
  outs = Rows.of(target, T.size, out.size)
  each_element(shape, outs, inputs.lefts(out.size), inputs.rights(out.size), (to, a, b) => {
    store(inputs.answers(out, a, b, 0, f), edit out, to)
  })
}

pub inline fn store<T: Lane, count>(items: [T; count], edit bytes: [u8], at: Int) {
  for k in 0..count { items[k].store(edit bytes, at + k * T.size) }
}
