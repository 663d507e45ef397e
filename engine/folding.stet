// The inner loops of reductions. Each works a block of the input into a block of running totals,
// whose stride is zero along the axes that are being reduced.

import ./blocks { Block, Rows, Shape, each_element, each_row }
import ./conversion_loops { Format }
import ./lanes { Checked, Lane, Narrow, Small, fitting }
import ./operands { load }
import ./view { Element }

// How the elements along the reduced axes become one.
pub type Reduction = sum | product | min | max

// `terms` is a block of `bytes`, and `totals` a block of the totals' buffer.
pub data Fold { shape: Shape, totals: Block, terms: Block, bytes: [u8] }

// Returns false if a total of 64-bit integers overflowed on the way. In any other case the caller
// has to have chosen a format that has room.
pub fn Fold.run(
  self,
  reduction: Reduction,
  element: Element,
  to: Format,
  edit totals: [u8],
) -> Bool {
  is_wide = to is :wide
  match element {
    :i8 => @run_small<i8, 64>(reduction, is_wide, edit totals)
    :i16 => @run_small<i16, 32>(reduction, is_wide, edit totals)
    :i32 => @run_small<i32, 16>(reduction, is_wide, edit totals)
    :i64 => @run_large<Int>(reduction, is_wide, edit totals)
    :u8 => @run_small<u8, 64>(reduction, is_wide, edit totals)
    :u16 => @run_small<u16, 32>(reduction, is_wide, edit totals)
    :u32 => @run_small<u32, 16>(reduction, is_wide, edit totals)
    :u64 => @run_large<u64>(reduction, is_wide, edit totals)
    :f32 => @run_float<F32>(reduction, edit totals)
    :f64 => @run_float<F64>(reduction, edit totals)
  }
}

// Works the totals of some terms into those of others, and returns what `Fold.run` does.
pub fn merge(reduction: Reduction, format: Format, others: [u8], edit totals: [u8]) -> Bool {
  require others.size % format.size() == 0, others.size <= totals.size
  claim never allocates

  if format is :plain(element) {
    (shape, all) = (Shape { columns: others.size / element.size }, Block { column: element.size })
    return Fold { shape, totals: all, terms: all, bytes: others }.run(
      reduction,
      element,
      format,
      edit totals,
    )
  }

  merge_as<i128>(reduction, others, edit totals)
  true
}

fn merge_as<S: Lane>(reduction: Reduction, others: [u8], edit totals: [u8]) {
  for at in 0..others.size by S.size {
    (a, b) = (S.load(totals, at), S.load(others, at))
    total = if reduction is :sum { a.plus(b) } else { a.times(b) }
    total.value.store(edit totals, at)
  }
}

fn Fold.run_small<T: Narrow, count>(
  self,
  reduction: Reduction,
  is_wide: Bool,
  edit totals: [u8],
) -> Bool {
  if is_wide { return @run_wide<Small<T>>(reduction, edit totals) }
  if reduction is not :sum { return @compare<Small<T>, count>(reduction, edit totals) }
  @in_any_order<Small<T>, Int, 16>(edit totals, false, (a, b) => fitting(a.plus(b).value))
}

fn Fold.run_large<T: Lane>(self, reduction: Reduction, is_wide: Bool, edit totals: [u8]) -> Bool {
  if is_wide { return @run_wide<T>(reduction, edit totals) }
  if reduction is not :sum { return @compare<T, 16>(reduction, edit totals) }
  @in_any_order<T, T, 16>(edit totals, false, (a, b) => a.plus(b))
}

fn Fold.run_float<T: Lane>(self, reduction: Reduction, edit totals: [u8]) -> Bool {
  match reduction {
    :sum => @rounded<T>(edit totals, (a, b) => a.plus(b))
    :product => @rounded<T>(edit totals, (a, b) => a.times(b))
    :min | :max => @compare<T, 16>(reduction, edit totals)
  }
}

fn Fold.run_wide<T: Lane>(self, reduction: Reduction, edit totals: [u8]) -> Bool {
  if reduction is :sum {
    @one_by_one<T, i128>(edit totals, (a, b) => a.plus(b))
  } else {
    @one_by_one<T, i128>(edit totals, (a, b) => a.times(b))
  }
}

inline fn Fold.compare<T: Lane, count>(self, reduction: Reduction, edit totals: [u8]) -> Bool {
  if reduction is :min {
    @in_any_order<T, T, count>(edit totals, true, (a, b) => fitting(a.lesser(b)))
  } else {
    @in_any_order<T, T, count>(edit totals, true, (a, b) => fitting(a.greater(b)))
  }
}

// In each of these, the terms are Ts and the totals are Ss.
inline fn Fold.in_any_order<T: Lane, S: Lane, count>(
  self,
  edit totals: [u8],
  is_comparison: Bool,
  f: fn(S, S) -> Checked<S>,
) -> Bool {
  is_along = @totals.column == 0 and @terms.column == T.size
  if is_along and @shape.columns >= count {
    @along_by_lanes<T, S, count>(edit totals, is_comparison, f)
  } else if count > 16 and is_along and @shape.columns >= 16 {
    @along_by_lanes<T, S, 16>(edit totals, is_comparison, f)
  } else {
    @in_order<T, S>(edit totals, f)
  }
}

// Each step of a rounded total waits for the last, so several long rows are worked on side by side.
inline fn Fold.rounded<T: Lane>(self, edit totals: [u8], f: fn(F64, F64) -> Checked<F64>) -> Bool {
  is_along =
    @totals.column == 0 and @totals.row != 0 and @terms.column == T.size and @shape.columns > 4
  done = if is_along { @shape.rows / abreast * abreast } else { 0 }
  if done > 0 { @along_abreast<T, F64>(edit totals, f) }
  if done == @shape.rows { return true }

  rest = Fold {
    shape: Shape { ..@shape, rows: @shape.rows - done },
    totals: Block { ..@totals, start: @totals.start + done * @totals.row },
    terms: Block { ..@terms, start: @terms.start + done * @terms.row },
    bytes: @bytes,
  }

  rest.in_order<T, F64>(edit totals, f)
}

const abreast = 4

// Each row belongs to a total of its own. This leaves out the rows that don't fill a group.
simd fn Fold.along_abreast<T: Lane, S: Lane>(self, edit totals: [u8], f: fn(S, S) -> Checked<S>) {
  (columns, width) = (@shape.columns, @shape.columns * T.size)
  for plane in 0..@shape.planes {
    for group in 0..@shape.rows / abreast {
      to = @totals.start + plane * @totals.plane + group * abreast * @totals.row
      at = @terms.start + plane * @terms.plane + group * abreast * @terms.row
      (a, b) = (@bytes[at..][..width], @bytes[at + @terms.row..][..width])
      (c, d) = (@bytes[at + 2 * @terms.row..][..width], @bytes[at + 3 * @terms.row..][..width])

      // In an array, the totals would share a vector, and each would wait for the others.
      var w = S.load(totals, to), x = S.load(totals, to + @totals.row)
      var y = S.load(totals, to + 2 * @totals.row), z = S.load(totals, to + 3 * @totals.row)
      for i in 0..columns {
        w = f(w, T.load(a, i * T.size).convert<S>().value).value
        x = f(x, T.load(b, i * T.size).convert<S>().value).value
        y = f(y, T.load(c, i * T.size).convert<S>().value).value
        z = f(z, T.load(d, i * T.size).convert<S>().value).value
      }

      for k, total in [w, x, y, z] { total.store(edit totals, to + k * @totals.row) }
    }
  }
}

// Each total takes its terms in the block's row-major order.
inline fn Fold.in_order<T: Lane, S: Lane>(
  self,
  edit totals: [u8],
  f: fn(S, S) -> Checked<S>,
) -> Bool {
  if @totals.column == S.size and @terms.column == T.size {
    if @totals.row == 0 and @shape.columns == 2 { return @down<T, S, 2>(edit totals, f) }
    if @totals.row == 0 and @shape.columns == 3 { return @down<T, S, 3>(edit totals, f) }
    if @totals.row == 0 and @shape.columns == 4 { return @down<T, S, 4>(edit totals, f) }
    return @across<T, S>(edit totals, f)
  }

  if @totals.column == 0 and @terms.column == T.size {
    if @shape.columns == 2 { return @along<T, S, 2>(edit totals, f) }
    if @shape.columns == 3 { return @along<T, S, 3>(edit totals, f) }
    if @shape.columns == 4 { return @along<T, S, 4>(edit totals, f) }
  }

  @one_by_one<T, S>(edit totals, f)
}

// Each row belongs to one total. Its terms are dealt out to `count` lanes, which are only brought
// together when the next row belongs to another.
simd fn Fold.along_by_lanes<T: Lane, S: Lane, count>(
  self,
  edit totals: [u8],
  is_comparison: Bool,
  f: fn(S, S) -> Checked<S>,
) -> Bool {
  width: Size = @shape.columns * T.size
  terms = Rows.of(@terms, width, @bytes.size)
  var owner = @totals.start, overflows = false
  var lanes = [neutral<S>(totals, owner, is_comparison); count], flags = [u64(0); count]
  each_row(@shape, Rows.of(@totals, S.size, totals.size), terms, terms, (to, row, _) => {
    if to != owner {
      overflows = overflows | take_in(joined(lanes, f), edit totals, owner, f)
      owner = to
      lanes = [neutral<S>(totals, owner, is_comparison); count]
    }

    var at: Size = 0
    while at + count * T.size <= width {
      items = load<T, count>(@bytes, row + at)
      for k in 0..count {
        step = f(lanes[k], items[k].convert<S>().value)
        lanes[k] = step.value
        flags[k] = if step.overflows { 1 } else { flags[k] }
      }

      at += count * T.size
    }

    if at < width {
      var rest = fitting(S.load(totals, to))
      for i in 0..(width - at) / T.size {
        rest = followed_by(rest, T.load(@bytes, row + at + i * T.size).convert<S>().value, f)
      }

      rest.value.store(edit totals, to)
      overflows = overflows | rest.overflows
    }
  })

  for k in 0..count { overflows = overflows | (flags[k] != 0) }
  not (overflows | take_in(joined(lanes, f), edit totals, owner, f))
}

// A value that the total at `at` can take in any number of times, and stay as it is.
inline fn neutral<S: Lane>(totals: [u8], at: Int, is_comparison: Bool) -> S {
  if is_comparison { S.load(totals, at) } else { S.from_int(0).value }
}

inline fn followed_by<S: Lane>(
  total: Checked<S>,
  term: S,
  f: fn(S, S) -> Checked<S>,
) -> Checked<S> {
  step = f(total.value, term)
  Checked { value: step.value, overflows: step.overflows | total.overflows }
}

// Works one half of the lanes into the other, until there's one left.
inline fn joined<S: Lane, count>(lanes: [S; count], f: fn(S, S) -> Checked<S>) -> Checked<S> {
  var left = copy lanes, overflows = false
  if count > 32 { overflows = overflows | halve<S, count, 32>(edit left, f) }
  if count > 16 { overflows = overflows | halve<S, count, 16>(edit left, f) }
  overflows = overflows | halve<S, count, 8>(edit left, f) | halve<S, count, 4>(edit left, f)
  overflows = overflows | halve<S, count, 2>(edit left, f) | halve<S, count, 1>(edit left, f)
  Checked { value: left[0], overflows }
}

inline fn halve<S: Lane, count, half>(edit lanes: [S; count], f: fn(S, S) -> Checked<S>) -> Bool {
  var overflows = false
  for k in 0..half {
    step = f(lanes[k], lanes[half + k])
    lanes[k] = step.value
    overflows = overflows | step.overflows
  }

  overflows
}

// A sum that's kept in 64 bits is the true one, or else it's flagged, and is done again in 128. No
// step drops the flag of an earlier one.
pub proof fn flagged_sums_are_exact(total: Checked<Int>, term: Int, lanes: [Int; 16]) {
  spec next = followed_by(total, term, (a, b) => a.plus(b))
  spec all = joined(lanes, (a, b) => a.plus(b))
  claim next.overflows or (not total.overflows and next.value == total.value + term)
  claim all.overflows or all.value == lanes.sum()
}

pub proof fn flagged_unsigned_sums_are_exact(total: Checked<u64>, term: u64, lanes: [u64; 16]) {
  spec next = followed_by(total, term, (a, b) => a.plus(b))
  spec all = joined(lanes, (a, b) => a.plus(b))
  claim next.overflows or (not total.overflows and next.value == total.value + term)
  claim all.overflows or all.value == lanes.sum()
}

// Works a part into the total at `at`, and returns whether either overflows.
inline fn take_in<S: Lane>(
  part: Checked<S>,
  edit totals: [u8],
  at: Int,
  f: fn(S, S) -> Checked<S>,
) -> Bool {
  total = followed_by(part, S.load(totals, at), f)
  total.value.store(edit totals, at)
  total.overflows
}

// Each row belongs to one total, and has just `count` terms.
simd fn Fold.along<T: Lane, S: Lane, count>(
  self,
  edit totals: [u8],
  f: fn(S, S) -> Checked<S>,
) -> Bool {
  terms = Rows.of(@terms, count * T.size, @bytes.size)
  var overflows = false
  each_row(@shape, Rows.of(@totals, S.size, totals.size), terms, terms, (to, row, _) => {
    var total = fitting(S.load(totals, to))
    for k in 0..count {
      total = followed_by(total, T.load(@bytes, row + k * T.size).convert<S>().value, f)
    }

    total.value.store(edit totals, to)
    overflows = overflows | total.overflows
  })

  not overflows
}

// Each column belongs to one total.
simd fn Fold.across<T: Lane, S: Lane>(self, edit totals: [u8], f: fn(S, S) -> Checked<S>) -> Bool {
  columns = @shape.columns
  terms = Rows.of(@terms, columns * T.size, @bytes.size)
  var overflows = false
  each_row(@shape, Rows.of(@totals, columns * S.size, totals.size), terms, terms, (to, row, _) => {
    for i in 0..columns {
      step = f(S.load(totals, to + i * S.size), T.load(@bytes, row + i * T.size).convert<S>().value)
      step.value.store(edit totals, to + i * S.size)
      overflows = overflows | step.overflows
    }
  })

  not overflows
}

// The same for a few columns, whose totals stay in registers all the way down a plane.
simd fn Fold.down<T: Lane, S: Lane, count>(
  self,
  edit totals: [u8],
  f: fn(S, S) -> Checked<S>,
) -> Bool {
  var overflows = false
  for plane in 0..@shape.planes {
    to = @totals.start + plane * @totals.plane
    start = @terms.start + plane * @terms.plane
    terms = Rows.of(Block { ..@terms, start }, count * T.size, @bytes.size)
    var sums = load<S, count>(totals, to)
    each_row(Shape { ..@shape, planes: 1 }, terms, terms, terms, (row, _, _) => {
      for k in 0..count {
        step = f(sums[k], T.load(@bytes, row + k * T.size).convert<S>().value)
        sums[k] = step.value
        overflows = overflows | step.overflows
      }
    })

    for k in 0..count { sums[k].store(edit totals, to + k * S.size) }
  }

  not overflows
}

simd fn Fold.one_by_one<T: Lane, S: Lane>(
  self,
  edit totals: [u8],
  f: fn(S, S) -> Checked<S>,
) -> Bool {
  (owners, terms) = (Rows.of(@totals, S.size, totals.size), Rows.of(@terms, T.size, @bytes.size))
  var overflows = false
  if @totals.column != 0 {
    each_element(@shape, owners, terms, terms, (to, at, _) => {
      overflows = overflows | take_in(T.load(@bytes, at).convert<S>(), edit totals, to, f)
    })

    return not overflows
  }

  each_row(@shape, owners, terms, terms, (to, row, _) => {
    var total = fitting(S.load(totals, to)), at: Int = row
    for _ in 0..@shape.columns {
      if not terms.has(at) { panic("a block is inside its buffer") }
      total = followed_by(total, T.load(@bytes, at).convert<S>().value, f)
      at += @terms.column
    }

    total.value.store(edit totals, to)
    overflows = overflows | total.overflows
  })

  not overflows
}
