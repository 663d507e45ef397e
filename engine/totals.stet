// Works out the totals of one tile of a reduction's output.

import parallel
import ./blocks { Block, Shape, Source }
import ./copying
import ./folding { Fold, Reduction }
import ./conversion_loops { Format }
import ./layout { Layout, Span, count_of, greatest_distance, least_distance }
import ./prefetching
import ./ranges { highest, holds_all, is_integer, lowest }
import ./scratch { Reader, Room, Totals }
import ./sweeps { few_tiles, tiles_in_a_part }
import ./tiles { Tile, Tiling, cache_line, usual_capacity }
import ./view { Element }
import ./walk {
  Distance, Walk, can_walk, follower_is_bounded, follower_is_within, likeness_follows,
}

// What every tile of a reduction has in common. In `terms`, operand 0 is the totals and operand 1
// is the input, whose addresses count from a kept element's.
pub type Reducer<room> {
  reduction: Reduction,
  element: Element,
  terms: Walk<2, room>,
  most: Size,
  is_large: Bool,
}

// The number of terms in each total.
pub spec fn Reducer.term_count(self) -> Int { count_of(@terms.shape()) }

// Whether every term of a total is within `reach` of its kept element.
pub spec fn Reducer.keeps_within(self, reach: Span) -> Bool {
  least = least_distance(@terms.shape(), @terms.steps(1))
  greatest = greatest_distance(@terms.shape(), @terms.steps(1))
  reach.low <= @terms.starts[1] + least
    and @terms.starts[1] + greatest + @element.size - 1 <= reach.high
}

// `reduced` has the input's axes that are being reduced. An inner loop gets up to `most` elements.
pub fn Reducer.new(
  reduction: Reduction,
  element: Element,
  reduced: Layout,
  outputs: Int,
  most: Size,
) -> Reducer<room> {
  proved require can_walk([reduced], room)
  claim result.term_count() == count_of(reduced.lengths)
  claim result.keeps_within(Span {
    low: reduced.start + least_distance(reduced.lengths, reduced.strides),
    high: reduced.start + greatest_distance(reduced.lengths, reduced.strides) + element.size - 1,
  })

  var alone = Walk<1, room>.of([reduced])
  proof follower_is_bounded(alone, [reduced])
  spec as_given = alone
  if not is_rounded(reduction, element) {
    alone.sort_by_address()
    proof likeness_follows([reduced], as_given, alone)
  }

  proof follower_is_within(alone, [reduced], 0)

  var terms = Walk<2, room> {
    starts: [0, alone.starts[0]],
    depth: alone.depth,
    lengths: alone.lengths,
  }

  terms.strides[1] = alone.strides[0]
  Reducer { reduction, element, terms, most, is_large: alone.count() * outputs > few_tiles * most }
}

// Rounding depends on the order, so floats keep to the shape's, and not to their memory's.
fn is_rounded(reduction: Reduction, element: Element) -> Bool {
  element.is_float and reduction is :sum | :product
}

// Whether an integer type has room for every sum of `count` elements of another.
pub fn holds_sum(total: Element, element: Element, count: Int) -> Bool {
  claim if result and is_integer(total) and count > 0 { holds_all(total, element, count) }

  sign_bit = Int(total.is_signed and not element.is_signed)
  conversion_loops.always_fits(element, total)
    and 8 * element.size + sign_bit + (count - 1).bit_width() <= 8 * total.size
}

// The format to try first. A sum of 64-bit integers seldom needs more, and its loops tell if it
// does.
fn Reducer.format(self) -> Format {
  // An integer sum is kept in 64 bits only if it's sure to fit, or else if each step is checked.
  claim if is_integer(@element) and @reduction is :sum and result is :plain(total) {
    if @element is :i64 | :u64 {
      total == @element
    } else {
      total is :i64 and (@term_count() == 0 or holds_all(:i64, @element, @term_count()))
    }
  }

  claim if is_integer(@element) and @reduction is :product { result is :wide }

  if @reduction is :min | :max { return :plain(@element) }
  if @element.is_float { return :plain(:f64) }
  if @reduction is :product { return :wide }
  if @element.size == 8 { return :plain(@element) }
  if holds_sum(:i64, @element, @terms.count()) { :plain(:i64) } else { :wide }
}

// Leaves the totals of a tile in `totals`. `kept` is where their first terms are in `bytes`.
pub fn Reducer.work_out(self, edit totals: Totals, shape: Shape, bytes: [u8], kept: Block) {
  // An output of one tile is asked for twice, to look for overflow and then to write it.
  if totals.are_for(shape, kept) { return }

  for format in [@format(), :wide] {
    walk = @walk(shape, format, kept)
    size = shape.count() * format.size()
    totals.room.make(size)
    if @fold(edit totals.room.bytes()[..size], format, walk, bytes) {
      totals.format = format
      totals.keep_for(shape, kept)
      return
    }
  }

  panic("a wide total has room")
}

// All the loops over a tile's terms. The reduced ones keep their order, and each of the tile's own
// goes where the input's strides suggest.
fn Reducer.walk(self, shape: Shape, format: Format, kept: Block) -> Walk<2, room> {
  claim never allocates

  packed = shape.packed(format.size())
  var walk = copy @terms
  walk.starts[1] += kept.start
  add_loop(edit walk, shape.planes, packed.plane, kept.plane)
  add_loop(edit walk, shape.rows, packed.row, kept.row)
  add_loop(edit walk, shape.columns, packed.column, kept.column)
  walk.merge()
  walk
}

fn add_loop<room>(edit walk: Walk<2, room>, length: Size, in_totals: Distance, in_input: Distance) {
  if length == 1 { return }

  var depth = walk.depth
  walk.lengths[depth] = length
  (walk.strides[0][depth], walk.strides[1][depth]) = (in_totals, in_input)
  walk.depth += 1
  while depth > 0 and walk.strides[1][depth - 1].abs() < in_input.abs() {
    walk.move_inward(depth - 1, depth)
    depth -= 1
  }
}

// These bytes lie between the totals of two parts, so that their cores don't share a cache line.
const gap = 2 * cache_line

// The totals of all of a tile's parts are kept together, with room for at least `enough_parts`.
const enough_parts = 4
const room_for_parts = enough_parts * (usual_capacity + gap)

// Makes totals of the walk's terms, and returns whether the format had room for them.
fn Reducer.fold(self, edit totals: [u8], format: Format, walk: Walk<2, room>, bytes: [u8]) -> Bool {
  most_parts = min(walk.count() / (tiles_in_a_part * @most), room_for_parts / (totals.size + gap))
  if @is_large and most_parts >= 2 and @loop_to_cut(walk) is some(depth) {
    passes = walk.lengths[depth].ceil_div(most_parts)
    return @fold_in_parts(edit totals, format, walk, depth, passes, bytes)
  }

  @fold_part(edit totals, format, walk, bytes)
}

// Each part has `passes` passes of the loop at `depth`, and totals of its own. The parts are shared
// among the cores.
fn Reducer.fold_in_parts(
  self,
  edit totals: [u8],
  format: Format,
  walk: Walk<2, room>,
  depth: Size,
  passes: Size,
  bytes: [u8],
) -> Bool {
  (parts, size) = (walk.lengths[depth].ceil_div(passes), totals.size)
  var space = Room<room_for_parts>.unused([]), has_room = [false; room_for_parts / gap]
  space.make(parts * (size + gap))
  edit slots = space.bytes()
  parallel.each_index(parts, number => {
    edit own = slots.chunk(number, size + gap)
    part = walk.part(depth, number * passes, passes)
    has_room[number] = @fold_part(edit own[..size], format, part, bytes)
  })

  begin(edit totals, @reduction, format)
  parts.all_below(number => {
    own = slots.chunk(number, size + gap)[..size]
    has_room[number] and folding.merge(@reduction, format, own, edit totals)
  })
}

// The fewest bytes of the input that a loop has to cross for its parts not to share cache lines.
const worth_cutting = 1024

// A few parts can't be shared evenly. With this many, it hardly matters how they fall.
const many_parts = 32

// A rounded total has to take all its terms in one part. The others only hold its identity.
fn Reducer.loop_to_cut(self, walk: Walk<2, room>) -> Size? {
  var chosen: Size? = none
  for depth in 0..walk.depth {
    (length, is_reduced) = (walk.lengths[depth], walk.strides[0][depth] == 0)
    if is_reduced and is_rounded(@reduction, @element) { continue }
    if length < enough_parts or length * walk.strides[1][depth].abs() < min(worth_cutting, @most) {
      continue
    }

    // The outermost loop that will do is best, unless it's short, and a total has many terms
    // inside.
    if length >= many_parts {
      return if is_reduced { depth } else { chosen else depth }
    }

    chosen = chosen else depth
  }

  chosen
}

fn Reducer.fold_part(
  self,
  edit totals: [u8],
  format: Format,
  walk: Walk<2, room>,
  bytes: [u8],
) -> Bool {
  claim never allocates

  begin(edit totals, @reduction, format)
  tiling = Tiling.in_order(walk, prefetching.most_that_fit(walk, 1, @most))
  var reader = Reader.new()
  tiling.count().all_below(number => {
    Tile { shape, blocks } = tiling.tile(number)
    if @is_large { prefetching.fetch(bytes, shape, blocks[1]) }

    fold = Fold { shape, totals: blocks[0], terms: blocks[1], bytes }
    if not @is_worth_gathering(fold) { return fold.run(@reduction, @element, format, edit totals) }

    reader.gather(@element.size, shape, [], Source { buffer: :separate(bytes), block: fold.terms })
    is_one_row = fold.totals.column == 0 and fold.totals.row == 0
    flat = if is_one_row {
      Shape { planes: shape.planes, columns: shape.rows * shape.columns }
    } else {
      shape
    }

    gathered = Fold {
      ..fold,
      shape: flat,
      terms: flat.packed(@element.size),
      bytes: reader.room.bytes(),
    }

    gathered.run(@reduction, @element, format, edit totals)
  })
}

// Whether the terms miss out on vector code that would more than pay for a copy of them. They do if
// they run backward across the totals, or are floats that would be compared one after another.
fn Reducer.is_worth_gathering(self, fold: Fold) -> Bool {
  if fold.shape.count() <= @most / 64 { return false }
  if fold.totals.column != 0 { return fold.terms.column == -@element.size }

  has_long_rows = fold.terms.column == @element.size and fold.shape.columns >= 16
  @element.is_float and @reduction is :min | :max and fold.totals.row == 0 and not has_long_rows
}

// Sets the totals to what they are before their first terms.
pub fn begin(edit totals: [u8], reduction: Reduction, format: Format) {
  count = totals.size / format.size()
  :plain(element) = format else {
    totals.fill(0)
    for i in 0..count { totals[16 * i] = u8(reduction is :product) }
    return
  }

  identity = identity_bits(reduction, element).le_bytes()
  source = Source { buffer: :separate(identity), block: Block { column: 0 } }
  copying.copy_block(
    element.size,
    Shape { columns: count },
    edit totals,
    Block { column: element.size },
    source,
  )
}

// The value that leaves any other as it is. For a sum of floats that's -0.0, since 0.0 + -0.0 is
// 0.0.
fn identity_bits(reduction: Reduction, element: Element) -> u64 {
  // An element's bytes are the lowest of these, so they're compared modulo its range.
  spec wanted = match reduction {
    :sum => 0
    :product => 1
    :min => highest(element)
    :max => lowest(element)
  }

  claim if is_integer(element) {
    (result - wanted) % (highest(element) - lowest(element) + 1) == 0
  }

  if element.is_float {
    x = match reduction {
      :sum => -0.0
      :product => 1.0
      :min => F64.infinity()
      :max => -F64.infinity()
    }

    return if element is :f32 { F32(x).bits() } else { x.bits() }
  }

  greatest = u64.max_value() >> (64 - 8 * element.size + Int(element.is_signed))
  match reduction {
    :sum => 0
    :product => 1
    :min => greatest
    :max => ~greatest
  }
}
