// What every operation shares: examining the views, looking for overflow, and writing the output.

part laws/sparing

import ./apart
import ./blocks { Source }
import ./copying
import ./layout { Layout, Span, greatest_distance, is_position, least_distance }
import ./order { Order }
import ./positions { Position }
import ./prefetching
import ./scratch { Room, Scratch }
import ./sweeps { Effort, Sweep, are_reaches }
import ./tiles { Tile, Tiling, tiles_are_in_order, usual_capacity }
import ./view { Buffer, Input, Problem, View, resolved }
import ./walk { Walk, can_walk, follower_is_bounded, likeness_follows, stretched_is_own }

// The output is operand 0, and its elements have `size` bytes.
pub type Plan<n, room> {
  layouts: [Layout; n],
  size: Size,
  by_address: Walk<n, room>,
  // The first and the last byte that each operand touches at a position, counted from its address.
  pub readonly reaches: [Span; n],
  order: Order = :any,
  effort: Effort,
}
  // The walk that's examined, and then written, has just the caller's addresses.
  claim can_walk(@layouts, room) and @by_address.follows(@layouts) and @by_address.is_bounded()
  claim are_reaches(@reaches)
  claim @size > 0 and order.is_spread_out(@by_address.layout(0), @size)

// Whether the plan's order may come to the position `first` before it comes to `second`.
spec fn Plan.may_go_from(self, first: [Int], second: [Int]) -> Bool {
  @by_address.has(first)
    and @by_address.has(second)
    and ((@order is not :descending and order.precedes(first, second))
      or (@order is not :ascending and order.precedes(second, first)))
}

// Whether the plan never writes on an element of `whole`, of `size` bytes, that's within the
// operand's reach at a position that may still be to come. This is rule 1 of NOTES.md.
pub spec fn Plan.spares(self, operand: Int, whole: Layout, size: Int) -> Bool {
  opaque
  0 <= operand < n and every first: Position, second: Position, item: Position {
    written = @by_address.address(0, first.indexes)
    read = whole.address(item.indexes)
    offset = read - @by_address.address(operand, second.indexes)
    if @may_go_from(first.indexes, second.indexes)
        and is_position(whole.lengths, item.indexes)
        and @reaches[operand].low <= offset
        and offset + size - 1 <= @reaches[operand].high {
      written + @size <= read or read + size <= written
    }
  }
}

// Whether the plan is `earlier`, but for the reach of one operand and perhaps a stricter order.
spec fn Plan.narrows(self, earlier: Plan<n, room>, operand: Int) -> Bool {
  @layouts == earlier.layouts
    and @size == earlier.size
    and @by_address == earlier.by_address
    and (earlier.order is :any or @order == earlier.order)
    and every k in 0..n { k == operand or @reaches[k] == earlier.reaches[k] }
}

// Whether the plan is for just this caller's view, and spares the view if it's in the output's
// buffer.
pub spec fn Plan.serves(self, operand: Int, input: Input) -> Bool {
  size = input.view.element.size
  0 <= operand < n
    and input.view.is_laid_out_as(@layouts[operand])
    and @reaches[operand] == Span { low: 0, high: size - 1 }
    and (input.buffer is :separate(_) or @spares(operand, @layouts[operand], size))
}

// The same for a reduction, whose operand has just the kept axes, and reaches over all the others.
pub spec fn Plan.serves_in_part(self, operand: Int, input: Input) -> Bool {
  View { element, offset, shape, strides } = input.view
  if not (0 <= operand < n) or shape.size != strides.size { return false }

  (kept, reach) = (@layouts[operand], @reaches[operand])
  whole = Layout { start: offset, lengths: shape, strides }
  kept.start == offset
    and least_distance(kept.lengths, kept.strides) + reach.low == least_distance(shape, strides)
    and greatest_distance(kept.lengths, kept.strides) + reach.high
      == greatest_distance(shape, strides) + element.size - 1
    and (input.buffer is :separate(_) or @spares(operand, whole, element.size))
}

pub spec fn Plan.writes(self, output: View) -> Bool {
  n > 0 and output.is_laid_out_as(@layouts[0]) and @size == output.element.size
}

// The layouts are the output's and then the inputs', as `Walk.of` needs them.
pub inline fn Plan.new(layouts: [Layout; n], size: Size, effort: Effort = 1) -> Plan<n, room>
    fails Problem {
  require n > 0
  proved require can_walk(layouts, room), size > 0
  claim if succeeds {
    every reach in result.reaches { reach == Span { low: 0, high: size - 1 } }
  }

  claim if succeeds {
    result.layouts == layouts and result.size == size and result.order is :any
  }

  claim never panics

  var by_address = Walk<n, room>.of(layouts)
  spec as_given = by_address
  by_address.sort_by_address()
  proof likeness_follows(layouts, as_given, by_address)
  by_address.merge()
  proof follower_is_bounded(by_address, layouts)
  if not order.is_spread_out(by_address.layout(0), size) { fail :output_overlaps_itself }
  Plan { layouts, size, by_address, reaches: [Span { low: 0, high: size - 1 }; n], effort }
}

// Narrows the order to one that's safe for an input. `whole` is all of that input, and `reads` is
// the first and the last byte that each position reads, counted from the operand's address.
pub inline fn Plan.protect(edit self, operand: Size, input: Input, whole: Layout, reads: Span)
    fails Problem {
  require operand < n
  proved require order.is_near(reads), reads.low <= 0 <= reads.high, whole.is_bounded()
  claim if succeeds { @narrows(old self, operand) and @reaches[operand] == reads }
  claim if succeeds and input.buffer is :same_as_output {
    @spares(operand, whole, input.view.element.size)
  }

  claim never panics

  @reaches[operand] = reads
  if input.buffer is :separate(_) { return }

  size = input.view.element.size
  needed = order.safe_order(@by_address.layout(0), @size, @by_address.layout(operand), reads)
  if needed != :any and apart.are_apart(@layouts[0], @size, whole, size) {
    proof apart_is_spared(self, operand, whole, size)
    return
  }

  @order = order.both(@order, needed else fail :unsafe_overlap) else fail :unsafe_overlap
  proof order_spares(self, operand, whole, size)
}

// Writes the whole output, or none of it. `buffers` has each operand's, and a tile has up to `most`
// elements. `fits` says whether each position of a tile has an answer that fits, and `write` puts
// those in a buffer. If one hasn't, `problem_at` is given the first such, and a tile of just that.
pub inline fn Plan.write(
  self,
  edit buffer: [u8],
  buffers: [Buffer; n],
  most: Size,
  can_overflow: Bool,
  fits: pure fn(edit Scratch, Tile<n>, [Buffer; n]) -> Bool,
  write: pure fn(edit Scratch, edit [u8], Tile<n>, [Buffer; n]),
  problem_at: pure fn(take List<Size>, Tile<n>, [Buffer; n]) -> Problem = overflow_at,
) fails Problem {
  require n > 0
  claim if fails { buffer == old buffer }

  // Only a plan that's safe in any order is written in any.
  claim if @order is not :any { write_if_fits never called and Sweep.write never called }

  // Answers that can overflow are written only after a search has found that they all fit.
  claim before Sweep.write { not can_overflow or last Sweep.all_fit returned true }
  claim before Plan.write_in_order { not can_overflow or last Sweep.all_fit returned true }
  claim before write_if_fits(can_overflow: is_checked) { is_checked == can_overflow }

  if @order is :any and @by_address.depth <= 3 {
    tile = Tile.of(@by_address)
    if tile.shape.count() <= most {
      if prefetching.pays_for_lone_tile(tile, buffers, most) {
        prefetching.fetch_operands(tile, buffer, buffers, @reaches, 0)
      }

      if write_if_fits(edit buffer, tile, buffers, can_overflow, fits, write) { return }
      fail @first_problem(buffer, buffers, most, fits, problem_at)
    }
  }

  // The answers aren't kept, since that would take as much memory as the output.
  sweep = Sweep.new(@by_address, buffers, @reaches, most, @effort)
  if not with_room_for_threads(() => not can_overflow or sweep.all_fit(buffer, fits)) {
    fail @first_problem(buffer, buffers, most, fits, problem_at)
  }

  if @order is :any {
    sweep.write(edit buffer, write)
  } else {
    @write_in_order(edit buffer, buffers, most, write)
  }
}

// Only a division has any other reason for a position to have no answer.
pub fn overflow_at<n>(take position: List<Size>, _tile: Tile<n>, _buffers: [Buffer; n]) -> Problem {
  :overflow(position)
}

// The runtime takes 64 bytes of a call's memory for each thread, and starts at most 64 of them.
const room_for_threads = 8 * 1024

// Our own code takes nothing from the heap once it has begun to write. But the runtime may start
// its threads partway through a loop, when a core falls idle. So their memory is held while
// `prepare` runs, and then freed for them. A limit that's too low stops the call here.
inline fn with_room_for_threads(prepare: fn() -> Bool) -> Bool {
  var held = List<u8>()
  held.reserve(room_for_threads)
  is_ready = prepare()
  held.clear()
  is_ready
}

// A call's only tile is written from the scratch space that it was checked in. Like each function
// that has scratch space, this isn't `inline`, so that only one of them is on the stack at a time.
fn write_if_fits<n>(
  edit buffer: [u8],
  tile: Tile<n>,
  buffers: [Buffer; n],
  can_overflow: Bool,
  fits: pure fn(edit Scratch, Tile<n>, [Buffer; n]) -> Bool,
  write: pure fn(edit Scratch, edit [u8], Tile<n>, [Buffer; n]),
) -> Bool {
  claim result or buffer == old buffer

  var scratch = Scratch {}
  if can_overflow and not fits(edit scratch, tile, resolved(buffers, buffer)) { return false }
  write(edit scratch, edit buffer, tile, buffers)
  true
}

// The inner loops keep to no order. So each tile's answers are set aside until all of its inputs
// have been read, and only the tiles have to follow the plan's order.
fn Plan.write_in_order(
  self,
  edit buffer: [u8],
  buffers: [Buffer; n],
  most: Size,
  write: pure fn(edit Scratch, edit [u8], Tile<n>, [Buffer; n]),
) {
  require n > 0
  proved require @order is not :any

  // Each turn is taken once, one after another.
  claim before Plan<n, room>.tile_in_turn(plan, _, turn) {
    plan == self and turn == Plan.tile_in_turn.calls.size
  }

  claim if @ordered_tiling(most) returns tiling {
    Plan.tile_in_turn.calls.size == tiling.pieces_outside(tiling.walk.depth)
  }

  tiling = @ordered_tiling(most)
  var scratch = Scratch {}, aside = Room<usual_capacity / 4>.unused([])
  for turn in 0..tiling.count() {
    var tile = @tile_in_turn(tiling, turn)
    target = replace(edit tile.blocks[0], tile.shape.packed(@size))
    aside.make(tile.shape.count() * @size)
    edit answers = aside.bytes()
    write(edit scratch, edit answers, tile, resolved(buffers, buffer))

    source = Source { buffer: :separate(answers), block: tile.blocks[0] }
    copying.copy_block(@size, tile.shape, edit buffer, target, source)
  }
}

// The tiles are smaller than usual, since the answers need room in the cache too.
fn Plan.ordered_tiling(self, most: Size) -> Tiling<n, room> {
  claim result.walk == @by_address and result.is_within(max(1, most / 4)) and result.keeps_order()

  Tiling.in_order(@by_address, max(1, most / 4))
}

// The number of the tile that's written after `turn` others.
spec fn Plan.number_in_turn(self, tiling: Tiling<n, room>, turn: Int) -> Int {
  if @order is :descending { tiling.pieces_outside(tiling.walk.depth) - 1 - turn } else { turn }
}

fn Plan.tile_in_turn(self, tiling: Tiling<n, room>, turn: Int) -> Tile<n> {
  proved require tiling.walk == @by_address,
    tiling.is_sound(),
    tiling.keeps_order(),
    tiling.has_number(turn)
  claim result == tiling.tile(@number_in_turn(tiling, turn))

  tiling.tile(if @order is :descending { tiling.count() - 1 - turn } else { turn })
}

// From any position of a tile to any of one that's written later is a way that the plan may go, and
// so one that it spares its inputs in.
pub proof fn turns_keep_the_order<n, room>(
  plan: Plan<n, room>,
  tiling: Tiling<n, room>,
  turn: Int,
  later: Int,
  first: [Int],
  second: [Int],
) {
  require tiling.walk == plan.by_address, tiling.is_sound(), tiling.keeps_order(), turn < later
  require tiling.walk.has(first), tiling.number_of(first) == plan.number_in_turn(tiling, turn)
  require tiling.walk.has(second), tiling.number_of(second) == plan.number_in_turn(tiling, later)
  claim plan.may_go_from(first, second)

  tiles_are_in_order(tiling, first, second)  // This is for ascending.
  tiles_are_in_order(tiling, second, first)  // This is for descending.
}

// Some position has no answer, and this finds the first in the caller's order. Going through memory
// in that order can be hundreds of times slower. So this keeps halving the positions that are left,
// and searches the earlier half in whichever order is quickest.
fn Plan.first_problem(
  self,
  buffer: [u8],
  buffers: [Buffer; n],
  most: Size,
  fits: pure fn(edit Scratch, Tile<n>, [Buffer; n]) -> Bool,
  problem_at: pure fn(take List<Size>, Tile<n>, [Buffer; n]) -> Problem,
) -> Problem {
  var rest = Walk<n, room>.of(@layouts), passed = 0
  proof follower_is_bounded(rest, @layouts)
  while rest.depth > 0 {
    var earlier = copy rest
    earlier.keep_half(:earlier)
    if @part_fits(edit earlier, buffer, buffers, most, fits) {
      passed += earlier.count()
      rest.keep_half(:later)
    } else {
      rest.keep_half(:earlier)
    }
  }

  if @part_fits(edit rest, buffer, buffers, most, fits) {
    panic("a problem that was seen in the whole is there in one of its halves")
  }

  problem_at(position_of(passed, @layouts[0]), Tile.of(rest), resolved(buffers, buffer))
}

// Whether every answer fits at some of the plan's positions. They're sorted in place, to spare the
// stack a copy.
fn Plan.part_fits(
  self,
  edit part: Walk<n, room>,
  buffer: [u8],
  buffers: [Buffer; n],
  most: Size,
  fits: pure fn(edit Scratch, Tile<n>, [Buffer; n]) -> Bool,
) -> Bool {
  proved require part.is_bounded()

  part.sort_by_address()
  part.merge()
  Sweep.new(part, buffers, @reaches, most, @effort).all_fit(buffer, fits)
}

// The position that's at `index` in row-major order.
fn position_of(index: Int, layout: Layout) -> List<Size> {
  var position = List<Size>(), rest = index
  for length in reverse layout.lengths {
    position.push(rest % length)
    rest /= length
  }

  position.reverse()
  position
}
