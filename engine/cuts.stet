// Chooses where to cut a large walk, so that there's work for every core. The first cut is along
// the outermost loop. If that's short, each of its parts is cut again along an inner one. The top
// of sweeps.stet says what parts, sections, pieces and stripes are.

import ./tiles { Crossing }
import ./walk { Walk, covering_carries, likeness_covers, passes_are_covered }

// A tile has up to `most` positions, and a part is worth handing out if it has `least`.
pub data Sizes { most: Size, least: Size }

// How many passes of the loop at `depth` make a part. A crossing loop isn't cut inside a tile.
fn passes_in_a_part<n, room>(walk: Walk<n, room>, depth: Size, sizes: Sizes) -> Size {
  var in_a_pass = 1
  for length in walk.lengths[depth + 1..walk.depth] { in_a_pass *= length }

  passes = sizes.least.ceil_div(in_a_pass)
  if Crossing.of(walk, sizes.most) is some(crossing) and crossing.depth == depth {
    return passes.round_up(crossing.rows)
  }

  passes
}

// The loop at `along` is cut into pieces of `passes` passes. A section is one pass of each loop
// outside that. But if a crossing loop is among those, a section has several rows `across` it, and
// each piece is a stripe of them all.
pub data Cut { along: Size, passes: Size, across: Crossing? = none }

pub fn first_cut<n, room>(walk: Walk<n, room>, sizes: Sizes) -> Cut {
  Cut { along: 0, passes: passes_in_a_part(walk, 0, sizes) }
}

pub fn Cut.section_count<n, room>(self, walk: Walk<n, room>) -> Int {
  var count = 1
  for depth in 0..@along {
    count *= walk.lengths[depth].ceil_div(@passes_in_a_section(depth))
  }

  count
}

fn Cut.passes_in_a_section(self, depth: Size) -> Size {
  if @across is some(crossing) and crossing.depth == depth { crossing.rows } else { 1 }
}

// Its outermost loop is the one that's cut, or else its rows are, and that one is next.
pub fn Cut.section<n, room>(self, walk: Walk<n, room>, number: Int) -> Walk<n, room> {
  // Wherever the section goes, each operand is where the walk has it at one of its positions.
  claim walk.covers(result)

  var section = copy walk, rest = number
  if @across is some(crossing) { section.move_inward(crossing.depth, @along - 1) }
  proof likeness_covers(walk, section)
  for _ in Int(@across is not none)..@along {
    invariant walk.covers(section)

    spec wider = section
    pass = rest % section.lengths[0]
    rest /= section.lengths[0]
    section.keep_pass(pass)
    proof covering_carries(walk, wider, section)
  }

  if @across is some(crossing) {
    spec wider = section
    section.keep_passes(0, rest * crossing.rows, crossing.rows)
    proof passes_are_covered(wider, section, rest * crossing.rows)
  }

  section
}

fn Cut.pieces<n, room>(self, walk: Walk<n, room>) -> Int { walk.lengths[@along] / @passes }

// Whether the pieces would keep four cores busy for most of the time. Five wouldn't.
fn Cut.is_even<n, room>(self, walk: Walk<n, room>) -> Bool {
  length = walk.lengths[@along]
  longest_share = length / (4 * @passes) * @passes + min(length % (4 * @passes), @passes)
  7 * length >= 6 * 4 * longest_share
}

// What's done with the parts of the first cut.
pub type Sharing =
  // They're shared among the cores.
  | whole
  // They're taken one after another, and the pieces of each are shared.
  | in_turn(Cut)
  // Both are shared. Idle cores are slow to join a loop that's inside another, so a brief call
  // would lose by it.
  | nested(Cut)

// The runtime has up to 64 threads. Each piece sets up its own scratch space, so a very long loop
// has longer pieces, and from this many to twice as many.
const many_pieces = 32

// `is_clear` says that the output can be cut along any loop. If not, a second cut may turn out to
// have no slices, and so the first is always shared.
pub fn sharing<n, room>(walk: Walk<n, room>, sizes: Sizes, is_clear: Bool) -> Sharing {
  first = first_cut(walk, sizes)
  second = second_cut(walk, first, sizes) else return :whole
  if is_clear and second.pieces(walk) >= many_pieces { return :in_turn(second) }
  if first.is_even(walk) { return :whole }
  if is_clear and second.is_even(walk) { return :in_turn(second) }

  is_brief = walk.count() < many_pieces * sizes.least
  if is_brief and first.pieces(walk) > 1 { :whole } else { :nested(second) }
}

// A thread can be lent a slice of this many rows, since lending.stet has a name for each.
pub const most_rows = 64

// Each row of a stripe's tile has a cost of its own, which needs this many elements to be worth it.
const shortest_row = 32

// It's along the outermost loop that gives many pieces, or else the one that gives the most.
fn second_cut<n, room>(walk: Walk<n, room>, first: Cut, sizes: Sizes) -> Cut? {
  var best: Cut? = none, pieces = 1, is_even = first.is_even(walk)
  for along in 1..walk.depth {
    if max(first.pieces(walk), pieces) >= many_pieces { break }

    var cut = Cut { along, passes: passes_in_a_part(walk, along, sizes) }
    if Crossing.of(walk, sizes.most) is some(crossing) and crossing.depth < along {
      // Stripes take a little longer than whole rows do, so they're a last resort.
      rows = min(crossing.rows, walk.lengths[crossing.depth])
      if is_even or rows > most_rows { break }
      if longest_row(walk, along) < shortest_row { continue }

      cut = Cut { along, passes: cut.passes.ceil_div(rows), across: crossing }
    }

    cut.passes *= max(1, cut.pieces(walk) / many_pieces)
    if cut.pieces(walk) > pieces {
      (best, pieces, is_even) = (cut, cut.pieces(walk), is_even or cut.is_even(walk))
    }
  }

  best
}

// A row of a tile spans the innermost loop, and one other from `along` on.
fn longest_row<n, room>(walk: Walk<n, room>, along: Size) -> Int {
  last = walk.depth - 1
  walk.lengths[last] * (walk.lengths[along..last].max() else 1)
}
