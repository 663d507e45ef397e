// Chooses where to cut a large walk, so that there's work for every core. The first cut is along
// the outermost loop. If that's short, each of its parts is cut again along an inner one.

import ./tiles { Crossing }
import ./walk { Walk }

// A tile has up to `most` positions, and a part is worth handing out if it has `least`.
pub data Sizes { most: Size, least: Size }

// How many passes of the loop at `depth` make a part. A crossing loop isn't cut inside a tile.
pub fn passes_in_a_part<n, room>(walk: Walk<n, room>, depth: Size, sizes: Sizes) -> Size {
  var in_a_pass = 1
  for length in walk.lengths[depth + 1..walk.depth] { in_a_pass *= length }

  passes = sizes.least.ceil_div(in_a_pass)
  if Crossing.of(walk, sizes.most) is some(crossing) and crossing.depth == depth {
    return passes.round_up(crossing.rows)
  }

  passes
}

// The loop at `along` is cut into pieces of `passes` passes. The loops outside it are taken a pass
// at a time.
pub data Cut { along: Size, passes: Size }

// The runtime has no more threads than this.
const enough_parts = 64

// Each piece sets up its own scratch space, so a very long loop has longer pieces and not more.
const most_pieces = 256

// The second cut, if the first leaves too few parts. It's along the outermost loop that gives
// enough, or else the one that gives the most.
pub fn second_cut<n, room>(walk: Walk<n, room>, sizes: Sizes) -> Cut? {
  parts = walk.lengths[0].ceil_div(passes_in_a_part(walk, 0, sizes))
  var best: Cut? = none, pieces = 1
  for along in 1..walk.depth {
    if parts * pieces >= enough_parts { break }
    if Crossing.of(walk, sizes.most) is some(crossing) and crossing.depth < along { break }

    passes = passes_in_a_part(walk, along, sizes)
    count = walk.lengths[along] / passes
    if count > pieces {
      (best, pieces) = (Cut { along, passes: passes * count.ceil_div(most_pieces) }, count)
    }
  }

  best
}
