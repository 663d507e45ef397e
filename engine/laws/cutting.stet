// The tiles have each of a walk's positions once, at the walk's addresses, and can keep its order.

part of tiles

// A place in a tile.
pub spec data Cell { plane: Int, row: Int, column: Int }

pub spec fn Tile.has(self, cell: Cell) -> Bool {
  0 <= cell.plane < @shape.planes
    and 0 <= cell.row < @shape.rows
    and 0 <= cell.column < @shape.columns
}

pub spec fn Tile.address(self, operand: Int, cell: Cell) -> Int {
  require 0 <= operand < n

  block = @blocks[operand]
  block.start + cell.plane * block.plane + cell.row * block.row + cell.column * block.column
}

// Whether every step takes some of its loop, and a tile spans no more than three loops.
pub spec fn Tiling.is_sound(self) -> Bool {
  every d in 0..@walk.depth {
    1 <= @steps[d] <= @walk.lengths[d] and (d >= @walk.depth - 3 or @steps[d] == 1)
  }
}

// Whether a tile only takes several passes of a loop if it takes all of the loops inside that one.
pub spec fn Tiling.keeps_order(self) -> Bool {
  every d in 0..@walk.depth { @steps[d] == 1 or @takes_all_from(d + 1) }
}

spec fn Tiling.takes_all_from(self, depth: Int) -> Bool {
  every d in max(0, depth)..@walk.depth { @steps[d] == @walk.lengths[d] }
}

spec fn Tiling.step(self, d: Int) -> Int {
  claim result >= 1

  if 0 <= d < @walk.depth { max(1, @steps[d]) } else { 1 }
}

// How many pieces loop `d` is cut into.
spec fn Tiling.pieces(self, d: Int) -> Int {
  claim result >= 1

  if 0 <= d < @walk.depth { max(1, (@walk.lengths[d] + @step(d) - 1) / @step(d)) } else { 1 }
}

// How many pieces the loops outside `depth` are cut into together.
pub spec fn Tiling.pieces_outside(self, depth: Int) -> Int {
  claim result >= 1

  if depth <= 0 { 1 } else { @pieces_outside(depth - 1) * @pieces(depth - 1) }
}

pub spec fn Tiling.has_number(self, number: Int) -> Bool {
  0 <= number < @pieces_outside(@walk.depth)
}

// The number of the piece of the loops outside `depth` that a position is in.
spec fn Tiling.piece_of(self, position: [Int], depth: Int) -> Int {
  if depth <= 0 or depth > position.size { return 0 }
  @piece_of(position, depth - 1) * @pieces(depth - 1) + position[depth - 1] / @step(depth - 1)
}

// The number of the tile that a position is in.
pub spec fn Tiling.number_of(self, position: [Int]) -> Int { @piece_of(position, @walk.depth) }

// The same piece's number, from a tile's.
spec fn Tiling.outer_piece(self, number: Int, depth: Int) -> Int {
  claim number < 0 or result >= 0
  decreases @walk.depth - depth

  if depth >= @walk.depth { number } else { @outer_piece(number, depth + 1) / @pieces(depth) }
}

// The first pass of loop `d` that a tile has, and how many it has.
spec fn Tiling.first(self, number: Int, d: Int) -> Int {
  @outer_piece(number, d + 1) % @pieces(d) * @step(d)
}

spec fn Tiling.extent(self, number: Int, d: Int) -> Int {
  if 0 <= d < @walk.depth { min(@step(d), @walk.lengths[d] - @first(number, d)) } else { 1 }
}

spec fn Cell.along(self, from_end: Int) -> Int {
  match from_end {
    1 => @column
    2 => @row
    3 => @plane
    else => 0
  }
}

// The walk's position that a tile's cell stands for.
pub spec fn Tiling.position(self, number: Int, cell: Cell) -> [Int] {
  claim result.size == @walk.depth
  claim every d in 0..@walk.depth { result[d] == @first(number, d) + cell.along(@walk.depth - d) }

  range_list(0, @walk.depth).map(d => @first(number, d) + cell.along(@walk.depth - d))
}

spec fn Tiling.corner(self, number: Int) -> [Int] {
  @position(number, Cell { plane: 0, row: 0, column: 0 })
}

// Whether a tile has the strides of the walk's three innermost loops.
pub spec fn Tile.moves_as<n, room>(self, walk: Walk<n, room>) -> Bool {
  every k in 0..n {
    @blocks[k].column == inner_stride(walk, k, 1)
      and @blocks[k].row == inner_stride(walk, k, 2)
      and @blocks[k].plane == inner_stride(walk, k, 3)
  }
}

spec fn inner_stride<n, room>(walk: Walk<n, room>, k: Int, from_end: Int) -> Int {
  if 0 <= k < n and 1 <= from_end <= walk.depth {
    walk.strides[k][walk.depth - from_end]
  } else {
    0
  }
}

spec fn inner_length<n, room>(walk: Walk<n, room>, from_end: Int) -> Int {
  if 1 <= from_end <= walk.depth { walk.lengths[walk.depth - from_end] } else { 1 }
}

// Whether `tile` is the one with this number, as far as the loops from `depth` on go.
spec fn Tiling.has_placed(self, number: Int, tile: Tile<n>, depth: Int) -> Bool {
  last = @walk.depth
  0 <= depth <= last
    and tile.moves_as(@walk)
    and tile.shape.columns
      == (if last - 1 >= depth { @extent(number, last - 1) } else { inner_length(@walk, 1) })
    and tile.shape.rows
      == (if last - 2 >= depth { @extent(number, last - 2) } else { inner_length(@walk, 2) })
    and tile.shape.planes
      == (if last - 3 >= depth { @extent(number, last - 3) } else { inner_length(@walk, 3) })
    and every k in 0..n {
      tile.blocks[k].start
        == @walk.starts[k] + distance(@walk.steps(k)[depth..], @corner(number)[depth..])
    }
}

proof fn outer_piece_is_bounded<n, room>(tiling: Tiling<n, room>, number: Int, depth: Int) {
  require tiling.has_number(number), 0 <= depth <= tiling.walk.depth
  claim tiling.outer_piece(number, depth) < tiling.pieces_outside(depth)
  decreases tiling.walk.depth - depth

  if depth < tiling.walk.depth { outer_piece_is_bounded(tiling, number, depth + 1) }
}

// A position that's within a tile along every loop has that tile's number.
proof fn pieces_agree<n, room>(tiling: Tiling<n, room>, number: Int, position: [Int], depth: Int) {
  require tiling.has_number(number), 0 <= depth <= tiling.walk.depth == position.size
  require every d in 0..position.size {
    0 <= position[d] - tiling.first(number, d) < tiling.step(d)
  }

  claim tiling.piece_of(position, depth) == tiling.outer_piece(number, depth)

  if depth > 0 {
    pieces_agree(tiling, number, position, depth - 1)
  } else {
    outer_piece_is_bounded(tiling, number, 0)
  }
}

// A cell adds its own indexes to the corner's, in the last three loops.
proof fn cell_is_offset<n, room>(
  tiling: Tiling<n, room>,
  number: Int,
  cell: Cell,
  k: Int,
  depth: Int,
) {
  spec walk = tiling.walk
  spec count = walk.depth - depth

  require 0 <= k < n, 0 <= depth <= walk.depth

  claim distance(walk.steps(k)[depth..], tiling.position(number, cell)[depth..])
    == distance(walk.steps(k)[depth..], tiling.corner(number)[depth..])
      + (if count >= 1 { cell.column * inner_stride(walk, k, 1) } else { 0 })
      + (if count >= 2 { cell.row * inner_stride(walk, k, 2) } else { 0 })
      + if count >= 3 { cell.plane * inner_stride(walk, k, 3) } else { 0 }

  decreases walk.depth - depth

  if depth < walk.depth { cell_is_offset(tiling, number, cell, k, depth + 1) }
}

// Each cell of a tile stands for one of the walk's positions, which is in no other tile, and has
// that position's addresses.
pub proof fn cells_are_positions<n, room>(tiling: Tiling<n, room>, number: Int, cell: Cell) {
  spec position = tiling.position(number, cell)

  require tiling.is_sound(), tiling.has_number(number), tiling.tile(number).has(cell)

  claim tiling.walk.has(position) and tiling.number_of(position) == number
  claim every k in 0..n {
    tiling.tile(number).address(k, cell) == tiling.walk.address(k, position)
  } by {
    cell_is_offset(tiling, number, cell, k, 0)
  }

  position_by_axes(tiling.walk.shape(), position)
  pieces_agree(tiling, number, position, position.size)
}

proof fn piece_is_bounded<n, room>(tiling: Tiling<n, room>, position: [Int], depth: Int) {
  require tiling.is_sound(), tiling.walk.has(position), 0 <= depth <= tiling.walk.depth
  claim 0 <= tiling.piece_of(position, depth) < tiling.pieces_outside(depth)
  claim depth == 0 or 0 <= position[depth - 1] / tiling.step(depth - 1) < tiling.pieces(depth - 1)

  position_by_axes(tiling.walk.shape(), position)
  if depth > 0 { piece_is_bounded(tiling, position, depth - 1) }
}

proof fn number_gives_pieces<n, room>(tiling: Tiling<n, room>, position: [Int], depth: Int) {
  require tiling.is_sound(), tiling.walk.has(position), 0 <= depth <= tiling.walk.depth
  claim tiling.outer_piece(tiling.number_of(position), depth) == tiling.piece_of(position, depth)
  claim depth == tiling.walk.depth
    or 0 <= position[depth] - tiling.first(tiling.number_of(position), depth) < tiling.step(depth)
  decreases tiling.walk.depth - depth

  position_by_axes(tiling.walk.shape(), position)
  if depth < tiling.walk.depth {
    number_gives_pieces(tiling, position, depth + 1)
    piece_is_bounded(tiling, position, depth)
  }
}

// How far a position is into its tile, along one of the last loops.
spec fn Tiling.offset_of(self, position: [Int], from_end: Int) -> Int {
  d = position.size - from_end
  if 0 <= d < position.size { position[d] - @first(@number_of(position), d) } else { 0 }
}

// No position is left out.
pub proof fn positions_are_cells<n, room>(tiling: Tiling<n, room>, position: [Int]) {
  spec number = tiling.number_of(position)
  spec cell = Cell {
    plane: tiling.offset_of(position, 3),
    row: tiling.offset_of(position, 2),
    column: tiling.offset_of(position, 1),
  }

  require tiling.is_sound(),
    tiling.walk.has(position),
    tiling.pieces_outside(tiling.walk.depth) <= Int.max_value()

  claim tiling.has_number(number)
  claim tiling.position(number, cell) == position
  claim if tiling.tile(number) returns tile { tile.has(cell) }

  position_by_axes(tiling.walk.shape(), position)
  piece_is_bounded(tiling, position, position.size)
  prove every d in 0..position.size {
    0 <= position[d] - tiling.first(number, d) < tiling.step(d)
  } by {
    number_gives_pieces(tiling, position, d)
  }
}

proof fn pieces_rise<n, room>(tiling: Tiling<n, room>, first: [Int], second: [Int], depth: Int) {
  spec a = tiling.piece_of(first, depth)
  spec b = tiling.piece_of(second, depth)

  require tiling.is_sound(), tiling.keeps_order(), 0 <= depth <= tiling.walk.depth
  require tiling.walk.has(first),
    tiling.walk.has(second),
    first.size == second.size == tiling.walk.depth
  require not precedes(second, first)

  claim a < b
    or (a == b and (tiling.takes_all_from(depth) or not precedes(second[depth..], first[depth..])))

  position_by_axes(tiling.walk.shape(), first)
  position_by_axes(tiling.walk.shape(), second)
  if depth > 0 { pieces_rise(tiling, first, second, depth - 1) }
}

// If the tiling keeps the walk's order, all of a tile's positions come before all of a later
// tile's.
pub proof fn tiles_are_in_order<n, room>(tiling: Tiling<n, room>, first: [Int], second: [Int]) {
  require tiling.is_sound(), tiling.keeps_order(), tiling.walk.has(first), tiling.walk.has(second)
  claim if tiling.number_of(first) < tiling.number_of(second) { precedes(first, second) }

  if not precedes(first, second) { pieces_rise(tiling, second, first, first.size) }
}

// So a tile's elements fit in the scratch space.
pub proof fn tiles_are_small<n, room>(tiling: Tiling<n, room>, most: Size, number: Int) {
  require tiling.is_within(most), tiling.has_number(number), number <= Int.max_value()
  claim if tiling.tile(number) returns tile {
    tile.shape.planes * tile.shape.rows * tile.shape.columns <= most
  }
}
