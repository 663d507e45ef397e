// Shares out a few long rows that have to be written side by side, as when each takes one field of
// some records. A thread that wrote just one row would read all the records for it. So a thread
// takes a stripe, which is the same stretch of every row, and is lent a slice of each.
//
// In these sweeps, loop 0 goes from row to row, and loop 1 is the one that's cut.

part of sweeps

// The output's buffer is given as a window, and what's before and after it. A stripe has `passes`
// passes of loop 1.
fn Sweep.write_in_stripes(
  self,
  before: [u8],
  edit window: [u8],
  after: [u8],
  passes: Size,
  write: pure fn(edit Scratch, edit [u8], Tile<n>, [Buffer; n]),
) {
  // `stripes_are_lent` needs these.
  proved require is_window(@walk, @buffers, @reaches, before.size, before.size + window.size)
  proved require @is_striped(before.size, before.size + window.size)

  moved = @moved(before, window.size, after)
  stripes = Stripes {
    moved,
    passes,
    count: @walk.lengths[1].ceil_div(passes),
    pitch: @walk.strides[0][0],
    slice_size: passes * @walk.strides[0][1],
  }

  @lend_rows(edit window, stripes, write)
}

// There are `count` stripes, of `passes` passes each. In the window, the rows begin `pitch` bytes
// apart, and a stripe has `slice_size` bytes of each, or what's left of it.
data Stripes<n> { moved: read Moved<n>, passes: Size, count: Int, pitch: Size, slice_size: Size }

// `lend` passes the stripe's slice of one row to a function.
inline fn Sweep.write_stripe(
  self,
  stripes: Stripes<n>,
  number: Int,
  write: pure fn(edit Scratch, edit [u8], Tile<n>, [Buffer; n]),
  lend: fn(Row, fn(edit [u8])),
) {
  walk = @stripe(stripes.moved, number * stripes.passes, stripes.passes)
  Sweep { ..self, walk, buffers: stripes.moved.buffers }.write_by_rows(write, lend)
}

// A tile that's set aside has about this many bytes in each row, and at least 16 times that in all.
const aside_row = 512

// The inner loops write to just one slice. So they're either given a row of a tile at a time, or
// write the whole tile aside, to be copied out by rows.
inline fn Sweep.write_by_rows(
  self,
  write: pure fn(edit Scratch, edit [u8], Tile<n>, [Buffer; n]),
  lend: fn(Row, fn(edit [u8])),
) {
  (rows, size, is_set_aside) = (@walk.lengths[0], @reaches[0].high + 1, @is_set_aside())
  most = if is_set_aside { min(@most, max(rows, 16) * aside_row / size) } else { @most }
  tiling = Tiling.across(@walk, most)
  var scratch = Scratch {}, aside = TileRoom.unused([])
  for number in 0..tiling.count() {
    tile = tiling.tile(number)
    copier = RowCopier.of(tile.shape, tile.blocks[0], size)
    @fetch(tile, [], 1)
    if not is_set_aside {
      for row in 0..rows {
        lend(row, (edit slice) => @write_row(edit scratch, edit slice, tile, row, write))
      }

      continue
    }

    aside.make(tile.shape.count() * size)
    edit answers = aside.bytes()
    if @reads_slices() {
      for row in 0..rows {
        lend(row, (edit slice) => copier.load(slice, edit answers, row))
      }
    }

    @write_aside(edit scratch, edit answers, tile, copier.aside, write)
    for row in 0..rows {
      lend(row, (edit slice) => copier.store(edit slice, answers, row))
    }
  }
}

fn Sweep.reads_slices(self) -> Bool { @buffers[1..].any(buffer => buffer is :same_as_output) }

// Setting a tile aside pays if there are enough rows to transpose in registers, or if an answer
// reads a wide span of terms, which would otherwise be gone over once for each row. Of what's in
// the slices, only the output itself can be brought along.
fn Sweep.is_set_aside(self) -> Bool {
  has_wide_reach = not @reaches.all(is_narrow)
  pays = @walk.lengths[0] >= 4 or has_wide_reach
  pays and n.all_below(operand => @buffers[operand] is :separate(_) or @is_output(operand))
}

fn Sweep.write_row(
  self,
  edit scratch: Scratch,
  edit slice: [u8],
  tile: Tile<n>,
  row: Size,
  write: pure fn(edit Scratch, edit [u8], Tile<n>, [Buffer; n]),
) {
  var one = Tile { shape: Shape { ..tile.shape, rows: 1 }, blocks: tile.blocks }
  for edit block in one.blocks { block.start += row * block.row }
  @write_into(edit scratch, edit slice, one, write)

  // The next tile most likely follows this one.
  target = one.blocks[0]
  next = Block { ..target, start: target.start + one.shape.columns * target.column }
  if n <= prefetching.most_operands_to_fetch { prefetching.fetch(slice, one.shape, next) }
}

// `answers` stands in for the slices, and has the output as the block `aside`.
fn Sweep.write_aside(
  self,
  edit scratch: Scratch,
  edit answers: [u8],
  tile: Tile<n>,
  aside: Block,
  write: pure fn(edit Scratch, edit [u8], Tile<n>, [Buffer; n]),
) {
  var blocks = tile.blocks
  for operand in 0..n {
    if @buffers[operand] is :same_as_output { blocks[operand] = aside }
  }

  @write_into(edit scratch, edit answers, Tile { shape: tile.shape, blocks }, write)
}

// `out` has other bytes each time, at the same addresses: another row's slice, or another tile
// that's been set aside.
inline fn Sweep.write_into(
  self,
  edit scratch: Scratch,
  edit out: [u8],
  tile: Tile<n>,
  write: pure fn(edit Scratch, edit [u8], Tile<n>, [Buffer; n]),
) {
  if @reads_slices() { scratch.forget() }
  write(edit scratch, edit out, tile, @buffers)
}
