// Moves small rectangles of elements between a strided buffer and a run, where they lie side by
// side in row-major order.

import ./layout { Axis }

// `size` is the number of bytes in an element.
pub data Block { start: Int, size: Size, down: Axis, across: Axis }

pub fn Block.count(self) -> Size { @down.length * @across.length }
pub fn Block.byte_count(self) -> Size { @count() * @size }

// Passes `visit` each element's index and address, in row-major order.
pub inline fn Block.each_address(self, visit: fn(Int, Int)) {
  for row in 0..@down.length {
    for column in 0..@across.length {
      visit(row * @across.length + column, @start + row * @down.stride + column * @across.stride)
    }
  }
}

// Whether the block is already a run in its buffer.
pub fn Block.is_run(self) -> Bool {
  (@across.length == 1 or @across.stride == @size)
    and (@down.length == 1 or @down.stride == @across.length * @size)
}

// The same elements, as they lie in a run of their own.
fn Block.packed(self) -> Block {
  down = Axis { length: @down.length, stride: @across.length * @size }
  Block { start: 0, size: @size, down, across: Axis { length: @across.length, stride: @size } }
}

fn Block.transposed(self) -> Block { Block { ..self, down: @across, across: @down } }

// Presents blocks of one input as runs.
pub type Reader { scratch: List<u8> = [], held: Block? = none }

pub fn Reader.new() -> Reader { Reader {} }

// Gathers the block, unless it's a run already.
pub fn Reader.load(edit self, bytes: [u8], block: Block) {
  // A stretched input asks for one block many times. The copy can't be stale, since a call never
  // overwrites a byte that it has still to read.
  if block.is_run() or @held == block { return }

  @scratch.grow_to(block.byte_count(), 0)
  copy_block(bytes, block, edit @scratch, block.packed(), block.is_quicker_down())
  @held = block
}

// The elements of the block that was last loaded.
pub fn Reader.run(self, bytes: [u8], block: Block) -> [u8] {
  require block.is_run() or @held == block

  if block.is_run() {
    bytes[block.start..][..block.byte_count()]
  } else {
    @scratch[..block.byte_count()]
  }
}

// Spreads a run out into a block. The bytes between the block's elements are left alone.
pub fn scatter(run: [u8], edit bytes: [u8], block: Block) {
  copy_block(run, block.packed(), edit bytes, block, block.is_quicker_down())
}

// An inner loop with fewer passes than this spends most of its time starting and stopping.
const short_loop = 8

// Whether a copy's inner loop should go down the columns, to be longer or to follow memory.
fn Block.is_quicker_down(self) -> Bool {
  if min(@down.length, @across.length) < short_loop { return @down.length > @across.length }
  0 < @down.stride.abs() < @across.stride.abs()
}

fn copy_block(from: [u8], source: Block, edit to: [u8], target: Block, is_down: Bool) {
  (a, b) = if is_down { (source.transposed(), target.transposed()) } else { (source, target) }
  for row in 0..a.down.length {
    (at, into) = (a.start + row * a.down.stride, b.start + row * b.down.stride)
    if a.across.stride == a.size and b.across.stride == a.size {
      width = a.across.length * a.size
      to[into..into + width].copy_from(from[at..at + width])
      continue
    }

    match a.size {
      1 => each_pair(at, a.across, into, b.across, (i, j) => to[j] = from[i])
      2 => each_pair(at, a.across, into, b.across, (i, j) => to.store_le16(j, from.load_le16(i)))
      4 => each_pair(at, a.across, into, b.across, (i, j) => to.store_le32(j, from.load_le32(i)))
      8 => each_pair(at, a.across, into, b.across, (i, j) => to.store_le64(j, from.load_le64(i)))
      else => panic("an element has 1, 2, 4 or 8 bytes")
    }
  }
}

// Passes `move` the addresses along two axes of the same length.
inline fn each_pair(a_start: Int, a: Axis, b_start: Int, b: Axis, move: fn(Int, Int)) {
  var a_at = a_start, b_at = b_start
  for _ in 0..a.length {
    move(a_at, b_at)
    a_at += a.stride
    b_at += b.stride
  }
}
