// Moves small rectangles of elements between a strided buffer and a run, where they lie side by
// side in row-major order.

import ./lanes { Lane, Small }

pub data Axis { length: Size, stride: Int }

// `size` is the number of bytes in an element.
pub data Block { start: Int, size: Size, down: Axis, across: Axis }

pub fn Block.count(self) -> Size { @down.length * @across.length }
pub fn Block.byte_count(self) -> Size { @count() * @size }

// Passes `visit` each element's index and address, in row-major order.
pub inline fn Block.each_address(self, visit: fn(Int, Int)) {
  for row in 0..@down.length {
    for column in 0..@across.length {
      visit(row * @across.length + column, @start + row * @down.stride + column * @across.stride)
    }
  }
}

pub fn Block.is_inside(self, buffer_size: Size) -> Bool {
  (down, across) = ((@down.length - 1) * @down.stride, (@across.length - 1) * @across.stride)
  @start + min(0, down) + min(0, across) >= 0
    and @start + max(0, down) + max(0, across) + @size <= buffer_size
}

// Whether the block is already a run in its buffer.
pub fn Block.is_run(self) -> Bool {
  (@across.length == 1 or @across.stride == @size)
    and (@down.length == 1 or @down.stride == @across.length * @size)
}

// The same elements, as they lie in a run of their own.
fn Block.packed(self) -> Block {
  down = Axis { length: @down.length, stride: @across.length * @size }
  Block { start: 0, size: @size, down, across: Axis { length: @across.length, stride: @size } }
}

fn Block.transposed(self) -> Block { Block { ..self, down: @across, across: @down } }

// Presents blocks of one input as runs.
pub type Reader { scratch: List<u8> = [], held: Block? = none }

pub fn Reader.new() -> Reader { Reader {} }

// Gathers the block, unless it's a run already.
pub fn Reader.load(edit self, bytes: [u8], block: Block) {
  require block.is_inside(bytes.size)

  // A stretched input asks for one block many times. The copy can't be stale, since a call never
  // overwrites a byte that it has still to read.
  if block.is_run() or @held == block { return }

  @scratch.grow_to(block.byte_count(), 0)
  copy_block(bytes, block, edit @scratch, block.packed(), block.is_quicker_down())
  @held = block
}

// The elements of the block that was last loaded.
pub fn Reader.run(self, bytes: [u8], block: Block) -> [u8] {
  require if block.is_run() { block.is_inside(bytes.size) } else { @held == block }

  if block.is_run() {
    bytes[block.start..][..block.byte_count()]
  } else {
    @scratch[..block.byte_count()]
  }
}

// Spreads a run out into a block. The bytes between the block's elements are left alone.
pub fn scatter(run: [u8], edit bytes: [u8], block: Block) {
  require run.size == block.byte_count(), block.is_inside(bytes.size)

  copy_block(run, block.packed(), edit bytes, block, block.is_quicker_down())
}

// An inner loop with fewer passes than this spends most of its time starting and stopping.
const short_loop = 8

// Whether a copy's inner loop should go down the columns, to be longer or to follow memory.
fn Block.is_quicker_down(self) -> Bool {
  if min(@down.length, @across.length) < short_loop { return @down.length > @across.length }
  0 < @down.stride.abs() < @across.stride.abs()
}

fn copy_block(from: [u8], source: Block, edit to: [u8], target: Block, is_down: Bool) {
  (a, b) = if is_down { (source.transposed(), target.transposed()) } else { (source, target) }

  // Elements move as unsigned integers, so that a float keeps all its bits.
  match a.size {
    1 => copy_rows<Small<u8>>(from, a, edit to, b)
    2 => copy_rows<Small<u16>>(from, a, edit to, b)
    4 => copy_rows<Small<u32>>(from, a, edit to, b)
    8 => copy_rows<u64>(from, a, edit to, b)
    else => panic("an element has 1, 2, 4 or 8 bytes")
  }
}

simd fn copy_rows<T: Lane>(from: [u8], source: Block, edit to: [u8], target: Block) {
  count = source.across.length
  width = count * T.size
  (from_stride, to_stride) = (source.across.stride, target.across.stride)
  for row in 0..source.down.length {
    (at, into) = (source.start + row * source.down.stride, target.start + row * target.down.stride)
    if to_stride != T.size {
      copy_strided<T>(from, at, from_stride, edit to, into, to_stride, count)
    } else if from_stride == T.size {
      to[into..][..width].copy_from(from[at..][..width])
    } else if from_stride == -T.size {
      copy_reversed<T>(from[at + T.size - width..][..width], edit to[into..][..width])
    } else if from_stride == 0 {
      fill(T.load(from, at), edit to[into..][..width])
    } else {
      copy_strided<T>(from, at, from_stride, edit to, into, T.size, count)
    }
  }
}

inline fn copy_reversed<T: Lane>(from: [u8], edit to: [u8]) {
  require from.size == to.size

  count = to.size / T.size
  for i in 0..count {
    T.load(from, (count - 1 - i) * T.size).store(edit to, i * T.size)
  }
}

inline fn fill<T: Lane>(value: T, edit to: [u8]) {
  for i in 0..to.size / T.size { value.store(edit to, i * T.size) }
}

inline fn copy_strided<T: Lane>(
  from: [u8],
  from_start: Int,
  from_stride: Int,
  edit to: [u8],
  to_start: Int,
  to_stride: Int,
  count: Size,
) {
  var at = from_start, into = to_start
  for _ in 0..count {
    T.load(from, at).store(edit to, into)

    // An address and a stride are both far below 2^62, so these can't wrap.
    at = at +% from_stride
    into = into +% to_stride
  }
}
