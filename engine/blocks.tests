import ./addresses { addresses_of, laid_out }

fn any_block(size: Size) -> Block {
  down = Axis { length: each(1, 2, 9), stride: size * each(-9, 1, 9, 20) }
  across = Axis { length: each(1, 3, 9), stride: size * each(-1, 0, 1, 10) }
  Block { start: 90 * size + 1, size, down, across }
}

fn starts_of(block: Block) -> List<Int> {
  axes = [block.down, block.across].map(axis => (Int(axis.length), axis.stride))
  addresses_of(laid_out(block.start, axes).layout())
}

test "a reader gives a block's elements in row-major order" {
  block = any_block(each(1, 2, 4, 8))
  bytes = List.filled_by(340 * block.size, i => u8(i % 251))
  var reader = Reader.new()
  for shown in [block, block, Block { ..block, start: block.start + 1 }] {
    reader.load(bytes, shown)
    expect reader.run(bytes, shown)
      == starts_of(shown).flat_map(at => copy bytes[at..at + block.size])
  }
}

test "scattering writes each element, and nothing between them" {
  size = each(1, 2, 4, 8)
  (down, across) = each((20, 1), (20, -2), (1, 10), (-1, -10))
  block = Block {
    start: 90 * size,
    size,
    down: Axis { length: each(2, 9), stride: down * size },
    across: Axis { length: each(3, 9), stride: across * size },
  }

  run = List.filled_by(block.byte_count(), i => u8(i % 251 + 1))
  var bytes = List.filled(260 * size, u8(0)), expected = List.filled(260 * size, u8(0))
  for i, at in starts_of(block) { expected[at..at + size].copy_from(run.chunk(i, size)) }

  scatter(run, edit bytes, block)
  expect bytes == expected
}
