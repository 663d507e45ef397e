import ./addresses { starts_of }

test "a reader gives a block's elements in row-major order" {
  size = each(1, 2, 4, 8)
  shape = Shape { planes: each(1, 2), rows: each(1, 2, 9, 17), columns: each(1, 3, 9, 17) }
  (row, column) = (size * each(-9, 0, 1, 9, 20), size * each(-1, 0, 1, 10))
  block = Block { start: 170 * size + 1, plane: size * each(0, 1), row, column }
  bytes = List.filled_by(660 * size, i => u8(i % 251))
  var reader = Reader {}
  for shown in [block, block, Block { ..block, start: block.start + 1 }] {
    source = Source { buffer: :same_as_output, block: shown }
    reader.gather(size, shape, bytes, source)
    expect reader.room.bytes()[..shape.count() * size]
      == starts_of(shape, shown).flat_map(at => copy bytes[at..at + size])
  }
}

test "scattering writes each element, and nothing between them" {
  size = each(1, 2, 4, 8)
  (row, column) = each((20, 1), (20, -2), (1, 10), (-1, -10))
  shape = Shape { rows: each(2, 9), columns: each(3, 9) }
  block = Block { start: 90 * size, row: row * size, column: column * size }

  run = List.filled_by(shape.count() * size, i => u8(i % 251 + 1))
  var bytes = List.filled(260 * size, u8(0)), expected = List.filled(260 * size, u8(0))
  for i, at in starts_of(shape, block) { expected[at..at + size].copy_from(run.chunk(i, size)) }

  source = Source { buffer: :separate(run), block: shape.packed(size) }
  copying.copy_block(size, shape, edit bytes, block, source)
  expect bytes == expected
}
