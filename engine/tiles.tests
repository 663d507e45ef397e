import ./addresses { Length, addresses_of, starts_of }

type Loops = List<(Length, Bool)> where it.size <= 4

// A walk in which each position has an address of its own. Some strides cross cache lines.
fn walk_of(loops: Loops) -> Walk<1, 4> {
  var walk = Walk<1, 4> { starts: [7], depth: loops.size }
  for depth, (length, is_far) in loops {
    stride = 3.pow(depth) * if is_far { -1000 } else { 1 }
    (walk.lengths[depth], walk.strides[0][depth]) = (length, stride)
  }

  walk
}

fn visits(tiling: Tiling<1, 4>, most: Size) -> List<Int> {
  var addresses = List<Int>()
  for number in 0..tiling.count() {
    tile = tiling.tile(number)
    expect 1 <= tile.shape.count() <= most
    addresses.append(starts_of(tile.shape, tile.blocks[0]))
  }

  addresses
}

test "tiles visit each position once, and in the walk's order if asked" (loops: Loops) {
  walk = walk_of(loops)
  expected = addresses_of(walk.layout(0))
  for most in [1, 2, 4, 7, 160] {
    expect visits(Tiling.in_order(walk, most), most) == expected
    expect visits(Tiling.in_any_order(walk, most), most).sorted() == expected.sorted()
  }
}

fn first_tile(loops: [(Int, [Int; 2])]) -> (Int, Int) {
  var walk = Walk<2, 4> { depth: loops.size }
  for depth, (length, strides) in loops {
    walk.lengths[depth] = length
    for operand in 0..2 { walk.strides[operand][depth] = strides[operand] }
  }

  tile = Tiling.in_any_order(walk, 1024).tile(0)
  (tile.shape.planes * tile.shape.rows, tile.shape.columns)
}

test "a tile's shape suits the memory that it covers" {
  expect first_tile([(9, [16_000, 0]), (2000, [8, 8])]) == (1, 1024)
  expect first_tile([(2000, [16_000, 8]), (2000, [8, 16_000])]) == (32, 32)
  expect first_tile([(2000, [72, 72]), (3, [24, 8]), (3, [8, 24])]) == (113 * 3, 3)
  expect first_tile([(2000, [64, 64]), (2, [32, 8]), (2, [16, 16]), (2, [8, 32])]) == (256 * 2, 2)
}
