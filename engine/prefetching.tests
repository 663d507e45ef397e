import ./layout { Layout }

fn most_for(lengths: [Size], strides: [Int]) -> Size {
  most_that_fit(Walk<1, 4>.of([Layout { start: 0, lengths, strides }]), 0, 4096)
}

test "a tile of some fields only takes as many records as fit in the cache" {
  expect most_for([1_000_000], [8]) == 4096
  expect most_for([1_000_000], [56]) == 585
  expect most_for([1_000_000, 3], [56, 8]) == 3 * 585
}

test "a row may be stretched to any length" { expect most_for([2, 1 << 56], [8, 0]) == 4096 }
