import ./blocks { Block, Shape }
import ./values { decode, edges_of, encode }

const one = Pair {
  shape: Shape { columns: 1 },
  target: Block { column: 0 },
  source: Block { column: 0 },
}

test "edge values convert exactly, or are flagged" {
  (from, to) = (each(Element.all), each(Element.all))
  var out = List.filled(to.size, u8(0)), all_fit = true
  for run in edges_of(from) {
    expected = encode(to, decode(from, run))
    expect convert(:plain(from), to, one, edit out, run) == (expected is not none)
    if expected is some(bytes) { expect out == bytes } else { all_fit = false }
  }

  expect always_fits(from, to) == all_fit
}
