import ./values { decode, edges_of, encode, product_of, sum_of }

// Works out two runs item by item, unless an answer overflows.
fn combine(
  operation: Operation,
  element: Element,
  left: [u8],
  right: [u8],
  edit out: [u8],
) -> Bool {
  (shape, block) = (Shape { columns: out.size / element.size }, Block { column: element.size })
  (a, b) = (Source { buffer: :separate(left), block }, Source { buffer: :separate(right), block })
  combiner = Combiner { operation, element, few: 0 }
  var staging = Staging {}
  if not combiner.fits(edit staging, shape, block, a, b) { return false }

  combiner.write(edit staging, shape, edit out, block, a, b)
  true
}

test "sums and products of edge values are exact, or are flagged" {
  element = each(Element.all)
  edges = edges_of(element)
  var out = List.filled(element.size, u8(0))
  for left in edges {
    for right in edges {
      (a, b) = (decode(element, left), decode(element, right))
      sum = encode(element, sum_of(a, b))
      expect combine(:add, element, left, right, edit out) == (sum is not none)
      if sum is some(bytes) { expect out == bytes }

      product = if product_of(a, b) is some(value) { encode(element, value) } else { none }
      expect combine(:multiply, element, left, right, edit out) == (product is not none)
      if product is some(bytes) { expect out == bytes }
    }
  }
}

test "an overflow is seen anywhere in a run" {
  var left = List.filled(70, u8(1)), out = List.filled(70, u8(0))
  right = List.filled(70, u8(2))
  expect combine(:add, :u8, left, right, edit out) and out.all(byte => byte == 3)

  left[each(0..70)] = 254
  expect not combine(:add, :u8, left, right, edit out)
}
