import ./values { decode, edges_of, encode, quotient_of }
import ./view { Element }

fn check_edges<T: Divisible>(element: Element) {
  edges = edges_of(element)
  var out = List.filled(T.size, u8(0))
  for left in edges {
    for right in edges {
      value = quotient_of(decode(element, left), decode(element, right))
      expected = if value is some(quotient) { encode(element, quotient) } else { none }
      (a, b) = (T.load(left, 0), T.load(right, 0))
      expect a.has_quotient(b) == (expected is not none)
      if expected is some(bytes) {
        a.over(b).store(edit out, 0)
        expect out == bytes
      }
    }
  }
}

test "edge values have a quotient just when the true one fits, and it's the true one" {
  check_edges<Small<i8>>(:i8)
  check_edges<Small<i16>>(:i16)
  check_edges<Small<i32>>(:i32)
  check_edges<Int>(:i64)
  check_edges<Small<u8>>(:u8)
  check_edges<Small<u16>>(:u16)
  check_edges<Small<u32>>(:u32)
  check_edges<u64>(:u64)
  check_edges<F32>(:f32)
  check_edges<F64>(:f64)
}
