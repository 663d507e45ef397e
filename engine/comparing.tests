// Compares the library's adding, multiplying and dividing with the model's, for the tests of
// several modules.

import ./elementwise
import ./model { Kind, compare, expected_of_two, same_place }
import ./operands { Operation }
import ./view { Input, View }

pub fn compare_combining(
  operation: Operation,
  buffer: [u8],
  output: View,
  left: Input,
  right: Input,
) -> Kind {
  expected = expected_of_two(operation, buffer, output, left, right)
  compare(buffer, output, [left, right], same_place, expected, (edit bytes, capacity) => {
    elementwise.combine(operation, edit bytes, output, left, right, capacity)
  })
}
