// Arithmetic on many-dimensional views of buffers that the caller owns. Each call writes the view
// `output` of `buffer`. It either writes all of it, or fails and writes nothing.

import ./engine/elementwise
import ./engine/folding { Reduction }
import ./engine/reduction
import ./engine/tiles { usual_capacity }
import ./engine/view { Input, Problem, Term, View }
import ./engine/weighted

// Writes `left + right`. The inputs are stretched to the output's shape, and have its element type.
export fn add(edit buffer: [u8], output: View, left: Input, right: Input) fails Problem {
  claim if fails { buffer == old buffer }

  elementwise.combine(:add, edit buffer, output, left, right, usual_capacity)
}

// Writes `left * right`. The inputs are stretched to the output's shape, and have its element type.
export fn multiply(edit buffer: [u8], output: View, left: Input, right: Input) fails Problem {
  claim if fails { buffer == old buffer }

  elementwise.combine(:multiply, edit buffer, output, left, right, usual_capacity)
}

// Writes `left / right`. The inputs are stretched to the output's shape, and have its element type.
// An integer is rounded toward zero. It fails over zero, and a signed type's least overflows over
// -1. A float is rounded to the nearest, and over zero is an infinity or a NaN.
export fn divide(edit buffer: [u8], output: View, left: Input, right: Input) fails Problem {
  claim if fails { buffer == old buffer }

  elementwise.combine(:divide, edit buffer, output, left, right, usual_capacity)
}

// Writes `input`, stretched to the output's shape, as the output's element type. A float becomes an
// integer by dropping its fraction, and any number becomes a float by rounding to the nearest.
export fn convert(edit buffer: [u8], output: View, input: Input) fails Problem {
  claim if fails { buffer == old buffer }

  elementwise.convert(edit buffer, output, input, usual_capacity)
}

// Reduces `input` along `axes`. The output has the input's shape, with those axes either left out
// or of length one. The two element types may differ, if both are integers or both are floats.
export fn reduce(edit buffer: [u8], output: View, input: Input, how: Reduction, axes: [Size])
    fails Problem {
  claim if fails { buffer == old buffer }

  reduction.reduce(how, edit buffer, output, input, axes, usual_capacity)
}

// Writes the total of up to 32 terms. Their inputs and weights are stretched to the output's shape.
// The element types may all differ, if they're all integers or all floats.
export fn weighted_sum(edit buffer: [u8], output: View, terms: [Term]) fails Problem {
  claim if fails { buffer == old buffer }

  weighted.sum(edit buffer, output, terms, usual_capacity)
}
