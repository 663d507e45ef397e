# Notes

## Open questions
SPEC.md is silent on these. Each is followed by what the library does today.

- **Are strides in bytes or in elements?** In bytes, so that a view can be one field of an array of structs.
- **Should an overlap that has no safe order be copied aside instead?** It's refused, as when an array is reversed or transposed onto itself. The library never makes a copy of a whole argument.
- **Does the simulator want integers that wrap?** Every integer operation is checked, and there's no way to turn that off.
- **Is dropping a float's fraction an overflow?** No. Converting to an integer truncates toward zero, as Rust's `as` does. A NaN, or a result outside the integer's range, is an overflow.
- **Which overflow is the first?** The first in the row-major order of the output's shape, whatever order the loops run in.

## Rules that must always hold
1. No output depends on an input value that the same call has already overwritten. A call that can't be shown safe is refused.
2. An integer answer is exact. If one doesn't fit, the call names the first position that overflows.
3. A call that's refused, or that overflows, writes nothing.
4. A call reads only inside the buffers that it's given, and changes only the bytes of the output's elements.
5. The answer depends on the arguments' values and shapes, and never on their strides or on the order of the loops.
