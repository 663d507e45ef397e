# Notes

## Open questions
SPEC.md is silent on these. Each is followed by what the library does today.

- **Are strides in bytes or in elements?** In bytes, so that a view can be one field of an array of structs.
- **Should an overlap that has no safe order be copied aside instead?** It's refused, as when an array is reversed or transposed onto itself. The library never makes a copy of a whole argument.
- **Must views that share no byte be accepted at any size?** The search that shows it is bounded, and may give up. In a table of five columns, copying columns 1 and 3 of every second row, from the bottom up, into columns 0 and 2 is accepted with 200,000 rows, and refused as `UnsafeOverlap` with a million. Nothing is written. A search with no bound would accept it, but could take very long on irregular views.
- **Does the simulator want integers that wrap?** Every integer operation is checked, and there's no way to turn that off.
- **Is dropping a float's fraction an overflow?** No. Converting to an integer truncates toward zero, as Rust's `as` does. A NaN, or a result outside the integer's range, is an overflow.
- **Which overflow is the first?** The first in the row-major order of the output's shape, whatever order the loops run in.
- **Must a float sum be the same however its array is laid out?** It is, so its terms are taken in row-major order. Summing all of a large column-major array then takes about ten times as long as a row-major one. Going in memory's order would be quicker, and would round differently.
- **Can the simulator's threads spare 384 KB of stack?** A call's scratch space is there, so that no limit on memory can stop it partway. A thread with less may be refused, even for a small call.
- **May a call use several cores?** A large one uses all of them, unless the caller limits its threads.

## Rules that must always hold
1. No output depends on an input value that the same call has already overwritten. A call that can't be shown safe is refused.
2. An integer answer is exact. If one doesn't fit, the call names the first position that overflows.
3. A call that's refused, that overflows, or that's stopped by a limit on its memory or stack, writes nothing. So nothing may be allocated once writing has begun.
4. A call reads only inside the buffers that it's given, and changes only the bytes of the output's elements.
5. The answer depends on the arguments' values and shapes, and never on their strides, the order of the loops or the number of threads.

## Other rules
- A view may have any number of axes, and up to 2^63 - 1 elements. An offset or a length over 2^56 is rejected by the crate as an invalid argument.
- An empty view touches nothing, so its offset and strides aren't checked. Nor is the stride of an axis of length one. An empty output's shapes and types are still checked.
- An input may have more axes than the output, if the extra ones are leading and of length one.
- An output's axes have to nest: each stride has to clear all the shorter ones' elements, as in any sliced, reversed or transposed dense array. Other outputs are refused as overlapping themselves, even if their elements happen to miss each other.
- The only orders that are tried for an overlap are by rising and by falling address in the output.
- Overlap is examined before any value is read, so an unsafe call is refused whether or not it would overflow.
- An integer sum or product overflows only if its final value does. So 127 + 1 - 1 fits an i8, and a product that has a zero is zero.
- Float sums and products are worked out in f64, in the row-major order of the reduced axes, and are then rounded once to the output's type.
- The sum of no elements is 0, and their product is 1. Their min or max is refused, unless the output is empty too.
- Floats never overflow. They round to the nearest, and may become infinite.
- A min or a max is NaN if any element is, and counts -0.0 as less than 0.0.
- Converting to the same type copies every bit. Other operations needn't keep a NaN's sign or payload.
