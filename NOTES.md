# Notes

## Open questions
- **May a shared call take a little longer on one thread?** The ticket on sharing says that no call gets slower, and also that a transpose into a few long rows is shared. With four rows or more, that takes one more copy of each answer, and the library can't tell how many threads it has. For now such a call is shared. It's about three times as quick on four cores. On one, it takes from as long as before to a fifth longer, or a third if it fits in the cache. Where it would take nearly twice as long, it's left as it was, and that's README.md's limit on 8- and 16-bit elements.

## Rules that must always hold
1. No output depends on an input value that the same call has already overwritten, whichever input or weight reads it. A call that can't be shown safe is refused.
2. An integer answer is exact. If one doesn't fit, the call names the first position that overflows.
3. A call that's refused, that overflows, or that's stopped by a limit on its memory or stack, writes nothing. So nothing may be allocated once writing has begun.
4. A call reads only inside the buffers that it's given, and changes only the bytes of the output's elements.
5. The answer depends on the arguments' values and shapes, and never on their strides, the order of the loops or the number of threads.
6. A weighted sum of floats is worked out in f64, in the order of its terms. It starts as the first, negated if that's subtracted. Each product is rounded before it's added or subtracted, no term is skipped, and the total is rounded once to the output's type.
7. 384 KB of stack is enough for any call, and 32 KB of heap for one of up to 64 axes, even with 32 weighted terms. Those figures mustn't grow.
8. A quotient is the left input over the right, whichever is stretched, reversed or in the output's buffer. A float is rounded to the nearest of the output's type, and an integer toward zero.
9. An integer division that has a zero divisor writes nothing, and names the first position that has no answer. A float's zero divisor is no failure.
10. A signed type's least value over -1 is an overflow, and writes nothing. A division that has both that and a zero divisor names whichever comes first in row-major order, with its own reason.
11. Threads that share a call never write the same byte, nor one that another has still to read.

## Other rules
- Strides are in bytes, so that a view can be one field of an array of structs.
- An overlap that has no safe order is refused, and is never copied aside. That includes dividing an array in place by one of its own middle elements.
- The search for a byte that two views share is bounded, however large the call. If it gives up, they count as overlapping. In a table of five columns, copying columns 1 and 3 of every second row, from the bottom up, into columns 0 and 2 is accepted with 200,000 rows, and refused as `UnsafeOverlap` with a million.
- Every integer operation is checked, and there's no way to make one wrap.
- Converting a float to an integer truncates toward zero. A NaN, or a result outside the integer's range, is an overflow.
- The first overflow is the first in the row-major order of the output's shape, whatever order the loops run in.
- A thread with less than 384 KB of stack may be refused, even for a small call.
- A large call that has a long axis uses all the cores, whichever axis that is, unless the caller limits its threads or README.md makes an exception under Threads.
- A view may have any number of axes, and up to 2^63 - 1 elements. An offset or a length over 2^56 is rejected by the crate as an invalid argument.
- An empty view touches nothing, so its offset and strides aren't checked. Nor is the stride of an axis of length one. An empty output's shapes and types are still checked.
- An input may have more axes than the output, if the extra ones are leading and of length one.
- An output's axes have to nest: each stride has to clear all the shorter ones' elements, as in any sliced, reversed or transposed dense array. Other outputs are refused as overlapping themselves, even if their elements happen to miss each other.
- The only orders that are tried for an overlap are by rising and by falling address in the output.
- Overlap is examined before any value is read, so an unsafe call is refused whether or not it would overflow.
- An integer sum or product overflows only if its final value does. So 127 + 1 - 1 fits an i8, and a product that has a zero is zero.
- Float sums and products are worked out in f64, in the row-major order of the reduced axes, and are then rounded once to the output's type. That holds in any layout, even one that it makes many times slower. README.md gives the range for a column-major array, and its worst sizes.
- The sum of no elements is 0, and their product is 1. Their min or max is refused, unless the output is empty too.
- Floats never overflow. They round to the nearest, and may become infinite.
- A min or a max is NaN if any element is, and counts -0.0 as less than 0.0.
- Converting to the same type copies every bit. Other operations needn't keep a NaN's sign or payload.
- A zero divisor is looked for only once the views have been accepted, and only where the output has a position. So an empty output never has one.
- A weighted sum of more than 32 terms is refused before any view is looked at. If several of its views are wrong, the refusal names the first: the output, and then each term's input and weight in turn.
- A weighted sum of no terms is +0.0 if the output is a float.
