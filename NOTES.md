# Notes

## Rules that must always hold
1. No output depends on an input value that the same call has already overwritten, whichever input or weight reads it. A call that can't be shown safe is refused.
2. A call writes its whole output, with every integer answer exact, or it writes nothing. If a position has no answer, because it overflows or an integer's divisor is zero there, the call names the first such in row-major order, with that position's own reason. A call that's refused, or stopped by a limit on its memory or stack, writes nothing either, so nothing may be allocated once writing has begun.
3. A call reads only inside the buffers that it's given, and changes only the bytes of the output's elements. Threads that share it never write the same byte, nor one that another has still to read.
4. The answer depends on the arguments' values and shapes, and never on their strides, the order of the loops or the number of threads.
5. A weighted sum of floats is worked out in f64, in the order of its terms. It starts as the first, negated if that's subtracted. Each product is rounded before it's added or subtracted, no term is skipped, and the total is rounded once to the output's type.
6. A quotient is the left input over the right, whichever is stretched, reversed or in the output's buffer. An integer is rounded toward zero, and a signed type's least value over -1 is an overflow. A float is rounded to the nearest of the output's type, and its zero divisor is no failure.
7. 384 KB of stack is enough for any call, and 32 KB of heap for one of up to 64 axes, even with 32 weighted terms. Those figures mustn't grow.

## Other rules
- A view may have any number of axes, and up to 2^63 - 1 elements. An offset or a length over 2^56 is rejected by the crate as an invalid argument.
- An empty view touches nothing, so its offset and strides aren't checked. Nor is the stride of an axis of length one. An empty output's shapes and types are still checked.
- An input may have more axes than the output, if the extra ones are leading and of length one.
- An output's axes have to nest: each stride has to clear all the shorter ones' elements, as in any sliced, reversed or transposed dense array. Other outputs are refused as overlapping themselves, even if their elements happen to miss each other.
- The views and their overlap are examined before any value is read, so a call that's refused for them is refused whether or not it has an overflow or a zero divisor.
- A weighted sum of more than 32 terms is refused before any view is looked at. If several of its views are wrong, the refusal names the first: the output, and then each term's input and weight in turn.
- Converting a float to an integer truncates toward zero. A NaN, or a result outside the integer's range, is an overflow.
- Converting to the same type copies every bit. Other operations needn't keep a NaN's sign or payload.
- Floats never overflow. They round to the nearest, and may become infinite.
- `reduce` works out a float sum or product in f64, in the row-major order of the reduced axes, and then rounds it once to the output's type. Its integer sum or product overflows only if the final value does, so 127 + 1 - 1 fits an i8, and a product that has a zero is zero.
- A min or a max is NaN if any element is, and counts -0.0 as less than 0.0.
- A sum of no elements or of no weighted terms is 0, which for a float is +0.0. The product of no elements is 1. Their min or max is refused, unless the output is empty too.
