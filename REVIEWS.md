# Reviews

## 2027-01-07, after `divide` was added
**No bug was found.** The code was read, and a release of the Rust crate was tried from a caller that isn't committed.

### What was tried
- 1.5 million drawn calls of all six kinds, compared with a new model, on one to four threads and in 32 KB of heap. They had up to 18 axes and 2.5 million elements, lengths next to powers of two, zero and unaligned strides, and inputs in the output's buffer. The values included each type's limits, rounding ties, subnormals, signed zeros and NaNs. Every answer, named position and reason agreed.
- 100,000 more under valgrind, whose processor has no AVX-512. Ten conversions of 64-bit integers to `f32` were rounded twice there, but so is a cast in C, so that's valgrind's doing.
- 6 million calls on wild views: empty, out of bounds, of the wrong rank, and with lengths and strides at their limits. None panicked, and none that failed wrote anything.
- Every pair of 8-bit numbers in `divide`, and a division, a sum and a zero divisor in over 2^32 elements.
- Red-black stencils and 39,000 pairs of slices in one large array, 16 callers at once on 384 KB stacks, a call after `fork`, a caller that flushes subnormals to zero, and README.md's three examples.
- The times of 2,000 drawn layouts, on one core. With up to four axes the worst took 50 ns an element. A weighted sum over 20 shuffled axes of length two took up to 770.

### For the owner to decide
README.md or NOTES.md names each of these. None gives a wrong answer.
1. **Views that share no byte may be refused once they're large,** so a simulator that passes on a small grid can stop on a real one. NOTES.md's table of five columns is accepted with 200,000 rows, and is `UnsafeOverlap` with a million. The same happened to 74 of the 39,000 pairs of slices, all with different strides. Should the search go on for longer on a large call?
2. **Dividing an array in place by one of its own elements works only for the first or the last.** `[1, 2, 4, 8, 16]` over its own 1 or 16 is accepted, and over its own 4 is `UnsafeOverlap`. So is each row of a table over its middle column. Scaling a row by its pivot has that form, and the caller has to copy the divisor out first. Should the library do that for a lone number?
3. **A signed type's least value over -1 fails,** though the ticket says that any divisor but zero gives an answer. In `i8`, `[-128, 1]` over `[-1, 0]` is `Overflow([0])`, which also hides the zero divisor. These are NOTES.md's two open questions.
4. **Summing a column-major array of floats can cost more than NOTES.md's "about ten times".** All of a 512 by 512 by 512 grid of `f32` took 3 s, against 0.15 to 0.2 s in row-major order. With 16 million elements it took 5 to 8 times as long.

## 2027-01-07, a second look
**No bug was found.** This looked where the review above didn't, again from a caller that isn't committed. The first two items ran on both a release and a build with `--no-avx512`.

### What was tried
- 184,000 drawn calls against another new model, half through the functions at the crate's root. Buffers lay against unreadable pages, and were read-only if the call shouldn't write them. Most calls had an input in the output's buffer, including shifts, packing, widening and reductions in place. Some had over 64 axes, or huge terms that cancel to a small answer. All agreed, and none that README.md's rule for a safe order allows was refused.
- Every `f32` converted to each integer type, with those that don't fit sampled, and the `f64`s around each type's limits. Also 2 million 64-bit integers at or next to a rounding tie, converted to both floats. None was rounded twice, so the conversion that valgrind left in doubt is right without AVX-512 too.
- 10,000 pairs of slices of a 32 MB array that share no byte, and have the same strides but for their signs. All were accepted.
- Hard hosts: threads that can't be started, 6,000 callers that come and go, a call from a thread's destructor or a coroutine, a storm of signals, forks during other threads' calls, all threads pinned to one core, and odd values of `STET_CORES`. Also a caller that rounds upward or traps on floats. No answer changed, and nothing hung or leaked.
- Limits on heap and stack in small steps, on a sum of 32 weighted terms and 64 axes through `borrowed`, and on large reductions. Each ran in 9 KB of heap and on a 348 KB stack, and none that was stopped had written anything.
- The time to name an overflow in 2,100 drawn layouts of up to six axes. The worst was 12 times that of succeeding.

### For the owner to decide
1. **A large call may use just one core if its output's outermost axis is short.** NOTES.md says that a large call uses all the cores, and README.md's exceptions don't cover this. It costs only time, about threefold on four cores. Should these calls be shared out, or should the documents name the limit? In the table, everything is `f64`, each output is row-major and has a buffer to itself, and strides count elements.

| Call | One thread | Four threads | Cores busy |
|-|-|-|-|
| `divide` into [3, 4000000], of strides [1, 8] over [8]: forces over masses, from records of eight | 61 ms | 61 ms | 1 |
| The same into [4000000, 3] | 39 ms | 12 ms | 4 |
| `convert` into [32, 1000000], of strides [1, 32]: a transpose | 49 ms | 45 ms | 1 |
| The transpose back, into [1000000, 32] | 44 ms | 15 ms | 4 |
| `divide` into [2, 8000000], of a dense array over one row | 39 ms | 20 ms | 2 |
