# Strided
Strided is a library that does array arithmetic for a program in Rust, such as a simulator, in place of unchecked pointer loops. It adds, multiplies, divides, converts and reduces many-dimensional arrays, and makes weighted sums of them.

You keep your own allocations, and describe each argument as a *view* of one. A view has an element type, an offset, a shape and *strides*, which are the distances between neighbors along each axis. So it may be reversed, transposed or one field of some records, and it may overlap the output. A call either writes its whole output, or says why it can't and writes nothing.

## Getting started
Run these commands in this folder. The first proves and tests the library, which takes some minutes, and writes it as the crate `stet_strided`. The second runs a small particle simulator that uses it.

```sh
stet release strided.stet --lib rust -o dist/rust
cargo run --release --manifest-path hosts/rust/Cargo.toml
```

To use the crate in a program of your own, add it as a path dependency:

```sh
cargo new tmp/first
cargo add --manifest-path tmp/first/Cargo.toml --path dist/rust
```

Put this in tmp/first/src/main.rs, and run it with `cargo run --manifest-path tmp/first/Cargo.toml`. It prints nothing, since its assertions all hold.

```rust
use stet_strided::borrowed::{add, reduce, BufferRef, InputRef, ViewRef};
use stet_strided::{stet, Element, Problem, Reduction};

fn main() -> Result<(), stet::Error<Problem>> {
    let mut data: Vec<u8> = vec![1, 2, 3, 4, 5, 6];
    let view = |shape, strides| ViewRef { element: Element::U8, offset: 0, shape, strides };
    let matrix = view(&[2, 3], &[3, 1]);
    let itself = InputRef { buffer: BufferRef::SameAsOutput, view: matrix.clone() };

    // Add a row to each row of the matrix, in place.
    let row = InputRef { buffer: BufferRef::Separate(&[10, 20, 130]), view: view(&[3], &[1]) };
    add(&mut data, &matrix, &itself, &row)?;
    assert_eq!(data, [11, 22, 133, 14, 25, 136]);

    // The last column's sum doesn't fit a u8, so none of the sums is written.
    let sums = reduce(&mut data, &view(&[3], &[1]), &itself, Reduction::Sum, &[0]);
    assert!(matches!(sums, Err(stet::Error::Failed(Problem::Overflow(at))) if at == [2]));
    assert_eq!(data, [11, 22, 133, 14, 25, 136]);
    Ok(())
}
```
Use the functions in `borrowed`. The ones at the crate's root do the same, but their inputs own their buffers.

The later examples use the simulator's helpers, which you can copy from hosts/rust/src/lib.rs. They lend a `Vec<f64>` as bytes, count strides in elements and make terms.

## The six calls
Each call begins with the buffer to write and the output's view. **Offsets and strides are in bytes.** Elements are `i8` to `i64`, `u8` to `u64`, `f32` or `f64`, little-endian and at any alignment.

| Call | Writes | Element types |
|-|-|-|
| `add`, `multiply` | the sum or product of two inputs | all the same |
| `divide` | the left input over the right | all the same |
| `convert` | a copy of an input | any two |
| `reduce` | the sum, product, min or max along some axes | both integers, or both floats |
| `weighted_sum` | the total of up to 32 terms | all integers, or all floats |

### Broadcasting
Inputs and weights are lined up with the output at their last axes, and an axis that's missing or of length one is stretched. `reduce` stretches nothing. Its output has the input's shape, with the reduced axes either left out or of length one.

### Overlap
An input that's in the output's buffer says `SameAsOutput`, and a weight counts as an input. The answers are always as if every input had been read first. There are two ways for one to be accepted:
- It shares no byte with the output, as with other fields, blocks or ghost layers of the same array. That's decided by a search, which always succeeds if the two views' counts of elements multiply to 65,536 or less. It may give up on larger ones that are interleaved and have different strides, and then they count as overlapping. So a call that's accepted on a small array may be refused on a large one. In a table of five columns, copying columns 1 and 3 of every second row, from the bottom up, into columns 0 and 2 is accepted with 200,000 rows, and refused with a million.
- What's read for each answer never begins before that answer's element, or else never ends after it. That covers working in place, shifting, and packing or widening from the same first byte. If the output's elements have gaps between them, a read may stray by the smallest gap. No two inputs that overlap the output can stray to opposite sides.

Anything else is refused as `UnsafeOverlap`, such as reversing or transposing an array onto itself, or `u[i] = u[i - 1] + u[i + 1]`. The library never copies an input aside to make it safe, so write those to another buffer.

### Overflow
Every integer answer is exact, and there's no way to make one wrap. If one doesn't fit the output's type, the call fails with `Overflow` and the first such position, in row-major order. Finding that usually takes a few times as long as the call would have, or about twenty where bytes are interleaved along a short axis.

### Division
`divide` takes the same arguments as `multiply`, and checks them in the same way. Either input may be stretched, or be in the output's buffer.

```rust
use simulator::{bytes_mut, Layout};
use stet_strided::borrowed::divide;
use stet_strided::{stet, Problem};

fn main() -> Result<(), stet::Error<Problem>> {
    // Each row is a force along x and y, and then a mass.
    let mut data = vec![6.0, -9.0, 3.0, 1.0, 5.0, 4.0];
    let forces = Layout::new::<f64>(0, &[2, 2], &[3, 1]);
    let masses = Layout::new::<f64>(2, &[2, 1], &[3, 1]);
    divide(bytes_mut(&mut data), &forces.view(), &forces.in_place(), &masses.in_place())?;
    assert_eq!(data, [2.0, -3.0, 3.0, 0.25, 1.25, 4.0]);

    // The second cell's count is zero, so none of the means is written.
    let (mut totals, cells) = (vec![7, 0, -9], Layout::new::<i32>(0, &[3], &[1]));
    let counts = cells.of(&[2, 0, 4]);
    let means = divide(bytes_mut(&mut totals), &cells.view(), &cells.in_place(), &counts);
    assert!(matches!(means, Err(stet::Error::Failed(Problem::ZeroDivisor(at))) if at == [1]));
    assert_eq!(totals, [7, 0, -9]);
    Ok(())
}
```
- **Floats** are rounded to the nearest number of the output's type. A zero divisor gives an infinity with the usual sign, or NaN if the left is zero or NaN.
- **Integers** are rounded toward zero, so -7 over 2 is -3. A zero divisor fails as `ZeroDivisor`, with the output's first such position in row-major order. An empty output divides nothing, and so has none.
- **One quotient overflows:** a signed type's least value over -1, such as -128 over -1 in `i8`. That fails as `Overflow`. If a call has both that and a zero divisor, it names whichever comes first.
- **To divide an array in place by one of its own elements, copy the divisor out first,** as when you scale a row by its pivot. Otherwise the call is refused as `UnsafeOverlap`, unless that element is the first or the last in memory.

### Weighted sums
Each term is added or subtracted, and has an input and perhaps a weight. Its value is the input times the weight, or the input alone. A weight is a view like any other, so it may be one number, a row or a whole array. This moves three particles by half of their speeds, with the simulator's helpers:

```rust
use simulator::{bytes_mut, plus, Layout};
use stet_strided::borrowed::weighted_sum;
use stet_strided::{stet, Problem};

fn main() -> Result<(), stet::Error<Problem>> {
    // Each pair is a place and a speed.
    let mut data = vec![1.0, 10.0, 2.0, 20.0, 3.0, 30.0];
    let [places, speeds] = [0, 1].map(|first| Layout::new::<f64>(first, &[3], &[2]));
    let number = Layout::new::<f64>(0, &[], &[]);

    // `plus(input, None)` is short for `TermRef { sign: Sign::Plus, input, weight: None }`.
    let terms = [plus(places.in_place(), None), plus(speeds.in_place(), number.of(&[0.5]))];
    weighted_sum(bytes_mut(&mut data), &places.view(), &terms)?;
    assert_eq!(data, [6.0, 10.0, 12.0, 20.0, 18.0, 30.0]);
    Ok(())
}
```
- **Integers** are exact, and only the final value has to fit the output's type. A product or a partial total may be of any size, or negative.
- **Floats** are worked out in `f64`, in the order of the terms. The total starts as the first, negated if it's subtracted. Each product is rounded before it's added or subtracted, and the total is rounded once to the output's type. No term is skipped, so zero times infinity is NaN. In `f64`, NaNs aside, that gives the same bits as `multiply` and then `add`, term by term.
- **Every term sees the values from before the call,** so the output may be in any of them, or in several.
- **Refusals** name a view as `Argument::TermInput(n)` or `Argument::TermWeight(n)`, counting terms from 0. More than 32 terms are refused as `TooManyTerms`. With none, every answer is zero.

## Threads
A call on more than about half a megabyte, or a megabyte for `reduce`, is shared among all the cores if it has a long axis, whichever that is. Its answers don't depend on how many there are. To use fewer, make the call inside `stet::Limits::new().loop_threads(n).run(…)`, or set `STET_CORES`.

Some large calls use fewer cores:
- A shift, or any call whose inputs lie among other rows of its output, writes on one core.
- A float sum or product takes each answer's terms in order, so one that has only a few answers uses one core.
- Transposing 8- or 16-bit elements into more than 64 rows uses about one core for every 200 rows.

**On one thread, a call that could be shared may take up to about twice as long as it would need to.** The library can't tell how many threads it has, so it cuts up the work in the same way for any number. That costs most where an input is transposed into four to 64 long rows, since each answer is then copied once more. If the output is dense, it usually adds about a tenth to the time, and at worst about a half. If the output's elements have gaps between them, it can double the time. For example, adding a transposed input in place to every third `f64`, in the shape [32, 5000], takes about 0.86 milliseconds, and would take 0.46 if it weren't cut up.

## Stack and heap
A call's scratch space is on the stack, however long its axes are. So call from a thread that has 384 KB of stack left, as Rust's do by default. With less, even a small call may be refused as `TooDeep` before it begins. Of the heap, 32 KB is enough for a call of up to 64 axes, on any number of threads. Both figures cover 32 weighted terms.

A lower `Limits::memory` may stop a call as `TooLarge`, but only before it has written anything, so it's safe to try again. Don't build with `--cancelable`, since a time limit could stop a call partway.

## What's proved
The proofs cover separate steps of a call: checking the views, cutting up the work, and most arithmetic on single integers. **That a whole call gives the right answers, or notices and names an overflow or a zero divisor, is only tested.**

A call first makes a *plan*, which is its loops and the order to run them in. It then works on one *tile* at a time, which is a block of elements small enough for the cache.

### Failing
- A call that fails with a `Problem` leaves its buffer as it was.
- A weighted sum of more than 32 terms is refused.
- Cutting out a tile, adding up its terms and writing its answers never allocate. That the loops around those don't either is only tested, since they may start threads.

### Checking the views
The views include each input and weight of a weighted sum.
- Nothing is written until every element of each view has been found to be inside its own buffer.
- Checking a view, making the plan and testing for overlap never panic.
- The plan pairs each element of the output with just the input elements that broadcasting gives it. For `reduce`, which elements go into each answer is only tested, even that they lie along the axes that you named.
- No two elements of an accepted output share a byte.
- In the plan's order, no input is overwritten before it's read. For `reduce`, this is proved of the range of bytes that holds each answer's terms. That the inner loops keep to that range is only tested.
- The test for a safe order always passes an input that's exactly the output.
- A small add, multiply or divide of up to two axes may take a short cut, with no plan. It too writes only if the views are inside their buffers, the output doesn't overlap itself, and no answer would overwrite another's input. Its tests never panic, and it never swaps a division's inputs.

### Cutting up the work
- Each position is in exactly one tile, at the right addresses, and no tile is larger than it's allowed to be.
- Where an overlap needs an order, the tiles are taken one at a time, once each, in that order.
- When threads share the writing, each has the right addresses, and none touches bytes that another may write. Sharing out the search for overflow, or the terms of a reduction, is only tested.
- That includes a call that's cut along an inner axis, or into *stripes*, which are the same stretch of several rows. That a stripe is handed each row's own bytes, and copies its answers to them, is only tested.

### Integers
- In each integer type, adding or multiplying two numbers gives the exact answer if it fits, and reports an overflow if it doesn't. So does converting a 64-bit integer to any integer type.
- The quicker ways to do that are right too: signed answers are written by unsigned arithmetic, and a 64-bit product isn't checked if both numbers fit an `i32`.
- In each integer type, the check before a division passes just when the divisor isn't zero and the quotient fits. Dividing then never panics, and gives the quotient rounded toward zero.
- The search for overflow and zero divisors is skipped only if the output is a float, or its type holds every answer that the inputs' type could give. Otherwise nothing is written until the search has passed. For a plan of just one tile, that wait is only tested.
- A sum of smaller integers is kept in 64 bits only if it's sure to fit. In a sum of 64-bit integers, or a weighted sum, adding a term to a 64-bit total is exact, or else reports that more bits are needed.
- The wider totals give the true answer if it fits the output's type, and report an overflow if it doesn't. That holds for any sum, any product, and any 32 weighted terms.

### Floats
- A weighted sum may begin with -0.0, use 1 for a missing weight, move a term's sign into its weight, and swap its terms if there are just two. Those rules of arithmetic are proved to change no bit, NaNs aside. The loops that use them are only tested.

## What's only tested
- **The inner loops are only tested.** They read and write the elements, read all of a tile's inputs before overwriting any, add each term to the right total, pass on every overflow, and do a sum again in more bits when that's needed.
- **The rest of the arithmetic is only tested.** That's every min and max, and all work on floats, including converting one to an integer and noticing that it doesn't fit.
- **Tests check how a failure is named:** which position comes first, and whether it's an overflow or a zero divisor.
- **Tests check what one step hands the next.** A plan has to be carried out on the buffers that it was made for, with the operation and the element types that you asked for and a division's inputs the right way round, and the threads have to be given just the plan's work.
- **Tests check that nothing is left out** where the order doesn't matter. Every tile has to be searched and written, and only once however the work is cut.
- **Tests check which overlaps are accepted,** since the proofs would allow more refusals. They expect a refusal just when the rule under Overlap gives one.

All of that is compared with a plain model on drawn views. The built crate is compared with a model in Rust, on one thread and on several. Every access to a buffer is also checked at run time, so a bug there would stop the call with a `CallError`, perhaps with the output partly written.

**Limits on memory and stack** are tested on the built crate, since no claim can cover the runtime's threads. Large calls are made under limits from a byte to a megabyte, alone and competing for the cores, and on threads with small stacks. They've been run on up to four cores, so the figure for more rests on what the runtime takes for each thread.

**Keeping the cores busy** is tested on four of them, for each kind of call and each place of the long axis. With more, a call that already keeps four busy may leave others idle.

**The time of a column-major sum** is compared with the range under Speed. `slow/times.sh` tries more shapes for this and for the cores.

**The time to name an overflow** is compared with the time to succeed, for each kind of call and each order of three axes in memory. The other times on this page were measured by hand.

To run the proofs, and then the tests, which include this page's examples in Rust, use these commands:

```sh
stet prove --thorough
stet test --thorough --scripts
```

## Speed
### A simulator's time steps
```sh
cargo run --release --manifest-path hosts/rust/Cargo.toml --bin load
```

That runs 30 time steps of a simulator that has five parts. These are the medians of seven runs, in milliseconds, on a shared Xeon with four cores. The large calls mostly wait for memory, so their times vary with what else the machine is doing.

| Part | One core | Four cores |
|-|-|-|
| A million particles | 780 | 340 |
| A grid of 128 by 128 by 128 | 540 | 190 |
| 200 patches of 16 by 16 by 16 | 160 | 190 |
| Three tables of integers | 330 | 140 |
| 20,000 small calls | 110 | 160 |
| All | 1,910 | 1,030 |

### Weighted sums against chains of calls
```sh
cargo run --release --manifest-path hosts/rust/Cargo.toml --bin steps
```

That times one weighted sum beside the chain of calls that it replaces. The heat step has seven terms on a grid of 128 by 128 by 128, and its chain has seven calls and a spare grid. Moving a million particles has two terms, and its chain has two calls and a spare array. These are medians too, in milliseconds for one step.

| Step | Chain, one core | Sum, one core | Chain, four cores | Sum, four cores |
|-|-|-|-|-|
| Heat, `f64` | 28.9 | 6.3 | 6.4 | 2.0 |
| Heat, `f32` | 14.1 | 5.8 | 2.7 | 1.5 |
| Particles in rows of seven, `f64` | 24.7 | 9.7 | 6.8 | 2.8 |
| Particles in rows of seven, `f32` | 16.5 | 9.1 | 4.2 | 2.3 |
| Particles in two arrays, `f64` | 11.0 | 5.6 | 2.8 | 1.2 |
| Heat, `i32` | 26.5 | 33.2 | 5.9 | 9.0 |

A sum is quickest when its inputs are floats of the output's type, and each weight is one number. Integers are totaled in 64 bits, once to look for overflow and once to write, so a sum of small ones can be slower than its chain. Where 64 bits aren't enough, a weighted term takes about six times as long as where they are.

### Single calls
```sh
cargo run --release --manifest-path hosts/rust/Cargo.toml --bin bench
```

That times the library beside plain, unchecked Rust loops on one thread, with 16 million elements. On four cores it takes 0.1 to 0.7 times as long as the loop. With 40,000 elements, which stay in the cache and on one core, floats take about as long as the loop or less. Integer adds and multiplies there take up to about twice as long, because they go over their inputs once for overflow before they write. Integers are divided one at a time, at about the plain loop's speed, or up to about twice its time on one core where the arrays don't fit the cache.

These calls have a few long rows of `f64` as their output. The times are in milliseconds.

| Call | One core | Four cores |
|-|-|-|
| Forces over masses, from records of eight into [3, 4000000] | 65 | 18 |
| Adding fields of records into [16, 1000000] | 43 | 12 |
| Transposing into [32, 1000000] | 43 | 14 |
| A dense [2, 8000000] over one row | 36 | 10 |

A small add or multiply has a fixed cost of about 0.15 microseconds, and other calls of 0.2 to 0.5. A weighted sum's is from 0.6 with two terms to 5 with 32.

### Column-major sums
**A column-major sum of floats is slow,** since it takes its terms in row-major order, whatever the layout. With up to five axes, summing a whole array takes from 1 to 30 times as long as if it were row-major, and 4 to 20 times is usual once it has outgrown the cache. The worst sizes are large ones whose sides are multiples of a high power of two, such as 384, 512 or 640, because successive terms then compete for the same places in the cache. Two dozen short axes can take 60 times as long. If the order of the terms doesn't matter to you, give the view's axes in reverse, which makes it row-major.

| Side of a grid of `f32` with three axes | 100 | 250 | 256 | 500 | 512 | 640 |
|-|-|-|-|-|-|-|
| Row-major, in milliseconds | 2 | 17 | 17 | 200 | 200 | 450 |
| Column-major | 2 | 93 | 150 | 1,000 | 3,300 | 6,400 |
