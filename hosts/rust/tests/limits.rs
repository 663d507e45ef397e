//! Stops calls by a limit on their memory or stack. Each has to write its whole output, or none of it.

use simulator::{bytes, bytes_mut, minus, plus, Layout, Outcome};
use stet_strided::borrowed::{add, convert, divide, multiply, reduce, weighted_sum};
use stet_strided::stet::{self, ErrorKind};
use stet_strided::{Buffer, Element, Input, Problem, Reduction, Sign, Term, View};

fn numbers(count: usize) -> Vec<f64> {
    (0..count).map(|i| (i % 1009 + 1) as f64).collect()
}

/// This is enough for a call on four threads. README.md says twice as much, to allow for 64.
const ENOUGH: u64 = 16 << 10;

/// Makes the call under many limits, on a buffer of `count` numbers. Some limits only just let a
/// call begin, and others would stop it partway if its scratch space were on the heap.
fn check_limits(count: usize, call: impl Fn(&mut [u8]) -> Outcome) {
    let before = numbers(count);
    let (mut whole, mut data) = (before.clone(), before.clone());
    call(bytes_mut(&mut whole)).unwrap();
    assert!(bytes_mut(&mut whole) != bytes_mut(&mut data));

    let rising = std::iter::successors(Some(1), |bytes| Some(bytes * 3 / 2 + 1));
    for limit in rising.take_while(|&bytes| bytes < 1 << 20).chain((8192..9600).step_by(100)) {
        for threads in [1, 4] {
            data.copy_from_slice(&before);
            let limits = stet::Limits::new().memory(limit).loop_threads(threads);
            match limits.run(|| call(bytes_mut(&mut data))) {
                Ok(()) => assert!(bytes_mut(&mut data) == bytes_mut(&mut whole)),
                Err(error) => {
                    assert!(data == before, "written in {limit} bytes on {threads}: {error}");
                    assert!(is_stopped(&error, ErrorKind::TooLarge) && limit < ENOUGH, "{error}");
                }
            }
        }
    }
}

fn is_stopped(error: &stet::Error<Problem>, kind: ErrorKind) -> bool {
    matches!(error, stet::Error::Call(stop) if stop.kind == kind)
}

const SIDE: usize = 1500;

fn square(strides: [usize; 2]) -> Layout {
    Layout::new::<f64>(0, &[SIDE, SIDE], &strides.map(|stride| stride as i64))
}

#[test]
fn adding_a_transposed_array_in_place_is_all_or_nothing() {
    let (dense, turned, other) = (square([SIDE, 1]), square([1, SIDE]), numbers(SIDE * SIDE));
    check_limits(SIDE * SIDE, |out| add(out, &dense.view(), &dense.in_place(), &turned.of(&other)));
}

#[test]
fn a_call_into_a_few_long_rows_is_all_or_nothing_however_it_is_cut() {
    // The rows are cut into stripes or one by one. Where an input is the output's other field, the
    // threads run loops inside loops.
    let (columns, other) = (300_000, numbers(8 * 300_000));
    for (rows, by, field) in [(6, [1, 8], 0), (3, [1, 8], 1), (2, [0, 1], 0), (2, [0, 1], 1)] {
        let at = |first| Layout::new::<f64>(first, &[rows, columns], &[2 * columns as i64, 2]);
        let (output, own, input) = (at(0), at(field), Layout::new::<f64>(0, &[rows, columns], &by));
        let call = |out: &mut [u8]| add(out, &output.view(), &own.in_place(), &input.of(&other));
        check_limits(2 * rows * columns, call);
        check_stacks(16 * rows * columns, call);
    }
}

#[test]
fn gathering_both_inputs_is_all_or_nothing() {
    let (dense, turned, other) = (square([SIDE, 1]), square([1, SIDE]), numbers(SIDE * SIDE));
    let input = turned.of(&other);
    check_limits(SIDE * SIDE, |out| multiply(out, &dense.view(), &input, &input));
}

#[test]
fn replacing_divisors_by_their_quotients_is_all_or_nothing() {
    let (row, one) = (Layout::new::<f64>(0, &[200_000], &[1]), Layout::new::<f64>(0, &[], &[]));
    let call = |out: &mut [u8]| divide(out, &row.view(), &one.of(&[60.0]), &row.in_place());
    check_limits(200_000, call);
    check_stacks(8 * 200_000, call);
}

#[test]
fn a_shift_whose_first_tile_is_its_smallest_is_all_or_nothing() {
    let [head, tail] = [0, 1].map(|at| Layout::new::<f64>(at, &[100 * 1024 + 1], &[1]));
    check_limits(100 * 1024 + 2, |out| add(out, &tail.view(), &head.in_place(), &tail.in_place()));
}

#[test]
fn a_conversion_that_is_gathered_and_scattered_is_all_or_nothing() {
    let count = 1_000_003;
    let (from, to) = (Layout::new::<f64>(0, &[count], &[2]), Layout::new::<i32>(2, &[count], &[4]));
    check_limits(2 * count, |out| convert(out, &to.view(), &from.in_place()));
}

/// Reduces rows that run backward, which takes the most scratch space.
fn reduce_down(out: &mut [u8], terms: &[f64], columns: usize, how: Reduction) -> Outcome {
    let shape = [terms.len() / columns, columns];
    let backward = Layout::new::<f64>(columns - 1, &shape, &[columns as i64, -1]);
    reduce(out, &Layout::new::<f32>(0, &[columns], &[2]).view(), &backward.of(terms), how, &[0])
}

#[test]
fn a_reduction_is_all_or_nothing() {
    // These have one tile of answers, a few whose terms are shared out, many such, and just many.
    let terms = numbers(2_000_000);
    for columns in [1000, 5000, 40_000, 500_000] {
        for how in [Reduction::Sum, Reduction::Max] {
            check_limits(columns, |out| reduce_down(out, &terms, columns, how));
        }
    }
}

#[test]
fn a_reduction_of_64_axes_that_looks_for_overflow_is_all_or_nothing() {
    let (mut shape, mut strides) = ([1; 64], [1; 64]);
    (shape[0], shape[63], strides[0]) = (100_000, 2, 2);
    let (terms, input) = (vec![3i64; 200_000], Layout::new::<i64>(0, &shape, &strides));
    shape[63] = 1;
    let output = Layout::new::<i32>(0, &shape, &strides);
    check_limits(100_000, |out| {
        reduce(out, &output.view(), &input.of(&terms), Reduction::Sum, &[63])
    });
}

#[test]
fn a_large_call_never_begins_without_the_memory_for_its_threads() {
    // This doesn't depend on timing, as the next test does. The call needs no other memory.
    let (row, mut data) = (Layout::new::<f64>(0, &[500_000], &[1]), numbers(500_000));
    let limits = stet::Limits::new().memory(64 * 64).loop_threads(1);
    let got =
        limits.run(|| add(bytes_mut(&mut data), &row.view(), &row.in_place(), &row.in_place()));
    assert!(is_stopped(&got.unwrap_err(), ErrorKind::TooLarge) && data == numbers(500_000));
}

#[test]
fn calls_that_compete_for_the_cores_are_all_or_nothing() {
    // A call that finds the cores busy begins alone, and may start its threads later.
    let row = Layout::new::<f64>(0, &[500_000], &[1]);
    let double = |out: &mut [u8]| add(out, &row.view(), &row.in_place(), &row.in_place());
    std::thread::scope(|scope| {
        for _ in 0..4 {
            scope.spawn(|| (0..10).for_each(|_| check_limits(500_000, double)));
        }
    });
}

/// Makes the call on threads that have more and more stack, in a buffer of `size` zeros.
fn check_stacks(size: usize, call: impl Fn(&mut [u8]) -> Outcome + Sync) {
    let mut whole = vec![0; size];
    let wanted = format!("{:?}", call(&mut whole));
    for kilobytes in (64..=512).step_by(16) {
        let mut out = vec![0; size];
        let outcome = std::thread::scope(|scope| {
            let thread = std::thread::Builder::new().stack_size(kilobytes << 10);
            thread.spawn_scoped(scope, || call(&mut out)).unwrap().join().unwrap()
        });
        match outcome {
            Err(error @ stet::Error::Call(_)) => {
                assert!(out.iter().all(|&byte| byte == 0));
                assert!(is_stopped(&error, ErrorKind::TooDeep) && kilobytes < 384, "{error}");
            }
            _ => assert!(out == whole && format!("{outcome:?}") == wanted),
        }
    }
}

#[test]
fn a_call_that_lacks_the_stack_for_its_scratch_space_never_begins() {
    let terms = numbers(2_000_000);
    reduce_down(&mut [0; 8 * 40_000], &terms, 40_000, Reduction::Max).unwrap();
    check_stacks(8 * 40_000, |out| reduce_down(out, &terms, 40_000, Reduction::Max));
}

/// A view of 64 axes, seven of which have several elements. It's column-major if `is_turned`.
fn tall(element: Element, size: i64, offset: usize, is_turned: bool) -> View {
    let mut shape = vec![1; 64];
    shape[57..].copy_from_slice(&[2, 2, 2, 2, 8, 16, 24]);
    let faster = |axis| if is_turned { &shape[..axis] } else { &shape[axis + 1..] };
    let strides =
        (0..64).map(|axis| size * faster(axis).iter().product::<usize>() as i64).collect();
    View { element, offset, shape, strides }
}

const TALL: usize = 16 * 8 * 16 * 24;

/// Thirty-two weighted terms that all but cancel, in which no two axes merge. The last has a weight
/// in the output's buffer, `offset` bytes along.
fn longest_sum(numbers: &[i32], offset: usize) -> Vec<Term> {
    let own = |is_turned| Input {
        buffer: Buffer::Separate(bytes(numbers).to_vec()),
        view: tall(Element::I32, 4, 0, is_turned),
    };
    let term = |sign| Term { sign, input: own(true), weight: Some(own(false)) };
    let mut terms: Vec<_> = (0..32).map(|i| term([Sign::Plus, Sign::Minus][i % 2])).collect();
    let view = tall(Element::U8, 8, offset, false);
    terms[31].weight = Some(Input { buffer: Buffer::SameAsOutput, view });
    terms
}

#[test]
fn a_sum_of_32_weighted_terms_and_64_axes_needs_no_more_memory_or_stack() {
    // At an offset of 8, the output has to be written in order.
    for offset in [0, 8] {
        let terms = longest_sum(&[3; TALL], offset);
        let output = tall(Element::I64, 8, 0, false);
        let call = |out: &mut [u8]| stet_strided::weighted_sum(out, &output, &terms);
        check_limits(TALL + 1, call);
        check_stacks(8 * (TALL + 1), call);
    }
}

#[test]
fn naming_an_overflow_in_32_weighted_terms_and_64_axes_needs_no_more_memory_or_stack() {
    let mut numbers = vec![3; TALL];
    numbers[TALL - 1] = i32::MAX;
    let (terms, output) = (longest_sum(&numbers, 0), tall(Element::I32, 8, 0, false));
    let limits = || stet::Limits::new().memory(ENOUGH);
    let call = |out: &mut [u8]| limits().run(|| stet_strided::weighted_sum(out, &output, &terms));
    let last: Vec<_> = output.shape.iter().map(|length| length - 1).collect();
    let got = call(&mut vec![0; 8 * TALL]);
    assert!(matches!(got, Err(stet::Error::Failed(Problem::Overflow(at))) if at == last));
    check_stacks(8 * TALL, call);
}

/// Expects the call to succeed with just the stack and the heap that README.md promises are enough.
fn within_the_limits(threads: usize, call: impl FnOnce() -> Outcome + Send) {
    let limited = || stet::Limits::new().memory(32 << 10).loop_threads(threads).run(call).unwrap();
    std::thread::scope(|scope| {
        std::thread::Builder::new().stack_size(384 << 10).spawn_scoped(scope, limited).unwrap();
    });
}

#[test]
fn a_heat_step_is_the_same_on_any_threads_and_within_the_limits() {
    let place = |at: usize| [at / (130 * 130), at / 130 % 130, at % 130];
    let cells = 0..130 * 130 * 130;
    let squares = |at| place(at).iter().map(|i| i * i).sum::<usize>() as f64;
    let grid: Vec<f64> = cells.clone().map(squares).collect();
    let is_inner = |at| place(at).iter().all(|i| (1..=128).contains(i));
    let expected: Vec<f64> = cells.map(|at| if is_inner(at) { 6.0 } else { -1.0 }).collect();

    let first = 130 * 130 + 130 + 1;
    let block = |at| Layout::new::<f64>(at, &[128; 3], &[130 * 130, 130, 1]);
    let neighbors = [130 * 130, 130, 1].map(|step| [block(first - step), block(first + step)]);
    let (middle, one) = (block(first), Layout::new::<f64>(0, &[], &[]));
    let mut terms: Vec<_> = neighbors.iter().flatten().map(|n| plus(n.of(&grid), None)).collect();
    terms.push(minus(middle.of(&grid), one.of(&[6.0])));
    for threads in [1, 64] {
        let mut next = vec![-1.0; grid.len()];
        within_the_limits(threads, || weighted_sum(bytes_mut(&mut next), &middle.view(), &terms));
        assert!(next == expected);
    }
}

#[test]
fn a_sum_of_32_weighted_terms_in_stripes_is_the_same_on_any_threads_and_within_the_limits() {
    let (rows, columns) = (5, 100_000);
    let records: Vec<i32> = (0..16 * columns).map(|at| (at % 16 + at / 16) as i32).collect();
    let fields = Layout::new::<i32>(0, &[rows, columns], &[1, 16]);
    let output = Layout::new::<i32>(0, &[rows, columns], &[columns as i64, 1]);
    let number = Layout::new::<i32>(0, &[], &[]);
    let mut terms = vec![plus(fields.of(&records), number.of(&[2])); 16];
    terms.extend(vec![minus(fields.of(&records), number.of(&[2])); 15]);
    terms.push(minus(output.in_place(), number.of(&[2])));

    let answer = |at| 2 * (at / columns + at % columns) as i32 - 14;
    let expected: Vec<i32> = (0..rows * columns).map(answer).collect();
    for threads in 1..=4 {
        let mut out = vec![7; rows * columns];
        within_the_limits(threads, || weighted_sum(bytes_mut(&mut out), &output.view(), &terms));
        assert!(out == expected, "on {threads} threads");
    }
}

#[test]
fn weighted_sums_that_compete_for_the_cores_are_all_or_nothing() {
    let (row, one) = (Layout::new::<f64>(0, &[100_000], &[1]), Layout::new::<f32>(0, &[], &[]));
    let terms = [plus(row.in_place(), row.in_place()), minus(row.in_place(), one.of(&[0.5f32]))];
    let call = |out: &mut [u8]| weighted_sum(out, &row.view(), &terms);
    std::thread::scope(|scope| {
        for _ in 0..4 {
            scope.spawn(|| (0..3).for_each(|_| check_limits(100_000, call)));
        }
    });
}
