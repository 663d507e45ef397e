//! Compares the time that a call takes to name an overflow with the time that it takes to succeed,
//! and the time to sum a column-major array with what README.md says of it.

mod common;

use common::strides_of;
use simulator::{bytes_mut, minus, plus, Layout, Number, Outcome};
use std::ops::RangeInclusive;
use std::time::{Duration, Instant};
use stet_strided::borrowed::{add, convert, divide, multiply, reduce, weighted_sum};
use stet_strided::borrowed::{BufferRef, InputRef};
use stet_strided::{stet, Problem, Reduction};

/// Naming an overflow may take this many times as long. The rest of the margin is for noise.
const MOST_TIMES: u32 = 15;

/// Where bytes are interleaved in pairs, a search of one from each pair can't use vector code.
const MOST_TIMES_FOR_PAIRS: u32 = 60;

fn timed(call: impl FnOnce() -> Outcome) -> (Duration, Outcome) {
    let start = Instant::now();
    let outcome = stet::Limits::new().loop_threads(1).run(call);
    (start.elapsed(), outcome)
}

/// `call` is told whether to overflow, which it has to do at `position`. A busy machine may hold up
/// any one call, so the times are compared up to five times.
fn check_speed(
    case: &str,
    most_times: u32,
    position: &[usize],
    mut call: impl FnMut(bool) -> Outcome,
) {
    let mut times = vec![];
    for _ in 0..5 {
        let (succeeding, outcome) = timed(|| call(false));
        outcome.unwrap();
        let (failing, outcome) = timed(|| call(true));
        let is_named =
            matches!(&outcome, Err(stet::Error::Failed(Problem::Overflow(at))) if at == position);
        assert!(is_named, "{case}: {outcome:?}");
        if failing < most_times * succeeding {
            return;
        }
        times.push((succeeding, failing));
    }
    panic!("{case}: the times to succeed and to overflow were {times:?}");
}

#[test]
fn an_overflow_at_the_end_of_a_column_major_grid_is_named_promptly() {
    let grid = Layout::new::<u8>(0, &[256, 256, 256], &[1, 1 << 8, 1 << 16]);
    let mut data = vec![1u8; 1 << 24];
    check_speed("the grid", MOST_TIMES, &[255, 255, 255], |overflows| {
        data[(1 << 24) - 1] = if overflows { 200 } else { 1 };
        add(&mut data, &grid.view(), &grid.in_place(), &grid.in_place())
    });
}

fn dense<T: Number>(shape: &[usize], order: [usize; 3]) -> Layout {
    Layout::new::<T>(0, shape, &strides_of(shape, &order, 1))
}

/// Tries each kind of call on bytes that are all zero, but for one that may be too large.
fn check_every_call(shape: [usize; 3], order: [usize; 3], position: [usize; 3]) {
    let case = |call: &str| format!("{call} of {shape:?} in the order {order:?}, at {position:?}");
    let most_times = if shape[order[2]] == 2 { MOST_TIMES_FOR_PAIRS } else { MOST_TIMES };
    let strides = strides_of(&shape, &order, 1);
    let place: usize = (0..3).map(|axis| position[axis] * strides[axis] as usize).sum();
    let count = shape.iter().product();
    let (mut data, mut out) = (vec![1u8; count], vec![1u8; count]);
    data.fill(0); // Pages that were never written would all be one page of zeros, in the cache.

    let (grid, signed) = (dense::<u8>(&shape, order), dense::<i8>(&shape, order));
    let number = |overflows| if overflows { 200 } else { 0 };
    check_speed(&case("add"), most_times, &position, |overflows| {
        data[place] = number(overflows);
        add(&mut out, &grid.view(), &grid.of(&data), &grid.of(&data))
    });
    check_speed(&case("multiply"), most_times, &position, |overflows| {
        data[place] = number(overflows);
        multiply(&mut out, &grid.view(), &grid.of(&data), &grid.of(&data))
    });
    let minus_one = Layout::new::<i8>(0, &[], &[]);
    check_speed(&case("divide"), most_times, &position, |overflows| {
        data[place] = if overflows { i8::MIN as u8 } else { 0 };
        let left = InputRef { buffer: BufferRef::Separate(&data), view: signed.view() };
        divide(&mut out, &signed.view(), &left, &minus_one.of(&[-1i8]))
    });
    check_speed(&case("convert"), most_times, &position, |overflows| {
        data[place] = number(overflows);
        convert(&mut out, &signed.view(), &grid.of(&data))
    });
    check_speed(&case("weighted sum"), most_times, &position, |overflows| {
        data[place] = number(overflows);
        let terms = [plus(grid.of(&data), grid.of(&data)), minus(grid.of(&data), None)];
        weighted_sum(&mut out, &grid.view(), &terms)
    });

    for axis in 0..3 {
        let (mut kept, mut at) = (shape, position);
        (kept[axis], at[axis]) = (1, 0);
        let output = dense::<i8>(&kept, order);
        for how in [Reduction::Sum, Reduction::Max] {
            check_speed(&case(&format!("{how:?} along {axis}")), most_times, &at, |overflows| {
                data[place] = number(overflows);
                reduce(&mut out, &output.view(), &grid.of(&data), how, &[axis])
            });
        }
    }
}

#[test]
fn an_overflow_in_any_call_is_named_promptly_however_its_axes_lie_in_memory() {
    for shape in [[256, 256, 256], [8192, 2, 1024]] {
        for order in [[0, 1, 2], [0, 2, 1], [1, 0, 2], [1, 2, 0], [2, 0, 1], [2, 1, 0]] {
            check_every_call(shape, order, shape.map(|length| length - 1));
            check_every_call(shape, order, shape.map(|length| length * 2 / 3));
        }
    }
}

/// The range that README.md gives for a column-major sum, in times as long as a row-major one.
fn promised_times() -> RangeInclusive<f64> {
    let readme = include_str!("../../../README.md");
    let (_, section) = readme.split_once("**A column-major sum").expect("README.md gives a range");
    let (range, _) = section.split_once(" times as long").unwrap();
    let (least, most) = range.rsplit_once("from ").unwrap().1.split_once(" to ").unwrap();
    least.parse().unwrap()..=most.parse().unwrap()
}

/// Sums a grid of `f32` ones in both orders. A busy machine may hold up either, so this tries again.
fn check_column_major_sum(side: usize, axes: usize) {
    let (shape, all): (Vec<usize>, Vec<usize>) = (0..axes).map(|axis| (side, axis)).unzip();
    let by_columns: Vec<i64> = (0..axes as u32).map(|axis| side.pow(axis) as i64).collect();
    let by_rows: Vec<i64> = by_columns.iter().rev().copied().collect();
    let (ones, one) = (vec![1f32; side.pow(axes as u32)], Layout::new::<f32>(0, &[], &[]));
    let seconds = |strides: &[i64]| {
        let (grid, mut total) = (Layout::new::<f32>(0, &shape, strides), [0f32]);
        let out = bytes_mut(&mut total);
        let (time, outcome) =
            timed(|| reduce(out, &one.view(), &grid.of(&ones), Reduction::Sum, &all));
        assert!(outcome.is_ok() && total[0] == ones.len() as f32);
        time.as_secs_f64()
    };

    let mut seen = vec![];
    let is_within = (0..3).any(|_| {
        let times = seconds(&by_columns) / seconds(&by_rows);
        seen.push(times);
        promised_times().contains(&times)
    });
    assert!(is_within, "{shape:?} took {seen:?} times as long");
}

#[test]
fn a_column_major_grid_with_sides_of_512_is_summed_in_the_time_that_is_promised() {
    check_column_major_sum(512, 3);
}

#[test]
#[ignore = "slow/times.sh runs this"]
fn column_major_grids_of_many_sizes_and_axes_are_summed_in_the_time_that_is_promised() {
    for (side, axes) in [(4000, 2), (4096, 2), (250, 3), (256, 3), (384, 3), (64, 4), (32, 5)] {
        check_column_major_sum(side, axes);
    }
}
