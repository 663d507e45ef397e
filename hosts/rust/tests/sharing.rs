//! Checks that a large call keeps the cores busy, and gives the same answers on any number of them.

mod common;

use common::strides_of;
use simulator::{bytes_mut, plus, Layout, Number, Outcome};
use std::ffi::c_long;
use std::sync::{Mutex, MutexGuard};
use std::time::{Duration, Instant};
use stet_strided::borrowed::{add, convert, divide, multiply, reduce, weighted_sum};
use stet_strided::{stet, Problem, Reduction};

extern "C" {
    /// The microseconds for which all of this process's threads have run.
    fn clock() -> c_long;
}

/// Each test needs the cores to itself.
fn take_the_cores() -> MutexGuard<'static, ()> {
    static CORES: Mutex<()> = Mutex::new(());
    CORES.lock().unwrap_or_else(|poisoned| poisoned.into_inner())
}

fn on_threads(count: usize, call: impl FnOnce() -> Outcome) -> Outcome {
    stet::Limits::new().loop_threads(count).run(call)
}

/// How many cores the call keeps busy on four threads. It's repeated for a while, since the system
/// only counts a thread's time every few milliseconds.
fn busy_cores(mut call: impl FnMut() -> Outcome) -> f64 {
    // SAFETY: `clock` has no requirements.
    let used = || unsafe { clock() } as f64 / 1e6;
    let (start, before) = (Instant::now(), used());
    while start.elapsed() < Duration::from_millis(60) {
        on_threads(4, &mut call).unwrap();
    }
    (used() - before) / start.elapsed().as_secs_f64()
}

/// Whether the call keeps nearly as many cores busy as adding one long row does. That allows for a
/// machine that has few, or has other work. Such work comes and goes, so this tries several times.
fn is_shared(mut call: impl FnMut() -> Outcome) -> bool {
    let free_cores = || {
        let (row, mut data) = (Layout::new::<f64>(0, &[1 << 22], &[1]), vec![1.0; 1 << 22]);
        busy_cores(|| add(bytes_mut(&mut data), &row.view(), &row.in_place(), &row.in_place()))
    };
    (0..8).any(|_| {
        let busy = busy_cores(&mut call);
        busy > 0.8 * 4.0 || busy > 0.8 * free_cores()
    })
}

const RECORDS: usize = 4_000_000;

/// The output, the forces and the masses, for records of eight numbers.
fn accelerating<T: Number>() -> [Layout; 3] {
    [
        Layout::new::<T>(0, &[3, RECORDS], &[RECORDS as i64, 1]),
        Layout::new::<T>(0, &[3, RECORDS], &[1, 8]),
        Layout::new::<T>(6, &[RECORDS], &[8]),
    ]
}

fn records() -> impl Iterator<Item = i32> {
    (0..RECORDS as i32).flat_map(|i| [2 * i, 4 * i + 2, -6, 0, 0, 0, 2, 0])
}

#[test]
fn forces_over_masses_fill_three_long_rows_on_all_the_cores() {
    let _cores = take_the_cores();
    let records: Vec<f64> = records().map(f64::from).collect();
    let [rows, forces, masses] = accelerating::<f64>();
    let call = |out: &mut [f64]| {
        divide(bytes_mut(out), &rows.view(), &forces.of(&records), &masses.of(&records))
    };

    let columns = || (0..RECORDS).map(|i| i as f64);
    let answers = columns().chain(columns().map(|i| 2.0 * i + 1.0)).chain(columns().map(|_| -3.0));
    let expected: Vec<f64> = answers.chain([0.5; 100]).collect();
    let mut out = vec![0.0; expected.len()];
    for threads in 1..=4 {
        out.fill(0.5);
        on_threads(threads, || call(&mut out)).unwrap();
        assert!(out == expected, "on {threads} threads");
    }
    assert!(is_shared(|| call(&mut out)));
}

#[test]
fn an_array_is_transposed_into_32_rows_on_all_the_cores() {
    let _cores = take_the_cores();
    let (rows, columns) = (32, 1_000_000);
    let numbers: Vec<f64> = (0..rows * columns).map(|k| k as f64).collect();
    let [dense, turned] =
        [[columns as i64, 1], [1, 32]].map(|by| Layout::new::<f64>(0, &[rows, columns], &by));
    let call = |out: &mut [f64]| convert(bytes_mut(out), &dense.view(), &turned.of(&numbers));

    let mut out = vec![0.0; rows * columns];
    for threads in 1..=4 {
        out.fill(0.5);
        on_threads(threads, || call(&mut out)).unwrap();
        let is_right = |(at, &x): (usize, &f64)| x == (32 * (at % columns) + at / columns) as f64;
        assert!(out.iter().enumerate().all(is_right), "on {threads} threads");
    }
    assert!(is_shared(|| call(&mut out)));
}

#[test]
fn the_first_failure_in_three_long_rows_is_named_on_any_threads() {
    let _cores = take_the_cores();
    let mut records: Vec<i32> = records().collect();
    (records[5 * 8 + 2], records[5 * 8 + 6]) = (i32::MIN, -1);
    let [rows, forces, masses] = accelerating::<i32>();
    let mut out = vec![7; 3 * RECORDS];
    for (last_mass, wanted) in
        [(2, Problem::Overflow(vec![2, 5])), (0, Problem::ZeroDivisor(vec![0, 3_999_999]))]
    {
        records[3_999_999 * 8 + 6] = last_mass;
        for threads in 1..=4 {
            let (left, right) = (forces.of(&records), masses.of(&records));
            let got =
                on_threads(threads, || divide(bytes_mut(&mut out), &rows.view(), &left, &right));
            assert!(matches!(got, Err(stet::Error::Failed(problem)) if problem == wanted));
            assert!(out.iter().all(|&item| item == 7));
        }
    }
}

fn length_of(shape: &[usize], strides: &[i64]) -> usize {
    1 + shape.iter().zip(strides).map(|(n, &stride)| (n - 1) * stride as usize).sum::<usize>()
}

/// Makes each kind of call into a row-major output, and returns those that leave cores idle.
fn idle_calls<T: Number + From<u8>>(shape: &[usize], strides: &[i64]) -> Vec<String> {
    let row_major: Vec<usize> = (0..shape.len()).collect();
    let output = Layout::new::<T>(0, shape, &strides_of(shape, &row_major, 1));
    let (input, one) = (Layout::new::<T>(0, shape, strides), Layout::new::<T>(0, &[], &[]));
    let pairs = Layout::new::<T>(0, &[shape, &[2]].concat(), &[strides, &[1]].concat());
    let ones = vec![T::from(1); length_of(shape, strides) + 1];
    let (view, given, number) = (output.view(), input.of(&ones), one.of(&ones));
    let terms = [plus(given.clone(), None), plus(given.clone(), number.clone())];
    let calls: [(&str, &dyn Fn(&mut [u8]) -> Outcome); 6] = [
        ("add", &|out| add(out, &view, &given, &given)),
        ("multiply in place", &|out| multiply(out, &view, &output.in_place(), &given)),
        ("divide", &|out| divide(out, &view, &given, &number)),
        ("convert", &|out| convert(out, &view, &given)),
        ("weighted sum", &|out| weighted_sum(out, &view, &terms)),
        ("reduce", &|out| reduce(out, &view, &pairs.of(&ones), Reduction::Sum, &[shape.len()])),
    ];

    let mut out = vec![T::from(1); shape.iter().product()];
    let idle = calls.iter().filter(|(_, call)| !is_shared(|| call(bytes_mut(&mut out))));
    idle.map(|(name, _)| format!("{name} of {:?} into {shape:?} by {strides:?}", T::ELEMENT))
        .collect()
}

/// Tries each set of short axes with a long one in every place.
fn check_beside_a_long_axis(short_axes: &[&[usize]]) {
    let _cores = take_the_cores();
    let mut idle = vec![];
    for short in short_axes {
        for long_axis in 0..=short.len() {
            let mut shape = short.to_vec();
            shape.insert(long_axis, 1_500_000 / short.iter().product::<usize>());

            // The input is column-major, or else is fields of records that lie along the long axis.
            let reversed: Vec<usize> = (0..shape.len()).rev().collect();
            let mut by_record = reversed.clone();
            by_record.sort_by_key(|&axis| axis != long_axis);
            idle.extend(idle_calls::<i32>(&shape, &strides_of(&shape, &reversed, 1)));
            idle.extend(idle_calls::<f64>(&shape, &strides_of(&shape, &by_record, 8)));
        }
    }
    assert!(idle.is_empty(), "{} calls leave cores idle: {idle:#?}", idle.len());
}

#[test]
fn any_large_call_is_shared_whichever_of_its_axes_is_the_long_one() {
    check_beside_a_long_axis(&[&[3], &[64]]);
}

#[test]
#[ignore = "slow/times.sh runs this"]
fn a_large_call_is_shared_whatever_short_axes_it_has() {
    check_beside_a_long_axis(&[&[2], &[16], &[2, 3], &[3, 2, 2]]);
}

#[test]
fn a_large_reduction_is_shared_however_many_answers_it_has() {
    let _cores = take_the_cores();
    let (ones, mut out) = (vec![1i64; 4_000_000], vec![0i64; 400_000]);
    let mut idle = vec![];
    for (answers, terms) in
        [(1, 4_000_000), (5, 800_000), (2000, 2000), (32_000, 15), (400_000, 10)]
    {
        for strides in [[terms as i64, 1], [1, answers as i64]] {
            let input = Layout::new::<i64>(0, &[answers, terms], &strides);
            let output = Layout::new::<i64>(0, &[answers], &[1]);
            let (view, given) = (output.view(), input.of(&ones));
            if !is_shared(|| reduce(bytes_mut(&mut out), &view, &given, Reduction::Sum, &[1])) {
                idle.push((answers, strides));
            }
        }
    }
    assert!(idle.is_empty(), "these leave cores idle: {idle:?}");
}
