//! Sizes that only the built library can get through in good time.

use simulator::{bytes_mut, Layout, Number};
use std::fmt::Debug;
use stet_strided::borrowed::{add, convert, divide, reduce};
use stet_strided::{stet, Problem, Reduction};

#[test]
fn a_call_on_four_threads_needs_only_32_kb_of_heap_however_large_its_arrays() {
    let n = 2000;
    let matrix = Layout::new::<i64>(0, &[n, n], &[n as i64, 1]);
    let turned = Layout::new::<i64>(0, &[n, n], &[1, n as i64]);
    let first_row = Layout::new::<i64>(0, &[n], &[1]);
    let (ones, mut data) = (vec![1i64; n * n], vec![2i64; n * n]);
    stet::Limits::new().memory(32 << 10).loop_threads(4).run(|| {
        let buffer = bytes_mut(&mut data);
        add(buffer, &matrix.view(), &matrix.in_place(), &turned.of(&ones)).unwrap();
        reduce(buffer, &first_row.view(), &matrix.in_place(), Reduction::Sum, &[0]).unwrap();
    });
    assert!(data[..n].iter().all(|&sum| sum == 6000) && data[n..].iter().all(|&item| item == 3));
}

#[test]
fn the_first_of_several_overflows_is_named_and_nothing_is_written() {
    // The later position comes first in memory, many tiles away.
    let turned = Layout::new::<i32>(0, &[1500, 1100], &[1, 1500]);
    let mut data = vec![1; 1500 * 1100];
    (data[700 + 1090 * 1500], data[701 + 3 * 1500]) = (i32::MAX, i32::MIN);
    let before = data.clone();
    let got = add(bytes_mut(&mut data), &turned.view(), &turned.in_place(), &turned.in_place());
    assert!(matches!(got, Err(stet::Error::Failed(Problem::Overflow(at))) if at == [700, 1090]));
    assert!(data == before);
}

#[test]
fn a_million_49s_over_49_are_exactly_one_on_any_threads() {
    let (row, one) = (Layout::new::<f64>(0, &[1_000_000], &[1]), Layout::new::<f64>(0, &[], &[]));
    for threads in [1, 64] {
        let mut data = vec![49.0; 1_000_000];
        stet::Limits::new().loop_threads(threads).run(|| {
            divide(bytes_mut(&mut data), &row.view(), &row.in_place(), &one.of(&[49.0])).unwrap()
        });
        assert!(data.iter().all(|&quotient| quotient == 1.0));
    }
}

#[test]
fn the_first_position_without_a_quotient_is_named_with_its_own_reason() {
    // The later position comes first in memory, many tiles away.
    let (turned, one) =
        (Layout::new::<i32>(0, &[1500, 1100], &[1, 1500]), Layout::new::<i32>(0, &[], &[]));
    let (zero, overflow) =
        (Problem::ZeroDivisor(vec![700, 1090]), Problem::Overflow(vec![700, 1090]));
    for (first, later, wanted) in [(0, 0, &zero), (0, -1, &zero), (-1, 0, &overflow)] {
        let mut data = vec![2; 1500 * 1100];
        (data[700 + 1090 * 1500], data[701 + 3 * 1500]) = (first, later);
        let (before, least) = (data.clone(), one.of(&[i32::MIN]));
        let got = divide(bytes_mut(&mut data), &turned.view(), &least, &turned.in_place());
        assert!(matches!(got, Err(stet::Error::Failed(problem)) if problem == *wanted));
        assert!(data == before);
    }
}

#[test]
fn a_sum_of_billions_of_terms_is_exact() {
    // This is the first count at which the total passes what an i64 holds.
    let count = (1 << 31) + 1;
    let (terms, one) = (Layout::new::<u32>(0, &[count], &[0]), Layout::new::<u64>(0, &[], &[]));
    let mut total = [0u64];
    reduce(bytes_mut(&mut total), &one.view(), &terms.of(&[u32::MAX]), Reduction::Sum, &[0])
        .unwrap();
    assert_eq!(total[0], count as u64 * u64::from(u32::MAX));
}

#[test]
fn addresses_go_past_four_gigabytes() {
    // Only the pages that are touched take any memory.
    let mut data = vec![0u8; (1 << 32) + 2];
    data[1 << 32] = 5;
    let (evens, odds) = (
        Layout::new::<u8>(0, &[3], &[1 << 31]),
        Layout::new::<u8>((1 << 32) + 1, &[3], &[-1 << 31]),
    );
    add(&mut data, &odds.view(), &evens.in_place(), &evens.in_place()).unwrap();
    assert_eq!((data[1], data[(1 << 32) + 1]), (10, 0));
}

/// Copies a matrix between every pair of a few layouts, each of which has its own inner loop.
fn check_copies<T: Number + From<u8> + PartialEq + Debug>() {
    let (rows, columns) = (45, 131);
    let layouts = [(0, 131, 1), (130, 140, -1), (0, 1, 45), (44 * 400, -400, 3), (0, 1, 0)];
    let source: Vec<T> = (0..18_000).map(|i| T::from((i % 251) as u8)).collect();
    let layout =
        |(start, down, across)| Layout::new::<T>(start as usize, &[rows, columns], &[down, across]);
    let at = |(start, down, across): (i64, i64, i64), i: usize| {
        (start + (i / columns) as i64 * down + (i % columns) as i64 * across) as usize
    };
    for from in layouts {
        for &to in &layouts[..4] {
            let (mut out, mut expected) = (vec![T::from(255); 18_000], vec![T::from(255); 18_000]);
            (0..rows * columns).for_each(|i| expected[at(to, i)] = source[at(from, i)]);
            convert(bytes_mut(&mut out), &layout(to).view(), &layout(from).of(&source)).unwrap();
            assert!(out == expected, "from {from:?} to {to:?}");
        }
    }
}

#[test]
fn elements_of_every_size_move_between_layouts() {
    check_copies::<u8>();
    check_copies::<i16>();
    check_copies::<f32>();
    check_copies::<u64>();
}

#[test]
fn bytes_are_transposed_into_64_or_65_padded_rows_that_run_backward() {
    // The first is the most rows that are cut into stripes.
    for rows in [64, 65] {
        let (columns, pitch) = (20_000, 20_001);
        let source: Vec<u8> = (0..rows * columns).map(|k| (k % 251) as u8).collect();
        let input = Layout::new::<u8>(0, &[rows, columns], &[1, rows as i64]);
        let output = Layout::new::<u8>((rows - 1) * pitch, &[rows, columns], &[-(pitch as i64), 1]);
        let row = |r| (0..columns).map(move |c| ((r + rows * c) % 251) as u8).chain([255]);
        let expected: Vec<u8> = (0..rows).rev().flat_map(row).collect();
        for threads in 1..=4 {
            let mut out = vec![255; rows * pitch];
            let limits = stet::Limits::new().loop_threads(threads);
            limits.run(|| convert(&mut out, &output.view(), &input.of(&source))).unwrap();
            assert!(out == expected, "{rows} rows on {threads} threads");
        }
    }
}

#[test]
fn threads_read_inputs_that_lie_on_both_sides_of_the_output() {
    let count = 1_000_003;
    let third = |n| Layout::new::<i64>(n * count, &[count], &[1]);
    let mut data: Vec<i64> = (0..3 * count as i64).collect();
    let mut expected = data.clone();
    (0..count).for_each(|i| expected[count + i] = data[i] + data[2 * count + i]);

    // The runtime may not use its threads until it has timed a loop.
    for _ in 0..3 {
        data[count..2 * count].fill(0);
        add(bytes_mut(&mut data), &third(1).view(), &third(0).in_place(), &third(2).in_place())
            .unwrap();
        assert!(data == expected);
    }
}

#[test]
fn looking_for_overflow_keeps_nothing_for_each_part() {
    // These bytes make 2,048 parts. Meanwhile the room that's held for threads takes 8,480 bytes.
    let mut data = vec![1u8; 1 << 28];
    let all = Layout::new::<u8>(0, &[data.len()], &[1]);
    stet::Limits::new().memory(8480 + 1024).loop_threads(1).run(|| {
        add(&mut data, &all.view(), &all.in_place(), &all.in_place()).unwrap();
    });
    assert!(data.iter().all(|&sum| sum == 2));
}

#[test]
fn an_overflow_is_found_in_any_of_the_parts_that_share_a_verdict() {
    // These bytes make 768 parts of 128 KB, and so three share each verdict.
    let mut data = vec![1u8; 768 << 17];
    let all = Layout::new::<u8>(0, &[data.len()], &[1]);
    for place in [0, 1 << 17, 2 << 17, data.len() - 1] {
        data[place] = 128;
        let got = add(&mut data, &all.view(), &all.in_place(), &all.in_place());
        assert!(matches!(got, Err(stet::Error::Failed(Problem::Overflow(at))) if at == [place]));
        data[place] = 1;
    }
    assert!(data.iter().all(|&item| item == 1));
}
