//! Compares the built library, with its vector code and full-sized tiles, with Rust's arithmetic.

use simulator::{bytes, bytes_mut, Layout, Number, Outcome};
use std::fmt::Debug;
use stet_strided::borrowed::{add, convert, divide, multiply, reduce, InputRef, ViewRef};
use stet_strided::stet::{self, ErrorKind};
use stet_strided::{Argument, Buffer, Element, Input, Problem, Reduction, View};

/// More than two tiles, and not a whole number of vectors.
const COUNT: usize = 2_503;

fn outcome(result: Outcome) -> Result<(), Problem> {
    result.map_err(|error| match error {
        stet::Error::Failed(problem) => problem,
        stet::Error::Call(error) => panic!("the call was stopped: {error}"),
    })
}

/// Numbers of both signs, on each side of every power of two.
fn edges() -> Vec<i128> {
    let near = |bits: u32| [-1, 0, 1].map(|step| (1i128 << bits) + step);
    (0..=64).flat_map(near).flat_map(|n| [n, -n]).collect()
}

type Call = fn(&mut [u8], &ViewRef, &InputRef, &InputRef) -> Outcome;

/// Tries each pair of edges in a row whose other answers are all zero. Its other left inputs are
/// zero, and its other right inputs are `filler`.
fn check_edges<T>(call: Call, filler: T, exact: fn(T, T) -> Option<T>)
where
    T: Number + TryFrom<i128> + Default + PartialEq + Debug,
{
    let edges: Vec<T> = edges().into_iter().filter_map(|n| n.try_into().ok()).collect();
    let (row, zero) = (Layout::new::<T>(0, &[67], &[1]), T::default());
    for (i, &a) in edges.iter().enumerate() {
        for (j, &b) in edges.iter().enumerate() {
            // The pair takes its turn in each lane.
            let at = (i + j) % 67;
            let among =
                |rest, n| std::array::from_fn::<T, 67, _>(|k| if k == at { n } else { rest });
            let (left, right, mut out) = (among(zero, a), among(filler, b), [a; 67]);
            let got = call(bytes_mut(&mut out), &row.view(), &row.of(&left), &row.of(&right));
            let expected = match exact(a, b) {
                Some(answer) => (Ok(()), among(zero, answer)),
                None if b == zero => (Err(Problem::ZeroDivisor(vec![at])), [a; 67]),
                None => (Err(Problem::Overflow(vec![at])), [a; 67]),
            };
            assert_eq!((outcome(got), out), expected);
        }
    }
}

#[test]
fn integers_are_exact_or_overflow() {
    macro_rules! check {
        ($($type:ty),*) => {$(
            check_edges(add, 0, <$type>::checked_add);
            check_edges(multiply, 0, <$type>::checked_mul);
        )*};
    }
    check!(i8, i16, i32, i64, u8, u16, u32, u64);
}

#[test]
fn an_integer_quotient_is_exact_or_its_reason_is_named() {
    macro_rules! check {
        ($($type:ty),*) => {$(check_edges(divide, 1, <$type>::checked_div);)*};
    }
    check!(i8, i16, i32, i64, u8, u16, u32, u64);
}

#[test]
fn a_float_quotient_agrees_with_rust_even_over_one_number() {
    macro_rules! check {
        ($($type:ty),*) => {$(
            let (tiniest, small) = (<$type>::from_bits(1), <$type>::MIN_POSITIVE);
            let ends = [0.0, tiniest, small, <$type>::MAX, <$type>::INFINITY, <$type>::NAN];
            let sizes = ends.into_iter().chain((1..60).map(|n| n as $type));
            let numbers: Vec<$type> = sizes.flat_map(|x| [x, -x]).collect();
            let (row, one) =
                (Layout::new::<$type>(0, &[numbers.len()], &[1]), Layout::new::<$type>(0, &[], &[]));
            for &y in &numbers {
                let mut out = numbers.clone();
                divide(bytes_mut(&mut out), &row.view(), &row.in_place(), &one.of(&[y])).unwrap();
                let expected: Vec<_> = numbers.iter().map(|x| x / y).collect();
                assert_eq!(format!("{out:?}"), format!("{expected:?}"));
            }
        )*};
    }
    check!(f32, f64);
}

/// Converts a row of each value, long enough to use the vector code and what's left after it.
fn check_conversion<T: Number, U>(values: &[T], exact: impl Fn(T) -> Option<U>)
where
    U: Number + Default + Debug,
{
    let (from, to) = (Layout::new::<T>(0, &[67], &[1]), Layout::new::<U>(0, &[67], &[1]));
    for &value in values {
        let mut out = [U::default(); 67];
        let got = convert(bytes_mut(&mut out), &to.view(), &from.of(&[value; 67]));
        let expected = match exact(value) {
            Some(answer) => (Ok(()), [answer; 67]),
            None => (Err(Problem::Overflow(vec![0])), [U::default(); 67]),
        };
        // As text, a NaN equals a NaN, and the two zeros differ.
        assert_eq!(format!("{:?}", (outcome(got), out)), format!("{expected:?}"));
    }
}

#[test]
fn every_conversion_agrees_with_rust() {
    macro_rules! check_from {
        ($values:expr, $whole:expr) => {
            check_conversion(&$values, |x| Some(x as f32));
            check_conversion(&$values, |x| Some(x as f64));
            check_from!($values, $whole, i8, i16, i32, i64, u8, u16, u32, u64);
        };
        ($values:expr, $whole:expr, $($to:ty),*) => {
            $(check_conversion(&$values, |x| <$to>::try_from($whole(x)?).ok());)*
        };
    }
    macro_rules! check_integers {
        ($($from:ty),*) => {$(
            let values: Vec<$from> = edges().into_iter().filter_map(|n| n.try_into().ok()).collect();
            check_from!(values, |n| Some(i128::from(n)));
        )*};
    }
    check_integers!(i8, i16, i32, i64, u8, u16, u32, u64);

    let near = edges().into_iter().flat_map(|n| [n as f64, n as f64 + 0.5]);
    let doubles: Vec<f64> = near.chain([-0.0, 1e300, f64::NEG_INFINITY, f64::NAN]).collect();
    let singles: Vec<f32> = doubles.iter().map(|&x| x as f32).collect();
    check_from!(doubles, |x: f64| x.is_finite().then_some(x as i128));
    check_from!(singles, |x: f32| x.is_finite().then_some(x as i128));
}

#[test]
fn a_shifted_output_sees_the_old_values() {
    let old: Vec<f32> = (0..COUNT + 1500).map(|i| (i as f32).sqrt()).collect();
    for shift in [1, 7, 1024, 1500] {
        let (head, tail) =
            (Layout::new::<f32>(0, &[COUNT], &[1]), Layout::new::<f32>(shift, &[COUNT], &[1]));
        for (output, offset) in [(&head, 0), (&tail, shift)] {
            let (mut data, mut expected) = (old.clone(), old.clone());
            for i in 0..COUNT {
                expected[offset + i] = old[i] * old[shift + i];
            }
            multiply(bytes_mut(&mut data), &output.view(), &head.in_place(), &tail.in_place())
                .unwrap();
            assert_eq!(data, expected);
        }
    }
}

#[test]
fn a_matrix_is_added_to_its_transpose_but_not_in_place() {
    let mut matrix: Vec<f64> = (0..75 * 75).map(|i| f64::from(i) / 7.0).collect();
    let (plain, turned) =
        (Layout::new::<f64>(0, &[75, 75], &[75, 1]), Layout::new::<f64>(0, &[75, 75], &[1, 75]));
    let expected: Vec<f64> =
        (0..75 * 75).map(|i| matrix[i] + matrix[i % 75 * 75 + i / 75]).collect();

    let refused = add(bytes_mut(&mut matrix), &plain.view(), &plain.in_place(), &turned.in_place());
    assert_eq!(outcome(refused), Err(Problem::UnsafeOverlap));

    let mut out = vec![0.0; 75 * 75];
    add(bytes_mut(&mut out), &plain.view(), &plain.of(&matrix), &turned.of(&matrix)).unwrap();
    assert_eq!(out, expected);
}

/// Reduces each row of a matrix that's laid out by rows, and then by columns.
fn check_rows<T: Number, U>(rows: &[Vec<T>], how: Reduction, exact: impl Fn(&[T]) -> U)
where
    U: Number + Default + Debug,
{
    let (height, width) = (rows.len(), rows[0].len());
    let expected: Vec<U> = rows.iter().map(|row| exact(row)).collect();
    let by_columns = (0..width).flat_map(|i| rows.iter().map(move |row| row[i])).collect();
    let column = Layout::new::<U>(0, &[height], &[1]);
    for (data, strides) in [(rows.concat(), [width as i64, 1]), (by_columns, [1, height as i64])] {
        let matrix = Layout::new::<T>(0, &[height, width], &strides);
        let mut out = vec![U::default(); height];
        reduce(bytes_mut(&mut out), &column.view(), &matrix.of(&data), how, &[1]).unwrap();
        assert_eq!(format!("{out:?}"), format!("{expected:?}"));
    }
}

fn scrambled_rows<T>(number: impl Fn(i64) -> T) -> Vec<Vec<T>> {
    let scrambled = |i: usize| (i as i64).pow(2).wrapping_mul(0x1e37_79b9_7f4a_7c15) >> 12;
    (0..67).map(|row| (0..COUNT).map(|i| number(scrambled(row * COUNT + i))).collect()).collect()
}

#[test]
fn integer_reductions_agree_with_rust() {
    macro_rules! check {
        ($($type:ty => $total:ty),*) => {$(
            let rows = scrambled_rows(|n| (n & if <$type>::MIN == 0 { i64::MAX >> 12 } else { -1 }) as $type);
            check_rows(&rows, Reduction::Sum, |row| row.iter().map(|&n| n as $total).sum::<$total>());
            check_rows(&rows, Reduction::Min, |row| *row.iter().min().unwrap());
            check_rows(&rows, Reduction::Max, |row| *row.iter().max().unwrap());
        )*};
    }
    check!(i8 => i32, i16 => i32, i32 => i64, i64 => i64, u8 => u32, u16 => u32, u32 => u64, u64 => u64);
}

#[test]
fn float_reductions_round_as_a_plain_loop_does_in_any_layout() {
    macro_rules! check {
        ($($type:ty),*) => {$(
            let mut rows = scrambled_rows(|n| 1.0 + n as $type / 3e16);
            let widened = |row: &[$type]| row.iter().map(|&x| f64::from(x)).collect::<Vec<_>>().into_iter();
            check_rows(&rows, Reduction::Sum, |row| widened(row).sum::<f64>() as $type);
            check_rows(&rows, Reduction::Product, |row| widened(row).product::<f64>() as $type);

            // A NaN wins wherever it is, and of two zeros, the negative one is the lesser.
            for i in 0..20 {
                rows[i][i * 131] = <$type>::NAN;
                rows[20 + i] = (0..COUNT).map(|k| if k == i * 131 { -0.0 } else { 0.0 }).collect();
                rows[40 + i] = rows[20 + i].iter().map(|x| -x).collect();
            }
            let nan_in = |row: &[$type]| row.iter().copied().find(|x| x.is_nan());
            check_rows(&rows, Reduction::Min, |row| nan_in(row).or(row.iter().copied().min_by(<$type>::total_cmp)).unwrap());
            check_rows(&rows, Reduction::Max, |row| nan_in(row).or(row.iter().copied().max_by(<$type>::total_cmp)).unwrap());
        )*};
    }
    check!(f32, f64);
}

#[test]
fn a_view_that_leaves_its_buffer_is_refused() {
    let row = Layout::new::<i32>(0, &[3], &[1]);
    let got = add(bytes_mut(&mut [0; 3]), &row.view(), &row.in_place(), &row.of(&[1, 2]));
    assert_eq!(outcome(got), Err(Problem::OutOfBounds(Argument::Right)));
}

#[test]
fn an_offset_is_out_of_bounds_up_to_2_to_the_56_and_invalid_beyond() {
    let (number, mut out) = (|offset| Layout::new::<u8>(offset, &[], &[]), [7]);
    let mut convert_from = |at| convert(&mut out, &number(0).view(), &number(at).of(&[1u8]));
    assert_eq!(outcome(convert_from(1 << 56)), Err(Problem::OutOfBounds(Argument::Input)));
    let got = convert_from((1 << 56) + 1);
    assert!(matches!(got, Err(stet::Error::Call(stop)) if stop.kind == ErrorKind::InvalidArgument));
    assert_eq!(out, [7]);
}

#[test]
fn the_divide_at_the_root_takes_inputs_that_own_their_buffers() {
    let pair = View { element: Element::I16, offset: 0, shape: vec![2], strides: vec![2] };
    let input = |buffer| Input { buffer, view: pair.clone() };
    let mut data = [1000i16, -1000];
    let zero_divisor = Err(Problem::ZeroDivisor(vec![1]));
    for (divisors, wanted) in [([256i16, -256], Ok(())), ([256, 0], zero_divisor)] {
        let right = input(Buffer::Separate(bytes(&divisors).to_vec()));
        let left = input(Buffer::SameAsOutput);
        let got = stet_strided::divide(bytes_mut(&mut data), &pair, &left, &right);
        assert_eq!((outcome(got), data), (wanted, [3, 3]));
    }
}

#[test]
fn threads_can_share_an_input() {
    check_sharing(COUNT);
}

#[test]
fn threads_can_make_calls_that_use_several_cores() {
    check_sharing(1_000_003);
}

fn check_sharing(count: usize) {
    let shared: Vec<i32> = (0..count as i32).collect();
    let (row, reversed) =
        (Layout::new::<i32>(0, &[count], &[1]), Layout::new::<i32>(count - 1, &[count], &[-1]));
    std::thread::scope(|scope| {
        for start in 0..4 {
            let (shared, row, reversed) = (&shared, &row, &reversed);
            scope.spawn(move || {
                let mut totals = vec![start; count];
                for _ in 0..200 {
                    add(bytes_mut(&mut totals), &row.view(), &row.in_place(), &reversed.of(shared))
                        .unwrap();
                }
                assert!(totals
                    .iter()
                    .rev()
                    .zip(shared)
                    .all(|(total, n)| *total == start + 200 * n));
            });
        }
    });
}
