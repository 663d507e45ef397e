//! Times the library beside plain, unchecked Rust loops, and checks that the two agree.
//! The argument is the side of the square matrices, which has to be even.

use simulator::{bytes_mut, Layout, Number, Outcome};
use std::hint::black_box;
use std::time::Instant;
use stet_strided::borrowed::{add, convert, divide, multiply, reduce};
use stet_strided::Reduction::{Max, Sum};

struct Race {
    count: usize,
}

impl Race {
    /// The least time for each element, in nanoseconds.
    fn time(&self, mut work: impl FnMut()) -> f64 {
        let calls = (1 << 20) / self.count + 1;
        let rounds = (0..5).map(|_| {
            let start = Instant::now();
            (0..calls).for_each(|_| work());
            start.elapsed().as_secs_f64() * 1e9 / (calls * self.count) as f64
        });
        rounds.fold(f64::INFINITY, f64::min)
    }

    fn run<T: Number + Default + PartialEq>(
        &self,
        name: &str,
        outputs: usize,
        library: impl Fn(&mut [u8]) -> Outcome,
        plain: impl Fn(&mut [T]),
    ) {
        let (mut ours, mut theirs) = (vec![T::default(); outputs], vec![T::default(); outputs]);
        let our_time = self.time(|| library(bytes_mut(&mut ours)).unwrap());
        let their_time = self.time(|| plain(black_box(&mut theirs)));
        assert!(ours == theirs, "{name}: the answers differ");
        println!("{name:<28}{our_time:>9.2}{their_time:>9.2}");
    }
}

fn fill<T>(out: &mut [T], items: impl Iterator<Item = T>) {
    out.iter_mut().zip(items).for_each(|(place, item)| *place = item);
}

fn main() {
    let n: usize = std::env::args().nth(1).map_or(4000, |side| side.parse().expect("a number"));
    let (count, stride) = (n * n, n as i64);
    let race = Race { count };
    println!("{:<28}{:>9}{:>9}", "ns per element", "library", "loop");

    let x: Vec<f64> = (0..count).map(|i| (i % 1009) as f64 / 7.0).collect();
    let y: Vec<f64> = x.iter().rev().copied().collect();
    let view = Layout::new::<f64>;
    let (matrix, turned) = (view(0, &[n, n], &[stride, 1]), view(0, &[n, n], &[1, stride]));
    let (row, column, one) = (view(0, &[n], &[1]), view(0, &[n, 1], &[1, 1]), view(0, &[], &[]));
    let (pairs, pair) = (view(0, &[count / 2, 2], &[2, 1]), view(0, &[2], &[1]));
    let reversed = view(count - 1, &[n, n], &[-stride, -1]);

    race.run(
        "f64 add",
        count,
        |out| add(out, &matrix.view(), &matrix.of(&x), &matrix.of(&y)),
        |out| fill(out, x.iter().zip(&y).map(|(a, b)| a + b)),
    );
    race.run(
        "f64 add in place",
        count,
        |out| add(out, &matrix.view(), &matrix.in_place(), &matrix.of(&y)),
        |out: &mut [f64]| out.iter_mut().zip(&y).for_each(|(a, b)| *a += b),
    );
    race.run(
        "f64 add reversed",
        count,
        |out| add(out, &matrix.view(), &matrix.of(&x), &reversed.of(&y)),
        |out| fill(out, x.iter().zip(y.iter().rev()).map(|(a, b)| a + b)),
    );
    race.run(
        "f64 add transposed",
        count,
        |out| add(out, &matrix.view(), &matrix.of(&x), &turned.of(&y)),
        |out| {
            (0..n)
                .for_each(|i| fill(&mut out[i * n..], (0..n).map(|j| x[i * n + j] + y[j * n + i])))
        },
    );
    race.run(
        "f64 multiply by a column",
        count,
        |out| multiply(out, &matrix.view(), &matrix.of(&x), &column.of(&y)),
        |out| {
            (0..n).for_each(|i| fill(&mut out[i * n..], x[i * n..][..n].iter().map(|a| a * y[i])))
        },
    );
    race.run(
        "f64 multiply by a pair",
        count,
        |out| multiply(out, &pairs.view(), &pairs.of(&x), &pair.of(&y)),
        |out| fill(out, x.iter().enumerate().map(|(i, a)| a * y[i % 2])),
    );
    let masses: Vec<f64> = y.iter().map(|b| b + 1.0).collect();
    race.run(
        "f64 divide",
        count,
        |out| divide(out, &matrix.view(), &matrix.of(&x), &matrix.of(&masses)),
        |out| fill(out, x.iter().zip(&masses).map(|(a, b)| a / b)),
    );
    race.run(
        "f64 to f32",
        count,
        |out| convert(out, &Layout::new::<f32>(0, &[n, n], &[stride, 1]).view(), &matrix.of(&x)),
        |out| fill(out, x.iter().map(|&a| a as f32)),
    );
    race.run(
        "f64 sum of rows",
        n,
        |out| reduce(out, &row.view(), &matrix.of(&x), Sum, &[1]),
        |out| fill(out, x.chunks(n).map(|row| row.iter().sum::<f64>())),
    );
    race.run(
        "f64 sum of columns",
        n,
        |out| reduce(out, &row.view(), &matrix.of(&x), Sum, &[0]),
        |out: &mut [f64]| {
            out.fill(0.0);
            x.chunks(n).for_each(|row| out.iter_mut().zip(row).for_each(|(a, b)| *a += b));
        },
    );
    race.run(
        "f64 max",
        1,
        |out| reduce(out, &one.view(), &matrix.of(&x), Max, &[0, 1]),
        |out| out[0] = x.iter().copied().fold(0.0, f64::max),
    );

    macro_rules! race_integers {
        ($($type:ty),*) => {$(
            let name = |what| format!("{} {what}", stringify!($type));
            let a: Vec<$type> = (0..count).map(|i| (i % 11) as $type).collect();
            let b: Vec<$type> = a.iter().rev().copied().collect();
            let (all, total) = (Layout::new::<$type>(0, &[count], &[1]), Layout::new::<i64>(0, &[], &[]));
            race.run(&name("add"), count,
                |out| add(out, &all.view(), &all.of(&a), &all.of(&b)),
                |out| fill(out, a.iter().zip(&b).map(|(a, b)| a.wrapping_add(*b))));
            race.run(&name("multiply"), count,
                |out| multiply(out, &all.view(), &all.of(&a), &all.of(&b)),
                |out| fill(out, a.iter().zip(&b).map(|(a, b)| a.wrapping_mul(*b))));
            let counts: Vec<$type> = b.iter().map(|n| n + 1).collect();
            race.run(&name("divide"), count,
                |out| divide(out, &all.view(), &all.of(&a), &all.of(&counts)),
                |out| fill(out, a.iter().zip(&counts).map(|(a, b)| a / b)));
            race.run(&name("sum"), 1,
                |out| reduce(out, &total.view(), &all.of(&a), Sum, &[0]),
                |out| out[0] = a.iter().map(|&n| i64::from(n)).sum::<i64>());
        )*};
    }
    race_integers!(u8, i16, i32, i64);
}
