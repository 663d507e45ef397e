//! Times a simulator's steps as one weighted sum, and as the chain of calls that it replaces, and
//! checks that the two agree. The argument is the number of steps.

use simulator::{bytes, bytes_mut, minus, plus, Layout, Number, Outcome};
use std::time::Instant;
use stet_strided::borrowed::{add, multiply, weighted_sum, BufferRef, InputRef};

fn numbers<T: From<i16>>(count: usize) -> Vec<T> {
    (0..count).map(|i| T::from((i * 7919 % 10_007) as i16)).collect()
}

/// Prints the median time of each, in milliseconds. Both begin with the numbers `start`.
fn race<T: Number>(
    name: &str,
    start: &[T],
    mut chain: impl FnMut(&mut [u8]) -> Outcome,
    mut sum: impl FnMut(&mut [u8]) -> Outcome,
) {
    let steps = std::env::args().nth(1).map_or(51, |steps| steps.parse().expect("a number"));
    let run = |step: &mut dyn FnMut(&mut [u8]) -> Outcome| {
        let mut data = start.to_vec();
        let timed = |_| {
            let began = Instant::now();
            step(bytes_mut(&mut data)).unwrap();
            began.elapsed()
        };
        let mut times: Vec<_> = (0..steps).map(timed).collect();
        times.sort();
        (times[steps / 2].as_secs_f64() * 1e3, data)
    };
    let ((chain_time, theirs), (sum_time, ours)) = (run(&mut chain), run(&mut sum));
    assert!(bytes(&ours) == bytes(&theirs), "{name}: the answers differ");
    println!("{name:<32}{chain_time:>9.2}{sum_time:>9.2}");
}

/// Each cell of a second grid becomes the sum of its six neighbors, less six times itself.
fn heat<T: Number + From<i16>>(name: &str) {
    let (grid, mut spare) = (numbers::<T>(130 * 130 * 130), numbers::<T>(128 * 128 * 128));
    let first = 130 * 130 + 130 + 1;
    let block = |at| Layout::new::<T>(at, &[128; 3], &[130 * 130, 130, 1]);
    let pairs = [130 * 130, 130, 1].map(|step| [block(first - step), block(first + step)]);
    let neighbors: Vec<_> = pairs.iter().flatten().map(|layout| layout.of(&grid)).collect();
    let (middle, one) = (block(first), Layout::new::<T>(0, &[], &[]));
    let dense = Layout::new::<T>(0, &[128; 3], &[128 * 128, 128, 1]);
    let (six, negative_six) = ([T::from(6)], [T::from(-6)]);

    let chain = |next: &mut [u8]| {
        add(next, &middle.view(), &neighbors[0], &neighbors[1])?;
        for neighbor in &neighbors[2..] {
            add(next, &middle.view(), &middle.in_place(), neighbor)?;
        }
        multiply(bytes_mut(&mut spare), &dense.view(), &middle.of(&grid), &one.of(&negative_six))?;
        add(next, &middle.view(), &middle.in_place(), &dense.of(&spare))
    };
    let mut terms: Vec<_> = neighbors.iter().map(|input| plus(input.clone(), None)).collect();
    terms.push(minus(middle.of(&grid), one.of(&six)));
    race(name, &grid, chain, |next| weighted_sum(next, &middle.view(), &terms));
}

const PARTICLES: usize = 1_000_000;

/// Each particle is a row of `width` numbers, which begins with its place and then its speed.
fn particles<T: Number + From<i16>>(name: &str, axes: usize, width: usize, dt: T) {
    let field = |at, width: usize| Layout::new::<T>(at, &[PARTICLES, axes], &[width as i64, 1]);
    let (places, speeds, dense) = (field(0, width), field(axes, width), field(0, axes));
    move_by(name, &numbers(PARTICLES * width), [places, speeds, dense], dt);
}

/// All the places come first, and then all the speeds.
fn arrays<T: Number + From<i16>>(name: &str, dt: T) {
    let array = |at| Layout::new::<T>(at, &[PARTICLES, 3], &[3, 1]);
    move_by(name, &numbers(PARTICLES * 6), [array(0), array(3 * PARTICLES), array(0)], dt);
}

fn move_by<T: Number>(name: &str, start: &[T], [places, speeds, dense]: [Layout; 3], dt: T) {
    let (one, dt, mut spare) = (Layout::new::<T>(0, &[], &[]), [dt], vec![dt; 3 * PARTICLES]);
    let chain = |data: &mut [u8]| {
        let speeds = InputRef { buffer: BufferRef::Separate(data), view: speeds.view() };
        multiply(bytes_mut(&mut spare), &dense.view(), &speeds, &one.of(&dt))?;
        add(data, &places.view(), &places.in_place(), &dense.of(&spare))
    };
    let terms = [plus(places.in_place(), None), plus(speeds.in_place(), one.of(&dt))];
    race(name, start, chain, |data| weighted_sum(data, &places.view(), &terms));
}

fn main() {
    println!("{:<32}{:>9}{:>9}", "ms per step", "chain", "sum");
    heat::<f64>("f64 heat");
    heat::<f32>("f32 heat");
    heat::<i32>("i32 heat");
    particles("f64 particles in rows of 7", 3, 7, 0.01f64);
    particles("f32 particles in rows of 7", 3, 7, 0.25f32);
    particles("i64 particles in rows of 7", 3, 7, 3i64);
    particles("f64 particles in rows of 4", 2, 4, 0.01f64);
    particles("f64 particles in pairs", 1, 2, 0.01f64);
    arrays("f64 particles in two arrays", 0.01f64);
    arrays("f32 particles in two arrays", 0.25f32);
}
