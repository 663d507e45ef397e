//! The load that the library is tuned for: time steps of a simulator that has five parts.
//! It prints a checksum of each part's arrays, and on standard error the time of each kind of call.
//! The argument is the number of steps.

use simulator::{bytes, bytes_mut, Layout, Number, Outcome};
use std::fmt::Debug;
use std::time::{Duration, Instant};
use stet_strided::borrowed::{add, convert, multiply, reduce};
use stet_strided::Reduction::{Max, Sum};

/// The time that each kind of call has taken, by its part and its name.
#[derive(Default)]
struct Times(Vec<(&'static str, &'static str, Duration)>);

impl Times {
    fn of(&mut self, part: &'static str, name: &'static str, work: impl FnOnce() -> Outcome) {
        let start = Instant::now();
        work().unwrap();
        let time = start.elapsed();
        match self.0.iter_mut().find(|entry| (entry.0, entry.1) == (part, name)) {
            Some(entry) => entry.2 += time,
            None => self.0.push((part, name, time)),
        }
    }

    fn print(&self) {
        let ms = |time: Duration| time.as_secs_f64() * 1e3;
        for calls in self.0.chunk_by(|a, b| a.0 == b.0) {
            let each = calls.iter().map(|(_, name, time)| format!("{name} {:.1}", ms(*time)));
            let total = ms(calls.iter().map(|entry| entry.2).sum());
            eprintln!("{:<10}{total:>8.1} ms: {}", calls[0].0, each.collect::<Vec<_>>().join(", "));
        }
        eprintln!("{:<10}{:>8.1} ms", "all", ms(self.0.iter().map(|entry| entry.2).sum()));
    }
}

fn checksum(arrays: &[&[u8]]) -> u64 {
    let words = arrays.iter().flat_map(|array| array.chunks_exact(4));
    words.fold(0, |sum, word| {
        let word = u32::from_le_bytes(word.try_into().unwrap());
        (sum ^ u64::from(word)).wrapping_mul(0x9e37_79b9_7f4a_7c15).rotate_left(29)
    })
}

/// Numbers from 0 up to 1, in no simple order.
fn scattered(count: usize, seed: usize) -> Vec<f64> {
    (0..count).map(|i| ((i + seed) * 7919 % 10_007) as f64 / 10_007.0).collect()
}

const PARTICLES: usize = 1_000_000;

/// Each row is a place, a speed and a mass.
struct Particles {
    rows: Vec<f64>,
    by_axis: [f64; 3],
    by_particle: Vec<f64>,
}

impl Particles {
    fn new() -> Self {
        let mut rows = scattered(7 * PARTICLES, 0);
        rows.chunks_mut(7).for_each(|row| row[6] = 0.95 + row[6] / 10.0);
        Particles { rows, by_axis: [0.0; 3], by_particle: vec![0.0; PARTICLES] }
    }

    fn step(&mut self, times: &mut Times) {
        let columns = |first, count| Layout::new::<f64>(first, &[PARTICLES, count], &[7, 1]);
        let (places, speeds, masses) = (columns(0, 3), columns(3, 3), columns(6, 1));
        let [three, million] = [3, PARTICLES].map(|count| Layout::new::<f64>(0, &[count], &[1]));
        let rows = bytes_mut(&mut self.rows);
        times.of("particles", "mass", || {
            multiply(rows, &speeds.view(), &speeds.in_place(), &masses.in_place())
        });
        times.of("particles", "gravity", || {
            add(rows, &speeds.view(), &speeds.in_place(), &three.of(&[0.0, 0.0, -0.098]))
        });
        times.of("particles", "move", || {
            add(rows, &places.view(), &places.in_place(), &speeds.in_place())
        });

        let speeds = speeds.of(&self.rows);
        times.of("particles", "sum down", || {
            reduce(bytes_mut(&mut self.by_axis), &three.view(), &speeds, Sum, &[0])
        });
        times.of("particles", "sum across", || {
            reduce(bytes_mut(&mut self.by_particle), &million.view(), &speeds, Sum, &[1])
        });
    }

    fn checksum(&self) -> u64 {
        checksum(&[bytes(&self.rows), bytes(&self.by_axis), bytes(&self.by_particle)])
    }
}

/// The views of a cube of cells that has a border of one cell.
struct Cube {
    side: usize,
    interior: Layout,
    neighbors: Vec<Layout>,
    /// Each face of the border, and the face of the interior that's opposite it.
    faces: Vec<(Layout, Layout)>,
    transposed: Layout,
    one: Layout,
}

impl Cube {
    fn new(side: usize) -> Self {
        let steps = [(side + 2) * (side + 2), side + 2, 1];
        let first: usize = steps.iter().sum();
        let cells =
            |at, shape: [usize; 3]| Layout::new::<f64>(at, &shape, &steps.map(|n| n as i64));
        let (mut neighbors, mut faces) = (vec![], vec![]);
        for (axis, step) in steps.into_iter().enumerate() {
            neighbors.extend([first - step, first + step].map(|at| cells(at, [side; 3])));
            let shape = std::array::from_fn(|i| if i == axis { 1 } else { side });
            let face = |layer| cells(first - step + layer * step, shape);
            faces.extend([(face(0), face(side)), (face(side + 1), face(1))]);
        }

        let transposed = Layout::new::<f32>(0, &[side; 3], &[1, side as i64, (side * side) as i64]);
        let (interior, one) = (cells(first, [side; 3]), Layout::new::<f64>(0, &[], &[]));
        Cube { side, interior, neighbors, faces, transposed, one }
    }
}

struct Grid {
    cells: Vec<f64>,
    next: Vec<f64>,
    max: [f64; 1],
    picture: Vec<f32>,
}

impl Grid {
    fn new(cube: &Cube, seed: usize) -> Self {
        let count = (cube.side + 2).pow(3);
        let (cells, picture) = (scattered(count, seed), vec![0.0; cube.side.pow(3)]);
        Grid { cells, next: vec![0.0; count], max: [0.0], picture }
    }

    fn step(&mut self, cube: &Cube, part: &'static str, times: &mut Times) {
        let Cube { interior, neighbors, one, .. } = cube;
        times.of(part, "faces", || {
            cube.faces.iter().try_for_each(|(border, opposite)| {
                convert(bytes_mut(&mut self.cells), &border.view(), &opposite.in_place())
            })
        });

        let (cells, next) = (&self.cells, bytes_mut(&mut self.next));
        times.of(part, "neighbors", || {
            add(next, &interior.view(), &neighbors[0].of(cells), &neighbors[1].of(cells))?;
            neighbors[2..].iter().try_for_each(|neighbor| {
                add(next, &interior.view(), &interior.in_place(), &neighbor.of(cells))
            })
        });
        times.of(part, "scale", || {
            multiply(next, &interior.view(), &interior.in_place(), &one.of(&[1.0 / 6.0]))
        });

        let next = interior.of(&self.next);
        times.of(part, "max", || {
            reduce(bytes_mut(&mut self.max), &one.view(), &next, Max, &[0, 1, 2])
        });
        times.of(part, "transpose", || {
            convert(bytes_mut(&mut self.picture), &cube.transposed.view(), &next)
        });
        std::mem::swap(&mut self.cells, &mut self.next);
    }

    fn checksum(&self) -> u64 {
        checksum(&[bytes(&self.cells), bytes(&self.next), bytes(&self.max), bytes(&self.picture)])
    }
}

const SIDE: usize = 1000;

struct Tables<T> {
    first: Vec<T>,
    second: Vec<T>,
    row: Vec<T>,
    sums: [Vec<i64>; 2],
    narrowed: Vec<i32>,
}

impl<T: Number + TryFrom<usize, Error: Debug>> Tables<T> {
    /// The first table's numbers are below `limit`.
    fn new(limit: usize) -> Self {
        let numbers =
            |count, limit| (0..count).map(move |i| T::try_from(i * 7919 % limit).unwrap());
        Tables {
            first: numbers(SIDE * SIDE, limit).collect(),
            second: numbers(SIDE * SIDE, 1).collect(),
            row: numbers(SIDE, 7).collect(),
            sums: [vec![0; SIDE], vec![0; SIDE]],
            narrowed: vec![0; SIDE * SIDE],
        }
    }

    fn step(&mut self, part: &'static str, times: &mut Times) {
        let (shape, down) = ([SIDE, SIDE], SIDE as i64);
        let (table, row) =
            (Layout::new::<T>(0, &shape, &[down, 1]), Layout::new::<T>(0, &[SIDE], &[1]));
        let reversed = Layout::new::<T>(SIDE * SIDE - 1, &shape, &[-down, -1]);
        let second = bytes_mut(&mut self.second);
        times.of(part, "multiply", || {
            multiply(second, &table.view(), &table.of(&self.first), &row.of(&self.row))
        });
        times.of(part, "add", || {
            add(second, &table.view(), &table.in_place(), &reversed.of(&self.first))
        });

        let (second, sums) = (table.of(&self.second), Layout::new::<i64>(0, &[SIDE], &[1]));
        for (name, axis) in [("rows", 1), ("columns", 0)] {
            times.of(part, name, || {
                reduce(bytes_mut(&mut self.sums[axis]), &sums.view(), &second, Sum, &[axis])
            });
        }
        let narrowed = Layout::new::<i32>(0, &shape, &[down, 1]);
        times.of(part, "convert", || {
            convert(bytes_mut(&mut self.narrowed), &narrowed.view(), &second)
        });
    }

    fn checksum(&self) -> u64 {
        let [columns, rows] = &self.sums;
        checksum(&[bytes(&self.second), bytes(rows), bytes(columns), bytes(&self.narrowed)])
    }
}

/// Vectors and small matrices: an output's view, and the view of the input that goes with it.
struct SmallViews {
    pairs: Vec<(Layout, Layout)>,
    given: Vec<f64>,
    out: Vec<f64>,
}

impl SmallViews {
    fn new() -> Self {
        let view = Layout::new::<f64>;
        let pairs = vec![
            (view(0, &[3], &[1]), view(5, &[3], &[1])),
            (view(3, &[4], &[1]), view(9, &[], &[])),
            (view(7, &[3, 3], &[3, 1]), view(0, &[3, 3], &[1, 3])),
            (view(16, &[4, 4], &[8, 1]), view(2, &[4], &[1])),
            (view(64, &[8, 8], &[8, 1]), view(0, &[8, 8], &[8, 1])),
        ];
        SmallViews { pairs, given: scattered(128, 1), out: vec![0.0; 128] }
    }

    fn step(&mut self, times: &mut Times) {
        let (given, out) = (&self.given, bytes_mut(&mut self.out));
        times.of("small", "20,000 calls", || {
            self.pairs.iter().cycle().take(10_000).try_for_each(|(output, other)| {
                add(out, &output.view(), &output.of(given), &other.of(given))?;
                multiply(out, &output.view(), &output.in_place(), &other.of(given))
            })
        });
    }
}

fn main() {
    let steps = std::env::args().nth(1).map_or(30, |steps| steps.parse().expect("a number"));
    let (large, small) = (Cube::new(128), Cube::new(16));
    let (mut particles, mut grid) = (Particles::new(), Grid::new(&large, 0));
    let mut patches: Vec<Grid> = (0..200).map(|seed| Grid::new(&small, seed)).collect();
    let mut tables =
        (Tables::<u8>::new(31), Tables::<i32>::new(100_003), Tables::<i64>::new(1_000_003));
    let mut views = SmallViews::new();

    let mut times = Times::default();
    for _ in 0..steps {
        particles.step(&mut times);
        grid.step(&large, "grid", &mut times);
        patches.iter_mut().for_each(|patch| patch.step(&small, "patches", &mut times));
        tables.0.step("u8", &mut times);
        tables.1.step("i32", &mut times);
        tables.2.step("i64", &mut times);
        views.step(&mut times);
    }

    times.print();
    println!("particles {:016x}", particles.checksum());
    println!("grid {:016x}", grid.checksum());
    println!("patches {:016x}", patches.iter().fold(0, |sum, patch| sum ^ patch.checksum()));
    println!("tables {:016x}", tables.0.checksum() ^ tables.1.checksum() ^ tables.2.checksum());
    println!("small {:016x}", checksum(&[bytes(&views.out)]));
}
