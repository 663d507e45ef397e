//! Moves a few particles, with all of the arithmetic done by the library.

use simulator::{bytes_mut, minus, plus, Layout};
use stet_strided::borrowed::{add, weighted_sum};

fn main() -> Result<(), Box<dyn std::error::Error>> {
    // Each row is a particle: x, y, and then its speed along each.
    let mut particles = vec![
        0.0, 100.0, 3.0, 0.0, //
        10.0, 80.0, -1.0, 5.0, //
        20.0, 60.0, 0.5, 10.0,
    ];
    let places = Layout::new::<f64>(0, &[3, 2], &[4, 1]);
    let speeds = Layout::new::<f64>(2, &[3, 2], &[4, 1]);
    let pair = Layout::new::<f64>(0, &[2], &[1]);
    let scalar = Layout::new::<f64>(0, &[], &[]);

    // The drag, the gravity and the time step are stretched to cover every particle.
    let (drag, gravity, dt) = (scalar.of(&[0.5]), pair.of(&[0.0, 8.0]), scalar.of(&[1.0]));
    let new_speeds = [plus(speeds.in_place(), drag), minus(gravity, dt.clone())];
    let new_places = [plus(places.in_place(), None), plus(speeds.in_place(), dt)];
    for _ in 0..4 {
        let buffer = bytes_mut(&mut particles);
        weighted_sum(buffer, &speeds.view(), &new_speeds)?;
        weighted_sum(buffer, &places.view(), &new_places)?;
    }
    for particle in particles.chunks(4) {
        println!("at {:?}, moving {:?}", &particle[..2], &particle[2..]);
    }

    // Neither of these calls writes anything.
    let mut hits: Vec<u8> = vec![7, 250, 255];
    let row = Layout::new::<u8>(0, &[3], &[1]);
    let reversed = Layout::new::<u8>(2, &[3], &[-1]);
    for other in [row.of(&[10u8; 3]), reversed.in_place()] {
        if let Err(problem) = add(&mut hits, &row.view(), &row.in_place(), &other) {
            println!("still {hits:?}: {problem}");
        }
    }
    Ok(())
}
