//! Compares the time that a call takes to name an overflow with the time that it takes to succeed.

use simulator::Layout;
use std::time::{Duration, Instant};
use stet_strided::borrowed::add;
use stet_strided::{stet, Problem};

type Outcome = Result<(), stet::Error<Problem>>;

/// Naming an overflow may take this many times as long. The rest of the margin is for noise.
const MOST_TIMES: u32 = 15;

fn timed(call: impl FnOnce() -> Outcome) -> (Duration, Outcome) {
    let start = Instant::now();
    let outcome = stet::Limits::new().loop_threads(1).run(call);
    (start.elapsed(), outcome)
}

/// `call` is told whether to overflow, which it has to do at `position`. A busy machine may hold up
/// any one call, so the times are compared up to five times.
fn check_speed(case: &str, position: &[usize], mut call: impl FnMut(bool) -> Outcome) {
    let mut times = vec![];
    for _ in 0..5 {
        let (succeeding, outcome) = timed(|| call(false));
        outcome.unwrap();
        let (failing, outcome) = timed(|| call(true));
        let is_named =
            matches!(&outcome, Err(stet::Error::Failed(Problem::Overflow(at))) if at == position);
        assert!(is_named, "{case}: {outcome:?}");
        if failing < MOST_TIMES * succeeding {
            return;
        }
        times.push((succeeding, failing));
    }
    panic!("{case}: the times to succeed and to overflow were {times:?}");
}

#[test]
fn an_overflow_at_the_end_of_a_column_major_grid_is_named_promptly() {
    let grid = Layout::new::<u8>(0, &[256, 256, 256], &[1, 1 << 8, 1 << 16]);
    let mut data = vec![1u8; 1 << 24];
    check_speed("the grid", &[255, 255, 255], |overflows| {
        data[(1 << 24) - 1] = if overflows { 200 } else { 1 };
        add(&mut data, &grid.view(), &grid.in_place(), &grid.in_place())
    });
}
