//! Times calls on a machine that may be busy.
use std::time::Instant;

/// Returns the call's answer, and the seconds that it took.
pub fn timed<T>(call: impl FnOnce() -> T) -> (T, f64) {
    let start = Instant::now();
    (call(), start.elapsed().as_secs_f64())
}

/// Makes several tries, and returns the last one's answer and the least of each cost that they
/// measured. It stops early if every cost gets below `good_enough`.
pub fn best_of<T, const N: usize>(
    tries: usize,
    good_enough: Option<f64>,
    mut measure: impl FnMut() -> (T, [f64; N]),
) -> (T, [f64; N]) {
    let (mut answer, mut least) = measure();
    for _ in 1..tries {
        if good_enough.is_some_and(|limit| least.iter().all(|&cost| cost < limit)) {
            break;
        }
        let (latest, costs) = measure();
        answer = latest;
        least = std::array::from_fn(|at| least[at].min(costs[at]));
    }
    (answer, least)
}
