//! Keeps drawing handovers from a map's own corners, which makes its fractions longer and longer.
//! To see the slowest handover and the size of the save, pass `--nocapture`.
use std::time::{Duration, Instant};
use stet_zones::{stet::Error::Failed, *};

const SIDE: i32 = 20_000;
const ZONES: usize = 40;
const HANDOVERS: usize = 1_000;

const TIME_LIMIT: Duration = Duration::from_secs(1);
const SAVE_LIMIT: usize = 3_000_000;

struct Random(u64);

impl Random {
    fn below(&mut self, limit: usize) -> usize {
        self.0 = self.0.wrapping_mul(6364136223846793005).wrapping_add(1442695040888963407);
        (self.0 >> 33) as usize % limit
    }

    fn pick<T: Clone>(&mut self, items: &[T]) -> T {
        items[self.below(items.len())].clone()
    }

    fn line_across(&mut self) -> [Point; 2] {
        let [a, b] = [0, 1].map(|_| self.below(SIDE as usize + 1) as i32);
        let ends = self.pick(&[[(0, a), (SIDE, b)], [(a, 0), (b, SIDE)]]);
        ends.map(|(x, y)| Point { x, y })
    }
}

/// Returns whether the shape was accepted, and how long that took. The machine may be busy, so a
/// handover that seems slow gets a few more tries.
fn timed_handover(map: &mut ZoneMap, zone: ZoneId, shape: &[Corner]) -> (bool, Duration) {
    for _ in 0..3 {
        let start = Instant::now();
        let is_accepted = match map.hand_over(&Receiver::Existing(zone), shape, None) {
            Ok(_) => true,
            Err(Failed(_)) => false,
            Err(error) => panic!("{error}"),
        };

        let time = start.elapsed();
        if time < TIME_LIMIT {
            return (is_accepted, time);
        }
        if is_accepted {
            map.undo().unwrap();
        }
    }
    panic!("a handover takes longer than {TIME_LIMIT:?}");
}

fn redraw(mut random: Random) {
    let outline = [(0, 0), (SIDE, 0), (SIDE, SIDE), (0, SIDE)].map(|(x, y)| Point { x, y });
    let mut map = ZoneMap::new(&outline, &[]).unwrap();
    let (mut accepted, mut slowest) = (0, Duration::ZERO);
    while accepted < HANDOVERS {
        let zones = map.zones().unwrap();
        let zone = random.pick(&zones);
        if zones.len() < ZONES {
            assert!(matches!(map.split(zone, &random.line_across()), Ok(_) | Err(Failed(_))));
            continue;
        }

        let neighbor = random.pick(&map.neighbors(zone).unwrap());
        let [ours, theirs] = [zone, neighbor].map(|each| map.outline(each).unwrap().outer);
        let shape = [random.pick(&ours), random.pick(&ours), random.pick(&theirs)];
        let (is_accepted, time) = timed_handover(&mut map, zone, &shape);
        slowest = slowest.max(time);
        accepted += usize::from(is_accepted);

        if is_accepted && accepted % 100 == 0 {
            let size = map.save().unwrap().len();
            println!("{accepted} handovers: the slowest took {slowest:?}, and a save {size} bytes");
            assert!(size < SAVE_LIMIT);
        }
    }
}

#[test]
fn a_thousand_handovers_from_the_maps_own_corners_stay_quick_and_small() {
    redraw(Random(1));
}
