//! Keeps drawing handovers from a map's own corners, which makes its fractions longer and longer.
//! To see the slowest handover and the size of the save, pass `--nocapture`.
mod common;

use common::random::Random;
use std::time::{Duration, Instant};
use stet_zones::{stet::Error::Failed, *};

const SIDE: i32 = 20_000;
const ZONES: usize = 40;

const TIME_LIMIT: Duration = Duration::from_secs(1);
const SAVE_LIMIT: usize = 3_000_000;

impl Random {
    fn line_across(&mut self) -> [Point; 2] {
        let [a, b] = [0, 1].map(|_| self.below(SIDE as usize + 1) as i32);
        let ends = self.pick(&[[(0, a), (SIDE, b)], [(a, 0), (b, SIDE)]]);
        ends.map(|(x, y)| Point { x, y })
    }
}

fn is_too_long(corner: &Corner) -> bool {
    [&corner.x, &corner.y].iter().any(|number| number.denominator.to_string().len() > 1_000)
}

/// Returns any refusal, and how long the call took. The machine may be busy, so a handover that
/// seems slow gets a few more tries.
fn timed_handover(
    map: &mut ZoneMap,
    zone: ZoneId,
    shape: &[Corner],
) -> (Option<HandoverRefusal>, Duration) {
    for _ in 0..3 {
        let start = Instant::now();
        let refusal = match map.hand_over(&Receiver::Existing(zone), shape, None) {
            Ok(_) => None,
            Err(Failed(refusal)) => Some(refusal),
            Err(error) => panic!("{error}"),
        };

        let time = start.elapsed();
        if time < TIME_LIMIT {
            return (refusal, time);
        }
        if refusal.is_none() {
            map.undo().unwrap();
        }
    }
    panic!("a handover takes longer than {TIME_LIMIT:?}");
}

/// Goes on until this many handovers have been accepted.
fn redraw(handovers: usize) {
    let mut random = Random(1);
    let outline = [(0, 0), (SIDE, 0), (SIDE, SIDE), (0, SIDE)].map(|(x, y)| Point { x, y });
    let mut map = ZoneMap::new(&outline, &[]).unwrap();
    let (mut accepted, mut slowest) = (0, Duration::ZERO);
    while accepted < handovers {
        let zones = map.zones().unwrap();
        let zone = random.pick(&zones);
        if zones.len() < ZONES {
            assert!(matches!(map.split(zone, &random.line_across()), Ok(_) | Err(Failed(_))));
            continue;
        }

        let neighbor = random.pick(&map.neighbors(zone).unwrap());
        let [ours, theirs] = [zone, neighbor].map(|each| map.outline(each).unwrap().outer);
        let shape = [random.pick(&ours), random.pick(&ours), random.pick(&theirs)];
        let (refusal, time) = timed_handover(&mut map, zone, &shape);
        slowest = slowest.max(time);

        let named = match &refusal {
            Some(HandoverRefusal::DenominatorTooLong(corner)) => Some(corner),
            _ => None,
        };
        assert_eq!(named, shape.iter().find(|corner| is_too_long(corner)));
        if refusal.is_some() {
            continue;
        }

        accepted += 1;
        if accepted % 100 == 0 {
            let size = map.save().unwrap().len();
            println!("{accepted} handovers: the slowest took {slowest:?}, and a save {size} bytes");
            assert!(size < SAVE_LIMIT);
        }
    }
}

#[test]
fn handovers_from_the_maps_own_corners_stay_quick_and_small() {
    redraw(600);
}

#[test]
#[ignore = "It takes about a minute, so slow/redrawing.sh runs it."]
fn a_thousand_handovers_do_too() {
    redraw(1_000);
}
