//! Keeps drawing handovers from a map's own corners, which makes its fractions longer and longer.
//! To see the slowest handover and the size of the save, pass `--nocapture`.
mod common;

use common::random::Random;
use common::timing::{best_of, timed};
use stet_zones::{stet::Error::Failed, *};

const SIDE: i32 = 20_000;
const ZONES: usize = 40;

const SECONDS_LIMIT: f64 = 1.0;
const SAVE_LIMIT: usize = 3_000_000;

impl Random {
    fn line_across(&mut self) -> [Point; 2] {
        let [a, b] = [0, 1].map(|_| self.below(SIDE as usize + 1) as i32);
        let ends = self.pick(&[[(0, a), (SIDE, b)], [(a, 0), (b, SIDE)]]);
        ends.map(|(x, y)| Point { x, y })
    }
}

fn is_too_long(corner: &Corner) -> bool {
    [&corner.x, &corner.y].iter().any(|number| number.denominator.to_string().len() > 1_000)
}

/// Returns any refusal, and the seconds that the call took, which have to be within the limit.
fn timed_handover(
    map: &mut ZoneMap,
    zone: ZoneId,
    shape: &[Corner],
) -> (Option<HandoverRefusal>, f64) {
    let (refusal, [time]) = best_of(3, Some(SECONDS_LIMIT), || {
        let (answer, time) = timed(|| map.hand_over(&Receiver::Existing(zone), shape, None));
        let refusal = match answer {
            Ok(_) => None,
            Err(Failed(refusal)) => Some(refusal),
            Err(error) => panic!("{error}"),
        };

        // The next try has to start from the same map.
        if time >= SECONDS_LIMIT && refusal.is_none() {
            map.undo().unwrap();
        }
        (refusal, [time])
    });
    assert!(time < SECONDS_LIMIT, "a handover takes {time:.2} s");
    (refusal, time)
}

/// Goes on until this many handovers have been accepted.
fn redraw(handovers: usize) {
    let mut random = Random(1);
    let outline = [(0, 0), (SIDE, 0), (SIDE, SIDE), (0, SIDE)].map(|(x, y)| Point { x, y });
    let mut map = ZoneMap::new(&outline, &[]).unwrap();
    let (mut accepted, mut slowest) = (0, 0.0_f64);
    while accepted < handovers {
        let zones = map.zones().unwrap();
        let zone = random.pick(&zones);
        if zones.len() < ZONES {
            assert!(matches!(map.split(zone, &random.line_across()), Ok(_) | Err(Failed(_))));
            continue;
        }

        let neighbor = random.pick(&map.neighbors(zone).unwrap());
        let [ours, theirs] = [zone, neighbor].map(|each| map.outline(each).unwrap().outer);
        let shape = [random.pick(&ours), random.pick(&ours), random.pick(&theirs)];
        let (refusal, time) = timed_handover(&mut map, zone, &shape);
        slowest = slowest.max(time);

        let named = match &refusal {
            Some(HandoverRefusal::DenominatorTooLong(corner)) => Some(corner),
            _ => None,
        };
        assert_eq!(named, shape.iter().find(|corner| is_too_long(corner)));
        if refusal.is_some() {
            continue;
        }

        accepted += 1;
        if accepted % 100 == 0 {
            let size = map.save().unwrap().len();
            println!("{accepted} handovers: the slowest took {slowest:.2} s, and a save {size} B");
            assert!(size < SAVE_LIMIT);
        }
    }
}

#[test]
fn handovers_from_the_maps_own_corners_stay_quick_and_small() {
    redraw(600);
}

#[test]
#[ignore = "It takes about a minute, so slow/redrawing.sh runs it."]
fn a_thousand_handovers_do_too() {
    redraw(1_000);
}
