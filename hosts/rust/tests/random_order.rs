//! Draws fractions from every call that returns one, and checks each pair of them. Rust's own order,
//! `==` and hash have to agree with `compare`, which is proved to be exact.
mod common;

use common::random::Random;
use std::hash::{BuildHasher, RandomState};
use stet_zones::*;

impl Random {
    fn point(&mut self, reach: i32) -> Point {
        let reach = reach as i64;
        let mut number = || ((self.any_u64() >> 16) as i64 % (2 * reach + 1) - reach) as i32;
        Point { x: number(), y: number() }
    }

    /// A positive number of up to 256 bits, which often has a limb that's near a power of two.
    fn magnitude(&mut self) -> Nat {
        let size = self.pick(&[1, 1, 1, 2, 2, 4]);
        let limb = |_| match self.below(3) {
            0 => 1 + self.below(6) as u64,
            1 => (1 << self.pick(&[31, 32, 60, 61, 62, 63])) + self.below(3) as u64 - 1,
            _ => self.any_u64().max(1),
        };
        Nat { limbs: (0..size).map(limb).collect() }
    }

    /// A fraction that's made from two numbers, which may have a common factor.
    fn fraction(&mut self) -> Fraction {
        let numerator = Integer { negative: self.below(2) == 0, magnitude: self.magnitude() };
        let denominator = Integer { negative: false, magnitude: self.magnitude() };
        Fraction::new(&numerator, &denominator).unwrap()
    }
}

/// Edits a city at random, and returns its areas and the corners that came back on the way.
fn redraw(random: &mut Random, reach: i32) -> (Vec<Fraction>, Vec<Corner>) {
    let outline = [(-reach, -reach), (reach, 1 - reach), (reach - 3, reach), (2 - reach, reach - 1)]
        .map(|(x, y)| Point { x, y });
    let mut map = ZoneMap::new(&outline, &[]).unwrap();
    let mut corners: Vec<_> = outline.iter().map(|point| Corner::at(point).unwrap()).collect();
    for _ in 0..30 {
        let zone = random.pick(&map.zones().unwrap());
        let (west, east) = (random.point(reach).y, random.point(reach).y);
        let line = [Point { x: -reach, y: west }, random.point(reach), Point { x: reach, y: east }];
        let corner = random.pick(&map.outline(zone).unwrap().outer);
        corners.extend(map.drag(&corner, &random.point(reach)).map(|drag| drag.corner));
        let _ = map.split(zone, &line);
    }

    let zones = map.zones().unwrap();
    assert!(zones.len() > 3);
    let mut areas = vec![map.city_area().unwrap()];
    let mut total = Fraction::whole(0).unwrap();
    for zone in zones {
        let area = map.area(zone).unwrap();
        total = total.plus(&area).unwrap();
        areas.extend([area, total.clone()]);
        corners.extend(map.outline(zone).unwrap().outer);
    }
    (areas, corners)
}

fn exact_order(a: &Fraction, b: &Fraction) -> std::cmp::Ordering {
    a.compare(b).unwrap().cmp(&0)
}

fn check_pairs(fractions: &[Fraction]) {
    let hasher = RandomState::new();
    for (at, a) in fractions.iter().enumerate() {
        for b in &fractions[..at] {
            let order = exact_order(a, b);
            assert_eq!((a.cmp(b), a.partial_cmp(b)), (order, Some(order)), "{a:?} and {b:?}");
            assert_eq!(a == b, order.is_eq(), "{a:?} and {b:?}");
            assert!(order.is_ne() || hasher.hash_one(a) == hasher.hash_one(b), "{a:?} and {b:?}");
        }
    }
}

#[test]
fn the_areas_and_corners_of_random_maps_are_in_order() {
    let mut random = Random(1);
    for reach in [8, 8, 1_000, 2_000_000, i32::MAX] {
        let (mut fractions, corners) = redraw(&mut random, reach);
        for a in &corners {
            for b in &corners {
                assert_eq!(a.cmp(b), exact_order(&a.x, &b.x).then(exact_order(&a.y, &b.y)));
            }
        }

        fractions.extend(corners.into_iter().flat_map(|Corner { x, y }| [x, y]));
        check_pairs(&fractions);
    }
}

#[test]
fn sums_are_in_order_however_large_or_close() {
    let mut random = Random(2);
    for _ in 0..20 {
        let wholes = [i64::MIN, -1, 0, 1, i64::MAX].map(|number| Fraction::whole(number).unwrap());
        let mut fractions = wholes.to_vec();
        for _ in 0..30 {
            // The step is often tiny beside the start. Stepping back reaches the start another way.
            let (start, step) = (random.pick(&fractions), random.fraction());
            let negated = Integer { negative: !step.numerator.negative, ..step.numerator.clone() };
            let back = Fraction::new(&negated, &step.denominator).unwrap();
            let sum = start.plus(&step).unwrap();
            fractions.extend([sum.plus(&back).unwrap(), sum, step]);
        }
        check_pairs(&fractions);
    }
}
