//! Checks that an edit takes about as long as checking the whole map, which is what a load does.
//! Comparing the two suits a machine of any speed. To see the ratios, pass `--nocapture`.
mod common;

use common::timing::{best_of, timed};
use std::f64::consts::TAU;
use stet_zones::*;

/// The outline has this many corners, and each street has as many bends.
const DETAIL: usize = 12_000;
const RADIUS: f64 = 2_000_000.0;

/// The most loads that an edit may cost.
const LIMIT: f64 = 6.0;

fn turned(x: f64, y: f64, angle: f64) -> Point {
    let (sin, cos) = angle.sin_cos();
    Point { x: (x * cos - y * sin) as i32, y: (x * sin + y * cos) as i32 }
}

fn round_city() -> ZoneMap {
    let corner = |at| turned(RADIUS, 0.0, TAU * at as f64 / DETAIL as f64);
    ZoneMap::new(&(0..DETAIL).map(corner).collect::<Vec<_>>(), &[]).unwrap()
}

/// A winding street right across the city, which passes this far to the left of its middle.
fn street(angle: f64, offset: f64) -> Vec<Point> {
    let bend = |at| {
        let along = RADIUS * (2.2 * at as f64 / DETAIL as f64 - 1.1);
        turned(along, offset + 50_000.0 * (along / 100_000.0).sin(), angle)
    };
    (0..=DETAIL).map(bend).collect()
}

/// A shape around all of the city that's on the left of a street.
fn left_of(street: &[Point], angle: f64) -> Vec<Corner> {
    let far = [1.1, -1.1].map(|along| turned(along * RADIUS, 1.1 * RADIUS, angle));
    street.iter().chain(&far).map(|point| Corner::at(point).unwrap()).collect()
}

fn timed_load(saved: &[u8]) -> (ZoneMap, f64) {
    timed(|| ZoneMap::load(saved, &[]).unwrap())
}

/// Makes the edit, and compares its time with loading the larger of the maps before and after it.
fn check_speed<T>(name: &str, map: &mut ZoneMap, edit: impl Fn(&mut ZoneMap) -> T) -> T {
    let saved = map.save().unwrap();
    let (answer, [loads]) = best_of(5, Some(LIMIT), || {
        let (mut draft, before) = timed_load(&saved);
        let (answer, time) = timed(|| edit(&mut draft));
        let (_, after) = timed_load(&draft.save().unwrap());
        *map = draft;
        (answer, [time / before.max(after)])
    });
    println!("{name}: {loads:.1} loads");
    assert!(loads <= LIMIT, "{name} takes longer than {LIMIT} loads");
    answer
}

#[test]
fn a_split_along_a_long_street_is_quick() {
    let line = street(0.0, 0.0);
    check_speed("split", &mut round_city(), |map| map.split(ZoneId(1), &line)).unwrap();
}

#[test]
fn a_merge_across_a_long_street_is_quick() {
    let mut map = round_city();
    map.split(ZoneId(1), &street(0.0, RADIUS / 8.0)).unwrap();
    map.split(ZoneId(2), &street(0.0, -RADIUS / 8.0)).unwrap();
    check_speed("merge", &mut map, |map| map.merge(ZoneId(1), ZoneId(2))).unwrap();
}

#[test]
fn every_kind_of_edit_is_quick_whichever_way_the_streets_run() {
    for angle in [0.0, TAU / 8.0, TAU / 4.0] {
        let (mut map, left) = (round_city(), ZoneId(1));
        let mut split = |name, zone, line: &[Point]| {
            check_speed(name, &mut map, |map| map.split(zone, line)).map(|split| split.new_zone)
        };

        let main_street = street(angle, 0.0);
        let right = split("first split", left, &main_street).unwrap();
        let far_right = split("parallel split", right, &street(angle, -RADIUS / 4.0)).unwrap();
        let quarter = split("crossing split", left, &street(angle + TAU / 4.0, 0.0)).unwrap();
        split("split along a border", right, &main_street).unwrap_err();
        let weaving: Vec<_> = main_street.iter().step_by(3).copied().collect();
        split("split that weaves over a border", right, &weaving).unwrap_err();

        let bend = main_street[DETAIL / 4];
        let (corner, to) = (Corner::at(&bend).unwrap(), Point { x: bend.x + 9, y: bend.y + 9 });
        check_speed("drag", &mut map, |map| map.drag(&corner, &to)).unwrap();

        let corners = map.outline(far_right).unwrap().outer;
        let is_whole = |number: &Fraction| number.denominator.magnitude.limbs == [1];
        let end = corners.iter().find(|each| !is_whole(&each.x) || !is_whole(&each.y)).unwrap();
        let [x, y] = [&end.x, &end.y].map(|number| number.to_float().unwrap() as i32);
        check_speed("slide", &mut map, |map| map.drag(end, &Point { x, y })).unwrap();

        for absorbed in [quarter, right, far_right] {
            check_speed("merge", &mut map, |map| map.merge(left, absorbed)).unwrap();
        }
    }
}

#[test]
fn a_handover_along_a_long_street_is_quick() {
    for angle in [0.0, TAU / 8.0, TAU / 4.0] {
        let mut map = round_city();
        let (main_street, side_street) = (street(angle, 0.0), street(angle, RADIUS / 4.0));
        map.split(ZoneId(1), &main_street).unwrap();
        let mut hand_over = |name, receiver, line: &[Point], take_from: Option<&[ZoneId]>| {
            let shape = left_of(line, angle);
            check_speed(name, &mut map, |map| map.hand_over(&receiver, &shape, take_from)).unwrap();
        };

        hand_over("handover to a new zone", Receiver::NewZone, &side_street, None);
        let weaving: Vec<_> = main_street.iter().step_by(3).copied().collect();
        hand_over("handover that weaves", Receiver::NewZone, &weaving, Some(&[ZoneId(3)]));
        hand_over("handover along a border", Receiver::Existing(ZoneId(1)), &main_street, None);
    }
}
