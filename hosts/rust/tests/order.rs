//! Checks that Rust's own comparisons of fractions and corners follow their exact values.
mod common;

use common::maps::{city, cut, example};
use std::collections::HashSet;
use stet_zones::*;

const LOW: i32 = i32::MIN;
const HIGH: i32 = i32::MAX;

fn area(map: &ZoneMap, zone: i64) -> Fraction {
    map.area(ZoneId(zone)).unwrap()
}

fn corners(map: &ZoneMap, zone: i64) -> Vec<Corner> {
    map.outline(ZoneId(zone)).unwrap().outer
}

fn text(number: &Fraction) -> String {
    number.text().unwrap()
}

#[test]
fn a_zone_is_smaller_than_its_city() {
    let map = example();
    let (zone, city) = (area(&map, 2), map.city_area().unwrap());
    assert_eq!([&zone, &city].map(text), ["185/4", "85"]);
    assert!(zone < city);
}

#[test]
fn zones_sort_by_area() {
    let mut map = example();
    cut(&mut map, 2, &[(10, 8), (5, 8)]);
    let mut zones = [1, 2, 3];
    zones.sort_by_key(|&zone| area(&map, zone));
    assert_eq!(zones, [3, 1, 2]);
    assert_eq!(zones.map(|zone| text(&area(&map, zone))), ["25/4", "155/4", "40"]);
}

#[test]
fn corners_sort_by_x_and_then_by_y() {
    let mut map = city(&[(-10, -10), (10, -10), (10, 10), (-10, 10)]);
    cut(&mut map, 1, &[(-4, -11), (-1, 11)]);
    let mut sorted = corners(&map, 1);
    sorted.sort();
    let texts: Vec<_> = sorted.iter().map(|Corner { x, y }| [x, y].map(text).join(",")).collect();
    assert_eq!(texts, ["-10,-10", "-10,10", "-85/22,-10", "-25/22,10"]);
}

#[test]
fn corners_that_floats_cannot_tell_apart_are_in_order() {
    const N: i32 = 2_000_000_000;
    let mut map = city(&[(0, 0), (N, 0), (N, N + 1), (0, N)]);
    cut(&mut map, 1, &[(1, 0), (1, N + 1)]);
    cut(&mut map, 2, &[(2, 0), (2, N + 1)]);
    let top = corners(&map, 2).into_iter().map(|corner| corner.y).max().unwrap();
    assert_eq!(text(&top), "2000000000000000001/1000000000");
}

#[test]
fn huge_areas_and_their_sums_are_in_order() {
    let mut map = city(&[(LOW, LOW), (HIGH, LOW), (HIGH, HIGH), (LOW, HIGH)]);
    cut(&mut map, 1, &[(LOW, LOW + 1), (LOW + 1, LOW)]);
    let (tip, rest, city) = (area(&map, 2), area(&map, 1), map.city_area().unwrap());
    let texts = [&tip, &rest, &city].map(text);
    assert_eq!(texts, ["1/2", "36893488130239234049/2", "18446744065119617025"]);
    assert!(tip < rest && rest < city && city < city.plus(&city).unwrap());
    assert_eq!(tip.plus(&rest).unwrap(), city);
}

/// The example's save, in hex, as the library's first version wrote it.
const FIRST_SAVE: &str = "\
    83e02ad674a7ee02c1cc2da104610ab81506553afe828badf8b2824e4a4cad41354131824e4a4cad423137413282\
    8badf8b2824e4a4cad41354131824e4a4cad413041310201a4028badf8b200000a000a0a0007";

#[test]
fn a_corner_from_an_old_save_can_be_made_again_and_dragged() {
    let byte = |at| u8::from_str_radix(&FIRST_SAVE[at..at + 2], 16).unwrap();
    let saved: Vec<_> = (0..FIRST_SAVE.len()).step_by(2).map(byte).collect();
    assert_eq!(example().save().unwrap(), saved);

    let mut map = ZoneMap::load(&saved, &[]).unwrap();
    let all: HashSet<_> = [corners(&map, 1), corners(&map, 2)].concat().into_iter().collect();
    assert_eq!(all.len(), 6);

    let integer = |number| Integer { negative: false, magnitude: Nat { limbs: vec![number] } };
    let fraction = |top, bottom| Fraction::new(&integer(top), &integer(bottom)).unwrap();
    let corner = Corner { x: fraction(5, 1), y: fraction(17, 2) };
    assert!(all.contains(&corner));

    map.drag(&corner, &Point { x: 10, y: 10 }).unwrap();
    assert_eq!([1, 2].map(|zone| text(&area(&map, zone))), ["60", "25"]);
}
