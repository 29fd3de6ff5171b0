//! Checks that a fraction is never printed as a different number.
mod common;

use common::maps::{city, example};
use std::fmt::Display;
use stet_zones::*;

/// Prints a value with a precision, as `{:.2}` does, or returns none if that wouldn't compile. Rust
/// only takes the trait's method when the type's own doesn't apply.
struct Direct<T>(T);

impl<T: Display> Direct<T> {
    fn with_precision(&self, places: usize) -> Option<String> {
        Some(format!("{:.places$}", self.0))
    }
}

trait DoesNotCompile {
    fn with_precision(&self, _: usize) -> Option<String> {
        None
    }
}

impl<T> DoesNotCompile for Direct<T> {}

/// The area of zone 2 in README.md, and the x of its east side.
fn area_and_coordinate() -> (Fraction, Fraction) {
    let map = example();
    let east = map.outline(ZoneId(2)).unwrap().outer.into_iter().max().unwrap();
    (map.area(ZoneId(2)).unwrap(), east.x)
}

#[test]
fn a_precision_never_prints_a_different_number() {
    let (area, x) = area_and_coordinate();
    let printed = Direct(area).with_precision(2);
    assert!(matches!(printed.as_deref(), None | Some("46.25" | "185/4")), "{printed:?}");

    let printed = Direct(x).with_precision(1);
    assert!(matches!(printed.as_deref(), None | Some("10.0" | "10")), "{printed:?}");

    // What can be printed directly is.
    assert_eq!(Direct(46.25).with_precision(2).unwrap(), "46.25");
}

#[test]
fn a_fraction_prints_exactly_or_to_two_places() {
    let (area, x) = area_and_coordinate();
    assert_eq!([&area, &x].map(|number| number.text().unwrap()), ["185/4", "10"]);
    assert_eq!([&area, &x].map(|number| number.to_fixed(2).unwrap()), ["46.25", "10.00"]);
}

#[test]
fn an_area_too_long_for_a_float_keeps_its_digits() {
    let (low, high) = (i32::MIN, i32::MAX);
    let area = city(&[(low, low), (high, low), (high, high)]).city_area().unwrap();
    assert_eq!(area.to_fixed(2).unwrap(), "9223372032559808512.50");
}
