//! Short ways to write maps.
use stet_zones::{Point, ZoneId, ZoneMap};

pub fn points(pairs: &[(i32, i32)]) -> Vec<Point> {
    pairs.iter().map(|&(x, y)| Point { x, y }).collect()
}

/// A map with no restaurants.
pub fn city(outline: &[(i32, i32)]) -> ZoneMap {
    ZoneMap::new(&points(outline), &[]).unwrap()
}

pub fn cut(map: &mut ZoneMap, zone: i64, line: &[(i32, i32)]) {
    map.split(ZoneId(zone), &points(line)).unwrap();
}

/// The zones in README.md's example, just after its split.
pub fn example() -> ZoneMap {
    let mut map = city(&[(0, 0), (10, 0), (10, 10), (0, 7)]);
    cut(&mut map, 1, &[(5, 0), (5, 10)]);
    map
}
