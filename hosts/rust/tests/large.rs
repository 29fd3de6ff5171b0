//! Redraws a very large city. To see its timings, pass `--nocapture`.
mod common;

use common::random::Random;
use common::timing::{best_of, timed};
use std::{f64::consts::TAU, time::Instant};
use stet_zones::{stet::Error::Failed, *};

const CORNERS: usize = 5_000;
const RESTAURANTS: usize = 50_000;
const ZONES: usize = 300;

/// Coordinates are ten-millionths of a degree, so this is about 20 km.
const RADIUS: i32 = 2_000_000;
const CENTER: Point = Point { x: -1_224_194_000, y: 377_749_000 };

impl Random {
    fn near(&mut self, center: Point, reach: i32) -> Point {
        let mut offset = || self.below(2 * reach as usize) as i32 - reach;
        Point { x: center.x + offset(), y: center.y + offset() }
    }
}

/// A ragged shore with bays in it.
fn outline(random: &mut Random) -> Vec<Point> {
    let corner = |at| {
        let angle = TAU * at as f64 / CORNERS as f64;
        let radius = RADIUS as f64 * (0.85 + 0.1 * (7.0 * angle).sin()) + random.below(9_000) as f64;
        let (x, y) = (radius * angle.cos(), radius * angle.sin());
        Point { x: CENTER.x + x as i32, y: CENTER.y + y as i32 }
    };
    (0..CORNERS).map(corner).collect()
}

/// The map, and each restaurant's zone as a caller would track it from the reports alone.
struct Launch {
    map: ZoneMap,
    restaurants: Vec<Restaurant>,
    reported: Vec<ZoneId>,
    random: Random,
}

impl Launch {
    fn new() -> Launch {
        let mut random = Random(1);
        let mut map = ZoneMap::new(&outline(&mut random), &[]).unwrap();
        let inside = std::iter::repeat_with(|| random.near(CENTER, RADIUS))
            .filter(|point| map.zone_at(point).unwrap().is_some());
        let restaurants: Vec<_> = (0..RESTAURANTS as i64)
            .zip(inside)
            .map(|(id, location)| Restaurant { id: RestaurantId(id), location })
            .collect();
        map.set_restaurants(&restaurants).unwrap();
        Launch { map, restaurants, reported: vec![ZoneId(1); RESTAURANTS], random }
    }

    /// Returns a restaurant's location, and its zone.
    fn somewhere(&mut self) -> (Point, ZoneId) {
        let at = self.random.below(RESTAURANTS);
        (self.restaurants[at].location, self.reported[at])
    }

    fn line_through(&mut self, middle: Point) -> [Point; 2] {
        let angle = self.random.below(3600) as f64 / 3600.0 * TAU;
        let end = |reach: f64| Point {
            x: middle.x + (reach * RADIUS as f64 * angle.cos()) as i32,
            y: middle.y + (reach * RADIUS as f64 * angle.sin()) as i32,
        };
        [end(-2.0), end(2.0)]
    }

    fn split(&mut self) -> Result<Vec<Move>, stet::Error<Refusal>> {
        let (middle, zone) = self.somewhere();
        let line = self.line_through(middle);
        Ok(self.map.split(zone, &line)?.moves)
    }

    fn drag(&mut self) -> Result<Vec<Move>, stet::Error<Refusal>> {
        let (_, zone) = self.somewhere();
        let corners = self.map.outline(zone)?.outer;
        let corner = &corners[self.random.below(corners.len())];
        let (x, y) = (corner.x.to_float().unwrap() as i32, corner.y.to_float().unwrap() as i32);
        let to = self.random.near(Point { x, y }, RADIUS / 100);
        Ok(self.map.drag(corner, &to)?.moves)
    }

    fn merge(&mut self) -> Result<Vec<Move>, stet::Error<Refusal>> {
        let (_, zone) = self.somewhere();
        let neighbors = self.map.neighbors(zone)?;
        self.map.merge(zone, neighbors[self.random.below(neighbors.len())])
    }

    fn undo(&mut self) -> Result<Vec<Move>, stet::Error<Refusal>> {
        Ok(self.map.undo().unwrap())
    }

    /// Makes this many edits, and expects fewer than that to be refused on the way.
    fn repeat(
        &mut self,
        name: &str,
        count: usize,
        edit: fn(&mut Launch) -> Result<Vec<Move>, stet::Error<Refusal>>,
    ) {
        let (start, mut done, mut refused) = (Instant::now(), 0, 0);
        while done < count {
            match edit(self) {
                Ok(moves) => {
                    done += 1;
                    for Move { restaurant, from, to } in moves {
                        assert_eq!(self.reported[restaurant.0 as usize], from);
                        self.reported[restaurant.0 as usize] = to;
                    }
                }
                Err(Failed(_)) => refused += 1,
                Err(error) => panic!("{error}"),
            }
            assert!(refused < count);
        }
        println!("{name}: {:?} each, and {refused} refused", start.elapsed() / count as u32);
    }
}

#[test]
fn a_large_city_keeps_its_area_and_its_restaurants() {
    let mut launch = Launch::new();
    launch.repeat("split", ZONES - 1, Launch::split);
    launch.repeat("drag", 100, Launch::drag);
    launch.repeat("merge", 50, Launch::merge);
    launch.repeat("split", 50, Launch::split);

    let reported = launch.reported.clone();
    launch.repeat("merge", 20, Launch::merge);
    launch.repeat("undo", 20, Launch::undo);
    assert_eq!(launch.reported, reported);

    let start = Instant::now();
    let saved = launch.map.save().unwrap();
    let map = ZoneMap::load(&saved, &launch.restaurants).unwrap();
    println!("save and load {} bytes: {:?}", saved.len(), start.elapsed());

    let start = Instant::now();
    for (restaurant, zone) in launch.restaurants.iter().zip(&launch.reported) {
        assert_eq!(map.zone_at(&restaurant.location).unwrap(), Some(*zone));
    }
    println!("zone_at: {:?} each", start.elapsed() / RESTAURANTS as u32);

    let start = Instant::now();
    let areas: Vec<_> = map.zones().unwrap().iter().map(|&zone| map.area(zone).unwrap()).collect();
    println!("every area: {:?}", start.elapsed());
    assert_eq!(areas.len(), ZONES);

    let start = Instant::now();
    let total = areas.into_iter().reduce(|sum, area| sum.plus(&area).unwrap()).unwrap();
    println!("their sum: {:?}", start.elapsed());
    assert_eq!(total, map.city_area().unwrap());
}

/// A ragged ring of 50 corners.
fn drawn_around(center: Point, radius: i32, random: &mut Random) -> Vec<Corner> {
    let corner = |at| {
        let angle = TAU * at as f64 / 50.0;
        let reach = (radius + random.below(radius as usize / 20) as i32) as f64;
        let (x, y) = (reach * angle.cos(), reach * angle.sin());
        Corner::at(&Point { x: center.x + x as i32, y: center.y + y as i32 }).unwrap()
    };
    (0..50).map(corner).collect()
}

/// It's quicker to draw the zones with no restaurants on the map, so it's left with none.
fn city_of_500_zones() -> Launch {
    let mut launch = Launch::new();
    launch.map.set_restaurants(&[]).unwrap();
    while launch.map.zones().unwrap().len() < 500 {
        let (middle, _) = launch.somewhere();
        let zone = launch.map.zone_at(&middle).unwrap().unwrap();
        let line = launch.line_through(middle);
        assert!(matches!(launch.map.split(zone, &line), Ok(_) | Err(Failed(_))));
    }
    launch
}

#[test]
fn a_handover_from_20_of_500_zones_takes_no_longer_than_three_splits() {
    let mut launch = city_of_500_zones();

    // Most rough shapes cut off some zone's tip.
    let saved = launch.map.save().unwrap();
    let is_wanted = |shape: &Vec<Corner>| {
        match ZoneMap::load(&saved, &[]).unwrap().hand_over(&Receiver::NewZone, shape, None) {
            Ok(handover) => handover.gifts.len() >= 20,
            Err(Failed(_)) => false,
            Err(error) => panic!("{error}"),
        }
    };
    let shapes = std::iter::repeat_with(|| {
        let (center, _) = launch.somewhere();
        drawn_around(center, RADIUS / 8, &mut launch.random)
    });
    let shape = shapes.take(200).find(is_wanted).unwrap();

    let (zone, line) = (launch.map.zone_at(&CENTER).unwrap().unwrap(), launch.line_through(CENTER));
    let fresh_map = || ZoneMap::load(&saved, &launch.restaurants).unwrap();
    let ((), [split, handover]) = best_of(7, None, || {
        let mut map = fresh_map();
        let (_, split) = timed(|| map.split(zone, &line).unwrap());
        map = fresh_map();
        let (_, handover) = timed(|| map.hand_over(&Receiver::NewZone, &shape, None).unwrap());
        ((), [split, handover])
    });
    println!("handover: {:.0} ms, or {:.1} splits", handover * 1000.0, handover / split);
    assert!(handover <= 3.0 * split);
}

#[test]
fn an_undo_among_500_zones_takes_no_longer_than_a_split() {
    let mut launch = city_of_500_zones();
    launch.map.set_restaurants(&launch.restaurants).unwrap();
    let (zone, line) = (launch.map.zone_at(&CENTER).unwrap().unwrap(), launch.line_through(CENTER));

    let ((), [split, undo]) = best_of(15, None, || {
        let (_, split) = timed(|| launch.map.split(zone, &line).unwrap());
        let (_, undo) = timed(|| launch.map.undo().unwrap());
        ((), [split, undo])
    });
    println!("undo: {:.0} ms, or {:.1} splits", undo * 1000.0, undo / split);
    assert!(undo <= split);
}
