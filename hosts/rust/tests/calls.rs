//! Checks that each kind of call and answer gets across between Rust and the library.
mod common;

use common::maps::points;
use stet_zones::{stet::Error::Failed, *};

fn corners(pairs: &[(i32, i32)]) -> Vec<Corner> {
    points(pairs).iter().map(|point| Corner::at(point).unwrap()).collect()
}

fn restaurant(id: i64, x: i32, y: i32) -> Restaurant {
    Restaurant { id: RestaurantId(id), location: Point { x, y } }
}

/// A triangle whose sloping sides have no whole points between their ends.
fn city() -> ZoneMap {
    let restaurants = [restaurant(7, 30, 10), restaurant(8, 31, 80)];
    ZoneMap::new(&points(&[(0, 0), (100, 0), (31, 97)]), &restaurants).unwrap()
}

#[test]
fn a_new_map_is_one_zone() {
    let map = city();
    assert_eq!(map.zone_at(&Point { x: 31, y: 97 }).unwrap(), Some(ZoneId(1)));
    assert_eq!(map.zone_at(&Point { x: 31, y: 98 }).unwrap(), None);
    assert_eq!(map.city_area().unwrap().to_float().unwrap(), 4850.0);
    assert_eq!(map.outline(ZoneId(1)).unwrap().outer.len(), 3);
}

#[test]
fn a_restaurant_outside_the_city_is_named() {
    let refused = city().set_restaurants(&[restaurant(9, -1, 0)]).unwrap_err();
    assert_eq!(refused.to_string(), "restaurant 9 is outside the city");
    assert!(matches!(refused, Failed(BadInput::RestaurantOutsideCity(RestaurantId(9)))));
}

#[test]
fn a_split_has_exact_corners_and_areas() {
    let mut map = city();
    let split = map.split(ZoneId(1), &points(&[(0, 50), (100, 50)])).unwrap();
    let moved = Move { restaurant: RestaurantId(7), from: ZoneId(1), to: ZoneId(2) };
    assert_eq!(split, Split { new_zone: ZoneId(2), moves: vec![moved] });

    let corners = map.outline(ZoneId(1)).unwrap().outer;
    assert!(corners.iter().any(|corner| corner.x.text().unwrap() == "1550/97"));

    let (north, south) = (map.area(ZoneId(1)).unwrap(), map.area(ZoneId(2)).unwrap());
    assert_eq!(north.text().unwrap(), "110450/97");
    assert_eq!(north.plus(&south).unwrap(), map.city_area().unwrap());
}

#[test]
fn a_merge_undoes_a_split() {
    let mut map = city();
    let south = map.split(ZoneId(1), &points(&[(0, 50), (100, 50)])).unwrap().new_zone;
    assert_eq!(map.neighbors(south).unwrap(), [ZoneId(1)]);
    assert!(matches!(map.merge(south, south), Err(Failed(Refusal::NotNeighbors))));

    let moved = Move { restaurant: RestaurantId(7), from: south, to: ZoneId(1) };
    assert_eq!(map.merge(ZoneId(1), south).unwrap(), [moved]);
    assert_eq!(map.outline(ZoneId(1)).unwrap(), city().outline(ZoneId(1)).unwrap());
}

#[test]
fn a_corner_from_an_outline_can_be_dragged() {
    let mut map = city();
    map.split(ZoneId(1), &points(&[(0, 50), (100, 50)])).unwrap();
    let corners = map.outline(ZoneId(1)).unwrap().outer;
    let west = corners.iter().min().unwrap();

    // It slides down the city's west side, around its corner and along the bottom.
    let drag = map.drag(west, &Point { x: 60, y: -5 }).unwrap();
    assert_eq!(drag.corner, Corner::at(&Point { x: 60, y: 0 }).unwrap());
    assert_eq!(drag.moves, [Move { restaurant: RestaurantId(7), from: ZoneId(2), to: ZoneId(1) }]);
    assert!(matches!(map.drag(west, &Point { x: 0, y: 0 }), Err(Failed(Refusal::NoSuchCorner))));
}

#[test]
fn a_shape_can_be_drawn_from_an_outlines_corners() {
    let mut map = city();
    let south = map.split(ZoneId(1), &points(&[(0, 50), (100, 50)])).unwrap().new_zone;
    let (shape, area) = (map.outline(south).unwrap().outer, map.area(south).unwrap());

    let handover = map.hand_over(&Receiver::NewZone, &shape, Some(&[south])).unwrap();
    let moves = vec![Move { restaurant: RestaurantId(7), from: south, to: ZoneId(3) }];
    let gifts = vec![Gift { zone: south, area, is_removed: true }];
    assert_eq!(handover, Handover { receiver: ZoneId(3), moves, gifts });

    let refused = map.hand_over(&Receiver::Existing(ZoneId(1)), &shape, Some(&[])).unwrap_err();
    assert!(matches!(refused, Failed(HandoverRefusal::NoGroundToTake)));
}

#[test]
fn a_refused_handover_shows_the_tip_that_it_would_cut_off() {
    let strip = corners(&[(0, 40), (100, 40), (100, 50), (0, 50)]);
    let refused = city().hand_over(&Receiver::NewZone, &strip, None).unwrap_err();
    assert_eq!(refused.to_string(), "zone 1 would be in 2 pieces");

    let Failed(HandoverRefusal::ZoneInPieces(ZoneId(1), pieces)) = refused else { panic!() };
    let tip = pieces.iter().min_by_key(|piece| &piece.area).unwrap();
    assert_eq!(tip.area.text().unwrap(), "110450/97");
    assert!(tip.outline.outer.contains(&corners(&[(31, 97)])[0]));
}

#[test]
fn an_undo_turns_the_moves_around_and_then_has_nothing_left() {
    let mut map = city();
    let south = map.split(ZoneId(1), &points(&[(0, 50), (100, 50)])).unwrap().new_zone;
    let moved = Move { restaurant: RestaurantId(7), from: south, to: ZoneId(1) };
    assert_eq!(map.undo().unwrap(), [moved]);

    let refused = map.undo().unwrap_err();
    assert_eq!(refused.to_string(), "there's nothing to undo");
    assert!(matches!(refused, Failed(UndoRefusal::NothingToUndo)));
    assert_eq!(map.outline(ZoneId(1)).unwrap(), city().outline(ZoneId(1)).unwrap());
}

#[test]
fn a_fraction_over_zero_is_rejected_and_the_map_stays_open() {
    let mut map = city();
    let mut corner = Corner::at(&Point { x: 0, y: 0 }).unwrap();
    corner.x.denominator = corner.x.numerator.clone();
    assert!(matches!(map.drag(&corner, &Point { x: 1, y: 1 }), Err(stet::Error::Call(_))));
    assert_eq!(map.zones().unwrap(), [ZoneId(1)]);
    assert!(Fraction::new(&corner.y.denominator, &corner.y.numerator).is_err());
}

#[test]
fn a_saved_map_comes_back() {
    let mut map = city();
    map.split(ZoneId(1), &points(&[(0, 50), (100, 50)])).unwrap();
    let loaded = ZoneMap::load(&map.save().unwrap(), &[]).unwrap();
    assert_eq!(loaded.outline(ZoneId(2)).unwrap(), map.outline(ZoneId(2)).unwrap());
    assert!(matches!(ZoneMap::load(b"not a map", &[]), Err(Failed(BadInput::DamagedSave))));
}
