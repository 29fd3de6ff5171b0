//! A day at the launch team: it cuts a city into zones, adjusts them, and says who has to be told.
use std::error::Error;
use stet_zones::{Corner, Move, Point, Receiver, Restaurant, RestaurantId, ZoneId, ZoneMap};

const RESTAURANTS: [(&str, i32, i32); 4] =
    [("Noodle Bar", 20, 15), ("Taqueria", 70, 20), ("Dosa House", 45, 50), ("Pizzeria", 65, 60)];

fn point(x: i32, y: i32) -> Point {
    Point { x, y }
}

fn report(edit: &str, moves: &[Move]) {
    println!("{edit}");
    for Move { restaurant, from, to } in moves {
        let (name, ..) = RESTAURANTS[restaurant.0 as usize];
        println!("  {name} moves from zone {} to zone {}", from.0, to.0);
    }
}

fn describe(map: &ZoneMap) -> Result<(), Box<dyn Error>> {
    println!("The city's area is {}", map.city_area()?.text()?);
    for zone in map.zones()? {
        let neighbors: Vec<_> = map.neighbors(zone)?.iter().map(|other| other.0).collect();
        let area = map.area(zone)?.text()?;
        println!("  Zone {} has area {area} and neighbors {neighbors:?}", zone.0);

        print!("   ");
        for Corner { x, y } in map.outline(zone)?.outer {
            print!(" ({}, {})", x.to_fixed(1)?, y.to_fixed(1)?);
        }
        println!();
    }
    Ok(())
}

fn main() -> Result<(), Box<dyn Error>> {
    let outline = [point(0, 0), point(100, 7), point(90, 80), point(23, 71)];
    let restaurants: Vec<_> = (0..)
        .zip(RESTAURANTS)
        .map(|(id, (_, x, y))| Restaurant { id: RestaurantId(id), location: point(x, y) })
        .collect();
    let mut map = ZoneMap::new(&outline, &restaurants)?;

    let north = ZoneId(1);
    let south = map.split(north, &[point(0, 40), point(100, 40)])?;
    report("Split the city from west to east", &south.moves);

    let northeast = map.split(north, &[point(55, 0), point(55, 100)])?;
    report("Split the north", &northeast.moves);

    let drag = map.drag(&Corner::at(&point(55, 40))?, &point(40, 58))?;
    report("Drag the corner where the three zones meet", &drag.moves);

    if let Err(refusal) = map.drag(&drag.corner, &point(40, 90)) {
        println!("Drag it out of the city\n  Refused: {refusal}");
    }

    report("Merge the south into the north, by mistake", &map.merge(north, south.new_zone)?);
    report("Undo that", &map.undo()?);

    report("Merge the northeast into the south", &map.merge(south.new_zone, northeast.new_zone)?);

    let block = [point(10, 10), point(50, 10), point(50, 65), point(10, 65)];
    let shape = block.iter().map(Corner::at).collect::<Result<Vec<_>, _>>()?;
    let handover = map.hand_over(&Receiver::NewZone, &shape, None)?;
    report("Hand some blocks to a new zone", &handover.moves);
    for gift in &handover.gifts {
        println!("  Zone {} gives an area of {}", gift.zone.0, gift.area.to_fixed(1)?);
    }

    let stored = map.save()?;
    describe(&ZoneMap::load(&stored, &restaurants)?)
}
