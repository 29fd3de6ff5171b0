// An editable map of delivery zones that share their borders.

import ./src/position

pub type Point = position.Point
pub type Corner = position.Corner
