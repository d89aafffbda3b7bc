// Places on the pattern's plane. Pixel (0, 0) is the top left of one repeat, and y grows downward.

import ./tiling { Spot, spot }

// This is far beyond any sheet, and keeps a product of two distances within an Int.
pub const max_coordinate = 1 << 24

pub type Coordinate = Int where -max_coordinate <= it <= max_coordinate
pub data Point { x: Coordinate, y: Coordinate }

pub fn Point.new(x: Coordinate, y: Coordinate) -> Point { Point { x, y } }

pub spec fn spot_of(point: Point) -> Spot { spot(point.x, point.y) }

// A rectangle whose top left pixel is (x, y).
pub data Area { x: Coordinate = 0, y: Coordinate = 0, width: Size, height: Size }
