// Exact geometry on a flat grid of centimetres, where x is east and y is north.

// A caller's points are within 10 km of the origin on each axis. The grid is larger, since a route
// may pass outside them.
pub const max_site_coordinate = 1_000_000
pub const max_coordinate = 2 * max_site_coordinate

pub type Coordinate = Int where -max_coordinate <= it <= max_coordinate

pub data Point { x: Coordinate, y: Coordinate }
