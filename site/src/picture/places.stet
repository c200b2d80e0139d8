// Where things stand, in shares of the picture's width and height. The labels use these too.
import ../rules/bog { Spot, column, last_row, row }
import ./brush { Point, scatter }
import ./color { between }

pub const near_bank = Point { x: 0.4, y: 0.982 }
pub const gate = Point { x: 0.5, y: 0.285 }

// The rows draw together with distance, and no tussock is quite in line.
pub fn tussock(spot: Spot) -> Point {
  distance = F64(row(spot)) / F64(last_row)
  across = F64(column(spot) - 4) / 4.0 * between(0.385, 0.365, distance)
  Point {
    x: 0.5 + across + (scatter(spot, 71) - 0.5) * 0.016,
    y: 0.855 - 0.55 * distance + 0.065 * distance * distance + (scatter(spot, 72) - 0.5) * 0.012,
  }
}

// How large a thing looks at this place, where 1 is its size in the first row.
pub fn scale(at: Point) -> F64 { 0.4 + 0.7 * at.y }
