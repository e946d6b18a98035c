// Places on the sheet. A balloon and a leader's tip are at a Spot, which is a whole pixel.
import ../rules/balloons { Spot, sheet_height, sheet_width }
import ./geometry { Point }

pub fn point_of(spot: Spot) -> Point { Point(F64(spot.x), F64(spot.y)) }

pub fn spot_of(point: Point) -> Spot {
  Spot { x: point.x.round().to_int_clamped(), y: point.y.round().to_int_clamped() }
}

pub fn distance_to_edge(point: Point) -> F64 {
  min(min(point.x, F64(sheet_width) - point.x), min(point.y, F64(sheet_height) - point.y))
}
