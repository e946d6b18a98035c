// The planter's own, larger parts. Each is drawn around the origin.
import ./geometry { circle, padded, polygon, rounded, shifted }
import ./hardware { bore, drum, recess, ring_of_holes, toothed }
import ./solids { Solid, extrude, flat }

pub fn toolbar() -> Solid {
  extrude(:across, polygon([(-28, -28), (28, -28), (28, 28), (-28, 28)]), -130, 130)
    + flat(:across, rounded(45, 45, 4), 130, :hole)
}

pub fn end_cap() -> Solid {
  extrude(:across, rounded(44, 44, 4), -12, 2) + extrude(:across, rounded(56, 56, 5), 2, 7)
}

pub fn mounting_plate() -> Solid {
  holes = polygon([(-28, -32), (28, -32), (-28, 32), (28, 32)])
  extrude(:along, rounded(92, 108, 12), -4, 4)
    + flat(:along, rounded(26, 46, 10), 4, :hole)
    + holes.flat_map(at => flat(:along, shifted(circle(5), at.x, at.y), 4, :hole))
}

// A flat bar with an eye at each end, one of which is at (x, y).
pub fn link(x: F64, y: F64, radius: F64) -> Solid {
  extrude(:across, padded(polygon([(x, y), (-x, -y)]), radius), -5, 5)
    + bore(radius * 0.5, 5, x: x, y: y)
    + bore(radius * 0.5, 5, x: -x, y: -y)
}

pub fn shank() -> Solid {
  side = polygon([
    (-105, 62), (110, 62), (122, 48), (122, -6), (62, -6), (26, -40), (14, -104), (-30, -104),
    (-52, -42), (-105, -30),
  ])
  window = padded(polygon([(-36, 34), (40, 34), (-14, -16)]), 8)
  extrude(:across, side, -17, 17)
    + flat(:across, window, 17, :hole)
    + polygon([(-86, 44), (-86, -10), (-8, -84), (100, 18), (4, -46)])
      .flat_map(at => bore(7, 17, x: at.x, y: at.y))
}

pub fn hopper() -> Solid {
  extrude(:up, rounded(50, 36, 6), -84, -66)
    + extrude(:up, rounded(56, 40, 6), -66, -14, taper: 2.5)
    + extrude(:up, rounded(140, 100, 15), -14, 22)
    + extrude(:up, rounded(148, 108, 18), 22, 28)
    + flat(:up, rounded(134, 94, 13), 28, :dark)
}

pub fn lid() -> Solid {
  extrude(:up, rounded(152, 112, 18), -6, 2)
    + extrude(:up, rounded(132, 92, 16), 2, 10, taper: 0.88)
    + extrude(:up, rounded(44, 10, 4), 10, 20)
}

pub fn meter_housing() -> Solid {
  extrude(:across, polygon([(8, -78), (38, -78), (46, -20), (0, -20)]), -12, 12)
    + drum(54, -14, 14)
    + recess(46, 14)
    + drum(12, 8, 18)
    + bore(5, 18)
}

pub fn seed_plate() -> Solid {
  drum(48, -2, 2) + ring_of_holes(24, 40, 2.6, 2) + drum(15, 2, 7) + bore(5, 7)
}

pub fn brush() -> Solid {
  extrude(:across, toothed(18, 25, 30), 0, 2) + drum(19, 2, 6) + bore(12, 6)
}

pub fn meter_cover() -> Solid {
  drum(50, -6, -2) + drum(44, -2, 10, taper: 0.8) + bore(5, 10)
}

pub fn knob() -> Solid {
  drum(4, -20, 0) + extrude(:across, toothed(5, 11, 17), 0, 8) + recess(6, 8)
}

pub fn sprocket() -> Solid {
  extrude(:across, toothed(14, 25, 32), -2, 2)
    + drum(12, 2, 12)
    + flat(:across, circle(7, corners: 6), 12, :hole)
}

pub fn blade() -> Solid {
  drum(76, -1, 2, taper: 0.9) + ring_of_holes(6, 31, 3, 2) + drum(22, 2, 7) + bore(16, 7)
}

pub fn hub_cap() -> Solid {
  drum(30, -4, -2) + ring_of_holes(6, 25, 2.4, -2) + drum(19, -2, 9, taper: 0.8) + bore(6, 9)
}

pub fn tire() -> Solid {
  drum(62, -20, 14) + drum(62, 14, 20, taper: 0.92) + recess(46, 20) + bore(41, 20)
}

pub fn rim() -> Solid {
  drum(38, -10, 6)
    + drum(44, 6, 9)
    + recess(35, 9)
    + ring_of_holes(5, 25, 5, 9)
    + drum(13, 9, 14)
    + bore(8, 14)
}

pub fn seed_tube() -> Solid {
  side = polygon([
    (-16, 62), (12, 62), (12, 10), (17, -18), (28, -42), (44, -60), (32, -72), (10, -52), (-6, -24),
    (-14, 8),
  ])
  extrude(:across, side, -9, 9)
    + extrude(:up, rounded(40, 28, 4), 60, 70)
    + flat(:up, rounded(30, 18, 3), 70, :hole)
}

pub fn sensor() -> Solid {
  extrude(:along, rounded(22, 34, 4), -7, 7)
    + flat(:along, circle(5), 7, :light)
    + extrude(:up, circle(3), 17, 34)
}

pub fn tube_guard() -> Solid {
  extrude(:across, polygon([(-22, 24), (-4, 24), (6, -4), (36, -22), (-10, -22), (-22, -6)]), -7, 7)
    + bore(3.5, 7, x: -12, y: 12)
}

pub fn tail_bracket() -> Solid {
  side = polygon([(-62, 30), (20, 30), (66, -14), (66, -40), (38, -40), (2, -6), (-62, -6)])
  extrude(:across, side, -14, 14) + bore(7, 14, x: -46, y: 12) + bore(7, 14, x: 50, y: -24)
}

pub fn closing_wheel() -> Solid {
  drum(54, -8, 3)
    + drum(54, 3, 9, taper: 0.88)
    + flat(:across, circle(38), 9, :light)
    + ring_of_holes(6, 26, 6, 9)
    + drum(13, 9, 16)
    + bore(8, 16)
}

pub fn cleaner_wheel() -> Solid {
  spikes = List.filled_by(
    28,
    i => geometry.polar(if i % 2 == 0 { 40 } else { 68 }, 360.0 / 28.0 * F64(i + i % 2)),
  )
  extrude(:across, spikes, -2, 2) + ring_of_holes(4, 26, 4, 2) + drum(15, 2, 10) + bore(7, 10)
}
