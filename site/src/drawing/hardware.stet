// The small, common parts. Each is drawn around the origin, from its far side to its near one.
import ./geometry { Point, circle, polar, shifted }
import ./solids { Axis, Solid, extrude, flat, project, wire }

pub fn drum(radius: F64, far: F64, near: F64, taper: F64 = 1.0) -> Solid {
  extrude(:across, circle(radius), far, near, taper: taper)
}

pub fn bore(radius: F64, depth: F64, x: F64 = 0.0, y: F64 = 0.0) -> Solid {
  flat(:across, shifted(circle(radius, corners: 24), x, y), depth, :hole)
}

pub fn recess(radius: F64, depth: F64) -> Solid { flat(:across, circle(radius), depth, :dark) }

pub fn ring_of_holes(count: Int, spread: F64, radius: F64, depth: F64) -> Solid {
  circle(spread, corners: count).flat_map(center => bore(radius, depth, x: center.x, y: center.y))
}

pub fn toothed(teeth: Int, root: F64, tip: F64) -> List<Point> {
  step = 360.0 / F64(4 * teeth)
  List.filled_by(4 * teeth, i => polar(if i % 4 < 2 { root } else { tip }, step * F64(i)))
}

pub fn bolt(radius: F64, length: F64) -> Solid {
  (tip, head) = (-length / 2.0, length / 2.0)
  arc = List.filled_by(9, i => polar(radius, -50.0 + 22.0 * F64(i)))
  threads = List.filled_by(4, i => flat(:across, arc, tip + 3.5 * F64(i + 1), :line)).flatten()
  drum(radius, tip, head)
    + threads
    + extrude(:across, circle(radius * 1.9, corners: 6), head, head + radius * 1.3)
}

pub fn nut() -> Solid {
  extrude(:along, circle(13), -5, -3)
    + extrude(:along, circle(10, corners: 6), -3, 6)
    + flat(:along, circle(5), 6, :hole)
}

pub fn u_bolt() -> Solid {
  corners = geometry.polygon([(40, 30), (-24, 30), (-30, 24), (-30, -24), (-24, -30), (40, -30)])
  wire(corners.map(corner => project(corner.x, corner.y, 0)))
}

pub fn sleeve(outer: F64, inner: F64, length: F64) -> Solid {
  drum(outer, -length / 2.0, length / 2.0) + bore(inner, length / 2.0)
}

pub fn bushing() -> Solid { drum(9, -10, 7) + drum(13, 7, 10) + bore(6, 10) }

pub fn bearing(radius: F64) -> Solid {
  drum(radius, -7, 7)
    + recess(radius * 0.82, 7)
    + ring_of_holes(9, radius * 0.65, radius * 0.12, 7)
    + drum(radius * 0.48, 7, 8)
    + bore(radius * 0.3, 8)
}

pub fn rivet() -> Solid { drum(4, -10, 6) + drum(8, 6, 11, taper: 0.55) }

pub fn spring(radius: F64, height: F64, turns: Int) -> Solid {
  steps = 20 * turns
  coil = List.filled_by(
    steps + 1,
    i => Axis.up.place(polar(radius, 18.0 * F64(i)), height * (F64(i) / F64(steps) - 0.5)),
  )
  wire(coil)
}
