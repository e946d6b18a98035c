// Whether two leaders cross, worked out in whole numbers and apart from the code that places them.
import ./balloons { Spot }

// Each leader is its balloon's center and its tip.
pub fn do_cross(one: (Spot, Spot), other: (Spot, Spot)) -> Bool {
  separates(one, other) and separates(other, one)
}

fn separates(line: (Spot, Spot), ends: (Spot, Spot)) -> Bool {
  turn(line.0, line.1, ends.0) * turn(line.0, line.1, ends.1) < 0
}

fn turn(a: Spot, b: Spot, c: Spot) -> Int { (b.x - a.x) * (c.y - a.y) - (b.y - a.y) * (c.x - a.x) }
