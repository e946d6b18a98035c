// Each shape that the illustrator has drawn. A shape says what a piece looks like, and only the
// author says which part it is.
import ./castings
import ./hardware
import ./solids { Solid }

pub type Material = paint | steel | rubber | plastic

// A balloon's leader ends at (x, y) from the shape's origin, which has to be on the shape.
pub table Shape  | title: Str          | material: Material | x: Int | y: Int {
  toolbar        | "Toolbar"           | :paint             | 50     | -48
  end_cap        | "End cap"           | :rubber            | -10    | 2
  u_bolt         | "U-bolt"            | :steel             | -2     | -28
  mounting_plate | "Mounting plate"    | :paint             | 6      | -36
  nut            | "Flange nut"        | :steel             | -2     | -7
  parallel_arm   | "Parallel arm"      | :paint             | -28    | -8
  bushing        | "Bushing"           | :plastic           | 3      | -5
  pivot_bolt     | "Pivot bolt"        | :steel             | -20    | 10
  big_spring     | "Down-force spring" | :steel             | 0      | -44
  shank          | "Shank"             | :paint             | -20    | 56
  hopper         | "Hopper"            | :plastic           | 58     | 12
  lid            | "Hopper lid"        | :plastic           | -32    | -6
  sprocket       | "Sprocket"          | :steel             | 6      | -17
  meter_housing  | "Meter housing"     | :paint             | 12     | -48
  seal           | "Meter seal"        | :rubber            | 0      | -24
  brush          | "Meter brush"       | :steel             | 0      | -22
  seed_plate     | "Seed plate"        | :plastic           | 0      | -24
  meter_cover    | "Meter cover"       | :paint             | -4     | -20
  knob           | "Knob"              | :rubber            | -5     | 2
  shim           | "Shim"              | :steel             | 0      | 12
  blade          | "Opener blade"      | :steel             | -36    | 14
  blade_bearing  | "Opener bearing"    | :steel             | -14    | 6
  hub_cap        | "Hub cap"           | :paint             | -14    | 8
  rivet          | "Rivet"             | :steel             | -6     | 3
  axle_bolt      | "Axle bolt"         | :steel             | -19    | 10
  gauge_arm      | "Gauge wheel arm"   | :paint             | -3     | 2
  tire           | "Gauge tire"        | :rubber            | -4     | 55
  rim            | "Gauge rim"         | :plastic           | -2     | 39
  wheel_bearing  | "Wheel bearing"     | :steel             | -2     | 14
  seed_tube      | "Seed tube"         | :plastic           | 12     | 56
  sensor         | "Seed sensor"       | :rubber            | 5      | 12
  tube_guard     | "Tube guard"        | :steel             | -4     | 14
  tail_bracket   | "Tail bracket"      | :paint             | -14    | -6
  small_spring   | "Closing spring"    | :steel             | 9      | 0
  lever          | "Pressure lever"    | :steel             | -3     | 2
  closing_wheel  | "Closing wheel"     | :rubber            | 18     | 36
  cleaner_arm    | "Row cleaner arm"   | :paint             | -3     | 2
  cleaner_wheel  | "Row cleaner wheel" | :steel             | -20    | 10
}

pub table solid(shape: Shape) -> Solid {
  :toolbar        => castings.toolbar()
  :end_cap        => castings.end_cap()
  :u_bolt         => hardware.u_bolt()
  :mounting_plate => castings.mounting_plate()
  :nut            => hardware.nut()
  :parallel_arm   => castings.link(68, 0, 14)
  :bushing        => hardware.bushing()
  :pivot_bolt     => hardware.bolt(5.5, 48)
  :big_spring     => hardware.spring(17, 100, 6)
  :shank          => castings.shank()
  :hopper         => castings.hopper()
  :lid            => castings.lid()
  :sprocket       => castings.sprocket()
  :meter_housing  => castings.meter_housing()
  :seal           => hardware.sleeve(30, 23, 4)
  :brush          => castings.brush()
  :seed_plate     => castings.seed_plate()
  :meter_cover    => castings.meter_cover()
  :knob           => castings.knob()
  :shim           => hardware.sleeve(17, 8, 2)
  :blade          => castings.blade()
  :blade_bearing  => hardware.bearing(21)
  :hub_cap        => castings.hub_cap()
  :rivet          => hardware.rivet()
  :axle_bolt      => hardware.bolt(7.5, 38)
  :gauge_arm      => castings.link(26, 38, 14)
  :tire           => castings.tire()
  :rim            => castings.rim()
  :wheel_bearing  => hardware.bearing(17)
  :seed_tube      => castings.seed_tube()
  :sensor         => castings.sensor()
  :tube_guard     => castings.tube_guard()
  :tail_bracket   => castings.tail_bracket()
  :small_spring   => hardware.spring(10, 66, 5)
  :lever          => castings.link(36, 34, 8)
  :closing_wheel  => castings.closing_wheel()
  :cleaner_arm    => castings.link(40, 30, 12)
  :cleaner_wheel  => castings.cleaner_wheel()
}
