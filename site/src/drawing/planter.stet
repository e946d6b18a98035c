// The exploded view of the Meadowlark planter: its toolbar, and one row unit.
import ./geometry { Point }
import ./shapes { Shape }
import ./solids { Axis, Tone }

// Pieces that are pulled apart along one line, which passes through (x, y). Each has its distance
// toward the viewer, and they're listed from far to near.
data Run { axis: Axis, x: F64, y: F64, stops: List<(Shape, F64)> }

fn run(axis: Axis, x: F64, y: F64, stops: List<(Shape, F64)>) -> Run { Run { axis, x, y, stops } }

// Saved work knows a piece by its place in this list, so the order mustn't change.
const runs: List<Run> = [
  run(:across, 240, 178, [(:toolbar, 0), (:end_cap, 215)]),
  run(:along, 218, 117, [(:u_bolt, -60)]),
  run(:along, 154, 151, [(:u_bolt, -60)]),
  run(:along, 332, 236, [(:mounting_plate, 0)]),
  run(:along, 352, 199, [(:nut, 66)]),
  run(:along, 352, 257, [(:nut, 66)]),
  run(:up, 478, 262, [(:big_spring, 0)]),
  run(:across, 432, 346, [(:parallel_arm, 0)]),
  run(:across, 380, 327, [(:bushing, 72), (:pivot_bolt, 160)]),
  run(:across, 432, 402, [(:parallel_arm, 0)]),
  run(:across, 380, 383, [(:bushing, 72), (:pivot_bolt, 160)]),
  run(:up, 630, 420, [(:shank, 0), (:hopper, 205), (:lid, 340)]),
  run(:across, 1000, 232, [
    (:sprocket, -230), (:meter_housing, -115), (:seal, -5), (:brush, 62), (:seed_plate, 150),
    (:meter_cover, 255), (:knob, 355),
  ]),
  run(:across, 612, 499, [
    (:shim, 90), (:blade, 225), (:blade_bearing, 360), (:hub_cap, 440), (:axle_bolt, 545),
  ]),
  run(:across, 316, 622, [(:rivet, 66)]),
  run(:across, 660, 628, [(:gauge_arm, 0)]),
  run(:across, 640, 655, [(:tire, 125), (:rim, 275), (:wheel_bearing, 372)]),
  run(:up, 738, 640, [(:tube_guard, -150), (:seed_tube, 0)]),
  run(:along, 738, 622, [(:sensor, 72)]),
  run(:along, 716, 438, [(:tail_bracket, 170)]),
  run(:up, 944, 446, [(:small_spring, 0)]),
  run(:up, 1040, 424, [(:lever, 0)]),
  run(:across, 1000, 640, [
    (:wheel_bearing, -225), (:closing_wheel, -115), (:closing_wheel, 75), (:wheel_bearing, 185),
    (:axle_bolt, 270),
  ]),
  run(:across, 256, 510, [(:cleaner_arm, 0)]),
  run(:across, 225, 526, [(:cleaner_wheel, 100), (:axle_bolt, 215)]),
]

// A face, with its points written for SVG.
pub data Facet { points: Text, tone: Tone }

// `anchor` is where a leader ends, and `outline` is the convex hull. All are on the sheet.
pub data Drawn {
  key id: Int,
  shape: Shape,
  anchor: Point,
  outline: List<Point>,
  facets: List<Facet>,
}

pub const pieces: List<Drawn> = draw_pieces()

// The dashed lines that show how the pieces go together.
pub const guides: List<Text> = runs.map(line => {
  depths = (line.stops.map(piece => piece.1) + [0.0]).sorted()
  geometry.svg_points(depths.map(depth => line.at(depth)))
})

fn Run.at(self, depth: F64) -> Point { Point(@x, @y) + @axis.place(Point(0, 0), depth) }

fn draw_pieces() -> List<Drawn> {
  var drawn = List<Drawn>()
  for line in runs {
    for (shape, depth) in line.stops { drawn.push(draw(drawn.size, shape, line.at(depth))) }
  }

  drawn
}

fn draw(id: Int, shape: Shape, origin: Point) -> Drawn {
  var faces = shapes.solid(shape)
  for edit face in faces {
    face.points = geometry.shifted(face.points, origin.x, origin.y)
  }

  Drawn {
    id,
    shape,
    anchor: origin + Point(F64(shape.x), F64(shape.y)),
    outline: geometry.hull(faces.flat_map(face => face.points)),
    facets: faces.map(face => Facet { points: geometry.svg_points(face.points), tone: face.tone }),
  }
}

pub fn shaped_like(shape: Shape) -> List<Int> {
  pieces.filter_map(piece => if piece.shape == shape { some(piece.id) } else { none })
}
