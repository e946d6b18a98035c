// Draws simple solids as a technical illustrator would, seen from above, behind and to one side.
import ./geometry { Point, signed_area }

// Each axis points toward the viewer's side: to the machine's rear, its top and its left.
pub type Axis = along | up | across

// How a face is painted. The last three are strokes, and the others are filled.
pub type Tone = light | middle | dark | hole | line | wire_edge | wire

pub fn Tone.is_stroke(self) -> Bool { self is :line | :wire_edge | :wire }

pub data Face { points: List<Point>, tone: Tone }

// Later faces are painted over earlier ones.
pub type Solid = List<Face>

// Two edges whose directions have at least this cosine are part of one curved surface.
const smooth = 0.9

pub fn project(along: F64, up: F64, across: F64) -> Point {
  Point(0.766, 0.282) * along + Point(0.0, -0.899) * up + Point(-0.643, 0.336) * across
}

// Projects a point of the plane that crosses this axis at `depth`.
pub fn Axis.place(self, point: Point, depth: F64) -> Point {
  match self {
    :along => project(depth, point.y, point.x)
    :up => project(point.x, depth, point.y)
    :across => project(point.x, point.y, depth)
  }
}

table end_tone(axis: Axis) -> Tone {
  :up     => :light
  :across => :middle
  :along  => :dark
}

table side_tone(axis: Axis, is_level: Bool) -> Tone {
  :along | false => :middle
  :up    | true  => :middle
  _      | true  => :light
  _      | false => :dark
}

pub fn flat(axis: Axis, profile: [Point], depth: F64, tone: Tone) -> Solid {
  [Face { points: profile.map(point => axis.place(point, depth)), tone }]
}

pub fn wire(points: List<Point>) -> Solid {
  [Face { points, tone: :wire_edge }, Face { points, tone: :wire }]
}

// Pushes a profile along an axis from `far` to `near`, where it's `taper` times as large.
pub fn extrude(axis: Axis, profile: [Point], far: F64, near: F64, taper: F64 = 1.0) -> Solid {
  back = profile.map(point => axis.place(point, far))
  front = profile.map(point => axis.place(point * taper, near))
  strips = visible_strips(profile, back, front)
    .sorted_by(strip => strip.sum(i => profile[i].x + profile[i].y) / F64(strip.size))

  sides = strips.map(strip => {
    chord = profile[strip[strip.size - 1]] - profile[strip[0]]
    Face {
      points: strip.map(i => back[i]) + strip.reversed().map(i => front[i]),
      tone: side_tone(axis, chord.x.abs() > chord.y.abs()),
    }
  })

  sides + [Face { points: front, tone: end_tone(axis) }]
}

// Returns the profile's corners along each surface that faces the viewer, from crease to crease.
fn visible_strips(profile: [Point], back: [Point], front: [Point]) -> List<List<Int>> {
  winding = signed_area(front)
  var strips = List<List<Int>>()
  for i in 0..profile.size {
    next = (i + 1) % profile.size
    if signed_area([back[i], back[next], front[next], front[i]]) * winding <= 0.0 { continue }
    if edit strips.last() is some(strip) and strip.last() == i and is_smooth(profile, i) {
      strip.push(next)
    } else {
      strips.push([i, next])
    }
  }

  // A surface may run on through the corner where the profile starts.
  if strips.size > 1
      and strips[0][0] == 0
      and strips[strips.size - 1].last() == 0
      and is_smooth(profile, 0) {
    last = strips.remove(strips.size - 1)
    strips[0] = last + strips[0][1..]
  }

  strips
}

fn is_smooth(profile: [Point], corner: Int) -> Bool {
  arriving = profile[corner] - profile[(corner + profile.size - 1) % profile.size]
  leaving = profile[(corner + 1) % profile.size] - profile[corner]
  arriving.dot(leaving) >= smooth * arriving.length() * leaving.length()
}
