// Where the balloons go. There's a ring of seats around the edge of the sheet, too far apart for
// two balloons to touch, and arranging them only ever trades seats.

pub const radius = 16
pub const sheet_width = 1240
pub const sheet_height = 880

const margin = 26
const pitch = 36
const across = 33
const down = 23
pub const seat_count = 2 * (across + down)

// No balloon reaches further in from the edge than this.
pub const ring_depth = margin + radius

// A trade has to save this much, so that rounding can't keep two balloons trading forever.
const least_saving = 0.000001

pub data Spot { x: Int, y: Int }

// A balloon's ink reaches past its radius by half of its outline, which views/artwork.css makes at
// most 2 wide.
pub const outline_reach = 1
const inked = radius + outline_reach

pub spec fn are_apart(a: Spot, b: Spot) -> Bool {
  // The balloons' bounding squares are apart, so this covers a kit's square balloon too.
  a.x - b.x > 2 * inked or b.x - a.x > 2 * inked or a.y - b.y > 2 * inked or b.y - a.y > 2 * inked
}

pub spec fn is_on_sheet(spot: Spot) -> Bool {
  inked <= spot.x <= sheet_width - inked and inked <= spot.y <= sheet_height - inked
}

// Seats go clockwise from the top left corner.
fn seat(number: Int) -> Spot {
  (column, row) = if number < across {
    (number, 0)
  } else if number < across + down {
    (across, number - across)
  } else if number < 2 * across + down {
    (2 * across + down - number, down)
  } else {
    (0, seat_count - number)
  }

  Spot { x: margin + column * pitch, y: margin + row * pitch }
}

pub fn seats() -> List<Spot> { List.filled_by(seat_count, seat) }

// Returns the center of each target's balloon. Two leaders that cross get shorter by trading
// seats, so once no trade helps, none cross.
pub fn arrange(targets: [Spot]) -> List<Spot> {
  require targets.size <= seat_count
  claim result.size == targets.size
  claim every i, a in result {
    every j, b in result { i == j or are_apart(a, b) }
  }

  claim every center in result { is_on_sheet(center) }

  // The first seats are the targets', in order, and the rest are free.
  var ring = seats()
  var is_settled = false
  while not is_settled {
    is_settled = true
    for mine in 0..targets.size {
      other = best_trade(targets, ring, mine) else continue
      ring.swap(mine, other)
      is_settled = false
    }
  }

  ring.truncate(targets.size)
  ring
}

fn best_trade(targets: [Spot], ring: [Spot], mine: Int) -> Int? {
  var best: Int? = none
  var best_saving = least_saving
  for other, offered in ring {
    var saving = distance(targets[mine], ring[mine]) - distance(targets[mine], offered)
    if targets.get(other) is some(theirs) {
      saving += distance(theirs, offered) - distance(theirs, ring[mine])
    }

    if saving > best_saving {
      best = other
      best_saving = saving
    }
  }

  best
}

fn distance(a: Spot, b: Spot) -> F64 {
  (x, y) = (F64(a.x - b.x), F64(a.y - b.y))
  (x * x + y * y).sqrt()
}
