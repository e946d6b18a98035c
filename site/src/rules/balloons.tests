import ./crossings { do_cross }

type X = Int where 60 <= it <= 1180
type Y = Int where 60 <= it <= 820

fn expect_tidy(targets: [Spot]) {
  centers = arrange(targets)
  for i, a in centers {
    for j, b in centers[..i] {
      expect (a.x - b.x).pow(2) + (a.y - b.y).pow(2) > 32 * 32
      expect not do_cross((a, targets[i]), (b, targets[j]))
    }
  }
}

test "a balloon goes to the nearest edge" {
  expect arrange([]) == []
  targets = [
    Spot { x: 600, y: 100 },
    Spot { x: 1100, y: 420 },
    Spot { x: 310, y: 800 },
    Spot { x: 90, y: 500 },
  ]
  expect arrange(targets).map(spot => (spot.x, spot.y))
    == [(602, 26), (1214, 422), (314, 854), (26, 494)]
}

test "balloons don't touch and leaders don't cross" (points: List<(X, Y)>) {
  expect_tidy(points.first_items(seat_count).map(((x, y)) => Spot { x, y }))
}

test "a full ring is tidy, even when every piece is in one corner" {
  expect_tidy(List.filled_by(seat_count, i => Spot { x: 80 + i % 7, y: 80 + i % 5 }))
}
