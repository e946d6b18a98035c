test "a hull leaves out the points within it and along its sides" {
  points =
    polygon([(2.0, 2.0), (4.0, 4.0), (0.0, 0.0), (2.0, 0.0), (0.0, 4.0), (4.0, 0.0), (0.0, 0.0)])
  expect hull(points) == polygon([(0.0, 0.0), (4.0, 0.0), (4.0, 4.0), (0.0, 4.0)])
  expect signed_area(hull(points)) == 16.0
}

test "a box may be dragged out from any corner" {
  expect Point(2.0, 3.0).is_between(Point(5.0, 0.0), Point(0.0, 5.0))
  expect not Point(2.0, 6.0).is_between(Point(5.0, 0.0), Point(0.0, 5.0))
}

test "a line crosses a rectangle only if some of it is inside" {
  box = Rectangle { center: Point(10, 10), half_size: Point(4, 2) }
  expect box.is_crossed_by(Point(0, 10), Point(20, 10))
  expect box.is_crossed_by(Point(10, 0), Point(10, 9))
  expect box.is_crossed_by(Point(9, 9), Point(9, 9))
  expect box.is_crossed_by(Point(0, 15), Point(15, 0))
  expect not box.is_crossed_by(Point(0, 13), Point(13, 0))
  expect not box.is_crossed_by(Point(10, 0), Point(10, 7))
}

test "long sides get points along them" {
  expect along(polygon([(0.0, 0.0), (8.0, 0.0), (8.0, 6.0)]), 6.0)
    == polygon([(0.0, 0.0), (4.0, 0.0), (8.0, 0.0), (8.0, 6.0), (4.0, 3.0)])
}

test "a point is near a shape from inside it, beside it or off a corner, and near a line likewise" {
  square = hull(polygon([(0.0, 0.0), (0.0, 20.0), (20.0, 20.0), (20.0, 0.0)]))
  expect [Point(10, 10), Point(24, 10), Point(23, 23)].all(point => is_near(point, square, 5.0))
  expect not [Point(25, 10), Point(24, 24)].any(point => is_near(point, square, 5.0))
  line = polygon([(0.0, 0.0), (20.0, 0.0)])
  expect is_near(Point(10, -4), line, 5.0) and not is_near(Point(30, 0), line, 5.0)
}
