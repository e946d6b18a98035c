test "a hull leaves out the points within it and along its sides" {
  points =
    polygon([(2.0, 2.0), (4.0, 4.0), (0.0, 0.0), (2.0, 0.0), (0.0, 4.0), (4.0, 0.0), (0.0, 0.0)])
  expect hull(points) == polygon([(0.0, 0.0), (4.0, 0.0), (4.0, 4.0), (0.0, 4.0)])
  expect signed_area(hull(points)) == 16.0
}

test "a box may be dragged out from any corner" {
  expect Point(2.0, 3.0).is_between(Point(5.0, 0.0), Point(0.0, 5.0))
  expect not Point(2.0, 6.0).is_between(Point(5.0, 0.0), Point(0.0, 5.0))
}
