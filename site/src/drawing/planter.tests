test "every shape is used, and stays clear of the balloons around the edge" {
  expect Shape.all.all(shape => not shaped_like(shape).is_empty())
  for piece in pieces {
    expect piece.outline.all(point => point.is_between(Point(48, 48), Point(1192, 832)))
  }
}
