test "a box shows three faces, each in its own tone" (axis: Axis) {
  square = geometry.polygon([(0.0, 0.0), (9.0, 0.0), (9.0, 9.0), (0.0, 9.0)])
  expect extrude(axis, square, 0.0, 9.0).map(face => "{face.tone.name}").sorted()
    == ["dark", "light", "middle"]
}

test "a cylinder shows one end and one unbroken side" (axis: Axis) {
  expect extrude(axis, geometry.circle(9.0), 0.0, 9.0).size == 2
}
