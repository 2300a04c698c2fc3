fn at(x: F64, y: F64) -> Point { Point { x, y } }

test "a path of straight pieces closes on its first point" {
  expect path("M 0 0 L 4 0 L 4 -3 Z") == [at(0.0, 0.0), at(4.0, 0.0), at(4.0, -3.0), at(0.0, 0.0)]
}

test "a curve passes through its middle and ends on its last point" {
  points = path("M 0 0 C 0 8 8 8 8 0")
  expect points[pieces_in_curve / 2] == at(4.0, 6.0)
  expect points.last() == at(8.0, 0.0)
}

test "a level line crosses a notched shape four times" {
  notched = path("M 8 0 L 4 4 L 0 0 L 0 8 L 8 8 Z")
  expect crossings(notched, 2.0) == [0.0, 2.0, 6.0, 8.0]
  expect crossings(notched, 9.0) == []
}

test "the distance is to the side of a piece, or to its end" {
  expect distance_to_piece(2.0, 3.0, at(0.0, 0.0), at(4.0, 0.0)) == 3.0
  expect distance_to_piece(7.0, 4.0, at(0.0, 0.0), at(4.0, 0.0)) == 5.0
  expect distance_to_piece(3.0, 4.0, at(0.0, 0.0), at(0.0, 0.0)) == 5.0
}
