const elbow: List<Point> = [point(0, 0), point(30, 0), point(30, 40)]

test "a line is measured round its corners" {
  line = Line { points: elbow }
  expect line.length() == 70.0
  expect line.corners() == [0.0, 30.0, 70.0]
  expect line.at(50) == point(30, 20)
  expect line.at(-5) == point(0, 0) and line.at(99) == point(30, 40)
}

test "rounding swaps a corner for a quarter circle" {
  line = Line.rounded(elbow, 10)
  expect line.length().is_near(50.0 + 5.0 * pi, 0.1)
  expect line.corners().size == 2
}

expect Area.around(elbow) == Area.centred(point(15, 20), 30, 40)

test "two areas overlap only if they do both across and down" {
  square = Area.centred(point(0, 0), 10, 10)
  (x, y) = (each(-7.0, -5.0, 0.0, 5.0, 7.0), each(-7.0, -5.0, 0.0, 5.0, 7.0))
  expect square.overlaps(Area.centred(point(x, y), 2, 2)) == (x.abs() < 6.0 and y.abs() < 6.0)
}

test "a line meets an area that it's in or goes through, and not one that it goes by" {
  square = Area.centred(point(0, 0), 10, 10)
  expect square.meets(point(1, 1), point(2, 3)) and square.meets(point(1, 1), point(1, 1))
  expect square.meets(point(-9, 0), point(9, 0)) and square.meets(point(0, 9), point(9, 0))
  expect not square.meets(point(0, 11), point(11, 0)) and not square.meets(point(6, 0), point(9, 0))
}
