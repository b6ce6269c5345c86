fn square(left: Int, top: Int) -> Rect { Rect { left, top, right: left + 10, bottom: top + 10 } }

test "a rectangle slides just past an obstacle, whichever way it goes" {
  distances = Way.all.map(way => clearance([square(0, 0)], [square(2, 3)], way))
  expect distances == [8, 12, 7, 13]
}

test "it stays put beside an obstacle that it only touches" {
  expect clearance([square(0, 0)], [square(10, 0), square(0, 10)], :right) == 0
}

test "it stops in the first gap that's wide enough" {
  obstacles = [square(45, 0), square(0, 0), square(19, 0)]
  expect clearance([square(0, 0)], obstacles, :right) == 29
}

test "several rectangles slide as one" {
  expect clearance([square(0, 0), square(0, 20)], [square(0, 0), square(15, 20)], :right) == 25
}

expect bounds([square(0, 5), square(-3, 20)]) == Rect { left: -3, top: 5, right: 10, bottom: 30 }
