fn pew_turned(angle: Angle) -> Pew {
  Pew { id: 1, name: "1A", place: Place { x: 500, y: 400, angle }, seats: 4 }
}

fn rounded(point: Point) -> (Int, Int) { (whole(point.x), whole(point.y)) }

expect [0, 180, 181, -180, 725].map(wrap_angle) == [0, 180, -179, 180, 5]

test "seats are spread evenly along a pew, and turn with it" {
  three = Pew { ..pew_turned(0), seats: 3 }
  expect [0, 1, 2].map(seat => rounded(three.seat_point(seat)))
    == [(500, 345), (500, 400), (500, 455)]

  turned = Pew { ..pew_turned(90), seats: 3 }
  expect rounded(turned.seat_point(0)) == (555, 400)
}

test "each seat is the nearest to itself, and an end seat to what's beyond it" {
  pew = pew_turned(each(0, 30, 90, -135))
  expect [-3, 0, 1, 2, 3, 9].map(seat => pew.seat_nearest(pew.seat_point(seat)))
    == [0, 0, 1, 2, 3, 3]
}

test "a bearing is measured from the way that a place is turned" {
  place = Place { x: 100, y: 100, angle: 170 }
  expect whole(place.bearing_of(Point { x: 0.0, y: 100.0 })) == 10
  expect whole(place.bearing_of(Point { x: 100.0, y: 200.0 })) == -80
}

test "a pew is stopped by a wall with all of its seats inside" {
  room = Room { depth: 2000, width: 1000 }
  expect room.fit(-50, 5000, 0, pew_turned(0).reach()) == Place { x: 28, y: 890 }
  expect room.fit(-50, 5000, 90, pew_turned(90).reach()) == Place { x: 110, y: 972, angle: 90 }
}
