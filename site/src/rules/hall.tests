fn pew_turned(angle: Angle) -> Pew {
  Pew { id: 1, name: "1A", place: Place { x: 500, y: 400, angle }, seats: 4 }
}

fn rounded(point: Point) -> (Int, Int) { (whole(point.x), whole(point.y)) }

expect [0, 180, 181, -180, 725].map(wrap_angle) == [0, 180, -179, 180, 5]

test "seats are spread evenly along a pew, and turn with it" {
  three = Pew { ..pew_turned(0), seats: 3 }
  expect [0, 1, 2].map(seat => rounded(three.seat_point(seat)))
    == [(500, 345), (500, 400), (500, 455)]

  turned = Pew { ..pew_turned(90), seats: 3 }
  expect rounded(turned.seat_point(0)) == (555, 400)
}

test "each seat is the nearest to itself, and an end seat to what's beyond it" {
  pew = pew_turned(each(0, 30, 90, -135))
  expect [-3, 0, 1, 2, 3, 9].map(seat => pew.seat_nearest(pew.seat_point(seat)))
    == [0, 0, 1, 2, 3, 3]
}

test "a bearing is measured from the way that a place is turned" {
  place = Place { x: 100, y: 100, angle: 170 }
  expect whole(place.bearing_of(Point { x: 0.0, y: 100.0 })) == 10
  expect whole(place.bearing_of(Point { x: 100.0, y: 200.0 })) == -80
}

test "a pew is stopped by a wall with all of its seats inside" {
  room = Room { depth: 2000, width: 1000 }
  expect room.fit(-50, 5000, 0, pew_turned(0).reach()) == Place { x: 28, y: 890 }
  expect room.fit(-50, 5000, 90, pew_turned(90).reach()) == Place { x: 110, y: 972, angle: 90 }
}

fn speaker_at(place: Place, spread: Spread) -> Speaker {
  Speaker { id: 0, name: "Speaker", place, spread }
}

test "a seat on either edge of a spread is within it, and one half a degree further out isn't" {
  // These lie at 0°, 45°, 90° and so on from the speaker.
  around = [(1, 0), (1, 1), (0, 1), (-1, 1), (-1, 0), (-1, -1), (0, -1), (1, -1)]
  for i, (x, y) in around {
    seat = Point { x: F64(1000 + 700 * x), y: F64(1000 + 700 * y) }
    for half in 16..=90 {
      for side in [-1, 1] {
        place = Place { x: 1000, y: 1000, angle: wrap_angle(45 * i + side * half) }
        expect speaker_at(place, 2 * half).faces(seat)
        expect not speaker_at(place, 2 * half - 1).faces(seat)
      }
    }
  }
}

test "a seat straight below a speaker is within its spread, however either is turned" (
  angle: Angle,
) {
  speaker = speaker_at(Place { x: 30, y: 775, angle }, 30)
  turned = Pew { id: 0, name: "Pew", place: Place { x: 30, y: 500, angle: 180 }, seats: 11 }
  expect speaker.faces(speaker.place.point()) and speaker.faces(turned.seat_point(0))
  expect not speaker.faces(speaker.place.point_at(-0.5, 0.0))
}

test "any pew's seats are 55 cm apart, across its direction and even about its middle" (pew: Pew) {
  turn = F64(pew.place.angle).to_radians()
  for seat in 0..pew.seats {
    along = 55.0 * (F64(seat) - F64(pew.seats - 1) / 2.0)
    expect pew.seat_point(seat).x.is_near(F64(pew.place.x) - along * turn.sin(), 0.000_001)
    expect pew.seat_point(seat).y.is_near(F64(pew.place.y) + along * turn.cos(), 0.000_001)
  }
}
