const place = Place { x: 503, y: 397, angle: 170 }

test "a drag goes by whole steps from where the piece was" {
  expect dragged(place, Point { x: 510.0, y: 400.0 }, Point { x: 636.0, y: 396.0 })
    == Place { ..place, x: 633 }
}

test "a drag far outside the plan stops at its edge" {
  expect dragged(place, place.point(), Point { x: -9000.0, y: 90_000.0 })
    == Place { ..place, x: 0, y: 8000 }
}

test "aiming can go past the half turn" {
  expect aimed_at(place, Point { x: 403.0, y: 299.0 }).angle == -135
  expect turned(place, 15).angle == -175
}

test "either edge sets the spread, within its limits" {
  ahead = Place { x: 0, y: 500 }
  edges = [(100.0, 400.0), (100.0, 600.0), (100.0, 500.0), (-100.0, 510.0)]
  expect edges.map(((x, y)) => spread_through(ahead, Point { x, y })) == [90, 90, 30, 180]
}
