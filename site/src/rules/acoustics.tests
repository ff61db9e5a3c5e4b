// It's at ear height, so that distances on the plan are the whole distance.
const horn = Source { place: Place { x: 0, y: 1000 }, height: 120, spread: 90, strength: 900 }

fn heard_at(x: F64, y: F64) -> Arrival { horn.arrival_at(Point { x, y }, 20) }

test "sound takes 29.1 ms to go ten meters, and loses 20 dB on the way" {
  expect heard_at(1000.0, 1000.0) == Arrival { time: 29_136, level: 700 }
}

test "sound is slower in cold air" {
  expect horn.arrival_at(Point { x: 1000.0, y: 1000.0 }, 0).time == 30_184
}

test "height adds to the distance" {
  hung = Source { ..horn, height: 720 }
  expect hung.arrival_at(Point { x: 800.0, y: 1000.0 }, 20) == heard_at(1000.0, 1000.0)
}

test "a speaker loses 6 dB at either edge of its spread, and 20 dB behind it" {
  expect heard_at(707.1, 1707.1).level == 640 and heard_at(707.1, 292.9).level == 640

  turned = Source { ..horn, place: Place { ..horn.place, angle: 180 } }
  expect turned.arrival_at(Point { x: 1000.0, y: 1000.0 }, 20).level == 500
}

test "a speaker is loudest where it's aimed" {
  turned = Source { ..horn, place: Place { ..horn.place, angle: 90 } }
  expect turned.arrival_at(Point { x: 0.0, y: 2000.0 }, 20).level == 700
  expect turned.arrival_at(Point { x: 0.0, y: 0.0 }, 20).level == 500
}

test "a seat right at a speaker hears it at once, and no louder than at a meter" {
  expect heard_at(0.0, 1000.0) == Arrival { time: 0, level: 900 }
}

test "levels add as powers" {
  expect [[700], [700, 700], [600, 700], [700, 100]].map(levels => {
    combined_level(levels.map(level => Arrival { time: 0, level }))
  }) == [700, 730, 704, 700]
}
