import math
import ./hall { Angle, Coordinate, Pew, SeatCount }

// It's at ear height, so that distances on the plan are the whole distance.
const horn = Source { place: Place { x: 0, y: 1000 }, height: 120, spread: 90, strength: 900 }

fn heard_at(x: F64, y: F64) -> Arrival { horn.arrival_at(Point { x, y }, 20) }

test "sound takes 29.1 ms to go ten meters, and loses 20 dB on the way" {
  expect heard_at(1000.0, 1000.0) == Arrival { time: 29_136, level: 700 }
}

test "sound is slower in cold air" {
  expect horn.arrival_at(Point { x: 1000.0, y: 1000.0 }, 0).time == 30_184
}

test "a built-in delay makes the sound that much later, and no louder or fainter" {
  late = Source { ..horn, built_in_delay: 12_500 }
  expect late.arrival_at(Point { x: 1000.0, y: 1000.0 }, 20) == Arrival { time: 41_636, level: 700 }
}

test "height adds to the distance" {
  hung = Source { ..horn, height: 720 }
  expect hung.arrival_at(Point { x: 800.0, y: 1000.0 }, 20) == heard_at(1000.0, 1000.0)
}

test "a speaker loses 6 dB at either edge of its spread, and 20 dB behind it" {
  expect heard_at(707.1, 1707.1).level == 640 and heard_at(707.1, 292.9).level == 640

  turned = Source { ..horn, place: Place { ..horn.place, angle: 180 } }
  expect turned.arrival_at(Point { x: 1000.0, y: 1000.0 }, 20).level == 500
}

test "a speaker is loudest where it's aimed" {
  turned = Source { ..horn, place: Place { ..horn.place, angle: 90 } }
  expect turned.arrival_at(Point { x: 0.0, y: 2000.0 }, 20).level == 700
  expect turned.arrival_at(Point { x: 0.0, y: 0.0 }, 20).level == 500
}

test "a seat right at a speaker hears it at once, and no louder than at a meter" {
  expect heard_at(0.0, 1000.0) == Arrival { time: 0, level: 900 }
}

test "levels add as powers" {
  expect [[700], [700, 700], [600, 700], [700, 100]].map(levels => {
    combined_level(levels.map(level => Arrival { time: 0, level }))
  }) == [700, 730, 704, 700]
}

// README.md's acoustics, unrounded, in microseconds and tenths of a decibel. It shares no code with
// the real ones, and finds its angle from a dot product.
fn plain_arrival(source: Source, seat: Point, air: Celsius) -> (F64, F64) {
  (x, y) = ((seat.x - F64(source.place.x)) / 100.0, (seat.y - F64(source.place.y)) / 100.0)
  above_ears = F64(source.height) / 100.0 - 1.2
  meters = (x * x + y * y + above_ears * above_ears).sqrt()
  speed = 331.3 * ((273.15 + F64(air)) / 273.15).sqrt()
  edges = degrees_off_aim(source.place, x, y) / (F64(source.spread) / 2.0)
  doublings = max(meters, 1.0).log2()
  loss = 6.020_599_913 * doublings + min(6.0 * edges * edges, 20.0)
  (F64(source.built_in_delay) + 1_000_000.0 * meters / speed, F64(source.strength) - 10.0 * loss)
}

fn degrees_off_aim(place: Place, x: F64, y: F64) -> F64 {
  across_floor = (x * x + y * y).sqrt()
  if across_floor < 0.000_001 { return 0.0 }

  aim = F64(place.angle).to_radians()
  ((x * aim.cos() + y * aim.sin()) / across_floor).clamp(-1.0, 1.0).acos().to_degrees()
}

// An answer is rounded to a whole unit, so it's half of one out at most.
fn is_rounded(found: Int, exact: F64) -> Bool { F64(found).is_near(exact, 0.500_1) }

fn agrees_with_plain(source: Source, seat: Point, air: Celsius) -> Bool {
  (found, (time, level)) = (source.arrival_at(seat, air), plain_arrival(source, seat, air))
  is_rounded(found.time, time) and is_rounded(found.level, level)
}

test "any source reaches any seat as the plain formulas say" (
  source: Source,
  pew: Pew,
  air: Celsius,
) {
  for seat in 0..pew.seats { expect agrees_with_plain(source, pew.seat_point(seat), air) }
}

// Drawn seats are mostly far outside the spread, so this walks all round, from near to far.
test "the plain formulas hold in every direction" (source: Source, air: Celsius) {
  for centimeters in [0.5, 60.0, 130.0, 900.0, 11_000.0] {
    for degrees in 0..360 by 7 {
      turn = F64(degrees).to_radians()
      seat = source.place.point_at(centimeters * turn.cos(), centimeters * turn.sin())
      expect agrees_with_plain(source, seat, air)
    }
  }
}

test "a seat straight below a speaker is in its beam, however the pew is turned" (
  aim: Angle,
  spread: Spread,
) {
  // The pew's first seat is 275 cm from its middle, and comes out a rounding away from the speaker.
  for (x, y, angle) in [(30, 500, 180), (30, 500, -180), (305, 775, -90), (30, 1050, 0)] {
    pew = Pew { id: 0, name: "Pew", place: Place { x, y, angle }, seats: 11 }
    hung = Source { place: Place { x: 30, y: 775, angle: aim }, height: 220, spread, strength: 900 }
    expect hung.arrival_at(pew.seat_point(0), 20).level == 900
  }
}

test "a speaker loses no more than 6 dB at the seats that it faces, and no less at the others" (
  speaker: Speaker,
) {
  source = source_of(speaker)
  ahead = source.arrival_at(speaker.place.point_at(500.0, 0.0), 20).level
  for degrees in 0..360 {
    turn = F64(degrees).to_radians()
    seat = speaker.place.point_at(500.0 * turn.cos(), 500.0 * turn.sin())
    loss = ahead - source.arrival_at(seat, 20).level
    expect if speaker.faces(seat) { 0 <= loss <= 60 } else { 60 <= loss <= 200 }
  }
}

test "further away is never sooner or louder, and warmer air is never slower" (
  source: Source,
  air: Celsius,
  distance: Coordinate,
) {
  near = source.place.point_at(F64(distance), F64(distance) / 4.0)
  far = source.place.point_at(F64(distance + 40), F64(distance + 40) / 4.0)
  expect source.arrival_at(far, air).time > source.arrival_at(near, air).time
  expect source.arrival_at(far, air).level <= source.arrival_at(near, air).level
  expect source.arrival_at(far, 40).time <= source.arrival_at(far, air).time
}

// This reaches from the loudest sound to well past where one stops counting.
type Shortfall = Int where 0 <= it <= 50 * decibel
type OtherSounds = List<Shortfall> where it.size <= 16

test "any sounds add as their powers do, in any order" (loudest: Strength, others: OtherSounds) {
  levels = others.map(below => loudest - below) + [loudest]
  exact = 100.0 * math.sum(levels.map(level => F64(10).pow(F64(level) / 100.0))).log10()
  sounds = levels.map(level => Arrival { time: 0, level })

  // Sounds that are 40 dB down are left out, and sixteen of them come to 0.007 dB.
  expect F64(combined_level(sounds)).is_near(exact, 0.57)
  expect combined_level(sounds.reversed()) == combined_level(sounds)
}
