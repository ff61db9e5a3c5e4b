import ./hall { Name, Place, Pulpit }
import ./survey { PewReport, SeatReport }

fn pew_with(name: Name, verdicts: [Verdict]) -> PewReport {
  PewReport {
    pew: Pew { id: 0, name, place: Place { x: 0, y: 0 }, seats: verdicts.size },
    seats: verdicts.map(verdict => SeatReport { verdict, level: 0 }),
  }
}

fn one_pew(verdicts: [Verdict]) -> Survey { Survey { pews: [pew_with("1", verdicts)] } }

test "the headline says one voice only when no seat is marked" {
  expect headline(one_pew([:clear, :clear])) == "One voice at all 2 seats"
  expect headline(one_pew([:clear, :loud])) == "No echo, but 1 seat is too quiet or too loud"
  expect headline(one_pew([:quiet, :loud, :clear]))
    == "No echo, but 2 seats are too quiet or too loud"
  expect headline(one_pew([:quiet, :echo, :loud])) == "An echo at 1 of 3 seats"
  expect headline(Survey { pews: [] }) == "No seats are in use"
}

test "the gain counts echoes, and no other mark" {
  expect gain(one_pew([:echo, :quiet, :loud]), one_pew([:echo, :echo, :echo]))
    == "The delays bring the seats with an echo from 3 down to 1."
  expect gain(one_pew([:clear]), one_pew([:loud]))
    == "No seat would hear an echo even without delays."
}

test "each mark has its own list of seats" {
  seats = Survey {
    pews: [
      pew_with("1A", [:loud, :echo, :clear, :echo]),
      pew_with("2A", [:clear]),
      pew_with("3A", [:echo, :quiet]),
    ],
  }

  expect [Verdict.echo, :quiet, :loud].map(verdict => marked_seats(seats, verdict))
    == ["pew 1A (2, 4), pew 3A (1)", "pew 3A (2)", "pew 1A (1)"]
}

test "however a pew is turned, its seats are numbered as the sheet says" (pew: Pew) {
  scene = Scene { pulpit: Pulpit { place: pew.place }, speakers: [], pews: [pew] }
  expect conditions(scene).contains("Seat 1 is at the right-hand end as you sit in the pew.")

  // At an angle of 0 people face the front wall, with their right hands toward y = 0.
  right = (F64(pew.place.angle) - 90.0).to_radians()
  for seat in 1..pew.seats {
    (lower, higher) = (pew.seat_point(seat - 1), pew.seat_point(seat))
    expect ((lower.x - higher.x) * right.cos() + (lower.y - higher.y) * right.sin()).round() == 55.0
  }
}

test "the gain is true of any two counts of echoes" {
  (before, after) = (each(0..=3), each(0..=3))
  (undelayed, delayed) = (with_echoes(before), with_echoes(after))
  sentence = gain(delayed, undelayed)
  expect sentence.starts_with("No seat") == (before == 0 and after == 0)
  expect sentence.contains("from {before} down to {after}") == (after < before)
  expect sentence.contains("raise the seats with an echo from {before} to {after}")
    == (after > before)
}

fn with_echoes(count: Int) -> Survey {
  one_pew(List.filled_by(3, seat => if seat < count { Verdict.echo } else { :clear }))
}
