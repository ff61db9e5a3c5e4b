const coarse = Desk { delay_step: 3000, longest_delay: 50_000, level_step: 30 }

test "a delay goes to the nearest step" {
  expect coarse.nearest(Setting { delay: 13_400 }).delay == 12_000
  expect coarse.nearest(Setting { delay: 13_600 }).delay == 15_000
}

test "a delay that would be negative is none at all" {
  expect coarse.nearest(Setting { delay: -9000 }).delay == 0
}

test "the longest delay is the last whole step, and not the limit itself" {
  expect coarse.nearest(Setting { delay: 50_000 }).delay == 48_000
  expect coarse.nearest(Setting { delay: 900_000 }).delay == 48_000
  expect Desk { delay_step: 5000, longest_delay: 4000 }.nearest(Setting { delay: 4000 }).delay == 0
}

test "a trim goes to the nearest step within the fader's travel" {
  trims = [-44, -46, 14, 16, -999, 999].map(trim => coarse.nearest(Setting { trim }).trim)
  expect trims == [-30, -60, 0, 30, -390, 90]
}

test "a delay is written with as many places as the step" {
  expect coarse.delay_text(12_000) == "12 ms"
  expect Desk {}.delay_text(12_000) == "12.0 ms"
  expect Desk { delay_step: 20 }.delay_text(12_300) == "12.30 ms"
  expect Desk { delay_step: 21 }.delay_text(12_306) == "12.306 ms"
}

expect [35, 0, -5].map(trim_text) == ["+3.5 dB", "0.0 dB", "−0.5 dB"]

test "every step of a desk is written exactly, and with the same number of places" (desk: Desk) {
  places = desk.delay_text(desk.delay_step).cut('.').1?.size
  for steps in 0..=200 {
    text = desk.delay_text(steps * desk.delay_step)
    expect text.cut('.').1?.size == places
    expect text.strip_suffix(" ms")?.to_float() == F64(steps * desk.delay_step) / 1000.0
  }
}

test "every level on a fader is written with its sign and one place" {
  for tenths in 1..=400 {
    number = "{tenths / 10}.{tenths % 10} dB"
    expect trim_text(tenths) == "+{number}" and trim_text(-tenths) == "−{number}"
  }
}
