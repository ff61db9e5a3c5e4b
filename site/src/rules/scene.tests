import ./hall { Place }

const scene = Scene {
  pulpit: Pulpit { place: Place { x: 0, y: 500 } },
  speakers: [Speaker { id: 1, name: "Rear", place: Place { x: 2000, y: 500 }, height: 120 }],
  pews: [
    Pew { id: 2, name: "Near", place: Place { x: 300, y: 500 }, seats: 3 },
    Pew { id: 3, name: "Far", place: Place { x: 3000, y: 500 }, seats: 1 },
  ],
}

fn alone(level: Level) -> Verdict { scene.verdict([Arrival { time: 0, level }]) }

test "there's a listener in every seat" {
  expect scene.listeners().map(listener => listener.seat.y) == [445.0, 500.0, 555.0, 500.0]
}

test "a setting moves its speaker's sound, and leaves the voice alone" {
  far = scene.listeners()[3]
  expect far.arrivals([Setting { delay: 60_000, trim: -25 }])
    == [Arrival { time: 87_440, level: 385 }, Arrival { time: 89_136, level: 615 }]
}

test "a seat is marked once it's more than 6 dB under the target, or 8 dB over" {
  expect [619, 620, 760, 761].map(alone) == [:quiet, :clear, :clear, :loud]
}

test "an echo is marked whatever the level" {
  expect scene.verdict([Arrival { time: 0, level: 300 }, Arrival { time: 90_000, level: 300 }])
    == :echo
}
