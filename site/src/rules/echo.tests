const rule = EchoRule {}

fn at(ms: Int, db: Int) -> Arrival { Arrival { time: ms * millisecond, level: db * decibel } }

fn roles(arrivals: [Arrival]) -> List<Role> {
  arrivals.map(sound => rule.blend(arrivals).role_of(sound))
}

test "a late sound is an echo only when it's loud enough" {
  expect roles([at(10, 70), at(60, 62)]) == [:voice, :echo]
  expect roles([at(10, 70), at(60, 58)]) == [:voice, :drowned]
}

test "the limits themselves count as on time, and as loud enough" {
  expect not rule.has_echo([at(10, 70), at(40, 70)])
  expect rule.has_echo([at(10, 70), Arrival { time: 40_001, level: 700 }])
  expect rule.has_echo([at(10, 70), at(60, 60)])
  expect not rule.has_echo([at(10, 70), Arrival { time: 60_000, level: 599 }])
}

test "a sound too faint to notice doesn't start the clock" {
  expect roles([at(0, 50), at(60, 70), at(80, 65)]) == [:drowned, :voice, :voice]
}

test "the loudest sound can itself be the echo" {
  expect roles([at(60, 70), at(10, 64)]) == [:echo, :voice]
}

test "sounds in between don't bridge the gap" {
  expect roles([at(50, 70), at(0, 70), at(25, 70)]) == [:echo, :voice, :voice]
}

test "one source alone never echoes" { expect not rule.has_echo([at(500, 20)]) }
