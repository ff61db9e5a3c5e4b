import random

test "dots that are apart stay where they are, even if another has to move past them" {
  wanted = [Point { x: 100.0, y: 50.0 }, Point { x: 101.0, y: 50.0 }, Point { x: 120.5, y: 50.0 }]
  dots = spread_out(wanted)
  expect dots[0] == wanted[0] and dots[2] == wanted[2]
  expect 18.0 <= dots[1].distance_to(wanted[1]) <= 22.0
}

test "the dots of sixteen speakers and the pulpit all end up apart, and on the chart" (seed: u32) {
  var rng = random.new(seed)
  (x, y, reach) = (rng.between(0, 180), rng.between(32, 119), rng.between(0, 200))
  dots = spread_out(List.filled_by(17, _ => Point {
    x: F64((x + rng.between(-reach, reach)).clamp(0, 180)),
    y: F64((y + rng.between(-reach, reach)).clamp(32, 119)),
  }))

  for i, dot in dots {
    expect 4.0 <= dot.x <= 196.0 and 27.0 <= dot.y <= 119.0
    expect dots[..i].all(other => (other.x - dot.x).hypot(other.y - dot.y) >= 18.5)
  }
}
