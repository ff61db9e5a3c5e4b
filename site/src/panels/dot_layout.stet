// Moves the chart's numbered dots just far enough that none hides another. It works in the pixels
// of the narrowest chart. A wider one is only stretched, so its dots are further apart still.
import ../rules/hall { Point }

// seat_panel.css keeps the chart at least this wide, down to a screen of 320 pixels.
pub const narrowest = 200

// The middles of the dots stay within these, clear of the scales and the captions.
const left = 4
const right = narrowest - 4
const top = 27
pub const bottom = 119

const spacing = 19.0
const grid = 4

// A dot stays where it's wanted, unless an earlier one is in the way.
pub fn spread_out(wanted: [Point]) -> List<Point> {
  var placed = List<Point>(), crowded = List<Int>()
  for i, point in wanted {
    if point.x >= F64(left) and is_free(point, placed) {
      placed.push(point)
    } else {
      crowded.push(i)
    }
  }

  var dots: List<Point> = wanted
  for i in crowded {
    dots[i] = nearest_free(wanted[i], placed)
    placed.push(dots[i])
  }

  dots
}

fn is_free(point: Point, placed: [Point]) -> Bool {
  placed.all(other => other.distance_to(point) >= spacing)
}

// There's room for about three times as many dots as a plan has sources.
fn nearest_free(wanted: Point, placed: [Point]) -> Point {
  var best = wanted, least = F64.infinity()
  for x in left..=right by grid {
    for y in top..=bottom by grid {
      point = Point { x: F64(x), y: F64(y) }
      distance = point.distance_to(wanted)
      if distance < least and is_free(point, placed) { (best, least) = (point, distance) }
    }
  }

  best
}
