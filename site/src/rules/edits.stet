// The changes that a gesture makes. Each is a value, so it can be shown before it's saved.
import ./hall { Angle, Pew, Place, Point, Pulpit, Speaker, Spread, longest_side, whole, wrap_angle }
import ./plan { Plan }
import ./units { Centimeters }

pub type Piece = pulpit | speaker(Int) | pew(Int)

pub type Edit =
  | move(Piece, Place)
  | spread(Int, Spread)
  | fill(service: Int, pews: List<Int>, is_used: Bool)

pub const grid: Centimeters = 10
pub const turn_step = 5

pub fn place_of(plan: Plan, piece: Piece) -> Place? {
  match piece {
    :pulpit => plan.pulpit.place
    :speaker(id) => plan.speaker(id)?.place
    :pew(id) => plan.pew(id)?.place
  }
}

// An edit to a piece that has gone does nothing.
pub fn apply(edit plan: Plan, change: Edit) {
  match change {
    :move(:pulpit, place) => plan.put_pulpit(Pulpit { ..plan.pulpit, place })
    :move(:speaker(id), place) =>
      plan.put_speaker(Speaker { ..(plan.speaker(id) else return), place })
    :move(:pew(id), place) => plan.put_pew(Pew { ..(plan.pew(id) else return), place })
    :spread(id, spread) => plan.put_speaker(Speaker { ..(plan.speaker(id) else return), spread })
    :fill(id, pews, is_used) => {
      var service = plan.service(id) else return
      for pew in pews { service.set_pew(pew, is_used) }
      plan.put_service(service)
    }
  }
}

pub fn shifted(place: Place, dx: Centimeters, dy: Centimeters) -> Place {
  Place {
    ..place,
    x: (place.x + dx).clamp(0, longest_side),
    y: (place.y + dy).clamp(0, longest_side),
  }
}

pub fn turned(place: Place, degrees: Int) -> Place {
  Place { ..place, angle: wrap_angle(place.angle + degrees) }
}

// It's the distance that goes to the grid, and not the place, so a pew stays in line with its row.
pub fn dragged(place: Place, from: Point, to: Point) -> Place {
  shifted(place, snap(to.x - from.x, grid), snap(to.y - from.y, grid))
}

pub fn aimed_at(place: Place, target: Point) -> Place {
  angle: Angle = wrap_angle(snap(F64(place.angle) + place.bearing_of(target), turn_step))
  Place { ..place, angle }
}

// The spread that puts the edge of a speaker's beam through `edge`.
pub fn spread_through(place: Place, edge: Point) -> Spread {
  snap(2.0 * place.bearing_of(edge).abs(), turn_step).clamp(30, 180)
}

fn snap(number: F64, step: Int) -> Int { whole(number / F64(step)) * step }
