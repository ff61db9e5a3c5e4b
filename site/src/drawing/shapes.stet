// The geometry of the plan's drawing, whose units are centimeters.
import ../rules/hall { Place, Room, Spread }

// How much to enlarge symbols and labels, so that they look about the same in a hall of any size.
pub fn symbol_scale(room: Room) -> F64 { F64(max(room.depth, 2 * room.width)) / 3000.0 }

// The space round the walls, for the rulers.
pub fn margin(room: Room) -> F64 { 90.0 * symbol_scale(room) }

pub fn view_box(room: Room) -> Text {
  edge = margin(room)
  "{-edge} {-edge} {F64(room.depth) + 2.0 * edge} {F64(room.width) + 2.0 * edge}"
}

// Each thing is drawn at the origin, at an angle of 0. This transform puts it in its place.
pub fn placement(place: Place) -> Text { "translate({place.x} {place.y}) rotate({place.angle})" }

// Part of a circle round the origin, with the x axis through its middle.
pub fn arc(spread: Spread, radius: F64) -> Text {
  half = (F64(spread) / 2.0).to_radians()
  (x, y) = ((radius * half.cos()).round(), (radius * half.sin()).round())
  "M {x} {-y} A {radius} {radius} 0 0 1 {x} {y}"
}
