// The things that stand in the hall. On the plan the front wall is at the left, so `x` is measured
// from the front wall, and `y` from the wall on the preacher's left.
import json { Json }
import unicode
import ./units { Centimeters, Microseconds, decibel, meter, millisecond }

pub const longest_side: Centimeters = 80 * meter
pub const seat_width: Centimeters = 55
pub const pew_depth: Centimeters = 56
pub const max_name_letters = 40
pub const built_in_step: Microseconds = millisecond / 10

pub type Side = Int where 8 * meter <= it <= longest_side
pub type Coordinate = Int where 0 <= it <= longest_side
pub type Height = Int where 50 <= it <= 15 * meter
pub type Spread = Int where 30 <= it <= 180
pub type SeatCount = Int where 1 <= it <= 12

// A size is in bytes, of which a letter may take four.
pub type Name = Text where 1 <= it.size <= 4 * max_name_letters

// It's blank for a speaker that has an output of its own.
pub type OutputName = Text where it.size <= 4 * max_name_letters

// Degrees clockwise on the plan. At 0 a source points at the back wall, and a pew faces the front.
pub type Angle = Int where -180 <= it <= 180

// How loud a source is from one meter in front of it.
pub type Strength = Int where 40 * decibel <= it <= 110 * decibel

// How long a speaker holds its sound back by itself, before the desk adds anything.
pub type BuiltInDelay = Int where 0 <= it <= 100 * millisecond and it % built_in_step == 0

pub data Point { x: F64, y: F64 }
pub data Place is Json { x: Coordinate, y: Coordinate, angle: Angle = 0 }
pub data Room is Json { depth: Side, width: Side }
pub data Pulpit is Json { place: Place, voice: Strength = 68 * decibel }
pub data Pew is Json { key id: Int, name: Name, place: Place, seats: SeatCount = 6 }

pub data Speaker is Json {
  key id: Int,
  name: Name,
  place: Place,
  height: Height = 3 * meter,
  spread: Spread = 90,
  strength: Strength = 84 * decibel,
  has_delay: Bool = true,
  output: OutputName = "",
  built_in_delay: BuiltInDelay = 0,
}

// Brings any number of degrees into the range of an Angle.
pub fn wrap_angle(degrees: Int) -> Angle { 180 - (180 - degrees).floor_mod(360) }

pub fn Point.distance_to(self, other: Point) -> F64 { (other.x - @x).hypot(other.y - @y) }

// How many degrees clockwise `point` lies from the way that this place is turned, from -180 to 180.
pub fn Place.bearing_of(self, point: Point) -> F64 {
  own = @offset_of(point)
  own.y.atan2(own.x).to_degrees()
}

pub fn Place.point(self) -> Point { Point { x: F64(@x), y: F64(@y) } }

// The point that's `ahead` in the direction of this place's angle, and `aside` to the right of
// that.
pub fn Place.point_at(self, ahead: F64, aside: F64) -> Point {
  (sin, cos) = @sin_and_cos()
  Point { x: F64(@x) + ahead * cos - aside * sin, y: F64(@y) + ahead * sin + aside * cos }
}

// The reverse of `point_at`.
fn Place.offset_of(self, point: Point) -> Point {
  (sin, cos) = @sin_and_cos()
  (dx, dy) = (point.x - F64(@x), point.y - F64(@y))
  Point { x: dx * cos + dy * sin, y: dy * cos - dx * sin }
}

fn Place.sin_and_cos(self) -> (F64, F64) {
  radians = F64(@angle).to_radians()
  (radians.sin(), radians.cos())
}

// Sines are rounded, so a seat that's exactly on a line or a spot can come out this far from it, in
// degrees or in centimeters.
const rounding = 0.000_000_001

pub fn Place.is_over(self, seat: Point) -> Bool { @point().distance_to(seat) <= rounding }

// Whether the seat is within the speaker's spread, which takes in its edges and the spot below it.
pub fn Speaker.faces(self, seat: Point) -> Bool {
  @place.is_over(seat) or @place.bearing_of(seat).abs() <= F64(@spread) / 2.0 + rounding
}

pub fn Speaker.output_name(self) -> Str { unicode.trim(@output) }

pub fn Pew.length(self) -> Centimeters { @seats * seat_width }

// How far a seat is from the middle of its pew. Seat 0 is at the right hand of those who sit there.
pub fn Pew.seat_offset(self, seat: Int) -> F64 { F64((2 * seat + 1 - @seats) * seat_width) / 2.0 }

pub fn Pew.seat_point(self, seat: Int) -> Point { @place.point_at(0.0, @seat_offset(seat)) }

pub fn Pew.seat_nearest(self, point: Point) -> Int {
  whole(@place.offset_of(point).y / F64(seat_width) + F64(@seats - 1) / 2.0).clamp(0, @seats - 1)
}

// How far a thing reaches from its middle, along the hall and across it.
pub data Reach { x: Centimeters = 0, y: Centimeters = 0 }

pub fn Pew.reach(self) -> Reach {
  (sin, cos) = @place.sin_and_cos()
  (half_depth, half_length) = (F64(pew_depth) / 2.0, F64(@length()) / 2.0)
  Reach {
    x: whole(half_depth * cos.abs() + half_length * sin.abs()),
    y: whole(half_depth * sin.abs() + half_length * cos.abs()),
  }
}

// Whether the pew reaches into the box that has these two points as opposite corners.
pub fn Pew.touches(self, a: Point, b: Point) -> Bool {
  reach = @reach()
  overlaps(@place.x, reach.x, a.x, b.x) and overlaps(@place.y, reach.y, a.y, b.y)
}

fn overlaps(middle: Centimeters, reach: Centimeters, a: F64, b: F64) -> Bool {
  min(a, b) <= F64(middle + reach) and F64(middle - reach) <= max(a, b)
}

// The nearest place to (x, y) where a thing of this reach is within the walls.
pub fn Room.fit(self, x: Centimeters, y: Centimeters, angle: Angle, reach: Reach) -> Place {
  claim result.x <= @depth and result.y <= @width and result.angle == angle

  Place { x: fit_along(@depth, x, reach.x), y: fit_along(@width, y, reach.y), angle }
}

fn fit_along(side: Side, wanted: Centimeters, reach: Centimeters) -> Coordinate {
  margin = reach.clamp(0, side / 2)
  wanted.clamp(margin, side - margin)
}

pub fn whole(number: F64) -> Int { number.round().to_int_clamped() }
