// Ready-made plans: a hall that's laid out from a few measurements, and the example church.
import ./hall { Name, Pew, Place, Room, SeatCount, Speaker, pew_depth, seat_width }
import ./plan { Plan, Service, max_pews }
import ./units { Centimeters, decibel, meter }

const first_row: Centimeters = 6 * meter
const row_spacing: Centimeters = meter
const aisle: Centimeters = 120

pub type Rows = Int where 1 <= it <= 50
pub type Blocks = Int where 1 <= it <= 4

// Rows of pews that face the front, in blocks with aisles between them.
pub data Seating { rows: Rows, blocks: Blocks, seats: SeatCount }

pub type Misfit = too_deep | too_wide | too_many_pews

fn Seating.width(self) -> Centimeters { @blocks * @seats * seat_width + (@blocks - 1) * aisle }

pub fn Seating.misfit(self, room: Room) -> Misfit? {
  if first_row + (@rows - 1) * row_spacing + pew_depth / 2 > room.depth { return :too_deep }
  if @width() >= room.width { return :too_wide }
  if @rows * @blocks > max_pews { :too_many_pews } else { none }
}

// A hall with its pews, and a speaker on either side of the pulpit.
pub fn lay_out(name: Name, room: Room, seating: Seating) -> Plan {
  require seating.misfit(room) is none

  var plan = Plan(name, room)
  for row in 0..seating.rows {
    for block in 0..seating.blocks { _ = plan.add_pew(pew_at(room, seating, row, block)) }
  }

  add_pair(
    edit plan,
    "Front",
    Place { x: 200, y: room.width / 6, angle: 10 },
    strength: 86 * decibel,
  )
  plan
}

// Pews are named by their row and their block, as in 3B.
fn pew_at(room: Room, seating: Seating, row: Int, block: Int) -> Pew {
  // Measuring from the middle rounds both sides alike.
  y = room.width / 2 + (2 * block + 1 - seating.blocks) * (seating.seats * seat_width + aisle) / 2
  Pew {
    id: 0,
    name: "{row + 1}{["A", "B", "C", "D"][block]}",
    place: Place { x: first_row + row * row_spacing, y },
    seats: seating.seats,
  }
}

// Adds a speaker at `left`, and its mirror image on the right.
fn add_pair(edit plan: Plan, name: Str, left: Place, strength: Int) {
  right = Place { x: left.x, y: plan.room.width - left.y, angle: -left.angle }
  _ = plan.add_speaker(Speaker { id: 0, name: "{name} left", place: left, strength })
  _ = plan.add_speaker(Speaker { id: 0, name: "{name} right", place: right, strength })
}

// A long hall with three pairs of speakers. Dawn prayer fills five rows, and needs just one pair.
pub fn example() -> Plan {
  room = Room { depth: 30 * meter, width: 13 * meter }
  var plan = lay_out("Saebit Church", room, Seating { rows: 23, blocks: 2, seats: 7 })
  add_pair(edit plan, "Middle", Place { x: 1150, y: 60, angle: 35 }, strength: 82 * decibel)
  add_pair(edit plan, "Rear", Place { x: 1950, y: 60, angle: 35 }, strength: 82 * decibel)

  _ = plan.add_service(Service {
    id: 0,
    name: "Dawn prayer",
    target: 62 * decibel,
    air: 14,
    speakers_off: Set.of(plan.speakers[2..].map(speaker => speaker.id)),
    pews_empty: Set.of(plan.pews[10..].map(pew => pew.id)),
  })

  plan
}
