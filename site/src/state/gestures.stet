// What the pointer and the keys do to the pieces on the plan.
import page
import ../rules/edits {
  Edit, Piece, aimed_at, apply, dragged, grid, place_of, shifted, spread_through, turn_step, turned,
}
import ../rules/hall { Point }
import ../rules/hearing { SeatId }
import ../rules/units { meter }
import ./listening
import ./session
import ./store

// The part of a piece that's held.
pub type Grip = body | aim | edge

// With `fill`, the pews stay where they are, and a press or a sweep chooses which are in use.
pub type Tool = arrange | fill

pub var tool = Tool.arrange

type Drag {
  pointer: Int,
  piece: Piece,
  grip: Grip,
  from: Point,
  pressed_at: Point,
  has_moved: Bool = false,
}

// A press that strays by fewer pixels than this is a click, and moves nothing.
const slack = 4.0

var drag: Drag? = none

pub fn pick_tool(tool: Tool) {
  cancel()
  @tool = tool
}

// Enter or Space on a piece does what a click would.
pub fn activate(piece: Piece) {
  if pew_to_fill(piece) is some(id) {
    session.change_service(service => service.set_pew(id, not service.uses_pew(id)))
  } else {
    choose(piece)
  }
}

fn pew_to_fill(piece: Piece) -> Int? {
  if @tool == :fill and piece is :pew(id) { id } else { none }
}

fn on_screen(event: PointerEvent) -> Point { Point { x: event.client_x, y: event.client_y } }

// The floor is measured each time, since the plan may have been zoomed or scrolled.
fn in_hall(event: PointerEvent) -> Point? {
  floor = try page.rect("#floor")
  if floor.width <= 0.0 { return none }

  scale = F64(store.saved.room.depth) / floor.width
  Point { x: (event.client_x - floor.x) * scale, y: (event.client_y - floor.y) * scale }
}

pub fn grab(event: PointerEvent, piece: Piece, grip: Grip) {
  // Otherwise the frame round the plan would take this as the start of a pan.
  event.stop_propagation()
  if event.button != 0 or is_held_by_another(event.id) { return }

  from = in_hall(event) else return
  @drag = Drag { pointer: event.id, piece, grip, from, pressed_at: on_screen(event) }
  if pew_to_fill(piece) is some(id) { return store.show_preview(sweep(id, [id])) }

  choose(piece, near: from)
}

// A piece that another tab removes from under a finger never hears it lift, so that hold doesn't
// count.
fn is_held_by_another(pointer: Int) -> Bool {
  @drag is some(held) and held.pointer != pointer and place_of(store.saved, held.piece) is not none
}

// Choosing a pew chooses one of its seats too.
fn choose(piece: Piece, near: Point? = none) {
  session.select(piece)
  if piece is :pew(id) and store.saved.pew(id) is some(pew) {
    listening.sit_at(SeatId { pew: id, seat: near.map(point => pew.seat_nearest(point)) else 0 })
  }
}

pub fn follow(event: PointerEvent) {
  held = @drag else return
  if held.pointer != event.id { return }
  if not held.has_moved and held.pressed_at.distance_to(on_screen(event)) < slack { return }

  store.show_preview(edit_for(held, in_hall(event) else return))
  @drag = Drag { ..held, has_moved: true }
}

fn edit_for(held: Drag, pointer: Point) -> Edit? {
  if pew_to_fill(held.piece) is some(id) {
    return sweep(
      id,
      store.saved.pews.filter(pew => pew.touches(held.from, pointer)).map(pew => pew.id),
    )
  }

  place = try place_of(store.saved, held.piece)
  match (held.grip, held.piece) {
    (:body, piece) => :move(piece, dragged(place, held.from, pointer))
    (:aim, piece) => :move(piece, aimed_at(place, pointer))
    (:edge, :speaker(id)) => :spread(id, spread_through(place, pointer))
    (:edge, _) => none
  }
}

// A sweep fills its pews if the one that it began on was empty, and otherwise empties them.
fn sweep(first: Int, pews: [Int]) -> Edit {
  service = session.saved_service
  :fill(service: service.id, pews: pews, is_used: not service.uses_pew(first))
}

pub fn release(event: PointerEvent) {
  if @drag?.pointer != event.id { return }

  @drag = none
  store.keep_preview()
}

// Puts back whatever is being dragged. It returns false if nothing is.
pub fn cancel() -> ignorable Bool {
  store.show_preview(none)
  replace(edit @drag, none) is not none
}

// The arrows move a piece, by a meter if Shift is held, and the brackets turn it.
pub fn nudge(event: KeyEvent, piece: Piece) {
  if event.ctrl or event.meta or event.alt or pew_to_fill(piece) is not none { return }

  from = place_of(store.saved, piece) else return
  step = if event.shift { meter } else { grid }
  to = match event.key {
    "ArrowLeft" => shifted(from, -step, 0)
    "ArrowRight" => shifted(from, step, 0)
    "ArrowUp" => shifted(from, 0, -step)
    "ArrowDown" => shifted(from, 0, step)
    "[" => turned(from, -turn_step)
    "]" => turned(from, turn_step)
    else => return
  }

  event.prevent_default()
  event.stop_propagation()
  session.select(piece)
  store.change(plan => apply(edit plan, :move(piece, to)))
}
