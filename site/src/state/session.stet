// What's being looked at, and all that follows from that and the plan.
import widgets/toasts
import ../rules/advice { advice }
import ../rules/channels { channels }
import ../rules/desk { without_delays }
import ../rules/edits { Piece, place_of }
import ../rules/plan { Plan, Service }
import ../rules/proposal { propose, scene_of }
import ../rules/survey { survey }
import ./store

var chosen_service = 0
var chosen_piece: Piece? = none

// While this is false, the page shows what the proposed levels would sound like with no delays.
pub var has_delays = true

pub live selection = if @chosen_piece is some(piece) and place_of(store.saved, piece) is not none {
  piece
} else {
  none
}

pub live service = service_in(store.plan, @chosen_service)
pub live saved_service = service_in(store.saved, @chosen_service)
pub live scene = scene_of(store.plan, @service)

// The search is too slow to run at every move of the pointer. So the settings stay as they are
// during a drag, which never switches a speaker, and are worked out again when it ends.
live proposal = propose(store.saved, @saved_service)

pub live notes = advice(store.saved, @saved_service, @proposal)
pub live proposed_channels = channels(store.plan, @service, @proposal)

pub live delayed_seats = survey(@scene, @proposal)
pub live undelayed_seats = survey(@scene, without_delays(@proposal))
pub live settings = if @has_delays { @proposal } else { without_delays(@proposal) }
pub live seats = if @has_delays { @delayed_seats } else { @undelayed_seats }

// The first service stands in for one that has been removed.
fn service_in(plan: Plan, id: Int) -> Service { plan.service(id) else plan.services[0] }

pub fn select(piece: Piece?) { @chosen_piece = piece }
pub fn show_service(id: Int) { @chosen_service = id }
pub fn show_delays(has_delays: Bool) { @has_delays = has_delays }

pub fn change_service(make_change: fn(edit Service)) {
  var changed = copy @saved_service
  make_change(edit changed)
  store.change(plan => plan.put_service(changed))
}

// Replaces the whole plan, for `replacing.offer`. It returns false if `present` is out of date.
pub fn start_over(present: Plan, next: Plan) -> Bool {
  if not store.replace_plan(present, next) { return false }

  (@chosen_service, @chosen_piece) = (0, none)
  toasts.show("This is now {next.name}. Undo brings back the plan that you had.")
  true
}
