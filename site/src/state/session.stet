// What's being looked at, and all that follows from that and the plan.
import ../rules/channels { channels }
import ../rules/plan { Service }
import ../rules/proposal { propose, scene_of }
import ../rules/survey { survey }
import ../rules/tuning { without_delays }
import ./store

var chosen_service = 0

// While this is false, the page shows what the proposed levels would sound like with no delays.
pub var has_delays = true

// The first service stands in for one that has been removed.
pub live service = store.plan.service(@chosen_service) else store.plan.services[0]
pub live scene = scene_of(store.plan, @service)
live proposal = propose(store.plan, @service)
pub live proposed_channels = channels(store.plan, @service, @proposal)

pub live delayed_seats = survey(@scene, @proposal)
pub live undelayed_seats = survey(@scene, without_delays(@proposal))
pub live seats = if @has_delays { @delayed_seats } else { @undelayed_seats }

pub fn show_service(id: Int) { @chosen_service = id }
pub fn show_delays(has_delays: Bool) { @has_delays = has_delays }

pub fn change_service(make_change: fn(edit Service)) {
  var changed = copy @service
  make_change(edit changed)
  store.change(plan => plan.put_service(changed))
}
