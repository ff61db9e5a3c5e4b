// What's being looked at, and all that follows from that and the plan.
import ../rules/proposal { propose, scene_of }
import ../rules/survey { survey }
import ./store

var chosen_service = 0

// The first service stands in for one that has been removed.
pub live service = store.plan.service(@chosen_service) else store.plan.services[0]
pub live scene = scene_of(store.plan, @service)
pub live settings = propose(store.plan, @service)
pub live seats = survey(@scene, @settings)

pub fn show_service(id: Int) { @chosen_service = id }
