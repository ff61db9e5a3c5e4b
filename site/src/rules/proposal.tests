import ./hall { Place }
import ./layouts { example }
import ./tuning { without_delays }

const church = example()
const sunday = church.services[0]
const dawn = church.services[1]

fn seats_not_clear(service: Service, settings: [Setting]) -> Int {
  scene = scene_of(church, service)
  scene.listeners().count(listener => scene.verdict(listener.arrivals(settings)) != :clear)
}

test "every seat of the example is clear at both services" {
  expect seats_not_clear(sunday, propose(church, sunday)) == 0
  expect seats_not_clear(dawn, propose(church, dawn)) == 0
  expect seats_not_clear(sunday, without_delays(propose(church, sunday))) > 100
}

test "moving what dawn prayer leaves out doesn't change its settings" (to: Place, pew_to: Place) {
  var plan = church
  plan.put_speaker(Speaker { ..plan.speakers[4], place: to, strength: 1100 })
  plan.put_pew(Pew { ..plan.pews[30], place: pew_to })
  expect propose(plan, dawn) == propose(church, dawn)
}

test "moving what a service uses does change its settings" {
  var plan = church
  plan.put_speaker(Speaker { ..plan.speakers[0], place: Place { x: 500, y: 100 } })
  expect propose(plan, dawn) != propose(church, dawn)
}
