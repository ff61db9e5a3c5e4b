import ../testing/sample_plans { corridor, made_undelayable, wired }
import ./plan { Plan }
import ./proposal { scene_of }

// Of the corridor's speakers, Main needs 10.0 ms and Fill 68.304 ms.
fn short_of_delay(plan: Plan) -> List<Text> {
  scene = scene_of(plan, plan.services[0])
  scene.speakers.filter(it => shortage_of(scene).affects(it)).map(it => it.name)
}

test "an output is short of delay only by more than the echo rule's time" {
  var plan = corridor()
  (plan.desk.delay_step, plan.desk.longest_delay) = (1000, 38_000)
  plan.rule.gap = 30_303
  expect short_of_delay(plan) == ["Fill"]

  plan.rule.gap = 30_304
  expect short_of_delay(plan) == []
}

test "what a speaker can be given is a whole number of steps" {
  var plan = corridor()
  (plan.desk.delay_step, plan.desk.longest_delay) = (20_000, 39_000)
  expect short_of_delay(plan) == ["Fill"]

  plan.desk.longest_delay = 40_000
  expect short_of_delay(plan) == []
}

test "a built-in delay makes up for what the desk lacks" {
  var plan = made_undelayable(corridor(), [0, 1])
  expect short_of_delay(plan) == ["Fill"]

  plan.put_speaker(Speaker { ..plan.speakers[1], built_in_delay: 40_000 })
  expect short_of_delay(plan) == []
}

test "one speaker makes its whole output short, but only while it's on" {
  var plan = made_undelayable(wired(corridor(), ["Amp", "Amp"]), [0])
  expect short_of_delay(plan) == ["Main", "Fill"]

  var service = copy plan.services[0]
  service.set_speaker(each(1, 2), false)
  plan.put_service(service)
  expect short_of_delay(plan) == []
}
