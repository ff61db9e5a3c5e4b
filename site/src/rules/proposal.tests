import ./advice { advice }
import ./clap { taps }
import ./desk { Desk }
import ./echo { EchoRule }
import ./hall { Place, Pulpit, Room }
import ./hearing { hear }
import ./layouts { example }
import ./scene { Verdict }
import ./survey { survey }
import ./tuning { without_delays }
import ./wording { explanation }

const church = example()
const sunday = church.services[0]
const dawn = church.services[1]

fn seats_not_clear(service: Service, settings: [Setting]) -> Int {
  scene = scene_of(church, service)
  scene.listeners().count(listener => scene.verdict(listener.arrivals(settings)) != :clear)
}

test "every seat of the example is clear at both services" {
  expect seats_not_clear(sunday, propose(church, sunday)) == 0
  expect seats_not_clear(dawn, propose(church, dawn)) == 0
  expect seats_not_clear(sunday, without_delays(propose(church, sunday))) > 100
}

test "moving what dawn prayer leaves out doesn't change its settings" (to: Place, pew_to: Place) {
  var plan = church
  plan.put_speaker(Speaker { ..plan.speakers[4], place: to, strength: 1100 })
  plan.put_pew(Pew { ..plan.pews[30], place: pew_to })
  expect propose(plan, dawn) == propose(church, dawn)
}

test "moving what a service uses does change its settings" {
  var plan = church
  plan.put_speaker(Speaker { ..plan.speakers[0], place: Place { x: 500, y: 100 } })
  expect propose(plan, dawn) != propose(church, dawn)
}

type AnyHall {
  room: Room,
  pulpit: Pulpit,
  speakers: List<Speaker>,
  pews: List<Pew>,
  desk: Desk,
  rule: EchoRule,
}

fn AnyHall.plan(self) -> Plan {
  var plan = Plan("Any", @room)
  (plan.desk, plan.rule) = (@desk, @rule)
  plan.put_pulpit(@pulpit)
  for speaker in @speakers { _ = plan.add_speaker(speaker) }
  for pew in @pews { _ = plan.add_pew(pew) }
  plan
}

table opening(verdict: Verdict) -> Str {
  :clear => "One voice,"
  :echo  => "An echo."
  :quiet => "Too quiet."
  :loud  => "Too loud."
}

// The claims say nothing of a call that panics, so this looks for one.
test "any hall can be tuned, and each seat's own account agrees with its mark" (
  hall: AnyHall,
  service: Service,
) {
  set_time_limit(120s)
  plan = hall.plan()
  (scene, settings) = (scene_of(plan, service), propose(plan, service))
  expect advice(scene, settings).size <= settings.size + 1
  for report in survey(scene, settings).pews {
    for seat, mark in report.seats {
      hearing = hear(plan, scene, settings, report.pew, seat)
      expect hearing.verdict == mark.verdict and hearing.level == mark.level
      expect hearing.sounds.any(sound => sound.role == :echo) == (mark.verdict == :echo)
      expect explanation(hearing, service.target).starts_with(opening(mark.verdict))
      expect taps(hearing).all(tap => 0.0 < tap.gain <= 1.0)
    }
  }
}
