import ../testing/sample_plans { made_late, rear_pair_on_link, wired }
import ../testing/sample_scenes { seats_not_clear }
import ./advice { speaker_advice }
import ./clap { taps }
import ./desk { Desk, without_delays }
import ./echo { EchoRule }
import ./hall { Place, Pulpit, Room }
import ./hearing { hear }
import ./layouts { example }
import ./scene { Verdict }
import ./survey { survey }
import ./wording { explanation }

const church = example()
const sunday = church.services[0]
const dawn = church.services[1]
const sunday_scene = scene_of(church, sunday)

test "every seat of the example is clear at both services" {
  expect seats_not_clear(sunday_scene, propose(church, sunday)) == 0
  expect seats_not_clear(scene_of(church, dawn), propose(church, dawn)) == 0
  expect seats_not_clear(sunday_scene, without_delays(propose(church, sunday))) > 100
}

test "moving what dawn prayer leaves out doesn't change its settings" (to: Place, pew_to: Place) {
  var plan = church
  plan.put_speaker(Speaker {
    ..plan.speakers[4],
    place: to,
    strength: 1100,
    built_in_delay: 70_000,
  })

  plan.put_pew(Pew { ..plan.pews[30], place: pew_to })
  expect propose(plan, dawn) == propose(church, dawn)
}

test "moving what a service uses does change its settings" {
  var plan = church
  plan.put_speaker(Speaker { ..plan.speakers[0], place: Place { x: 500, y: 100 } })
  expect propose(plan, dawn) != propose(church, dawn)
}

test "the side speakers' separate settings leave echoes when shared, but a common one doesn't" {
  separate = propose(church, sunday)
  expect seats_not_clear(sunday_scene, separate[..2] + List.filled(4, separate[2])) == 16
  expect seats_not_clear(sunday_scene, separate[..2] + List.filled(4, separate[4])) == 100

  common = propose(wired(church, ["Main", "Main", "Sides", "Sides", "Sides", "Sides"]), sunday)
  expect common == List.filled(2, common[0]) + List.filled(4, common[2])
  expect seats_not_clear(sunday_scene, common) == 0
}

// The front pair can serve the whole hall alone, so each of these has a cure.
test "the example is cleared however its side speakers are wired" {
  set_time_limit(120s)
  front = each("", "Main")
  sides =
    each("AAAA AAAB AABA AABB AABC ABAA ABAB ABAC ABBA ABBB ABBC ABCA ABCB ABCC".words().list())
  plan = wired(church, [front, front, sides[0..1], sides[1..2], sides[2..3], sides[3..4]])
  expect seats_not_clear(sunday_scene, propose(plan, sunday)) == 0
}

test "a hall that's wired the same on both sides gets settings that are, if they clear it" {
  settings = propose(wired(church, ["", "", "Sides", "Sides", "Sides", "Sides"]), sunday)
  expect settings[0] == settings[1] and seats_not_clear(sunday_scene, settings) == 0
}

test "all six speakers on one output leave 160 seats marked" {
  settings = propose(wired(church, List.filled(6, "Amp")), sunday)
  expect settings == List.filled(6, settings[0]) and seats_not_clear(sunday_scene, settings) == 160
}

test "a speaker that's late by itself needs that much less from the desk" {
  plan = made_late(church, [4000, 4000, 12_500, 0, 30_000, 57_000])
  expect propose(plan, sunday).map(it => it.delay) == [6000, 6000, 22_000, 34_500, 27_000, 0]
  expect propose(plan, sunday).map(it => it.trim) == propose(church, sunday).map(it => it.trim)
  expect propose(plan, dawn) == List.filled(2, Setting { delay: 6000, trim: -85 })
}

test "settings that leave out the rear pair's 30 ms link give 132 seats an echo" {
  scene = scene_of(rear_pair_on_link(), sunday)
  expect survey(scene, propose(church, sunday)).count(:echo) == 132
}

test "the others wait for a speaker that's too late by itself, if that clears seats" {
  // The pairs are wanted at 10.2, 34.4 and 57.2 ms, so the rear one is 42.8 ms too late.
  plan = made_late(church, [0, 0, 0, 0, 100_000, 100_000])
  expect propose(plan, sunday).map(it => it.delay) == [53_000, 53_000, 77_000, 77_000, 0, 0]
}

test "they don't wait if every seat is clear without that" {
  plan = made_late(church, [30_000, 30_000])
  expect propose(plan, sunday).map(it => it.delay) == [0, 0, 34_500, 34_500, 57_000, 57_000]
}

test "the example is cleared on Sunday, however late each pair is" {
  set_time_limit(120s)
  (front, middle, rear) = (each(0, 40_000, 100_000), each(0, 50_000, 100_000), each(0, 100_000))
  late = made_late(church, [front, front, middle, middle, rear, rear])
  plan = if each(true, false) { late } else { wired(late, ["A", "A", "B", "B", "C", "C"]) }
  expect survey(scene_of(plan, sunday), propose(plan, sunday)).marked_count() == 0
}

test "speakers on one output are marked for their own built-in delays" {
  plan = wired(made_late(church, [0, 0, 20_000, 20_000]), ["", "", "S", "S", "S", "S"])
  settings = propose(plan, sunday)
  expect settings[2..] == List.filled(4, settings[2])

  // It sounds the same as if the desk gave the middle pair 20 ms more.
  var same = copy settings
  for i in 2..4 { same[i].delay += 20_000 }
  seats = survey(scene_of(plan, sunday), settings)
  expect seats == survey(scene_of(church, sunday), same) and seats.marked_count() == 0
}

type AnyHall {
  room: Room,
  pulpit: Pulpit,
  speakers: List<Speaker>,
  pews: List<Pew>,
  desk: Desk,
  rule: EchoRule,
}

fn AnyHall.plan(self) -> Plan {
  var plan = Plan("Any", @room)
  (plan.desk, plan.rule) = (@desk, @rule)
  plan.put_pulpit(@pulpit)
  for speaker in @speakers { _ = plan.add_speaker(speaker) }
  for pew in @pews { _ = plan.add_pew(pew) }
  plan
}

table opening(verdict: Verdict) -> Str {
  :clear => "One voice,"
  :echo  => "An echo."
  :quiet => "Too quiet."
  :loud  => "Too loud."
}

// The claims say nothing of a call that panics, so this looks for one.
test "any hall can be tuned, and each seat's own account agrees with its mark" (
  hall: AnyHall,
  service: Service,
) {
  set_time_limit(120s)
  plan = hall.plan()
  (scene, settings) = (scene_of(plan, service), propose(plan, service))
  expect speaker_advice(scene, settings).size <= settings.size + 1
  for report in survey(scene, settings).pews {
    for seat, mark in report.seats {
      hearing = hear(plan, scene, settings, report.pew, seat)
      expect hearing.verdict == mark.verdict and hearing.level == mark.level
      expect hearing.sounds.any(sound => sound.role == :echo) == (mark.verdict == :echo)
      expect explanation(hearing, service.target).starts_with(opening(mark.verdict))
      expect taps(hearing).all(tap => 0.0 < tap.gain <= 1.0)
    }
  }
}

// Drawn halls seldom have every quantity at its limit at once.
test "the furthest, faintest and loudest halls can be tuned and explained" {
  var plan = Plan("Limits", Room { depth: 8000, width: 8000 })
  (plan.desk.longest_delay, plan.desk.delay_step) = (1_000_000, 20_000)
  (strength, corner) = (each(400, 1100), each(0, 8000))
  plan.put_pulpit(Pulpit { place: Place { x: 0, y: 0, angle: -135 }, voice: strength })
  _ = plan.add_pew(Pew { id: 0, name: "Corner", place: Place { x: 8000, y: 8000 }, seats: 12 })
  for _ in 0..16 {
    place = Place { x: corner, y: corner, angle: -135 }
    _ = plan.add_speaker(Speaker { id: 0, name: "S", place, height: 1500, spread: 30, strength })
  }

  plan = made_late(plan, List.filled(16, each(0, 100_000)))
  plan = wired(plan, List.filled(each(0, 9, 16), "Amp"))

  service = Service { ..plan.services[0], air: -10, target: each(500, 900) }
  scene = scene_of(plan, service)
  slowest = List.filled(16, Setting { delay: 1_000_000, trim: -400 })
  for settings in [propose(plan, service), slowest, List.filled(16, Setting { trim: 100 })] {
    expect speaker_advice(scene, settings).size <= 17
    for seat, mark in survey(scene, settings).pews[0].seats {
      hearing = hear(plan, scene, settings, plan.pews[0], seat)
      expect explanation(hearing, service.target).starts_with(opening(mark.verdict))
    }
  }
}
