import random
import ../testing/sample_plans { incurable_corridor, made_undelayable, wired }
import ../testing/sample_scenes {
  drawn_church, late_hall, scattered_hall, seats_not_clear, seats_with_echo, wired_hall,
}
import ./hall { Point, Speaker }
import ./proposal { propose }
import ./units { decibel }

test "in any hall, the advice says what a speaker would need just when it's short of delay" (
  seed: u32,
) {
  set_time_limit(120s)
  scene = each(drawn_church(seed), late_hall(seed))
  notes = speaker_advice(scene, tune(scene))
  for it in scene.speakers {
    expect notes.any(note => note.starts_with("{it.name} would need about "))
      == tuning.needs_too_much(scene, it)
  }
}

test "in any hall, built-in delays are blamed just when a quicker link would leave fewer echoes" (
  seed: u32,
) {
  set_time_limit(120s)
  var scene = each(drawn_church(seed), wired_hall(seed)), rng = random.new(seed + 3)
  waits = align_all(scene, scene.listeners()).map(setting => setting.delay)
  var quicker = copy scene, late = List<Text>()
  for i in 0..waits.size {
    built_in = if rng.chance(0.5) { 100 * rng.between(1, 1000) } else { 0 }
    scene.speakers[i].built_in_delay = built_in
    has_seats_ahead = scene.listeners().any(it => is_ahead(scene.speakers[i], it.seat))
    if has_seats_ahead and built_in > max(waits[i], 0) {
      late.push("Speaker {i} ({built_in / 1000}.{built_in / 100 % 10} ms)")
    } else {
      quicker.speakers[i].built_in_delay = built_in
    }
  }

  (before, after) = (seats_with_echo(scene, tune(scene)), seats_with_echo(quicker, tune(quicker)))
  notes = speaker_advice(scene, tune(scene))
  expect notes.any(note => note.contains(" is the echo at ")) == (0 < before <= after)
  expect notes.any(note => note.contains("quicker link")) == (after < before)
  if after < before {
    expect notes[0].replace(" and ", ", ").starts_with("{late.join(", ")} ha")
    expect notes[0].contains(". {before} seat") and notes[0].contains(", where {after} would ")
  }
}

fn is_ahead(one: Speaker, seat: Point) -> Bool {
  one.faces(seat) or one.place.bearing_of(seat).abs() <= 90.0
}

test "in any hall, the advice names each speaker that's turned down for facing nobody" (seed: u32) {
  set_time_limit(120s)
  scene = scattered_hall(seed)
  settings = tune(scene)
  if not has_idle_down(scene, settings) { return }

  notes =
    speaker_advice(scene, settings).filter(note => note.ends_with("it could be switched off."))
  for idle in scene.speakers.filter(it => scene.faces_nobody(it)) {
    expect notes.any(note => note.starts_with(idle.name))
  }
}

// A speaker that's turned down for facing nobody is always named, as README.md says.
test "in any hall, no other speaker is called spare if switching it off at the desk costs a seat" (
  seed: u32,
) {
  set_time_limit(120s)
  var scene = scattered_hall(seed)
  (scene.rule.margin, scene.target) = (30, scene.target + 150)
  settings = tune(scene)
  notes =
    speaker_advice(scene, settings).filter(note => note.ends_with("it could be switched off."))
  for i, named in scene.speakers {
    if not notes.any(note => note.starts_with(named.name)) { continue }
    if scene.faces_nobody(named) and has_idle_down(scene, settings) { continue }

    var muted = copy settings
    muted[i].trim = -100 * decibel
    expect seats_not_clear(scene, muted) <= seats_not_clear(scene, settings)
  }
}

test "the notes on wiring come first, then the cause of the echoes, and then each speaker's" {
  plan = made_undelayable(wired(incurable_corridor(), ["Amp", "Amp"]), [0])
  service = plan.services[0]
  expect advice(plan, service, propose(plan, service)) == [
    "Amp gets no delay, because Main can't be delayed.",
    "Main is the echo at 3 seats. Try aiming it away from them, or narrowing its spread.",
    "Main is turned all the way up. A speaker closer to its seats would help.",
    "Fill would need about 68 ms, which is more delay than it can be given.",
  ]
}
