import random
import ./advice { advice }
import ./alignment { align_all }
import ./desk { Desk }
import ./hall { Pew, Place, Point, Pulpit, Speaker }

fn speaker(x: Int, y: Int, strength: Int = 840) -> Speaker {
  Speaker { id: 0, name: "Speaker", place: Place { x, y }, strength }
}

// A narrow hall, with a pair of speakers at the front and another pair 14 m behind them.
fn long_hall(desk: Desk = Desk {}) -> Scene {
  Scene {
    pulpit: Pulpit { place: Place { x: 200, y: 400 } },
    speakers: [speaker(200, 100), speaker(200, 700), speaker(1600, 100), speaker(1600, 700)],
    pews: List.filled_by(20, row => Pew {
      id: row,
      name: "Pew",
      place: Place { x: 700 + row * 100, y: 400 },
    }),
    desk,
  }
}

fn seats_not_clear(scene: Scene, settings: [Setting]) -> Int {
  scene.listeners().count(listener => scene.verdict(listener.arrivals(settings)) != :clear)
}

test "delays cure a long hall, without leaving any seat too quiet" {
  scene = long_hall()
  settings = tune(scene)
  expect echo_count(scene, without_delays(settings)) >= 50
  expect seats_not_clear(scene, settings) == 0

  // Sound takes 41 ms to go from the front pair to the rear one.
  expect 35_000 <= settings[2].delay - settings[0].delay <= 45_000
}

test "a hall that's the same on both sides gets settings that are" {
  settings = tune(long_hall())
  expect settings[0] == settings[1] and settings[2] == settings[3]
}

test "a coarse desk gets its own steps, and still cures the hall" {
  scene = long_hall(Desk { delay_step: 7000, level_step: 30 })
  settings = tune(scene)
  expect settings.all(setting => setting.delay % 7000 == 0 and setting.trim % 30 == 0)
  expect seats_not_clear(scene, settings) == 0
}

test "when the desk can't delay enough, the search makes the most of what it has" {
  scene = long_hall(Desk { longest_delay: 14_000 })
  textbook = align_all(scene, scene.listeners()).map(setting => scene.desk.nearest(setting))
  expect seats_not_clear(scene, textbook) >= 50
  expect seats_not_clear(scene, tune(scene)) == 0
}

test "a speaker whose channel has no delay is given none" {
  var scene = long_hall()
  scene.speakers[0].has_delay = false
  expect tune(scene).map(setting => setting.delay > 0) == [false, true, true, true]
}

test "a speaker behind the pulpit gets no delay, and not a negative one" {
  scene = Scene {
    ..long_hall(),
    pulpit: Pulpit { place: Place { x: 650, y: 400 } },
    speakers: [speaker(0, 400)],
  }

  expect tune(scene)[0].delay == 0
}

test "a hall with no speakers or no listeners can be tuned" {
  expect tune(Scene { ..long_hall(), speakers: [] }) == []
  expect tune(Scene { ..long_hall(), pews: [] }) == List.filled(4, Setting { trim: -400 })
}

test "the search counts the same echoes as the rule" (scene: Scene, seat: Place) {
  arrivals = scene.listener_at(seat.point()).arrivals(List.filled(scene.speakers.size, Setting {}))
  expect (echo_severity(scene.rule.blend(arrivals), arrivals) > 0) == scene.rule.has_echo(arrivals)
}

test "one speaker of a pair is moved alone when that clears seats" {
  // The left rear speaker points back at the front pews, so what suits its twin doesn't suit it.
  var scene = long_hall(Desk { longest_delay: 10_000 })
  scene.speakers[2].place.angle = 180
  settings = tune(scene)
  expect seats_not_clear(scene, settings) == 0
}

// A few speakers and pews, placed and aimed anyhow, but close enough to matter to each other.
fn scattered_hall(seed: Int) -> Scene {
  var rng = random.new(seed)
  Scene {
    pulpit: Pulpit { place: anywhere(edit rng) },
    speakers: List.filled_by(rng.between(1, 4), id => Speaker {
      id,
      name: "Speaker {id}",
      place: anywhere(edit rng),
      spread: rng.between(30, 180),
      strength: rng.between(750, 1100),
      has_delay: rng.chance(0.9),
    }),
    pews: List.filled_by(rng.between(0, 4), id => Pew {
      id,
      name: "Pew",
      place: anywhere(edit rng),
      seats: rng.between(1, 4),
    }),
    target: rng.between(500, 750),
    desk: Desk { level_step: rng.between(1, 30) },
  }
}

fn anywhere(edit rng: random.Rng) -> Place {
  Place { x: rng.between(0, 3000), y: rng.between(0, 1000), angle: rng.between(-180, 180) }
}

// The same, with its speakers on two outputs or on their own.
fn wired_hall(seed: Int) -> Scene {
  var scene = scattered_hall(seed), rng = random.new(seed + 1)
  for edit it in scene.speakers { it.output = ["", "A", "a", "B"][rng.below(4)] }
  scene
}

// The same, with some of its speakers late by themselves.
fn late_hall(seed: Int) -> Scene {
  var scene = wired_hall(seed), rng = random.new(seed + 2)
  for edit it in scene.speakers {
    if rng.chance(0.6) { it.built_in_delay = 100 * rng.between(1, 1000) }
  }

  scene
}

// The speakers on the same output as this one, itself included.
fn fellows(scene: Scene, one: Speaker) -> List<Speaker> {
  if one.output == "" { return [one] }
  scene.speakers.filter(it => it.output.upper_ascii() == one.output.upper_ascii())
}

fn output_faces_nobody(scene: Scene, one: Speaker) -> Bool {
  fellows(scene, one).all(it => scene.faces_nobody(it))
}

// README.md's rule, put plainly: switch off the outputs that face nobody, tune the rest, and bring
// them back right down, unless that marks more seats. Delays that add echoes are never kept.
fn by_the_idle_rule(scene: Scene) -> List<Setting> {
  facing = scene.speakers.filter(it => not output_faces_nobody(scene, it))
  var lowered = balance(Scene { ..scene, speakers: facing })
  for i, it in scene.speakers {
    if output_faces_nobody(scene, it) {
      lowered.insert(i, Setting { trim: 400 % scene.desk.level_step - 400 })
    }
  }

  balanced = balance(scene)
  allowed = seats_not_clear(scene, balanced)
  if seats_not_clear(scene, lowered) > allowed { return balanced }

  undelayed = without_delays(lowered)
  if echo_count(scene, lowered) <= echo_count(scene, undelayed) { return lowered }
  if seats_not_clear(scene, undelayed) <= allowed { undelayed } else { balanced }
}

// Whether the speaker needs more delay than it can be given, by more than the echo rule's time.
fn needs_too_much(scene: Scene, one: Speaker) -> Bool {
  var most = 0
  if fellows(scene, one).all(it => it.has_delay) {
    while most + scene.desk.delay_step <= scene.desk.longest_delay { most += scene.desk.delay_step }
  }

  align_all(scene, scene.listeners())[one.id].delay > most + scene.rule.gap
}

// What a volunteer could try: switch off the outputs that are short of delay, take the settings
// that the page then gives, and bring those outputs back right down.
fn with_short_outputs_down(scene: Scene) -> List<Setting> {
  short = scene.speakers.filter(it => fellows(scene, it).any(one => needs_too_much(scene, one)))
  var lowered =
    by_the_idle_rule(Scene { ..scene, speakers: scene.speakers.filter(it => not short.has(it)) })

  for it in short {
    lowered.insert(it.id, Setting { trim: 400 % scene.desk.level_step - 400 })
  }

  undelayed = without_delays(lowered)
  if echo_count(scene, lowered) <= echo_count(scene, undelayed) { lowered } else { undelayed }
}

// Both of README.md's rules for turning outputs down.
fn by_the_rule(scene: Scene) -> List<Setting> {
  (usual, lowered) = (by_the_idle_rule(scene), with_short_outputs_down(scene))
  if seats_not_clear(scene, lowered) < seats_not_clear(scene, usual) { lowered } else { usual }
}

// Rows of pews, and three pairs of speakers along the walls, of which some lack delay.
fn drawn_church(seed: Int) -> Scene {
  var rng = random.new(seed)
  spacing = rng.between(600, 1200)
  Scene {
    pulpit: Pulpit { place: Place { x: 200, y: 400 } },
    speakers: List.filled_by(6, id => Speaker {
      id,
      name: "Speaker {id}",
      place: Place { x: 200 + id / 2 * spacing, y: 50 + id % 2 * 700, angle: 25 - id % 2 * 50 },
      strength: rng.between(800, 900),
      has_delay: rng.chance(0.7),
      output: ["", "", "", "Pair {id / 2}"][rng.below(4)],
    }),
    pews: List.filled_by(8, id => Pew {
      id,
      name: "Pew",
      place: Place { x: 600 + id * spacing / 3, y: 400 },
      seats: 2,
    }),
    desk: Desk { longest_delay: [10_000, 40_000, 200_000][rng.below(3)] },
  }
}

test "in any church, turning down the outputs that are short of delay would clear no more seats" (
  seed: u32,
) {
  set_time_limit(120s)
  scene = drawn_church(seed)
  expect seats_not_clear(scene, tune(scene))
    <= seats_not_clear(scene, with_short_outputs_down(scene))
}

test "in any hall, the advice says what a speaker would need just when it's short of delay" (
  seed: u32,
) {
  set_time_limit(120s)
  scene = each(drawn_church(seed), late_hall(seed))
  notes = advice(scene, tune(scene))
  for it in scene.speakers {
    expect notes.any(note => note.starts_with("{it.name} would need about "))
      == needs_too_much(scene, it)
  }
}

test "in any hall, speakers that face nobody or are short of delay are turned down by the rules" (
  seed: u32,
) {
  set_time_limit(120s)
  scene = scattered_hall(seed)
  expect tune(scene) == by_the_rule(scene)
}

test "in any hall, those rules go by outputs" (seed: u32) {
  set_time_limit(120s)
  scene = each(drawn_church(seed), wired_hall(seed))
  expect tune(scene) == by_the_rule(scene)
}

test "in any hall, those rules hold with built-in delays too" (seed: u32) {
  set_time_limit(120s)
  scene = late_hall(seed)
  expect tune(scene) == by_the_rule(scene)
}

test "in any hall, a built-in delay marks the seats as that much more from the desk would" (
  seed: u32,
) {
  set_time_limit(120s)
  scene = late_hall(seed)
  settings = tune(scene)
  in_all = List.filled_by(settings.size, i => Setting {
    ..settings[i],
    delay: settings[i].delay + scene.speakers[i].built_in_delay,
  })

  expect survey(scene, settings) == survey(wired_hall(seed), in_all)
}

test "in any hall, built-in delays are blamed just when a quicker link would leave fewer echoes" (
  seed: u32,
) {
  set_time_limit(120s)
  var scene = each(drawn_church(seed), wired_hall(seed)), rng = random.new(seed + 3)
  waits = align_all(scene, scene.listeners()).map(setting => setting.delay)
  var quicker = copy scene, late = List<Text>()
  for i in 0..waits.size {
    built_in = if rng.chance(0.5) { 100 * rng.between(1, 1000) } else { 0 }
    scene.speakers[i].built_in_delay = built_in
    has_seats_ahead = scene.listeners().any(it => is_ahead(scene.speakers[i], it.seat))
    if has_seats_ahead and built_in > max(waits[i], 0) {
      late.push("Speaker {i} ({built_in / 1000}.{built_in / 100 % 10} ms)")
    } else {
      quicker.speakers[i].built_in_delay = built_in
    }
  }

  (before, after) = (echo_count(scene, tune(scene)), echo_count(quicker, tune(quicker)))
  notes = advice(scene, tune(scene))
  expect notes.any(note => note.contains(" is the echo at ")) == (0 < before <= after)
  expect notes.any(note => note.contains("quicker link")) == (after < before)
  if after < before {
    expect notes[0].replace(" and ", ", ").starts_with("{late.join(", ")} ha")
    expect notes[0].contains(". {before} seat") and notes[0].contains(", where {after} would ")
  }
}

fn is_ahead(one: Speaker, seat: Point) -> Bool {
  one.faces(seat) or one.place.bearing_of(seat).abs() <= 90.0
}

test "in any hall, an output has one setting, with no delay if one of its speakers can't take any" (
  seed: u32,
) {
  set_time_limit(120s)
  scene = wired_hall(seed)
  settings = tune(scene)
  for it in scene.speakers {
    expect fellows(scene, it).all(other => settings[other.id] == settings[it.id])
    expect fellows(scene, it).all(other => other.has_delay) or settings[it.id].delay == 0
  }
}

// Every setting of a desk whose steps are coarse, but no finer than a sweep's.
fn all_settings(desk: Desk, can_delay: Bool) -> List<Setting> {
  var all = List<Setting>()
  for delay in 0..=(if can_delay { desk.longest_delay } else { 0 }) by desk.delay_step {
    for trim in -400..=100 {
      if trim % desk.level_step == 0 { all.push(Setting { delay, trim }) }
    }
  }

  all
}

test "in any hall, a sweep finds what trying each setting at each seat would" (seed: u32) {
  set_time_limit(120s)
  var scene = wired_hall(seed)
  scene.desk = Desk { delay_step: 7000, longest_delay: 90_000, level_step: 30 }
  start = List.filled_by(scene.speakers.size, i => Setting { delay: i * 14_000, trim: i * -30 })
  for output in outputs(scene.speakers) {
    choices = all_settings(scene.desk, output.all(i => scene.speakers[i].has_delay))
    marked = choices.map(choice => {
      seats_not_clear(scene, List.filled_by(start.size, i => if output.has(i) {
        choice
      } else {
        start[i]
      }))
    })

    swept = sweep(scene, scene.listeners(), start, output, Setting {})
    expect swept.marked == marked.min()
    expect choices.find(swept.setting).map(i => marked[i]) == swept.marked
  }
}

test "a sweep counts a sound that's just on the gap as no echo, and stays near what's preferred" {
  // The voice and the speaker are equally loud, and reach the chair together.
  scene = Scene {
    pulpit: Pulpit { place: Place { x: 0, y: 500 }, voice: 850 },
    speakers: [Speaker { ..speaker(0, 500, strength: 850), height: 200 }],
    pews: [chair(1000, 500)],
  }

  for (preferred, found) in [(29_500, 29_500), (30_000, 30_000), (30_500, 30_000)] {
    swept = sweep(scene, scene.listeners(), [Setting {}], [0], Setting { delay: preferred })
    expect swept.setting == Setting { delay: found } and swept.marked == 0
  }
}

test "in any hall, the advice names each speaker that's turned down for facing nobody" (seed: u32) {
  set_time_limit(120s)
  scene = scattered_hall(seed)
  settings = tune(scene)
  if not is_turned_down(scene, settings) { return }

  notes = advice(scene, settings).filter(note => note.ends_with("it could be switched off."))
  for idle in scene.speakers.filter(it => scene.faces_nobody(it)) {
    expect notes.any(note => note.starts_with(idle.name))
  }
}

// A speaker that's turned down for facing nobody is always named, as README.md says.
test "in any hall, no other speaker is called spare if switching it off at the desk costs a seat" (
  seed: u32,
) {
  set_time_limit(120s)
  var scene = scattered_hall(seed)
  (scene.rule.margin, scene.target) = (30, scene.target + 150)
  settings = tune(scene)
  notes = advice(scene, settings).filter(note => note.ends_with("it could be switched off."))
  for i, named in scene.speakers {
    if not notes.any(note => note.starts_with(named.name)) { continue }
    if scene.faces_nobody(named) and is_turned_down(scene, settings) { continue }

    var muted = copy settings
    muted[i].trim = -100 * decibel
    expect seats_not_clear(scene, muted) <= seats_not_clear(scene, settings)
  }
}

fn chair(x: Int, y: Int) -> Pew {
  Pew { id: 0, name: "Chair", place: Place { x, y }, seats: 1 }
}

test "speakers that face nobody stay up together, though the chair needs only one of them" {
  var scene = Scene {
    pulpit: Pulpit { place: Place { x: 0, y: 500 } },
    speakers: List.filled(2, Speaker { ..speaker(2000, 500, strength: 900), height: 120 }),
    pews: [chair(3000, 500)],
  }

  (scene.speakers[0].place.angle, scene.speakers[1].place.angle) = (50, -50)

  // Either would need +5.5 dB alone.
  expect tune(scene) == List.filled(2, Setting { delay: 68_500, trim: 25 })
}

test "delays are dropped if they'd echo a speaker that's heard even when it's right down" {
  // The second speaker points just past the far chair.
  scene = Scene {
    pulpit: Pulpit { place: Place { x: 783, y: 735, angle: 99 } },
    speakers: [
      Speaker {
        id: 1,
        name: "A",
        place: Place { x: 1641, y: 452, angle: 12 },
        spread: 159,
        strength: 1071,
      },
      Speaker {
        id: 2,
        name: "B",
        place: Place { x: 2501, y: 567, angle: 83 },
        spread: 170,
        strength: 947,
      },
    ],
    pews: [
      Pew { id: 1, name: "Pew", place: Place { x: 1852, y: 335, angle: -72 }, seats: 4 },
      chair(2748, 524),
    ],
    target: 500,
    desk: Desk { level_step: 9 },
  }

  expect echo_count(scene, turn_down(scene)) == 1
  expect tune(scene) == List.filled(2, Setting { trim: -396 })
  expect seats_not_clear(scene, tune(scene)) == 0
}

test "a speaker that hangs over the only chair gets the same setting however it's aimed" {
  var scene = Scene {
    pulpit: Pulpit { place: Place { x: 0, y: 500 } },
    speakers: [speaker(2000, 500)],
    pews: [chair(2000, 500)],
  }

  scene.speakers[0].place.angle = each(0, 90, 180, -90, -135)

  // The voice takes 58.3 ms. The speaker is 1.8 m up, so it takes 5.2 ms and loses 5.1 dB.
  expect tune(scene) == [Setting { delay: 63_000, trim: -110 }]
}
