import ../testing/sample_scenes {
  chair, drawn_church, late_hall, scattered_hall, seats_not_clear, seats_with_echo, speaker_at,
  wired_hall,
}
import ./alignment { align_all }
import ./desk { Desk }
import ./hall { Pew, Place, Pulpit, Speaker }

// The speakers on the same output as this one, itself included.
fn fellows(scene: Scene, one: Speaker) -> List<Speaker> {
  if one.output == "" { return [one] }
  scene.speakers.filter(it => it.output.upper_ascii() == one.output.upper_ascii())
}

fn output_faces_nobody(scene: Scene, one: Speaker) -> Bool {
  fellows(scene, one).all(it => scene.faces_nobody(it))
}

// README.md's rule, put plainly: switch off the outputs that face nobody, tune the rest, and bring
// them back right down, unless that marks more seats. Delays that add echoes are never kept.
fn by_the_idle_rule(scene: Scene) -> List<Setting> {
  facing = scene.speakers.filter(it => not output_faces_nobody(scene, it))
  var lowered = balance(Scene { ..scene, speakers: facing })
  for i, it in scene.speakers {
    if output_faces_nobody(scene, it) {
      lowered.insert(i, Setting { trim: 400 % scene.desk.level_step - 400 })
    }
  }

  balanced = balance(scene)
  allowed = seats_not_clear(scene, balanced)
  if seats_not_clear(scene, lowered) > allowed { return balanced }

  undelayed = without_delays(lowered)
  if seats_with_echo(scene, lowered) <= seats_with_echo(scene, undelayed) { return lowered }
  if seats_not_clear(scene, undelayed) <= allowed { undelayed } else { balanced }
}

// Whether the speaker needs more delay than it can be given, by more than the echo rule's time.
pub fn needs_too_much(scene: Scene, one: Speaker) -> Bool {
  var most = 0
  if fellows(scene, one).all(it => it.has_delay) {
    while most + scene.desk.delay_step <= scene.desk.longest_delay { most += scene.desk.delay_step }
  }

  align_all(scene, scene.listeners())[one.id].delay > most + scene.rule.gap
}

// What a volunteer could try: switch off the outputs that are short of delay, take the settings
// that the page then gives, and bring those outputs back right down.
fn with_short_outputs_down(scene: Scene) -> List<Setting> {
  short = scene.speakers.filter(it => fellows(scene, it).any(one => needs_too_much(scene, one)))
  var lowered =
    by_the_idle_rule(Scene { ..scene, speakers: scene.speakers.filter(it => not short.has(it)) })

  for it in short {
    lowered.insert(it.id, Setting { trim: 400 % scene.desk.level_step - 400 })
  }

  undelayed = without_delays(lowered)
  if seats_with_echo(scene, lowered) <= seats_with_echo(scene, undelayed) {
    lowered
  } else {
    undelayed
  }
}

// Both of README.md's rules for turning outputs down.
fn by_the_rule(scene: Scene) -> List<Setting> {
  (usual, lowered) = (by_the_idle_rule(scene), with_short_outputs_down(scene))
  if seats_not_clear(scene, lowered) < seats_not_clear(scene, usual) { lowered } else { usual }
}

test "in any church, turning down the outputs that are short of delay would clear no more seats" (
  seed: u32,
) {
  set_time_limit(120s)
  scene = drawn_church(seed)
  expect seats_not_clear(scene, tune(scene))
    <= seats_not_clear(scene, with_short_outputs_down(scene))
}

test "in any hall, speakers that face nobody or are short of delay are turned down by the rules" (
  seed: u32,
) {
  set_time_limit(120s)
  scene = scattered_hall(seed)
  expect tune(scene) == by_the_rule(scene)
}

test "in any hall, those rules go by outputs" (seed: u32) {
  set_time_limit(120s)
  scene = each(drawn_church(seed), wired_hall(seed))
  expect tune(scene) == by_the_rule(scene)
}

test "in any hall, those rules hold with built-in delays too" (seed: u32) {
  set_time_limit(120s)
  scene = late_hall(seed)
  expect tune(scene) == by_the_rule(scene)
}

test "in any hall, a built-in delay marks the seats as that much more from the desk would" (
  seed: u32,
) {
  set_time_limit(120s)
  scene = late_hall(seed)
  settings = tune(scene)
  in_all = List.filled_by(settings.size, i => Setting {
    ..settings[i],
    delay: settings[i].delay + scene.speakers[i].built_in_delay,
  })

  expect survey(scene, settings) == survey(wired_hall(seed), in_all)
}

test "in any hall, an output has one setting, with no delay if one of its speakers can't take any" (
  seed: u32,
) {
  set_time_limit(120s)
  scene = wired_hall(seed)
  settings = tune(scene)
  for it in scene.speakers {
    expect fellows(scene, it).all(other => settings[other.id] == settings[it.id])
    expect fellows(scene, it).all(other => other.has_delay) or settings[it.id].delay == 0
  }
}

test "speakers that face nobody stay up together, though the chair needs only one of them" {
  var scene = Scene {
    pulpit: Pulpit { place: Place { x: 0, y: 500 } },
    speakers: List.filled(2, Speaker { ..speaker_at(2000, 500, strength: 900), height: 120 }),
    pews: [chair(3000, 500)],
  }

  (scene.speakers[0].place.angle, scene.speakers[1].place.angle) = (50, -50)

  // Either would need +5.5 dB alone.
  expect tune(scene) == List.filled(2, Setting { delay: 68_500, trim: 25 })
}

test "delays are dropped if they'd echo a speaker that's heard even when it's right down" {
  // The second speaker points just past the far chair.
  scene = Scene {
    pulpit: Pulpit { place: Place { x: 783, y: 735, angle: 99 } },
    speakers: [
      Speaker {
        id: 1,
        name: "A",
        place: Place { x: 1641, y: 452, angle: 12 },
        spread: 159,
        strength: 1071,
      },
      Speaker {
        id: 2,
        name: "B",
        place: Place { x: 2501, y: 567, angle: 83 },
        spread: 170,
        strength: 947,
      },
    ],
    pews: [
      Pew { id: 1, name: "Pew", place: Place { x: 1852, y: 335, angle: -72 }, seats: 4 },
      chair(2748, 524),
    ],
    target: 500,
    desk: Desk { level_step: 9 },
  }

  expect seats_with_echo(scene, turn_down_idle(scene)) == 1
  expect tune(scene) == List.filled(2, Setting { trim: -396 })
  expect seats_not_clear(scene, tune(scene)) == 0
}
