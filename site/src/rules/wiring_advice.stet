// Says what sharing an output does to a service, and what more outputs would buy.
import ./desk { Setting }
import ./hall { Speaker }
import ./plan { Plan, Service }
import ./proposal { scene_of }
import ./scene { Scene }
import ./shortage { shortage_of }
import ./survey { survey }
import ./tuning { tune }
import ./wiring { has_sharing, outputs, shown_output }
import ./wording { listed }

// It takes the whole plan, since the speaker that spells an output's name may be off.
pub fn wiring_advice(plan: Plan, service: Service, settings: [Setting]) -> List<Text> {
  scene = scene_of(plan, service)
  if not has_sharing(scene.speakers) { return [] }

  var notes = List<Text>()
  if cost_of_sharing(scene, settings) is some(note) { notes.push(note) }
  for output in outputs(scene.speakers).filter(output => output.size > 1) {
    speakers = output.map(i => scene.speakers[i])
    is_silenced =
      settings[output[0]] == scene.desk.right_down() and shortage_of(scene).affects(speakers[0])
    notes += about_output(scene, shown_output(plan.speakers, speakers[0]), speakers, is_silenced)
  }

  notes
}

fn cost_of_sharing(scene: Scene, settings: [Setting]) -> Text? {
  marked = survey(scene, settings).marked_count()
  if marked == 0 { return none }

  apart = Scene { ..scene, speakers: scene.speakers.map(it => Speaker { ..it, output: "" }) }
  marked_apart = survey(apart, tune(apart)).marked_count()
  if marked_apart >= marked { return none }

  "With every speaker on its own output, {marked_apart.with_noun("seat", "seats")} would be marked in place of {marked.with_commas()}."
}

fn about_output(scene: Scene, name: Str, speakers: [Speaker], is_silenced: Bool) -> List<Text> {
  var notes = List<Text>()
  undelayable = speakers.filter(speaker => not speaker.has_delay)
  if not undelayable.is_empty() {
    notes.push("{name} gets no delay, because {names_of(undelayable)} can't be delayed.")
  }

  if is_silenced { return notes }

  aimless = speakers.filter(speaker => scene.faces_nobody(speaker))
  if aimless.size == 1 {
    notes.push("{names_of(aimless)} faces nobody, but keeps playing because it shares {name}.")
  } else if 1 < aimless.size < speakers.size {
    notes.push("{names_of(aimless)} face nobody, but keep playing because they share {name}.")
  }

  notes
}

fn names_of(speakers: [Speaker]) -> Text { listed(speakers.map(speaker => speaker.name)) }
