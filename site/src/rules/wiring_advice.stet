// Says what sharing an output does to a service, and what more outputs would buy.
import ./desk { Setting }
import ./hall { Speaker }
import ./plan { Plan, Service }
import ./proposal { scene_of }
import ./scene { Scene }
import ./shortage { shortage_of }
import ./survey { survey }
import ./tuning { tune }
import ./wiring { has_sharing, outputs, shown_output }
import ./wording { listed }

// It takes the whole plan, since the speaker that spells an output's name may be off.
pub fn wiring_advice(plan: Plan, service: Service, settings: [Setting]) -> List<Text> {
  scene = scene_of(plan, service)
  if not has_sharing(scene.speakers) { return [] }

  var notes = List<Text>()
  if cost_of_sharing(scene, settings) is some(note) { notes.push(note) }
  for output in outputs(scene.speakers).filter(output => output.size > 1) {
    speakers = output.map(i => scene.speakers[i])
    name = shown_output(plan.speakers, speakers[0])
    if why_no_delay(name, speakers) is some(note) { notes.push(note) }
    if why_playing(scene, name, speakers, settings[output[0]]) is some(note) { notes.push(note) }
  }

  notes
}

fn cost_of_sharing(scene: Scene, settings: [Setting]) -> Text? {
  marked = survey(scene, settings).marked_count()
  if marked == 0 { return none }

  apart = Scene { ..scene, speakers: scene.speakers.map(it => Speaker { ..it, output: "" }) }
  marked_apart = survey(apart, tune(apart)).marked_count()
  if marked_apart >= marked { return none }

  "With every speaker on its own output, {marked_apart.with_noun("seat", "seats")} would be marked in place of {marked.with_commas()}."
}

fn why_no_delay(output: Str, speakers: [Speaker]) -> Text? {
  undelayable = speakers.filter(speaker => not speaker.has_delay)
  if undelayable.is_empty() { return none }

  "{output} gets no delay, because {names_of(undelayable)} can't be delayed."
}

// Names the speakers that face nobody, but are kept playing by the others on their output.
fn why_playing(scene: Scene, output: Str, speakers: [Speaker], setting: Setting) -> Text? {
  // An output that's right down for being short of delay keeps none of them playing.
  if setting == scene.desk.right_down() and shortage_of(scene).affects(speakers[0]) { return none }

  aimless = speakers.filter(speaker => scene.faces_nobody(speaker))
  if aimless.is_empty() or aimless.size == speakers.size { return none }

  if aimless.size == 1 {
    "{names_of(aimless)} faces nobody, but keeps playing because it shares {output}."
  } else {
    "{names_of(aimless)} face nobody, but keep playing because they share {output}."
  }
}

fn names_of(speakers: [Speaker]) -> Text { listed(speakers.map(speaker => speaker.name)) }
