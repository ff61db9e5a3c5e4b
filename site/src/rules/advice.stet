// Tells a volunteer what the desk's settings can't: what's behind any echoes, and which speakers
// are spare or at a limit. So a hall that's all clear can get advice too.
import ./alignment { align_all }
import ./desk { Setting, highest_trim }
import ./plan { Plan, Service }
import ./proposal { scene_of }
import ./scene { Scene }
import ./shortage { lacks_delay }
import ./survey { survey }
import ./tuning { has_idle_down, tune }
import ./wiring_advice { wiring_advice }
import ./wording { listed, time_text }

// All of a service's notes, in the order that they're shown.
pub fn advice(plan: Plan, service: Service, settings: [Setting]) -> List<Text> {
  wiring_advice(plan, service, settings) + speaker_advice(scene_of(plan, service), settings)
}

// The cause of the echoes comes first, and then a note for each speaker that needs one.
pub fn speaker_advice(scene: Scene, settings: [Setting]) -> List<Text> {
  found = effects(scene, settings)
  textbook = align_all(scene, scene.listeners())
  var notes = List<Text>()
  if cost_of_lateness(scene, settings, textbook) is some(note) {
    notes.push(note)
  } else if worst_echo(scene, found) is some(note) {
    notes.push(note)
  }

  for i in 0..settings.size {
    if about_speaker(scene, i, found[i + 1], settings, textbook[i]) is some(note) {
      notes.push(note)
    }
  }

  notes
}

// How one source's sound is taken at the seats in use.
type Effect { noticed: Int = 0, echoes: Int = 0 }

// The pulpit's comes first, and then the speakers'.
fn effects(scene: Scene, settings: [Setting]) -> List<Effect> {
  var found = List.filled(settings.size + 1, Effect {})
  for listener in scene.listeners() {
    arrivals = listener.arrivals(settings)
    blend = scene.rule.blend(arrivals)
    for i, sound in arrivals {
      role = blend.role_of(sound)
      if role != :drowned { found[i].noticed += 1 }
      if role == :echo { found[i].echoes += 1 }
    }
  }

  found
}

// The others may be made to wait for a speaker that's too late by itself, so the one that's heard
// as the echo needn't be its cause.
fn cost_of_lateness(scene: Scene, settings: [Setting], textbook: [Setting]) -> Text? {
  var quicker = copy scene, late = List<Text>()
  for i, speaker in scene.speakers {
    if speaker.built_in_delay > 0 and textbook[i].delay < 0 {
      late.push("{speaker.name} ({time_text(speaker.built_in_delay)})")
      quicker.speakers[i].built_in_delay = 0
    }
  }

  if late.is_empty() { return none }

  echoes = survey(scene, settings).count(:echo)
  if echoes == 0 { return none }

  fewer = survey(quicker, tune(quicker)).count(:echo)
  if fewer >= echoes { return none }

  (fault, them) = if late.size == 1 {
    ("has a built-in delay that's longer than it should wait", "it")
  } else {
    ("have built-in delays that are longer than they should wait", "them")
  }

  "{listed(late)} {fault}. "
    + "{echoes.with_noun("seat has", "seats have")} an echo, where {fewer.with_commas()} would without {them}. "
    + "Try a quicker link or processor."
}

fn worst_echo(scene: Scene, found: [Effect]) -> Text? {
  most = found.map(effect => effect.echoes).max() else 0
  if most == 0 { return none }

  worst = try found.find_where(effect => effect.echoes == most)
  seats = most.with_noun("seat", "seats")
  if worst == 0 {
    return "The preacher's own voice is the echo at {seats}, because a speaker gets there too early."
  }

  "{scene.speakers[worst - 1].name} is the echo at {seats}. Try aiming it away from them, or narrowing its spread."
}

fn about_speaker(
  scene: Scene,
  i: Size,
  effect: Effect,
  settings: [Setting],
  textbook: Setting,
) -> Text? {
  name = scene.speakers[i].name
  spare = why_spare(scene, i, effect, settings)
  if lacks_delay(scene, scene.speakers[i], textbook) {
    need = "{name} would need about {(textbook.delay + 500) / 1000} ms, which is more delay than it can be given."
    return if spare is some(reason) { "{need} {reason.sentence("It")}" } else { need }
  }

  if spare is some(reason) { return reason.sentence(name) }

  if settings[i].trim + scene.desk.level_step > highest_trim {
    return "{name} is turned all the way up. A speaker closer to its seats would help."
  }

  none
}

// The reasons that a speaker could be switched off.
type Spare = unnoticed | idle

fn Spare.sentence(self, subject: Str) -> Text {
  match self {
    :unnoticed => "{subject} isn't noticed at any seat in use, so it could be switched off."
    :idle => "{subject} faces no seat in use and is turned right down, so it could be switched off."
  }
}

fn why_spare(scene: Scene, i: Size, effect: Effect, settings: [Setting]) -> Spare? {
  is_idle = scene.is_idle(scene.speakers[i]) and has_idle_down(scene, settings)
  if effect.noticed == 0 and (is_idle or not is_needed(scene, settings, i)) { return :unnoticed }

  // A strong speaker can be noticed even when it's right down.
  if is_idle { :idle } else { none }
}

// Whether more seats would be marked without this speaker, if the others were left as they are. One
// that's too faint to notice still adds to their loudness.
fn is_needed(scene: Scene, settings: [Setting], i: Size) -> Bool {
  others = Scene { ..scene, speakers: scene.speakers[..i] + scene.speakers[i + 1..] }
  survey(others, settings[..i] + settings[i + 1..]).marked_count()
    > survey(scene, settings).marked_count()
}
