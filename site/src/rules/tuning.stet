// Proposes a setting for each speaker of a scene. It takes the search's answer, and decides whether
// to turn down the outputs that face nobody, and then those that are short of delay.
import ./desk { Setting, without_delays }
import ./safeguards { adds_no_echo, drop_harmful_delays, suits_equipment, suits_wiring }
import ./scene { Scene }
import ./search { balance }
import ./setting_aside { is_set_aside, set_aside }
import ./shortage { Shortage, shortage_of }
import ./survey { survey }

// The rules below count the marks that the page would draw for these settings.
spec fn marked_count(scene: Scene, settings: [Setting]) -> Int {
  survey(scene, settings).marked_count()
}

// README.md's rule for outputs that face nobody. It makes its own comparisons, so that a slip in
// one of `tune`'s helpers can't change the rule too.
pub spec fn follows_idle_rule(scene: Scene, settings: [Setting]) -> Bool {
  (balanced, lowered) = (balance(scene), turn_down_idle(scene))
  allowed = marked_count(scene, balanced)
  all_face_someone = every speaker in scene.speakers { not scene.is_idle(speaker) }
  if all_face_someone or marked_count(scene, lowered) > allowed { return settings == balanced }
  if adds_no_echo(scene, lowered) { return settings == lowered }

  undelayed = without_delays(lowered)
  settings == if marked_count(scene, undelayed) > allowed { balanced } else { undelayed }
}

// README.md's rule for outputs that are short of delay. Where there are none, or turning them down
// marks no fewer seats, the rule above has the last word.
pub spec fn follows_shortage_rule(scene: Scene, settings: [Setting]) -> Bool {
  usual = tune_by_aim(scene)
  is_usual = settings == usual and follows_idle_rule(scene, usual)
  if marked_count(scene, usual) == 0 { return is_usual }

  shortage = shortage_of(scene)
  if every speaker in scene.speakers { not shortage.affects(speaker) } { return is_usual }

  lowered = turn_down_short(scene, shortage)
  checked = if adds_no_echo(scene, lowered) { lowered } else { without_delays(lowered) }
  if marked_count(scene, checked) < marked_count(scene, usual) {
    settings == checked
  } else {
    is_usual
  }
}

// Turning speakers down never costs a seat, and one is only ever left playing to nobody for the
// sake of some seat.
pub spec fn puts_seats_first(scene: Scene, settings: [Setting]) -> Bool {
  (marked, lowered) = (marked_count(scene, settings), turn_down_idle(scene))
  marked <= marked_count(scene, balance(scene))
    and (has_idle_down(scene, settings)
      or marked < marked_count(scene, lowered)
      or marked < marked_count(scene, drop_harmful_delays(scene, lowered)))
}

// Gives the settings in the order of the scene's speakers.
pub fn tune(scene: Scene) -> List<Setting> {
  claim suits_equipment(scene, result)
  claim suits_wiring(scene, result)
  claim adds_no_echo(scene, result)
  claim follows_shortage_rule(scene, result)
  claim puts_seats_first(scene, result)

  usual = tune_by_aim(scene)
  if survey(scene, usual).marked_count() == 0 { return usual }

  shortage = shortage_of(scene)
  if not scene.speakers.any(speaker => shortage.affects(speaker)) { return usual }

  checked = drop_harmful_delays(scene, turn_down_short(scene, shortage))
  if marks_more(scene, usual, checked) { checked } else { usual }
}

// The search doesn't find these settings, since each step on the way leaves more seats marked.
fn turn_down_short(scene: Scene, shortage: Shortage) -> List<Setting> {
  claim suits_equipment(scene, result) and suits_wiring(scene, result)
  claim is_set_aside(scene, result, it => shortage.affects(it), tune_by_aim)

  set_aside(scene, it => shortage.affects(it), tune_by_aim)
}

// The settings in which outputs are turned down only for facing nobody.
fn tune_by_aim(scene: Scene) -> List<Setting> {
  claim suits_equipment(scene, result)
  claim suits_wiring(scene, result)
  claim adds_no_echo(scene, result)
  claim follows_idle_rule(scene, result)
  claim puts_seats_first(scene, result)

  balanced = balance(scene)
  if not has_idle_speaker(scene) { return balanced }

  lowered = turn_down_idle(scene)
  if marks_more(scene, lowered, balanced) { return balanced }

  // A strong speaker can be heard even when it's right down, and the others' delays were chosen
  // without it.
  checked = drop_harmful_delays(scene, lowered)
  if marks_more(scene, checked, balanced) { balanced } else { checked }
}

fn has_idle_speaker(scene: Scene) -> Bool { scene.speakers.any(speaker => scene.is_idle(speaker)) }

fn turn_down_idle(scene: Scene) -> List<Setting> {
  claim suits_equipment(scene, result) and suits_wiring(scene, result)
  claim has_idle_down(scene, result)
  claim is_set_aside(scene, result, it => scene.is_idle(it), balance)

  set_aside(scene, it => scene.is_idle(it), balance)
}

// Whether every output that faces nobody is right down.
pub fn has_idle_down(scene: Scene, settings: [Setting]) -> Bool {
  require settings.size == scene.speakers.size
  claim result == every i, speaker in scene.speakers {
    not scene.is_idle(speaker) or settings[i] == scene.desk.right_down()
  }

  for i, speaker in scene.speakers {
    if scene.is_idle(speaker) and settings[i] != scene.desk.right_down() { return false }
  }

  true
}

fn marks_more(scene: Scene, settings: [Setting], other: [Setting]) -> Bool {
  survey(scene, settings).marked_count() > survey(scene, other).marked_count()
}
