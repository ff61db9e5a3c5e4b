// Searches for good settings, with every speaker of a scene in play. It's a heuristic, so it only
// ever suggests, and each setting that it tries has first been made one that the equipment has.
import ./acoustics { combined_level }
import ./alignment { align_outputs, overshoot }
import ./desk { Setting }
import ./echo { Arrival, Blend }
import ./safeguards { adds_no_echo, drop_harmful_delays, suits_equipment, suits_wiring }
import ./scene { Listener, Scene }
import ./survey { survey }
import ./sweep { sweep }
import ./units { Level, Microseconds, decibel, millisecond }
import ./wiring { first_on_output, has_sharing, outputs }

part search/small_moves, search/wide_search

// `aligned` has the settings that the search started from.
type Problem { scene: Scene, listeners: List<Listener>, aligned: List<Setting> }

// `marked` counts each seat once, as the page does, since it's what finished answers are compared
// by. A Trial's `faults` only steer the small moves.
type Found { settings: List<Setting>, marked: Int }

// The best settings that the search finds with every speaker in play, wherever it points.
pub fn balance(scene: Scene) -> List<Setting> {
  claim suits_equipment(scene, result) and adds_no_echo(scene, result)
  claim suits_wiring(scene, result)

  drop_harmful_delays(scene, search(scene))
}

fn search(scene: Scene) -> List<Setting> {
  claim suits_equipment(scene, result) and suits_wiring(scene, result)

  listeners = scene.listeners()
  textbook = align_outputs(scene, listeners)
  var (problem, best) = search_near(scene, listeners, textbook)

  // The desk can't hurry a speaker that's too late by itself, but it can make the others wait. That
  // takes them all moving at once, which small moves don't find.
  wait = overshoot(scene, textbook)
  if wait > 0 and best.faults > 0 {
    later = textbook.map(setting => Setting { ..setting, delay: setting.delay + wait })
    (waiting, found) = search_near(scene, listeners, later)
    if judged(scene, found.settings).marked < judged(scene, best.settings).marked {
      (problem, best) = (waiting, found)
    }
  }

  tied(
    scene,
    if has_sharing(scene.speakers) { problem.explore(best.settings) } else { best.settings },
  )
}

// Settings are compared as they'd be proposed, which is without their delays if those add echoes.
fn judged(scene: Scene, settings: [Setting]) -> Found {
  checked = drop_harmful_delays(scene, settings)
  Found { marked: survey(scene, checked).marked_count(), settings: checked }
}

// Gives each speaker the setting of the first on its output. The search only ever moves a whole
// output, so this changes nothing, but the rule then holds whatever the search does.
fn tied(scene: Scene, settings: [Setting]) -> List<Setting> {
  require settings.size == scene.speakers.size
  claim suits_equipment(scene, result) and suits_wiring(scene, result)

  List.filled_by(
    settings.size,
    i => settable(scene, i, settings[first_on_output(scene.speakers, i)]),
  )
}

fn settable(scene: Scene, speaker: Size, wanted: Setting) -> Setting {
  delay = if scene.can_delay(scene.speakers[speaker]) { wanted.delay } else { 0 }
  scene.desk.nearest(Setting { ..wanted, delay })
}

// Groups the speakers that are equally far from the pulpit, as a left and a right one are. They're
// tuned together first, so that a hall that's the same on both sides gets settings that are too.
// A speaker goes with the first on its output.
fn pairs(scene: Scene) -> List<List<Int>> {
  pulpit = scene.pulpit.place.point()
  distances = List.filled_by(scene.speakers.size, i => {
    scene.speakers[first_on_output(scene.speakers, i)].place.point().distance_to(pulpit)
  })

  var groups = List<List<Int>>()
  for i, distance in distances {
    match groups.find_where(group => distances[group[0]].is_near(distance, 30.0)) {
      some(found) => groups[found].push(i)
      none => groups.push([i])
    }
  }

  groups
}
