// What every proposal has to keep to, however it was found.
import ./desk { Setting, can_be_set, without_delays }
import ./scene { Scene }
import ./survey { survey }
import ./wiring { share_output }

pub spec fn suits_equipment(scene: Scene, settings: [Setting]) -> Bool {
  settings.size == scene.speakers.size and every i, setting in settings {
    can_be_set(scene.desk, setting) and (scene.speakers[i].has_delay or setting.delay == 0)
  }
}

// Speakers that share an output have the same delay and level.
pub spec fn suits_wiring(scene: Scene, settings: [Setting]) -> Bool {
  settings.size == scene.speakers.size and every i, a in scene.speakers {
    every j, b in scene.speakers { not share_output(a, b) or settings[i] == settings[j] }
  }
}

pub spec fn adds_no_echo(scene: Scene, settings: [Setting]) -> Bool {
  survey(scene, settings).count(:echo) <= survey(scene, without_delays(settings)).count(:echo)
}

pub fn drop_harmful_delays(scene: Scene, take settings: List<Setting>) -> List<Setting> {
  claim adds_no_echo(scene, result)
  claim result
    == if adds_no_echo(scene, old settings) { old settings } else { without_delays(old settings) }

  if delays_do_no_harm(scene, settings) { settings } else { without_delays(settings) }
}

fn delays_do_no_harm(scene: Scene, settings: [Setting]) -> Bool {
  echo_count(scene, settings) <= echo_count(scene, without_delays(settings))
}

fn echo_count(scene: Scene, settings: [Setting]) -> Int { survey(scene, settings).count(:echo) }
