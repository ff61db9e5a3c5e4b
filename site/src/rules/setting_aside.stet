// Sets some of a scene's speakers aside, and tunes the rest. tuning.stet decides which, and why.
import ./desk { Setting }
import ./hall { Speaker }
import ./scene { Scene, position_in_filter }

// The speakers that are aside are right down, and the others have the settings that `tune_rest`
// gives them with those switched off.
pub spec fn is_set_aside(
  scene: Scene,
  settings: [Setting],
  is_aside: fn(Speaker) -> Bool,
  tune_rest: fn(Scene) -> List<Setting>,
) -> Bool {
  settings.size == scene.speakers.size and every i, speaker in scene.speakers {
    settings[i]
      == if is_aside(speaker) {
        scene.desk.right_down()
      } else {
        tune_rest(rest_of(scene, is_aside))[index_in_rest(scene, is_aside, i)]
      }
  }
}

pub fn set_aside(
  scene: Scene,
  is_aside: fn(Speaker) -> Bool,
  tune_rest: fn(Scene) -> List<Setting>,
) -> List<Setting> {
  others = tune_rest(rest_of(scene, is_aside))
  List.filled_by(scene.speakers.size, i => {
    if is_aside(scene.speakers[i]) { return scene.desk.right_down() }
    others[index_in_rest(scene, is_aside, i)]
  })
}

// The same service, with the speakers that are aside switched off.
fn rest_of(scene: Scene, is_aside: fn(Speaker) -> Bool) -> Scene {
  claim result.speakers == scene.speakers.filter(speaker => not is_aside(speaker))
  claim Scene { ..result, speakers: scene.speakers } == scene

  Scene { ..scene, speakers: scene.speakers.filter(speaker => not is_aside(speaker)) }
}

// Where speaker `i`, which isn't aside, comes among the speakers of `rest_of`.
fn index_in_rest(scene: Scene, is_aside: fn(Speaker) -> Bool, i: Size) -> Size {
  proved require i < scene.speakers.size and not is_aside(scene.speakers[i])
  claim result < rest_of(scene, is_aside).speakers.size
  claim rest_of(scene, is_aside).speakers[result] == scene.speakers[i]

  proof position_in_filter(scene.speakers, i, speaker => not is_aside(speaker))
  scene.speakers[..i].count(speaker => not is_aside(speaker))
}
