// Finds the outputs that can't be held back for nearly as long as their speakers need.
import ./alignment { align_all }
import ./desk { Setting }
import ./hall { Speaker }
import ./scene { Scene, position_in_filter }
import ./wiring { share_output }

// A speaker that's a little early does no harm, so only a shortfall that could make an echo counts.
pub fn lacks_delay(scene: Scene, speaker: Speaker, textbook: Setting) -> Bool {
  longest = if scene.can_delay(speaker) { scene.desk.longest_delay } else { 0 }
  textbook.delay - longest / scene.desk.delay_step * scene.desk.delay_step > scene.rule.gap
}

// The speakers of a scene that lack delay.
pub type Shortage { lacking: List<Speaker> }

pub fn shortage_of(scene: Scene) -> Shortage {
  var lacking = List<Speaker>()
  for i, textbook in align_all(scene, scene.listeners()) {
    if lacks_delay(scene, scene.speakers[i], textbook) { lacking.push(scene.speakers[i]) }
  }

  Shortage { lacking }
}

// Whether this speaker's output is short of delay.
pub fn Shortage.affects(self, speaker: Speaker) -> Bool {
  @lacking.any(other => other == speaker or share_output(other, speaker))
}

// The same service, with the outputs that are short of delay switched off.
pub fn Shortage.rest_of(self, scene: Scene) -> Scene {
  claim result.speakers == scene.speakers.filter(speaker => not @affects(speaker))
  claim Scene { ..result, speakers: scene.speakers } == scene

  Scene { ..scene, speakers: scene.speakers.filter(speaker => not @affects(speaker)) }
}

// Where speaker `i`, whose output isn't short of delay, comes among the speakers of `rest_of`.
pub fn Shortage.index_in_rest(self, scene: Scene, i: Size) -> Size {
  proved require i < scene.speakers.size and not @affects(scene.speakers[i])
  claim result < @rest_of(scene).speakers.size
  claim @rest_of(scene).speakers[result] == scene.speakers[i]

  proof position_in_filter(scene.speakers, i, speaker => not @affects(speaker))
  scene.speakers[..i].count(speaker => not @affects(speaker))
}
