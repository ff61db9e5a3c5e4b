// Finds the outputs that can't be held back for nearly as long as their speakers need.
import ./alignment { align_all }
import ./desk { Setting }
import ./hall { Speaker }
import ./scene { Scene }
import ./wiring { share_output }

// A speaker that's a little early does no harm, so only a shortfall that could make an echo counts.
pub fn lacks_delay(scene: Scene, speaker: Speaker, textbook: Setting) -> Bool {
  longest = if scene.can_delay(speaker) { scene.desk.longest_delay } else { 0 }
  textbook.delay - longest / scene.desk.delay_step * scene.desk.delay_step > scene.rule.gap
}

// The speakers of a scene that lack delay.
pub type Shortage { lacking: List<Speaker> }

pub fn shortage_of(scene: Scene) -> Shortage {
  var lacking = List<Speaker>()
  for i, textbook in align_all(scene, scene.listeners()) {
    if lacks_delay(scene, scene.speakers[i], textbook) { lacking.push(scene.speakers[i]) }
  }

  Shortage { lacking }
}

// Whether this speaker's output is short of delay.
pub fn Shortage.affects(self, speaker: Speaker) -> Bool {
  @lacking.any(other => other == speaker or share_output(other, speaker))
}
