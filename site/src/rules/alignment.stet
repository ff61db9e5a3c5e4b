// The textbook settings, which search.stet starts from.
import ./acoustics { combined_level }
import ./desk { Setting, highest_trim, lowest_trim }
import ./hall { Point, Speaker }
import ./scene { Listener, Scene }
import ./units { Level, Microseconds, decibel, millisecond }
import ./wiring { outputs }

// The ear places a voice where it hears it first. So a speaker is held back until just after the
// preacher's own voice has gone by, and the sound still seems to come from the pulpit.
pub const head_start: Microseconds = 10 * millisecond

// A speaker serves the seats where it's within this of its loudest.
const served_range: Level = 6 * decibel

// An output starts halfway between what its speakers would like. One that faces nobody has no say
// if another faces someone.
pub fn align_outputs(scene: Scene, listeners: [Listener]) -> List<Setting> {
  claim result.size == scene.speakers.size

  var settings = align_all(scene, listeners)
  for output in outputs(scene.speakers).filter(output => output.size > 1) {
    facing = output.filter(i => not scene.faces_nobody(scene.speakers[i]))
    wanted = (if facing.is_empty() { output } else { facing }).map(i => settings[i])
    middle = Setting {
      delay: wanted.sum(setting => setting.delay) / wanted.size,
      trim: wanted.sum(setting => setting.trim) / wanted.size,
    }

    for i in output { settings[i] = middle }
  }

  settings
}

// The most that any speaker's built-in delay puts it behind its textbook time, even with no delay
// from the desk.
pub fn overshoot(scene: Scene, textbook: [Setting]) -> Microseconds {
  require textbook.size == scene.speakers.size
  claim if every speaker in scene.speakers { speaker.built_in_delay == 0 } { result == 0 }

  var most = 0
  for i, speaker in scene.speakers {
    most = max(most, min(speaker.built_in_delay, -textbook[i].delay))
  }

  most
}

// Each speaker is first set as if it were alone. They add up, so all are then turned down alike
// until the hall is on target on average.
pub fn align_all(scene: Scene, listeners: [Listener]) -> List<Setting> {
  claim result.size == scene.speakers.size

  alone = List.filled_by(scene.speakers.size, speaker => align(scene, listeners, speaker))
  if listeners.is_empty() { return alone }

  // The time of a sound has no bearing on its level.
  trims = alone.map(setting => Setting { trim: setting.trim.clamp(lowest_trim, highest_trim) })
  level = listeners.sum(listener => combined_level(listener.arrivals(trims))) / listeners.size
  excess = max(level - scene.target, 0)
  alone.map(setting => Setting { ..setting, trim: min(setting.trim, highest_trim) - excess })
}

// The delay that lines the speaker up with the pulpit at the seats that it serves, and the trim
// that brings those seats to the target. A speaker that has no seat in front of it is turned right
// down. A listener's times include the built-in delay, so this is what's left for the desk to add.
fn align(scene: Scene, listeners: [Listener], speaker: Size) -> Setting {
  in_front = listeners.filter(listener => is_in_front(scene.speakers[speaker], listener.seat))
  loudest = in_front.map(listener => listener.speakers[speaker].level).max()
    else return Setting { trim: lowest_trim }

  served = in_front.filter(listener => listener.speakers[speaker].level >= loudest - served_range)
  lead = served.sum(listener => listener.voice.time - listener.speakers[speaker].time) / served.size
  level = served.sum(listener => listener.speakers[speaker].level) / served.size
  Setting { delay: lead + head_start, trim: scene.target - level }
}

// A seat that's straight below has no bearing, but the speaker faces it.
fn is_in_front(speaker: Speaker, seat: Point) -> Bool {
  speaker.place.bearing_of(seat).abs() <= 90.0 or speaker.faces(seat)
}
