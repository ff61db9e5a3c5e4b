// One clap at the pulpit: where its sound has got to, and how to play it as a seat hears it.
import math
import ./acoustics { speed_of_sound }
import ./desk { Setting }
import ./hall { Place, Point, Spread }
import ./hearing { Hearing }
import ./scene { Scene }
import ./units { Microseconds, meter }

// `source` is 0 for the pulpit, and the radius is in centimeters.
pub data Wavefront { key source: Int, place: Place, spread: Spread, radius: F64 }

// A speaker has no wavefront until its built-in delay and the desk's have both passed.
pub fn wavefronts(scene: Scene, settings: [Setting], elapsed: Microseconds) -> List<Wavefront> {
  speed = speed_of_sound(scene.air) * F64(meter) / 1_000_000.0
  var fronts = List<Wavefront>()
  for i, source in scene.sources() {
    traveled = elapsed - source.built_in_delay - (if i == 0 { 0 } else { settings[i - 1].delay })
    if traveled > 0 {
      fronts.push(Wavefront {
        source: i,
        place: source.place,
        spread: source.spread,
        radius: F64(traveled) * speed,
      })
    }
  }

  fronts
}

// When the last sound has passed the last seat.
pub fn last_arrival(scene: Scene, settings: [Setting]) -> Microseconds {
  scene.listeners().flat_map(listener => listener.arrivals(settings).map(sound => sound.time)).max()
    else 0
}

// One copy of the clap. `pan` goes from -1 at the listener's left ear to 1 at the right.
pub data Tap { seconds: F64, gain: F64, pan: F64 }

// The gains keep the sounds in proportion, and add up to 1 so that together they can't clip.
pub fn taps(hearing: Hearing) -> List<Tap> {
  pressures = hearing.sounds.map(sound => F64(10).pow(F64(sound.arrival.level) / 200.0))
  total = math.sum(pressures)
  List.filled_by(pressures.size, i => Tap {
    seconds: F64(hearing.sounds[i].arrival.time) / 1_000_000.0,
    gain: pressures[i] / total,
    pan: pan_of(hearing, hearing.sounds[i].from),
  })
}

// A pew's angle points at its back, so the listener's right is a quarter turn anticlockwise of
// that.
fn pan_of(hearing: Hearing, source: Point) -> F64 {
  seat = hearing.point()
  direction = (source.y - seat.y).atan2(source.x - seat.x)
  (F64(hearing.pew.place.angle).to_radians() - direction).sin()
}
