// How the direct sound of a source reaches a listener. Reflections are left out.
import ./echo { Arrival }
import ./hall { BuiltInDelay, Height, Place, Point, Pulpit, Speaker, Spread, Strength, whole }
import ./units { Centimeters, Level, Microseconds, decibel, meter }

pub type Celsius = Int where -10 <= it <= 40

const ear_height: Centimeters = 120
const mouth_height: Centimeters = 2 * meter

// A speaker's spread is quoted as the angle within which it loses no more than 6 dB.
const loss_at_edge = 6.0
const loss_behind = 20.0

pub data Source {
  place: Place,
  height: Height,
  spread: Spread,
  strength: Strength,
  built_in_delay: BuiltInDelay = 0,
}

pub fn voice_of(pulpit: Pulpit) -> Source {
  claim result.place == pulpit.place and result.strength == pulpit.voice
  claim result.built_in_delay == 0

  Source { place: pulpit.place, height: mouth_height, spread: 180, strength: pulpit.voice }
}

pub fn source_of(speaker: Speaker) -> Source {
  claim result.place == speaker.place and result.strength == speaker.strength
  claim result.height == speaker.height and result.spread == speaker.spread
  claim result.built_in_delay == speaker.built_in_delay

  Speaker { place, height, spread, strength, built_in_delay, .. } = speaker
  Source { place, height, spread, strength, built_in_delay }
}

// In meters a second.
pub fn speed_of_sound(air: Celsius) -> F64 { 331.3 * (1.0 + F64(air) / 273.15).sqrt() }

// In meters, from the source to the ears of someone who sits at `seat`.
pub fn Source.distance_to(self, seat: Point) -> F64 {
  @place.point().distance_to(seat).hypot(F64(@height - ear_height)) / F64(meter)
}

pub fn time_in_air(meters: F64, air: Celsius) -> Microseconds {
  whole(meters / speed_of_sound(air) * 1_000_000.0)
}

// When and how loudly the source is heard at `seat`, before the desk changes anything.
pub fn Source.arrival_at(self, seat: Point, air: Celsius) -> Arrival {
  distance = @distance_to(seat)

  // Closer than a meter, a source is too large to go on getting louder as a point would.
  loss = 20.0 * max(distance, 1.0).log10() + @loss_off_axis(seat)
  Arrival {
    time: @built_in_delay + time_in_air(distance, air),
    level: @strength - whole(loss * F64(decibel)),
  }
}

// Two sources that differ only in their built-in delays are heard that far apart, and equally loud.
pub proof fn a_built_in_delay_only_delays(a: Source, b: Source, seat: Point, air: Celsius) {
  require b == Source { ..a, built_in_delay: b.built_in_delay }
  claim if a.arrival_at(seat, air) returns first {
    if b.arrival_at(seat, air) returns second {
      second.time - first.time == b.built_in_delay - a.built_in_delay
        and second.level == first.level
    }
  }
}

fn Source.loss_off_axis(self, seat: Point) -> F64 {
  // A seat that's straight below has no bearing, and is taken to be in the beam.
  if @place.is_over(seat) { return 0.0 }

  toward_edge = @place.bearing_of(seat) / (F64(@spread) / 2.0)
  min(loss_at_edge * toward_edge * toward_edge, loss_behind)
}

// The power of a sound that's so many tenths of a decibel below another, as a part of that one's.
const power_below: List<F64> = List.filled_by(400, below => F64(10).pow(F64(below) / -100.0))

// How loud the sounds are together. Their powers add, so two equal ones gain 3 dB.
pub fn combined_level(arrivals: [Arrival]) -> Level {
  require arrivals.size > 0

  var loudest = arrivals[0].level, power = 0.0
  for sound in arrivals { loudest = max(loudest, sound.level) }
  for sound in arrivals { power += power_below.get(loudest - sound.level) else 0.0 }

  loudest + whole(100.0 * power.log10())
}
