// Decides which of the sounds that reach one seat are echoes.
import json { Json }
import ./units { Level, Microseconds, decibel, millisecond }

// The time since the preacher spoke. The longest hall and the longest delay stay well within it.
pub type Elapsed = Int where 0 <= it <= 10_000 * millisecond
pub type Loudness = Int where -300 * decibel <= it <= 300 * decibel

pub data Arrival { time: Elapsed, level: Loudness }

pub type Gap = Int where 10 * millisecond <= it <= 100 * millisecond
pub type Margin = Int where 3 * decibel <= it <= 20 * decibel

// A sound is loud enough to notice if it's within `margin` of the loudest. Of the sounds that are,
// one that comes more than `gap` after the first is an echo.
pub data EchoRule is Json { gap: Gap = 30 * millisecond, margin: Margin = 10 * decibel }

// What a listener makes of one arrival.
pub type Role = voice | echo | drowned

// The bounds within which one seat's sounds blend into a single voice.
pub data Blend { floor: Level, first: Microseconds, deadline: Microseconds }

spec fn is_loud_enough(sound: Arrival, arrivals: [Arrival], rule: EchoRule) -> Bool {
  every other in arrivals { other.level - sound.level <= rule.margin }
}

spec fn is_late(sound: Arrival, arrivals: [Arrival], rule: EchoRule) -> Bool {
  any early in arrivals {
    is_loud_enough(early, arrivals, rule) and sound.time - early.time > rule.gap
  }
}

pub spec fn is_right_role(role: Role, sound: Arrival, arrivals: [Arrival], rule: EchoRule) -> Bool {
  match role {
    :drowned => not is_loud_enough(sound, arrivals, rule)
    :echo => is_loud_enough(sound, arrivals, rule) and is_late(sound, arrivals, rule)
    :voice => is_loud_enough(sound, arrivals, rule) and not is_late(sound, arrivals, rule)
  }
}

pub fn EchoRule.blend(self, arrivals: [Arrival]) -> Blend {
  require arrivals.size > 0
  claim every sound in arrivals {
    (sound.level >= result.floor) == is_loud_enough(sound, arrivals, self)
  }

  claim every sound in arrivals {
    (sound.time > result.deadline) == is_late(sound, arrivals, self)
  }

  var loudest = arrivals[0]
  for sound in arrivals {
    if sound.level > loudest.level { loudest = sound }
  }

  floor = loudest.level - @margin
  var first = loudest.time
  for sound in arrivals {
    invariant any early in arrivals { early.level >= floor and early.time == first }

    if sound.level >= floor and sound.time < first { first = sound.time }
  }

  Blend { floor, first, deadline: first + @gap }
}

pub fn Blend.role_of(self, sound: Arrival) -> Role {
  if sound.level < @floor { return :drowned }
  if sound.time > @deadline { :echo } else { :voice }
}

pub fn EchoRule.has_echo(self, arrivals: [Arrival]) -> Bool {
  require arrivals.size > 0
  claim result == any sound in arrivals {
    is_late(sound, arrivals, self) and is_loud_enough(sound, arrivals, self)
  }

  blend = @blend(arrivals)
  arrivals.any(sound => blend.role_of(sound) == :echo)
}

// An arrival is called an echo exactly when it's both late and loud enough.
pub proof fn echoes_are_late_and_loud(rule: EchoRule, arrivals: [Arrival]) {
  require arrivals.size > 0
  claim every sound in arrivals {
    (rule.blend(arrivals).role_of(sound) == :echo)
      == (is_late(sound, arrivals, rule) and is_loud_enough(sound, arrivals, rule))
  }
}

// A listener would be misled by a seat that's passed although its two strongest sounds are equally
// loud and far apart.
pub proof fn a_plain_double_is_never_missed(rule: EchoRule, arrivals: [Arrival], a: Size, b: Size) {
  require a < arrivals.size and b < arrivals.size
  require every other in arrivals { other.level <= arrivals[a].level }
  require arrivals[a].level == arrivals[b].level
  require arrivals[b].time - arrivals[a].time > 100 * millisecond
  claim rule.has_echo(arrivals)
}

// Nor should anyone be sent to chase an echo at a seat where everything arrives together.
pub proof fn sounds_that_come_together_never_echo(rule: EchoRule, arrivals: [Arrival]) {
  require arrivals.size > 0
  require every a in arrivals {
    every b in arrivals { a.time - b.time <= 10 * millisecond }
  }

  claim not rule.has_echo(arrivals)
}
