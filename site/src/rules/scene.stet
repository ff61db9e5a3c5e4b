// One service's view of the hall: just the speakers that are on and the pews that are in use.
// Settings are worked out from a Scene alone, so nothing that's left out of it can affect them.
import ./acoustics { Celsius, Source, combined_level, source_of, time_in_air, voice_of }
import ./desk { Desk, Setting }
import ./echo { Arrival, EchoRule }
import ./hall { Pew, Point, Pulpit, Speaker }
import ./units { Level, decibel }
import ./wiring { share_output }

// How loud the sermon should be at each seat.
pub type Target = Int where 50 * decibel <= it <= 90 * decibel

// How far a seat may be from the target before it's marked.
pub const allowed_below: Level = 6 * decibel
pub const allowed_above: Level = 8 * decibel

pub data Scene {
  pulpit: Pulpit,
  speakers: List<Speaker>,
  pews: List<Pew>,
  air: Celsius = 20,
  target: Target = 68 * decibel,
  rule: EchoRule = EchoRule {},
  desk: Desk = Desk {},
}

// What would reach one seat with the desk untouched. `speakers` is in the scene's order.
pub data Listener { seat: Point, voice: Arrival, speakers: List<Arrival> }

pub type Verdict = clear | echo | quiet | loud

pub fn Scene.listener_at(self, seat: Point) -> Listener {
  Listener {
    seat,
    voice: voice_of(@pulpit).arrival_at(seat, @air),
    speakers: @speakers.map(speaker => source_of(speaker).arrival_at(seat, @air)),
  }
}

pub fn Scene.listeners(self) -> List<Listener> {
  @pews.flat_map(pew => List.filled_by(pew.seats, seat => @listener_at(pew.seat_point(seat))))
}

pub fn Scene.faces_nobody(self, speaker: Speaker) -> Bool {
  claim result == every pew in @pews {
    every seat in 0..pew.seats { not speaker.faces(pew.seat_point(seat)) }
  }

  for pew in @pews {
    for seat in 0..pew.seats {
      if speaker.faces(pew.seat_point(seat)) { return false }
    }
  }

  true
}

// Whether this speaker's whole output faces nobody.
pub fn Scene.is_idle(self, speaker: Speaker) -> Bool {
  claim result
    == (@faces_nobody(speaker)
      and every other in @speakers { not share_output(other, speaker) or @faces_nobody(other) })

  @faces_nobody(speaker)
    and not @speakers.any(other => share_output(other, speaker) and not @faces_nobody(other))
}

// Whether this speaker's whole output can be delayed.
pub fn Scene.can_delay(self, speaker: Speaker) -> Bool {
  claim result
    == (speaker.has_delay
      and every other in @speakers { other.has_delay or not share_output(other, speaker) })

  speaker.has_delay
    and not @speakers.any(other => not other.has_delay and share_output(other, speaker))
}

pub proof fn position_in_filter<T: Exact>(items: [T], i: Size, keep: fn(T) -> Bool) {
  require i < items.size and keep(items[i])
  claim items[..i].count(keep) < items.filter(keep).size
  claim identical(items.filter(keep)[items[..i].count(keep)], items[i])

  filter_join(items[..i], items[i..], keep)
  filter_join([items[i]], items[i + 1..], keep)
}

// The pulpit and then the speakers, which is the order of a listener's arrivals too.
pub fn Scene.sources(self) -> List<Source> { [voice_of(@pulpit)] + @speakers.map(source_of) }

// What reaches the seat once the desk is set. The preacher's own voice can't be delayed.
pub fn Listener.arrivals(self, settings: [Setting]) -> List<Arrival> {
  require settings.size == @speakers.size
  claim result.size == settings.size + 1 and result[0] == @voice
  claim every i, sound in @speakers {
    result[i + 1].time == sound.time + settings[i].delay
      and result[i + 1].level == sound.level + settings[i].trim
  }

  var heard: List<Arrival> = [@voice]
  for i, sound in @speakers {
    heard.push(Arrival {
      time: sound.time + settings[i].delay,
      level: sound.level + settings[i].trim,
    })
  }

  heard
}

pub fn Scene.arrivals_at(self, pew: Pew, seat: Int, settings: [Setting]) -> List<Arrival> {
  claim result.size == @speakers.size + 1
  claim result[0] == voice_of(@pulpit).arrival_at(pew.seat_point(seat), @air)
  claim every i, speaker in @speakers {
    sound = source_of(speaker).arrival_at(pew.seat_point(seat), @air)
    result[i + 1].time == sound.time + settings[i].delay
      and result[i + 1].level == sound.level + settings[i].trim
  }

  // Each sound is counted at the time that it really gets there.
  claim result[0].time == time_in_air(voice_of(@pulpit).distance_to(pew.seat_point(seat)), @air)
  claim every i, speaker in @speakers {
    on_its_way = time_in_air(source_of(speaker).distance_to(pew.seat_point(seat)), @air)
    result[i + 1].time == speaker.built_in_delay + settings[i].delay + on_its_way
  }

  @listener_at(pew.seat_point(seat)).arrivals(settings)
}

// The mark that README.md gives a seat. Its limits are written out, so that they check the
// constants.
pub spec fn is_right_verdict(verdict: Verdict, scene: Scene, arrivals: [Arrival]) -> Bool {
  has_echo = scene.rule.has_echo(arrivals)
  over_target = combined_level(arrivals) - scene.target
  match verdict {
    :echo => has_echo
    :quiet => not has_echo and over_target < -6 * decibel
    :loud => not has_echo and over_target > 8 * decibel
    :clear => not has_echo and -6 * decibel <= over_target <= 8 * decibel
  }
}

pub fn Scene.verdict(self, arrivals: [Arrival]) -> Verdict {
  require arrivals.size > 0
  claim (result == :echo) == @rule.has_echo(arrivals)
  claim is_right_verdict(result, self, arrivals)

  if @rule.has_echo(arrivals) { :echo } else { @verdict_on_level(combined_level(arrivals)) }
}

pub fn Scene.verdict_on_level(self, level: Level) -> Verdict {
  if level < @target - allowed_below { return :quiet }
  if level > @target + allowed_above { :loud } else { :clear }
}
