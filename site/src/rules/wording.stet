// The sentences that sum up a service or a seat, on the screen and on paper.
import ./hall { Pew }
import ./hearing { Hearing }
import ./scene { Scene, Verdict }
import ./survey { Survey }
import ./units { Level, Microseconds, decimal_text }

pub table verdict_name(verdict: Verdict) -> Str {
  :clear => "Clear"
  :echo  => "Echo"
  :quiet => "Too quiet"
  :loud  => "Too loud"
}

pub fn headline(seats: Survey) -> Text {
  total = seats.seat_count()
  echoes = seats.count(:echo)
  off_level = seats.marked_count() - echoes
  if total == 0 { return "No seats are in use" }
  if echoes > 0 {
    return "An echo at {echoes} of {total.with_noun("seat", "seats")}"
  }

  if off_level > 0 {
    return "No echo, but {off_level.with_noun("seat is", "seats are")} too quiet or too loud"
  }

  if total == 1 { "One voice at the only seat" } else { "One voice at all {total} seats" }
}

// What the proposed delays achieve, given the seats with them and without.
pub fn gain(delayed: Survey, undelayed: Survey) -> Text {
  (before, after) = (undelayed.count(:echo), delayed.count(:echo))
  if delayed.seat_count() == 0 {
    return "Add some pews, or choose the ones that this service fills."
  }

  // This happens only during a drag, while the delays are still those for the old place.
  if after > before {
    return "The delays raise the seats with an echo from {before} to {after}, until they're worked out again."
  }

  if before == 0 { return "No seat would hear an echo even without delays." }
  if before == after { return "Delays don't bring that number down." }

  "The delays bring the seats with an echo from {before} down to {after}."
}

pub fn seat_name(pew: Pew, seat: Int) -> Text { "Pew {pew.name}, seat {seat + 1}" }
pub fn time_text(time: Microseconds) -> Text { "{decimal_text((time + 50) / 100, 1, least: 1)} ms" }
pub fn level_text(level: Level) -> Text { "{decimal_text(level, 1, least: 1)} dB" }

// As in "A, B and C".
pub fn listed(names: [Text]) -> Text {
  require names.size > 0

  last = names.size - 1
  if last == 0 { names[0] } else { "{names[..last].join(", ")} and {names[last]}" }
}

// Why a seat has its verdict. The loudest sound is always noticed, so there's at least one that is.
pub fn explanation(hearing: Hearing, target: Level) -> Text {
  noticed =
    hearing.sounds.filter(sound => sound.role != :drowned).sorted_by(sound => sound.arrival.time)
  (first, last) = (noticed[0], noticed[noticed.size - 1])
  span = time_text(last.arrival.time - first.arrival.time)
  level = level_text(hearing.level)
  match hearing.verdict {
    :echo => "An echo. {last.name} arrives {span} after {first.name}, and is loud enough to notice."
    :quiet | :loud => "{verdict_name(hearing.verdict)}. There's no echo, but it's {level} here, and {level_text(target)} is wanted."
    :clear if noticed.size == 1 =>
      "One voice, at {level}. Only {first.name} is loud enough to notice."
    :clear => "One voice, at {level}. The {noticed.size} sources that are loud enough to notice arrive within {span}."
  }
}

// Lists the seats that have this verdict, as in "pew 3A (1, 2), pew 4A (1)".
pub fn marked_seats(seats: Survey, verdict: Verdict) -> Text {
  var parts = List<Text>()
  for report in seats.pews {
    var numbers = List<Text>()
    for seat, found in report.seats {
      if found.verdict == verdict { numbers.push("{seat + 1}") }
    }

    if not numbers.is_empty() { parts.push("pew {report.pew.name} ({numbers.join(", ")})") }
  }

  parts.join(", ")
}

// The sheet's reminder not to take these delays off a second time.
pub fn allowance(scene: Scene) -> Text? {
  claim (result is none) == every speaker in scene.speakers { speaker.built_in_delay == 0 }

  late = scene.speakers.filter(speaker => speaker.built_in_delay > 0)
  if late.is_empty() { return none }

  named = late.map(speaker => "{speaker.name} {time_text(speaker.built_in_delay)}")
  "Built-in delay is already allowed for: {named.join(", ")}."
}

// What a printed proposal takes for granted.
pub fn conditions(scene: Scene) -> Text {
  (gap, margin) = (decimal_text(scene.rule.gap, 3), decimal_text(scene.rule.margin, 1))
  "Planned for {level_text(scene.target)} at {scene.air} °C. "
    + "An echo is a sound over {gap} ms late and within {margin} dB of the loudest. "
    + "Seat 1 is at the right-hand end as you sit in the pew. "
    + "Reflections from the walls aren't counted, so walk the hall and listen before you rely on this."
}
