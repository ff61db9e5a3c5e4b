// The sentences that sum up a service, on the screen and on paper.
import ./scene { Verdict }
import ./survey { Survey }

pub table verdict_name(verdict: Verdict) -> Str {
  :clear => "Clear"
  :echo  => "Echo"
  :quiet => "Too quiet"
  :loud  => "Too loud"
}

pub fn headline(seats: Survey) -> Text {
  total = seats.seat_count()
  echoes = seats.count(:echo)
  off_level = total - echoes - seats.count(:clear)
  if total == 0 { return "No seats are in use" }
  if echoes > 0 {
    return "An echo at {echoes} of {total.with_noun("seat", "seats")}"
  }

  if off_level > 0 {
    return "No echo, but {off_level.with_noun("seat is", "seats are")} too quiet or too loud"
  }

  if total == 1 { "One voice at the only seat" } else { "One voice at all {total} seats" }
}

// What the proposed delays achieve, given the seats with them and without.
pub fn gain(delayed: Survey, undelayed: Survey) -> Text {
  (before, after) = (undelayed.count(:echo), delayed.count(:echo))
  if delayed.seat_count() == 0 {
    return "Add some pews, or choose the ones that this service fills."
  }

  if before == 0 { return "No seat would hear an echo even without delays." }
  if before == after { return "Delays don't bring that number down." }

  "The delays bring the seats with an echo from {before} down to {after}."
}
