// The seat whose sound is being looked at.
import ../rules/hearing { Hearing, SeatId, hear, next_seat, seat_to_show }
import ./session
import ./store

var chosen_seat: SeatId? = none

// It's none only when the service uses no seats.
pub live heard: Hearing? = seat_to_show(session.scene, @chosen_seat)
  .map(((pew, seat)) => { hear(store.plan, session.scene, session.settings, pew, seat) })

// The rules prove this for one scene and its settings. It's tested here that the panel and the plan
// are given the same ones, even in mid-drag or without delays.
tested claim if @heard is some(hearing) {
  mark = session.seats.seats_of(hearing.pew.id)[hearing.seat]
  mark.verdict == hearing.verdict and mark.level == hearing.level
}

// Nobody sits in a pew that's empty, so choosing a seat there changes nothing.
pub fn sit_at(seat: SeatId) {
  if session.service.uses_pew(seat.pew) { @chosen_seat = seat }
}

pub fn step(direction: Int, only_marked: Bool = false) {
  from = (@heard else return).id()
  sit_at(next_seat(session.seats, from, direction, only_marked: only_marked) else return)
}
