// All that one seat hears, source by source, and the ways to step from one seat to another.
import ./acoustics { combined_level }
import ./desk { Setting }
import ./echo { Arrival, Blend, Role }
import ./hall { Pew, Point }
import ./plan { Plan }
import ./scene { Scene, Verdict }
import ./survey { Survey }
import ./units { Level }

pub data SeatId { pew: Int, seat: Int }

// `number` is a speaker's number, or 0 for the preacher's own voice.
pub data Sound { key number: Int, name: Text, from: Point, arrival: Arrival, role: Role }

pub data Hearing {
  pew: Pew,
  seat: Int,
  sounds: List<Sound>,
  blend: Blend,
  level: Level,
  verdict: Verdict,
}

// The plan is only there to number the speakers.
pub fn hear(plan: Plan, scene: Scene, settings: [Setting], pew: Pew, seat: Int) -> Hearing {
  arrivals = scene.arrivals_at(pew, seat, settings)
  blend = scene.rule.blend(arrivals)
  sources = scene.sources()
  sounds = List.filled_by(arrivals.size, i => {
    (number, name) = if i == 0 {
      (0, "Pulpit")
    } else {
      number_and_name(plan, scene.speakers[i - 1].id)
    }

    Sound {
      number,
      name,
      from: sources[i].place.point(),
      arrival: arrivals[i],
      role: blend.role_of(arrivals[i]),
    }
  })

  Hearing {
    pew,
    seat,
    sounds,
    blend,
    level: combined_level(arrivals),
    verdict: scene.verdict(arrivals),
  }
}

fn number_and_name(plan: Plan, id: Int) -> (Int, Text) {
  i = plan.speakers.find_where(speaker => speaker.id == id)
    else panic("the scene is of another plan")
  (i + 1, plan.speakers[i].name)
}

pub fn Hearing.id(self) -> SeatId { SeatId { pew: @pew.id, seat: @seat } }
pub fn Hearing.point(self) -> Point { @pew.seat_point(@seat) }

// The seat that was chosen, for as long as it's in use, and otherwise one in the last pew.
pub fn seat_to_show(scene: Scene, chosen: SeatId?) -> (Pew, Int)? {
  if chosen is some(id) and scene.pews.first_where(pew => pew.id == id.pew) is some(pew) {
    return (pew, min(id.seat, pew.seats - 1))
  }

  last = try scene.pews.last()
  (last, last.seats / 2)
}

// The next seat in use after `from`, or before it if `step` is -1, going round at the ends.
pub fn next_seat(seats: Survey, from: SeatId, step: Int, only_marked: Bool = false) -> SeatId? {
  all = seats.pews.flat_map(report => {
    List.filled_by(
      report.seats.size,
      seat => (SeatId { pew: report.pew.id, seat }, report.seats[seat].verdict),
    )
  })

  start = try all.find_where(((id, _)) => id == from)
  for distance in 1..=all.size {
    (id, verdict) = all[(start + step * distance).floor_mod(all.size)]
    if not only_marked or verdict != :clear { return id }
  }

  none
}
