// All that one seat hears, source by source, and the ways to step from one seat to another.
import ./acoustics { combined_level }
import ./desk { Setting }
import ./echo { Arrival, Blend, Role, is_right_role }
import ./hall { Pew, Point }
import ./plan { Plan, Service, an_id_names_one_pew }
import ./proposal { scene_of }
import ./scene { Scene, Verdict, is_right_verdict }
import ./survey { SeatReport, Survey, survey }
import ./units { Level }

pub data SeatId { pew: Int, seat: Int }

// `number` is a speaker's number, or 0 for the preacher's own voice.
pub data Sound { key number: Int, name: Text, from: Point, arrival: Arrival, role: Role }

pub data Hearing {
  pew: Pew,
  seat: Int,
  sounds: List<Sound>,
  blend: Blend,
  level: Level,
  verdict: Verdict,
}

// The plan is only there to number the speakers.
pub fn hear(plan: Plan, scene: Scene, settings: [Setting], pew: Pew, seat: Int) -> Hearing {
  spec heard = scene.arrivals_at(pew, seat, settings)
  claim result.pew == pew and result.seat == seat and result.sounds.size == heard.size
  claim is_right_verdict(result.verdict, scene, heard) and result.level == combined_level(heard)
  claim every i, sound in result.sounds {
    sound.arrival == heard[i] and is_right_role(sound.role, heard[i], heard, scene.rule)
  }

  // Someone who asks about a seat that's marked with an echo is always shown which sound it is.
  claim (result.verdict == :echo) == any sound in result.sounds { sound.role == :echo }

  // No sound is blamed on another speaker.
  claim result.sounds[0].number == 0
  claim every i, speaker in scene.speakers {
    sound = result.sounds[i + 1]
    plan.speakers.get(sound.number - 1) is some(named)
      and named.id == speaker.id
      and named.name == sound.name
  }

  arrivals = scene.arrivals_at(pew, seat, settings)
  blend = scene.rule.blend(arrivals)
  sources = scene.sources()
  sounds = List.filled_by(arrivals.size, i => {
    (number, name) = if i == 0 {
      (0, "Pulpit")
    } else {
      number_and_name(plan, scene.speakers[i - 1].id)
    }

    Sound {
      number,
      name,
      from: sources[i].place.point(),
      arrival: arrivals[i],
      role: blend.role_of(arrivals[i]),
    }
  })

  Hearing {
    pew,
    seat,
    sounds,
    blend,
    level: combined_level(arrivals),
    verdict: scene.verdict(arrivals),
  }
}

// The plan draws `seats_of` each pew. So a seat in use has the mark and the loudness that its own
// account gives.
pub proof fn an_account_agrees_with_its_mark(
  plan: Plan,
  service: Service,
  settings: [Setting],
  pew: Pew,
  seat: Size,
) {
  spec scene = scene_of(plan, service)

  require plan.pews.has(pew) and service.uses_pew(pew.id) and seat < pew.seats
  require settings.size == scene.speakers.size

  claim if survey(scene, settings) returns seats {
    if hear(plan, scene, settings, pew, seat) returns hearing {
      seats.seats_of(pew.id).size == pew.seats
        and seats.seats_of(pew.id)[seat]
          == SeatReport { verdict: hearing.verdict, level: hearing.level }
    }
  }

  an_id_names_one_pew(plan)
  prove scene.pews.has(pew)
  prove every other in scene.pews { other.id != pew.id or other == pew }
  prove if survey(scene, settings) returns seats {
    any report in seats.pews { report.pew == pew and seats.seats_of(pew.id) == report.seats }
  }
}

pub proof fn an_empty_pew_has_no_marks(plan: Plan, service: Service, settings: [Setting], id: Int) {
  require not service.uses_pew(id)
  require settings.size == scene_of(plan, service).speakers.size
  claim if survey(scene_of(plan, service), settings) returns seats { seats.seats_of(id).is_empty() }
}

fn number_and_name(plan: Plan, id: Int) -> (Int, Text) {
  i = plan.speakers.find_where(speaker => speaker.id == id)
    else panic("the scene is of another plan")
  (i + 1, plan.speakers[i].name)
}

pub fn Hearing.id(self) -> SeatId { SeatId { pew: @pew.id, seat: @seat } }
pub fn Hearing.point(self) -> Point { @pew.seat_point(@seat) }

// The seat that was chosen, for as long as it's in use, and otherwise one in the last pew.
pub fn seat_to_show(scene: Scene, chosen: SeatId?) -> (Pew, Int)? {
  claim (result is none) == scene.pews.is_empty()
  claim if result is some((pew, seat)) { scene.pews.has(pew) and seat < pew.seats }

  if chosen is some(id) and scene.pews.first_where(pew => pew.id == id.pew) is some(pew) {
    return (pew, min(id.seat, pew.seats - 1))
  }

  last = try scene.pews.last()
  (last, last.seats / 2)
}

// The next seat in use after `from`, or before it if `step` is -1, going round at the ends.
pub fn next_seat(seats: Survey, from: SeatId, step: Int, only_marked: Bool = false) -> SeatId? {
  all = seats.pews.flat_map(report => {
    List.filled_by(
      report.seats.size,
      seat => (SeatId { pew: report.pew.id, seat }, report.seats[seat].verdict),
    )
  })

  start = try all.find_where(((id, _)) => id == from)
  for distance in 1..=all.size {
    (id, verdict) = all[(start + step * distance).floor_mod(all.size)]
    if not only_marked or verdict != :clear { return id }
  }

  none
}
