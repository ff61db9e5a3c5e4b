// What every seat of a service hears, with the desk set one way.
import ./acoustics { combined_level }
import ./desk { Setting }
import ./hall { Pew }
import ./scene { Scene, Verdict, is_right_verdict }
import ./units { Level }

pub data SeatReport { verdict: Verdict, level: Level }
pub data PewReport { pew: Pew, seats: List<SeatReport> }
pub data Survey { pews: List<PewReport> }

pub fn survey(scene: Scene, settings: [Setting]) -> Survey {
  require settings.size == scene.speakers.size
  claim result.pews.size == scene.pews.size
  claim every i, report in result.pews {
    report.pew == scene.pews[i] and report.seats.size == report.pew.seats
  }

  claim every report in result.pews {
    every seat, found in report.seats {
      is_right_verdict(found.verdict, scene, scene.arrivals_at(report.pew, seat, settings))
        and found.level == combined_level(scene.arrivals_at(report.pew, seat, settings))
    }
  }

  Survey { pews: scene.pews.map(pew => report_pew(scene, settings, pew)) }
}

fn report_pew(scene: Scene, settings: [Setting], pew: Pew) -> PewReport {
  seats = List.filled_by(pew.seats, seat => {
    arrivals = scene.arrivals_at(pew, seat, settings)
    SeatReport { verdict: scene.verdict(arrivals), level: combined_level(arrivals) }
  })

  PewReport { pew, seats }
}

pub fn Survey.seat_count(self) -> Int { @pews.sum(report => report.seats.size) }

pub fn Survey.count(self, verdict: Verdict) -> Int {
  claim result == @pews.flat_map(report => report.seats).count(seat => seat.verdict == verdict)
  claim (result > 0) == any report in @pews {
    any seat in report.seats { seat.verdict == verdict }
  }

  @pews.sum(report => report.seats.count(seat => seat.verdict == verdict))
}

pub fn Survey.marked_count(self) -> Int {
  claim result == @pews.sum(report => report.seats.count(seat => seat.verdict != :clear))

  @seat_count() - @count(:clear)
}

// It's empty for a pew that isn't in use.
pub fn Survey.seats_of(self, pew: Int) -> List<SeatReport> {
  claim if every report in @pews { report.pew.id != pew } {
    result.is_empty()
  } else {
    any report in @pews { report.pew.id == pew and result == report.seats }
  }

  @pews.first_where(report => report.pew.id == pew)?.seats else []
}
