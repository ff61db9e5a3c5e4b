// Where no two speakers that are on share an output, the settings and marks have to be just what
// they were before outputs had names. unshared.txt was written by the page as it was then.
import ./helpers { dawn_with_all_on, drawn_plan, wired }
import ./rules/hall { Speaker }
import ./rules/plan { Plan, Service }
import ./rules/proposal { propose, scene_of }
import ./rules/survey { survey }

// Drawn halls, and then the example at dawn with nine rows in use and its switches set every way.
fn recorded_services() -> List<(Plan, Service)> {
  drawn = List.filled_by(60, seed => drawn_plan(seed))
  church = dawn_with_all_on(rows: 9)
  switched = List.filled_by(64, bits => Service {
    ..church.services[1],
    speakers_off: Set.of([1, 2, 3, 4, 5, 6].filter(id => (bits >> (id - 1)) % 2 == 1)),
  })

  drawn.flat_map(plan => plan.services.map(service => (plan, service)))
    + switched.map(service => (church, service))
}

// Each speaker's delay and level, and the first letter of each seat's mark.
fn outcome(plan: Plan, service: Service) -> Text {
  settings = propose(plan, service)
  seats = survey(scene_of(plan, service), settings).pews.flat_map(report => report.seats)
  marks = seats.map(seat => seat.verdict.name[..1]).join("")
  "{settings.map(setting => "{setting.delay}/{setting.trim}").join(" ")} [{marks}]"
}

const recorded: Str = embed "unshared.txt"

test "plans with no output names get the settings and marks that they always did" {
  set_time_limit(120s)
  lines = recorded.lines()
  for i, (plan, service) in recorded_services() { expect outcome(plan, service) == lines[i] }
}

test "so do plans whose speakers share outputs only with ones that are off" {
  set_time_limit(120s)
  lines = recorded.lines()
  for i, (plan, service) in recorded_services() {
    first_on = plan.speakers.first_where(it => service.uses_speaker(it.id))?.id else 0
    names =
      plan.speakers.map(it => "Aux {if service.uses_speaker(it.id) { it.id } else { first_on }}")
    var named = wired(plan, names.map(name => name[..]))
    for speaker in named.speakers.filter(it => not service.uses_speaker(it.id)) {
      named.put_speaker(Speaker { ..speaker, has_delay: false })
    }

    expect outcome(named, service) == lines[i]
  }
}
