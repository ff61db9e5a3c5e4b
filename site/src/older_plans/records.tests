// Compares today's settings and marks with records that earlier versions of the page wrote. They
// can't be written again, so neither they nor the halls that they're about may change.
import ../rules/hall { Speaker }
import ../rules/plan { Plan, Service }
import ../rules/proposal { propose, scene_of }
import ../rules/shortage { shortage_of }
import ../rules/survey { survey }
import ../testing/sample_plans { dawn_with_all_on, drawn_plan, wired }

// Each has a line for each of `recorded_services`. In the second, their speakers share outputs.
const before_outputs: Str = embed "settings_before_outputs.txt"
const before_built_in_delays: Str = embed "settings_before_built_in_delays.txt"

// Drawn halls, and then the example at dawn with nine rows in use and its switches set every way.
fn recorded_services() -> List<(Plan, Service)> {
  drawn = List.filled_by(60, seed => drawn_plan(seed))
  church = dawn_with_all_on(rows: 9)
  switched = List.filled_by(64, bits => Service {
    ..church.services[1],
    speakers_off: Set.of([1, 2, 3, 4, 5, 6].filter(id => (bits >> (id - 1)) % 2 == 1)),
  })

  drawn.flat_map(plan => plan.services.map(service => (plan, service)))
    + switched.map(service => (church, service))
}

// Each speaker's delay and level, and the first letter of each seat's mark.
fn outcome(plan: Plan, service: Service) -> Text {
  settings = propose(plan, service)
  seats = survey(scene_of(plan, service), settings).pews.flat_map(report => report.seats)
  marks = seats.map(seat => seat.verdict.name[..1]).join("")
  "{settings.map(setting => "{setting.delay}/{setting.trim}").join(" ")} [{marks}]"
}

fn marked_in(record: Str) -> Int {
  (record.cut('[').1 else panic("a record has marks")).bytes.count(mark => mark is 'e' | 'q' | 'l')
}

// A service keeps its recorded outcome exactly, unless it now marks fewer seats with the outputs
// that are short of delay right down.
fn expect_as_recorded(plan: Plan, service: Service, record: Str) {
  now = outcome(plan, service)
  scene = scene_of(plan, service)
  shortage = shortage_of(scene)
  if marked_in(now) < marked_in(record) and scene.speakers.any(it => shortage.affects(it)) {
    for i, setting in propose(plan, service) {
      expect not shortage.affects(scene.speakers[i]) or setting == plan.desk.right_down()
    }
  } else {
    expect now == record
  }
}

test "plans with no output names get the settings and marks that they always did" {
  set_time_limit(120s)
  lines = before_outputs.lines()
  for i, (plan, service) in recorded_services() { expect_as_recorded(plan, service, lines[i]) }
}

test "so do plans whose speakers share outputs only with ones that are off" {
  set_time_limit(120s)
  lines = before_outputs.lines()
  for i, (plan, service) in recorded_services() {
    first_on = plan.speakers.first_where(it => service.uses_speaker(it.id))?.id else 0
    names =
      plan.speakers.map(it => "Aux {if service.uses_speaker(it.id) { it.id } else { first_on }}")
    var named = wired(plan, names.map(name => name[..]))
    for speaker in named.speakers.filter(it => not service.uses_speaker(it.id)) {
      named.put_speaker(Speaker { ..speaker, has_delay: false })
    }

    expect_as_recorded(named, service, lines[i])
  }
}

test "plans that share outputs, and have no built-in delay, get the settings and marks they did" {
  set_time_limit(120s)
  lines = before_built_in_delays.lines()
  for i, (plan, service) in recorded_services() {
    expect_as_recorded(wired(plan, ["A", "B", "A", "B"]), service, lines[i])
  }
}
