// Where no two speakers that are on share an output, the settings and marks have to be just what
// they were before outputs had names. unshared.txt was written by the page as it was then.
// An output that's short of delay may do better.
import ./helpers { expect_as_recorded, recorded_services, wired }
import ./rules/hall { Speaker }

const recorded: Str = embed "unshared.txt"

test "plans with no output names get the settings and marks that they always did" {
  set_time_limit(120s)
  lines = recorded.lines()
  for i, (plan, service) in recorded_services() { expect_as_recorded(plan, service, lines[i]) }
}

test "so do plans whose speakers share outputs only with ones that are off" {
  set_time_limit(120s)
  lines = recorded.lines()
  for i, (plan, service) in recorded_services() {
    first_on = plan.speakers.first_where(it => service.uses_speaker(it.id))?.id else 0
    names =
      plan.speakers.map(it => "Aux {if service.uses_speaker(it.id) { it.id } else { first_on }}")
    var named = wired(plan, names.map(name => name[..]))
    for speaker in named.speakers.filter(it => not service.uses_speaker(it.id)) {
      named.put_speaker(Speaker { ..speaker, has_delay: false })
    }

    expect_as_recorded(named, service, lines[i])
  }
}
