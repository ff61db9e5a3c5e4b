// A plan whose built-in delays are all 0 has to get just the settings and marks that it did before
// there were any. unshared.tests covers those that share no output, and this covers those that do.
// shared.txt was written by the page as it was then. An output that's short of delay may do better.
import ./helpers { expect_as_recorded, recorded_services, wired }

const recorded: Str = embed "shared.txt"

test "plans that share outputs, and have no built-in delay, get the settings and marks they did" {
  set_time_limit(120s)
  lines = recorded.lines()
  for i, (plan, service) in recorded_services() {
    expect_as_recorded(wired(plan, ["A", "B", "A", "B"]), service, lines[i])
  }
}
