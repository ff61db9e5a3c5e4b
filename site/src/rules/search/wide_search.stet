// Where speakers share an output, small moves aren't enough. This goes on from them, and tries each
// output at every setting, from several starts.
part of search

// The cure for a shared output often needs two to change at once, such as one up and another down.
// So the search starts afresh for each output, with these added to its trim and to the others'. The
// gentlest come first, since a tie keeps what was found earlier.
const fresh_starts: List<(Level, Level)> = [
  (4 * decibel, -6 * decibel),
  (-6 * decibel, 0),
  (0, -50 * decibel),
]

// A sweep takes longer the more seats there are, so a search gets this many divided by its seats.
const seats_to_sweep = 50_000

// Looks far and wide for settings that mark fewer seats than `start`. As in the small moves, a left
// and a right output go together first.
fn Problem.explore(self, start: [Setting]) -> List<Setting> {
  (paired, single) = (pairs(@scene), outputs(@scene.speakers))
  var best = judged(@scene, start), sweeps_left = seats_to_sweep / max(@listeners.size, 1)
  if paired != single { @sweep_from_all_starts(edit best, paired, edit sweeps_left) }
  @sweep_from_all_starts(edit best, single, edit sweeps_left)
  best.settings
}

fn Problem.sweep_from_all_starts(
  self,
  edit best: Found,
  groups: [List<Int>],
  edit sweeps_left: Int,
) {
  @descend(edit best, groups, edit sweeps_left)
  for (own, others) in fresh_starts {
    for k, group in groups {
      if best.marked == 0 or sweeps_left == 0 { return }

      var found = judged(@scene, List.filled_by(@aligned.size, i => {
        trim = @aligned[i].trim + if group.has(i) { own } else { others }
        settable(@scene, i, Setting { ..@aligned[i], trim })
      }))

      // The group that stands out is swept last, or it would go straight back.
      @descend(edit found, groups[k + 1..] + groups[..k + 1], edit sweeps_left)
      if found.marked < best.marked { best = found }
    }
  }
}

// Gives each group in turn its best setting, until none can be bettered.
fn Problem.descend(self, edit best: Found, groups: [List<Int>], edit sweeps_left: Int) {
  var turn = 0, settled = 0
  while settled < groups.size and best.marked > 0 and sweeps_left > 0 {
    group = groups[turn % groups.size]
    swept = sweep(@scene, @listeners, best.settings, group, @aligned[group[0]])
    (turn, settled, sweeps_left) = (turn + 1, settled + 1, sweeps_left - 1)
    if swept.marked >= best.marked { continue }

    var next = copy best.settings
    for i in group { next[i] = swept.setting }
    found = judged(@scene, next)
    if found.marked < best.marked { (best, settled) = (found, 1) }
  }
}
